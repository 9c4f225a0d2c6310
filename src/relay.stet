// All the jobs in progress, and who is told what.
import net
import shared_state { SharedState, Table, Visitor }
import ./clocks { Sample }
import ./job { Job, Name }
import ./pairing { Sequence }
import ./wire { Origin }

pub shared port Shared = SharedState<Relay>

pub data Outgoing { to: net.Peer, line: Text }

pub type Relay { jobs: Table<Name, Job> = Table() }

fn Relay.visit_tables(edit self, edit visitor: Visitor) { @jobs.visit(edit visitor) }

pub fn new() -> SharedState<Relay> { shared_state.new(Relay {}, Relay.visit_tables) }

// The caller has checked the token that the meter answered with.
pub fn Relay.sync(edit self, origin: Origin, sequence: Sequence, clock: Sample) -> Text {
  edit inspection = @jobs.get_or_insert(origin.job, Job(1))
  match inspection.sync(origin.position, origin.meter, sequence, clock) {
    :synced | :replaced(_) => wire.ack(origin.job, sequence, "synced")
    :late => wire.ack(origin.job, sequence, "late")
    :taken => wire.rejected(origin.job, sequence, :taken)
  }
}
