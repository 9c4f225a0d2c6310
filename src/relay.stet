// All the jobs in progress, and who is told what.
import net
import shared_state { SharedState, Table, Visitor }
import ./clocks { Millis, Sample }
import ./job { Job, Name, Outcome }
import ./pairing { Limits, Position, Reading, Sequence }
import ./wire { Origin, Rejection, Status }

pub shared port Shared = SharedState<Relay>

pub data Outgoing { to: net.Peer, line: Text }

// A job, and the address from which each of its meters last answered a probe.
type Site { job: Job, addresses: Map<Position, net.Peer> = Map() }

pub type Relay { sites: Table<Name, Site> = Table() }

fn Relay.visit_tables(edit self, edit visitor: Visitor) { @sites.visit(edit visitor) }

pub fn new() -> SharedState<Relay> { shared_state.new(Relay {}, Relay.visit_tables) }

pub fn reject(
  sender: net.Peer,
  origin: Origin,
  sequence: Sequence,
  why: Rejection,
) -> List<Outgoing> {
  [Outgoing { to: sender, line: wire.rejected(origin.job, sequence, why) }]
}

fn Site.tell(self, position: Position, line: Str) -> List<Outgoing> {
  address = @addresses.get(position) else return []
  [Outgoing { to: address, line }]
}

fn Site.tell_both(self, line: Str) -> List<Outgoing> { @tell(:roof, line) + @tell(:hearth, line) }

fn Site.ack(
  self,
  sender: net.Peer,
  origin: Origin,
  sequence: Sequence,
  status: Status,
) -> List<Outgoing> {
  [Outgoing { to: sender, line: wire.ack(origin.job, sequence, status, @job.current) }]
}

// The caller has checked that `sender` answered a probe that was sent to it.
pub fn Relay.sync(
  edit self,
  sender: net.Peer,
  origin: Origin,
  sequence: Sequence,
  clock: Sample,
) -> List<Outgoing> {
  // A random start keeps a job's numbers apart from those that it had before a restart.
  if not @sites.has(origin.job) {
    @sites.put(origin.job, Site { job: Job(Random.below(1 << 30)) })
  }

  edit site = @sites.at_to_edit(origin.job)
  outcome = site.job.sync(origin.position, origin.meter, sequence, clock)
  if outcome is :synced | :replaced { site.addresses[origin.position] = sender }
  match outcome {
    :synced => site.ack(sender, origin, sequence, :synced)
    :replaced => site.ack(sender, origin, sequence, :synced)
      + site.tell_both(wire.refused(origin.job, site.job.current))
    :late => site.ack(sender, origin, sequence, :late)
    :taken => reject(sender, origin, sequence, :taken)
  }
}

pub fn Relay.receive(
  edit self,
  sender: net.Peer,
  origin: Origin,
  reading: Reading,
  now: Millis,
  limits: Limits,
) -> List<Outgoing> {
  // Nobody hears of a reading but its sender and the meters in its job.
  claim every reply in result {
    reply.to == sender
      or ((old @sites).get(origin.job) is some(known)
        and (known.addresses.get(:roof) == reply.to or known.addresses.get(:hearth) == reply.to))
  }

  if edit @sites.get_to_edit(origin.job) is some(site)
      and site.addresses.get(reading.position) == sender {
    outcome = site.job.receive(origin.meter, reading, now, limits)
    return site.report(sender, origin, reading, outcome)
  }

  reject(sender, origin, reading.sequence, :unsynced)
}

spec fn Site.sends_to_both(self, replies: [Outgoing], line: Text) -> Bool {
  every position: Position {
    if @addresses.get(position) is some(to) { replies.has(Outgoing { to, line }) }
  }
}

fn Site.report(
  self,
  sender: net.Peer,
  origin: Origin,
  reading: Reading,
  outcome: Outcome,
) -> List<Outgoing> {
  // Both operators are sent every draft and every refusal.
  claim if outcome is :paired(pair) { @sends_to_both(result, wire.draft(origin.job, pair)) }
  claim if outcome is :refused(_) {
    @sends_to_both(result, wire.refused(origin.job, @job.current))
  }

  (status, news): (Status, Text?) = match outcome {
    :unsynced => return reject(sender, origin, reading.sequence, :unsynced)
    :late => return @ack(sender, origin, reading.sequence, :late)
    :abandoned => (:abandoned, none)
    :expired => (:expired, none)
    :waiting => (:waiting, none)
    :paired(pair) => (:paired, wire.draft(origin.job, pair))
    :refused(_) => (:refused, wire.refused(origin.job, @job.current))
  }

  var replies = @ack(sender, origin, reading.sequence, status)
  replies += @tell(reading.position.partner(), wire.relayed(origin.job, reading))
  if news is some(line) { replies += @tell_both(line) }
  replies
}
