// The format of datagrams. Each is one line of words.
import ./clocks { Millis }
import ./job { Name }
import ./pairing { Position, Sequence }

pub const max_datagram_size = 512

// Who a datagram says that it's from.
pub data Origin { job: Name, position: Position, meter: Name }

pub type Request = sync | clock(sequence: Sequence, stamp: Millis, token: Text)

// Why a datagram had no effect on any job.
pub type Rejection = unsynced | taken

pub fn parse(datagram: [u8]) -> (Origin, Request)? {
  words = (try datagram.utf8()).words().list()
  [verb, job_name, position, meter, ..] = words else return none
  origin = Origin {
    job: try Name.of(job_name),
    position: try Position.from_name(position),
    meter: try Name.of(meter),
  }

  (origin, try parse_request(verb, words[4..]))
}

fn parse_request(verb: Str, fields: [Str]) -> Request? {
  match (verb, fields) {
    ("sync", []) => :sync
    ("clock", [sequence, stamp, token]) =>
      :clock(try Sequence.of(try sequence.to_int()), try Millis.of(try stamp.to_int()), token)
    else => none
  }
}

pub fn probe(job_name: Name, token: Str) -> Text { "probe {job_name} {token}\n" }

pub fn ack(job_name: Name, sequence: Sequence, status: Str) -> Text {
  "ack {job_name} {sequence} {status}\n"
}

pub fn rejected(job_name: Name, sequence: Sequence, rejection: Rejection) -> Text {
  "rejected {job_name} {sequence} {rejection.name}\n"
}
