// The format of datagrams. Each is one line of words.
import ./clocks { Millis }
import ./job { Name }
import ./measurement { Measurement }
import ./pairing { Flue, Millipascals, Pair, Position, Reading, Refusal, Sequence }
import ./tally { Summary }

pub const max_datagram_size = 512

// Who a datagram says that it's from.
pub data Origin { job: Name, position: Position, meter: Name }

pub type Request =
  | sync
  | clock(sequence: Sequence, stamp: Millis, token: Text)
  | reading(Reading)
  | finish(sequence: Sequence, measurement: Int)
  | report

// What became of a clock answer, a reading or a finish.
pub table Status | word: Str {
  synced         | "synced"
  slow           | "slow"
  late           | "late"
  abandoned      | "abandoned"
  expired        | "expired"
  waiting        | "waiting"
  paired         | "paired"
  refused        | "refused"
  too_few        | "too-few"
  full           | "full"
  finished       | "finished"
}

// Why a datagram gets an `error` in place of an `ack`. None of these changes a measurement, but
// `taken` notes the SEQ of a meter that holds the job's other position.
pub type Rejection = unsynced | taken | full

pub fn parse(datagram: [u8]) -> (Origin, Request)? {
  claim never panics

  words = (try datagram.utf8()).words().list()
  [verb, job_name, position, meter, ..] = words else return none
  origin = Origin {
    job: try Name.of(job_name),
    position: try Position.from_name(position),
    meter: try Name.of(meter),
  }

  (origin, try parse_request(verb, origin.position, words[4..]))
}

fn parse_request(verb: Str, position: Position, fields: [Str]) -> Request? {
  match (verb, fields) {
    ("sync", []) => :sync
    ("clock", [sequence, stamp, token]) =>
      :clock(try Sequence.of(try sequence.to_int()), try Millis.of(try stamp.to_int()), token)
    ("reading", [sequence, number, flue, stamp, pressure]) => :reading(Reading {
      position,
      sequence: try Sequence.of(try sequence.to_int()),
      measurement: try number.to_int(),
      flue: try Flue.of(try flue.to_int()),
      stamp: try Millis.of(try stamp.to_int()),
      pressure: try Millipascals.of(try pressure.to_int()),
    })
    ("finish", [sequence, number]) =>
      :finish(try Sequence.of(try sequence.to_int()), try number.to_int())
    ("report", []) => :report
    else => none
  }
}

pub fn probe(job_name: Name, token: Str) -> Text { "probe {job_name} {token}\n" }

// Every acknowledgment repeats how the last measurement ended, for a meter that missed it.
pub fn ack(job_name: Name, sequence: Sequence, status: Status, current: Measurement) -> Text {
  "ack {job_name} {sequence} {status.word} {describe(current)}\n"
}

pub fn rejected(job_name: Name, sequence: Sequence, rejection: Rejection) -> Text {
  "error {job_name} {sequence} {rejection.name}\n"
}

pub fn relayed(job_name: Name, reading: Reading) -> Text {
  Reading { position, sequence, measurement: number, flue, stamp, pressure } = reading
  "relay {job_name} {position.name} {sequence} {number} {flue} {stamp} {pressure}\n"
}

pub fn draft(job_name: Name, pair: Pair) -> Text {
  roof = pair.roof.reading
  sequences = "{roof.sequence} {pair.hearth.reading.sequence}"
  "draft {job_name} {roof.measurement} {roof.flue} {pair.draft()} {sequences}\n"
}

pub fn refused(job_name: Name, current: Measurement) -> Text {
  "refused {job_name} {describe(current)}\n"
}

pub fn result_line(job_name: Name, summary: Summary) -> Text {
  Summary { measurement: number, flue, count, mean, lowest, highest } = summary
  "result {job_name} {number} {flue} {count} {mean} {lowest} {highest}\n"
}

pub fn withdrawn(job_name: Name, summary: Summary, reading: Reading) -> Text {
  change = reason(:flue_changed(reading.position, reading.flue, summary.flue))
  "withdrawn {job_name} {summary.measurement} {change}\n"
}

pub fn reported(job_name: Name, count: Int) -> Text { "reported {job_name} {count}\n" }

fn describe(current: Measurement) -> Text {
  ending = current.last_ending else return "{current.number}"
  match ending {
    :refused(refusal) => "{current.number} {reason(refusal)}"
    :finished(flue) => "{current.number} finished {flue}"
  }
}

fn reason(refusal: Refusal) -> Text {
  match refusal {
    :flue_changed(position, from, to) => "flue-changed {position.name} {from} {to}"
    :different_flues(roof, hearth) => "different-flues {roof} {hearth}"
    :clocks_differ(ms) => "clocks-differ {ms}"
    :clocks_unknown => "clocks-unknown"
    :meter_changed(position) => "meter-changed {position.name}"
  }
}
