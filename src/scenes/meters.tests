// A meter for the scenes to play, and the steps that most of them share.
import server/scenarios { wait }
import ./datagrams { inbox, number_at, send, token_for }

// A meter that does as a test says, and has none of README.md's defenses against late lines. It
// believes any number that it's sent, and a test can change any field. `Follower`, in
// meter_rules.tests, is the one that follows README.md.
pub data Meter {
  socket: Text,
  origin: Text,          // a job, a position and a meter's name
  ahead: Duration = 0s,  // how far its clock is ahead of the true time
  sequence: Int = 0,     // the last SEQ that it used
  measurement: Int = 0,
}

pub fn wait_until(time: MonotonicTime) { wait(time - Clock.monotonic()) }

pub fn Meter.time(self) -> Int { (Clock.now() + @ahead).ms() }

// Returns a datagram with the next SEQ. This and the next five methods leave it unsent.
fn Meter.next_line(edit self, verb: Str, fields: Str) -> Text {
  @sequence += 1
  "{verb} {@origin} {@sequence} {fields}"
}

pub fn Meter.clock(edit self, stamp: Int, token: Str) -> Text {
  @next_line("clock", "{stamp} {token}")
}

// Asks for a probe, and returns its answer at the time that gives it this round trip, if it's sent
// at once. That's exact if the simulation adds no delays.
pub fn Meter.answer(edit self, round_trip: Duration? = none) -> Text {
  asked = Clock.monotonic()
  token = token_for(@socket, @origin)
  if round_trip is some(time) { wait_until(asked + time) }
  @clock(@time(), token)
}

// Returns an answer that has spent this long on its way. It's stamped as if the probe took no time,
// though a scene's replies take 3 ms.
pub fn Meter.delayed_answer(edit self, delay: Duration) -> Text {
  stamp = @time()
  token = token_for(@socket, @origin)
  wait(delay)
  @clock(stamp, token)
}

// It's stamped by the meter's clock, unless there's a `stamp`.
pub fn Meter.reading(edit self, flue: Int = 1, pressure: Int = 0, stamp: Int? = none) -> Text {
  @next_line("reading", "{@measurement} {flue} {stamp else @time()} {pressure}")
}

pub fn Meter.finishing(edit self, number: Int) -> Text { @next_line("finish", "{number}") }

// Sends a datagram. If the reply is an `ack`, the meter takes its number and returns its status.
// Any other reply is returned whole.
pub fn Meter.submit(edit self, line: Str) -> Text {
  reply = send(@socket, line)
  ["ack", _, _, status, ..] = reply.words().list() else return reply
  @measurement = number_at(reply, 4)
  status
}

pub fn Meter.sync(edit self, round_trip: Duration? = none) -> Text {
  line = @answer(round_trip)
  @submit(line)
}

pub fn Meter.measure(edit self, flue: Int = 1, pressure: Int = 0) -> Text {
  line = @reading(flue, pressure)
  @submit(line)
}

pub fn Meter.finish(edit self) -> Text {
  line = @finishing(@measurement)
  @submit(line)
}

pub fn Meter.report(self) -> List<Text> {
  first = send(@socket, "report {@origin}")
  if first.is_empty() { [] } else { [first] + inbox(@socket) }
}

// Reads the meter's inbox, and returns all but the relayed readings.
pub fn Meter.news(edit self) -> List<Text> {
  lines = inbox(@socket).filter(line => not line.starts_with("relay "))
  for line in lines {
    number = number_at(line, 2)
    if line.starts_with("refused ") { @measurement = number }
    if line.starts_with("result ") and number == @measurement { @measurement = number + 1 }
  }

  lines
}

// Answers a probe with this SEQ, and returns the whole reply.
pub fn sync(socket: Str, origin: Str, sequence: Int) -> Text {
  var meter = Meter { socket, origin, sequence: sequence - 1 }
  send(socket, meter.answer())
}

// Returns a meter that has the position, and is named after its socket.
pub fn join(socket: Str, job_name: Str, position: Str, ahead: Duration = 0s) -> Meter {
  var meter = Meter { socket, origin: "{job_name} {position} {socket}", ahead }
  expect meter.sync() == "synced"
  meter
}

// Returns the one line, other than a reading, that both have been sent.
pub fn shared_news(edit roof: Meter, edit hearth: Meter) -> Text {
  lines = roof.news()
  expect lines.size == 1 and hearth.news() == lines
  lines[0]
}

// Both take a reading for each of these drafts.
pub fn take_drafts(edit roof: Meter, edit hearth: Meter, flue: Int, drafts: [Int]) {
  for draft in drafts {
    expect roof.measure(flue, pressure: draft) == "waiting" and hearth.news().is_empty()
    expect hearth.measure(flue) == "paired"
    expect shared_news(edit roof, edit hearth).starts_with("draft ")
  }
}

// Measures a flue and finishes it. Returns the result that both are sent.
pub fn finish_flue(edit roof: Meter, edit hearth: Meter, flue: Int, drafts: [Int]) -> Text {
  take_drafts(edit roof, edit hearth, flue, drafts)
  expect hearth.finish() == "finished"
  shared_news(edit roof, edit hearth)
}
