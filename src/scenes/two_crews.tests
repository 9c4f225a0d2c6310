// Two crews use the real server through a network that loses, delays, reorders and repeats
// datagrams in both directions, while a stranger tries to listen in. Whatever any socket hears is
// judged by what really happened, and by the README's default limits.
import random
import server/scenarios { wait }
import ../main { with_server }
import ./datagrams { inbox, number_at, send, word_at }
import ./meters { Meter, sync }

with scenarios

const stranger = "eve"

// What really happened when a reading was taken.
type Fact {
  sequence: Int,
  measurement: Int,
  flue: Int,
  pressure: Int,
  time: Int,
  ahead: Int,
  endings_before: Int,
  relayed: Text,  // the line that the partner should get
  is_counted: Bool = false,
}

// `sender` is an index in `World.operators`. `fact` is none for a clock answer or a finish.
type Datagram { sender: Int, line: Text, fact: Fact? = none }

// Someone at one end of a chimney, and what has happened to their meter.
type Operator {
  meter: Meter,
  job: Text,
  position: Text,
  flue: Int = 1,
  numbers_sent: List<Int> = [],   // the measurement in each ack or refusal that it was sent
  facts: Map<Int, Fact> = Map(),  // by SEQ
  newest: Fact? = none,           // of its readings that have arrived, since the last finish
  highest: Int = 0,               // of the SEQs that the server has acknowledged
  synced_ahead: Int = 0,          // what `ahead()` was at its last accepted sync
  answered_at: Int = 0,
  answered_with: Int = 0,  // the SEQ of its last clock answer that was accepted or set aside
}

fn Operator.new(socket: Str, job: Str, position: Str) -> Operator {
  Operator { meter: Meter { socket, origin: "{job} {position} {socket}" }, job, position }
}

// How far its clock is ahead of the true time, in milliseconds.
fn Operator.ahead(self) -> Int { @meter.ahead.ms() }

// A result that the job should have, and each meter's highest SEQ when it was finished.
type Finished { measurement: Int, line: Text, highest: [Int; 2] }

// What the server should hold for a crew's job.
type JobModel {
  endings: Int = 0,  // how many measurements have been refused or finished
  measurement: Int = 0,
  last_finished: Int = -1,
  drafts: List<(Int, Int)> = [],  // the flue and the draft, for each in the current measurement
  results: Map<Int, Finished> = Map(),  // by flue
}

// A crew is a roof and the hearth after it.
type World {
  operators: List<Operator> = [
    Operator("ann", "elm", "roof"),
    Operator("bob", "elm", "hearth"),
    Operator("cat", "oak", "roof"),
    Operator("dan", "oak", "hearth"),
  ],
  jobs: [JobModel; 2] = [JobModel {}, JobModel {}],
  sent: List<Datagram> = [],
  seen: Map<Text, Int> = Map(),  // how often each status and reason has come up
}

fn now() -> Int { Clock.now().ms() }

fn World.answer_probe(edit self, index: Int) -> Datagram {
  Datagram { sender: index, line: @operators[index].meter.answer() }
}

fn World.take_reading(edit self, index: Int, pressure: Int) -> Datagram {
  edit operator = @operators[index]
  time = now()
  stamp = time + operator.ahead()
  line = operator.meter.reading(operator.flue, pressure, stamp)
  Meter { sequence, measurement, .. } = operator.meter
  fields = "{sequence} {measurement} {operator.flue} {stamp} {pressure}"
  fact = Fact {
    sequence,
    measurement,
    flue: operator.flue,
    pressure,
    time,
    ahead: operator.ahead(),
    endings_before: @jobs[index / 2].endings,
    relayed: "relay {operator.job} {operator.position} {fields}",
  }

  operator.facts[sequence] = fact
  Datagram { sender: index, line, fact }
}

fn World.ask_to_finish(edit self, index: Int) -> Datagram {
  edit meter = @operators[index].meter
  Datagram { sender: index, line: meter.finishing(meter.measurement) }
}

// Returns the reason that's due if this is its meter's newest reading, and is from another flue.
fn World.note_arrival(edit self, index: Int, fact: Fact) -> Text? {
  if fact.measurement <= @jobs[index / 2].last_finished { return none }
  edit operator = @operators[index]
  if operator.newest is some(newest) and newest.sequence >= fact.sequence { return none }
  from = try replace(edit operator.newest, fact)?.flue
  if from == fact.flue { return none }
  if fact.sequence < operator.answered_with { @seen.increment("overtaken-change") }
  "flue-changed {operator.position} {from} {fact.flue}"
}

fn World.count_reading(edit self, index: Int, sequence: Int, flue: Int, arrival: Int) -> Fact {
  edit operator = @operators[index]
  edit fact = operator.facts.get(sequence) else panic("no reading {sequence} was taken")
  expect fact.flue == flue and operator.newest?.flue == flue
  expect not fact.is_counted and fact.endings_before == @jobs[index / 2].endings
  expect arrival - fact.time <= 10_000
  fact.is_counted = true
  fact
}

fn World.check_draft(edit self, crew: Int, line: Str, arrival: Int) {
  roof = @count_reading(crew * 2, number_at(line, 5), number_at(line, 3), arrival)
  hearth = @count_reading(crew * 2 + 1, number_at(line, 6), number_at(line, 3), arrival)
  expect number_at(line, 4) == roof.pressure - hearth.pressure
  expect (roof.ahead - hearth.ahead).abs() <= 500
  expect (@operators[crew * 2].ahead() - @operators[crew * 2 + 1].ahead()).abs() <= 500
  expect (roof.time + roof.ahead - hearth.time - hearth.ahead).abs() <= 2000
  @jobs[crew].drafts.push((roof.flue, roof.pressure - hearth.pressure))
}

fn World.finish_status(self, index: Int, line: Str) -> Text {
  model = @jobs[index / 2]
  if number_at(line, 4) <= @operators[index].highest { return "late" }
  if number_at(line, 5) != model.measurement { return "abandoned" }
  if model.drafts.size < 3 { "too-few" } else { "finished" }
}

// Judges whether an answer that got `synced` or `slow` should have refused the measurement. Slow
// answers can hide a small difference between the clocks.
fn World.check_answer(self, index: Int, has_refused: Bool) {
  skew = (@operators[index].ahead() - @operators[index ^ 1].synced_ahead).abs()
  if @jobs[index / 2].drafts.is_empty() or skew <= 500 {
    expect not has_refused
  } else if skew > 11_000 {
    expect has_refused
  }
}

// Works out the result from all the drafts, and returns its line.
fn World.note_finish(edit self, roof: Int) -> Text {
  edit model = @jobs[roof / 2]
  flue = model.drafts[0].0
  expect model.drafts.all(draft => draft.0 == flue)
  drafts = model.drafts.map(draft => draft.1).sorted()
  mean = (F64(drafts.sum()) / F64(drafts.size)).round().to_int() else panic("it's small")
  figures = "{drafts.size} {mean} {drafts[0]} {drafts[drafts.size - 1]}"
  line = "result {@operators[roof].job} {model.measurement} {flue} {figures}"
  highest = [@operators[roof].highest, @operators[roof + 1].highest]
  if model.results.has(flue) { @seen.increment("replaced") }
  model.results[flue] = Finished { measurement: model.measurement, line, highest }
  model.last_finished = model.measurement
  for index in [roof, roof + 1] { @operators[index].newest = none }
  line
}

// Returns the line that's due if the reading was from another flue, during a finished measurement.
fn World.note_withdrawal(edit self, index: Int, fact: Fact) -> Text? {
  edit model = @jobs[index / 2]
  for flue, finished in copy model.results {
    if finished.measurement != fact.measurement or flue == fact.flue { continue }
    if fact.sequence >= finished.highest[index % 2] { continue }
    _ = model.results.swap_remove(flue)
    change = "flue-changed {@operators[index].position} {fact.flue} {flue}"
    return "withdrawn {@operators[index].job} {fact.measurement} {change}"
  }

  none
}

fn World.check_report(self, index: Int) {
  operator = @operators[index]
  results = @jobs[index / 2].results
  expected = results.keys().sorted().filter_map(flue => results.get(flue)?.line)
  expect send(stranger, "report {operator.meter.origin}", limit: 10ms) == ""
  first = send(operator.meter.socket, "report {operator.meter.origin}")
  expect [first] + inbox(operator.meter.socket)
    == expected + ["reported {operator.job} {results.size}"]
  @expect_silence()
}

fn World.expect_silence(self) {
  expect @operators.all(operator => inbox(operator.meter.socket).is_empty())
    and inbox(stranger).is_empty()
}

// Gives the datagram to the server, checks all that anyone hears, and returns its status.
fn World.deliver(edit self, datagram: Datagram) -> Text {
  index = datagram.sender
  partner = index ^ 1
  job = copy @operators[index].job
  arrival = now()
  reply = send(@operators[index].meter.socket, datagram.line)
  news = inbox(@operators[index].meter.socket)
  partner_heard = inbox(@operators[partner].meter.socket)
  @expect_silence()

  // Only a clock answer can be too old to be acknowledged.
  sequence = number_at(datagram.line, 4)
  if reply == "error {job} {sequence} unsynced" {
    expect datagram.line.starts_with("clock ") and news.is_empty() and partner_heard.is_empty()
    return "unsynced"
  }

  expect reply.starts_with("ack {job} {sequence} ")
  status = word_at(reply, 3)
  measurement = number_at(reply, 4)
  if datagram.line.starts_with("finish ") {
    expect status == @finish_status(index, datagram.line)
    @seen.increment("finish-{status}")
  }

  is_answer = status == "synced" or status == "slow"
  has_refused = status == "refused" or (is_answer and not news.is_empty())
  if is_answer { @check_answer(index, has_refused) }
  if is_answer and has_refused {
    expect word_at(reply, 5) == "clocks-differ"
    @seen.increment("{status}-refused")
  }

  @seen.increment(status)
  @operators[index].highest = max(@operators[index].highest, sequence)
  @operators[index].numbers_sent.push(measurement)

  // The partner hears the reading, and then whatever the sender does.
  relayed: List<Text> = if datagram.fact is some(fact) and status != "late" {
    [fact.relayed]
  } else {
    []
  }

  expect partner_heard == relayed + news
  if datagram.fact is some(fact) and @note_arrival(index, fact) is some(reason) {
    expect news == ["refused {job} {measurement} {reason}"]
  }

  if datagram.fact is some(fact) and fact.measurement <= @jobs[index / 2].last_finished {
    expect status == "late" or status == "abandoned"
  }

  if datagram.fact is some(fact) and @note_withdrawal(index, fact) is some(line) {
    expect status == "late" and news == [line]
    @seen.increment("withdrawn")
  } else if status == "finished" {
    expect news == [@note_finish(index / 2 * 2)]
  } else if status == "paired" {
    expect news.size == 1 and news[0].starts_with("draft {job} {measurement} ")
    @check_draft(index / 2, news[0], arrival)
  } else if has_refused {
    expect news == [reply.replace("ack {job} {sequence} {status}", "refused {job}")]
    @seen.increment(word_at(reply, 5))
  } else {
    expect news.is_empty()
  }

  edit model = @jobs[index / 2]
  if has_refused or status == "finished" {
    expect measurement == model.measurement + 1
    model.endings += 1
    model.drafts.clear()
    @operators[partner].numbers_sent.push(measurement)
  }

  model.measurement = measurement
  if status == "synced" { @operators[index].synced_ahead = @operators[index].ahead() }
  if is_answer {
    @operators[index].answered_at = arrival
    @operators[index].answered_with = sequence
  }

  status
}

fn World.sync(edit self, index: Int, is_slow: Bool = false) {
  answer = @answer_probe(index)
  @sent.push(answer)
  if is_slow { wait(300ms) }
  expect @deliver(answer) == if is_slow { "slow" } else { "synced" }
}

// The meter gets one of the last `count` numbers that it was sent.
fn World.hear_from_server(edit self, edit rng: random.Rng, index: Int, count: Int) {
  edit operator = @operators[index]
  operator.meter.measurement =
    rng.choice(operator.numbers_sent.last_items(count)) else panic("it has synced")
}

// The datagram may be held back for now, and any that has been sent may turn up later.
fn World.transmit(edit self, edit rng: random.Rng, datagram: Datagram) {
  @sent.push(datagram)
  if rng.below(3) > 0 { _ = @deliver(datagram) }
}

// The stranger asks for a position that's in use, and sends a copy of a meter's datagram.
fn World.intrude(edit self, edit rng: random.Rng, index: Int) {
  operator = copy @operators[index]
  if now() - operator.answered_at > 29_000 { return }
  origin = "{operator.job} {operator.position} {stranger}"
  expect sync(stranger, origin, 1) == "error {operator.job} 1 taken"
  line = rng.choice(@sent)?.line else panic("the meters have synced")
  expect send(stranger, line) == "error {word_at(line, 1)} {word_at(line, 4)} unsynced"
  @expect_silence()
  @seen.increment("taken")
}

fn World.step(edit self, edit rng: random.Rng) {
  index = rng.below(4)
  match rng.below(100) {
    0..=1 => @operators[index].flue = 1 + rng.below(2)
    2..=3 => {
      // A clock answer overtakes a reading, which may be from a new flue.
      @operators[index].flue = 1 + rng.below(2)
      held = @take_reading(index, rng.below(1000))
      @sync(index)
      @transmit(edit rng, held)
    }
    4..=5 => {
      // A meter whose clock is set has to sync before it takes another reading.
      @operators[index].meter.ahead =
        [0ms, 0ms, 0ms, 200ms, 450ms, 501ms, -501ms, 60s][rng.below(8)]
      @sync(index)
    }
    6 => {
      held = @take_reading(index, rng.below(1000))
      wait(Duration.from_ms(rng.below(20_000)))
      @transmit(edit rng, held)
    }
    7..=16 => @transmit(edit rng, @answer_probe(index))
    17..=54 => @transmit(edit rng, @take_reading(index, rng.below(60_000) - 30_000))
    55..=69 => if rng.choice(@sent.last_items(8)) is some(late) { _ = @deliver(copy late) }
    70..=73 => if rng.choice(@sent) is some(late) { _ = @deliver(copy late) }
    74..=76 => @intrude(edit rng, index)
    77..=79 => @hear_from_server(edit rng, index, count: 10)
    else => @hear_from_server(edit rng, index, count: 1)
  }
}

// A crew measures one flue and tries to finish it. Someone may stray to another flue meanwhile, or
// set their clock at the end.
fn World.measure_flue(edit self, edit rng: random.Rng, finisher: Int) {
  flue = 1 + rng.below(3)
  for index in [finisher, finisher ^ 1] {
    @operators[index].meter.ahead = 0s
    @sync(index)
  }

  var held = List<Datagram>()
  for turn in 0..6 + rng.below(10) {
    index = finisher ^ (turn % 2)
    @hear_from_server(edit rng, index, count: 1)
    @operators[index].flue = if rng.below(12) == 0 { 4 } else { flue }
    reading = @take_reading(index, rng.below(60_000) - 30_000)
    if @operators[index].flue != flue { held.push(reading) } else { @transmit(edit rng, reading) }
  }

  if rng.below(5) == 0 {
    @operators[finisher].meter.ahead = 60s
    @sync(finisher, is_slow: rng.below(2) == 0)
  }

  @transmit(edit rng, @ask_to_finish(finisher))
  for reading in held { @transmit(edit rng, reading) }
}

fn World.step_toward_results(edit self, edit rng: random.Rng) {
  index = rng.below(4)
  match rng.below(3) {
    0 => @measure_flue(edit rng, index)
    1 => @transmit(edit rng, @ask_to_finish(index))
    else => @check_report(index)
  }
}

// Once the trouble is over and both are on one flue, a crew's next two readings make a draft.
fn World.recover(edit self, edit rng: random.Rng, roof: Int, hearth: Int) {
  for index in [roof, hearth] {
    @operators[index].meter.ahead = 0s
    @operators[index].flue = 3
    @sync(index)
    if @jobs[index / 2].last_finished >= 0 { @hear_from_server(edit rng, index, count: 1) }
    _ = @deliver(@take_reading(index, 0))
  }

  wait(10s)
  for (index, status) in [(roof, "waiting"), (hearth, "paired")] {
    @hear_from_server(edit rng, index, count: 1)
    expect @deliver(@take_reading(index, index)) == status
  }
}

// Returns how often each status and reason came up.
fn play(seed: u64, steps: Int, with_finishes: Bool = false) -> Map<Text, Int> {
  var world = World {}, rng = random.new(seed)
  for index in 0..4 {
    world.sync(index)
    world.hear_from_server(edit rng, index, count: 1)
  }

  for _ in 0..steps {
    if with_finishes and rng.below(4) == 0 { world.step_toward_results(edit rng) }
    world.step(edit rng)
  }

  for index in 0..4 { world.check_report(index) }
  for roof in [0, 2] { world.recover(edit rng, roof, roof + 1) }
  world.seen
}

test "two crews on a bad network keep every rule, and get drafts afterward" (seed: u64) {
  set_time_limit(120s)
  with_server(() => { _ = play(seed, steps: 300) })
}

test "the crews' runs have plenty of each thing to judge" {
  set_time_limit(120s)
  with_server(() => {
    seen = play(1, steps: 3000)
    for word in [
      "paired", "late", "abandoned", "expired", "flue-changed", "different-flues", "clocks-differ",
      "clocks-unknown", "taken", "overtaken-change", "slow",
    ] {
      expect (seen.get(word) else 0) >= 3
    }
  })
}

test "crews that finish flues on a bad network get exactly the results that are due" (seed: u64) {
  set_time_limit(120s)
  with_server(() => { _ = play(seed, steps: 120, with_finishes: true) })
}

test "the runs with finishes have plenty of each thing to judge" {
  set_time_limit(120s)
  with_server(() => {
    seen = play(1, steps: 2500, with_finishes: true)
    for word in [
      "finish-late", "finish-abandoned", "finish-too-few", "finish-finished", "synced-refused",
      "slow-refused", "replaced", "withdrawn",
    ] {
      expect (seen.get(word) else 0) >= 3
    }
  })
}
