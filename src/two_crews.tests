// A scene for main.tests. Two crews use the real server through a network that loses, delays,
// reorders and repeats datagrams in both directions, while a stranger tries to listen in. Whatever
// any socket hears is judged by what really happened, and by the README's default limits.
import random
import server/scenarios { wait }
import ./datagrams { inbox, send, token_for }

const stranger = "eve"

// What really happened when a reading was taken.
type Fact {
  sequence: Int,
  flue: Int,
  pressure: Int,
  time: Int,
  ahead: Int,
  refusals_before: Int,
  relayed: Text,  // the line that the partner should get
  is_counted: Bool = false,
}

// `fact` is none for a clock answer.
type Datagram { meter: Int, line: Text, fact: Fact? = none }

type Meter {
  socket: Text,
  job: Text,
  position: Text,
  flue: Int = 1,
  ahead: Int = 0,
  sequence: Int = 0,
  measurement: Int = 0,
  numbers_sent: List<Int> = [],   // the measurement in each ack or refusal that it was sent
  facts: Map<Int, Fact> = Map(),  // by SEQ
  newest: Fact? = none,           // of its readings that have arrived
  synced_at: Int = 0,
  synced_with: Int = 0,  // the SEQ of its last accepted clock answer
}

fn Meter.origin(self) -> Text { "{@job} {@position} {@socket}" }

// A crew is a roof and the hearth after it.
type World {
  meters: List<Meter> = [
    Meter { socket: "ann", job: "elm", position: "roof" },
    Meter { socket: "bob", job: "elm", position: "hearth" },
    Meter { socket: "cat", job: "oak", position: "roof" },
    Meter { socket: "dan", job: "oak", position: "hearth" },
  ],
  refusals: [Int; 2] = [0, 0],
  sent: List<Datagram> = [],
  seen: Map<Text, Int> = Map(),  // how often each status and reason has come up
}

fn now() -> Int { Clock.now().ms() }

fn word(line: Str, index: Int) -> Text { line.words().get(index) else panic("too short: {line}") }

fn number(line: Str, index: Int) -> Int {
  word(line, index).to_int() else panic("not a number: {line}")
}

fn World.answer_probe(edit self, index: Int) -> Datagram {
  edit meter = @meters[index]
  token = token_for(meter.socket, meter.origin())
  meter.sequence += 1
  line = "clock {meter.origin()} {meter.sequence} {now() + meter.ahead} {token}"
  Datagram { meter: index, line }
}

fn World.take_reading(edit self, index: Int, pressure: Int) -> Datagram {
  edit meter = @meters[index]
  meter.sequence += 1
  time = now()
  fields = "{meter.sequence} {meter.measurement} {meter.flue} {time + meter.ahead} {pressure}"
  fact = Fact {
    sequence: meter.sequence,
    flue: meter.flue,
    pressure,
    time,
    ahead: meter.ahead,
    refusals_before: @refusals[index / 2],
    relayed: "relay {meter.job} {meter.position} {fields}",
  }

  meter.facts[meter.sequence] = fact
  Datagram { meter: index, line: "reading {meter.origin()} {fields}", fact }
}

// Returns the reason that's due if this is its meter's newest reading, and is from another flue.
fn World.note_arrival(edit self, index: Int, fact: Fact) -> Text? {
  edit meter = @meters[index]
  if meter.newest is some(newest) and newest.sequence >= fact.sequence { return none }
  from = try replace(edit meter.newest, fact)?.flue
  if from == fact.flue { return none }
  if fact.sequence < meter.synced_with { @seen.increment("overtaken-change") }
  "flue-changed {meter.position} {from} {fact.flue}"
}

fn World.count_reading(edit self, index: Int, sequence: Int, flue: Int, arrival: Int) -> Fact {
  edit meter = @meters[index]
  edit fact = meter.facts.get(sequence) else panic("no reading {sequence} was taken")
  expect fact.flue == flue and meter.newest?.flue == flue
  expect not fact.is_counted and fact.refusals_before == @refusals[index / 2]
  expect arrival - fact.time <= 10_000
  fact.is_counted = true
  fact
}

fn World.check_draft(edit self, crew: Int, line: Str, arrival: Int) {
  roof = @count_reading(crew * 2, number(line, 5), number(line, 3), arrival)
  hearth = @count_reading(crew * 2 + 1, number(line, 6), number(line, 3), arrival)
  expect number(line, 4) == roof.pressure - hearth.pressure
  expect (roof.ahead - hearth.ahead).abs() <= 500
  expect (@meters[crew * 2].ahead - @meters[crew * 2 + 1].ahead).abs() <= 500
  expect (roof.time + roof.ahead - hearth.time - hearth.ahead).abs() <= 2000
}

fn World.expect_silence(self) {
  expect @meters.all(meter => inbox(meter.socket).is_empty()) and inbox(stranger).is_empty()
}

// Gives the datagram to the server, checks all that anyone hears, and returns its status.
fn World.deliver(edit self, datagram: Datagram) -> Text {
  index = datagram.meter
  partner = index ^ 1
  job = copy @meters[index].job
  arrival = now()
  reply = send(@meters[index].socket, datagram.line)
  news = inbox(@meters[index].socket)
  partner_heard = inbox(@meters[partner].socket)
  @expect_silence()

  // Only a clock answer can be too old to be acknowledged.
  sequence = number(datagram.line, 4)
  if reply == "error {job} {sequence} unsynced" {
    expect datagram.fact is none and news.is_empty() and partner_heard.is_empty()
    return "unsynced"
  }

  expect reply.starts_with("ack {job} {sequence} ")
  status = word(reply, 3)
  measurement = number(reply, 4)
  @seen.increment(status)
  @meters[index].numbers_sent.push(measurement)

  // The partner hears the reading, and then whatever the sender does.
  relayed: List<Text> = if datagram.fact is some(fact) and status != "late" {
    [fact.relayed]
  } else {
    []
  }

  expect partner_heard == relayed + news
  if datagram.fact is some(fact) and @note_arrival(index, fact) is some(reason) {
    expect news == ["refused {job} {measurement} {reason}"]
  }

  if status == "paired" {
    expect news.size == 1 and news[0].starts_with("draft {job} {measurement} ")
    @check_draft(index / 2, news[0], arrival)
  } else if status == "refused" {
    expect news == [reply.replace("ack {job} {sequence} refused", "refused {job}")]
    @refusals[index / 2] += 1
    @meters[partner].numbers_sent.push(measurement)
    @seen.increment(word(reply, 5))
  } else {
    expect news.is_empty()
  }

  if status == "synced" {
    @meters[index].synced_at = arrival
    @meters[index].synced_with = sequence
  }

  status
}

fn World.sync(edit self, index: Int) {
  answer = @answer_probe(index)
  @sent.push(answer)
  expect @deliver(answer) == "synced"
}

// The meter gets one of the last `count` numbers that it was sent.
fn World.hear_from_server(edit self, edit rng: random.Rng, index: Int, count: Int) {
  edit meter = @meters[index]
  meter.measurement = rng.choice(meter.numbers_sent.last_items(count)) else panic("it has synced")
}

// The datagram may be held back for now, and any that has been sent may turn up later.
fn World.transmit(edit self, edit rng: random.Rng, datagram: Datagram) {
  @sent.push(datagram)
  if rng.below(3) > 0 { _ = @deliver(datagram) }
}

// The stranger asks for a position that's in use, and sends a copy of a meter's datagram.
fn World.intrude(edit self, edit rng: random.Rng, index: Int) {
  meter = copy @meters[index]
  if now() - meter.synced_at > 29_000 { return }
  origin = "{meter.job} {meter.position} {stranger}"
  expect send(stranger, "clock {origin} 1 {now()} {token_for(stranger, origin)}")
    == "error {meter.job} 1 taken"
  line = rng.choice(@sent)?.line else panic("the meters have synced")
  expect send(stranger, line) == "error {word(line, 1)} {word(line, 4)} unsynced"
  @expect_silence()
  @seen.increment("taken")
}

fn World.step(edit self, edit rng: random.Rng) {
  index = rng.below(4)
  match rng.below(100) {
    0..=1 => @meters[index].flue = 1 + rng.below(2)
    2..=3 => {
      // A clock answer overtakes a reading, which may be from a new flue.
      @meters[index].flue = 1 + rng.below(2)
      held = @take_reading(index, rng.below(1000))
      @sync(index)
      @transmit(edit rng, held)
    }
    4..=5 => {
      // A meter whose clock is set has to sync before it takes another reading.
      @meters[index].ahead = [0, 0, 0, 200, 450, 501, -501, 60_000][rng.below(8)]
      @sync(index)
    }
    6 => {
      held = @take_reading(index, rng.below(1000))
      wait(Duration.from_ms(rng.below(20_000)))
      @transmit(edit rng, held)
    }
    7..=16 => @transmit(edit rng, @answer_probe(index))
    17..=54 => @transmit(edit rng, @take_reading(index, rng.below(60_000) - 30_000))
    55..=69 => if rng.choice(@sent.last_items(8)) is some(late) { _ = @deliver(copy late) }
    70..=73 => if rng.choice(@sent) is some(late) { _ = @deliver(copy late) }
    74..=76 => @intrude(edit rng, index)
    77..=79 => @hear_from_server(edit rng, index, count: 10)
    else => @hear_from_server(edit rng, index, count: 1)
  }
}

// Once the trouble is over and both are on one flue, a crew's next two readings make a draft.
fn World.recover(edit self, edit rng: random.Rng, roof: Int, hearth: Int) {
  for index in [roof, hearth] {
    @meters[index].ahead = 0
    @meters[index].flue = 3
    @sync(index)
    _ = @deliver(@take_reading(index, 0))
  }

  wait(10s)
  for (index, status) in [(roof, "waiting"), (hearth, "paired")] {
    @hear_from_server(edit rng, index, count: 1)
    expect @deliver(@take_reading(index, index)) == status
  }
}

// Returns how often each status and reason came up.
pub fn play(seed: u64, steps: Int) -> Map<Text, Int> {
  var world = World {}, rng = random.new(seed)
  for index in 0..4 {
    world.sync(index)
    world.hear_from_server(edit rng, index, count: 1)
  }

  for _ in 0..steps { world.step(edit rng) }
  for roof in [0, 2] { world.recover(edit rng, roof, roof + 1) }
  world.seen
}
