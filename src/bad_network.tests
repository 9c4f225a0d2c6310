// Two operators work through a network that loses, delays, reorders and repeats datagrams, while
// they change flues and set their clocks. The test knows what really happened, and judges each
// draft by that and not by the server's estimates.
import random
import ./clocks { Millis, Sample }
import ./job { Job, Outcome, Synced }
import ./pairing { Flue, Pair, Position, Reading, Refusal, limits }

// What's really so of a meter, whatever the server believes.
type TrueMeter { flue: Flue = 1, ahead: Int = 0, sequence: Int = 0, measurement: Int = 1 }

type Datagram =
  | answer(position: Position, sequence: Int, sent: Millis, stamp: Millis)
  | reading(Reading)

// The truth about a reading. Each has a different pressure, which is its index in `World.facts`.
type Fact {
  flue: Flue,
  time: Int,
  ahead: Int,
  refusals_before: Int,
  has_arrived: Bool = false,
  is_counted: Bool = false,
}

type World {
  job: Job = Job(1),
  now: Millis = 1_000_000,
  meters: [TrueMeter; 2] = [TrueMeter {}, TrueMeter {}],
  sent: List<Datagram> = [],
  facts: List<Fact> = [],
  joined_with: [Int?; 2] = [none, none],  // the SEQ with which each meter took its position
  newest: [Reading?; 2] = [none, none],   // of each meter's readings that have arrived
  highest: [Int; 2] = [0, 0],             // of each meter's SEQs that have been used up
  accepted: [Sample?; 2] = [none, none],  // each meter's last accepted sync
  set_aside: Int = 0,
  refusals: Int = 0,
  drafts: Int = 0,
}

fn World.answer_probe(edit self, position: Position, probe_delay: Int) -> Datagram {
  edit meter = @meters[Int(position)]
  meter.sequence += 1
  :answer(position, meter.sequence, @now - probe_delay, @now + meter.ahead)
}

fn World.take_reading(edit self, position: Position) -> Datagram {
  edit meter = @meters[Int(position)]
  meter.sequence += 1
  pressure = i32(@facts.size)
  @facts.push(Fact { flue: meter.flue, time: @now, ahead: meter.ahead, refusals_before: @refusals })
  :reading(Reading {
    position,
    sequence: meter.sequence,
    measurement: meter.measurement,
    flue: meter.flue,
    stamp: @now + meter.ahead,
    pressure,
  })
}

fn World.check_draft(edit self, pair: Pair) {
  indexes = [Int(pair.roof.reading.pressure), Int(pair.hearth.reading.pressure)]
  roof = copy @facts[indexes[0]]
  hearth = copy @facts[indexes[1]]
  expect roof.flue == hearth.flue
  expect @newest.all(newest => newest?.flue == roof.flue)

  // Since the last refusal, nobody has been on another flue, as far as any reading has shown.
  for fact in @facts {
    if fact.has_arrived and fact.refusals_before == @refusals { expect fact.flue == roof.flue }
  }

  expect (roof.ahead - hearth.ahead).abs() <= 500
  expect (@meters[0].ahead - @meters[1].ahead).abs() <= 500
  expect @accepted.all(last => last is some(clock) and @now - clock.sent <= 60_000)
  expect (roof.time - hearth.time).abs() <= 2500
  for index in indexes {
    edit fact = @facts[index]
    expect not fact.is_counted
    expect fact.refusals_before == @refusals
    expect @now - fact.time <= 10_000
    fact.is_counted = true
  }

  @drafts += 1
}

// Returns the refusal that's due if this is its meter's newest reading, and is from another flue.
fn World.note_arrival(edit self, reading: Reading) -> Refusal? {
  if reading.sequence < try @joined_with[Int(reading.position)] { return none }
  @facts[Int(reading.pressure)].has_arrived = true
  @highest[Int(reading.position)] = max(@highest[Int(reading.position)], reading.sequence)
  previous = copy @newest[Int(reading.position)]
  if previous is some(newest) and newest.sequence >= reading.sequence { return none }
  @newest[Int(reading.position)] = reading
  from = try previous?.flue
  if from == reading.flue { none } else { :flue_changed(reading.position, from, reading.flue) }
}

// Returns the outcome that's due for a clock answer, given the refusal that followed it, if any.
fn World.note_answer(
  edit self,
  position: Position,
  sequence: Int,
  clock: Sample,
  refusal: Refusal?,
) -> Synced {
  if sequence <= @highest[Int(position)] { return :late }
  @highest[Int(position)] = sequence
  if @now - clock.sent > 250
      and @accepted[Int(position)] is some(last)
      and last.received - last.sent <= 250
      and @now - last.sent <= 30_000 {
    @set_aside += 1
    return :slow(refusal)
  }

  @accepted[Int(position)] = clock
  :synced(refusal)
}

fn World.deliver(edit self, datagram: Datagram) {
  match datagram {
    :answer(position, sequence, sent, stamp) => {
      clock = clocks.sample(sent, stamp, @now) else return
      number = @job.current.number
      outcome = @job.sync(position, position.name, sequence, clock, limits)
      var refusal: Refusal? = none
      if @job.current.number != number {
        @refusals += 1
        if @job.current.last_ending is some(:refused(reason)) { refusal = reason }
      }

      expect outcome == @note_answer(position, sequence, clock, refusal)
      if @joined_with[Int(position)] is none { @joined_with[Int(position)] = sequence }
    }
    :reading(reading) => {
      // The relay turns away a reading from a meter that has no position.
      if @joined_with[Int(reading.position)] is none { return }
      outcome = @job.receive(reading, @now, limits)
      if @note_arrival(reading) is some(refusal) { expect outcome == :refused(refusal) }
      if outcome is :refused(_) { @refusals += 1 }
      if outcome is :paired(pair) { @check_draft(pair) }
    }
  }
}

fn World.hear_from_server(edit self, position: Position) {
  @meters[Int(position)].measurement = @job.current.number
}

// The datagram may be held back for now, and any that has been sent may turn up later.
fn World.transmit(edit self, edit rng: random.Rng, datagram: Datagram) {
  @sent.push(datagram)
  if rng.below(3) > 0 { @deliver(datagram) }
}

fn World.step(edit self, edit rng: random.Rng) {
  position = Position.all[rng.below(2)]
  @now += rng.below(100)
  match rng.below(100) {
    0..=2 => @meters[Int(position)].flue = 1 + rng.below(2)
    3..=4 => {
      // A meter whose clock is set has to sync before it takes another reading.
      @meters[Int(position)].ahead = [0, 0, 200, 495, 501, -501, 60_000][rng.below(7)]
      answer = @answer_probe(position, rng.below(20))
      @sent.push(answer)
      @deliver(answer)
    }
    5 => @now += rng.below(12_000)
    6..=10 => @transmit(edit rng, @answer_probe(position, [0, 5, 50, 700][rng.below(4)]))
    11..=45 => @transmit(edit rng, @take_reading(position))
    46..=70 => if rng.choice(@sent.last_items(12)) is some(datagram) { @deliver(copy datagram) }
    71..=75 => if rng.choice(@sent) is some(datagram) { @deliver(copy datagram) }
    76 => {
      // A clock slips back by more than its slow answer can hide, and its meter carries on.
      @meters[Int(position)].ahead = -7000
      answer = @answer_probe(position, 700)
      @sent.push(answer)
      @deliver(answer)
    }
    else => @hear_from_server(position)
  }
}

fn run(seed: u64) -> World {
  var world = World {}, rng = random.new(seed)
  for _ in 0..1000 { world.step(edit rng) }
  world
}

test "no draft breaks a rule, and there's a draft once the trouble is over" (seed: u64) {
  var world = run(seed)
  world.now += 10_001
  for position in Position.all {
    world.meters[Int(position)].ahead = 0
    world.meters[Int(position)].flue = 3
    world.deliver(world.answer_probe(position, 10))
    world.deliver(world.take_reading(position))
  }

  drafts = world.drafts
  for position in Position.all {
    world.hear_from_server(position)
    world.deliver(world.take_reading(position))
  }

  expect world.drafts == drafts + 1
}

test "the runs have plenty of drafts, refusals and slow answers to judge" {
  worlds = List.filled_by(20, seed => run(u64(seed)))
  expect worlds.sum(world => world.drafts) > 100
  expect worlds.sum(world => world.refusals) > 100
  expect worlds.sum(world => world.set_aside) > 100
}
