// Meters whose timestamps are a little out. The tests know what each clock really shows.
import random
import ./clocks { Millis, Sample }
import ./job { Job, Outcome, Synced }
import ./pairing { Position, Reading, limits }

// A job, and the true time. Both meters take their SEQs from one series.
type Bench { job: Job = Job(1), now: Millis = 1_000_000, sequence: Int = 0 }

// The probe takes `down` to arrive, and the answer takes `up`.
fn Bench.answer(edit self, position: Position, ahead: Int, down: Int = 0, up: Int = 0) -> Synced {
  sample = Sample { sent: @now, stamp: @now + down + ahead, received: @now + down + up }
  @now = sample.received
  @sequence += 1
  @job.sync(position, position.name, @sequence, sample, limits)
}

fn Bench.measure(edit self, position: Position, ahead: Int, delay: Int = 0) -> Outcome {
  @sequence += 1
  reading = Reading {
    position,
    sequence: @sequence,
    measurement: @job.current.number,
    flue: 1,
    stamp: @now + ahead,
    pressure: 0,
  }

  @now += delay
  @job.receive(reading, @now, limits)
}

// How far out a right clock's timestamp is, from a coarse tick or from being read a little early.
fn roughness(edit rng: random.Rng) -> Int { -[0, 50, rng.below(51)][rng.below(3)] }

test "right clocks whose timestamps are up to 50 ms stale never lose a draft" (seed: u64) {
  var bench = Bench {}, rng = random.new(seed)
  for _ in 0..10 {
    for position in Position.all {
      expect bench.answer(position, roughness(edit rng), rng.below(20), rng.below(20))
        == :synced(none)
    }

    for _ in 0..10 {
      first = Position.all[rng.below(2)]
      bench.now += [0, 5, 1000][rng.below(3)]
      expect bench.measure(first, roughness(edit rng), [0, 2, 200][rng.below(3)]) == :waiting
      if rng.below(3) == 0 {
        down = [0, 1200, rng.below(1200)][rng.below(3)]
        position = Position.all[rng.below(2)]
        expect bench.answer(position, roughness(edit rng), down, 1200 - down) == :slow(none)
      }

      expect bench.measure(first.partner(), roughness(edit rng)) is :paired(_)
    }
  }
}

// One clock keeps being set, by any amount that its next timestamp shows as 50 ms or less. Returns
// how many drafts there were while it had been set since its sync.
fn drafts_from_a_clock_that_is_set(seed: u64) -> Int {
  var bench = Bench {}, rng = random.new(seed), drafts = 0
  for _ in 0..20 {
    position = Position.all[rng.below(2)]
    synced_ahead = [-480, -400, 0, 400, 480][rng.below(5)]
    var ahead = synced_ahead
    expect bench.answer(position, ahead) is :synced(_)
      and bench.answer(position.partner(), 0) is :synced(_)
    var highest = bench.now + ahead
    for _ in 0..10 {
      bench.now += [0, 60, 1000][rng.below(3)]
      step = 1 + rng.below(50)
      match rng.below(3) {
        0 => ahead += step
        1 => ahead = highest - step - bench.now
        else => {}
      }

      highest = max(highest, bench.now + ahead)
      if bench.measure(position, ahead) is :refused(_) { break }
      if bench.measure(position.partner(), 0) is not :paired(_) { break }
      expect ahead.abs() <= 500
      if ahead != synced_ahead { drafts += 1 }
    }
  }

  drafts
}

test "forgiving a timestamp gives no draft from clocks that are over the limit" (seed: u64) {
  _ = drafts_from_a_clock_that_is_set(seed)
}

test "the clocks that are set have plenty of drafts to judge" {
  expect List.filled_by(20, seed => drafts_from_a_clock_that_is_set(u64(seed))).sum() > 300
}
