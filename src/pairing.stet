// Readings, and the rules for making a draft from two of them.
import ./clocks { Millis, Offset }

pub type Position = roof | hearth

// A meter numbers its clock answers, readings and finishes in one rising series.
pub type Sequence = Int where it >= 0
pub type Flue = Int where it >= 0
pub type Millipascals = i32

pub data Reading {
  position: Position,
  sequence: Sequence,
  measurement: Int,  // the job's measurement number, as the meter knew it when it took the reading
  flue: Flue,
  stamp: Millis,
  pressure: Millipascals,
}

// A reading keeps the offset of the clock that stamped it, since that clock may be set later.
pub data Dated { reading: Reading, offset: Offset }

pub type DraftCount = Int where it >= 1

pub data Limits { max_skew: Millis, window: Millis, expiry: Millis, min_drafts: DraftCount }

// Why a measurement was abandoned.
pub type Refusal =
  | flue_changed(position: Position, from: Flue, to: Flue)
  | different_flues(roof: Flue, hearth: Flue)
  | clocks_differ(at_least_ms: Int)
  | clocks_unknown
  | meter_changed(position: Position)

pub data Pair { roof: Dated, hearth: Dated }

pub type Verdict = good | too_far_apart | refused(Refusal)

pub fn Position.partner(self) -> Position {
  claim result != self

  match self {
    :roof => :hearth
    :hearth => :roof
  }
}

// The earliest that the reading can have been taken, on the server's clock.
pub fn Dated.earliest(self) -> Int { @reading.stamp - @offset.widened.high }

// A reading's age counts from when it was taken, so time spent in the network counts too.
pub fn Dated.is_fresh(self, now: Millis, limits: Limits) -> Bool {
  claim result == (@reading.stamp + limits.expiry >= now + @offset.widened.high)

  now - @earliest() <= limits.expiry
}

pub fn gap(a: Dated, b: Dated) -> Int { (a.reading.stamp - b.reading.stamp).abs() }

pub fn Pair.of(one: Dated, other: Dated) -> Pair {
  match one.reading.position {
    :roof => Pair { roof: one, hearth: other }
    :hearth => Pair { roof: other, hearth: one }
  }
}

// The spec's conditions for a draft.
pub spec fn Pair.deserves_draft(self, limits: Limits) -> Bool {
  @roof.reading.flue == @hearth.reading.flue
    and clocks.surely_agree(@roof.offset.widened, @hearth.offset.widened, limits.max_skew)
    and @roof.reading.stamp - @hearth.reading.stamp <= limits.window
    and @hearth.reading.stamp - @roof.reading.stamp <= limits.window
}

// Returns none if the two clocks agree.
pub fn clock_refusal(roof: Offset, hearth: Offset, limits: Limits) -> Refusal? {
  match clocks.compare(roof, hearth, limits.max_skew) {
    :close => none
    :apart(ms) => :clocks_differ(ms)
    :unknown => :clocks_unknown
  }
}

// The window is tested last. Readings from clocks that are an hour apart never look close
// together, and their operators have to be told why.
pub fn Pair.judge(self, limits: Limits) -> Verdict {
  claim (result is :good) == @deserves_draft(limits)

  if @roof.reading.flue != @hearth.reading.flue {
    return :refused(:different_flues(@roof.reading.flue, @hearth.reading.flue))
  }

  if clock_refusal(@roof.offset, @hearth.offset, limits) is some(refusal) {
    return :refused(refusal)
  }

  if gap(@roof, @hearth) <= limits.window { :good } else { :too_far_apart }
}

// In millipascals. It's positive when the pressure at the hearth is the lower one.
pub fn Pair.draft(self) -> Int {
  claim @hearth.reading.pressure + result == @roof.reading.pressure

  Int(@roof.reading.pressure) - @hearth.reading.pressure
}

// Finds the other end's reading whose timestamp is nearest. A tie goes to the first in the list.
pub fn nearest(waiting: [Dated], arrived: Dated) -> Dated? {
  spec position = arrived.reading.position
  claim (result is none) == every other in waiting { other.reading.position == position }
  claim if result is some(found) { waiting.has(found) and found.reading.position != position }
  claim if result is some(found) {
    every other in waiting {
      if other.reading.position != position { gap(found, arrived) <= gap(other, arrived) }
    }
  }

  waiting
    .filter(other => other.reading.position != arrived.reading.position)
    .min_by(other => gap(other, arrived))
}
