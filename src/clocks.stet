// What the server knows about the meters' clocks.

// A time in milliseconds, on a meter's clock or on the server's, or a length of time.
pub type Millis = Int where 0 <= it <= 1 << 53

// The server's clock. It never goes backward, and its zero means nothing.
pub fn now() -> Millis { Clock.monotonic_micros() / 1000 }

// A meter's clock showed `stamp` at some moment between the server's `sent` and `received`.
pub data Sample { sent: Millis, stamp: Millis, received: Millis } where sent <= received

pub const max_round_trip_ms = 5000

// Returns none if the meter took too long to answer. So an answer can't be replayed much later.
pub fn sample(sent: Millis, stamp: Millis, received: Millis) -> Sample? {
  if 0 <= received - sent <= max_round_trip_ms { Sample { sent, stamp, received } } else { none }
}

expect sample(100, 7, 5100) is not none
expect sample(100, 7, 5101) is none

// For this long after its probe, a quick sample is kept in place of a slow one.
const quick_sample_hold_ms = 30_000

fn Sample.is_slow(self, max_skew: Millis) -> Bool { @received - @sent > max_skew / 2 }

// Whether this sample stays in use, and a later answer from its meter is set aside.
pub fn Sample.outranks(self, answer: Sample, max_skew: Millis) -> Bool {
  claim result
    == (2 * (@received - @sent) <= max_skew < 2 * (answer.received - answer.sent)
      and answer.received <= @sent + 30_000)

  answer.is_slow(max_skew)
    and not @is_slow(max_skew)
    and answer.received - @sent <= quick_sample_hold_ms
}

// A meter's clock less the server's is somewhere in this range. The network's delay can be split
// between the two directions in any way, so the server keeps the range and never picks a midpoint.
pub data Range { low: Lead, high: Lead } where low <= high

type Lead = Int where -(1 << 56) <= it <= 1 << 56

// The least that two clocks in these ranges can differ by. It's 0 if the ranges overlap.
fn Range.least_skew(self, other: Range) -> Int { max(0, max(@low - other.high, other.low - @high)) }

fn Range.most_skew(self, other: Range) -> Int { max(@high - other.low, other.high - @low) }

// What's known of a clock at one moment. `synced` is the range that its last accepted sync gives.
// `widened` also has room for the signs of being set that have been forgiven since.
pub data Offset { synced: Range, widened: Range }
  where widened.low <= synced.low and synced.high <= widened.high

const sample_lifetime_ms = 60_000

// A meter's clock may gain or lose a millisecond in this many, which is 200 parts per million.
const drift_period_ms = 5000

// Bounds the offset at every moment from the probe until `now`, however long ago that was.
fn Sample.range(self, now: Millis) -> Range {
  require @received <= now

  // Both clocks are rounded down to a millisecond, and so is the drift.
  margin = (now - @sent) / drift_period_ms + 2
  Range { low: @stamp - @received - margin, high: @stamp - @sent + margin }
}

// Returns the sample's range, or none if it's too old to vouch for a clock.
pub fn Sample.fresh_range(self, now: Millis) -> Range? {
  claim (result is not none) == (@received <= now <= @sent + 60_000)

  // The range is hardly wider than the round trip.
  claim if result is some(range) { range.high - range.low <= @received - @sent + 28 }

  if now < @received or now - @sent > sample_lifetime_ms { none } else { @range(now) }
}

// The range holds the true offset, whatever the delays were. Times ending in _us are exact.
pub proof fn offset_is_sound(
  sample: Sample,
  now: Millis,
  answered_us: Int,
  offset_then_us: Int,
  offset_later_us: Int,
) {
  require sample.sent * 1000 <= answered_us < (sample.received + 1) * 1000
  require sample.stamp * 1000 <= answered_us + offset_then_us < (sample.stamp + 1) * 1000
  require (offset_later_us - offset_then_us) * 5000 <= (now + 1 - sample.sent) * 1000
  require (offset_then_us - offset_later_us) * 5000 <= (now + 1 - sample.sent) * 1000

  claim if sample.fresh_range(now) is some(range) {
    range.low * 1000 <= offset_later_us <= range.high * 1000
  }

  claim if sample.received <= now {
    sample.range(now).low * 1000 <= offset_later_us <= sample.range(now).high * 1000
  }
}

// `apart` holds the least that the clocks can differ by.
pub type Agreement = close | apart(ms: Int) | unknown

// Whether two clocks are within the limit, wherever in these ranges they are.
pub spec fn surely_agree(a: Range, b: Range, max_skew: Millis) -> Bool {
  a.high - b.low <= max_skew and b.high - a.low <= max_skew
}

// Whether they're over the limit, wherever in these ranges they are.
pub spec fn surely_differ(a: Range, b: Range, max_skew: Millis) -> Bool {
  a.low - b.high > max_skew or b.low - a.high > max_skew
}

// What's forgiven can stop clocks from agreeing, but never hides a difference that their syncs
// show.
pub fn compare(a: Offset, b: Offset, max_skew: Millis) -> Agreement {
  claim (result is :close) == surely_agree(a.widened, b.widened, max_skew)
  claim (result is :apart(_)) == surely_differ(a.synced, b.synced, max_skew)

  if a.widened.most_skew(b.widened) <= max_skew { return :close }
  skew = a.synced.least_skew(b.synced)
  if skew > max_skew { :apart(skew) } else { :unknown }
}

// How far apart two samples' ranges are, which is the least that their clocks differ by. It's 0 for
// two samples of one clock, unless that was set between them. They're compared as of the later one,
// so what they show doesn't fade as they get old.
pub fn Sample.miss(self, other: Sample) -> Int {
  spec last_received = max(@received, other.received)
  spec ours = @range(last_received)
  spec theirs = other.range(last_received)
  claim result == max(0, max(ours.low, theirs.low) - min(ours.high, theirs.high))

  later = max(@received, other.received)
  @range(later).least_skew(other.range(later))
}

// Returns the least that two samples show their clocks to differ by, if that's over the limit.
pub fn shown_skew(a: Sample, b: Sample, max_skew: Millis) -> Int? {
  // Waiting never hides a difference that would refuse a draft.
  claim every now: Millis {
    if a.fresh_range(now) is some(one) and b.fresh_range(now) is some(other) {
      not surely_differ(one, other, max_skew) or result is not none
    }
  }

  // Samples that are only slow or old show nothing.
  claim if result is some(ms) {
    ms > max_skew
      and ms <= max(
        (a.stamp - a.received) - (b.stamp - b.sent),
        (b.stamp - b.received) - (a.stamp - a.sent),
      )
  }

  skew = a.miss(b)
  if skew > max_skew { skew } else { none }
}

// Whether a clock that's this far ahead of the server's could have given the sample.
pub spec fn Sample.allows(self, offset_us: Int) -> Bool {
  (@stamp - @received - 1) * 1000 < offset_us < (@stamp + 1 - @sent) * 1000
}

// No delay makes a clock look as if it was set, and nor does its drift.
pub proof fn steady_clock_is_never_blamed(
  earlier: Sample,
  answer: Sample,
  then_us: Int,
  now_us: Int,
) {
  require earlier.allows(then_us) and answer.allows(now_us) and earlier.received <= answer.received
  require max(now_us - then_us, then_us - now_us) * 5000
    <= (answer.received + 1 - min(earlier.sent, answer.sent)) * 1000

  claim answer.miss(earlier) == 0
}

// An answer that's set aside, and fits its meter's own sync, shows no difference from a partner
// that agrees with that sync.
pub proof fn fitting_answer_shows_no_skew(
  answer: Sample,
  own: Sample,
  partner: Sample,
  now: Millis,
  max_skew: Millis,
) {
  claim if own.outranks(answer, max_skew)
      and answer.miss(own) == 0
      and own.fresh_range(now) is some(ours)
      and partner.fresh_range(now) is some(theirs)
      and surely_agree(ours, theirs, max_skew) {
    shown_skew(answer, partner, max_skew) is none
  }
}

// Clocks that are too far apart are never passed, and clocks that agree are never blamed.
pub proof fn comparison_is_sound(a: Offset, b: Offset, max_skew: Millis, a_us: Int, b_us: Int) {
  require a.widened.low * 1000 <= a_us <= a.widened.high * 1000
  require b.widened.low * 1000 <= b_us <= b.widened.high * 1000

  spec skew_us = max(a_us - b_us, b_us - a_us)
  claim if compare(a, b, max_skew) is :close { skew_us <= max_skew * 1000 }

  spec are_as_sampled = a.synced.low * 1000 <= a_us <= a.synced.high * 1000
    and b.synced.low * 1000 <= b_us <= b.synced.high * 1000
  claim if are_as_sampled and compare(a, b, max_skew) is :apart(ms) {
    skew_us >= ms * 1000 > max_skew * 1000
  }
}
