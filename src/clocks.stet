// What the server knows about the meters' clocks.

// A time in milliseconds, on a meter's clock or on the server's, or a length of time.
pub type Millis = Int where 0 <= it <= 1 << 53

// The server's clock. It never goes backward, and its zero means nothing.
pub fn now() -> Millis { Clock.monotonic_micros() / 1000 }

// A meter's clock showed `stamp` at some moment between the server's `sent` and `received`.
pub data Sample { sent: Millis, stamp: Millis, received: Millis } where sent <= received

pub const max_round_trip_ms = 5000

// Returns none if the meter took too long to answer. So an answer can't be replayed much later.
pub fn sample(sent: Millis, stamp: Millis, received: Millis) -> Sample? {
  if 0 <= received - sent <= max_round_trip_ms { Sample { sent, stamp, received } } else { none }
}

expect sample(100, 7, 5100) is not none
expect sample(100, 7, 5101) is none

// For this long after its probe, a quick sample is kept in place of a slow one.
const quick_sample_hold_ms = 30_000

fn Sample.is_slow(self, max_skew: Millis) -> Bool { @received - @sent > max_skew / 2 }

// Whether this sample stays in use, and a later answer from its meter is set aside.
pub fn Sample.outranks(self, answer: Sample, max_skew: Millis) -> Bool {
  claim result
    == (2 * (@received - @sent) <= max_skew < 2 * (answer.received - answer.sent)
      and answer.received <= @sent + 30_000)

  answer.is_slow(max_skew)
    and not @is_slow(max_skew)
    and answer.received - @sent <= quick_sample_hold_ms
}

// A meter's clock less the server's is somewhere in this range. The network's delay can be split
// between the two directions in any way, so the server keeps the range and never picks a midpoint.
// The slack is how far outside it a clock may be, after a sign of being set that was forgiven.
pub data Offset { low: Lead, high: Lead, slack_below: Slack = 0, slack_above: Slack = 0 }
  where low <= high

type Lead = Int where -(1 << 54) <= it <= 1 << 54
pub type Slack = Int where 0 <= it <= 1 << 55

pub fn Offset.least(self) -> Int { @low - @slack_below }

pub fn Offset.most(self) -> Int { @high + @slack_above }

const sample_lifetime_ms = 60_000

// A meter's clock may gain or lose a millisecond in this many, which is 200 parts per million.
const drift_period_ms = 5000

// Bounds the offset at every moment from the probe until `now`, however long ago that was.
fn Sample.range(self, now: Millis) -> Offset {
  require @received <= now

  // Both clocks are rounded down to a millisecond, and so is the drift.
  margin = (now - @sent) / drift_period_ms + 2
  Offset { low: @stamp - @received - margin, high: @stamp - @sent + margin }
}

// Returns the sample's range, or none if it's too old to vouch for a clock.
pub fn Sample.offset(self, now: Millis) -> Offset? {
  claim (result is not none) == (@received <= now <= @sent + 60_000)

  // The range is hardly wider than the round trip.
  claim if result is some(offset) { offset.high - offset.low <= @received - @sent + 28 }

  if now < @received or now - @sent > sample_lifetime_ms { none } else { @range(now) }
}

// The range holds the true offset, whatever the delays were. Times ending in _us are exact.
pub proof fn offset_is_sound(
  sample: Sample,
  now: Millis,
  answered_us: Int,
  offset_then_us: Int,
  offset_later_us: Int,
) {
  require sample.sent * 1000 <= answered_us < (sample.received + 1) * 1000
  require sample.stamp * 1000 <= answered_us + offset_then_us < (sample.stamp + 1) * 1000
  require (offset_later_us - offset_then_us) * 5000 <= (now + 1 - sample.sent) * 1000
  require (offset_then_us - offset_later_us) * 5000 <= (now + 1 - sample.sent) * 1000

  claim if sample.offset(now) is some(offset) {
    offset.low * 1000 <= offset_later_us <= offset.high * 1000
  }

  claim if sample.received <= now {
    sample.range(now).low * 1000 <= offset_later_us <= sample.range(now).high * 1000
  }
}

// `apart` holds the least that the clocks can differ by.
pub type Agreement = close | apart(ms: Int) | unknown

// Slack can stop clocks from agreeing, but never hides a difference that their samples show.
pub fn compare(a: Offset, b: Offset, max_skew: Millis) -> Agreement {
  claim (result is :close)
    == (a.most() - b.least() <= max_skew and b.most() - a.least() <= max_skew)
  claim (result is :apart(_)) == (a.low - b.high > max_skew or b.low - a.high > max_skew)

  least = max(a.low - b.high, b.low - a.high)
  most = max(a.most() - b.least(), b.most() - a.least())
  if most <= max_skew { :close } else if least > max_skew { :apart(least) } else { :unknown }
}

// Returns the least that two samples show their clocks to differ by, if that's over the limit.
// They're compared as of the later one, so what they show doesn't fade as they get old.
pub fn shown_skew(a: Sample, b: Sample, max_skew: Millis) -> Int? {
  // Waiting never hides a difference that would refuse a draft.
  claim every now: Millis {
    if a.offset(now) is some(one) and b.offset(now) is some(other) {
      (compare(one, other, max_skew) is not :apart(_) or result is not none)
    }
  }

  // Samples that are only slow or old show nothing.
  claim if result is some(ms) {
    ms > max_skew
      and ms <= max(
        (a.stamp - a.received) - (b.stamp - b.sent),
        (b.stamp - b.received) - (a.stamp - a.sent),
      )
  }

  later = max(a.received, b.received)
  if compare(a.range(later), b.range(later), max_skew) is :apart(ms) { ms } else { none }
}

// How far apart two samples' ranges are. It's 0 for one clock, unless that was set between them.
pub fn Sample.miss(self, other: Sample) -> Int {
  spec later = max(@received, other.received)
  spec ours = @range(later)
  spec theirs = other.range(later)
  claim result == max(0, max(ours.low, theirs.low) - min(ours.high, theirs.high))

  shown_skew(self, other, max_skew: 0) else 0
}

// Whether a clock that's this far ahead of the server's could have given the sample.
pub spec fn Sample.allows(self, offset_us: Int) -> Bool {
  (@stamp - @received - 1) * 1000 < offset_us < (@stamp + 1 - @sent) * 1000
}

// No delay makes a clock look as if it was set, and nor does its drift.
pub proof fn steady_clock_is_never_blamed(
  earlier: Sample,
  answer: Sample,
  then_us: Int,
  now_us: Int,
) {
  require earlier.allows(then_us) and answer.allows(now_us) and earlier.received <= answer.received
  require max(now_us - then_us, then_us - now_us) * 5000
    <= (answer.received + 1 - min(earlier.sent, answer.sent)) * 1000

  claim answer.miss(earlier) == 0
}

// Clocks that are too far apart are never passed, and clocks that agree are never blamed.
pub proof fn comparison_is_sound(a: Offset, b: Offset, max_skew: Millis, a_us: Int, b_us: Int) {
  require (a.low - a.slack_below) * 1000 <= a_us <= (a.high + a.slack_above) * 1000
  require (b.low - b.slack_below) * 1000 <= b_us <= (b.high + b.slack_above) * 1000

  spec skew_us = max(a_us - b_us, b_us - a_us)
  claim if compare(a, b, max_skew) is :close { skew_us <= max_skew * 1000 }

  spec are_as_sampled =
    a.low * 1000 <= a_us <= a.high * 1000 and b.low * 1000 <= b_us <= b.high * 1000
  claim if are_as_sampled and compare(a, b, max_skew) is :apart(ms) {
    skew_us >= ms * 1000 > max_skew * 1000
  }
}
