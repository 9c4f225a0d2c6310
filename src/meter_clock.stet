// What's known of one meter's clock, from its last accepted sync and its timestamps since.
//
// A timestamp or a slow answer that doesn't fit is a sign that the clock was set. A clock that
// ticks coarsely gives small signs too, so those are forgiven, and widen its range instead.
import ./clocks { Millis, Offset, Range, Sample }

const max_forgiven_ms = 50

// How far outside its sync's range a clock may be.
pub type Slack = Int where 0 <= it <= 1 << 55

pub type MeterClock {
  pub readonly last_sync: Sample,  // never an answer that was set aside
  pub readonly needs_sync: Bool = false,
  pub readonly highest: Millis,  // of its timestamps, from that sync's onward

  // The largest sign. A coarse clock gives the same one again and again, so they aren't added up.
  pub readonly forgiven: Slack = 0,

  // How far below its sync's range it may be, since a timestamp ran backward.
  pub readonly set_back: Slack = 0,
}
  claim @forgiven <= 50

pub fn MeterClock.new(sync: Sample) -> MeterClock {
  claim result.last_sync == sync and result.highest == sync.stamp
  claim every now: Millis {
    result.offset(now)?.synced == sync.fresh_range(now)
      and result.offset(now)?.widened == sync.fresh_range(now)
  }

  MeterClock { last_sync: sync, highest: sync.stamp }
}

fn MeterClock.slack_below(self) -> Slack { max(@forgiven, @set_back) }

// Returns none if the clock is unknown.
pub fn MeterClock.offset(self, now: Millis) -> Offset? {
  claim (result is none) == (@needs_sync or @last_sync.fresh_range(now) is none)
  claim if result is some(offset) and @last_sync.fresh_range(now) is some(synced) {
    offset.synced == synced
      and offset.widened.low == synced.low - max(@forgiven, @set_back)
      and offset.widened.high == synced.high + @forgiven
  }

  if @needs_sync { return none }
  synced = try @last_sync.fresh_range(now)
  widened = Range { low: synced.low - @slack_below(), high: synced.high + @forgiven }
  Offset { synced, widened }
}

pub fn MeterClock.after_reading(self, stamp: Millis, now: Millis) -> MeterClock {
  claim result.last_sync == @last_sync
  claim result.needs_sync
    != (@offset(now) is some(was) and @highest - 50 <= stamp <= now + was.synced.high + 50)

  claim if not result.needs_sync and @offset(now) is some(was) {
    result.highest == max(@highest, stamp)
      and result.forgiven == max(@forgiven, max(@highest - stamp, stamp - now - was.synced.high))
      and (stamp < @highest or result.set_back <= @set_back)
  }

  // If the reading took no time to arrive, this is its clock's offset, and any delay makes it more.
  // So no clock that stamped a reading backward is behind its range, however far it was set. That
  // only rises again as far as a later reading shows.
  spec shown = stamp - now
  claim if @offset(now) is some(was) and result.offset(now) is some(offset) {
    shown <= offset.widened.high
      and (offset.widened.low < shown
        or (@highest <= stamp and offset.widened.low <= was.widened.low))
      and offset.widened.low >= min(was.synced.low - result.forgiven, shown - 1)
  }

  offset = @offset(now) else return MeterClock { ..self, needs_sync: true }
  sign = max(@highest - stamp, stamp - now - offset.synced.high)

  // The time between two readings hides that much of a step back, so a small sign may be a large
  // step. Only the reading's arrival limits it.
  lag = max(offset.synced.low - (stamp - now - 1), 0)
  @after_sign(sign, stamp, set_back: if stamp < @highest { lag } else { min(@set_back, lag) })
}

// An answer that's set aside can't vouch for the clock, but it can still show that it was set. It's
// known to be slow, so the time that it took isn't held against it.
pub fn MeterClock.after_slow_answer(self, answer: Sample) -> MeterClock {
  spec miss = answer.miss(@last_sync)
  claim result.last_sync == @last_sync
  claim result.needs_sync == (@needs_sync or answer.stamp < @highest - 50 or miss > 50)
  claim if not result.needs_sync {
    result.highest == max(@highest, answer.stamp)
      and result.forgiven == max(@forgiven, max(@highest - answer.stamp, miss))
      and @set_back <= result.set_back <= max(@forgiven, @set_back) + 50
      and (answer.stamp < @highest or result.set_back == @set_back)
  }

  step_back = @highest - answer.stamp
  sign = max(step_back, answer.miss(@last_sync))

  // The step is from the highest timestamp, when the clock may already have been behind its range,
  // so the two add up. A reading's arrival shows the whole of that afresh, but a slow answer's
  // can't.
  set_back = if step_back > 0 { @slack_below() + step_back } else { @set_back }
  @after_sign(sign, answer.stamp, set_back)
}

fn MeterClock.after_sign(self, sign: Int, stamp: Millis, set_back: Slack) -> MeterClock {
  if sign > max_forgiven_ms { return MeterClock { ..self, needs_sync: true } }
  MeterClock { ..self, highest: max(@highest, stamp), forgiven: max(@forgiven, sign), set_back }
}

// Once a slow answer has shown two clocks to differ, they don't agree, even if it was forgiven.
pub proof fn no_difference_is_overlooked(
  clock: MeterClock,
  answer: Sample,
  partner: Offset,
  now: Millis,
  max_skew: Millis,
) {
  claim if clock.after_slow_answer(answer).offset(now) is some(kept)
      and answer.fresh_range(now) is some(shown)
      and clocks.surely_differ(shown, partner.synced, max_skew) {
    clocks.compare(kept, partner, max_skew) is not :close
  }
}
