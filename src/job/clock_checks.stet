// What the job makes of its two meters' clocks.
part of job

// Judges the clocks by their latest samples. One may have been set, or found to be wrong, since it
// stamped a reading that's waiting.
fn Seats.clock_refusal(self, now: Millis, limits: Limits) -> Refusal? {
  roof = @roof?.clock.offset(now) else return :clocks_unknown
  hearth = @hearth?.clock.offset(now) else return :clocks_unknown
  pairing.clock_refusal(roof, hearth, limits)
}

// Returns the least that an answer from this position shows its clock to differ from the partner's
// latest sync by, if that's over the limit.
pub fn Job.shown_skew(self, position: Position, answer: Sample, limits: Limits) -> Int? {
  claim if @seats.get(position.partner()) is some(partner) {
    result == clocks.shown_skew(answer, partner.clock.last_sync, limits.max_skew)
  } else {
    result is none
  }

  clocks.shown_skew(answer, try @seats.get(position.partner())?.clock.last_sync, limits.max_skew)
}

// Whether both meters' latest samples still hold, and put their clocks within the limit even with
// all that has been forgiven.
spec fn Seats.have_close_clocks(self, now: Millis, limits: Limits) -> Bool {
  @roof?.clock.offset(now) is some(roof)
    and @hearth?.clock.offset(now) is some(hearth)
    and clocks.surely_agree(roof.widened, hearth.widened, limits.max_skew)
}

// Returns the bounds on the clock behind a reading, if its meter has a recent sample, and its
// timestamp has neither run backward nor lies in the future by more than is forgiven.
spec fn Job.dating(self, reading: Reading, now: Millis) -> Offset? {
  seat = try @seats.get(reading.position)
  seat.clock.after_reading(reading.stamp, now).offset(now)
}
