// Rules about several datagrams together.
part of job

// If two of a meter's readings since the last finish name different flues, the measurement is
// abandoned, whichever of them was taken first.
pub proof fn order_hides_no_change_of_flue(
  job: Job,
  one: Reading,
  other: Reading,
  now: Millis,
  later: Millis,
  limits: Limits,
) {
  require job.is_newest(one) and job.is_newest(other)
  require not job.current.has_closed(one) and not job.current.has_closed(other)
  require one.position == other.position and one.flue != other.flue

  spec between = job.after_reading(one, now, limits)
  claim between.after_reading(other, later, limits).current.number > job.current.number
}

// No clock answer can hide a change of flue, whatever its number. This is a proof like the others,
// and nothing calls it. It has to be an ordinary function, since it compares what two calls of
// Job.receive return, and a claim can't call a method that edits.
pub fn sync_hides_no_change_of_flue(
  job: Job,
  reading: Reading,
  sequence: Sequence,
  clock: Sample,
  now: Millis,
  limits: Limits,
) -> Bool {
  claim result

  meter = job.holder(reading.position) else return true
  var direct = copy job, overtaken = copy job
  outcome = direct.receive(reading, now, limits)
  if outcome is not :refused(:flue_changed(_, _, _)) { return true }
  _ = overtaken.sync(reading.position, meter, sequence, clock, limits)
  overtaken.receive(reading, now, limits) == outcome
}

// A slow answer that fits the quick one before it costs no draft, whether that's due to a reading
// of the partner's or to one that its own meter takes afterward.
pub proof fn slow_answer_costs_no_draft(
  job: Job,
  position: Position,
  sequence: Sequence,
  answer: Sample,
  reading: Reading,
  now: Millis,
  limits: Limits,
) {
  require job.owes_draft(reading, now, limits)
  require reading.position != position
    or (sequence < reading.sequence and answer.stamp <= reading.stamp)

  claim if job.seats.get(position) is some(seat)
      and seat.clock.last_sync.outranks(answer, limits.max_skew)
      and seat.clock.highest <= answer.stamp
      and answer.miss(seat.clock.last_sync) == 0 {
    job.after_sync(position, seat.meter, sequence, answer, limits).owes_draft(reading, now, limits)
  }

  if job.seats.get(position) is some(own) and job.seats.get(position.partner()) is some(partner) {
    clocks.fitting_answer_shows_no_skew(
      answer, own.clock.last_sync, partner.clock.last_sync, now, limits.max_skew,
    )
  }
}
