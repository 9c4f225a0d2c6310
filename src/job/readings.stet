// What a reading does to its job.
part of job

// What became of a reading.
pub type Outcome =
  | late       // It's a repeat, or was overtaken by a later datagram from its meter.
  | abandoned  // It isn't from the current measurement.
  | expired
  | waiting
  | paired(Pair)
  | refused(Refusal)
  | withdrawn(Summary)  // It's late, and shows a change of flue during this finished measurement.

// Returns the reading with its clock's bounds, if there's nothing wrong with it by itself.
spec fn Job.admitted(self, reading: Reading, now: Millis, limits: Limits) -> Dated? {
  seat = try @seats.get(reading.position)
  dated = Dated { reading, offset: try @dating(reading, now) }
  is_sound = seat.sequence < reading.sequence
    and (seat.flue is none or seat.flue == reading.flue)
    and reading.measurement == @current.number
    and dated.is_fresh(now, limits)
  if is_sound { dated } else { none }
}

// Whether nothing is wrong with the reading, its flue or the clocks, and a reading from the other
// end is waiting within the window.
pub spec fn Job.owes_draft(self, reading: Reading, now: Millis, limits: Limits) -> Bool {
  @admitted(reading, now, limits) is some(arrived)
    and @seats.get(reading.position.partner())?.clock.offset(now) is some(partner)
    and clocks.surely_agree(arrived.offset.widened, partner.widened, limits.max_skew)
    and not @current.conflicts_with(arrived, now, limits)
    and @current.has_match_for(arrived, now, limits)
}

// Whether the rules allow this pair's draft, when `reading` took the job from `was` to `self`. It
// needs one fresh reading from each end of the flue that both meters are on. Both have to be from
// the current measurement, and neither may have been in a draft before. The clocks have to agree
// both as they were at the readings and as they are now.
pub spec fn Job.is_fair_draft(
  self,
  pair: Pair,
  was: Job,
  reading: Reading,
  now: Millis,
  limits: Limits,
) -> Bool {
  admitted = was.admitted(reading, now, limits)
  pair.deserves_draft(limits)
    and @current.drafts == was.current.drafts + [pair]
    and @seats.have_close_clocks(now, limits)
    and pair.roof.reading.position == :roof
    and pair.hearth.reading.position == :hearth
    and (pair.roof == admitted or pair.hearth == admitted)
    and every dated in [pair.roof, pair.hearth] {
      (dated == admitted or was.current.waiting.has(dated))
        and dated.is_fresh(now, limits)
        and @seats.are_still_on(dated.reading)
        and dated.reading.measurement == @current.number
        and not was.current.counted.has(dated.reading)
        and @current.counted.has(dated.reading)
    }
}

// Handles a reading from its position's holder. The caller has turned away any other.
pub fn Job.receive(edit self, reading: Reading, now: Millis, limits: Limits) -> Outcome {
  proved require @is_held(reading.position)

  spec sender = (old @seats).held(reading.position)
  spec is_newest = (old self).is_newest(reading)
  spec is_new = not (old self).has_passed(reading.position, reading.sequence)
  spec is_closed = (old @current).has_closed(reading)
  spec change = (old self).change_of_flue(reading)

  // A reading that's no later than its meter's newest changes nothing, unless it shows a change of
  // flue, in this measurement or a finished one.
  claim if not is_newest and change is none and result is not :withdrawn(_) {
    identical(self, old self)
  }

  // An overtaken reading never counts, and can only be news of the flue.
  claim (result is :late | :withdrawn(_)) == (not is_new and change is none)
  claim if result is :late | :withdrawn(_) { identical(@current, old @current) }

  // A result is withdrawn just when a late reading shows a change of flue. No other one changes.
  claim every flue: Flue {
    if not is_new and (old @results).must_withdraw(flue, sender.meter, reading) {
      result is :withdrawn(summary) and summary.flue == flue
    }
  }

  claim if result is :withdrawn(summary) {
    (old @results).must_withdraw(summary.flue, sender.meter, reading)
      and (old @results).get(summary.flue)?.summary == summary
      and @results.get(summary.flue) is none
      and @results.differ_only_in(summary.flue, old @results)
      and identical(@seats, old @seats)
  } else {
    identical(@results, old @results)
  }

  claim @current.last_finished == old @current.last_finished

  // A change of flue is always refused, and a refusal leaves nothing of the measurement.
  claim if change is some(refusal) { result == :refused(refusal) }

  claim if is_newest and not is_closed {
    @seats.are_still_on(reading)
      and @seats.have_reached(reading)
      and @seats.get(reading.position)?.flue_sequence == reading.sequence
  }

  // An older reading doesn't move its meter back, and no change is refused twice.
  claim if @seats.get(reading.position) is some(held) {
    ((is_newest and not is_closed)
        or (held.flue == sender.flue and held.flue_sequence == sender.flue_sequence))
      and held.flue_since == if change is none { sender.flue_since } else { held.flue_sequence }
  }

  claim @change_of_flue(reading) is none

  // A reading from a finished measurement, or an earlier one, leaves the current one alone.
  claim if is_closed {
    result is :late | :withdrawn(_) | :abandoned and identical(@current, old @current)
  }

  claim if result is :refused(refusal) {
    @current.number > old @current.number
      and @current.waiting.is_empty()
      and @current.drafts.is_empty()
      and @current.last_ending == :refused(refusal)
  }

  claim if result is :paired(pair) { @is_fair_draft(pair, old self, reading, now, limits) }
  claim @current.counted
    == old @current.counted
      + if result is :paired(pair) { [pair.roof.reading, pair.hearth.reading] } else { [] }

  claim if result is not :paired(_) | :refused(_) { @current.drafts == old @current.drafts }

  // A reading only waits if it's admitted, and with its own meter's bounds.
  spec admitted = (old self).admitted(reading, now, limits)
  claim every dated in @current.waiting { dated == admitted or (old @current.waiting).has(dated) }

  // If nothing is wrong, the reading gets its draft, or else waits for one. Only the clocks as they
  // are now can stop a match, and then that's the reason given.
  claim if (old self).owes_draft(reading, now, limits) { result is :paired(_) }
  claim if admitted is some(arrived) and not (old @current).conflicts_with(arrived, now, limits) {
    if (old @current).has_match_for(arrived, now, limits) {
      result is :paired(_) | :refused(:clocks_differ(_) | :clocks_unknown)
    } else {
      result is :waiting and @current.waiting.has(arrived)
    }
  }

  claim if result is not :refused(_) { @current.number == old @current.number }
  claim if result is not :refused(_) { @current.keeps_waiting(old @current, now, limits) }

  // If the server can't tell what its clock says, it's refused.
  claim if is_new and change is none and reading.measurement == old @current.number {
    if (old self).dating(reading, now) is none { result == :refused(:clocks_unknown) }
  }

  // Both meters keep their positions. A clock's sample lasts until it fails to date a new reading.
  claim identical(
    @seats.get(reading.position.partner()),
    (old @seats).get(reading.position.partner()),
  )
  claim @seats.get(reading.position)?.meter == sender.meter
  claim if @seats.get(reading.position) is some(held) {
    if is_new {
      held.sequence == reading.sequence
        and held.heard_at == now
        and held.clock == sender.clock.after_reading(reading.stamp, now)
    } else {
      held == Seat {
        ..sender,
        flue: held.flue,
        flue_sequence: held.flue_sequence,
        flue_since: held.flue_since,
      }
    }
  }

  seat = @seats.held(reading.position)
  is_overtaken = reading.sequence <= seat.sequence
  if is_overtaken and @results.spoiled_by(seat.meter, reading) is some(summary) {
    @results.withdraw(summary.flue)
    return :withdrawn(summary)
  }

  if reading.sequence <= seat.flue_since { return :late }

  var updated = copy seat
  if not is_overtaken {
    updated.sequence = reading.sequence
    updated.heard_at = now
    updated.clock = seat.clock.after_reading(reading.stamp, now)
  }

  offset = updated.clock.offset(now)
  flue_change = if @current.has_closed(reading) { none } else { updated.note_flue(reading) }
  @seats.put(reading.position, updated)

  // This comes first. Even a reading that can't count is news of its operator's flue.
  if flue_change is some(refusal) { return refuse(edit @current, refusal) }

  // The clock that stamped it may have been set before the answer that overtook it.
  if is_overtaken { return :late }
  if reading.measurement != @current.number { return :abandoned }
  dated = Dated { reading, offset: offset else return refuse(edit @current, :clocks_unknown) }
  if not dated.is_fresh(now, limits) { return :expired }
  match @current.offer(dated, now, limits, @seats.clock_refusal(now, limits)) {
    :waiting => :waiting
    :paired(pair) => :paired(pair)
    :refused(refusal) => :refused(refusal)
  }
}

fn refuse(edit current: Measurement, refusal: Refusal) -> Outcome {
  current.abandon(refusal)
  :refused(refusal)
}
