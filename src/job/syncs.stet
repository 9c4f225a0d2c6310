// What a clock answer does to its job.
part of job

// A meter keeps its position against another until it has been silent for this long.
const seat_hold_ms = 30_000

// Whether another meter has the position, and has been heard from in the last 30 seconds.
pub spec fn Job.turns_away(self, position: Position, meter: Name, now: Millis) -> Bool {
  @seats.get(position) is some(seat) and seat.meter != meter and now < seat.heard_at + 30_000
}

// Whether an answer is behind its meter's other datagrams, here or in the position that it would
// have to leave.
pub spec fn Job.is_late_answer(
  self,
  position: Position,
  meter: Name,
  sequence: Sequence,
  now: Millis,
) -> Bool {
  (@is_held_by(position, meter) and @has_passed(position, sequence))
    or (not @turns_away(position, meter, now)
      and @seats.get(position.partner()) is some(own)
      and own.meter == meter
      and (sequence <= own.sequence or sequence <= own.turned_away))
}

// What became of a clock answer. `synced` and `slow` hold the refusal that it caused, if any. A
// meter that takes over or moves always refuses the measurement, as `meter_changed`.
pub type Synced =
  | synced(Refusal?)  // It's accepted, from the holder or for a free position.
  | slow(Refusal?)    // It's the holder's and is set aside, so the earlier sync stays.
  | took_over         // Its meter replaced one that had fallen silent.
  | moved             // Its meter came from the other position, which is now free.
  | late
  | taken

// Records a meter's answer to a clock probe. That's also how a meter takes its position. An answer
// that's `synced` or `slow` refuses the drafts so far, if it shows that the clocks differ.
pub fn Job.sync(
  edit self,
  position: Position,
  meter: Name,
  sequence: Sequence,
  clock: Sample,
  limits: Limits,
) -> Synced {
  spec holder = (old @seats).get(position)
  spec neighbor = (old @seats).get(position.partner())
  spec holds_other = neighbor?.meter == meter

  claim (result is :taken) == (old self).turns_away(position, meter, clock.received)
  claim (result is :late) == (old self).is_late_answer(position, meter, sequence, clock.received)
  claim if result is :late { identical(self, old self) }
  claim identical(@results, old @results) and @current.last_finished == old @current.last_finished
  claim if result is :taken {
    identical(@current, old @current) and identical(@seats.get(position), holder)
  }

  // Another meter's position is left alone. The meter gives up its own just when it gets this one.
  claim if not holds_other { identical(@seats.get(position.partner()), neighbor) }
  claim if holds_other and neighbor is some(was) {
    match result {
      :taken => @seats.get(position.partner())
        == Seat { ..was, turned_away: max(was.turned_away, sequence) }
      :moved => not @is_held(position.partner())
      else => result is :late
    }
  }

  // No reading waits on after its meter has lost its position, so a pair is always of two meters.
  claim every side: Position {
    if (old @seats).get(side) is some(was) and not @is_held_by(side, was.meter) {
      @current.waiting.is_empty()
    }
  }

  // An answer is set aside just when it's the holder's, isn't late, and yields to its last sync.
  claim (result is :slow(_))
    == (holder is some(known)
      and known.meter == meter
      and known.sequence < sequence
      and known.clock.last_sync.outranks(clock, limits.max_skew))

  // Then the earlier sync stays, and is only put out of use if the answer shows a clock that was
  // set.
  claim if result is :slow(_) {
    holder is some(was)
      and @seats.get(position) is some(held)
      and held == Seat { ..was, sequence, heard_at: clock.received, clock: held.clock }
      and held.clock == was.clock.after_slow_answer(clock)
  }

  // So no run of such answers lets that sync vouch for a draft past its minute.
  claim if result is :slow(_) {
    every now: Millis {
      if @seats.have_close_clocks(now, limits) {
        (old @seats).have_close_clocks(now, limits)
          and holder is some(was)
          and now <= was.clock.last_sync.sent + 60_000
      }
    }
  }

  // The meter now has the position, and its next readings are dated by this sample.
  claim if result is :synced(_) | :took_over | :moved {
    @seats.get(position) is some(held)
      and held.meter == meter
      and held.sequence == sequence
      and held.heard_at == clock.received
      and held.clock == MeterClock(clock)
  }

  // A meter that stays keeps its flue, and a newcomer has none until it sends a later reading.
  claim if result is :synced(_) | :took_over | :moved and @seats.get(position) is some(held) {
    if holder is some(known) and known.meter == meter {
      held.flue == known.flue
        and held.flue_sequence == known.flue_sequence
        and held.flue_since == known.flue_since
    } else {
      held.flue is none and held.flue_sequence == sequence and held.flue_since == sequence
    }
  }

  // The measurement goes on, unless it has a draft and the answer shows that the clocks differ, or
  // the position changes hands.
  claim if result is :synced(_) | :slow(_) { holder is none or holder?.meter == meter }
  claim if result is :synced(refusal) | :slow(refusal) {
    if not (old @current.drafts).is_empty() and @shown_skew(position, clock, limits) is some(ms) {
      refusal == :clocks_differ(ms)
        and @current.number == old @current.number + 1
        and @current.waiting.is_empty()
        and @current.drafts.is_empty()
        and @current.last_ending == :refused(:clocks_differ(ms))
    } else {
      refusal is none and identical(@current, old @current)
    }
  }

  claim if result is :took_over | :moved {
    @current.number > old @current.number
      and @current.drafts.is_empty()
      and @current.last_ending == :refused(:meter_changed(position))
      and (result is :moved) == holds_other
      and (holds_other or (holder is some(known) and known.meter != meter))
  }

  if @holder(position) == meter { return @sync_again(position, sequence, clock, limits) }

  is_moving = @holder(position.partner()) == meter
  if @seats.get(position) is some(rival) and clock.received - rival.heard_at < seat_hold_ms {
    if is_moving { @seats.note_turned_away(position.partner(), sequence) }
    return :taken
  }

  newcomer = Seat(meter, sequence, clock)
  if is_moving { @move_to(position, newcomer) } else { @take_position(position, newcomer) }
}

// Handles an answer from the position's holder.
fn Job.sync_again(
  edit self,
  position: Position,
  sequence: Sequence,
  clock: Sample,
  limits: Limits,
) -> Synced {
  proved require @is_held(position)

  seat = @seats.held(position)
  if sequence <= seat.sequence { return :late }

  var refusal: Refusal? = none
  if @current.tally is not none and @shown_skew(position, clock, limits) is some(ms) {
    refusal = :clocks_differ(ms)
    @current.abandon(:clocks_differ(ms))
  }

  is_set_aside = seat.clock.last_sync.outranks(clock, limits.max_skew)
  updated = if is_set_aside { seat.clock.after_slow_answer(clock) } else { MeterClock(clock) }
  @seats.put(position, Seat { ..seat, sequence, heard_at: clock.received, clock: updated })
  if is_set_aside { :slow(refusal) } else { :synced(refusal) }
}

// Gives a position that's free, or whose holder is silent, to a meter that has neither.
fn Job.take_position(edit self, position: Position, take newcomer: Seat) -> Synced {
  proved require not @is_held_by(position.partner(), newcomer.meter)

  is_takeover = @holder(position) is not none
  if is_takeover { @current.abandon(:meter_changed(position)) }
  @seats.put(position, newcomer)
  if is_takeover { :took_over } else { :synced(none) }
}

// Gives such a position to the meter that holds the other one.
fn Job.move_to(edit self, position: Position, take newcomer: Seat) -> Synced {
  proved require @is_held_by(position.partner(), newcomer.meter)

  own = @seats.held(position.partner())
  if newcomer.sequence <= max(own.sequence, own.turned_away) { return :late }

  @current.abandon(:meter_changed(position))
  @seats.put(position.partner(), none)
  @seats.put(position, newcomer)
  :moved
}
