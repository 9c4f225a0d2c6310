// What a clock answer does to its job.
part of job

// A meter keeps its position against another until it has been silent for this long.
const seat_hold_ms = 30_000

// Whether another meter has the position, and has been heard from in the last 30 seconds.
pub spec fn Job.turns_away(self, position: Position, meter: Name, now: Millis) -> Bool {
  @seats.get(position) is some(seat) and seat.meter != meter and now < seat.heard_at + 30_000
}

// Whether an answer is behind its meter's other datagrams, here or in the position that it would
// have to leave.
pub spec fn Job.is_late_answer(
  self,
  position: Position,
  meter: Name,
  sequence: Sequence,
  now: Millis,
) -> Bool {
  @has_passed(position, meter, sequence)
    or (not @turns_away(position, meter, now)
      and @seats.get(position.partner()) is some(own)
      and own.meter == meter
      and (sequence <= own.sequence or sequence <= own.turned_away))
}

// `changed` means that the meter took over from a silent one, or came from the other position, or
// both. That abandons the measurement.
// `slow` means that the answer was set aside, and the meter's earlier sync stays.
pub type Synced = synced | changed | slow | late | taken

// Records a meter's answer to a clock probe. That's also how a meter takes its position. An answer
// that's `synced` or `slow` refuses the drafts so far, if it shows that the clocks differ.
pub fn Job.sync(
  edit self,
  position: Position,
  meter: Name,
  sequence: Sequence,
  clock: Sample,
  limits: Limits,
) -> Synced {
  spec holder = (old @seats).get(position)
  spec neighbor = (old @seats).get(position.partner())
  spec holds_other = neighbor?.meter == meter

  claim (result is :taken) == (old self).turns_away(position, meter, clock.received)
  claim (result is :late) == (old self).is_late_answer(position, meter, sequence, clock.received)
  claim if result is :late { identical(self, old self) }
  claim identical(@results, old @results) and @current.last_finished == old @current.last_finished
  claim if result is :taken {
    identical(@current, old @current) and identical(@seats.get(position), holder)
  }

  // Another meter's position is left alone. The meter gives up its own just when it gets this one.
  claim if not holds_other { identical(@seats.get(position.partner()), neighbor) }
  claim if holds_other and neighbor is some(was) {
    match result {
      :taken => @seats.get(position.partner())
        == Seat { ..was, turned_away: max(was.turned_away, sequence) }
      :changed => not @is_held(position.partner())
      else => result is :late
    }
  }

  // No reading waits on after its meter has lost its position, so a pair is always of two meters.
  claim every side: Position {
    if (old @seats).get(side) is some(was) and not @is_held_by(side, was.meter) {
      @current.waiting.is_empty()
    }
  }

  // An answer is set aside just when it's the holder's, isn't late, and yields to its last sync.
  claim (result is :slow)
    == (holder is some(known)
      and known.meter == meter
      and known.sequence < sequence
      and known.clock.last_sync.outranks(clock, limits.max_skew))

  // Then the earlier sync stays, and is only put out of use if the answer shows a clock that was
  // set.
  claim if result is :slow {
    holder is some(was)
      and @seats.get(position) is some(held)
      and held == Seat { ..was, sequence, heard_at: clock.received, clock: held.clock }
      and held.clock == was.clock.after_slow_answer(clock)
  }

  // So no run of such answers lets that sync vouch for a draft past its minute.
  claim if result is :slow {
    every now: Millis {
      if @seats.have_close_clocks(now, limits) {
        (old @seats).have_close_clocks(now, limits)
          and holder is some(was)
          and now <= was.clock.last_sync.sent + 60_000
      }
    }
  }

  // The meter now has the position, and its next readings are dated by this sample.
  claim if result is :synced | :changed {
    @seats.get(position) is some(held)
      and held.meter == meter
      and held.sequence == sequence
      and held.heard_at == clock.received
      and held.clock == MeterClock(clock)
  }

  // A meter that stays keeps its flue, and a newcomer has none until it sends a later reading.
  claim if result is :synced | :changed and @seats.get(position) is some(held) {
    if holder is some(known) and known.meter == meter {
      held.flue == known.flue
        and held.flue_sequence == known.flue_sequence
        and held.flue_since == known.flue_since
    } else {
      held.flue is none and held.flue_sequence == sequence and held.flue_since == sequence
    }
  }

  // The measurement goes on, unless it has a draft and the answer shows that the clocks differ, or
  // the position changes hands.
  claim if result is :synced | :slow { holder is none or holder?.meter == meter }
  claim if result is :synced | :slow {
    if not (old @current.drafts).is_empty() and @shown_skew(position, clock, limits) is some(ms) {
      @current.number == old @current.number + 1
        and @current.waiting.is_empty()
        and @current.drafts.is_empty()
        and @current.last_ending == :refused(:clocks_differ(ms))
    } else {
      identical(@current, old @current)
    }
  }

  claim if result is :changed {
    @current.number > old @current.number
      and @current.drafts.is_empty()
      and @current.last_ending == :refused(:meter_changed(position))
      and (holds_other or (holder is some(known) and known.meter != meter))
  }

  if @seats.get(position) is some(seat) and seat.meter == meter {
    if sequence <= seat.sequence { return :late }
    if @current.tally is not none and @shown_skew(position, clock, limits) is some(ms) {
      @current.abandon(:clocks_differ(ms))
    }

    is_set_aside = seat.clock.last_sync.outranks(clock, limits.max_skew)
    updated = if is_set_aside { seat.clock.after_slow_answer(clock) } else { MeterClock(clock) }
    @seats.put(position, Seat { ..seat, sequence, heard_at: clock.received, clock: updated })
    return if is_set_aside { :slow } else { :synced }
  }

  is_taken = @seats.get(position) is some(rival) and clock.received - rival.heard_at < seat_hold_ms
  other = position.partner()
  is_change = @holder(position) is not none or @holder(other) == meter
  if @seats.get(other) is some(own) and own.meter == meter {
    if is_taken {
      @seats.put(other, Seat { ..own, turned_away: max(own.turned_away, sequence) })
    } else if sequence <= max(own.sequence, own.turned_away) {
      return :late
    } else {
      @seats.put(other, none)
    }
  }

  if is_taken { return :taken }
  if is_change { @current.abandon(:meter_changed(position)) }
  @seats.put(position, Seat {
    meter,
    sequence,
    heard_at: clock.received,
    clock: MeterClock(clock),
    flue: none,
    flue_sequence: sequence,
    flue_since: sequence,
  })

  if is_change { :changed } else { :synced }
}
