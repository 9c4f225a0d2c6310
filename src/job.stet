// One inspection: the meters at the two ends of a chimney.
import ./clocks { Millis, Offset, Sample }
import ./measurement { Measurement }
import ./meter_clock { MeterClock }
import ./pairing { Dated, Flue, Limits, Pair, Position, Reading, Refusal, Sequence }
import ./results { Kept, Progress, Results }
import ./tally { Summary }

pub type Name = Text where is_name(it)

// A meter keeps its position against another until it has been silent for this long.
const seat_hold_ms = 30_000

// A job is forgotten once both meters have been silent for this long.
const idle_ms = 600_000
const idle_with_results_ms = 43_200_000

const name_characters =
  ascii_set_where(c => c is 'a'..='z' | 'A'..='Z' | '0'..='9' | '-' | '_' | '.')

fn is_name(text: Str) -> Bool {
  1 <= text.size <= 32 and text.bytes.all(byte => name_characters.has(byte))
}

// The meter that holds a position, and what its latest datagram said.
type Seat {
  meter: Name,
  sequence: Sequence,
  heard_at: Millis,
  clock: MeterClock,
  flue: Flue?,  // none until its first reading, and again after each finish

  // The number of the newest reading that gave its flue. With no flue, it's the highest number that
  // it had sent when it took the position, or at the last finish.
  flue_sequence: Sequence,

  // What flue_sequence was when its last change of flue was refused, or when it last had no flue.
  // That voided all that came before, so only a later reading can show another change.
  flue_since: Sequence,

  // The highest SEQ of its answers for the other position that got `taken`. A copy of one mustn't
  // move it later, but they don't make its datagrams for this position late.
  turned_away: Sequence = 0,
}
  claim @flue_since <= @flue_sequence <= @sequence

// Keeps the flue of the newest reading, and returns the change that this one shows, if any.
fn Seat.note_flue(edit self, reading: Reading) -> Refusal? {
  proved require reading.sequence <= @sequence

  known = @flue else reading.flue
  is_newest = reading.sequence > @flue_sequence
  if is_newest {
    @flue = reading.flue
    @flue_sequence = reading.sequence
  }

  if known == reading.flue { return none }
  @flue_since = @flue_sequence
  (from, to) = if is_newest { (known, reading.flue) } else { (reading.flue, known) }
  :flue_changed(reading.position, from, to)
}

// Lets the meter go on to any flue.
fn Seat.leave_flue(edit self) {
  @flue = none
  @flue_sequence = @sequence
  @flue_since = @sequence
}

type Seats { roof: Seat? = none, hearth: Seat? = none }

fn Seats.get(self, position: Position) -> read Seat? {
  match position {
    :roof => @roof
    :hearth => @hearth
  }
}

fn Seats.put(edit self, position: Position, take seat: Seat?) {
  match position {
    :roof => @roof = seat
    :hearth => @hearth = seat
  }
}

fn Seats.progress(self, position: Position) -> Progress {
  seat = @get(position) else panic("a measurement with a draft has both meters")
  Progress { meter: seat.meter, sequence: seat.sequence }
}

fn Seats.leave_flue(edit self) {
  if edit @roof is some(seat) { seat.leave_flue() }
  if edit @hearth is some(seat) { seat.leave_flue() }
}

// Judges the clocks by their latest samples. One may have been set, or found to be wrong, since it
// stamped a reading that's waiting.
fn Seats.clock_refusal(self, now: Millis, limits: Limits) -> Refusal? {
  roof = @roof?.clock.offset(now) else return :clocks_unknown
  hearth = @hearth?.clock.offset(now) else return :clocks_unknown
  pairing.clock_refusal(roof, hearth, limits)
}

// Whether the reading's meter has got as far as that reading.
spec fn Seats.have_reached(self, reading: Reading) -> Bool {
  @get(reading.position) is some(seat) and seat.sequence >= reading.sequence
}

// Whether the reading is from the flue that its meter last reported.
spec fn Seats.are_still_on(self, reading: Reading) -> Bool {
  @get(reading.position) is some(seat) and seat.flue == reading.flue
}

// Whether both meters' latest samples still hold, and put their clocks within the limit.
spec fn Seats.have_close_clocks(self, now: Millis, limits: Limits) -> Bool {
  @roof?.clock.offset(now) is some(roof)
    and @hearth?.clock.offset(now) is some(hearth)
    and roof.high - hearth.low <= limits.max_skew
    and hearth.high - roof.low <= limits.max_skew
}

pub type Job {
  seats: Seats = Seats {},
  pub readonly current: Measurement,
  pub readonly results: Results = Results(),
}
  claim every dated in @current.waiting {
    @seats.have_reached(dated.reading) and @seats.are_still_on(dated.reading)
  }

  // No meter has both positions.
  claim if @seats.roof is some(roof) and @seats.hearth is some(hearth) {
    roof.meter != hearth.meter
  }

  // A copy of a reading that has been counted would be turned away, by one number or the other.
  claim every reading in @current.counted {
    reading.measurement < @current.number
      or (reading.measurement == @current.number and @seats.have_reached(reading))
  }

  // Both stay on the flue of a measurement's drafts for as long as it lasts.
  claim if @current.tally is some(so_far) {
    @seats.roof?.flue == so_far.flue and @seats.hearth?.flue == so_far.flue
  }

  // Only a finished measurement has a result.
  claim if @current.last_finished is some(number) {
    @results.precede(number + 1)
  } else {
    @results.is_empty()
  }

  claim every method { @follows(old self) }

// A measurement that has ended never comes back, and what has been counted is never forgotten.
pub spec fn Job.follows(self, was: Job) -> Bool {
  @current.number >= was.current.number
    and every reading in was.current.counted { @current.counted.has(reading) }
}

pub fn Job.new(first_measurement: Int) -> Job { Job { current: Measurement(first_measurement) } }

pub spec fn Job.is_held(self, position: Position) -> Bool { @seats.get(position) is not none }

pub spec fn Job.is_held_by(self, position: Position, meter: Name) -> Bool {
  @seats.get(position)?.meter == meter
}

// Whether another meter has the position, and has been heard from in the last 30 seconds.
pub spec fn Job.turns_away(self, position: Position, meter: Name, now: Millis) -> Bool {
  @seats.get(position) is some(seat) and seat.meter != meter and now < seat.heard_at + 30_000
}

// Whether the meter has the position, and has already got as far as this number.
pub spec fn Job.has_passed(self, position: Position, meter: Name, sequence: Sequence) -> Bool {
  @seats.get(position) is some(seat) and seat.meter == meter and sequence <= seat.sequence
}

// Whether an answer is behind its meter's other datagrams, here or in the position that it would
// have to leave.
pub spec fn Job.is_late_answer(
  self,
  position: Position,
  meter: Name,
  sequence: Sequence,
  now: Millis,
) -> Bool {
  @has_passed(position, meter, sequence)
    or (not @turns_away(position, meter, now)
      and @seats.get(position.partner()) is some(own)
      and own.meter == meter
      and (sequence <= own.sequence or sequence <= own.turned_away))
}

// Returns the least that an answer from this position shows its clock to differ from the partner's
// latest sync by, if that's over the limit.
pub fn Job.shown_skew(self, position: Position, answer: Sample, limits: Limits) -> Int? {
  claim if @seats.get(position.partner()) is some(partner) {
    result == clocks.shown_skew(answer, partner.clock.last_sync, limits.max_skew)
  } else {
    result is none
  }

  clocks.shown_skew(answer, try @seats.get(position.partner())?.clock.last_sync, limits.max_skew)
}

pub fn Job.holder(self, position: Position) -> read Name? {
  seat = try @seats.get(position)
  seat.meter
}

pub fn Job.is_idle(self, now: Millis) -> Bool {
  spec minutes = if @results.is_empty() { 10 } else { 12 * 60 }
  claim result == every position: Position {
    if @seats.get(position) is some(held) { held.heard_at + minutes * 60_000 <= now }
  }

  limit = if @results.is_empty() { idle_ms } else { idle_with_results_ms }
  Position.all.all(position => {
    seat = @seats.get(position) else return true
    now - seat.heard_at >= limit
  })
}

// `changed` means that the meter took over from a silent one, or came from the other position, or
// both. That abandons the measurement.
// `slow` means that the answer was set aside, and the meter's earlier sync stays.
pub type Synced = synced | changed | slow | late | taken

// Records a meter's answer to a clock probe. That's also how a meter takes its position. An answer
// that's `synced` or `slow` refuses the drafts so far, if it shows that the clocks differ.
pub fn Job.sync(
  edit self,
  position: Position,
  meter: Name,
  sequence: Sequence,
  clock: Sample,
  limits: Limits,
) -> Synced {
  spec holder = (old @seats).get(position)
  spec neighbor = (old @seats).get(position.partner())
  spec holds_other = neighbor?.meter == meter

  claim (result is :taken) == (old self).turns_away(position, meter, clock.received)
  claim (result is :late) == (old self).is_late_answer(position, meter, sequence, clock.received)
  claim if result is :late { identical(self, old self) }
  claim identical(@results, old @results) and @current.last_finished == old @current.last_finished
  claim if result is :taken {
    identical(@current, old @current) and identical(@seats.get(position), holder)
  }

  // Another meter's position is left alone. The meter gives up its own just when it gets this one.
  claim if not holds_other { identical(@seats.get(position.partner()), neighbor) }
  claim if holds_other and neighbor is some(was) {
    match result {
      :taken => @seats.get(position.partner())
        == Seat { ..was, turned_away: max(was.turned_away, sequence) }
      :changed => not @is_held(position.partner())
      else => result is :late
    }
  }

  // No reading waits on after its meter has lost its position, so a pair is always of two meters.
  claim every side: Position {
    if (old @seats).get(side) is some(was) and not @is_held_by(side, was.meter) {
      @current.waiting.is_empty()
    }
  }

  // An answer is set aside just when it's the holder's, isn't late, and yields to its last sync.
  claim (result is :slow)
    == (holder is some(known)
      and known.meter == meter
      and known.sequence < sequence
      and known.clock.last_sync.outranks(clock, limits.max_skew))

  // Then the earlier sync stays, and is only put out of use if the answer shows a clock that was
  // set.
  claim if result is :slow {
    holder is some(was)
      and @seats.get(position) is some(held)
      and held == Seat { ..was, sequence, heard_at: clock.received, clock: held.clock }
      and held.clock == was.clock.after_slow_answer(clock)
  }

  // So no run of such answers lets that sync vouch for a draft past its minute.
  claim if result is :slow {
    every now: Millis {
      if @seats.have_close_clocks(now, limits) {
        (old @seats).have_close_clocks(now, limits)
          and holder is some(was)
          and now <= was.clock.last_sync.sent + 60_000
      }
    }
  }

  // The meter now has the position, and its next readings are dated by this sample.
  claim if result is :synced | :changed {
    @seats.get(position) is some(held)
      and held.meter == meter
      and held.sequence == sequence
      and held.heard_at == clock.received
      and held.clock == MeterClock(clock)
  }

  // A meter that stays keeps its flue, and a newcomer has none until it sends a later reading.
  claim if result is :synced | :changed and @seats.get(position) is some(held) {
    if holder is some(known) and known.meter == meter {
      held.flue == known.flue
        and held.flue_sequence == known.flue_sequence
        and held.flue_since == known.flue_since
    } else {
      held.flue is none and held.flue_sequence == sequence and held.flue_since == sequence
    }
  }

  // The measurement goes on, unless it has a draft and the answer shows that the clocks differ, or
  // the position changes hands.
  claim if result is :synced | :slow { holder is none or holder?.meter == meter }
  claim if result is :synced | :slow {
    if not (old @current.drafts).is_empty() and @shown_skew(position, clock, limits) is some(ms) {
      @current.number == old @current.number + 1
        and @current.waiting.is_empty()
        and @current.drafts.is_empty()
        and @current.last_ending == :refused(:clocks_differ(ms))
    } else {
      identical(@current, old @current)
    }
  }

  claim if result is :changed {
    @current.number > old @current.number
      and @current.drafts.is_empty()
      and @current.last_ending == :refused(:meter_changed(position))
      and (holds_other or (holder is some(known) and known.meter != meter))
  }

  if @seats.get(position) is some(seat) and seat.meter == meter {
    if sequence <= seat.sequence { return :late }
    if @current.tally is not none and @shown_skew(position, clock, limits) is some(ms) {
      @current.abandon(:clocks_differ(ms))
    }

    is_set_aside = seat.clock.last_sync.outranks(clock, limits.max_skew)
    updated = if is_set_aside { seat.clock.after_slow_answer(clock) } else { MeterClock(clock) }
    @seats.put(position, Seat { ..seat, sequence, heard_at: clock.received, clock: updated })
    return if is_set_aside { :slow } else { :synced }
  }

  is_taken = @seats.get(position) is some(rival) and clock.received - rival.heard_at < seat_hold_ms
  other = position.partner()
  is_change = @holder(position) is not none or @holder(other) == meter
  if @seats.get(other) is some(own) and own.meter == meter {
    if is_taken {
      @seats.put(other, Seat { ..own, turned_away: max(own.turned_away, sequence) })
    } else if sequence <= max(own.sequence, own.turned_away) {
      return :late
    } else {
      @seats.put(other, none)
    }
  }

  if is_taken { return :taken }
  if is_change { @current.abandon(:meter_changed(position)) }
  @seats.put(position, Seat {
    meter,
    sequence,
    heard_at: clock.received,
    clock: MeterClock(clock),
    flue: none,
    flue_sequence: sequence,
    flue_since: sequence,
  })

  if is_change { :changed } else { :synced }
}

// What became of a reading.
pub type Outcome =
  | unsynced   // Its meter doesn't hold that position.
  | late       // It's a repeat, or was overtaken by a later datagram from its meter.
  | abandoned  // It isn't from the current measurement.
  | expired
  | waiting
  | paired(Pair)
  | refused(Refusal)
  | withdrawn(Summary)  // It's late, and shows a change of flue during this finished measurement.

// Whether the reading is ahead of its meter's other readings. A clock answer may be ahead of it.
spec fn Job.is_newest(self, meter: Name, reading: Reading) -> Bool {
  @seats.get(reading.position) is some(seat)
    and seat.meter == meter
    and seat.flue_sequence < reading.sequence
}

// Returns the change of flue that a reading shows, if it was taken since its meter's last one. An
// overtaken reading shows the flue that its meter left, and not the one that it went to.
pub spec fn Job.change_of_flue(self, meter: Name, reading: Reading) -> Refusal? {
  seat = try @seats.get(reading.position)
  flue = try seat.flue
  if @current.has_closed(reading) { return none }
  if seat.meter != meter or reading.flue == flue or reading.sequence <= seat.flue_since {
    none
  } else if @is_newest(meter, reading) {
    :flue_changed(reading.position, flue, reading.flue)
  } else {
    :flue_changed(reading.position, reading.flue, flue)
  }
}

// Returns the bounds on the clock behind a reading, if its meter has a recent sample, and its
// timestamp has neither run backward nor lies in the future by more than is forgiven.
spec fn Job.dating(self, reading: Reading, now: Millis) -> Offset? {
  seat = try @seats.get(reading.position)
  seat.clock.after_reading(reading.stamp, now).offset(now)
}

// Returns the reading with its clock's bounds, if there's nothing wrong with it by itself.
spec fn Job.admitted(self, meter: Name, reading: Reading, now: Millis, limits: Limits) -> Dated? {
  seat = try @seats.get(reading.position)
  dated = Dated { reading, offset: try @dating(reading, now) }
  is_sound = seat.meter == meter
    and seat.sequence < reading.sequence
    and (seat.flue is none or seat.flue == reading.flue)
    and reading.measurement == @current.number
    and dated.is_fresh(now, limits)
  if is_sound { dated } else { none }
}

// Whether nothing is wrong with the reading, its flue or the clocks, and a reading from the other
// end is waiting within the window.
pub spec fn Job.owes_draft(
  self,
  meter: Name,
  reading: Reading,
  now: Millis,
  limits: Limits,
) -> Bool {
  @admitted(meter, reading, now, limits) is some(arrived)
    and @seats.get(reading.position.partner())?.clock.offset(now) is some(partner)
    and arrived.offset.most() - partner.least() <= limits.max_skew
    and partner.most() - arrived.offset.least() <= limits.max_skew
    and not @current.conflicts_with(arrived, now, limits)
    and @current.has_match_for(arrived, now, limits)
}

// Whether the rules allow this pair's draft, when `reading` took the job from `was` to `self`. It
// needs one fresh reading from each end of the flue that both meters are on. Both have to be from
// the current measurement, and neither may have been in a draft before. The clocks have to agree
// both as they were at the readings and as they are now.
pub spec fn Job.is_fair_draft(
  self,
  pair: Pair,
  was: Job,
  meter: Name,
  reading: Reading,
  now: Millis,
  limits: Limits,
) -> Bool {
  admitted = was.admitted(meter, reading, now, limits)
  pair.deserves_draft(limits)
    and @current.drafts == was.current.drafts + [pair]
    and @seats.have_close_clocks(now, limits)
    and pair.roof.reading.position == :roof
    and pair.hearth.reading.position == :hearth
    and (pair.roof == admitted or pair.hearth == admitted)
    and every dated in [pair.roof, pair.hearth] {
      (dated == admitted or was.current.waiting.has(dated))
        and dated.is_fresh(now, limits)
        and @seats.are_still_on(dated.reading)
        and dated.reading.measurement == @current.number
        and not was.current.counted.has(dated.reading)
        and @current.counted.has(dated.reading)
    }
}

pub fn Job.receive(
  edit self,
  meter: Name,
  reading: Reading,
  now: Millis,
  limits: Limits,
) -> Outcome {
  spec sender = (old @seats).get(reading.position)
  spec is_holder = (old self).is_held_by(reading.position, meter)
  spec is_newest = (old self).is_newest(meter, reading)
  spec is_new = is_holder and not (old self).has_passed(reading.position, meter, reading.sequence)
  spec is_closed = (old @current).has_closed(reading)
  spec change = (old self).change_of_flue(meter, reading)

  // A stranger's reading changes nothing. Nor does one that's no later than its meter's newest,
  // unless it shows a change of flue, in this measurement or a finished one.
  claim (result is :unsynced) == not is_holder
  claim if not is_newest and change is none and result is not :withdrawn(_) {
    identical(self, old self)
  }

  // An overtaken reading never counts, and can only be news of the flue.
  claim (result is :late | :withdrawn(_)) == (is_holder and not is_new and change is none)
  claim if result is :late | :withdrawn(_) { identical(@current, old @current) }

  // A result is withdrawn just when a late reading shows a change of flue. No other one changes.
  claim every flue: Flue {
    if is_holder and not is_new and (old @results).must_withdraw(flue, meter, reading) {
      result is :withdrawn(summary) and summary.flue == flue
    }
  }

  claim if result is :withdrawn(summary) {
    (old @results).must_withdraw(summary.flue, meter, reading)
      and (old @results).get(summary.flue)?.summary == summary
      and @results.get(summary.flue) is none
      and @results.differ_only_in(summary.flue, old @results)
      and identical(@seats, old @seats)
  } else {
    identical(@results, old @results)
  }

  claim @current.last_finished == old @current.last_finished

  // A change of flue is always refused, and a refusal leaves nothing of the measurement.
  claim if change is some(refusal) { result == :refused(refusal) }

  claim if is_newest and not is_closed {
    @seats.are_still_on(reading)
      and @seats.have_reached(reading)
      and @seats.get(reading.position)?.flue_sequence == reading.sequence
  }

  // An older reading doesn't move its meter back, and no change is refused twice.
  claim if sender is some(was) and @seats.get(reading.position) is some(held) {
    ((is_newest and not is_closed)
        or (held.flue == was.flue and held.flue_sequence == was.flue_sequence))
      and held.flue_since == if change is none { was.flue_since } else { held.flue_sequence }
  }

  claim @change_of_flue(meter, reading) is none

  // A reading from a finished measurement, or an earlier one, leaves the current one alone.
  claim if is_closed {
    result is :unsynced | :late | :withdrawn(_) | :abandoned and identical(@current, old @current)
  }

  claim if result is :refused(refusal) {
    @current.number > old @current.number
      and @current.waiting.is_empty()
      and @current.drafts.is_empty()
      and @current.last_ending == :refused(refusal)
  }

  claim if result is :paired(pair) { @is_fair_draft(pair, old self, meter, reading, now, limits) }
  claim @current.counted
    == old @current.counted
      + if result is :paired(pair) { [pair.roof.reading, pair.hearth.reading] } else { [] }

  claim if result is not :paired(_) | :refused(_) { @current.drafts == old @current.drafts }

  // A reading only waits if it's admitted, and with its own meter's bounds.
  spec admitted = (old self).admitted(meter, reading, now, limits)
  claim every dated in @current.waiting { dated == admitted or (old @current.waiting).has(dated) }

  // If nothing is wrong, the reading gets its draft, or else waits for one. Only the clocks as they
  // are now can stop a match, and then that's the reason given.
  claim if (old self).owes_draft(meter, reading, now, limits) { result is :paired(_) }
  claim if admitted is some(arrived) and not (old @current).conflicts_with(arrived, now, limits) {
    if (old @current).has_match_for(arrived, now, limits) {
      result is :paired(_) | :refused(:clocks_differ(_) | :clocks_unknown)
    } else {
      result is :waiting and @current.waiting.has(arrived)
    }
  }

  claim if result is not :refused(_) { @current.number == old @current.number }
  claim if result is not :refused(_) { @current.keeps_waiting(old @current, now, limits) }

  // If the server can't tell what its clock says, it's refused.
  claim if is_new and change is none and reading.measurement == old @current.number {
    if (old self).dating(reading, now) is none { result == :refused(:clocks_unknown) }
  }

  // Both meters keep their positions. A clock's sample lasts until it fails to date a new reading.
  claim identical(
    @seats.get(reading.position.partner()),
    (old @seats).get(reading.position.partner()),
  )
  claim @seats.get(reading.position)?.meter == sender?.meter
  claim if sender is some(was) and @seats.get(reading.position) is some(held) {
    if is_new {
      held.sequence == reading.sequence
        and held.heard_at == now
        and held.clock == was.clock.after_reading(reading.stamp, now)
    } else {
      held == Seat {
        ..was,
        flue: held.flue,
        flue_sequence: held.flue_sequence,
        flue_since: held.flue_since,
      }
    }
  }

  seat = @seats.get(reading.position) else return :unsynced
  if seat.meter != meter { return :unsynced }
  is_overtaken = reading.sequence <= seat.sequence
  if is_overtaken and @results.spoiled_by(meter, reading) is some(summary) {
    @results.withdraw(summary.flue)
    return :withdrawn(summary)
  }

  if reading.sequence <= seat.flue_since { return :late }

  var updated = copy seat
  if not is_overtaken {
    updated.sequence = reading.sequence
    updated.heard_at = now
    updated.clock = seat.clock.after_reading(reading.stamp, now)
  }

  offset = updated.clock.offset(now)
  flue_change = if @current.has_closed(reading) { none } else { updated.note_flue(reading) }
  @seats.put(reading.position, updated)

  // This comes first. Even a reading that can't count is news of its operator's flue.
  if flue_change is some(refusal) { return refuse(edit @current, refusal) }

  // The clock that stamped it may have been set before the answer that overtook it.
  if is_overtaken { return :late }
  if reading.measurement != @current.number { return :abandoned }
  dated = Dated { reading, offset: offset else return refuse(edit @current, :clocks_unknown) }
  if not dated.is_fresh(now, limits) { return :expired }
  match @current.offer(dated, now, limits, @seats.clock_refusal(now, limits)) {
    :waiting => :waiting
    :paired(pair) => :paired(pair)
    :refused(refusal) => :refused(refusal)
  }
}

fn refuse(edit current: Measurement, refusal: Refusal) -> Outcome {
  current.abandon(refusal)
  :refused(refusal)
}

// What became of a request to finish a measurement.
pub type Finish = unsynced | late | abandoned | too_few | full | finished(Summary)

pub fn Job.finish(
  edit self,
  position: Position,
  meter: Name,
  sequence: Sequence,
  number: Int,
  now: Millis,
  limits: Limits,
) -> Finish {
  spec drafts = old @current.drafts

  // The outcome is the first that applies.
  claim if not (old self).is_held_by(position, meter) {
    result is :unsynced
  } else if (old self).has_passed(position, meter, sequence) {
    result is :late
  } else if number != old @current.number {
    result is :abandoned
  } else if drafts.size < limits.min_drafts {
    result is :too_few
  } else if (old @results).size() == 32
      and (old @results).get(drafts[0].roof.reading.flue) is none {
    result is :full
  } else {
    result is :finished(_)
  }

  claim if result is :unsynced | :late { identical(self, old self) }

  // A copy of this datagram would be late.
  claim result is :unsynced or @has_passed(position, meter, sequence)

  // Only a result ends the measurement.
  claim @current.counted == old @current.counted
  claim if result is :finished(_) {
    @current.number == number + 1 and @current.waiting.is_empty() and @current.drafts.is_empty()
  } else {
    identical(@current, old @current)
  }

  // The result is of that measurement's drafts, and replaces only its own flue's.
  claim if result is :finished(summary) {
    summary.measurement == number
      and summary.describes(drafts)
      and @current.last_ending == :finished(summary.flue)
      and @current.last_finished == number
      and @results.differ_only_in(summary.flue, old @results)
      and @results.get(summary.flue) is some(kept)
      and kept.summary == summary
      and kept.roof.meter == @seats.roof?.meter
      and kept.roof.sequence == @seats.roof?.sequence
      and kept.hearth.meter == @seats.hearth?.meter
      and kept.hearth.sequence == @seats.hearth?.sequence
  } else {
    identical(@results, old @results) and @current.last_finished == old @current.last_finished
  }

  // Both keep their positions and clocks. They may go on to any flue, but only after a result.
  claim every side: Position { @is_held(side) == (old self).is_held(side) }
  claim every side: Position {
    if (old @seats).get(side) is some(was) and @seats.get(side) is some(held) {
      heard = if side == position and result is not :unsynced | :late {
        Seat { ..was, sequence, heard_at: now }
      } else {
        was
      }

      held
        == if result is :finished(_) {
          Seat { ..heard, flue: none, flue_sequence: heard.sequence, flue_since: heard.sequence }
        } else {
          heard
        }
    }
  }

  seat = @seats.get(position) else return :unsynced
  if seat.meter != meter { return :unsynced }
  if sequence <= seat.sequence { return :late }
  @seats.put(position, Seat { ..seat, sequence, heard_at: now })

  if number != @current.number { return :abandoned }
  summary = @current.summary(limits) else return :too_few
  if not @results.has_room_for(summary.flue) { return :full }
  @results.keep(Kept { summary, roof: @seats.progress(:roof), hearth: @seats.progress(:hearth) })
  @current.finish(summary.flue)
  @seats.leave_flue()
  :finished(summary)
}

// A claim can't call a method that edits, so the relay's claims use these three.
pub fn Job.after_sync(
  self,
  position: Position,
  meter: Name,
  sequence: Sequence,
  clock: Sample,
  limits: Limits,
) -> Job {
  var job = copy self
  _ = job.sync(position, meter, sequence, clock, limits)
  job
}

pub fn Job.after_reading(self, meter: Name, reading: Reading, now: Millis, limits: Limits) -> Job {
  var job = copy self
  _ = job.receive(meter, reading, now, limits)
  job
}

pub fn Job.after_finish(
  self,
  position: Position,
  meter: Name,
  sequence: Sequence,
  number: Int,
  now: Millis,
  limits: Limits,
) -> (Job, Finish) {
  var job = copy self
  outcome = job.finish(position, meter, sequence, number, now, limits)
  (job, outcome)
}

// If two of a meter's readings since the last finish name different flues, the measurement is
// abandoned, whichever of them was taken first.
pub proof fn order_hides_no_change_of_flue(
  job: Job,
  meter: Name,
  one: Reading,
  other: Reading,
  now: Millis,
  later: Millis,
  limits: Limits,
) {
  require job.is_newest(meter, one) and job.is_newest(meter, other)
  require not job.current.has_closed(one) and not job.current.has_closed(other)
  require one.position == other.position and one.flue != other.flue

  spec between = job.after_reading(meter, one, now, limits)
  claim between.after_reading(meter, other, later, limits).current.number > job.current.number
}

// No clock answer can hide a change of flue, whatever its number. This makes the calls for a proof.
pub fn sync_hides_no_change_of_flue(
  job: Job,
  meter: Name,
  reading: Reading,
  sequence: Sequence,
  clock: Sample,
  now: Millis,
  limits: Limits,
) -> Bool {
  claim result

  var direct = copy job, overtaken = copy job
  outcome = direct.receive(meter, reading, now, limits)
  if outcome is not :refused(:flue_changed(_, _, _)) { return true }
  _ = overtaken.sync(reading.position, meter, sequence, clock, limits)
  overtaken.receive(meter, reading, now, limits) == outcome
}

// A slow answer that fits the quick one before it costs no draft, whether that's due to a reading
// of the partner's or to one that its own meter takes afterward.
pub proof fn slow_answer_costs_no_draft(
  job: Job,
  position: Position,
  sequence: Sequence,
  answer: Sample,
  reader: Name,
  reading: Reading,
  now: Millis,
  limits: Limits,
) {
  require job.owes_draft(reader, reading, now, limits)
  require reading.position != position
    or (sequence < reading.sequence and answer.stamp <= reading.stamp)

  claim if job.seats.get(position) is some(seat)
      and seat.clock.last_sync.outranks(answer, limits.max_skew)
      and seat.clock.highest <= answer.stamp
      and answer.miss(seat.clock.last_sync) == 0 {
    job.after_sync(position, seat.meter, sequence, answer, limits)
      .owes_draft(reader, reading, now, limits)
  }
}
