// Which flue each meter is on, as far as its readings have shown.
part of job

// Keeps the flue of the newest reading, and returns the change that this one shows, if any.
fn Seat.note_flue(edit self, reading: Reading) -> Refusal? {
  proved require reading.sequence <= @sequence

  known = @flue else reading.flue
  is_newest = reading.sequence > @flue_sequence
  if is_newest {
    @flue = reading.flue
    @flue_sequence = reading.sequence
  }

  if known == reading.flue { return none }
  @flue_since = @flue_sequence
  (from, to) = if is_newest { (known, reading.flue) } else { (reading.flue, known) }
  :flue_changed(reading.position, from, to)
}

// Lets the meter go on to any flue.
fn Seat.leave_flue(edit self) {
  @flue = none
  @flue_sequence = @sequence
  @flue_since = @sequence
}

fn Seats.leave_flue(edit self) {
  if edit @roof is some(seat) { seat.leave_flue() }
  if edit @hearth is some(seat) { seat.leave_flue() }
}

// Whether the reading is from the flue that its meter last reported.
spec fn Seats.are_still_on(self, reading: Reading) -> Bool {
  @get(reading.position) is some(seat) and seat.flue == reading.flue
}

// Whether the reading is ahead of its meter's other readings. A clock answer may be ahead of it.
spec fn Job.is_newest(self, reading: Reading) -> Bool {
  @seats.get(reading.position) is some(seat) and seat.flue_sequence < reading.sequence
}

// Returns the change of flue that a reading shows, if it was taken since its meter's last one. An
// overtaken reading shows the flue that its meter left, and not the one that it went to.
pub spec fn Job.change_of_flue(self, reading: Reading) -> Refusal? {
  seat = try @seats.get(reading.position)
  flue = try seat.flue
  if @current.has_closed(reading) { return none }
  if reading.flue == flue or reading.sequence <= seat.flue_since {
    none
  } else if @is_newest(reading) {
    :flue_changed(reading.position, flue, reading.flue)
  } else {
    :flue_changed(reading.position, reading.flue, flue)
  }
}
