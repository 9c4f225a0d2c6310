// Which meter holds each position.
part of job

// The meter that holds a position, and what its latest datagram said.
type Seat {
  meter: Name,
  sequence: Sequence,
  heard_at: Millis,
  clock: MeterClock,
  flue: Flue?,  // none until its first reading, and again after each finish

  // The number of the newest reading that gave its flue. With no flue, it's the highest number that
  // it had sent when it took the position, or at the last finish.
  flue_sequence: Sequence,

  // What flue_sequence was when its last change of flue was refused, or when it last had no flue.
  // That voided all that came before, so only a later reading can show another change.
  flue_since: Sequence,

  // The highest SEQ of its answers for the other position that got `taken`. A copy of one mustn't
  // move it later, but they don't make its datagrams for this position late.
  turned_away: Sequence = 0,
}
  claim @flue_since <= @flue_sequence <= @sequence

// A meter that has just taken its position, by this clock answer.
fn Seat.new(meter: Name, sequence: Sequence, answer: Sample) -> Seat {
  Seat {
    meter,
    sequence,
    heard_at: answer.received,
    clock: MeterClock(answer),
    flue: none,
    flue_sequence: sequence,
    flue_since: sequence,
  }
}

type Seats { roof: Seat? = none, hearth: Seat? = none }

fn Seats.get(self, position: Position) -> read Seat? {
  match position {
    :roof => @roof
    :hearth => @hearth
  }
}

fn Seats.held(self, position: Position) -> read Seat {
  proved require @get(position) is not none

  @get(position) else panic("the position is held")
}

fn Seats.put(edit self, position: Position, take seat: Seat?) {
  match position {
    :roof => @roof = seat
    :hearth => @hearth = seat
  }
}

// Notes that this position's holder tried for the other one, and got `taken`.
fn Seats.note_turned_away(edit self, position: Position, sequence: Sequence) {
  proved require @get(position) is not none

  seat = @held(position)
  @put(position, Seat { ..seat, turned_away: max(seat.turned_away, sequence) })
}

// Whether the reading's meter has got as far as that reading.
spec fn Seats.have_reached(self, reading: Reading) -> Bool {
  @get(reading.position) is some(seat) and seat.sequence >= reading.sequence
}

pub spec fn Job.is_held(self, position: Position) -> Bool { @seats.get(position) is not none }

pub spec fn Job.is_held_by(self, position: Position, meter: Name) -> Bool {
  @seats.get(position)?.meter == meter
}

// Whether the position's holder has already got as far as this number.
pub spec fn Job.has_passed(self, position: Position, sequence: Sequence) -> Bool {
  @seats.get(position) is some(seat) and sequence <= seat.sequence
}

pub fn Job.holder(self, position: Position) -> read Name? {
  seat = try @seats.get(position)
  seat.meter
}
