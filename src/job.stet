// One inspection: the meters at the two ends of a chimney.
import ./clocks { Millis, Sample }
import ./pairing { Position, Sequence }

pub type Name = Text where is_name(it)

// A meter keeps its position against another until it has been silent for this long.
const seat_hold_ms = 30_000

const name_characters =
  ascii_set_where(c => c is 'a'..='z' | 'A'..='Z' | '0'..='9' | '-' | '_' | '.')

fn is_name(text: Str) -> Bool {
  1 <= text.size <= 32 and text.bytes.all(byte => name_characters.has(byte))
}

// The meter that holds a position.
type Seat { meter: Name, sequence: Sequence, heard_at: Millis, clock: Sample }

pub type Job { roof: Seat? = none, hearth: Seat? = none }

pub fn Job.new() -> Job { Job {} }

fn Job.seat(self, position: Position) -> read Seat? {
  match position {
    :roof => @roof
    :hearth => @hearth
  }
}

fn Job.set_seat(edit self, position: Position, take seat: Seat) {
  match position {
    :roof => @roof = seat
    :hearth => @hearth = seat
  }
}

pub type Synced = synced | late | taken

// Records a meter's answer to a clock probe. That's also how a meter takes its position.
pub fn Job.sync(
  edit self,
  position: Position,
  meter: Name,
  sequence: Sequence,
  clock: Sample,
) -> Synced {
  if @seat(position) is some(seat) {
    if seat.meter == meter and sequence <= seat.sequence { return :late }
    if seat.meter != meter and clock.received - seat.heard_at < seat_hold_ms { return :taken }
  }

  @set_seat(position, Seat { meter, sequence, heard_at: clock.received, clock })
  :synced
}
