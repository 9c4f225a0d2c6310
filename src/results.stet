// The latest result for each of a job's flues.
import ./pairing { Flue, Reading, Sequence }
import ./tally { Summary }

const max_flues = 32

// The highest SEQ that the server had from a meter.
pub data Progress { meter: Text, sequence: Sequence }

// A result, and how far each meter had got when it was finished.
pub data Kept { summary: Summary, roof: Progress, hearth: Progress }

// Whether the reading shows that its operator was on another flue during this measurement.
fn Kept.is_spoiled_by(self, meter: Str, reading: Reading) -> Bool {
  progress = match reading.position {
    :roof => @roof
    :hearth => @hearth
  }

  reading.measurement == @summary.measurement
    and reading.flue != @summary.flue
    and meter == progress.meter
    and reading.sequence < progress.sequence
}

pub type Results { by_flue: Map<Flue, Kept> = Map() }

pub fn Results.new() -> Results { Results {} }

pub fn Results.is_empty(self) -> Bool { @by_flue.is_empty() }

pub fn Results.has_room_for(self, flue: Flue) -> Bool {
  @by_flue.has(flue) or @by_flue.size < max_flues
}

pub fn Results.keep(edit self, take kept: Kept) {
  proved require @has_room_for(kept.summary.flue)

  flue = kept.summary.flue
  @by_flue[flue] = kept
}

// Returns the result that the reading spoils, if there is one.
pub fn Results.spoiled_by(self, meter: Str, reading: Reading) -> Summary? {
  for _, kept in @by_flue {
    if kept.is_spoiled_by(meter, reading) { return kept.summary }
  }

  none
}

pub fn Results.withdraw(edit self, flue: Flue) { _ = @by_flue.swap_remove(flue) }

pub fn Results.in_order(self) -> List<Summary> {
  @by_flue.map((_, kept) => kept.summary).sorted_by(summary => summary.flue)
}
