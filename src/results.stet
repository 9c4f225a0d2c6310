// The latest result for each of a job's flues.
import ./pairing { Flue, Reading, Sequence }
import ./tally { Summary }

const max_flues = 32

// The highest SEQ that the server had from a meter.
pub data Progress { meter: Text, sequence: Sequence }

// A result, and how far each meter had got when it was finished.
pub data Kept { summary: Summary, roof: Progress, hearth: Progress }

// Whether the reading shows that its operator was on another flue during this measurement.
fn Kept.is_spoiled_by(self, meter: Str, reading: Reading) -> Bool {
  progress = match reading.position {
    :roof => @roof
    :hearth => @hearth
  }

  reading.measurement == @summary.measurement
    and reading.flue != @summary.flue
    and meter == progress.meter
    and reading.sequence < progress.sequence
}

pub type Results { by_flue: Map<Flue, Kept> = Map() }
  claim @by_flue.size <= 32
  claim every flue, kept in @by_flue { kept.summary.flue == flue }

  // No measurement has two results.
  claim every flue, kept in @by_flue {
    every other, rival in @by_flue {
      other == flue or rival.summary.measurement != kept.summary.measurement
    }
  }

pub spec fn Results.get(self, flue: Flue) -> Kept? { @by_flue.get(flue) }

pub spec fn Results.size(self) -> Int { @by_flue.size }

// Whether every result is from a measurement before this one.
pub spec fn Results.precede(self, number: Int) -> Bool {
  every _, kept in @by_flue { kept.summary.measurement < number }
}

// Whether every flue but this one has the result that it had, if any.
pub spec fn Results.differ_only_in(self, flue: Flue, was: Results) -> Bool {
  every other: Flue { other == flue or @get(other) == was.get(other) }
}

// Whether the reading is marked with a kept result's measurement, names another flue, and has a SEQ
// below the highest that the server had from its meter at the finish.
pub spec fn Results.must_withdraw(self, flue: Flue, meter: Str, reading: Reading) -> Bool {
  kept = @get(flue) else return false
  progress = if reading.position == :roof { kept.roof } else { kept.hearth }
  kept.summary.measurement == reading.measurement
    and flue != reading.flue
    and progress.meter == meter
    and progress.sequence > reading.sequence
}

pub fn Results.new() -> Results { Results {} }

pub fn Results.is_empty(self) -> Bool {
  claim result == (@size() == 0)

  @by_flue.is_empty()
}

pub fn Results.has_room_for(self, flue: Flue) -> Bool {
  @by_flue.has(flue) or @by_flue.size < max_flues
}

pub fn Results.keep(edit self, take kept: Kept) {
  proved require @has_room_for(kept.summary.flue) and @precede(kept.summary.measurement)

  claim @get(kept.summary.flue) == kept and @differ_only_in(kept.summary.flue, old self)

  flue = kept.summary.flue
  @by_flue[flue] = kept
}

// Returns the result that the reading spoils, if there is one.
pub fn Results.spoiled_by(self, meter: Str, reading: Reading) -> Summary? {
  claim every flue: Flue {
    if @must_withdraw(flue, meter, reading) { result == @get(flue)?.summary }
  }

  claim if result is some(summary) { @must_withdraw(summary.flue, meter, reading) }

  for _, kept in @by_flue {
    if kept.is_spoiled_by(meter, reading) { return kept.summary }
  }

  none
}

pub fn Results.withdraw(edit self, flue: Flue) {
  claim @get(flue) is none and @differ_only_in(flue, old self)

  _ = @by_flue.swap_remove(flue)
}

pub fn Results.in_order(self) -> List<Summary> {
  claim result.size == @size()
  claim every summary in result { @get(summary.flue)?.summary == summary }
  claim every flue: Flue {
    if @get(flue) is some(kept) { result.has(kept.summary) }
  }

  claim every at in 1..result.size { result[at - 1].flue <= result[at].flue }

  @by_flue.map((_, kept) => kept.summary).sorted_by(summary => summary.flue)
}
