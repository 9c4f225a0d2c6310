// The latest result for each of a job's flues.
import ./pairing { Flue }
import ./tally { Summary }

const max_flues = 32

pub type Results { by_flue: Map<Flue, Summary> = Map() }

pub fn Results.new() -> Results { Results {} }

pub fn Results.is_empty(self) -> Bool { @by_flue.is_empty() }

pub fn Results.has_room_for(self, flue: Flue) -> Bool {
  @by_flue.has(flue) or @by_flue.size < max_flues
}

pub fn Results.keep(edit self, summary: Summary) {
  proved require @has_room_for(summary.flue)

  @by_flue[summary.flue] = summary
}

pub fn Results.in_order(self) -> List<Summary> {
  @by_flue.values().sorted_by(summary => summary.flue)
}
