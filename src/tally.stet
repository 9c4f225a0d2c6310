// The running figures of a measurement's drafts. They take the same room however many there are.
import ./pairing { DraftCount, Flue, Pair }

// The total is wide, since two billion of the largest drafts would overflow an Int.
pub data Tally { flue: Flue, count: DraftCount, total: i128, lowest: Int, highest: Int }

// A finished measurement's result.
pub data Summary { measurement: Int, flue: Flue, count: Int, mean: Int, lowest: Int, highest: Int }

pub fn Tally.of(pair: Pair) -> Tally {
  draft = pair.draft()
  Tally { flue: pair.roof.reading.flue, count: 1, total: draft, lowest: draft, highest: draft }
}

pub fn Tally.plus(self, pair: Pair) -> Tally {
  draft = pair.draft()
  Tally {
    flue: @flue,
    count: @count + 1,
    total: @total + draft,
    lowest: min(@lowest, draft),
    highest: max(@highest, draft),
  }
}

// Rounds to the nearest millipascal, with halves away from zero.
fn Tally.mean(self) -> Int {
  count = i128(@count)
  half = if @total < 0 { -count } else { count }
  Int((2 * @total + half) / (2 * count))
}

pub fn Tally.summary(self, measurement: Int) -> Summary {
  Summary {
    measurement,
    flue: @flue,
    count: @count,
    mean: @mean(),
    lowest: @lowest,
    highest: @highest,
  }
}
