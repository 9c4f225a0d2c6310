// The running figures of a measurement's drafts. They take the same room however many there are.
import ./pairing { DraftCount, Flue, Pair }

// The total is wide, since two billion of the largest drafts would overflow an Int.
pub data Tally { flue: Flue, count: DraftCount, total: i128, lowest: Int, highest: Int }

// A finished measurement's result.
pub data Summary { measurement: Int, flue: Flue, count: Int, mean: Int, lowest: Int, highest: Int }

spec fn difference(pair: Pair) -> Int {
  Int(pair.roof.reading.pressure) - Int(pair.hearth.reading.pressure)
}

// Whether the pairs are all from this flue, and these are their lowest and highest drafts.
spec fn spans(pairs: [Pair], flue: Flue, lowest: Int, highest: Int) -> Bool {
  (every pair in pairs {
    pair.roof.reading.flue == flue and pair.hearth.reading.flue == flue
  })
    and (every pair in pairs { lowest <= difference(pair) <= highest })
    and (any pair in pairs { difference(pair) == lowest })
    and (any pair in pairs { difference(pair) == highest })
}

// Whether no whole number is nearer to the true mean, and a tie went away from zero.
spec fn is_rounded_mean(mean: Int, total: Int, count: Int) -> Bool {
  excess = 2 * (mean * count - total)
  if total < 0 { -count <= excess < count } else { -count < excess <= count }
}

pub spec fn Tally.covers(self, pairs: [Pair]) -> Bool {
  @count == pairs.size
    and @total == pairs.sum(pair => difference(pair))
    and spans(pairs, @flue, @lowest, @highest)
}

// Whether this is the count, mean, lowest and highest of exactly these pairs' drafts.
pub spec fn Summary.describes(self, pairs: [Pair]) -> Bool {
  @count == pairs.size
    and is_rounded_mean(@mean, pairs.sum(pair => difference(pair)), pairs.size)
    and spans(pairs, @flue, @lowest, @highest)
    and every pair in pairs {
      pair.roof.reading.measurement == @measurement
        and pair.hearth.reading.measurement == @measurement
    }
}

pub fn Tally.of(pair: Pair) -> Tally {
  draft = pair.draft()
  Tally { flue: pair.roof.reading.flue, count: 1, total: draft, lowest: draft, highest: draft }
}

pub fn Tally.plus(self, pair: Pair) -> Tally {
  draft = pair.draft()
  Tally {
    flue: @flue,
    count: @count + 1,
    total: @total + draft,
    lowest: min(@lowest, draft),
    highest: max(@highest, draft),
  }
}

// Rounds to the nearest millipascal, with halves away from zero.
fn Tally.mean(self) -> Int {
  claim is_rounded_mean(result, @total, @count)

  count = i128(@count)
  half = if @total < 0 { -count } else { count }
  Int((2 * @total + half) / (2 * count))
}

pub fn Tally.summary(self, measurement: Int) -> Summary {
  Summary {
    measurement,
    flue: @flue,
    count: @count,
    mean: @mean(),
    lowest: @lowest,
    highest: @highest,
  }
}
