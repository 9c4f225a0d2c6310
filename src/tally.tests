import ./pairing { Millipascals, dated }

fn pair(roof: Millipascals, hearth: Millipascals = 0) -> Pair {
  Pair {
    roof: dated(:roof, 0, flue: 2, pressure: roof),
    hearth: dated(:hearth, 0, flue: 2, pressure: hearth),
  }
}

fn summary_of(drafts: [Millipascals]) -> Summary {
  var tally = Tally.of(pair(drafts[0]))
  for draft in drafts[1..] { tally = tally.plus(pair(draft)) }
  tally.summary(7)
}

expect summary_of([12_000, 12_500, 11_001])
  == Summary { measurement: 7, flue: 2, count: 3, mean: 11_834, lowest: 11_001, highest: 12_500 }

test "a mean is rounded to the nearest millipascal, with halves away from zero" {
  sign: Millipascals = each(1, -1)
  expect summary_of([sign, 2 * sign, 3 * sign, 4 * sign]).mean == 3 * sign
  expect summary_of([sign, 0]).mean == sign
  expect summary_of([sign, 0, 0]).mean == 0
  expect summary_of([sign, sign, 0]).mean == sign
  expect summary_of([sign, -sign]).mean == 0
}

test "the largest drafts don't overflow, however many there are" {
  largest = each(pair(2_147_483_647, -2_147_483_648), pair(-2_147_483_648, 2_147_483_647))
  count = 1 << 62
  tally = Tally { ..Tally.of(largest), count, total: i128(largest.draft()) * count }
  expect tally.plus(largest).summary(7).mean == largest.draft()
}
