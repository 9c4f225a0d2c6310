// The offset of a clock that has had nothing forgiven.
pub fn offset_between(low: Int, high: Int) -> Offset {
  Offset { synced: Range { low, high }, widened: Range { low, high } }
}

const example = Sample { sent: 1000, stamp: 9030, received: 1040 }

test "a range widens as its sample ages, and after a minute it's unknown" {
  expect example.fresh_range(1040) == Range { low: 7988, high: 8032 }
  expect example.fresh_range(61_000) == Range { low: 7976, high: 8044 }
  expect example.fresh_range(61_001) is none
}

test "clocks agree only if they do in the worst case" {
  roof = offset_between(0, 20)
  expect compare(roof, offset_between(480, 500), 500) == :close
  expect compare(roof, offset_between(481, 501), 500) == :unknown
  expect compare(roof, offset_between(520, 540), 500) == :unknown
  expect compare(roof, offset_between(521, 541), 500) == :apart(501)
}

test "a slow round trip leaves even identical clocks unknown" {
  slow = offset_between(-400, 400)
  expect compare(slow, slow, 500) == :unknown
}

test "it doesn't matter which clock is ahead" (a: Offset, b: Offset, max_skew: Millis) {
  expect compare(a, b, max_skew) == compare(b, a, max_skew)
}
