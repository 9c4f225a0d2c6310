const example = Sample { sent: 1000, stamp: 9030, received: 1040 }

test "an offset widens as its sample ages, and after a minute it's unknown" {
  expect example.offset(1040) == Offset { low: 7988, high: 8032 }
  expect example.offset(61_000) == Offset { low: 7976, high: 8044 }
  expect example.offset(61_001) is none
}

test "clocks agree only if they do in the worst case" {
  roof = Offset { low: 0, high: 20 }
  expect compare(roof, Offset { low: 480, high: 500 }, 500) == :close
  expect compare(roof, Offset { low: 481, high: 501 }, 500) == :unknown
  expect compare(roof, Offset { low: 520, high: 540 }, 500) == :unknown
  expect compare(roof, Offset { low: 521, high: 541 }, 500) == :apart(501)
}

test "a slow round trip leaves even identical clocks unknown" {
  slow = Offset { low: -400, high: 400 }
  expect compare(slow, slow, 500) == :unknown
}

test "it doesn't matter which clock is ahead" (a: Offset, b: Offset, max_skew: Millis) {
  expect compare(a, b, max_skew) == compare(b, a, max_skew)
}
