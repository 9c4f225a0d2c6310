import ./clocks { offset_between }

// The options' defaults. The tests of the other rules use these too.
pub const limits = Limits { max_skew: 500, window: 2000, expiry: 10_000, min_drafts: 3 }

// A reading of measurement 7, from a clock that's within 10 ms of the server's. Its timestamp
// serves as its SEQ.
pub fn dated(
  position: Position,
  stamp: Millis,
  flue: Flue = 1,
  pressure: Millipascals = 0,
) -> Dated {
  Dated {
    reading: Reading { position, sequence: stamp, measurement: 7, flue, stamp, pressure },
    offset: offset_between(-10, 10),
  }
}

fn judged(take hearth: Dated) -> Verdict { Pair.of(hearth, dated(:roof, 5000)).judge(limits) }

test "readings pair up to the edge of the window, on either side" {
  expect judged(dated(:hearth, each(3000, 5000, 7000))) == :good
  expect judged(dated(:hearth, each(2999, 7001))) == :too_far_apart
}

test "a wrong flue or clock is reported however far apart the timestamps are" {
  hearth = dated(:hearth, each(5000, 3_605_000))
  expect judged(dated(:hearth, hearth.reading.stamp, flue: 2)) == :refused(:different_flues(1, 2))
  expect judged(Dated { ..hearth, offset: offset_between(600, 620) })
    == :refused(:clocks_differ(590))
  expect judged(Dated { ..hearth, offset: offset_between(0, 620) }) == :refused(:clocks_unknown)
}

test "the draft is the roof's pressure less the hearth's, even at the extremes" {
  roof = dated(:roof, 0, pressure: 2_147_483_647)
  hearth = dated(:hearth, 0, pressure: -2_147_483_648)
  expect Pair.of(roof, hearth).draft() == 4_294_967_295
  expect Pair.of(hearth, roof).draft() == 4_294_967_295
}

test "a reading expires as soon as it might be too old" {
  expect dated(:roof, 5000).is_fresh(14_990, limits)
  expect not dated(:roof, 5000).is_fresh(14_991, limits)
}

test "the nearest reading is from the other end, and a tie goes to the first" {
  waiting = [dated(:roof, 100), dated(:hearth, 250), dated(:roof, 200), dated(:roof, 300)]
  expect nearest(waiting, dated(:hearth, 250)) == dated(:roof, 200)
  expect nearest(waiting, dated(:hearth, 251)) == dated(:roof, 300)
  expect nearest([], dated(:hearth, 250)) is none
}
