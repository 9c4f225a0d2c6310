import ./pairing { dated, limits }

fn with_roof_readings(stamps: [Millis]) -> Measurement {
  var measurement = Measurement(7)
  for stamp in stamps {
    expect measurement.offer(dated(:roof, stamp), stamp, limits, clock_refusal: none) == :waiting
  }

  measurement
}

fn paired(roof: Millis, hearth: Millis) -> Offered {
  :paired(Pair { roof: dated(:roof, roof), hearth: dated(:hearth, hearth) })
}

test "readings from a slow link pair with those taken at the same time, once each" {
  var measurement = with_roof_readings([1000, 2000, 6000])
  expect measurement.offer(dated(:hearth, 1900), 6000, limits, clock_refusal: none)
    == paired(2000, 1900)
  expect measurement.offer(dated(:hearth, 2100), 6000, limits, clock_refusal: none)
    == paired(1000, 2100)
  expect measurement.offer(dated(:hearth, 2200), 6000, limits, clock_refusal: none) == :waiting
}

test "an unpaired reading expires" {
  var in_time = with_roof_readings([1000]), too_late = with_roof_readings([1000])
  expect in_time.offer(dated(:hearth, 2000), 10_990, limits, clock_refusal: none)
    == paired(1000, 2000)
  expect too_late.offer(dated(:hearth, 2000), 10_991, limits, clock_refusal: none) == :waiting
}

test "a refusal drops every reading and starts a new measurement" {
  var measurement = with_roof_readings([1000, 2000])
  expect measurement.offer(dated(:hearth, 2000, flue: 2), 2000, limits, clock_refusal: none)
    == :refused(:different_flues(1, 2))
  expect measurement.number == 8 and measurement.waiting.is_empty()
}

test "when too many readings wait, the oldest is dropped" {
  var measurement = with_roof_readings(List.filled_by(129, i => Millis(i)))
  expect measurement.waiting.size == 128
  expect measurement.offer(dated(:hearth, 0), 200, limits, clock_refusal: none) == paired(1, 0)
}

test "each draft is tallied, until a refusal" {
  var measurement = with_roof_readings([1000, 2000, 3000])
  expect measurement.tally is none
  for count in 1..=2 {
    _ = measurement.offer(dated(:hearth, 3000 + count), 3000, limits, clock_refusal: none)
    expect measurement.tally?.count == count
  }

  measurement.abandon(:clocks_unknown)
  expect measurement.tally is none
}
