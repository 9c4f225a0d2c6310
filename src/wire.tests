test "a reading's fields are read in order" {
  expect parse("reading elm hearth m-1 2 3 4 5 -6\n")
    == (
      Origin { job: "elm", position: :hearth, meter: "m-1" },
      :reading(Reading {
        position: :hearth,
        sequence: 2,
        measurement: 3,
        flue: 4,
        stamp: 5,
        pressure: -6,
      }),
    )
}

test "a reading with a field that's missing, extra or out of range isn't read" {
  fields = each(
    "2 3 4 5",
    "2 3 4 5 6 7",
    "-1 3 4 5 6",
    "9223372036854775808 3 4 5 6",
    "2 3 -1 5 6",
    "2 3 4 -1 6",
    "2 3 4 9007199254740993 6",
    "2 3 4 5 2147483648",
    "2 3 4 5 1.5",
  )
  expect parse("reading elm roof m {fields}") is none
}

expect parse("finish elm roof m 2 3")
  == (Origin { job: "elm", position: :roof, meter: "m" }, :finish(2, 3))

test "a finish with a field that's missing, extra or out of range isn't read" {
  expect parse("finish elm roof m {each("2", "2 3 4", "-1 3", "2 x")}") is none
}

expect parse("report elm roof m 1") is none
expect parse("sync {"j".repeat(33)} roof m") is none
expect parse([0xff]) is none
expect parse("") is none
