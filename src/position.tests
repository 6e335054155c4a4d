fn at(latitude: Latitude, longitude: Longitude) -> Position { Position { latitude, longitude } }

test "degrees are read in the ways that programs write them" {
  expect parse("51.507351", "-0.127758") == at(51_507_351, -127_758)
  expect parse(" 51.5 ", "+7") == at(51_500_000, 7_000_000)
  expect parse("5e-05", "-1.2E1") == at(50, -12_000_000)
}

test "extra digits round toward the south and west" {
  expect parse("51.50735092163085937500000", "-0.1277581") == at(51_507_350, -127_759)
  expect parse("0.0000009", "-0.0000001") == at(0, -1)
}

test "the poles are positions, and 180 east is 180 west" {
  expect parse("90", "180") == at(90_000_000, -180_000_000)
  expect parse("-90", "-180") == at(-90_000_000, -180_000_000)
}

test "anything else isn't a position" {
  bad = each("", "north", "51,5", "51.5N", "NaN", "inf", "1e999", "180.0000001", "-181")
  expect parse(bad, "0") is none
  expect parse("0", bad) is none
  expect parse(each("90.0000001", "-90.0000001"), "0") is none
}

test "a position that's written reads back exactly" (position: Position) {
  expect parse(degrees_text(position.latitude), degrees_text(position.longitude)) == position
}

type Nanodegrees = Int where -90_000_000_000 <= it <= 90_000_000_000

test "a position with nine places is in the microdegree that it's read as" (exact: Nanodegrees) {
  sign = if exact < 0 { "-" } else { "" }
  text = "{sign}{exact.abs() / 1_000_000_000}.{(exact.abs() % 1_000_000_000).zero_pad(9)}"
  rounded = exact.floor_div(1000)
  expect parse(text, text) == at(rounded, rounded)
}

expect degrees_text(-50) == "-0.000050"
