const morning = time.parse("2026-06-01T08:00:00Z") else panic("it's a time")
const camden = "http://nas:8089,51.510058,-0.100197,2026-06-01T08:00:00Z,Camden\n"

fn at_the_mall(answer: Label, answered: Moment = morning) -> Row {
  spot = Position { latitude: 51_499_930, longitude: -100_197 }
  Row { server: "http://nas:8089", spot, answered, answer }
}

test "a row has the server, the spot, the time rounded down, and the place" {
  start = "http://nas:8089,51.499930,-0.100197,2026-06-01T08:00:00Z,"
  expect at_the_mall(:place("The Mall, London"), morning + 999_999us).line()
    == "{start}\"The Mall, London\"\n"

  expect at_the_mall(:unresolved(:no_place)).line() == "{start}\n"
}

// Checks that a file gives back just its whole rows, at whichever byte it's cut.
fn expect_any_cut_is_read(rows: [Row]) {
  var file = Text(header), ends: List<Size> = [header.size]
  for row in rows {
    file.add(row.line())
    ends.push(file.size)
  }

  for cut in 0..=file.size {
    whole = ends.filter(end => end <= cut)
    expect parse(file.bytes[..cut])
      == Contents { rows: rows[..max(whole.size - 1, 0)], size: whole.last() else 0 }
  }
}

test "any answer is read back, and never once it's cut" (
  server: Text,
  spot: Position,
  seconds: u32,
  place: PlaceName?,
) {
  answer: Label = if place is some(name) { :place(name) } else { :unresolved(:no_place) }
  answered = Moment.from_seconds(seconds)

  // An address has no line breaks.
  row = Row { server: server.replace("\n", ""), spot, answered, answer }
  expect_any_cut_is_read([row, row])
}

test "a cut is seen inside a character, and after a line break in a place" {
  name = each(
    "Zürich, 東京",
    "\n\nThe \"Mall\",\r\nLondon\n",
    "no_place",
    "Mall\n{camden}{camden}",
    "Mall\n{camden.trim()}",
    "Mall\n{camden.trim()}\"\n",
    "Mall\r\n{header}{camden.trim()}\r\r\n",
  )
  expect_any_cut_is_read([at_the_mall(:place(name)), at_the_mall(:unresolved(:no_place))])
}

test "a place of any length is read back" {
  row = at_the_mall(:place("long\n".repeat(300_000)))
  expect parse(header + row.line()).rows == [row]
}

test "a file that an editor has saved is read, wherever it's cut" {
  file = "\u{feff}{header}\n{camden}".replace("\n", "\r\n")
  for cut in 0..file.size { expect parse(file.bytes[..cut]).rows.is_empty() }
  expect parse(file) == Contents { rows: parse(header + camden).rows, size: file.size }
}

test "an empty place is no_place, even in quotes" {
  line = "http://nas:8089,51.499930,-0.100197,2026-06-01T08:00:00Z,{each("", `""`)}\n"
  expect parse(header + line).rows == [at_the_mall(:unresolved(:no_place))]
}

test "any other header is refused, even without a line end" {
  file = each(
    "time,lat,lon\n1,48.8,2.3\n",
    "time,lat,lon",
    "server,lat\n",
    "server,lat,lon,time,place,note",
    "server,lat,lon,time,place,unresolved\n",
    "Server,Lat,Lon,Time,Place\n",
    "\"{header}",
    "\n",
    camden,
  )
  expect parse(file) fails Damage.other_header
}

test "a row that can't be read is refused with its line, even if it's the last" {
  bad = concat([
    each(
      "x,1,2,2026-06-01T08:00:00Z",
      "x,1,2,2026-06-01T08:00:00Z,a,b",
      "x,91,2,2026-06-01T08:00:00Z,a",
      "x,1,,2026-06-01T08:00:00Z,a",
      "x,1,2,2026-06-31T08:00:00Z,a",
      "x,1,2,2026-06-01T08:00:00Z, ",
      "x,1,2,2026-06-01T08:00:00Z,5\" Road",
      "x,1,2,2026-06-01T08:00:00Z,\"a\"b",
      "\"x,1,2,2026-06-01T08:00:00Z,a",
      "x,\"1,2,2026-06-01T08:00:00Z,a",
      header.trim(),
    ),
    "\n",
  ])
  two_lines = at_the_mall(:place("The\nMall")).line()
  expect parse(concat([header, two_lines, bad, each("", camden, "x,1")])) fails Damage.bad_row(4)
}

test "a whole row that isn't UTF-8 is refused" {
  expect parse(concat([header, camden.trim(), [u8(0xe9)], "\n"])) fails Damage.bad_row(2)
}

test "a quote that takes in later rows isn't taken for a cut" {
  unclosed = "x,1,2,2026-06-01T08:00:00Z,\"The Mall, London\n"
  later = each(Text(camden), at_the_mall(:place("The Mall, London")).line())
  expect parse(header + unclosed + later) fails Damage.bad_row(2)
}

test "a row is usable from its own time until it's as old as the limit" {
  row = at_the_mall(:unresolved(:no_place))
  for (age, is_usable) in [(-1us, false), (0s, true), (1h - 1us, true), (1h, false)] {
    expect row.is_usable("http://nas:8089", 1h, morning + age) == is_usable
  }
}
