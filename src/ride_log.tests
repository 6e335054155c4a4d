test "each point keeps its row, and gains a place or a marker" {
  log = parse("time,lat,lon,note\nt1,51.5,-0.1,\"tea, cake\"\nt2,,,\nt3,0,0,\nt0,1,1,\n")
  labels: [Label] = [
    :place("The Mall, London"),
    :unresolved(:bad_position),
    :unresolved(:no_place),
    :unresolved(:no_answer),
  ]
  expect log.labeled_text(labels) == """
    time,lat,lon,note,place,unresolved
    t1,51.5,-0.1,"tea, cake","The Mall, London",
    t2,,,,,bad_position
    t3,0,0,,,no_place
    t0,1,1,,,no_answer

    """
}

test "the coordinates are found by their headings" {
  log = parse("\u{feff}Longitude, LAT ,time\r\n2,1,t1\r\n\r\n2,91,t2\r\n")
  expect log.points.map(point => point.position)
    == [some(Position { latitude: 1_000_000, longitude: 2_000_000 }), none]
}

test "a log may have no points" {
  expect parse("time,lat,lng").labeled_text([]) == "time,lat,lng,place,unresolved\n"
}

test "a header that leaves any doubt is refused" {
  expect parse("") fails HeaderError.missing("lat")
  expect parse("time,lat\n") fails HeaderError.missing("lon")
  expect parse("lat,lon,Latitude\n") fails HeaderError.ambiguous("lat")
  expect parse("lat,lon,Place\n") fails HeaderError.reserved("place")
  expect parse("lat,lon,unresolved\n") fails HeaderError.reserved("unresolved")
  expect parse("lat,lon,lon\n") fails HeaderError.ambiguous("lon")
}

test "a byte-order mark is ignored at the start of the file, and in a later header" {
  expect parse("\u{feff}\u{feff}lat,lon\n") fails HeaderError.missing("lat")
  expect parse("lat,\u{feff}lon\n") fails HeaderError.missing("lon")
  expect parse("lat,lon,\u{feff}lat,\u{feff}place\n").columns.size == 4
  expect parse("lat,lon\n\u{feff}lon,\u{feff}lat\n") fails HeaderError.moved(2)
}

test "a heading may repeat, if it isn't a coordinate's" {
  log = parse("time,lat,lon,accuracy,accuracy\nt1,1,2,3,4\n")
  expect log.labeled_text([:place("Here")])
    == "time,lat,lon,accuracy,accuracy,place,unresolved\nt1,1,2,3,4,Here,\n"
}

test "other columns are copied, whatever their headings are" (headings: List<Text>, times: Column) {
  read_headings = ["lat", "latitude", "lon", "lng", "longitude", "place", "unresolved"]
  others = headings.filter(heading => not read_headings.has(heading.trim().lower_ascii()))
  var header: List<Text> = ["lat", "lon"]
  for _ in 0..times { header.extend(others) }
  row = List.filled_by(header.size, i => Text("{i}"))

  var input = csv.Writer.for_programs(',')
  input.write_row(header)
  input.write_row(row)
  log = parse(input.take_text())
  expect log.points[0].position == Position { latitude: 0, longitude: 1_000_000 }
  expect csv.rows(log.labeled_text([:place("Here")]), ',')
    == [header + ["place", "unresolved"], row + ["Here", ""]]
}

test "a row that was cut short is filled out, and has no position" {
  expect parse("time,lat,lon\nt1,1,2\nt2,1").points[1]
    == Point { cells: ["t2", "1", ""], position: none }
}

test "a row that's too long is refused, since its labels would be in the wrong columns" {
  expect parse("lat,lon\n1,2\n\n51,5,0,1\n") fails csv.ParseError {
    line: 4,
    kind: :wrong_cell_count,
  }
}

test "any notes and names can be read back from the output" (rows: List<(Text, label.PlaceName)>) {
  var input = csv.Writer.for_programs(',')
  var expected: List<List<Text>> = [["note", "lat", "lon", "place", "unresolved"]]
  input.write_row(["note", "lat", "lon"])
  for (note, name) in rows {
    input.write_row([note, "1", "2"])
    expected.push([note, "1", "2", name, ""])
  }

  output = parse(input.take_text()).labeled_text(rows.map(row => Label.place(row.1)))
  expect csv.rows(output, ',') == expected
}

type Column = Int where 0 <= it < 12

// A row's coordinates, where none is a blank row. There are so few that rows often repeat.
type Fix = (Bool, Bool)?

test "rows that are wide, blank or repeated all come out, with their own positions" (
  fixes: List<Fix>,
  latitude_at: Column,
  longitude_at: Column,
) {
  if latitude_at == longitude_at { return }
  var header = List.filled_by(12, i => Text("field{i}"))
  header[latitude_at] = "lat"
  header[longitude_at] = "lon"

  var lines: List<Text> = [header.join(",")], positions = List<Position?>()
  for fix in fixes {
    var cells = List.filled(12, Text(""))
    if fix is some((is_north, is_east)) {
      (north, east) = (if is_north { 1 } else { -1 }, if is_east { 2 } else { -2 })
      cells[latitude_at] = "{north}"
      cells[longitude_at] = "{east}"
      positions.push(Position { latitude: north * 1_000_000, longitude: east * 1_000_000 })
    } else {
      positions.push(none)
    }

    lines.push(cells.join(","))
  }

  log = parse(lines.join("\n"))
  expect log.points.map(point => point.position) == positions

  var expected = "{lines[0]},place,unresolved\n"
  for i, line in lines[1..] { expected.add("{line},place {i},\n") }
  expect log.labeled_text(List.filled_by(fixes.size, i => Label.place("place {i}"))) == expected
}

test "a row comes out wherever it's cut, and has a position only if no cell is missing" (
  cuts: List<u8>,
  latitude_at: Column,
  longitude_at: Column,
) {
  if latitude_at == longitude_at { return }
  var header = List.filled_by(12, i => Text("field{i}"))
  header[latitude_at] = "lat"
  header[longitude_at] = "lon"

  // Whatever is left of a cell is still a coordinate, so only the count of cells shows the cut.
  whole = List.filled(12, Text("11")).join(",")
  rows = cuts.map(cut => Text(whole[..whole.size - Int(cut) % whole.size]))
  log = parse(header.join(",") + "\n" + rows.join("\n"))
  expect log.points.size == rows.size
  for i, point in log.points {
    missing = 11 - rows[i].count(",")
    expect point.cells.join(",") == rows[i] + ",".repeat(missing)
    has_coordinates = point.cells[latitude_at] != "" and point.cells[longitude_at] != ""
    expect (point.position is not none) == (missing == 0 and has_coordinates)
  }
}

test "a later header is refused if any of its coordinate headings is out of place" {
  header = each("lat,lon,lat", "lat,lon,lng", "lat,,lon", ",lon,lat", "\"lon\",\"lat\"")
  expect parse("lat,lon,note\n1,2,\"two\nlines\"\n\n{header}\n") fails HeaderError.moved(5)
}

type FewColumns = Int where 0 <= it < 3

// How one device writes its logs, in three columns and perhaps a fourth.
data Layout {
  latitude_at: FewColumns,
  longitude_offset: Bool,
  has_extra: Bool,
  spelling: FewColumns,
  has_mark: Bool,
  has_crlf: Bool,
}

fn Layout.longitude_at(self) -> Int {
  (@latitude_at + if @longitude_offset { 2 } else { 1 }) % 3
}

// Returns a log of one point, at 1° north and 2° east. Its other cells could pass for coordinates.
fn Layout.log(self) -> Text {
  width = if @has_extra { 4 } else { 3 }
  var header = List.filled(width, Text("speed")), row = List.filled(width, Text("30"))
  header[@latitude_at] = ["lat", "LATITUDE", " Lat "][@spelling]
  header[@longitude_at()] = ["lon", "Longitude", "\tLNG "][@spelling]
  row[@latitude_at] = "1"
  row[@longitude_at()] = "2"
  (mark, end) = (if @has_mark { "\u{feff}" } else { "" }, if @has_crlf { "\r\n" } else { "\n" })
  "{mark}{header.join(",")}{end}{row.join(",")}{end}"
}

test "joining logs never moves a point, and they're only refused at a header that doesn't fit" (
  layouts: [Layout; 3],
) {
  joined = layouts[..each(2, 3)]
  first = joined[0]
  misfit = joined.find_where(layout => {
    (layout.latitude_at, layout.longitude_at()) != (first.latitude_at, first.longitude_at())
      or (layout.has_extra and not first.has_extra)
  })

  log = parse(joined.map(layout => layout.log()).join("")) catch e {
    line = 2 * (misfit else panic("these logs fit together")) + 1
    match e {
      csv.ParseError(problem) => expect problem == csv.ParseError { line, kind: :wrong_cell_count }
      HeaderError(problem) => expect problem == :moved(line)
    }

    return
  }

  for point in log.points {
    expect point.position is none or point.position == position.parse("1", "2")
  }

  expect misfit is none
  expect log.points.count(point => point.position is not none)
    == joined.count(layout => layout.has_extra == first.has_extra)
}

test "a damaged log is read or refused, without a panic" (index: u8, new_byte: u8?) {
  var input = copy "time,lat,lon\r\nt1,-51.5,1e1\n\"t\"\"2\",,\n".bytes
  at = Int(index) % input.size
  if new_byte is some(byte) { input[at] = byte } else { input.truncate(at) }
  log = parse(input.utf8_lossy()) catch _ { return }
  expect log.points.all(point => point.cells.size == log.columns.size)
}
