// Reads a ride log, which is CSV with a header and a row for each point, and writes it with labels.
import csv
import ./label { Label }
import ./position { Position }

const latitude_names: List<Text> = ["lat", "latitude"]
const longitude_names: List<Text> = ["lon", "lng", "longitude"]

// The marker has a column of its own, so that no place's name can be mistaken for it.
pub const label_columns: List<Text> = ["place", "unresolved"]

// `cells` is the point's whole row, including its time. `position` is none if it can't be read.
pub data Point { cells: List<Text>, position: Position? }

pub data RideLog { columns: List<Text>, points: List<Point> }

pub type HeaderError = missing(Text) | ambiguous(Text) | reserved(Text) | moved(line: Size)

pub HeaderError is Shown {
  fn text(self) -> LogLine {
    match self {
      :missing(name) => "the header has no {name} column"
      :ambiguous(name) => "the header has more than one {name} column"
      :reserved(name) => "the header already has a column named {name}"
      :moved(line) => "line {line}: another header puts the coordinates in different columns"
    }
  }
}

pub fn parse(text: Str) -> RideLog {
  // A named reader would refuse a log that repeats a heading.
  var reader = csv.reader(text, ',')
  columns: List<Text> = if reader.next() { reader.row } else { [] }
  latitude = find_column(columns, latitude_names)
  longitude = find_column(columns, longitude_names)
  for name in label_columns {
    if columns.any(cell => is_heading(cell, [name])) { fail HeaderError.reserved(name) }
  }

  var points = List<Point>()
  while reader.next() {
    if reader.row.size > columns.size {
      fail csv.ParseError { line: reader.line, kind: :wrong_cell_count }
    }

    if moves_coordinates(reader.row, latitude, longitude) { fail HeaderError.moved(reader.line) }
    points.push(read_point(reader.row, columns.size, latitude, longitude))
  }

  RideLog { columns, points }
}

fn find_column(header: [Text], names: [Text]) -> Int {
  if header.count(cell => is_heading(cell, names)) > 1 { fail HeaderError.ambiguous(names[0]) }
  header.find_where(cell => is_heading(cell, names)) else fail HeaderError.missing(names[0])
}

// Returns true if the cell is one of `names`, in any case and with any spaces around it.
fn is_heading(cell: Str, names: [Text]) -> Bool {
  heading = cell.trim()
  names.any(name => heading.equals_no_case_ascii(name))
}

// Returns true if a later row is a header, as where two logs were joined, and has a coordinate's
// heading in another column than the first header does.
fn moves_coordinates(row: [Text], latitude: Size, longitude: Size) -> Bool {
  is_header = row.any(cell => is_later_heading(cell, latitude_names))
    and row.any(cell => is_later_heading(cell, longitude_names))
  if not is_header { return false }

  for column, cell in row {
    if column != latitude and is_later_heading(cell, latitude_names) { return true }
    if column != longitude and is_later_heading(cell, longitude_names) { return true }
  }

  false
}

// A later header may start with its own log's byte-order mark, since the reader only drops the one
// at the start of the file. The first header gets no such allowance, so a second mark spoils it.
fn is_later_heading(cell: Str, names: [Text]) -> Bool {
  is_heading(cell.trim_prefix("\u{feff}"), names)
}

// `latitude` and `longitude` say which of the header's `width` columns hold the coordinates.
fn read_point(row: [Text], width: Size, latitude: Size, longitude: Size) -> Point {
  require row.size <= width and latitude < width and longitude < width

  // The row keeps its cells, and is filled out with empty ones.
  claim result.cells.size == width and result.cells[..row.size] == row
  claim every i in row.size..width { result.cells[i].is_empty() }

  // A row with cells missing has no position even if it has both coordinates, as one may be cut.
  claim if row.size < width { result.position is none }

  if row.size < width {
    return Point { cells: row + List.filled(width - row.size, Text("")), position: none }
  }

  Point { cells: row, position: position.parse(row[latitude], row[longitude]) }
}

// Returns the log as CSV, with each point's label at the end of its row.
pub fn RideLog.labeled_text(self, labels: [Label]) -> Text {
  require labels.size == @points.size

  // After the header, the writer is given every labeled row, once and in order.
  claim csv.Writer.write_row.calls.size == @points.size + 1
  claim before csv.Writer.write_row(_, row) {
    written = csv.Writer.write_row.calls.size
    written == 0 or row == @points[written - 1].cells + label_cells(labels[written - 1])
  }

  var writer = csv.Writer.for_programs(',', line_ending: :lf)
  writer.write_row(@columns + label_columns)
  for row in labeled_rows(@points, labels) { writer.write_row(row) }
  writer.take_text()
}

fn labeled_rows(points: [Point], labels: [Label]) -> List<List<Text>> {
  require labels.size == points.size

  // Every point is there, unchanged and in its place, followed by its own label.
  claim result.size == points.size
  claim every i in 0..points.size { result[i] == points[i].cells + label_cells(labels[i]) }

  List.filled_by(points.size, i => points[i].cells + label_cells(labels[i]))
}

fn label_cells(label: Label) -> List<Text> {
  // A point has either a place or an unresolved marker, and never both.
  claim result.size == 2 and result[0].is_empty() != result[1].is_empty()
  claim if label is :place(name) { result[0] == name } else { result[0].is_empty() }
  claim if label is :unresolved(reason) { result[1] == reason.name }

  match label {
    :place(name) => [name, ""]
    :unresolved(reason) => ["", reason.name]
  }
}
