// Reads and writes the rows of a cache file, which is CSV with a row for each of a server's
// answers.
import csv
import system
import time
import ./label { Label, PlaceName }
import ./position { Position, degrees_text }

pub const header = "server,lat,lon,time,place\n"

// `server` gave `answer` about `spot` at the moment `answered`.
pub data Row { server: Text, spot: Position, answered: Moment, answer: Label }
  where answer.is_answer()

// `size` is how many bytes the header and the whole rows take. Anything after that was cut short.
pub data Contents { rows: List<Row> = [], size: Size = 0 }

pub type Damage = other_header | bad_row(line: Int)

// Returns true if the row is `server`'s, isn't dated in the future, and is younger than `max_age`.
pub fn Row.is_usable(self, server: Str, max_age: Duration, now: Moment) -> Bool {
  @server == server and @answered <= now and now - @answered < max_age
}

// Returns the row as CSV, with its line end. Its time is rounded down to the second.
pub fn Row.line(self) -> Text {
  place: Str = if @answer is :place(name) { name } else { "" }
  cells: List<Text> = [
    @server,
    degrees_text(@spot.latitude),
    degrees_text(@spot.longitude),
    time.Timestamp.of(@answered.round_down(1s)).text(),
    place,
  ]

  // Quoting every cell tells `is_cut_row` that these lines of the place aren't rows.
  if has_inner_row(place) {
    return cells.map(cell => "\"{cell.replace("\"", "\"\"")}\"").join(",") + "\n"
  }

  var writer = csv.Writer.for_programs(',', line_ending: :lf)
  writer.write_row(cells)
  writer.take_text()
}

// Reads a whole file, apart from a last row or a header that has no line end.
pub fn parse(file: [u8]) -> Contents {
  var reader = csv.line_reader(','), contents = Contents {}, has_header = false, at: Size = 0
  reader.max_row_bytes = system.no_limit
  while file[at..].find('\n') is some(length) {
    line = file[at..at + length + 1]
    at += line.size
    match reader.add_line(line) {
      :need_input => {}
      :row if has_header =>
        contents.rows.push(read_row(reader.row) else fail Damage.bad_row(reader.line))
      :invalid(_) if has_header => fail Damage.bad_row(reader.line)
      :row if reader.row == columns() => has_header = true
      :row | :invalid(_) => fail Damage.other_header
    }

    if not reader.is_mid_row() { contents.size = at }
  }

  if not has_header and not is_cut_header(file) { fail Damage.other_header }
  if reader.is_mid_row() and not is_cut_row(reader.unfinished_lines()) {
    fail Damage.bad_row(reader.line)
  }

  contents
}

fn columns() -> List<Text> { header.trim().split(',').map(name => Text(name)) }

fn read_row(cells: [Text]) -> Row? {
  [server, latitude, longitude, answered, place] = cells else return none
  Row {
    server,
    spot: try position.parse(latitude, longitude),
    answered: try time.parse(answered),
    answer: if place.is_empty() { :unresolved(:no_place) } else { :place(try PlaceName.of(place)) },
  }
}

fn is_cut_header(file: [u8]) -> Bool {
  // A power cut can leave zeros in place of the header.
  if file.size <= header.size and file.all(byte => byte == 0) { return true }
  "{header.trim()}\r".bytes.starts_with(file) or "\u{feff}{header.trim()}\r".bytes.starts_with(file)
}

// Returns true if `lines`, which end inside quotes, are a row that was cut in its place. Otherwise
// a stray quote has taken in the rest of the file, which mustn't be removed as if it were one row.
fn is_cut_row(lines: [u8]) -> Bool {
  text = lines.utf8() else return false
  row = read_only_row("{text}the rest\"") else return false
  text.starts_with("\"") or not (row.answer is :place(name) and has_inner_row(name))
}

// Returns true if a line after the first could be taken for a row.
fn has_inner_row(place: Str) -> Bool {
  (_, some(rest)) = place.cut('\n') else return false
  rest.lines().any(line => read_only_row(line) is not none)
}

fn read_only_row(text: Str) -> Row? {
  [cells] = (csv.rows(text, ',') catch _ { return none }) else return none
  read_row(cells)
}
