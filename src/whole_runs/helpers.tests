// What the tests of whole runs share. They run the real main on a simulated machine, against a fake
// server.
import csv
import file_details
import sim
import time
import server/scenarios {
  CommandResult, FakeResponse, PeerRequest, Peers, peer_address, read_file, run_command, write_file,
}
import ../label { Reason }
import ../main
import ../position { Position, degrees_text }

with scenarios, Peers = Nominatim {}

// ## The server

// It names each place after the spot that it was asked about, and knows of nothing beyond 80°
// south or at a spot in `unknown`. It fails with a status for each spot in `failures`, and ends
// each name with `edition`. Before any of that, it gives a spot as many 503s as `stumbles` says.
pub shared type Nominatim {
  pub arrivals: List<Moment> = [],
  pub asked: List<Text> = [],
  pub failures: Map<Text, Int> = Map(),
  pub unknown: Set<Text> = Set(),
  pub stumbles: Map<Text, Int> = Map(),
  pub edition: Text = "",
}

pub Nominatim is Peers {
  fn respond(edit self, request: PeerRequest) -> FakeResponse {
    expect request.route == ["GET", "reverse"]
    @arrivals.push(request.at)
    latitude = request.query.get("lat") else panic("a request has a latitude")
    longitude = request.query.get("lon") else panic("a request has a longitude")
    spot = "{latitude} {longitude}"
    @asked.push(spot)
    if @stumbles.get(spot) is some(times) and @asked.count(other => other == spot) <= times {
      return FakeResponse { status: 503 }
    }

    if @failures.get(spot) is some(status) { return FakeResponse { status } }
    if @unknown.has(spot) or (latitude.to_float() is some(degrees) and degrees < -80.0) {
      return FakeResponse { body: `{"error":"Unable to geocode"}` }
    }

    FakeResponse { body: "\{\"display_name\":\"{spot}{@edition}\"\}" }
  }
}

// The place that the server gives a point near 0,0, where a cell for 100 m is 633 microdegrees high
// and 635 wide.
pub fn expected_place(north: Int, east: Int) -> Text {
  latitude = north - north.floor_mod(633) + 316
  longitude = east - east.floor_mod(635) + 317
  "{degrees_text(latitude)} {degrees_text(longitude)}"
}

// The server allows two requests a second, so any three have to take at least that.
pub fn expect_within_rate() {
  arrivals = Peers.arrivals.sorted()
  for i in 2..arrivals.size { expect arrivals[i] - arrivals[i - 2] >= 1s }
}

// ## Running the program

pub fn with_rides(scene: fn()) {
  _ = peer_address("nominatim")
  files: [(Str, [u8])] = [("rides/monday.csv", monday), ("rides/tuesday.csv", tuesday)]
  scenarios.run(main.main, autostart: false, files: files, scene)
}

pub fn command(arguments: Str, out: Str = "labeled") -> Text {
  "--server {peer_address("nominatim")} --rate 2 --tolerance 100 --out {out} {arguments}"
}

pub fn cached(arguments: Str) -> Text { command("--cache places.cache {arguments}") }

pub fn run_offline(arguments: Str) -> CommandResult {
  run_command(cached("{any_age} --offline {arguments}"))
}

pub const giving_up = "geotag: giving up on the server\n"

// Tries the rest of the test once for each of `run`'s file operations, with `interfere` called just
// before that one, and then once more undisturbed. Returns both results, the second of which is
// none that last time. `interfere` is given the paused process.
pub fn at_each_file_operation<A, B>(
  run: concurrent fn() -> A,
  interfere: concurrent fn(Int) -> B,
) -> (A, B?) {
  // The test starts again after this rehearsal, so it leaves nothing behind but its count.
  counted = sim.in_own_run(() => {
    before = sim.file_operations()
    _ = run()
    concat(["{sim.file_operations() - before}"])
  })

  operations = counted.parse_digits(10) else panic("it's a count")
  operation = each(1..=operations + 1)
  results = sim.pause_at_file_operation(operation, 1m, run, interfere)
  expect (results.1 is none) == (operation > operations)  // So no operation was left out.
  results
}

// ## Rides

// Returns the position that's `latitude` microdegrees north of 0,0.
pub fn north(latitude: Int) -> Position { Position { latitude, longitude: 0 } }

// Writes a log with a row for each point, whose times count from 1. None is a row with no position.
pub fn write_ride(name: Str, points: [Position?]) {
  var text = "time,lat,lon\n"
  for i, point in points {
    coordinates: Text = if point is some(at) {
      "{degrees_text(at.latitude)},{degrees_text(at.longitude)}"
    } else {
      ","
    }

    text.add("{i + 1},{coordinates}\n")
  }

  write_file(name, text)
}

// Writes ride.csv with a point `north` at each of these latitudes, and runs the program on it.
pub fn run_ride(latitudes: [Int], options: Str = "") -> CommandResult {
  write_ride("ride.csv", latitudes.map(latitude => some(north(latitude))))
  run_command(command("{options} ride.csv"))
}

pub const monday = """
  time,lat,lon
  08:00:00,51.507351,-0.127758
  08:00:01,51.507400,-0.127700
  08:00:02,,
  08:00:03,51.508000,-0.127700

  """

pub const labeled_monday = """
  time,lat,lon,place,unresolved
  08:00:00,51.507351,-0.127758,51.507526 -0.127386,
  08:00:01,51.507400,-0.127700,51.507526 -0.127386,
  08:00:02,,,,bad_position
  08:00:03,51.508000,-0.127700,51.508159 -0.127386,

  """

pub const tuesday = "time,lat,lon\n09:00:00,-85,0\n07:00:00,51.5073,-0.1277\n"

pub const the_mall = "The Mall, London"

pub const at_the_mall = "time,lat,lon\n1,51.5,-0.1\n2,51.5,-0.1\n"

pub const labeled_at_the_mall = """
  time,lat,lon,place,unresolved
  1,51.5,-0.1,"The Mall, London",
  2,51.5,-0.1,"The Mall, London",

  """

// Microdegrees that are within two cells of 0, so that a ride often comes back to a cell.
pub type Nearby = Int where -1200 <= it <= 1200

pub type FewCells = Int where 1 <= it <= 5

// ## The cache file

pub const cache_header = "server,lat,lon,time,place\n"

// The centers of two cells for 100 m.
pub const mall_spot = Position { latitude: 51_499_930, longitude: -100_197 }
pub const camden_spot = Position { latitude: 51_510_058, longitude: -100_197 }

// A row of this date is too old to be used, unless the run is given `any_age`.
pub const last_june = time.parse("2026-06-01T08:00:00Z") else panic("it's a time")
pub const any_age = "--cache-age 438000h"

// Returns a row with its line end. It's the fake server's, unless `server` names another. An empty
// place is `no_place`.
pub fn cache_row(
  spot: Position,
  place: Str,
  answered: Moment = last_june,
  server: Text? = none,
) -> Text {
  var writer = csv.Writer.for_programs(',', line_ending: :lf)
  cells: List<Text> = [
    server else peer_address("nominatim"),
    degrees_text(spot.latitude),
    degrees_text(spot.longitude),
    "{answered}",
    place,
  ]

  writer.write_row(cells)
  writer.take_text()
}

// An address that only differs from the fake server's at its start.
pub fn other_server() -> Text { "x{peer_address("nominatim")}" }

pub fn mall_row() -> Text { cache_row(mall_spot, the_mall) }

pub fn write_cache(rows: [Text]) { write_file("places.cache", cache_header + rows.join("")) }

// Returns the cells of each row after the header.
pub fn stored_rows() -> List<List<Text>> { copy read_rows("places.cache")[1..] }

// ## What a run leaves

// Returns each point's place, or else its marker, from the labeled copy of the log `name`. It
// checks that the copy has the log's own rows, in order, and each label in its proper column.
pub fn labels_of(name: Str = "ride.csv") -> List<Text> {
  rows = read_rows("labeled/{name}")
  expect rows.map(row => copy row[..row.size - 2]) == read_rows(name)
  rows[1..].map(row => {
    label = row.last_items(2).join("")
    expect row.last_items(2) == if is_marker(label) { ["", label] } else { [label, ""] }
    label
  })
}

fn is_marker(label: Str) -> Bool { Reason.from_name(label) is not none }

fn read_rows(path: Str) -> List<List<Text>> {
  csv.rows(read_file(path) else panic("there's no {path}"), ',')
}

pub fn mode_of(path: Path) -> Int? { file_details.metadata(path, follow: true)?.mode }

// ## What a run prints

// What the report says about one log.
pub data ReportLine { name: Text, is_kept: Bool = false, labeled: Int = 0, unresolved: Int = 0 }

pub fn kept(name: Str) -> ReportLine { ReportLine { name, is_kept: true } }

pub fn tally(name: Str, labeled: Int = 0, unresolved: Int = 0) -> ReportLine {
  ReportLine { name, labeled, unresolved }
}

// Returns the line that goes with the labels that were saved for the log `name`.
pub fn tally_of(name: Str) -> ReportLine {
  labels = labels_of(name)
  unresolved = labels.count(label => is_marker(label))
  tally(name, labels.size - unresolved, unresolved)
}

// Returns all of a run's standard output. Pass `reused` if it has --cache, and `bridged` if it has
// --bridge.
pub fn report(
  logs: [ReportLine],
  sent: Int = 0,
  saved: Int = 0,
  reused: Int? = none,
  added: Int = 0,
  bridged: Int? = none,
) -> Text {
  total = tally("Total", logs.sum(log => log.labeled), logs.sum(log => log.unresolved))
  var text = ""
  for line in logs + [total] {
    if line.is_kept {
      text.add("{line.name}: kept the earlier labeled log\n")
    } else {
      text.add("{line.name}: {line.labeled} labeled, {line.unresolved} unresolved\n")
    }
  }

  text.add("Requests: {sent} sent, {saved} saved\n")
  if reused is some(count) { text.add("Cache: {count} reused, {added} added\n") }
  if bridged is some(count) { text.add("Bridged: {count}\n") }
  text
}
