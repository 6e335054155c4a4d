// These tests run the real main on a simulated machine, against a fake server.
import system { FakeEnv }
import server/scenarios {
  Behavior, CommandResult, Peers, read_file, run_command, set_peer, set_peer_behavior,
}
import ./position { Position }
import ./whole_runs/helpers {
  Nearby, Nominatim, command, expect_within_rate, expected_place, labeled_monday, labels_of, report,
  run_ride, tally, with_rides, write_ride,
}

with scenarios, Peers = Nominatim {}

// This spells out the report, which the other tests get from `report`.
test "logs are labeled, and a later one reuses the answers for an earlier one" {
  with_rides(() => {
    expect run_command(command("rides/monday.csv rides/tuesday.csv")) == CommandResult {
      stdout: """
        rides/monday.csv: 3 labeled, 1 unresolved
        rides/tuesday.csv: 1 labeled, 1 unresolved
        Total: 4 labeled, 2 unresolved
        Requests: 3 sent, 2 saved

        """,
    }

    expect read_file("labeled/monday.csv") == labeled_monday
    expect read_file("labeled/tuesday.csv") == """
      time,lat,lon,place,unresolved
      09:00:00,-85,0,,no_place
      07:00:00,51.5073,-0.1277,51.507526 -0.127386,

      """
  })
}

test "when the server fails, every point is still written, and the exit code says so" {
  with_rides(() => {
    set_peer("nominatim", each(:down, :stall, :drop, :status(503)))
    run = run_command(command("rides/tuesday.csv"))
    expect run.exit_code == 1
      and run.stdout == report([tally("rides/tuesday.csv", unresolved: 2)], sent: 6)
    expect run.stderr.contains("geotag: no answer for 51.507526,-0.127386: ")
    expect not run.stderr.contains("as the server asked")
    expect read_file("labeled/tuesday.csv") == """
      time,lat,lon,place,unresolved
      09:00:00,-85,0,,no_answer
      07:00:00,51.5073,-0.1277,,no_answer

      """
  })
}

test "a long wait is explained" {
  with_rides(() => {
    busy = Behavior { response: :status(429), headers: [("retry-after", "20")] }
    set_peer_behavior("nominatim", busy)
    run = run_command(command("rides/tuesday.csv"))
    expect run.stderr.starts_with("geotag: waiting 20s, as the server asked\n")
  })
}

test "a wrong command line is refused" {
  with_rides(() => {
    (arguments, named) = each(
      ("", "LOG"),
      ("a.csv --tolerance 0", "--tolerance"),
      ("a.csv --tolerance 20004001", "--tolerance"),
      ("a.csv --rate 0", "--rate"),
      ("a.csv --per 0s", "--per"),
      ("a.csv --cache-cells 0", "--cache-cells"),
      ("a.csv --cache-age 0s", "--cache-age"),
      ("a.csv --offline", "--offline needs --cache"),
      ("a.csv --bridge 0", "--bridge"),
      ("a.csv --bridge -1", "--bridge"),
      ("a.csv --bridge 1.5", "--bridge"),
      ("a.csv --bridge two", "--bridge"),
      ("a.csv --bridge=", "--bridge"),
      ("a.csv --bridge", "--bridge"),
      ("a.csv --server geocoder", "--server"),
      ("..", ".."),
    )
    run = run_command(command(arguments))
    expect run.exit_code == 2 and run.stderr.contains(named) and Peers.arrivals.is_empty()
  })
}

test "runs that follow each other stay within the rate" {
  with_rides(() => {
    for _ in 0..3 {
      expect run_command(command("rides/monday.csv")).exit_code == 0
    }

    expect Peers.arrivals.size == 6
    expect_within_rate()
  })
}

// ## Each option has its effect

test "requests are as far apart as --rate and --per say, and no further" {
  with_rides(() => {
    (options, gap) = each(
      ("--rate 30 --per 1m", 2s),
      ("--rate 1 --per 1h", 1h),
      ("--rate 2 --per 500ms", 250ms),
      ("--rate 5", 200ms),
    )
    started = Clock.now()
    expect run_ride([0, 1000, 2000, 3000], options).exit_code == 0
    expect Peers.arrivals.size == 4
    var last = started
    for arrival in Peers.arrivals {
      expect gap <= arrival - last < gap + 100ms
      last = arrival
    }
  })
}

test "--cache-cells is how many cells are remembered" {
  with_rides(() => {
    (options, sent, saved) = each(("--cache-cells 2", 4, 0), ("--cache-cells 3", 3, 1))
    expect run_ride([0, 1000, 2000, 0], options).stdout
      == report([tally("ride.csv", labeled: 4)], sent, saved)
  })
}

test "--cache-age is how long an answer is remembered" {
  with_rides(() => {
    // At one request an hour, the ride comes back to its first cell after two hours.
    (age, sent, saved) = each(("119m", 4, 0), ("121m", 3, 1))
    run = run_ride([0, 1000, 2000, 0], "--rate 1 --per 1h --cache-age {age}")
    expect run.stdout == report([tally("ride.csv", labeled: 4)], sent, saved)
  })
}

test "the cache keeps a million cells for 30 days, unless it's told otherwise" {
  words = "--server http://geocoder --rate 2 --tolerance 100 --out labeled ride.csv".words()
  with Env = FakeEnv { arguments: words.map(word => Text(word)) } {
    options = cli.read<Options>("geotag")
    expect options.cache_cells == 1_000_000 and options.cache_age == 30 * 24h
  }
}

test "--tolerance sets the size of a cell" {
  with_rides(() => {
    // These points are 66 m apart. A cell is 63 m high for 90 m, and 70 m high for 100 m.
    (options, sent, saved) = each(("--tolerance 90", 2, 0), ("--tolerance 100", 1, 1))
    expect run_ride([0, 600], options).stdout
      == report([tally("ride.csv", labeled: 2)], sent, saved)
  })
}

// ## A model

// A ride's latitudes and longitudes.
type Ride = [(Nearby, Nearby); 12]

fn points_of(ride: Ride) -> List<Position?> {
  ride.map(((latitude, longitude)) => some(Position { latitude, longitude }))
}

test "each point gets its own cell's place, for one request a cell" (ride: Ride) {
  with_rides(() => {
    write_ride("ride.csv", points_of(ride))
    run = run_command(command("ride.csv"))
    places = ride.map(((latitude, longitude)) => expected_place(latitude, longitude))
    cells = Set.of(places).size
    expect labels_of() == places
    expect run.exit_code == 0 and Peers.arrivals.size == cells
    expect run.stdout
      == report([tally("ride.csv", labeled: ride.size)], sent: cells, saved: ride.size - cells)
    expect_within_rate()
  })
}

test "with a tiny cache and a flaky server, no point is lost or gets another's place" (ride: Ride) {
  with_rides(() => {
    write_ride("ride.csv", points_of(ride))
    set_peer("nominatim", :flaky(50))
    run = run_command(command("--cache-cells 2 --cache-age 3s ride.csv"))
    labels = labels_of()
    for i, label in labels {
      expect label == "no_answer" or label == expected_place(ride[i].0, ride[i].1)
    }

    expect run.exit_code == if labels.has("no_answer") { 1 } else { 0 }
  })
}
