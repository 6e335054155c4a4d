// These tests run the real main on a simulated machine, against a fake server.
import system { FakeEnv }
import server/scenarios {
  Behavior, CommandResult, Peers, read_file, run_command, set_peer, set_peer_behavior, write_file,
}
import ./position { Position }
import ./whole_runs/helpers {
  Nearby, Nominatim, any_age, cached, command, expect_within_rate, expected_place, labeled_monday,
  labels_of, mall_row, report, run_ride, tally, the_mall, with_rides, write_cache, write_ride,
}

with scenarios, Peers = Nominatim {}

// This spells out the report, which the other tests get from `report`.
test "logs are labeled, and a later one reuses the answers for an earlier one" {
  with_rides(() => {
    expect run_command(command("rides/monday.csv rides/tuesday.csv")) == CommandResult {
      stdout: """
        rides/monday.csv: 3 labeled, 1 unresolved
        rides/tuesday.csv: 1 labeled, 1 unresolved
        Total: 4 labeled, 2 unresolved
        Requests: 3 sent, 2 saved

        """,
    }

    expect read_file("labeled/monday.csv") == labeled_monday
    expect read_file("labeled/tuesday.csv") == """
      time,lat,lon,place,unresolved
      09:00:00,-85,0,,no_place
      07:00:00,51.5073,-0.1277,51.507526 -0.127386,

      """
  })
}

test "when the server fails, every point is still written, and the exit code says so" {
  with_rides(() => {
    set_peer("nominatim", each(:down, :stall, :drop, :status(503)))
    run = run_command(command("rides/tuesday.csv"))
    expect run.exit_code == 1
      and run.stdout == report([tally("rides/tuesday.csv", unresolved: 2)], sent: 6)
    expect run.stderr.contains("geotag: no answer for 51.507526,-0.127386: ")
    expect not run.stderr.contains("as the server asked")
    expect read_file("labeled/tuesday.csv") == """
      time,lat,lon,place,unresolved
      09:00:00,-85,0,,no_answer
      07:00:00,51.5073,-0.1277,,no_answer

      """
  })
}

test "a long wait is explained" {
  with_rides(() => {
    busy = Behavior { response: :status(429), headers: [("retry-after", "20")] }
    set_peer_behavior("nominatim", busy)
    run = run_command(command("rides/tuesday.csv"))
    expect run.stderr.starts_with("geotag: waiting 20s, as the server asked\n")
  })
}

test "a log that can't be read is reported, and the rest are labeled" {
  with_rides(() => {
    write_file("long.csv", "time,lat,lon\n1,2,3\n4,5,6,7\n")
    write_file("ride.gpx", "<gpx>\n")
    write_file("latin1.csv", concat(["lat,lon,note\n1,2,caf", [u8(0xe9)]]))
    run = run_command(command("gone.csv long.csv ride.gpx latin1.csv rides/monday.csv"))
    expect run.stderr == """
      geotag: skipped gone.csv: no such file or folder
      geotag: skipped long.csv: line 3: a row has a different number of cells than the header
      geotag: skipped ride.gpx: the header has no lat column
      geotag: skipped latin1.csv: it isn't UTF-8 text

      """
    expect run.exit_code == 1 and Peers.arrivals.size == 2
    expect read_file("labeled/monday.csv") == labeled_monday
    expect read_file("labeled/long.csv") is none
  })
}

test "a log needn't have times" {
  with_rides(() => {
    write_file("ride.csv", "lat,lon\n0,0\n,\n")
    expect run_command(command("ride.csv")).exit_code == 0
    expect labels_of() == [expected_place(0, 0), "bad_position"]
  })
}

test "a row that's cut short costs only that point" {
  with_rides(() => {
    (ride, labeled, points) = each(
      (
        "time,lat,lon\n1,,\n2,51.5",
        "time,lat,lon,place,unresolved\n1,,,,bad_position\n2,51.5,,,bad_position\n",
        2,
      ),
      (
        "time,lat,lon,ele\n1,51.5,-0.1\n2\n3,,,12\n",
        "time,lat,lon,ele,place,unresolved\n1,51.5,-0.1,,,bad_position\n2,,,,,bad_position\n"
          + "3,,,12,,bad_position\n",
        3,
      ),
    )
    write_file("cut.csv", ride)
    expect run_command(command("cut.csv"))
      == CommandResult { stdout: report([tally("cut.csv", unresolved: points)]) }

    expect read_file("labeled/cut.csv") == labeled
  })
}

test "a row with too many cells, or a quote that never closes, skips the log" {
  with_rides(() => {
    write_file("long.csv", each("lat,lon\n51.5\n51,5,0,1\n", "lat,lon\n51.5\n\"51.5"))
    run = run_command(command("long.csv"))
    expect run.exit_code == 1 and run.stderr.starts_with("geotag: skipped long.csv: line 3: ")
    expect run.stdout == report([])
    expect read_file("labeled/long.csv") is none
  })
}

test "joined logs whose coordinates change columns are skipped, and the rest are labeled" {
  with_rides(() => {
    write_file("joined.csv", "lat,lon\n51.5,-0.1\nlon,lat\n-0.1,51.5\n")
    write_file("marked.csv", "lat,lon\n51.5,-0.1\n\u{feff}Longitude,Latitude\n-0.1,51.5\n")
    write_file("shorter.csv", "time,ele,lat,lon\n1,12,51.5,-0.1\ntime,lat,lng\n2,51.5,-0.1\n")
    write_file("monday.csv", "time,lat,lon\n1,51.5,-0.1\n")
    write_cache([mall_row()])
    run = run_command(cached("{any_age} joined.csv marked.csv shorter.csv monday.csv"))
    reason = "line 3: another header puts the coordinates in different columns"
    expect run == CommandResult {
      exit_code: 1,
      stdout: report([tally("monday.csv", labeled: 1)], saved: 1, reused: 1),
      stderr: """
        geotag: skipped joined.csv: {reason}
        geotag: skipped marked.csv: {reason}
        geotag: skipped shorter.csv: {reason}

        """,
    }

    expect io.list_names("labeled") == ["monday.csv"]
  })
}

test "a later header with the same columns is only a bad position, and one heading isn't a header" {
  with_rides(() => {
    write_file("monday.csv", "note,lat,lon\nlon,51.5,-0.1\nremark,Latitude,LNG\n,51.5,-0.1\n")
    write_cache([mall_row()])
    expect run_command(cached("{any_age} monday.csv")) == CommandResult {
      stdout: report([tally("monday.csv", labeled: 2, unresolved: 1)], saved: 2, reused: 2),
    }

    expect labels_of("monday.csv") == [the_mall, "bad_position", the_mall]
  })
}

test "a wrong command line is refused" {
  with_rides(() => {
    (arguments, named) = each(
      ("", "LOG"),
      ("a.csv --tolerance 0", "--tolerance"),
      ("a.csv --tolerance 20004001", "--tolerance"),
      ("a.csv --rate 0", "--rate"),
      ("a.csv --per 0s", "--per"),
      ("a.csv --cache-cells 0", "--cache-cells"),
      ("a.csv --cache-age 0s", "--cache-age"),
      ("a.csv --offline", "--offline needs --cache"),
      ("a.csv --bridge 0", "--bridge"),
      ("a.csv --bridge -1", "--bridge"),
      ("a.csv --bridge 1.5", "--bridge"),
      ("a.csv --bridge two", "--bridge"),
      ("a.csv --bridge=", "--bridge"),
      ("a.csv --bridge", "--bridge"),
      ("a.csv --server geocoder", "--server"),
      ("..", ".."),
    )
    run = run_command(command(arguments))
    expect run.exit_code == 2 and run.stderr.contains(named) and Peers.arrivals.is_empty()
  })
}

test "runs that follow each other stay within the rate" {
  with_rides(() => {
    for _ in 0..3 {
      expect run_command(command("rides/monday.csv")).exit_code == 0
    }

    expect Peers.arrivals.size == 6
    expect_within_rate()
  })
}

// ## Each option has its effect

test "requests are as far apart as --rate and --per say, and no further" {
  with_rides(() => {
    (options, gap) = each(
      ("--rate 30 --per 1m", 2s),
      ("--rate 1 --per 1h", 1h),
      ("--rate 2 --per 500ms", 250ms),
      ("--rate 5", 200ms),
    )
    started = Clock.now()
    expect run_ride([0, 1000, 2000, 3000], options).exit_code == 0
    expect Peers.arrivals.size == 4
    var last = started
    for arrival in Peers.arrivals {
      expect gap <= arrival - last < gap + 100ms
      last = arrival
    }
  })
}

test "--cache-cells is how many cells are remembered" {
  with_rides(() => {
    (options, sent, saved) = each(("--cache-cells 2", 4, 0), ("--cache-cells 3", 3, 1))
    expect run_ride([0, 1000, 2000, 0], options).stdout
      == report([tally("ride.csv", labeled: 4)], sent, saved)
  })
}

test "--cache-age is how long an answer is remembered" {
  with_rides(() => {
    // At one request an hour, the ride comes back to its first cell after two hours.
    (age, sent, saved) = each(("119m", 4, 0), ("121m", 3, 1))
    run = run_ride([0, 1000, 2000, 0], "--rate 1 --per 1h --cache-age {age}")
    expect run.stdout == report([tally("ride.csv", labeled: 4)], sent, saved)
  })
}

test "the cache keeps a million cells for 30 days, unless it's told otherwise" {
  words = "--server http://geocoder --rate 2 --tolerance 100 --out labeled ride.csv".words()
  with Env = FakeEnv { arguments: words.map(word => Text(word)) } {
    options = cli.read<Options>("geotag")
    expect options.cache_cells == 1_000_000 and options.cache_age == 30 * 24h
  }
}

test "--tolerance sets the size of a cell" {
  with_rides(() => {
    // These points are 66 m apart. A cell is 63 m high for 90 m, and 70 m high for 100 m.
    (options, sent, saved) = each(("--tolerance 90", 2, 0), ("--tolerance 100", 1, 1))
    expect run_ride([0, 600], options).stdout
      == report([tally("ride.csv", labeled: 2)], sent, saved)
  })
}

// ## A model

// A ride's latitudes and longitudes.
type Ride = [(Nearby, Nearby); 12]

fn points_of(ride: Ride) -> List<Position?> {
  ride.map(((latitude, longitude)) => some(Position { latitude, longitude }))
}

test "each point gets its own cell's place, for one request a cell" (ride: Ride) {
  with_rides(() => {
    write_ride("ride.csv", points_of(ride))
    run = run_command(command("ride.csv"))
    places = ride.map(((latitude, longitude)) => expected_place(latitude, longitude))
    cells = Set.of(places).size
    expect labels_of() == places
    expect run.exit_code == 0 and Peers.arrivals.size == cells
    expect run.stdout
      == report([tally("ride.csv", labeled: ride.size)], sent: cells, saved: ride.size - cells)
    expect_within_rate()
  })
}

test "with a tiny cache and a flaky server, no point is lost or gets another's place" (ride: Ride) {
  with_rides(() => {
    write_ride("ride.csv", points_of(ride))
    set_peer("nominatim", :flaky(50))
    run = run_command(command("--cache-cells 2 --cache-age 3s ride.csv"))
    labels = labels_of()
    for i, label in labels {
      expect label == "no_answer" or label == expected_place(ride[i].0, ride[i].1)
    }

    expect run.exit_code == if labels.has("no_answer") { 1 } else { 0 }
  })
}
