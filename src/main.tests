// These tests are of the command line. The other tests of whole runs are in whole_runs/, by
// subject.
import system { FakeEnv }
import server/scenarios { Peers, run_command }
import ./whole_runs/helpers { Nominatim, command, report, run_ride, tally, with_rides }

with scenarios, Peers = Nominatim {}

test "a wrong command line is refused" {
  with_rides(() => {
    (arguments, named) = each(
      ("", "LOG"),
      ("a.csv --tolerance 0", "--tolerance"),
      ("a.csv --tolerance 20004001", "--tolerance"),
      ("a.csv --rate 0", "--rate"),
      ("a.csv --per 0s", "--per"),
      ("a.csv --cache-cells 0", "--cache-cells"),
      ("a.csv --cache-age 0s", "--cache-age"),
      ("a.csv --offline", "--offline needs --cache"),
      ("a.csv --bridge 0", "--bridge"),
      ("a.csv --bridge -1", "--bridge"),
      ("a.csv --bridge 1.5", "--bridge"),
      ("a.csv --bridge two", "--bridge"),
      ("a.csv --bridge=", "--bridge"),
      ("a.csv --bridge", "--bridge"),
      ("a.csv --server geocoder", "--server"),
      ("..", ".."),
    )
    run = run_command(command(arguments))
    expect run.exit_code == 2 and run.stderr.contains(named) and Peers.arrivals.is_empty()
  })
}

// ## Each option has its effect

test "requests are as far apart as --rate and --per say, and no further" {
  with_rides(() => {
    (options, gap) = each(
      ("--rate 30 --per 1m", 2s),
      ("--rate 1 --per 1h", 1h),
      ("--rate 2 --per 500ms", 250ms),
      ("--rate 5", 200ms),
    )
    started = Clock.now()
    expect run_ride([0, 1000, 2000, 3000], options).exit_code == 0
    expect Peers.arrivals.size == 4
    var last = started
    for arrival in Peers.arrivals {
      expect gap <= arrival - last < gap + 100ms
      last = arrival
    }
  })
}

test "--cache-cells is how many cells are remembered" {
  with_rides(() => {
    (options, sent, saved) = each(("--cache-cells 2", 4, 0), ("--cache-cells 3", 3, 1))
    expect run_ride([0, 1000, 2000, 0], options).stdout
      == report([tally("ride.csv", labeled: 4)], sent, saved)
  })
}

test "--cache-age is how long an answer is remembered" {
  with_rides(() => {
    // At one request an hour, the ride comes back to its first cell after two hours.
    (age, sent, saved) = each(("119m", 4, 0), ("121m", 3, 1))
    run = run_ride([0, 1000, 2000, 0], "--rate 1 --per 1h --cache-age {age}")
    expect run.stdout == report([tally("ride.csv", labeled: 4)], sent, saved)
  })
}

test "the cache keeps a million cells for 30 days, unless it's told otherwise" {
  words = "--server http://geocoder --rate 2 --tolerance 100 --out labeled ride.csv".words()
  with Env = FakeEnv { arguments: words.map(word => Text(word)) } {
    options = cli.read<Options>("geotag")
    expect options.cache_cells == 1_000_000 and options.cache_age == 30 * 24h
  }
}

test "--tolerance sets the size of a cell" {
  with_rides(() => {
    // These points are 66 m apart. A cell is 63 m high for 90 m, and 70 m high for 100 m.
    (options, sent, saved) = each(("--tolerance 90", 2, 0), ("--tolerance 100", 1, 1))
    expect run_ride([0, 600], options).stdout
      == report([tally("ride.csv", labeled: 2)], sent, saved)
  })
}
