// Whole runs that open a cache file and add their answers to it.
import sim
import system
import tasks
import time
import server/scenarios { CommandResult, Peers, peer_address, read_file, run_command, write_file }
import ./helpers {
  Nominatim, at_each_file_operation, cache_header, cached, command, labeled_monday, mall_row,
  mode_of, monday, report, run_offline, stored_rows, tally, with_rides, write_cache,
}

with scenarios, Peers = Nominatim {}

test "each answer is stored with the server as it was typed, and no failure is" {
  with_rides(() => {
    Peers.failures["51.508159 -0.127386"] = 404
    server = "{peer_address("nominatim")}{each("", "/")}"
    path = each("places.cache", "labeled/places.cache")
    run = run_command(
      command("--server {server} --cache {path} rides/monday.csv rides/tuesday.csv")
    )
    expect run.stdout == report(
      [
        tally("rides/monday.csv", labeled: 2, unresolved: 2),
        tally("rides/tuesday.csv", labeled: 1, unresolved: 1),
      ],
      sent: 3,
      saved: 2,
      reused: 0,
      added: 2,
    )

    times = Peers.arrivals.map(arrival => time.Timestamp.of(arrival.round_down(1s)))
    expect read_file(path) == """
      server,lat,lon,time,place
      {server},51.507526,-0.127386,{times[0]},51.507526 -0.127386
      {server},-85.000190,0.003028,{times[2]},

      """
    expect mode_of(system.any_path(path)) == 0o600
  })
}

test "a cache that could be an original, or is damaged, or can't be used, refuses the run" {
  with_rides(() => {
    write_file("labeled/tuesday.csv", labeled_monday)
    write_file("empty.csv", "")
    write_file("damaged.cache", "{cache_header}\noops\n")
    write_file("closed.cache", cache_header)
    scenarios.main_host().edit_disk(disk => { disk.denied = ["closed.cache"] })
    (path, reason) = each(
      ("rides/../rides/monday.csv", "is the same file as rides/monday.csv"),
      ("empty.csv", "is the same file as empty.csv"),
      ("gone.csv", "is the same file as gone.csv"),
      ("./labeled/monday.csv", "is the same file as labeled/monday.csv"),
      ("labeled/gone.csv", "is the same file as labeled/gone.csv"),
      ("rides/tuesday.csv", "isn't a cache"),
      ("labeled/tuesday.csv", "isn't a cache"),
      ("damaged.cache", "line 3"),
      ("rides", "folder"),
      ("/dev/null", "device"),
      ("closed.cache", "denied"),
      ("nowhere/places.cache", "no such file"),
    )
    before = scenarios.main_host().edit_disk(disk => copy disk.files)
    run = run_command(command("--cache {path} rides/monday.csv empty.csv gone.csv"))
    expect run.exit_code == 2 and run.stdout == "" and Peers.arrivals.is_empty()
    expect run.stderr.contains(path) and run.stderr.contains(reason)
    expect scenarios.main_host().edit_disk(disk => copy disk.files) == before
    expect mode_of("rides/tuesday.csv") == 0o644 and mode_of("empty.csv") == 0o644
  })
}

test "even another server's row refuses the run if it can't be read" {
  with_rides(() => {
    write_cache([mall_row(), "http://other,51.510058,-0.100197,yesterday,Camden\n"])
    expect run_offline("rides/monday.csv") == CommandResult {
      exit_code: 2,
      stderr: "geotag: places.cache: line 3 can't be read, so mend it or remove it\n",
    }
  })
}

test "a cache that's in use refuses another run, but not once its run has been killed" {
  with_rides(() => {
    first = scenarios.start_command(cached("rides/monday.csv"))
    _ = tasks.sleep(750ms)
    expect run_command(cached("rides/tuesday.csv")) == CommandResult {
      exit_code: 2,
      stderr: "geotag: places.cache is being used by another run\n",
    }

    first.signal(:kill)
    _ = first.wait_for_exit(1s)
    expect Peers.arrivals.size == 1 and stored_rows().size == 1
    expect run_command(cached("rides/tuesday.csv")).exit_code == 0
  })
}

test "the run stops at an answer that can't be stored" {
  with_rides(() => {
    run = scenarios.start_command(cached("rides/monday.csv rides/tuesday.csv"))
    _ = tasks.sleep(750ms)
    scenarios.set_disk_fault(each(:full, :error))
    expect run.wait_for_exit(1m) == 3 and run.stderr().contains("places.cache")
    expect Peers.arrivals.size == 2 and stored_rows().size == 1
  })
}

// ## When things go wrong

// Checks that another run can use the cache, and only asks about what has no row there.
fn expect_monday_is_finished() {
  expect run_command(cached("rides/monday.csv")).exit_code == 0
  expect read_file("labeled/monday.csv") == labeled_monday
  expect read_file("rides/monday.csv") == monday and mode_of("places.cache") == 0o600
}

test "a run that's killed at any point loses one answer at most, and never shows one" {
  with_rides(() => {
    is_new = each(false, true)
    if not is_new { write_cache(["http://cut,1,"]) }
    _ = at_each_file_operation(
      () => scenarios.start_command(cached("rides/monday.csv")).wait_for_exit(1m),
      caller => sim.kill(caller),
    )

    if read_file("places.cache") is some(text) and (is_new or text.contains("51.5")) {
      expect mode_of("places.cache") == 0o600
    }

    expect_monday_is_finished()
    expect Peers.arrivals.size <= 3 and stored_rows().size == 2
  })
}

test "a power cut loses no answer once the next request has gone out" {
  with_rides(() => {
    _ = scenarios.start_command(cached("rides/monday.csv"))
    while Peers.arrivals.size < 2 { _ = tasks.sleep(1ms) }
    scenarios.power_loss()
    expect stored_rows()[0][4] == "51.507526 -0.127386"
    expect_monday_is_finished()
  })
}

test "whatever fails, the next run can use the cache, and gets the right labels from it" {
  with_rides(() => {
    if each(false, true) { write_cache(["http://cut,1,"]) }
    run = simulate(() => run_command(cached("rides/monday.csv")))
    if run.exit_code == 0 { expect stored_rows().size == 2 }
    expect_monday_is_finished()
  })
}

test "of runs that start together, each has the cache to itself or is refused" {
  with_rides(() => {
    runs = simulate(only: [], () => tasks.map_index(3, i => {
      run_command(command("--cache places.cache rides/monday.csv", out: "labeled{i}"))
    }))

    expect runs.any(run => run.exit_code == 0)
    for run in runs {
      expect run.exit_code == 0 or (run.exit_code == 2 and run.stderr.contains("another run"))
    }

    expect Peers.arrivals.size == 2 and stored_rows().size == 2
  })
}
