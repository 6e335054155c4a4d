// Whole runs that reuse the answers in a cache file, with the server or --offline.
import tasks
import server/scenarios { CommandResult, Peers, peer_address, read_file, run_command, set_peer }
import ../position { Position }
import ./helpers {
  FewCells, Nearby, Nominatim, any_age, cache_header, cache_row, cached, camden_spot,
  expected_place, kept, labeled_monday, labels_of, last_june, mall_row, mall_spot, north,
  other_server, report, run_ride, stored_rows, tally, tally_of, the_mall, with_rides, write_cache,
  write_ride,
}

with scenarios, Peers = Nominatim {}

// Labels two points on The Mall, one in Camden and then `more`, from these rows of a cache. The
// server is down.
fn run_at_the_mall(rows: [Text], options: Str = "", more: [Position?] = []) -> CommandResult {
  set_peer("nominatim", :down, optional: true)
  points: List<Position?> = [
    Position { latitude: 51_500_000, longitude: -100_000 },
    Position { latitude: 51_500_020, longitude: -100_050 },
    Position { latitude: 51_510_000, longitude: -100_000 },
  ]

  write_ride("monday.csv", points + more)
  write_cache(rows)
  run_command(cached("{any_age} {options} monday.csv"))
}

fn mall_rows() -> List<Text> { [mall_row(), cache_row(camden_spot, "")] }

test "tomorrow's run asks only about new cells, and only adds rows" {
  with_rides(() => {
    expect run_command(cached("rides/monday.csv")).exit_code == 0
    before = read_file("places.cache") else panic("there's a cache")
    _ = tasks.sleep(24h)
    run = run_command(cached("rides/monday.csv rides/tuesday.csv"))
    expect run.stdout == report(
      [
        tally("rides/monday.csv", labeled: 3, unresolved: 1),
        tally("rides/tuesday.csv", labeled: 1, unresolved: 1),
      ],
      sent: 1,
      saved: 4,
      reused: 4,
      added: 1,
    )
    expect read_file("labeled/monday.csv") == labeled_monday
    expect read_file("places.cache")?.starts_with(before) == true and stored_rows().size == 3
  })
}

test "stored answers label a ride without the server" {
  with_rides(() => {
    expect run_at_the_mall(mall_rows(), more: [none]) == CommandResult {
      stdout: report([tally("monday.csv", labeled: 2, unresolved: 2)], saved: 3, reused: 3),
    }

    expect labels_of("monday.csv")
      == ["The Mall, London", "The Mall, London", "no_place", "bad_position"]
  })
}

test "a row isn't used if it's another server's, too old or in the future" {
  with_rides(() => {
    run = run_at_the_mall([
      cache_row(mall_spot, "Another server", server: "{peer_address("nominatim")}/"),
      cache_row(mall_spot, "Too old", Moment.epoch() + 365 * 24h),
      cache_row(mall_spot, "In the future", last_june + 174 * 365 * 24h),
      cache_row(camden_spot, "Camden"),
    ])
    expect run.stdout
      == report([tally("monday.csv", labeled: 1, unresolved: 2)], sent: 3, saved: 1, reused: 1)
    expect run.exit_code == 1 and run.stderr.contains("no answer") and stored_rows().size == 4
  })
}

test "a cell's newest row wins, and the later one on a tie" {
  with_rides(() => {
    run = run_at_the_mall([
      cache_row(Position { latitude: 51_500_200, longitude: -99_800 }, the_mall, last_june + 24h),
      cache_row(mall_spot, ""),
      cache_row(camden_spot, "Camden"),
      cache_row(camden_spot, ""),
    ])
    expect run == CommandResult {
      stdout: report([tally("monday.csv", labeled: 2, unresolved: 1)], saved: 3, reused: 3),
    }
  })
}

test "a stored answer expires during a run, though it has just been reused" {
  with_rides(() => {
    // At one request an hour, the ride comes back to its first cell after one hour and after two.
    write_cache([cache_row(north(0), "Old", Clock.now() - 10h)])
    options = "--cache places.cache --rate 1 --per 1h --cache-age 690m"
    run = run_ride([0, 1000, 0, 2000, 0, 0], options)
    expect run.stdout
      == report([tally("ride.csv", labeled: 6)], sent: 3, saved: 3, reused: 2, added: 3)
    expect labels_of()[2] == "Old" and labels_of()[4] == expected_place(0, 0)
  })
}

test "a stored answer expires on time, whichever way the date jumps during the run" {
  with_rides(() => {
    write_cache([cache_row(north(0), "Old", Clock.now())])
    write_ride("ride.csv", [north(0), north(1_000_000), north(0)])
    (jump, age) = each((2h, "2h"), (-2h, "59m"))
    run = scenarios.start_command(cached("--rate 1 --per 1h --cache-age {age} ride.csv"))
    _ = tasks.sleep(1m)
    scenarios.move_clock(jump)
    expect run.wait_for_exit(3h) == 0
    expect labels_of()[0] == "Old" and labels_of()[2] == expected_place(0, 0)
  })
}

test "--cache-cells keeps the newest cells, and a cut row is never used" {
  with_rides(() => {
    (mall, camden) =
      (cache_row(mall_spot, the_mall, last_june + 24h), cache_row(camden_spot, "Camden"))
    (last_row, options) = each((camden[..], "--cache-cells 1"), (camden.trim_suffix("en\n"), ""))
    expect run_at_the_mall([mall, last_row], "--offline {options}") == CommandResult {
      exit_code: 1,
      stdout: report([tally("monday.csv", labeled: 2, unresolved: 1)], saved: 2, reused: 2),
    }
  })
}

// A row that's `hours_old` and a half, of a cache whose limit is three hours.
data Stored { is_ours: Bool, latitude: Nearby, hours_old: HoursOld }
type HoursOld = Int where -1 <= it <= 3

test "a point gets the newest usable row in its cell, if that's among the newest cells" (
  stored: [Stored; 10],
  max_cells: FewCells,
  latitudes: [Nearby; 8],
) {
  with_rides(() => {
    now = Clock.now()
    rows = List.filled_by(stored.size, i => {
      answered = now - 1h * stored[i].hours_old - 30m
      server: Text? = if stored[i].is_ours { none } else { other_server() }
      cache_row(north(stored[i].latitude), "row {i}", answered, server)
    })

    var newest = Map<Int, Text>()
    for hours_old in 0..3 {
      for i, row in reverse stored {
        cell = row.latitude.floor_div(633)
        if row.is_ours and row.hours_old == hours_old and newest.size < max_cells {
          _ = newest.get_or_insert(cell, "row {i}")
        }
      }
    }

    write_cache(rows)
    options = "--cache places.cache --offline --cache-age 3h --cache-cells {max_cells}"
    run = run_ride(latitudes.map(latitude => Int(latitude)), options)
    expected = latitudes.map(latitude => Text(newest.get(latitude.floor_div(633)) else "no_answer"))
    reused = expected.count(label => label != "no_answer")
    expect labels_of() == expected and read_file("places.cache") == cache_header + rows.join("")
    expect run.stdout == report([tally_of("ride.csv")], saved: reused, reused: reused)
    expect run.exit_code == if reused == latitudes.size { 0 } else { 1 }
  })
}

// ## Away from home

test "an offline run sends nothing, says nothing and doesn't wait" {
  with_rides(() => {
    write_cache([cache_row(north(5000), "A", Clock.now())])
    started = Clock.now()
    options = "--cache places.cache --offline --cache-cells 1 --rate 1 --per 1h"
    expect run_ride([0, 1000, 2000, 3000, 4000, 5000], options) == CommandResult {
      exit_code: 1,
      stdout: report([tally("ride.csv", labeled: 1, unresolved: 5)], saved: 1, reused: 1),
    }

    expect Peers.arrivals.is_empty() and Clock.now() - started < 1s
  })
}

test "an offline run keeps a better labeled log" {
  with_rides(() => {
    expect run_at_the_mall(mall_rows(), more: [none]).exit_code == 0
    expect run_at_the_mall(mall_rows(), "--offline --tolerance 10", more: [none])
      == CommandResult { exit_code: 1, stdout: report([kept("monday.csv")], reused: 0) }
  })
}
