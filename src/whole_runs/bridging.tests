// Whole runs with --bridge.
import io
import tasks
import server/scenarios { CommandResult, Peers, read_file, run_command, set_peer, write_file }
import ../position { Position }
import ./helpers {
  FewCells, Nearby, Nominatim, any_age, cache_row, cached, command, expected_place, giving_up, kept,
  labels_of, mall_row, mall_spot, north, report, run_offline, run_ride, stored_rows, tally,
  the_mall, with_rides, write_cache, write_ride,
}

with scenarios, Peers = Nominatim {}

// A position on the meridian that goes through The Mall.
fn at(latitude: Int) -> Position { Position { latitude, longitude: -100_200 } }

const on_mall = at(51_500_230)  // This is in the cell of `mall_spot`.
const drifted = at(51_500_260)  // This is just inside the next.

test "short gaps are bridged, and a later run that bridges less keeps those labels" {
  with_rides(() => {
    write_cache([mall_row()])
    write_ride("monday.csv", [on_mall, drifted, on_mall, drifted, drifted, on_mall])
    fully_bridged = report([tally("monday.csv", labeled: 6)], saved: 3, reused: 3, bridged: 3)
    expect run_offline("--bridge 2 monday.csv") == CommandResult { stdout: fully_bridged }

    expect read_file("labeled/monday.csv")?.lines()[2] == "2,51.500260,-0.100200,\"{the_mall}\","

    write_ride("tuesday.csv", [on_mall, drifted, drifted, on_mall, drifted, on_mall])
    logs = [kept("monday.csv"), tally("tuesday.csv", labeled: 4, unresolved: 2)]
    expect run_offline("--bridge 1 monday.csv tuesday.csv")
      == CommandResult { exit_code: 1, stdout: report(logs, saved: 6, reused: 6, bridged: 1) }

    expect labels_of("monday.csv") == [the_mall, the_mall, the_mall, the_mall, the_mall, the_mall]
    expect labels_of("tuesday.csv")
      == [the_mall, "no_answer", "no_answer", the_mall, the_mall, the_mall]

    // Once it's bridged, the new log is as good as the earlier one.
    expect run_offline("--bridge 2 monday.csv").stdout == fully_bridged
  })
}

test "the two sides of a gap may be in different cells, but not different places" {
  with_rides(() => {
    write_cache([
      mall_row(),
      cache_row(Position { ..mall_spot, latitude: 51_501_196 }, the_mall),
      cache_row(Position { ..mall_spot, latitude: 51_498_664 }, "Birdcage Walk, London"),
    ])
    write_ride("north.csv", [on_mall, at(51_500_560), at(51_500_900)])
    write_ride("south.csv", [at(51_499_630), at(51_499_300), at(51_498_970)])
    logs = [tally("north.csv", labeled: 3), tally("south.csv", labeled: 2, unresolved: 1)]
    expect run_offline("--bridge 5 north.csv south.csv")
      == CommandResult { exit_code: 1, stdout: report(logs, saved: 4, reused: 4, bridged: 1) }
  })
}

test "a gap isn't bridged at either end of a log, or next to a bad position" {
  with_rides(() => {
    write_cache([mall_row()])
    write_ride("monday.csv", [drifted, on_mall, drifted])
    write_ride("tuesday.csv", [on_mall, drifted, none, on_mall, none, on_mall])
    logs = [
      tally("monday.csv", labeled: 1, unresolved: 2),
      tally("tuesday.csv", labeled: 3, unresolved: 3),
    ]
    expect run_offline("--bridge 5 monday.csv tuesday.csv")
      == CommandResult { exit_code: 1, stdout: report(logs, saved: 4, reused: 4, bridged: 0) }
  })
}

test "a gap isn't bridged next to no_place" {
  with_rides(() => {
    write_cache([mall_row(), cache_row(Position { ..mall_spot, latitude: 51_500_563 }, "")])
    write_ride("monday.csv", [on_mall, at(51_499_600), drifted, at(51_499_600), drifted])
    expect run_offline("--bridge 5 monday.csv") == CommandResult {
      exit_code: 1,
      stdout: report(
        [tally("monday.csv", labeled: 1, unresolved: 4)],
        saved: 3,
        reused: 3,
        bridged: 0,
      ),
    }
  })
}

test "a gap is bridged across the date line" {
  with_rides(() => {
    road = "Date Line Road"
    write_cache([cache_row(Position { latitude: 316, longitude: -179_999_820 }, road)])
    write_file(
      "fiji.csv",
      """
        time,lat,lon
        1,0.0003,180
        2,0.0003,179.9999
        3,0.0003,-180
        4,0.0003,179.998
        5,0.0003,-179.9999
        6,0.0003,180.000001

        """,
    )
    logs = [tally("fiji.csv", labeled: 4, unresolved: 2)]
    expect run_offline("--bridge 1 fiji.csv")
      == CommandResult { exit_code: 1, stdout: report(logs, saved: 3, reused: 3, bridged: 1) }

    expect labels_of("fiji.csv") == [road, road, road, "no_answer", road, "bad_position"]
  })
}

test "a gap that the server failed in is bridged, and the failure is still reported" {
  with_rides(() => {
    set_peer("nominatim", :down)
    write_cache([mall_row()])
    write_ride("monday.csv", [on_mall, drifted, drifted, on_mall])
    run = run_command(cached("{any_age} --bridge 2 monday.csv"))
    expect run.stdout
      == report([tally("monday.csv", labeled: 4)], sent: 3, saved: 2, reused: 2, bridged: 2)
    expect run.exit_code == 0 and run.stderr.contains("no answer")
  })
}

test "--bridge needs no cache" {
  with_rides(() => {
    write_ride("monday.csv", [none])
    expect run_command(command("--bridge 1 monday.csv"))
      == CommandResult { stdout: report([tally("monday.csv", unresolved: 1)], bridged: 0) }

    place = expected_place(0, 0)
    Peers.failures[expected_place(700, 0)] = 404
    expect run_ride([600, 700, 600], "--bridge 1").stdout
      == report([tally("ride.csv", labeled: 3)], sent: 2, saved: 1, bridged: 1)
    expect labels_of() == [place, place, place]
  })
}

// ## What bridging mustn't do

test "a short gap that leaves the road isn't given its place" {
  with_rides(() => {
    // These are 89 m, 111 m and 11 km from the spot that was asked about.
    write_cache([mall_row()])
    write_ride("ride.csv", [on_mall, at(51_500_730), at(51_500_930), at(51_600_000), on_mall])
    run = run_offline("--bridge 3 ride.csv")
    expect labels_of() == [the_mall, the_mall, "no_answer", "no_answer", the_mall]
    expect run.exit_code == 1
    expect run.stdout
      == report([tally("ride.csv", labeled: 3, unresolved: 2)], saved: 2, reused: 2, bridged: 1)
  })
}

test "the tolerance is measured from a stored answer's own spot, and not from its cell's center" {
  with_rides(() => {
    // The center is at 316, and 100 m is just under 900.
    write_cache([cache_row(north(0), "A", Clock.now())])
    _ = run_ride([600, 950, -850, 600], "--cache places.cache --offline --bridge 2")
    expect labels_of() == ["A", "no_answer", "A", "A"]
  })
}

test "a stored answer only bridges a point if it was young enough at that point" {
  with_rides(() => {
    // At one request an hour, the gap's lookup fails after one hour and the log ends after two. The
    // row after the gap is too far away to bridge it.
    (age, label) = each((0m, "A"), (45m, "no_answer"))
    now = Clock.now()
    write_cache([cache_row(north(0), "A", now - age), cache_row(north(5000), "A", now)])
    Peers.failures[expected_place(700, 0)] = 404
    options = "--cache places.cache --rate 1 --per 1h --cache-age 90m --bridge 1"
    _ = run_ride([600, 700, 5000, 9000], options)
    expect labels_of() == ["A", label, "A", expected_place(9000, 0)]
  })
}

test "an answer that expires in a gap doesn't bridge it, whichever way the date jumps" {
  with_rides(() => {
    (jump, age) = each((2h, "2h"), (-2h, "59m"))
    write_ride("ride.csv", [north(0), north(700), north(5000)])
    Peers.failures[expected_place(700, 0)] = 404

    // The far end of the gap has the same place, freshly looked up.
    place = expected_place(5000, 0)
    write_cache([cache_row(north(0), place, Clock.now())])
    options = "--rate 1 --per 1h --cache-age {age} --bridge 1"
    run = scenarios.start_command(cached("{options} ride.csv"))
    _ = tasks.sleep(1m)
    scenarios.move_clock(jump)
    expect run.wait_for_exit(3h) == 1 and labels_of() == [place, "no_answer", place]
  })
}

// Everything that a run shows or leaves behind, apart from the times.
data Traces { run: CommandResult, labels: List<Text>, asked: List<Text>, stored: List<List<Text>> }

// Labels a ride from a cache that has only the cell at 0,0.
fn traces_of(latitudes: [Int], options: Str) -> Traces {
  io.remove("labeled/ride.csv")
  write_cache([cache_row(north(0), "A", Clock.now())])
  Peers.asked = []
  run = run_ride(latitudes, "--cache places.cache {options}")
  stored = stored_rows().map(row => row[..3] + row[4..])
  Traces { run, labels: labels_of(), asked: Peers.asked, stored }
}

test "bridging changes only no_answer, and neither what's sent nor what's stored" (
  ride: [Nearby; 12],
  failing_cells: [Bool; 4],
  max_cells: FewCells,
  max_rows: FewCells,
) {
  with_rides(() => {
    for i, is_failing in failing_cells {
      if is_failing { Peers.failures[expected_place((i - 2) * 633, 0)] = 404 }
    }

    latitudes = ride.map(latitude => Int(latitude))
    plain = traces_of(latitudes, "--cache-cells {max_cells}")
    bridged = traces_of(latitudes, "--cache-cells {max_cells} --bridge {max_rows}")
    expect bridged.asked == plain.asked and bridged.stored == plain.stored
    expect bridged.run.stderr == plain.run.stderr

    var changed = 0
    for i, label in bridged.labels {
      if label == plain.labels[i] { continue }
      changed += 1
      spot = if label == "A" { 0.0 } else { label.cut(' ').0.to_float() else panic("it's a spot") }
      expect plain.labels[i] == "no_answer"
      expect (F64(latitudes[i]) / 1e6 - spot).abs() * 110_574.0 <= 100.0
    }

    // The lines on requests and the cache are as they were without --bridge.
    (lines, left) =
      (bridged.run.stdout.lines(), bridged.labels.count(label => label == "no_answer"))
    expect lines[..2] == report([tally("ride.csv", ride.size - left, left)]).lines()[..2]
    expect lines[2..] == plain.run.stdout.lines()[2..] + ["Bridged: {changed}"]
    expect bridged.run.exit_code == if left == 0 { 0 } else { 1 }
  })
}

test "a gap that a run gave up in is bridged" {
  with_rides(() => {
    set_peer("nominatim", :down)
    outage = List.filled_by(20, i => (i + 2) * 1000)
    bridged = traces_of(outage + [0, 700, 0], "--bridge 1")
    expect bridged.labels[20..] == ["A", "A", "A"] and bridged.run.stderr.ends_with(giving_up)
  })
}
