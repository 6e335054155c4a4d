// Whole runs against a server that keeps failing, and when they give up on it.
import server/scenarios { Peers, read_file, run_command, set_peer, write_file }
import ../position { Position }
import ./helpers {
  Nominatim, cache_row, cached, command, expected_place, giving_up, kept, labeled_monday, labels_of,
  north, other_server, report, run_ride, tally, tally_of, with_rides, write_cache, write_ride,
}

with scenarios, Peers = Nominatim {}

// What the server does about one cell, and what that costs and leaves in `unresolved`.
table Outcome | status: Int? | attempts: Int | marker: Str {
  named       | none         | 1             | ""
  unknown     | none         | 1             | "no_place"
  unreadable  | 200          | 1             | "no_answer"
  refused     | 404          | 1             | "no_answer"
  broken      | 503          | 3             | "no_answer"
}

// Returns the label of a point in the cell, if the server's name for that would be `place`.
fn Outcome.label(self, place: Str) -> Text {
  if self is :named { place } else { @marker }
}

// ## A server that isn't known

test "a run gives up on a server that fails its first three lookups" {
  with_rides(() => {
    set_peer("nominatim", :down)
    started = Clock.now()
    run = run_ride([0, 1000, 2000, 3000, 4000])
    expect run.stdout == report([tally("ride.csv", unresolved: 5)], sent: 9)
    expect run.exit_code == 1 and run.stderr.lines().size == 4 and run.stderr.ends_with(giving_up)

    // That's the first gap, and the waits after eight of the nine failures.
    expect Clock.now() - started < 31s
  })
}

type Split = Int where 0 <= it <= 7

test "a run gives up exactly if its first three lookups fail, in whichever logs they are" (
  outcomes: [Outcome; 7],
  split: Split,
) {
  with_rides(() => {
    gives_up = outcomes[..3].all(outcome => outcome.marker == "no_answer")
    asked = if gives_up { outcomes[..3] } else { outcomes[..] }

    // Each cell has two points, and is followed by a point with no position.
    var rides = List.filled(2, List<Position?>()), labels = List<Text>()
    for i, outcome in outcomes {
      latitude = i * 1000 - if outcome is :unknown { 85_000_000 } else { 0 }
      if outcome.status is some(status) { Peers.failures[expected_place(latitude, 0)] = status }
      rides[if i < split { 0 } else { 1 }].append([north(latitude), north(latitude), none])
      label = if gives_up { Text("no_answer") } else { outcome.label(expected_place(latitude, 0)) }
      labels.append([label, label, "bad_position"])
    }

    write_ride("a.csv", rides[0])
    write_ride("b.csv", rides[1])
    run = run_command(command("a.csv b.csv"))
    ended = Clock.now()
    expect labels_of("a.csv") + labels_of("b.csv") == labels
    expect run.exit_code == if labels.has("no_answer") { 1 } else { 0 }

    sent = asked.sum(outcome => outcome.attempts)
    failed = asked.count(outcome => outcome.marker == "no_answer")
    expect run.stdout
      == report([tally_of("a.csv"), tally_of("b.csv")], sent, saved: asked.size - failed)
    expect Peers.arrivals.size == sent and ended - Peers.arrivals[sent - 1] < 250ms
    expect run.stderr.count(giving_up) == if gives_up { 1 } else { 0 }
    expect run.stderr.lines().size == failed + if gives_up { 1 } else { 0 }
  })
}

// ## A known server

test "a run gives up on a server that answers once and then only fails" {
  with_rides(() => {
    latitudes = List.filled_by(30, i => i * 1000)
    for latitude in latitudes[1..] { Peers.failures[expected_place(latitude, 0)] = 503 }
    run = run_ride(latitudes)
    expect run.stdout == report([tally("ride.csv", labeled: 1, unresolved: 29)], sent: 61)
    expect run.exit_code == 1 and run.stderr.lines().size == 21 and run.stderr.ends_with(giving_up)
  })
}

test "a cell that fails again counts again, however few cells the ride has" {
  with_rides(() => {
    // Each lap takes over a minute, so its failures have been forgotten by the next.
    var latitudes: List<Int> = [0]
    for _ in 0..5 { latitudes.extend([1000, 2000, 3000, 4000, 5000, 6000, 7000]) }
    for latitude in latitudes[1..] { Peers.failures[expected_place(latitude, 0)] = 503 }
    run = run_ride(latitudes)
    expect run.stdout == report([tally("ride.csv", labeled: 1, unresolved: 35)], sent: 61)
    expect run.stderr.ends_with(giving_up)
  })
}

// An outage lasts for about twenty cells. Then one cell has `stumbles` 503s before its `outcome`.
data Stretch { outage: OutageSize, stumbles: Stumbles, outcome: Outcome }
type OutageSize = Int where 17 <= it <= 21
type Stumbles = Int where 0 <= it <= 2

test "a known server is given up on exactly after twenty lookups in a row that fail three times" (
  stretches: [Stretch; 2],
  split: u8,
) {
  with_rides(() => {
    var cells: List<(Int, Outcome)> = [(0, :named)]
    for stretch in stretches {
      cells.append(List.filled(stretch.outage, (0, Outcome.broken)))
      cells.push((stretch.stumbles, stretch.outcome))
    }

    // After each cell, the ride reuses that one's result and the first one's answer.
    var rides = List.filled(2, List<Position?>()), labels = List<Text>()
    var asked = List<Outcome>(), sent = 0, has_given_up = false
    for i, (stumbles, outcome) in cells {
      spot = expected_place(i * 1000, 0)
      Peers.stumbles[spot] = stumbles
      if outcome is :unknown { Peers.unknown.add(spot) }
      if outcome.status is some(status) { Peers.failures[spot] = status }
      point = north(i * 1000)
      rides[if i < Int(split) % cells.size { 0 } else { 1 }].append([point, point, north(0), none])

      var label = Text("no_answer")
      if not has_given_up {
        label = outcome.label(spot)
        asked.push(outcome)
        sent += min(stumbles + outcome.attempts, 3)
        has_given_up = asked.last_items(20).count(last => last is :broken) == 20
      }

      labels.append([label, label, expected_place(0, 0), "bad_position"])
    }

    write_ride("a.csv", rides[0])
    write_ride("b.csv", rides[1])
    run = run_command(command("a.csv b.csv"))
    ended = Clock.now()
    expect Peers.arrivals.size == sent and ended - Peers.arrivals[sent - 1] < 250ms
    expect labels_of("a.csv") + labels_of("b.csv") == labels

    failed = asked.count(outcome => outcome.marker == "no_answer")
    saved = asked.size - failed + cells.size
    expect run.exit_code == 1
    expect run.stdout == report([tally_of("a.csv"), tally_of("b.csv")], sent, saved)
    expect run.stderr.count(giving_up) == if has_given_up { 1 } else { 0 }
    expect run.stderr.lines().size == failed + if has_given_up { 1 } else { 0 }
  })
}

// ## A server that the cache knows

test "stored answers only put off giving up, and are still used once the run has" {
  with_rides(() => {
    now = Clock.now()
    write_cache([cache_row(north(0), "A", now), cache_row(north(22_000), "B", now)])
    set_peer("nominatim", each(:down, :stall, :drop, :status(429), :status(500)))
    run = run_ride(List.filled_by(23, i => i * 1000) + [0], "--cache places.cache")
    expect run.stdout
      == report([tally("ride.csv", labeled: 3, unresolved: 21)], sent: 60, saved: 3, reused: 3)
    expect run.exit_code == 1 and run.stderr.ends_with(giving_up)
    expect labels_of().join(" ") == "A {"no_answer ".repeat(21)}B A"
  })
}

test "a row makes the server known exactly if it's usable as the run starts, wherever it is" {
  with_rides(() => {
    now = Clock.now()
    (row, is_usable) = each(
      (cache_row(north(50_000), "Elsewhere", now), true),
      (cache_row(north(50_000), "", now), true),
      (cache_row(north(50_000), "About to expire", now - 59m), true),
      (cache_row(north(50_000), "Too old", now - 1h), false),
      (cache_row(north(50_000), "In the future", now + 1m), false),
      (cache_row(north(50_000), "Another server", now, server: other_server()), false),
      (Text(cache_row(north(50_000), "Cut short", now).trim()), false),
    )
    write_cache([row])
    set_peer("nominatim", :status(400))
    options = "--cache places.cache --cache-age 1h --cache-cells 1 --rate 1 --per 1m"
    run = run_ride(List.filled_by(25, i => i * 1000), options)
    sent = if is_usable { 25 } else { 3 }
    expect run.stdout == report([tally("ride.csv", unresolved: 25)], sent, reused: 0)
    expect run.stderr.contains(giving_up) == not is_usable
  })
}

test "three cells that always fail don't block a new ride, once the rest of theirs is cached" {
  with_rides(() => {
    points = List.filled_by(15, i => some(north(i * 1000)))
    write_ride("old.csv", points[..10])
    write_ride("new.csv", points[10..])
    for cell in [2, 5, 8] { Peers.failures[expected_place(cell * 1000, 0)] = 400 }
    expect run_command(cached("old.csv")).stdout
      == report([tally("old.csv", labeled: 7, unresolved: 3)], sent: 10, reused: 0, added: 7)

    run = run_command(cached("old.csv new.csv"))
    expect run.stdout == report(
      [tally("old.csv", labeled: 7, unresolved: 3), tally("new.csv", labeled: 5)],
      sent: 8,
      saved: 7,
      reused: 7,
      added: 5,
    )
    expect run.exit_code == 1 and not run.stderr.contains(giving_up)
  })
}

// ## After giving up

test "a run that has given up still keeps an earlier labeled log" {
  with_rides(() => {
    write_file("labeled/monday.csv", labeled_monday)
    write_ride("first.csv", [north(1_000_000), north(2_000_000), north(3_000_000)])
    set_peer("nominatim", :down)
    run = run_command(command("first.csv rides/monday.csv"))
    expect run.exit_code == 1 and run.stderr.count(giving_up) == 1
    expect run.stdout
      == report([tally("first.csv", unresolved: 3), kept("rides/monday.csv")], sent: 9)
    expect read_file("labeled/monday.csv") == labeled_monday
  })
}
