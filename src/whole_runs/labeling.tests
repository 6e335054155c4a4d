// Whole runs that label rides by asking the server.
import server/scenarios {
  Behavior, CommandResult, Peers, read_file, run_command, set_peer, set_peer_behavior,
}
import ../position { Position }
import ./helpers {
  Nearby, Nominatim, command, expect_within_rate, expected_place, labeled_monday, labels_of, report,
  tally, with_rides, write_ride,
}

with scenarios, Peers = Nominatim {}

// This spells out the report, which the other tests get from `report`.
test "logs are labeled, and a later one reuses the answers for an earlier one" {
  with_rides(() => {
    expect run_command(command("rides/monday.csv rides/tuesday.csv")) == CommandResult {
      stdout: """
        rides/monday.csv: 3 labeled, 1 unresolved
        rides/tuesday.csv: 1 labeled, 1 unresolved
        Total: 4 labeled, 2 unresolved
        Requests: 3 sent, 2 saved

        """,
    }

    expect read_file("labeled/monday.csv") == labeled_monday
    expect read_file("labeled/tuesday.csv") == """
      time,lat,lon,place,unresolved
      09:00:00,-85,0,,no_place
      07:00:00,51.5073,-0.1277,51.507526 -0.127386,

      """
  })
}

test "when the server fails, every point is still written, and the exit code says so" {
  with_rides(() => {
    set_peer("nominatim", each(:down, :stall, :drop, :status(503)))
    run = run_command(command("rides/tuesday.csv"))
    expect run.exit_code == 1
      and run.stdout == report([tally("rides/tuesday.csv", unresolved: 2)], sent: 6)
    expect run.stderr.contains("geotag: no answer for 51.507526,-0.127386: ")
    expect not run.stderr.contains("as the server asked")
    expect read_file("labeled/tuesday.csv") == """
      time,lat,lon,place,unresolved
      09:00:00,-85,0,,no_answer
      07:00:00,51.5073,-0.1277,,no_answer

      """
  })
}

test "a long wait is explained" {
  with_rides(() => {
    busy = Behavior { response: :status(429), headers: [("retry-after", "20")] }
    set_peer_behavior("nominatim", busy)
    run = run_command(command("rides/tuesday.csv"))
    expect run.stderr.starts_with("geotag: waiting 20s, as the server asked\n")
  })
}

test "runs that follow each other stay within the rate" {
  with_rides(() => {
    for _ in 0..3 {
      expect run_command(command("rides/monday.csv")).exit_code == 0
    }

    expect Peers.arrivals.size == 6
    expect_within_rate()
  })
}

// ## A model

// A ride's latitudes and longitudes.
type Ride = [(Nearby, Nearby); 12]

fn points_of(ride: Ride) -> List<Position?> {
  ride.map(((latitude, longitude)) => some(Position { latitude, longitude }))
}

test "each point gets its own cell's place, for one request a cell" (ride: Ride) {
  with_rides(() => {
    write_ride("ride.csv", points_of(ride))
    run = run_command(command("ride.csv"))
    places = ride.map(((latitude, longitude)) => expected_place(latitude, longitude))
    cells = Set.of(places).size
    expect labels_of() == places
    expect run.exit_code == 0 and Peers.arrivals.size == cells
    expect run.stdout
      == report([tally("ride.csv", labeled: ride.size)], sent: cells, saved: ride.size - cells)
    expect_within_rate()
  })
}

test "with a tiny cache and a flaky server, no point is lost or gets another's place" (ride: Ride) {
  with_rides(() => {
    write_ride("ride.csv", points_of(ride))
    set_peer("nominatim", :flaky(50))
    run = run_command(command("--cache-cells 2 --cache-age 3s ride.csv"))
    labels = labels_of()
    for i, label in labels {
      expect label == "no_answer" or label == expected_place(ride[i].0, ride[i].1)
    }

    expect run.exit_code == if labels.has("no_answer") { 1 } else { 0 }
  })
}
