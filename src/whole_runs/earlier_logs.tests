// Whole runs that find a labeled log in --out, and keep it or replace it.
import csv
import file_details
import io
import server/scenarios { CommandResult, Peers, read_file, run_command, set_peer, write_file }
import ../position { degrees_text }
import ./helpers {
  Nominatim, any_age, at_each_file_operation, at_the_mall, cache_row, cached, camden_spot, command,
  expected_place, kept, labeled_at_the_mall, labeled_monday, labels_of, mall_row, mall_spot, report,
  run_offline, stored_rows, tally, the_mall, with_rides, write_cache,
}

with scenarios, Peers = Nominatim {}

test "a labeled log from an earlier run is replaced, whatever its columns are" (heading: Text) {
  with_rides(() => {
    var earlier = csv.Writer.for_programs(',')
    earlier.write_row(["note {heading}", "lat", "lon"])
    write_file("older/monday.csv", earlier.take_text())
    expect run_command(command("older/monday.csv")).exit_code == 0
    expect run_command(command("rides/monday.csv")).exit_code == 0
    expect read_file("labeled/monday.csv") == labeled_monday
  })
}

test "an outage doesn't wipe the labels of an earlier run" {
  with_rides(() => {
    write_file("monday.csv", at_the_mall)
    write_file("indoor.csv", "time,lat,lon\n1,,\n")
    write_file("labeled/monday.csv", labeled_at_the_mall)
    set_peer("nominatim", :down)
    run = run_command(command("monday.csv indoor.csv"))
    expect read_file("labeled/monday.csv") == labeled_at_the_mall
    expect run.exit_code == 1
    expect run.stdout == report([kept("monday.csv"), tally("indoor.csv", unresolved: 1)], sent: 3)
  })
}

test "even in an outage, a labeled log is replaced if the ride has changed or it's no better" {
  with_rides(() => {
    (time, earlier) = each(
      (3, Text(labeled_at_the_mall)),
      (2, "time,lat,lon,place,unresolved\n1,51.5,-0.1,,no_answer\n2,51.5,-0.1,,no_answer\n"),
    )
    write_file("monday.csv", "time,lat,lon\n1,51.5,-0.1\n{time},51.5,-0.1\n")
    write_file("labeled/monday.csv", earlier)
    set_peer("nominatim", :down)
    run = run_command(command("monday.csv"))
    expect read_file("labeled/monday.csv")
      == "time,lat,lon,place,unresolved\n1,51.5,-0.1,,no_answer\n{time},51.5,-0.1,,no_answer\n"

    expect run.exit_code == 1
    expect run.stdout == report([tally("monday.csv", unresolved: 2)], sent: 3)
  })
}

test "a labeled log that an editor has saved again is kept, and one that's cut short isn't" {
  with_rides(() => {
    resaved = "\u{feff}time,lat,lon,place,unresolved\r\n"
      + "\"1\",\"51.5\",\"-0.1\",\"{the_mall}\",\"\"\r\n\r\n"
    for name in ["resaved.csv", "damaged.csv"] { write_file(name, "time,lat,lon\n1,51.5,-0.1\n") }
    write_file("labeled/resaved.csv", resaved)
    write_file("labeled/damaged.csv", "time,lat,lon,place,unresolved\n1,51.5,-0.1,\"The Mall, Lon")
    write_cache([])
    expect run_offline("resaved.csv damaged.csv") == CommandResult {
      exit_code: 1,
      stdout: report([kept("resaved.csv"), tally("damaged.csv", unresolved: 1)], reused: 0),
    }

    expect read_file("labeled/resaved.csv") == resaved and labels_of("damaged.csv") == ["no_answer"]
  })
}

test "a server that knows nothing doesn't wipe the labels of an earlier run" {
  with_rides(() => {
    write_file("labeled/monday.csv", labeled_monday)
    Peers.unknown.extend(["51.507526 -0.127386", "51.508159 -0.127386"])
    expect run_command(cached("rides/monday.csv")) == CommandResult {
      exit_code: 1,
      stdout: report([kept("rides/monday.csv")], sent: 2, saved: 1, reused: 0, added: 2),
    }

    expect read_file("labeled/monday.csv") == labeled_monday
    expect stored_rows().map(row => copy row[4]) == ["", ""]
  })
}

const mall_and_camden = "time,lat,lon\n1,51.5,-0.1\n2,51.51,-0.1\n"

// Returns a labeled copy of that ride. Each label is a place and a marker, as CSV.
fn labeled_mall_and_camden(first: Str, second: Str) -> Text {
  "time,lat,lon,place,unresolved\n1,51.5,-0.1,{first}\n2,51.51,-0.1,{second}\n"
}

test "stored no_place answers don't wipe them either, even if they leave no more no_answer rows" {
  with_rides(() => {
    (second, first_row, options, reused) =
      each(("Camden,", cache_row(mall_spot, ""), "", 2), (",no_answer", Text(""), "--offline", 1))
    earlier = labeled_mall_and_camden("\"{the_mall}\",", second)
    write_file("monday.csv", mall_and_camden)
    write_file("labeled/monday.csv", earlier)
    write_cache([first_row, cache_row(camden_spot, "")])
    expect run_command(cached("{any_age} {options} monday.csv")) == CommandResult {
      exit_code: 1,
      stdout: report([kept("monday.csv")], saved: reused, reused: reused),
    }

    expect read_file("labeled/monday.csv") == earlier
  })
}

test "a server that knows part of a ride replaces its labels" {
  with_rides(() => {
    write_file("monday.csv", mall_and_camden)
    write_file("labeled/monday.csv", labeled_mall_and_camden("\"{the_mall}\",", "Camden,"))
    write_cache([mall_row(), cache_row(camden_spot, "")])
    expect run_command(cached("{any_age} monday.csv")) == CommandResult {
      stdout: report([tally("monday.csv", labeled: 1, unresolved: 1)], saved: 2, reused: 2),
    }

    expect labels_of("monday.csv") == [the_mall, "no_place"]
  })
}

test "no_place replaces a labeled log that has no place, or whose ride has changed" {
  with_rides(() => {
    labeled = labeled_mall_and_camden("\"{the_mall}\",", "Camden,")
    write_file("ferry.csv", mall_and_camden)
    write_file("labeled/ferry.csv", labeled_mall_and_camden(",no_place", ",no_answer"))
    write_file("changed.csv", mall_and_camden)
    write_file("labeled/changed.csv", labeled.replace("\n2,", "\n3,"))
    write_cache([cache_row(mall_spot, ""), cache_row(camden_spot, "")])
    expect run_command(cached("{any_age} ferry.csv changed.csv")) == CommandResult {
      stdout: report(
        [tally("ferry.csv", unresolved: 2), tally("changed.csv", unresolved: 2)],
        saved: 4,
        reused: 4,
      ),
    }

    expect labels_of("ferry.csv") == ["no_place", "no_place"]
    expect labels_of("changed.csv") == ["no_place", "no_place"]
  })
}

// What the server has for one cell.
type Knowledge = a_place | nothing | a_failure

// A run over a ride that has two points in its first cell and one in each of two more. Two runs
// have the same ride if they agree on `is_edited`.
data Rerun { is_edited: Bool, cells: [Knowledge; 3] }

test "over any runs, a ride's labeled log is the latest, unless that loses answers or every place" (
  reruns: [Rerun; 5],
) {
  with_rides(() => {
    var best = "", fewest = 0, had_place = false
    for i, rerun in reruns {
      Peers.edition = " of run {i}"
      Peers.failures = Map()
      Peers.unknown = Set()
      var ride = "time,lat,lon\n", fresh = "time,lat,lon,place,unresolved\n"
      var places = 0, unanswered = 0
      for time, cell in [0, 0, 1, 2] {
        row = "{if rerun.is_edited { time * 2 } else { time }},{degrees_text(cell * 1000)},0"
        place = expected_place(cell * 1000, 0)
        ride.add("{row}\n")
        match rerun.cells[cell] {
          :a_place => {
            fresh.add("{row},{place} of run {i},\n")
            places += 1
          }
          :nothing => {
            Peers.unknown.add(place)
            fresh.add("{row},,no_place\n")
          }
          :a_failure => {
            Peers.failures[place] = 503
            fresh.add("{row},,no_answer\n")
            unanswered += 1
          }
        }
      }

      write_file("ride.csv", ride)
      run = run_command(command("ride.csv"))

      // Whatever else decides which log stays, an unchanged ride never loses its last place.
      is_unchanged = i > 0 and reruns[i - 1].is_edited == rerun.is_edited
      has_place = labels_of().any(label => label.contains(" of run "))
      if is_unchanged and had_place { expect has_place }

      is_kept = is_unchanged and (fewest < unanswered or (had_place and places == 0))
      if not is_kept { (best, fewest) = (fresh, unanswered) }
      had_place = has_place
      expect read_file("labeled/ride.csv") == best
      expect run.exit_code == if unanswered == 0 and not is_kept { 0 } else { 1 }

      line = if is_kept { kept("ride.csv") } else { tally("ride.csv", places, 4 - places) }
      sent = rerun.cells.sum(cell => if cell is :a_failure { 3 } else { 1 })
      saved = if rerun.cells[0] is :a_failure { 0 } else { 1 }
      expect run.stdout == report([line], sent, saved)
    }
  })
}

// ## Runs that share --out

test "a run that finds no place doesn't wipe the labels that another saves just before it" {
  with_rides(() => {
    write_cache([])
    (offline, online) = at_each_file_operation(
      () => run_command(cached("--offline rides/monday.csv")),
      _ => {
        run = scenarios.start_command(command("rides/monday.csv"))
        _ = run.wait_for_exit(10s)
        run
      },
    )

    expect offline.exit_code == 1
    if online is some(run) {
      expect run.wait_for_exit(1m) == 0 and read_file("labeled/monday.csv") == labeled_monday
    }
  })
}

test "logs are still saved in a folder that can't be locked" {
  with_rides(() => {
    io.make_folders("labeled")
    if each(true, false) {
      scenarios.main_host().edit_disk(disk => { disk.has_flock = false })
    } else {
      file_details.chmod("labeled", 0o300)
    }

    for _ in 0..2 {
      expect run_command(command("rides/monday.csv")).exit_code == 0
    }

    expect read_file("labeled/monday.csv") == labeled_monday
  })
}
