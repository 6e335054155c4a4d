// Whole runs never harm an original, or leave a labeled log half written.
import tasks
import server/scenarios {
  CommandResult, Peers, check_all_or_nothing, read_file, run_command, write_file,
}
import ./helpers {
  Nominatim, command, labeled_monday, labels_of, mall_row, mall_spot, monday, run_offline, the_mall,
  tuesday, with_rides, write_cache, write_ride,
}

with scenarios, Peers = Nominatim {}

// ## Originals

test "an original log is never overwritten" {
  with_rides(() => {
    run = run_command(command("rides/monday.csv", out: each("rides", "./rides/", "rides/../rides")))
    expect run.exit_code == 2 and run.stderr.contains("is one of the logs")
    expect read_file("rides/monday.csv") == monday and Peers.arrivals.is_empty()
  })
}

test "an original in --out isn't overwritten by another year's log of the same name" {
  with_rides(() => {
    write_file("older/monday.csv", tuesday)
    run = run_command(command("rides/tuesday.csv rides/monday.csv", out: "older"))
    expect read_file("older/monday.csv") == tuesday
    expect run == CommandResult {
      exit_code: 2,
      stderr: "geotag: older/monday.csv isn't a labeled log, so move it or choose another --out\n",
    }

    expect Peers.arrivals.is_empty()
  })
}

// Files that a user may have only one copy of, whether or not this program could label them.
fn any_original() -> List<u8> {
  each(
    copy monday.bytes,
    copy "lat,lon,place\n1,2,home\n".bytes,
    copy "time,lat,lon,unresolved\n1,48.8,2.3,brake squeak\n".bytes,
    copy "place,unresolved,lat,lon\n".bytes,
    copy "lat,lon,note\n1,2,\"lat,lon,place,unresolved\n\"\n".bytes,
    copy "time;lat;lon\r1;51,5;0,1\r".bytes,
    copy "\"time,lat,lon\n".bytes,
    concat(["lat,lon,caf", [u8(0xe9)]]),
    List<u8>(),
  )
}

test "only a labeled log is replaced, whatever is put in --out and whenever" {
  with_rides(() => {
    // Requests are half a second apart. Monday's log takes two, and Tuesday's one more.
    (name, delay) = each(
      ("monday.csv", 0ms),
      ("monday.csv", 250ms),
      ("monday.csv", 750ms),
      ("tuesday.csv", 0ms),
      ("tuesday.csv", 750ms),
      ("tuesday.csv", 1250ms),
    )
    (path, original) = ("labeled/{name}", any_original())
    if delay == 0ms { write_file(path, original) }
    run = scenarios.start_command(command("rides/monday.csv rides/tuesday.csv"))
    if delay > 0ms {
      _ = tasks.sleep(delay)
      write_file(path, original)
    }

    exit_code = run.wait_for_exit(1m)
    expect scenarios.read_file_bytes(path) == original
    expect exit_code == if delay == 0ms { 2 } else { 3 }
    expect run.stderr().contains("{path} isn't a labeled log")
  })
}

test "a log that can't even be looked at refuses the run, since it could be one of the outputs" {
  with_rides(() => {
    write_file("private/old.csv", tuesday)
    scenarios.main_host().edit_disk(disk => { disk.denied = ["private/old.csv"] })
    expect run_command(command("rides/monday.csv private/old.csv"))
      == CommandResult { exit_code: 2, stderr: "geotag: \"private/old.csv\": access is denied\n" }

    expect Peers.arrivals.is_empty()
  })
}

test "two logs with one name are refused, since one would replace the other" {
  with_rides(() => {
    write_file("older/monday.csv", tuesday)
    expect run_command(command("rides/monday.csv older/monday.csv")) == CommandResult {
      exit_code: 2,
      stderr: "geotag: rides/monday.csv and older/monday.csv would be saved as one file\n",
    }
  })
}

// ## When a save fails

test "the run stops when a log can't be saved" {
  with_rides(() => {
    write_file("labeled/monday.csv/in-the-way", "")
    run = run_command(command("rides/monday.csv rides/tuesday.csv"))
    expect run.exit_code == 3 and run.stderr.contains("labeled/monday.csv")
    expect Peers.arrivals.size == 2
  })
}

test "a run that stops has saved and reported the logs before that one, and no later one" {
  with_rides(() => {
    for name in ["first.csv", "blocked.csv", "last.csv"] { write_ride(name, [mall_spot]) }
    write_file("labeled/blocked.csv/note.txt", "in the way\n")
    write_cache([mall_row()])
    run = run_offline("first.csv blocked.csv last.csv")
    expect run.exit_code == 3 and run.stderr.contains("blocked.csv")
    expect run.stdout == "first.csv: 1 labeled, 0 unresolved\n"
    expect labels_of("first.csv") == [the_mall] and read_file("labeled/last.csv") is none
  })
}

test "no request is wasted if the folder for the labeled logs can't be made" {
  with_rides(() => {
    write_file("labeled", "")
    run = run_command(command("rides/monday.csv"))
    expect run.exit_code == 3 and run.stderr.contains("labeled") and Peers.arrivals.is_empty()
  })
}

test "after a kill, a power cut or a disk failure, a labeled log is the old one or the new one" {
  with_rides(() => {
    write_file("labeled/monday.csv", labeled_monday)

    // This log needs no requests, so a failure of the server can't change what's right.
    write_file("rides/monday.csv", "time,lat,lon\n08:00:00,,\n")
    check_all_or_nothing(command("rides/monday.csv"))
  })
}

// This uses the server, so it can't expect one exact output as the test above does.
test "whatever fails, the original is intact, and a labeled log has every point or isn't there" {
  with_rides(() => {
    run = simulate(() => run_command(command("rides/monday.csv")))
    expect read_file("rides/monday.csv") == monday
    if run.exit_code == 0 { expect read_file("labeled/monday.csv") == labeled_monday }
    if read_file("labeled/monday.csv") is some(output) {
      (lines, originals, answered) = (output.lines(), monday.lines(), labeled_monday.lines())
      expect lines.size == originals.size
      for i, line in lines {
        expect line == answered[i] or line == "{originals[i]},,no_answer"
      }
    }

    // Another run then finishes the job.
    expect run_command(command("rides/monday.csv")).exit_code == 0
    expect read_file("labeled/monday.csv") == labeled_monday
  })
}
