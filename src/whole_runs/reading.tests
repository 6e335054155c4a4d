// Whole runs on logs that are odd, damaged or joined together.
import io
import server/scenarios { CommandResult, Peers, read_file, run_command, write_file }
import ./helpers {
  Nominatim, any_age, cached, command, expected_place, labeled_monday, labels_of, mall_row, report,
  run_offline, tally, the_mall, with_rides, write_cache,
}

with scenarios, Peers = Nominatim {}

test "a log that can't be read is reported, and the rest are labeled" {
  with_rides(() => {
    write_file("long.csv", "time,lat,lon\n1,2,3\n4,5,6,7\n")
    write_file("ride.gpx", "<gpx>\n")
    write_file("latin1.csv", concat(["lat,lon,note\n1,2,caf", [u8(0xe9)]]))
    run = run_command(command("gone.csv long.csv ride.gpx latin1.csv rides/monday.csv"))
    expect run.stderr == """
      geotag: skipped gone.csv: no such file or folder
      geotag: skipped long.csv: line 3: a row has a different number of cells than the header
      geotag: skipped ride.gpx: the header has no lat column
      geotag: skipped latin1.csv: it isn't UTF-8 text

      """
    expect run.exit_code == 1 and Peers.arrivals.size == 2
    expect read_file("labeled/monday.csv") == labeled_monday
    expect read_file("labeled/long.csv") is none
  })
}

test "a header may have one byte-order mark, any case and spaces, but mustn't leave any doubt" {
  with_rides(() => {
    write_file("once.csv", "\u{feff}LATITUDE, Lng ,time\r\n51.5,-0.1,1\r\n\r\n91,-0.1,2\r\n")
    write_file("twice.csv", "\u{feff}\u{feff}lat,lon\n51.5,-0.1\n")
    write_file("nolon.csv", "time,lat\n1,51.5\n")
    write_file("both.csv", "lat,Latitude,lon\n51.5,51.5,-0.1\n")
    write_file("taken.csv", "lat,lon,Place\n51.5,-0.1,home\n")
    write_cache([mall_row()])
    expect run_offline("once.csv twice.csv nolon.csv both.csv taken.csv") == CommandResult {
      exit_code: 1,
      stdout: report([tally("once.csv", labeled: 1, unresolved: 1)], saved: 1, reused: 1),
      stderr: """
        geotag: skipped twice.csv: the header has no lat column
        geotag: skipped nolon.csv: the header has no lon column
        geotag: skipped both.csv: the header has more than one lat column
        geotag: skipped taken.csv: the header already has a column named place

        """,
    }
  })
}

test "a log needn't have times" {
  with_rides(() => {
    write_file("ride.csv", "lat,lon\n0,0\n,\n")
    expect run_command(command("ride.csv")).exit_code == 0
    expect labels_of() == [expected_place(0, 0), "bad_position"]
  })
}

test "a row that's cut short costs only that point" {
  with_rides(() => {
    (ride, labeled, points) = each(
      (
        "time,lat,lon\n1,,\n2,51.5",
        "time,lat,lon,place,unresolved\n1,,,,bad_position\n2,51.5,,,bad_position\n",
        2,
      ),
      (
        "time,lat,lon,ele\n1,51.5,-0.1\n2\n3,,,12\n",
        "time,lat,lon,ele,place,unresolved\n1,51.5,-0.1,,,bad_position\n2,,,,,bad_position\n"
          + "3,,,12,,bad_position\n",
        3,
      ),
    )
    write_file("cut.csv", ride)
    expect run_command(command("cut.csv"))
      == CommandResult { stdout: report([tally("cut.csv", unresolved: points)]) }

    expect read_file("labeled/cut.csv") == labeled
  })
}

test "a row with too many cells, or a quote that never closes, skips the log" {
  with_rides(() => {
    write_file("long.csv", each("lat,lon\n51.5\n51,5,0,1\n", "lat,lon\n51.5\n\"51.5"))
    run = run_command(command("long.csv"))
    expect run.exit_code == 1 and run.stderr.starts_with("geotag: skipped long.csv: line 3: ")
    expect run.stdout == report([])
    expect read_file("labeled/long.csv") is none
  })
}

// ## Joined logs

test "joined logs whose coordinates change columns are skipped, and the rest are labeled" {
  with_rides(() => {
    write_file("joined.csv", "lat,lon\n51.5,-0.1\nlon,lat\n-0.1,51.5\n")
    write_file("marked.csv", "lat,lon\n51.5,-0.1\n\u{feff}Longitude,Latitude\n-0.1,51.5\n")
    write_file("shorter.csv", "time,ele,lat,lon\n1,12,51.5,-0.1\ntime,lat,lng\n2,51.5,-0.1\n")
    write_file("monday.csv", "time,lat,lon\n1,51.5,-0.1\n")
    write_cache([mall_row()])
    run = run_command(cached("{any_age} joined.csv marked.csv shorter.csv monday.csv"))
    reason = "line 3: another header puts the coordinates in different columns"
    expect run == CommandResult {
      exit_code: 1,
      stdout: report([tally("monday.csv", labeled: 1)], saved: 1, reused: 1),
      stderr: """
        geotag: skipped joined.csv: {reason}
        geotag: skipped marked.csv: {reason}
        geotag: skipped shorter.csv: {reason}

        """,
    }

    expect io.list_names("labeled") == ["monday.csv"]
  })
}

test "a later header with the same columns is only a bad position, and one heading isn't a header" {
  with_rides(() => {
    write_file("monday.csv", "note,lat,lon\nlon,51.5,-0.1\nremark,Latitude,LNG\n,51.5,-0.1\n")
    write_cache([mall_row()])
    expect run_command(cached("{any_age} monday.csv")) == CommandResult {
      stdout: report([tally("monday.csv", labeled: 2, unresolved: 1)], saved: 2, reused: 2),
    }

    expect labels_of("monday.csv") == [the_mall, "bad_position", the_mall]
  })
}
