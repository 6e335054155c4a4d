// Who can read the labeled logs that a whole run saves.
import file_details
import io
import system
import tasks
import server/scenarios { Peers, read_file, run_command, set_peer, write_file }
import ./helpers {
  Nominatim, at_each_file_operation, command, labeled_at_the_mall, labeled_monday, mode_of,
  with_rides,
}

with scenarios, Peers = Nominatim {}

test "a new labeled copy is private, whether or not its ride is" {
  with_rides(() => {
    file_details.chmod("rides/monday.csv", 0o600)
    expect run_command(command("rides/monday.csv rides/tuesday.csv")).exit_code == 0
    expect read_file("labeled/monday.csv") == labeled_monday
    expect mode_of("labeled/monday.csv") == 0o600
    expect mode_of("labeled/tuesday.csv") == 0o600
  })
}

test "a ride that's only private by its folder gets a private copy" {
  with_rides(() => {
    file_details.chmod("rides", 0o700)
    expect run_command(command("rides/monday.csv")).exit_code == 0
    expect mode_of("rides/monday.csv") == 0o644 and mode_of("labeled") == 0o755
    expect mode_of("labeled/monday.csv") == 0o600
  })
}

test "a copy is private unless it's replaced or kept, and everyone may read its original" {
  with_rides(() => {
    // As root, the run can read a log that its owner may not.
    scenarios.main_host().edit_disk(disk => { disk.ignores_modes = true })
    (owner, group, others) = (each(0, 4, 7), each(3, 4, 6), each(0, 3, 4))
    file_details.chmod("rides/monday.csv", owner * 64 + group * 8 + others)
    earlier_mode: Int? = each(none, 0o600, 0o640, 0o666)
    if earlier_mode is some(mode) {
      write_file("labeled/monday.csv", labeled_monday)
      file_details.chmod("labeled/monday.csv", mode)
      if each(false, true) { set_peer("nominatim", :down) }
    }

    _ = run_command(command("rides/monday.csv"))
    is_public = min(owner, min(group, others)) >= 4
    expect read_file("labeled/monday.csv") == labeled_monday
    expect mode_of("labeled/monday.csv") == if is_public { earlier_mode else 0o600 } else { 0o600 }
  })
}

// Only a copy that replaces a shared one shows whether its ride was taken to be private.
fn write_shared_copy(path: Str) {
  write_file(path, labeled_at_the_mall)
  expect mode_of(system.any_path(path)) == 0o644
}

test "a ride is private if it's so when it's read or when it's saved, even behind a link" {
  with_rides(() => {
    file_details.make_symlink("rides/monday.csv", "latest.csv")
    write_shared_copy("labeled/latest.csv")
    (at_first, later) = each((0o600, 0o644), (0o644, 0o600))
    file_details.chmod("rides/monday.csv", at_first)
    run = scenarios.start_command(command("latest.csv"))
    _ = tasks.sleep(750ms)
    file_details.chmod("rides/monday.csv", later)
    expect run.wait_for_exit(1m) == 0 and mode_of("labeled/latest.csv") == 0o600
  })
}

test "a ride that's moved away during the run stays as private as it was" {
  with_rides(() => {
    mode = each(0o600, 0o644)
    write_shared_copy("labeled/monday.csv")
    file_details.chmod("rides/monday.csv", mode)
    run = scenarios.start_command(command("rides/monday.csv"))
    _ = tasks.sleep(750ms)
    io.rename("rides/monday.csv", "rides/moved.csv")
    expect run.wait_for_exit(1m) == 0 and mode_of("labeled/monday.csv") == mode
  })
}

// ## During a save

fn exposed_copies() -> List<Text> {
  io.list_names("labeled").filter(name => mode_of("labeled/{name}") != 0o600)
}

test "at no moment of the save can anyone else open a private ride's new copy" {
  with_rides(() => {
    file_details.chmod("rides/monday.csv", 0o600)
    io.make_folders("labeled")
    if each(false, true) { write_file("labeled/monday.csv", labeled_at_the_mall) }
    (run, exposed) = at_each_file_operation(
      () => run_command(command("rides/monday.csv")),
      _ => io.list_names("labeled").filter(name => {
        mode_of("labeled/{name}") != 0o600 and read_file("labeled/{name}") != labeled_at_the_mall
      }),
    )

    if exposed is some(names) { expect names.is_empty() }
    expect run.exit_code == 0 and mode_of("labeled/monday.csv") == 0o600
  })
}

test "at no moment can anyone else open a new copy, even if an earlier one goes during the save" {
  with_rides(() => {
    io.make_folders("labeled")
    has_earlier = each(false, true)
    if has_earlier { io.save_private("labeled/monday.csv", labeled_at_the_mall) }
    (run, exposed) = at_each_file_operation(
      () => run_command(command("rides/monday.csv")),
      _ => {
        if read_file("labeled/monday.csv") == labeled_at_the_mall {
          io.remove("labeled/monday.csv")
        }

        exposed_copies()
      },
    )

    if exposed is some(names) { expect names.is_empty() }
    expect exposed_copies().is_empty()

    // A file that goes just as it's read or replaced refuses the run, or stops it if it has begun.
    if run.exit_code == 0 {
      expect read_file("labeled/monday.csv") == labeled_monday
    } else {
      expect has_earlier and read_file("labeled/monday.csv") is none
      expect run.exit_code == if Peers.arrivals.is_empty() { 2 } else { 3 }
    }
  })
}
