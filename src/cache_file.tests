import system { FakeDisk }
import time
import ./cache_rows { header }

with Fs, Disk, FileInfo, FileControl = FakeDisk.new()

const path: Path = "places.cache"
const spot = Position { latitude: 1, longitude: -2 }
const earlier = "http://other,51.510058,-0.100197,2026-06-01T08:00:00Z,Camden\n"

fn mode() -> Int? { file_details.metadata(path, follow: true)?.mode }

fn write_cache(text: Str, with_mode: Int) {
  io.save(path, text)
  file_details.chmod(path, with_mode)
}

fn added_line() -> Text {
  "http://nas,0.000001,-0.000002,{time.Timestamp.of(Clock.now().round_down(1s))},Mall\n"
}

fn add_one() {
  var (file, _) = open(path, "http://nas", others: [])
  file.add(spot, :place("Mall"))
  expect file.added == 1
}

test "a file that's missing, empty or cut in its header is started afresh" {
  if each(false, true) { write_cache(header[..each(0..header.size)], 0o644) }
  add_one()
  expect io.read_text(path) == header + added_line() and mode() == 0o600
}

test "a row is added after the whole rows, and privately, whatever the mode was" {
  write_cache(header + earlier + earlier[..each(0..earlier.size)], each(0o400, 0o444, 0o666, 0o700))
  add_one()
  expect io.read_text(path) == header + earlier + added_line() and mode() == 0o600
}

test "a file that's made public during a run is made private before the next row" {
  var (file, _) = open(path, "http://nas", others: [])
  for _ in 0..2 {
    file_details.chmod(path, 0o644)
    file.add(spot, :place("Mall"))
    expect mode() == 0o600
  }
}

test "a file that can't be made private gets no rows" {
  write_cache(header, 0o644)
  Fs.fixed_mode = 0o755
  expect add_one() fails io.Error { .. }
  expect io.read_text(path) == header
}

test "a file that's refused keeps its bytes and its mode" {
  (text, damage) = each(
    (Text("time,lat,lon\n1,48.8,2.3"), Damage.other_header),
    ("{header}oops\n{earlier}http://", Damage.bad_row(2)),
  )
  before = each(0o444, 0o644)
  write_cache(text, before)
  expect add_one() fails Refusal { problem: :damaged(damage), .. }
  expect io.read_text(path) == text and mode() == before
}

test "a cache can't be another of the run's files, by any name" {
  io.make_folders("rides")
  other: Path = "rides/monday.csv"
  exists = each(false, true)
  if exists { io.save(other, "") }
  match each(0..4) {
    0 => file_details.make_symlink(other, path)
    1 => {
      file_details.make_symlink(other, "between")
      file_details.make_symlink("between", path)
    }
    2 => if exists { file_details.make_hard_link(other, path) } else { return }
    else => {
      if exists { io.rename(other, path) }
      file_details.make_symlink(each("../places.cache", "/here/places.cache"), other)
    }
  }

  expect open(path, "http://nas", ["tuesday.csv", other]) fails Refusal { problem: :same_as(_), .. }
  expect io.stat(other)?.size == if exists { 0 } else { none }
  expect mode() == if exists { 0o644 } else { none }
}

test "a missing output isn't taken for a cache on a disk that ignores case" {
  Fs.ignores_case = true
  expect open(path, "http://nas", ["Places.Cache"]) fails Refusal { problem: :same_as(_), .. }
  expect not io.exists(path)
}

test "a cache can be behind a link, even if it's missing or read-only" {
  if each(false, true) {
    io.save("real.cache", header)
    file_details.chmod("real.cache", 0o444)
  }

  file_details.make_symlink("real.cache", path)
  add_one()
  expect io.read_text("real.cache") == header + added_line() and mode() == 0o600
}

test "a file can't be opened again until it's dropped" {
  first = open(path, "http://nas", others: [])
  expect add_one() fails Refusal { problem: :in_use, .. }
  _ = take first
  add_one()
}

test "an answer that was added survives a power cut, even behind a link" {
  if each(false, true) {
    io.make_folders("elsewhere")
    file_details.make_symlink("elsewhere/real.cache", path)
    io.sync_parent(path)
  }

  add_one()
  Disk.restart(each(0..10))
  expect io.read_text(path) == header + added_line() and mode() == 0o600
}

test "an answer isn't counted as added if the file has been replaced" {
  var (file, _) = open(path, "http://nas", others: [])
  file_details.chmod(path, each(0o600, 0o644))
  write_cache("time,lat,lon\n", 0o644)
  expect file.add(spot, :place("Mall")) fails io.Error { reason: :changed, .. }
  expect file.added == 0 and io.read_text(path) == "time,lat,lon\n" and mode() == 0o644
}

test "a power cut at any point leaves a file that can be used, even if a row spans two blocks" {
  padding = "{earlier.trim()}{"n".repeat(each(3975, 4005))}\n"
  is_new = each(false, true)
  if not is_new { write_cache(header + padding, 0o600) }
  Disk.power_loss_after = each(0..12)
  add_one() catch _ {}
  Disk.restart(each(0..40))

  (_, rows) = open(path, "http://nas", others: [])
  added = rows[if is_new { 0 } else { 1 }..]
  expect added.size <= 1 and added.all(row => row.line() == added_line())
}
