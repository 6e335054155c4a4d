// Saves a ride's labeled log, unless the one from an earlier run is better.
import file_changes { Snapshot }
import io
import ./earlier_log
import ./label { Label }
import ./messages { shown }
import ./privacy { is_private, mode_of, private_mode }
import ./ride_log { RideLog }

// A file that's in the way of a labeled log. It refuses a run, or stops one if it turns up later.
pub data NotLabeled { path: Path }

pub NotLabeled is Shown {
  fn text(self) -> LogLine {
    "{shown(@path)} isn't a labeled log, so move it or choose another --out"
  }
}

// Returns the labeled log that's at `path`, if any. It fails for any other file, which may be an
// original even if this run wasn't given it. What isn't a file at all is left for the save to
// refuse, since reading a pipe could wait forever.
pub fn read_replaceable(path: Path) -> List<u8>? {
  if io.stat(path)?.kind != :file { return none }
  file = io.read(path)
  if not earlier_log.is_labeled(file) { fail NotLabeled { path } }
  file
}

// A log that has been labeled. `was_private` says whether `original` was private when it was read.
pub data LabeledRide { original: Path, was_private: Bool, log: RideLog, labels: List<Label> }

pub type Choice = saved | kept

// Saves the ride at `path`, which is in `folder`, or keeps the labeled log that's there if that's
// better. The two are never mixed, since the earlier one's tolerance is unknown.
pub fn save_or_keep(ride: LabeledRide, path: Path, folder: Path) -> Choice {
  claim never uses files except [files.read, io.lock, save, keep]

  // What's saved is the ride's own log with its own labels, once what it replaces has been checked
  // and wasn't found better.
  claim before save(to, contents, replaced, _) {
    was_read_from(path, replaced)
      and identical(to, path)
      and contents == ride.log.labeled_text(ride.labels).bytes
      and not (replaced is some(file) and earlier_log.is_better(file, ride.log, ride.labels))
  }

  // An earlier labeled log that's better stays as it is, byte for byte.
  claim before keep(to, file, _) {
    was_read_from(path, file)
      and identical(to, path)
      and earlier_log.is_better(file, ride.log, ride.labels)
  }

  // An earlier copy is made private exactly when its own original was found to be.
  claim before save(_, _, _, is_ride_private) { is_latest_privacy(ride, is_ride_private) }
  claim before keep(_, _, is_ride_private) { is_latest_privacy(ride, is_ride_private) }

  // The result says which of the two was done.
  claim if succeeds {
    save.calls.size == (if result is :saved { 1 } else { 0 })
      and save never failed
      and (earlier_log.is_better returned true) == (result is :kept)
  }

  // Otherwise another run could save better labels between the comparison and the save.
  _turn = take_turn(folder)

  // The original may have been made private while it was being labeled.
  is_ride_private = ride.was_private or is_private(ride.original)

  earlier = read_replaceable(path)
  if earlier is some(file) and earlier_log.is_better(file, ride.log, ride.labels) {
    keep(path, file, is_ride_private)
    return :kept
  }

  save(path, ride.log.labeled_text(ride.labels), earlier, is_ride_private)
  :saved
}

// Waits until no other run is saving in `folder`, and keeps them waiting until the result is
// dropped. Returns none if the folder can't be locked, which needn't stop a save.
fn take_turn(folder: Path) -> io.Lock? {
  // Without the slash, a folder that has gone would be replaced by an empty file to lock.
  io.lock("{folder}/") catch io.Error { reason: :unsupported | :denied, .. } { none }
}

// A new copy is always private. One that replaces `earlier` keeps that file's mode, so that it can
// be shared on purpose, unless its ride is private.
fn save(path: Path, contents: [u8], take earlier: List<u8>?, is_ride_private: Bool) {
  claim before io.save_private(to, bytes) {
    (is_ride_private or old earlier is none) and identical(to, path) and bytes == contents
  }

  claim before Snapshot.replace_if_unchanged(_, to, bytes, _) {
    not is_ride_private and old earlier is not none and identical(to, path) and bytes == contents
  }

  claim if succeeds {
    io.save_private returned _ or Snapshot.replace_if_unchanged returned _
  }

  if is_ride_private or earlier is none {
    io.save_private(path, contents)
  } else {
    // If the earlier file went just now, `io.save` would make a public one.
    Snapshot { bytes: earlier }.replace_if_unchanged(path, contents, mode: private_mode)
  }
}

// Leaves the `earlier` labeled log as it is, apart from making it private if its ride is.
fn keep(path: Path, earlier: [u8], is_ride_private: Bool) {
  claim never uses files except [files.read, io.save_private]
  claim before io.save_private(to, bytes) {
    is_ride_private and identical(to, path) and bytes == earlier
  }

  if is_ride_private and mode_of(path) != private_mode { io.save_private(path, earlier) }
}

// ## What the claims mean

// The latest check for a file that may be replaced was of `path`, and found `earlier` there.
spec fn was_read_from(path: Path, earlier: [u8]?) -> Bool {
  last read_replaceable(checked) returned found and identical(checked, path) and found == earlier
}

// A ride that was private when it was read still counts as private. Any other is as the latest look
// at its original found it.
spec fn is_latest_privacy(ride: LabeledRide, is_ride_private: Bool) -> Bool {
  if ride.was_private {
    is_ride_private
  } else {
    last is_private(checked) returned answer
      and identical(checked, ride.original)
      and is_ride_private == answer
  }
}
