// Labels a list of log files, one after another, and reports on them.
import csv
import file_changes { Snapshot }
import io
import system
import web
import ./bridge
import ./cache_file { CacheFile }
import ./label { Label }
import ./messages { shown }
import ./privacy { is_private, mode_of, private_mode }
import ./ride_log { RideLog }
import ./tagger { Tagger }

pub data Job { input: Path, output: Path }

// A reason to refuse the whole run. Only the last can also stop one that has started.
pub type PlanError =
  | not_a_file(Path)
  | same_name(Path, Path)
  | overwrites_a_log(Path)
  | not_labeled(Path)

pub PlanError is Shown {
  fn text(self) -> LogLine {
    match self {
      :not_a_file(path) => "{shown(path)} isn't the name of a file"
      :same_name(first, second) => "{shown(first)} and {shown(second)} would be saved as one file"
      :overwrites_a_log(output) => "{shown(output)} is one of the logs, so choose another --out"
      :not_labeled(output) =>
        "{shown(output)} isn't a labeled log, so move it or choose another --out"
    }
  }
}

// Each labeled log goes in `folder`, under the name of its original.
pub fn plan(logs: [Path], folder: Path) -> List<Job> {
  // There's a job for each log, in order, and all of them have passed the check for overwrites.
  claim if succeeds {
    result.size == logs.size and every i in 0..logs.size { identical(result[i].input, logs[i]) }
  }

  claim if succeeds {
    last refuse_overwrites(checked) returned _ and identical(checked, result[..])
  }

  var jobs = List<Job>(), by_name = Map<List<u8>, Path>()
  for input in logs {
    name = input.name() else fail PlanError.not_a_file(input)
    if by_name.get(name.bytes) is some(earlier) { fail PlanError.same_name(earlier, input) }
    by_name[name.bytes] = input
    jobs.push(Job { input, output: "{folder}/{name}" })
  }

  refuse_overwrites(jobs)
  jobs
}

// This compares the files themselves, since links give one file several paths.
fn refuse_overwrites(jobs: [Job]) {
  inputs = Set.of(jobs.filter_map(job => identity(job.input)))
  for job in jobs {
    if identity(job.output) is some(output) and inputs.has(output) {
      fail PlanError.overwrites_a_log(job.output)
    }

    _ = read_replaceable(job.output)
  }
}

// Returns the labeled log that's at `output`, if any. It fails for any other file, which may be an
// original even if this run wasn't given it. What isn't a file at all is left for the save to
// refuse, since reading a pipe could wait forever.
fn read_replaceable(output: Path) -> List<u8>? {
  if io.stat(output)?.kind != :file { return none }
  file = io.read(output)
  if not ride_log.is_labeled(file) { fail PlanError.not_labeled(output) }
  file
}

// Returns the file's device and inode, or none if there's no such file.
fn identity(path: Path) -> (Int, Int)? { io.stat(path).map(stat => (stat.device, stat.inode)) }

// Returns true unless a log couldn't be read, an earlier one was kept or some point is left with
// `no_answer`. It stops at the first log or answer that can't be saved, since the requests for the
// rest would be wasted too.
pub fn run(jobs: [Job], folder: Path, edit tagger: Tagger, bridging: bridge.Limits?) -> Bool {
  claim never uses files except [files.read, io.lock, save, CacheFile.add]

  // What's saved for a job is its own log, with the labels that were made for that log's points.
  // But an earlier labeled log that's better stays as it is, byte for byte.
  claim before save(path, contents, replaced, _) {
    last read_log(input) returned some(log)
      and jobs.any(job => identical(job, Job { input, output: path }))
      and last Tagger.label_all(_, points) returned findings
      and points == log.points
      and last bridge.labels(given, limits) returned labels
      and given == findings
      and limits == bridging
      and last read_replaceable(checked) returned earlier
      and identical(checked, path)
      and replaced == earlier
      and if earlier is some(file) and log.is_better_labeled_in(file, labels) {
        contents == file
      } else {
        contents == log.labeled_text(labels).bytes
      }
  }

  // Labeling can take hours, so what a save would replace is checked once that's over.
  claim before save(path, _, _, _) {
    after Tagger.label_all(_, _) returned _ {
      any read_replaceable(checked) returned _ { identical(checked, path) }
    }
  }

  // An earlier copy is made private exactly when its own original was found to be.
  claim before save(_, _, _, privately) {
    last read_log(input) returned _
      and last is_private(checked) returned answer
      and identical(checked, input)
      and privately == answer
  }

  // A run isn't called complete if a log wasn't saved, or if a point is left with no answer.
  claim if succeeds and result { save.calls.size == jobs.size and save never failed }
  claim if succeeds and result { RideLog.is_better_labeled_in never returned true }
  claim if succeeds and result {
    every job in jobs {
      any save(path, _, _, _) returned _ { identical(path, job.output) }
    }
  }

  claim if succeeds and result {
    every bridge.labels(_, _) returned labels { not labels.has(:unresolved(:no_answer)) }
  }

  // An offline run sends nothing.
  claim if old tagger.is_offline { web.Client.send never called }

  // Nothing else makes it incomplete.
  claim if succeeds and not result {
    read_log returned none
      or RideLog.is_better_labeled_in returned true
      or any bridge.labels(_, _) returned labels { labels.has(:unresolved(:no_answer)) }
  }

  var total = Tally {}, bridged = 0, is_complete = true
  for job in jobs {
    was_private = is_private(job.input)
    log = read_log(job.input) else {
      is_complete = false
      continue
    }

    findings = tagger.label_all(log.points)
    misses = findings.count(found => found is :missed(_))
    labels = bridge.labels(findings, bridging)
    if labels.has(:unresolved(:no_answer)) { is_complete = false }

    // Otherwise another run could save better labels between the comparison and the save.
    _turn = take_turn(folder)

    // The original may have been made private while it was being labeled.
    privately = was_private or is_private(job.input)

    // The two are never mixed, since the earlier one's tolerance is unknown.
    earlier = read_replaceable(job.output)
    if earlier is some(file) and log.is_better_labeled_in(file, labels) {
      if privately and mode_of(job.output) != private_mode {
        save(job.output, file, earlier, privately)
      }

      Console.line("{shown(job.input)}: kept the earlier labeled log")
      is_complete = false
      continue
    }

    save(job.output, log.labeled_text(labels), earlier, privately)

    var tally = Tally {}
    tally.add(labels)
    total.add(labels)
    bridged += misses - labels.count(label => label is :unresolved(:no_answer))
    Console.line("{shown(job.input)}: {tally}")
  }

  Console.line("Total: {total}")
  Console.line("Requests: {tagger.geocoder.requests} sent, {tagger.saved} saved")
  if tagger.file is some(file) {
    Console.line("Cache: {tagger.reused} reused, {file.added} added")
  }

  if bridging is not none { Console.line("Bridged: {bridged}") }
  is_complete
}

// Waits until no other run is saving in `folder`, and keeps them waiting until the result is
// dropped. Returns none if the folder can't be locked, which needn't stop a save.
fn take_turn(folder: Path) -> io.Lock? {
  io.lock("{folder}/") catch io.Error { reason: :unsupported | :denied, .. } { none }
}

// A new copy is always private. One that replaces `earlier` keeps that file's mode, so that it can
// be shared on purpose, unless it's saved `privately`.
fn save(path: Path, contents: [u8], take earlier: List<u8>?, privately: Bool) {
  claim before io.save_private(to, bytes) {
    (privately or old earlier is none) and identical(to, path) and bytes == contents
  }

  claim before Snapshot.replace_if_unchanged(_, to, bytes, _) {
    not privately and old earlier is not none and identical(to, path) and bytes == contents
  }

  claim if succeeds {
    io.save_private returned _ or Snapshot.replace_if_unchanged returned _
  }

  if privately or earlier is none {
    io.save_private(path, contents)
  } else {
    // If the earlier file went just now, `io.save` would make a public one.
    Snapshot { bytes: earlier }.replace_if_unchanged(path, contents, mode: private_mode)
  }
}

// Reports a log that can't be read, and returns none for it.
fn read_log(path: Path) -> RideLog? {
  text = io.read_text(path) catch e {
    Log.line("geotag: skipped {system.unquoted_line(e.unquoted())}")
    return none
  }

  ride_log.parse(text) catch e {
    reason: LogLine = match e {
      csv.ParseError(problem) => "line {problem.line}: {problem.kind.message()}"
      ride_log.HeaderError(problem) => "{problem}"
    }

    Log.line("geotag: skipped {shown(path)}: {reason}")
    none
  }
}

data Tally { labeled: Int = 0, unresolved: Int = 0 }

fn Tally.add(edit self, labels: [Label]) {
  @labeled += labels.count(label => label is :place(_))
  @unresolved += labels.count(label => label is :unresolved(_))
}

Tally is Shown {
  fn text(self) -> LogLine { "{@labeled} labeled, {@unresolved} unresolved" }
}
