// Labels a list of log files, one after another, and reports on them.
import csv
import io
import system
import web
import ./bridge
import ./cache_file { CacheFile }
import ./label { Label }
import ./messages { shown }
import ./output_file { LabeledRide }
import ./privacy { is_private }
import ./ride_log { RideLog }
import ./tagger { Tagger }

pub data Job { input: Path, output: Path }

// A reason to refuse the whole run, before it has begun.
pub type PlanError = not_a_file(Path) | same_name(Path, Path) | overwrites_a_log(Path)

pub PlanError is Shown {
  fn text(self) -> LogLine {
    match self {
      :not_a_file(path) => "{shown(path)} isn't the name of a file"
      :same_name(first, second) => "{shown(first)} and {shown(second)} would be saved as one file"
      :overwrites_a_log(output) => "{shown(output)} is one of the logs, so choose another --out"
    }
  }
}

// Each labeled log goes in `folder`, under the name of its original.
pub fn plan(logs: [Path], folder: Path) -> List<Job> {
  // There's a job for each log, in order, and all of them have passed the check for overwrites.
  claim if succeeds {
    result.size == logs.size and every i in 0..logs.size { identical(result[i].input, logs[i]) }
  }

  claim if succeeds {
    last refuse_overwrites(checked) returned _ and identical(checked, result[..])
  }

  var jobs = List<Job>(), by_name = Map<List<u8>, Path>()
  for input in logs {
    name = input.name() else fail PlanError.not_a_file(input)
    if by_name.get(name.bytes) is some(earlier) { fail PlanError.same_name(earlier, input) }
    by_name[name.bytes] = input
    jobs.push(Job { input, output: "{folder}/{name}" })
  }

  refuse_overwrites(jobs)
  jobs
}

// This compares the files themselves, since links give one file several paths.
fn refuse_overwrites(jobs: [Job]) {
  inputs = Set.of(jobs.filter_map(job => identity(job.input)))
  for job in jobs {
    if identity(job.output) is some(output) and inputs.has(output) {
      fail PlanError.overwrites_a_log(job.output)
    }

    _ = output_file.read_replaceable(job.output)
  }
}

// Returns the file's device and inode, or none if there's no such file.
fn identity(path: Path) -> (Int, Int)? { io.stat(path).map(stat => (stat.device, stat.inode)) }

// Returns true unless a log couldn't be read, an earlier one was kept or some point is left with
// `no_answer`. It stops at the first log or answer that can't be saved, since the requests for the
// rest would be wasted too.
pub fn run(jobs: [Job], folder: Path, edit tagger: Tagger, bridging: bridge.Limits?) -> Bool {
  claim never uses files except [files.read, output_file.save_or_keep, CacheFile.add]

  // What goes to a job's output is its own log, with the labels that were made for that log's
  // points, and whether its own original was found to be private.
  claim before output_file.save_or_keep(ride, path, _) {
    last read_log(input) returned some(log)
      and jobs.any(job => identical(job, Job { input, output: path }))
      and last is_private(checked) returned answer
      and identical(checked, input)
      and last Tagger.label_all(_, points) returned findings
      and points == log.points
      and last bridge.labels(given, limits) returned labels
      and given == findings
      and limits == bridging
      and identical(ride, LabeledRide { original: input, was_private: answer, log, labels })
  }

  // A run isn't called complete if a log wasn't saved, or if a point is left with no answer.
  claim if succeeds and result {
    output_file.save_or_keep.calls.size == jobs.size
      and output_file.save_or_keep never failed
      and output_file.save_or_keep never returned :kept
  }

  claim if succeeds and result {
    every job in jobs {
      any output_file.save_or_keep(_, path, _) returned :saved { identical(path, job.output) }
    }
  }

  claim if succeeds and result {
    every bridge.labels(_, _) returned labels { not labels.has(:unresolved(:no_answer)) }
  }

  // An offline run sends nothing.
  claim if old tagger.is_offline { web.Client.send never called }

  // Nothing else makes it incomplete.
  claim if succeeds and not result {
    read_log returned none
      or output_file.save_or_keep returned :kept
      or any bridge.labels(_, _) returned labels { labels.has(:unresolved(:no_answer)) }
  }

  var total = Tally {}, bridged = 0, is_complete = true
  for job in jobs {
    was_private = is_private(job.input)
    log = read_log(job.input) else {
      is_complete = false
      continue
    }

    findings = tagger.label_all(log.points)
    misses = findings.count(found => found is :missed(_))
    labels = bridge.labels(findings, bridging)
    if labels.has(:unresolved(:no_answer)) { is_complete = false }

    ride = LabeledRide { original: job.input, was_private, log, labels }
    if output_file.save_or_keep(ride, job.output, folder) is :kept {
      Console.line("{shown(job.input)}: kept the earlier labeled log")
      is_complete = false
      continue
    }

    var tally = Tally {}
    tally.add(ride.labels)
    total.add(ride.labels)
    bridged += misses - ride.labels.count(label => label is :unresolved(:no_answer))
    Console.line("{shown(job.input)}: {tally}")
  }

  Console.line("Total: {total}")
  Console.line("Requests: {tagger.geocoder.requests} sent, {tagger.saved} saved")
  if tagger.file is some(file) {
    Console.line("Cache: {tagger.reused} reused, {file.added} added")
  }

  if bridging is not none { Console.line("Bridged: {bridged}") }
  is_complete
}

// Reports a log that can't be read, and returns none for it.
fn read_log(path: Path) -> RideLog? {
  text = io.read_text(path) catch e {
    Log.line("geotag: skipped {system.unquoted_line(e.unquoted())}")
    return none
  }

  ride_log.parse(text) catch e {
    reason: LogLine = match e {
      csv.ParseError(problem) => "line {problem.line}: {problem.kind.message()}"
      ride_log.HeaderError(problem) => "{problem}"
    }

    Log.line("geotag: skipped {shown(path)}: {reason}")
    none
  }
}

data Tally { labeled: Int = 0, unresolved: Int = 0 }

fn Tally.add(edit self, labels: [Label]) {
  @labeled += labels.count(label => label is :place(_))
  @unresolved += labels.count(label => label is :unresolved(_))
}

Tally is Shown {
  fn text(self) -> LogLine { "{@labeled} labeled, {@unresolved} unresolved" }
}
