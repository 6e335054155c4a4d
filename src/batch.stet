// Labels a list of log files, one after another, and reports on them.
import csv
import io
import system
import web
import ./bridge
import ./cache_file { CacheFile }
import ./messages { shown }
import ./output_file { LabeledRide }
import ./privacy { is_private }
import ./report { Outcome, Report, Tally }
import ./ride_log { RideLog }
import ./tagger { Tagger }

pub data Job { input: Path, output: Path }

// A reason to refuse the whole run, before it has begun.
pub type PlanError = not_a_file(Path) | same_name(Path, Path) | overwrites_a_log(Path)

pub PlanError is Shown {
  fn text(self) -> LogLine {
    match self {
      :not_a_file(path) => "{shown(path)} isn't the name of a file"
      :same_name(first, second) => "{shown(first)} and {shown(second)} would be saved as one file"
      :overwrites_a_log(output) => "{shown(output)} is one of the logs, so choose another --out"
    }
  }
}

// Each labeled log goes in `folder`, under the name of its original.
pub fn plan(logs: [Path], folder: Path) -> List<Job> {
  // There's a job for each log, in order, and all of them have passed the check for overwrites.
  claim if succeeds {
    result.size == logs.size and every i in 0..logs.size { identical(result[i].input, logs[i]) }
  }

  claim if succeeds {
    last refuse_overwrites(checked) returned _ and identical(checked, result[..])
  }

  var jobs = List<Job>(), by_name = Map<List<u8>, Path>()
  for input in logs {
    name = input.name() else fail PlanError.not_a_file(input)
    if by_name.get(name.bytes) is some(earlier) { fail PlanError.same_name(earlier, input) }
    by_name[name.bytes] = input
    jobs.push(Job { input, output: "{folder}/{name}" })
  }

  refuse_overwrites(jobs)
  jobs
}

// This compares the files themselves, since links give one file several paths.
fn refuse_overwrites(jobs: [Job]) {
  inputs = Set.of(jobs.filter_map(job => identity(job.input)))
  for job in jobs {
    if identity(job.output) is some(output) and inputs.has(output) {
      fail PlanError.overwrites_a_log(job.output)
    }

    _ = output_file.read_replaceable(job.output)
  }
}

// Returns the file's device and inode, or none if there's no such file.
fn identity(path: Path) -> (Int, Int)? { io.stat(path).map(stat => (stat.device, stat.inode)) }

// Returns true unless a log couldn't be read, an earlier one was kept or some point is left with
// `no_answer`. It stops at the first log or answer that can't be saved, since the requests for the
// rest would be wasted too.
pub fn run(jobs: [Job], folder: Path, edit tagger: Tagger, bridging: bridge.Limits?) -> Bool {
  claim never uses files except [run_job]
  claim before run_job(job, _, _, limits) {
    jobs.any(planned => identical(planned, job)) and limits == bridging
  }

  // Every job is run, and the run is complete exactly when each was saved with every answer.
  claim if succeeds { run_job.calls.size == jobs.size and run_job never failed }
  claim if succeeds {
    every job in jobs {
      any run_job(done, _, _, _) returned _ { identical(done, job) }
    }
  }

  claim if succeeds {
    result == every run_job(_, _, _, _) returned outcome {
      outcome is :saved(_, has_every_answer) and has_every_answer
    }
  }

  // An offline run sends nothing.
  claim if old tagger.is_offline { web.Client.send never called }

  var report = Report(), is_complete = true
  for job in jobs {
    outcome = run_job(job, folder, edit tagger, bridging)
    report.add(job.input, outcome)
    if not outcome.is_complete() { is_complete = false }
  }

  report.print_totals(tagger, is_bridging: bridging is not none)
  is_complete
}

// Reads and labels one log, and saves it unless its earlier labeled log is better.
fn run_job(job: Job, folder: Path, edit tagger: Tagger, bridging: bridge.Limits?) -> Outcome {
  claim never uses files except [files.read, output_file.save_or_keep, CacheFile.add]

  // What goes to the job's output is its own log, with the labels that were made for that log's
  // points, and whether its own original was found to be private.
  claim before output_file.save_or_keep(ride, path, _) {
    identical(path, job.output)
      and last is_private(job.input) returned was_private
      and last read_log(job.input) returned some(log)
      and last Tagger.label_all(_, points) returned findings
      and points == log.points
      and last bridge.labels(findings, bridging) returned labels
      and identical(ride, LabeledRide { original: job.input, was_private, log, labels })
  }

  // The outcome is what happened to the log, and says whether a point is left with no answer.
  claim output_file.save_or_keep.calls.size <= 1 and bridge.labels.calls.size <= 1
  claim if succeeds {
    match result {
      :skipped => read_log returned none
      :kept => output_file.save_or_keep returned :kept
      :saved(_, has_every_answer) => output_file.save_or_keep returned :saved
        and last bridge.labels returned labels
        and has_every_answer == not labels.has(:unresolved(:no_answer))
    }
  }

  was_private = is_private(job.input)
  log = read_log(job.input) else return :skipped
  findings = tagger.label_all(log.points)
  labels = bridge.labels(findings, bridging)

  // Counting first frees the findings before the save, when the most memory is in use.
  tally = Tally.of(findings, labels)
  has_every_answer = not labels.has(:unresolved(:no_answer))

  ride = LabeledRide { original: job.input, was_private, log, labels }
  match output_file.save_or_keep(ride, job.output, folder) {
    :kept => :kept
    :saved => :saved(tally, has_every_answer)
  }
}

// Reports a log that can't be read, and returns none for it.
fn read_log(path: Path) -> RideLog? {
  text = io.read_text(path) catch e {
    Log.line("geotag: skipped {system.unquoted_line(e.unquoted())}")
    return none
  }

  ride_log.parse(text) catch e {
    reason: LogLine = match e {
      csv.ParseError(problem) => "line {problem.line}: {problem.kind.message()}"
      ride_log.HeaderError(problem) => "{problem}"
    }

    Log.line("geotag: skipped {shown(path)}: {reason}")
    none
  }
}
