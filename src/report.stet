// Counts a run's labels, and prints a line for each log and then the totals.
import ./finding { Finding }
import ./label { Label }
import ./messages { shown }
import ./tagger { Tagger }

// `bridged` counts those of the labeled points that had no answer of their own.
pub data Tally { labeled: Int = 0, unresolved: Int = 0, bridged: Int = 0 }

// Counts one log's labels, each of which was made from the finding in the same place.
pub fn Tally.of(findings: [Finding], labels: [Label]) -> Tally {
  require labels.size == findings.size

  var tally = Tally {}
  for i, label in labels {
    match label {
      :place(_) => {
        tally.labeled += 1
        if findings[i] is :missed(_) { tally.bridged += 1 }
      }
      :unresolved(_) => tally.unresolved += 1
    }
  }

  tally
}

pub Tally is Shown {
  fn text(self) -> LogLine { "{@labeled} labeled, {@unresolved} unresolved" }
}

// What became of one log.
pub type Outcome =
  | skipped  // It couldn't be read.
  | kept     // Its earlier labeled log was better.
  | saved(tally: Tally, has_every_answer: Bool)

pub fn Outcome.is_complete(self) -> Bool {
  self is :saved(_, has_every_answer) and has_every_answer
}

// `total` only counts the logs that were saved.
pub type Report { total: Tally }

pub fn Report.new() -> Report { Report { total: Tally {} } }

// Prints the log's line at once, since the next log may take hours.
pub fn Report.add(edit self, log: Path, outcome: Outcome) {
  match outcome {
    :skipped => {}  // Standard error has already said why.
    :kept => Console.line("{shown(log)}: kept the earlier labeled log")
    :saved(tally, _) => {
      Console.line("{shown(log)}: {tally}")
      @total.labeled += tally.labeled
      @total.unresolved += tally.unresolved
      @total.bridged += tally.bridged
    }
  }
}

pub fn Report.print_totals(self, tagger: Tagger, is_bridging: Bool) {
  Console.line("Total: {@total}")
  Console.line("Requests: {tagger.geocoder.requests} sent, {tagger.saved} saved")
  if tagger.file is some(file) {
    Console.line("Cache: {tagger.reused} reused, {file.added} added")
  }

  if is_bridging { Console.line("Bridged: {@total.bridged}") }
}
