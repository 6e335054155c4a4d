// Judges a labeled log that an earlier run left, against the labels that this run has made.
import csv
import ./label { Label, Reason }
import ./ride_log { RideLog, label_columns }

// Returns true if a file has the header of a labeled log, which `ride_log.parse` never accepts.
pub fn is_labeled(file: [u8]) -> Bool {
  text = file.utf8_lossy()
  var reader = csv.reader(text, ',')
  has_header = reader.next() catch _ { false }
  has_header and reader.row.last_items(label_columns.size) == label_columns
}

// Returns true if `file` is a labeled copy of this very `log` that has fewer `no_answer` than
// `labels`, or has a place when they have none.
pub fn is_better(file: [u8], log: RideLog, labels: [Label]) -> Bool {
  // A run that got every answer, and any place, always replaces the file.
  claim if result {
    labels.has(:unresolved(:no_answer)) or labels.all(label => label is :unresolved(_))
  }

  // A copy that has a place is never worse than labels that have none.
  claim if summarize(file, log) is some(earlier) and earlier.has_place {
    result or any label in labels { label is :place(_) }
  }

  unanswered = labels.count(label => label is :unresolved(:no_answer))
  has_place = labels.any(label => label is :place(_))

  // No copy could be better than these labels, so the usual run is spared parsing the whole file.
  if unanswered == 0 and has_place { return false }

  earlier = summarize(file, log) else return false
  earlier.unanswered < unanswered or (earlier.has_place and not has_place)
}

// `unanswered` counts a labeled log's `no_answer` rows.
data Summary { unanswered: Size, has_place: Bool }

// Returns none unless `file` is a labeled copy of `log`.
fn summarize(file: [u8], log: RideLog) -> Summary? {
  table = csv.rows(file.utf8_lossy(), ',') catch _ { return none }
  if table.size != log.points.size + 1 or table[0] != log.columns + label_columns { return none }

  rows = table[1..]
  for i, row in rows {
    if row.size != table[0].size or row[..log.columns.size] != log.points[i].cells { return none }
  }

  Summary {
    unanswered: rows.count(row => row.last() == Reason.no_answer.name),
    has_place: rows.any(row => not row[log.columns.size].is_blank()),
  }
}
