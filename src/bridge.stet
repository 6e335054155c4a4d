// Fills short gaps of `no_answer` that have the same place on both sides.
//
// A short gap may still go far from that road, or outlast the answer for it. So each of its points
// is only bridged by an answer that's within the tolerance of it, and hasn't expired.
import ./finding { Finding, Lookup, Miss }
import ./grid { Tolerance }
import ./label { Label }
import ./tagger { CacheAge }

pub type GapSize = Int where it >= 1, "must be at least 1"

pub data Limits { max_rows: GapSize, tolerance: Tolerance, max_age: CacheAge }

// Returns a label for each of one log's findings. Without `limits`, nothing is bridged.
pub fn labels(findings: [Finding], limits: Limits?) -> List<Label> uses nothing {
  var result = findings.map(found => found.label())
  if limits is some(given) { fill_gaps(edit result, findings, given) }
  result
}

fn fill_gaps(edit labels: List<Label>, findings: [Finding], limits: Limits) {
  var start = 0  // The rows from `start` up to `end` are all misses.
  for end, found in findings {
    if found is :missed(_) { continue }

    if 0 < start < end
        and end - start <= limits.max_rows
        and findings[start - 1] is :answered(before)
        and found is :answered(after)
        and before.label is :place(_)
        and before.label == after.label {
      for i in start..end {
        if findings[i] is :missed(miss)
            and (limits.allow(before, miss) or limits.allow(after, miss)) {
          labels[i] = before.label
        }
      }
    }

    start = end + 1
  }
}

// Returns true if `answer` is near enough and young enough to label the point that was missed.
fn Limits.allow(self, answer: Lookup, miss: Miss) -> Bool {
  if answer.stored is some(stored)
      and (miss.date - stored.answered >= @max_age or miss.time >= stored.expires) {
    return false
  }

  grid.is_near(miss.point, answer.spot, @tolerance)
}
