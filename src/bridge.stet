// Fills short gaps of `no_answer` that have the same place on both sides.
//
// A short gap may still go far from that road, or outlast the answer for it. So each of its points
// is only bridged by an answer that's within the tolerance of it, and hasn't expired.
import ./finding { Finding, Lookup, Miss }
import ./grid { Tolerance }
import ./label { Label }
import ./ride_log { Point }
import ./tagger { CacheAge, Tagger }

pub type GapSize = Int where it >= 1, "must be at least 1"

pub data Limits { max_rows: GapSize, tolerance: Tolerance, max_age: CacheAge }

// Returns a label for each of one log's findings. Without `limits`, nothing is bridged.
pub fn labels(findings: [Finding], limits: Limits?) -> List<Label> uses nothing {
  claim result.size == findings.size

  // Only a point that would have been `no_answer` is ever changed.
  claim every i in 0..findings.size {
    if limits is none or findings[i].label() is not :unresolved(:no_answer) {
      result[i] == findings[i].label()
    }
  }

  // Each point that can be bridged gets the place, and no other is changed.
  claim if limits is some(given) { is_bridged_up_to(findings.size, result, findings, given) }
  claim if limits is some(given) { has_only_bridges(result, findings, given) }

  var result = findings.map(found => found.label())
  if limits is some(given) { fill_gaps(edit result, findings, given) }
  result
}

fn fill_gaps(edit labels: List<Label>, findings: [Finding], limits: Limits) {
  proved require labels.size == findings.size
  proved require every i in 0..findings.size { labels[i] == findings[i].label() }

  claim labels.size == findings.size
  claim is_bridged_up_to(findings.size, labels, findings, limits)
  claim has_only_bridges(labels, findings, limits)

  var start = 0
  for end, found in findings {
    invariant labels.size == findings.size and 0 <= start <= end
    invariant start == 0 or findings[start - 1] is not :missed(_)

    // The gap that's open begins at `start`.
    invariant every i in start..end { findings[i] is :missed(_) }

    // The gaps before it are done.
    invariant is_bridged_up_to(end, labels, findings, limits)

    // Nothing else has changed.
    invariant has_only_bridges(labels, findings, limits)

    if found is :missed(_) { continue }
    if 0 < start < end { fill_gap(edit labels, findings, start, end, limits) }
    start = end + 1
  }
}

// The gap is the rows from `start` up to, but not including, `end`.
fn fill_gap(edit labels: List<Label>, findings: [Finding], start: Int, end: Int, limits: Limits) {
  proved require labels.size == findings.size and 0 < start < end < findings.size
  proved require every i in start..end { findings[i] is :missed(_) }

  claim labels.size == findings.size
  claim every i in 0..findings.size {
    labels[i]
      == if can_bridge(findings, start - 1, i, end, limits) {
        findings[end].label()
      } else {
        (old labels)[i]
      }
  }

  (:answered(before), :answered(after)) = (findings[start - 1], findings[end]) else return
  if before.label is not :place(_) or before.label != after.label { return }
  if end - start > limits.max_rows { return }

  for i in start..end {
    if findings[i] is :missed(miss) and (limits.allow(before, miss) or limits.allow(after, miss)) {
      labels[i] = after.label
    }
  }
}

// Returns true if `answer` is near enough and young enough to label the point that was missed.
fn Limits.allow(self, answer: Lookup, miss: Miss) -> Bool {
  claim result == is_in_reach(answer, miss, self)

  if answer.stored is some(stored)
      and (miss.date - stored.answered >= @max_age or miss.time >= stored.expires) {
    return false
  }

  grid.is_near(miss.point, answer.spot, @tolerance)
}

// ## What the claims mean

// Row `i` is in a short gap between rows `before` and `after`, which have the same place, and one
// of their answers is in reach of it.
spec fn can_bridge(findings: [Finding], before: Int, i: Int, after: Int, limits: Limits) -> Bool {
  0 <= before < i < after < findings.size
    and after - before - 1 <= limits.max_rows
    and (every row in before + 1..after { findings[row] is :missed(_) })
    and findings[before] is :answered(first)
    and findings[after] is :answered(last)
    and first.label is :place(_)
    and first.label == last.label
    and findings[i] is :missed(miss)
    and (is_in_reach(first, miss, limits) or is_in_reach(last, miss, limits))
}

spec fn is_in_reach(answer: Lookup, miss: Miss, limits: Limits) -> Bool {
  grid.is_no_further(miss.point, answer.spot, limits.tolerance)
    and if answer.stored is some(stored) {
      miss.date - stored.answered < limits.max_age and miss.time < stored.expires
    }
}

// Every point that can be bridged has its place, in the gaps that close before row `end`.
spec fn is_bridged_up_to(end: Int, labels: [Label], findings: [Finding], limits: Limits) -> Bool {
  labels.size == findings.size and every after in 0..end, i in 0..after, before in 0..i {
    if can_bridge(findings, before, i, after, limits) { labels[i] == findings[after].label() }
  }
}

// Every row has its own label, or the place that it can be bridged with.
spec fn has_only_bridges(labels: [Label], findings: [Finding], limits: Limits) -> Bool {
  labels.size == findings.size and every i in 0..findings.size {
    labels[i] == findings[i].label() or any before in 0..i, after in i..findings.size {
      can_bridge(findings, before, i, after, limits) and labels[i] == findings[after].label()
    }
  }
}

// A bridged point's place was really looked up, and no further from that point than the tolerance.
// The `require` is what `Tagger.label_all` claims of its findings.
pub proof fn bridges_are_within_tolerance(
  tagger: Tagger,
  points: [Point],
  findings: [Finding],
  limits: Limits,
) {
  require findings.size == points.size
    and every i in 0..points.size { tagger.is_right_finding(points[i].position, findings[i]) }

  claim every i, label in labels(findings, limits) {
    label == findings[i].label()
      or (points[i].position is some(point)
        and tagger.was_told_near(point, label, limits.tolerance))
  }
}
