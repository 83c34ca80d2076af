// Finds the records that are responsible for the difference between the old and the new distance.
//
// It starts from the path that the old calculation sums, and corrects it for one cause after
// another until it's the billed one. So the corrections add up to the whole difference.
part proofs/explanation

import ./fixes { Fix, distance, path_length, times_increase, times_never_decrease }
import ./measurement { Measurement }
import ./trips { Record }
import ./winding { Gain }

// In the order in which they're corrected.
pub table Cause | description: Str {
  repeat        | "repeated records"
  jump          | "location jumps"
  late          | "records that came late"
  jitter        | "standstill jitter"
  blackout      | "long gaps"
  winding       | "winding roads"
}

// `millimeters` is how much these lines change the new distance by, so it's usually negative.
pub data Finding { cause: Cause, lines: List<Size>, millimeters: Int }

pub spec fn fixes_of(records: [Record]) -> [Fix] { records.map(record => record.fix) }

pub spec fn total(findings: [Finding]) -> Int { findings.sum(finding => finding.millimeters) }

pub spec fn are_on_separate_lines(records: [Record]) -> Bool {
  every j in 0..records.size {
    every i in 0..j { records[i].line != records[j].line }
  }
}

pub fn explain(records: [Record], measured: Measurement, gains: [Gain]) -> List<Finding> {
  proved require times_increase(measured.believed) and measurement.follows_the_route(measured)
  proved require every fix in measured.believed {
    fixes_of(records).has(fix) and not measured.copies.has(fix)
  }

  claim if are_on_separate_lines(records) {
    path_length(fixes_of(records)) + total(result) == measured.millimeters + winding.total(gains)
  }

  first_lines = first_lines_of(records)
  copies = Set.of(measured.copies)
  believed = Set.of(measured.believed)
  jitter = Set.of(measured.jitter)

  var path = copy records, findings = List<Finding>()
  findings.append(discard(edit path, :repeat, record => {
    first_lines.get(record.fix) != record.line or copies.has(record.fix)
  }))

  spec unrepeated = path
  findings.append(discard(edit path, :jump, record => not believed.has(record.fix)))
  spec unsorted = path
  findings.append(put_in_order(edit path))
  spec sorted = path
  prove if are_on_separate_lines(records) { fixes_of(path) == measured.believed } by {
    only_the_believed_are_left(records, first_lines, unrepeated, unsorted, path, measured)
  }

  findings.append(discard(edit path, :jitter, record => jitter.has(record.fix)))
  prove fixes_of(path) == measurement.route(fixes_of(sorted), measured.jitter)
  prove total(findings) == path_length(fixes_of(path)) - path_length(fixes_of(records))
  prove if are_on_separate_lines(records) {
    path_length(fixes_of(path))
      == measured.millimeters + measurement.total_length(measured.blackouts)
  }

  spec before_gaps = total(findings)
  for at, hop in measured.blackouts {
    invariant total(findings) == before_gaps - measurement.total_length(measured.blackouts[..at])

    lines: List<Size> = [first_lines[hop.from], first_lines[hop.to]]
    findings.push(Finding { cause: :blackout, lines, millimeters: -distance(hop.from, hop.to) })
  }

  for gain in gains {
    lines: List<Size> = [first_lines[gain.hop.from], first_lines[gain.hop.to]]
    findings.push(Finding { cause: :winding, lines, millimeters: gain.millimeters })
  }

  prove total(findings.filter(finding => finding.millimeters != 0)) == total(findings)
  findings.filter(finding => finding.millimeters != 0)
}

// Returns the line on which each fix first appears.
pub fn first_lines_of(records: [Record]) -> Map<Fix, Size> {
  claim has_a_line_for_each(result, records)

  var first_lines = Map<Fix, Size>()
  for record in records { _ = first_lines.get_or_insert(record.fix, record.line) }
  first_lines
}

// Removes records from the path, and returns a finding for each unbroken stretch of them.
fn discard(
  edit path: List<Record>,
  cause: Cause,
  is_discarded: pure fn(Record) -> Bool,
) -> List<Finding> {
  claim path == (old path).filter(record => not is_discarded(record))
  claim path_length(fixes_of(old path)) + total(result) == path_length(fixes_of(path))

  var findings = List<Finding>(), start = 0
  for end in 0..path.size + 1 {
    invariant 0 <= start <= end and (end <= path.size or start == end)
    invariant {
      done = path[..min(start, path.size)]
      path_length(fixes_of(done)) + total(findings)
        == path_length(fixes_of(done.filter(record => not is_discarded(record))))
    }

    if end < path.size and is_discarded(path[end]) { continue }
    proof skipping_a_stretch(path, start, end, record => not is_discarded(record))
    if start < end {
      shortcut = if start > 0 and end < path.size {
        distance(path[start - 1].fix, path[end].fix)
      } else {
        0
      }

      lines = path[start..end].map(record => record.line)
      findings.push(Finding {
        cause,
        lines,
        millimeters: shortcut - length_through(path, start, end),
      })
    }

    start = end + 1
  }

  path.retain(record => not is_discarded(record))
  findings
}

// Sorts the path by time, and returns a finding for each stretch that this changes. A finding names
// only the records that came after a later one, and not all those that they displaced.
fn put_in_order(edit path: List<Record>) -> List<Finding> {
  claim is_permutation(path, old path) and times_never_decrease(fixes_of(path))
  claim path_length(fixes_of(old path)) + total(result) == path_length(fixes_of(path))

  sorted = path.sorted_by(record => record.fix.time)
  var findings = List<Finding>(), late_lines = List<Size>(), latest = path[0].fix.time, start = 0
  for end in 0..path.size + 1 {
    invariant 0 <= start <= end and (end <= path.size or start == end)
    invariant start == 0 or start > path.size or path[start - 1] == sorted[start - 1]
    invariant length_before(path, start) + total(findings) == length_before(sorted, start)

    if path.get(end) is some(record) {
      latest = max(latest, record.fix.time)
      is_late = record.fix.time < latest
      if is_late { late_lines.push(record.line) }
      if is_late or record != sorted[end] { continue }
    }

    proof one_more_record(path, end)
    if start < end {
      millimeters = length_through(sorted, start, end) - length_through(path, start, end)
      findings.push(Finding { cause: :late, lines: replace(edit late_lines, []), millimeters })
    }

    start = end + 1
  }

  path = sorted
  findings
}

// Sums the hops that lead to or from any of path[start..end].
fn length_through(path: [Record], start: Int, end: Int) -> Int {
  require 0 <= start < end <= path.size
  claim result == length_before(path, end + 1) - length_before(path, start)

  var millimeters = 0
  for i in max(start, 1)..min(end + 1, path.size) {
    invariant millimeters == length_before(path, i) - length_before(path, start)

    proof one_more_record(path, i)
    millimeters += distance(path[i - 1].fix, path[i].fix)
  }

  millimeters
}
