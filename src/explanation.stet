// Finds the records that are responsible for the difference between the old and the new distance.
//
// It starts from the path that the old calculation sums, and corrects it for one cause after
// another until it's the billed one. So the corrections add up to the whole difference.
import ./fixes { Fix, distance }
import ./measurement { Measurement }
import ./trips { Record }

// In the order in which they're corrected.
pub table Cause | description: Str {
  repeat        | "repeated records"
  jump          | "location jumps"
  late          | "records that came late"
  jitter        | "standstill jitter"
  blackout      | "long gaps"
}

// `millimeters` is how much these lines change the new distance by, so it's usually negative.
pub data Finding { cause: Cause, lines: List<Size>, millimeters: Int }

pub fn explain(records: [Record], measured: Measurement) -> List<Finding> {
  var first_lines = Map<Fix, Size>()
  for record in records { _ = first_lines.get_or_insert(record.fix, record.line) }
  believed = Set.of(measured.believed)
  jitter = Set.of(measured.jitter)

  var path = copy records, findings = List<Finding>()
  findings.append(discard(edit path, :repeat, record => record.line != first_lines[record.fix]))
  findings.append(discard(edit path, :jump, record => not believed.has(record.fix)))
  findings.append(put_in_order(edit path))
  findings.append(discard(edit path, :jitter, record => jitter.has(record.fix)))
  for hop in measured.blackouts {
    lines: List<Size> = [first_lines[hop.from], first_lines[hop.to]]
    findings.push(Finding { cause: :blackout, lines, millimeters: -distance(hop.from, hop.to) })
  }

  findings.filter(finding => finding.millimeters != 0)
}

// Removes records from the path, and returns a finding for each unbroken stretch of them.
fn discard(
  edit path: List<Record>,
  cause: Cause,
  is_discarded: fn(Record) -> Bool,
) -> List<Finding> {
  marks = path.map(is_discarded)
  findings = marked_stretches(marks).map(((start, end)) => {
    shortcut = if start > 0 and end < path.size {
      distance(path[start - 1].fix, path[end].fix)
    } else {
      0
    }

    lines = path[start..end].map(record => record.line)
    Finding { cause, lines, millimeters: shortcut - length_through(path, start, end) }
  })

  path.retain(record => not is_discarded(record))
  findings
}

// Sorts the path by time, and returns a finding for each stretch that this changes. A finding names
// only the records that came after a later one, and not all those that they displaced.
fn put_in_order(edit path: List<Record>) -> List<Finding> {
  sorted = path.sorted_by(record => record.fix.time)
  var is_late = List<Bool>(), is_displaced = List<Bool>(), latest = path[0].fix.time
  for i, record in path {
    latest = max(latest, record.fix.time)
    is_late.push(record.fix.time < latest)
    is_displaced.push(is_late[i] or record != sorted[i])
  }

  findings = marked_stretches(is_displaced).map(((start, end)) => {
    var lines = List<Size>()
    for i in start..end {
      if is_late[i] { lines.push(path[i].line) }
    }

    millimeters = length_through(sorted, start, end) - length_through(path, start, end)
    Finding { cause: :late, lines, millimeters }
  })

  path = sorted
  findings
}

// Returns the start and the end of each run of true marks.
fn marked_stretches(marks: [Bool]) -> List<(Int, Int)> {
  var stretches = List<(Int, Int)>(), start = 0
  for run in marks.chunks_by(mark => mark) {
    if run[0] { stretches.push((start, start + run.size)) }
    start += run.size
  }

  stretches
}

// Sums the hops that lead to or from any of path[start..end].
fn length_through(path: [Record], start: Int, end: Int) -> Int {
  var millimeters = 0
  for i in max(start, 1)..min(end + 1, path.size) {
    millimeters += distance(path[i - 1].fix, path[i].fix)
  }

  millimeters
}
