// The terms and lemmas that the proofs in explanation.stet use.
part of explanation

spec fn has_a_line_for_each(first_lines: Map<Fix, Size>, records: [Record]) -> Bool {
  (every record in records { first_lines.has(record.fix) })
    and every fix, line in first_lines { records.has(Record { line, fix }) }
}

// The length of the path through the first `count` records, or through all if there are fewer.
spec fn length_before(path: [Record], count: Int) -> Int {
  path_length(fixes_of(path[..max(min(count, path.size), 0)]))
}

proof fn one_more_record(path: [Record], at: Int) {
  require 0 <= at <= path.size
  claim length_before(path, at + 1)
    == length_before(path, at)
      + if 0 < at < path.size { distance(path[at - 1].fix, path[at].fix) } else { 0 }
}

proof fn none_is_kept(path: [Record], start: Int, end: Int, is_kept: fn(Record) -> Bool) {
  require 0 <= start <= end <= path.size
  require every i in start..end { not is_kept(path[i]) }
  decreases end
  claim path[..end].filter(is_kept) == path[..start].filter(is_kept)

  if start < end { none_is_kept(path, start, end - 1, is_kept) }
}

proof fn skipping_a_stretch(path: [Record], start: Int, end: Int, is_kept: fn(Record) -> Bool) {
  require 0 <= start <= end <= path.size
  require start == 0 or is_kept(path[start - 1]), end == path.size or is_kept(path[end])
  require every i in start..end { not is_kept(path[i]) }
  claim path_length(fixes_of(path[..min(end + 1, path.size)].filter(is_kept)))
    == path_length(fixes_of(path[..start].filter(is_kept)))
      + if start > 0 and end < path.size { distance(path[start - 1].fix, path[end].fix) } else { 0 }
  claim if start == end {
    length_before(path, end + 1)
      == length_before(path, start)
        + if start > 0 and end < path.size {
          distance(path[start - 1].fix, path[end].fix)
        } else {
          0
        }
  }

  spec before = path[..start].filter(is_kept)
  none_is_kept(path, start, end, is_kept)
  prove if start > 0 { before.last() == path[start - 1] }
  if end < path.size { one_more_record(before + [path[end]], before.size) }
}

proof fn only_the_believed_are_left(
  records: [Record],
  first_lines: Map<Fix, Size>,
  unrepeated: [Record],
  unsorted: [Record],
  sorted: [Record],
  measured: Measurement,
) {
  require are_on_separate_lines(records), has_a_line_for_each(first_lines, records)
  require times_increase(measured.believed)
  require every fix in measured.believed {
    fixes_of(records).has(fix) and not measured.copies.has(fix)
  }

  require unrepeated == records.filter(record => {
    first_lines.get(record.fix) == record.line and not measured.copies.has(record.fix)
  })

  require unsorted == unrepeated.filter(record => measured.believed.has(record.fix))
  require is_permutation(sorted, unsorted), times_never_decrease(fixes_of(sorted))
  claim fixes_of(sorted) == measured.believed

  prove are_on_separate_lines(unsorted)

  prove every fix in measured.believed { sorted.has(Record { line: first_lines[fix], fix }) }

  same_members_sorted(fixes_of(sorted), measured.believed, (a, b) => a.time < b.time)
}
