// The terms and lemmas that the proofs in copies.stet use.
part of copies

spec fn are_bounds_of(bounds: [Int], fixes: [Fix]) -> Bool {
  bounds.size > 0
    and bounds[0] == 0
    and bounds[bounds.size - 1] == fixes.size
    and every i in 0..bounds.size - 1 { is_place(fixes, bounds[i], bounds[i + 1]) }
}

proof fn copies_in_a_place(fixes: [Fix], start: Int, end: Int) {
  require is_place(fixes, start, end)
  claim every at in start..end {
    is_copy(fixes, at)
      == (start < at and is_one_of_five(fixes, start, end) and is_brief(fixes, start, end))
  }
}

// Any five held places are five in a row of the trip's places.
proof fn five_line_up(fixes: [Fix], bounds: [Int], place: Int, five: [Int], nth: Int) {
  require are_bounds_of(bounds, fixes), 0 <= place < bounds.size - 1
  require are_five_held(fixes, five), 0 <= nth < 5, five[nth] == bounds[place]
  claim has_five_around(fixes, bounds, place)

  first = place - nth
  prove every i in 0..6 {
    0 <= first + i < bounds.size and bounds[first + i] == five[i]
  } by {
    bound_lines_up(fixes, bounds, place, five, nth, i)
  }

  prove has_five_from(fixes, bounds, first)
}

proof fn bound_lines_up(fixes: [Fix], bounds: [Int], place: Int, five: [Int], nth: Int, i: Int) {
  require are_bounds_of(bounds, fixes), 0 <= place < bounds.size - 1
  require are_five_held(fixes, five), 0 <= nth < 5, five[nth] == bounds[place], 0 <= i < 6
  decreases (i - nth).abs()
  claim 0 <= place - nth + i < bounds.size and bounds[place - nth + i] == five[i]

  if i > nth {
    bound_lines_up(fixes, bounds, place, five, nth, i - 1)
  } else if i < nth {
    bound_lines_up(fixes, bounds, place, five, nth, i + 1)
  }
}

spec fn has_five_from(fixes: [Fix], bounds: [Int], first: Int) -> Bool {
  opaque

  0 <= first and first + 6 <= bounds.size and are_five_held(fixes, bounds[first..first + 6])
}

spec fn has_five_around(fixes: [Fix], bounds: [Int], place: Int) -> Bool {
  any first in place - 4..place + 1 { has_five_from(fixes, bounds, first) }
}

proof fn five_are_neighbors(fixes: [Fix], bounds: [Int], place: Int) {
  require are_bounds_of(bounds, fixes), 0 <= place < bounds.size - 1
  claim is_one_of_five(fixes, bounds[place], bounds[place + 1])
    == has_five_around(fixes, bounds, place)

  prove every five: List<Int> {
    every nth in 0..5 {
      if are_five_held(fixes, five) and five[nth] == bounds[place] {
        has_five_around(fixes, bounds, place)
      }
    }
  } by {
    five_line_up(fixes, bounds, place, five, nth)
  }
}

proof fn each_is_one_of_five(fixes: [Fix], five: [Int], nth: Int) {
  require are_five_held(fixes, five), 0 <= nth < 5
  claim is_one_of_five(fixes, five[nth], five[nth + 1])
}

// The fixes that are left before this position.
spec fn originals_before(fixes: [Fix], end: Int) -> [Fix] {
  require 0 <= end <= fixes.size

  fixes[..end].filter(fix => not is_a_copy(fix, fixes))
}

// Each fix that's left is at this position among all of them, and the last position is their end.
spec fn are_positions(positions: [Int], left: [Fix], fixes: [Fix]) -> Bool {
  positions.size == left.size + 1
    and positions[0] == 0
    and positions[left.size] <= fixes.size
    and every i, fix in left {
      0 <= positions[i] < positions[i + 1] <= fixes.size
        and fixes[positions[i]] == fix
        and not is_copy(fixes, positions[i])
        and every at in positions[i] + 1..positions[i + 1] { is_copy(fixes, at) }
    }
}

spec fn positions_before(fixes: [Fix], end: Int) -> [Int] {
  if end <= 0 { return [] }
  before = positions_before(fixes, end - 1)
  if is_copy(fixes, end - 1) { before } else { before + [end - 1] }
}

proof fn originals_have_positions(fixes: [Fix], end: Int) {
  require is_sorted_without_repeats(fixes), 0 <= end <= fixes.size
  decreases end
  claim are_positions(positions_before(fixes, end) + [end], originals_before(fixes, end), fixes)

  if end > 0 { originals_have_positions(fixes, end - 1) }
}

// A stretch of copies is at the place of the fix before it.
proof fn copies_stay_put(fixes: [Fix], from: Int, to: Int) {
  require 0 <= from <= to < fixes.size, every at in from + 1..to + 1 { is_copy(fixes, at) }
  decreases to
  claim is_same_place(fixes[from], fixes[to])

  if from < to { copies_stay_put(fixes, from, to - 1) }
}

spec fn stay_put(positions: [Int], left: [Fix], fixes: [Fix]) -> Bool {
  positions.size == left.size + 1
    and positions[0] == 0
    and positions[left.size] == fixes.size
    and every i, fix in left {
      0 <= positions[i] < positions[i + 1] <= fixes.size
        and every at in positions[i]..positions[i + 1] { is_same_place(fix, fixes[at]) }
    }
}

proof fn stretch_was_one_place(fixes: [Fix], left: [Fix], positions: [Int], start: Int, end: Int) {
  require stay_put(positions, left, fixes), 0 <= start < end <= left.size
  require every at in start..end { is_same_place(left[start], left[at]) }
  decreases end
  claim positions[end] - positions[start] >= end - start
  claim every at in positions[start]..positions[end] { is_same_place(left[start], fixes[at]) }

  if start < end - 1 {
    stretch_was_one_place(fixes, left, positions, start, end - 1)
  }
}

proof fn held_was_held(fixes: [Fix], left: [Fix], positions: [Int], start: Int, end: Int) {
  require stay_put(positions, left, fixes), is_held(left, start, end)
  claim is_held(fixes, positions[start], positions[end])
  claim is_same_place(left[start], fixes[positions[start]])

  stretch_was_one_place(fixes, left, positions, start, end)
}

proof fn five_were_five(fixes: [Fix], left: [Fix], positions: [Int], five: [Int], nth: Int) {
  require stay_put(positions, left, fixes), are_five_held(left, five), 0 <= nth < 5
  claim is_one_of_five(fixes, positions[five[nth]], positions[five[nth + 1]])

  earlier: List<Int> = [
    positions[five[0]],
    positions[five[1]],
    positions[five[2]],
    positions[five[3]],
    positions[five[4]],
    positions[five[5]],
  ]
  prove every i in 0..5 {
    is_held(fixes, earlier[i], earlier[i + 1]) and is_same_place(left[five[i]], fixes[earlier[i]])
  } by {
    held_was_held(fixes, left, positions, five[i], five[i + 1])
  }

  each_is_one_of_five(fixes, earlier, nth)
}

// One of five places that's still held once the copies are gone must have been too long to have
// any.
proof fn held_was_long(fixes: [Fix], left: [Fix], positions: [Int], start: Int, end: Int) {
  require are_positions(positions, left, fixes), stay_put(positions, left, fixes)
  require is_one_of_five(left, start, end)
  claim not is_brief(left, start, end)

  prove is_held(left, start, end)

  prove every five: List<Int> {
    every nth in 0..5 {
      if are_five_held(left, five) and five[nth] == start and five[nth + 1] == end {
        is_one_of_five(fixes, positions[start], positions[end])
      }
    }
  } by {
    five_were_five(fixes, left, positions, five, nth)
  }

  copies_in_a_place(fixes, positions[start], positions[end])
  prove not is_copy(fixes, positions[end] - 1)
}

// Leaving out the copies makes no new ones.
pub proof fn originals_have_no_copies(fixes: [Fix]) {
  require is_sorted_without_repeats(fixes)
  claim originals(originals(fixes)) == originals(fixes)

  (left, positions) = (originals(fixes), positions_before(fixes, fixes.size) + [fixes.size])
  originals_have_positions(fixes, fixes.size)
  prove every i in 0..left.size {
    every at in positions[i]..positions[i + 1] { is_same_place(left[i], fixes[at]) }
  } by {
    copies_stay_put(fixes, positions[i], at)
  }

  prove every end in 0..left.size + 1 {
    every start in 0..end {
      if is_one_of_five(left, start, end) { not is_brief(left, start, end) }
    }
  } by {
    held_was_long(fixes, left, positions, start, end)
  }

  prove every at in 0..left.size { not is_copy(left, at) }
}
