// Finds the records in which a phone only sent its last place again, with a new time.
//
// Such a phone seems to stay at each place and then jump to the next, as one at cell towers does.
// The records can't always tell the two apart, so they're told by how many places come in a row.
part proofs/copies

import ./fixes { Fix, Latitude, Longitude, is_sorted_without_repeats }

const places_in_a_row = 5

// A place that's held for longer keeps all its fixes, so it can still be dropped as a stay.
const max_hold = 2m

// The claims spell out README.md's limits, and don't use the constants above.

spec fn is_same_place(one: Fix, other: Fix) -> Bool {
  one.latitude == other.latitude and one.longitude == other.longitude
}

// fixes[start..end] is all the fixes in a row that are at one place.
pub spec fn is_place(fixes: [Fix], start: Int, end: Int) -> Bool {
  0 <= start < end <= fixes.size
    and (every at in start..end { is_same_place(fixes[start], fixes[at]) })
    and (start == 0 or not is_same_place(fixes[start - 1], fixes[start]))
    and (end == fixes.size or not is_same_place(fixes[end - 1], fixes[end]))
}

pub spec fn is_held(fixes: [Fix], start: Int, end: Int) -> Bool {
  is_place(fixes, start, end) and end - start >= 2
}

// There's a held place from each of six positions to the next, and no two are at one place.
spec fn are_five_held(fixes: [Fix], bounds: [Int]) -> Bool {
  bounds.size == 6
    and (every i in 0..5 { is_held(fixes, bounds[i], bounds[i + 1]) })
    and every j in 0..5 {
      every i in 0..j { not is_same_place(fixes[bounds[i]], fixes[bounds[j]]) }
    }
}

spec fn is_one_of_five(fixes: [Fix], start: Int, end: Int) -> Bool {
  opaque

  any bounds: List<Int> {
    are_five_held(fixes, bounds) and any i in 0..5 { bounds[i] == start and bounds[i + 1] == end }
  }
}

spec fn is_brief(fixes: [Fix], start: Int, end: Int) -> Bool {
  0 <= start < end <= fixes.size
    and fixes[end - 1].time.micros() - fixes[start].time.micros() <= 120_000_000
}

// The fix at this position is in one of five such places that lasts two minutes or less, and isn't
// its first. The fixes have to be in order, without repeats.
spec fn is_copy(fixes: [Fix], at: Int) -> Bool {
  opaque

  any start in 0..at {
    any end in at + 1..fixes.size + 1 {
      is_one_of_five(fixes, start, end) and is_brief(fixes, start, end)
    }
  }
}

spec fn is_a_copy(fix: Fix, fixes: [Fix]) -> Bool {
  any at in 0..fixes.size { fixes[at] == fix and is_copy(fixes, at) }
}

// The fixes that are left.
pub spec fn originals(fixes: [Fix]) -> [Fix] { fixes.filter(fix => not is_a_copy(fix, fixes)) }

pub data Split { originals: List<Fix>, copies: List<Fix> }

// The fixes have to be in order, without repeats.
pub fn split(fixes: [Fix]) -> Split {
  proved require is_sorted_without_repeats(fixes)
  claim result.originals == originals(fixes) and is_sorted_without_repeats(result.originals)
  claim result.originals.first() == fixes.first()
  claim every fix in result.originals { fixes.has(fix) and not result.copies.has(fix) }
  claim every fix: Fix { result.copies.has(fix) == is_a_copy(fix, fixes) }

  copies = find(fixes)
  left_out = Set.of(copies)
  proof originals_have_positions(fixes, fixes.size)
  Split { originals: fixes.filter(fix => not left_out.has(fix)), copies }
}

fn find(fixes: [Fix]) -> List<Fix> {
  claim every fix: Fix { result.has(fix) == is_a_copy(fix, fixes) }

  bounds = bounds_of_places(fixes)
  var found = List<Fix>()
  for place in 0..bounds.size - 1 {
    invariant every fix in found { is_a_copy(fix, fixes) }
    invariant every at in 0..bounds[place] {
      if is_copy(fixes, at) { found.has(fixes[at]) }
    }

    (start, end) = (bounds[place], bounds[place + 1])
    proof copies_in_a_place(fixes, start, end)
    if end - start > 1
        and fixes[end - 1].time - fixes[start].time <= max_hold
        and is_among_five(fixes, bounds, place) {
      found.extend(fixes[start + 1..end])
    }
  }

  found
}

fn place_of(fix: Fix) -> (Latitude, Longitude) { (fix.latitude, fix.longitude) }

// Returns each position at which the phone reports a new place, and then the end of the fixes.
pub fn bounds_of_places(fixes: [Fix]) -> List<Int> {
  claim are_bounds_of(result, fixes)

  var bounds: List<Int> = [0]
  for end in 1..fixes.size + 1 {
    invariant {
      start = bounds[bounds.size - 1]
      if end > fixes.size {
        start == fixes.size
      } else {
        0 <= start < end
          and (start == 0 or not is_same_place(fixes[start - 1], fixes[start]))
          and every at in start..end { is_same_place(fixes[start], fixes[at]) }
      }
    }

    if end == fixes.size or place_of(fixes[end - 1]) != place_of(fixes[end]) { bounds.push(end) }
  }

  bounds
}

fn is_among_five(fixes: [Fix], bounds: [Int], place: Int) -> Bool {
  proved require are_bounds_of(bounds, fixes) and 0 <= place < bounds.size - 1
  claim result == is_one_of_five(fixes, bounds[place], bounds[place + 1])

  earliest = max(place + 1 - places_in_a_row, 0)
  proof five_are_neighbors(fixes, bounds, place)
  for first in earliest..min(place + 1, bounds.size - places_in_a_row) {
    invariant every other in earliest..first { not has_five_from(fixes, bounds, other) }

    prove has_five_from(fixes, bounds, first) == are_five_held(fixes, bounds[first..first + 6])
    if are_held_apart(fixes, bounds[first..first + places_in_a_row + 1]) { return true }
  }

  false
}

// Each place between these bounds is held, and none is the same as another.
fn are_held_apart(fixes: [Fix], bounds: [Int]) -> Bool {
  proved require bounds.size == 6 and every i in 0..5 { is_place(fixes, bounds[i], bounds[i + 1]) }
  claim result == are_five_held(fixes, bounds)

  for place in 0..bounds.size - 1 {
    start = bounds[place]
    if bounds[place + 1] - start < 2 { return false }
    if bounds[..place].any(earlier => place_of(fixes[earlier]) == place_of(fixes[start])) {
      return false
    }
  }

  true
}
