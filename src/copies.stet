// Finds the records in which a phone only sent its last place again, with a new time.
//
// Such a phone seems to stay at each place and then jump to the next, as one at cell towers does.
// The records can't always tell the two apart, so they're told by how many places come in a row.
import ./fixes { Fix, Latitude, Longitude }

const places_in_a_row = 5

// A place that's held for longer keeps all its fixes, so it can still be dropped as a stay.
const max_hold = 2m

// The claims spell out README.md's limits, and don't use the constants above.

spec fn is_same_place(one: Fix, other: Fix) -> Bool {
  one.latitude == other.latitude and one.longitude == other.longitude
}

// fixes[start..end] is all the fixes in a row that are at one place, and there are at least two.
spec fn is_held(fixes: [Fix], start: Int, end: Int) -> Bool {
  0 <= start
    and start + 2 <= end <= fixes.size
    and (every at in start..end { is_same_place(fixes[start], fixes[at]) })
    and (start == 0 or not is_same_place(fixes[start - 1], fixes[start]))
    and (end == fixes.size or not is_same_place(fixes[end - 1], fixes[end]))
}

// There's a held place from each of six positions to the next, and no two are at one place.
spec fn are_five_held(fixes: [Fix], bounds: [Int]) -> Bool {
  bounds.size == 6
    and (every i in 0..5 { is_held(fixes, bounds[i], bounds[i + 1]) })
    and every j in 0..5 {
      every i in 0..j { not is_same_place(fixes[bounds[i]], fixes[bounds[j]]) }
    }
}

// The fix at this position is in one of five such places that lasts two minutes or less, and isn't
// its first. The fixes have to be in order, without repeats.
pub spec fn is_copy(fixes: [Fix], at: Int) -> Bool {
  any bounds: List<Int> {
    are_five_held(fixes, bounds) and any i in 0..5 {
      bounds[i] < at < bounds[i + 1]
        and fixes[bounds[i + 1] - 1].time.micros() - fixes[bounds[i]].time.micros() <= 120_000_000
    }
  }
}

// The originals are all the fixes that aren't copies, and nothing else.
pub spec fn are_originals_of(originals: [Fix], fixes: [Fix]) -> Bool {
  (every fix in originals { fixes.has(fix) })
    and every at, fix in fixes { originals.has(fix) == not is_copy(fixes, at) }
}

// Returns the copies. The fixes have to be in order, without repeats.
pub fn find(fixes: [Fix]) -> List<Fix> {
  bounds = bounds_of_places(fixes)
  var found = List<Fix>()
  for place in 0..bounds.size - 1 {
    (start, end) = (bounds[place], bounds[place + 1])
    if end - start > 1
        and fixes[end - 1].time - fixes[start].time <= max_hold
        and is_among_five(fixes, bounds, place) {
      found.extend(fixes[start + 1..end])
    }
  }

  found
}

fn place_of(fix: Fix) -> (Latitude, Longitude) { (fix.latitude, fix.longitude) }

// Returns each position at which the phone reports a new place, and then the end of the fixes.
fn bounds_of_places(fixes: [Fix]) -> List<Int> {
  var bounds: List<Int> = [0]
  for end in 1..fixes.size + 1 {
    if end == fixes.size or place_of(fixes[end - 1]) != place_of(fixes[end]) { bounds.push(end) }
  }

  bounds
}

fn is_among_five(fixes: [Fix], bounds: [Int], place: Int) -> Bool {
  for first in max(place + 1 - places_in_a_row, 0)..min(place + 1, bounds.size - places_in_a_row) {
    if are_held_apart(fixes, bounds[first..first + places_in_a_row + 1]) { return true }
  }

  false
}

// Each place between these bounds is held, and none is the same as another.
fn are_held_apart(fixes: [Fix], bounds: [Int]) -> Bool {
  for place in 0..bounds.size - 1 {
    start = bounds[place]
    if bounds[place + 1] - start < 2 { return false }
    if bounds[..place].any(earlier => place_of(fixes[earlier]) == place_of(fixes[start])) {
      return false
    }
  }

  true
}
