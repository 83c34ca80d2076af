// Finds the records in which a phone only sent its last place again, with a new time.
//
// Such a phone seems to stay at each place and then jump to the next, as one at cell towers does.
// The records can't always tell the two apart, so they're told by how many places come in a row.
import ./fixes { Fix }

spec fn is_same_place(one: Fix, other: Fix) -> Bool {
  one.latitude == other.latitude and one.longitude == other.longitude
}

// fixes[start..end] is all the fixes in a row that are at one place, and there are at least two.
spec fn is_held(fixes: [Fix], start: Int, end: Int) -> Bool {
  0 <= start
    and start + 2 <= end <= fixes.size
    and (every at in start..end { is_same_place(fixes[start], fixes[at]) })
    and (start == 0 or not is_same_place(fixes[start - 1], fixes[start]))
    and (end == fixes.size or not is_same_place(fixes[end - 1], fixes[end]))
}

// There's a held place from each of six positions to the next, and no two are at one place.
spec fn are_five_held(fixes: [Fix], bounds: [Int]) -> Bool {
  bounds.size == 6
    and (every i in 0..5 { is_held(fixes, bounds[i], bounds[i + 1]) })
    and every j in 0..5 {
      every i in 0..j { not is_same_place(fixes[bounds[i]], fixes[bounds[j]]) }
    }
}

// The fix at this position is in one of five such places that lasts two minutes or less, and isn't
// its first. The fixes have to be in order, without repeats.
pub spec fn is_copy(fixes: [Fix], at: Int) -> Bool {
  any bounds: List<Int> {
    are_five_held(fixes, bounds) and any i in 0..5 {
      bounds[i] < at < bounds[i + 1]
        and fixes[bounds[i + 1] - 1].time.micros() - fixes[bounds[i]].time.micros() <= 120_000_000
    }
  }
}

// The originals are all the fixes that aren't copies, and nothing else.
pub spec fn are_originals_of(originals: [Fix], fixes: [Fix]) -> Bool {
  (every fix in originals { fixes.has(fix) })
    and every at, fix in fixes { originals.has(fix) == not is_copy(fixes, at) }
}
