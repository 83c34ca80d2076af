// Keeps a frozen phone's fixes from outweighing the ride after it catches up.
//
// The longest chain isn't enough for these. After a long freeze, it can keep every frozen fix, drop
// good ones until there's time to ride to the next, and still come out longer.
part proofs/freezes

import ./copies
import ./fixes { Fix, can_reach, is_plausible, is_sorted_without_repeats }
import ./regions { SpeedLimit }
import ./runs { begins_ride, is_jump, is_run, jumps_at, rides_on }

// The claims spell out README.md's limits, and don't use the code's constants.

// A freeze ends at this position, in a ride that could have been ridden to from its first fix.
spec fn catches_up_at(fixes: [Fix], at: Int, limit: SpeedLimit) -> Bool {
  jumps_at(fixes, at, limit) and rides_on(fixes, at, limit) and any start in 1..at {
    copies.is_held(fixes, start, at)
      and not jumps_at(fixes, start, limit)
      and is_plausible(fixes[start], fixes[at], limit)
  }
}

// It leaves no time to get to where the phone later catches up.
pub spec fn is_late(fix: Fix, fixes: [Fix], limit: SpeedLimit) -> Bool {
  opaque

  any at in 0..fixes.size {
    catches_up_at(fixes, at, limit) and fix < fixes[at] and not is_plausible(fix, fixes[at], limit)
  }
}

// The trip's only jump is the one at this position, out of a freeze.
pub spec fn has_one_freeze(fixes: [Fix], at: Int, limit: SpeedLimit) -> Bool {
  catches_up_at(fixes, at, limit)
    and is_run(fixes, 0, at, limit)
    and is_run(fixes, at, fixes.size, limit)
}

// The fixes that leave time to get to this one, and all those from it on.
pub spec fn in_time_for(caught_up: Fix, fixes: [Fix], limit: SpeedLimit) -> [Fix] {
  fixes.filter(fix => fix >= caught_up or is_plausible(fix, caught_up, limit))
}

// Removes from `kept` each fix that leaves no time to get to where the phone next catches up.
// `fixes` is the whole trip, since dropping a stay can hide the jumps that tell a freeze.
pub fn remove_late(kept: [Fix], fixes: [Fix], limit: SpeedLimit) -> List<Fix> {
  proved require is_sorted_without_repeats(kept) and is_sorted_without_repeats(fixes)
  claim is_sorted_without_repeats(result) and every fix in result { kept.has(fix) }
  claim every fix in kept { result.has(fix) or is_late(fix, fixes, limit) }
  claim if every fix in kept { not is_late(fix, fixes, limit) } { result == kept }
  claim every at in 0..fixes.size {
    if has_one_freeze(fixes, at, limit) and kept == fixes {
      result == in_time_for(fixes[at], fixes, limit)
    }
  }

  catch_ups = find_catch_ups(kept, fixes, limit)
  prove every at in 0..fixes.size {
    if has_one_freeze(fixes, at, limit) and kept == fixes {
      kept.filter(fix => is_in_time(fix, catch_ups, limit)) == in_time_for(fixes[at], fixes, limit)
    }
  } by {
    prove every i in 0..fixes.size { catches_up_at(fixes, i, limit) == (i == at) }
    prove catch_ups.has(fixes[at]) and every fix in catch_ups { fix == fixes[at] }
    prove catch_ups == [fixes[at]]
    one_catch_up(kept, catch_ups, limit)
  }

  proof filter_keeps_order(kept, fix => is_in_time(fix, catch_ups, limit))
  kept.filter(fix => is_in_time(fix, catch_ups, limit))
}

fn is_in_time(fix: Fix, catch_ups: [Fix], limit: SpeedLimit) -> Bool {
  match catch_ups.get(catch_ups.partition_point(other => other <= fix)) {
    some(next) => can_reach(fix, next, limit)
    none => true
  }
}

// Returns the fixes in `kept` at which the phone catches up.
fn find_catch_ups(kept: [Fix], fixes: [Fix], limit: SpeedLimit) -> List<Fix> {
  proved require is_sorted_without_repeats(kept) and is_sorted_without_repeats(fixes)
  claim is_sorted_without_repeats(result)
  claim every fix in result {
    any at in 0..fixes.size { fixes[at] == fix and catches_up_at(fixes, at, limit) }
  }

  claim every at, fix in fixes {
    if catches_up_at(fixes, at, limit) and kept.has(fix) { result.has(fix) }
  }

  bounds = copies.bounds_of_places(fixes)
  var found = List<Fix>()
  for place in 0..bounds.size - 1 {
    invariant every fix in found {
      any at in 0..min(bounds[place] + 1, fixes.size) {
        fixes[at] == fix and catches_up_at(fixes, at, limit)
      }
    }

    invariant every at in 0..min(bounds[place] + 1, fixes.size) {
      if catches_up_at(fixes, at, limit) and kept.has(fixes[at]) { found.has(fixes[at]) }
    }

    (start, end) = (bounds[place], bounds[place + 1])
    if ends_in_catching_up(fixes, start, end, limit) and is_among(fixes[end], kept) {
      found.push(fixes[end])
    }
  }

  found
}

// fixes[start..end] is all the fixes in a row that are at one place.
fn ends_in_catching_up(fixes: [Fix], start: Int, end: Int, limit: SpeedLimit) -> Bool {
  proved require copies.is_place(fixes, start, end)
  claim result == catches_up_at(fixes, end, limit)

  0 < start < end - 1
    and end < fixes.size
    and is_jump(fixes[end - 1], fixes[end], limit)
    and not is_jump(fixes[start - 1], fixes[start], limit)
    and can_reach(fixes[start], fixes[end], limit)
    and begins_ride(fixes, end, limit)
}

fn is_among(fix: Fix, kept: [Fix]) -> Bool {
  proved require is_sorted_without_repeats(kept)
  claim result == kept.has(fix)

  kept.get(kept.partition_point(other => other < fix)) == fix
}
