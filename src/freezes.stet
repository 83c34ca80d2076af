// Keeps a frozen phone's fixes from outweighing the ride after it catches up.
//
// The longest chain isn't enough for these. After a long freeze, it can keep every frozen fix, drop
// good ones until there's time to ride to the next, and still come out longer.
import ./copies
import ./excursions { is_jump, place_millimeters }
import ./fixes { Fix, can_reach, distance }
import ./regions { SpeedLimit }

// Removes from `kept` each fix that leaves no time to get to where the phone next catches up.
// `fixes` is the whole trip, since dropping a stay can hide the jumps that tell a freeze.
pub fn remove_late(kept: [Fix], fixes: [Fix], limit: SpeedLimit) -> List<Fix> {
  catch_ups = find_catch_ups(fixes, limit).filter(fix => is_among(fix, kept))
  kept.filter(fix => match catch_ups.get(catch_ups.partition_point(other => other <= fix)) {
    some(next) => can_reach(fix, next, limit)
    none => true
  })
}

fn is_among(fix: Fix, kept: [Fix]) -> Bool {
  kept.get(kept.partition_point(other => other < fix)) == fix
}

// Returns the first fix of each ride that follows a freeze, and could have been ridden to from it.
fn find_catch_ups(fixes: [Fix], limit: SpeedLimit) -> List<Fix> {
  bounds = copies.bounds_of_places(fixes)
  var found = List<Fix>()
  for place in 1..bounds.size - 2 {
    (start, end) = (bounds[place], bounds[place + 1])
    if end - start > 1
        and is_jump(fixes[end - 1], fixes[end], limit)
        and not is_jump(fixes[start - 1], fixes[start], limit)
        and can_reach(fixes[start], fixes[end], limit)
        and begins_ride(fixes, end, limit) {
      found.push(fixes[end])
    }
  }

  found
}

// The fixes from `start` up to the next jump aren't a stay.
fn begins_ride(fixes: [Fix], start: Int, limit: SpeedLimit) -> Bool {
  for at in start + 1..fixes.size {
    if is_jump(fixes[at - 1], fixes[at], limit) { return false }
    if distance(fixes[start], fixes[at]) > place_millimeters { return true }
  }

  false
}
