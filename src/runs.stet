// Splits a trip at its jumps, and tells a stay at one place from a ride.
part proofs/runs

import ./fixes { Fix, can_reach, distance, is_plausible, is_sorted_without_repeats }
import ./regions { SpeedLimit }

// A shorter hop that's too fast is only noise, which is left to the chain.
const place_millimeters = 250_000

// A hop of exactly 250 m can be a jump, so its ends aren't near each other.
pub fn is_near(from: Fix, to: Fix) -> Bool { distance(from, to) < place_millimeters }

pub fn is_jump(from: Fix, to: Fix, limit: SpeedLimit) -> Bool {
  not is_near(from, to) and not can_reach(from, to, limit)
}

// Unlike for `is_near`, exactly 250 m is close enough.
fn is_in_stay(place: Fix, fix: Fix) -> Bool { distance(place, fix) <= place_millimeters }

// Fixes with no jump between them.
pub data Run { fixes: List<Fix> } where fixes.size > 0

pub fn Run.first(self) -> Fix { @fixes[0] }
pub fn Run.last(self) -> Fix { @fixes[@fixes.size - 1] }

pub fn Run.stays_at(self, place: Fix) -> Bool {
  claim result == is_around(place, @fixes)

  @fixes.all(fix => is_in_stay(place, fix))
}

pub fn Run.is_stay(self) -> Bool {
  claim result == is_one_place(self)

  @stays_at(@first())
}

// It's a stay in which no fix is exactly 250 m from the first. Excursions and spikes are found by
// `is_near` throughout, while the other rules count such a fix as part of the stay. Fares depend on
// that millimeter, so this can't give way to `is_stay`.
pub fn Run.is_tight_stay(self) -> Bool {
  claim if result { is_one_place(self) }

  @fixes.all(fix => is_near(@first(), fix))
}

// The run that begins at `start` isn't a stay. This stops as soon as it knows, and copies no fixes.
pub fn begins_ride(fixes: [Fix], start: Size, limit: SpeedLimit) -> Bool {
  claim result == rides_on(fixes, start, limit)

  for at in start + 1..fixes.size {
    if is_jump(fixes[at - 1], fixes[at], limit) { return false }
    if not is_in_stay(fixes[start], fixes[at]) { return true }
  }

  false
}

// The claims spell out README.md's limits, and don't use the constant above.
pub spec fn is_too_far(from: Fix, to: Fix, limit: SpeedLimit) -> Bool {
  distance(from, to) >= 250_000 and not is_plausible(from, to, limit)
}

pub spec fn jumps_at(fixes: [Fix], at: Int, limit: SpeedLimit) -> Bool {
  0 < at < fixes.size and is_too_far(fixes[at - 1], fixes[at], limit)
}

// fixes[start..end] has no jump in it, and has a jump or an end of the trip on each side.
pub spec fn is_run(fixes: [Fix], start: Int, end: Int, limit: SpeedLimit) -> Bool {
  0 <= start < end <= fixes.size
    and (start == 0 or jumps_at(fixes, start, limit))
    and (end == fixes.size or jumps_at(fixes, end, limit))
    and every at in start + 1..end { not jumps_at(fixes, at, limit) }
}

pub spec fn is_around(place: Fix, fixes: [Fix]) -> Bool {
  every fix in fixes { distance(place, fix) <= 250_000 }
}

pub spec fn is_one_place(run: Run) -> Bool { is_around(run.first(), run.fixes) }

// The fixes from `start` up to the next jump aren't a stay.
pub spec fn rides_on(fixes: [Fix], start: Int, limit: SpeedLimit) -> Bool {
  0 <= start and any far in start + 1..fixes.size {
    distance(fixes[start], fixes[far]) > 250_000
      and every at in start + 1..far + 1 { not jumps_at(fixes, at, limit) }
  }
}

// No fix of the trip has all of these within 250 m of it, as is so if two are over 500 m apart.
pub spec fn is_wide(ride: [Fix], fixes: [Fix]) -> Bool {
  opaque

  every place in fixes { not is_around(place, ride) }
}

// The fix at this position is in a wide stretch of riding, with no jump in it.
pub spec fn is_in_a_ride(fixes: [Fix], at: Int, limit: SpeedLimit) -> Bool {
  any end in at + 1..fixes.size + 1 {
    any start in 0..at + 1 {
      is_run(fixes, start, end, limit) and is_wide(fixes[start..end], fixes)
    }
  }
}

pub fn split_at_jumps(fixes: [Fix], limit: SpeedLimit) -> List<Run> {
  proved require is_sorted_without_repeats(fixes)
  claim are_drawn_from(result, fixes) and runs_follow_each_other(result)
  claim every run in result { is_a_run_of(run, fixes, limit) }
  claim every end in 0..fixes.size + 1 {
    every start in 0..end {
      if is_run(fixes, start, end, limit) { has_run(result, fixes, start, end, limit) }
    }
  }

  var runs = List<Run>(), start = 0
  spec var bounds: List<Int> = [0]
  for end in 1..fixes.size + 1 {
    invariant bounds.size == runs.size + 1 and bounds[0] == 0 and bounds[runs.size] == start
    invariant if end > fixes.size { start == fixes.size }
    invariant every at in start + 1..end { not jumps_at(fixes, at, limit) }
    invariant every i, run in runs {
      is_run(fixes, bounds[i], bounds[i + 1], limit)
        and run.fixes == fixes[bounds[i]..bounds[i + 1]]
    }

    invariant every j in 0..bounds.size {
      every i in 0..j { bounds[i] < bounds[j] }
    }

    invariant every at in 0..start {
      any i in 0..runs.size { bounds[i] <= at < bounds[i + 1] }
    }

    if end == fixes.size or is_jump(fixes[end - 1], fixes[end], limit) {
      runs.push(Run { fixes: copy fixes[start..end] })
      spec bounds += [end]
      start = end
    }
  }

  runs
}
