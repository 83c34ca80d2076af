// Removes what's still wrong beyond the first and last rides, where there are several stays.
part proofs/out_of_reach

import ./fixes { Fix, is_sorted_without_repeats }
import ./regions { SpeedLimit }
import ./runs {
  Run, are_drawn_from, has_run, is_a_run_of, is_around, is_jump, is_jump_between, is_near,
  is_one_place, is_run, is_too_far, is_wide, runs_follow_each_other,
}

// Before fixes[start] there are only stays, and it's a jump from the end of each one to there.
spec fn is_out_of_reach_before(fixes: [Fix], start: Int, limit: SpeedLimit) -> Bool {
  opaque

  start < fixes.size and every to in 0..start + 1 {
    every from in 0..to {
      if is_run(fixes, from, to, limit) {
        is_around(fixes[from], fixes[from..to]) and is_too_far(fixes[to - 1], fixes[start], limit)
      }
    }
  }
}

// After fixes[..end] there are only stays, and it's a jump from there to the start of each one.
spec fn is_out_of_reach_after(fixes: [Fix], end: Int, limit: SpeedLimit) -> Bool {
  opaque

  0 < end and every to in end..fixes.size + 1 {
    every from in end..to {
      if is_run(fixes, from, to, limit) {
        is_around(fixes[from], fixes[from..to]) and is_too_far(fixes[end - 1], fixes[from], limit)
      }
    }
  }
}

// Nothing beyond an end of a wide ride is kept if it's all such stays, however many there are.
pub spec fn drops_stays_out_of_reach(fixes: [Fix], kept: [Fix], limit: SpeedLimit) -> Bool {
  opaque

  every end in 0..fixes.size + 1 {
    every start in 0..end {
      if is_run(fixes, start, end, limit) and is_wide(fixes[start..end], fixes) {
        (if is_out_of_reach_before(fixes, start, limit) {
          every fix in kept { fix >= fixes[start] }
        })
          and if is_out_of_reach_after(fixes, end, limit) {
            every fix in kept { fix <= fixes[end - 1] }
          }
      }
    }
  }
}

pub fn remove(edit runs: List<Run>, fixes: ProofOnly<List<Fix>>, limit: SpeedLimit) {
  proved require are_drawn_from(runs, fixes) and runs_follow_each_other(runs)
  claim runs_follow_each_other(runs) and every run in runs { (old runs).has(run) }
  claim every run in old runs { is_one_place(run) or runs.has(run) }
  claim every run in old runs { is_one_place(run) or is_cut_at(run, old runs, runs, limit) }
  claim if (old runs).size == 1 { runs == old runs }

  first = runs.find_where(run => not run.is_stay()) else return
  var last = runs.size - 1
  while last > first and runs[last].is_stay() {
    invariant every i in last + 1..runs.size { is_one_place(runs[i]) }

    last -= 1
  }

  opening = count_credible(runs[first], runs[..first].reversed(), limit)
  closing = count_credible(runs[last], runs[last + 1..], limit)

  // A side that has only stays out of reach is cut off whole.
  prove if are_stranded_before(runs[first], runs, limit) { opening == 0 }
  prove if are_stranded_after(runs[last], runs, limit) { closing == 0 }
  proof cutting_at_the_outer_rides(runs, first, last, first - opening, last + 1 + closing, limit)
  runs = copy runs[first - opening..last + 1 + closing]
}

// The stays are all that lies beyond one end of the ride, nearest in time first. Returns how many
// there are up to the last one that the motorcycle could have been at.
fn count_credible(ride: Run, stays: [Run], limit: SpeedLimit) -> Size {
  claim result <= stays.size
  claim if every stay in stays { is_jump_either_way(ride, stay, limit) } { result == 0 }

  // The phone last came back in stays[..returned], so the rest are judged from there.
  var credible: Size = 0, returned: Size = 0, fixes_away = 0
  var wrong_places = List<Fix>()
  for at, stay in stays {
    invariant returned <= credible <= at

    (from, to) = hop_between(stays[..returned].last() else ride, stay)
    if not is_near(from, to) and wrong_places.any(place => is_near(place, stay.first())) {
      // Time doesn't bring a wrong place within reach, nor any spike between two visits to it.
      credible = returned
    } else if is_jump(from, to, limit) {
      wrong_places.push(stay.first())
    } else {
      credible = at + 1
      if is_near(from, to) or stay.fixes.size > fixes_away { returned = credible }
    }

    fixes_away = if returned > at { 0 } else { fixes_away + stay.fixes.size }
  }

  credible
}

// From the end of the earlier run to the start of the later one.
fn hop_between(one: Run, other: Run) -> (Fix, Fix) {
  if one.last() < other.first() { (one.last(), other.first()) } else { (other.last(), one.first()) }
}
