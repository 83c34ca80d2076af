// Removes the stays at places that a phone only jumped to, by four rules that each have a module.
//
// The longest chain isn't enough for these. If a phone sticks to a cell tower for five minutes,
// a chain can drop good fixes until there's time to ride to the tower, and still come out longer.
part proofs/stays

import ./end_stays {
  drops_end_stays, has_closing, has_opening, is_ride_between_stays, is_trimmed, is_trimmed_around,
  is_wide_among, trimming_drops_stays,
}
import ./excursions
import ./fixes { Fix, is_sorted_without_repeats }
import ./one_tower { are_beside_a_tower }
import ./out_of_reach { cutting_drops_stays, drops_stays_out_of_reach, is_cut_around, is_cut_at }
import ./regions { SpeedLimit }
import ./runs {
  Run, are_drawn_from, has_run, holds, is_a_run_of, is_in_a_ride, is_jump_between, is_run, is_wide,
  joining_keeps_order, keeping_rides_twice, keeps_rides, kept_ride_is_in_the_result,
  runs_follow_each_other, split_at_jumps,
}

// The fixes have to be in order, without repeats.
pub fn remove(fixes: [Fix], limit: SpeedLimit) -> List<Fix> {
  proved require is_sorted_without_repeats(fixes)
  claim every fix in result { fixes.has(fix) }
  claim is_sorted_without_repeats(result)
  claim drops_end_stays(fixes, result, limit)
  claim drops_stays_out_of_reach(fixes, result, limit)
  claim every at, fix in fixes {
    if is_in_a_ride(fixes, at, limit) { result.has(fix) }
  }

  claim every end in 0..fixes.size + 1 {
    every start in 0..end {
      if is_ride_between_stays(fixes, start, end, limit) { result == fixes[start..end] }
    }
  }

  var runs = split_at_jumps(fixes, limit)
  spec split = runs
  if one_tower.other_runs(runs, limit) is some(others) {
    proof others_are_the_rides(fixes, split, others, limit)
    return others.flat_map(run => run.fixes)
  }

  // An excursion can hide a stay at an end, so those are looked for afterward. But the ones that
  // already show go first, or a real wait between one and a spike could pass for an excursion.
  end_stays.remove(edit runs, proof_only(fixes), limit)
  spec trimmed = runs
  prove every end in 0..fixes.size + 1 {
    every start in 0..end {
      if is_run(fixes, start, end, limit) { is_trimmed_around(fixes, trimmed, start, end, limit) }
    }
  } by {
    trimming_drops_stays(fixes, split, trimmed, start, end, limit)
  }

  out_of_reach.remove(edit runs, proof_only(fixes), limit)
  spec credible = runs
  prove every end in 0..fixes.size + 1 {
    every start in 0..end {
      if is_run(fixes, start, end, limit) and is_wide(fixes[start..end], fixes) {
        is_cut_around(fixes, credible, start, end, limit)
      }
    }
  } by {
    cutting_drops_stays(fixes, split, trimmed, credible, start, end, limit)
  }

  excursions.remove(edit runs, proof_only(fixes), limit)
  spec smoothed = runs
  end_stays.remove(edit runs, proof_only(fixes), limit)
  proof joining_keeps_order(runs)
  kept = runs.flat_map(run => run.fixes)
  prove every fix in kept { holds(credible, fix) }
  prove every fix in kept { holds(trimmed, fix) }
  prove keeps_rides(split, runs, fixes) by {
    keeping_rides_twice(split, trimmed, credible, fixes)
    keeping_rides_twice(split, credible, smoothed, fixes)
    keeping_rides_twice(split, smoothed, runs, fixes)
  }

  prove every end in 0..fixes.size + 1 {
    every start in 0..end {
      if is_run(fixes, start, end, limit) and is_wide(fixes[start..end], fixes) {
        every at in start..end { kept.has(fixes[at]) }
      }
    }
  } by {
    kept_ride_is_in_the_result(fixes, split, runs, start, end, limit)
  }

  kept
}
