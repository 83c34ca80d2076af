// Removes the stays at places that a phone only jumped to. If a trip's only fault is one tower,
// that rule decides alone. Otherwise three others take turns: those for stays at the ends, for
// stays out of reach, and for excursions. Each of the four has a module of its own.
//
// The longest chain isn't enough for these. If a phone sticks to a cell tower for five minutes,
// a chain can drop good fixes until there's time to ride to the tower, and still come out longer.
part proofs/stays

import ./end_stays {
  drops_end_stays, has_closing, has_opening, is_ride_between_stays, is_trimmed, is_trimmed_around,
  is_wide_among, trimming_drops_stays,
}
import ./excursions
import ./fixes { Fix, is_sorted_without_repeats }
import ./one_tower { are_beside_a_tower }
import ./out_of_reach { cutting_drops_stays, drops_stays_out_of_reach, is_cut_around, is_cut_at }
import ./regions { SpeedLimit }
import ./runs {
  Run, are_drawn_from, are_within, has_run, holds, is_a_run_of, is_in_a_ride, is_jump_between,
  is_one_place, is_run, is_wide, joining_keeps_order, keeping_rides_twice, keeps_rides,
  kept_ride_is_in_the_result, runs_follow_each_other, split_at_jumps,
}

// The fixes have to be in order, without repeats.
pub fn remove(fixes: [Fix], limit: SpeedLimit) -> List<Fix> {
  proved require is_sorted_without_repeats(fixes)
  claim every fix in result { fixes.has(fix) }
  claim is_sorted_without_repeats(result)
  claim drops_end_stays(fixes, result, limit)
  claim drops_stays_out_of_reach(fixes, result, limit)
  claim every at, fix in fixes {
    if is_in_a_ride(fixes, at, limit) { result.has(fix) }
  }

  claim every end in 0..fixes.size + 1 {
    every start in 0..end {
      if is_ride_between_stays(fixes, start, end, limit) { result == fixes[start..end] }
    }
  }

  runs = split_at_jumps(fixes, limit)
  spec split = runs
  kept = match one_tower.other_runs(runs, limit) {
    some(others) => {
      proof others_are_fairly_kept(others, runs, fixes, limit)
      others
    }
    none => without_each_stay(runs, proof_only(fixes), limit)
  }

  proof fair_runs_have_fair_fixes(kept, split, fixes, limit)
  kept.flat_map(run => run.fixes)
}

fn without_each_stay(
  take all_runs: List<Run>,
  fixes: ProofOnly<List<Fix>>,
  limit: SpeedLimit,
) -> List<Run> {
  proved require are_runs_of(all_runs, fixes, limit)
  claim are_fairly_kept(result, all_runs, fixes, limit)

  // An excursion can hide a stay at an end, so those are looked for afterward. But the ones that
  // already show go first, or a real wait between one and a spike could pass for an excursion.
  var runs = all_runs
  spec split = runs
  end_stays.remove(edit runs, fixes, limit)
  spec trimmed = runs
  out_of_reach.remove(edit runs, fixes, limit)
  spec credible = runs
  excursions.remove(edit runs, fixes, limit)
  spec smoothed = runs
  end_stays.remove(edit runs, fixes, limit)

  prove keeps_rides(split, runs, fixes) by {
    keeping_rides_twice(split, trimmed, credible, fixes)
    keeping_rides_twice(split, credible, smoothed, fixes)
    keeping_rides_twice(split, smoothed, runs, fixes)
  }

  proof trimmed_and_cut_are_fairly_kept(runs, credible, trimmed, split, fixes, limit)
  runs
}
