// Removes a stay that the phone jumps from at the start of a ride, or to at its end. It may have
// been frozen there and not wrong, but the doubt goes the rider's way.
part proofs/end_stays

import ./excursions { could_fool_the_chain }
import ./fixes { Fix, is_sorted_without_repeats }
import ./regions { SpeedLimit }
import ./runs {
  Run, adding_keeps_rides, are_drawn_from, filter_keeps_order, has_run, is_added, is_around,
  is_jump, is_jump_between, is_one_place, is_run, is_wide, keeps_rides, runs_follow_each_other,
}

// The trip begins with a stay, which ends at `start` with a jump to a ride.
pub spec fn opens_with_stay(fixes: [Fix], start: Int, end: Int, limit: SpeedLimit) -> Bool {
  is_run(fixes, 0, start, limit)
    and is_run(fixes, start, end, limit)
    and is_around(fixes[0], fixes[..start])
    and not is_around(fixes[start], fixes[start..end])
}

// The trip ends with a stay, which begins at `end` with a jump from a ride.
pub spec fn closes_with_stay(fixes: [Fix], start: Int, end: Int, limit: SpeedLimit) -> Bool {
  is_run(fixes, start, end, limit)
    and is_run(fixes, end, fixes.size, limit)
    and is_around(fixes[end], fixes[end..])
    and not is_around(fixes[start], fixes[start..end])
}

// The trip has no jumps, except from a stay before fixes[start..end] and to one after it.
pub spec fn is_ride_between_stays(fixes: [Fix], start: Int, end: Int, limit: SpeedLimit) -> Bool {
  is_run(fixes, start, end, limit)
    and (start == 0 or opens_with_stay(fixes, start, end, limit))
    and (end == fixes.size or closes_with_stay(fixes, start, end, limit))
}

// Nothing of a stay at an end is kept, whatever else is wrong beyond the ride next to it.
pub spec fn drops_end_stays(fixes: [Fix], kept: [Fix], limit: SpeedLimit) -> Bool {
  opaque

  every end in 0..fixes.size + 1 {
    every start in 0..end {
      (if opens_with_stay(fixes, start, end, limit) {
        every fix in kept { fix >= fixes[start] }
      })
        and if closes_with_stay(fixes, start, end, limit) and is_wide(fixes[start..end], fixes) {
          every fix in kept { fix < fixes[end] }
        }
    }
  }
}

pub fn remove(edit runs: List<Run>, fixes: ProofOnly<List<Fix>>, limit: SpeedLimit) {
  proved require are_drawn_from(runs, fixes) and runs_follow_each_other(runs)
  claim every run in old runs {
    if is_wide(run.fixes, fixes) { runs.has(run) }
  }

  claim every run in runs { (old runs).has(run) }
  claim runs_follow_each_other(runs)
  claim is_trimmed(old runs, runs, limit)
  claim if (old runs).size == 1 { runs == old runs }

  joined = join_across_spikes(runs, fixes, limit)
  proof rides_lie_between_stays(runs, joined, fixes)
  if joined is [opening, ride, ..] and opening.is_stay() and not ride.is_stay() {
    proof filter_keeps_order(runs, run => run.first() > opening.last())
    runs.retain(run => run.first() > opening.last())
  }

  if joined is [.., ride, closing] and closing.is_stay() and not ride.is_stay() {
    proof filter_keeps_order(runs, run => run.first() < closing.first())
    runs.retain(run => run.first() < closing.first())
  }
}

// Returns the runs between the jumps that remain. A spike that's left to the chain is taken back
// too, so it mustn't cut off the end of a ride and make it look like a second stay.
fn join_across_spikes(runs: [Run], fixes: ProofOnly<List<Fix>>, limit: SpeedLimit) -> List<Run> {
  proved require are_drawn_from(runs, fixes) and runs_follow_each_other(runs)
  claim are_drawn_from(result, fixes)
    and runs_follow_each_other(result)
    and keeps_rides(runs, result, fixes)
  claim if has_opening(runs, limit) {
    result.size >= 2 and result[0] == runs[0] and runs[1].fixes.is_prefix_of(result[1].fixes)
  }

  claim if has_closing(runs, limit) and is_wide_among(runs[runs.size - 2], runs) {
    result.size >= 2
      and result[result.size - 1] == runs[runs.size - 1]
      and not is_one_place(result[result.size - 2])
  }

  claim if runs.size == 1
      or (runs.size == 2 and is_jump_between(runs[0], runs[1], limit))
      or (runs.size == 3 and has_opening(runs, limit) and has_closing(runs, limit)) {
    result == runs
  }

  var joined = List<Run>()
  for at, next in runs {
    invariant are_drawn_from(joined, fixes)
      and runs_follow_each_other(joined)
      and keeps_rides(runs[..at], joined, fixes)
    invariant if at <= 1 { joined == runs[..at] } else { joined.size >= 1 }
    invariant every run in joined {
      any first in runs { first.first() == run.first() }
    }

    invariant if at > 0 {
      joined.last() is some(run)
        and run.last() == runs[at - 1].last()
        and every fix in runs[at - 1].fixes { run.fixes.has(fix) }
    }

    invariant if at >= 2 and has_opening(runs, limit) {
      joined.size >= 2 and joined[0] == runs[0] and runs[1].fixes.is_prefix_of(joined[1].fixes)
    }

    invariant if at == 2 and is_jump_between(runs[0], runs[1], limit) { joined == runs[..2] }
    invariant if at == 3
        and runs.size == 3
        and has_opening(runs, limit)
        and has_closing(runs, limit) {
      joined == runs
    }

    invariant if at == runs.size
        and has_closing(runs, limit)
        and is_wide_among(runs[runs.size - 2], runs) {
      joined.size >= 2
        and joined[joined.size - 1] == runs[runs.size - 1]
        and not is_one_place(joined[joined.size - 2])
    }

    spec before_next = joined
    if joined is [.., run] and not is_jump(run.last(), next.first(), limit) {
      joined[joined.size - 1].fixes.extend(next.fixes)
    } else if joined is [.., before, run] and is_spike(before, run, next, limit) {
      joined.truncate(joined.size - 1)
      joined[joined.size - 1].fixes.extend(next.fixes)
    } else {
      joined.push(next)
    }

    prove is_added(before_next, next, joined)
    proof adding_keeps_rides(runs[..at], before_next, next, joined, fixes)
  }

  joined
}

fn is_spike(before: Run, run: Run, after: Run, limit: SpeedLimit) -> Bool {
  run.fixes.size <= min(before.fixes.size, after.fixes.size)
    and run.is_tight_stay()
    and not is_jump(before.last(), after.first(), limit)
    and not could_fool_the_chain(before, run, after, limit)
}
