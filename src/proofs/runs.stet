// The terms and lemmas about runs that the proofs of the rules for stays share.
part of runs

// Their fixes, taken together, are sorted without repeats.
pub spec fn runs_follow_each_other(runs: [Run]) -> Bool {
  every j, run in runs {
    is_sorted_without_repeats(run.fixes) and every i in 0..j { runs[i].last() < run.first() }
  }
}

// One of the runs is fixes[start..end], and it knows its neighbors at the trip's ends.
pub spec fn has_run(runs: [Run], fixes: [Fix], start: Int, end: Int, limit: SpeedLimit) -> Bool {
  0 <= start < end <= fixes.size and any i, run in runs {
    run.fixes == fixes[start..end]
      and (i == 0) == (start == 0)
      and (i == runs.size - 1) == (end == fixes.size)
      and (if is_run(fixes, 0, start, limit) { i == 1 })
      and if is_run(fixes, end, fixes.size, limit) { i == runs.size - 2 }
  }
}

pub spec fn is_a_run_of(run: Run, fixes: [Fix], limit: SpeedLimit) -> Bool {
  any end in 0..fixes.size + 1 {
    any start in 0..end {
      is_run(fixes, start, end, limit) and run.fixes == fixes[start..end]
    }
  }
}

pub spec fn holds(runs: [Run], fix: Fix) -> Bool {
  any run in runs { run.fixes.has(fix) }
}

pub spec fn are_within(runs: [Run], others: [Run]) -> Bool {
  every run in runs {
    every fix in run.fixes { holds(others, fix) }
  }
}

pub spec fn are_drawn_from(runs: [Run], fixes: [Fix]) -> Bool {
  every run in runs {
    every fix in run.fixes { fixes.has(fix) }
  }
}

pub spec fn is_jump_between(before: Run, after: Run, limit: SpeedLimit) -> Bool {
  is_too_far(before.last(), after.first(), limit)
}

pub spec fn is_part_of(part_run: Run, runs: [Run]) -> Bool {
  any run in runs {
    every fix in part_run.fixes { run.fixes.has(fix) }
  }
}

// Each wide run is still there, though it may have been joined to others.
pub spec fn keeps_rides(runs: [Run], kept: [Run], fixes: [Fix]) -> Bool {
  opaque

  every run in runs {
    if is_wide(run.fixes, fixes) { is_part_of(run, kept) }
  }
}

// Adding `next` lost no run, except for a stay.
pub spec fn is_added(before: [Run], next: Run, after: [Run]) -> Bool {
  is_part_of(next, after) and every run in before { is_one_place(run) or is_part_of(run, after) }
}

pub proof fn keeping_rides_twice(runs: [Run], kept: [Run], kept_again: [Run], fixes: [Fix]) {
  require keeps_rides(runs, kept, fixes), keeps_rides(kept, kept_again, fixes)
  claim keeps_rides(runs, kept_again, fixes)
}

pub proof fn adding_keeps_rides(runs: [Run], before: [Run], next: Run, after: [Run], fixes: [Fix]) {
  require keeps_rides(runs, before, fixes),
    are_drawn_from(before, fixes),
    is_added(before, next, after)
  claim keeps_rides(runs + [next], after, fixes)

  keeping_rides_twice(runs, before, after, fixes)
}

pub proof fn kept_ride_is_in_the_result(
  fixes: [Fix],
  runs: [Run],
  kept: [Run],
  start: Int,
  end: Int,
  limit: SpeedLimit,
) {
  require has_run(runs, fixes, start, end, limit),
    is_wide(fixes[start..end], fixes),
    keeps_rides(runs, kept, fixes)
  claim every at in start..end { kept.flat_map(run => run.fixes).has(fixes[at]) }
}

pub proof fn filter_keeps_order(runs: [Run], is_kept: fn(Run) -> Bool) {
  require runs_follow_each_other(runs)
  claim runs_follow_each_other(runs.filter(is_kept))

  if runs.size > 0 { filter_keeps_order(runs[..runs.size - 1], is_kept) }
}

pub proof fn joining_keeps_order(runs: [Run]) {
  require runs_follow_each_other(runs)
  claim is_sorted_without_repeats(runs.flat_map(run => run.fixes))

  if runs.size > 0 {
    joining_keeps_order(runs[..runs.size - 1])
    prove every fix in runs[..runs.size - 1].flat_map(run => run.fixes) {
      fix < runs[runs.size - 1].first()
    }
  }
}
