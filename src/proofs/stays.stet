// The terms and lemmas that the proofs in stays.stet use.
part of stays

// These are all the trip's runs, as `split_at_jumps` promises.
spec fn are_runs_of(runs: [Run], fixes: [Fix], limit: SpeedLimit) -> Bool {
  is_sorted_without_repeats(fixes)
    and are_drawn_from(runs, fixes)
    and runs_follow_each_other(runs)
    and (every run in runs { is_a_run_of(run, fixes, limit) })
    and every end in 0..fixes.size + 1 {
      every start in 0..end {
        if is_run(fixes, start, end, limit) { has_run(runs, fixes, start, end, limit) }
      }
    }
}

// What `remove` promises, said of the runs that it keeps.
spec fn are_fairly_kept(kept: [Run], split: [Run], fixes: [Fix], limit: SpeedLimit) -> Bool {
  opaque

  are_drawn_from(kept, fixes)
    and runs_follow_each_other(kept)
    and keeps_rides(split, kept, fixes)
    and every end in 0..fixes.size + 1 {
      every start in 0..end {
        if is_run(fixes, start, end, limit) {
          is_trimmed_around(fixes, kept, start, end, limit)
            and if is_wide(fixes[start..end], fixes) {
              is_cut_around(fixes, kept, start, end, limit)
            }
        }
      }
    }
}

proof fn fair_runs_have_fair_fixes(runs: [Run], split: [Run], fixes: [Fix], limit: SpeedLimit) {
  require are_runs_of(split, fixes, limit), are_fairly_kept(runs, split, fixes, limit)

  spec kept = runs.flat_map(run => run.fixes)
  claim is_sorted_without_repeats(kept) and every fix in kept { fixes.has(fix) }
  claim drops_end_stays(fixes, kept, limit)
  claim drops_stays_out_of_reach(fixes, kept, limit)
  claim every at, fix in fixes {
    if is_in_a_ride(fixes, at, limit) { kept.has(fix) }
  }

  claim every end in 0..fixes.size + 1 {
    every start in 0..end {
      if is_ride_between_stays(fixes, start, end, limit) { kept == fixes[start..end] }
    }
  }

  joining_keeps_order(runs)
  prove every fix in kept { holds(runs, fix) }
  prove every end in 0..fixes.size + 1 {
    every start in 0..end {
      if is_run(fixes, start, end, limit) and is_wide(fixes[start..end], fixes) {
        every at in start..end { kept.has(fixes[at]) }
      }
    }
  } by {
    kept_ride_is_in_the_result(fixes, split, runs, start, end, limit)
  }
}

// `trimmed` has lost its stays at the ends, `cut` those out of reach too, and `kept` perhaps more.
proof fn trimmed_and_cut_are_fairly_kept(
  kept: [Run],
  cut: [Run],
  trimmed: [Run],
  split: [Run],
  fixes: [Fix],
  limit: SpeedLimit,
) {
  require are_runs_of(split, fixes, limit), is_trimmed(split, trimmed, limit)
  require every run in split {
    if is_wide(run.fixes, fixes) { trimmed.has(run) }
  }

  require runs_follow_each_other(cut), every run in cut { trimmed.has(run) }
  require every run in trimmed { is_one_place(run) or is_cut_at(run, trimmed, cut, limit) }
  require runs_follow_each_other(kept), are_within(kept, cut), keeps_rides(split, kept, fixes)
  require if trimmed.size == 1 { kept == trimmed }
  claim are_fairly_kept(kept, split, fixes, limit)

  prove are_within(kept, trimmed)
  prove every end in 0..fixes.size + 1 {
    every start in 0..end {
      if is_run(fixes, start, end, limit) { is_trimmed_around(fixes, kept, start, end, limit) }
    }
  } by {
    trimming_drops_stays(fixes, split, trimmed, start, end, limit)
  }

  prove every end in 0..fixes.size + 1 {
    every start in 0..end {
      if is_run(fixes, start, end, limit) and is_wide(fixes[start..end], fixes) {
        is_cut_around(fixes, kept, start, end, limit)
      }
    }
  } by {
    cutting_drops_stays(fixes, split, trimmed, cut, start, end, limit)
  }
}

proof fn others_are_trimmed(others: [Run], runs: [Run], limit: SpeedLimit) {
  require runs_follow_each_other(runs), are_beside_a_tower(others, runs, limit)
  claim is_trimmed(runs, others, limit)

  last = runs.size - 1
  prove every run in others { runs.has(run) }
  prove if has_opening(runs, limit) { not others.has(runs[0]) }
  prove if has_closing(runs, limit) and others.find(runs[last - 1]) is some(at) {
    at == others.size - 1 and not others.has(runs[last])
  }

  prove if is_wide_among(runs[last - 1], runs) { others.has(runs[last - 1]) }
}

proof fn others_are_cut(others: [Run], at: Int, limit: SpeedLimit) {
  require runs_follow_each_other(others), 0 <= at < others.size
  require every i in 1..others.size { not is_jump_between(others[i - 1], others[i], limit) }
  claim is_cut_at(others[at], others, others, limit)
}

// Dropping a lone tower keeps all that `remove` promises of stays and rides.
proof fn others_are_fairly_kept(others: [Run], runs: [Run], fixes: [Fix], limit: SpeedLimit) {
  require are_runs_of(runs, fixes, limit), are_beside_a_tower(others, runs, limit)
  claim are_fairly_kept(others, runs, fixes, limit)

  others_are_trimmed(others, runs, limit)
  prove every run in runs {
    if is_wide(run.fixes, fixes) { others.has(run) }
  }

  prove keeps_rides(runs, others, fixes)
  prove every at, run in others { is_cut_at(run, others, others, limit) } by {
    others_are_cut(others, at, limit)
  }

  trimmed_and_cut_are_fairly_kept(others, others, others, runs, fixes, limit)
}

pub proof fn fewer_keep_no_stay(fixes: [Fix], kept: [Fix], fewer: [Fix], limit: SpeedLimit) {
  require drops_end_stays(fixes, kept, limit), drops_stays_out_of_reach(fixes, kept, limit)
  require every fix in fewer { kept.has(fix) }
  claim drops_end_stays(fixes, fewer, limit)
  claim drops_stays_out_of_reach(fixes, fewer, limit)
}
