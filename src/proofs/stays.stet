// The terms and lemmas that the proofs in stays.stet use.
part of stays

proof fn others_are_trimmed(others: [Run], runs: [Run], limit: SpeedLimit) {
  require runs_follow_each_other(runs), are_beside_a_tower(others, runs, limit)
  claim is_trimmed(runs, others, limit)

  last = runs.size - 1
  prove every run in others { runs.has(run) }
  prove if has_opening(runs, limit) { not others.has(runs[0]) }
  prove if has_closing(runs, limit) and others.find(runs[last - 1]) is some(at) {
    at == others.size - 1 and not others.has(runs[last])
  }

  prove if is_wide_among(runs[last - 1], runs) { others.has(runs[last - 1]) }
}

proof fn others_are_cut(others: [Run], at: Int, limit: SpeedLimit) {
  require runs_follow_each_other(others), 0 <= at < others.size
  require every i in 1..others.size { not is_jump_between(others[i - 1], others[i], limit) }
  claim is_cut_at(others[at], others, others, limit)
}

// Dropping a lone tower keeps all that `remove` promises of stays and rides.
proof fn others_are_the_rides(fixes: [Fix], runs: [Run], others: [Run], limit: SpeedLimit) {
  require is_sorted_without_repeats(fixes),
    are_drawn_from(runs, fixes),
    runs_follow_each_other(runs)
  require every run in runs { is_a_run_of(run, fixes, limit) }
  require every end in 0..fixes.size + 1 {
    every start in 0..end {
      if is_run(fixes, start, end, limit) { has_run(runs, fixes, start, end, limit) }
    }
  }

  require are_beside_a_tower(others, runs, limit)

  spec kept = others.flat_map(run => run.fixes)
  claim is_sorted_without_repeats(kept) and every fix in kept { fixes.has(fix) }
  claim drops_end_stays(fixes, kept, limit)
  claim drops_stays_out_of_reach(fixes, kept, limit)
  claim every at, fix in fixes {
    if is_in_a_ride(fixes, at, limit) { kept.has(fix) }
  }

  claim every end in 0..fixes.size + 1 {
    every start in 0..end {
      if is_ride_between_stays(fixes, start, end, limit) { kept == fixes[start..end] }
    }
  }

  joining_keeps_order(others)
  others_are_trimmed(others, runs, limit)
  prove every fix in kept { holds(others, fix) }
  prove every run in runs {
    if is_wide(run.fixes, fixes) { others.has(run) }
  }

  prove keeps_rides(runs, others, fixes)
  prove every at, run in others { is_cut_at(run, others, others, limit) } by {
    others_are_cut(others, at, limit)
  }

  prove every end in 0..fixes.size + 1 {
    every start in 0..end {
      if is_run(fixes, start, end, limit) { is_trimmed_around(fixes, others, start, end, limit) }
    }
  } by {
    trimming_drops_stays(fixes, runs, others, start, end, limit)
  }

  prove every end in 0..fixes.size + 1 {
    every start in 0..end {
      if is_run(fixes, start, end, limit) and is_wide(fixes[start..end], fixes) {
        is_cut_around(fixes, others, start, end, limit)
          and every at in start..end { kept.has(fixes[at]) }
      }
    }
  } by {
    cutting_drops_stays(fixes, runs, others, others, start, end, limit)
    kept_ride_is_in_the_result(fixes, runs, others, start, end, limit)
  }
}

pub proof fn fewer_keep_no_stay(fixes: [Fix], kept: [Fix], fewer: [Fix], limit: SpeedLimit) {
  require drops_end_stays(fixes, kept, limit), drops_stays_out_of_reach(fixes, kept, limit)
  require every fix in fewer { kept.has(fix) }
  claim drops_end_stays(fixes, fewer, limit)
  claim drops_stays_out_of_reach(fixes, fewer, limit)
}
