// The terms and lemmas that the proofs in excursions.stet use.
part of excursions

spec fn is_jump_either_way(one: Run, other: Run, limit: SpeedLimit) -> Bool {
  if one.last() < other.first() {
    is_jump_between(one, other, limit)
  } else {
    is_jump_between(other, one, limit)
  }
}

spec fn has_opening(runs: [Run], limit: SpeedLimit) -> Bool {
  runs.size >= 2
    and is_one_place(runs[0])
    and not is_one_place(runs[1])
    and is_jump_between(runs[0], runs[1], limit)
}

spec fn has_closing(runs: [Run], limit: SpeedLimit) -> Bool {
  last = runs.size - 1
  last >= 1
    and is_one_place(runs[last])
    and not is_one_place(runs[last - 1])
    and is_jump_between(runs[last - 1], runs[last], limit)
}

// No run begins where it would make this one look like a stay, if the two were joined.
spec fn is_wide_among(ride: Run, runs: [Run]) -> Bool {
  every run in runs { not is_around(run.first(), ride.fixes) }
}

spec fn is_trimmed(runs: [Run], kept: [Run], limit: SpeedLimit) -> Bool {
  (opens, closes) = (has_opening(runs, limit), has_closing(runs, limit))
  (every run in kept { runs.has(run) })
    and (if opens { not kept.has(runs[0]) })
    and (if closes and is_wide_among(runs[runs.size - 2], runs) {
      not kept.has(runs[runs.size - 1])
    })
    and (if runs.size == 1 or (runs.size == 2 and closes) { kept == [runs[0]] })
    and if opens and (runs.size == 2 or (runs.size == 3 and closes)) { kept == [runs[1]] }
}

spec fn is_trimmed_around(
  fixes: [Fix],
  kept: [Run],
  start: Int,
  end: Int,
  limit: SpeedLimit,
) -> Bool {
  (if opens_with_stay(fixes, start, end, limit) {
    every run in kept {
      every fix in run.fixes { fix >= fixes[start] }
    }
  })
    and (if closes_with_stay(fixes, start, end, limit) and is_wide(fixes[start..end], fixes) {
      every run in kept {
        every fix in run.fixes { fix < fixes[end] }
      }
    })
    and if is_ride_between_stays(fixes, start, end, limit) {
      kept.size == 1 and kept[0].fixes == fixes[start..end]
    }
}

spec fn are_stranded_before(ride: Run, runs: [Run], limit: SpeedLimit) -> Bool {
  every run in runs {
    if run.last() < ride.first() { is_one_place(run) and is_jump_between(run, ride, limit) }
  }
}

spec fn are_stranded_after(ride: Run, runs: [Run], limit: SpeedLimit) -> Bool {
  every run in runs {
    if ride.last() < run.first() { is_one_place(run) and is_jump_between(ride, run, limit) }
  }
}

// Nothing is kept on a side of the ride that has only stays out of its reach.
spec fn is_cut_at(ride: Run, runs: [Run], kept: [Run], limit: SpeedLimit) -> Bool {
  (if are_stranded_before(ride, runs, limit) {
    every run in kept { run.first() >= ride.first() }
  })
    and if are_stranded_after(ride, runs, limit) {
      every run in kept { run.last() <= ride.last() }
    }
}

spec fn is_cut_around(fixes: [Fix], kept: [Run], start: Int, end: Int, limit: SpeedLimit) -> Bool {
  0 <= start < end <= fixes.size
    and (if is_out_of_reach_before(fixes, start, limit) {
      every run in kept {
        every fix in run.fixes { fix >= fixes[start] }
      }
    })
    and if is_out_of_reach_after(fixes, end, limit) {
      every run in kept {
        every fix in run.fixes { fix <= fixes[end - 1] }
      }
    }
}

// These are the runs that aren't at the tower, which is first seen in runs[first].
spec fn are_others(others: [Run], runs: [Run], first: Int, tower: Fix, limit: SpeedLimit) -> Bool {
  runs_follow_each_other(others)
    and (every i in 1..others.size { not is_jump_between(others[i - 1], others[i], limit) })
    and (every other in others {
      any i, run in runs {
        run == other and (i < first or not is_around(tower, run.fixes))
      }
    })
    and every i, run in runs {
      (i >= first and is_around(tower, run.fixes)) or others.has(run)
    }
}

spec fn are_beside_a_tower(others: [Run], runs: [Run], limit: SpeedLimit) -> Bool {
  opaque

  runs.size >= 2
    and (others.size >= 2 or (others.size == 1 and not is_one_place(others[0])))
    and any first in 0..2 {
      is_one_place(runs[first]) and are_others(others, runs, first, runs[first].first(), limit)
    }
}

proof fn others_are_trimmed(others: [Run], runs: [Run], limit: SpeedLimit) {
  require runs_follow_each_other(runs), are_beside_a_tower(others, runs, limit)
  claim is_trimmed(runs, others, limit)

  last = runs.size - 1
  prove every run in others { runs.has(run) }
  prove if has_opening(runs, limit) { not others.has(runs[0]) }
  prove if has_closing(runs, limit) and others.find(runs[last - 1]) is some(at) {
    at == others.size - 1 and not others.has(runs[last])
  }

  prove if is_wide_among(runs[last - 1], runs) { others.has(runs[last - 1]) }
}

proof fn others_are_cut(others: [Run], at: Int, limit: SpeedLimit) {
  require runs_follow_each_other(others), 0 <= at < others.size
  require every i in 1..others.size { not is_jump_between(others[i - 1], others[i], limit) }
  claim is_cut_at(others[at], others, others, limit)
}

// Dropping a lone tower keeps all that `remove` promises of stays and rides.
proof fn others_are_the_rides(fixes: [Fix], runs: [Run], others: [Run], limit: SpeedLimit) {
  require is_sorted_without_repeats(fixes),
    are_drawn_from(runs, fixes),
    runs_follow_each_other(runs)
  require every run in runs { is_a_run_of(run, fixes, limit) }
  require every end in 0..fixes.size + 1 {
    every start in 0..end {
      if is_run(fixes, start, end, limit) { has_run(runs, fixes, start, end, limit) }
    }
  }

  require are_beside_a_tower(others, runs, limit)

  spec kept = others.flat_map(run => run.fixes)
  claim is_sorted_without_repeats(kept) and every fix in kept { fixes.has(fix) }
  claim drops_end_stays(fixes, kept, limit)
  claim drops_stays_out_of_reach(fixes, kept, limit)
  claim every at, fix in fixes {
    if is_in_a_ride(fixes, at, limit) { kept.has(fix) }
  }

  claim every end in 0..fixes.size + 1 {
    every start in 0..end {
      if is_ride_between_stays(fixes, start, end, limit) { kept == fixes[start..end] }
    }
  }

  joining_keeps_order(others)
  others_are_trimmed(others, runs, limit)
  prove every fix in kept { holds(others, fix) }
  prove every run in runs {
    if is_wide(run.fixes, fixes) { others.has(run) }
  }

  prove keeps_rides(runs, others, fixes)
  prove every at, run in others { is_cut_at(run, others, others, limit) } by {
    others_are_cut(others, at, limit)
  }

  prove every end in 0..fixes.size + 1 {
    every start in 0..end {
      if is_run(fixes, start, end, limit) { is_trimmed_around(fixes, others, start, end, limit) }
    }
  } by {
    trimming_drops_stays(fixes, runs, others, start, end, limit)
  }

  prove every end in 0..fixes.size + 1 {
    every start in 0..end {
      if is_run(fixes, start, end, limit) and is_wide(fixes[start..end], fixes) {
        is_cut_around(fixes, others, start, end, limit)
          and every at in start..end { kept.has(fixes[at]) }
      }
    }
  } by {
    cutting_drops_stays(fixes, runs, others, others, start, end, limit)
    kept_ride_is_in_the_result(fixes, runs, others, start, end, limit)
  }
}

proof fn rides_lie_between_stays(runs: [Run], joined: [Run], fixes: [Fix]) {
  require are_drawn_from(joined, fixes),
    runs_follow_each_other(joined),
    keeps_rides(runs, joined, fixes)
  claim if joined is [opening, ..] and is_one_place(opening) {
    every run in runs {
      if is_wide(run.fixes, fixes) { run.first() > opening.last() }
    }
  }

  claim if joined is [.., closing] and is_one_place(closing) {
    every run in runs {
      if is_wide(run.fixes, fixes) { run.first() < closing.first() }
    }
  }
}

proof fn trimming_drops_stays(
  fixes: [Fix],
  runs: [Run],
  kept: [Run],
  start: Int,
  end: Int,
  limit: SpeedLimit,
) {
  require is_sorted_without_repeats(fixes),
    runs_follow_each_other(runs),
    are_drawn_from(runs, fixes),
    is_trimmed(runs, kept, limit)
  require is_run(fixes, start, end, limit), has_run(runs, fixes, start, end, limit)
  require if is_run(fixes, 0, start, limit) { has_run(runs, fixes, 0, start, limit) }
  require if is_run(fixes, end, fixes.size, limit) { has_run(runs, fixes, end, fixes.size, limit) }
  claim is_trimmed_around(fixes, kept, start, end, limit)

  prove if opens_with_stay(fixes, start, end, limit) {
    runs.size >= 2 and runs[0].fixes == fixes[..start] and runs[1].fixes == fixes[start..end]
  }

  prove if opens_with_stay(fixes, start, end, limit) { has_opening(runs, limit) }
  prove if closes_with_stay(fixes, start, end, limit) {
    runs.size >= 2
      and runs[runs.size - 1].fixes == fixes[end..]
      and runs[runs.size - 2].fixes == fixes[start..end]
  }

  prove if closes_with_stay(fixes, start, end, limit) { has_closing(runs, limit) }
  prove if closes_with_stay(fixes, start, end, limit) and is_wide(fixes[start..end], fixes) {
    is_wide_among(runs[runs.size - 2], runs)
  }
}

proof fn cutting_at_the_outer_rides(
  runs: [Run],
  first: Int,
  last: Int,
  start: Int,
  end: Int,
  limit: SpeedLimit,
) {
  require runs_follow_each_other(runs), 0 <= start <= first <= last < end <= runs.size
  require not is_one_place(runs[first]), not is_one_place(runs[last])
  require every i, run in runs { first <= i <= last or is_one_place(run) }
  require if are_stranded_before(runs[first], runs, limit) { start == first }
  require if are_stranded_after(runs[last], runs, limit) { end == last + 1 }
  claim every run in runs {
    is_one_place(run) or is_cut_at(run, runs, runs[start..end], limit)
  }

  prove every i in first + 1..last + 1 { not are_stranded_before(runs[i], runs, limit) }
  prove every i in first..last { not are_stranded_after(runs[i], runs, limit) }
  prove every i in first..runs.size { runs[i].first() >= runs[first].first() }
  prove every i in 0..last + 1 { runs[i].last() <= runs[last].last() }
}

proof fn cutting_drops_stays(
  fixes: [Fix],
  split: [Run],
  runs: [Run],
  kept: [Run],
  start: Int,
  end: Int,
  limit: SpeedLimit,
) {
  require is_sorted_without_repeats(fixes), runs_follow_each_other(kept)
  require has_run(split, fixes, start, end, limit), is_wide(fixes[start..end], fixes)
  require every run in split { is_a_run_of(run, fixes, limit) }
  require every run in split {
    if is_wide(run.fixes, fixes) { runs.has(run) }
  }

  require every run in runs { split.has(run) }
  require every run in runs { is_one_place(run) or is_cut_at(run, runs, kept, limit) }
  claim is_cut_around(fixes, kept, start, end, limit)

  if split.first_where(run => run.fixes == fixes[start..end]) is some(ride) {
    prove ride.first() == fixes[start] and ride.last() == fixes[end - 1]
    prove runs.has(ride) and not is_one_place(ride)
    prove if is_out_of_reach_before(fixes, start, limit) { are_stranded_before(ride, split, limit) }
    prove if is_out_of_reach_after(fixes, end, limit) { are_stranded_after(ride, split, limit) }
  }
}

pub proof fn fewer_keep_no_stay(fixes: [Fix], kept: [Fix], fewer: [Fix], limit: SpeedLimit) {
  require drops_end_stays(fixes, kept, limit), drops_stays_out_of_reach(fixes, kept, limit)
  require every fix in fewer { kept.has(fix) }
  claim drops_end_stays(fixes, fewer, limit)
  claim drops_stays_out_of_reach(fixes, fewer, limit)
}
