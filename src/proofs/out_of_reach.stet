// The terms and lemmas that the proofs in out_of_reach.stet use.
part of out_of_reach

spec fn is_jump_either_way(one: Run, other: Run, limit: SpeedLimit) -> Bool {
  if one.last() < other.first() {
    is_jump_between(one, other, limit)
  } else {
    is_jump_between(other, one, limit)
  }
}

spec fn are_stranded_before(ride: Run, runs: [Run], limit: SpeedLimit) -> Bool {
  every run in runs {
    if run.last() < ride.first() { is_one_place(run) and is_jump_between(run, ride, limit) }
  }
}

spec fn are_stranded_after(ride: Run, runs: [Run], limit: SpeedLimit) -> Bool {
  every run in runs {
    if ride.last() < run.first() { is_one_place(run) and is_jump_between(ride, run, limit) }
  }
}

// Nothing is kept on a side of the ride that has only stays out of its reach.
pub spec fn is_cut_at(ride: Run, runs: [Run], kept: [Run], limit: SpeedLimit) -> Bool {
  (if are_stranded_before(ride, runs, limit) {
    every run in kept { run.first() >= ride.first() }
  })
    and if are_stranded_after(ride, runs, limit) {
      every run in kept { run.last() <= ride.last() }
    }
}

pub spec fn is_cut_around(
  fixes: [Fix],
  kept: [Run],
  start: Int,
  end: Int,
  limit: SpeedLimit,
) -> Bool {
  0 <= start < end <= fixes.size
    and (if is_out_of_reach_before(fixes, start, limit) {
      every run in kept {
        every fix in run.fixes { fix >= fixes[start] }
      }
    })
    and if is_out_of_reach_after(fixes, end, limit) {
      every run in kept {
        every fix in run.fixes { fix <= fixes[end - 1] }
      }
    }
}

proof fn cutting_at_the_outer_rides(
  runs: [Run],
  first: Int,
  last: Int,
  start: Int,
  end: Int,
  limit: SpeedLimit,
) {
  require runs_follow_each_other(runs), 0 <= start <= first <= last < end <= runs.size
  require not is_one_place(runs[first]), not is_one_place(runs[last])
  require every i, run in runs { first <= i <= last or is_one_place(run) }
  require if are_stranded_before(runs[first], runs, limit) { start == first }
  require if are_stranded_after(runs[last], runs, limit) { end == last + 1 }
  claim every run in runs {
    is_one_place(run) or is_cut_at(run, runs, runs[start..end], limit)
  }

  prove every i in first + 1..last + 1 { not are_stranded_before(runs[i], runs, limit) }
  prove every i in first..last { not are_stranded_after(runs[i], runs, limit) }
  prove every i in first..runs.size { runs[i].first() >= runs[first].first() }
  prove every i in 0..last + 1 { runs[i].last() <= runs[last].last() }
}

pub proof fn cutting_drops_stays(
  fixes: [Fix],
  split: [Run],
  runs: [Run],
  kept: [Run],
  start: Int,
  end: Int,
  limit: SpeedLimit,
) {
  require is_sorted_without_repeats(fixes), runs_follow_each_other(kept)
  require has_run(split, fixes, start, end, limit), is_wide(fixes[start..end], fixes)
  require every run in split { is_a_run_of(run, fixes, limit) }
  require every run in split {
    if is_wide(run.fixes, fixes) { runs.has(run) }
  }

  require every run in runs { split.has(run) }
  require every run in runs { is_one_place(run) or is_cut_at(run, runs, kept, limit) }
  claim is_cut_around(fixes, kept, start, end, limit)

  if split.first_where(run => run.fixes == fixes[start..end]) is some(ride) {
    prove ride.first() == fixes[start] and ride.last() == fixes[end - 1]
    prove runs.has(ride) and not is_one_place(ride)
    prove if is_out_of_reach_before(fixes, start, limit) { are_stranded_before(ride, split, limit) }
    prove if is_out_of_reach_after(fixes, end, limit) { are_stranded_after(ride, split, limit) }
  }
}
