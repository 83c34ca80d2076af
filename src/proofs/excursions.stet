// The terms and lemmas that the proofs in excursions.stet use.
part of excursions

spec fn are_in_order(runs: [Run]) -> Bool {
  every j, run in runs {
    is_ascending(run.fixes) and every i in 0..j { runs[i].last() < run.first() }
  }
}

// One of the runs is fixes[start..end], and it knows its neighbors at the trip's ends.
spec fn has_run(runs: [Run], fixes: [Fix], start: Int, end: Int, limit: SpeedLimit) -> Bool {
  0 <= start < end <= fixes.size and any i, run in runs {
    run.fixes == fixes[start..end]
      and (i == 0) == (start == 0)
      and (i == runs.size - 1) == (end == fixes.size)
      and (if is_run(fixes, 0, start, limit) { i == 1 })
      and if is_run(fixes, end, fixes.size, limit) { i == runs.size - 2 }
  }
}

spec fn holds(runs: [Run], fix: Fix) -> Bool {
  any run in runs { run.fixes.has(fix) }
}

spec fn are_within(runs: [Run], others: [Run]) -> Bool {
  every run in runs {
    every fix in run.fixes { holds(others, fix) }
  }
}

spec fn is_jump_between(before: Run, after: Run, limit: SpeedLimit) -> Bool {
  distance(before.last(), after.first()) >= 250_000
    and not is_plausible(before.last(), after.first(), limit)
}

spec fn is_one_place(run: Run) -> Bool { is_around(run.first(), run.fixes) }

spec fn has_opening(runs: [Run], limit: SpeedLimit) -> Bool {
  runs.size >= 2
    and is_one_place(runs[0])
    and not is_one_place(runs[1])
    and is_jump_between(runs[0], runs[1], limit)
}

spec fn has_closing(runs: [Run], limit: SpeedLimit) -> Bool {
  last = runs.size - 1
  last >= 1
    and is_one_place(runs[last])
    and not is_one_place(runs[last - 1])
    and is_jump_between(runs[last - 1], runs[last], limit)
}

// No run begins where it would make this one look like a stay, if the two were joined.
spec fn is_wide_among(ride: Run, runs: [Run]) -> Bool {
  every run in runs { not is_around(run.first(), ride.fixes) }
}

spec fn is_trimmed(runs: [Run], kept: [Run], limit: SpeedLimit) -> Bool {
  (opens, closes) = (has_opening(runs, limit), has_closing(runs, limit))
  (every run in kept { runs.has(run) })
    and (if opens { not kept.has(runs[0]) })
    and (if closes and is_wide_among(runs[runs.size - 2], runs) {
      not kept.has(runs[runs.size - 1])
    })
    and (if runs.size == 1 or (runs.size == 2 and closes) { kept == [runs[0]] })
    and if opens and (runs.size == 2 or (runs.size == 3 and closes)) { kept == [runs[1]] }
}

spec fn is_trimmed_around(
  fixes: [Fix],
  kept: [Run],
  start: Int,
  end: Int,
  limit: SpeedLimit,
) -> Bool {
  (if opens_with_stay(fixes, start, end, limit) {
    every run in kept {
      every fix in run.fixes { fix >= fixes[start] }
    }
  })
    and (if closes_with_stay(fixes, start, end, limit) and is_wide(fixes[start..end], fixes) {
      every run in kept {
        every fix in run.fixes { fix < fixes[end] }
      }
    })
    and if is_ride_between_stays(fixes, start, end, limit) {
      kept.size == 1 and kept[0].fixes == fixes[start..end]
    }
}

spec fn are_drawn_from(runs: [Run], fixes: [Fix]) -> Bool {
  every run in runs {
    every fix in run.fixes { fixes.has(fix) }
  }
}

proof fn filter_keeps_order(runs: [Run], is_kept: fn(Run) -> Bool) {
  require are_in_order(runs)
  claim are_in_order(runs.filter(is_kept))

  if runs.size > 0 {
    filter_keeps_order(runs[..runs.size - 1], is_kept)
    prove every run in runs[..runs.size - 1].filter(is_kept) {
      run.last() < runs[runs.size - 1].first()
    }
  }
}

proof fn joining_keeps_order(runs: [Run]) {
  require are_in_order(runs)
  claim is_ascending(runs.flat_map(run => run.fixes))

  if runs.size > 0 {
    joining_keeps_order(runs[..runs.size - 1])
    prove every fix in runs[..runs.size - 1].flat_map(run => run.fixes) {
      fix < runs[runs.size - 1].first()
    }
  }
}

proof fn trimming_drops_stays(
  fixes: [Fix],
  runs: [Run],
  kept: [Run],
  start: Int,
  end: Int,
  limit: SpeedLimit,
) {
  require is_ascending(fixes),
    are_in_order(runs),
    are_drawn_from(runs, fixes),
    is_trimmed(runs, kept, limit)
  require is_run(fixes, start, end, limit), has_run(runs, fixes, start, end, limit)
  require if is_run(fixes, 0, start, limit) { has_run(runs, fixes, 0, start, limit) }
  require if is_run(fixes, end, fixes.size, limit) { has_run(runs, fixes, end, fixes.size, limit) }
  claim is_trimmed_around(fixes, kept, start, end, limit)

  prove if opens_with_stay(fixes, start, end, limit) {
    runs.size >= 2 and runs[0].fixes == fixes[..start] and runs[1].fixes == fixes[start..end]
  }

  prove if opens_with_stay(fixes, start, end, limit) { has_opening(runs, limit) }
  prove if closes_with_stay(fixes, start, end, limit) {
    runs.size >= 2
      and runs[runs.size - 1].fixes == fixes[end..]
      and runs[runs.size - 2].fixes == fixes[start..end]
  }

  prove if closes_with_stay(fixes, start, end, limit) { has_closing(runs, limit) }
  prove if closes_with_stay(fixes, start, end, limit) and is_wide(fixes[start..end], fixes) {
    is_wide_among(runs[runs.size - 2], runs)
  }
}
