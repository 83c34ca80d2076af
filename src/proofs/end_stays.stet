// The terms and lemmas that the proofs in end_stays.stet use.
part of end_stays

pub spec fn has_opening(runs: [Run], limit: SpeedLimit) -> Bool {
  runs.size >= 2
    and is_one_place(runs[0])
    and not is_one_place(runs[1])
    and is_jump_between(runs[0], runs[1], limit)
}

pub spec fn has_closing(runs: [Run], limit: SpeedLimit) -> Bool {
  last = runs.size - 1
  last >= 1
    and is_one_place(runs[last])
    and not is_one_place(runs[last - 1])
    and is_jump_between(runs[last - 1], runs[last], limit)
}

// No run begins where it would make this one look like a stay, if the two were joined.
pub spec fn is_wide_among(ride: Run, runs: [Run]) -> Bool {
  every run in runs { not is_around(run.first(), ride.fixes) }
}

pub spec fn is_trimmed(runs: [Run], kept: [Run], limit: SpeedLimit) -> Bool {
  (opens, closes) = (has_opening(runs, limit), has_closing(runs, limit))
  (every run in kept { runs.has(run) })
    and (if opens { not kept.has(runs[0]) })
    and (if closes and is_wide_among(runs[runs.size - 2], runs) {
      not kept.has(runs[runs.size - 1])
    })
    and (if runs.size == 1 or (runs.size == 2 and closes) { kept == [runs[0]] })
    and if opens and (runs.size == 2 or (runs.size == 3 and closes)) { kept == [runs[1]] }
}

pub spec fn is_trimmed_around(
  fixes: [Fix],
  kept: [Run],
  start: Int,
  end: Int,
  limit: SpeedLimit,
) -> Bool {
  (if opens_with_stay(fixes, start, end, limit) {
    every run in kept {
      every fix in run.fixes { fix >= fixes[start] }
    }
  })
    and (if closes_with_stay(fixes, start, end, limit) and is_wide(fixes[start..end], fixes) {
      every run in kept {
        every fix in run.fixes { fix < fixes[end] }
      }
    })
    and if is_ride_between_stays(fixes, start, end, limit) {
      kept.size == 1 and kept[0].fixes == fixes[start..end]
    }
}

proof fn rides_lie_between_stays(runs: [Run], joined: [Run], fixes: [Fix]) {
  require are_drawn_from(joined, fixes),
    runs_follow_each_other(joined),
    keeps_rides(runs, joined, fixes)
  claim if joined is [opening, ..] and is_one_place(opening) {
    every run in runs {
      if is_wide(run.fixes, fixes) { run.first() > opening.last() }
    }
  }

  claim if joined is [.., closing] and is_one_place(closing) {
    every run in runs {
      if is_wide(run.fixes, fixes) { run.first() < closing.first() }
    }
  }
}

pub proof fn trimming_drops_stays(
  fixes: [Fix],
  runs: [Run],
  kept: [Run],
  start: Int,
  end: Int,
  limit: SpeedLimit,
) {
  require is_sorted_without_repeats(fixes),
    runs_follow_each_other(runs),
    are_drawn_from(runs, fixes),
    is_trimmed(runs, kept, limit)
  require is_run(fixes, start, end, limit), has_run(runs, fixes, start, end, limit)
  require if is_run(fixes, 0, start, limit) { has_run(runs, fixes, 0, start, limit) }
  require if is_run(fixes, end, fixes.size, limit) { has_run(runs, fixes, end, fixes.size, limit) }
  claim is_trimmed_around(fixes, kept, start, end, limit)

  prove if opens_with_stay(fixes, start, end, limit) {
    runs.size >= 2 and runs[0].fixes == fixes[..start] and runs[1].fixes == fixes[start..end]
  }

  prove if opens_with_stay(fixes, start, end, limit) { has_opening(runs, limit) }
  prove if closes_with_stay(fixes, start, end, limit) {
    runs.size >= 2
      and runs[runs.size - 1].fixes == fixes[end..]
      and runs[runs.size - 2].fixes == fixes[start..end]
  }

  prove if closes_with_stay(fixes, start, end, limit) { has_closing(runs, limit) }
  prove if closes_with_stay(fixes, start, end, limit) and is_wide(fixes[start..end], fixes) {
    is_wide_among(runs[runs.size - 2], runs)
  }
}
