// The terms and lemmas that the proofs in one_tower.stet use.
part of one_tower

// These are the runs that aren't at the tower, which is first seen in runs[first].
pub spec fn are_others(
  others: [Run],
  runs: [Run],
  first: Int,
  tower: Fix,
  limit: SpeedLimit,
) -> Bool {
  runs_follow_each_other(others)
    and (every i in 1..others.size { not is_jump_between(others[i - 1], others[i], limit) })
    and (every other in others {
      any i, run in runs {
        run == other and (i < first or not is_around(tower, run.fixes))
      }
    })
    and every i, run in runs {
      (i >= first and is_around(tower, run.fixes)) or others.has(run)
    }
}

pub spec fn are_beside_a_tower(others: [Run], runs: [Run], limit: SpeedLimit) -> Bool {
  opaque

  runs.size >= 2
    and (others.size >= 2 or (others.size == 1 and not is_one_place(others[0])))
    and any first in 0..2 {
      is_one_place(runs[first]) and are_others(others, runs, first, runs[first].first(), limit)
    }
}
