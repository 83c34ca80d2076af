// Finds the ride in a trip whose every jump is to or from one tower.
//
// Judged one at a time, the visits to the tower can outweigh the pieces of the ride between them.
part proofs/one_tower

import ./fixes { Fix }
import ./regions { SpeedLimit }
import ./runs { Run, is_around, is_jump, is_jump_between, is_one_place, runs_follow_each_other }

// One visit to a tower needs this much time of other fixes on each side of it.
const min_time_beside_visit = 30s

// Returns the runs that aren't at the tower, or none if the trip is outside this rule.
pub fn other_runs(runs: [Run], limit: SpeedLimit) -> List<Run>? {
  proved require runs_follow_each_other(runs)
  claim if result is some(others) { are_beside_a_tower(others, runs, limit) }

  // The phone first went to the tower either before the trip's first jump or by it.
  without_tower(runs, 0, limit) else without_tower(runs, 1, limit)
}

// Returns the other runs, if every jump is to or from a tower that's first seen in runs[first], and
// they're more credible than it is.
fn without_tower(runs: [Run], first: Size, limit: SpeedLimit) -> List<Run>? {
  proved require first <= 1 and runs_follow_each_other(runs)
  claim if result is some(others) { are_beside_a_tower(others, runs, limit) }

  if runs.size < 2 or not runs[first].is_stay() { return none }

  var others = List<Run>()
  for at, run in runs {
    invariant are_others(others, runs[..at], first, runs[first].first(), limit)

    if at >= first and run.stays_at(runs[first].first()) { continue }
    if others.last() is some(before) and is_jump(before.last(), run.first(), limit) { return none }
    others.push(run)
  }

  if outweigh_tower(others, runs) or surround_one_visit(others, runs) { others } else { none }
}

// Taken together, they aren't a stay, and they have at least a third of the fixes.
fn outweigh_tower(others: [Run], runs: [Run]) -> Bool {
  others.any(run => not run.stays_at(others[0].first()))
    and 3 * others.sum(run => run.fixes.size) >= runs.sum(run => run.fixes.size)
}

fn surround_one_visit(others: [Run], runs: [Run]) -> Bool {
  others is [before, after]
    and runs.first() == before
    and runs.last() == after
    and others.all(run => run.last().time - run.first().time >= min_time_beside_visit)
}
