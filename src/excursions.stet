// Removes the jumps that a phone later takes back, and those at either end of a trip.
//
// The longest chain isn't enough for these. If a phone sticks to a cell tower for five minutes,
// a chain can drop good fixes until there's time to ride to the tower, and still come out longer.
part proofs/excursions

import ./fixes { Fix, can_reach, is_sorted_without_repeats }
import ./regions { SpeedLimit }
import ./runs {
  Run, adding_keeps_rides, are_drawn_from, are_within, filter_keeps_order, has_run, holds,
  is_a_run_of, is_added, is_around, is_in_a_ride, is_jump, is_jump_between, is_near, is_one_place,
  is_run, is_too_far, is_wide, joining_keeps_order, keeping_rides_twice, keeps_rides,
  kept_ride_is_in_the_result, runs_follow_each_other, split_at_jumps,
}

// Looking further back for the start of a burst of spikes would take time by the square of a trip.
const max_burst_places = 20

// One visit to a tower needs this much time of other fixes on each side of it.
const min_time_beside_visit = 30s

// The trip begins with a stay, which ends at `start` with a jump to a ride.
pub spec fn opens_with_stay(fixes: [Fix], start: Int, end: Int, limit: SpeedLimit) -> Bool {
  is_run(fixes, 0, start, limit)
    and is_run(fixes, start, end, limit)
    and is_around(fixes[0], fixes[..start])
    and not is_around(fixes[start], fixes[start..end])
}

// The trip ends with a stay, which begins at `end` with a jump from a ride.
pub spec fn closes_with_stay(fixes: [Fix], start: Int, end: Int, limit: SpeedLimit) -> Bool {
  is_run(fixes, start, end, limit)
    and is_run(fixes, end, fixes.size, limit)
    and is_around(fixes[end], fixes[end..])
    and not is_around(fixes[start], fixes[start..end])
}

// The trip has no jumps, except from a stay before fixes[start..end] and to one after it.
pub spec fn is_ride_between_stays(fixes: [Fix], start: Int, end: Int, limit: SpeedLimit) -> Bool {
  is_run(fixes, start, end, limit)
    and (start == 0 or opens_with_stay(fixes, start, end, limit))
    and (end == fixes.size or closes_with_stay(fixes, start, end, limit))
}

// Nothing of a stay at an end is kept, whatever else is wrong beyond the ride next to it.
pub spec fn drops_end_stays(fixes: [Fix], kept: [Fix], limit: SpeedLimit) -> Bool {
  opaque

  every end in 0..fixes.size + 1 {
    every start in 0..end {
      (if opens_with_stay(fixes, start, end, limit) {
        every fix in kept { fix >= fixes[start] }
      })
        and if closes_with_stay(fixes, start, end, limit) and is_wide(fixes[start..end], fixes) {
          every fix in kept { fix < fixes[end] }
        }
    }
  }
}

// Before fixes[start] there are only stays, and it's a jump from the end of each one to there.
spec fn is_out_of_reach_before(fixes: [Fix], start: Int, limit: SpeedLimit) -> Bool {
  opaque

  start < fixes.size and every to in 0..start + 1 {
    every from in 0..to {
      if is_run(fixes, from, to, limit) {
        is_around(fixes[from], fixes[from..to]) and is_too_far(fixes[to - 1], fixes[start], limit)
      }
    }
  }
}

// After fixes[..end] there are only stays, and it's a jump from there to the start of each one.
spec fn is_out_of_reach_after(fixes: [Fix], end: Int, limit: SpeedLimit) -> Bool {
  opaque

  0 < end and every to in end..fixes.size + 1 {
    every from in end..to {
      if is_run(fixes, from, to, limit) {
        is_around(fixes[from], fixes[from..to]) and is_too_far(fixes[end - 1], fixes[from], limit)
      }
    }
  }
}

// Nothing beyond an end of a wide ride is kept if it's all such stays, however many there are.
pub spec fn drops_stays_out_of_reach(fixes: [Fix], kept: [Fix], limit: SpeedLimit) -> Bool {
  opaque

  every end in 0..fixes.size + 1 {
    every start in 0..end {
      if is_run(fixes, start, end, limit) and is_wide(fixes[start..end], fixes) {
        (if is_out_of_reach_before(fixes, start, limit) {
          every fix in kept { fix >= fixes[start] }
        })
          and if is_out_of_reach_after(fixes, end, limit) {
            every fix in kept { fix <= fixes[end - 1] }
          }
      }
    }
  }
}

// The fixes have to be in order, without repeats.
pub fn remove(fixes: [Fix], limit: SpeedLimit) -> List<Fix> {
  proved require is_sorted_without_repeats(fixes)
  claim every fix in result { fixes.has(fix) }
  claim is_sorted_without_repeats(result)
  claim drops_end_stays(fixes, result, limit)
  claim drops_stays_out_of_reach(fixes, result, limit)
  claim every at, fix in fixes {
    if is_in_a_ride(fixes, at, limit) { result.has(fix) }
  }

  claim every end in 0..fixes.size + 1 {
    every start in 0..end {
      if is_ride_between_stays(fixes, start, end, limit) { result == fixes[start..end] }
    }
  }

  var runs = split_at_jumps(fixes, limit)
  spec split = runs

  // The phone first went to a lone tower either before the trip's first jump or by it.
  if (without_tower(runs, 0, limit) else without_tower(runs, 1, limit)) is some(others) {
    proof others_are_the_rides(fixes, split, others, limit)
    return others.flat_map(run => run.fixes)
  }

  // An excursion can hide a stay at an end, so those are looked for afterward. But the ones that
  // already show go first, or a real wait between one and a spike could pass for an excursion.
  remove_end_stays(edit runs, proof_only(fixes), limit)
  spec trimmed = runs
  prove every end in 0..fixes.size + 1 {
    every start in 0..end {
      if is_run(fixes, start, end, limit) { is_trimmed_around(fixes, trimmed, start, end, limit) }
    }
  } by {
    trimming_drops_stays(fixes, split, trimmed, start, end, limit)
  }

  remove_stays_out_of_reach(edit runs, proof_only(fixes), limit)
  spec credible = runs
  prove every end in 0..fixes.size + 1 {
    every start in 0..end {
      if is_run(fixes, start, end, limit) and is_wide(fixes[start..end], fixes) {
        is_cut_around(fixes, credible, start, end, limit)
      }
    }
  } by {
    cutting_drops_stays(fixes, split, trimmed, credible, start, end, limit)
  }

  remove_excursions(edit runs, proof_only(fixes), limit)
  spec smoothed = runs
  remove_end_stays(edit runs, proof_only(fixes), limit)
  proof joining_keeps_order(runs)
  kept = runs.flat_map(run => run.fixes)
  prove every fix in kept { holds(credible, fix) }
  prove every fix in kept { holds(trimmed, fix) }
  prove keeps_rides(split, runs, fixes) by {
    keeping_rides_twice(split, trimmed, credible, fixes)
    keeping_rides_twice(split, credible, smoothed, fixes)
    keeping_rides_twice(split, smoothed, runs, fixes)
  }

  prove every end in 0..fixes.size + 1 {
    every start in 0..end {
      if is_run(fixes, start, end, limit) and is_wide(fixes[start..end], fixes) {
        every at in start..end { kept.has(fixes[at]) }
      }
    }
  } by {
    kept_ride_is_in_the_result(fixes, split, runs, start, end, limit)
  }

  kept
}

// Returns the other runs, if every jump is to or from a tower that's first seen in runs[first], and
// they're more credible than it is. Judged one at a time, its visits can outweigh a ride's pieces.
fn without_tower(runs: [Run], first: Size, limit: SpeedLimit) -> List<Run>? {
  proved require first <= 1 and runs_follow_each_other(runs)
  claim if result is some(others) { are_beside_a_tower(others, runs, limit) }

  if runs.size < 2 or not runs[first].is_stay() { return none }

  var others = List<Run>()
  for at, run in runs {
    invariant are_others(others, runs[..at], first, runs[first].first(), limit)

    if at >= first and run.stays_at(runs[first].first()) { continue }
    if others.last() is some(before) and is_jump(before.last(), run.first(), limit) { return none }
    others.push(run)
  }

  if outweigh_tower(others, runs) or surround_one_visit(others, runs) { others } else { none }
}

// Taken together, they aren't a stay, and they have at least a third of the fixes.
fn outweigh_tower(others: [Run], runs: [Run]) -> Bool {
  others.any(run => not run.stays_at(others[0].first()))
    and 3 * others.sum(run => run.fixes.size) >= runs.sum(run => run.fixes.size)
}

fn surround_one_visit(others: [Run], runs: [Run]) -> Bool {
  others is [before, after]
    and runs.first() == before
    and runs.last() == after
    and others.all(run => run.last().time - run.first().time >= min_time_beside_visit)
}

fn remove_excursions(edit runs: List<Run>, fixes: ProofOnly<List<Fix>>, limit: SpeedLimit) {
  proved require are_drawn_from(runs, fixes) and runs_follow_each_other(runs)
  claim are_drawn_from(runs, fixes) and runs_follow_each_other(runs) and are_within(runs, old runs)
  claim keeps_rides(old runs, runs, fixes)
  claim if (old runs).size == 1 { runs == old runs }

  // Small excursions go first. Otherwise the pieces of a ride between spikes, which haven't been
  // joined up yet, could pass for excursions themselves.
  var max_size = 1

  // A later round can find more, so a stay that has been removed mustn't add to their number.
  size = runs.sum(run => run.fixes.size)
  while max_size < 2 * size {
    var kept = List<Run>()
    for at, next in runs {
      spec before = kept
      add_run(edit kept, next, max_size, limit)
      proof adding_keeps_rides(runs[..at], before, next, kept, fixes)
    }

    proof keeping_rides_twice(old runs, runs, kept, fixes)
    runs = kept
    max_size *= 2
  }
}

// Adds `next`, in place of an excursion of at most `max_size` fixes that comes right before it.
fn add_run(edit runs: List<Run>, next: Run, max_size: Int, limit: SpeedLimit) {
  proved require runs_follow_each_other(runs) and is_sorted_without_repeats(next.fixes)
  proved require if runs.last() is some(run) { run.last() < next.first() }
  claim runs_follow_each_other(runs) and runs.last() is some(run) and run.last() == next.last()
  claim is_added(old runs, next, runs)

  if start_of_excursion(runs, next, max_size, limit) is some(start) {
    runs.truncate(start)

    // A run that starts far away may be a second tower, so it's kept apart to be judged in turn.
    if is_near(runs[start - 1].last(), next.first()) {
      runs[start - 1].fixes.extend(next.fixes)
      return
    }
  }

  runs.push(next)
}

// An excursion is the last run, or the last few if the phone jumped to each and has now come back.
fn start_of_excursion(runs: [Run], next: Run, max_size: Int, limit: SpeedLimit) -> Size? {
  claim if result is some(start) {
    0 < start < runs.size and every i in start..runs.size { is_one_place(runs[i]) }
  }

  var size = 0
  for start in reverse max(runs.size - max_burst_places, 1)..runs.size {
    size += runs[start].fixes.size
    if size > max_size { break }
    before = runs[start - 1]
    if start == runs.size - 1 and is_excursion(before, runs[start], next, limit) { return start }
    if not comes_back(before, size, next) { continue }

    for run in runs[start..] {
      if not run.is_tight_stay() or not is_jump(before.last(), run.first(), limit) { return none }
    }

    return start
  }

  none
}

// The phone is back where it left, and has more fixes there than it had while it was away.
fn comes_back(before: Run, fixes_away: Int, after: Run) -> Bool {
  fixes_away < before.fixes.size + after.fixes.size and is_near(before.last(), after.first())
}

// An excursion stays in one place, so taking a real run for one costs the driver very little. Its
// neighbors have to be more credible than it is, or a wait between two spikes would pass for one.
fn is_excursion(before: Run, run: Run, after: Run, limit: SpeedLimit) -> Bool {
  if not run.is_tight_stay() { return false }
  if comes_back(before, run.fixes.size, after) { return true }

  could_fool = could_fool_the_chain(before, run, after, limit)
  if could_fool and run.fixes.size < before.fixes.size + after.fixes.size { return true }

  // However brief a stay is, it may have more fixes than the chain would drop to ride there.
  (could_fool or (run.fixes.size > 1 and can_reach(before.last(), after.first(), limit)))
    and not (before.is_tight_stay() and after.is_tight_stay())
}

// The stay is long enough to hide a ride to it or from it, and the trip makes sense without it.
fn could_fool_the_chain(before: Run, run: Run, after: Run, limit: SpeedLimit) -> Bool {
  (can_reach(before.last(), run.last(), limit) or can_reach(run.first(), after.first(), limit))
    and can_reach(before.last(), after.first(), limit)
}

// Removes a stay that the phone jumps from at the start of a ride, or to at its end. It may have
// been frozen there and not wrong, but the doubt goes the rider's way.
fn remove_end_stays(edit runs: List<Run>, fixes: ProofOnly<List<Fix>>, limit: SpeedLimit) {
  proved require are_drawn_from(runs, fixes) and runs_follow_each_other(runs)
  claim every run in old runs {
    if is_wide(run.fixes, fixes) { runs.has(run) }
  }

  claim every run in runs { (old runs).has(run) }
  claim runs_follow_each_other(runs)
  claim is_trimmed(old runs, runs, limit)
  claim if (old runs).size == 1 { runs == old runs }

  joined = join_across_spikes(runs, fixes, limit)
  proof rides_lie_between_stays(runs, joined, fixes)
  if joined is [opening, ride, ..] and opening.is_stay() and not ride.is_stay() {
    proof filter_keeps_order(runs, run => run.first() > opening.last())
    runs.retain(run => run.first() > opening.last())
  }

  if joined is [.., ride, closing] and closing.is_stay() and not ride.is_stay() {
    proof filter_keeps_order(runs, run => run.first() < closing.first())
    runs.retain(run => run.first() < closing.first())
  }
}

// Returns the runs between the jumps that remain. A spike that's left to the chain is taken back
// too, so it mustn't cut off the end of a ride and make it look like a second stay.
fn join_across_spikes(runs: [Run], fixes: ProofOnly<List<Fix>>, limit: SpeedLimit) -> List<Run> {
  proved require are_drawn_from(runs, fixes) and runs_follow_each_other(runs)
  claim are_drawn_from(result, fixes)
    and runs_follow_each_other(result)
    and keeps_rides(runs, result, fixes)
  claim if has_opening(runs, limit) {
    result.size >= 2 and result[0] == runs[0] and runs[1].fixes.is_prefix_of(result[1].fixes)
  }

  claim if has_closing(runs, limit) and is_wide_among(runs[runs.size - 2], runs) {
    result.size >= 2
      and result[result.size - 1] == runs[runs.size - 1]
      and not is_one_place(result[result.size - 2])
  }

  claim if runs.size == 1
      or (runs.size == 2 and is_jump_between(runs[0], runs[1], limit))
      or (runs.size == 3 and has_opening(runs, limit) and has_closing(runs, limit)) {
    result == runs
  }

  var joined = List<Run>()
  for at, next in runs {
    invariant are_drawn_from(joined, fixes)
      and runs_follow_each_other(joined)
      and keeps_rides(runs[..at], joined, fixes)
    invariant if at <= 1 { joined == runs[..at] } else { joined.size >= 1 }
    invariant every run in joined {
      any first in runs { first.first() == run.first() }
    }

    invariant if at > 0 {
      joined.last() is some(run)
        and run.last() == runs[at - 1].last()
        and every fix in runs[at - 1].fixes { run.fixes.has(fix) }
    }

    invariant if at >= 2 and has_opening(runs, limit) {
      joined.size >= 2 and joined[0] == runs[0] and runs[1].fixes.is_prefix_of(joined[1].fixes)
    }

    invariant if at == 2 and is_jump_between(runs[0], runs[1], limit) { joined == runs[..2] }
    invariant if at == 3
        and runs.size == 3
        and has_opening(runs, limit)
        and has_closing(runs, limit) {
      joined == runs
    }

    invariant if at == runs.size
        and has_closing(runs, limit)
        and is_wide_among(runs[runs.size - 2], runs) {
      joined.size >= 2
        and joined[joined.size - 1] == runs[runs.size - 1]
        and not is_one_place(joined[joined.size - 2])
    }

    spec before_next = joined
    if joined is [.., run] and not is_jump(run.last(), next.first(), limit) {
      joined[joined.size - 1].fixes.extend(next.fixes)
    } else if joined is [.., before, run] and is_spike(before, run, next, limit) {
      joined.truncate(joined.size - 1)
      joined[joined.size - 1].fixes.extend(next.fixes)
    } else {
      joined.push(next)
    }

    prove is_added(before_next, next, joined)
    proof adding_keeps_rides(runs[..at], before_next, next, joined, fixes)
  }

  joined
}

fn is_spike(before: Run, run: Run, after: Run, limit: SpeedLimit) -> Bool {
  run.fixes.size <= min(before.fixes.size, after.fixes.size)
    and run.is_tight_stay()
    and not is_jump(before.last(), after.first(), limit)
    and not could_fool_the_chain(before, run, after, limit)
}

// Removes what's still wrong beyond the first and last rides, where there are several stays.
fn remove_stays_out_of_reach(edit runs: List<Run>, fixes: ProofOnly<List<Fix>>, limit: SpeedLimit) {
  proved require are_drawn_from(runs, fixes) and runs_follow_each_other(runs)
  claim runs_follow_each_other(runs) and every run in runs { (old runs).has(run) }
  claim every run in old runs { is_one_place(run) or runs.has(run) }
  claim every run in old runs { is_one_place(run) or is_cut_at(run, old runs, runs, limit) }
  claim if (old runs).size == 1 { runs == old runs }

  first = runs.find_where(run => not run.is_stay()) else return
  var last = runs.size - 1
  while last > first and runs[last].is_stay() {
    invariant every i in last + 1..runs.size { is_one_place(runs[i]) }

    last -= 1
  }

  opening = count_credible(runs[first], runs[..first].reversed(), limit)
  closing = count_credible(runs[last], runs[last + 1..], limit)

  // A side that has only stays out of reach is cut off whole.
  prove if are_stranded_before(runs[first], runs, limit) { opening == 0 }
  prove if are_stranded_after(runs[last], runs, limit) { closing == 0 }
  proof cutting_at_the_outer_rides(runs, first, last, first - opening, last + 1 + closing, limit)
  runs = copy runs[first - opening..last + 1 + closing]
}

// The stays are all that lies beyond one end of the ride, nearest in time first. Returns how many
// there are up to the last one that the motorcycle could have been at.
fn count_credible(ride: Run, stays: [Run], limit: SpeedLimit) -> Size {
  claim result <= stays.size
  claim if every stay in stays { is_jump_either_way(ride, stay, limit) } { result == 0 }

  // The phone last came back in stays[..returned], so the rest are judged from there.
  var credible: Size = 0, returned: Size = 0, fixes_away = 0
  var wrong_places = List<Fix>()
  for at, stay in stays {
    invariant returned <= credible <= at

    (from, to) = hop_between(stays[..returned].last() else ride, stay)
    if not is_near(from, to) and wrong_places.any(place => is_near(place, stay.first())) {
      // Time doesn't bring a wrong place within reach, nor any spike between two visits to it.
      credible = returned
    } else if is_jump(from, to, limit) {
      wrong_places.push(stay.first())
    } else {
      credible = at + 1
      if is_near(from, to) or stay.fixes.size > fixes_away { returned = credible }
    }

    fixes_away = if returned > at { 0 } else { fixes_away + stay.fixes.size }
  }

  credible
}

// From the end of the earlier run to the start of the later one.
fn hop_between(one: Run, other: Run) -> (Fix, Fix) {
  if one.last() < other.first() { (one.last(), other.first()) } else { (other.last(), one.first()) }
}
