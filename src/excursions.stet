// Removes the jumps that a phone later takes back, and those at either end of a trip.
//
// The longest chain isn't enough for these. If a phone sticks to a cell tower for five minutes,
// a chain can drop good fixes until there's time to ride to the tower, and still come out longer.
import ./fixes { Fix, can_reach, distance }
import ./regions { SpeedLimit }

// Fixes this close are at the same place. A shorter hop that's too fast is only noise, which is
// left to the chain.
const place_millimeters = 250_000

fn is_near(from: Fix, to: Fix) -> Bool { distance(from, to) < place_millimeters }

fn is_jump(from: Fix, to: Fix, limit: SpeedLimit) -> Bool {
  not is_near(from, to) and not can_reach(from, to, limit)
}

// Fixes with no jump between them.
type Run { fixes: List<Fix> } where fixes.size > 0

fn Run.first(self) -> Fix { @fixes[0] }
fn Run.last(self) -> Fix { @fixes[@fixes.size - 1] }
fn Run.travels(self) -> Bool { @fixes.any(fix => not is_near(@first(), fix)) }

spec fn are_drawn_from(runs: [Run], fixes: [Fix]) -> Bool {
  every run in runs {
    every fix in run.fixes { fixes.has(fix) }
  }
}

// The fixes have to be in order of time.
pub fn remove(fixes: [Fix], limit: SpeedLimit) -> List<Fix> {
  claim every fix in result { fixes.has(fix) }

  // An excursion can hide a stay at an end, so those are looked for afterward. But the ones that
  // already show go first, or a real wait between one and a spike could pass for an excursion.
  var runs = split_at_jumps(fixes, limit)
  remove_end_stays(edit runs, limit)
  remove_excursions(edit runs, fixes, limit)
  remove_end_stays(edit runs, limit)
  runs.flat_map(run => run.fixes)
}

fn remove_excursions(edit runs: List<Run>, fixes: [Fix], limit: SpeedLimit) {
  proved require are_drawn_from(runs, fixes)
  claim are_drawn_from(runs, fixes)

  // Small excursions go first. Otherwise the pieces of a ride between spikes, which haven't been
  // joined up yet, could pass for excursions themselves.
  var max_size = 1
  while max_size < 2 * fixes.size {
    var kept = List<Run>()
    for next in runs { add_run(edit kept, next, max_size, limit) }

    runs = kept
    max_size *= 2
  }
}

fn split_at_jumps(fixes: [Fix], limit: SpeedLimit) -> List<Run> {
  claim are_drawn_from(result, fixes)

  var runs = List<Run>()
  for i, fix in fixes {
    if i > 0 and not is_jump(fixes[i - 1], fix, limit) {
      runs[runs.size - 1].fixes.push(fix)
    } else {
      runs.push(Run { fixes: [fix] })
    }
  }

  runs
}

// Adds `next`, in place of the last run if that was an excursion of at most `max_size` fixes.
fn add_run(edit runs: List<Run>, next: Run, max_size: Int, limit: SpeedLimit) {
  last = runs.size - 1
  if last > 0
      and runs[last].fixes.size <= max_size
      and is_excursion(runs[last - 1], runs[last], next, limit) {
    runs.truncate(last)

    // A run that starts far away may be a second tower, so it's kept apart to be judged in turn.
    if is_near(runs[last - 1].last(), next.first()) {
      runs[last - 1].fixes.extend(next.fixes)
      return
    }
  }

  runs.push(next)
}

// An excursion stays in one place, so taking a real run for one costs the driver very little. Its
// neighbors have to be more credible than it is, or a wait between two spikes would pass for one.
fn is_excursion(before: Run, run: Run, after: Run, limit: SpeedLimit) -> Bool {
  if run.travels() { return false }
  is_outnumbered = run.fixes.size < before.fixes.size + after.fixes.size
  if is_near(before.last(), after.first()) and is_outnumbered { return true }

  could_fool_the_chain(before, run, after, limit)
    and (is_outnumbered or before.travels() or after.travels())
}

// The stay is long enough to hide a ride to it or from it, and the trip makes sense without it.
fn could_fool_the_chain(before: Run, run: Run, after: Run, limit: SpeedLimit) -> Bool {
  (can_reach(before.last(), run.last(), limit) or can_reach(run.first(), after.first(), limit))
    and can_reach(before.last(), after.first(), limit)
}

// Removes a stay that the phone jumps from at the start of a ride, or to at its end. It may have
// been frozen there and not wrong, but the doubt goes the rider's way.
fn remove_end_stays(edit runs: List<Run>, limit: SpeedLimit) {
  claim every run in runs { (old runs).has(run) }

  joined = join_across_spikes(runs, limit)
  if joined is [opening, ride, ..] and opening.is_stay() and not ride.is_stay() {
    runs.retain(run => run.first() > opening.last())
  }

  if joined is [.., ride, closing] and closing.is_stay() and not ride.is_stay() {
    runs.retain(run => run.first() < closing.first())
  }
}

// Unlike in `travels`, a fix that's exactly 250 m away is still part of the stay.
fn Run.is_stay(self) -> Bool {
  @fixes.all(fix => distance(@first(), fix) <= place_millimeters)
}

// Returns the runs between the jumps that remain. A spike that's left to the chain is taken back
// too, so it mustn't cut off the end of a ride and make it look like a second stay.
fn join_across_spikes(runs: [Run], limit: SpeedLimit) -> List<Run> {
  var joined = List<Run>()
  for next in runs {
    if joined is [.., run] and not is_jump(run.last(), next.first(), limit) {
      joined[joined.size - 1].fixes.extend(next.fixes)
    } else if joined is [.., before, run] and is_spike(before, run, next, limit) {
      joined.truncate(joined.size - 1)
      joined[joined.size - 1].fixes.extend(next.fixes)
    } else {
      joined.push(next)
    }
  }

  joined
}

fn is_spike(before: Run, run: Run, after: Run, limit: SpeedLimit) -> Bool {
  run.fixes.size <= min(before.fixes.size, after.fixes.size)
    and not run.travels()
    and not is_jump(before.last(), after.first(), limit)
    and not could_fool_the_chain(before, run, after, limit)
}
