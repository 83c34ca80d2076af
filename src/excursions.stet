// Removes the excursions in a trip, which are stays that the phone jumps to and later takes back.
import ./fixes { Fix, can_reach, is_sorted_without_repeats }
import ./regions { SpeedLimit }
import ./runs {
  Run, adding_keeps_rides, are_drawn_from, are_within, is_added, is_jump, is_near, is_one_place,
  keeping_rides_twice, keeps_rides, runs_follow_each_other,
}

// Looking further back for the start of a burst of spikes would take time by the square of a trip.
const max_burst_places = 20

pub fn remove(edit runs: List<Run>, fixes: ProofOnly<List<Fix>>, limit: SpeedLimit) {
  proved require are_drawn_from(runs, fixes) and runs_follow_each_other(runs)
  claim are_drawn_from(runs, fixes) and runs_follow_each_other(runs) and are_within(runs, old runs)
  claim keeps_rides(old runs, runs, fixes)
  claim if (old runs).size == 1 { runs == old runs }

  // Small excursions go first. Otherwise the pieces of a ride between spikes, which haven't been
  // joined up yet, could pass for excursions themselves.
  var max_size = 1

  // A later round can find more, so a stay that has been removed mustn't add to their number.
  size = runs.sum(run => run.fixes.size)
  while max_size < 2 * size {
    var kept = List<Run>()
    for at, next in runs {
      spec before = kept
      add_run(edit kept, next, max_size, limit)
      proof adding_keeps_rides(runs[..at], before, next, kept, fixes)
    }

    proof keeping_rides_twice(old runs, runs, kept, fixes)
    runs = kept
    max_size *= 2
  }
}

// Adds `next`, in place of an excursion of at most `max_size` fixes that comes right before it.
fn add_run(edit runs: List<Run>, next: Run, max_size: Int, limit: SpeedLimit) {
  proved require runs_follow_each_other(runs) and is_sorted_without_repeats(next.fixes)
  proved require if runs.last() is some(run) { run.last() < next.first() }
  claim runs_follow_each_other(runs) and runs.last() is some(run) and run.last() == next.last()
  claim is_added(old runs, next, runs)

  if start_of_excursion(runs, next, max_size, limit) is some(start) {
    runs.truncate(start)

    // A run that starts far away may be a second tower, so it's kept apart to be judged in turn.
    if is_near(runs[start - 1].last(), next.first()) {
      runs[start - 1].fixes.extend(next.fixes)
      return
    }
  }

  runs.push(next)
}

// An excursion is the last run, or the last few if the phone jumped to each and has now come back.
fn start_of_excursion(runs: [Run], next: Run, max_size: Int, limit: SpeedLimit) -> Size? {
  claim if result is some(start) {
    0 < start < runs.size and every i in start..runs.size { is_one_place(runs[i]) }
  }

  var size = 0
  for start in reverse max(runs.size - max_burst_places, 1)..runs.size {
    size += runs[start].fixes.size
    if size > max_size { break }
    before = runs[start - 1]
    if start == runs.size - 1 and is_excursion(before, runs[start], next, limit) { return start }
    if not comes_back(before, size, next) { continue }

    for run in runs[start..] {
      if not run.is_tight_stay() or not is_jump(before.last(), run.first(), limit) { return none }
    }

    return start
  }

  none
}

// The phone is back where it left, and has more fixes there than it had while it was away.
fn comes_back(before: Run, fixes_away: Int, after: Run) -> Bool {
  fixes_away < before.fixes.size + after.fixes.size and is_near(before.last(), after.first())
}

// An excursion stays in one place, so taking a real run for one costs the driver very little. Its
// neighbors have to be more credible than it is, or a wait between two spikes would pass for one.
fn is_excursion(before: Run, run: Run, after: Run, limit: SpeedLimit) -> Bool {
  if not run.is_tight_stay() { return false }
  if comes_back(before, run.fixes.size, after) { return true }

  could_fool = could_fool_the_chain(before, run, after, limit)
  if could_fool and run.fixes.size < before.fixes.size + after.fixes.size { return true }

  // However brief a stay is, it may have more fixes than the chain would drop to ride there.
  (could_fool or (run.fixes.size > 1 and can_reach(before.last(), after.first(), limit)))
    and not (before.is_tight_stay() and after.is_tight_stay())
}

// The stay is long enough to hide a ride to it or from it, and the trip makes sense without it.
pub fn could_fool_the_chain(before: Run, run: Run, after: Run, limit: SpeedLimit) -> Bool {
  (can_reach(before.last(), run.last(), limit) or can_reach(run.first(), after.first(), limit))
    and can_reach(before.last(), after.first(), limit)
}
