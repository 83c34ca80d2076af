// Removes the jumps that a phone later takes back.
//
// The longest chain isn't enough for these. If a phone sticks to a cell tower for five minutes,
// a chain can drop good fixes until there's time to ride to the tower, and still come out longer.
import ./fixes { Fix, can_reach, distance }
import ./regions { SpeedLimit }

// A shorter hop that's too fast is only noise, which is left to the chain.
const min_jump_millimeters = 250_000

// Fixes with no jump between them. The radius is the furthest that they get from the first.
type Run { fixes: List<Fix>, radius: Int = 0 } where fixes.size > 0

fn Run.first(self) -> Fix { @fixes[0] }
fn Run.last(self) -> Fix { @fixes[@fixes.size - 1] }

fn Run.add(edit self, fix: Fix) {
  @radius = max(@radius, distance(@first(), fix))
  @fixes.push(fix)
}

fn joined(take first: Run, second: Run) -> Run {
  claim result.fixes == (old first).fixes + second.fixes

  for fix in second.fixes { first.add(fix) }
  first
}

spec fn Run.is_drawn_from(self, fixes: [Fix]) -> Bool {
  every fix in @fixes { fixes.has(fix) }
}

// The fixes have to be in order of time.
pub fn remove(fixes: [Fix], limit: SpeedLimit) -> List<Fix> {
  claim every fix in result { fixes.has(fix) }

  var runs = List<Run>()
  for next in split_at_jumps(fixes, limit) {
    invariant every run in runs { run.is_drawn_from(fixes) }

    var latest = next
    while resumed_run(runs, latest, limit) is some(at) {
      invariant latest.is_drawn_from(fixes) and every run in runs { run.is_drawn_from(fixes) }

      runs.truncate(at + 1)

      // A run that starts far away may be a second tower, so it's kept apart to be judged later.
      if distance(runs[at].last(), latest.first()) >= min_jump_millimeters { break }
      latest = joined(runs.remove(at), latest)
    }

    runs.push(latest)
  }

  runs.flat_map(run => run.fixes)
}

fn split_at_jumps(fixes: [Fix], limit: SpeedLimit) -> List<Run> {
  claim every run in result { run.is_drawn_from(fixes) }

  var runs = List<Run>()
  for i, fix in fixes {
    if i == 0 or is_jump(fixes[i - 1], fix, limit) {
      runs.push(Run { fixes: [fix] })
    } else {
      runs[runs.size - 1].add(fix)
    }
  }

  runs
}

fn is_jump(from: Fix, to: Fix, limit: SpeedLimit) -> Bool {
  distance(from, to) >= min_jump_millimeters and not can_reach(from, to, limit)
}

// Finds the largest earlier run that `latest` carries on from, such that the runs in between are an
// excursion. They have to be outnumbered, or the ride between two jumps would pass for one.
fn resumed_run(runs: [Run], latest: Run, limit: SpeedLimit) -> Size? {
  var largest: Size? = none, largest_size = 0, skipped = 0, arrival = latest.first()
  for stray in reverse 1..runs.size {
    before = runs[stray - 1]
    if not goes_nowhere(before.last(), runs[stray], arrival) { break }
    skipped += runs[stray].fixes.size
    arrival = runs[stray].first()

    if before.fixes.size > largest_size
        and skipped < before.fixes.size + latest.fixes.size
        and can_reach(before.last(), latest.first(), limit) {
      largest = stray - 1
      largest_size = before.fixes.size
    }
  }

  largest
}

// The run covers less ground than the jump into it, and than the jump out.
fn goes_nowhere(before: Fix, run: Run, after: Fix) -> Bool {
  run.radius < min(distance(before, run.first()), distance(run.last(), after))
}
