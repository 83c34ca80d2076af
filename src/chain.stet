// Chooses the fixes to believe: the longest chain in which a motorcycle could get from each one to
// the next.
import ./fixes { Fix, can_reach, distance, is_plausible }
import ./regions { SpeedLimit }

pub spec fn is_chain(chain: [Fix], limit: SpeedLimit) -> Bool {
  every i in 1..chain.size { is_plausible(chain[i - 1], chain[i], limit) }
}

pub spec fn is_in_order(chain: [Fix]) -> Bool {
  every j in 0..chain.size {
    every i in 0..j { chain[i].time < chain[j].time }
  }
}

// The best chain that ends at some fix.
data Ending { count: Int, millimeters: Int, previous: Size? }

// Of two chains with as many fixes, the shorter one wins, so a doubt goes the rider's way.
fn Ending.beats(self, other: Ending) -> Bool {
  @count > other.count or (@count == other.count and @millimeters < other.millimeters)
}

// The fixes have to be in order of time. Every fix is weighed against the rest of the trip, so a
// wrong first one is dropped like any other.
pub fn longest(fixes: [Fix], limit: SpeedLimit) -> List<Fix> {
  claim is_chain(result, limit) and is_in_order(result)
  claim every fix in result { fixes.has(fix) }

  endings = best_endings(fixes, limit)
  var at = endings.find_min_by(ending => (-ending.count, ending.millimeters)) else return []
  var backwards: List<Fix> = [fixes[at]]
  while endings[at].previous is some(previous) {
    invariant at < fixes.size and backwards.last() == fixes[at]
    invariant every i in 1..backwards.size { is_plausible(backwards[i], backwards[i - 1], limit) }
    invariant every fix in backwards { fixes.has(fix) }

    at = previous
    backwards.push(fixes[at])
  }

  backwards.reversed()
}

spec fn can_end_at(ending: Ending, fixes: [Fix], at: Int, limit: SpeedLimit) -> Bool {
  if ending.previous is some(previous) {
    previous < at < fixes.size and is_plausible(fixes[previous], fixes[at], limit)
  } else {
    true
  }
}

fn best_endings(fixes: [Fix], limit: SpeedLimit) -> List<Ending> {
  claim result.size == fixes.size
  claim every at, ending in result { can_end_at(ending, fixes, at, limit) }

  // highest_counts[i] is the most fixes in any chain that ends at i or before it.
  var endings = List<Ending>(), highest_counts = List<Int>(), highest = 0
  for at, fix in fixes {
    var best = Ending { count: 1, millimeters: 0, previous: none }
    for previous in reverse 0..at {
      // Nothing further back can do as well. On a clean trip, this is true at the second step.
      if highest_counts[previous] + 1 < best.count { break }
      before = endings[previous]
      if before.count + 1 < best.count or not can_reach(fixes[previous], fix, limit) { continue }

      millimeters = before.millimeters + distance(fixes[previous], fix)
      extended = Ending { count: before.count + 1, millimeters, previous }
      if extended.beats(best) { best = extended }
    }

    highest = max(highest, best.count)
    highest_counts.push(highest)
    endings.push(best)
  }

  endings
}
