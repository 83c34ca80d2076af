// Chooses the fixes to believe: the longest chain in which a motorcycle could get from each one to
// the next.
import ./fixes { Fix, can_reach, distance, is_plausible, times_increase, times_never_decrease }
import ./regions { SpeedLimit }

pub spec fn is_chain(chain: [Fix], limit: SpeedLimit) -> Bool {
  every i in 1..chain.size { is_plausible(chain[i - 1], chain[i], limit) }
}

pub spec fn is_chain_of(chain: [Fix], fixes: [Fix], limit: SpeedLimit) -> Bool {
  is_chain(chain, limit) and every fix in chain { fixes.has(fix) }
}

// The best chain that ends at some fix.
data Ending { count: Int, millimeters: Int, previous: Size? }

// Of two chains with as many fixes, the shorter one wins, so a doubt goes the rider's way.
fn Ending.beats(self, other: Ending) -> Bool {
  @count > other.count or (@count == other.count and @millimeters < other.millimeters)
}

// The fixes have to be in order of time. Every fix is weighed against the rest of the trip, so a
// wrong first one is dropped like any other.
pub fn longest(fixes: [Fix], limit: SpeedLimit) -> List<Fix> {
  claim is_chain(result, limit) and times_increase(result)
  claim every fix in result { fixes.has(fix) }
  claim if is_chain(fixes, limit) { result == fixes }
  claim if times_never_decrease(fixes) {
    every other: List<Fix> {
      if is_chain_of(other, fixes, limit) { other.size <= result.size }
    }
  }

  endings = best_endings(fixes, limit)
  prove if times_never_decrease(fixes) {
    every other: List<Fix> {
      if is_chain_of(other, fixes, limit) and other.size > 0 {
        any ending in endings { other.size <= ending.count }
      }
    }
  } by {
    prove every other: List<Fix> {
      if is_chain_of(other, fixes, limit) and other.size > 0 {
        any ending in endings { other.size <= ending.count }
      }
    } by {
      counts_are_highest(endings, fixes, other, fixes.find(other[other.size - 1]) else 0, limit)
    }
  }

  var at = endings.find_min_by(ending => (-ending.count, ending.millimeters)) else return []
  var backwards: List<Fix> = [fixes[at]]
  while endings[at].previous is some(previous) {
    invariant at < fixes.size and backwards.last() == fixes[at]
    invariant every i in 1..backwards.size { is_plausible(backwards[i], backwards[i - 1], limit) }
    invariant every fix in backwards { fixes.has(fix) }
    invariant every ending in endings { ending.count < backwards.size + endings[at].count }
    invariant if is_chain(fixes, limit) {
      backwards.size + at == fixes.size
        and every i, fix in backwards { fix == fixes[fixes.size - 1 - i] }
    }

    at = previous
    backwards.push(fixes[at])
  }

  backwards.reversed()
}

spec fn can_end_at(
  ending: Ending,
  endings: [Ending],
  fixes: [Fix],
  at: Int,
  limit: SpeedLimit,
) -> Bool {
  if ending.previous is some(previous) {
    previous < at < fixes.size
      and at <= endings.size
      and is_plausible(fixes[previous], fixes[at], limit)
      and ending.count == endings[previous].count + 1
      and 1 < ending.count <= previous + 2
  } else {
    ending.count == 1
  }
}

// No chain gains by taking another last hop.
spec fn are_unbeaten(endings: [Ending], fixes: [Fix], limit: SpeedLimit) -> Bool {
  endings.size <= fixes.size and every at, ending in endings {
    ending.count >= 1 and every previous in 0..at {
      if is_plausible(fixes[previous], fixes[at], limit) { endings[previous].count < ending.count }
    }
  }
}

proof fn counts_are_highest(
  endings: [Ending],
  fixes: [Fix],
  other: [Fix],
  at: Int,
  limit: SpeedLimit,
) {
  require endings.size == fixes.size,
    are_unbeaten(endings, fixes, limit),
    times_never_decrease(fixes)
  require is_chain_of(other, fixes, limit), 0 <= at < fixes.size, other.last() == fixes[at]
  decreases other.size
  claim other.size <= endings[at].count

  if other.size > 1 and fixes.find(other[other.size - 2]) is some(previous) {
    counts_are_highest(endings, fixes, other[..other.size - 1], previous, limit)
  }
}

fn best_endings(fixes: [Fix], limit: SpeedLimit) -> List<Ending> {
  claim result.size == fixes.size
  claim every at, ending in result { can_end_at(ending, result, fixes, at, limit) }
  claim are_unbeaten(result, fixes, limit)
  claim if is_chain(fixes, limit) {
    every at, ending in result { ending.count == at + 1 }
  }

  // highest_counts[i] is the most fixes in any chain that ends at i or before it.
  var endings = List<Ending>(), highest_counts = List<Int>(), highest = 0
  for at, fix in fixes {
    invariant endings.size == at and highest_counts.size == at
    invariant every i, ending in endings { can_end_at(ending, endings, fixes, i, limit) }
    invariant every i, ending in endings { ending.count <= highest and ending.count <= i + 1 }
    invariant every j in 0..at {
      every i in 0..j + 1 { endings[i].count <= highest_counts[j] }
    }

    var best = Ending { count: 1, millimeters: 0, previous: none }
    for previous in reverse 0..at {
      invariant can_end_at(best, endings, fixes, at, limit)
      invariant every i in previous..at {
        if is_plausible(fixes[i], fix, limit) { endings[i].count < best.count }
      }

      // Nothing further back can do as well. On a clean trip, this is true at the second step.
      if highest_counts[previous] + 1 < best.count { break }
      before = endings[previous]
      if before.count + 1 < best.count or not can_reach(fixes[previous], fix, limit) { continue }

      millimeters = before.millimeters + distance(fixes[previous], fix)
      extended = Ending { count: before.count + 1, millimeters, previous }
      if extended.beats(best) { best = extended }
    }

    highest = max(highest, best.count)
    highest_counts.push(highest)
    endings.push(best)
  }

  endings
}
