// Tells a phone that's drifting at a standstill from one that's traveling.
import ./chain { is_chain }
import ./fixes { Fix, can_reach, distance, is_plausible }
import ./regions { SpeedLimit }

// Staying this close for this long is about a walking pace.
const radius_millimeters = 30_000
const min_duration = 20s

// Fixes within the radius of one spot can be twice as far from each other, and a little more once
// their coordinates are rounded. Staying this close for a minute is slower than walking.
const spread_millimeters = 2 * radius_millimeters + 100

fn spans_a_minute(from: Fix, to: Fix) -> Bool { to.time - from.time >= 1m }

// The positions of the first and last fixes of a standstill that lasts a minute or more.
pub data LongStop { first: Size, last: Size }

// Finds the next long stop that reaches `from` or beyond. In a crawl it begins before `from`, and
// so overlaps the one before it.
pub fn next_long_stop(chain: [Fix], from: Size) -> LongStop? {
  require from < chain.size
  claim if result is some(stop) { from <= stop.last < chain.size }

  // No two of chain[first..checked] are further apart than drift can explain.
  var first = chain[..from].find_last_where(fix => spans_a_minute(fix, chain[from])) else 0
  var checked = first
  for at in from..chain.size {
    if not spans_a_minute(chain[first], chain[at]) { continue }

    // The newest go first, so that on a ride a few distances rule out most of the minute.
    for later in reverse checked..=at {
      if later <= first { break }
      if chain[first..later].find_last_where(
        fix => distance(fix, chain[later]) > spread_millimeters
      ) is some(far) {
        first += far + 1
      }
    }

    checked = at + 1

    // The minute may have begun as the motorcycle pulled up, but it ends at the spot. So measuring
    // from there takes in all the drift to come, however long it goes on.
    if spans_a_minute(chain[first], chain[at]) {
      return LongStop { first, last: last_within(chain, at, spread_millimeters) }
    }
  }

  none
}

// Returns the position of the last fix in the standstill that begins at `first`, or `first` if none
// does. The caller bills the hop from `first` to the fix after the standstill, so a crawl through
// traffic is still billed. `long_stop` is the next one that reaches `first` or beyond.
pub fn last_position(chain: [Fix], first: Size, long_stop: LongStop?, limit: SpeedLimit) -> Size {
  require first < chain.size
  require if long_stop is some(stop) { first <= stop.last < chain.size }
  proved require is_chain(chain, limit)
  claim first <= result < chain.size
  claim if result + 1 < chain.size { is_plausible(chain[first], chain[result + 1], limit) }

  last = match long_stop {
    some(stop) if stop.first <= first => stop.last
    some(stop) => min(end_of_short_stop(chain, first), stop.first - 1)
    none => end_of_short_stop(chain, first)
  }

  // A shortcut is no faster than the hops that it replaces, but floats can't promise that.
  if last > first
      and chain.get(last + 1) is some(next)
      and not can_reach(chain[first], next, limit) {
    return first
  }

  last
}

fn end_of_short_stop(chain: [Fix], first: Size) -> Size {
  last = last_within(chain, first, radius_millimeters)
  if chain[last].time - chain[first].time < min_duration { first } else { last }
}

// Returns the last position before the phone is further than this from chain[center].
fn last_within(chain: [Fix], center: Size, millimeters: Int) -> Size {
  require center < chain.size
  claim center <= result < chain.size

  var last = center
  while last + 1 < chain.size and distance(chain[center], chain[last + 1]) <= millimeters {
    last += 1
  }

  last
}
