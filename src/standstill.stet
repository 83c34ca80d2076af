// Tells a phone that's drifting at a standstill from one that's traveling.
import ./chain { is_chain, is_in_order }
import ./fixes { Fix, can_reach, distance, is_plausible }
import ./regions { SpeedLimit }

// Staying this close for this long is about a walking pace.
const radius_millimeters = 30_000
const min_duration = 20s

// Fixes within the radius of one spot can be twice as far from each other, and a little more once
// their coordinates are rounded. Staying this close for a minute is slower than walking.
const spread_millimeters = 2 * radius_millimeters + 100

fn spans_a_minute(from: Fix, to: Fix) -> Bool { to.time - from.time >= 1m }

// The claims spell out README.md's limits, and don't use the constants above.

// No two of chain[start..end] are over 60.1 m apart.
spec fn are_close(chain: [Fix], start: Int, end: Int) -> Bool {
  0 <= start and end <= chain.size and every j in start..end {
    every i in start..j { distance(chain[i], chain[j]) <= 60_100 }
  }
}

// From `first` to `last` is a minute or more in which no two fixes are over 60.1 m apart.
pub spec fn is_still_minute(chain: [Fix], first: Int, last: Int) -> Bool {
  0 <= first < last < chain.size
    and chain[last].time.micros() - chain[first].time.micros() >= 60_000_000
    and are_close(chain, first, last + 1)
}

// `last` is the last position before the phone is further than this from chain[center].
spec fn is_last_within(chain: [Fix], center: Int, last: Int, millimeters: Int) -> Bool {
  0 <= center <= last < chain.size
    and (every i in center + 1..last + 1 { distance(chain[center], chain[i]) <= millimeters })
    and (last + 1 == chain.size or distance(chain[center], chain[last + 1]) > millimeters)
}

pub spec fn is_short_stop(chain: [Fix], first: Int, last: Int) -> Bool {
  is_last_within(chain, first, last, 30_000)
    and chain[last].time.micros() - chain[first].time.micros() >= 20_000_000
}

pub spec fn is_long_stop(chain: [Fix], first: Int, center: Int, last: Int) -> Bool {
  is_still_minute(chain, first, center) and is_last_within(chain, center, last, 60_100)
}

// A standstill of a minute or more: the positions of its first fix, of the one that ends its still
// minute, and of its last.
pub data LongStop { first: Size, center: Size, last: Size }

// No still minute that reaches `from` ends before the stop's does, or has time from there on that
// comes before the stop.
spec fn misses_nothing(chain: [Fix], from: Int, found: LongStop?) -> Bool {
  every last in from..chain.size {
    every first in 0..last {
      if is_still_minute(chain, first, last) {
        found is some(stop) and stop.center <= last and (stop.first <= first or stop.first < from)
      }
    }
  }
}

// Finds the next long stop that reaches `from` or beyond. In a crawl it begins before `from`, and
// so overlaps the one before it.
pub fn next_long_stop(chain: [Fix], from: Size) -> LongStop? {
  require from < chain.size
  proved require is_in_order(chain)
  claim if result is some(stop) { from <= stop.center <= stop.last < chain.size }
  claim if result is some(stop) { is_long_stop(chain, stop.first, stop.center, stop.last) }
  claim misses_nothing(chain, from, result)

  var first = chain[..from].find_last_where(fix => spans_a_minute(fix, chain[from])) else 0
  var checked = first
  spec earliest = first
  for at in from..chain.size {
    invariant earliest <= first <= at and checked <= at and are_close(chain, first, checked)
    invariant first == earliest or not are_close(chain, first - 1, at)
    invariant every last in from..at {
      every start in 0..last { not is_still_minute(chain, start, last) }
    }

    if not spans_a_minute(chain[first], chain[at]) { continue }
    first = first_close(chain, first, checked, at)
    checked = at + 1

    // The minute may have begun as the motorcycle pulled up, but it ends at the spot. So measuring
    // from there takes in all the drift to come, however long it goes on.
    if spans_a_minute(chain[first], chain[at]) {
      return LongStop { first, center: at, last: last_within(chain, at, spread_millimeters) }
    }
  }

  none
}

// Returns the first position, of `start` and those after it, from which no two fixes up to `last`
// are further apart than drift can explain. That's already known of those before `checked`.
fn first_close(chain: [Fix], start: Size, checked: Size, last: Size) -> Size {
  require start <= last < chain.size, checked <= last
  proved require are_close(chain, start, checked)
  claim start <= result <= last and are_close(chain, result, last + 1)
  claim result == start or not are_close(chain, result - 1, last + 1)

  // The newest go first, so that on a ride a few distances rule out most of the minute.
  var first = start
  for later in reverse checked..last + 1 {
    invariant start <= first <= last
    invariant first == start or not are_close(chain, first - 1, last + 1)
    invariant every j in later..last + 1 {
      every i in first..j { distance(chain[i], chain[j]) <= 60_100 }
    }

    if later <= first { break }
    if chain[first..later].find_last_where(fix => distance(fix, chain[later]) > spread_millimeters)
        is some(far) {
      first += far + 1
    }
  }

  first
}

// Returns the position of the last fix in the standstill that begins at `first`, or `first` if none
// does. The caller bills the hop from `first` to the fix after the standstill, so a crawl through
// traffic is still billed. `long_stop` is the next one that reaches `first` or beyond.
pub fn last_position(chain: [Fix], first: Size, long_stop: LongStop?, limit: SpeedLimit) -> Size {
  require first < chain.size
  require if long_stop is some(stop) { first <= stop.last < chain.size }
  proved require is_chain(chain, limit)
  claim first <= result < chain.size
  claim if result + 1 < chain.size { is_plausible(chain[first], chain[result + 1], limit) }

  last = match long_stop {
    some(stop) if stop.first <= first => stop.last
    some(stop) => min(end_of_short_stop(chain, first), stop.first - 1)
    none => end_of_short_stop(chain, first)
  }

  // A shortcut is no faster than the hops that it replaces, but floats can't promise that.
  if last > first
      and chain.get(last + 1) is some(next)
      and not can_reach(chain[first], next, limit) {
    return first
  }

  last
}

fn end_of_short_stop(chain: [Fix], first: Size) -> Size {
  require first < chain.size
  claim result == first or is_short_stop(chain, first, result)
  claim every last in first..chain.size {
    if is_short_stop(chain, first, last) { result == last }
  }

  last = last_within(chain, first, radius_millimeters)
  if chain[last].time - chain[first].time < min_duration { first } else { last }
}

// Returns the last position before the phone is further than this from chain[center].
fn last_within(chain: [Fix], center: Size, millimeters: Int) -> Size {
  require center < chain.size
  claim center <= result < chain.size
  claim is_last_within(chain, center, result, millimeters)

  var last = center
  while last + 1 < chain.size and distance(chain[center], chain[last + 1]) <= millimeters {
    last += 1
  }

  last
}
