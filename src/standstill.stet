// Tells a phone that's drifting at a standstill from one that's traveling.
part proofs/standstill

import ./chain { is_chain }
import ./fixes { Fix, can_reach, distance, is_plausible, times_increase }
import ./regions { SpeedLimit }

// Staying this close for this long is about a walking pace.
const radius_millimeters = 30_000
const min_duration = 20s

// Fixes within the radius of one spot can be twice as far from each other, and a little more once
// their coordinates are rounded. Staying this close for a minute is slower than walking.
const spread_millimeters = 2 * radius_millimeters + 100

pub const min_long_stop = 1m

fn spans_a_minute(from: Fix, to: Fix) -> Bool { to.time - from.time >= min_long_stop }

// The claims spell out README.md's limits, and don't use the constants above.

// No two of chain[start..end] are over 60.1 m apart.
spec fn are_close(chain: [Fix], start: Int, end: Int) -> Bool {
  0 <= start and end <= chain.size and every j in start..end {
    every i in start..j { distance(chain[i], chain[j]) <= 60_100 }
  }
}

// From `first` to `last` is a minute or more in which no two fixes are over 60.1 m apart.
pub spec fn is_still_minute(chain: [Fix], first: Int, last: Int) -> Bool {
  0 <= first < last < chain.size
    and chain[last].time.micros() - chain[first].time.micros() >= 60_000_000
    and are_close(chain, first, last + 1)
}

// `last` is the last position before the phone is further than this from chain[center].
spec fn is_last_within(chain: [Fix], center: Int, last: Int, millimeters: Int) -> Bool {
  0 <= center <= last < chain.size
    and (every i in center + 1..last + 1 { distance(chain[center], chain[i]) <= millimeters })
    and (last + 1 == chain.size or distance(chain[center], chain[last + 1]) > millimeters)
}

pub spec fn is_short_stop(chain: [Fix], first: Int, last: Int) -> Bool {
  is_last_within(chain, first, last, 30_000)
    and chain[last].time.micros() - chain[first].time.micros() >= 20_000_000
}

pub spec fn is_long_stop(chain: [Fix], first: Int, center: Int, last: Int) -> Bool {
  is_still_minute(chain, first, center) and is_last_within(chain, center, last, 60_100)
}

// A standstill of a minute or more: the positions of its first fix, of the one that ends its still
// minute, and of its last.
data LongStop { first: Size, center: Size, last: Size }

// The fixes at these two positions are in one still minute.
pub spec fn are_in_a_still_minute(chain: [Fix], from: Int, to: Int) -> Bool {
  opaque

  any last in to..chain.size {
    any first in 0..from + 1 { is_still_minute(chain, first, last) }
  }
}

// The fix at this position is in a stop of either kind.
pub spec fn is_at_rest(chain: [Fix], at: Int) -> Bool {
  opaque

  any first in 0..at + 1 {
    any last in at..chain.size {
      is_short_stop(chain, first, last)
        or any center in first..last + 1 { is_long_stop(chain, first, center, last) }
    }
  }
}

// A shortcut is no faster than the hops that it replaces. That's so on a sphere, but floats can't
// promise it.
pub spec fn has_plausible_shortcuts(chain: [Fix], limit: SpeedLimit) -> Bool {
  opaque

  every j in 0..chain.size {
    every i in 0..j { is_plausible(chain[i], chain[j], limit) }
  }
}

// What happened between one fix of a chain and the next.
pub data Step {
  from: Size,      // the position of the latest fix before the next that isn't drift
  is_drift: Bool,  // the next fix only drifts at a standstill, so no hop ends there
  is_waiting: Bool,
}

// The step from chain[at] to the next fix.
pub spec fn is_right(step: Step, chain: [Fix], at: Int, limit: SpeedLimit) -> Bool {
  opaque

  step.from <= at < chain.size - 1
    and (step.is_drift or is_plausible(chain[step.from], chain[at + 1], limit))
    and (if step.is_drift { step.is_waiting and is_at_rest(chain, at + 1) })
    and is_rightly_timed(step, chain, at)
    and if not step.is_drift and has_plausible_shortcuts(chain, limit) {
      not are_in_a_still_minute(chain, step.from, at + 1)
    }
}

pub spec fn is_rightly_timed(step: Step, chain: [Fix], at: Int) -> Bool {
  if step.is_waiting { is_at_rest(chain, at) } else { not are_in_a_still_minute(chain, at, at + 1) }
}

pub spec fn are_linked(steps: [Step]) -> Bool {
  every at, step in steps {
    step.from == if at > 0 and steps[at - 1].is_drift { steps[at - 1].from } else { at }
  }
}

// Returns the step from each fix to the next.
pub fn steps_of(chain: [Fix], limit: SpeedLimit) -> List<Step> {
  require not chain.is_empty()
  proved require is_chain(chain, limit) and times_increase(chain)
  claim result.size == chain.size - 1 and are_linked(result)
  claim every at, step in result { is_right(step, chain, at, limit) }

  var steps = List<Step>(), first: Size = 0, long_stop = next_long_stop(chain, 0)
  loop {
    invariant steps.size == first < chain.size and are_linked(steps)
    invariant first == 0 or not steps[first - 1].is_drift
    invariant are_right(steps, chain, limit)

    // A long stop is only searched for again once the ride has passed it.
    invariant is_next(long_stop, chain, first, limit)

    last = last_position(chain, first, long_stop, limit)
    drift = Step { from: first, is_drift: true, is_waiting: true }
    steps.grow_by(last - first, drift)
    if last + 1 == chain.size { return steps }

    // A still minute that includes `first` ends no later than the long stop that does.
    prove if has_plausible_shortcuts(chain, limit) {
      not are_in_a_still_minute(chain, first, last + 1)
    }

    if long_stop is some(stop) and stop.last <= last { long_stop = next_long_stop(chain, last + 1) }

    is_waiting = long_stop is some(stop) and stop.first <= last
    hop = Step { from: first, is_drift: false, is_waiting }
    spec before_hop = steps
    steps.push(hop)
    proof adding_a_hop(before_hop, steps, hop, long_stop, chain, limit)
    first = last + 1
  }
}

// This is the next long stop that reaches `from` or beyond.
spec fn is_next(found: LongStop?, chain: [Fix], from: Int, limit: SpeedLimit) -> Bool {
  misses_nothing(chain, from, found)
    and if found is some(stop) {
      is_long_stop(chain, stop.first, stop.center, stop.last)
        and from <= stop.last
        and if has_plausible_shortcuts(chain, limit) { from <= stop.center }
    }
}

// No still minute that reaches `from` ends before the stop's does, or has time from there on that
// comes before the stop.
spec fn misses_nothing(chain: [Fix], from: Int, found: LongStop?) -> Bool {
  every last in from..chain.size {
    every first in 0..last {
      if is_still_minute(chain, first, last) {
        found is some(stop) and stop.center <= last and (stop.first <= first or stop.first < from)
      }
    }
  }
}

// Finds the next long stop that reaches `from` or beyond. In a crawl it begins before `from`, and
// so overlaps the one before it.
fn next_long_stop(chain: [Fix], from: Size) -> LongStop? {
  require from < chain.size
  proved require times_increase(chain)
  claim if result is some(stop) { from <= stop.center <= stop.last < chain.size }
  claim if result is some(stop) { is_long_stop(chain, stop.first, stop.center, stop.last) }
  claim misses_nothing(chain, from, result)

  var first = chain[..from].find_last_where(fix => spans_a_minute(fix, chain[from])) else 0
  var checked = first
  spec earliest = first
  for at in from..chain.size {
    // The fixes that have been compared are close, so only those from `checked` on need comparing.
    invariant earliest <= first <= at and checked <= at and are_close(chain, first, checked)
    invariant first == earliest or not are_close(chain, first - 1, at)
    invariant every last in from..at {
      every start in 0..last { not is_still_minute(chain, start, last) }
    }

    if not spans_a_minute(chain[first], chain[at]) { continue }
    first = first_close(chain, first, checked, at)
    checked = at + 1

    // The minute may have begun as the motorcycle pulled up, but it ends at the spot. So measuring
    // from there takes in all the drift to come, however long it goes on.
    if spans_a_minute(chain[first], chain[at]) {
      return LongStop { first, center: at, last: last_within(chain, at, spread_millimeters) }
    }
  }

  none
}

// Returns the first position, of `start` and those after it, from which no two fixes up to `last`
// are further apart than drift can explain. That's already known of those before `checked`.
fn first_close(chain: [Fix], start: Size, checked: Size, last: Size) -> Size {
  require start <= last < chain.size, checked <= last
  proved require are_close(chain, start, checked)
  claim start <= result <= last and are_close(chain, result, last + 1)
  claim result == start or not are_close(chain, result - 1, last + 1)

  // The newest go first, so that on a ride a few distances rule out most of the minute.
  var first = start
  for later in reverse checked..last + 1 {
    invariant start <= first <= last
    invariant first == start or not are_close(chain, first - 1, last + 1)
    invariant every j in later..last + 1 {
      every i in first..j { distance(chain[i], chain[j]) <= 60_100 }
    }

    if later <= first { break }
    if chain[first..later].find_last_where(fix => distance(fix, chain[later]) > spread_millimeters)
        is some(far) {
      first += far + 1
    }
  }

  first
}

// Returns the position of the last fix in the standstill that begins at `first`, or `first` if none
// does. The caller bills the hop from `first` to the fix after the standstill, so a crawl through
// traffic is still billed. `long_stop` is the next one that reaches `first` or beyond.
fn last_position(chain: [Fix], first: Size, long_stop: LongStop?, limit: SpeedLimit) -> Size {
  require first < chain.size
  require if long_stop is some(stop) { first <= stop.last < chain.size }
  proved require is_chain(chain, limit)
  proved require is_next(long_stop, chain, first, limit)
  claim first <= result < chain.size
  claim if result + 1 < chain.size { is_plausible(chain[first], chain[result + 1], limit) }
  claim if result > first {
    every at in first..result + 1 { is_at_rest(chain, at) }
  }

  claim if long_stop is some(stop) and first < stop.first { result < stop.first }
  claim if has_plausible_shortcuts(chain, limit) {
    if long_stop is some(stop) and stop.first <= first {
      result == stop.last
    } else {
      every last in first..chain.size {
        if is_short_stop(chain, first, last) {
          result == if long_stop is some(stop) { min(last, stop.first - 1) } else { last }
        }
      }
    }
  }

  last = match long_stop {
    some(stop) if stop.first <= first => stop.last
    some(stop) => min(end_of_short_stop(chain, first), stop.first - 1)
    none => end_of_short_stop(chain, first)
  }

  // A shortcut is no faster than the hops that it replaces, but floats can't promise that.
  if last > first
      and chain.get(last + 1) is some(next)
      and not can_reach(chain[first], next, limit) {
    return first
  }

  last
}

fn end_of_short_stop(chain: [Fix], first: Size) -> Size {
  require first < chain.size
  claim result == first or is_short_stop(chain, first, result)
  claim every last in first..chain.size {
    if is_short_stop(chain, first, last) { result == last }
  }

  last = last_within(chain, first, radius_millimeters)
  if chain[last].time - chain[first].time < min_duration { first } else { last }
}

// Returns the last position before the phone is further than this from chain[center].
fn last_within(chain: [Fix], center: Size, millimeters: Int) -> Size {
  require center < chain.size
  claim center <= result < chain.size
  claim is_last_within(chain, center, result, millimeters)

  var last = center
  while last + 1 < chain.size and distance(chain[center], chain[last + 1]) <= millimeters {
    last += 1
  }

  last
}

// The two could be drift around one spot.
pub fn is_drift(from: Fix, to: Fix) -> Bool { distance(from, to) <= spread_millimeters }

// When a stop that chain[at] is in could have begun, which is as soon as the phone stayed within
// drift of that fix. The fixes after it make no difference.
pub fn arrival(chain: [Fix], at: Size) -> Moment {
  require at < chain.size
  claim any first in 0..at + 1 {
    result == chain[first].time and every i in first..at { distance(chain[i], chain[at]) <= 60_100 }
  }

  far = chain[..at].find_last_where(fix => distance(fix, chain[at]) > spread_millimeters) else -1
  chain[far + 1].time
}
