// The new distance calculation, from a trip's fixes to the hops that are billed.
part proofs/measurement

import ./chain
import ./copies
import ./end_stays
import ./fixes {
  Fix, distance, is_plausible, is_sorted_without_repeats, is_within_limit, path_length,
  times_increase,
}
import ./freezes
import ./out_of_reach
import ./regions { SpeedLimit }
import ./runs
import ./standstill {
  Step, are_in_a_still_minute, has_plausible_shortcuts, is_at_rest, is_still_minute,
}
import ./stays
import ./timeline { Activity, Span, Timeline }

// If no fix is believed for longer than this, nobody knows whether the motorcycle was moving.
const max_known_gap = 30s

// A longer gap isn't billed. Any place is within reach of a record that has the wrong date.
const max_billed_gap = 15m

pub data Hop { from: Fix, to: Fix }

pub data Measurement {
  originals: List<Fix> = [],  // in order, without repeats or copies
  copies: List<Fix> = [],     // the fixes that only sent the last place again
  believed: List<Fix>,        // in order of time, without repeats, copies or jumps
  jitter: List<Fix> = [],     // those of `believed` that only drift at a standstill
  billed: List<Hop> = [],
  blackouts: List<Hop> = [],  // the hops that aren't billed because of a long gap
  millimeters: Int = 0,
  timeline: Timeline,
}

// The fixes may be in any order.
pub fn measure(sent: [Fix], limit: SpeedLimit) -> Measurement {
  require not sent.is_empty()
  claim is_fairly_billed(result.billed, sent, limit) and are_hops_right(result, limit)
  claim times_increase(result.believed) and every fix in result.believed { sent.has(fix) }
  claim every fix in result.believed { not result.copies.has(fix) }
  claim result.originals == copies.originals(distinct_in_order(sent)) and believes_originals(result)
  claim spans_the_trip(result.timeline, sent) and is_fairly_timed(result.timeline, result.believed)

  // The claims of `measure_distinct` and `measure_originals` say which of the fixes are believed.
  claim identical(result, measure_distinct(distinct_in_order(sent), limit))

  // However the hops are chosen, nobody pays for more than could be ridden in the trip's time.
  claim is_within_limit(
    result.millimeters,
    result.timeline.end.micros() - result.timeline.start.micros(),
    limit,
  )

  measure_distinct(distinct_in_order(sent), limit)
}

pub spec fn believes_originals(measured: Measurement) -> Bool {
  is_sorted_without_repeats(measured.originals)
    and measured.believed.size > 0
    and every fix in measured.believed { measured.originals.has(fix) }
}

pub spec fn are_hops_right(measured: Measurement, limit: SpeedLimit) -> Bool {
  is_fairly_billed(measured.billed, measured.believed, limit)
    and measured.millimeters == total_length(measured.billed)
    and bills_travel(measured.billed, measured.believed, measured.believed.size - 1)
    and bills_no_drift(measured.billed, measured.believed, limit)
    and follows_the_route(measured)
    and excuses_are_real(measured)
}

// Each hop joins two of the trip's fixes, keeps to the speed limit, and starts no earlier than the
// one before it ended.
pub spec fn is_fairly_billed(hops: [Hop], fixes: [Fix], limit: SpeedLimit) -> Bool {
  (every hop in hops {
    is_plausible(hop.from, hop.to, limit) and fixes.has(hop.from) and fixes.has(hop.to)
  }) and every i in 1..hops.size { hops[i - 1].to.time <= hops[i].from.time }
}

pub spec fn total_length(hops: [Hop]) -> Int { hops.sum(hop => distance(hop.from, hop.to)) }

// The timeline runs from the earliest fix to the latest, whether or not they're believed.
pub spec fn spans_the_trip(timeline: Timeline, fixes: [Fix]) -> Bool {
  (every fix in fixes { timeline.start <= fix.time <= timeline.end })
    and (any fix in fixes { fix.time == timeline.start })
    and any fix in fixes { fix.time == timeline.end }
}

// These are a plausible chain, and each is from a wide stretch of riding, and in time to catch up
// after any freeze.
spec fn is_ridden(other: [Fix], fixes: [Fix], limit: SpeedLimit) -> Bool {
  chain.is_chain(other, limit) and every fix in other {
    not freezes.is_late(fix, fixes, limit)
      and any at in 0..fixes.size { fixes[at] == fix and runs.is_in_a_ride(fixes, at, limit) }
  }
}

// If the only fault is a freeze between two wide rides, all that's in time to catch up is believed.
spec fn survives_a_freeze(believed: [Fix], fixes: [Fix], limit: SpeedLimit) -> Bool {
  opaque

  every at in 0..fixes.size {
    in_time = freezes.in_time_for(fixes[at], fixes, limit)
    if is_frozen_between_rides(fixes, at, limit) and chain.is_chain(in_time, limit) {
      believed == in_time
    }
  }
}

spec fn is_frozen_between_rides(fixes: [Fix], at: Int, limit: SpeedLimit) -> Bool {
  freezes.has_one_freeze(fixes, at, limit)
    and runs.is_wide(fixes[0..at], fixes)
    and runs.is_wide(fixes[at..fixes.size], fixes)
}

// No stay at an end is believed, and a plausible ride between such stays, or with none, is.
// Whatever else is wrong, as many fixes are believed as are in any chain through the stretches of
// riding that's in time to catch up after each freeze.
pub spec fn is_fairly_believed(believed: [Fix], fixes: [Fix], limit: SpeedLimit) -> Bool {
  opaque

  chain.is_chain_of(believed, fixes, limit)
    and end_stays.drops_end_stays(fixes, believed, limit)
    and out_of_reach.drops_stays_out_of_reach(fixes, believed, limit)
    and survives_a_freeze(believed, fixes, limit)
    and (every other: List<Fix> {
      if is_ridden(other, fixes, limit) { other.size <= believed.size }
    })
    and every end in 0..fixes.size + 1 {
      every start in 0..end {
        if end_stays.is_ride_between_stays(fixes, start, end, limit)
            and chain.is_chain(fixes[start..end], limit) {
          believed == fixes[start..end]
        }
      }
    }
}

spec fn gap_after(believed: [Fix], at: Int) -> Int {
  require 0 <= at < believed.size - 1

  believed[at + 1].time.micros() - believed[at].time.micros()
}

// There's a span from each believed fix to the next, and those before and after them are unknown.
pub spec fn is_fairly_timed(timeline: Timeline, believed: [Fix]) -> Bool {
  opaque

  timeline.spans.size > believed.size
    and timeline.spans[0].activity == :unknown
    and (every at in believed.size..timeline.spans.size { timeline.spans[at].activity == :unknown })
    and every at in 0..believed.size - 1 { is_fair_span(timeline.spans[at + 1], believed, at) }
}

// Only a gap of over 30 seconds is unknown. A still minute is never moving, and only a stop waits.
spec fn is_fair_span(span: Span, believed: [Fix], at: Int) -> Bool {
  0 <= at < believed.size - 1
    and span.start == believed[at].time
    and span.end == believed[at + 1].time
    and (span.activity == :unknown) == (gap_after(believed, at) > 30_000_000)
    and (if are_in_a_still_minute(believed, at, at + 1) { span.activity != :moving })
    and if not is_at_rest(believed, at) { span.activity != :waiting }
}

// Up to `end`, each hop from a fix that isn't in a stop is billed, unless it takes over 15 minutes.
pub spec fn bills_travel(billed: [Hop], believed: [Fix], end: Int) -> Bool {
  end < believed.size and every at in 0..end {
    if not is_at_rest(believed, at) and gap_after(believed, at) <= 900_000_000 {
      billed.has(Hop { from: believed[at], to: believed[at + 1] })
    }
  }
}

// No hop both starts and ends during a still minute, however long that goes on.
pub spec fn bills_no_drift(billed: [Hop], believed: [Fix], limit: SpeedLimit) -> Bool {
  if has_plausible_shortcuts(believed, limit) {
    every hop in billed { not is_during_a_still_minute(hop, believed) }
  }
}

spec fn is_during_a_still_minute(hop: Hop, believed: [Fix]) -> Bool {
  opaque

  any last in 0..believed.size {
    any first in 0..last {
      is_still_minute(believed, first, last)
        and believed[first].time <= hop.from.time
        and hop.to.time <= believed[last].time
    }
  }
}

pub spec fn route(believed: [Fix], jitter: [Fix]) -> [Fix] {
  believed.filter(fix => not jitter.has(fix))
}

// The billed hops and the blackouts make up the path through the believed fixes that aren't jitter.
pub spec fn follows_the_route(measured: Measurement) -> Bool {
  measured.millimeters + total_length(measured.blackouts)
    == path_length(route(measured.believed, measured.jitter))
}

// Jitter is in a stop, and a hop is a blackout just if it ends in a gap of over 15 minutes.
pub spec fn excuses_are_real(measured: Measurement) -> Bool {
  believed = measured.believed
  (every fix in measured.jitter {
    any at in 0..believed.size { believed[at] == fix and is_at_rest(believed, at) }
  })
    and (every hop in measured.blackouts { ends_long_gap(hop, believed, true) })
    and every hop in measured.billed { ends_long_gap(hop, believed, false) }
}

spec fn ends_long_gap(hop: Hop, believed: [Fix], is_long: Bool) -> Bool {
  any at in 0..believed.size - 1 {
    hop.to == believed[at + 1] and (gap_after(believed, at) > 900_000_000) == is_long
  }
}

spec fn never_stops(believed: [Fix]) -> Bool {
  (every at in 0..believed.size { not is_at_rest(believed, at) })
    and every at in 0..believed.size - 1 { gap_after(believed, at) <= 900_000_000 }
}

// A trip with no stops and nothing wrong in its records is billed the sum of every hop, as before.
// If it has copies, that goes for the records that are left.
pub proof fn clean_trips_are_billed_in_full(sent: [Fix], limit: SpeedLimit) {
  require not sent.is_empty(), times_increase(sent), chain.is_chain(copies.originals(sent), limit)
  claim if measure(sent, limit) returns measured { measured.believed == copies.originals(sent) }
  claim if measure(sent, limit) returns measured {
    if never_stops(measured.believed) { measured.millimeters == path_length(measured.believed) }
  }

  if measure(sent, limit) returns measured {
    same_members_sorted(distinct_in_order(sent), sent, (a, b) => a < b)
    prove measured.believed == copies.originals(sent)
    nothing_is_excused(measured)
  }
}

// They're billed the same hops, and are moving and waiting for just as long.
pub spec fn is_billed_alike(measured: Measurement, other: Measurement) -> Bool {
  measured.believed == other.believed
    and measured.billed == other.billed
    and measured.millimeters == other.millimeters
    and measured.timeline.moving == other.timeline.moving
    and measured.timeline.waiting == other.timeline.waiting
}

pub fn distinct_in_order(sent: [Fix]) -> List<Fix> {
  claim result.strictly_sorted((a, b) => a < b) and is_sorted_without_repeats(result)
  claim every fix in sent { result.has(fix) }
  claim every fix in result { sent.has(fix) }

  var sorted = sent.sorted()
  sorted.dedup()
  sorted
}

// Copies are left out before anything else is judged, but the trip's time runs to its last fix.
fn measure_distinct(fixes: [Fix], limit: SpeedLimit) -> Measurement {
  require not fixes.is_empty()
  proved require is_sorted_without_repeats(fixes)
  claim is_billed_alike(result, measure_originals(copies.split(fixes).originals, limit))
  claim result.originals == copies.split(fixes).originals and believes_originals(result)
  claim times_increase(result.believed)
  claim every fix in result.believed { fixes.has(fix) and not result.copies.has(fix) }
  claim is_fairly_billed(result.billed, fixes, limit) and are_hops_right(result, limit)
  claim is_fairly_timed(result.timeline, result.believed)
  claim result.timeline.start == fixes[0].time and result.timeline.end == fixes[fixes.size - 1].time
  claim is_within_limit(
    result.millimeters,
    result.timeline.end.micros() - result.timeline.start.micros(),
    limit,
  )

  split = copies.split(fixes)
  var measured = measure_originals(split.originals, limit)
  measured.originals = split.originals
  measured.copies = split.copies
  measured.timeline.extend(fixes[fixes.size - 1].time, :unknown)
  measured
}

fn measure_originals(fixes: [Fix], limit: SpeedLimit) -> Measurement {
  require not fixes.is_empty()
  proved require is_sorted_without_repeats(fixes)
  claim is_fairly_believed(result.believed, fixes, limit)
  claim times_increase(result.believed) and every fix in result.believed { fixes.has(fix) }
  claim if chain.is_chain(fixes, limit) { result.believed == fixes }
  claim is_fairly_billed(result.billed, fixes, limit) and are_hops_right(result, limit)
  claim is_fairly_timed(result.timeline, result.believed)
  claim result.timeline.start == fixes[0].time and result.timeline.end == fixes[fixes.size - 1].time
  claim is_within_limit(
    result.millimeters,
    result.timeline.end.micros() - result.timeline.start.micros(),
    limit,
  )

  believed = believe(fixes, limit)
  proof a_chain_is_one_ride(believed, fixes, limit)
  steps = standstill.steps_of(believed, limit)
  timeline = count_time(believed, steps, fixes[0].time, fixes[fixes.size - 1].time)
  var measured = Measurement { believed, timeline }
  bill(edit measured, steps, limit)
  measured
}

fn bill(edit measured: Measurement, steps: [Step], limit: SpeedLimit) {
  require measured.believed.size == steps.size + 1
  proved require measured.jitter.size + measured.billed.size + measured.blackouts.size == 0
    and measured.millimeters == 0
  proved require times_increase(measured.believed) and standstill.are_linked(steps)
  proved require every at, step in steps { standstill.is_right(step, measured.believed, at, limit) }
  claim are_hops_right(measured, limit)
  claim is_within_limit(
    measured.millimeters,
    measured.believed[steps.size].time.micros() - measured.believed[0].time.micros(),
    limit,
  )

  spec believed = measured.believed
  spec var from = 0
  for at, step in steps {
    invariant from == if at > 0 and steps[at - 1].is_drift { steps[at - 1].from } else { at }
    invariant is_fairly_billed(measured.billed, believed, limit)
    invariant every hop in measured.billed { hop.to.time <= believed[from].time }
    invariant bills_travel(measured.billed, believed, at)
    invariant bills_no_drift(measured.billed, believed, limit)
    invariant excuses_are_real(measured)
    invariant every i, fix in believed {
      measured.jitter.has(fix) == (0 < i <= at and steps[i - 1].is_drift)
    }

    invariant route_by_steps(believed, steps, at).last() == believed[from]
    invariant measured.millimeters + total_length(measured.blackouts)
      == path_length(route_by_steps(believed, steps, at))
    invariant is_within_limit(
      measured.millimeters,
      believed[from].time.micros() - believed[0].time.micros(),
      limit,
    )

    hop = Hop { from: measured.believed[step.from], to: measured.believed[at + 1] }
    prove step.from == from and standstill.is_right(step, believed, at, limit)

    // The steps know a still minute by its positions, and the claim knows it by its times.
    proof still_minutes_by_position(believed, from, at + 1)
    proof one_more_hop(measured.billed, hop)
    proof one_more_step(believed, steps, at)
    if step.is_drift {
      measured.jitter.push(hop.to)
    } else if hop.to.time - measured.believed[at].time > max_billed_gap {
      measured.blackouts.push(hop)
    } else {
      measured.billed.push(hop)
      measured.millimeters += distance(hop.from, hop.to)
    }

    spec from = if step.is_drift { from } else { at + 1 }
  }

  proof routes_agree(believed, steps, measured.jitter, steps.size)
}

fn believe(fixes: [Fix], limit: SpeedLimit) -> List<Fix> {
  proved require is_sorted_without_repeats(fixes)
  claim is_fairly_believed(result, fixes, limit)
  claim chain.is_chain_of(result, fixes, limit) and times_increase(result)

  credible = stays.remove(fixes, limit)
  kept = freezes.remove_late(credible, fixes, limit)
  prove every at in 0..fixes.size {
    if is_frozen_between_rides(fixes, at, limit) { credible == fixes }
  } by {
    both_rides_are_kept(credible, fixes, at, limit)
  }

  prove every end in 0..fixes.size + 1 {
    every start in 0..end {
      if end_stays.is_ride_between_stays(fixes, start, end, limit) { kept == fixes[start..end] }
    }
  }

  prove every other: List<Fix> {
    if is_ridden(other, fixes, limit) { chain.is_chain_of(other, kept, limit) }
  } by {
    rides_in_time_are_kept(other, kept, credible, fixes, limit)
  }

  believed = chain.longest(kept, limit)
  proof stays.fewer_keep_no_stay(fixes, credible, believed, limit)
  believed
}

fn count_time(believed: [Fix], steps: [Step], start: Moment, end: Moment) -> Timeline {
  require believed.size == steps.size + 1
  proved require every at, step in steps { standstill.is_rightly_timed(step, believed, at) }
  claim is_fairly_timed(result, believed)
  claim result.start == start and result.end == end
  claim start <= believed[0].time and believed[steps.size].time <= end

  var timeline = Timeline.new(start)
  timeline.extend(believed[0].time, :unknown)
  for at, step in steps {
    invariant timeline.start == start and timeline.end == believed[at].time
    invariant timeline.spans.size == at + 1 and timeline.spans[0].activity == :unknown
    invariant every i in 0..at { is_fair_span(timeline.spans[i + 1], believed, i) }

    time = believed[at + 1].time
    activity: Activity = if step.is_waiting { :waiting } else { :moving }
    timeline.extend(time, if time - timeline.end <= max_known_gap { activity } else { :unknown })
  }

  timeline.extend(end, :unknown)
  timeline
}
