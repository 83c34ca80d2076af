// The new distance calculation, from a trip's fixes to the hops that are billed.
import ./chain
import ./excursions
import ./fixes { Fix, distance, is_plausible, is_within_limit }
import ./regions { SpeedLimit }
import ./standstill {
  Step, are_in_a_still_minute, has_plausible_shortcuts, is_at_rest, is_still_minute,
}
import ./timeline { Activity, Span, Timeline }

// If no fix is believed for longer than this, nobody knows whether the motorcycle was moving.
const max_known_gap = 30s

// A longer gap isn't billed. Any place is within reach of a record that has the wrong date.
const max_billed_gap = 15m

pub data Hop { from: Fix, to: Fix }

pub data Measurement {
  believed: List<Fix>,     // in order of time, without repeats or jumps
  jitter: List<Fix> = [],  // those of `believed` that only drift at a standstill
  billed: List<Hop> = [],
  blackouts: List<Hop> = [],  // the hops that aren't billed because of a long gap
  millimeters: Int = 0,
  timeline: Timeline,
}

// The fixes may be in any order.
pub fn measure(sent: [Fix], limit: SpeedLimit) -> Measurement {
  require not sent.is_empty()
  claim is_fairly_billed(result.billed, sent, limit)
  claim is_fairly_billed(result.billed, result.believed, limit)
  claim result.millimeters == total_length(result.billed)
  claim spans_the_trip(result.timeline, sent)
  claim is_fairly_timed(result.timeline, result.believed)
  claim bills_travel(result.billed, result.believed, result.believed.size - 1)
  claim bills_no_drift(result.billed, result.believed, limit)

  // So what that claims of the believed fixes holds here too.
  claim identical(result, measure_distinct(distinct_in_order(sent), limit))

  // However the hops are chosen, nobody pays for more than could be ridden in the trip's time.
  claim is_within_limit(
    result.millimeters,
    result.timeline.end.micros() - result.timeline.start.micros(),
    limit,
  )

  measure_distinct(distinct_in_order(sent), limit)
}

// Each hop joins two of the trip's fixes, keeps to the speed limit, and starts no earlier than the
// one before it ended.
pub spec fn is_fairly_billed(hops: [Hop], fixes: [Fix], limit: SpeedLimit) -> Bool {
  (every hop in hops {
    is_plausible(hop.from, hop.to, limit) and fixes.has(hop.from) and fixes.has(hop.to)
  }) and every i in 1..hops.size { hops[i - 1].to.time <= hops[i].from.time }
}

pub spec fn total_length(hops: [Hop]) -> Int { hops.sum(hop => distance(hop.from, hop.to)) }

// The timeline runs from the earliest fix to the latest, whether or not they're believed.
pub spec fn spans_the_trip(timeline: Timeline, fixes: [Fix]) -> Bool {
  (every fix in fixes { timeline.start <= fix.time <= timeline.end })
    and (any fix in fixes { fix.time == timeline.start })
    and any fix in fixes { fix.time == timeline.end }
}

// These are a plausible chain, and each is from a wide stretch of riding.
spec fn is_ridden(other: [Fix], fixes: [Fix], limit: SpeedLimit) -> Bool {
  chain.is_chain(other, limit) and every fix in other {
    any at in 0..fixes.size {
      fixes[at] == fix and excursions.is_in_a_ride(fixes, at, limit)
    }
  }
}

// No stay at an end is believed, and a plausible ride between such stays, or with none, is.
// Whatever else is wrong, as many fixes are believed as are in any chain through the stretches of
// riding.
pub spec fn is_fairly_believed(believed: [Fix], fixes: [Fix], limit: SpeedLimit) -> Bool {
  opaque

  chain.is_chain_of(believed, fixes, limit)
    and excursions.drops_end_stays(fixes, believed, limit)
    and (every other: List<Fix> {
      if is_ridden(other, fixes, limit) { other.size <= believed.size }
    })
    and every end in 0..fixes.size + 1 {
      every start in 0..end {
        if excursions.is_ride_between_stays(fixes, start, end, limit)
            and chain.is_chain(fixes[start..end], limit) {
          believed == fixes[start..end]
        }
      }
    }
}

spec fn gap_after(believed: [Fix], at: Int) -> Int {
  require 0 <= at < believed.size - 1

  believed[at + 1].time.micros() - believed[at].time.micros()
}

// There's a span from each believed fix to the next, and an unknown one before and after them all.
pub spec fn is_fairly_timed(timeline: Timeline, believed: [Fix]) -> Bool {
  opaque

  timeline.spans.size == believed.size + 1
    and timeline.spans[0].activity == :unknown
    and timeline.spans[believed.size].activity == :unknown
    and every at in 0..believed.size - 1 { is_fair_span(timeline.spans[at + 1], believed, at) }
}

// Only a gap of over 30 seconds is unknown. A still minute is never moving, and only a stop waits.
spec fn is_fair_span(span: Span, believed: [Fix], at: Int) -> Bool {
  0 <= at < believed.size - 1
    and span.start == believed[at].time
    and span.end == believed[at + 1].time
    and (span.activity == :unknown) == (gap_after(believed, at) > 30_000_000)
    and (if are_in_a_still_minute(believed, at, at + 1) { span.activity != :moving })
    and if not is_at_rest(believed, at) { span.activity != :waiting }
}

// Up to `end`, each hop from a fix that isn't in a stop is billed, unless it takes over 15 minutes.
pub spec fn bills_travel(billed: [Hop], believed: [Fix], end: Int) -> Bool {
  end < believed.size and every at in 0..end {
    if not is_at_rest(believed, at) and gap_after(believed, at) <= 900_000_000 {
      billed.has(Hop { from: believed[at], to: believed[at + 1] })
    }
  }
}

// No hop both starts and ends during a still minute, however long that goes on.
pub spec fn bills_no_drift(billed: [Hop], believed: [Fix], limit: SpeedLimit) -> Bool {
  if has_plausible_shortcuts(believed, limit) {
    every hop in billed { not is_during_a_still_minute(hop, believed) }
  }
}

spec fn is_during_a_still_minute(hop: Hop, believed: [Fix]) -> Bool {
  opaque

  any last in 0..believed.size {
    any first in 0..last {
      is_still_minute(believed, first, last)
        and believed[first].time <= hop.from.time
        and hop.to.time <= believed[last].time
    }
  }
}

// Only which fixes were sent matters, and not how often or in what order.
pub proof fn repeats_change_nothing(sent: [Fix], resent: [Fix], limit: SpeedLimit) {
  require not sent.is_empty(), not resent.is_empty()
  require every fix in sent { resent.has(fix) }
  require every fix in resent { sent.has(fix) }
  claim if measure(sent, limit) returns measured { identical(measure(resent, limit), measured) }

  same_members_sorted(distinct_in_order(sent), distinct_in_order(resent), (a, b) => a < b)
}

fn distinct_in_order(sent: [Fix]) -> List<Fix> {
  claim result.strictly_sorted((a, b) => a < b) and excursions.is_ascending(result)
  claim every fix in sent { result.has(fix) }
  claim every fix in result { sent.has(fix) }

  var sorted = sent.sorted()
  sorted.dedup()
  sorted
}

fn measure_distinct(fixes: [Fix], limit: SpeedLimit) -> Measurement {
  proved require excursions.is_ascending(fixes)
  claim is_fairly_billed(result.billed, result.believed, limit)
  claim result.millimeters == total_length(result.billed)
  claim is_fairly_billed(result.billed, fixes, limit)
  claim is_fairly_believed(result.believed, fixes, limit)
  claim is_fairly_timed(result.timeline, result.believed)
  claim bills_travel(result.billed, result.believed, result.believed.size - 1)
  claim bills_no_drift(result.billed, result.believed, limit)
  claim result.timeline.start == fixes[0].time and result.timeline.end == fixes[fixes.size - 1].time
  claim is_within_limit(
    result.millimeters,
    result.timeline.end.micros() - result.timeline.start.micros(),
    limit,
  )

  believed = believe(fixes, limit)
  steps = standstill.steps_of(believed, limit)
  timeline = count_time(believed, steps, fixes[0].time, fixes[fixes.size - 1].time)
  var measured = Measurement { believed, timeline }
  spec var from = 0
  for at, step in steps {
    invariant from == if at > 0 and steps[at - 1].is_drift { steps[at - 1].from } else { at }
    invariant 0 <= from <= at
    invariant is_fairly_billed(measured.billed, believed, limit)
    invariant every hop in measured.billed { hop.to.time <= believed[from].time }
    invariant bills_travel(measured.billed, believed, at)
    invariant bills_no_drift(measured.billed, believed, limit)
    invariant measured.millimeters == total_length(measured.billed)
    invariant is_within_limit(
      measured.millimeters,
      believed[from].time.micros() - fixes[0].time.micros(),
      limit,
    )

    hop = Hop { from: believed[step.from], to: believed[at + 1] }
    proof still_minutes_by_position(believed, step.from, at + 1)
    if step.is_drift {
      measured.jitter.push(hop.to)
    } else if hop.to.time - believed[at].time > max_billed_gap {
      measured.blackouts.push(hop)
    } else {
      measured.billed.push(hop)
      measured.millimeters += distance(hop.from, hop.to)
    }

    spec from = if step.is_drift { from } else { at + 1 }
  }

  measured
}

fn believe(fixes: [Fix], limit: SpeedLimit) -> List<Fix> {
  proved require excursions.is_ascending(fixes)
  claim is_fairly_believed(result, fixes, limit)
  claim chain.is_chain_of(result, fixes, limit) and chain.is_in_order(result)

  kept = excursions.remove(fixes, limit)
  prove chain.is_by_time(kept)
  prove every other: List<Fix> {
    if is_ridden(other, fixes, limit) { chain.is_chain_of(other, kept, limit) }
  }

  chain.longest(kept, limit)
}

fn count_time(believed: [Fix], steps: [Step], start: Moment, end: Moment) -> Timeline {
  require believed.size == steps.size + 1
  proved require every at, step in steps { standstill.is_rightly_timed(step, believed, at) }
  claim is_fairly_timed(result, believed)
  claim result.start == start and result.end == end
  claim start <= believed[0].time and believed[steps.size].time <= end

  var timeline = Timeline.new(start)
  timeline.extend(believed[0].time, :unknown)
  for at, step in steps {
    invariant timeline.start == start and timeline.end == believed[at].time
    invariant timeline.spans.size == at + 1 and timeline.spans[0].activity == :unknown
    invariant every i in 0..at { is_fair_span(timeline.spans[i + 1], believed, i) }

    time = believed[at + 1].time
    activity: Activity = if step.is_waiting { :waiting } else { :moving }
    timeline.extend(time, if time - timeline.end <= max_known_gap { activity } else { :unknown })
  }

  timeline.extend(end, :unknown)
  timeline
}

proof fn still_minutes_by_position(believed: [Fix], from: Int, to: Int) {
  require chain.is_in_order(believed), 0 <= from < to < believed.size
  claim if is_during_a_still_minute(Hop { from: believed[from], to: believed[to] }, believed) {
    are_in_a_still_minute(believed, from, to)
  }
}
