// The new distance calculation, from a trip's fixes to the hops that are billed.
import ./chain
import ./excursions
import ./fixes { Fix, distance, is_plausible, is_within_limit }
import ./regions { SpeedLimit }
import ./standstill
import ./timeline { Activity, Timeline }

// If no fix is believed for longer than this, nobody knows whether the motorcycle was moving.
const max_known_gap = 30s

// A longer gap isn't billed. Any place is within reach of a record that has the wrong date.
const max_billed_gap = 15m

pub data Hop { from: Fix, to: Fix }

pub data Measurement {
  believed: List<Fix>,     // in order of time, without repeats or jumps
  jitter: List<Fix> = [],  // those of `believed` that only drift at a standstill
  billed: List<Hop> = [],
  blackouts: List<Hop> = [],  // the hops that aren't billed because of a long gap
  millimeters: Int = 0,
  timeline: Timeline,
}

// The fixes may be in any order.
pub fn measure(sent: [Fix], limit: SpeedLimit) -> Measurement {
  require not sent.is_empty()
  claim is_fairly_billed(result.billed, sent, limit)
  claim result.millimeters == total_length(result.billed)
  claim spans_the_trip(result.timeline, sent)

  // However the hops are chosen, nobody pays for more than could be ridden in the trip's time.
  claim is_within_limit(
    result.millimeters,
    result.timeline.end.micros() - result.timeline.start.micros(),
    limit,
  )

  measure_distinct(distinct_in_order(sent), limit)
}

// Each hop joins two of the trip's fixes, keeps to the speed limit, and starts no earlier than the
// one before it ended.
pub spec fn is_fairly_billed(hops: [Hop], fixes: [Fix], limit: SpeedLimit) -> Bool {
  (every hop in hops {
    is_plausible(hop.from, hop.to, limit) and fixes.has(hop.from) and fixes.has(hop.to)
  }) and every i in 1..hops.size { hops[i - 1].to.time <= hops[i].from.time }
}

pub spec fn total_length(hops: [Hop]) -> Int { hops.sum(hop => distance(hop.from, hop.to)) }

// The timeline runs from the earliest fix to the latest, whether or not they're believed.
pub spec fn spans_the_trip(timeline: Timeline, fixes: [Fix]) -> Bool {
  (every fix in fixes { timeline.start <= fix.time <= timeline.end })
    and (any fix in fixes { fix.time == timeline.start })
    and any fix in fixes { fix.time == timeline.end }
}

// Only which fixes were sent matters, and not how often or in what order.
pub proof fn repeats_change_nothing(sent: [Fix], resent: [Fix], limit: SpeedLimit) {
  require not sent.is_empty(), not resent.is_empty()
  require every fix in sent { resent.has(fix) }
  require every fix in resent { sent.has(fix) }
  claim if measure(sent, limit) returns measured { identical(measure(resent, limit), measured) }

  same_members_sorted(distinct_in_order(sent), distinct_in_order(resent), (a, b) => a < b)
}

fn distinct_in_order(sent: [Fix]) -> List<Fix> {
  claim result.strictly_sorted((a, b) => a < b)
  claim every fix in sent { result.has(fix) }
  claim every fix in result { sent.has(fix) }

  var sorted = sent.sorted()
  sorted.dedup()
  sorted
}

fn measure_distinct(fixes: [Fix], limit: SpeedLimit) -> Measurement {
  claim is_fairly_billed(result.billed, fixes, limit)
  claim result.millimeters == total_length(result.billed)
  claim result.timeline.start == fixes[0].time and result.timeline.end == fixes[fixes.size - 1].time
  claim is_within_limit(
    result.millimeters,
    result.timeline.end.micros() - result.timeline.start.micros(),
    limit,
  )

  believed = chain.longest(excursions.remove(fixes, limit), limit)
  var measured = Measurement { believed, timeline: Timeline.new(fixes[0].time) }
  measured.timeline.extend(believed[0].time, :unknown)

  var first: Size = 0, long_stop = standstill.next_long_stop(believed, 0)
  loop {
    invariant measured.timeline.start == fixes[0].time
    invariant first < believed.size and measured.timeline.end == believed[first].time
    invariant is_fairly_billed(measured.billed, fixes, limit)
    invariant every hop in measured.billed { hop.to.time <= believed[first].time }
    invariant measured.millimeters == total_length(measured.billed)
    invariant is_within_limit(
      measured.millimeters,
      believed[first].time.micros() - fixes[0].time.micros(),
      limit,
    )

    last = standstill.last_position(believed, first, long_stop, limit)
    for fix in believed[first + 1..last + 1] {
      measured.jitter.push(fix)
      count_time(edit measured.timeline, fix, :waiting)
    }

    next = believed.get(last + 1) else break
    if long_stop is some(stop) and stop.last <= last {
      long_stop = standstill.next_long_stop(believed, last + 1)
    }

    is_waiting = long_stop is some(stop) and stop.first <= last
    count_time(edit measured.timeline, next, if is_waiting { :waiting } else { :moving })
    hop = Hop { from: believed[first], to: next }
    if next.time - believed[last].time > max_billed_gap {
      measured.blackouts.push(hop)
    } else {
      measured.billed.push(hop)
      measured.millimeters += distance(hop.from, hop.to)
    }

    first = last + 1
  }

  measured.timeline.extend(fixes[fixes.size - 1].time, :unknown)
  measured
}

// Counts the time up to this fix as the activity, unless the gap is too long to tell.
fn count_time(edit timeline: Timeline, fix: Fix, activity: Activity) {
  is_known = fix.time - timeline.end <= max_known_gap
  timeline.extend(fix.time, if is_known { activity } else { :unknown })
}
