// The new distance calculation, from a trip's fixes to the hops that are billed.
import ./chain
import ./excursions
import ./fixes { Fix, distance, is_plausible, is_within_limit }
import ./regions { SpeedLimit }
import ./standstill
import ./timeline { Activity, Timeline }

// If no fix is believed for longer than this, nobody knows whether the motorcycle was moving.
const max_known_gap = 30s

// A longer gap isn't billed. Any place is within reach of a record that has the wrong date.
const max_billed_gap = 15m

pub data Hop { from: Fix, to: Fix }

pub data Measurement {
  believed: List<Fix>,     // in order of time, without repeats or jumps
  jitter: List<Fix> = [],  // those of `believed` that only drift at a standstill
  billed: List<Hop> = [],
  blackouts: List<Hop> = [],  // the hops that aren't billed because of a long gap
  millimeters: Int = 0,
  timeline: Timeline,
}

// The fixes may be in any order.
pub fn measure(sent: [Fix], limit: SpeedLimit) -> Measurement {
  require not sent.is_empty()

  measure_distinct(distinct_in_order(sent), limit)
}

fn distinct_in_order(sent: [Fix]) -> List<Fix> {
  var sorted = sent.sorted()
  sorted.dedup()
  sorted
}

fn measure_distinct(fixes: [Fix], limit: SpeedLimit) -> Measurement {
  believed = chain.longest(excursions.remove(fixes, limit), limit)
  var measured = Measurement { believed, timeline: Timeline.new(fixes[0].time) }
  measured.timeline.extend(believed[0].time, :unknown)

  var first: Size = 0
  while first < believed.size {
    last = standstill.last_position(believed, first, limit)
    for fix in believed[first + 1..last + 1] {
      measured.jitter.push(fix)
      count_time(edit measured.timeline, fix, :waiting)
    }

    next = believed.get(last + 1) else break
    count_time(edit measured.timeline, next, :moving)
    hop = Hop { from: believed[first], to: next }
    if next.time - believed[last].time > max_billed_gap {
      measured.blackouts.push(hop)
    } else {
      measured.billed.push(hop)
      measured.millimeters += distance(hop.from, hop.to)
    }

    first = last + 1
  }

  measured.timeline.extend(fixes[fixes.size - 1].time, :unknown)
  measured
}

// Counts the time up to this fix as the activity, unless the gap is too long to tell.
fn count_time(edit timeline: Timeline, fix: Fix, activity: Activity) {
  is_known = fix.time - timeline.end <= max_known_gap
  timeline.extend(fix.time, if is_known { activity } else { :unknown })
}
