// Keeps standing past a stop's first minute from raising what the hop out of it gains for winding
// roads.
//
// A longer stop could do that in two ways. Its time could make room under the speed limit, so that
// time isn't counted. And its drift could be all that makes the hop a billed, blind one, so the hop
// gains nothing if it might not have been one had the stop ended sooner.
import ./blind { Stretch, Track, is_across, microseconds }
import ./fixes { Fix, can_reach, distance, is_sorted_without_repeats, times_increase }
import ./measurement { Hop }
import ./regions { SpeedLimit }
import ./standstill { is_drift, min_long_stop }

// A stop from the end of its first minute on.
data Standing {
  since: Moment,     // when the first minute ended
  fixes: List<Fix>,  // with the drift that was too fast to be believed
  last: Fix,         // the latest of those
}

// How the motorcycle left a stop, as far as its fixes show.
type Departure =
  | after_last_fix    // it stood for as long as the phone says
  | during_freeze     // it must have left while the phone still showed it there
  | not_surely_blind  // from one of the stop's fixes, the hop wouldn't be blind, or would be a jump

// The claim spells out README.md's limits, and doesn't use the code's constants.

// A minute or more before the stretch, the phone had come to within 60.1 m of where the hop begins.
pub spec fn has_stood_a_minute(hop: Hop, stretch: Stretch, believed: [Fix]) -> Bool {
  any arrived in believed {
    arrived.time <= hop.from.time
      and microseconds(arrived, stretch.from) >= 60_000_000
      and every fix in believed {
        if arrived.time <= fix.time < hop.from.time { distance(fix, hop.from) <= 60_100 }
      }
  }
}

// The time that a hop across a blind stretch has for riding at the speed limit.
pub fn time_to_ride(hop: Hop, stretch: Stretch, track: Track, limit: SpeedLimit) -> Duration {
  proved require is_sorted_without_repeats(track.originals) and times_increase(track.believed)
  proved require track.believed.has(hop.from)
  proved require is_across(hop, stretch.from, stretch.to) and stretch.from.time < stretch.to.time
  claim result.micros() <= microseconds(hop.from, hop.to)
  claim result.micros() == microseconds(hop.from, hop.to)
    or has_stood_a_minute(hop, stretch, track.believed)

  whole_time = hop.to.time - hop.from.time
  standing = standing_before(stretch, hop, track) else return whole_time
  left_at = match standing.departure(stretch.to, track, limit) {
    :after_last_fix => standing.last.time
    :during_freeze => stretch.from.time
    :not_surely_blind => return 0s
  }

  whole_time - (left_at - max(standing.since, hop.from.time))
}

// It's none unless the stretch begins in a stop that has lasted a minute.
fn standing_before(stretch: Stretch, hop: Hop, track: Track) -> Standing? {
  proved require times_increase(track.believed) and track.believed.has(hop.from)
  proved require hop.from.time <= stretch.from.time
  claim if result is some(standing) {
    standing.since <= stretch.from.time <= standing.last.time
      and has_stood_a_minute(hop, stretch, track.believed)
  }

  believed = track.believed[..track.believed.partition_point(fix => fix.time <= stretch.from.time)]
  arrived = standstill.arrival(believed, believed.partition_point(fix => fix < hop.from))
  believed_after_minute =
    believed[believed.partition_point(fix => fix.time - arrived < min_long_stop)..]
  first_after_minute = try believed_after_minute.first()
  since = arrived + min_long_stop
  originals = track.originals[..track.originals.partition_point(fix => fix < stretch.to)]
  originals_after_minute = originals[originals.partition_point(fix => fix.time < since)..]
  drift = originals_after_minute.filter(
    fix => is_drift(first_after_minute, fix) or is_drift(stretch.from, fix)
  )
  Standing {
    since,
    fixes: believed_after_minute + drift,
    last: drift.last_where(fix => fix > stretch.from) else stretch.from,
  }
}

// `next` is the first believed fix after the stop.
fn Standing.departure(self, next: Fix, track: Track, limit: SpeedLimit) -> Departure {
  proved require is_sorted_without_repeats(track.originals)

  if @comes_too_near(next) { return :not_surely_blind }
  if @is_frozen(next, limit) { return :during_freeze }
  if blind.hides_a_ride(@last, next, track.originals) and not @could_have_jumped(next, limit) {
    :after_last_fix
  } else {
    :not_surely_blind
  }
}

// From one of its fixes, the hop would be too short to be blind.
fn Standing.comes_too_near(self, next: Fix) -> Bool {
  @fixes.any(fix => distance(fix, next) < blind.min_hop_millimeters)
}

// Its last fix leaves no time to ride on from anywhere in it.
fn Standing.is_frozen(self, next: Fix, limit: SpeedLimit) -> Bool {
  not @fixes.any(fix => @can_leave_from(fix, next, limit))
}

// Had it ended at an earlier fix, with as long a silence after it, the hop would be a jump.
fn Standing.could_have_jumped(self, next: Fix, limit: SpeedLimit) -> Bool {
  @fixes.any(fix => fix < @last and not @can_leave_from(fix, next, limit))
}

// The ride from this fix to `next` is within the limit, if it begins only as the standing ends.
fn Standing.can_leave_from(self, fix: Fix, next: Fix, limit: SpeedLimit) -> Bool {
  can_reach(Fix { ..fix, time: @last.time }, next, limit)
}
