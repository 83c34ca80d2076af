// Allows for the bends in a road that the phone didn't see, by billing more than the straight line.
part proofs/winding

import ./blind { Stretch, Track, is_across, microseconds }
import ./fixes { Fix, distance, is_sorted_without_repeats, is_within_limit, times_increase }
import ./measurement { Hop, Measurement }
import ./regions { SpeedLimit }
import ./standing { has_stood_a_minute }

// How much longer than the straight line a road is guessed to be.
pub type Percent = Int where 0 <= it <= 100

// What's added to a billed hop.
pub data Gain { hop: Hop, millimeters: Int }

// What's billed for a trip, once winding roads are allowed for.
pub data Allowance {
  gains: List<Gain>,  // for each hop that gained distance, in order of time
  millimeters: Int,   // the new distance, with the gains
}

pub spec fn total(gains: [Gain]) -> Int { gains.sum(gain => gain.millimeters) }

// The claims spell out README.md's limits, and don't use the code's constants.

spec fn length(hop: Hop) -> Int { distance(hop.from, hop.to) }

// What could be ridden at the speed limit in the hop's time, beyond its straight line.
spec fn spare(hop: Hop, limit: SpeedLimit) -> Int {
  max(microseconds(hop.from, hop.to) * limit * 1_000_000 / 3_600_000_000 - length(hop), 0)
}

// Only a hop across a blind stretch gains, and it gains all of this unless it's out of a long stop.
spec fn is_share(added: Int, full: Int, hop: Hop, track: Track) -> Bool {
  0 <= added <= full
    and (added == 0 or any stretch in track.stretches { is_across(hop, stretch.from, stretch.to) })
    and (added == full
      or every stretch in track.stretches { not is_across(hop, stretch.from, stretch.to) }
      or any stretch in track.stretches {
        is_across(hop, stretch.from, stretch.to)
          and has_stood_a_minute(hop, stretch, track.believed)
      })
}

// Each one's hop takes some time, and ends no later than the next begins.
spec fn gains_follow_each_other(gains: [Gain]) -> Bool {
  (every gain in gains { gain.hop.from.time < gain.hop.to.time }) and every j in 0..gains.size {
    every i in 0..j { gains[i].hop.to.time <= gains[j].hop.from.time }
  }
}

// Each hop that gains anything is listed, and no other is.
spec fn are_gains_of(
  gains: [Gain],
  track: Track,
  billed: [Hop],
  limit: SpeedLimit,
  percent: Int,
) -> Bool {
  (every hop in billed {
    added = gain_of(hop, track, limit, percent)
    is_share(added, min(length(hop) * percent / 100, spare(hop, limit)), hop, track)
      and (added == 0 or any gain in gains { gain.hop == hop })
  })
    and (every gain in gains {
      billed.has(gain.hop)
        and gain.millimeters > 0
        and gain.millimeters == gain_of(gain.hop, track, limit, percent)
    })
    and total(gains) == billed.sum(hop => gain_of(hop, track, limit, percent))
}

pub fn allow(measured: Measurement, limit: SpeedLimit, percent: Percent) -> Allowance {
  proved require blind.is_sound(measured)
  claim result.millimeters == measured.millimeters + total(result.gains)
  claim are_gains_of(result.gains, blind.track_of(measured), measured.billed, limit, percent)
  claim gains_follow_each_other(result.gains)
  claim if percent == 0 {
    result.gains.is_empty() and result.millimeters == measured.millimeters
  }

  // Whatever the percentage, no hop is billed as faster than the speed limit.
  claim every gain in result.gains {
    is_within_limit(
      length(gain.hop) + gain.millimeters,
      microseconds(gain.hop.from, gain.hop.to),
      limit,
    )
  }

  // This only saves finding the stretches.
  if percent == 0 {
    return Allowance { gains: [], millimeters: measured.millimeters }
  }

  gains = gains_of(blind.track_of(measured), measured.billed, limit, percent)
  Allowance { gains, millimeters: measured.millimeters + gains.sum(gain => gain.millimeters) }
}

// This sees nothing of the repeats and the copies, so they can't change what it adds.
fn gains_of(track: Track, billed: [Hop], limit: SpeedLimit, percent: Percent) -> List<Gain> {
  proved require is_well_formed(track) and blind.hops_follow_each_other(billed)
  proved require every hop in billed { track.believed.has(hop.from) }
  claim are_gains_of(result, track, billed, limit, percent) and gains_follow_each_other(result)

  var gains = List<Gain>()
  for at, hop in billed {
    invariant are_gains_of(gains, track, billed[..at], limit, percent)
    invariant gains_follow_each_other(gains)

    added = added_to(hop, track, limit, percent)
    if added > 0 { gains.push(Gain { hop, millimeters: added }) }
  }

  gains
}

fn added_to(hop: Hop, track: Track, limit: SpeedLimit, percent: Percent) -> Int {
  proved require can_have_room(hop, track)
  claim result == gain_of(hop, track, limit, percent)
  claim is_share(result, min(length(hop) * percent / 100, spare(hop, limit)), hop, track)

  room = room_in(hop, track, limit)
  if room == 0 { 0 } else { min(distance(hop.from, hop.to) * percent / 100, room) }
}

// The most that a hop can gain, whatever the percentage.
fn room_in(hop: Hop, track: Track, limit: SpeedLimit) -> Int {
  proved require can_have_room(hop, track)
  claim is_share(result, spare(hop, limit), hop, track)

  stretch = stretch_in(hop, track.stretches) else return 0
  time = standing.time_to_ride(hop, stretch, track, limit)

  // No hop is billed as faster than the speed limit.
  max(blind.ridden_in(time, limit) - distance(hop.from, hop.to), 0)
}

// The blind stretch that this hop is across.
fn stretch_in(hop: Hop, found: [Stretch]) -> Stretch? {
  proved require stretches_follow_each_other(found)
  claim if result is some(stretch) {
    found.has(stretch) and is_across(hop, stretch.from, stretch.to)
  }

  claim if result is none {
    every stretch in found { not is_across(hop, stretch.from, stretch.to) }
  }

  match found.get(found.partition_point(stretch => stretch.from.time < hop.from.time)) {
    some(stretch) if stretch.to.time <= hop.to.time => stretch
    else => none
  }
}

// It's the same stretch, and is also billed the gain of the hop across it, if there is one.
spec fn is_wound(wound: Stretch, stretch: Stretch, gains: [Gain]) -> Bool {
  (wound.from, wound.to) == (stretch.from, stretch.to)
    and (wound == stretch or any gain in gains { is_across(gain.hop, stretch.from, stretch.to) })
    and every gain in gains {
      if is_across(gain.hop, stretch.from, stretch.to) {
        wound.billed == stretch.billed + gain.millimeters
      }
    }
}

pub fn with_gains(found: [Stretch], gains: [Gain]) -> List<Stretch> {
  proved require stretches_follow_each_other(found) and gains_follow_each_other(gains)
  claim result.size == found.size
  claim every i, stretch in found { is_wound(result[i], stretch, gains) }

  found.map(stretch => with_gain(stretch, gains))
}

fn with_gain(stretch: Stretch, gains: [Gain]) -> Stretch {
  proved require stretch.from.time < stretch.to.time and gains_follow_each_other(gains)
  claim is_wound(result, stretch, gains)

  match gains.get(gains.partition_point(gain => gain.hop.to.time < stretch.to.time)) {
    some(gain) if gain.hop.from.time <= stretch.from.time => Stretch {
      ..stretch,
      billed: stretch.billed + gain.millimeters,
    }
    else => stretch
  }
}

// The new distance of a measured trip.
pub spec fn distance_of(measured: Measurement, limit: SpeedLimit, percent: Percent) -> Int? {
  if blind.is_sound(measured) and allow(measured, limit, percent) returns _ {
    allow(measured, limit, percent).millimeters
  } else {
    none
  }
}

// A higher percentage never lowers the new distance.
pub proof fn more_is_never_shorter(
  measured: Measurement,
  limit: SpeedLimit,
  lower: Percent,
  higher: Percent,
) {
  require lower <= higher
  claim if distance_of(measured, limit, lower) is some(shorter)
      and distance_of(measured, limit, higher) is some(longer) {
    measured.millimeters <= shorter <= longer
  }
}

// Whatever is added, nobody pays for more than could be ridden in the trip's time.
pub proof fn trips_keep_to_the_limit(sent: [Fix], limit: SpeedLimit, percent: Percent) {
  require not sent.is_empty()
  claim if measurement.measure(sent, limit) returns measured {
    if distance_of(measured, limit, percent) is some(millimeters) {
      is_within_limit(
        millimeters,
        measured.timeline.end.micros() - measured.timeline.start.micros(),
        limit,
      )
    }
  }

  if measurement.measure(sent, limit) returns measured {
    if distance_of(measured, limit, percent) is not none and not measured.billed.is_empty() {
      hops_keep_to_the_limit(blind.track_of(measured), measured.billed, limit, percent)
    }
  }
}
