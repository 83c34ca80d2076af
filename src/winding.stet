// Allows for the bends in a road that the phone didn't see, by billing more than the straight line.
import ./blind { Distances, Pace, Stretch }
import ./fixes { Fix, distance }
import ./measurement { Hop, Measurement }
import ./regions { SpeedLimit }
import ./standstill

// How much longer than the straight line a road is guessed to be.
pub type Percent = Int where 0 <= it <= 100

// What's added to a billed hop.
pub data Gain { hop: Hop, millimeters: Int }

// What's billed for a trip, once winding roads are allowed for.
pub data Allowance {
  gains: List<Gain>,         // for each hop that gained distance, in order of time
  millimeters: Int,          // the new distance, with the gains
  stretches: List<Stretch>,  // every blind stretch, each billed with its hop's gain
}

pub spec fn total(gains: [Gain]) -> Int { gains.sum(gain => gain.millimeters) }

// The new distance of a measured trip.
pub spec fn distance_of(measured: Measurement, limit: SpeedLimit, percent: Percent) -> Int? {
  if blind.is_sound(measured) and allow(measured, limit, percent) returns _ {
    allow(measured, limit, percent).millimeters
  } else {
    none
  }
}

pub fn allow(measured: Measurement, limit: SpeedLimit, percent: Percent) -> Allowance {
  proved require blind.is_sound(measured)
  claim result.millimeters == measured.millimeters + total(result.gains)

  straight = blind.stretches(measured)
  var gains = List<Gain>(), millimeters = measured.millimeters
  for hop in measured.billed {
    added = added_to(hop, straight, measured.believed, limit, percent)
    if added > 0 { gains.push(Gain { hop, millimeters: added }) }
    millimeters += added
  }

  stretches = straight.map(stretch => {
    hop = blind.hop_across(stretch.from, stretch.to, measured.billed) else return stretch
    Stretch {
      ..stretch,
      billed: stretch.billed + added_to(hop, straight, measured.believed, limit, percent),
    }
  })

  Allowance { gains, millimeters, stretches }
}

fn added_to(
  hop: Hop,
  stretches: [Stretch],
  believed: [Fix],
  limit: SpeedLimit,
  percent: Percent,
) -> Int {
  stretch = stretch_in(hop, stretches) else return 0
  stood = standing_before(stretch, hop, believed)

  // If the stop had ended at that fix, the stretch wouldn't be blind.
  if stood.fixes.any(fix => distance(fix, hop.to) < blind.min_hop_millimeters) { return 0 }

  // No hop is billed as faster than the speed limit, whatever the percentage.
  line = distance(hop.from, hop.to)
  at_the_limit = blind.ridden_in(hop.to.time - hop.from.time - stood.time, limit)
  min(line * percent / 100, max(at_the_limit - line, 0))
}

// A stop from the end of its first minute on, which mustn't raise what's added to the hop out of
// it.
data Standing {
  fixes: [Fix],
  time: Duration,  // how much of it is in the hop
}

// It's empty unless the stretch begins at the end of such a stop.
fn standing_before(stretch: Stretch, hop: Hop, believed: [Fix]) -> Standing {
  before = believed[..believed.partition_point(fix => fix.time <= stretch.from.time)]
  start = standstill.end_of_first_minute(before, before.partition_point(fix => fix < hop.from))
  Standing {
    fixes: before[before.partition_point(fix => fix.time < start)..],
    time: max(stretch.from.time - max(start, hop.from.time), 0s),
  }
}

// The blind stretch that this hop is across.
fn stretch_in(hop: Hop, stretches: [Stretch]) -> Stretch? {
  match stretches.get(stretches.partition_point(stretch => stretch.from.time < hop.from.time)) {
    some(stretch) if stretch.to.time <= hop.to.time => stretch
    else => none
  }
}

// The low and high distances of a measured trip.
pub spec fn distances_of(
  measured: Measurement,
  limit: SpeedLimit,
  percent: Percent,
  pace: Pace,
) -> Distances? {
  if distance_of(measured, limit, percent) is none { return none }
  allowance = allow(measured, limit, percent)
  if blind.distances(allowance.millimeters, allowance.stretches, pace) returns _ {
    blind.distances(allowance.millimeters, allowance.stretches, pace)
  } else {
    none
  }
}

// Only which fixes were sent matters, and not how often or in what order.
pub proof fn repeats_change_no_distance(
  sent: [Fix],
  resent: [Fix],
  limit: SpeedLimit,
  percent: Percent,
  pace: Pace,
) {
  require not sent.is_empty(), not resent.is_empty()
  require every fix in sent { resent.has(fix) }
  require every fix in resent { sent.has(fix) }
  claim if measurement.measure(sent, limit) returns measured {
    distances_of(measurement.measure(resent, limit), limit, percent, pace)
      == distances_of(measured, limit, percent, pace)
  }

  measurement.repeats_change_nothing(sent, resent, limit)
}

// A trip has the new, low and high distances that it would with its copies left out of the file.
pub proof fn copies_change_no_distance(
  sent: [Fix],
  originals: [Fix],
  limit: SpeedLimit,
  percent: Percent,
  pace: Pace,
) {
  require not sent.is_empty(), not originals.is_empty()
  require measurement.are_originals_of(originals, sent)
  claim if measurement.measure(sent, limit) returns measured
      and measurement.measure(originals, limit) returns without {
    distance_of(measured, limit, percent) == distance_of(without, limit, percent)
      and distances_of(measured, limit, percent, pace)
        == distances_of(without, limit, percent, pace)
  }

  measurement.copies_change_nothing(sent, originals, limit)
}
