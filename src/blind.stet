// Finds the stretches of a trip in which its records don't show where the motorcycle went, and how
// much shorter or longer they could make it.
import ./fixes { Fix, distance, is_sorted_without_repeats, times_increase }
import ./measurement { Hop, Measurement }

const max_seen_time = 30s

// Two believed fixes that are closer than this don't hide a ride.
pub const min_hop_millimeters = 250_000

// Some phones only learn a place this often, so with no other fix between, it's no sign of a fault.
const max_silence = 2m

// `billed` is the length of the billed hop across it, in millimeters, or 0 if there's none.
pub data Stretch { from: Fix, to: Fix, billed: Int }

// The claims spell out README.md's limits, and don't use the constants above.

pub spec fn microseconds(from: Fix, to: Fix) -> Int { to.time.micros() - from.time.micros() }

spec fn is_blind_hop(from: Fix, to: Fix, originals: [Fix]) -> Bool {
  microseconds(from, to) > 30_000_000
    and distance(from, to) >= 250_000
    and (microseconds(from, to) > 120_000_000 or any fix in originals { from < fix and fix < to })
}

spec fn is_blind(from: Fix, to: Fix, originals: [Fix], believed: [Fix]) -> Bool {
  is_opening = originals.first() == from and believed.first() == to
  is_closing = believed.last() == from and originals.last() == to
  ((is_opening or is_closing) and microseconds(from, to) > 30_000_000)
    or any at in 1..believed.size {
      believed[at - 1] == from and believed[at] == to and is_blind_hop(from, to, originals)
    }
}

pub spec fn is_across(hop: Hop, from: Fix, to: Fix) -> Bool {
  hop.from.time <= from.time and to.time <= hop.to.time
}

spec fn is_billed_across(millimeters: Int, from: Fix, to: Fix, billed: [Hop]) -> Bool {
  (every hop in billed {
    if is_across(hop, from, to) { millimeters == distance(hop.from, hop.to) }
  }) and (millimeters == 0 or any hop in billed { is_across(hop, from, to) })
}

// Each takes some time, and ends no later than the next begins.
pub spec fn hops_follow_each_other(hops: [Hop]) -> Bool {
  (every hop in hops { hop.from.time < hop.to.time }) and every j in 0..hops.size {
    every i in 0..j { hops[i].to.time <= hops[j].from.time }
  }
}

spec fn has_stretch(found: [Stretch], from: Fix, to: Fix) -> Bool {
  any stretch in found { stretch.from == from and stretch.to == to }
}

// These are all the blind stretches, each once and in order of time.
spec fn are_stretches_of(
  found: [Stretch],
  originals: [Fix],
  believed: [Fix],
  billed: [Hop],
) -> Bool {
  (every stretch in found {
    is_blind(stretch.from, stretch.to, originals, believed)
      and is_billed_across(stretch.billed, stretch.from, stretch.to, billed)
  })
    and (every i in 1..found.size { found[i - 1].to.time <= found[i].from.time })
    and every from: Fix {
      every to: Fix {
        if is_blind(from, to, originals, believed) { has_stretch(found, from, to) }
      }
    }
}

// What `measure` promises, as far as it matters here.
pub spec fn is_sound(measured: Measurement) -> Bool {
  measurement.believes_originals(measured)
    and times_increase(measured.believed)
    and (every hop in measured.billed {
      hop.from.time < hop.to.time
        and measured.believed.has(hop.from)
        and measured.believed.has(hop.to)
    })
    and every i in 1..measured.billed.size {
      measured.billed[i - 1].to.time <= measured.billed[i].from.time
    }
}

pub fn stretches(measured: Measurement) -> List<Stretch> {
  proved require is_sound(measured)
  claim are_stretches_of(result, measured.originals, measured.believed, measured.billed)

  find(measured.originals, measured.believed, measured.billed)
}

// What a trip's records show of where it went. It has nothing of the repeats and the copies.
pub data Track { originals: [Fix], believed: [Fix], stretches: List<Stretch> }

pub fn track_of(measured: Measurement) -> Track {
  proved require is_sound(measured)
  claim result.originals == measured.originals and result.believed == measured.believed
  claim result.stretches == stretches(measured)

  Track {
    originals: measured.originals,
    believed: measured.believed,
    stretches: stretches(measured),
  }
}

// This sees nothing of the repeats and the copies, so they can't change what it finds.
fn find(originals: [Fix], believed: [Fix], billed: [Hop]) -> List<Stretch> {
  proved require is_sorted_without_repeats(originals)
    and times_increase(believed)
    and hops_follow_each_other(billed)
  proved require every hop in billed { believed.has(hop.from) and believed.has(hop.to) }
  claim are_stretches_of(result, originals, believed, billed)

  var found = List<Stretch>()
  if is_long(originals[0], believed[0]) {
    found.push(Stretch { from: originals[0], to: believed[0], billed: 0 })
  }

  for at in 1..believed.size {
    invariant every stretch in found {
      is_blind(stretch.from, stretch.to, originals, believed)
        and is_billed_across(stretch.billed, stretch.from, stretch.to, billed)
        and stretch.to.time <= believed[at - 1].time
    }

    invariant every i in 1..found.size { found[i - 1].to.time <= found[i].from.time }
    invariant if microseconds(originals[0], believed[0]) > 30_000_000 {
      has_stretch(found, originals[0], believed[0])
    }

    invariant every i in 1..at {
      if is_blind_hop(believed[i - 1], believed[i], originals) {
        has_stretch(found, believed[i - 1], believed[i])
      }
    }

    (from, to) = (believed[at - 1], believed[at])
    if hides_a_ride(from, to, originals) {
      found.push(Stretch { from, to, billed: billed_across(from, to, billed) })
    }
  }

  (last_believed, last) = (believed[believed.size - 1], originals[originals.size - 1])
  if is_long(last_believed, last) {
    found.push(Stretch { from: last_believed, to: last, billed: 0 })
  }

  found
}

fn is_long(from: Fix, to: Fix) -> Bool { to.time - from.time > max_seen_time }

pub fn hides_a_ride(from: Fix, to: Fix, originals: [Fix]) -> Bool {
  proved require is_sorted_without_repeats(originals)
  claim result == is_blind_hop(from, to, originals)

  is_long(from, to)
    and distance(from, to) >= min_hop_millimeters
    and (to.time - from.time > max_silence or has_fix_between(from, to, originals))
}

fn has_fix_between(from: Fix, to: Fix, originals: [Fix]) -> Bool {
  proved require is_sorted_without_repeats(originals)
  claim result == any fix in originals { from < fix and fix < to }

  originals.get(originals.partition_point(fix => fix <= from)) is some(next) and next < to
}

// The hop begins before `from` if that's drift in a stop.
fn billed_across(from: Fix, to: Fix, billed: [Hop]) -> Int {
  proved require hops_follow_each_other(billed) and from.time < to.time
  claim is_billed_across(result, from, to, billed)

  match billed.get(billed.partition_point(hop => hop.to.time < to.time)) {
    some(hop) if hop.from.time <= from.time => distance(hop.from, hop.to)
    else => 0
  }
}

// The speed at which a stretch is guessed to have been ridden, in kilometers an hour.
pub type Pace = Int where 1 <= it <= 80

// In millimeters.
pub data Distances { low: Int, high: Int }

// How much more it's billed than its time at the pace. A kilometer is 1,000,000 mm, and an hour is
// 3,600,000,000 microseconds.
spec fn excess(stretch: Stretch, pace: Int) -> Int {
  stretch.billed - microseconds(stretch.from, stretch.to) * pace * 1_000_000 / 3_600_000_000
}

// One stretch's excess doesn't make up for another's shortfall, since either may be the wrong one.
pub fn distances(millimeters: Int, found: [Stretch], pace: Pace) -> Distances {
  claim result.low == millimeters - found.sum(stretch => max(excess(stretch, pace), 0))
  claim result.high == millimeters + found.sum(stretch => max(-excess(stretch, pace), 0))
  claim result.low <= millimeters <= result.high

  var low = millimeters, high = millimeters
  for stretch in found {
    usual = usual_distance(stretch, pace)
    if stretch.billed > usual {
      low -= stretch.billed - usual
    } else {
      high += usual - stretch.billed
    }
  }

  Distances { low, high }
}

fn usual_distance(stretch: Stretch, pace: Pace) -> Int {
  ridden_in(stretch.to.time - stretch.from.time, pace)
}

// In millimeters, rounded down. A record with the wrong date can make the time thousands of years.
pub fn ridden_in(time: Duration, kilometers_an_hour: Int) -> Int {
  Int(i128(time.micros()) * kilometers_an_hour / 3600)
}
