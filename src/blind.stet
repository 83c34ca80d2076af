// Finds the stretches of a trip in which its records don't show where the motorcycle went, and how
// much shorter or longer they could make it.
import ./fixes { Fix, distance }
import ./measurement { Hop, Measurement }

const max_seen_time = 30s

// Two believed fixes that are closer than this don't hide a ride.
const min_hop_millimeters = 250_000

// Some phones only learn a place this often, so with no other fix between, it's no sign of a fault.
const max_silence = 2m

// `billed` is the length of the billed hop across it, in millimeters, or 0 if there's none.
pub data Stretch { from: Fix, to: Fix, billed: Int }

// Returns them in order of time.
pub fn stretches(measured: Measurement) -> List<Stretch> {
  (originals, believed) = (measured.originals, measured.believed)
  var found = List<Stretch>()
  if is_long(originals[0], believed[0]) {
    found.push(Stretch { from: originals[0], to: believed[0], billed: 0 })
  }

  for at in 1..believed.size {
    (from, to) = (believed[at - 1], believed[at])
    if hides_a_ride(from, to, originals) {
      found.push(Stretch { from, to, billed: billed_across(from, to, measured.billed) })
    }
  }

  (last_believed, last) = (believed[believed.size - 1], originals[originals.size - 1])
  if is_long(last_believed, last) {
    found.push(Stretch { from: last_believed, to: last, billed: 0 })
  }

  found
}

fn is_long(from: Fix, to: Fix) -> Bool { to.time - from.time > max_seen_time }

fn hides_a_ride(from: Fix, to: Fix, originals: [Fix]) -> Bool {
  is_long(from, to)
    and distance(from, to) >= min_hop_millimeters
    and (to.time - from.time > max_silence or has_fix_between(from, to, originals))
}

fn has_fix_between(from: Fix, to: Fix, originals: [Fix]) -> Bool {
  originals.get(originals.partition_point(fix => fix <= from)) is some(next) and next < to
}

// The hop begins before `from` if that's drift in a stop.
fn billed_across(from: Fix, to: Fix, billed: [Hop]) -> Int {
  match billed.get(billed.partition_point(hop => hop.to.time < to.time)) {
    some(hop) if hop.from.time <= from.time => distance(hop.from, hop.to)
    else => 0
  }
}

// The speed at which a stretch is guessed to have been ridden, in kilometers an hour.
pub type Pace = Int where 1 <= it <= 80

// In millimeters.
pub data Distances { low: Int, high: Int }

// One stretch's excess doesn't make up for another's shortfall, since either may be the wrong one.
pub fn distances(millimeters: Int, found: [Stretch], pace: Pace) -> Distances {
  var low = millimeters, high = millimeters
  for stretch in found {
    usual = usual_distance(stretch, pace)
    if stretch.billed > usual {
      low -= stretch.billed - usual
    } else {
      high += usual - stretch.billed
    }
  }

  Distances { low, high }
}

// A record with the wrong date can make a stretch last for thousands of years.
fn usual_distance(stretch: Stretch, pace: Pace) -> Int {
  Int(i128((stretch.to.time - stretch.from.time).micros()) * pace / 3600)
}
