import ./fixes { Fix }
import ./helpers { Spot, at, short_ride }

// Each hop that gained distance, by its first and last second, and the meters that it gained.
pub fn gains_in(sent: [Fix], percent: Percent) -> List<(Int, Int, Int)> {
  allow(measurement.measure(sent, 90), 90, percent).gains.map(gain => {
    (gain.hop.from.time.seconds(), gain.hop.to.time.seconds(), (gain.millimeters + 500) / 1000)
  })
}

expect gains_in([at(0, 0)], 100) == []

test "each hop across a blind stretch gains the percentage, and no other does" {
  sent = short_ride(0, 0) + short_ride(390, 2900) + short_ride(600, 4800) + short_ride(811, 6700)
  expect gains_in(sent, 30) == [(90, 390, 600), (690, 811, 300)]
  expect gains_in(sent, 0) == []
}

test "each hop's gain is rounded down to a millimeter" {
  sent = [at(0, 0), at(300, 1001), at(600, 2003)]
  measured = measurement.measure(sent, 90)
  expect measured.billed.map(hop => distance(hop.from, hop.to)) == [1_000_990, 1_002_002]
  expect allow(measured, 90, 33).millimeters == measured.millimeters + 330_326 + 330_660
}

test "the whole hop gains, even if it begins earlier in a stop" {
  drift = [at(120, 880), at(150, 875)]
  expect gains_in(short_ride(0, 0) + drift + short_ride(450, 3900), 100) == [(90, 450, 3000)]
}

test "a stretch at an end, or a gap of over 15 minutes, gains nothing" {
  expect gains_in([at(-60, 0, 9000)] + short_ride(0, 0) + [at(150, 0, -9000)], 100) == []
  expect gains_in(short_ride(0, 0) + short_ride(990, 4900), 100) == [(90, 990, 4000)]
  expect gains_in(short_ride(0, 0) + short_ride(991, 4900), 100) == []
}

test "a hop gains no more than brings it to the speed limit" {
  // At 90 km/h, these 150 seconds are 3,750 m.
  sent = short_ride(0, 0) + short_ride(240, 3900)
  expect gains_in(sent, 24) == [(90, 240, 720)]
  expect gains_in(sent, each(25, 26, 100)) == [(90, 240, 750)]
}

fn with_a_last_hop(first: Spot, spots: [Spot]) -> List<Fix> {
  (seconds_apart, meters_apart) = each((15, 125), (10, 4), (40, 25), (60, 300), (200, 900))
  sent = ([first] + spots).map(spot => spot.fix(seconds_apart, meters_apart))

  // Where the spots are close together, this is a blind hop out of a stop.
  sent + [at(12 * seconds_apart + 130, each(270, 2500))]
}

// README.md's rules for winding roads, by a plain search.
fn plain_gain(hop: Hop, measured: Measurement, limit: SpeedLimit, percent: Percent) -> Int {
  found = blind.stretches(measured)
  stretch = found.first_where(stretch => is_hop_across(hop, stretch)) else return 0
  var arrived = hop.from
  for fix in reverse measured.believed.filter(fix => fix < hop.from) {
    if distance(fix, hop.from) > 60_100 { break }
    arrived = fix
  }

  var left = stretch.from
  seen = measured.believed.filter(fix => arrived.time + 60s <= fix.time <= stretch.from.time)
  if seen is [settled, ..] {
    late = measured.originals.filter(fix => {
      is_near = min(distance(settled, fix), distance(stretch.from, fix)) <= 60_100
      arrived.time + 60s <= fix.time and fix < hop.to and (is_near or seen.has(fix))
    })

    if late.any(fix => distance(fix, hop.to) < 250_000) { return 0 }
    last = late[late.size - 1]
    silence = (hop.to.time - last.time).seconds()
    too_far = late.filter(fix => distance(fix, hop.to) * 3600 > silence * Int(limit) * 1_000_000)
    if too_far != late {
      left = last
      is_faulty = measured.originals.any(fix => last < fix and fix < hop.to)
      if silence <= (if is_faulty { 30 } else { 120 }) { return 0 }
      if too_far.any(fix => fix != last) { return 0 }
    }
  }

  line = distance(hop.from, hop.to)
  seconds = List
    .filled_by((hop.to.time - hop.from.time).seconds(), i => hop.from.time + 1s * i)
    .count(time => time < arrived.time + 60s or time >= left.time)
  min(line * (100 + percent) / 100, seconds * Int(limit) * 1_000_000 / 3600) - line
}

fn is_hop_across(hop: Hop, stretch: Stretch) -> Bool {
  hop.from <= stretch.from and stretch.to <= hop.to
}

test "the gains are those that a plain search finds, and each is billed once" (
  first: Spot,
  spots: List<Spot>,
  region: regions.Region,
  percent: Percent,
) {
  limit = region.speed_limit
  measured = measurement.measure(with_a_last_hop(first, spots), limit)
  gains = measured.billed
    .map(hop => Gain { hop, millimeters: plain_gain(hop, measured, limit, percent) })
    .filter(gain => gain.millimeters != 0)
  stretches = blind.stretches(measured).map(stretch => {
    across = gains.filter(gain => is_hop_across(gain.hop, stretch))
    Stretch { ..stretch, billed: stretch.billed + across.sum(gain => gain.millimeters) }
  })

  millimeters = measured.millimeters + gains.sum(gain => gain.millimeters)
  expect allow(measured, limit, percent) == Allowance { gains, millimeters }
  expect with_gains(blind.stretches(measured), gains) == stretches
  expect stretches.sum(stretch => stretch.billed) <= millimeters
}
