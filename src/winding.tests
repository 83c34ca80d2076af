import ./fixes { Fix }
import ./helpers { Spot, at }

// Each hop that gained distance, by its first and last second, and the meters that it gained.
fn gains_in(sent: [Fix], percent: Percent) -> List<(Int, Int, Int)> {
  allow(measurement.measure(sent, 90), 90, percent).gains.map(gain => {
    (gain.hop.from.time.seconds(), gain.hop.to.time.seconds(), (gain.millimeters + 500) / 1000)
  })
}

// 900 m east in 90 seconds.
fn ride(second: Int, east: Int) -> List<Fix> {
  List.filled_by(4, i => at(second + 30 * i, east + 300 * i))
}

expect gains_in([at(0, 0)], 100) == []

test "each hop across a blind stretch gains the percentage, and no other does" {
  sent = ride(0, 0) + ride(390, 2900) + ride(600, 4800) + ride(811, 6700)
  expect gains_in(sent, 30) == [(90, 390, 600), (690, 811, 300)]
  expect gains_in(sent, 0) == []
}

test "each hop's gain is rounded down to a millimeter" {
  sent = [at(0, 0), at(300, 1001), at(600, 2003)]
  measured = measurement.measure(sent, 90)
  expect measured.billed.map(hop => distance(hop.from, hop.to)) == [1_000_990, 1_002_002]
  expect allow(measured, 90, 33).millimeters == measured.millimeters + 330_326 + 330_660
}

test "the whole hop gains, even if it begins earlier in a stop" {
  drift = [at(120, 880), at(150, 875)]
  expect gains_in(ride(0, 0) + drift + ride(450, 3900), 100) == [(90, 450, 3000)]
}

test "a stretch at an end, or a gap of over 15 minutes, gains nothing" {
  expect gains_in([at(-60, 0, 9000)] + ride(0, 0) + [at(150, 0, -9000)], 100) == []
  expect gains_in(ride(0, 0) + ride(990, 4900), 100) == [(90, 990, 4000)]
  expect gains_in(ride(0, 0) + ride(991, 4900), 100) == []
}

test "a hop gains no more than brings it to the speed limit" {
  // At 90 km/h, these 150 seconds are 3,750 m.
  sent = ride(0, 0) + ride(240, 3900)
  expect gains_in(sent, 24) == [(90, 240, 720)]
  expect gains_in(sent, each(25, 26, 100)) == [(90, 240, 750)]
}

fn trip_of(first: Spot, spots: [Spot]) -> List<Fix> {
  (seconds_apart, meters_apart) = each((15, 125), (40, 25), (60, 300), (60, 900), (200, 900))
  ([first] + spots).map(spot => spot.fix(seconds_apart, meters_apart))
}

// The rule in NOTES.md, by a plain search.
fn plain_gain(hop: Hop, measured: Measurement, limit: SpeedLimit, percent: Percent) -> Int {
  if not blind.stretches(measured).any(stretch => is_hop_across(hop, stretch)) { return 0 }
  line = distance(hop.from, hop.to)
  seconds = (hop.to.time - hop.from.time).seconds()
  min(line * (100 + percent) / 100, seconds * Int(limit) * 1_000_000 / 3600) - line
}

fn is_hop_across(hop: Hop, stretch: Stretch) -> Bool {
  hop.from <= stretch.from and stretch.to <= hop.to
}

test "the gains are those that a plain search finds, and each is billed once" (
  first: Spot,
  spots: List<Spot>,
  region: regions.Region,
  percent: Percent,
) {
  limit = region.speed_limit
  measured = measurement.measure(trip_of(first, spots), limit)
  gains = measured.billed
    .map(hop => Gain { hop, millimeters: plain_gain(hop, measured, limit, percent) })
    .filter(gain => gain.millimeters != 0)
  stretches = blind.stretches(measured).map(stretch => {
    across = gains.filter(gain => is_hop_across(gain.hop, stretch))
    Stretch { ..stretch, billed: stretch.billed + across.sum(gain => gain.millimeters) }
  })

  millimeters = measured.millimeters + gains.sum(gain => gain.millimeters)
  expect allow(measured, limit, percent) == Allowance { gains, millimeters, stretches }
  expect stretches.sum(stretch => stretch.billed) <= millimeters
}
