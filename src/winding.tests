import ./fixes { Fix }
import ./helpers { Spot, at, short_ride }

// Each hop that gained distance, by its first and last second, and the meters that it gained.
fn gains_in(sent: [Fix], percent: Percent) -> List<(Int, Int, Int)> {
  allow(measurement.measure(sent, 90), 90, percent).gains.map(gain => {
    (gain.hop.from.time.seconds(), gain.hop.to.time.seconds(), (gain.millimeters + 500) / 1000)
  })
}

expect gains_in([at(0, 0)], 100) == []

test "each hop across a blind stretch gains the percentage, and no other does" {
  sent = short_ride(0, 0) + short_ride(390, 2900) + short_ride(600, 4800) + short_ride(811, 6700)
  expect gains_in(sent, 30) == [(90, 390, 600), (690, 811, 300)]
  expect gains_in(sent, 0) == []
}

test "each hop's gain is rounded down to a millimeter" {
  sent = [at(0, 0), at(300, 1001), at(600, 2003)]
  measured = measurement.measure(sent, 90)
  expect measured.billed.map(hop => distance(hop.from, hop.to)) == [1_000_990, 1_002_002]
  expect allow(measured, 90, 33).millimeters == measured.millimeters + 330_326 + 330_660
}

test "the whole hop gains, even if it begins earlier in a stop" {
  drift = [at(120, 880), at(150, 875)]
  expect gains_in(short_ride(0, 0) + drift + short_ride(450, 3900), 100) == [(90, 450, 3000)]
}

test "a stretch at an end, or a gap of over 15 minutes, gains nothing" {
  expect gains_in([at(-60, 0, 9000)] + short_ride(0, 0) + [at(150, 0, -9000)], 100) == []
  expect gains_in(short_ride(0, 0) + short_ride(990, 4900), 100) == [(90, 990, 4000)]
  expect gains_in(short_ride(0, 0) + short_ride(991, 4900), 100) == []
}

test "a hop gains no more than brings it to the speed limit" {
  // At 90 km/h, these 150 seconds are 3,750 m.
  sent = short_ride(0, 0) + short_ride(240, 3900)
  expect gains_in(sent, 24) == [(90, 240, 720)]
  expect gains_in(sent, each(25, 26, 100)) == [(90, 240, 750)]
}

fn with_a_last_hop(first: Spot, spots: [Spot]) -> List<Fix> {
  (seconds_apart, meters_apart) = each((15, 125), (10, 4), (40, 25), (60, 300), (200, 900))
  sent = ([first] + spots).map(spot => spot.fix(seconds_apart, meters_apart))

  // Where the spots are close together, this is a blind hop out of a stop.
  sent + [at(12 * seconds_apart + 130, each(270, 2500))]
}

// README.md's rules for winding roads, by a plain search.
fn plain_gain(hop: Hop, measured: Measurement, limit: SpeedLimit, percent: Percent) -> Int {
  found = blind.stretches(measured)
  stretch = found.first_where(stretch => is_hop_across(hop, stretch)) else return 0
  var arrived = hop.from
  for fix in reverse measured.believed.filter(fix => fix < hop.from) {
    if distance(fix, hop.from) > 60_100 { break }
    arrived = fix
  }

  var left = stretch.from
  seen = measured.believed.filter(fix => arrived.time + 60s <= fix.time <= stretch.from.time)
  if seen is [settled, ..] {
    late = measured.originals.filter(fix => {
      is_near = min(distance(settled, fix), distance(stretch.from, fix)) <= 60_100
      arrived.time + 60s <= fix.time and fix < hop.to and (is_near or seen.has(fix))
    })

    if late.any(fix => distance(fix, hop.to) < 250_000) { return 0 }
    last = late[late.size - 1]
    silence = (hop.to.time - last.time).seconds()
    too_far = late.filter(fix => distance(fix, hop.to) * 3600 > silence * Int(limit) * 1_000_000)
    if too_far != late {
      left = last
      is_faulty = measured.originals.any(fix => last < fix and fix < hop.to)
      if silence <= (if is_faulty { 30 } else { 120 }) { return 0 }
      if too_far.any(fix => fix != last) { return 0 }
    }
  }

  line = distance(hop.from, hop.to)
  seconds = List
    .filled_by((hop.to.time - hop.from.time).seconds(), i => hop.from.time + 1s * i)
    .count(time => time < arrived.time + 60s or time >= left.time)
  min(line * (100 + percent) / 100, seconds * Int(limit) * 1_000_000 / 3600) - line
}

fn is_hop_across(hop: Hop, stretch: Stretch) -> Bool {
  hop.from <= stretch.from and stretch.to <= hop.to
}

test "the gains are those that a plain search finds, and each is billed once" (
  first: Spot,
  spots: List<Spot>,
  region: regions.Region,
  percent: Percent,
) {
  limit = region.speed_limit
  measured = measurement.measure(with_a_last_hop(first, spots), limit)
  gains = measured.billed
    .map(hop => Gain { hop, millimeters: plain_gain(hop, measured, limit, percent) })
    .filter(gain => gain.millimeters != 0)
  stretches = blind.stretches(measured).map(stretch => {
    across = gains.filter(gain => is_hop_across(gain.hop, stretch))
    Stretch { ..stretch, billed: stretch.billed + across.sum(gain => gain.millimeters) }
  })

  millimeters = measured.millimeters + gains.sum(gain => gain.millimeters)
  expect allow(measured, limit, percent) == Allowance { gains, millimeters }
  expect with_gains(blind.stretches(measured), gains) == stretches
  expect stretches.sum(stretch => stretch.billed) <= millimeters
}

// 900 m of riding, a stop with a fix every 10 seconds, and then a blind hop to `east`.
fn from_a_stop(drift: [Int], blind_seconds: Int, east: Int) -> List<Fix> {
  stop = List.filled_by(drift.size, i => at(100 + 10 * i, 900 + drift[i]))
  short_ride(0, 0) + stop + short_ride(90 + 10 * drift.size + blind_seconds, east)
}

test "only a stop's first minute counts toward a hop's time at the limit" {
  expect gains_in(from_a_stop([0, 0, 0], 150, 3900), 100) == [(90, 270, 1500)]
  expect gains_in(from_a_stop(List.filled(6, 0), 150, 3900), 100) == [(90, 300, 2250)]
  expect gains_in(from_a_stop(List.filled(60, 0), 150, 3900), 100) == [(90, 840, 2250)]
  expect gains_in(from_a_stop(List.filled(60, 0), 150, 3900), 75) == [(90, 840, 2250)]
}

test "a hop gains nothing if only drift after a stop's first minute made it blind" {
  // The stop's first minute ends 240 m from the hop's end, and the drift after it is 260 m away.
  expect gains_in(from_a_stop([0, 0, 0, 0, 0, 10], 150, 1150), 100) == []
  expect gains_in(from_a_stop([0, 0, 0, 0, 0, 10, -10], 150, 1150), 100) == []
  expect gains_in(from_a_stop([0, 0, 0, 0, 10, -10, -10], 150, 1150), 100) == [(90, 310, 250)]
}

type Drift = Int where -30 <= it <= 30

// In seconds. Drift can be over the speed limit in one or two.
type Pause = Int where 1 <= it <= 3

fn gained(sent: [Fix], percent: Percent) -> Int {
  allow(measurement.measure(sent, 90), 90, percent).gains.sum(gain => gain.millimeters)
}

test "standing longer never adds to a hop's gain" (
  minute: [Drift; 6],
  longer: List<Drift>,
  percent: Percent,
) {
  // These are near the least that's blind, well within the speed limit, and near it.
  east = each(1140, 1160, 1900, 3900)
  brief = List.filled_by(6, i => Int(minute[i]))
  long = brief + longer.map(meters => Int(meters))
  expect gained(from_a_stop(long, 150, east), percent)
    <= gained(from_a_stop(brief, 150, east), percent)
}

// The trip so far, then a silence that may have a spike in it, and a ride from `east`.
fn leaving(stop: [Fix], silence: Int, east: Int, has_spike: Bool = false) -> List<Fix> {
  left = stop[stop.size - 1].time.seconds()
  spike = List.filled(if has_spike { 1 } else { 0 }, at(left + 15, 0, 90_000))
  stop + spike + short_ride(left + silence, east)
}

test "one more record of standing never adds to a hop's gain, whether or not it's believed" (
  minute: [Drift; 6],
  longer: [(Pause, Drift); 8],
  percent: Percent,
  has_spike: Bool,
) {
  // These are on each side of the limits for a blind stretch, with hops that are barely blind, and
  // that the speed limit holds back.
  silence = each(30, 31, 100, 120, 121, 150)
  east = 900 + each(240, 270, 20 * silence, 25 * silence - 31)
  var stop = short_ride(0, 0) + List.filled_by(6, i => at(100 + 10 * i, 900 + minute[i]))
  for (pause, drift) in longer {
    brief = leaving(stop, silence, east, has_spike)
    stop.push(at(stop[stop.size - 1].time.seconds() + pause, 900 + drift))
    expect gained(leaving(stop, silence, east, has_spike), percent) <= gained(brief, percent)
  }
}

test "standing longer adds no gain if a crawl into the stop leaves the hop to begin in its drift" {
  // The crawl's own stop ends when the phone first drifts to 25 m, as the next one's minute ends.
  crawl = List.filled_by(9, i => at(10 * i, -70 + 4 * i))
  stop = [-25, -24, -23, -24, -25, -24, 25] + List.filled(each(0..10), 24)
  standing = List.filled_by(stop.size, i => at(90 + 10 * i, stop[i]))
  left = 80 + 10 * stop.size
  expect gains_in(crawl + standing + short_ride(left + 150, 3025), 100) == [(150, left + 150, 750)]
}

// 900 m of riding, and then a stop whose first minute ends at second 150.
fn minute_at_a_stop() -> List<Fix> {
  short_ride(0, 0) + List.filled_by(6, i => at(100 + 10 * i, 900))
}

test "drift that isn't believed counts as standing, and any other record still makes a hop blind" {
  (drifted, strayed) = (at(151, 840), at(151, 839))
  expect gains_in(leaving(minute_at_a_stop() + [drifted], 120, 1900), 100) == []
  expect gains_in(leaving(minute_at_a_stop() + [strayed], 120, 1900), 100) == [(90, 271, 1000)]
  expect gains_in(leaving(minute_at_a_stop() + [drifted], 150, 3900), 100) == [(90, 301, 2250)]
}

test "a hop gains nothing if an earlier end to the stop would have made it a jump" {
  // At 90 km/h, these 150 seconds are 3,750 m.
  expect gains_in(leaving(minute_at_a_stop() + [at(160, 895), at(170, 900)], 150, 4640), 100)
    == [(90, 320, 1510)]
  expect gains_in(leaving(minute_at_a_stop() + [at(160, 885), at(170, 900)], 150, 4640), 100) == []
}

test "a freeze's late records aren't standing, so the hop across them gains" {
  frozen = short_ride(0, 0) + List.filled_by(47, i => at(100 + 10 * i, 900))
  expect gains_in(leaving(frozen, 10, 4890), 25) == [(90, 570, 998)]
  expect gains_in(leaving(frozen, 10, 4890), 100) == [(90, 570, 1510)]
}
