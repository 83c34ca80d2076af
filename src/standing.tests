import ./helpers { at, short_ride }
import ./winding { Percent, gains_in }

type Drift = Int where -30 <= it <= 30

// In seconds. Drift can be over the speed limit in one or two.
type Pause = Int where 1 <= it <= 3

// 900 m of riding, a stop with a fix every 10 seconds, and then a blind hop to `east`.
fn from_a_stop(drift: [Int], blind_seconds: Int, east: Int) -> List<Fix> {
  stop = List.filled_by(drift.size, i => at(100 + 10 * i, 900 + drift[i]))
  short_ride(0, 0) + stop + short_ride(90 + 10 * drift.size + blind_seconds, east)
}

// 900 m of riding, and then a stop whose first minute ends at second 150.
fn minute_at_a_stop() -> List<Fix> {
  short_ride(0, 0) + List.filled_by(6, i => at(100 + 10 * i, 900))
}

// The trip so far, then a silence that may have a spike in it, and a ride from `east`.
fn leaving(stop: [Fix], silence: Int, east: Int, has_spike: Bool = false) -> List<Fix> {
  left = stop[stop.size - 1].time.seconds()
  spike = List.filled(if has_spike { 1 } else { 0 }, at(left + 15, 0, 90_000))
  stop + spike + short_ride(left + silence, east)
}

fn gained(sent: [Fix], percent: Percent) -> Int {
  winding.allow(measurement.measure(sent, 90), 90, percent).gains.sum(gain => gain.millimeters)
}

test "only a stop's first minute counts toward a hop's time at the limit" {
  expect gains_in(from_a_stop([0, 0, 0], 150, 3900), 100) == [(90, 270, 1500)]
  expect gains_in(from_a_stop(List.filled(6, 0), 150, 3900), 100) == [(90, 300, 2250)]
  expect gains_in(from_a_stop(List.filled(60, 0), 150, 3900), 100) == [(90, 840, 2250)]
  expect gains_in(from_a_stop(List.filled(60, 0), 150, 3900), 75) == [(90, 840, 2250)]
}

test "a hop gains nothing if only drift after a stop's first minute made it blind" {
  // The stop's first minute ends 240 m from the hop's end, and the drift after it is 260 m away.
  expect gains_in(from_a_stop([0, 0, 0, 0, 0, 10], 150, 1150), 100) == []
  expect gains_in(from_a_stop([0, 0, 0, 0, 0, 10, -10], 150, 1150), 100) == []
  expect gains_in(from_a_stop([0, 0, 0, 0, 10, -10, -10], 150, 1150), 100) == [(90, 310, 250)]
}

test "standing longer never adds to a hop's gain" (
  minute: [Drift; 6],
  longer: List<Drift>,
  percent: Percent,
) {
  // These are near the least that's blind, well within the speed limit, and near it.
  east = each(1140, 1160, 1900, 3900)
  brief = List.filled_by(6, i => Int(minute[i]))
  long = brief + longer.map(meters => Int(meters))
  expect gained(from_a_stop(long, 150, east), percent)
    <= gained(from_a_stop(brief, 150, east), percent)
}

test "one more record of standing never adds to a hop's gain, whether or not it's believed" (
  minute: [Drift; 6],
  longer: [(Pause, Drift); 8],
  percent: Percent,
  has_spike: Bool,
) {
  // These are on each side of the limits for a blind stretch, with hops that are barely blind, and
  // that the speed limit holds back.
  silence = each(30, 31, 100, 120, 121, 150)
  east = 900 + each(240, 270, 20 * silence, 25 * silence - 31)
  var stop = short_ride(0, 0) + List.filled_by(6, i => at(100 + 10 * i, 900 + minute[i]))
  for (pause, drift) in longer {
    brief = leaving(stop, silence, east, has_spike)
    stop.push(at(stop[stop.size - 1].time.seconds() + pause, 900 + drift))
    expect gained(leaving(stop, silence, east, has_spike), percent) <= gained(brief, percent)
  }
}

test "standing longer adds no gain if a crawl into the stop leaves the hop to begin in its drift" {
  // The crawl's own stop ends when the phone first drifts to 25 m, as the next one's minute ends.
  crawl = List.filled_by(9, i => at(10 * i, -70 + 4 * i))
  stop = [-25, -24, -23, -24, -25, -24, 25] + List.filled(each(0..10), 24)
  standing = List.filled_by(stop.size, i => at(90 + 10 * i, stop[i]))
  left = 80 + 10 * stop.size
  expect gains_in(crawl + standing + short_ride(left + 150, 3025), 100) == [(150, left + 150, 750)]
}

test "drift that isn't believed counts as standing, and any other record still makes a hop blind" {
  (drifted, strayed) = (at(151, 840), at(151, 839))
  expect gains_in(leaving(minute_at_a_stop() + [drifted], 120, 1900), 100) == []
  expect gains_in(leaving(minute_at_a_stop() + [strayed], 120, 1900), 100) == [(90, 271, 1000)]
  expect gains_in(leaving(minute_at_a_stop() + [drifted], 150, 3900), 100) == [(90, 301, 2250)]
}

test "a hop gains nothing if an earlier end to the stop would have made it a jump" {
  // At 90 km/h, these 150 seconds are 3,750 m.
  expect gains_in(leaving(minute_at_a_stop() + [at(160, 895), at(170, 900)], 150, 4640), 100)
    == [(90, 320, 1510)]
  expect gains_in(leaving(minute_at_a_stop() + [at(160, 885), at(170, 900)], 150, 4640), 100) == []
}

test "a freeze's late records aren't standing, so the hop across them gains" {
  frozen = short_ride(0, 0) + List.filled_by(47, i => at(100 + 10 * i, 900))
  expect gains_in(leaving(frozen, 10, 4890), 25) == [(90, 570, 998)]
  expect gains_in(leaving(frozen, 10, 4890), 100) == [(90, 570, 1510)]
}
