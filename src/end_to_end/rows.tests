// Builds the rows of made-up trips, for the tests that run the command. A `trip` is a row's first
// two cells, as in "a,jakarta".

// Meters east and north of a place in Jakarta.
pub type Place = (F64, F64)

pub const meters_per_degree = 111_195.0802

fn meters_per_degree_east() -> F64 { meters_per_degree * F64(6.2).to_radians().cos() }

pub fn place_at(latitude: F64, longitude: F64) -> Place {
  ((longitude - 106.8) * meters_per_degree_east(), (latitude + 6.2) * meters_per_degree)
}

// Each place is `step` on from the one before it.
pub fn places(count: Size, from: Place, step: Place = (0.0, 0.0)) -> List<Place> {
  List.filled_by(count, i => (from.0 + step.0 * F64(i), from.1 + step.1 * F64(i)))
}

pub fn ride_east(count: Size, from: F64 = 0.0) -> List<Place> {
  places(count, (from, 0.0), (200.0, 0.0))
}

// The phone sends each place this many times.
pub fn held(path: [Place], times: Size) -> List<Place> {
  path.flat_map(place => places(times, place))
}

// Record `i` of a ride north, which is 8 km by record 180.
pub fn on_the_road(i: Int) -> Place { place_at(-6.2 + 0.0004 * F64(i), 106.8) }

pub fn rows(
  trip_and_region: Str,
  path: [Place],
  interval: Duration = 20s,
  from: Duration = 0s,
) -> Text {
  var text = ""
  for i, (east, north) in path {
    time = Moment.from_seconds(1_799_024_400) + from + interval * i
    latitude = -6.2 + north / meters_per_degree
    longitude = 106.8 + east / meters_per_degree_east()
    text.add("{trip_and_region},{time},{latitude.to_fixed(7)},{longitude.to_fixed(7)}\n")
  }

  text
}

// A record every 30 seconds, which is 300 m further east.
pub fn riding(trip: Str, count: Size, from: Duration = 0s, east: F64 = 0.0) -> Text {
  rows(trip, places(count, (east, 0.0), (300.0, 0.0)), interval: 30s, from: from)
}

// A record every 30 seconds, at one place.
pub fn staying(trip: Str, count: Size, from: Duration, place: Place) -> Text {
  rows(trip, places(count, place), interval: 30s, from: from)
}

// 4,500 m of riding, and then a gap of this long and this far, and then 1,500 m more.
pub fn with_gap(trip: Str, lasts: Duration, meters: F64, has_spike: Bool = false) -> Text {
  spike = staying(trip, if has_spike { 1 } else { 0 }, 465s, (4500.0, 4000.0))
  riding(trip, 16) + spike + riding(trip, 6, 450s + lasts, 4500.0 + meters)
}

// The ride north, from a phone that's at one tower for these of every `period` records.
pub fn flickering(trip: Str, count: Size, period: Int, wrong: [Int]) -> Text {
  path = List.filled_by(count, i => if wrong.has(i % period) {
    place_at(-6.164, 106.82)
  } else {
    on_the_road(i)
  })

  rows(trip, path, interval: 5s)
}

// Ten minutes at one tower, with this many records at the pickup and at the drop-off.
pub fn tower_between(trip: Str, count: Size, drop_off: Place = place_at(-6.15, 106.8)) -> Text {
  path = List.filled(count, on_the_road(0))
    + List.filled(120, place_at(-6.175, 106.83))
    + List.filled(count, drop_off)
  rows(trip, path, interval: 5s, from: 185s - 5s * count)
}

// The ride north, from a phone that freezes at record 60 and catches up at this one.
pub fn frozen_until(trip: Str, caught_up: Int, turns_back: Bool = false) -> Text {
  path = List.filled_by(181, i => {
    if i < caught_up { return on_the_road(min(i, 60)) }
    on_the_road(if turns_back { 2 * caught_up - i } else { i })
  })

  rows(trip, path, interval: 5s)
}
