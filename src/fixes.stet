// Where a phone said it was, and whether a motorcycle could get from one such place to another.
import ./regions { SpeedLimit }

// Seven places are about a centimeter. Unlike floats, these can be compared exactly.
pub type Degrees = Decimal(7)
pub type Latitude = Degrees where -90 <= it <= 90
pub type Longitude = Degrees where -180 <= it <= 180

// Fixes sort by time, and then by place.
pub data Fix { time: Moment, latitude: Latitude, longitude: Longitude }
pub Fix is Ordered

// A list of fixes can be in order in three ways, of which each is stricter than the one before.

// Fixes at one time may be in any order, and may be repeats.
pub spec fn times_never_decrease(fixes: [Fix]) -> Bool {
  every j in 0..fixes.size {
    every i in 0..j { fixes[i].time <= fixes[j].time }
  }
}

// Fixes may be at one time, if they're at different places and in order of those.
pub spec fn is_sorted_without_repeats(fixes: [Fix]) -> Bool {
  every j in 0..fixes.size {
    every i in 0..j { fixes[i] < fixes[j] }
  }
}

// No two fixes are at one time.
pub spec fn times_increase(fixes: [Fix]) -> Bool {
  every j in 0..fixes.size {
    every i in 0..j { fixes[i].time < fixes[j].time }
  }
}

// No two places are further apart than half of the way around the Earth.
pub type HopLength = Int where 0 <= it <= 20_015_114_443

pub const earth_radius_millimeters = 6_371_008_800.0

pub fn to_float(degrees: Degrees) -> F64 { F64(degrees.units) / 1e7 }

// The great-circle distance in millimeters. It's rounded up, as the Go module's is, so that the
// two agree on a trip with nothing wrong in it.
pub fn distance(from: Fix, to: Fix) -> HopLength {
  (from_latitude, to_latitude) = (to_float(from.latitude), to_float(to.latitude))
  north = ((to_latitude - from_latitude).to_radians() / 2.0).sin()
  east = ((to_float(to.longitude) - to_float(from.longitude)).to_radians() / 2.0).sin()
  narrowing = from_latitude.to_radians().cos() * to_latitude.to_radians().cos()
  haversine = min(north * north + narrowing * east * east, 1.0)
  millimeters = (2.0 * earth_radius_millimeters * haversine.sqrt().asin()).ceil()
  millimeters.to_int(0, 20_015_114_443) else panic("an arc is at most half of a circle")
}

// The sum of every hop, in the order given.
pub spec fn path_length(path: [Fix]) -> Int {
  if path.size < 2 { return 0 }
  path_length(path[..path.size - 1]) + distance(path[path.size - 2], path[path.size - 1])
}

// Covering this distance in this time doesn't exceed the limit. A kilometer is 1,000,000 mm, and
// an hour is 3,600,000,000 microseconds.
pub spec fn is_within_limit(millimeters: Int, microseconds: Int, limit: SpeedLimit) -> Bool {
  millimeters * 3_600_000_000 <= limit * 1_000_000 * microseconds
}

pub spec fn is_plausible(from: Fix, to: Fix, limit: SpeedLimit) -> Bool {
  from.time < to.time
    and is_within_limit(distance(from, to), to.time.micros() - from.time.micros(), limit)
}

pub fn can_reach(from: Fix, to: Fix, limit: SpeedLimit) -> Bool {
  claim result == is_plausible(from, to, limit)

  from.time < to.time and distance(from, to) * 3600 <= i128((to.time - from.time).micros()) * limit
}
