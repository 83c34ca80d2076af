// Builds fixes for tests, on a flat map whose origin is on the equator.
import ./fixes { Degrees, Fix }

fn degrees(meters: Int) -> Degrees { Degrees.units(meters * 10_000_000_000 / 111_195_081) }

// A fix that's this many meters from the origin, to within a centimeter or two.
pub fn at(second: Int, east: Int, north: Int = 0) -> Fix {
  Fix { time: Moment.from_seconds(second), latitude: degrees(north), longitude: degrees(east) }
}
