// The older Go module in legacy/. legacy.go answers the port.
import glue
import ./fixes { Fix }

pub data Point { latitude: F64, longitude: F64 }

pub fn Point.from_fix(fix: Fix) -> Point {
  Point { latitude: fixes.to_float(fix.latitude), longitude: fixes.to_float(fix.longitude) }
}

pub port Legacy {
  // Adds up every hop in the order given, in millimeters.
  distance(points: [Point]) readonly -> Int

  // Prices a distance under the region's tariff, in rupiah.
  fare(region: Str, millimeters: Int) readonly -> Int fails glue.LibraryError
}
