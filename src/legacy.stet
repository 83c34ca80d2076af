// The older Go module in legacy/. legacy.go answers the port.
import glue

pub data Point { latitude: F64, longitude: F64 }

pub port Legacy {
  // Adds up every hop in the order given, in millimeters.
  distance(points: [Point]) readonly -> Int

  // Prices a distance under the region's tariff, in rupiah.
  fare(region: Str, millimeters: Int) readonly -> Int fails glue.LibraryError
}
