// These tests call the real Go code.
import ./regions { Region }

test "a jump is summed both ways" {
  here = Point { latitude: 0.0, longitude: 106.0 }
  there = Point { latitude: 0.0, longitude: 107.0 }
  expect Legacy.distance([here, there, here]) == 222_390_162
  expect Legacy.distance([]) == 0
}

test "every region has a tariff" {
  region = each(Region.all)
  expect 0 < Legacy.fare(region.name, 0) < Legacy.fare(region.name, 10_000_000)
}

test "the tariff is the region's own" {
  expect Legacy.fare("jakarta", 10_000_000) == 26_500
  expect Legacy.fare("bandung", 10_000_000) == 20_000
  expect Legacy.fare("atlantis", 0) fails glue.LibraryError { .. }
}

test "a longer ride never costs less" (region: Region, millimeters: u32, further: u32) {
  // The larger scale reaches the distances that a record with the wrong date can make up.
  shorter = Int(millimeters) * each(1, 4_000_000)
  expect Legacy.fare(region.name, shorter) <= Legacy.fare(region.name, shorter + further)
}
