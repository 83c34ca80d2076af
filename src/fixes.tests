import ./helpers { at }
import ./legacy { Legacy, Point }

fn place(latitude: Latitude, longitude: Longitude) -> Fix {
  Fix { time: Moment.epoch(), latitude, longitude }
}

test "hops between known places have their known lengths" {
  expect distance(place(-6, 106), place(-5, 106)) == 111_195_081
  expect distance(place(60, 0), place(60, 0.001)) == 55_598
  expect distance(place(0, 179.5), place(0, -179.5)) == 111_195_081
  expect distance(place(90, 0), place(-90, 0)) == 20_015_114_443
  expect distance(place(-6, 106), place(-6, 106)) == 0
}

test "a hop is as long as the Go module says" (from: Fix, to: Fix) { check_against_go(from, to) }

test "a hop to the far side of the Earth is as long as the Go module says, to the meter" {
  check_against_go(place(0, 0.0223435), place(0, -179.9999998))
}

// Go's sines and Stet's can differ in the last bit, which the arcsine magnifies near half a circle.
fn check_against_go(from: Fix, to: Fix) {
  in_go = Legacy.distance([from, to].map(Point.from_fix))
  if in_go < 19_000_000_000 {
    expect distance(from, to) == in_go
  } else {
    expect (distance(from, to) - in_go).abs() < 1000
  }
}

test "90 km/h is 25 meters a second" {
  expect can_reach(at(0, 0), at(10, 249), 90)
  expect not can_reach(at(0, 0), at(10, 251), 90)
}

test "a hop has to go forward in time" {
  expect not can_reach(at(0, 0), at(0, 0), 90)
  expect not can_reach(at(1, 0), at(0, 0), 90)
}

test "the longest time doesn't overflow" {
  expect can_reach(at(-500_000_000_000, 0), at(500_000_000_000, 9), 255)
}
