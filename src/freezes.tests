import ./helpers { at }

// The seconds of the fixes that are too late.
fn late_in(fixes: [Fix]) -> List<Int> {
  in_time = remove_late(fixes, fixes, 90)
  fixes.filter(fix => not in_time.has(fix)).map(fix => fix.time.seconds())
}

// A fix every 20 seconds, in which there's time for 500 m.
fn trip(meters: [Int]) -> List<Fix> { List.filled_by(meters.size, i => at(20 * i, meters[i])) }

expect late_in([]) == []
expect late_in(trip([0])) == []

test "a freeze is kept up to its last fix that leaves time to catch up" {
  expect late_in(trip([0, 300, 300, 300, 1299, 1600])) == [60]
  expect late_in(trip([0, 300, 300, 300, 1301, 1600])) == [40, 60]
  expect late_in(trip([0, 300, 300, 1299, 1600])) == [40]
}

test "the ride after a freeze has to be within reach of the freeze's first fix" {
  expect late_in(trip([0, 300, 300, 300, 1799, 2100])) == [40, 60]
  expect late_in(trip([0, 300, 300, 300, 1801, 2100])) == []
}

test "a freeze is a held place that's reached without a jump" {
  expect late_in(trip([0, 300, 300, 301, 1299, 1600])) == []
  expect late_in(trip([-300, 300, 300, 300, 1299, 1600])) == []
  expect late_in(trip([300, 300, 300, 1299, 1600])) == []
}

test "what follows a freeze mustn't be a stay, as far as the next jump" {
  frozen = trip([0, 300, 300, 300])
  expect late_in(frozen + [at(80, 1299), at(100, 1299, 250)]) == []
  expect late_in(frozen + [at(80, 1299), at(100, 1299, 251)]) == [60]
  expect late_in(trip([0, 300, 300, 300, 1299, 1400, 2000, 2300])) == []
}

test "a catch-up that has been dropped takes nothing with it" {
  fixes = trip([0, 300, 300, 300, 1299, 1600])
  expect remove_late(fixes[..4], fixes, 90) == fixes[..4]
}
