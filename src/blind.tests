import ./helpers { Spot, at, short_ride }

// Each stretch's first and last second, and its billed meters.
fn summary(sent: [Fix]) -> List<(Int, Int, Int)> {
  stretches(measurement.measure(sent, 90)).map(stretch => {
    (stretch.from.time.seconds(), stretch.to.time.seconds(), (stretch.billed + 500) / 1000)
  })
}

expect summary([at(0, 0)]) == []
expect summary(short_ride(0, 0)) == []

test "over 30 seconds before the first believed fix, or after the last, is blind" {
  expect summary([at(-30, 0, 9000)] + short_ride(0, 0) + [at(120, 0, -9000)]) == []
  expect summary([at(-31, 0, 9000)] + short_ride(0, 0) + [at(121, 0, -9000)])
    == [(-31, 0, 0), (90, 121, 0)]
}

test "a silence is blind if it lasts over two minutes, and ends 250 m or more away" {
  expect summary(short_ride(0, 0) + short_ride(210, 2900)) == []
  expect summary(short_ride(0, 0) + short_ride(211, 2900)) == [(90, 211, 2000)]
  expect summary(short_ride(0, 0) + short_ride(400, 1149)) == []
  expect summary(short_ride(0, 0) + short_ride(400, 1151)) == [(90, 400, 251)]
}

test "with a jump in it, a hop is blind if it lasts over 30 seconds" {
  jump = at(100, 900, 9000)
  expect summary(short_ride(0, 0) + [jump] + short_ride(120, 1500)) == []
  expect summary(short_ride(0, 0) + [jump] + short_ride(121, 1500)) == [(90, 121, 600)]
  expect summary(short_ride(0, 0) + [jump] + short_ride(121, 1149)) == []
}

test "a jump at the same instant as a believed fix is ordered by its coordinates" {
  (north, south) = (9000, -9000)
  expect summary(short_ride(0, 0) + [at(90, 900, north)] + short_ride(150, 1500))
    == [(90, 150, 600)]
  expect summary(short_ride(0, 0) + [at(90, 900, south)] + short_ride(150, 1500)) == []
}

test "the hop across a stretch may begin earlier in a stop" {
  drift = [at(120, 880), at(150, 875)]
  expect summary(short_ride(0, 0) + drift + short_ride(330, 3900)) == [(150, 330, 3000)]
}

test "nothing is billed across a gap of over 15 minutes" {
  expect summary(short_ride(0, 0) + short_ride(990, 4900)) == [(90, 990, 4000)]
  expect summary(short_ride(0, 0) + short_ride(991, 4900)) == [(90, 991, 0)]
}

test "a repeat or a copy isn't a record between two others, or the last one" {
  updates = List.filled_by(5, i => at(60 * i, 600 * i))
  copies = List.filled_by(5, i => at(60 * i + 50, 600 * i))
  expect summary(updates + copies + updates) == []
}

// README.md's rule for blind stretches, by a plain search.
fn plain_stretches(sent: [Fix]) -> List<Stretch> {
  measured = measurement.measure(sent, 90)
  records = Set.of(sent).keys().sorted().filter(fix => not measured.copies.has(fix))
  var found = List<Stretch>()
  for i, from in records {
    for j, to in records {
      (is_from_believed, is_to_believed) = (measured.believed.has(from), measured.believed.has(to))
      lasts = to.time - from.time
      is_opening = i == 0 and measured.believed.first() == to
      is_closing = measured.believed.last() == from and j == records.size - 1
      is_hop = is_from_believed
        and is_to_believed
        and not measured.believed.any(fix => from < fix and fix < to)
        and distance(from, to) >= 250_000
        and (j - i > 1 or lasts > 120s)
      if lasts > 30s and (is_opening or is_closing or is_hop) {
        across =
          measured.billed.filter(hop => hop.from.time <= from.time and to.time <= hop.to.time)
        found.push(Stretch { from, to, billed: across.sum(hop => distance(hop.from, hop.to)) })
      }
    }
  }

  found
}

test "the stretches are those that a plain search finds" (first: Spot, spots: List<Spot>) {
  (seconds_apart, meters_apart) = each((15, 125), (40, 25), (60, 900), (200, 900))
  sent = ([first] + spots).map(spot => spot.fix(seconds_apart, meters_apart))
  expect stretches(measurement.measure(sent, 90)) == plain_stretches(sent)
}

fn lasting(seconds: Int, billed: Int = 0) -> Stretch {
  Stretch { from: at(0, 0), to: at(seconds, 0), billed }
}

test "the usual distance is the time at the pace, rounded down to a millimeter" {
  expect usual_distance(lasting(3600), 25) == 25_000_000
  expect usual_distance(lasting(32), 25) == 222_222
  expect usual_distance(lasting(35), 1) == 9722
  expect usual_distance(lasting(31), 80) == 688_888
  expect usual_distance(lasting(10_000 * 365 * 86_400), 80) == 7_008_000_000_000_000
}

test "each excess lowers the low distance, and each shortfall raises the high one" {
  // At 36 km/h, 100 seconds are 1,000 m.
  (over, usual, under) = (lasting(100, 1_500_000), lasting(100, 1_000_000), lasting(100, 300_000))
  expect distances(9_000_000, [usual], 36) == Distances { low: 9_000_000, high: 9_000_000 }
  expect distances(9_000_000, [over, under, usual, over, lasting(100)], 36)
    == Distances { low: 8_000_000, high: 10_700_000 }
}

test "the low distance is never negative" (first: Spot, spots: List<Spot>, pace: Pace) {
  (seconds_apart, meters_apart) = each((15, 125), (40, 25), (60, 900), (200, 900))
  sent = ([first] + spots).map(spot => spot.fix(seconds_apart, meters_apart))
  measured = measurement.measure(sent, 90)
  expect distances(measured.millimeters, stretches(measured), pace).low >= 0
}
