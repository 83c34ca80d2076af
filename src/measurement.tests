import random { Rng }
import ./helpers { Spot, at }

// The billed meters, and the seconds spent moving, waiting and unknown.
fn summary(sent: [Fix]) -> (Int, Int, Int, Int) {
  measured = measure(sent, 90)
  time = measured.timeline
  meters = (measured.millimeters + 500) / 1000
  (meters, time.moving.seconds(), time.waiting.seconds(), time.unknown.seconds())
}

// A phone that lingers at made-up places may happen to send copies. Keeping them tries the rules
// for stays and stops on every such trip, as they apply to the records that are left.
fn measure_with(sent: [Fix], keeps_copies: Bool) -> Measurement {
  if keeps_copies { measure_originals(sent.sorted(), 90) } else { measure(sent, 90) }
}

expect summary([at(5, 0)]) == (0, 0, 0, 0)

test "a ride's wait is waiting, and neither its drift nor its jump is billed" {
  waiting = [at(20, 108), at(30, 95), at(40, 104)]
  riding_on = [at(50, 200), at(60, 9000), at(70, 400)]
  expect summary([at(0, 0), at(10, 100)] + waiting + riding_on) == (400, 40, 30, 0)
}

test "the time before the first good fix and after the last is unknown" {
  expect summary([at(0, 9000), at(4, 0), at(14, 100), at(24, 200), at(27, 9000)]) == (200, 20, 0, 7)
}

test "a silence is unknown after 30 seconds, and isn't billed after 15 minutes" {
  expect summary([at(0, 0), at(30, 500)]) == (500, 30, 0, 0)
  expect summary([at(0, 0), at(31, 500)]) == (500, 0, 0, 31)
  expect summary([at(0, 0), at(900, 500)]) == (500, 0, 0, 900)
  expect summary([at(0, 0), at(901, 500)]) == (0, 0, 0, 901)
}

test "a long wait isn't a silence" {
  waiting = List.filled_by(121, i => at(10 * i, i % 2 * 5))
  expect summary(waiting + [at(1210, 100)]) == (100, 10, 1200, 0)
}

test "a record with the wrong date adds no distance" {
  stray = at(each(-1_000_000_000, 1_000_000_000), 9_000_000)
  expect summary([at(0, 0), stray, at(10, 100)]).0 == 100
}

test "a crawl through traffic is billed, though it counts as waiting" {
  crawl = List.filled_by(321, i => at(i * 5, i * 4))
  expect summary(crawl + [at(1610, 1380)]) == (1380, 10, 1600, 0)

  // If the trip ends in it, its last standstill has no record after it to bill a hop to.
  expect summary(crawl) == (1264, 0, 1600, 0)
}

test "a crawl around a corner is billed all but a short cut" {
  (step, corner) = (each(1, 3, 5), each(200..260))
  crawl = List.filled_by(501, i => at(i * 5, step * min(i, corner), step * max(i - corner, 0)))
  meters = summary(crawl + [at(2510, step * corner, step * (500 - corner) + 100)]).0
  expect -30 <= meters - (500 * step + 100) <= 0
}

test "a steady, straight ride at 6 km/h or more is all moving" {
  (interval, step) = each((3, 5), (6, 10), (30, 50), (1, 2), (20, 34), (5, 100))
  (east, north) = each((5, 0), (3, 4))
  ride = List.filled_by(101, i => at(i * interval, i * step * east / 5, i * step * north / 5))
  measured = measure(ride, 90)
  expect measured.billed.size == 100 and measured.timeline.moving == 100s * interval
}

test "drift that a long stop would excuse is billed in a stop of under a minute" {
  drifting = [at(0, -16), at(20, 16), at(40, -16), at(59, 16)]
  expect summary([at(-20, -216)] + drifting + [at(79, 216)]) == (496, 99, 0, 0)
}

test "a silence in a long stop is unknown" {
  expect summary([at(0, -25), at(20, 25), at(60, -25), at(80, 25), at(100, 200)])
    == (225, 20, 40, 40)
}

test "five minutes at a tower are billed as the straight line that was ridden" {
  ride = List.filled_by(1001, i => if 400 <= i < 700 { at(i, 2000, 3000) } else { at(i, 5 * i) })
  expect summary(ride) == (5000, 699, 0, 301)
}

test "a phone that repeats its place until each minute's update is billed from update to update" {
  out_and_back = List.filled_by(132, i => at(5 * i, 600 * (5 - (i / 12 - 5).abs())))
  expect summary(out_and_back).0 == 6000
  expect summary(out_and_back.filter(fix => fix.time.seconds() % 60 == 0)).0 == 6000
}

// What a phone sends if it learns each place at its time, and keeps sending it for up to two
// minutes, at least once.
fn with_copies(edit rng: Rng, updates: [Fix]) -> List<Fix> {
  var sent = List<Fix>()
  for i, update in updates {
    until_next = if updates.get(i + 1) is some(next) { next.time - update.time } else { 1h }
    seconds = min(until_next.seconds() - 1, 120)
    interval = rng.between(1, min(seconds, 30))
    for second in 0..=seconds by interval {
      sent.push(Fix { ..update, time: update.time + 1s * second })
    }
  }

  sent
}

test "a winding ride is billed in full from a phone that sends each place again" (seed: u32) {
  var rng = random.new(seed), updates: List<Fix> = [at(0, 0)], second = 0, east = 0, north = 0
  var ridden = 0
  for i in 0..rng.between(4, 30) {
    seconds = rng.between(10, 180)
    second += seconds
    east += rng.between(-20, 20) * seconds
    north += rng.between(7, 14) * seconds
    updates.push(at(second, east, north))
    ridden += distance(updates[i], updates[i + 1])
  }

  expect measure(with_copies(edit rng, updates), 90).millimeters == ridden
}

test "copies change no hop, whatever stops, spikes and silences are among the updates" (seed: u32) {
  var rng = random.new(seed), updates = List<Fix>(), second = 0, east = 0
  (longest_wait, longest_hop) = (each(5, 60, 1000), each(10, 600))
  for i in 0..rng.between(5, 40) {
    spike = if rng.chance(0.1) { rng.between(-6000, 6000) } else { 0 }
    updates.push(at(second, east + spike, i))
    second += rng.between(2, longest_wait)
    east += rng.between(-longest_hop, longest_hop)
  }

  sent = with_copies(edit rng, updates)
  expect measure(sent, 90).billed == measure(updates, 90).billed

  // The copies of the last update only add unknown time.
  (meters, moving, waiting, unknown) = summary(updates)
  extra = sent[sent.size - 1].time - updates[updates.size - 1].time
  expect summary(sent) == (meters, moving, waiting, unknown + extra.seconds())
}

// README.md gives these three as limits of the rule for copies.
test "a brief tower is billed if it could have been ridden to between updates" {
  sent = List.filled_by(33, i => at(20 * i, 600 * (i / 3), if i / 3 == 5 { 800 } else { 0 }))
  expect summary(sent).0 == 6800
}

test "a stop's copies don't count toward its minute" {
  drifting = List.filled_by(10, i => at(5 * i, i / 2, 40 * (i / 2 % 2)))
  expect summary(drifting[..8] + [at(60, 3, 40)]) == (0, 0, 60, 0)
  expect summary(drifting + [at(60, 4, 0)]) == (160, 40, 0, 20)
}

test "copies don't shorten a silence" {
  updates = List.filled_by(10, i => at(30 * i, 600 * (i / 2)))
  expect summary(updates + [at(240 + 900, 3000)]).0 == 3000
  expect summary(updates + [at(240 + 901, 3000)]).0 == 2400
}

// README.md gives this as a limit of the rules for stays.
test "a tower that the phone leaves during a silence is billed" {
  ride = List.filled_by(31, i => at(20 * i, 200 * i))
  tower = List.filled_by(9, i => at(620 + 20 * i, 6000, 3000))
  expect summary(ride + tower + [at(920, 6000)]).0 == 12_000
  expect summary(ride + tower + [at(86_400, 6000)]).0 == 9000
}

test "standing still costs nothing" (drifts: List<Spot>) {
  // Each fix is in a square that's 12 m wide.
  var sent: List<Fix> = [at(0, 6, 6)]
  for i, drift in drifts { sent.push(at(i + 1, drift.east, drift.north)) }
  sent.push(at(drifts.size + 20, 6, 6))
  expect summary(sent).0 == 0 and summary(sent).1 == 0
}

test "all the time is counted, and no more is billed than could be ridden in it" (
  first: Spot,
  spots: List<Spot>,
) {
  (seconds_apart, meters_apart) = each((1, 10), (10, 5), (10, 300), (200, 900))
  sent = ([first] + spots).map(spot => spot.fix(seconds_apart, meters_apart))
  seconds = sent.map(fix => fix.time.seconds()).sorted()
  duration = seconds[seconds.size - 1] - seconds[0]
  (meters, moving, waiting, unknown) = summary(sent)
  expect moving + waiting + unknown == duration
  expect meters <= 25 * duration
}

test "hours of frequent spikes cost the driver nothing" (seed: u8) {
  var rng = random.new(seed)
  sent = List.filled_by(5001, i => {
    is_spike = 100 < i < 4900 and rng.chance(0.1)
    at(i, 5 * i, if is_spike { rng.between(100, 11_000) } else { 0 })
  })

  // Each of the 5,000 hops is rounded up by less than a millimeter.
  expect 25_000 <= summary(sent).0 <= 25_005
}

// A ride of at least 500 m to the north and east, which may wait at either end. Its phone may
// report one spike, anywhere but at the very start or end.
fn made_up_ride(edit rng: Rng, interval: Int) -> List<Fix> {
  (departure, hops) = (rng.below(2) * rng.below(30), 100 / interval + rng.below(60))
  var ride = List<Fix>(), east = 0, north = 0
  for i in 0..=departure + hops + rng.below(2) * rng.below(30) {
    ride.push(at(i * interval, east, north))
    step = if departure <= i < departure + hops { rng.between(8, 15) * interval } else { 0 }
    if rng.chance(0.5) { east += step } else { north += step }
  }

  if rng.chance(0.5) {
    i = rng.between(1, ride.size - 2)
    ride[i] = at(i * interval, rng.between(-3000, 3000), -rng.between(1500, 6000))
  }

  ride
}

// Up to an hour at one place, with a fix each `step` seconds away from the end of the ride. The
// place is too far to reach in one step, and the phone drifts by up to 225 m there.
fn stay_beyond(edit rng: Rng, end: Fix, step: Int) -> List<Fix> {
  (reach, drift) = (25 * step.abs() + 500 + rng.below(6000), rng.between(1, 160))
  List.filled_by(rng.between(1, 180), i => {
    offset = at(0, step.sign() * reach + rng.below(drift), rng.below(drift))
    Fix {
      time: end.time + 1s * (step * (i + 1)),
      latitude: end.latitude + offset.latitude,
      longitude: end.longitude + offset.longitude,
    }
  })
}

test "a stay that the phone jumps from or to at an end of a ride only adds unknown time" (
  seed: u32,
) {
  var rng = random.new(seed)
  interval = each(1, 5, 20)
  (opens, closes) = each((true, false), (false, true), (true, true))
  ride = made_up_ride(edit rng, interval)
  var stays = List<Fix>()
  if opens { stays += stay_beyond(edit rng, ride[0], -interval) }
  if closes {
    stays += stay_beyond(edit rng, ride[ride.size - 1], interval)
  }

  (meters, moving, waiting, unknown) = summary(ride)
  expect summary(ride + stays) == (meters, moving, waiting, unknown + interval * stays.size)
  expect measure(ride + stays, 90).believed == measure(ride, 90).believed
}

// Spikes and stays of up to ten minutes at as many as four places, in any order, with a fix each
// `step` seconds away from the end of the ride. Each place is out of reach when it's first
// reported.
fn wandering_beyond(edit rng: Rng, end: Fix, step: Int) -> List<Fix> {
  var fixes = List<Fix>(), offsets = List<Fix>()
  for _ in 0..rng.between(1, 8) {
    place = rng.below(min(offsets.size + 1, 4))
    if place == offsets.size {
      reach = 25 * step.abs() * (fixes.size + 1) + 500 + rng.below(6000)
      (east, north) = [(1, 0), (0, 1), (-1, 0), (0, -1)][place]
      offsets.push(at(0, east * reach, north * reach))
    }

    for _ in 0..if rng.chance(0.5) { 1 } else { rng.between(2, 600 / step.abs()) } {
      fixes.push(Fix {
        time: end.time + 1s * (step * (fixes.size + 1)),
        latitude: end.latitude + offsets[place].latitude,
        longitude: end.longitude + offsets[place].longitude,
      })
    }
  }

  fixes
}

test "no stay or spike beyond an end of a ride is believed, if its place was out of reach" (
  seed: u32,
) {
  var rng = random.new(seed)
  (interval, side) = (each(1, 5, 20), each(-1, 1))
  step = side * interval
  ride = List.filled_by(1 + 300 / interval, i => at(i * step, 10 * i * interval))
  var end = ride[ride.size - 1], wrong = List<Fix>(), waiting = List<Fix>()

  // The phone may first be away for a while, and come back to where the ride ended.
  if rng.chance(0.5) {
    wrong = stay_beyond(edit rng, end, step)
    waiting = List.filled_by(rng.between(1, 30), i => at((ride.size + wrong.size + i) * step, 3000))
    end = waiting[waiting.size - 1]
  }

  wrong += wandering_beyond(edit rng, end, step)

  // Leaving out copies opens a silence, which can bring a place within reach, as in the next test.
  measured = measure_with(ride + waiting + wrong, keeps_copies: each(true, false))
  if not measured.copies.is_empty() { return }

  // Between two visits to one place, the wait may pass for a spike. It has no distance to lose.
  expect measured.believed.filter(fix => not waiting.has(fix)) == ride.sorted()
}

// README.md gives this as a limit of the rules for stays.
test "a stay that could have been ridden to while the phone sent copies is billed" {
  ride = List.filled_by(30, i => at(10 * i, 100 * i))
  waiting = List.filled_by(12, i => at(300 + 10 * i, 3000))
  stay = List.filled_by(30, i => at(420 + 10 * i, 3000, 800))
  far_off = List.filled_by(6, i => at(720 + 10 * i, 50_000 * (1 + i / 2)))
  expect summary(ride + waiting + stay + far_off[..4]).0 == 3000
  expect summary(ride + waiting + stay + far_off).0 == 3800
}

// A ride east whose phone has spikes and stays at towers, except in its first and last 600 m.
fn damaged_ride(edit rng: Rng, interval: Int) -> List<Fix> {
  margin = 60 / interval + 1
  var ride = List.filled_by(2 * margin + 120, i => at(i * interval, 10 * i * interval))
  for _ in 0..rng.between(2, 12) {
    size = if rng.chance(0.7) { 1 } else { rng.between(2, 40) }
    start = margin + rng.below(120 - size)
    (east, north) = (rng.between(-3000, 9000), rng.between(-6000, 6000))
    for i in start..start + size { ride[i] = at(i * interval, east, north) }
  }

  ride
}

test "stays at the ends change nothing that's billed, if the ride's middle is full of faults" (
  seed: u32,
) {
  check_stays_beyond_damage(seed, each(1, 5, 20))
}

test "stays at the ends don't earn the search for excursions another round" {
  check_stays_beyond_damage(308_169, 20)
}

test "stays at the ends aren't believed if they take the ride out of the rule for one tower" {
  check_stays_beyond_damage(20_000_000, 20)
}

fn check_stays_beyond_damage(seed: Int, interval: Int) {
  var rng = random.new(seed)
  ride = damaged_ride(edit rng, interval)
  stays =
    stay_beyond(edit rng, ride[0], -interval) + stay_beyond(edit rng, ride[ride.size - 1], interval)
  measured = measure(ride + stays, 90)
  expect not measured.believed.any(fix => stays.has(fix))

  // Alone, a ride with a spike in its one tower may be billed to the spike, as a test below shows.
  alone = measure(ride, 90)
  dropped = ride.filter(fix => not alone.believed.has(fix))
  is_one_tower = dropped.all(fix => distance(dropped[0], fix) <= 250_000)
  if is_one_tower and alone.believed.any(fix => fix.latitude != 0) { return }
  expect measured.billed == alone.billed
}

// A stay at a tower from second `from` on. Bursts of spikes to other places may interrupt it, but
// each is shorter than what comes before and after it.
fn interrupted_stay(edit rng: Rng, from: Int, interval: Int) -> List<Fix> {
  (east, north) = (rng.between(-2000, 8000), rng.between(1000, 6000))
  var stay = List<Fix>()
  for piece in 0..rng.between(1, 4) {
    for spike in 0..if piece == 0 { 0 } else { rng.between(1, 3) } {
      for _ in 0..rng.between(1, 2) {
        stay.push(at(from + stay.size * interval, east, -5000 * (spike + 1)))
      }
    }

    for _ in 0..7 + rng.below(300 / interval) {
      stay.push(at(from + stay.size * interval, east + rng.below(100), north + rng.below(100)))
    }
  }

  stay
}

test "just the ride is believed around a stay at a tower, whatever its spikes and its rate" (
  seed: u32,
) {
  var rng = random.new(seed)
  (interval, tower_interval) = (each(1, 5, 20), each(1, 5, 20))
  before = List.filled_by(1 + 300 / interval, i => at(i * interval, 10 * i * interval))
  stay = interrupted_stay(edit rng, 300 + tower_interval, tower_interval)
  back = stay[stay.size - 1].time.seconds() + tower_interval
  east = 3000 + rng.below(10) * (back - 300)
  after = List.filled_by(1 + 300 / interval, i => at(back + i * interval, east + 10 * i * interval))

  // Spikes that could all have been ridden to can't be told from good records between two visits.
  others = before + stay.filter(fix => fix.latitude < 0) + after
  is_one_tower =
    3 * others.size >= before.size + stay.size + after.size and chain.longest(others, 90) == others
  expect measure(before + stay + after, 90).believed
    == if is_one_tower { others } else { before + after }
}

// README.md gives this as a limit of the rule for one tower.
test "a spike in a stay at a tower is billed if there's time to ride there and back" {
  ride = List.filled_by(61, i => at(20 * i, 100 * i))
  stay = List.filled_by(21, i => at(400 + 20 * i, 3000, if i == 10 { -2000 } else { 3000 }))
  expect measure(ride[..20] + stay + ride[41..], 90).believed
    == ride[..20] + [stay[10]] + ride[41..]
}

// With a scatter of 170 m, a fix is within 250 m of the tower, but can be a jump from the one
// before.
fn at_tower(edit rng: Rng, second: Int, tower: (Int, Int), scatter: Int) -> Fix {
  at(second, tower.0 + rng.between(-scatter, scatter), tower.1 + rng.between(-scatter, scatter))
}

test "just a ride that has a third of the records is believed, however the phone flickers to a tower" (
  seed: u32,
) {
  var rng = random.new(seed)
  (interval, scatter) = (each(1, 5, 20), each(0, 40, 170))
  tower = (rng.between(-3000, 3000), -rng.between(1500, 6000))
  (to_leave, to_return) = (rng.float(), rng.float())
  var sent = List<Fix>(), ride = List<Fix>(), is_away = rng.chance(0.5), east = 0, north = 0
  for i in 0..rng.between(4, 200) {
    step = rng.between(0, 20) * interval
    if rng.chance(0.5) { east += step } else { north += step }
    if rng.chance(if is_away { to_return } else { to_leave }) { is_away = not is_away }
    if is_away {
      is_first = sent.size == ride.size
      sent.push(at_tower(edit rng, i * interval, tower, if is_first { 0 } else { scatter }))
    } else {
      ride.push(at(i * interval, east, north))
      sent.push(ride[ride.size - 1])
    }
  }

  if 3 * ride.size < sent.size or ride.all(fix => distance(ride[0], fix) <= 250_000) { return }
  expect measure_with(sent, keeps_copies: true).believed == ride
}

test "just the ride is believed, for every way that twelve records can flicker to a tower" {
  for pattern in 0..1 << 12 {
    sent = List.filled_by(12, i => if (pattern >> i) & 1 == 1 {
      at(20 * i, 1000, -900)
    } else {
      at(20 * i, 200 * i)
    })

    ride = sent.filter(fix => fix.latitude == 0)
    if ride.size >= 4 { expect measure(sent, 90).believed == ride }
  }
}

test "one visit to a tower is never ridden to, if there are 30 seconds of records on each side" (
  seed: u32,
) {
  var rng = random.new(seed)
  (interval, scatter) = (each(1, 5, 15), each(0, 40, 170))
  tower = (rng.between(-3000, 3000), -rng.between(1500, 6000))

  // The motorcycle may stand on either side of the visit, and all through it.
  speeds = List.filled_by(3, _ => rng.below(2) * rng.between(1, 20))
  before = List.filled_by(
    1 + 30 / interval + rng.below(20),
    i => at(i * interval, i * interval * speeds[0]),
  )
  (left, back) = (before.size - 1, before.size + rng.between(1, 300))
  visit = List.filled_by(
    back - before.size,
    i => at_tower(edit rng, (before.size + i) * interval, tower, min(i, 1) * scatter),
  )
  east = (left * speeds[0] + (back - left) * speeds[1]) * interval
  after = List.filled_by(
    1 + 30 / interval + rng.below(20),
    i => at((back + i) * interval, east, i * interval * speeds[2]),
  )
  expect measure(before + visit + after, 90).believed == before + after
}

// The fixes of a motorcycle that never stops, and may turn any way. Its first 30 seconds are
// straight, so that they aren't a stay.
fn ride_on(edit rng: Rng, from: (Int, Int, Int), interval: Int, seconds: Int) -> List<Fix> {
  (start, east_of_start, north_of_start) = from
  var ride = List<Fix>(), east = east_of_start, north = north_of_start
  var heading = Heading.all[rng.below(4)]
  for second in 0..seconds + interval by interval {
    ride.push(at(start + second, east, north))
    if second >= 30 and rng.chance(0.2) { heading = Heading.all[rng.below(4)] }
    step = rng.between(10, 20) * interval
    east += step * heading.eastward
    north += step * heading.northward
  }

  ride
}

// This many more fixes at the place of this one.
fn frozen_at(fix: Fix, interval: Int, count: Size) -> List<Fix> {
  List.filled_by(count, i => Fix { ..fix, time: fix.time + 1s * (interval * (i + 1)) })
}

// A ride that begins one interval after the freeze, as far off as could be ridden during it or
// less.
fn catching_up(edit rng: Rng, frozen: [Fix], interval: Int) -> List<Fix> {
  last = frozen[frozen.size - 1]
  meters = rng.between(25 * interval + 260, 24 * interval * frozen.size)
  from = (last.time.seconds() + interval, meters, 0)
  ride_on(edit rng, from, interval, rng.between(30, 300)).map(fix => Fix {
    ..fix,
    latitude: last.latitude + fix.latitude,
    longitude: last.longitude + fix.longitude,
  })
}

test "a freeze costs no good record, and is believed for as long as leaves time to catch up" (
  seed: u32,
) {
  var rng = random.new(seed)
  interval = each(1, 5, 20)
  var sent = ride_on(edit rng, (0, 0, 0), interval, rng.between(30, 300))
  var expected = copy sent
  for _ in 0..each(1, 3) {
    frozen = frozen_at(sent[sent.size - 1], interval, rng.between(40, 900) / interval + 1)
    ride = catching_up(edit rng, frozen, interval)
    sent += frozen + ride
    expected += frozen.filter(fix => fixes.can_reach(fix, ride[0], 90)) + ride
  }

  expect measure(sent, 90).believed == expected
}

test "an earlier freeze can't cut the ride after a later one, however soon that follows" (
  seed: u32,
) {
  var rng = random.new(seed)
  before = ride_on(edit rng, (0, 0, 0), 5, 60)
  first = frozen_at(before[before.size - 1], 5, rng.between(8, 180))
  between = catching_up(edit rng, first, 5)[..2]
  second = frozen_at(between[1], 5, rng.between(8, 180))
  ride = catching_up(edit rng, second, 5)
  believed = measure(before + first + between + second + ride, 90).believed
  expect ride.all(fix => believed.has(fix))
}

// Fixes from second 0 on, all within 30 m of the origin. The phone may keep to the rim, and may
// linger in one place before it drifts to another.
fn drift(edit rng: Rng, seconds: Int, interval: Int) -> List<Fix> {
  (inner_radius, restlessness) = (28 * rng.below(2), 0.05 + 0.95 * rng.float())
  var fixes = List<Fix>(), east = 0, north = 0
  for second in 0..=seconds by interval {
    if second == 0 or rng.chance(restlessness) {
      loop {
        east = rng.between(-30, 30)
        north = rng.between(-30, 30)
        if inner_radius.pow(2) <= east.pow(2) + north.pow(2) <= 900 { break }
      }
    }

    fixes.push(at(second, east, north))
  }

  fixes
}

table Heading | eastward: Int | northward: Int {
  north       | 0             | 1
  east        | 1             | 0
  south       | 0             | -1
  west        | -1            | 0
}

// A straight ride of 200 hops out from the origin. With a negative interval, it's a ride in.
fn spoke(heading: Heading, from: Int, interval: Int, hop_meters: Int) -> List<Fix> {
  List.filled_by(200, i => {
    meters = (i + 1) * hop_meters
    at(from + (i + 1) * interval, meters * heading.eastward, meters * heading.northward)
  })
}

test "standing longer adds no distance" (seed: u32, came_from: Heading, went: Heading) {
  var rng = random.new(seed)
  interval = each(3, 5, 20)
  arrival = spoke(came_from, 0, -interval, rng.between(2 * interval, 14 * interval))
  hop_meters = rng.between(2 * interval, 14 * interval)
  seconds = 60 + interval * rng.between(1, 200)
  stop = drift(edit rng, seconds, interval)

  keeps_copies = each(true, false)
  long = measure_with(arrival + stop + spoke(went, seconds, interval, hop_meters), keeps_copies)

  // A stop's minute has to be among the records that are left.
  left = stop.filter(fix => not long.copies.has(fix))
  minute = left.find_where(fix => fix.time.seconds() >= 60) else return
  departure = spoke(went, left[minute].time.seconds(), interval, hop_meters)
  brief = measure_with(arrival + left[..minute + 1] + departure, keeps_copies)

  // Each hop is rounded up to a millimeter, and a few more or fewer may count as part of the stop.
  expect (long.millimeters - brief.millimeters).abs() <= 20
  expect is_waiting_throughout(long.timeline, left)
}

test "however we came to a stop and left it, its time is waiting and its drift isn't summed" (
  seed: u32,
  came_from: Heading,
  went: Heading,
) {
  var rng = random.new(seed)
  interval = each(3, 5, 20)
  seconds = 60 + interval * rng.below(2) * rng.below(200)
  stop = drift(edit rng, seconds, interval)
  var sent = copy stop
  if rng.chance(0.8) {
    sent += spoke(came_from, 0, -interval, rng.between(1, 3 * interval))
  }

  if rng.chance(0.8) {
    sent += spoke(went, seconds, interval, rng.between(1, 3 * interval))
  }

  measured = measure_with(sent, keeps_copies: each(true, false))
  left = stop.filter(fix => not measured.copies.has(fix))
  if left[left.size - 1].time.seconds() < 60 { return }

  // A hop can end in the stop and another begin there, but none joins two of its fixes.
  expect not measured.billed.any(hop => stop.has(hop.from) and stop.has(hop.to))
  expect is_waiting_throughout(measured.timeline, left)
}

// Leaving out copies can open a silence, which is unknown.
fn is_waiting_throughout(timeline: Timeline, stop: [Fix]) -> Bool {
  timeline.spans.all(span => {
    span.activity == (if span.end - span.start > 30s { :unknown } else { :waiting })
      or span.end <= stop[0].time
      or span.start >= stop[stop.size - 1].time
  })
}
