import random { Rng }
import ./fixes { Degrees }
import ./helpers { at }

test "a standstill lasts until the phone is over 30 m from where it began" {
  fixes = [at(0, 0), at(10, 29), at(20, -29), at(30, 31), at(40, 0)]
  expect last_position(fixes, 0, none, 90) == 2
}

test "a pause of under 20 seconds isn't a standstill" {
  expect last_position([at(0, 0), at(19, 5), at(30, 100)], 0, none, 90) == 0
}

test "a trip can end in a standstill" {
  fixes = [at(0, 0), at(10, 100), at(20, 105), at(30, 95)]
  expect last_position(fixes, 0, none, 90) == 0
  expect last_position(fixes, 1, none, 90) == 3
  expect last_position(fixes, 3, none, 90) == 3
}

test "a long stop takes a minute in which no two fixes are over 60.1 m apart" {
  expect next_long_stop([at(0, 30), at(30, -30), at(60, 30)], 0)
    == LongStop { first: 0, center: 2, last: 2 }
  expect next_long_stop([at(0, 30), at(30, -30), at(59, 30)], 0) is none
  expect next_long_stop([at(0, 0), at(20, 31), at(40, -30), at(60, 0)], 0) is none
}

test "a long stop lasts until the phone is over 60.1 m from where its first minute ended" {
  fixes = [at(0, -200), at(10, -85), at(40, -30), at(70, -30), at(80, 30), at(90, 31)]
  expect next_long_stop(fixes, 0) == LongStop { first: 1, center: 3, last: 4 }
}

test "a short stop ends where a long one begins" {
  fixes = [at(0, -55), at(10, -55), at(20, -30), at(50, 30), at(80, -30), at(90, 200)]
  long_stop = next_long_stop(fixes, 0)
  expect last_position(fixes, 0, long_stop, 90) == 1
  expect last_position(fixes, 2, long_stop, 90) == 4
}

// README.md's rules for standstills, the slow way. It shares only `distance` with the code.
fn plain_steps(fixes: [Fix]) -> List<Step> {
  var steps = List<Step>()
  while steps.size < fixes.size - 1 {
    from = steps.size
    var last = plain_last_within(fixes, from, 30_000)
    if fixes[last].time - fixes[from].time < 20s { last = from }
    if plain_long_stop(fixes, from) is some((first, end)) {
      last = if first <= from { end } else { min(last, first - 1) }
    }

    for _ in from..last { steps.push(Step { from, is_drift: true, is_waiting: true }) }
    if last + 1 < fixes.size {
      is_waiting = plain_long_stop(fixes, last + 1) is some((first, _)) and first <= last
      steps.push(Step { from, is_drift: false, is_waiting })
    }
  }

  steps
}

// The first and last positions of the long stop whose still minute ends soonest, from `from` on.
fn plain_long_stop(fixes: [Fix], from: Int) -> (Int, Int)? {
  for center in from..fixes.size {
    var first = center
    while first > 0
        and fixes[first..center + 1].all(fix => distance(fixes[first - 1], fix) <= 60_100) {
      first -= 1
    }

    if fixes[center].time - fixes[first].time >= 60s {
      return (first, plain_last_within(fixes, center, 60_100))
    }
  }

  none
}

fn plain_last_within(fixes: [Fix], center: Int, millimeters: Int) -> Int {
  beyond = fixes[center..].find_where(fix => distance(fixes[center], fix) > millimeters)
  center + (beyond else fixes.size - center) - 1
}

// Stretches of riding, crawling and drifting, at speeds and spreads on both sides of the limits.
fn stop_and_go(edit rng: Rng) -> List<Fix> {
  var fixes = List<Fix>(), second = 0, east = 0, north = 0
  for _ in 0..rng.between(1, 6) {
    (interval, spread) = (5 * rng.between(1, 4), rng.below(2) * rng.below(32))
    speed = [0, 0, 1, 2, 10][rng.below(5)]
    (eastward, northward) = (rng.between(-1, 1), rng.between(-1, 1))
    for _ in 0..rng.between(1, 14) {
      second += interval
      east += speed * interval * eastward
      north += speed * interval * northward
      drift = (rng.between(-spread, spread), rng.between(-spread, spread))
      fixes.push(at(second, east + drift.0, north + drift.1))
    }
  }

  fixes
}

test "the steps are those that a plain search finds" (seed: u32) {
  var rng = random.new(seed)
  for _ in 0..5 {
    fixes = stop_and_go(edit rng)
    expect steps_of(fixes, 255) == plain_steps(fixes)
  }
}

// The claim that drift isn't billed takes this for granted.
test "a shortcut is never over the limit if the hops that it replaces aren't" (seed: u32) {
  var rng = random.new(seed)

  // This ride keeps to a meridian, as close to 90 km/h as coordinates allow.
  var fixes: List<Fix> = [at(0, rng.below(9_000_000), rng.between(-6_000_000, 6_000_000))]
  for _ in 0..30 {
    last = fixes[fixes.size - 1]
    var next = Fix { ..last, latitude: last.latitude + Degrees.units(rng.between(1, 50_000)) }
    next.time += 40us * distance(last, next)
    expect can_reach(last, next, 90)
      and not can_reach(last, Fix { ..next, time: next.time - 1us }, 90)
    expect fixes.all(earlier => can_reach(earlier, next, 90))
    fixes.push(next)
  }
}
