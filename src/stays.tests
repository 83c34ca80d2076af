import ./helpers { at }

// A ride east at 5 m/s, with a fix each second.
fn ride(from: Int, to: Int) -> List<Fix> {
  List.filled_by(to - from, i => at(from + i, 5 * (from + i)))
}

// A phone that says it's at a tower, give or take 50 m.
pub fn tower(from: Int, to: Int, north: Int = 3000) -> List<Fix> {
  List.filled_by(to - from, i => at(from + i, 2000 + i % 2 * 50, north))
}

// This leaves any stay at an end where it is.
fn without_excursions(fixes: [Fix]) -> List<Fix> {
  var runs = split_at_jumps(fixes, 90)
  excursions.remove(edit runs, proof_only(fixes), 90)
  runs.flat_map(run => run.fixes)
}

expect remove([], 90).is_empty()

test "a stay at a tower is removed, however long it would take to ride there" {
  back = 400 + each(1, 30, 500)
  expect remove(ride(0, 400) + tower(400, back) + ride(back, 1300), 90)
    == ride(0, 400) + ride(back, 1300)
}

test "a stay at one tower and then another is removed" {
  stays = tower(400, 650) + tower(650, 900, north: -2000)
  expect remove(ride(0, 400) + stays + ride(900, 1300), 90) == ride(0, 400) + ride(900, 1300)
}

test "a stay that a few good fixes interrupt is removed" {
  stays = tower(400, 600) + ride(600, 605) + tower(605, 800)
  kept = remove(ride(0, 400) + stays + ride(800, 1300), 90)
  expect kept.all(fix => fix.latitude == 0) and kept.size >= 900
}

test "a stay with a burst of spikes to as many as 20 places is removed" {
  burst = List.filled_by(20, i => at(550 + i, 0, -20_000 * (i + 1)))
  stay = tower(400, 550) + burst + tower(570, 720)
  expect remove(ride(0, 400) + stay + ride(720, 1300), 90) == ride(0, 400) + ride(720, 1300)
}

test "the ride between two jumps to one tower is kept" {
  fixes = tower(0, 1) + ride(1, 100) + tower(100, 101)
  expect without_excursions(fixes) == fixes
  expect remove(fixes, 90) == ride(1, 100)
}

test "a wrong first fix doesn't take the start of the ride with it" {
  expect without_excursions(tower(0, 1) + ride(1, 200) + tower(200, 201) + ride(201, 900))
    == tower(0, 1) + ride(1, 200) + ride(201, 900)
}

test "the ride between two times that a phone catches up is kept" {
  lagging = ride(0, 900).map(fix => {
    second = fix.time.seconds()
    at(second, 5 * second + 300 * (second / 300))
  })

  expect remove(lagging, 90) == lagging
}

// After the stay, each spike is within reach of the ride before it, and has few fixes to outnumber.
test "spikes after a stay at a tower don't take the ride between them" {
  var fixes = ride(0, 400) + tower(400, 700)
  var good = ride(0, 400)
  for start in 700..1500 by 10 {
    fixes += ride(start, start + 9) + tower(start + 9, start + 10, north: -3000)
    good += ride(start, start + 9)
  }

  expect remove(fixes + ride(1500, 1510), 90) == good + ride(1500, 1510)
}

test "a stay is removed if it's longer than the ride around it" {
  expect remove(ride(0, 100) + tower(100, 500) + ride(500, 600), 90)
    == ride(0, 100) + ride(500, 600)
}

test "a wait between two spikes is kept" {
  waiting = List.filled_by(600, i => at(i + 1, 0))
  fixes = tower(0, 1) + waiting + tower(601, 602, north: each(3000, -3000))
  expect remove(fixes, 90) == fixes
}

test "a stay at an end is removed, however long it lasts, and a wait before its jump is kept" {
  size = each(1, 30, 5000)
  waiting = List.filled_by(600, i => at(100 + i, 500))
  expect remove(tower(-size, 0) + ride(0, 100), 90) == ride(0, 100)
  expect remove(ride(0, 100) + waiting + tower(700, 700 + size), 90) == ride(0, 100) + waiting
}

test "a stay at an end can spread over 250 m, and no more" {
  stay = [at(100, 0, 3000), at(120, 0, 3250)]
  expect fixes.distance(stay[0], stay[1]) == 250_000
  expect remove(ride(0, 100) + stay, 90) == ride(0, 100)

  second_ride = [at(100, 0, 3000), at(120, 0, 3251)]
  expect remove(ride(0, 100) + second_ride, 90) == ride(0, 100) + second_ride
}

test "two stays are dropped beyond a ride, and kept if there's no ride to judge them by" {
  stays = tower(100, 110) + tower(110, 120, north: -3000)
  expect remove(ride(0, 100) + stays, 90) == ride(0, 100)
  expect remove(stays + ride(120, 220), 90) == ride(120, 220)
  expect remove(stays, 90) == stays
}

test "spikes near an end don't take the last of the ride, and a stay after that is dropped" {
  spikes = tower(100, 110) + tower(110, 120, north: -3000)
  last = List.filled_by(30, i => at(120 + i, 800))
  stay = tower(150, 150 + each(0, 1, 300), north: 1200)
  expect remove(ride(0, 100) + spikes + last + stay, 90) == ride(0, 100) + spikes + last
}

test "a wait at an end is kept if the jump beside it is taken back" {
  expect remove(ride(0, 100) + tower(100, 400) + ride(400, 420), 90)
    == ride(0, 100) + ride(400, 420)
  expect remove(ride(0, 20) + tower(20, 320) + ride(320, 420), 90) == ride(0, 20) + ride(320, 420)
}

test "an excursion doesn't hide a stay at an end" {
  waiting = List.filled_by(20, i => at(200 + i, 500))
  last_stay = tower(220, 230, north: -3000)
  expect remove(ride(0, 100) + tower(100, 200) + waiting + last_stay, 90) == ride(0, 100) + waiting
}

// With a fix every 20 seconds, the ride goes on too far from the spike for it to be an excursion.
test "a spike doesn't hide a stay at an end, even if it could have been ridden to from there" {
  stay = List.filled_by(100, i => at(20 * (i - 100), -5000))
  waited = each(1, 18)
  rest = List.filled_by(waited, i => at(20 * i, 0))
    + [at(20 * waited, 200, -3000)]
    + List.filled_by(20, i => at(20 * (waited + 1 + i), 400 + 200 * i))
  expect remove(stay + rest, 90) == rest
}
