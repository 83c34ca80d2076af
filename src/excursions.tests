import ./helpers { at }

// A ride east at 5 m/s, with a fix each second.
fn ride(from: Int, to: Int) -> List<Fix> {
  List.filled_by(to - from, i => at(from + i, 5 * (from + i)))
}

// A phone that says it's at a tower, give or take 50 m.
fn tower(from: Int, to: Int, north: Int = 3000) -> List<Fix> {
  List.filled_by(to - from, i => at(from + i, 2000 + i % 2 * 50, north))
}

expect remove([], 90).is_empty()

test "a stay at a tower is removed, however long it would take to ride there" {
  back = 400 + each(1, 30, 500)
  expect remove(ride(0, 400) + tower(400, back) + ride(back, 1300), 90)
    == ride(0, 400) + ride(back, 1300)
}

test "so is a stay at one tower and then another" {
  stays = tower(400, 650) + tower(650, 900, north: -2000)
  expect remove(ride(0, 400) + stays + ride(900, 1300), 90) == ride(0, 400) + ride(900, 1300)
}

test "so is a stay that a few good fixes interrupt" {
  stays = tower(400, 600) + ride(600, 605) + tower(605, 800)
  kept = remove(ride(0, 400) + stays + ride(800, 1300), 90)
  expect kept.all(fix => fix.latitude == 0) and kept.size >= 900
}

test "the ride between two jumps to one tower is kept" {
  fixes = tower(0, 1) + ride(1, 100) + tower(100, 101)
  expect remove(fixes, 90) == fixes
}

test "a wrong first fix doesn't take the start of the ride with it" {
  expect remove(tower(0, 1) + ride(1, 200) + tower(200, 201) + ride(201, 900), 90)
    == tower(0, 1) + ride(1, 200) + ride(201, 900)
}

test "the ride between two times that a phone catches up is kept" {
  lagging = ride(0, 900).map(fix => {
    second = fix.time.seconds()
    at(second, 5 * second + 300 * (second / 300))
  })

  expect remove(lagging, 90) == lagging
}

// After the stay, each spike is within reach of the ride before it, and has few fixes to outnumber.
test "spikes after a stay at a tower don't take the ride between them" {
  var fixes = ride(0, 400) + tower(400, 700)
  var good = ride(0, 400)
  for start in 700..1500 by 10 {
    fixes += ride(start, start + 9) + tower(start + 9, start + 10, north: -3000)
    good += ride(start, start + 9)
  }

  expect remove(fixes + ride(1500, 1510), 90) == good + ride(1500, 1510)
}

test "a stay is removed if it's longer than the ride around it" {
  expect remove(ride(0, 100) + tower(100, 500) + ride(500, 600), 90)
    == ride(0, 100) + ride(500, 600)
}

test "a wait between two spikes is kept" {
  waiting = List.filled_by(600, i => at(i + 1, 0))
  fixes = tower(0, 1) + waiting + tower(601, 602, north: each(3000, -3000))
  expect remove(fixes, 90) == fixes
}
