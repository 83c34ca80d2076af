import ./helpers { Spot, at, track }

expect longest([], 90).is_empty()

test "a clean ride is kept whole" {
  ride = track([0, 10, 20, 20, 40])
  expect longest(ride, 90) == ride
}

test "a jump is dropped, even if it's first or last" {
  position = each(0..5)
  var ride = track([0, 10, 20, 30, 40])
  ride[position] = at(position, 5000)
  expect longest(ride, 90) == ride[..position] + ride[position + 1..]
}

test "of two places at one time, the one that makes the shorter ride is kept" {
  expect longest([at(0, 0), at(1, 10, -9), at(1, 10), at(1, 10, 9), at(2, 20)], 90)
    == track([0, 10, 20])
}

test "a phone that freezes and catches up loses only the fixes that it has to" {
  expect longest(track([0, 0, 0, 0, 0, 0, 60, 70, 80, 90]), 90).map(fix => fix.time.seconds())
    == [0, 1, 2, 3, 6, 7, 8, 9]
}

// More fixes come first, and then less distance.
fn rank(chain: [Fix]) -> (Int, Int) {
  var millimeters = 0
  for i in 1..chain.size { millimeters += distance(chain[i - 1], chain[i]) }
  (-chain.size, millimeters)
}

test "no subset of the fixes makes a better chain" (spots: [Spot; 9]) {
  sorted = spots.map(spot => spot.fix(1, 10)).sorted()
  var best = rank([])
  for subset in 0..1 << sorted.size {
    var chain = List<Fix>(), is_possible = true
    for i, fix in sorted {
      if (subset >> i) & 1 == 0 { continue }
      if chain.last() is some(last) and not can_reach(last, fix, 90) { is_possible = false }
      chain.push(fix)
    }

    if is_possible { best = min(best, rank(chain)) }
  }

  expect rank(longest(sorted, 90)) == best
}
