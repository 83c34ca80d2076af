import ./helpers { at }

test "a standstill lasts until the phone is over 30 m from where it began" {
  fixes = [at(0, 0), at(10, 29), at(20, -29), at(30, 31), at(40, 0)]
  expect last_position(fixes, 0, 90) == 2
}

test "a pause of under 20 seconds isn't one" {
  expect last_position([at(0, 0), at(19, 5), at(30, 100)], 0, 90) == 0
}

test "a trip can end in one" {
  fixes = [at(0, 0), at(10, 100), at(20, 105), at(30, 95)]
  expect last_position(fixes, 0, 90) == 0
  expect last_position(fixes, 1, 90) == 3
  expect last_position(fixes, 3, 90) == 3
}
