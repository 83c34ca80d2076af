import ./helpers { at }

test "a standstill lasts until the phone is over 30 m from where it began" {
  fixes = [at(0, 0), at(10, 29), at(20, -29), at(30, 31), at(40, 0)]
  expect last_position(fixes, 0, none, 90) == 2
}

test "a pause of under 20 seconds isn't one" {
  expect last_position([at(0, 0), at(19, 5), at(30, 100)], 0, none, 90) == 0
}

test "a trip can end in one" {
  fixes = [at(0, 0), at(10, 100), at(20, 105), at(30, 95)]
  expect last_position(fixes, 0, none, 90) == 0
  expect last_position(fixes, 1, none, 90) == 3
  expect last_position(fixes, 3, none, 90) == 3
}

test "a long stop takes a minute in which no two fixes are over 60.1 m apart" {
  expect next_long_stop([at(0, 30), at(30, -30), at(60, 30)], 0)
    == LongStop { first: 0, center: 2, last: 2 }
  expect next_long_stop([at(0, 30), at(30, -30), at(59, 30)], 0) is none
  expect next_long_stop([at(0, 0), at(20, 31), at(40, -30), at(60, 0)], 0) is none
}

test "it lasts until the phone is over 60.1 m from where that minute ended" {
  fixes = [at(0, -200), at(10, -85), at(40, -30), at(70, -30), at(80, 30), at(90, 31)]
  expect next_long_stop(fixes, 0) == LongStop { first: 1, center: 3, last: 4 }
}

test "a short stop ends where a long one begins" {
  fixes = [at(0, -55), at(10, -55), at(20, -30), at(50, 30), at(80, -30), at(90, 200)]
  long_stop = next_long_stop(fixes, 0)
  expect last_position(fixes, 0, long_stop, 90) == 1
  expect last_position(fixes, 2, long_stop, 90) == 4
}
