import ./helpers { at }

test "a run that spreads exactly 250 m is a stay, but not a tight one" {
  (north, is_tight, is_stay) = each((3249, true, true), (3250, false, true), (3251, false, false))
  run = Run { fixes: [at(0, 0, 3000), at(20, 0, north)] }
  expect (run.is_tight_stay(), run.is_stay()) == (is_tight, is_stay)
  expect begins_ride(run.fixes, 0, 90) == not is_stay
}
