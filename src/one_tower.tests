import ./helpers { at }
import ./runs { split_at_jumps }
import ./stays { remove, tower }

// The ride's hops are 200 m, and each `t` is a fix at the tower.
fn flickers(pattern: Str) -> List<Fix> {
  List.filled_by(pattern.size, i => if pattern[i] == 't' {
    at(20 * i, 1000, 3000)
  } else {
    at(20 * i, 200 * i)
  })
}

fn has_one_tower(fixes: [Fix]) -> Bool { other_runs(split_at_jumps(fixes, 90), 90) is not none }

test "the rule for one tower needs a third of the fixes, and no other jump" {
  expect has_one_tower(flickers("t.tt.tt.t"))
  expect not has_one_tower(flickers("t.tt.tt.tt"))
  expect not has_one_tower(flickers("t.t..t..") + [at(160, 9000)])
  expect not has_one_tower(flickers("t.t..t..t") + [at(180, 9000)])
}

test "the tower's fixes have to be within 250 m of the first, and the others mustn't be" {
  expect has_one_tower(flickers("t...t...") + [at(160, 1000, 3250)])
  expect not has_one_tower(flickers("t...t...") + [at(160, 1000, 3251)])
  expect not has_one_tower([at(0, 0), at(20, 1000, 3000), at(40, 0, 250), at(60, 1000, 3000)])
  expect has_one_tower([at(0, 0), at(20, 1000, 3000), at(40, 0, 251), at(60, 1000, 3000)])
}

test "with under a third of the fixes, the rule for one tower needs one visit and 30 seconds each side" {
  (pickup, drop_off) = ([at(0, 0), at(30, 0)], [at(600, 5000), at(630, 5000)])
  visit = tower(31, 600)
  expect remove(pickup + visit + drop_off, 90) == pickup[..] + drop_off
  expect not has_one_tower([at(1, 0), at(30, 0)] + visit + drop_off)
  expect not has_one_tower(pickup + visit + [at(600, 5000), at(629, 5000)])
  expect not has_one_tower(pickup + visit + drop_off + tower(631, 632))
  expect not has_one_tower(tower(-1, 0) + pickup + visit + drop_off)
}
