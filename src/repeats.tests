// These tests call the real Go code.
import random
import time
import ./helpers { Spot, csv_header }

fn row(id: Str, fix: Fix) -> Text {
  "{id},jakarta,{time.format(fix.time)},{fix.latitude},{fix.longitude}\n"
}

// The same record, in Jakarta's time zone, and with its coordinates as floats to many places.
fn respelled_row(id: Str, fix: Fix, places: Size) -> Text {
  local_time = time.format(fix.time + 7h).replace("Z", "+07:00")
  latitude = fixes.to_float(fix.latitude).to_fixed(places)
  longitude = fixes.to_float(fix.longitude).to_fixed(places)
  "\"{id}\", jakarta,{local_time},{latitude},{longitude}\r\n"
}

test "rows that are repeated, shuffled and spelled another way give the same new fares" (
  spots: List<(Bool, Spot)>,
  region: Region?,
  percent: Percent,
  seed: u8,
) {
  var rng = random.new(seed), text = copy csv_header, resent = List<Text>()
  for (is_first_trip, spot) in spots {
    (id, fix) = (if is_first_trip { "a" } else { "b" }, spot.fix(100, 900))
    text.add(row(id, fix))
    for _ in 0..rng.between(1, 3) { resent.push(respelled_row(id, fix, rng.between(7, 20))) }
  }

  rng.shuffle(edit resent)
  (once, again) = compare_both(text, csv_header + resent.join(""), region, percent)
  expect new_fares(once) == new_fares(again)
}

fn new_fares(comparisons: [Comparison]) -> List<Text> {
  comparisons.map(compared => "{compared.id} {compared.new_bill}").sorted()
}
