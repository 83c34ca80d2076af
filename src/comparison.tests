// These tests call the real Go code.
import ./fixes { Fix }
import ./helpers { Spot, at, trip_of }

test "the region sets both the speed limit and the tariff" {
  // This is 5 km at 100 km/h, which is plausible in Makassar but not in Bandung.
  sent = [at(0, 0), at(180, 5000)]
  expect compare(trip_of(:makassar, sent)).new_bill.rupiah == 12_000
  expect compare(trip_of(:bandung, sent)).old_bill.rupiah == 10_000
  expect compare(trip_of(:bandung, sent)).new_bill == Bill { millimeters: 0, rupiah: 8000 }
}

test "a trip with nothing wrong in it costs what it did before" (
  region: Region,
  turns: List<Spot>,
  percent: Percent,
) {
  // Each hop takes 20 seconds, and is from 200 m to 341 m long.
  var sent: List<Fix> = [at(0, 0)], east = 0
  for i, turn in turns {
    east += 200 + 10 * turn.east
    sent.push(at(20 * (i + 1), east, 10 * turn.north))
  }

  compared = compare(trip_of(region, sent), percent)
  expect compared.new_bill == compared.old_bill
}

test "repeating a record never changes the new fare" (
  first: Spot,
  spots: List<Spot>,
  pick: u8,
  place: u8,
) {
  var sent = ([first] + spots).map(spot => spot.fix(60, 900))
  before = compare(trip_of(:jakarta, sent))
  sent.insert(Int(place) % (sent.size + 1), sent[Int(pick) % sent.size])
  expect compare(trip_of(:jakarta, sent)).new_bill == before.new_bill
}

test "records that arrive in order never cost more than they did" (first: Spot, spots: List<Spot>) {
  (seconds_apart, meters_apart) = each((10, 5), (60, 900))
  sent = ([first] + spots).map(spot => spot.fix(seconds_apart, meters_apart)).sorted()
  compared = compare(trip_of(:jakarta, sent))
  expect compared.new_bill.millimeters <= compared.old_bill.millimeters
  expect compared.new_bill.rupiah <= compared.old_bill.rupiah
}

test "the causes add up to the difference in the fare" (
  first: Spot,
  spots: List<Spot>,
  percent: Percent,
) {
  (seconds_apart, meters_apart) = each((10, 5), (60, 900), (200, 900))
  sent = ([first] + spots).map(spot => spot.fix(seconds_apart, meters_apart))
  compared = compare(trip_of(:jakarta, sent), percent)
  expect compared.old_bill.rupiah + compared.changes.sum(change => change.rupiah)
    == compared.new_bill.rupiah
}

test "each cause gets what it changes after those before it" {
  // A repeat adds 6 km, a jump 20 km and a long gap 3 km, in the opposite order in the file.
  ride = [at(-1000, -3000), at(0, 0), at(150, 3000), at(160, 13_000), at(170, 3000), at(320, 6000)]
  compared = compare(trip_of(:bandung, ride + [at(0, 0)]))
  expect compared.changes.map(change => (change.cause, change.rupiah))
    == [(Cause.repeat, -12_000), (Cause.jump, -40_000), (Cause.blackout, -6000)]
}

test "each fare is the region's tariff for its distance" (
  region: Region,
  first: Spot,
  spots: List<Spot>,
) {
  sent = ([first] + spots).map(spot => spot.fix(200, 900))
  compared = compare(trip_of(region, sent))
  for priced in [compared.old_bill, compared.new_bill] {
    expect priced.rupiah == Legacy.fare(region.name, priced.millimeters)
  }
}

test "a higher percentage never lowers the new fare, and changes nothing but the winding" (
  region: Region,
  first: Spot,
  spots: List<Spot>,
  one: Percent,
  other: Percent,
) {
  (seconds_apart, meters_apart) = each((60, 900), (200, 900))
  trip = trip_of(region, ([first] + spots).map(spot => spot.fix(seconds_apart, meters_apart)))
  (straight, lower, higher) =
    (compare(trip), compare(trip, min(one, other)), compare(trip, max(one, other)))
  expect straight.new_bill.rupiah <= lower.new_bill.rupiah <= higher.new_bill.rupiah
  expect (higher.old_bill, higher.timeline) == (straight.old_bill, straight.timeline)
  expect higher.changes.filter(change => change.cause != :winding) == straight.changes
}
