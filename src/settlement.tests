// These tests call the real Go code.
import random
import ./fixes { Fix }
import ./helpers { Spot, at, csv_header, trip_of }

fn decision_at(paid: Int, low: Int, new: Int, high: Int, tolerance: Int = 2000) -> Decision {
  bills = Bills { paid: costing(paid), low: costing(low), new: costing(new), high: costing(high) }
  decide(bills, tolerance, () => [])
}

fn review(reason: Reason, refund: Int) -> Decision {
  :review(Review { reason, refund, blind_stretches: [] })
}

fn costing(rupiah: Int) -> Bill { Bill { millimeters: 0, rupiah } }

test "what's owed at the new fare is refunded, and nobody is charged more" {
  expect decision_at(16_500, 16_000, 16_000, 16_000) == :refund(500)
  expect decision_at(16_000, 16_000, 16_000, 16_000) == :keep
  expect decision_at(10_500, 16_000, 16_000, 16_000) == :keep
}

test "a trip is in review if what's owed could be over the tolerance more or less" {
  expect decision_at(30_000, 14_000, 16_000, 18_000) == :refund(14_000)
  expect decision_at(30_000, 13_999, 16_000, 18_000) == review(:doubtful_fare, 12_000)
  expect decision_at(30_000, 14_000, 16_000, 18_001) == review(:doubtful_fare, 11_999)
  expect decision_at(30_000, 16_000, 16_000, 16_000, tolerance: 0) == :refund(14_000)
  expect decision_at(30_000, 16_000, 16_000, 16_500, tolerance: 0) == review(:doubtful_fare, 13_500)
}

test "a doubt about the fare only counts as far as it changes what's owed" {
  expect decision_at(18_000, 16_000, 16_000, 90_000) == :refund(2000)
  expect decision_at(18_500, 16_000, 16_000, 90_000) == review(:doubtful_fare, 0)
  expect decision_at(12_500, 10_500, 16_000, 16_000) == :keep
  expect decision_at(13_000, 10_500, 16_000, 16_000) == review(:doubtful_fare, 0)
}

test "it's the refund that would be paid that mustn't be over Rp100,000, whatever the tolerance" {
  expect decision_at(116_000, 16_000, 16_000, 16_000) == :refund(100_000)
  expect decision_at(116_001, 16_000, 16_000, 16_000, tolerance: each(0, 1_000_000))
    == review(:large_refund, 0)
  expect decision_at(120_000, 16_000, 16_000, 20_000) == review(:doubtful_fare, 100_000)
  expect decision_at(120_001, 16_000, 16_000, 20_000) == review(:large_refund, 0)
}

const usual_terms = Terms { pace: 25, tolerance: 2000 }

test "a record with the wrong date holds the whole refund for review" {
  stray = at(each(-86_400, -60_000_000_000, 250_000_000_000), 9000)
  settled = settle(trip_of(:jakarta, [stray, at(0, 0), at(30, 300), at(60, 600)]), usual_terms)
  expect settled.bills.paid.rupiah == 25_500 and settled.bills.new.rupiah == 10_500
  expect settled.decision is :review(Review { refund: 0, .. })
}

test "a trip has compare's fares, and its refund leaves the driver at least the new one" (
  region: Region,
  first: Spot,
  spots: List<Spot>,
  terms: Terms,
) {
  (seconds_apart, meters_apart) = each((60, 900), (200, 900))
  trip = trip_of(region, ([first] + spots).map(spot => spot.fix(seconds_apart, meters_apart)))
  (settled, compared) = (settle(trip, terms), comparison.compare(trip, terms.winding))
  expect (settled.bills.paid, settled.bills.new) == (compared.old_bill, compared.new_bill)

  (refund, floor) = match settled.decision {
    :keep => (0, settled.bills.new)
    :refund(rupiah) => (rupiah, settled.bills.new)
    :review(to_see) => (to_see.refund, settled.bills.high)
  }

  expect 0 <= refund <= max(compared.old_bill.rupiah - floor.rupiah, 0)

  // A review's note is never empty.
  expect settled.decision is not :review(Review { reason: :doubtful_fare, blind_stretches: [], .. })
}

test "repeats, copies and the order of records never change the low and high fares" (
  first: Spot,
  spots: List<Spot>,
  terms: Terms,
  seed: u8,
) {
  // The five updates at the end are each sent again, so that they have copies.
  updates = List.filled_by(5, i => at(3000 + 100 * i, 20_000 + 600 * i))
  plain = ([first] + spots).map(spot => spot.fix(200, 900)) + updates
  var rng = random.new(seed), resent = copy plain
  for update in updates {
    resent.push(Fix { ..update, time: update.time + 1s * rng.between(1, 99) })
  }

  for _ in 0..5 { resent.push(resent[rng.below(resent.size)]) }
  rng.shuffle(edit resent)

  once = settle(trip_of(:jakarta, plain), terms).bills
  again = settle(trip_of(:jakarta, resent), terms).bills
  expect (once.low, once.new, once.high) == (again.low, again.new, again.high)
}

type Id = a | b | c
type Flaw = bad_region | other_region | bad_time | bad_place

fn row_of(id: Id, spot: Spot, flaw: Flaw?) -> Text {
  fix = spot.fix(200, 900)
  match flaw {
    none => "{id},jakarta,{fix.time},{fix.latitude},{fix.longitude}\n"
    some(:bad_region) => "{id},solo,{fix.time},{fix.latitude},{fix.longitude}\n"
    some(:other_region) => "{id},bandung,{fix.time},{fix.latitude},{fix.longitude}\n"
    some(:bad_time) => "{id},jakarta,noon,{fix.latitude},{fix.longitude}\n"
    some(:bad_place) => "{id},jakarta,{fix.time},,\n"
  }
}

fn outcomes_of(rows: [Text]) -> List<Outcome> {
  text = csv_header + rows.join("")
  settle_all(trips.read(text, :spoils_its_trip), none, usual_terms)
}

test "each trip is settled as it is alone, in the order of first rows" (
  rows: List<(Id, Spot, Flaw?)>,
) {
  // Trip a has no flaws, so that it's often long. Blank lines keep each row on its own line.
  written = rows.map(((id, spot, flaw)) => row_of(id, spot, if id == :a { none } else { flaw }))
  var alone = List<Outcome>()
  for id in Set.of(rows.map(row => row.0)) {
    alone.append(outcomes_of(written.map(row => if row.starts_with(id.name) { row } else { "\n" })))
  }

  expect outcomes_of(written) == alone
}
