// Decides what to refund for a trip now, and whether a person should look at it.
import ./blind { Distances, Pace, Stretch }
import ./comparison { Bill }
import ./explanation
import ./measurement { Measurement }
import ./regions { Region, SpeedLimit }
import ./trips { Entry, InvalidLine, Trip }
import ./winding { Percent }

// In rupiah. What was paid is worked out from the file, so a damaged one can make a refund any
// size.
const max_refund = 100_000

// In rupiah.
pub type Tolerance = Int where 0 <= it

pub data Terms { pace: Pace, tolerance: Tolerance, winding: Percent = 0 }

// Nothing can be proved of the Go tariff, so this checks that it charged no less for going further.
pub data Bills { paid: Bill, low: Bill, new: Bill, high: Bill }
  where low.rupiah <= new.rupiah <= high.rupiah

// The lines on which a blind stretch's earlier and later records first appear.
pub data Lines { earlier: Size, later: Size }

pub type Reason =
  | doubtful_fare  // what's owed could be off by more than the tolerance
  | large_refund   // the refund is too large to pay unseen, whether or not the fare is in doubt

// What a person is asked to look at, and what's refunded in the meantime.
pub data Review { reason: Reason, refund: Int, blind_stretches: List<Lines> }

pub type Decision = keep | refund(rupiah: Int) | review(Review)

pub data Settlement { id: Text, region: Region, bills: Bills, decision: Decision }

pub type Outcome = settled(Settlement) | invalid(id: Text, first_bad: InvalidLine)

spec fn overpaid(bills: Bills, fare: Int) -> Int { max(bills.paid.rupiah - fare, 0) }

// What's paid out now.
pub spec fn refund_of(decision: Decision) -> Int {
  match decision {
    :keep => 0
    :refund(rupiah) => rupiah
    :review(review) => review.refund
  }
}

spec fn is_decided(decision: Decision, bills: Bills, tolerance: Int) -> Bool {
  at_new = overpaid(bills, bills.new.rupiah)
  (at_low, at_high) = (overpaid(bills, bills.low.rupiah), overpaid(bills, bills.high.rupiah))
  is_in_doubt = (at_low - at_new).abs() > tolerance or (at_high - at_new).abs() > tolerance
  due = if is_in_doubt { at_high } else { at_new }
  is_large = due > 100_000
  refund_of(decision) == (if is_large { 0 } else { due })
    and if is_in_doubt or is_large {
      decision is :review(review) and (review.reason == :large_refund) == is_large
    } else if due > 0 {
      decision is :refund(_)
    } else {
      decision is :keep
    }
}

// Whatever the rule is, the rider is charged no more, nothing would have to be asked back, and no
// file, however damaged, pays out over Rp100,000 on a trip.
pub spec fn is_safe_to_pay(settled: Settlement) -> Bool {
  refund = refund_of(settled.decision)
  left = settled.bills.paid.rupiah - refund
  refund == 0
    or (0 < refund <= 100_000
      and left >= settled.bills.new.rupiah
      and if settled.decision is :review(_) { left >= settled.bills.high.rupiah })
}

// The low and high distances of a measured trip.
pub spec fn distances_of(
  measured: Measurement,
  limit: SpeedLimit,
  percent: Percent,
  pace: Pace,
) -> Distances? {
  if winding.distance_of(measured, limit, percent) is none { return none }
  allowance = winding.allow(measured, limit, percent)
  if not (blind.stretches(measured) returns _) { return none }
  found = blind.stretches(measured)
  if not (winding.with_gains(found, allowance.gains) returns _) { return none }
  wound = winding.with_gains(found, allowance.gains)
  if not (blind.distances(allowance.millimeters, wound, pace) returns _) { return none }
  blind.distances(allowance.millimeters, wound, pace)
}

// The three distances are those of all the trip's fixes, under its region's limit.
spec fn are_measured(bills: Bills, trip: Trip, terms: Terms) -> Bool {
  (sent, limit) = (trip.fixes(), trip.region.speed_limit)
  measurement.measure(sent, limit) returns _
    and winding.distance_of(measurement.measure(sent, limit), limit, terms.winding)
      == bills.new.millimeters
    and distances_of(measurement.measure(sent, limit), limit, terms.winding, terms.pace)
      is some(distances)
    and (bills.low.millimeters, bills.high.millimeters) == (distances.low, distances.high)
}

// This speaks of no other trip.
spec fn is_settlement_of(settled: Settlement, trip: Trip, terms: Terms) -> Bool {
  bills = settled.bills
  settled.id == trip.id
    and settled.region == trip.region
    and comparison.is_summed(bills.paid, trip)
    and are_measured(bills, trip, terms)
    and comparison.is_priced(bills.paid, trip.region)
    and comparison.is_priced(bills.low, trip.region)
    and comparison.is_priced(bills.new, trip.region)
    and comparison.is_priced(bills.high, trip.region)
    and is_decided(settled.decision, bills, terms.tolerance)
}

spec fn is_outcome_of(outcome: Outcome, entry: Entry, region: Region?, terms: Terms) -> Bool {
  match entry {
    :valid(trip) => outcome is :settled(settled)
      and is_settlement_of(settled, Trip { ..trip, region: region else trip.region }, terms)
      and is_safe_to_pay(settled)
    :invalid(id, first_bad) =>
      outcome is :invalid(same_id, same_line) and same_id == id and same_line == first_bad
  }
}

// With a region, every trip is treated as if it had been ridden there.
pub fn settle_all(take entries: List<Entry>, region: Region?, terms: Terms) -> List<Outcome> {
  claim if succeeds { result.size == entries.size }
  claim if succeeds {
    every i, entry in entries { is_outcome_of(result[i], entry, region, terms) }
  }

  var outcomes = List<Outcome>()
  for entry in take entries {
    outcomes.push(match take entry {
      :valid(trip) => :settled(settle(Trip { ..trip, region: region else trip.region }, terms))
      :invalid(id, first_bad) => :invalid(id, first_bad)
    })
  }

  outcomes
}

pub fn settle(trip: Trip, terms: Terms) -> Settlement {
  claim if succeeds {
    is_settlement_of(result, trip, terms) and is_safe_to_pay(result)
  }

  claim if succeeds {
    result.bills.low.millimeters <= result.bills.new.millimeters <= result.bills.high.millimeters
  }

  sent = trip.fixes()
  measured = measurement.measure(sent, trip.region.speed_limit)
  allowance = winding.allow(measured, trip.region.speed_limit, terms.winding)
  stretches = winding.with_gains(blind.stretches(measured), allowance.gains)
  distances = blind.distances(allowance.millimeters, stretches, terms.pace)
  bills = Bills {
    paid: comparison.bill_every_hop(trip.region, sent),
    low: comparison.bill(trip.region, distances.low),
    new: comparison.bill(trip.region, allowance.millimeters),
    high: comparison.bill(trip.region, distances.high),
  }

  decision = decide(bills, terms.tolerance, () => lines_of(stretches, trip))
  Settlement { id: trip.id, region: trip.region, bills, decision }
}

// Finding the lines of the blind stretches takes time, so it's only done for a review.
fn decide(bills: Bills, tolerance: Tolerance, find_lines: fn() -> List<Lines>) -> Decision {
  claim is_decided(result, bills, tolerance)

  (most, owed, least) =
    (bills.owed_at(bills.low), bills.owed_at(bills.new), bills.owed_at(bills.high))
  is_in_doubt = most - owed > tolerance or owed - least > tolerance
  refund = if is_in_doubt { least } else { owed }
  if refund > max_refund {
    :review(Review { reason: :large_refund, refund: 0, blind_stretches: find_lines() })
  } else if is_in_doubt {
    :review(Review { reason: :doubtful_fare, refund, blind_stretches: find_lines() })
  } else if refund > 0 {
    :refund(refund)
  } else {
    :keep
  }
}

fn Bills.owed_at(self, bill: Bill) -> Int { max(@paid.rupiah - bill.rupiah, 0) }

fn lines_of(stretches: [Stretch], trip: Trip) -> List<Lines> {
  first_lines = explanation.first_lines_of(trip.records)
  stretches.map(stretch => Lines {
    earlier: first_lines[stretch.from],
    later: first_lines[stretch.to],
  })
}
