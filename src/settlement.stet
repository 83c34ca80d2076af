// Decides what to refund for a trip now, and whether a person should look at it.
import ./blind { Pace, Stretch }
import ./comparison { Bill }
import ./explanation
import ./measurement
import ./regions { Region }
import ./trips { Entry, InvalidLine, Trip }

// In rupiah.
pub type Tolerance = Int where 0 <= it

pub data Terms { pace: Pace, tolerance: Tolerance }

// Nothing can be proved of the Go tariff, so this checks that it charged no less for going further.
pub data Bills { paid: Bill, low: Bill, new: Bill, high: Bill }
  where low.rupiah <= new.rupiah <= high.rupiah

pub type Decision = keep | refund | review

// The lines on which a blind stretch's earlier and later records first appear.
pub data Lines { earlier: Size, later: Size }

pub data Settlement {
  id: Text,
  region: Region,
  bills: Bills,
  decision: Decision,
  refund: Int,
  to_review: List<Lines>,  // every blind stretch, if the trip is in review
}

pub type Outcome = settled(Settlement) | invalid(id: Text, first_bad: InvalidLine)

// With a region, every trip is treated as if it had been ridden there.
pub fn settle_all(take entries: List<Entry>, region: Region?, terms: Terms) -> List<Outcome> {
  var outcomes = List<Outcome>()
  for entry in take entries {
    outcomes.push(match take entry {
      :valid(trip) => :settled(settle(Trip { ..trip, region: region else trip.region }, terms))
      :invalid(id, first_bad) => :invalid(id, first_bad)
    })
  }

  outcomes
}

pub fn settle(trip: Trip, terms: Terms) -> Settlement {
  sent = trip.fixes()
  measured = measurement.measure(sent, trip.region.speed_limit)
  stretches = blind.stretches(measured)
  distances = blind.distances(measured.millimeters, stretches, terms.pace)
  bills = Bills {
    paid: comparison.bill_every_hop(trip.region, sent),
    low: comparison.bill(trip.region, distances.low),
    new: comparison.bill(trip.region, measured.millimeters),
    high: comparison.bill(trip.region, distances.high),
  }

  (decision, refund) = decide(bills, terms.tolerance)
  to_review = if decision == :review { lines_of(stretches, trip) } else { List<Lines>() }
  Settlement { id: trip.id, region: trip.region, bills, decision, refund, to_review }
}

// Returns the decision, and the rupiah to refund now.
fn decide(bills: Bills, tolerance: Tolerance) -> (Decision, Int) {
  (most, owed, least) =
    (bills.owed_at(bills.low), bills.owed_at(bills.new), bills.owed_at(bills.high))
  if most - owed > tolerance or owed - least > tolerance { return (:review, least) }
  (if owed > 0 { :refund } else { :keep }, owed)
}

fn Bills.owed_at(self, bill: Bill) -> Int { max(@paid.rupiah - bill.rupiah, 0) }

fn lines_of(stretches: [Stretch], trip: Trip) -> List<Lines> {
  first_lines = explanation.first_lines_of(trip.records)
  stretches.map(stretch => Lines {
    earlier: first_lines[stretch.from],
    later: first_lines[stretch.to],
  })
}
