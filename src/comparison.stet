// Prices a trip's old and new distances under the same tariff.
import ./explanation { Cause, Finding }
import ./fixes { Fix, path_length }
import ./legacy { Legacy, Point }
import ./measurement
import ./regions { Region }
import ./timeline { Timeline }
import ./trips { Trip }
import ./winding { Percent }

pub data Bill { millimeters: Int, rupiah: Int }

// What correcting for one cause did to the fare.
pub data Change { cause: Cause, rupiah: Int, findings: List<Finding> }

pub data Comparison {
  id: Text,
  region: Region,
  old_bill: Bill,
  new_bill: Bill,
  timeline: Timeline,
  changes: List<Change>,
}

// The Go module was asked what this region charges for this distance, and that was its answer.
pub spec fn charges(region: Region, millimeters: Int, rupiah: Int) -> Bool {
  any Legacy.fare(name, asked) returned answer {
    name == region.name and asked == millimeters and answer == rupiah
  }
}

pub spec fn is_priced(bill: Bill, region: Region) -> Bool {
  charges(region, bill.millimeters, bill.rupiah)
}

// The Go module was asked to sum the trip's fixes, in the file's order, and that's the distance.
pub spec fn is_summed(bill: Bill, trip: Trip) -> Bool {
  any Legacy.distance(points) returned millimeters {
    identical(points, trip.fixes().map(Point.from_fix)) and millimeters == bill.millimeters
  }
}

// The new bill and the timeline are those of all the trip's fixes, under its region's limit.
pub spec fn is_measured(compared: Comparison, trip: Trip, percent: Percent) -> Bool {
  (sent, limit) = (trip.fixes(), trip.region.speed_limit)
  measurement.measure(sent, limit) returns _
    and winding.distance_of(measurement.measure(sent, limit), limit, percent)
      == compared.new_bill.millimeters
    and identical(compared.timeline, measurement.measure(sent, limit).timeline)
}

pub spec fn is_comparison_of(compared: Comparison, trip: Trip, percent: Percent) -> Bool {
  compared.id == trip.id
    and compared.region == trip.region
    and is_summed(compared.old_bill, trip)
    and is_priced(compared.old_bill, trip.region)
    and is_measured(compared, trip, percent)
    and is_priced(compared.new_bill, trip.region)
}

spec fn total_length(changes: [Change]) -> Int {
  changes.sum(change => explanation.total(change.findings))
}

// The changes lead from the old fare to the tariff for the distance that their findings lead to.
spec fn are_priced(changes: [Change], old_bill: Bill, region: Region) -> Bool {
  charges(
    region,
    old_bill.millimeters + total_length(changes),
    old_bill.rupiah + changes.sum(change => change.rupiah),
  )
}

// With a region, every trip is treated as if it had been ridden there.
pub fn compare_all(
  take all_trips: List<Trip>,
  region: Region?,
  percent: Percent,
) -> List<Comparison> {
  claim if succeeds { result.size == all_trips.size }
  claim if succeeds {
    every i, trip in all_trips {
      is_comparison_of(result[i], Trip { ..trip, region: region else trip.region }, percent)
    }
  }

  var comparisons = List<Comparison>()
  for trip in take all_trips {
    comparisons.push(compare(Trip { ..trip, region: region else trip.region }, percent))
  }

  comparisons
}

pub fn compare(trip: Trip, percent: Percent = 0) -> Comparison {
  claim if succeeds { is_comparison_of(result, trip, percent) }

  // The findings lead from the sum of every hop to the new distance.
  claim if succeeds and explanation.are_on_separate_lines(trip.records) {
    path_length(explanation.fixes_of(trip.records)) + total_length(result.changes)
      == result.new_bill.millimeters
  }

  claim if succeeds { are_priced(result.changes, result.old_bill, trip.region) }

  sent = trip.fixes()
  measured = measurement.measure(sent, trip.region.speed_limit)
  allowance = winding.allow(measured, trip.region.speed_limit, percent)
  findings = explanation.explain(trip.records, measured, allowance.gains)
  old_bill = bill_every_hop(trip.region, sent)
  Comparison {
    id: trip.id,
    region: trip.region,
    old_bill,
    new_bill: bill(trip.region, allowance.millimeters),
    timeline: measured.timeline,
    changes: price_findings(trip.region, old_bill, findings),
  }
}

// A tariff has a minimum and rounds, so a distance has no price of its own. Instead the trip is
// priced again after each cause is corrected.
fn price_findings(region: Region, old_bill: Bill, all_findings: [Finding]) -> List<Change> {
  claim if succeeds { total_length(result) == explanation.total(all_findings) }
  claim if succeeds { result.is_empty() or are_priced(result, old_bill, region) }

  groups = all_findings.group_by(finding => finding.cause)
  proof sum_by_groups(
    all_findings,
    finding => finding.cause,
    groups,
    finding => finding.millimeters,
  )
  var changes = List<Change>(), before = old_bill
  for cause, findings in groups {
    invariant before.millimeters == old_bill.millimeters + total_length(changes)
    invariant before.rupiah == old_bill.rupiah + changes.sum(change => change.rupiah)

    after = bill(region, before.millimeters + findings.sum(finding => finding.millimeters))
    changes.push(Change { cause, rupiah: after.rupiah - before.rupiah, findings })
    before = after
  }

  changes
}

// The old calculation, for fixes in the file's order.
pub fn bill_every_hop(region: Region, sent: [Fix]) -> Bill {
  bill(region, Legacy.distance(sent.map(Point.from_fix)))
}

pub fn bill(region: Region, millimeters: Int) -> Bill {
  Bill { millimeters, rupiah: Legacy.fare(region.name, millimeters) }
}
