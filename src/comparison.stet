// Prices a trip's old and new distances under the same tariff.
import ./legacy { Legacy, Point }
import ./measurement
import ./regions { Region }
import ./timeline { Timeline }
import ./trips { Trip }

pub data Bill { millimeters: Int, rupiah: Int }
pub data Comparison { id: Text, region: Region, old_bill: Bill, new_bill: Bill, timeline: Timeline }

pub fn compare(trip: Trip) -> Comparison {
  sent = trip.records.map(record => record.fix)
  old_bill = bill(trip.region, Legacy.distance(sent.map(Point.from_fix)))
  measured = measurement.measure(sent, trip.region.speed_limit)
  new_bill = bill(trip.region, measured.millimeters)
  Comparison { id: trip.id, region: trip.region, old_bill, new_bill, timeline: measured.timeline }
}

fn bill(region: Region, millimeters: Int) -> Bill {
  Bill { millimeters, rupiah: Legacy.fare(region.name, millimeters) }
}
