// Prices a trip.
import ./fixes { Fix }
import ./legacy { Legacy, Point }
import ./regions { Region }
import ./trips { Trip }

pub data Bill { millimeters: Int, rupiah: Int }
pub data Comparison { id: Text, region: Region, old_bill: Bill }

pub fn compare(trip: Trip) -> Comparison {
  sent = trip.records.map(record => record.fix)
  old_bill = bill(trip.region, Legacy.distance(sent.map(to_point)))
  Comparison { id: trip.id, region: trip.region, old_bill }
}

fn bill(region: Region, millimeters: Int) -> Bill {
  Bill { millimeters, rupiah: Legacy.fare(region.name, millimeters) }
}

fn to_point(fix: Fix) -> Point {
  Point { latitude: fixes.to_float(fix.latitude), longitude: fixes.to_float(fix.longitude) }
}
