// What several modules' tests share. Fixes are on a flat map whose origin is on the equator.
import ./fixes { Degrees, Fix }
import ./regions { Region }
import ./trips { Record, Trip }

pub const csv_header = "trip,region,time,latitude,longitude\n"

fn degrees(meters: Int) -> Degrees { Degrees.units(meters * 10_000_000_000 / 111_195_081) }

// A fix that's this many meters from the origin, to within a centimeter or two.
pub fn at(second: Int, east: Int, north: Int = 0) -> Fix {
  Fix { time: Moment.from_seconds(second), latitude: degrees(north), longitude: degrees(east) }
}

// A fix each second, at these numbers of meters east.
pub fn track(meters: [Int]) -> List<Fix> { List.filled_by(meters.size, i => at(i, meters[i])) }

// 900 m east in 90 seconds.
pub fn short_ride(second: Int, east: Int) -> List<Fix> {
  List.filled_by(4, i => at(second + 30 * i, east + 300 * i))
}

// The first record is on line 2, as in a file with a header.
pub fn records_of(sent: [Fix]) -> List<Record> {
  List.filled_by(sent.size, i => Record { line: i + 2, fix: sent[i] })
}

pub fn trip_of(region: Region, sent: [Fix]) -> Trip {
  Trip { id: "a", region, records: records_of(sent) }
}

// Generated times and places are from a small range, so that they often tie or are within reach.
pub type Small = Int where 0 <= it <= 12
pub data Spot { time: Small, east: Small, north: Small }

pub fn Spot.fix(self, seconds_apart: Int, meters_apart: Int) -> Fix {
  at(@time * seconds_apart, @east * meters_apart, @north * meters_apart)
}
