// Reads trips from CSV, which has a row for each location record.
import csv
import time
import ./fixes { Degrees, Fix, Latitude, Longitude }
import ./regions { Region }

pub data Record { line: Size, fix: Fix }

// The records are in the file's order, which needn't be that of their times.
pub data Trip { id: Text, region: Region, records: List<Record> } where records.size > 0

pub fn Trip.fixes(self) -> List<Fix> {
  claim result == @records.map(record => record.fix)

  @records.map(record => record.fix)
}

pub table Problem | message: Str {
  bad_header      | "the first row has to name the columns trip, region, time, latitude and longitude"
  blank_trip      | "the trip has no id"
  bad_region      | "there's no such region"
  second_region   | "an earlier row puts this trip in another region"
  bad_time        | "the time has to look like 2027-01-04T08:30:00+07:00"
  bad_latitude    | "the latitude has to be a number from -90 to 90"
  bad_longitude   | "the longitude has to be a number from -180 to 180"
}

pub data InvalidLine { line: Size, problem: Problem }

InvalidLine is Shown {
  fn text(self) -> Text { "line {@line}: {@problem.message}" }
}

pub const columns: List<Text> = ["trip", "region", "time", "latitude", "longitude"]

// Returns the trips in the order of their first rows. Different trips' rows may be mixed.
pub fn read(text: Str) -> List<Trip> {
  var rows = csv.named_reader(text, ','), trips = Map<Text, Trip>()
  if not columns.all(column => rows.names.has(column)) {
    fail InvalidLine { line: rows.line, problem: :bad_header }
  }

  while rows.next() {
    add_row(edit trips, rows) catch problem { fail InvalidLine { line: rows.line, problem } }
  }

  trips.values()
}

fn add_row(edit trips: Map<Text, Trip>, row: csv.Reader) {
  id = cell(row, "trip")
  if id.is_empty() { fail Problem.blank_trip }
  region = Region.from_name(cell(row, "region")) else fail Problem.bad_region
  fix = Fix {
    time: time.parse(cell(row, "time")) else fail Problem.bad_time,
    latitude: read_latitude(cell(row, "latitude")) else fail Problem.bad_latitude,
    longitude: read_longitude(cell(row, "longitude")) else fail Problem.bad_longitude,
  }

  record = Record { line: row.line, fix }
  if edit trips.get(id) is some(trip) {
    if trip.region != region { fail Problem.second_region }
    trip.records.push(record)
  } else {
    trips[id] = Trip { id, region, records: [record] }
  }
}

fn cell(row: csv.Reader, column: Str) -> Str {
  (row.get(column) else panic("the header has every column")).trim()
}

fn read_latitude(text: Str) -> Latitude? { Latitude.of(try read_degrees(text)) }
fn read_longitude(text: Str) -> Longitude? { Longitude.of(try read_degrees(text)) }

// Phones write floats, with any number of places, so this rounds them.
fn read_degrees(text: Str) -> Degrees? { Degrees.from_float(try text.to_float(), :half_even) }
