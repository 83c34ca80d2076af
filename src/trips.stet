// Reads trips from CSV, which has a row for each location record.
import csv
import time
import ./fixes { Degrees, Fix, Latitude, Longitude }
import ./regions { Region }

pub data Record { line: Size, fix: Fix }

// The records are in the file's order, which needn't be that of their times.
pub data Trip { id: Text, region: Region, records: List<Record> } where records.size > 0

pub fn Trip.fixes(self) -> List<Fix> {
  claim result == @records.map(record => record.fix)

  @records.map(record => record.fix)
}

pub table Problem | message: Str {
  bad_header      | "the first row has to name the columns trip, region, time, latitude and longitude"
  blank_trip      | "the trip has no id"
  bad_region      | "there's no such region"
  second_region   | "an earlier row puts this trip in another region"
  bad_time        | "the time has to look like 2027-01-04T08:30:00+07:00"
  bad_latitude    | "the latitude has to be a number from -90 to 90"
  bad_longitude   | "the longitude has to be a number from -180 to 180"
}

pub data InvalidLine { line: Size, problem: Problem }

InvalidLine is Shown {
  fn text(self) -> Text { "line {@line}: {@problem.message}" }
}

pub const columns: List<Text> = ["trip", "region", "time", "latitude", "longitude"]

// A trip, or the first of its rows that's bad.
pub type Entry = valid(Trip) | invalid(id: Text, first_bad: InvalidLine)

// What a row says by itself.
pub type Reading = good(Region, Record) | bad(InvalidLine)

pub data Row { id: Text, reading: Reading }

// The file's rows, good and bad. Only claims and tests call this, as it keeps an id for each row.
pub fn rows_of(text: Str) -> List<Row> {
  var reader = csv.named_reader(text, ','), rows = List<Row>()
  check_header(reader)
  while reader.next() {
    rows.push(Row { id: cell(reader, "trip"), reading: reading_of(reader) })
  }

  rows
}

spec fn id_of(entry: Entry) -> Text {
  match entry {
    :valid(trip) => trip.id
    :invalid(id, _) => id
  }
}

// What's wrong with one of a trip's rows, if anything is.
spec fn fault_at(own: [Reading], at: Int) -> InvalidLine? {
  require 0 <= at < own.size

  match own[at] {
    :bad(invalid) => invalid
    :good(region, record) if own[0] is :good(first, _) and first != region => InvalidLine {
      line: record.line,
      problem: :second_region,
    }
    :good(_, _) => none
  }
}

// A valid trip has just these rows, which are all good and in its region. An invalid one has the
// first fault in them.
pub spec fn is_entry_for(entry: Entry, own: [Reading]) -> Bool {
  match entry {
    :valid(trip) => own.size == trip.records.size
      and every i in 0..own.size { own[i] == :good(trip.region, trip.records[i]) }
    :invalid(_, first_bad) => any at in 0..own.size {
      fault_at(own, at) == first_bad and every i in 0..at { fault_at(own, i) is none }
    }
  }
}

pub spec fn readings_for(id: Str, rows: [Row]) -> [Reading] {
  rows.filter(row => row.id == id).map(row => row.reading)
}

spec fn are_entries_for(entries: Map<Text, Entry>, rows: [Row]) -> Bool {
  (every id, entry in entries {
    id_of(entry) == id and is_entry_for(entry, readings_for(id, rows))
  }) and every row in rows { entries.has(row.id) }
}

// There's one entry for each id, which is made from the rows with that id and no others.
pub spec fn is_each_row_in_one_entry(entries: [Entry], rows: [Row]) -> Bool {
  (every entry in entries { is_entry_for(entry, readings_for(id_of(entry), rows)) })
    and (every row in rows {
      any entry in entries { id_of(entry) == row.id }
    })
    and every j in 0..entries.size {
      every i in 0..j { id_of(entries[i]) != id_of(entries[j]) }
    }
}

// What a bad row does. One that could be any trip's always fails the file.
pub type BadRow = fails_the_file | spoils_its_trip

// Returns the trips in the order of their first rows. Different trips' rows may be mixed. It fails
// at the first row that calls for it, whatever is wrong further on.
pub fn read(text: Str, bad_row: BadRow) -> List<Entry> {
  claim if succeeds {
    if rows_of(text) returns rows { is_each_row_in_one_entry(result, rows) }
  }

  claim if succeeds and bad_row == :fails_the_file {
    every entry in result { entry is :valid(_) }
  }

  var reader = csv.named_reader(text, ','), entries = Map<Text, Entry>()
  check_header(reader)

  // The proof follows `rows_of` row by row.
  spec var count = 0
  spec var done = List<Row>()
  while reader.next() {
    invariant if rows_of(text) returns _ {
      identical(reader, rows_of.given(text).after(count).reader)
        and identical(done, rows_of.given(text).after(count).rows)
    }

    invariant are_entries_for(entries, done)
    invariant if bad_row == :fails_the_file {
      every _, entry in entries { entry is :valid(_) }
    }

    id = cell(reader, "trip")
    if id.is_empty() { fail InvalidLine { line: reader.line, problem: :blank_trip } }
    first_bad = add_reading(edit entries, id, reading_of(reader), proof_only(done))
    if first_bad is some(invalid) and bad_row == :fails_the_file { fail invalid }
    spec count += 1
    spec done += [Row { id, reading: reading_of(reader) }]
  }

  proof entries_hold_each_row(entries, done)
  entries.values()
}

pub spec fn are_trips_in(trips: [Trip], entries: [Entry]) -> Bool {
  trips.size == entries.size and every i, trip in trips { entries[i] == :valid(trip) }
}

// The trips of a file that no bad row has spoiled.
pub fn all_valid(take entries: List<Entry>) -> List<Trip> {
  claim are_trips_in(result, entries)

  var trips = List<Trip>()
  for entry in take entries {
    :valid(trip) = take entry else panic("a bad row fails the file")
    trips.push(trip)
  }

  trips
}

proof fn entries_hold_each_row(entries: Map<Text, Entry>, rows: [Row]) {
  require are_entries_for(entries, rows)
  claim is_each_row_in_one_entry(entries.values(), rows)
}

fn reading_of(row: csv.Reader) -> Reading {
  Reading.good(read_region(row), read_record(row)) catch problem {
    Reading.bad(InvalidLine { line: row.line, problem })
  }
}

// Returns the trip's first bad row, if it now has one.
fn add_reading(
  edit entries: Map<Text, Entry>,
  id: Str,
  reading: Reading,
  done: ProofOnly<List<Row>>,
) -> InvalidLine? {
  proved require are_entries_for(entries, done)
  claim are_entries_for(entries, done + [Row { id, reading }])

  prove every other: Text {
    readings_for(other, done + [Row { id, reading }])
      == if other == id { readings_for(id, done) + [reading] } else { readings_for(other, done) }
  }

  if edit entries.get(id) is some(entry) {
    entry.add(reading, proof_only(readings_for(id, done)))
    return entry.first_bad()
  }

  entries[id] = match reading {
    :good(region, record) => :valid(Trip { id, region, records: [record] })
    :bad(invalid) => :invalid(id, invalid)
  }

  prove readings_for(id, done).size == 0
  entries[id].first_bad()
}

fn Entry.first_bad(self) -> InvalidLine? {
  match self {
    :valid(_) => none
    :invalid(_, first_bad) => first_bad
  }
}

fn Entry.add(edit self, reading: Reading, own: ProofOnly<List<Reading>>) {
  proved require is_entry_for(self, own)
  claim is_entry_for(self, own + [reading]) and id_of(self) == id_of(old self)

  :valid(trip) = edit self else return
  match reading {
    :good(region, record) if region == trip.region => trip.records.push(record)
    :good(_, record) =>
      self = :invalid(trip.id, InvalidLine { line: record.line, problem: :second_region })
    :bad(invalid) => self = :invalid(trip.id, invalid)
  }
}

fn check_header(reader: csv.Reader) {
  if not columns.all(column => reader.names.has(column)) {
    fail InvalidLine { line: reader.line, problem: :bad_header }
  }
}

fn read_region(row: csv.Reader) -> Region {
  Region.from_name(cell(row, "region")) else fail Problem.bad_region
}

fn read_record(row: csv.Reader) -> Record {
  fix = read_fix(cell(row, "time"), cell(row, "latitude"), cell(row, "longitude"))
  Record { line: row.line, fix }
}

fn read_fix(timestamp: Str, latitude: Str, longitude: Str) -> Fix {
  Fix {
    time: time.parse(timestamp) else fail Problem.bad_time,
    latitude: read_latitude(latitude) else fail Problem.bad_latitude,
    longitude: read_longitude(longitude) else fail Problem.bad_longitude,
  }
}

// A record is the same in any time zone, and with any number of zeros after its coordinates.
pub proof fn spelling_changes_nothing(
  times: [Text; 2],
  latitudes: [Text; 2],
  longitudes: [Text; 2],
) {
  require is_same_instant(times[0], times[1])
  require is_same_number(latitudes[0], latitudes[1]), is_same_number(longitudes[0], longitudes[1])
  claim if read_fix(times[0], latitudes[0], longitudes[0]) returns fix {
    read_fix(times[1], latitudes[1], longitudes[1]) == fix
  }
}

// By RFC 3339, whatever their offsets from UTC.
spec fn is_same_instant(one: Str, other: Str) -> Bool {
  time.parsed_timestamp(one) is some((seconds, nanoseconds, _))
    and time.parsed_timestamp(other) is some((other_seconds, other_nanoseconds, _))
    and (seconds, nanoseconds) == (other_seconds, other_nanoseconds)
}

// Both have only zeros after their seventh place.
spec fn is_same_number(one: Str, other: Str) -> Bool {
  Degrees.read(one) is some(degrees) and Degrees.read(other) == degrees
}

fn cell(row: csv.Reader, column: Str) -> Str {
  (row.get(column) else panic("the header has every column")).trim()
}

fn read_latitude(text: Str) -> Latitude? { Latitude.of(try read_degrees(text)) }
fn read_longitude(text: Str) -> Longitude? { Longitude.of(try read_degrees(text)) }

// Phones write floats, with any number of places, so this rounds those that it can't read exactly.
fn read_degrees(text: Str) -> Degrees? {
  Degrees.read(text) else Degrees.from_float(try text.to_float(), :half_even)
}
