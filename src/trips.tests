import tasks
import ./helpers { csv_header }

const row = "a,jakarta,2027-01-04T08:30:00+07:00,-6.2,106.8\n"

// As `compare` reads a file.
fn read_trips(text: Str) -> List<Trip> { all_valid(read(text, :fails_the_file)) }

// As `settle` does.
fn read_entries(text: Str) -> List<Entry> { read(text, :spoils_its_trip) }

// The region and line of a row that's expected to be good.
fn good_row(each_row: Row) -> (Region, Size) {
  :good(region, record) = each_row.reading else panic("the row is good")
  (region, record.line)
}

test "rows are gathered by trip, and keep their lines" {
  trips = read_trips(csv_header + row + row.replace("a,jakarta", "b,bandung") + "\n" + row)
  expect trips.map(trip => "{trip.id} {trip.region} {trip.records.map(record => record.line)}")
    == ["a jakarta [2, 5]", "b bandung [3]"]
}

test "a row that takes several lines is known by its first" {
  two_lines = row.replace("a,jakarta", "\"a\nb\",jakarta")
  expect read_trips(csv_header + two_lines + two_lines)[0].records.map(record => record.line)
    == [2, 4]
}

test "columns are found by name, and long coordinates are rounded" {
  trips = read_trips("""
    longitude,latitude,battery,time,region,trip
    106.80000006, -6.19999999999,71,1970-01-01T07:00:01.5+07:00,jakarta,a
    """)
  expect trips[0].records[0].fix
    == Fix { time: Moment.from_ms(1500), latitude: -6.2, longitude: 106.8000001 }
}

expect read_trips(csv_header).is_empty()
expect read_trips("") fails InvalidLine { problem: :bad_header, .. }
expect read_trips(row) fails InvalidLine { line: 1, problem: :bad_header }
expect read_trips(csv_header + "a,jakarta\n") fails csv.ParseError { line: 2, .. }

fn problem_with(good: Str, bad: Str) -> Problem? {
  _ = read_trips(csv_header + row + row.replace(good, bad)) catch InvalidLine(invalid) {
    return if invalid.line == 3 { invalid.problem } else { none }
  }

  none
}

test "a bad cell is reported with its line" {
  expect problem_with("a,j", " ,j") == :blank_trip
  expect problem_with("jakarta", "atlantis") == :bad_region
  expect problem_with("jakarta", "bandung") == :second_region
  expect problem_with("+07:00", "") == :bad_time
  expect problem_with("-6.2", each("", "90.1", "-90.1", "NaN", "1e300")) == :bad_latitude
  expect problem_with("106.8", each("east", "180.1", "-180.1", "inf")) == :bad_longitude
}

test "damaged input is read or refused, and never panics" (position: u16, new_byte: u8?) {
  var input = concat([csv_header, row, row])
  index = Int(position) % input.size
  if new_byte is some(byte) { input[index] = byte } else { input.truncate(index) }
  _ = tasks.isolated(
    limits: tasks.Limits { cpu: :total(1s), memory: 1 << 28 },
    () => read_trips(input.utf8_lossy()).size catch _ { 0 },
  )

  // The claim on `read` is about these rows, so it would say nothing if they were refused.
  trips = read_trips(input.utf8_lossy()) catch _ { return }
  lines = rows_of(input.utf8_lossy()).map(each_row => good_row(each_row).1)
  expect lines.size == trips.sum(trip => trip.records.size)

  // The claim on `explain` needs each record to have a line of its own.
  expect Set.of(lines).size == lines.size
}

test "a coordinate is the same to any number of places, as an exact number or as a float" (
  longitude: Longitude,
) {
  float = fixes.to_float(longitude)
  written = each("{longitude}", "{longitude}000", "{float}", float.to_fixed(9), float.to_fixed(17))
  expect read_longitude(written) == longitude
}

test read_degrees {
  "0.00000005"  => 0
  "0.00000015"  => 0.0000002
  "-0.00000004" => 0
  "-0.0"        => 0
  "+1.068e2"    => 106.8
}

test "the rows that the claims speak of are the file's" {
  text = csv_header + row + row.replace("a,jakarta", "b,bandung") + "\n" + row
  expect rows_of(text)
      .map(each_row => "{each_row.id} {good_row(each_row).0} {good_row(each_row).1}")
    == ["a jakarta 2", "b bandung 3", "a jakarta 5"]
}

test "a bad row spoils its own trip, for the reason that it would fail the file" {
  (good, bad) = each(
    ("jakarta", "atlantis"),
    ("jakarta", "bandung"),
    ("+07:00", ""),
    ("-6.2", "90.1"),
    ("106.8", "east"),
    ("jakarta,2027", "bandung,never"),
  )
  problem = problem_with(good, bad) else panic("the row is bad")
  other = row.replace("a,j", "b,j")
  entries = read_entries(csv_header + row + row.replace(good, bad) + other + row + "a,,,,\n")
  expect entries == [
    :invalid("a", InvalidLine { line: 3, problem }),
    :valid(read_trips(csv_header + "\n\n" + other)[0]),
  ]
}

test "a row that could be any trip's fails, even after a bad one" {
  start = csv_header + "a,,,,\n"
  expect read_entries(start + row.replace("a,j", " ,j")) fails InvalidLine {
    line: 3,
    problem: :blank_trip,
  }

  expect read_entries(start + each("a,jakarta\n", "a,,,,,\n", "a,\",,,\n")) fails csv.ParseError {
    line: 3,
    ..,
  }

  expect read_entries(row) fails InvalidLine { line: 1, problem: :bad_header }
}

test "damaged input has only valid entries just if no row would fail the file" (
  position: u16,
  new_byte: u8?,
) {
  var input = concat([csv_header, row, row.replace("a,j", "b,j"), row])
  index = Int(position) % input.size
  if new_byte is some(byte) { input[index] = byte } else { input.truncate(index) }
  text = input.utf8_lossy()
  entries = read_entries(text) catch _ {
    expect read_trips(text) fails _
    return
  }

  // The claim on `read` is about these rows, so it would say nothing if they were refused.
  expect Set.of(rows_of(text).map(each_row => each_row.id)).size == entries.size

  if entries.any(entry => entry is :invalid(_, _)) {
    expect read_trips(text) fails InvalidLine { .. }
  } else {
    expect entries == read_trips(text).map(trip => Entry.valid(trip))
  }
}
