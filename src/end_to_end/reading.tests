// What `compare` makes of rows that are spelled in other ways, or come out of order.
import server/scenarios { CommandResult, run_command }
import ../main { expect_compared, with_tool }
import ./rows { places, ride_east, rows }

// The same rows, with one moved to a later position.
fn delayed(trip_rows: Str, from: Size, to: Size) -> Text {
  var lines = trip_rows.lines().map(line => "{line}\n")
  late = lines.remove(from)
  lines.insert(to, late)
  lines.join("")
}

test "spaces around an id, the order of columns and how a record is spelled don't matter"
    with scenarios {
  var path = ride_east(26)
  path[12] = (2400.0, 3000.0)
  var input = "longitude,battery,time,trip,latitude,region\r\n"
  for i, line in rows("a,jakarta", path).lines() {
    cells = line.split(',').list()
    id = ["a", "\"a \"", " a"][i % 3]
    time = "2027-01-04T08:{(i / 3).zero_pad(2)}:{(i % 3 * 20).zero_pad(2)}+07:00"
    input.add("{cells[4]},{90 - i},{time},{id},{cells[3]},jakarta\r\n")
  }

  // This repeats the record on line 7.
  input.add("106.809046102,64,2027-01-04T01:01:40Z, a,-6.2000000000,jakarta\r\n")
  expected = """
    Trip a in bandung
      old fare  Rp29,500 for 14,613.3 m
      new fare  Rp10,000 for 5,000.0 m
      time      460s moving, 0s waiting, 40s unknown
      -Rp8,000 for repeated records
        -4,000.0 m  line 28
      -Rp11,500 for location jumps
        -5,613.3 m  line 14

    region   trips  cheaper  dearer  old fares  new fares     change
    bandung      1        1       0   Rp29,500   Rp10,000  -Rp19,500
    all          1        1       0   Rp29,500   Rp10,000  -Rp19,500

    """
  with_tool(() => {
    expect run_command("compare --region bandung", input: input)
      == CommandResult { stdout: expected }
  })
}

test "late records, a crawl and a short stop are each traced to their lines" with scenarios {
  (crawl, stop) = ("crawl,jakarta", "short-stop,jakarta")
  there_and_back = ride_east(26) + places(6, (4800.0, 0.0), (-200.0, 0.0))
  day = delayed(rows("late,jakarta", ride_east(26)), 8, 15)
    + delayed(rows("late-turn,jakarta", there_and_back), 25, 31)
    + rows(crawl, ride_east(21))
    + rows(crawl, places(30, (4007.0, 0.0), (7.0, 0.0)), interval: 10s, from: 410s)
    + rows(crawl, ride_east(6, from: 4410.0), from: 720s)
    + rows(stop, ride_east(21))
    + rows(stop, [(4010.0, 8.0), (3992.0, -9.0), (4006.0, 5.0)], interval: 10s, from: 410s)
    + rows(stop, ride_east(6, from: 4200.0), from: 450s)
  expect_compared("", day, """
    Trip late in jakarta
      old fare  Rp21,000 for 7,800.0 m
      new fare  Rp13,500 for 5,000.0 m
      time      500s moving, 0s waiting, 0s unknown
      -Rp7,500 for records that came late
        -2,800.0 m  line 17

    Trip late-turn in jakarta
      old fare  Rp18,500 for 7,000.0 m
      new fare  Rp16,500 for 6,200.0 m
      time      620s moving, 0s waiting, 0s unknown
      -Rp2,000 for records that came late
        -800.0 m  line 59

    Trip crawl in jakarta
      old fare  Rp14,500 for 5,410.0 m
      new fare  Rp14,500 for 5,410.0 m
      time      520s moving, 300s waiting, 0s unknown
      Rp0 for standstill jitter
        0.0 m  lines 81-94
        0.0 m  lines 96-103
        0.0 m  lines 105-110

    Trip short-stop in jakarta
      old fare  Rp14,000 for 5,251.4 m
      new fare  Rp14,000 for 5,200.0 m
      time      520s moving, 30s waiting, 0s unknown
      Rp0 for standstill jitter
        -51.4 m  lines 138-140

    region   trips  cheaper  dearer  old fares  new fares    change
    jakarta      4        2       0   Rp68,000   Rp58,500  -Rp9,500
    all          4        2       0   Rp68,000   Rp58,500  -Rp9,500

    """)
}
