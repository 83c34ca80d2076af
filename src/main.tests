// These tests run the real main, and the real Go code, on a simulated machine. They try the command
// line and the exit codes. Those in end_to_end/ use the same helpers to try each rule.
import glue
import server/scenarios { CommandResult, run_command }
import ./helpers { csv_header }
import ./legacy { Legacy }

// A ride north, with a jump of 5.5 km to the east on line 4.
const ride = """
  trip,region,time,latitude,longitude
  a,jakarta,2027-01-04T08:00:00+07:00,-6.200,106.80
  a,jakarta,2027-01-04T08:00:10+07:00,-6.199,106.80
  a,jakarta,2027-01-04T08:00:20+07:00,-6.198,106.85
  a,jakarta,2027-01-04T08:00:30+07:00,-6.197,106.80
  a,jakarta,2027-01-04T08:00:40+07:00,-6.196,106.80
  """

pub const settled_header = "trip,region,decision,old_fare,new_fare,low_fare,high_fare,refund,note\n"

pub fn with_tool(scene: fn()) {
  scenarios.run(main, autostart: false, files: [("ride.csv", ride)], scene)
}

// Checks all that `compare` prints.
pub fn expect_compared(options: Str, trips_rows: Str, expected: Str) {
  with_tool(() => {
    expect run_command("compare {options}", input: csv_header + trips_rows)
      == CommandResult { stdout: expected }
  })
}

// Checks all that `settle` prints.
pub fn expect_settled(options: Str, trips_rows: Str, expected: Str) {
  with_tool(() => {
    expect run_command("settle {options}", input: csv_header + trips_rows)
      == CommandResult { stdout: settled_header + expected + "\n" }
  })
}

test "a trip is priced from a file or from standard input" with scenarios {
  expected = """
    Trip a in jakarta
      old fare  Rp30,000 for 11,279.1 m
      new fare  Rp10,500 for 444.8 m
      time      40s moving, 0s waiting, 0s unknown
      -Rp19,500 for location jumps
        -10,834.4 m  line 4

    region   trips  cheaper  dearer  old fares  new fares     change
    jakarta      1        1       0   Rp30,000   Rp10,500  -Rp19,500
    all          1        1       0   Rp30,000   Rp10,500  -Rp19,500

    """
  with_tool(() => {
    expect run_command("compare ride.csv") == CommandResult { stdout: expected }
    expect run_command("compare", input: ride) == CommandResult { stdout: expected }
  })
}

test "the summary totals each region, or prices every trip in one" with scenarios {
  // Trip b's last record came late, so it's longer than the old calculation made it.
  input = ride + "\n" + """
    b,bandung,2027-01-04T08:00:00+07:00,-6.90,107.6
    b,bandung,2027-01-04T08:14:00+07:00,-6.93,107.6
    c,bandung,2027-01-04T08:00:00+07:00,-6.90,107.6
    b,bandung,2027-01-04T08:07:00+07:00,-6.94,107.6
    """
  with_tool(() => {
    expect run_command("compare --summary", input: input).stdout == """
      region   trips  cheaper  dearer  old fares  new fares     change
      jakarta      1        1       0   Rp30,000   Rp10,500  -Rp19,500
      bandung      2        0       1   Rp17,000   Rp19,500   +Rp2,500
      all          3        1       1   Rp47,000   Rp30,000  -Rp17,000

      """
    expect run_command("compare --summary --region denpasar", input: input).stdout == """
      region    trips  cheaper  dearer  old fares  new fares     change
      denpasar      3        1       1   Rp50,500   Rp33,500  -Rp17,000
      all           3        1       1   Rp50,500   Rp33,500  -Rp17,000

      """
  })
}

test "nothing is priced if the input is bad or missing" with scenarios {
  with_tool(() => {
    expect run_command("compare", input: ride.replace("106.85", "east")) == CommandResult {
      exit_code: 1,
      stderr: "ridefare: line 4: the longitude has to be a number from -180 to 180\n",
    }

    expect run_command("compare x")
      == CommandResult { exit_code: 2, stderr: "ridefare: \"x\": no such file or folder\n" }
  })
}

test "compare names the file's first bad row, whatever is wrong after it" with scenarios {
  input = csv_header + """
    a,jakarta,2027-01-04T08:00:00+07:00,-6.2,106.8
    b,jakarta,2027-01-04T08:00:00+07:00,-6.2,106.8
    b,bandung,2027-01-04T08:00:20+07:00,-6.2,106.8
    a,jakarta,noon,-6.2,106.8

    """
  last_row = each("", "a,jakarta\n", ",jakarta,noon,-6.2,106.8\n")
  with_tool(() => {
    expect run_command("compare", input: input + last_row) == CommandResult {
      exit_code: 1,
      stderr: "ridefare: line 4: an earlier row puts this trip in another region\n",
    }
  })
}

test "a file with no trips has only a total of nothing" with scenarios {
  expect_compared(
    "",
    "",
    """
      region  trips  cheaper  dearer  old fares  new fares  change
      all         0        0       0        Rp0        Rp0     Rp0

      """,
  )
}

test "a region with no tariff stops the run before anything is printed" with scenarios {
  with_tool(() => {
    Legacy.fare.answer_next(glue.LibraryError { message: "no tariff" })
    expect run_command("compare ride.csv")
      == CommandResult { exit_code: 4, stderr: "ridefare: no tariff\n" }
  })
}

test "a trip's id can't send commands to the terminal" with scenarios {
  with_tool(() => {
    result = run_command("compare", input: ride.replace("\na,", "\n\x1b[2J,"))
    expect result.exit_code == 0 and not result.stdout.contains("\x1b")
  })
}

test "made-up trips can be compared" with scenarios {
  with_tool(() => {
    result = run_command("compare", input: run_command("sample --trips 3 --seed 7").stdout)
    expect result.exit_code == 0
    expect result.stdout.lines().filter(line => line.starts_with("Trip"))
      == ["Trip 1-clean in jakarta", "Trip 2-spikes in bandung", "Trip 3-tower in surabaya"]
  })
}

test "settle takes a file, and only a pace and a tolerance that are in range" with scenarios {
  settled = settled_header + "a,jakarta,refund,30000,10500,10500,10500,19500,\n"
  with_tool(() => {
    for options in ["", "--pace 1", "--pace 80", "--tolerance 9223372036854775807"] {
      expect run_command("settle {options} ride.csv") == CommandResult { stdout: settled }
    }

    for options in ["--pace 0", "--pace 81", "--pace 2.5", "--tolerance -1", "--tolerance 0.5"] {
      result = run_command("settle {options} ride.csv")
      expect result.exit_code == 2 and result.stdout == ""
      expect result.stderr.contains(options.cut(' ').0)
    }

    expect run_command("settle x").exit_code == 2
    expect run_command("settle", input: csv_header) == CommandResult { stdout: settled_header }
  })
}

test "a region with no tariff stops settle before anything is printed" with scenarios {
  with_tool(() => {
    Legacy.fare.answer_next(glue.LibraryError { message: "no tariff" })
    expect run_command("settle ride.csv")
      == CommandResult { exit_code: 4, stderr: "ridefare: no tariff\n" }
  })
}
