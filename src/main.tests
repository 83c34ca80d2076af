// These tests run the real main, and the real Go code, on a simulated machine.
import server/scenarios { CommandResult, run_command }

// A ride north, with a jump of 5.5 km to the east on line 4.
const ride = """
  trip,region,time,latitude,longitude
  a,jakarta,2027-01-04T08:00:00+07:00,-6.200,106.80
  a,jakarta,2027-01-04T08:00:10+07:00,-6.199,106.80
  a,jakarta,2027-01-04T08:00:20+07:00,-6.198,106.85
  a,jakarta,2027-01-04T08:00:30+07:00,-6.197,106.80
  a,jakarta,2027-01-04T08:00:40+07:00,-6.196,106.80
  """

fn with_tool(scene: fn()) {
  scenarios.run(main, autostart: false, files: [("ride.csv", ride)], scene)
}

test "a trip is priced from a file or from standard input" with scenarios {
  expected = """
    Trip a in jakarta
      old fare  Rp30,000 for 11,279.1 m
      new fare  Rp10,500 for 444.8 m
      time      40s moving, 0s waiting, 0s unknown
      -Rp19,500 for location jumps
        -10,834.4 m  line 4

    region   trips  cheaper  dearer  old fares  new fares     change
    jakarta      1        1       0   Rp30,000   Rp10,500  -Rp19,500
    all          1        1       0   Rp30,000   Rp10,500  -Rp19,500

    """
  with_tool(() => {
    expect run_command("compare ride.csv") == CommandResult { stdout: expected }
    expect run_command("compare", input: ride) == CommandResult { stdout: expected }
  })
}

test "the summary totals each region, or prices every trip in one" with scenarios {
  // Trip b's last record came late, so it's longer than the old calculation made it.
  input = ride + "\n" + """
    b,bandung,2027-01-04T08:00:00+07:00,-6.90,107.6
    b,bandung,2027-01-04T08:14:00+07:00,-6.93,107.6
    c,bandung,2027-01-04T08:00:00+07:00,-6.90,107.6
    b,bandung,2027-01-04T08:07:00+07:00,-6.94,107.6
    """
  with_tool(() => {
    expect run_command("compare --summary", input: input).stdout == """
      region   trips  cheaper  dearer  old fares  new fares     change
      jakarta      1        1       0   Rp30,000   Rp10,500  -Rp19,500
      bandung      2        0       1   Rp17,000   Rp19,500   +Rp2,500
      all          3        1       1   Rp47,000   Rp30,000  -Rp17,000

      """
    expect run_command("compare --summary --region denpasar", input: input).stdout == """
      region    trips  cheaper  dearer  old fares  new fares     change
      denpasar      3        1       1   Rp50,500   Rp33,500  -Rp17,000
      all           3        1       1   Rp50,500   Rp33,500  -Rp17,000

      """
  })
}

test "nothing is priced if the input is bad or missing" with scenarios {
  with_tool(() => {
    expect run_command("compare", input: ride.replace("106.85", "east")) == CommandResult {
      exit_code: 1,
      stderr: "ridefare: line 4: the longitude has to be a number from -180 to 180\n",
    }

    expect run_command("compare x")
      == CommandResult { exit_code: 2, stderr: "ridefare: \"x\": no such file or folder\n" }
  })
}

test "a trip's id can't send commands to the terminal" with scenarios {
  with_tool(() => {
    result = run_command("compare", input: ride.replace("\na,", "\n\x1b[2J,"))
    expect result.exit_code == 0 and not result.stdout.contains("\x1b")
  })
}

test "made-up trips can be compared" with scenarios {
  with_tool(() => {
    result = run_command("compare", input: run_command("sample --trips 3 --seed 7").stdout)
    expect result.exit_code == 0
    expect result.stdout.lines().filter(line => line.starts_with("Trip"))
      == ["Trip 1-clean in jakarta", "Trip 2-spikes in bandung", "Trip 3-tower in surabaya"]
  })
}
