// These tests run the real main, and the real Go code, on a simulated machine.
import glue
import server/scenarios { CommandResult, run_command }
import ./helpers { csv_header }
import ./legacy { Legacy }

// A ride north, with a jump of 5.5 km to the east on line 4.
const ride = """
  trip,region,time,latitude,longitude
  a,jakarta,2027-01-04T08:00:00+07:00,-6.200,106.80
  a,jakarta,2027-01-04T08:00:10+07:00,-6.199,106.80
  a,jakarta,2027-01-04T08:00:20+07:00,-6.198,106.85
  a,jakarta,2027-01-04T08:00:30+07:00,-6.197,106.80
  a,jakarta,2027-01-04T08:00:40+07:00,-6.196,106.80
  """

fn with_tool(scene: fn()) {
  scenarios.run(main, autostart: false, files: [("ride.csv", ride)], scene)
}

test "a trip is priced from a file or from standard input" with scenarios {
  expected = """
    Trip a in jakarta
      old fare  Rp30,000 for 11,279.1 m
      new fare  Rp10,500 for 444.8 m
      time      40s moving, 0s waiting, 0s unknown
      -Rp19,500 for location jumps
        -10,834.4 m  line 4

    region   trips  cheaper  dearer  old fares  new fares     change
    jakarta      1        1       0   Rp30,000   Rp10,500  -Rp19,500
    all          1        1       0   Rp30,000   Rp10,500  -Rp19,500

    """
  with_tool(() => {
    expect run_command("compare ride.csv") == CommandResult { stdout: expected }
    expect run_command("compare", input: ride) == CommandResult { stdout: expected }
  })
}

test "the summary totals each region, or prices every trip in one" with scenarios {
  // Trip b's last record came late, so it's longer than the old calculation made it.
  input = ride + "\n" + """
    b,bandung,2027-01-04T08:00:00+07:00,-6.90,107.6
    b,bandung,2027-01-04T08:14:00+07:00,-6.93,107.6
    c,bandung,2027-01-04T08:00:00+07:00,-6.90,107.6
    b,bandung,2027-01-04T08:07:00+07:00,-6.94,107.6
    """
  with_tool(() => {
    expect run_command("compare --summary", input: input).stdout == """
      region   trips  cheaper  dearer  old fares  new fares     change
      jakarta      1        1       0   Rp30,000   Rp10,500  -Rp19,500
      bandung      2        0       1   Rp17,000   Rp19,500   +Rp2,500
      all          3        1       1   Rp47,000   Rp30,000  -Rp17,000

      """
    expect run_command("compare --summary --region denpasar", input: input).stdout == """
      region    trips  cheaper  dearer  old fares  new fares     change
      denpasar      3        1       1   Rp50,500   Rp33,500  -Rp17,000
      all           3        1       1   Rp50,500   Rp33,500  -Rp17,000

      """
  })
}

test "nothing is priced if the input is bad or missing" with scenarios {
  with_tool(() => {
    expect run_command("compare", input: ride.replace("106.85", "east")) == CommandResult {
      exit_code: 1,
      stderr: "ridefare: line 4: the longitude has to be a number from -180 to 180\n",
    }

    expect run_command("compare x")
      == CommandResult { exit_code: 2, stderr: "ridefare: \"x\": no such file or folder\n" }
  })
}

test "a region with no tariff stops the run before anything is printed" with scenarios {
  with_tool(() => {
    Legacy.fare.answer_next(glue.LibraryError { message: "no tariff" })
    expect run_command("compare ride.csv")
      == CommandResult { exit_code: 4, stderr: "ridefare: no tariff\n" }
  })
}

test "a trip's id can't send commands to the terminal" with scenarios {
  with_tool(() => {
    result = run_command("compare", input: ride.replace("\na,", "\n\x1b[2J,"))
    expect result.exit_code == 0 and not result.stdout.contains("\x1b")
  })
}

test "made-up trips can be compared" with scenarios {
  with_tool(() => {
    result = run_command("compare", input: run_command("sample --trips 3 --seed 7").stdout)
    expect result.exit_code == 0
    expect result.stdout.lines().filter(line => line.starts_with("Trip"))
      == ["Trip 1-clean in jakarta", "Trip 2-spikes in bandung", "Trip 3-tower in surabaya"]
  })
}

// Meters east and north of a place in Jakarta.
type Place = (F64, F64)

const meters_per_degree = 111_195.0802

fn meters_per_degree_east() -> F64 { meters_per_degree * F64(6.2).to_radians().cos() }

fn place_at(latitude: F64, longitude: F64) -> Place {
  ((longitude - 106.8) * meters_per_degree_east(), (latitude + 6.2) * meters_per_degree)
}

// Each place is `step` on from the one before it.
fn places(count: Size, from: Place, step: Place = (0.0, 0.0)) -> List<Place> {
  List.filled_by(count, i => (from.0 + step.0 * F64(i), from.1 + step.1 * F64(i)))
}

fn ride_east(count: Size, from: F64 = 0.0) -> List<Place> {
  places(count, (from, 0.0), (200.0, 0.0))
}

fn rows(
  trip_and_region: Str,
  path: [Place],
  interval: Duration = 20s,
  from: Duration = 0s,
) -> Text {
  var text = ""
  for i, (east, north) in path {
    time = Moment.from_seconds(1_799_024_400) + from + interval * i
    latitude = -6.2 + north / meters_per_degree
    longitude = 106.8 + east / meters_per_degree_east()
    text.add("{trip_and_region},{time},{latitude.to_fixed(7)},{longitude.to_fixed(7)}\n")
  }

  text
}

test "a jump at the drop-off isn't billed" with scenarios {
  expect_compared("", rows("dropoff,jakarta", ride_east(31) + places(9, (6000.0, 3000.0))), """
    Trip dropoff in jakarta
      old fare  Rp24,000 for 9,000.0 m
      new fare  Rp16,000 for 6,000.0 m
      time      600s moving, 0s waiting, 180s unknown
      -Rp8,000 for location jumps
        -3,000.0 m  lines 33-41

    region   trips  cheaper  dearer  old fares  new fares    change
    jakarta      1        1       0   Rp24,000   Rp16,000  -Rp8,000
    all          1        1       0   Rp24,000   Rp16,000  -Rp8,000

    """)
}

test "a jump at the pickup isn't billed" with scenarios {
  expect_compared("", rows("pickup,jakarta", places(9, (0.0, 3000.0)) + ride_east(31)), """
    Trip pickup in jakarta
      old fare  Rp24,000 for 9,000.0 m
      new fare  Rp16,000 for 6,000.0 m
      time      600s moving, 0s waiting, 180s unknown
      -Rp8,000 for location jumps
        -3,000.0 m  lines 2-10

    region   trips  cheaper  dearer  old fares  new fares    change
    jakarta      1        1       0   Rp24,000   Rp16,000  -Rp8,000
    all          1        1       0   Rp24,000   Rp16,000  -Rp8,000

    """)
}

test "a jump at each end isn't billed, though the phone drifts there" with scenarios {
  opening = List.filled_by(12, i => (F64(i % 2 * 40), -2500.0))
  closing = List.filled_by(12, i => (7000.0, F64(2000 + i % 2 * 40)))
  expect_compared("", rows("both,surabaya", opening + ride_east(26) + closing), """
    Trip both in surabaya
      old fare  Rp25,500 for 11,208.7 m
      new fare  Rp12,500 for 5,000.0 m
      time      500s moving, 0s waiting, 480s unknown
      -Rp13,000 for location jumps
        -2,940.3 m  lines 2-13
        -3,268.4 m  lines 40-51

    region    trips  cheaper  dearer  old fares  new fares     change
    surabaya      1        1       0   Rp25,500   Rp12,500  -Rp13,000
    all           1        1       0   Rp25,500   Rp12,500  -Rp13,000

    """)
}

test "a jump at the drop-off isn't billed if two spikes come in the wait before it" with scenarios {
  spikes = places(1, (6000.0, 3000.0)) + places(1, (9000.0, 0.0))
  waiting = places(3, (6000.0, 0.0))
  stay = places(9, (6000.0, -3000.0))
  expect_compared("", rows("spiked,jakarta", ride_east(31) + spikes + waiting + stay), """
    Trip spiked in jakarta
      old fare  Rp51,000 for 19,242.7 m
      new fare  Rp16,000 for 6,000.0 m
      time      600s moving, 40s waiting, 240s unknown
      -Rp35,000 for location jumps
        -10,242.7 m  lines 33-34
        -3,000.0 m  lines 38-46

    region   trips  cheaper  dearer  old fares  new fares     change
    jakarta      1        1       0   Rp51,000   Rp16,000  -Rp35,000
    all          1        1       0   Rp51,000   Rp16,000  -Rp35,000

    """)
}

test "a jump at the drop-off isn't billed if the phone reports a place halfway there"
    with scenarios {
  path = ride_east(31) + places(1, (6000.0, 1500.0)) + places(9, (6000.0, 3000.0))
  expect_compared("", rows("halfway,jakarta", path), """
    Trip halfway in jakarta
      old fare  Rp24,000 for 9,000.0 m
      new fare  Rp16,000 for 6,000.0 m
      time      600s moving, 0s waiting, 200s unknown
      -Rp8,000 for location jumps
        -3,000.0 m  lines 33-42

    region   trips  cheaper  dearer  old fares  new fares    change
    jakarta      1        1       0   Rp24,000   Rp16,000  -Rp8,000
    all          1        1       0   Rp24,000   Rp16,000  -Rp8,000

    """)
}

// README.md gives this as a limit of the rules for stays.
test "a phone that jumps to one place and then another at an end is billed to the outer one"
    with scenarios {
  (inner, outer) = (places(9, (6000.0, 3000.0)), places(9, (6000.0, -3000.0)))
  expect_compared("", rows("twice,jakarta", ride_east(31) + inner + outer), """
    Trip twice in jakarta
      old fare  Rp40,000 for 15,000.0 m
      new fare  Rp24,000 for 9,000.0 m
      time      600s moving, 160s waiting, 200s unknown
      -Rp16,000 for location jumps
        -6,000.0 m  lines 33-41

    region   trips  cheaper  dearer  old fares  new fares     change
    jakarta      1        1       0   Rp40,000   Rp24,000  -Rp16,000
    all          1        1       0   Rp40,000   Rp24,000  -Rp16,000

    """)
}

test "a stay at a tower isn't billed if it has two spikes in it" with scenarios {
  tower = places(9, (3000.0, 3000.0))
  spikes = places(1, (9000.0, 9000.0)) + places(1, (-4000.0, 0.0))
  path = ride_east(16) + tower + spikes + tower + ride_east(11, from: 4000.0)
  expect_compared("", rows("tower,jakarta", path), """
    Trip tower in jakarta
      old fare  Rp114,500 for 43,076.1 m
      new fare  Rp16,000 for 6,000.0 m
      time      500s moving, 0s waiting, 420s unknown
      -Rp98,500 for location jumps
        -37,076.1 m  lines 18-37

    region   trips  cheaper  dearer  old fares  new fares     change
    jakarta      1        1       0  Rp114,500   Rp16,000  -Rp98,500
    all          1        1       0  Rp114,500   Rp16,000  -Rp98,500

    """)
}

test "a stay at a tower isn't billed if the phone sends its records more often there"
    with scenarios {
  before = rows("eager,jakarta", ride_east(16))
  tower = rows("eager,jakarta", places(99, (3000.0, 3000.0)), interval: 1s, from: 301s)
  after = rows("eager,jakarta", ride_east(11, from: 4000.0), from: 400s)
  expect_compared("", before + tower + after, """
    Trip eager in jakarta
      old fare  Rp29,500 for 11,162.3 m
      new fare  Rp16,000 for 6,000.0 m
      time      500s moving, 0s waiting, 100s unknown
      -Rp13,500 for location jumps
        -5,162.3 m  lines 18-116

    region   trips  cheaper  dearer  old fares  new fares     change
    jakarta      1        1       0   Rp29,500   Rp16,000  -Rp13,500
    all          1        1       0   Rp29,500   Rp16,000  -Rp13,500

    """)
}

test "a phone that freezes in the middle of a ride is billed for catching up" with scenarios {
  path = ride_east(10) + places(10, (2000.0, 0.0)) + places(11, (4000.0, 0.0), (0.0, 200.0))
  expect_compared("", rows("frozen,jakarta", path), """
    Trip frozen in jakarta
      old fare  Rp16,000 for 6,000.0 m
      new fare  Rp16,000 for 6,000.0 m
      time      400s moving, 100s waiting, 100s unknown

    region   trips  cheaper  dearer  old fares  new fares  change
    jakarta      1        0       0   Rp16,000   Rp16,000     Rp0
    all          1        0       0   Rp16,000   Rp16,000     Rp0

    """)
}

test "a stay that could have been ridden to during a silence is billed" with scenarios {
  stay = rows("silent,jakarta", places(4, (7000.0, 0.0)), from: 700s)
  expect_compared("", rows("silent,jakarta", ride_east(21)) + stay, """
    Trip silent in jakarta
      old fare  Rp18,500 for 7,000.0 m
      new fare  Rp18,500 for 7,000.0 m
      time      400s moving, 60s waiting, 300s unknown

    region   trips  cheaper  dearer  old fares  new fares  change
    jakarta      1        0       0   Rp18,500   Rp18,500     Rp0
    all          1        0       0   Rp18,500   Rp18,500     Rp0

    """)
}

test "a minute of drift around a spot is waiting" with scenarios {
  path = List.filled_by(7, i => (0.0, F64(i % 2 * 32 - 16)))
  expect_compared("", rows("parked,jakarta", path, interval: 10s), """
    Trip parked in jakarta
      old fare  Rp10,500 for 192.0 m
      new fare  Rp10,500 for 0.0 m
      time      0s moving, 60s waiting, 0s unknown
      Rp0 for standstill jitter
        -192.0 m  lines 3-8

    region   trips  cheaper  dearer  old fares  new fares  change
    jakarta      1        0       0   Rp10,500   Rp10,500     Rp0
    all          1        0       0   Rp10,500   Rp10,500     Rp0

    """)
}

test "ten minutes of drift in the middle of a ride aren't billed" with scenarios {
  stop = List.filled_by(31, i => {
    angle = 2.4 * F64(i)
    (3000.0 + 25.0 * angle.cos(), 25.0 * angle.sin())
  })

  expect_compared("", rows("mall,jakarta", ride_east(15) + stop + ride_east(15, from: 3200.0)), """
    Trip mall in jakarta
      old fare  Rp20,000 for 7,447.4 m
      new fare  Rp16,000 for 6,000.0 m
      time      600s moving, 600s waiting, 0s unknown
      -Rp4,000 for standstill jitter
        -1,447.3 m  lines 18-47

    region   trips  cheaper  dearer  old fares  new fares    change
    jakarta      1        1       0   Rp20,000   Rp16,000  -Rp4,000
    all          1        1       0   Rp20,000   Rp16,000  -Rp4,000

    """)
}

test "a slow, steady ride is billed as moving" with scenarios {
  expect_compared("", rows("slow,bandung", places(25, (0.0, 0.0), (10.0, 0.0)), interval: 5s), """
    Trip slow in bandung
      old fare  Rp8,000 for 240.0 m
      new fare  Rp8,000 for 240.0 m
      time      120s moving, 0s waiting, 0s unknown

    region   trips  cheaper  dearer  old fares  new fares  change
    bandung      1        0       0    Rp8,000    Rp8,000     Rp0
    all          1        0       0    Rp8,000    Rp8,000     Rp0

    """)
}

// The phone sends each place this many times.
fn held(path: [Place], times: Size) -> List<Place> { path.flat_map(place => places(times, place)) }

// 3 km out and 3 km back.
fn out_and_back() -> List<Place> {
  places(5, (0.0, 0.0), (600.0, 0.0)) + places(6, (3000.0, 0.0), (-600.0, 0.0))
}

test "a ride is billed in full if the phone sends its last place until it learns the next"
    with scenarios {
  expect_compared("", rows("return,jakarta", held(out_and_back(), 12), interval: 5s), """
    Trip return in jakarta
      old fare  Rp16,000 for 6,000.0 m
      new fare  Rp16,000 for 6,000.0 m
      time      0s moving, 0s waiting, 655s unknown

    region   trips  cheaper  dearer  old fares  new fares  change
    jakarta      1        0       0   Rp16,000   Rp16,000     Rp0
    all          1        0       0   Rp16,000   Rp16,000     Rp0

    """)
}

test "copies add no waiting, and only the last ones add time" with scenarios {
  path = places(8, (0.0, 0.0), (300.0, 0.0))
    + places(3, (2100.0, 300.0), (0.0, 300.0))
    + places(6, (1800.0, 900.0), (-300.0, 0.0))
  expect_compared("", rows("copies,bandung", held(path, 3), interval: 10s), """
    Trip copies in bandung
      old fare  Rp10,000 for 4,800.0 m
      new fare  Rp10,000 for 4,800.0 m
      time      480s moving, 0s waiting, 20s unknown

    region   trips  cheaper  dearer  old fares  new fares  change
    bandung      1        0       0   Rp10,000   Rp10,000     Rp0
    all          1        0       0   Rp10,000   Rp10,000     Rp0

    """)
  expect_compared("", rows("plain,bandung", path, interval: 30s), """
    Trip plain in bandung
      old fare  Rp10,000 for 4,800.0 m
      new fare  Rp10,000 for 4,800.0 m
      time      480s moving, 0s waiting, 0s unknown

    region   trips  cheaper  dearer  old fares  new fares  change
    bandung      1        0       0   Rp10,000   Rp10,000     Rp0
    all          1        0       0   Rp10,000   Rp10,000     Rp0

    """)
}

test "five held places in a row have copies, and four don't" with scenarios {
  path = places(3, (0.0, 0.0), (900.0, 0.0)) + places(2, (1800.0, 900.0), (0.0, 900.0))
  expect_compared("", rows("five,surabaya", held(path, 3)), """
    Trip five in surabaya
      old fare  Rp9,500 for 3,600.0 m
      new fare  Rp9,500 for 3,600.0 m
      time      0s moving, 0s waiting, 280s unknown

    region    trips  cheaper  dearer  old fares  new fares  change
    surabaya      1        0       0    Rp9,500    Rp9,500     Rp0
    all           1        0       0    Rp9,500    Rp9,500     Rp0

    """)
  expect_compared("", rows("four,surabaya", held(path[..4], 3)), """
    Trip four in surabaya
      old fare  Rp8,000 for 2,700.0 m
      new fare  Rp8,000 for 2,012.5 m
      time      0s moving, 80s waiting, 140s unknown
      Rp0 for location jumps
        -687.5 m  lines 5-10

    region    trips  cheaper  dearer  old fares  new fares  change
    surabaya      1        0       0    Rp8,000    Rp8,000     Rp0
    all           1        0       0    Rp8,000    Rp8,000     Rp0

    """)
}

// Places that are 600 m apart, each sent three times.
fn held_east(count: Size, from: F64) -> List<Place> {
  held(places(count, (from, 0.0), (600.0, 0.0)), 3)
}

test "a first place that's held for over two minutes can be dropped as a stay" with scenarios {
  expect_compared(
    "",
    rows("two-minutes,jakarta", places(7, (0.0, 0.0)) + held_east(10, 600.0)),
    """
      Trip two-minutes in jakarta
        old fare  Rp16,000 for 6,000.0 m
        new fare  Rp16,000 for 6,000.0 m
        time      0s moving, 0s waiting, 720s unknown

      region   trips  cheaper  dearer  old fares  new fares  change
      jakarta      1        0       0   Rp16,000   Rp16,000     Rp0
      all          1        0       0   Rp16,000   Rp16,000     Rp0

      """,
  )

  longer = rows("longer,jakarta", places(7, (0.0, 0.0)))
    + rows("longer,jakarta", places(1, (0.0, 0.0)), from: 121s)
    + rows("longer,jakarta", held_east(10, 600.0), from: 140s)
  expect_compared("", longer, """
    Trip longer in jakarta
      old fare  Rp16,000 for 6,000.0 m
      new fare  Rp14,500 for 5,400.0 m
      time      0s moving, 0s waiting, 720s unknown
      -Rp1,500 for location jumps
        -600.0 m  lines 2-9

    region   trips  cheaper  dearer  old fares  new fares    change
    jakarta      1        1       0   Rp16,000   Rp14,500  -Rp1,500
    all          1        1       0   Rp16,000   Rp14,500  -Rp1,500

    """)
}

test "a tower among held places isn't billed if it's long or out of reach" with scenarios {
  before = held_east(6, 0.0)
  tower = (3000.0, 3000.0)
  expect_compared("", rows("tower,jakarta", before + places(9, tower) + held_east(5, 5400.0)), """
    Trip tower in jakarta
      old fare  Rp32,500 for 12,241.9 m
      new fare  Rp21,000 for 7,800.0 m
      time      0s moving, 0s waiting, 820s unknown
      -Rp11,500 for location jumps
        -4,441.9 m  lines 20-28

    region   trips  cheaper  dearer  old fares  new fares     change
    jakarta      1        1       0   Rp32,500   Rp21,000  -Rp11,500
    all          1        1       0   Rp32,500   Rp21,000  -Rp11,500

    """)
  expect_compared(
    "",
    rows("brief-tower,jakarta", before + places(3, tower) + held_east(7, 4200.0)),
    """
      Trip brief-tower in jakarta
        old fare  Rp34,000 for 12,831.1 m
        new fare  Rp21,000 for 7,800.0 m
        time      0s moving, 0s waiting, 820s unknown
        -Rp13,000 for location jumps
          -5,031.1 m  line 20

      region   trips  cheaper  dearer  old fares  new fares     change
      jakarta      1        1       0   Rp34,000   Rp21,000  -Rp13,000
      all          1        1       0   Rp34,000   Rp21,000  -Rp13,000

      """,
  )
}

test "a phone has no copies at a red light, or between two towers" with scenarios {
  path = ride_east(15) + places(5, (3000.0, 0.0)) + ride_east(15, from: 3200.0)
  expect_compared("", rows("red-light,denpasar", path), """
    Trip red-light in denpasar
      old fare  Rp16,500 for 6,000.0 m
      new fare  Rp16,500 for 6,000.0 m
      time      600s moving, 80s waiting, 0s unknown

    region    trips  cheaper  dearer  old fares  new fares  change
    denpasar      1        0       0   Rp16,500   Rp16,500     Rp0
    all           1        0       0   Rp16,500   Rp16,500     Rp0

    """)

  towers = List.filled_by(6, i => (6000.0, if i % 2 == 0 { 3000.0 } else { -3000.0 }))
  expect_compared("", rows("two-towers,denpasar", ride_east(31) + held(towers, 2)), """
    Trip two-towers in denpasar
      old fare  Rp95,500 for 39,000.0 m
      new fare  Rp16,500 for 6,000.0 m
      time      600s moving, 0s waiting, 240s unknown
      -Rp79,000 for location jumps
        -33,000.0 m  lines 33-44

    region    trips  cheaper  dearer  old fares  new fares     change
    denpasar      1        1       0   Rp95,500   Rp16,500  -Rp79,000
    all           1        1       0   Rp95,500   Rp16,500  -Rp79,000

    """)
}

test "a phone may begin to send copies in the middle of a ride" with scenarios {
  saving = places(3, (3000.0, 0.0), (0.0, 700.0)) + places(3, (2300.0, 1400.0), (-700.0, 0.0))
  expect_compared("", rows("saver,makassar", ride_east(15) + held(saving, 3)), """
    Trip saver in makassar
      old fare  Rp15,500 for 6,500.1 m
      new fare  Rp15,500 for 6,500.1 m
      time      300s moving, 0s waiting, 340s unknown

    region    trips  cheaper  dearer  old fares  new fares  change
    makassar      1        0       0   Rp15,500   Rp15,500     Rp0
    all           1        0       0   Rp15,500   Rp15,500     Rp0

    """)
}

test "copies are listed as repeats, and only where they changed the old distance" with scenarios {
  path = held_east(6, 0.0) + held(places(3, (3000.0, 600.0), (0.0, 600.0)), 3)
  var lines = rows("late-copy,jakarta", path).lines().map(line => "{line}\n")
  lines.insert(19, copy lines[19])
  late = lines.remove(7)
  lines.insert(10, late)
  expect_compared("", lines.join(""), """
    Trip late-copy in jakarta
      old fare  Rp16,000 for 6,000.0 m
      new fare  Rp13,000 for 4,800.0 m
      time      0s moving, 0s waiting, 520s unknown
      -Rp3,000 for repeated records
        -1,200.0 m  lines 11-13

    region   trips  cheaper  dearer  old fares  new fares    change
    jakarta      1        1       0   Rp16,000   Rp13,000  -Rp3,000
    all          1        1       0   Rp16,000   Rp13,000  -Rp3,000

    """)
}

const settled_header = "trip,region,decision,old_fare,new_fare,low_fare,high_fare,refund,note\n"

// Checks all that `settle` prints.
fn expect_settled(options: Str, trips_rows: Str, expected: Str) {
  with_tool(() => {
    expect run_command("settle {options}", input: csv_header + trips_rows)
      == CommandResult { stdout: settled_header + expected + "\n" }
  })
}

// A record every 30 seconds, which is 300 m further east.
fn riding(trip: Str, count: Size, from: Duration = 0s, east: F64 = 0.0) -> Text {
  rows(trip, places(count, (east, 0.0), (300.0, 0.0)), interval: 30s, from: from)
}

// A record every 30 seconds, at one place.
fn staying(trip: Str, count: Size, from: Duration, place: Place) -> Text {
  rows(trip, places(count, place), interval: 30s, from: from)
}

fn spike_trip(trip: Str) -> Text {
  riding(trip, 10) + staying(trip, 1, 285s, (2850.0, 4000.0)) + riding(trip, 11, 300s, 3000.0)
}

fn tower_trip(trip: Str) -> Text {
  riding(trip, 11) + staying(trip, 5, 330s, (3000.0, 5000.0)) + riding(trip, 11, 480s, 4200.0)
}

fn silence_trip(trip: Str) -> Text {
  riding(trip, 11) + staying(trip, 3, 480s, (3000.0, 3000.0)) + riding(trip, 11, 720s, 3000.0)
}

test "each trip is kept, refunded or put in review" with scenarios {
  (first, two) = ("first-stay,jakarta", "two-stays,surabaya")
  day = riding("clean,jakarta", 21)
    + spike_trip("spike,jakarta")
    + tower_trip("tower,bandung")
    + staying(first, 6, 0s, (0.0, 4000.0))
    + riding(first, 21, 180s)
    + silence_trip("silence,jakarta")
    + riding(two, 21)
    + staying(two, 6, 630s, (6000.0, -5000.0))
    + staying(two, 3, 810s, (6000.0, 3000.0))
  expect_settled("", day, """
    clean,jakarta,keep,16000,16000,16000,16000,0,
    spike,jakarta,refund,36500,16000,16000,16000,20500,
    tower,bandung,refund,32500,14500,14500,14500,18000,
    first-stay,jakarta,review,26500,16000,16000,19500,7000,lines 72 to 78
    silence,jakarta,review,32000,32000,22500,32000,0,lines 109 to 110; lines 112 to 113
    two-stays,surabaya,review,42000,21000,17500,21000,21000,lines 144 to 151
    """)
}

fn ending_at_a_tower(trip: Str, lasts: Duration) -> Text {
  tower = (6000.0, 4000.0)
  riding(trip, 21) + staying(trip, 1, 615s, tower) + staying(trip, 1, 600s + lasts, tower)
}

// 4,500 m of riding, and then a gap of this long and this far, and then 1,500 m more.
fn with_gap(trip: Str, lasts: Duration, meters: F64, has_spike: Bool = false) -> Text {
  spike = staying(trip, if has_spike { 1 } else { 0 }, 465s, (4500.0, 4000.0))
  riding(trip, 16) + spike + riding(trip, 6, 450s + lasts, 4500.0 + meters)
}

test "a stretch is blind just past each of its limits" with scenarios {
  day = ending_at_a_tower("end-30s,jakarta", 30s)
    + ending_at_a_tower("end-31s,jakarta", 31s)
    + with_gap("gap-120s,jakarta", 120s, 2000.0)
    + with_gap("gap-121s,jakarta", 121s, 2000.0)
    + with_gap("spike-30s,jakarta", 30s, 700.0, has_spike: true)
    + with_gap("spike-31s,jakarta", 31s, 700.0, has_spike: true)
    + with_gap("apart-249m,jakarta", 300s, 249.0)
    + with_gap("apart-251m,jakarta", 300s, 251.0)
  expect_settled("--tolerance 0", day, """
    end-30s,jakarta,refund,26500,16000,16000,16000,10500,
    end-31s,jakarta,review,26500,16000,16000,16500,10000,lines 45 to 47
    gap-120s,jakarta,keep,21500,21500,21500,21500,0,
    gap-121s,jakarta,review,21500,21500,18500,21500,0,lines 85 to 86
    spike-30s,jakarta,refund,37500,18000,18000,18000,19500,
    spike-31s,jakarta,review,37500,18000,16500,18000,19500,lines 130 to 132
    apart-249m,jakarta,keep,16500,16500,16500,16500,0,
    apart-251m,jakarta,keep,16500,16500,16500,21500,0,
    """)
}

test "a trip is in review if what's owed could be off by over Rp2,000" with scenarios {
  (within, over, both) = ("just-within,jakarta", "just-over,jakarta", "both-ways,jakarta")
  day = staying(within, 4, 0s, (0.0, 4000.0))
    + riding(within, 21, 110s)
    + staying(over, 5, 0s, (0.0, 4000.0))
    + riding(over, 21, 140s)
    + with_gap("nothing-owed,jakarta", 600s, 600.0)
    + riding(both, 11)
    + riding(both, 6, 480s, 6000.0)
    + staying(both, 9, 660s, (7500.0, 4000.0))
    + with_gap("long-gap,jakarta", 960s, 4000.0)
  expect_settled("", day, """
    just-within,jakarta,refund,26500,16000,16000,18000,10500,
    just-over,jakarta,review,26500,16000,16000,18500,8000,lines 27 to 32
    nothing-owed,jakarta,keep,17500,17500,17500,27000,0,
    both-ways,jakarta,review,30500,20000,15500,25000,5500,lines 85 to 86; lines 91 to 100
    long-gap,jakarta,review,26500,16000,16000,33500,0,lines 116 to 117
    """)
}

test "copies, late records, stops and repeats are settled as they're measured" with scenarios {
  (copies, dearer) = ("copies,jakarta", "dearer,jakarta")
  (stop, resent) = ("from-a-stop,jakarta", "resent,jakarta")
  day = rows(copies, held(places(10, (0.0, 0.0), (600.0, 0.0)), 2), interval: 30s)
    + rows(copies, places(3, (6000.0, 0.0)), interval: 60s, from: 600s)
    + rows(dearer, [(0.0, 0.0), (500.0, 0.0)], interval: 240s)
    + rows(dearer, [(2500.0, 0.0), (3000.0, 0.0)], interval: 240s, from: 120s)
    + riding(stop, 16)
    + riding(stop, 1, 480s, 4480.0)
    + riding(stop, 1, 510s, 4475.0)
    + riding(stop, 6, 690s, 7500.0)
    + riding(resent, 21, 180s)
    + staying(resent, 6, 0s, (0.0, 4000.0))
    + riding(resent, 1, 180s)
    + staying(resent, 1, 0s, (0.0, 4000.0))
  expect_settled("", day, """
    copies,jakarta,keep,16000,16000,16000,16000,0,
    dearer,jakarta,keep,10500,18500,18500,18500,0,
    from-a-stop,jakarta,review,24000,24000,19500,24000,0,lines 46 to 47
    resent,jakarta,review,56500,16000,16000,19500,37000,lines 74 to 53
    """)
}

test "trips can be settled at another pace, and in one region" with scenarios {
  day = tower_trip("tower,bandung") + silence_trip("silence,jakarta")
  expect_settled("--pace 60 --region makassar", day, """
    tower,makassar,review,37500,17000,17000,21000,16500,lines 12 to 18
    silence,makassar,keep,28000,28000,28000,28000,0,
    """)
}

test "settle takes a file, and only a pace and a tolerance that are in range" with scenarios {
  settled = settled_header + "a,jakarta,refund,30000,10500,10500,10500,19500,\n"
  with_tool(() => {
    for options in ["", "--pace 1", "--pace 80", "--tolerance 9223372036854775807"] {
      expect run_command("settle {options} ride.csv") == CommandResult { stdout: settled }
    }

    for options in ["--pace 0", "--pace 81", "--pace 2.5", "--tolerance -1", "--tolerance 0.5"] {
      result = run_command("settle {options} ride.csv")
      expect result.exit_code == 2 and result.stdout == ""
      expect result.stderr.contains(options.cut(' ').0)
    }

    expect run_command("settle x").exit_code == 2
    expect run_command("settle", input: csv_header) == CommandResult { stdout: settled_header }
  })
}

test "a region with no tariff stops settle before anything is printed" with scenarios {
  with_tool(() => {
    Legacy.fare.answer_next(glue.LibraryError { message: "no tariff" })
    expect run_command("settle ride.csv")
      == CommandResult { exit_code: 4, stderr: "ridefare: no tariff\n" }
  })
}

test "a bad row spoils only its own trip, and every trip is printed" with scenarios {
  good = spike_trip("good,jakarta").lines().map(line => "{line}\n")
  input = csv_header
    + "no-fix,jakarta,2027-01-04T08:00:00+07:00,-6.2,106.8\n"
    + good[..2].join("")
    + """
      no-fix,jakarta,2027-01-04T08:00:30+07:00,,
      nowhere,solo,2027-01-04T08:00:00+07:00,-6.2,106.8
      "a,""b\"\"\",bandung,2027-01-04T08:00:00+07:00,-6.9,107.6
      moved,jakarta,2027-01-04T08:00:00+07:00,-6.2,106.8
      moved,bandung,2027-01-04T08:00:30+07:00,-6.2,106.8
      no-fix,jakarta,yesterday,-6.2,106.8
      nowhere,jakarta,2027-01-04T08:00:30+07:00,-6.2,106.8

      """
    + good[2..].join("")
  expected = settled_header + """
    no-fix,,invalid,,,,,0,line 5: the latitude has to be a number from -90 to 90
    good,jakarta,refund,36500,16000,16000,16000,20500,
    nowhere,,invalid,,,,,0,line 6: there's no such region
    "a,""b\"\"\",bandung,keep,8000,8000,8000,8000,0,
    moved,,invalid,,,,,0,line 9: an earlier row puts this trip in another region

    """
  with_tool(() => {
    stderr = "ridefare: 3 trips are invalid\n"
    expect run_command("settle", input: input)
      == CommandResult { exit_code: 5, stdout: expected, stderr }
    expect run_command("settle --region jakarta", input: input).stderr == stderr
  })
}

test "nothing is settled if a bad row could be any trip's" with scenarios {
  start = csv_header + riding("good,jakarta", 2) + "no-fix,jakarta,2027-01-04T08:00:00+07:00,,\n"
  with_tool(() => {
    expect run_command("settle", input: start + riding(",jakarta", 1))
      == CommandResult { exit_code: 1, stderr: "ridefare: line 5: the trip has no id\n" }

    result = run_command("settle", input: start + "good,jakarta\n")
    expect result.exit_code == 1 and result.stdout == "" and result.stderr.contains("line 5")
  })
}

// Unknown time alone doesn't send a trip to review.
test "a trip that's believed at one wrong place all along has no blind stretch" with scenarios {
  // Under a third of its records are right.
  path = List.filled_by(13, i => if i % 4 == 0 { (200.0 * F64(i), 0.0) } else { (1200.0, 4000.0) })
  day = rows("flicker,jakarta", path)
  expect_settled("", day, "flicker,jakarta,refund,65000,10500,10500,10500,54500,")
}

// Checks all that `compare` prints.
fn expect_compared(options: Str, trips_rows: Str, expected: Str) {
  with_tool(() => {
    expect run_command("compare {options}", input: csv_header + trips_rows)
      == CommandResult { stdout: expected }
  })
}

fn tunnel_trip(trip: Str) -> Text { riding(trip, 9) + riding(trip, 7, 540s, 4400.0) }

// 2,400 m of riding, three records at a tower, and 1,800 m more from this time and place.
fn past_a_tower(trip: Str, interval: Duration, back: Duration, east: F64) -> Text {
  tower = rows(trip, places(3, (2400.0, 9000.0)), interval, from: 240s + interval)
  riding(trip, 9) + tower + riding(trip, 7, back, east)
}

fn last_stay_trip(trip: Str) -> Text { riding(trip, 16) + staying(trip, 3, 480s, (4500.0, 9000.0)) }

test "a hop across a blind stretch is billed longer for winding roads" with scenarios {
  day = riding("clean,jakarta", 17)
    + tunnel_trip("tunnel,jakarta")
    + past_a_tower("tower,bandung", 30s, 360s, 3400.0)
  expect_compared("--winding 30", day, """
    Trip clean in jakarta
      old fare  Rp13,000 for 4,800.0 m
      new fare  Rp13,000 for 4,800.0 m
      time      480s moving, 0s waiting, 0s unknown

    Trip tunnel in jakarta
      old fare  Rp16,500 for 6,200.0 m
      new fare  Rp18,000 for 6,800.0 m
      time      420s moving, 0s waiting, 300s unknown
      +Rp1,500 for winding roads
        +600.0 m  lines 27-28

    Trip tower in bandung
      old fare  Rp45,000 for 22,255.4 m
      new fare  Rp11,000 for 5,500.0 m
      time      420s moving, 0s waiting, 120s unknown
      -Rp34,500 for location jumps
        -17,055.4 m  lines 44-46
      +Rp500 for winding roads
        +300.0 m  lines 43, 47

    region   trips  cheaper  dearer  old fares  new fares     change
    jakarta      2        0       1   Rp29,500   Rp31,000   +Rp1,500
    bandung      1        1       0   Rp45,000   Rp11,000  -Rp34,000
    all          3        1       1   Rp74,500   Rp42,000  -Rp32,500

    """)
}

test "winding roads come after the other causes, with a line for each hop" with scenarios {
  (many, stop, again) = ("many,surabaya", "stop,jakarta", "again,jakarta")
  drift = [(2108.0, 5.0), (2094.0, 5.0), (2108.0, -7.0), (2094.0, 5.0)]
  day = riding(many, 6)
    + riding(many, 4, 350s, 3000.0)
    + riding(many, 4, 1341s, 6900.0)
    + staying(many, 1, 1461s, (7800.0, 9000.0))
    + riding(many, 5, 1491s, 8300.0)
    + riding(stop, 8)
    + rows(stop, drift, from: 230s)
    + riding(stop, 7, 530s, 3900.0)
    + riding(again, 9)
    + riding(again, 1, 240s, 2400.0)
    + riding(again, 7, 540s, 4400.0)
    + riding(again, 1, 540s, 4400.0)
  expect_compared("--winding 25", day, """
    Trip many in surabaya
      old fare  Rp58,500 for 27,013.9 m
      new fare  Rp16,500 for 7,000.0 m
      time      450s moving, 0s waiting, 1161s unknown
      -Rp36,500 for location jumps
        -17,513.9 m  line 16
      -Rp6,500 for long gaps
        -3,000.0 m  lines 11-12
      +Rp1,000 for winding roads
        +375.0 m  lines 7-8
        +125.0 m  lines 15, 17

    Trip stop in jakarta
      old fare  Rp15,500 for 5,766.3 m
      new fare  Rp16,500 for 6,150.0 m
      time      390s moving, 80s waiting, 240s unknown
      Rp0 for standstill jitter
        -66.3 m  lines 30-33
      +Rp1,000 for winding roads
        +450.0 m  lines 29, 34

    Trip again in jakarta
      old fare  Rp21,500 for 8,000.0 m
      new fare  Rp18,000 for 6,700.0 m
      time      420s moving, 0s waiting, 300s unknown
      -Rp5,000 for repeated records
        -1,800.0 m  line 58
      +Rp1,500 for winding roads
        +500.0 m  lines 49, 51

    region    trips  cheaper  dearer  old fares  new fares     change
    jakarta       2        1       1   Rp37,000   Rp34,500   -Rp2,500
    surabaya      1        1       0   Rp58,500   Rp16,500  -Rp42,000
    all           3        2       1   Rp95,500   Rp51,000  -Rp44,500

    """)
}

test "--winding adds nothing unless a billed hop is across a blind stretch" with scenarios {
  (within, over) = ("two-minutes,jakarta", "just-over,jakarta")
  (near, spike) = ("near,jakarta", "spike,jakarta")
  day = riding(within, 8)
    + riding(within, 7, 330s, 3100.0)
    + riding(over, 8)
    + riding(over, 7, 331s, 3100.0)
    + riding(near, 8)
    + riding(near, 8, 410s, 2349.0)
    + riding(spike, 8)
    + staying(spike, 1, 225s, (2100.0, 9000.0))
    + riding(spike, 8, 240s, 2400.0)
    + last_stay_trip("last-stay,jakarta")
  expect_compared("--winding 100", day, """
    Trip two-minutes in jakarta
      old fare  Rp13,000 for 4,900.0 m
      new fare  Rp13,000 for 4,900.0 m
      time      390s moving, 0s waiting, 120s unknown

    Trip just-over in jakarta
      old fare  Rp13,000 for 4,900.0 m
      new fare  Rp16,000 for 5,900.0 m
      time      390s moving, 0s waiting, 121s unknown
      +Rp3,000 for winding roads
        +1,000.0 m  lines 24-25

    Trip near in jakarta
      old fare  Rp12,000 for 4,449.0 m
      new fare  Rp12,000 for 4,449.0 m
      time      420s moving, 0s waiting, 200s unknown

    Trip spike in jakarta
      old fare  Rp59,000 for 22,205.0 m
      new fare  Rp12,000 for 4,500.0 m
      time      450s moving, 0s waiting, 0s unknown
      -Rp47,000 for location jumps
        -17,705.0 m  line 56

    Trip last-stay in jakarta
      old fare  Rp36,000 for 13,500.0 m
      new fare  Rp12,000 for 4,500.0 m
      time      450s moving, 0s waiting, 90s unknown
      -Rp24,000 for location jumps
        -9,000.0 m  lines 81-83

    region   trips  cheaper  dearer  old fares  new fares     change
    jakarta      5        2       1  Rp133,000   Rp65,000  -Rp68,000
    all          5        2       1  Rp133,000   Rp65,000  -Rp68,000

    """)
}

fn blind_day() -> Text {
  riding("clean,jakarta", 17)
    + tunnel_trip("tunnel,jakarta")
    + past_a_tower("tower,jakarta", 30s, 360s, 3400.0)
    + past_a_tower("quick,jakarta", 60s, 480s, 4800.0)
    + past_a_tower("slow,jakarta", 60s, 720s, 4400.0)
    + last_stay_trip("last-stay,jakarta")
}

test "the summary includes what winding roads add" with scenarios {
  expect_compared("--winding 40 --summary", blind_day(), """
    region   trips  cheaper  dearer  old fares  new fares      change
    jakarta      6        4       1  Rp244,000   Rp97,000  -Rp147,000
    all          6        4       1  Rp244,000   Rp97,000  -Rp147,000

    """)
}

test "winding roads stop at the speed limit of the region that's used" with scenarios {
  input = csv_header + with_gap("fast,jakarta", 150s, 3000.0)
  (region, added) = each(("jakarta", "750.0"), ("bandung", "333.3"), ("makassar", "1,200.0"))
  with_tool(() => {
    expect run_command("compare --winding 40 --region {region}", input: input).stdout
      .contains("for winding roads\n    +{added} m  lines 17-18\n")
  })
}

test "a stretch is settled with what winding roads add to it" with scenarios {
  expect_settled("--winding 40", blind_day(), """
    clean,jakarta,keep,13000,13000,13000,13000,0,
    tunnel,jakarta,keep,16500,18500,17000,18500,0,
    tower,jakarta,refund,59000,15000,13500,15000,44000,
    quick,jakarta,review,60000,20000,15500,20000,40000,lines 62 to 66
    slow,jakarta,refund,59500,18500,18500,20000,41000,
    last-stay,jakarta,refund,36000,12000,12000,13500,24000,
    """)
  expect_settled(each("--winding 0", ""), blind_day(), """
    clean,jakarta,keep,13000,13000,13000,13000,0,
    tunnel,jakarta,keep,16500,16500,16500,17000,0,
    tower,jakarta,refund,59000,14000,13500,14000,45000,
    quick,jakarta,refund,60000,17500,15500,17500,42500,
    slow,jakarta,review,59500,16500,16500,20000,39500,lines 81 to 85
    last-stay,jakarta,refund,36000,12000,12000,13500,24000,
    """)
}

test "--winding is a whole number from 0 to 100, and is 0 by default" with scenarios {
  input = csv_header + blind_day()
  command = each("compare", "settle")
  with_tool(() => {
    expect run_command("{command} --winding 0", input: input) == run_command(command, input: input)
    for percent in ["101", "-1", "2.5", "20%", "many", ""] {
      result = run_command("{command} --winding {percent}", input: input)
      expect result.exit_code == 2 and result.stdout == "" and result.stderr.contains("--winding")
    }
  })
}

// Record `i` of a ride north, which is 8 km by record 180.
fn on_the_road(i: Int) -> Place { place_at(-6.2 + 0.0004 * F64(i), 106.8) }

// That ride, from a phone that's at one tower for these of every `period` records.
fn flickering(trip: Str, count: Size, period: Int, wrong: [Int]) -> Text {
  path = List.filled_by(count, i => if wrong.has(i % period) {
    place_at(-6.164, 106.82)
  } else {
    on_the_road(i)
  })

  rows(trip, path, interval: 5s)
}

test "a ride is believed if the phone flickers to one tower for a third of it" with scenarios {
  expect_compared("", flickering("flicker,jakarta", 181, 12, [6, 7, 9, 11]), """
    Trip flicker in jakarta
      old fare  Rp752,000 for 283,634.4 m
      new fare  Rp21,500 for 8,006.2 m
      time      900s moving, 0s waiting, 0s unknown
      -Rp730,500 for location jumps
        -8,511.3 m  lines 8-9
        -8,365.3 m  line 11
        -8,214.2 m  line 13
        -7,613.4 m  lines 20-21
        -7,476.2 m  line 23
        -7,332.6 m  line 25
        -6,764.1 m  lines 32-33
        -6,639.1 m  line 35
        -6,506.1 m  line 37
        -5,983.6 m  lines 44-45
        -5,876.2 m  line 47
        -5,758.3 m  line 49
        -5,301.5 m  lines 56-57
        -5,219.3 m  line 59
        -5,123.0 m  line 61
        -4,759.3 m  lines 68-69
        -4,712.2 m  line 71
        -4,645.8 m  line 73
        -4,407.3 m  lines 80-81
        -4,405.9 m  line 83
        -4,377.6 m  line 85
        -4,290.9 m  lines 92-93
        -4,342.1 m  line 95
        -4,356.3 m  line 97
        -4,428.2 m  lines 104-105
        -4,530.9 m  line 107
        -4,585.3 m  line 109
        -4,798.0 m  lines 116-117
        -4,943.9 m  line 119
        -5,031.2 m  line 121
        -5,353.8 m  lines 128-129
        -5,532.1 m  line 131
        -5,643.6 m  line 133
        -6,045.4 m  lines 140-141
        -6,246.8 m  line 143
        -6,375.4 m  line 145
        -6,832.7 m  lines 152-153
        -7,050.1 m  line 155
        -7,190.6 m  line 157
        -7,686.8 m  lines 164-165
        -7,915.4 m  line 167
        -8,064.3 m  line 169
        -8,588.0 m  lines 176-177
        -8,824.7 m  line 179
        -8,979.6 m  line 181

    region   trips  cheaper  dearer  old fares  new fares      change
    jakarta      1        1       0  Rp752,000   Rp21,500  -Rp730,500
    all          1        1       0  Rp752,000   Rp21,500  -Rp730,500

    """)
}

test "a ride with a third of the records is believed, but a parked phone's spikes aren't"
    with scenarios {
  parked =
    List.filled_by(61, i => if i % 30 == 0 { (F64(i / 30 * 500), 3000.0) } else { (0.0, 0.0) })
  day = flickering("every-other,jakarta", 61, 2, [0])
    + flickering("a-third,jakarta", 60, 3, [0, 2])
    + rows("parked,jakarta", parked, interval: 10s)
  expect_compared("", day, """
    Trip every-other in jakarta
      old fare  Rp557,000 for 210,115.6 m
      new fare  Rp10,500 for 2,579.8 m
      time      290s moving, 0s waiting, 10s unknown
      -Rp546,500 for location jumps
        -4,534.1 m  line 2
        -8,901.9 m  line 4
        -8,747.4 m  line 6
        -8,593.8 m  line 8
        -8,441.2 m  line 10
        -8,289.6 m  line 12
        -8,139.0 m  line 14
        -7,989.6 m  line 16
        -7,841.3 m  line 18
        -7,694.3 m  line 20
        -7,548.5 m  line 22
        -7,404.2 m  line 24
        -7,261.3 m  line 26
        -7,120.0 m  line 28
        -6,980.4 m  line 30
        -6,842.5 m  line 32
        -6,706.4 m  line 34
        -6,572.4 m  line 36
        -6,440.4 m  line 38
        -6,310.7 m  line 40
        -6,183.3 m  line 42
        -6,058.4 m  line 44
        -5,936.2 m  line 46
        -5,816.9 m  line 48
        -5,700.5 m  line 50
        -5,587.3 m  line 52
        -5,477.5 m  line 54
        -5,371.4 m  line 56
        -5,269.0 m  line 58
        -5,170.6 m  line 60
        -2,605.7 m  line 62

    Trip a-third in jakarta
      old fare  Rp373,000 for 140,739.7 m
      new fare  Rp10,500 for 2,535.3 m
      time      285s moving, 0s waiting, 10s unknown
      -Rp362,500 for location jumps
        -4,534.1 m  line 63
        -8,818.8 m  lines 65-66
        -8,587.8 m  lines 68-69
        -8,358.9 m  lines 71-72
        -8,132.3 m  lines 74-75
        -7,908.1 m  lines 77-78
        -7,686.6 m  lines 80-81
        -7,468.0 m  lines 83-84
        -7,252.7 m  lines 86-87
        -7,040.7 m  lines 89-90
        -6,832.6 m  lines 92-93
        -6,628.6 m  lines 95-96
        -6,429.1 m  lines 98-99
        -6,234.5 m  lines 101-102
        -6,045.3 m  lines 104-105
        -5,862.1 m  lines 107-108
        -5,685.3 m  lines 110-111
        -5,515.6 m  lines 113-114
        -5,353.7 m  lines 116-117
        -5,200.2 m  lines 119-120
        -2,629.5 m  line 122

    Trip parked in jakarta
      old fare  Rp32,500 for 12,245.1 m
      new fare  Rp10,500 for 0.0 m
      time      0s moving, 580s waiting, 20s unknown
      -Rp22,000 for location jumps
        -3,000.0 m  line 123
        -6,082.8 m  line 153
        -3,162.3 m  line 183

    region   trips  cheaper  dearer  old fares  new fares      change
    jakarta      3        3       0  Rp962,500   Rp31,500  -Rp931,000
    all          3        3       0  Rp962,500   Rp31,500  -Rp931,000

    """)
}

// Ten minutes at one tower, with this many records at the pickup and at the drop-off.
fn tower_between(trip: Str, count: Size, drop_off: Place = place_at(-6.15, 106.8)) -> Text {
  path = List.filled(count, on_the_road(0))
    + List.filled(120, place_at(-6.175, 106.83))
    + List.filled(count, drop_off)
  rows(trip, path, interval: 5s, from: 185s - 5s * count)
}

test "one tower between the pickup and the drop-off isn't billed" with scenarios {
  day = tower_between("tower,jakarta", 37)
    + tower_between("short-ends,jakarta", 7)
    + tower_between("same-place,jakarta", 37, drop_off: on_the_road(0))
  expect_compared("", day, """
    Trip tower in jakarta
      old fare  Rp23,000 for 8,654.9 m
      new fare  Rp15,000 for 5,559.8 m
      time      0s moving, 360s waiting, 605s unknown
      -Rp8,000 for location jumps
        -3,095.2 m  lines 39-158

    Trip short-ends in jakarta
      old fare  Rp23,000 for 8,654.9 m
      new fare  Rp15,000 for 5,559.8 m
      time      0s moving, 60s waiting, 605s unknown
      -Rp8,000 for location jumps
        -3,095.2 m  lines 203-322

    Trip same-place in jakarta
      old fare  Rp23,000 for 8,654.8 m
      new fare  Rp10,500 for 0.0 m
      time      0s moving, 360s waiting, 605s unknown
      -Rp12,500 for location jumps
        -8,654.8 m  lines 367-486

    region   trips  cheaper  dearer  old fares  new fares     change
    jakarta      3        3       0   Rp69,000   Rp40,500  -Rp28,500
    all          3        3       0   Rp69,000   Rp40,500  -Rp28,500

    """)
}

// The 8 km ride, from a phone that freezes at record 60 and catches up at this one.
fn frozen_until(trip: Str, caught_up: Int, turns_back: Bool = false) -> Text {
  path = List.filled_by(181, i => {
    if i < caught_up { return on_the_road(min(i, 60)) }
    on_the_road(if turns_back { 2 * caught_up - i } else { i })
  })

  rows(trip, path, interval: 5s)
}

test "the ride after a freeze is believed, though a longer chain would cut it" with scenarios {
  day = frozen_until("frozen,jakarta", 156)
    + frozen_until("frozen-then-back,jakarta", 96, turns_back: true)
  expect_compared("", day, """
    Trip frozen in jakarta
      old fare  Rp21,500 for 8,006.1 m
      new fare  Rp21,500 for 8,006.1 m
      time      415s moving, 310s waiting, 175s unknown
      Rp0 for standstill jitter
        0.0 m  lines 62-123

    Trip frozen-then-back in jakarta
      old fare  Rp21,500 for 8,006.2 m
      new fare  Rp21,500 for 8,006.2 m
      time      715s moving, 120s waiting, 65s unknown
      Rp0 for standstill jitter
        0.0 m  lines 243-266

    region   trips  cheaper  dearer  old fares  new fares  change
    jakarta      2        0       0   Rp43,000   Rp43,000     Rp0
    all          2        0       0   Rp43,000   Rp43,000     Rp0

    """)
}

// A ride north at 8 m/s, with a record every 20 seconds. Record 5 is a spike to this longitude.
fn spiked_north(trip: Str, from: Int, to: Int, spike: F64, meters_behind: F64 = 0.0) -> Text {
  path = List.filled_by(to - from, i => {
    meters = 160.0 * F64(from + i) - meters_behind
    place_at(-6.2 + meters / meters_per_degree, if from + i == 5 { spike } else { 106.8 })
  })

  rows(trip, path, interval: 20s, from: 20s * from)
}

test "a refund of over Rp100,000 is held, even on a trip that's in review" with scenarios {
  (blind, paid) = ("held-and-blind,jakarta", "paid-in-review,jakarta")
  day = spiked_north("just-paid,jakarta", 0, 41, 106.9715143)
    + spiked_north("just-held,jakarta", 0, 41, 106.9724189)
    + spiked_north(blind, 0, 16, 107.0057086)
    + spiked_north(blind, 35, 41, 0.0)
    + spiked_north(paid, -30, 16, 106.9809223)
    + spiked_north(paid, 35, 41, 0.0, meters_behind: 2900.0)
    + rows("cut-short,jakarta", List.filled_by(181, on_the_road), interval: 5s)
      .trim_suffix("6.8000000\n")
  expect_settled("", day, """
    just-paid,jakarta,refund,117000,17000,17000,17000,100000,
    just-held,jakarta,review,117500,17000,17000,17000,0,large refund; lines 47 to 49
    held-and-blind,jakarta,review,137000,17000,16000,17000,0,large refund; lines 88 to 90; lines 99 to 100
    paid-in-review,jakarta,review,127500,22000,22000,28500,99000,lines 140 to 142; lines 151 to 152
    cut-short,jakarta,review,28328500,21000,21000,21000,0,large refund
    """)
}

test "a freeze and a tower are reviewed, and a flicker's large refund is held" with scenarios {
  day = frozen_until("frozen,jakarta", 156)
    + tower_between("short-ends,jakarta", 7)
    + flickering("flicker,jakarta", 181, 12, [1, 3, 10, 11])
  expect_settled("", day, """
    frozen,jakarta,review,21500,21500,13000,21500,0,lines 123 to 158
    short-ends,jakarta,review,23000,15000,11500,15000,8000,lines 189 to 310
    flicker,jakarta,review,752000,21500,21500,21500,0,large refund
    """)
}

// Two long hops north, and then 90 seconds of standing.
fn stopped(trip: Str) -> Text {
  rows(trip, [place_at(-6.23, 106.8), place_at(-6.215, 106.8)], interval: 100s)
    + rows(trip, List.filled(10, place_at(-6.2, 106.8)), interval: 10s, from: 200s)
}

test "one more second of standing, with drift that isn't believed, adds no winding" with scenarios {
  day = stopped("stands,jakarta")
    + rows("stands,jakarta", [place_at(-6.185, 106.8)], from: 390s)
    + stopped("stands-longer,jakarta")
    + rows(
      "stands-longer,jakarta",
      [place_at(-6.20025, 106.8), place_at(-6.185, 106.8)],
      interval: 100s,
      from: 291s,
    )
  expect_compared("--winding 25", day, """
    Trip stands in jakarta
      old fare  Rp13,500 for 5,003.8 m
      new fare  Rp13,500 for 5,003.8 m
      time      0s moving, 90s waiting, 300s unknown

    Trip stands-longer in jakarta
      old fare  Rp13,500 for 5,059.4 m
      new fare  Rp13,500 for 5,003.8 m
      time      0s moving, 90s waiting, 301s unknown
      Rp0 for location jumps
        -55.6 m  line 27

    region   trips  cheaper  dearer  old fares  new fares  change
    jakarta      2        0       0   Rp27,000   Rp27,000     Rp0
    all          2        0       0   Rp27,000   Rp27,000     Rp0

    """)
}

test "a change that rounds to nothing is listed without a sign" with scenarios {
  expect_compared("", frozen_until("caught-up,jakarta", 147), """
    Trip caught-up in jakarta
      old fare  Rp21,500 for 8,006.1 m
      new fare  Rp21,500 for 8,006.1 m
      time      460s moving, 285s waiting, 155s unknown
      Rp0 for standstill jitter
        0.0 m  lines 62-118

    region   trips  cheaper  dearer  old fares  new fares  change
    jakarta      1        0       0   Rp21,500   Rp21,500     Rp0
    all          1        0       0   Rp21,500   Rp21,500     Rp0

    """)
}
