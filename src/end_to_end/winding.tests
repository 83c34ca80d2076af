// What `--winding` adds, in both commands.
import server/scenarios { run_command }
import ../helpers { csv_header }
import ../main { expect_compared, expect_settled, with_tool }
import ./rows { place_at, places, ride_east, riding, rows, staying, with_gap }

fn tunnel_trip(trip: Str) -> Text { riding(trip, 9) + riding(trip, 7, 540s, 4400.0) }

// 2,400 m of riding, three records at a tower, and 1,800 m more from this time and place.
fn past_a_tower(trip: Str, interval: Duration, back: Duration, east: F64) -> Text {
  tower = rows(trip, places(3, (2400.0, 9000.0)), interval, from: 240s + interval)
  riding(trip, 9) + tower + riding(trip, 7, back, east)
}

fn last_stay_trip(trip: Str) -> Text { riding(trip, 16) + staying(trip, 3, 480s, (4500.0, 9000.0)) }

fn blind_day() -> Text {
  riding("clean,jakarta", 17)
    + tunnel_trip("tunnel,jakarta")
    + past_a_tower("tower,jakarta", 30s, 360s, 3400.0)
    + past_a_tower("quick,jakarta", 60s, 480s, 4800.0)
    + past_a_tower("slow,jakarta", 60s, 720s, 4400.0)
    + last_stay_trip("last-stay,jakarta")
}

// Two long hops north, and then 90 seconds of standing.
fn stopped(trip: Str) -> Text {
  rows(trip, [place_at(-6.23, 106.8), place_at(-6.215, 106.8)], interval: 100s)
    + rows(trip, List.filled(10, place_at(-6.2, 106.8)), interval: 10s, from: 200s)
}

// 2,000 m of riding, this many more records there, and then a blind hop of 3,000 m in 150 seconds.
fn standing_for(trip: Str, count: Size) -> Text {
  rows(trip, ride_east(11) + places(count, (2000.0, 0.0)))
    + rows(trip, ride_east(6, from: 5000.0), from: 350s + 20s * count)
}

test "a hop across a blind stretch is billed longer for winding roads" with scenarios {
  day = riding("clean,jakarta", 17)
    + tunnel_trip("tunnel,jakarta")
    + past_a_tower("tower,bandung", 30s, 360s, 3400.0)
  expect_compared("--winding 30", day, """
    Trip clean in jakarta
      old fare  Rp13,000 for 4,800.0 m
      new fare  Rp13,000 for 4,800.0 m
      time      480s moving, 0s waiting, 0s unknown

    Trip tunnel in jakarta
      old fare  Rp16,500 for 6,200.0 m
      new fare  Rp18,000 for 6,800.0 m
      time      420s moving, 0s waiting, 300s unknown
      +Rp1,500 for winding roads
        +600.0 m  lines 27-28

    Trip tower in bandung
      old fare  Rp45,000 for 22,255.4 m
      new fare  Rp11,000 for 5,500.0 m
      time      420s moving, 0s waiting, 120s unknown
      -Rp34,500 for location jumps
        -17,055.4 m  lines 44-46
      +Rp500 for winding roads
        +300.0 m  lines 43, 47

    region   trips  cheaper  dearer  old fares  new fares     change
    jakarta      2        0       1   Rp29,500   Rp31,000   +Rp1,500
    bandung      1        1       0   Rp45,000   Rp11,000  -Rp34,000
    all          3        1       1   Rp74,500   Rp42,000  -Rp32,500

    """)
}

test "winding roads come after the other causes, with a line for each hop" with scenarios {
  (many, stop, again) = ("many,surabaya", "stop,jakarta", "again,jakarta")
  drift = [(2108.0, 5.0), (2094.0, 5.0), (2108.0, -7.0), (2094.0, 5.0)]
  day = riding(many, 6)
    + riding(many, 4, 350s, 3000.0)
    + riding(many, 4, 1341s, 6900.0)
    + staying(many, 1, 1461s, (7800.0, 9000.0))
    + riding(many, 5, 1491s, 8300.0)
    + riding(stop, 8)
    + rows(stop, drift, from: 230s)
    + riding(stop, 7, 530s, 3900.0)
    + riding(again, 9)
    + riding(again, 1, 240s, 2400.0)
    + riding(again, 7, 540s, 4400.0)
    + riding(again, 1, 540s, 4400.0)
  expect_compared("--winding 25", day, """
    Trip many in surabaya
      old fare  Rp58,500 for 27,013.9 m
      new fare  Rp16,500 for 7,000.0 m
      time      450s moving, 0s waiting, 1161s unknown
      -Rp36,500 for location jumps
        -17,513.9 m  line 16
      -Rp6,500 for long gaps
        -3,000.0 m  lines 11-12
      +Rp1,000 for winding roads
        +375.0 m  lines 7-8
        +125.0 m  lines 15, 17

    Trip stop in jakarta
      old fare  Rp15,500 for 5,766.3 m
      new fare  Rp16,500 for 6,150.0 m
      time      390s moving, 80s waiting, 240s unknown
      Rp0 for standstill jitter
        -66.3 m  lines 30-33
      +Rp1,000 for winding roads
        +450.0 m  lines 29, 34

    Trip again in jakarta
      old fare  Rp21,500 for 8,000.0 m
      new fare  Rp18,000 for 6,700.0 m
      time      420s moving, 0s waiting, 300s unknown
      -Rp5,000 for repeated records
        -1,800.0 m  line 58
      +Rp1,500 for winding roads
        +500.0 m  lines 49, 51

    region    trips  cheaper  dearer  old fares  new fares     change
    jakarta       2        1       1   Rp37,000   Rp34,500   -Rp2,500
    surabaya      1        1       0   Rp58,500   Rp16,500  -Rp42,000
    all           3        2       1   Rp95,500   Rp51,000  -Rp44,500

    """)
}

test "--winding adds nothing unless a billed hop is across a blind stretch" with scenarios {
  (within, over) = ("two-minutes,jakarta", "just-over,jakarta")
  (near, spike) = ("near,jakarta", "spike,jakarta")
  day = riding(within, 8)
    + riding(within, 7, 330s, 3100.0)
    + riding(over, 8)
    + riding(over, 7, 331s, 3100.0)
    + riding(near, 8)
    + riding(near, 8, 410s, 2349.0)
    + riding(spike, 8)
    + staying(spike, 1, 225s, (2100.0, 9000.0))
    + riding(spike, 8, 240s, 2400.0)
    + last_stay_trip("last-stay,jakarta")
  expect_compared("--winding 100", day, """
    Trip two-minutes in jakarta
      old fare  Rp13,000 for 4,900.0 m
      new fare  Rp13,000 for 4,900.0 m
      time      390s moving, 0s waiting, 120s unknown

    Trip just-over in jakarta
      old fare  Rp13,000 for 4,900.0 m
      new fare  Rp16,000 for 5,900.0 m
      time      390s moving, 0s waiting, 121s unknown
      +Rp3,000 for winding roads
        +1,000.0 m  lines 24-25

    Trip near in jakarta
      old fare  Rp12,000 for 4,449.0 m
      new fare  Rp12,000 for 4,449.0 m
      time      420s moving, 0s waiting, 200s unknown

    Trip spike in jakarta
      old fare  Rp59,000 for 22,205.0 m
      new fare  Rp12,000 for 4,500.0 m
      time      450s moving, 0s waiting, 0s unknown
      -Rp47,000 for location jumps
        -17,705.0 m  line 56

    Trip last-stay in jakarta
      old fare  Rp36,000 for 13,500.0 m
      new fare  Rp12,000 for 4,500.0 m
      time      450s moving, 0s waiting, 90s unknown
      -Rp24,000 for location jumps
        -9,000.0 m  lines 81-83

    region   trips  cheaper  dearer  old fares  new fares     change
    jakarta      5        2       1  Rp133,000   Rp65,000  -Rp68,000
    all          5        2       1  Rp133,000   Rp65,000  -Rp68,000

    """)
}

test "the summary includes what winding roads add" with scenarios {
  expect_compared("--winding 40 --summary", blind_day(), """
    region   trips  cheaper  dearer  old fares  new fares      change
    jakarta      6        4       1  Rp244,000   Rp97,000  -Rp147,000
    all          6        4       1  Rp244,000   Rp97,000  -Rp147,000

    """)
}

test "winding roads stop at the speed limit of the region that's used" with scenarios {
  input = csv_header + with_gap("fast,jakarta", 150s, 3000.0)
  (region, added) = each(("jakarta", "750.0"), ("bandung", "333.3"), ("makassar", "1,200.0"))
  with_tool(() => {
    expect run_command("compare --winding 40 --region {region}", input: input).stdout
      .contains("for winding roads\n    +{added} m  lines 17-18\n")
  })
}

test "one more second of standing, with drift that isn't believed, adds no winding" with scenarios {
  day = stopped("stands,jakarta")
    + rows("stands,jakarta", [place_at(-6.185, 106.8)], from: 390s)
    + stopped("stands-longer,jakarta")
    + rows(
      "stands-longer,jakarta",
      [place_at(-6.20025, 106.8), place_at(-6.185, 106.8)],
      interval: 100s,
      from: 291s,
    )
  expect_compared("--winding 25", day, """
    Trip stands in jakarta
      old fare  Rp13,500 for 5,003.8 m
      new fare  Rp13,500 for 5,003.8 m
      time      0s moving, 90s waiting, 300s unknown

    Trip stands-longer in jakarta
      old fare  Rp13,500 for 5,059.4 m
      new fare  Rp13,500 for 5,003.8 m
      time      0s moving, 90s waiting, 301s unknown
      Rp0 for location jumps
        -55.6 m  line 27

    region   trips  cheaper  dearer  old fares  new fares  change
    jakarta      2        0       0   Rp27,000   Rp27,000     Rp0
    all          2        0       0   Rp27,000   Rp27,000     Rp0

    """)
}

test "a stretch is settled with what winding roads add to it" with scenarios {
  expect_settled("--winding 40", blind_day(), """
    clean,jakarta,keep,13000,13000,13000,13000,0,
    tunnel,jakarta,keep,16500,18500,17000,18500,0,
    tower,jakarta,refund,59000,15000,13500,15000,44000,
    quick,jakarta,review,60000,20000,15500,20000,40000,lines 62 to 66
    slow,jakarta,refund,59500,18500,18500,20000,41000,
    last-stay,jakarta,refund,36000,12000,12000,13500,24000,
    """)
  expect_settled(each("--winding 0", ""), blind_day(), """
    clean,jakarta,keep,13000,13000,13000,13000,0,
    tunnel,jakarta,keep,16500,16500,16500,17000,0,
    tower,jakarta,refund,59000,14000,13500,14000,45000,
    quick,jakarta,refund,60000,17500,15500,17500,42500,
    slow,jakarta,review,59500,16500,16500,20000,39500,lines 81 to 85
    last-stay,jakarta,refund,36000,12000,12000,13500,24000,
    """)
}

test "--winding is a whole number from 0 to 100, and is 0 by default" with scenarios {
  input = csv_header + blind_day()
  command = each("compare", "settle")
  with_tool(() => {
    expect run_command("{command} --winding 0", input: input) == run_command(command, input: input)
    for percent in ["101", "-1", "2.5", "20%", "many", ""] {
      result = run_command("{command} --winding {percent}", input: input)
      expect result.exit_code == 2 and result.stdout == "" and result.stderr.contains("--winding")
    }
  })
}

test "a hop has the time of a freeze's late records to gain in, but only a minute of a stop"
    with scenarios {
  frozen = ride_east(11) + places(24, (2000.0, 0.0)) + ride_east(6, from: 7000.0)
  day = rows("freeze,jakarta", frozen)
    + standing_for("at-the-limit,jakarta", 0)
    + standing_for("one-minute,jakarta", 3)
    + standing_for("ten-minutes,jakarta", 30)
  expect_compared("--winding 100", day, """
    Trip freeze in jakarta
      old fare  Rp21,500 for 8,000.0 m
      new fare  Rp26,500 for 10,000.0 m
      time      300s moving, 280s waiting, 220s unknown
      +Rp5,000 for winding roads
        +2,000.0 m  lines 12, 37

    Trip at-the-limit in jakarta
      old fare  Rp16,000 for 6,000.0 m
      new fare  Rp18,000 for 6,750.0 m
      time      300s moving, 0s waiting, 150s unknown
      +Rp2,000 for winding roads
        +750.0 m  lines 53-54

    Trip one-minute in jakarta
      old fare  Rp16,000 for 6,000.0 m
      new fare  Rp22,000 for 8,250.0 m
      time      300s moving, 60s waiting, 150s unknown
      +Rp6,000 for winding roads
        +2,250.0 m  lines 70, 74

    Trip ten-minutes in jakarta
      old fare  Rp16,000 for 6,000.0 m
      new fare  Rp22,000 for 8,250.0 m
      time      300s moving, 600s waiting, 150s unknown
      +Rp6,000 for winding roads
        +2,250.0 m  lines 90, 121

    region   trips  cheaper  dearer  old fares  new fares     change
    jakarta      4        0       4   Rp69,500   Rp88,500  +Rp19,000
    all          4        0       4   Rp69,500   Rp88,500  +Rp19,000

    """)
}
