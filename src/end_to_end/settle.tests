// What `settle` decides for each trip.
import server/scenarios { CommandResult, run_command }
import ../helpers { csv_header }
import ../main { expect_settled, settled_header, with_tool }
import ./rows {
  flickering, frozen_until, held, meters_per_degree, on_the_road, place_at, places, riding, rows,
  staying, tower_between, with_gap,
}

fn spike_trip(trip: Str) -> Text {
  riding(trip, 10) + staying(trip, 1, 285s, (2850.0, 4000.0)) + riding(trip, 11, 300s, 3000.0)
}

fn tower_trip(trip: Str) -> Text {
  riding(trip, 11) + staying(trip, 5, 330s, (3000.0, 5000.0)) + riding(trip, 11, 480s, 4200.0)
}

fn silence_trip(trip: Str) -> Text {
  riding(trip, 11) + staying(trip, 3, 480s, (3000.0, 3000.0)) + riding(trip, 11, 720s, 3000.0)
}

fn ending_at_a_tower(trip: Str, lasts: Duration) -> Text {
  tower = (6000.0, 4000.0)
  riding(trip, 21) + staying(trip, 1, 615s, tower) + staying(trip, 1, 600s + lasts, tower)
}

// A ride north at 8 m/s, with a record every 20 seconds. Record 5 is a spike to this longitude.
fn spiked_north(trip: Str, from: Int, to: Int, spike: F64, meters_behind: F64 = 0.0) -> Text {
  path = List.filled_by(to - from, i => {
    meters = 160.0 * F64(from + i) - meters_behind
    place_at(-6.2 + meters / meters_per_degree, if from + i == 5 { spike } else { 106.8 })
  })

  rows(trip, path, interval: 20s, from: 20s * from)
}

test "each trip is kept, refunded or put in review" with scenarios {
  (first, two) = ("first-stay,jakarta", "two-stays,surabaya")
  day = riding("clean,jakarta", 21)
    + spike_trip("spike,jakarta")
    + tower_trip("tower,bandung")
    + staying(first, 6, 0s, (0.0, 4000.0))
    + riding(first, 21, 180s)
    + silence_trip("silence,jakarta")
    + riding(two, 21)
    + staying(two, 6, 630s, (6000.0, -5000.0))
    + staying(two, 3, 810s, (6000.0, 3000.0))
  expect_settled("", day, """
    clean,jakarta,keep,16000,16000,16000,16000,0,
    spike,jakarta,refund,36500,16000,16000,16000,20500,
    tower,bandung,refund,32500,14500,14500,14500,18000,
    first-stay,jakarta,review,26500,16000,16000,19500,7000,lines 72 to 78
    silence,jakarta,review,32000,32000,22500,32000,0,lines 109 to 110; lines 112 to 113
    two-stays,surabaya,review,42000,21000,17500,21000,21000,lines 144 to 151
    """)
}

test "a stretch is blind just past each of its limits" with scenarios {
  day = ending_at_a_tower("end-30s,jakarta", 30s)
    + ending_at_a_tower("end-31s,jakarta", 31s)
    + with_gap("gap-120s,jakarta", 120s, 2000.0)
    + with_gap("gap-121s,jakarta", 121s, 2000.0)
    + with_gap("spike-30s,jakarta", 30s, 700.0, has_spike: true)
    + with_gap("spike-31s,jakarta", 31s, 700.0, has_spike: true)
    + with_gap("apart-249m,jakarta", 300s, 249.0)
    + with_gap("apart-251m,jakarta", 300s, 251.0)
  expect_settled("--tolerance 0", day, """
    end-30s,jakarta,refund,26500,16000,16000,16000,10500,
    end-31s,jakarta,review,26500,16000,16000,16500,10000,lines 45 to 47
    gap-120s,jakarta,keep,21500,21500,21500,21500,0,
    gap-121s,jakarta,review,21500,21500,18500,21500,0,lines 85 to 86
    spike-30s,jakarta,refund,37500,18000,18000,18000,19500,
    spike-31s,jakarta,review,37500,18000,16500,18000,19500,lines 130 to 132
    apart-249m,jakarta,keep,16500,16500,16500,16500,0,
    apart-251m,jakarta,keep,16500,16500,16500,21500,0,
    """)
}

test "a trip is in review if what's owed could be off by over Rp2,000" with scenarios {
  (within, over, both) = ("just-within,jakarta", "just-over,jakarta", "both-ways,jakarta")
  day = staying(within, 4, 0s, (0.0, 4000.0))
    + riding(within, 21, 110s)
    + staying(over, 5, 0s, (0.0, 4000.0))
    + riding(over, 21, 140s)
    + with_gap("nothing-owed,jakarta", 600s, 600.0)
    + riding(both, 11)
    + riding(both, 6, 480s, 6000.0)
    + staying(both, 9, 660s, (7500.0, 4000.0))
    + with_gap("long-gap,jakarta", 960s, 4000.0)
  expect_settled("", day, """
    just-within,jakarta,refund,26500,16000,16000,18000,10500,
    just-over,jakarta,review,26500,16000,16000,18500,8000,lines 27 to 32
    nothing-owed,jakarta,keep,17500,17500,17500,27000,0,
    both-ways,jakarta,review,30500,20000,15500,25000,5500,lines 85 to 86; lines 91 to 100
    long-gap,jakarta,review,26500,16000,16000,33500,0,lines 116 to 117
    """)
}

test "copies, late records, stops and repeats are settled as they're measured" with scenarios {
  (copies, dearer) = ("copies,jakarta", "dearer,jakarta")
  (stop, resent) = ("from-a-stop,jakarta", "resent,jakarta")
  day = rows(copies, held(places(10, (0.0, 0.0), (600.0, 0.0)), 2), interval: 30s)
    + rows(copies, places(3, (6000.0, 0.0)), interval: 60s, from: 600s)
    + rows(dearer, [(0.0, 0.0), (500.0, 0.0)], interval: 240s)
    + rows(dearer, [(2500.0, 0.0), (3000.0, 0.0)], interval: 240s, from: 120s)
    + riding(stop, 16)
    + riding(stop, 1, 480s, 4480.0)
    + riding(stop, 1, 510s, 4475.0)
    + riding(stop, 6, 690s, 7500.0)
    + riding(resent, 21, 180s)
    + staying(resent, 6, 0s, (0.0, 4000.0))
    + riding(resent, 1, 180s)
    + staying(resent, 1, 0s, (0.0, 4000.0))
  expect_settled("", day, """
    copies,jakarta,keep,16000,16000,16000,16000,0,
    dearer,jakarta,keep,10500,18500,18500,18500,0,
    from-a-stop,jakarta,review,24000,24000,19500,24000,0,lines 46 to 47
    resent,jakarta,review,56500,16000,16000,19500,37000,lines 74 to 53
    """)
}

test "trips can be settled at another pace, and in one region" with scenarios {
  day = tower_trip("tower,bandung") + silence_trip("silence,jakarta")
  expect_settled("--pace 60 --region makassar", day, """
    tower,makassar,review,37500,17000,17000,21000,16500,lines 12 to 18
    silence,makassar,keep,28000,28000,28000,28000,0,
    """)
}

test "a refund of over Rp100,000 is held, even on a trip that's in review" with scenarios {
  (blind, paid) = ("held-and-blind,jakarta", "paid-in-review,jakarta")
  day = spiked_north("just-paid,jakarta", 0, 41, 106.9715143)
    + spiked_north("just-held,jakarta", 0, 41, 106.9724189)
    + spiked_north(blind, 0, 16, 107.0057086)
    + spiked_north(blind, 35, 41, 0.0)
    + spiked_north(paid, -30, 16, 106.9809223)
    + spiked_north(paid, 35, 41, 0.0, meters_behind: 2900.0)
    + rows("cut-short,jakarta", List.filled_by(181, on_the_road), interval: 5s)
      .trim_suffix("6.8000000\n")
  expect_settled("", day, """
    just-paid,jakarta,refund,117000,17000,17000,17000,100000,
    just-held,jakarta,review,117500,17000,17000,17000,0,large refund; lines 47 to 49
    held-and-blind,jakarta,review,137000,17000,16000,17000,0,large refund; lines 88 to 90; lines 99 to 100
    paid-in-review,jakarta,review,127500,22000,22000,28500,99000,lines 140 to 142; lines 151 to 152
    cut-short,jakarta,review,28328500,21000,21000,21000,0,large refund
    """)
}

test "a freeze and a tower are reviewed, and a flicker's large refund is held" with scenarios {
  day = frozen_until("frozen,jakarta", 156)
    + tower_between("short-ends,jakarta", 7)
    + flickering("flicker,jakarta", 181, 12, [1, 3, 10, 11])
  expect_settled("", day, """
    frozen,jakarta,review,21500,21500,13000,21500,0,lines 123 to 158
    short-ends,jakarta,review,23000,15000,11500,15000,8000,lines 189 to 310
    flicker,jakarta,review,752000,21500,21500,21500,0,large refund
    """)
}

test "a bad row spoils only its own trip, and every trip is printed" with scenarios {
  good = spike_trip("good,jakarta").lines().map(line => "{line}\n")
  input = csv_header
    + "no-fix,jakarta,2027-01-04T08:00:00+07:00,-6.2,106.8\n"
    + good[..2].join("")
    + """
      no-fix,jakarta,2027-01-04T08:00:30+07:00,,
      nowhere,solo,2027-01-04T08:00:00+07:00,-6.2,106.8
      "a,""b\"\"\",bandung,2027-01-04T08:00:00+07:00,-6.9,107.6
      moved,jakarta,2027-01-04T08:00:00+07:00,-6.2,106.8
      moved,bandung,2027-01-04T08:00:30+07:00,-6.2,106.8
      no-fix,jakarta,yesterday,-6.2,106.8
      nowhere,jakarta,2027-01-04T08:00:30+07:00,-6.2,106.8

      """
    + good[2..].join("")
  expected = settled_header + """
    no-fix,,invalid,,,,,0,line 5: the latitude has to be a number from -90 to 90
    good,jakarta,refund,36500,16000,16000,16000,20500,
    nowhere,,invalid,,,,,0,line 6: there's no such region
    "a,""b\"\"\",bandung,keep,8000,8000,8000,8000,0,
    moved,,invalid,,,,,0,line 9: an earlier row puts this trip in another region

    """
  with_tool(() => {
    stderr = "ridefare: 3 trips are invalid\n"
    expect run_command("settle", input: input)
      == CommandResult { exit_code: 5, stdout: expected, stderr }
    expect run_command("settle --region jakarta", input: input).stderr == stderr
  })
}

test "nothing is settled if a bad row could be any trip's" with scenarios {
  start = csv_header + riding("good,jakarta", 2) + "no-fix,jakarta,2027-01-04T08:00:00+07:00,,\n"
  with_tool(() => {
    expect run_command("settle", input: start + riding(",jakarta", 1))
      == CommandResult { exit_code: 1, stderr: "ridefare: line 5: the trip has no id\n" }

    result = run_command("settle", input: start + "good,jakarta\n")
    expect result.exit_code == 1 and result.stdout == "" and result.stderr.contains("line 5")
  })
}
