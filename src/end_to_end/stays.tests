// What `compare` makes of stays that the phone jumps to, at the ends of a trip and in its middle.
import server/scenarios
import ../main { expect_compared }
import ./rows { Place, place_at, places, ride_east, rows }

// A ride that ends in a stay, whose last record is at `edge`.
fn stay_at_the_end(trip: Str, edge: Place) -> Text {
  rows(trip, ride_east(21) + places(9, (4000.0, 3000.0)) + [edge])
}

// The same in the middle of a ride. Its spike takes the trip out of the rule for one tower.
fn stay_in_the_middle(trip: Str, edge: Place) -> Text {
  var before = ride_east(11)
  before[3] = (600.0, -9000.0)
  rows(trip, before + places(19, (2000.0, 3000.0)) + [edge] + ride_east(11, from: 3000.0))
}

test "a jump at the drop-off isn't billed" with scenarios {
  expect_compared("", rows("dropoff,jakarta", ride_east(31) + places(9, (6000.0, 3000.0))), """
    Trip dropoff in jakarta
      old fare  Rp24,000 for 9,000.0 m
      new fare  Rp16,000 for 6,000.0 m
      time      600s moving, 0s waiting, 180s unknown
      -Rp8,000 for location jumps
        -3,000.0 m  lines 33-41

    region   trips  cheaper  dearer  old fares  new fares    change
    jakarta      1        1       0   Rp24,000   Rp16,000  -Rp8,000
    all          1        1       0   Rp24,000   Rp16,000  -Rp8,000

    """)
}

test "a jump at the pickup isn't billed" with scenarios {
  expect_compared("", rows("pickup,jakarta", places(9, (0.0, 3000.0)) + ride_east(31)), """
    Trip pickup in jakarta
      old fare  Rp24,000 for 9,000.0 m
      new fare  Rp16,000 for 6,000.0 m
      time      600s moving, 0s waiting, 180s unknown
      -Rp8,000 for location jumps
        -3,000.0 m  lines 2-10

    region   trips  cheaper  dearer  old fares  new fares    change
    jakarta      1        1       0   Rp24,000   Rp16,000  -Rp8,000
    all          1        1       0   Rp24,000   Rp16,000  -Rp8,000

    """)
}

test "a jump at each end isn't billed, though the phone drifts there" with scenarios {
  opening = List.filled_by(12, i => (F64(i % 2 * 40), -2500.0))
  closing = List.filled_by(12, i => (7000.0, F64(2000 + i % 2 * 40)))
  expect_compared("", rows("both,surabaya", opening + ride_east(26) + closing), """
    Trip both in surabaya
      old fare  Rp25,500 for 11,208.7 m
      new fare  Rp12,500 for 5,000.0 m
      time      500s moving, 0s waiting, 480s unknown
      -Rp13,000 for location jumps
        -2,940.3 m  lines 2-13
        -3,268.4 m  lines 40-51

    region    trips  cheaper  dearer  old fares  new fares     change
    surabaya      1        1       0   Rp25,500   Rp12,500  -Rp13,000
    all           1        1       0   Rp25,500   Rp12,500  -Rp13,000

    """)
}

test "a jump at the drop-off isn't billed if two spikes come in the wait before it" with scenarios {
  spikes = places(1, (6000.0, 3000.0)) + places(1, (9000.0, 0.0))
  waiting = places(3, (6000.0, 0.0))
  stay = places(9, (6000.0, -3000.0))
  expect_compared("", rows("spiked,jakarta", ride_east(31) + spikes + waiting + stay), """
    Trip spiked in jakarta
      old fare  Rp51,000 for 19,242.7 m
      new fare  Rp16,000 for 6,000.0 m
      time      600s moving, 40s waiting, 240s unknown
      -Rp35,000 for location jumps
        -10,242.7 m  lines 33-34
        -3,000.0 m  lines 38-46

    region   trips  cheaper  dearer  old fares  new fares     change
    jakarta      1        1       0   Rp51,000   Rp16,000  -Rp35,000
    all          1        1       0   Rp51,000   Rp16,000  -Rp35,000

    """)
}

test "a jump at the drop-off isn't billed if the phone reports a place halfway there"
    with scenarios {
  path = ride_east(31) + places(1, (6000.0, 1500.0)) + places(9, (6000.0, 3000.0))
  expect_compared("", rows("halfway,jakarta", path), """
    Trip halfway in jakarta
      old fare  Rp24,000 for 9,000.0 m
      new fare  Rp16,000 for 6,000.0 m
      time      600s moving, 0s waiting, 200s unknown
      -Rp8,000 for location jumps
        -3,000.0 m  lines 33-42

    region   trips  cheaper  dearer  old fares  new fares    change
    jakarta      1        1       0   Rp24,000   Rp16,000  -Rp8,000
    all          1        1       0   Rp24,000   Rp16,000  -Rp8,000

    """)
}

// README.md gives this as a limit of the rules for stays.
test "a phone that jumps to one place and then another at an end is billed to the outer one"
    with scenarios {
  (inner, outer) = (places(9, (6000.0, 3000.0)), places(9, (6000.0, -3000.0)))
  expect_compared("", rows("twice,jakarta", ride_east(31) + inner + outer), """
    Trip twice in jakarta
      old fare  Rp40,000 for 15,000.0 m
      new fare  Rp24,000 for 9,000.0 m
      time      600s moving, 160s waiting, 200s unknown
      -Rp16,000 for location jumps
        -6,000.0 m  lines 33-41

    region   trips  cheaper  dearer  old fares  new fares     change
    jakarta      1        1       0   Rp40,000   Rp24,000  -Rp16,000
    all          1        1       0   Rp40,000   Rp24,000  -Rp16,000

    """)
}

test "a stay that could have been ridden to during a silence is billed" with scenarios {
  stay = rows("silent,jakarta", places(4, (7000.0, 0.0)), from: 700s)
  expect_compared("", rows("silent,jakarta", ride_east(21)) + stay, """
    Trip silent in jakarta
      old fare  Rp18,500 for 7,000.0 m
      new fare  Rp18,500 for 7,000.0 m
      time      400s moving, 60s waiting, 300s unknown

    region   trips  cheaper  dearer  old fares  new fares  change
    jakarta      1        0       0   Rp18,500   Rp18,500     Rp0
    all          1        0       0   Rp18,500   Rp18,500     Rp0

    """)
}

test "a stay at a tower isn't billed if it has two spikes in it" with scenarios {
  tower = places(9, (3000.0, 3000.0))
  spikes = places(1, (9000.0, 9000.0)) + places(1, (-4000.0, 0.0))
  path = ride_east(16) + tower + spikes + tower + ride_east(11, from: 4000.0)
  expect_compared("", rows("tower,jakarta", path), """
    Trip tower in jakarta
      old fare  Rp114,500 for 43,076.1 m
      new fare  Rp16,000 for 6,000.0 m
      time      500s moving, 0s waiting, 420s unknown
      -Rp98,500 for location jumps
        -37,076.1 m  lines 18-37

    region   trips  cheaper  dearer  old fares  new fares     change
    jakarta      1        1       0  Rp114,500   Rp16,000  -Rp98,500
    all          1        1       0  Rp114,500   Rp16,000  -Rp98,500

    """)
}

test "a stay at a tower isn't billed if the phone sends its records more often there"
    with scenarios {
  before = rows("eager,jakarta", ride_east(16))
  tower = rows("eager,jakarta", places(99, (3000.0, 3000.0)), interval: 1s, from: 301s)
  after = rows("eager,jakarta", ride_east(11, from: 4000.0), from: 400s)
  expect_compared("", before + tower + after, """
    Trip eager in jakarta
      old fare  Rp29,500 for 11,162.3 m
      new fare  Rp16,000 for 6,000.0 m
      time      500s moving, 0s waiting, 100s unknown
      -Rp13,500 for location jumps
        -5,162.3 m  lines 18-116

    region   trips  cheaper  dearer  old fares  new fares     change
    jakarta      1        1       0   Rp29,500   Rp16,000  -Rp13,500
    all          1        1       0   Rp29,500   Rp16,000  -Rp13,500

    """)
}

test "a stay that spreads exactly 250 m is dropped at an end, but not in the middle"
    with scenarios {
  day = stay_at_the_end("end-250m,jakarta", place_at(-6.1707724, 106.8362210))
    + stay_at_the_end("end-over,jakarta", place_at(-6.1707724, 106.8362215))
    + stay_in_the_middle("middle-under,jakarta", place_at(-6.1707724, 106.8181281))
    + stay_in_the_middle("middle-250m,jakarta", place_at(-6.1707724, 106.8181287))
  expect_compared("", day, """
    Trip end-250m in jakarta
      old fare  Rp19,500 for 7,250.0 m
      new fare  Rp10,500 for 4,000.0 m
      time      400s moving, 0s waiting, 200s unknown
      -Rp9,000 for location jumps
        -3,250.0 m  lines 23-32

    Trip end-over in jakarta
      old fare  Rp19,500 for 7,250.0 m
      new fare  Rp19,500 for 7,250.0 m
      time      420s moving, 60s waiting, 120s unknown

    Trip middle-under in jakarta
      old fare  Rp75,000 for 28,253.6 m
      new fare  Rp13,500 for 5,000.0 m
      time      360s moving, 0s waiting, 460s unknown
      -Rp61,500 for location jumps
        -17,604.4 m  line 67
        -5,649.2 m  lines 75-94

    Trip middle-250m in jakarta
      old fare  Rp75,000 for 28,253.6 m
      new fare  Rp26,000 for 9,698.6 m
      time      280s moving, 240s waiting, 300s unknown
      -Rp49,000 for location jumps
        -17,604.4 m  line 109
        -950.6 m  lines 135-140

    region   trips  cheaper  dearer  old fares  new fares      change
    jakarta      4        3       0  Rp189,000   Rp69,500  -Rp119,500
    all          4        3       0  Rp189,000   Rp69,500  -Rp119,500

    """)
}
