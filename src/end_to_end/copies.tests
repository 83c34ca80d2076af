// What `compare` makes of a phone that keeps sending its last place.
import server/scenarios
import ../main { expect_compared }
import ./rows { Place, held, places, ride_east, rows }

// 3 km out and 3 km back.
fn out_and_back() -> List<Place> {
  places(5, (0.0, 0.0), (600.0, 0.0)) + places(6, (3000.0, 0.0), (-600.0, 0.0))
}

// Places that are 600 m apart, each sent three times.
fn held_east(count: Size, from: F64) -> List<Place> {
  held(places(count, (from, 0.0), (600.0, 0.0)), 3)
}

test "a ride is billed in full if the phone sends its last place until it learns the next"
    with scenarios {
  expect_compared("", rows("return,jakarta", held(out_and_back(), 12), interval: 5s), """
    Trip return in jakarta
      old fare  Rp16,000 for 6,000.0 m
      new fare  Rp16,000 for 6,000.0 m
      time      0s moving, 0s waiting, 655s unknown

    region   trips  cheaper  dearer  old fares  new fares  change
    jakarta      1        0       0   Rp16,000   Rp16,000     Rp0
    all          1        0       0   Rp16,000   Rp16,000     Rp0

    """)
}

test "copies add no waiting, and only the last ones add time" with scenarios {
  path = places(8, (0.0, 0.0), (300.0, 0.0))
    + places(3, (2100.0, 300.0), (0.0, 300.0))
    + places(6, (1800.0, 900.0), (-300.0, 0.0))
  expect_compared("", rows("copies,bandung", held(path, 3), interval: 10s), """
    Trip copies in bandung
      old fare  Rp10,000 for 4,800.0 m
      new fare  Rp10,000 for 4,800.0 m
      time      480s moving, 0s waiting, 20s unknown

    region   trips  cheaper  dearer  old fares  new fares  change
    bandung      1        0       0   Rp10,000   Rp10,000     Rp0
    all          1        0       0   Rp10,000   Rp10,000     Rp0

    """)
  expect_compared("", rows("plain,bandung", path, interval: 30s), """
    Trip plain in bandung
      old fare  Rp10,000 for 4,800.0 m
      new fare  Rp10,000 for 4,800.0 m
      time      480s moving, 0s waiting, 0s unknown

    region   trips  cheaper  dearer  old fares  new fares  change
    bandung      1        0       0   Rp10,000   Rp10,000     Rp0
    all          1        0       0   Rp10,000   Rp10,000     Rp0

    """)
}

test "five held places in a row have copies, and four don't" with scenarios {
  path = places(3, (0.0, 0.0), (900.0, 0.0)) + places(2, (1800.0, 900.0), (0.0, 900.0))
  expect_compared("", rows("five,surabaya", held(path, 3)), """
    Trip five in surabaya
      old fare  Rp9,500 for 3,600.0 m
      new fare  Rp9,500 for 3,600.0 m
      time      0s moving, 0s waiting, 280s unknown

    region    trips  cheaper  dearer  old fares  new fares  change
    surabaya      1        0       0    Rp9,500    Rp9,500     Rp0
    all           1        0       0    Rp9,500    Rp9,500     Rp0

    """)
  expect_compared("", rows("four,surabaya", held(path[..4], 3)), """
    Trip four in surabaya
      old fare  Rp8,000 for 2,700.0 m
      new fare  Rp8,000 for 2,012.5 m
      time      0s moving, 80s waiting, 140s unknown
      Rp0 for location jumps
        -687.5 m  lines 5-10

    region    trips  cheaper  dearer  old fares  new fares  change
    surabaya      1        0       0    Rp8,000    Rp8,000     Rp0
    all           1        0       0    Rp8,000    Rp8,000     Rp0

    """)
}

test "a first place that's held for over two minutes can be dropped as a stay" with scenarios {
  expect_compared(
    "",
    rows("two-minutes,jakarta", places(7, (0.0, 0.0)) + held_east(10, 600.0)),
    """
      Trip two-minutes in jakarta
        old fare  Rp16,000 for 6,000.0 m
        new fare  Rp16,000 for 6,000.0 m
        time      0s moving, 0s waiting, 720s unknown

      region   trips  cheaper  dearer  old fares  new fares  change
      jakarta      1        0       0   Rp16,000   Rp16,000     Rp0
      all          1        0       0   Rp16,000   Rp16,000     Rp0

      """,
  )

  longer = rows("longer,jakarta", places(7, (0.0, 0.0)))
    + rows("longer,jakarta", places(1, (0.0, 0.0)), from: 121s)
    + rows("longer,jakarta", held_east(10, 600.0), from: 140s)
  expect_compared("", longer, """
    Trip longer in jakarta
      old fare  Rp16,000 for 6,000.0 m
      new fare  Rp14,500 for 5,400.0 m
      time      0s moving, 0s waiting, 720s unknown
      -Rp1,500 for location jumps
        -600.0 m  lines 2-9

    region   trips  cheaper  dearer  old fares  new fares    change
    jakarta      1        1       0   Rp16,000   Rp14,500  -Rp1,500
    all          1        1       0   Rp16,000   Rp14,500  -Rp1,500

    """)
}

test "a tower among held places isn't billed if it's long or out of reach" with scenarios {
  before = held_east(6, 0.0)
  tower = (3000.0, 3000.0)
  expect_compared("", rows("tower,jakarta", before + places(9, tower) + held_east(5, 5400.0)), """
    Trip tower in jakarta
      old fare  Rp32,500 for 12,241.9 m
      new fare  Rp21,000 for 7,800.0 m
      time      0s moving, 0s waiting, 820s unknown
      -Rp11,500 for location jumps
        -4,441.9 m  lines 20-28

    region   trips  cheaper  dearer  old fares  new fares     change
    jakarta      1        1       0   Rp32,500   Rp21,000  -Rp11,500
    all          1        1       0   Rp32,500   Rp21,000  -Rp11,500

    """)
  expect_compared(
    "",
    rows("brief-tower,jakarta", before + places(3, tower) + held_east(7, 4200.0)),
    """
      Trip brief-tower in jakarta
        old fare  Rp34,000 for 12,831.1 m
        new fare  Rp21,000 for 7,800.0 m
        time      0s moving, 0s waiting, 820s unknown
        -Rp13,000 for location jumps
          -5,031.1 m  line 20

      region   trips  cheaper  dearer  old fares  new fares     change
      jakarta      1        1       0   Rp34,000   Rp21,000  -Rp13,000
      all          1        1       0   Rp34,000   Rp21,000  -Rp13,000

      """,
  )
}

test "a phone has no copies at a red light, or between two towers" with scenarios {
  path = ride_east(15) + places(5, (3000.0, 0.0)) + ride_east(15, from: 3200.0)
  expect_compared("", rows("red-light,denpasar", path), """
    Trip red-light in denpasar
      old fare  Rp16,500 for 6,000.0 m
      new fare  Rp16,500 for 6,000.0 m
      time      600s moving, 80s waiting, 0s unknown

    region    trips  cheaper  dearer  old fares  new fares  change
    denpasar      1        0       0   Rp16,500   Rp16,500     Rp0
    all           1        0       0   Rp16,500   Rp16,500     Rp0

    """)

  towers = List.filled_by(6, i => (6000.0, if i % 2 == 0 { 3000.0 } else { -3000.0 }))
  expect_compared("", rows("two-towers,denpasar", ride_east(31) + held(towers, 2)), """
    Trip two-towers in denpasar
      old fare  Rp95,500 for 39,000.0 m
      new fare  Rp16,500 for 6,000.0 m
      time      600s moving, 0s waiting, 240s unknown
      -Rp79,000 for location jumps
        -33,000.0 m  lines 33-44

    region    trips  cheaper  dearer  old fares  new fares     change
    denpasar      1        1       0   Rp95,500   Rp16,500  -Rp79,000
    all           1        1       0   Rp95,500   Rp16,500  -Rp79,000

    """)
}

test "a phone may begin to send copies in the middle of a ride" with scenarios {
  saving = places(3, (3000.0, 0.0), (0.0, 700.0)) + places(3, (2300.0, 1400.0), (-700.0, 0.0))
  expect_compared("", rows("saver,makassar", ride_east(15) + held(saving, 3)), """
    Trip saver in makassar
      old fare  Rp15,500 for 6,500.1 m
      new fare  Rp15,500 for 6,500.1 m
      time      300s moving, 0s waiting, 340s unknown

    region    trips  cheaper  dearer  old fares  new fares  change
    makassar      1        0       0   Rp15,500   Rp15,500     Rp0
    all           1        0       0   Rp15,500   Rp15,500     Rp0

    """)
}

test "copies are listed as repeats, and only where they changed the old distance" with scenarios {
  path = held_east(6, 0.0) + held(places(3, (3000.0, 600.0), (0.0, 600.0)), 3)
  var lines = rows("late-copy,jakarta", path).lines().map(line => "{line}\n")
  lines.insert(19, copy lines[19])
  late = lines.remove(7)
  lines.insert(10, late)
  expect_compared("", lines.join(""), """
    Trip late-copy in jakarta
      old fare  Rp16,000 for 6,000.0 m
      new fare  Rp13,000 for 4,800.0 m
      time      0s moving, 0s waiting, 520s unknown
      -Rp3,000 for repeated records
        -1,200.0 m  lines 11-13

    region   trips  cheaper  dearer  old fares  new fares    change
    jakarta      1        1       0   Rp16,000   Rp13,000  -Rp3,000
    all          1        1       0   Rp16,000   Rp13,000  -Rp3,000

    """)
}
