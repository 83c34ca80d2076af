// What `compare` makes of a phone that freezes, and then catches up.
import server/scenarios
import ../main { expect_compared }
import ./rows { frozen_until, places, ride_east, rows }

test "a phone that freezes in the middle of a ride is billed for catching up" with scenarios {
  path = ride_east(10) + places(10, (2000.0, 0.0)) + places(11, (4000.0, 0.0), (0.0, 200.0))
  expect_compared("", rows("frozen,jakarta", path), """
    Trip frozen in jakarta
      old fare  Rp16,000 for 6,000.0 m
      new fare  Rp16,000 for 6,000.0 m
      time      400s moving, 100s waiting, 100s unknown

    region   trips  cheaper  dearer  old fares  new fares  change
    jakarta      1        0       0   Rp16,000   Rp16,000     Rp0
    all          1        0       0   Rp16,000   Rp16,000     Rp0

    """)
}

test "the ride after a freeze is believed, though a longer chain would cut it" with scenarios {
  day = frozen_until("frozen,jakarta", 156)
    + frozen_until("frozen-then-back,jakarta", 96, turns_back: true)
  expect_compared("", day, """
    Trip frozen in jakarta
      old fare  Rp21,500 for 8,006.1 m
      new fare  Rp21,500 for 8,006.1 m
      time      415s moving, 310s waiting, 175s unknown
      Rp0 for standstill jitter
        0.0 m  lines 62-123

    Trip frozen-then-back in jakarta
      old fare  Rp21,500 for 8,006.2 m
      new fare  Rp21,500 for 8,006.2 m
      time      715s moving, 120s waiting, 65s unknown
      Rp0 for standstill jitter
        0.0 m  lines 243-266

    region   trips  cheaper  dearer  old fares  new fares  change
    jakarta      2        0       0   Rp43,000   Rp43,000     Rp0
    all          2        0       0   Rp43,000   Rp43,000     Rp0

    """)
}

test "a change that rounds to nothing is listed without a sign" with scenarios {
  expect_compared("", frozen_until("caught-up,jakarta", 147), """
    Trip caught-up in jakarta
      old fare  Rp21,500 for 8,006.1 m
      new fare  Rp21,500 for 8,006.1 m
      time      460s moving, 285s waiting, 155s unknown
      Rp0 for standstill jitter
        0.0 m  lines 62-118

    region   trips  cheaper  dearer  old fares  new fares  change
    jakarta      1        0       0   Rp21,500   Rp21,500     Rp0
    all          1        0       0   Rp21,500   Rp21,500     Rp0

    """)
}

// README.md gives these as limits of the rule for freezes.
test "a freeze can still cost riding at the start, before another jump, or if the phone drifts"
    with scenarios {
  at_the_start = ride_east(1) + places(11, (200.0, 0.0)) + ride_east(16, from: 2400.0)
  jumps_again = ride_east(16)
    + places(6, (3000.0, 0.0))
    + places(2, (3000.0, 1500.0), (0.0, 300.0))
    + ride_east(16, from: 3600.0)
  drift = List.filled_by(24, i => (F64(2000 + i % 2), 0.0))
  day = rows("first-250m,jakarta", at_the_start)
    + rows("jumps-again,jakarta", jumps_again)
    + rows("held,jakarta", ride_east(11) + places(24, (2000.0, 0.0)) + ride_east(6, from: 7000.0))
    + rows("drifting,jakarta", ride_east(11) + drift + ride_east(6, from: 7000.0))
  expect_compared("", day, """
    Trip first-250m in jakarta
      old fare  Rp14,500 for 5,400.0 m
      new fare  Rp10,500 for 3,000.0 m
      time      300s moving, 0s waiting, 240s unknown
      -Rp4,000 for location jumps
        -2,400.0 m  lines 2-13

    Trip jumps-again in jakarta
      old fare  Rp26,000 for 9,697.4 m
      new fare  Rp17,500 for 6,600.0 m
      time      600s moving, 80s waiting, 100s unknown
      -Rp8,500 for location jumps
        -3,097.4 m  lines 50-53

    Trip held in jakarta
      old fare  Rp21,500 for 8,000.0 m
      new fare  Rp21,500 for 8,000.0 m
      time      300s moving, 280s waiting, 220s unknown

    Trip drifting in jakarta
      old fare  Rp21,500 for 8,022.1 m
      new fare  Rp10,500 for 2,000.0 m
      time      200s moving, 480s waiting, 120s unknown
      -Rp11,000 for location jumps
        -5,999.0 m  lines 146-151
      Rp0 for standstill jitter
        -23.1 m  lines 122-145

    region   trips  cheaper  dearer  old fares  new fares     change
    jakarta      4        3       0   Rp83,500   Rp60,000  -Rp23,500
    all          4        3       0   Rp83,500   Rp60,000  -Rp23,500

    """)
}
