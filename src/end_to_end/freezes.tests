// What `compare` makes of a phone that freezes, and then catches up.
import server/scenarios
import ../main { expect_compared }
import ./rows { frozen_until, places, ride_east, rows }

test "a phone that freezes in the middle of a ride is billed for catching up" with scenarios {
  path = ride_east(10) + places(10, (2000.0, 0.0)) + places(11, (4000.0, 0.0), (0.0, 200.0))
  expect_compared("", rows("frozen,jakarta", path), """
    Trip frozen in jakarta
      old fare  Rp16,000 for 6,000.0 m
      new fare  Rp16,000 for 6,000.0 m
      time      400s moving, 100s waiting, 100s unknown

    region   trips  cheaper  dearer  old fares  new fares  change
    jakarta      1        0       0   Rp16,000   Rp16,000     Rp0
    all          1        0       0   Rp16,000   Rp16,000     Rp0

    """)
}

test "the ride after a freeze is believed, though a longer chain would cut it" with scenarios {
  day = frozen_until("frozen,jakarta", 156)
    + frozen_until("frozen-then-back,jakarta", 96, turns_back: true)
  expect_compared("", day, """
    Trip frozen in jakarta
      old fare  Rp21,500 for 8,006.1 m
      new fare  Rp21,500 for 8,006.1 m
      time      415s moving, 310s waiting, 175s unknown
      Rp0 for standstill jitter
        0.0 m  lines 62-123

    Trip frozen-then-back in jakarta
      old fare  Rp21,500 for 8,006.2 m
      new fare  Rp21,500 for 8,006.2 m
      time      715s moving, 120s waiting, 65s unknown
      Rp0 for standstill jitter
        0.0 m  lines 243-266

    region   trips  cheaper  dearer  old fares  new fares  change
    jakarta      2        0       0   Rp43,000   Rp43,000     Rp0
    all          2        0       0   Rp43,000   Rp43,000     Rp0

    """)
}

test "a change that rounds to nothing is listed without a sign" with scenarios {
  expect_compared("", frozen_until("caught-up,jakarta", 147), """
    Trip caught-up in jakarta
      old fare  Rp21,500 for 8,006.1 m
      new fare  Rp21,500 for 8,006.1 m
      time      460s moving, 285s waiting, 155s unknown
      Rp0 for standstill jitter
        0.0 m  lines 62-118

    region   trips  cheaper  dearer  old fares  new fares  change
    jakarta      1        0       0   Rp21,500   Rp21,500     Rp0
    all          1        0       0   Rp21,500   Rp21,500     Rp0

    """)
}
