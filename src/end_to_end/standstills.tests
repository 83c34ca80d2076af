// What `compare` makes of stops and slow rides.
import server/scenarios
import ../main { expect_compared }
import ./rows { places, ride_east, rows }

test "a minute of drift around a spot is waiting" with scenarios {
  path = List.filled_by(7, i => (0.0, F64(i % 2 * 32 - 16)))
  expect_compared("", rows("parked,jakarta", path, interval: 10s), """
    Trip parked in jakarta
      old fare  Rp10,500 for 192.0 m
      new fare  Rp10,500 for 0.0 m
      time      0s moving, 60s waiting, 0s unknown
      Rp0 for standstill jitter
        -192.0 m  lines 3-8

    region   trips  cheaper  dearer  old fares  new fares  change
    jakarta      1        0       0   Rp10,500   Rp10,500     Rp0
    all          1        0       0   Rp10,500   Rp10,500     Rp0

    """)
}

test "ten minutes of drift in the middle of a ride aren't billed" with scenarios {
  stop = List.filled_by(31, i => {
    angle = 2.4 * F64(i)
    (3000.0 + 25.0 * angle.cos(), 25.0 * angle.sin())
  })

  expect_compared("", rows("mall,jakarta", ride_east(15) + stop + ride_east(15, from: 3200.0)), """
    Trip mall in jakarta
      old fare  Rp20,000 for 7,447.4 m
      new fare  Rp16,000 for 6,000.0 m
      time      600s moving, 600s waiting, 0s unknown
      -Rp4,000 for standstill jitter
        -1,447.3 m  lines 18-47

    region   trips  cheaper  dearer  old fares  new fares    change
    jakarta      1        1       0   Rp20,000   Rp16,000  -Rp4,000
    all          1        1       0   Rp20,000   Rp16,000  -Rp4,000

    """)
}

test "a slow, steady ride is billed as moving" with scenarios {
  expect_compared("", rows("slow,bandung", places(25, (0.0, 0.0), (10.0, 0.0)), interval: 5s), """
    Trip slow in bandung
      old fare  Rp8,000 for 240.0 m
      new fare  Rp8,000 for 240.0 m
      time      120s moving, 0s waiting, 0s unknown

    region   trips  cheaper  dearer  old fares  new fares  change
    bandung      1        0       0    Rp8,000    Rp8,000     Rp0
    all          1        0       0    Rp8,000    Rp8,000     Rp0

    """)
}
