// What the commands make of a trip whose only fault is one tower.
import server/scenarios
import ../main { expect_compared, expect_settled }
import ./rows { flickering, on_the_road, rows, tower_between }

test "a ride is believed if the phone flickers to one tower for a third of it" with scenarios {
  expect_compared("", flickering("flicker,jakarta", 181, 12, [6, 7, 9, 11]), """
    Trip flicker in jakarta
      old fare  Rp752,000 for 283,634.4 m
      new fare  Rp21,500 for 8,006.2 m
      time      900s moving, 0s waiting, 0s unknown
      -Rp730,500 for location jumps
        -8,511.3 m  lines 8-9
        -8,365.3 m  line 11
        -8,214.2 m  line 13
        -7,613.4 m  lines 20-21
        -7,476.2 m  line 23
        -7,332.6 m  line 25
        -6,764.1 m  lines 32-33
        -6,639.1 m  line 35
        -6,506.1 m  line 37
        -5,983.6 m  lines 44-45
        -5,876.2 m  line 47
        -5,758.3 m  line 49
        -5,301.5 m  lines 56-57
        -5,219.3 m  line 59
        -5,123.0 m  line 61
        -4,759.3 m  lines 68-69
        -4,712.2 m  line 71
        -4,645.8 m  line 73
        -4,407.3 m  lines 80-81
        -4,405.9 m  line 83
        -4,377.6 m  line 85
        -4,290.9 m  lines 92-93
        -4,342.1 m  line 95
        -4,356.3 m  line 97
        -4,428.2 m  lines 104-105
        -4,530.9 m  line 107
        -4,585.3 m  line 109
        -4,798.0 m  lines 116-117
        -4,943.9 m  line 119
        -5,031.2 m  line 121
        -5,353.8 m  lines 128-129
        -5,532.1 m  line 131
        -5,643.6 m  line 133
        -6,045.4 m  lines 140-141
        -6,246.8 m  line 143
        -6,375.4 m  line 145
        -6,832.7 m  lines 152-153
        -7,050.1 m  line 155
        -7,190.6 m  line 157
        -7,686.8 m  lines 164-165
        -7,915.4 m  line 167
        -8,064.3 m  line 169
        -8,588.0 m  lines 176-177
        -8,824.7 m  line 179
        -8,979.6 m  line 181

    region   trips  cheaper  dearer  old fares  new fares      change
    jakarta      1        1       0  Rp752,000   Rp21,500  -Rp730,500
    all          1        1       0  Rp752,000   Rp21,500  -Rp730,500

    """)
}

test "a ride with a third of the records is believed, but a parked phone's spikes aren't"
    with scenarios {
  parked =
    List.filled_by(61, i => if i % 30 == 0 { (F64(i / 30 * 500), 3000.0) } else { (0.0, 0.0) })
  day = flickering("every-other,jakarta", 61, 2, [0])
    + flickering("a-third,jakarta", 60, 3, [0, 2])
    + rows("parked,jakarta", parked, interval: 10s)
  expect_compared("", day, """
    Trip every-other in jakarta
      old fare  Rp557,000 for 210,115.6 m
      new fare  Rp10,500 for 2,579.8 m
      time      290s moving, 0s waiting, 10s unknown
      -Rp546,500 for location jumps
        -4,534.1 m  line 2
        -8,901.9 m  line 4
        -8,747.4 m  line 6
        -8,593.8 m  line 8
        -8,441.2 m  line 10
        -8,289.6 m  line 12
        -8,139.0 m  line 14
        -7,989.6 m  line 16
        -7,841.3 m  line 18
        -7,694.3 m  line 20
        -7,548.5 m  line 22
        -7,404.2 m  line 24
        -7,261.3 m  line 26
        -7,120.0 m  line 28
        -6,980.4 m  line 30
        -6,842.5 m  line 32
        -6,706.4 m  line 34
        -6,572.4 m  line 36
        -6,440.4 m  line 38
        -6,310.7 m  line 40
        -6,183.3 m  line 42
        -6,058.4 m  line 44
        -5,936.2 m  line 46
        -5,816.9 m  line 48
        -5,700.5 m  line 50
        -5,587.3 m  line 52
        -5,477.5 m  line 54
        -5,371.4 m  line 56
        -5,269.0 m  line 58
        -5,170.6 m  line 60
        -2,605.7 m  line 62

    Trip a-third in jakarta
      old fare  Rp373,000 for 140,739.7 m
      new fare  Rp10,500 for 2,535.3 m
      time      285s moving, 0s waiting, 10s unknown
      -Rp362,500 for location jumps
        -4,534.1 m  line 63
        -8,818.8 m  lines 65-66
        -8,587.8 m  lines 68-69
        -8,358.9 m  lines 71-72
        -8,132.3 m  lines 74-75
        -7,908.1 m  lines 77-78
        -7,686.6 m  lines 80-81
        -7,468.0 m  lines 83-84
        -7,252.7 m  lines 86-87
        -7,040.7 m  lines 89-90
        -6,832.6 m  lines 92-93
        -6,628.6 m  lines 95-96
        -6,429.1 m  lines 98-99
        -6,234.5 m  lines 101-102
        -6,045.3 m  lines 104-105
        -5,862.1 m  lines 107-108
        -5,685.3 m  lines 110-111
        -5,515.6 m  lines 113-114
        -5,353.7 m  lines 116-117
        -5,200.2 m  lines 119-120
        -2,629.5 m  line 122

    Trip parked in jakarta
      old fare  Rp32,500 for 12,245.1 m
      new fare  Rp10,500 for 0.0 m
      time      0s moving, 580s waiting, 20s unknown
      -Rp22,000 for location jumps
        -3,000.0 m  line 123
        -6,082.8 m  line 153
        -3,162.3 m  line 183

    region   trips  cheaper  dearer  old fares  new fares      change
    jakarta      3        3       0  Rp962,500   Rp31,500  -Rp931,000
    all          3        3       0  Rp962,500   Rp31,500  -Rp931,000

    """)
}

test "one tower between the pickup and the drop-off isn't billed" with scenarios {
  day = tower_between("tower,jakarta", 37)
    + tower_between("short-ends,jakarta", 7)
    + tower_between("same-place,jakarta", 37, drop_off: on_the_road(0))
  expect_compared("", day, """
    Trip tower in jakarta
      old fare  Rp23,000 for 8,654.9 m
      new fare  Rp15,000 for 5,559.8 m
      time      0s moving, 360s waiting, 605s unknown
      -Rp8,000 for location jumps
        -3,095.2 m  lines 39-158

    Trip short-ends in jakarta
      old fare  Rp23,000 for 8,654.9 m
      new fare  Rp15,000 for 5,559.8 m
      time      0s moving, 60s waiting, 605s unknown
      -Rp8,000 for location jumps
        -3,095.2 m  lines 203-322

    Trip same-place in jakarta
      old fare  Rp23,000 for 8,654.8 m
      new fare  Rp10,500 for 0.0 m
      time      0s moving, 360s waiting, 605s unknown
      -Rp12,500 for location jumps
        -8,654.8 m  lines 367-486

    region   trips  cheaper  dearer  old fares  new fares     change
    jakarta      3        3       0   Rp69,000   Rp40,500  -Rp28,500
    all          3        3       0   Rp69,000   Rp40,500  -Rp28,500

    """)
}

// Unknown time alone doesn't send a trip to review.
test "a trip that's believed at one wrong place all along has no blind stretch" with scenarios {
  // Under a third of its records are right.
  path = List.filled_by(13, i => if i % 4 == 0 { (200.0 * F64(i), 0.0) } else { (1200.0, 4000.0) })
  day = rows("flicker,jakarta", path)
  expect_settled("", day, "flicker,jakarta,refund,65000,10500,10500,10500,54500,")
}

// README.md gives this as a limit of the rule for one tower.
test "a spike during a stay at a tower is billed, unless the trip has another jump" with scenarios {
  at_a_tower =
    List.filled_by(61, i => if 20 <= i <= 40 { (3000.0, 3000.0) } else { (100.0 * F64(i), 0.0) })
  var one_spike = copy at_a_tower
  one_spike[30] = (3000.0, -2000.0)
  var two_spikes = copy one_spike
  two_spikes[5] = (500.0, -9000.0)
  day = rows("tower,jakarta", at_a_tower)
    + rows("spike-in-it,jakarta", one_spike)
    + rows("another-spike,jakarta", two_spikes)
  expect_settled("", day, """
    tower,jakarta,review,27000,16000,16000,18500,8500,lines 21 to 43
    spike-in-it,jakarta,review,53500,22500,18500,22500,31000,lines 82 to 93; lines 93 to 104
    another-spike,jakarta,review,101000,16000,16000,18500,82500,lines 143 to 165
    """)
}
