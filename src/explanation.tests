import random
import ./helpers { Spot, at, records_of }
import ./legacy { Legacy, Point }
import ./measurement
import ./winding { Percent }

fn findings_in(sent: [Fix], percent: Percent = 0) -> List<Text> {
  measured = measurement.measure(sent, 90)
  explain(records_of(sent), measured, winding.allow(measured, 90, percent).gains).map(finding => {
    meters = (finding.millimeters + 500).floor_div(1000)
    "{finding.cause} {finding.lines} {meters}"
  })
}

expect findings_in([at(0, 0), at(10, 100), at(20, 200)]).is_empty()

test "each jump is named, with the distance that it added" {
  sent = [
    at(0, -5000),
    at(10, 0),
    at(20, 100),
    at(30, 9000),
    at(31, 9001),
    at(40, 200),
    at(50, 300),
  ]
  expect findings_in(sent) == ["jump [2] -5000", "jump [5, 6] -17602"]
}

test "a repeat is named only if it added distance" {
  expect findings_in([at(0, 0), at(0, 0), at(10, 100), at(20, 200), at(10, 100)])
    == ["repeat [6] -100"]
}

test "a late record is named, and not those that overtook it" {
  expect findings_in([at(0, 0), at(20, 200), at(30, 300), at(10, 100), at(40, 400)])
    == ["late [5] -400"]
}

test "putting records in order can make the trip longer" {
  expect findings_in([at(0, 0), at(20, 100), at(10, 200)]) == ["late [4] 100"]
}

test "jitter is named" {
  expect findings_in([at(0, 0), at(10, 10), at(20, -10), at(30, 100)]) == ["jitter [3, 4] -40"]
}

test "both ends of a long gap are named" {
  expect findings_in([at(0, 0), at(10, 100), at(5000, 900)]) == ["blackout [3, 4] -800"]
}

test "both ends of each hop that gained are named, last and in order of time" {
  sent = [at(600, 3000), at(0, 0), at(300, 2000), at(0, 0), at(5000, 3500)]
  expect findings_in(sent, 10).last_items(3)
    == ["blackout [2, 6] -500", "winding [3, 4] 200", "winding [4, 2] 100"]
}

test "the findings add up to the difference from the Go module's distance" (
  first: Spot,
  spots: List<Spot>,
  percent: Percent,
) {
  (seconds_apart, meters_apart) = each((1, 10), (10, 5), (10, 300), (200, 5), (200, 900))
  sent = ([first] + spots).map(spot => spot.fix(seconds_apart, meters_apart))
  measured = measurement.measure(sent, 90)
  allowance = winding.allow(measured, 90, percent)
  findings = explain(records_of(sent), measured, allowance.gains)
  expect Legacy.distance(sent.map(Point.from_fix)) + findings.sum(finding => finding.millimeters)
    == allowance.millimeters
  expect findings.all(finding => not finding.lines.is_empty())
}

test "each line is named for what's wrong with its own record" (
  first: Spot,
  spots: List<Spot>,
  percent: Percent,
) {
  (seconds_apart, meters_apart) = each((10, 5), (10, 300), (200, 5), (200, 900))
  sent = ([first] + spots).map(spot => spot.fix(seconds_apart, meters_apart))
  measured = measurement.measure(sent, 90)
  gains = winding.allow(measured, 90, percent).gains
  for finding in explain(records_of(sent), measured, gains) {
    for line in finding.lines {
      (fix, earlier) = (sent[line - 2], sent[..line - 2])
      expect (earlier.has(fix) or measured.copies.has(fix)) == (finding.cause == :repeat)
      expect match finding.cause {
        :repeat => true
        :jump => not measured.believed.has(fix)
        :late => earlier.any(other => other.time > fix.time and measured.believed.has(other))
        :jitter => measured.jitter.has(fix)
        :blackout => measured.blackouts.any(hop => fix == hop.from or fix == hop.to)
        :winding => gains.any(gain => fix == gain.hop.from or fix == gain.hop.to)
      }
    }
  }
}

test "each stretch of late records names only its own" {
  sent = [0, 2, 1, 3, 4, 6, 5, 7].map(i => at(10 * i, 100 * i))
  expect findings_in(sent) == ["late [4] -200", "late [8] -200"]
}

test "copies in any order are only ever named as repeats, and the findings still add up" (
  seed: u32,
) {
  // Each place is sent three times. Some are out of reach, and some only drift.
  var rng = random.new(seed), sent = List<Fix>(), east = 0
  for update in 0..rng.between(5, 12) {
    east += [5, 600, 600, 9000][rng.below(4)]
    for i in 0..3 { sent.push(at(60 * update + 20 * i, east)) }
  }

  in_order = measurement.measure(sent, 90)
  for _ in 0..rng.below(8) { sent.swap(rng.below(sent.size), rng.below(sent.size)) }
  measured = measurement.measure(sent, 90)
  expect measured.billed == in_order.billed

  findings = explain(records_of(sent), measured, [])
  expect Legacy.distance(sent.map(Point.from_fix)) + findings.sum(finding => finding.millimeters)
    == measured.millimeters
  for finding in findings {
    for line in finding.lines {
      expect (sent[line - 2].time.seconds() % 60 != 0) == (finding.cause == :repeat)
    }
  }
}
