import ./comparison { Change }
import ./explanation { Cause }
import ./helpers { trip_of }

test "the rows can be read back, and depend on the seed" {
  read = trips.all_valid(trips.read(header() + rows(1, 0) + rows(1, 1), :fails_the_file))
  expect read.map(trip => "{trip.id} {trip.region}") == ["1-clean jakarta", "2-spikes bandung"]
  expect rows(1, 0) != rows(2, 0)
}

table cause_of(fault: Fault) -> Cause? {
  :clean or :tunnel => none
  :spikes or :tower => :jump
  :wait             => :jitter
  :resent           => :repeat
  :delayed          => :late
  :wrong_date       => :blackout
}

test "the new distance is close to what was ridden, and the right fault is blamed" (
  seed: u32,
  region: Region,
) {
  check_ride(seed, region, each(Fault.all))
}

test "a ride that goes around the block in a tunnel is billed close to what was ridden" {
  check_ride(each(4478, 4840), :jakarta, :tunnel)
}

test "a ride that turns back beside a wait is billed close to what was ridden" {
  check_ride(each(1924, 723_372_425), :surabaya, :wait)
}

fn check_ride(seed: Int, region: Region, fault: Fault) {
  var rng = random.new(seed)
  made_up = ride(edit rng, region, fault)
  compared = comparison.compare(trip_of(region, made_up.sent))

  // A straight line stands in for the hops that were lost, and each of those is at most 55 m.
  lost_hops = match fault {
    :tower => 13
    :tunnel => 11
    :spikes => 5
    else => 0
  }

  error = F64(compared.new_bill.millimeters) / 1000.0 - made_up.meters
  corners = if fault == :wait { corners_beside_wait(made_up.sent) } else { 0.0 }
  expect -55.0 * F64(lost_hops) - corners - 60.0 <= error <= 60.0

  causes = compared.changes
    .filter(change => not went_around_the_block(change, made_up.sent))
    .map(change => change.cause)
  if cause_of(fault) is some(cause) { expect causes == [cause] } else { expect causes.is_empty() }
}

// A long stop takes in the riding near it, and is billed as one hop. So it may cut off this many
// meters, which is none if the five hops on each side are in a straight line.
fn corners_beside_wait(sent: [Fix]) -> F64 {
  middle = sent.size / 2
  path = sent[middle - 6..middle] + sent[middle + 60..middle + 65]
  var millimeters = -fixes.distance(path[0], path[path.size - 1])
  for i in 1..path.size { millimeters += fixes.distance(path[i - 1], path[i]) }
  F64(millimeters) / 1000.0
}

// About one ride in 2,500 comes back to where its fixes were lost, and so seems to have stood
// there.
fn went_around_the_block(change: Change, sent: [Fix]) -> Bool {
  change.cause == :jitter and change.findings.all(finding => finding.lines.any(line => {
    (before, fix) = (sent[line - 3], sent[line - 2])
    fix.time - before.time > interval or fixes.distance(before, fix) > 1_000_000
  }))
}
