// The terms and lemmas that the proofs in measurement.stet use.
part of measurement

proof fn still_minutes_by_position(believed: [Fix], from: Int, to: Int) {
  require times_increase(believed), 0 <= from < to < believed.size
  claim if is_during_a_still_minute(Hop { from: believed[from], to: believed[to] }, believed) {
    are_in_a_still_minute(believed, from, to)
  }
}

// The route after this many steps.
spec fn route_by_steps(believed: [Fix], steps: [Step], count: Int) -> [Fix] {
  require 0 <= count <= steps.size, believed.size == steps.size + 1

  if count == 0 { return [believed[0]] }
  before = route_by_steps(believed, steps, count - 1)
  if steps[count - 1].is_drift { before } else { before + [believed[count]] }
}

proof fn routes_agree(believed: [Fix], steps: [Step], jitter: [Fix], count: Int) {
  require 0 <= count <= steps.size, believed.size == steps.size + 1
  require every i, fix in believed { jitter.has(fix) == (0 < i and steps[i - 1].is_drift) }
  claim route_by_steps(believed, steps, count) == route(believed[..count + 1], jitter)

  if count > 0 { routes_agree(believed, steps, jitter, count - 1) }
}

proof fn a_chain_is_one_ride(believed: [Fix], fixes: [Fix], limit: SpeedLimit) {
  require is_fairly_believed(believed, fixes, limit), not fixes.is_empty()
  claim if chain.is_chain(fixes, limit) { believed == fixes }

  prove if chain.is_chain(fixes, limit) {
    end_stays.is_ride_between_stays(fixes, 0, fixes.size, limit)
  }
}

proof fn both_rides_are_kept(kept: [Fix], fixes: [Fix], at: Int, limit: SpeedLimit) {
  require is_sorted_without_repeats(kept), is_sorted_without_repeats(fixes)
  require is_frozen_between_rides(fixes, at, limit), every fix in kept { fixes.has(fix) }
  require every i, fix in fixes {
    if runs.is_in_a_ride(fixes, i, limit) { kept.has(fix) }
  }

  claim kept == fixes

  same_members_sorted(kept, fixes, (a, b) => a < b)
}

proof fn rides_in_time_are_kept(
  other: [Fix],
  kept: [Fix],
  credible: [Fix],
  fixes: [Fix],
  limit: SpeedLimit,
) {
  require is_ridden(other, fixes, limit)
  require every at, fix in fixes {
    if runs.is_in_a_ride(fixes, at, limit) { credible.has(fix) }
  }

  require every fix in credible { kept.has(fix) or freezes.is_late(fix, fixes, limit) }
  claim chain.is_chain_of(other, kept, limit)
}

proof fn one_more_hop(hops: [Hop], hop: Hop) {
  claim total_length(hops + [hop]) == total_length(hops) + distance(hop.from, hop.to)
}

proof fn one_more_step(believed: [Fix], steps: [Step], at: Int) {
  require 0 <= at < steps.size, believed.size == steps.size + 1
  claim if route_by_steps(believed, steps, at).last() is some(from) {
    (before, after) = (route_by_steps(believed, steps, at), route_by_steps(believed, steps, at + 1))
    if steps[at].is_drift {
      after == before
    } else {
      after.last() == believed[at + 1]
        and path_length(after) == path_length(before) + distance(from, believed[at + 1])
    }
  }
}

proof fn nothing_is_excused(measured: Measurement) {
  require follows_the_route(measured), excuses_are_real(measured)
  claim if never_stops(measured.believed) {
    measured.millimeters == path_length(measured.believed)
  } by {
    prove route(measured.believed, measured.jitter) == measured.believed
  }
}
