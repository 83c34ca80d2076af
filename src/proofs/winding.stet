// The terms and lemmas that the proofs in winding.stet use.
part of winding

// Each takes some time, and ends no later than the next begins.
spec fn stretches_follow_each_other(found: [Stretch]) -> Bool {
  (every stretch in found { stretch.from.time < stretch.to.time })
    and every i in 1..found.size { found[i - 1].to.time <= found[i].from.time }
}

// What the code adds to a hop. `are_gains_of` says how much that has to be.
spec fn gain_of(hop: Hop, track: Track, limit: SpeedLimit, percent: Int) -> Int {
  if can_have_room(hop, track) and room_in(hop, track, limit) returns _ {
    min(length(hop) * percent / 100, room_in(hop, track, limit))
  } else {
    0
  }
}

spec fn is_well_formed(track: Track) -> Bool {
  stretches_follow_each_other(track.stretches)
    and is_sorted_without_repeats(track.originals)
    and times_increase(track.believed)
}

spec fn can_have_room(hop: Hop, track: Track) -> Bool {
  is_well_formed(track) and track.believed.has(hop.from)
}

proof fn hops_keep_to_the_limit(track: Track, billed: [Hop], limit: SpeedLimit, percent: Percent) {
  require not billed.is_empty(), blind.hops_follow_each_other(billed)
  require every hop in billed {
    is_within_limit(
      length(hop) + gain_of(hop, track, limit, percent),
      microseconds(hop.from, hop.to),
      limit,
    )
  }

  claim is_within_limit(
    measurement.total_length(billed) + billed.sum(hop => gain_of(hop, track, limit, percent)),
    microseconds(billed[0].from, billed[billed.size - 1].to),
    limit,
  )

  if billed.size > 1 {
    hops_keep_to_the_limit(track, billed[..billed.size - 1], limit, percent)
  }
}
