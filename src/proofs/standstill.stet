// The terms and lemmas that the proofs in standstill.stet use.
part of standstill

spec fn are_right(steps: [Step], chain: [Fix], limit: SpeedLimit) -> Bool {
  opaque

  every at, step in steps { is_right(step, chain, at, limit) }
}

proof fn adding_a_hop(
  before: [Step],
  steps: [Step],
  hop: Step,
  long_stop: LongStop?,
  chain: [Fix],
  limit: SpeedLimit,
) {
  require are_right(before, chain, limit), steps == before + [hop], steps.size < chain.size
  require is_next(long_stop, chain, steps.size, limit), not hop.is_drift, hop.from < steps.size
  require hop.is_waiting == (long_stop is some(stop) and stop.first < steps.size)
  require is_plausible(chain[hop.from], chain[steps.size], limit)
  require if has_plausible_shortcuts(chain, limit) {
    not are_in_a_still_minute(chain, hop.from, steps.size)
  }

  claim are_right(steps, chain, limit)

  // The proof takes far longer without these steps.
  prove if hop.is_waiting { is_at_rest(chain, before.size) }
  prove if are_in_a_still_minute(chain, before.size, before.size + 1) { hop.is_waiting }
}
