// The lemmas that the proofs in freezes.stet use.
part of freezes

proof fn one_catch_up(fixes: [Fix], catch_ups: [Fix], limit: SpeedLimit) {
  require catch_ups.size == 1
  claim fixes.filter(fix => is_in_time(fix, catch_ups, limit))
    == in_time_for(catch_ups[0], fixes, limit)

  if fixes.size > 0 { one_catch_up(fixes[..fixes.size - 1], catch_ups, limit) }
}

proof fn filter_keeps_order(fixes: [Fix], is_kept: fn(Fix) -> Bool) {
  require is_sorted_without_repeats(fixes)
  claim is_sorted_without_repeats(fixes.filter(is_kept))

  if fixes.size > 0 { filter_keeps_order(fixes[..fixes.size - 1], is_kept) }
}
