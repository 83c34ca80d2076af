# Notes

## Open questions
- **Should a spike during a stay at a tower be believed?** The rule for one tower can't tell it from a
  good record between two visits. So if there's time to ride there and back, and the trip has no other
  jump, it's billed as the rule says. Without that rule, step 2 of README.md would drop it.
- **Should the ride after a freeze also outrank what comes after it?** Nothing earlier can cut it. But if
  it ends in another jump, the longest chain decides there, as before. Otherwise two wrong records after
  a red light could be billed in place of minutes of the real ride.
- **Is a freeze standing, for `--winding`?** Its late records are taken not to be, since the motorcycle
  must have left by then. So the hop across a freeze gains, as it would across a silence.

## Rules that must always hold
1. I'm never billed for a hop that's faster than my region's speed limit.
2. Every second of my trip is counted once, as moving, waiting or unknown.
3. My new fare is the same however often, and in whatever order, my phone sends its records.
4. I don't pay for my phone's jitter while we stand still. If we stand for a minute or more and my
   phone stays within 30 m of the spot, standing longer adds no distance. The minute is counted once
   copies are left out. In a crawl, drift can move the point where two hops meet, within the bound that
   README.md gives.
5. As a driver, I earn what I did before on a trip with no stops and nothing wrong in its records. A
   silence that's a blind stretch counts as something wrong, so with `--winding` I can earn more.
6. Every meter of difference between the old distance and the new one is traced to lines of the file.
   That includes every meter that `--winding` adds.
7. Once copies are left out, I never pay for a ride to or from a stay at either end of my ride that
   README.md says is dropped. Those are the stays in its step 3, apart from the cases under "Where the
   rules for stays stop".
8. My phone's copies never change my new fare. It's the fare that my trip gets with them left out of
   the file.
9. My refund is never negative. It never takes what I paid below my new fare, or below my high fare if
   my trip is in review.
10. My new fare is always from my low fare to my high one.
11. Another trip's rows, good or bad, never change my decision or my amounts.
12. My repeats, my copies and the order of my records never change my low and high fares.
13. A higher `--winding` percentage never lowers my new fare.
14. Without `--winding`, or with 0, nothing is added to my trip, and no winding is reported.
15. If my trip's only fault is one tower, within README.md's rule, my ride is believed, and I never pay
    for a ride to the tower.
16. If my trip's only fault is one freeze, within README.md's rule, my ride is believed. A freeze that's
    part of a stay at the start is dropped with it (rule 7).
17. `settle` never refunds over Rp100,000 on one trip.
18. Standing past a stop's first minute never raises what `--winding` adds. README.md says what counts as
    standing, and rule 4's exception for a crawl applies. `--winding` outranks neither rule 1 nor rule 4.

## Other rules
- The regions, their tariffs and their limits are made up.
- Waiting isn't charged for, since the tariff only prices distance.
- A driver who rides through a silence of over 15 minutes loses that part. Otherwise one record with a
  wrong date could put any distance on the fare.
- Every trip gets a fare. Where faults overlap, as when a phone goes from one cell tower to another, the
  chain can still take a plausible detour, or miss some real travel. Much unknown time is the sign of
  such a trip.
- A freeze is billed as the straight line to where the phone catches up. The part of it that's believed
  is waiting, if it's long enough for a stop.
- A stay that could have been ridden to during a silence is billed.
- One invalid row, or a trip with rows in two regions, stops `compare` before anything is printed.
  `--region` doesn't excuse a bad or a second region, there or in `settle`.
- Coordinates are rounded to seven places, and times are cut to microseconds. Other columns are
  ignored, so records that agree on those are repeats.
- The old calculation gets a trip's records in the file's order. A late record can have made it too
  short, so a new fare can be the higher one.
- Of two places reported for one instant, at most one is believed, and the other is called a jump.
  They're taken in order of latitude and then longitude, so one can break a row of held places. That
  order also says which record is a trip's first or last, and whether one comes between two others, in
  a blind stretch.
- Of two chains with as many records, the shorter is billed.
- The time before the first believed record and after the last is unknown.
- A crawl that's too fast for a long stop, but under 5.4 km/h, is a row of short stops. It's mostly
  waiting, and is billed in hops of about 30 m.
- Riding that stays within 60 m for a minute, such as a slow U-turn, can't be told from drift, and
  counts as a stop.
- A stop is timed between believed records. Drift that's over the speed limit isn't believed, so a stop
  of barely a minute can fall short, and have its drift billed.
- Jitter while moving, or in a stop of under 20 seconds, is billed as it was before.
- Causes are priced in this order: repeats and copies, jumps, late records, jitter, long gaps, winding
  roads. Each gets what it changes after those before it, which is Rp0 while the trip is at the base fare.
- Records that changed no distance aren't listed. A change that rounds to nothing is, as `0.0 m` with no
  sign.
- `--winding N` bills each billed hop across a blind stretch N percent longer, rounded down to a
  millimeter. That's the whole hop, even if it begins earlier in a stop. `settle` counts what's added as
  part of the stretch's billed distance.
- `--winding` adds no more to a hop than brings it to the speed limit (rule 1).
- Drift that isn't believed still makes a stretch blind for `settle`, though it adds no winding.
- Unknown time alone doesn't send a trip to review, since a sound phone that reports once a minute has
  nothing but unknown time.
- A blind stretch has no longest time. So a record with the wrong date can give a trip a huge high fare,
  and hold its whole refund for review.
- `settle` writes a trip's id as it was read, for the payment system to match. It doesn't escape control
  characters, as `compare` does, or an id that a spreadsheet would take for a formula.
- An invalid trip has its place in the order by its first row, good or bad. If output is lost, `settle`
  exits with 3 even if some trips are invalid.
