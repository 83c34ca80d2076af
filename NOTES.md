# Notes
No question about the spec is open. README.md has the exact rules and their limits.

## Rules that must always hold
1. I'm never billed for a hop that's faster than my region's speed limit, even with `--winding`.
2. Every second of my trip is counted once, as moving, waiting or unknown.
3. My new, low and high fares are the same however often, and in whatever order, my phone sends its
   records. They're the fares that my trip gets with my phone's copies left out of the file.
4. I don't pay for my phone's jitter while we stand still. If we stand for a minute or more and my phone
   stays within 30 m of the spot, standing longer adds no distance, and doesn't raise what `--winding`
   adds. The minute is counted once copies are left out, and has to end at a believed record. These are
   the exceptions, which README.md describes:
   - In a crawl, drift can move the point where two hops meet, within README.md's bound. What
     `--winding` adds follows the hop's length.
   - Standing while my phone is silent, or only sends copies, can't be seen. So it can raise what
     `--winding` adds.
   - A freeze's late records aren't standing. So drift can change what `--winding` adds, where it decides
     whether the hop out of the stop is a jump.
5. As a driver, I earn what I did before on a trip with no stops and nothing wrong in its records. A
   silence that's a blind stretch counts as something wrong, so with `--winding` I can earn more.
6. Every meter of difference between the old distance and the new one is traced to lines of the file.
   That includes every meter that `--winding` adds.
7. Once copies are left out, I never pay for a ride to or from a stay at either end of my ride that
   README.md says is dropped. Those are the stays in its step 3, apart from the cases under "Where the
   rules for stays stop".
8. If my trip's only fault is one tower or one freeze, within README.md's rule for it, my ride is believed,
   and I never pay for a ride to the tower. A freeze that's part of a stay at the start is dropped with it
   (rule 7).
9. My refund is never negative, and never over Rp100,000. It never takes what I paid below my new fare, or
   below my high fare if my trip is in review.
10. My new fare is always from my low fare to my high one.
11. Another trip's rows, good or bad, never change my decision or my amounts.
12. A higher `--winding` percentage never lowers my new fare.

## Other rules
**Reading the file**
- One invalid row, or a trip with rows in two regions, stops `compare` before anything is printed. It
  names the file's first bad row.
- `--region` doesn't excuse a bad or a second region, in `compare` or in `settle`.
- Coordinates are rounded to seven places, and times are cut to microseconds. Other columns are
  ignored, so records that agree on those are repeats.

**Measuring and pricing**
- The regions, their tariffs and their limits are made up.
- Waiting isn't charged for, since the tariff only prices distance.
- Every trip gets a fare. Where faults overlap, as when a phone goes from one cell tower to another, the
  chain can still take a plausible detour, or miss some real travel. Much unknown time is the sign of
  such a trip.
- A freeze is billed as the straight line to where the phone catches up. The part of it that's believed
  is waiting, if it's long enough for a stop.
- A late record can have made the old distance too short, so a new fare can be the higher one.
- Of two places reported for one instant, at most one is believed, and the other is called a jump.
  They're taken in order of latitude and then longitude, so one can break a row of held places. That
  order also says which record is a trip's first or last, and whether one comes between two others, in
  a blind stretch.
- A crawl that's too fast for a long stop, but under 5.4 km/h, is a row of short stops. It's mostly
  waiting, and is billed in hops of about 30 m.
- Riding that stays within 60 m for a minute, such as a slow U-turn, can't be told from drift, and
  counts as a stop.
- A stop is timed between believed records. Drift that's over the speed limit isn't believed, so a stop
  of barely a minute can fall short, and have its drift billed.

**The report**
- Causes are priced in this order: repeats and copies, jumps, late records, jitter, long gaps, winding
  roads. Each gets what it changes after those before it, which is Rp0 while the trip is at the base fare.
- Records that changed no distance aren't listed. A change that rounds to nothing is, as `0.0 m` with no
  sign.

**Settling**
- Drift that isn't believed still makes a stretch blind for `settle`, though it adds no winding.
- A blind stretch has no longest time. So a record with the wrong date can give a trip a huge high fare,
  and hold its whole refund for review.
- `settle` writes a trip's id without the spaces around it, and changes nothing else in it, for the payment
  system to match. It doesn't escape control characters, as `compare` does, or an id that a spreadsheet
  would take for a formula.
- An invalid trip has its place in the order by its first row, good or bad. If output is lost, `settle`
  exits with 3 even if some trips are invalid.
