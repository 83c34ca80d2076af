# Notes

## Open questions
- **Is a last stay real if it could have been ridden to while the phone was at a tower?** It's billed,
  since the phone is taken to have recovered from the tower, and likewise at the start. If it's a second
  wrong place, that falls short of rule 7. The records are the same either way. Dropping it would mend
  that, and cost a driver all the riding under the tower whenever the phone recovers at the drop-off.
- **Should a phone that repeats its last place between updates be billed from update to update?** If it
  sends a record every 5 seconds but moves on only once a minute, each place looks like a tower, and
  only the line from the first to the last is billed. That's 0 m for 6,000 m out and back, which is
  billed in full without the copies. They have new times, so today they aren't "repeats" under rule 3.
  Counting them as repeats would pay the driver, but a rider would pay for more stays at towers.
- **Is a tower still wrong if the phone leaves it without a jump?** It may come back after a silence, or
  next send a record with the wrong date, or wander over 250 m. By the limits for a stay that's a ride,
  and it's billed: 12,000 m for 6,000 m in the first case. At an end, that falls short of rule 7.
  Dropping it would cost a driver whose phone froze, caught up, and then went silent.
- **Where does a crawl end and a stop begin?** Any minute of a slow crawl looks like standing, so rule
  4 can't hold to the meter there if the crawl is to be billed. In a stop that's reached or left at a
  crawl, or close to another stop or a turn, the drift can move the point where two billed hops meet.
  The change is bounded, and doesn't build up with the time stood.

## Rules that must always hold
1. I'm never billed for a hop that's faster than my region's speed limit.
2. Every second of my trip is counted once, as moving, waiting or unknown.
3. My new fare is the same however often, and in whatever order, my phone sends its records.
4. I don't pay for my phone's jitter while we stand still. If we stand for a minute or more and my
   phone stays within 30 m of the spot, standing longer adds no distance.
5. As a driver, I earn what I did before on a trip with no stops and nothing wrong in its records.
6. Every meter of difference between the old distance and the new one is traced to lines of the file.
7. I never pay for a ride to or from a stay that my phone jumped to at the end of my ride, or from at
   its start. Today this isn't met in every case. See the open questions, and "Where the rules for
   stays stop" in README.md.

## Other rules
- The regions, their tariffs and their limits are made up.
- Waiting isn't charged for, since the tariff only prices distance.
- A driver who rides through a silence of over 15 minutes loses that part. Otherwise one record with a
  wrong date could put any distance on the fare.
- Every trip gets a fare. Where faults overlap, as when a phone goes from one cell tower to another, the
  chain can still take a plausible detour, or miss some real travel. Much unknown time is the sign of
  such a trip.
- A phone that freezes in the middle of a ride is billed the straight line to where it catches up. A
  stay that could have been ridden to during a silence is billed too.
- One invalid row, or a trip with rows in two regions, stops the run before anything is printed.
- Coordinates are rounded to seven places, and times are cut to microseconds. Other columns are
  ignored, so records that agree on those are repeats.
- The old calculation gets a trip's records in the file's order. A late record can have made it too
  short, so a new fare can be the higher one.
- Of two places reported for one instant, at most one is believed, and the other is called a jump.
- Of two chains with as many records, the shorter is billed.
- The time before the first believed record and after the last is unknown.
- A crawl that's too fast for a long stop, but under 5.4 km/h, is a row of short stops. It's mostly
  waiting, and is billed in hops of about 30 m.
- Riding that stays within 60 m for a minute, such as a slow U-turn, can't be told from drift, and
  counts as a stop.
- A stop is timed between believed records. Drift that's over the speed limit isn't believed, so a stop
  of barely a minute can fall short, and have its drift billed.
- Jitter while moving, or in a stop of under 20 seconds, is billed as it was before.
- Causes are priced in this order: repeats, jumps, late records, jitter, long gaps. Each gets what it
  changes after those before it, which is Rp0 once the trip is down to the base fare.
- Records that changed no distance aren't listed.
