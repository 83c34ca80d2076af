# Notes

## Open questions
SPEC.md is a short brief, so these were decided without the owner.

- **What are the real tariffs and speed limits?** None were given, so the regions, their tariffs and
  their limits are made up.
- **Is waiting charged for?** Not here. The tariff is kept, and it only prices distance.
- **Who pays when the phone is silent?** A silence of up to 15 minutes is billed as a straight line,
  which is the least that the driver can have ridden. A longer one isn't billed, or one record with a
  wrong date could put any distance on the fare. A driver who really rode through it loses that part.
- **What about a jump that the phone never takes back?** If a phone reports one place for longer than
  it would take to ride to the next, it may have frozen during a real ride, or have been wrong all
  along. The records can't tell these apart, and the straight line is billed.
- **Should a badly damaged trip go to a person?** Every trip gets a fare. Where faults overlap, as
  when spikes break up a stay at a cell tower, the chain can still take a plausible detour, or miss
  some real travel. Much unknown time is the sign of such a trip.
- **Does "each region's tariff" mean the trip's own?** By default it does. `--region` measures and
  prices every trip as if it were in another.

## Rules that must always hold
1. I'm never billed for a hop that's faster than my region's speed limit.
2. Every second of my trip is counted once, as moving, waiting or unknown.
3. My new fare is the same however often, and in whatever order, my phone sends its records.
4. I don't pay for my phone's jitter while we stand still.
5. As a driver, I earn what I did before on a trip with no stops and nothing wrong in its records.
6. Every meter of difference between the old distance and the new one is traced to lines of the file.

## Other rules
- One invalid row, or a trip with rows in two regions, stops the run before anything is printed.
- Coordinates are rounded to seven places, and times are cut to microseconds. Other columns are
  ignored, so records that agree on those are repeats.
- The old calculation gets a trip's records in the file's order. A late record can have made it too
  short, so a new fare can be the higher one.
- Of two places reported for one instant, at most one is believed, and the other is called a jump.
- Of two chains with as many records, the shorter is billed.
- The time before the first believed record and after the last is unknown.
- A crawl through traffic counts as waiting, but its distance is billed, in hops of about 30 m.
- Jitter while moving, or in a stop of under 20 seconds, is billed as it was before.
- Causes are priced in this order: repeats, jumps, late records, jitter, long gaps. Each gets what it
  changes after those before it, which is Rp0 once the trip is down to the base fare.
- Records that changed no distance aren't listed.
