# Notes

## Open questions
SPEC.md is a short brief, so these were decided without the owner.

- **What are the real tariffs and speed limits?** None were given, so the regions, their tariffs and
  their limits are made up.
- **Is waiting charged for?** Not here. The tariff is kept, and it only prices distance.
- **Who pays when the phone is silent?** A silence of up to 15 minutes is billed as a straight line,
  which is the least that the driver can have ridden. A longer one isn't billed, or one record with a
  wrong date could put any distance on the fare. A driver who really rode through it loses that part.
- **What about a jump that the phone never takes back?** If a phone reports one place for longer than
  it would take to ride to the next, it may have frozen during a real ride, or have been wrong all
  along. The records can't tell these apart, and the straight line is billed.
- **Does "each region's tariff" mean the trip's own?** By default it does. `--region` measures and
  prices every trip as if it were in another.

## Rules that must always hold
1. I'm never billed for a hop that's faster than my region's speed limit.
2. Every second of my trip is counted once, as moving, waiting or unknown.
3. My new fare is the same however often, and in whatever order, my phone sends its records.
4. I don't pay for my phone's jitter while we stand still.
5. As a driver, I earn what I did before on a trip with nothing wrong in its records.
6. Every meter of difference between the old distance and the new one is traced to lines of the file.
