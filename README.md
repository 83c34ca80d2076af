# ridefare

Works out the billable distance of motorcycle taxi trips, without location jumps or standstill
jitter, and compares each fare with the one from the older calculation.

That older calculation is the Go module in legacy/, which sums every hop and applies the region's
tariff. The command calls it for the old distance and for both fares, so only the distance is new.

## Running it
Building needs Go 1.23 or later and a C compiler. Keep the whole of out/ together.

    stet release -o out/ridefare
    out/ridefare sample --trips 40 > trips.csv
    out/ridefare compare trips.csv
    out/ridefare compare --summary --region bandung trips.csv

`sample` makes up trips, each named for the fault in its records. `compare` prints each trip, and
then the totals for each region. `--summary` prints only the totals, and `--region` uses one region's
speed limit and tariff for every trip. A trip looks like this, where the lines are those of the file:

    Trip 2-spikes in bandung
      old fare  Rp57,000 for 28,455.8 m
      new fare  Rp15,000 for 7,272.5 m
      time      925s moving, 0s waiting, 0s unknown
      -Rp42,000 for location jumps
        -5,701.9 m  line 349
        -15,481.4 m  lines 366-367

The input is CSV with these columns, in any order. The regions are jakarta, bandung, surabaya,
denpasar and makassar. Their speed limits are in src/regions.stet, and their tariffs in
legacy/tariff.go.

    trip,region,time,latitude,longitude
    a,jakarta,2027-01-04T08:00:00+07:00,-6.2000,106.8167

It exits with 1 if the input is invalid, 2 for a wrong option or a file that can't be read, 3 if
output was lost, and 4 if the Go module has no tariff for a region.

## How a trip is measured
1. Its records are sorted by time, and repeats are dropped.
2. A stay at one far-off place, such as a cell tower, is dropped if the phone jumps there and back.
3. So is a stay that the phone jumps from as a ride starts, or to as it ends, however long it lasts.
   Its time is unknown. A jump is a hop of 250 m or more that's over the speed limit. The stay's
   records have to be within 250 m of the first of them, and those on the other side of the jump, as
   far as the next one, mustn't be. The records can't always tell this from a frozen phone, so **a
   driver whose phone freezes at the very start or end loses that part.**
4. Of the rest, it believes the longest chain in which no hop is over the speed limit.
5. Staying within 30 m of one spot for a minute or more is a standstill, and so is staying within
   30 m of a record for 20 seconds from it. Its time is waiting. Only the hop from its first record
   to the record after it is billed, and not the drift.
6. Over 30 seconds without a believed record is unknown time. The straight line across it is billed,
   unless the gap is over 15 minutes.

### The exact limits of a standstill
- A **long stop** begins with a minute or more in which no two believed records are over 60.1 m
  apart. It lasts until one is over 60.1 m from the record that ended that minute. Drift within 30 m
  of a spot always fits, and a steady, straight ride at 6 km/h or more never does.
- So it can take in up to about 60 m of riding on each side of the drift. That time is waiting, and a
  turn there is billed as a straight line.
- A **short stop** lasts until a record is over 30 m from its first one, or a long stop begins. Drift
  that fits neither kind is billed as moving.
- A crawl of up to 60 m a minute is a row of long stops. It's all waiting, and is billed in straight
  hops of about 60 m, of which the first can be about 120 m. If you crawl into a stop, or make it
  close to another, one hop may end in its drift and the next begin there. That's at most 60 m more
  than riding through the spot itself, however long you stand.
- A standstill that ends the trip has no record after it, so nothing is billed from its first one on.

## What's proved
These hold for every trip that gets a result. They take the length of a single hop as given, since
that formula is only tested.

- No billed hop exceeds the region's speed limit. Billed hops join the trip's own records and never
  overlap in time, and the new distance is their sum. So it's never more than could be ridden at the
  limit in the trip's time.
- Every moment from a trip's earliest record to its latest is counted exactly once, as moving,
  waiting or unknown, and the three totals add up to the trip's time. Which of the three a moment
  gets is only tested.
- Repeating or reordering a trip's records never changes its new distance or those totals. That the
  Go tariff then gives the same fare is only tested.

## What's only tested
- Real travel is billed. A trip with no faults or stops costs just what it did, the chain is the
  best that a search of every subset finds, and made-up rides come out close to their true length.
- A stay that the phone jumps from or to at an end of a ride only adds unknown time.
- Standing still is waiting, and after a straight ride in and out, standing longer adds no distance.
  A crawl is billed, and so is a slow, steady ride.
- Records that arrive in order never cost more than they did.
- The lines that are named account for the whole difference, in both meters and rupiah.
- Reading CSV, the report, and the Go module.

Coordinates, times and regions are checked as they're read.

## Speed
The whole input is held in memory. 20,000 made-up trips, which are 4.4 million records, take about
5 seconds and 700 MB. A trip in which almost no two records fit together takes time by the square of
its length, such as 13 seconds for 20,000 records. A crawl takes longer the more records it has each
minute: a whole day of one at ten records a second takes about 5 seconds.
