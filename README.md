# ridefare

A motorcycle taxi's fare depends on the distance that the phone reports. The older calculation sums
every hop from one location record to the next, so a rider pays when the location jumps across town, or
drifts at a red light. ridefare works out the distance without those jumps and that jitter. It's for the
regional teams who get the complaints, and it has two jobs:

- `compare` shows each trip's old and new fares, and the lines of the file that explain the difference.
- `settle` says what to refund for each trip now, and which trips a person should look at.

The older calculation is the Go module in legacy/. The command calls it for the old distance and for
every fare, so the tariffs are the same and only the distance is new.

## Running it
Building needs Go 1.23 or later and a C compiler. Run this and the examples below from the top of the
project. If you move the program, keep the whole of out/ together.

    stet release -o out/ridefare

### Comparing fares
`sample` makes up trips, and names each for the fault in its records. `compare` prints each trip, and
then the totals for each region. The second trip here jumped across town twice, on the lines that are
listed.

    $ out/ridefare sample --trips 2 | out/ridefare compare
    Trip 1-clean in jakarta
      old fare  Rp27,000 for 10,104.7 m
      new fare  Rp27,000 for 10,104.7 m
      time      1265s moving, 0s waiting, 0s unknown

    Trip 2-spikes in bandung
      old fare  Rp57,000 for 28,455.8 m
      new fare  Rp15,000 for 7,272.5 m
      time      925s moving, 0s waiting, 0s unknown
      -Rp42,000 for location jumps
        -5,701.9 m  line 349
        -15,481.4 m  lines 366-367

    region   trips  cheaper  dearer  old fares  new fares     change
    jakarta      1        0       0   Rp27,000   Rp27,000        Rp0
    bandung      1        1       0   Rp57,000   Rp15,000  -Rp42,000
    all          2        1       0   Rp84,000   Rp42,000  -Rp42,000

### Settling trips
Riders have already paid the old fare. `settle` prints CSV for the payment system, with one row for each
trip and amounts in rupiah. Its decision is to `keep` the payment, to `refund` the difference, or to
have a person `review` the trip. The low and high fares show how far off the new one could be, where the
records don't show the ride.

    $ out/ridefare sample --trips 8 | out/ridefare settle
    trip,region,decision,old_fare,new_fare,low_fare,high_fare,refund,note
    1-clean,jakarta,keep,27000,27000,27000,27000,0,
    2-spikes,bandung,refund,57000,15000,15000,15000,42000,
    3-tower,surabaya,refund,27500,19500,19500,19500,8000,
    4-wait,denpasar,refund,15000,13500,13500,13500,1500,
    5-tunnel,makassar,keep,20000,20000,20000,20000,0,
    6-resent,jakarta,refund,39000,31000,31000,31000,8000,
    7-delayed,bandung,refund,26500,23500,23500,23500,3000,
    8-wrong_date,surabaya,review,18500,14000,14000,1274000,0,lines 1623 to 1624

### Using your own trips
Both commands read the file that you name, or else standard input. It has to be CSV with these columns,
in any order. The regions are jakarta, bandung, surabaya, denpasar and makassar. Their speed limits are
in src/regions.stet, and their tariffs are in legacy/tariff.go.

    $ cat examples/tunnel.csv
    trip,region,time,latitude,longitude
    a,jakarta,2027-01-04T08:00:00+07:00,-6.2000,106.8167
    a,jakarta,2027-01-04T08:00:30+07:00,-6.1970,106.8167
    a,jakarta,2027-01-04T08:10:30+07:00,-6.1600,106.8167
    $ out/ridefare compare --summary --region bandung examples/tunnel.csv
    region   trips  cheaper  dearer  old fares  new fares  change
    bandung      1        0       0    Rp9,000    Rp9,000     Rp0
    all          1        0       0    Rp9,000    Rp9,000     Rp0

A bad row stops `compare`. If it's clear which trip the row belongs to, `settle` calls that trip
`invalid` and goes on.

    $ sed 's/jakarta/solo/' examples/tunnel.csv | out/ridefare settle
    trip,region,decision,old_fare,new_fare,low_fare,high_fare,refund,note
    a,,invalid,,,,,0,line 2: there's no such region
    ridefare: 1 trip is invalid

### Options and exit codes
The phone is *blind* where its records don't show the ride, as in a tunnel.

| Option | Command | What it does |
|-|-|-|
| `--summary` | `compare` | It prints only the totals. |
| `--region NAME` | both | It uses one region's speed limit and tariff for every trip. |
| `--winding N` | both | It bills N percent more than the straight line where the phone was blind. The default is 0. |
| `--pace N` | `settle` | It guesses that the ride went at N km/h where the phone was blind. The default is 25. |
| `--tolerance N` | `settle` | It reviews a trip if what's owed could be off by over N rupiah. The default is 2,000. |

The command exits with 1 if the input is invalid, 2 for a wrong option or a file that can't be read, 3
if output was lost, and 4 if the Go module has no tariff for a region. A closed pipe, as after `| head`,
ends it with 141. `settle` exits with 5 if it printed every trip, but some are invalid.

## The chief limits
The records can't always show what really happened. "The exact rules" below gives each rule's own
limits, and these are the ones to know first.

**A rider can still pay too much.**
- A wrong place can be billed if there was time to ride there. That includes a spike, which is a brief
  jump, during a long stay at a cell tower.
- Jitter while moving is billed, and so is drift at a stop that's too brief or too wide to be seen as
  one.

**A driver can lose part of a ride.**
- A phone that freezes at the very start or end of a ride costs the driver that part.
- If the ride after a freeze ends in another jump, that ride can still be cut.
- A silence is billed as a straight line, and one of over 15 minutes isn't billed at all.

**A wrong refund can go out.**
- What the rider paid is worked out from the file, so a damaged file changes the refund. One of over
  Rp100,000 is held for review, but a smaller one is paid.
- `settle --region` changes what the rider is taken to have paid, since the old fare is priced in that
  region too. The row looks like any other to the payment system.
- A wrong fare can escape review, since the low and high fares rest on a guess at the pace.

**Wrong times and ids can mislead it.**
- A clock that's set back can double the new fare in `compare`. The records are taken in order of time,
  so a hop from the drop-off to the pickup can be billed. `settle` never charges more, but `compare`
  adds that fare to its totals.
- A record that's dated a day ahead gets the good ones blamed as late. `compare` says that the records
  after it came late, and takes what they added off again as a long gap.
- Spaces around a trip's id are dropped, even in quotes. So `a` and `"a "` are one trip.

## What's proved, in short
The compiler proves these rules for every trip that gets a result:

- No billed hop is faster than the region's speed limit.
- Every second of a trip is counted once, as moving, waiting or unknown.
- Repeating or reordering records never changes the new distance.
- No refund is negative or over Rp100,000, and none takes the old fare below the new one.

The length of a single hop is only tested, and so are the Go module's tariffs and the reading of a row's
cells. Dropping a spike or a tower in the middle of a trip is only tested too. Tests alone check
that the report names the right lines and causes, and that standing longer doesn't raise what
`--winding` adds. "What's proved, in full" and "What's only tested" below have the whole account.

## Speed
The whole input is held in memory. 20,000 made-up trips, which are 4.4 million records, take about
5 seconds and 700 MB to compare or to settle. A trip in which almost no two records fit together takes
time by the square of its length, such as 13 seconds for 20,000 records. A crawl takes longer the more
records it has each minute: a whole day of one at ten records a second takes about 5 seconds.

## Working on the code
Run `stet prove --thorough` and then `stet test --thorough --scripts` to check a change. NOTES.md has
the rules that must always hold.

- src/main.stet is the command, and src/trips.stet reads its input.
- src/measurement.stet takes a trip through the steps under "How a trip is measured". It calls
  copies.stet, stays.stet, freezes.stet, chain.stet and standstill.stet, in that order.
- blind.stet, winding.stet and standing.stet deal with the stretches where the phone was blind.
- comparison.stet, explanation.stet and report.stet make what `compare` prints. settlement.stet and
  payments.stet make what `settle` prints.
- A module's tests are beside it, and its lemmas are in src/proofs/. The tests in src/end_to_end/ run
  the whole command, and the scripts in test/ run the built program and this page's examples.

## The exact rules
A **record** is one row of the file, and a **hop** is the straight line from one record to a later one.
A record is **believed** if the new distance takes it to be where the motorcycle was. A **jump** is a
hop of 250 m or more that's over the speed limit. Records are a **stay** if they're all within 250 m of
the first of them.

### How a trip is measured
1. The trip's records are sorted by time, and repeats are dropped. So are copies, which are described
   below. The other steps see only the records that are left.
2. If the rule for one tower applies, which is described below, the tower is dropped and the trip goes
   on to step 4. Otherwise a stay at one far-off place is dropped if the phone jumps there and back.
   Spikes during it don't hide it, if each is out of the stay's reach, and each burst of them goes to at
   most 20 places and has fewer records than the stay around it.
3. A stay is also dropped if the phone jumps from it as a ride starts, or to it as a ride ends, however
   long it lasts. Its time is unknown. The records on the other side of the jump, as far as the next
   one, mustn't be a stay. The records can't always tell this from a frozen phone, so **a driver whose
   phone freezes at the very start or end loses that part.** If there are several stays or spikes beyond
   the ride, those after the last one that could have been ridden to are dropped. A place that was out
   of reach when it was first reported stays so.
4. Records that leave no time to catch up after a freeze are dropped, as described below. Of the rest,
   the chain with the most records in which no hop is over the speed limit is believed. That's called
   the longest chain. If two have as many records, the one with less distance wins.
5. Staying within 30 m of one spot for a minute or more is a standstill, and so is staying within
   30 m of a record for 20 seconds from it. Its time is waiting. Only the hop from its first record
   to the record after it is billed, and not the drift.
6. Over 30 seconds without a believed record is unknown time. The straight line across it is billed,
   unless the gap is over 15 minutes. Otherwise one record with a wrong date could put any distance on
   the fare. The time before the first believed record and after the last is unknown too.
7. `--winding` adds to the hops across blind stretches, as described under "Winding roads".

### Copies
Some phones learn a new place only now and then, and keep sending the last one with new times.

- A **held place** is all the records in a row that have exactly the same coordinates, if there are at
  least two.
- Take any five held places in a row, with no other record between them, that are all at different
  coordinates. In each of them that lasts two minutes or less, every record but the first is a **copy**.
- A place that's held for longer counts as one of the five, but keeps its records. So it can still be
  dropped as a tower, or as a stay at an end.
- The time between two updates is what it would be without the copies, so it's unknown if they're over
  30 seconds apart. The trip's time runs to its latest record, even if that's a copy.
- The report counts copies as repeated records, and lists them only where they changed the old distance.

The records can't always tell such a phone from one that's at cell towers, so the rule has limits:

- **A ride with fewer than five such places in a row can still lose distance.** If each update is a
  jump, its places are dropped like towers.
- **On such a phone, a tower that's held for two minutes or less can be billed,** if it could have been
  ridden to between updates.
- Copies don't count toward the minute of a stop, and don't shorten a silence. So drift can be billed if
  the updates in a stop span under a minute, which was 160 m in one test, and the 15 minutes of step 6
  run from the last update. Where a stop is at a turn, standing long enough for a fifth place to be held
  can change how much of the corner is cut. That added up to about 110 m in 6,000 made-up stops.

### One tower
Take a trip whose every jump is to or from one place. The records there are a stay when taken together,
so all are within 250 m of the first, and every hop between them and the others is a jump. If the others
have no jump among them, just they are believed when either:

- they aren't a stay, and are at least a third of the records, or
- the phone went there only once, and they span at least 30 seconds on each side of that visit.

Records between two jumps count as the tower's if they're all within 250 m of its first. The records
can't always tell which is the tower, so the rule has limits:

- **Outside the rule, a tower can still be billed, or be believed in place of the ride.** That's so if the
  phone flickers and under a third of its records are right, or those are a stay. It's so if one long
  visit has under 30 seconds beside it, or the trip has any other jump, even a single spike.
- **A real wait can be taken for the tower.** A parked phone is billed a ride if a third of its records are
  spikes that are over 250 m apart, with no jump among them. A few spikes are billed nothing. If the phone
  is at wrong places for 30 seconds or more before and after a wait, the line between those is billed.
- **A spike during a long stay at a tower is billed,** if there's time to ride there and back. It looks
  like a good record between two visits.

### Freezes
A **freeze** is a held place that the phone reaches without a jump, and leaves by one. Suppose that what
follows, as far as the next jump, isn't a stay, and could have been ridden to from the freeze's first
record. Then the freeze is believed up to its last record that leaves time to catch up, and its later
ones are location jumps. So is any other record since the last such catch-up that leaves no time for it.
The ride is then believed, even if a longer chain through the freeze would cut it.

- **A freeze at the very start or end still costs the driver that part,** as step 3 says. That includes one
  in the ride's first or last 250 m.
- The line to where it catches up isn't billed if that takes over 15 minutes at the speed limit (step 6).
- A phone that drifts while it's stuck has no held place, so the chain can still cut the ride after it.
- A stay that step 2 or 3 drops is dropped whole, even if it ends in a held place.
- **If the ride after a freeze ends in another jump, the longest chain decides there,** so it can cut that
  ride. Otherwise two wrong records after a red light could be billed in place of minutes of real riding.

### The exact limits of a standstill
- A **long stop** begins with a minute or more in which no two believed records are over 60.1 m
  apart. It lasts until one is over 60.1 m from the record that ended that minute. Drift within 30 m
  of a spot always fits, and a steady, straight ride at 6 km/h or more never does.
- So it can take in up to about 60 m of riding on each side of the drift. That time is waiting, and a
  turn there is billed as a straight line.
- A **short stop** begins only at a record that isn't drift in an earlier stop. It lasts until a
  record is over 30 m from its first one, or a long stop begins. Drift that fits neither kind is
  billed as moving.
- A crawl of up to 60 m a minute is a row of long stops. It's all waiting, and is billed in straight
  hops of about 60 m, of which the first can be about 120 m. If you crawl into a stop, or make it
  close to another, one hop may end in its drift and the next begin there. That's at most 60 m more
  than riding through the spot itself, however long you stand. That's before `--winding`, which adds to
  the second hop from wherever it begins.
- A standstill that ends the trip has no record after it, so nothing is billed from its first one on.

### Where the rules for stays stop
**A rider can still pay for a ride to or from a place that the phone jumped to:**

- If it could have been ridden to while the phone was at another wrong place. After 6,000 m of riding,
  a phone that jumps to one place for three minutes, and then to a second that's 3 km from the ride,
  is billed 9,000 m. One record at the second place is enough. A first stay is treated likewise.
- If the stay spreads more than 250 m from its first record, which makes it a ride. So does a record
  from elsewhere that follows it after a silence, even one with the wrong date. That goes for a tower in
  the middle of a trip too. There, a spread of exactly 250 m is already too much, unless the rule for
  one tower applies.
- If there's no jump, because the place is under 250 m away or could be reached during a silence. That
  includes a silence where copies were left out.

### Blind stretches and settling
`settle` prints the trips in the order of their first rows, as `compare` does.

Take a trip's records in time order, without repeats or copies. A **blind stretch** lasts over 30
seconds, and runs either:

- from the first record to the first believed one, or from the last believed one to the last, or
- from one believed record to the next, 250 m or more away, if another record comes between them or it
  lasts over two minutes.

A blind stretch's *usual distance* is its time at 25 km/h, rounded down to a millimeter. `--pace N` sets
another speed, from 1 to 80. The stretch is billed the hop across it, even one that begins earlier in a
stop, or else nothing. That includes what `--winding` adds to the hop. The **low fare** is for the new
distance less the excess of each stretch that's billed more than usual. The **high fare** is for the new
distance plus the shortfall of each that's billed less. What's *owed* at a fare is the old fare minus
that one, or 0 if that's negative.

- A trip is in `review` if what's owed at the low or the high fare is over Rp2,000 from what's owed at
  the new one. `--tolerance N` sets another amount. The refund is what's owed at the high fare. The note
  lists every blind stretch in time order, by the lines where its earlier and its later record first
  appear.
- Otherwise the refund is what's owed at the new fare. The decision is `keep` if that's 0, and `refund`
  if not.
- **A refund that would be over Rp100,000 is held,** even on a trip that's already in review. The decision
  is `review`, the refund is 0 and the fares are unchanged. The note is `large refund`, and then every
  blind stretch, all joined by `; `. **A smaller wrong refund can still go out,** since the old fare is
  worked out from the file, which may be damaged.
- A trip is `invalid` if one of its rows has a bad region, time or coordinate, or a second region. The
  note gives the first such row. Any other bad input, such as a row with no trip id or too few cells,
  could belong to any trip. So it stops the run with 1, and nothing is printed.

**The pace is a guess, so a wrong fare can escape review.** So can one with no blind stretch, as when
the records that are believed are all at one wrong place. **Unknown time alone doesn't send a trip to
review,** since a sound phone that reports once a minute has nothing but unknown time. **Jitter while
moving isn't looked for.**

### Winding roads
A blind stretch is billed as a straight line, but roads wind. With `--winding N`, `compare` and `settle`
bill each billed hop across one N percent longer, rounded down to a millimeter. That's the whole hop,
even one that begins earlier in a stop. N is a whole number from 0 to 100, and is 0 by default. A stretch
at an end, or a gap of over 15 minutes, has no billed hop and gets nothing.

**The percentage is a guess.** On made-up city rides, the line across five blind minutes was about a
fifth shorter than the road, which 25 would make up for. A rider on a straight road pays it too, and a
driver can earn more than the old fare. `compare` lists what's added after the other causes:

    $ out/ridefare compare --winding 25 examples/tunnel.csv
    Trip a in jakarta
      old fare  Rp12,000 for 4,447.8 m
      new fare  Rp14,500 for 5,476.4 m
      time      30s moving, 0s waiting, 600s unknown
      +Rp2,500 for winding roads
        +1,028.6 m  lines 3-4

    region   trips  cheaper  dearer  old fares  new fares    change
    jakarta      1        0       1   Rp12,000   Rp14,500  +Rp2,500
    all          1        0       1   Rp12,000   Rp14,500  +Rp2,500

A hop gains less than the percentage in two cases:

- **It gains no more than brings it to the region's speed limit.**
- **Standing past a stop's first minute doesn't raise what the hop out of it gains.** That time doesn't
  count toward the hop's time at the limit, and drift that's too fast to be believed is standing too.
  The hop gains nothing if it isn't blind from the stop's last record. It also gains nothing if a record
  from that time is under 250 m from its end, or if it would have been a jump had the stop ended at an
  earlier one.

The minute runs from when the phone came to stay within 60.1 m of the hop's first record, and has to end
at a believed record. Drift is within 60.1 m of that record, or of the last believed one. So:

- Standing while the phone is silent, or only sends copies, can't be seen, and is part of the stretch.
- **A freeze's late records aren't standing,** since the motorcycle must have left by then. If the stop's
  last record leaves no time to ride on from anywhere in it, the hop gains as if the phone had been silent
  after its last believed one. So drift can still change the gain where it decides whether the hop out of
  the stop is a jump.
- After a crawl, drift can move where the hop begins, as described under standstills. Its gain follows
  its length.

## What's proved, in full
These rules hold for every trip that gets a result. It isn't proved that a valid file always gets one.
The proofs take the length of a single hop as given, since that formula is only tested. Nothing is
proved of the Go code. So what's proved of a distance holds for its fare only if the Go tariff gives one
fare for a region and a distance, and never charges less for a longer ride. That's only tested.

**The hops**
- No billed hop exceeds the region's speed limit, even with what `--winding` adds. Billed hops join the
  trip's own believed records and never overlap in time, and the new distance is their sum, with what's
  added. So it's never more than could be ridden at the limit in the trip's time.
- Each hop from a believed record that isn't in a stop to the next one is billed, unless it takes over
  15 minutes. Only a record in a stop is skipped as jitter, and a hop is left unbilled just if it ends
  in such a gap. That a crawl is billed close to its length is only tested.
- A trip whose records are in order is billed the sum of every hop between those that aren't copies, if
  they have no stops and no such gaps, and are within the speed limit. `--winding` only adds to that if
  there's a blind stretch. That the Go module gets the same sum is only tested.

**Winding roads**
- Only a billed hop across a blind stretch gains, and only once. It gains the percentage, rounded down,
  or what brings it to the speed limit if that's less.
- A hop out of a stop of a minute or more may gain less than that, but never more. How much less is
  only tested, and so is that standing longer doesn't raise its gain.
- At 0 percent, nothing is added to the new distance or to any stretch.
- A higher percentage never lowers the new distance.

**Copies**
- Just the records that the rule above calls copies are left out as such, and none of them is believed.
- A trip is billed the same hops and distance as with its copies left out of the file, and is moving
  and waiting for just as long. That they're reported as repeated records is only tested.

**Which records are believed, once copies are left out**
- If a trip's only faults are a stay at its start, at its end or at both, within the limits in step 3,
  the whole ride is believed and nothing of the stays is.
- Whatever else is wrong, an opening stay with a ride right across its jump isn't believed. Nor is a
  closing one, if that ride is *wide*: it has no jump in it, and isn't all within 250 m of any one
  record. Any ride that spans over 500 m is wide. A shorter one among other faults is only tested.
- If there are only stays beyond an end of a wide ride, and it's a jump from that end to each of them,
  none is believed. That's only tested if the phone returns to the ride, or to one of those places
  once it's within reach.
- If a trip's only jump is out of a freeze, within the rule above and between two wide rides, just the
  ride after it and the records that leave time to catch up are believed, provided that no hop between
  those is over the speed limit. Shorter rides, and a freeze among other faults, are only tested.
- At least as many records are believed as are in any plausible chain through the trip's wide rides, of
  records that leave time to catch up after each later freeze. That a tie goes to the shorter chain is
  only tested.
- The rule for one tower is only tested, and so is dropping other spikes and towers in the middle of a trip.

**Standstills and time**
- Every moment from a trip's earliest record to its latest is counted exactly once, as moving,
  waiting or unknown, and the three totals add up to the trip's time.
- Time is unknown just if it's before the first believed record, after the last, or in a gap of over
  30 seconds. Of the rest, time from a record that isn't in a stop is moving.
- A minute or more in which no two believed records are over 60.1 m apart is never moving, and no
  billed hop both starts and ends in it. So at most two billed hops touch it, however long you stand.
  The part about hops assumes that a shortcut between believed records is within the speed limit, as
  it is on a sphere. In floats that's only tested, and where it failed the hops would be billed.
- Each stop that's found has the limits given above, and the search for long stops misses none. That
  each short stop is then waiting, and where the hops beside a stop meet, is only tested.

**From the file to the report**
- Each row goes into its own trip and no other. Reading the file, and a row's cells, is only tested.
- Each fare is what the Go module answered for the trip's region, or the one in `--region`, and for
  the distance beside it. The old distance is its answer for the trip's records in the file's order.
- Repeating or reordering rows never changes a trip's new distance or its times.
- A row is the same record in any time zone, and with any zeros after its coordinates. Rounding a
  coordinate that has other digits after the seventh place is only tested.
- The report has every trip once, with those fares, distances and times, and distances are rounded to
  the nearest 0.1 m. The totals count and add up those same fares, by region and for all. The order of
  the trips, how a time is written, the table's layout, and the lines about causes are only tested.
- The meters that are traced to causes add up to the difference between the sum of every hop and the
  new distance. The causes' rupiah add up to the tariff's change for those meters. That each record has
  a line number of its own, which this relies on, and which lines and cause are named, are only tested.

**Settling**
- No refund is negative or over Rp100,000. None takes the old fare below the new fare, or below the high
  fare on a trip in review. The decision and the refund are those that the rules above give for the four
  fares.
  **The old fare is worked out from the file, so a refund can be more than the rider really paid** if
  the rows aren't those that were billed, as when they're exported twice or the last one is cut short.
- Just the blind stretches are found, in time order and each with the hop that's billed across it and
  what that gained. The low and high distances follow from them as above, and the new distance is from
  one to the other.
- Each fare is what the Go module answered for the trip's region, or the one in `--region`, and the old
  and new distances are those of `compare`. That the new fare is from the low fare to the high one is
  checked for every trip. A tariff that broke it would stop the run with a panic, before anything is
  printed.
- Repeats, copies and the order of records never change a trip's low and high distances. They can change
  its old fare, and so its refund and its decision.
- Each trip is made from the rows with its id and no others, and is settled by itself. It's invalid just
  if one of them is bad or in a second region, and the first such row is the one that's kept for its
  note. Telling a bad cell from a good one is only tested.
- Each trip is printed once, with its own decision and amounts in their places. The order of the trips,
  the header, the notes, and how cells are quoted and joined are only tested.

## What's only tested
Besides those that are named above, these are tested and not proved:

- Made-up rides come out close to their true length, and the right fault is blamed.
- The chain is the best that a search of every subset finds, and standstills are those that a plain
  search finds.
- Made-up winding rides from a phone that sends copies are billed in full.
- A stay at an end that's dropped changes nothing that's billed, with one spike inside the ride,
  or with many spikes and towers that aren't in its first or last 600 m. It can take a trip out of the
  rule for one tower, though.
- Just the ride is believed around a stay at one tower, with bursts of spikes in it and at any rate of
  records, unless the rule for one tower believes the spikes.
- After a straight ride in and out, standing longer adds no distance at all, once the records that
  aren't copies span a minute of the stop. A slow, steady ride is billed as moving.
- Records that arrive in order never cost more than they did, without `--winding`.
- A hop is as long as the Go module says, to the millimeter. For one to the far side of the Earth, the
  two languages' floats can differ by about 0.2 m.
- The low distance is never negative, and a longer ride never costs less.
- Bad input is refused, and `compare` names the file's first bad row.
- The exit codes are those given above, and the Go module's sums and tariffs are right.

Coordinates, times and regions are checked as they're read.
