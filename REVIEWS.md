# Reviews
The four bugs below have since been fixed, and a refund now has a ceiling. README.md says what holds today.

## 2027-01-07, of 652768c

### What was tried
- About 11,600 made-up rides with spikes, one tower or two, each against the same ride without its bad
  records. That found bug 1. Stops of two lengths before a silence found bug 2.
- 2,000 messy trips at the edges of the time and speed limits, at four percentages, also shuffled and
  with repeats. The new, low and high fares held, `compare` and `settle` agreed, and the causes added up.
- A byte-order mark, CR LF, stray quotes, odd headers, times, numbers and options, a link, a full disk,
  a file twice or cut short, and `settle` piped into itself. Nothing panicked.
- Single trips of 40,000 to 200,000 records. The slowest took 18 s: two halves of 20,000, 700 km apart.

### Bugs
Both inputs are in jakarta, and their times are seconds from the trip's start.

**1. A single tower in the middle of a trip is billed, or is believed in place of the trip.** The phone
is right at the pickup and at the drop-off, and at one tower for the ride between them. There's a record
every 5 seconds:

| Seconds | Latitude, longitude | Place |
|-|-|-|
| 0 to 180 | -6.2, 106.8 | the pickup |
| 185 to 780 | -6.175, 106.83 | the tower, a jump of 4.3 km each way |
| 785 to 965 | -6.15, 106.8 | the drop-off |

- Right: 5,559.8 m and Rp15,000. README.md's step 2 drops a stay that the phone jumps to and back from,
  and none of the cases under "Where the rules for stays stop" applies. The program gives that answer
  without the tower's rows, and also if the tower lasts five minutes and not ten.
- Seen: `compare` bills 8,654.9 m and Rp23,000, which is the ride to the tower and on from it, and lists
  no jump. `settle` says `review`, with that new fare and no refund.
- With only seconds 150 to 815, the driver loses instead. The pickup and the drop-off are listed as the
  jumps, and the trip is 0.0 m and Rp10,500. `settle` refunds Rp12,500 and not Rp8,000, with no review.
- It also happens with up to about 200 m of good riding at each end, and when the phone comes back to
  the very place that it left. 24 of 2,916 made-up rides with one tower were off by over 300 m.

**2. With `--winding`, standing longer can raise the fare.** Both trips begin at second 0 at
`-6.23, 106.8`, are at `-6.215, 106.8` at 100, and stand at `-6.2, 106.8` with a record every 10 seconds
from 200 to 290.

- Trip A is next at `-6.185, 106.8`, at 390.
- Trip B stands a second longer, and drifts 28 m to `-6.20025, 106.8` at 291. It's next at
  `-6.185, 106.8`, at 391, after the same 100 seconds of silence.
- Right: with `--winding 25`, B is billed no more than A's 5,003.8 m and Rp13,500. The stop is over a
  minute and within 30 m of the spot, so rule 4 in NOTES.md applies. NOTES.md also says that standing past
  a stop's first minute never raises what `--winding` adds.
- Seen: B is billed 5,420.8 m and Rp14,500, with +417.0 m for winding roads, which is over its old fare.
  Without `--winding`, the two are billed alike.
- With random drift within 29 m, once a second, standing 180 seconds in place of 90 added over 100 m on
  42 of 300 trips.

### For the owner to decide
These follow the rules as they're written, but could hurt someone. Unless it says otherwise, each is
a 7,200 m ride in Jakarta that should cost Rp19,000.

- **A refund has no cap, and what the rider paid is worked out from the file.** If the file is cut short
  in its last cell, so that `106.8000000` is `10`, `settle` refunds **Rp28,307,000** with no review, and
  exits with 0. If every row is exported twice, it refunds Rp38,500. Should the amount paid be a column,
  or a large refund go to review?
- **Jitter while moving is billed.** With 5 m of noise at a record a second, it's 10,018 m and Rp26,500,
  with no review.
- **A phone that freezes until the last few seconds costs the driver the rest.** Frozen after five of the
  15 minutes, it's 2,360 m, and Rp8,500 is refunded with no review.
- **A phone that holds each place for over two minutes can lose the whole ride.** A zigzag of 8.9 km with
  an update every 150 seconds is billed 0 m. It goes to review, but Rp7,000 of Rp24,000 is refunded at once.
- **A silence of over 15 minutes isn't billed.** A 9,600 m ride is Rp25,500 with a silence of 15 minutes,
  and Rp10,500 with one of 16. Both go to review.
- **A wrong place that could have been ridden to is billed.** One last record 5 km away, after five silent
  minutes, makes it Rp32,500, and goes to review. Two towers in a row added up to 12 km to made-up rides.
- **Spaces around a trip's id are dropped, even in quotes.** So `a` and `"a "` are settled as one trip,
  though NOTES.md says that an id is written as it was read. An id such as `=1+1` is written unescaped.

## 2027-01-07, a second review, of 6ca1697
The code is the same as above. This one looked where that one didn't, and repeats none of its cases.

### What was tried
- 2,000 made-up rides with a phone that freezes in mid-ride, which found bug 1. About 4,800 rides with
  records at one tower scattered among the good ones, and every such pattern of up to 12 records in which
  the tower has under half, which found bug 2.
- 3,000 rides with a long stop from a phone that sends copies, a clock that's set back, and 7,500 stops
  of two lengths without `--winding`. Standing longer added nothing there between rides at 18 km/h or
  more. Beside a slow, winding ride or a crawl it added up to 244 m, by cutting less of the corners.
- The lines that are named. With 400 trips' rows mixed, `compare` and `settle` named the same records.
  The numbers were also right after blank lines and cells of several lines.
- Lone CRs, decimal commas, a column twice, UTF-16, two files joined, a leap second, the year 1, and
  extreme seeds. Each was refused or read rightly, and nothing panicked.
- 300,000 tiny trips, one trip of 1.5 million records, and a day parked among spikes. None took 10 s.

### Bugs
Both start from this ride in jakarta, which is 8,006.2 m and Rp21,500. It has a record every 5 seconds
from second 0 to 900. Record `i`, from 0 to 180, is at latitude `-6.2 + 0.0004 * i` and longitude `106.8`.

**1. After a freeze in mid-ride, the whole rest of the ride can be dropped, with no review.** Put the
records of seconds 300 to 775 at `-6.176, 106.8`, where the phone was at 300. It catches up at 780, and is
right for the last two minutes, which are 1,067 m of riding.

- Right: 8,006 m, Rp21,500 and no refund. NOTES.md says that a phone that freezes in the middle of a ride
  is billed the straight line to where it catches up. The program gives that answer if the phone catches
  up at 735, or is silent and not frozen. Unlike in the freeze that the first review lists, what follows
  is a ride and not a stay, so README.md's step 3 doesn't apply.
- Seen: `compare` bills 2,624.3 m and Rp10,500, and calls all 25 good records after the freeze location
  jumps (lines 158-182). `settle` says `refund`, of Rp11,000, with a high fare of Rp10,500. The old fare
  was right, and the driver loses half of it.
- A shorter freeze loses less, if the ride turns after it. Frozen from 300 to 475, and riding back south
  from 480, it's billed 7,205.6 m, and Rp2,500 is refunded with no review. Of the 2,000 rides, 375 were
  billed over 300 m less than NOTES.md says, and 175 of those escaped review. A test in src/main.tests
  expects such a cut, of 646 m.

**2. A phone that flickers to one tower can lose the whole ride, though two thirds of its records are
right.** Put the records at seconds 30, 35, 45 and 55 of every minute at `-6.164, 106.82`, which is 2.2 km
or more from the road. That's 60 records of 181, and never more than two in a row.

- Right: 8,006 m and Rp21,500. The phone jumps to the tower and back each time, so README.md's step 2
  drops those records. The 121 good ones are also the longest plausible chain, and span the whole trip.
  The program gives that answer if the 60 are at seconds 10, 25, 40 and 55.
- Seen: `compare` bills 0.0 m and Rp10,500, and lists the good records as the jumps. `settle` refunds
  Rp741,500 and not Rp730,500, with no review.
- The rider can lose too. With the tower at seconds 5, 15, 50 and 55, it's 9,408.4 m and Rp25,000, in review.
- It needs no pattern. With 30 percent of the records at a tower at random, 31 of 256 rides lost over
  300 m, and 28 of those escaped review. With 40 percent, 155 of 266 did, and the worst lost 4.4 km.
- README.md warns that a trip believed at one wrong place escapes review, and a test expects that where
  half of the records are wrong. Neither says that the good ones can lose when they're the majority.
  Unlike in the first review's bug 1, there's no long stay, and the good records cover 8 km.

### For the owner to decide
These follow the rules as they're written, but could hurt someone.

- **On a phone that sends copies, a stop of over two minutes can cost the driver the next update.** The
  phone learns a place 556 m on once a minute, and sends it every 5 seconds, for 7,784 m out and back. If
  it waits three minutes at the place before the turn, the turn is called a jump. It's billed 6,672 m, and
  Rp3,000 of Rp21,000 is refunded with no review. With a wait of two minutes it's billed in full. Of 1,000
  made-up rides with such a stop, 203 lost over 300 m, and none of those went to review.
- **Drift of over 30 m while parked is billed, with no review.** Ten minutes parked, with a record every 5
  seconds and a standard deviation of 20 m each way, typically added 2,900 m to a ride of 7,200 m. With
  15 m it typically added 100 m, and with 10 m nothing.
- **A clock that's set back can double the new fare.** If the ride above has its times after second 450
  set back 20 minutes, it's billed a hop from the drop-off to the pickup, and comes to Rp42,000. `settle`
  says `keep`, so nobody pays that, but `compare` adds it to the totals.
- **One record that's dated a day ahead gets the good ones blamed.** With that on line 92 of the ride
  above, the fare is right. But `compare` says that lines 93-182 came late and added Rp10,500, and takes
  that off again as a long gap.
- **`settle --region` changes what the rider is taken to have paid.** A bandung trip with one spike paid
  Rp60,500, and is owed Rp44,000. With `--region jakarta` it's refunded Rp58,000, in a row that looks like
  any other to the payment system.
