# Reviews

## 2027-01-07, of 652768c

### What was tried
- About 11,600 made-up rides with spikes, one tower or two, each against the same ride without its bad
  records. That found bug 1. Stops of two lengths before a silence found bug 2.
- 2,000 messy trips at the edges of the time and speed limits, at four percentages, also shuffled and
  with repeats. The new, low and high fares held, `compare` and `settle` agreed, and the causes added up.
- A byte-order mark, CR LF, stray quotes, odd headers, times, numbers and options, a link, a full disk,
  a file twice or cut short, and `settle` piped into itself. Nothing panicked.
- Single trips of 40,000 to 200,000 records. The slowest took 18 s: two halves of 20,000, 700 km apart.

### Bugs
Both inputs are in jakarta, and their times are seconds from the trip's start.

**1. A single tower in the middle of a trip is billed, or is believed in place of the trip.** The phone
is right at the pickup and at the drop-off, and at one tower for the ride between them. There's a record
every 5 seconds:

| Seconds | Latitude, longitude | Place |
|-|-|-|
| 0 to 180 | -6.2, 106.8 | the pickup |
| 185 to 780 | -6.175, 106.83 | the tower, a jump of 4.3 km each way |
| 785 to 965 | -6.15, 106.8 | the drop-off |

- Right: 5,559.8 m and Rp15,000. README.md's step 2 drops a stay that the phone jumps to and back from,
  and none of the cases under "Where the rules for stays stop" applies. The program gives that answer
  without the tower's rows, and also if the tower lasts five minutes and not ten.
- Seen: `compare` bills 8,654.9 m and Rp23,000, which is the ride to the tower and on from it, and lists
  no jump. `settle` says `review`, with that new fare and no refund.
- With only seconds 150 to 815, the driver loses instead. The pickup and the drop-off are listed as the
  jumps, and the trip is 0.0 m and Rp10,500. `settle` refunds Rp12,500 and not Rp8,000, with no review.
- It also happens with up to about 200 m of good riding at each end, and when the phone comes back to
  the very place that it left. 24 of 2,916 made-up rides with one tower were off by over 300 m.

**2. With `--winding`, standing longer can raise the fare.** Both trips begin at second 0 at
`-6.23, 106.8`, are at `-6.215, 106.8` at 100, and stand at `-6.2, 106.8` with a record every 10 seconds
from 200 to 290.

- Trip A is next at `-6.185, 106.8`, at 390.
- Trip B stands a second longer, and drifts 28 m to `-6.20025, 106.8` at 291. It's next at
  `-6.185, 106.8`, at 391, after the same 100 seconds of silence.
- Right: with `--winding 25`, B is billed no more than A's 5,003.8 m and Rp13,500. The stop is over a
  minute and within 30 m of the spot, so rule 4 in NOTES.md applies. NOTES.md also says that standing past
  a stop's first minute never raises what `--winding` adds.
- Seen: B is billed 5,420.8 m and Rp14,500, with +417.0 m for winding roads, which is over its old fare.
  Without `--winding`, the two are billed alike.
- With random drift within 29 m, once a second, standing 180 seconds in place of 90 added over 100 m on
  42 of 300 trips.

### For the owner to decide
These follow the rules as they're written, but could hurt someone. Unless it says otherwise, each is
a 7,200 m ride in Jakarta that should cost Rp19,000.

- **A refund has no cap, and what the rider paid is worked out from the file.** If the file is cut short
  in its last cell, so that `106.8000000` is `10`, `settle` refunds **Rp28,307,000** with no review, and
  exits with 0. If every row is exported twice, it refunds Rp38,500. Should the amount paid be a column,
  or a large refund go to review?
- **Jitter while moving is billed.** With 5 m of noise at a record a second, it's 10,018 m and Rp26,500,
  with no review.
- **A phone that freezes until the last few seconds costs the driver the rest.** Frozen after five of the
  15 minutes, it's 2,360 m, and Rp8,500 is refunded with no review.
- **A phone that holds each place for over two minutes can lose the whole ride.** A zigzag of 8.9 km with
  an update every 150 seconds is billed 0 m. It goes to review, but Rp7,000 of Rp24,000 is refunded at once.
- **A silence of over 15 minutes isn't billed.** A 9,600 m ride is Rp25,500 with a silence of 15 minutes,
  and Rp10,500 with one of 16. Both go to review.
- **A wrong place that could have been ridden to is billed.** One last record 5 km away, after five silent
  minutes, makes it Rp32,500, and goes to review. Two towers in a row added up to 12 km to made-up rides.
- **Spaces around a trip's id are dropped, even in quotes.** So `a` and `"a "` are settled as one trip,
  though NOTES.md says that an id is written as it was read. An id such as `=1+1` is written unescaped.
