#!/bin/sh
# Runs the built program on many trips, and on one very long one.
set -eu

# write_trip NAME COUNT SECONDS CODE writes one trip to NAME.csv, with COUNT records that are SECONDS
# apart. CODE is awk that returns the latitude and longitude of record i, or "" to leave it out. It
# can call at(east, north), for a place that's so many meters from longitude 106 on the equator.
write_trip() {
  awk -v trip="$1" -v count="$2" -v seconds="$3" '
    function at(east, north) { return sprintf("%.7f,%.7f", north / 111195.08, 106 + east / 111195.08) }
    function place(i) { '"$4"' }
    BEGIN {
      print "trip,region,time,latitude,longitude"
      for (record = 0; record < count; record++) {
        where = place(record)
        if (where == "") continue
        t = record * seconds
        printf "%s,jakarta,2027-01-%02dT%02d:%02d:%02dZ,%s\n", \
          trip, 4 + t / 86400, t / 3600 % 24, t / 60 % 60, t % 60, where
      }
    }' > "$1.csv"
}

# About 440,000 records. Sending each of them again, in reverse, must leave every new fare alone.
"$PROGRAM" sample --trips 2000 > trips.csv
"$PROGRAM" compare trips.csv > once
{ cat trips.csv; tail -n +2 trips.csv | sort -r; } | "$PROGRAM" compare > twice
grep -E '^  (new fare|time) ' once > once.new
grep -E '^  (new fare|time) ' twice > twice.new
test "$(wc -l < once.new)" -eq 4000
cmp once.new twice.new

# Nor may it change a low or a high fare. Each trip is settled at the fares that `compare` gave it.
"$PROGRAM" settle trips.csv > once.csv
{ cat trips.csv; tail -n +2 trips.csv | sort -r; } | "$PROGRAM" settle | cut -d, -f1,5-7 > twice.csv
cut -d, -f1,5-7 once.csv | cmp - twice.csv
awk '/^  (old|new) fare/ { gsub(/Rp|,/, "", $3); print $3 }' once > compared
awk -F, 'NR > 1 { print $4; print $5 }' once.csv | cmp - compared

# A day of records, one each second, of which every tenth is at latitude 0 and longitude 0.
write_trip day 86400 1 'return i % 10 == 5 ? "0,0" : sprintf("0,%.5f", 106 + i * 0.00005)'
"$PROGRAM" compare day.csv > day

# The ride covers 4.31995 degrees of the equator, which is 480.4 km.
grep -q 'new fare  .* for 480,3[0-9][0-9]\.[0-9] m' day
grep -q '86399s moving, 0s waiting, 0s unknown' day

# An hour at a tower, and then a ride of 3 km, and the rest of the day drifting on a circle of 29 m.
write_trip parked 86400 1 '
  if (i < 3600) return at(0, 5000)
  if (i < 3900) return at((i - 3600) * 10, 0)
  return at(3000 - 29 * cos((i - 3900) / 2), 29 * sin((i - 3900) / 2))
'
"$PROGRAM" compare parked.csv > parked

# The stop begins at 2,970 m, which is the first record within 60 m of the circle's far side.
grep -q 'new fare  .* for 2,970\.[0-9] m' parked
grep -q '297s moving, 82502s waiting, 3600s unknown' parked

# A day of records, one each second, from a phone that learns a place 600 m on once a minute.
write_trip held 86400 1 'return at(int(i / 60) * 600, 0)'
"$PROGRAM" compare held.csv > held

# There are 1,439 hops between its updates.
grep -q 'new fare  .* for 863,40[0-1]\.[0-9] m' held
grep -q '0s moving, 0s waiting, 86399s unknown' held

# A day of records, one every 20 seconds and 200 m, of which every fourth is at latitude 0 and
# longitude 0. The 1,080 hops across those are blind.
write_trip blind 4321 20 'return i % 4 == 2 ? "0,0" : at(i * 200, 0)'
"$PROGRAM" settle blind.csv > blind

# It's billed 864 km. Half of that is blind, and would be 300 km in its 12 hours at 25 km/h.
grep -q '^blind,jakarta,review,[0-9]*,2290000,1940000,2290000,0,large refund; lines 3 to 5; ' blind
test "$(grep -o 'lines [0-9]* to [0-9]*' blind | wc -l)" -eq 1080

# Each of those hops is 400 m, so a quarter more is 108 km, and its 12 blind hours are billed 540 km.
"$PROGRAM" compare --winding 25 blind.csv > wound
grep -q 'new fare  Rp2,576,000 for 972,00[0-1]\.[0-9] m' wound
test "$(grep -c '^    +100\.0 m  lines ' wound)" -eq 1080
"$PROGRAM" settle --winding 25 blind.csv | grep -q '^blind,jakarta,review,[0-9]*,2576000,1940000,2576000,'

# A day of records, one each second, which stand for an hour and then are blind for 3,000 m and 150 s.
write_trip stops 86400 1 'return i % 3750 > 3600 ? "" : at(int(i / 3750) * 3000, i % 2)'

# With a minute of its stop, each of the 23 hops has time for 5,250 m at the speed limit.
"$PROGRAM" compare --winding 100 stops.csv > stops
test "$(grep -c '^    +2,250\.0 m  lines ' stops)" -eq 23

# A day of records, one each second and 5 m apart, of which two in three are at one tower.
write_trip flicker 86398 1 'return i % 3 ? "1,106" : at(i * 5, 0)'
"$PROGRAM" compare flicker.csv > flicker

# The ride is 431,985 m, and each hop is rounded up by less than a millimeter.
grep -Eq 'new fare  .* for (431,9[89]|432,0[01])[0-9]\.[0-9] m' flicker
grep -q '86397s moving, 0s waiting, 0s unknown' flicker

# The same ride from a phone that's right for a minute, and then frozen for nine.
write_trip frozen 85860 1 'return at((i % 600 < 60 ? i : i - i % 600 + 60) * 5, 0)'

# Its last record is 429,295 m from its first.
"$PROGRAM" compare frozen.csv | grep -Eq 'new fare  .* for 429,(29[5-9]|30[0-4])\.[0-9] m'
