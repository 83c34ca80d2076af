#!/bin/sh
# Runs the built program on many trips, and on one very long one.
set -eu

# About 440,000 records. Sending each of them again, in reverse, must leave every new fare alone.
"$PROGRAM" sample --trips 2000 > trips.csv
"$PROGRAM" compare trips.csv > once
{ cat trips.csv; tail -n +2 trips.csv | sort -r; } | "$PROGRAM" compare > twice
grep -E '^  (new fare|time) ' once > once.new
grep -E '^  (new fare|time) ' twice > twice.new
test "$(wc -l < once.new)" -eq 4000
cmp once.new twice.new

# Nor may it change a low or a high fare. Each trip is settled at the fares that `compare` gave it.
"$PROGRAM" settle trips.csv > once.csv
{ cat trips.csv; tail -n +2 trips.csv | sort -r; } | "$PROGRAM" settle | cut -d, -f1,5-7 > twice.csv
cut -d, -f1,5-7 once.csv | cmp - twice.csv
awk '/^  (old|new) fare/ { gsub(/Rp|,/, "", $3); print $3 }' once > compared
awk -F, 'NR > 1 { print $4; print $5 }' once.csv | cmp - compared

# A day of records, one each second, of which every tenth is at latitude 0 and longitude 0.
awk 'BEGIN {
  print "trip,region,time,latitude,longitude"
  for (i = 0; i < 86400; i++) {
    place = i % 10 == 5 ? "0,0" : sprintf("0,%.5f", 106 + i * 0.00005)
    printf "day,jakarta,2027-01-04T%02d:%02d:%02dZ,%s\n", i / 3600, i / 60 % 60, i % 60, place
  }
}' > day.csv
"$PROGRAM" compare day.csv > day

# The ride covers 4.31995 degrees of the equator, which is 480.4 km.
grep -q 'new fare  .* for 480,3[0-9][0-9]\.[0-9] m' day
grep -q '86399s moving, 0s waiting, 0s unknown' day

# An hour at a tower, and then a ride of 3 km, and the rest of the day drifting on a circle of 29 m.
awk 'BEGIN {
  print "trip,region,time,latitude,longitude"
  for (i = 0; i < 86400; i++) {
    if (i < 3600) { east = 0; north = 5000 }
    else if (i < 3900) { east = (i - 3600) * 10; north = 0 }
    else { east = 3000 - 29 * cos((i - 3900) / 2); north = 29 * sin((i - 3900) / 2) }
    printf "parked,jakarta,2027-01-04T%02d:%02d:%02dZ,%.7f,%.7f\n", \
      i / 3600, i / 60 % 60, i % 60, north / 111195.08, 106 + east / 111195.08
  }
}' > parked.csv
"$PROGRAM" compare parked.csv > parked

# The stop begins at 2,970 m, which is the first record within 60 m of the circle's far side.
grep -q 'new fare  .* for 2,970\.[0-9] m' parked
grep -q '297s moving, 82502s waiting, 3600s unknown' parked

# A day of records, one each second, from a phone that learns a place 600 m on once a minute.
awk 'BEGIN {
  print "trip,region,time,latitude,longitude"
  for (i = 0; i < 86400; i++) {
    printf "held,jakarta,2027-01-04T%02d:%02d:%02dZ,0,%.7f\n", \
      i / 3600, i / 60 % 60, i % 60, 106 + int(i / 60) * 600 / 111195.08
  }
}' > held.csv
"$PROGRAM" compare held.csv > held

# There are 1,439 hops between its updates.
grep -q 'new fare  .* for 863,40[0-1]\.[0-9] m' held
grep -q '0s moving, 0s waiting, 86399s unknown' held

# A day of records, one every 20 seconds and 200 m, of which every fourth is at latitude 0 and
# longitude 0. The 1,080 hops across those are blind.
awk 'BEGIN {
  print "trip,region,time,latitude,longitude"
  for (i = 0; i <= 4320; i++) {
    place = i % 4 == 2 ? "0,0" : sprintf("0,%.7f", 106 + i * 200 / 111195.08)
    printf "blind,jakarta,2027-01-%02dT%02d:%02d:%02dZ,%s\n", \
      4 + i / 4320, i / 180 % 24, i / 3 % 60, i % 3 * 20, place
  }
}' > blind.csv
"$PROGRAM" settle blind.csv > blind

# It's billed 864 km. Half of that is blind, and would be 300 km in its 12 hours at 25 km/h.
grep -q '^blind,jakarta,review,[0-9]*,2290000,1940000,2290000,0,large refund; lines 3 to 5; ' blind
test "$(grep -o 'lines [0-9]* to [0-9]*' blind | wc -l)" -eq 1080

# Each of those hops is 400 m, so a quarter more is 108 km, and its 12 blind hours are billed 540 km.
"$PROGRAM" compare --winding 25 blind.csv > wound
grep -q 'new fare  Rp2,576,000 for 972,00[0-1]\.[0-9] m' wound
test "$(grep -c '^    +100\.0 m  lines ' wound)" -eq 1080
"$PROGRAM" settle --winding 25 blind.csv | grep -q '^blind,jakarta,review,[0-9]*,2576000,1940000,2576000,'

# A day of records, one each second, which stand for an hour and then are blind for 3,000 m and 150 s.
awk 'BEGIN {
  print "trip,region,time,latitude,longitude"
  for (i = 0; i < 86400; i++) {
    if (i % 3750 > 3600) continue
    printf "stops,jakarta,2027-01-04T%02d:%02d:%02dZ,%.7f,%.7f\n", \
      i / 3600, i / 60 % 60, i % 60, i % 2 / 111195.08, 106 + int(i / 3750) * 3000 / 111195.08
  }
}' > stops.csv

# With a minute of its stop, each of the 23 hops has time for 5,250 m at the speed limit.
"$PROGRAM" compare --winding 100 stops.csv > stops
test "$(grep -c '^    +2,250\.0 m  lines ' stops)" -eq 23

# A day of records, one each second and 5 m apart, of which two in three are at one tower.
awk 'BEGIN {
  print "trip,region,time,latitude,longitude"
  for (i = 0; i <= 86397; i++) {
    place = i % 3 ? "1,106" : sprintf("0,%.7f", 106 + i * 5 / 111195.08)
    printf "flicker,jakarta,2027-01-04T%02d:%02d:%02dZ,%s\n", i / 3600, i / 60 % 60, i % 60, place
  }
}' > flicker.csv
"$PROGRAM" compare flicker.csv > flicker

# The ride is 431,985 m, and each hop is rounded up by less than a millimeter.
grep -Eq 'new fare  .* for (431,9[89]|432,0[01])[0-9]\.[0-9] m' flicker
grep -q '86397s moving, 0s waiting, 0s unknown' flicker

# The same ride from a phone that's right for a minute, and then frozen for nine.
awk 'BEGIN {
  print "trip,region,time,latitude,longitude"
  for (i = 0; i < 85860; i++) {
    seen = i % 600 < 60 ? i : i - i % 600 + 60
    printf "frozen,jakarta,2027-01-04T%02d:%02d:%02dZ,0,%.7f\n", \
      i / 3600, i / 60 % 60, i % 60, 106 + seen * 5 / 111195.08
  }
}' > frozen.csv

# Its last record is 429,295 m from its first.
"$PROGRAM" compare frozen.csv | grep -Eq 'new fare  .* for 429,(29[5-9]|30[0-4])\.[0-9] m'
