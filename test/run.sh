#!/bin/sh
# Tests the output and exit codes of the built program, $PROGRAM. It runs in an empty folder.
set -eu

# Runs a command, saves what it prints in the files out and err, and checks its exit code.
expect_exit() {
  expected_code=$1
  shift
  code=0
  "$@" > out 2> err || code=$?
  if [ "$code" != "$expected_code" ]; then
    echo "$*: expected exit code $expected_code, but got $code: $(cat err)"
    exit 1
  fi
}

expect_text() {
  grep -qF -- "$2" "$1" || { echo "expected '$2' in $1, but got: $(cat "$1")"; exit 1; }
}

cat > ride.csv <<'END'
trip,region,time,latitude,longitude
a,jakarta,2027-01-04T08:00:00+07:00,-6.200,106.80
a,jakarta,2027-01-04T08:00:10+07:00,-6.199,106.85
a,jakarta,2027-01-04T08:00:20+07:00,-6.198,106.80
END
expect_exit 0 "$PROGRAM" compare ride.csv
expect_text out 'old fare  Rp29,500'
expect_text out 'new fare  Rp10,500'

expect_exit 2 "$PROGRAM" compare missing
expect_text err 'no such file or folder'

expect_exit 0 "$PROGRAM" --help
expect_text out usage

printf '\377' > binary
expect_exit 1 "$PROGRAM" compare binary
expect_text err "isn't UTF-8"

expect_exit 2 "$PROGRAM" compare --region atlantis ride.csv
expect_text err jakarta

expect_exit 3 sh -c '"$PROGRAM" compare ride.csv > /dev/full'
expect_text err 'the output is incomplete'

expect_exit 0 "$PROGRAM" settle ride.csv
expect_text out 'a,jakarta,refund,29500,10500,10500,10500,19000,'

expect_exit 1 "$PROGRAM" settle binary
expect_text err "isn't UTF-8"

{ cat ride.csv; echo 'b,jakarta,,,'; } > spoiled.csv
expect_exit 5 "$PROGRAM" settle spoiled.csv
expect_text out 'b,,invalid,,,,,0,line 5: the time has to look like'
expect_text err '1 trip is invalid'

# Exit code 5 says that every trip was printed, so lost output comes first.
expect_exit 3 sh -c '"$PROGRAM" settle spoiled.csv > /dev/full'
expect_text err 'the output is incomplete'

# These trips are far more than a pipe holds, so the reader has gone before they're all written.
{ "$PROGRAM" sample --trips 2000 || echo $? > code; } | head -n 1 > out
expect_text code 141
