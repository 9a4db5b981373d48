#!/bin/sh
# Tests the output and exit codes of the built program, $PROGRAM. It runs in an empty folder.
set -eu

# Runs a command, saves what it prints in the files out and err, and checks its exit code.
expect_exit() {
  expected_code=$1
  shift
  code=0
  "$@" > out 2> err || code=$?
  if [ "$code" != "$expected_code" ]; then
    echo "$*: expected exit code $expected_code, but got $code: $(cat err)"
    exit 1
  fi
}

expect_text() {
  grep -qF -- "$2" "$1" || { echo "expected '$2' in $1, but got: $(cat "$1")"; exit 1; }
}

cat > events.csv <<'END'
service,earliest,latest
web,2027-01-07T14:00:05Z,2027-01-07T14:00:05Z
api,2027-01-07T14:00:00Z,2027-01-07T14:00:09Z
END

expect_exit 0 "$PROGRAM" events.csv
mv out from_file.ppm
[ "$(head -n 1 from_file.ppm)" = P6 ]

# This pins a plain picture byte for byte, so that it can't change by accident.
[ "$(cksum < from_file.ppm)" = "2666182845 1219492" ]

expect_exit 0 "$PROGRAM" < events.csv
cmp from_file.ppm out

expect_exit 0 "$PROGRAM" events.csv --out saved.ppm
cmp from_file.ppm saved.ppm

expect_exit 0 "$PROGRAM" --out saved.ppm < events.csv
cmp from_file.ppm saved.ppm

expect_exit 2 "$PROGRAM" --out events.csv < events.csv
expect_text events.csv service,earliest,latest

# A script has read a line of its own from the log first.
{ echo 'exported on Thursday'; cat events.csv; } > titled.csv
{ read -r _; expect_exit 2 "$PROGRAM" --out titled.csv; } < titled.csv
expect_text titled.csv service,earliest,latest

# Standard output is the file out. The shell has emptied it, so a picture would lack its events.
expect_exit 2 "$PROGRAM" events.csv out

expect_exit 3 "$PROGRAM" events.csv --out missing/saved.ppm
expect_text err "couldn't write the picture"

expect_exit 3 "$PROGRAM" events.csv --counts --out missing/saved.csv
expect_text err "couldn't write the counts"

# The counts would be added to the log.
expect_exit 2 sh -c '"$PROGRAM" events.csv --counts >> events.csv'
[ $(wc -l < events.csv) -eq 3 ]

expect_exit 2 "$PROGRAM" missing
expect_text err 'no such file or folder'

expect_exit 0 "$PROGRAM" --help
expect_text out usage
