#!/bin/sh
# Draws a busy hour at the greatest width, and checks that the file is a whole PPM image.
set -eu

# 200,000 events in 50 services. Each is exact or up to a minute wide, and a few fill the hour.
awk 'function at(s) { return sprintf("2027-01-07T14:%02d:%02dZ", s / 60, s % 60) }
BEGIN {
  print "service,earliest,latest"
  for (i = 0; i < 200000; i++) {
    earliest = (i * 7919) % 3540
    latest = earliest + i % 61
    if (i % 1000 == 0) { earliest = 0; latest = 3599 }
    print "service-" i % 50 "," at(earliest) "," at(latest)
  }
}' > events.csv

"$PROGRAM" events.csv --width 20000 --out large.ppm

set -- $(head -n 2 large.ppm)
[ "$1" = P6 ]
[ "$2" -gt 20000 ]
[ "$3" -gt 3000 ]
[ $(wc -c < large.ppm) -eq $(($(head -n 3 large.ppm | wc -c) + $2 * $3 * 3)) ]
