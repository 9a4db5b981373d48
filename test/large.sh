#!/bin/sh
# Draws a busy hour at the greatest width, and checks that the file is a whole PPM image. Then
# it zooms in on that hour, shifts every clock, and zooms in on a millisecond of year-long events.
set -eu

# 200,000 events in 50 services. Each is exact or up to a minute wide, and a few fill the hour.
awk 'function at(s) { return sprintf("2027-01-07T14:%02d:%02dZ", s / 60, s % 60) }
BEGIN {
  print "service,earliest,latest"
  for (i = 0; i < 200000; i++) {
    earliest = (i * 7919) % 3540
    latest = earliest + i % 61
    if (i % 1000 == 0) { earliest = 0; latest = 3599 }
    print "service-" i % 50 "," at(earliest) "," at(latest)
  }
}' > events.csv

expect_whole_image() {
  set -- $(head -n 2 large.ppm)
  [ "$1" = P6 ]
  [ "$2" -gt 20000 ]
  [ "$3" -gt 3000 ]
  [ $(wc -c < large.ppm) -eq $(($(head -n 3 large.ppm | wc -c) + $2 * $3 * 3)) ]
}

"$PROGRAM" events.csv --width 20000 --out large.ppm
expect_whole_image

window="--from 2027-01-07T14:30:00Z --to 2027-01-07T14:30:20Z"
"$PROGRAM" events.csv $window --width 20000 --out large.ppm
expect_whole_image

# Each service has 4,000 events, and its three figures may miss that by 0.01.
"$PROGRAM" events.csv $window --counts > counts.csv
[ $(awk -F, '$2 == 4000 && ($5 + $6 + $7 - 4000) ^ 2 < 0.00011' counts.csv | wc -l) -eq 50 ]

# Half of the services are shifted a day, and so off the axis. The rest go back 1.5 seconds.
shifts=$(awk 'BEGIN {
  for (i = 0; i < 50; i++) print "--shift service-" i "=" (i % 2 ? 86400 : -1.5)
}')
"$PROGRAM" events.csv $shifts --width 20000 --out large.ppm
expect_whole_image

"$PROGRAM" events.csv $shifts --counts > counts.csv
[ $(grep -c ',4000,0,0,0.00,0.00,4000.00$' counts.csv) -eq 25 ]
[ $(awk -F, '$2 == 4000 && ($5 + $6 - 4000) ^ 2 < 0.00011' counts.csv | wc -l) -eq 25 ]

# This would never finish if the parts outside the window were weighed a column at a time.
awk 'BEGIN {
  print "service,earliest,latest"
  for (i = 0; i < 1000; i++) print "service-" i % 50 ",2026-01-01T00:00:00Z,2027-01-01T00:00:00Z"
}' > year.csv

"$PROGRAM" year.csv --from 2026-07-02T12:00:00Z --to 2026-07-02T12:00:00.001Z --width 20000 \
  --out large.ppm
expect_whole_image
