#!/bin/sh
# Tries each way to give a log to $PROGRAM with each way to say where the picture goes. If they lead
# to one file, the run is refused and the log is unchanged. Otherwise the picture is written.
set -eu

cat > original.csv <<'END'
service,earliest,latest
api,2027-01-07T14:00:00Z,2027-01-07T14:00:09Z
END
"$PROGRAM" original.csv > expected.ppm

touch log.csv
head -n 1 original.csv > quiet.csv
ln -s log.csv soft.csv

# Each of these gives the program log.csv, and passes on its own arguments.
by_name() { "$PROGRAM" log.csv "$@"; }
as_second_file() { "$PROGRAM" quiet.csv log.csv "$@"; }
by_soft_link() { "$PROGRAM" soft.csv "$@"; }
by_hard_link() { "$PROGRAM" hard.csv "$@"; }
redirected() { "$PROGRAM" "$@" < log.csv; }
redirected_and_named() { "$PROGRAM" /dev/stdin "$@" < log.csv; }
redirected_for_writing_too() { "$PROGRAM" "$@" <> log.csv; }
redirected_and_partly_read() { { read -r _; "$PROGRAM" "$@"; } < log.csv; }

# Each of these runs one of those, and sends the picture to a file.
saved() { "$1" --out "$2"; }
appended() { "$1" >> "$2"; }
printed_over() { "$1" 1<> "$2"; }
printed_by_name() { "$1" --out /dev/stdout >> "$2"; }

failures=0
report() {
  echo "$input, $output, $destination: $1"
  failures=$((failures + 1))
}

for input in by_name as_second_file by_soft_link by_hard_link redirected redirected_and_named \
  redirected_for_writing_too redirected_and_partly_read; do
  for output in saved appended printed_over printed_by_name; do
    for destination in log.csv soft.csv hard.csv picture.ppm; do
      # The blank line is the part that may have been read.
      { echo; cat original.csv; } | tee before.csv > log.csv
      ln -f log.csv hard.csv
      : > picture.ppm

      code=0
      "$output" "$input" "$destination" 2> err || code=$?
      cmp -s before.csv log.csv || report "the log was damaged"
      if [ "$destination" = picture.ppm ]; then
        [ "$code" = 0 ] && cmp -s expected.ppm picture.ppm || report "no picture: $(cat err)"
      else
        [ "$code" = 2 ] && grep -q "one of the inputs" err || report "it wasn't refused"
      fi
    done
  done
done

# These don't show the program which file the log is, so --out has to know it by its header.
piped() { cat log.csv | "$PROGRAM" "$@"; }
another_log() { "$PROGRAM" original.csv "$@"; }

for input in piped another_log; do
  for output in saved printed_by_name; do
    for destination in log.csv soft.csv hard.csv; do
      cp before.csv log.csv
      ln -f log.csv hard.csv

      code=0
      "$output" "$input" "$destination" 2> err || code=$?
      cmp -s before.csv "$destination" || report "the log was damaged"
      [ "$code" = 2 ] && grep -q -- "--out is a log" err || report "it wasn't refused"
    done
  done
done

# A named pipe isn't read to see whether it's a log, which would wait forever.
mkfifo pipe
timeout 60 cat pipe > picture.ppm &
timeout 60 "$PROGRAM" original.csv --out pipe
wait
cmp expected.ppm picture.ppm

[ "$failures" = 0 ]
