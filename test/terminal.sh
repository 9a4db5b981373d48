#!/bin/sh
# Runs $PROGRAM on a real terminal. No name for the terminal gets the picture, and the other places
# that --out can name still do. The counts may be printed there.
set -eu

if ! script -qec true /dev/null < /dev/null > /dev/null 2>&1; then
  echo "there's no util-linux script command, or it can't make a terminal" > "$SKIP_FILE"
  exit 0
fi

cat > events.csv <<'END'
service,earliest,latest
api,2027-01-07T14:00:00Z,2027-01-07T14:00:09Z
END
"$PROGRAM" events.csv > expected.ppm
ln -s /dev/tty link

# Ends the command with some words, checks its exit code, and that no picture was on the screen.
expect_exit() {
  code=0
  SHELL=/bin/sh script -qec "\"\$PROGRAM\" events.csv $2" /dev/null < /dev/null > screen || code=$?
  if [ "$code" != "$1" ] || grep -q P6 screen; then
    echo "$2: expected exit code $1, but got $code, with $(wc -c < screen) bytes on the screen"
    exit 1
  fi
}

for name in /dev/stdin /dev/stdout /dev/stderr /dev/fd/1 /dev/tty '$(tty)' link; do
  expect_exit 2 "--out $name"
  expect_exit 2 "--counts --out $name"
done

expect_exit 0 --counts
grep -q '^api,1,1,1,0.00,1.00,0.00' screen

expect_exit 2 "--out /dev/tty > printed.ppm"
expect_exit 0 "--out /dev/null"

for words in '--out saved.ppm' '--out /dev/stdout > saved.ppm' \
  '--out /dev/stdout | cat > saved.ppm'; do
  rm -f saved.ppm
  expect_exit 0 "$words"
  cmp expected.ppm saved.ppm
done
