#!/bin/sh
# Checks that $PROGRAM refuses a device as --out. No node here has a disk behind it, so nothing
# can be harmed if it doesn't.
set -eu

if ! mknod block b 0 0 2> /dev/null; then
  echo "this user can't make a device node" > "$SKIP_FILE"
  exit 0
fi

cat > events.csv <<'END'
service,earliest,latest
api,2027-01-07T14:00:00Z,2027-01-07T14:00:09Z
END

expect_refusal() {
  code=0
  "$PROGRAM" "$@" 2> err || code=$?
  if [ "$code" != 2 ] || ! grep -q -- "--out is .* device" err; then
    echo "$*: expected exit code 2, but got $code: $(cat err)"
    exit 1
  fi
}

mknod character c 0 0
echo 'not a log' > bad.csv

# It's a wrong option, so it's refused ahead of any mistake in the input.
for device in /dev/zero character block; do
  ln -sf "$device" link
  for name in "$device" link; do
    for input in events.csv bad.csv; do
      expect_refusal "$input" --out "$name"
      expect_refusal "$input" --counts --out "$name"
    done
  done
done
