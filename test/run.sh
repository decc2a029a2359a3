#!/bin/sh
# Runs the built program, $PROGRAM, on the example.
set -eu
here=$(dirname "$0")

expect_exit() {
  [ "$1" = "$2" ] || { echo "expected exit code $1, but got $2: $(cat err)"; exit 1; }
}

"$PROGRAM" "$here/../example" > out
diff "$here/example.out" out

"$PROGRAM" --help | grep -q usage

code=0
"$PROGRAM" missing 2> err || code=$?
expect_exit 2 "$code"

if [ -w /dev/full ]; then
  code=0
  "$PROGRAM" "$here/../example" > /dev/full 2> err || code=$?
  expect_exit 3 "$code"
fi
