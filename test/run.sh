#!/bin/sh
# Tests the output and exit codes of the built program, $PROGRAM. It runs in an empty folder.
set -e

expect_exit() {
  expected_code=$1
  shift
  code=0
  "$@" 2> err || code=$?
  if [ "$code" != "$expected_code" ]; then
    echo "$*: expected exit code $expected_code, but got $code: $(cat err)" >&2
    exit 1
  fi
}

echo 'ochre = rgb(204 136 51)' > in
expect_exit 0 "$PROGRAM" in > out
grep -qx 'ochre = #c83' out

echo 'ochre = #c8' > wrong
expect_exit 1 "$PROGRAM" wrong
expect_exit 2 "$PROGRAM" missing
expect_exit 3 "$PROGRAM" in > /dev/full

# A clamped color isn't printed if its warning was lost.
echo 'hot = rgb(300 0 0)' > hot
expect_exit 3 sh -c '"$PROGRAM" hot 2> /dev/full' > out
[ ! -s out ]
expect_exit 3 sh -c '"$PROGRAM" in --over "rgb(300 0 0)" 2> /dev/full' > out
[ ! -s out ]
expect_exit 0 sh -c '"$PROGRAM" in 2> /dev/full' > out
