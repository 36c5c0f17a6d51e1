#!/bin/sh
# Tests the output and exit codes of the built program, $PROGRAM. It runs in an empty folder.
set -e
examples="$(dirname "$0")/../examples"

# Runs a command, saves what it prints in the files out and err, and checks its exit code.
expect_exit() {
  expected_code=$1
  shift
  code=0
  "$@" > out 2> err || code=$?
  if [ "$code" != "$expected_code" ]; then
    echo "$*: expected exit code $expected_code, but got $code: $(cat err)"
    exit 1
  fi
}

expect_exit 0 "$PROGRAM" "$examples/sale.json"
diff "$examples/revision.txt" out

expect_exit 0 "$PROGRAM" --json < "$examples/sale.json"
grep -qF '"change": 8740.00' out

sed 's/"volume": 80/"volume": 800/' "$examples/sale.json" > overcut.json
expect_exit 1 "$PROGRAM" overcut.json
grep -qF 'harvest in North on 2026-07-02, spruce A: cuts more than is standing' err
test ! -s out

expect_exit 2 "$PROGRAM" missing
grep -qF 'no such file or folder' err

expect_exit 2 "$PROGRAM" --jsno "$examples/sale.json"
test ! -s out

# Not every system has a device that is always full.
if [ -c /dev/full ]; then
  expect_exit 3 sh -c '"$0" "$1" > /dev/full' "$PROGRAM" "$examples/sale.json"
  grep -qF 'the output is incomplete' err
fi
