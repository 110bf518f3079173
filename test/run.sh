#!/bin/sh
# Runs the demo through the built program, $PROGRAM, and checks its exit codes.
set -eu
demo=$(dirname "$0")/../demo

expect_exit() {
  expected_code=$1
  shift
  code=0
  "$@" > out 2> err || code=$?
  if [ "$code" != "$expected_code" ]; then
    echo "$*: expected exit code $expected_code, but got $code: $(cat err)"
    exit 1
  fi
}

expect_exit 0 "$PROGRAM" "$demo/household.json" "$demo/events.jsonl"
diff "$demo/outcomes.jsonl" out

expect_exit 0 "$PROGRAM" "$demo/household.json" < "$demo/events.jsonl"
diff "$demo/outcomes.jsonl" out

echo nonsense > bad
expect_exit 1 "$PROGRAM" "$demo/household.json" bad
grep -q 'line 1' err

expect_exit 2 "$PROGRAM" missing
grep -q 'no such file or folder' err

expect_exit 0 "$PROGRAM" --help
grep -q usage out
