#!/bin/sh
# Runs the demo through the built program, $PROGRAM, and checks its exit codes.
set -eu
. "$(dirname "$0")/helpers.sh"

expect_exit 0 "$PROGRAM" "$demo/household.json" "$demo/events.jsonl"
diff "$demo/outcomes.jsonl" out

expect_exit 0 "$PROGRAM" "$demo/household.json" < "$demo/events.jsonl"
diff "$demo/outcomes.jsonl" out

echo nonsense > bad
expect_exit 1 "$PROGRAM" "$demo/household.json" bad
grep -q 'line 1' err

expect_exit 2 "$PROGRAM" missing
grep -q 'no such file or folder' err

expect_exit 2 "$PROGRAM" "$demo/household.json" missing.jsonl
[ ! -s out ]
grep -qF missing.jsonl err

expect_exit 0 "$PROGRAM" --help
grep -q usage out
