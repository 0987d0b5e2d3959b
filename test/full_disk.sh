#!/bin/sh
# A report that couldn't be written mustn't pass for one with no repeats or private data.
. "$(dirname "$0")/helpers.sh"

[ -w /dev/full ] || { echo "there's no /dev/full" > "$SKIP_FILE"; exit 0; }

: > history.jsonl
code=0
"$PROGRAM" "$policy" history.jsonl > /dev/full 2> errors || code=$?
[ "$code" = 3 ] || fail "expected exit code 3, but got $code"
grep -q '^embargo: the output is incomplete' errors
