#!/bin/sh
# A report that couldn't be written mustn't pass for one with no repeats or private data.
[ -w /dev/full ] || { echo "there's no /dev/full" > "$SKIP_FILE"; exit 0; }

cat > policy.json <<'END'
{"exclusive_days": 365, "outer_limit_days": 730, "request_days": 90, "shared_release": "latest",
 "earns_repeat": {}}
END

: > history.jsonl
"$PROGRAM" policy.json history.jsonl > /dev/full 2> errors
code=$?
[ "$code" = 3 ] || { echo "expected exit code 3, but got $code"; exit 1; }
grep -q '^embargo: the output is incomplete' errors
