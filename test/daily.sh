#!/bin/sh
# Runs the daily routine in README.md with the built program, $PROGRAM. It goes by the real clock.
. "$(dirname "$0")/helpers.sh"

readme_block 'The daily routine' sh > routine.sh
mkdir tmp
ln -s "$PROGRAM" tmp/main
cp "$policy" policy.json

cat > history.jsonl <<'END'
{"date":"2020-01-01","type":"link","set":"spirals","team":"red","observations":["m31"]}
{"date":"2020-01-02","type":"delivery","observation":"m31"}
END

tmp/main policy.json history.jsonl --today 2021-01-05 --json > last.json
cp last.json first.json

# A refused run leaves the last good report.
cp history.jsonl whole.jsonl
head -n 1 whole.jsonl > history.jsonl
if sh routine.sh 2> errors; then fail "the routine should have been refused"; fi
grep -q 'm31 attempt 1' errors
cmp last.json first.json

# Once the change is undone, the routine goes on from that report, and then from its own.
cp whole.jsonl history.jsonl
sh routine.sh
if cmp -s last.json first.json; then fail "the routine should have saved its report"; fi
sh routine.sh
grep -q '"readers":"everyone"' last.json
