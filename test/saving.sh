#!/bin/sh
# Saves the history in place while the built program, $PROGRAM, is paused. The run has to report on
# the old history or the new one, or else print nothing and exit with 2.
set -e

policy=$(cd "$(dirname "$0")/.." && pwd)/demo/policy.json

# Both keep every dataset private, by an extension for each set. The new one has a late entry.
each() { seq 10000 29999 | sed "s/.*/{\"date\":\"$1\",\"type\":$2}/"; }
each 2025-01-01 '"link","set":"s&","team":"red","observations":["o&"]' > old.jsonl
each 2025-01-02 '"delivery","observation":"o&"' >> old.jsonl
each 2025-12-01 '"extend_access","set":"s&","days":60' > extensions.jsonl
late='{"date":"2025-11-01","type":"extend_access","set":"s10000","days":10}'
echo "$late" | cat old.jsonl - extensions.jsonl > new.jsonl
cat extensions.jsonl >> old.jsonl
for version in old new; do
  "$PROGRAM" "$policy" $version.jsonl --today 2026-01-10 > $version.report
done

for history in history.jsonl -; do
  for delay in 0 0.001 0.002 0.005 0.01 0.02 0.05; do
    cp old.jsonl history.jsonl
    "$PROGRAM" "$policy" $history --today 2026-01-10 < history.jsonl > report 2> errors &
    sleep $delay

    # On a fast machine, the run may be over already.
    kill -STOP $! 2> /dev/null || true
    cp new.jsonl history.jsonl
    kill -CONT $! 2> /dev/null || true

    code=0
    wait $! || code=$?
    case $code in
      0) cmp -s report old.report || cmp -s report new.report ;;
      2) [ ! -s report ] ;;
      *) false ;;
    esac || {
      echo "$history, saved after $delay s: exit code $code, and the report is of neither version"
      grep everyone report | cat - errors
      exit 1
    }
  done
done
