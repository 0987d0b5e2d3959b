#!/bin/sh
# Changes the history while the built program, $PROGRAM, is paused. The run has to report on the old
# history or the new one. After a save in place, it may instead print nothing and exit with 2.
. "$(dirname "$0")/helpers.sh"

# Both keep every dataset private, by an extension for each set. The new one has a late entry.
each() { seq 10000 29999 | sed "s/.*/{\"date\":\"$1\",\"type\":$2}/"; }
each 2025-01-01 '"link","set":"s&","team":"red","observations":["o&"]' > old.jsonl
each 2025-01-02 '"delivery","observation":"o&"' >> old.jsonl
each 2025-12-01 '"extend_access","set":"s&","days":60' > extensions.jsonl
late='{"date":"2025-11-01","type":"extend_access","set":"s10000","days":10}'
echo "$late" | cat old.jsonl - extensions.jsonl > new.jsonl
cat extensions.jsonl >> old.jsonl

# Pauses a run on the history named $1 after $2 seconds, for the command $3.
try() {
  cp old.jsonl history.jsonl
  "$PROGRAM" "$policy" $1 --today 2026-01-10 < history.jsonl > report 2> errors &
  sleep $2

  # On a fast machine, the run may be over already.
  kill -STOP $! 2> /dev/null || true
  $3
  kill -CONT $! 2> /dev/null || true

  code=0
  wait $! || code=$?
  case $code in
    0) cmp -s report old.report || cmp -s report new.report ;;
    2) [ $3 = save ] && [ ! -s report ] ;;
    *) false ;;
  esac || {
    echo "$1, $3 after $2 s: exit code $code, and the report is of neither version"
    grep everyone report | cat - errors
    exit 1
  }
}

save() { cp new.jsonl history.jsonl; }
rename() { cp new.jsonl next.jsonl && mv next.jsonl history.jsonl; }
append() { echo "$late" | sed s/2025-11/2025-12/ >> history.jsonl; }

# The late entry gives the same report on either date.
for version in old new; do
  "$PROGRAM" "$policy" $version.jsonl --today 2026-01-10 > $version.report
done

for change in append rename save; do
  for delay in 0 0.001 0.002 0.005 0.02; do
    try history.jsonl $delay $change
    try - $delay $change
  done
done
