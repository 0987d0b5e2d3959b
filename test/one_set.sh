#!/bin/sh
# Runs the built program, $PROGRAM, on 3,000 sets that each have 100 observations of their own, and
# all share one more. Each set then waives that one's repeat. That takes about a second, so the limit
# on processor time is generous.
set -e

policy=$(cd "$(dirname "$0")/.." && pwd)/demo/policy.json

awk 'function event(date, type, fields) {
  printf "{\"date\":\"%s\",\"type\":\"%s\",%s}\n", date, type, fields
}
function set(n) { return "\"set\":\"s" n "\"" }
BEGIN {
  flat = "\"observation\":\"flat\""
  for (n = 0; n < 3000; n++) {
    names = "\"flat\""
    for (own = 0; own < 100; own++) names = names ",\"o" n * 100 + own "\""
    event("2025-01-01", "link", set(n) ",\"team\":\"t" n "\",\"observations\":[" names "]")
  }

  for (n = 0; n < 300000; n++) event("2025-02-01", "delivery", "\"observation\":\"o" n "\"")
  event("2025-03-01", "failure", flat ",\"cause\":\"guide_star\"")
  for (n = 0; n < 3000; n++) event("2025-03-02", "waive_repeat", set(n) "," flat)
}' > history.jsonl

(ulimit -t 20; "$PROGRAM" "$policy" history.jsonl --today 2025-04-01 > report) ||
  { echo "the replay failed, or ran out of processor time"; exit 1; }
[ "$(grep -c '2025-02-01  2026-03-02  only t' report)" = 300000 ]
