#!/bin/sh
# Runs the built program, $PROGRAM, on 3,000 sets that each have 100 observations of their own, and
# all share one more. Each set then has every kind of event that concerns it alone, and none of those
# may go through the other sets' observations. A history takes a second or two, so the limit on
# processor time is generous.
set -e

policy=$(cd "$(dirname "$0")/.." && pwd)/demo/policy.json

cat > events.awk <<'AWK'
function event(date, type, fields) {
  printf "{\"date\":\"%s\",\"type\":\"%s\",%s}\n", date, type, fields
}
function set(n) { return "\"set\":\"s" n "\"" }
function each_set(date, type, fields) {
  for (n = 0; n < 3000; n++) event(date, type, set(n) fields)
}
BEGIN {
  flat = "\"observation\":\"flat\""
  for (n = 0; n < 3000; n++) {
    names = "\"flat\""
    for (own = 0; own < 100; own++) names = names ",\"o" n * 100 + own "\""
    event("2025-01-01", "link", set(n) ",\"team\":\"t" n "\",\"observations\":[" names "]")
  }

  for (n = 0; n < 300000; n++) event("2025-02-01", "delivery", "\"observation\":\"o" n "\"")
  if (state == "private") event("2025-02-02", "delivery", flat)
  event("2025-03-01", "failure", flat ",\"cause\":\"guide_star\"")

  # The first request opens the repeat, and the others are declined.
  if (state == "open") each_set("2025-03-01", "request_repeat", "," flat)
  each_set("2025-03-02", "waive_repeat", "," flat)
  each_set("2025-03-03", "extend_access", ",\"days\":10")
  for (n = 0; n < 3000; n += 2) event("2025-03-04", "waive_access", set(n))
}
AWK

# The shared observation has failed with no data, has private data, or has an open repeat.
for state in failed private open; do
  awk -v state=$state -f events.awk > history.jsonl
  (ulimit -t 20; "$PROGRAM" "$policy" history.jsonl --today 2025-04-01 > report) ||
    { echo "$state: the replay failed, or ran out of processor time"; exit 1; }

  for ending in '2026-03-12  only t' '2025-03-04  everyone'; do
    [ "$(grep -c "2025-02-01  $ending" report)" = 150000 ] ||
      { echo "$state: expected 150,000 datasets with '$ending'"; exit 1; }
  done
done
