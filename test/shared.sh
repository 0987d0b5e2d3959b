#!/bin/sh
# Runs the built program, $PROGRAM, on 20,000 sets that share five calibration frames, one of which
# fails and is repeated. That takes under a second, so the limit on processor time is generous.
set -e

cat > policy.json <<'END'
{"exclusive_days": 365, "outer_limit_days": 730, "request_days": 90, "shared_release": "latest",
 "earns_repeat": {"guide_star": true}}
END

awk 'function event(date, type, fields) {
  printf "{\"date\":\"%s\",\"type\":\"%s\",%s}\n", date, type, fields
}
BEGIN {
  frames = "\"observations\":[\"f0\",\"f1\",\"f2\",\"f3\",\"f4\"]"
  for (set = 0; set < 20000; set++) {
    event("2025-01-01", "link", "\"set\":\"s" set "\",\"team\":\"t" set "\"," frames)
  }

  for (n = 0; n < 5; n++) event("2025-02-01", "delivery", "\"observation\":\"f" n "\"")
  event("2025-03-01", "failure", "\"observation\":\"f0\",\"cause\":\"guide_star\"")
  event("2025-03-02", "request_repeat", "\"observation\":\"f0\",\"set\":\"s0\"")
  event("2025-04-01", "delivery", "\"observation\":\"f0\",\"attempt\":2")
}' > history.jsonl

(ulimit -t 15; "$PROGRAM" policy.json history.jsonl --today 2026-04-01 > report) \
  || { echo "the replay failed, or ran out of processor time"; exit 1; }

[ "$(grep -c '2026-04-01  everyone$' report)" = 6 ]
