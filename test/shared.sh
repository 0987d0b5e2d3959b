#!/bin/sh
# Runs the built program, $PROGRAM, on histories in which many sets share five calibration frames.
# An event may look once at each set that shares its private data, and public data should cost
# nothing. Each history then takes about a second, so the limit on processor time is generous.

cat > events.awk <<'END'
function event(date, type, fields) {
  printf "{\"date\":\"%s\",\"type\":\"%s\",%s}\n", date, type, fields
}
function link(date, n) {
  event(date, "link", set(n) ",\"team\":\"t" n "\",\"observations\":[" frames "]")
}
function set(n) { return "\"set\":\"s" n "\"" }
function frame(n) { return "\"observation\":\"f" n "\"" }
function deliver_frames() { for (n = 0; n < 5; n++) event("2025-02-01", "delivery", frame(n)) }
BEGIN { frames = "\"f0\",\"f1\",\"f2\",\"f3\",\"f4\"" }
END

# Every kind of event, while 20,000 sets hold the frames.
awk "$(cat events.awk)"'
BEGIN {
  for (n = 0; n < 20000; n++) link("2025-01-01", n)
  deliver_frames()
  link("2025-02-02", 20000)
  event("2025-03-01", "failure", frame(0) ",\"cause\":\"guide_star\"")
  event("2025-03-01", "correct_cause", frame(0) ",\"cause\":\"wrong_target\"")
  event("2025-03-02", "correct_cause", frame(0) ",\"cause\":\"guide_star\"")
  event("2025-03-02", "request_repeat", frame(0) "," set(0))
  event("2025-03-03", "waive_repeat", frame(0) "," set(1))
  event("2025-04-01", "delivery", frame(0) ",\"attempt\":2")
  event("2026-03-31", "waive_access", set(2))
}' > private.jsonl

# 40,000 sets that use the frames after their release, and then waive their access.
awk "$(cat events.awk)"'
BEGIN {
  link("2025-01-01", 0)
  deliver_frames()
  for (n = 1; n <= 40000; n++) link("2026-03-01", n)
  for (n = 1; n <= 40000; n++) event("2026-03-02", "waive_access", set(n))
}' > public.jsonl

status=0

# Replays a history under one sharing rule, and counts the datasets that were released on a day.
expect_released() {
  sharing=$1 history=$2 count=$3 day=$4
  cat > policy.json <<END
{"exclusive_days": 365, "outer_limit_days": 730, "request_days": 90, "shared_release": "$sharing",
 "earns_repeat": {"guide_star": true, "wrong_target": false}}
END

  if ! (ulimit -t 15; "$PROGRAM" policy.json "$history" --today 2026-04-01 > report); then
    echo "$history, $sharing: the replay failed, or ran out of processor time"
    status=1
  elif [ "$(grep -c "$day  everyone\$" report)" != "$count" ]; then
    echo "$history, $sharing: expected $count datasets to be released on $day"
    status=1
  fi
}

expect_released latest private.jsonl 6 2026-04-01
expect_released earliest private.jsonl 6 2026-03-31
expect_released latest public.jsonl 5 2026-02-01
expect_released earliest public.jsonl 5 2026-02-01
exit $status
