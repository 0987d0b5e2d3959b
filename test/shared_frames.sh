#!/bin/sh
# Many sets share five calibration frames. An event may look once at each set that shares its
# private data, and public data should cost nothing. Each history then takes about a second, so the
# limit on processor time is generous.
. "$(dirname "$0")/helpers.sh"

# Every kind of event, while 20,000 sets hold the frames.
events '
  frames = numbered("f", 0, 5)
  for (n = 0; n < 20000; n++) link("2025-01-01", n, frames)
  for (n = 0; n < 5; n++) delivery("2025-02-01", "f" n)
  link("2025-02-02", 20000, frames)
  failure("2025-03-01", "f0", "guide_star")
  correct_cause("2025-03-01", "f0", "wrong_target")
  correct_cause("2025-03-02", "f0", "guide_star")
  request_repeat("2025-03-02", 0, "f0")
  waive_repeat("2025-03-03", 1, "f0")
  repeat_delivery("2025-04-01", "f0")
  waive_access("2026-03-31", 2)
' > private.jsonl

# 40,000 sets that use the frames after their release, and then waive their access.
events '
  frames = numbered("f", 0, 5)
  link("2025-01-01", 0, frames)
  for (n = 0; n < 5; n++) delivery("2025-02-01", "f" n)
  for (n = 1; n <= 40000; n++) link("2026-03-01", n, frames)
  for (n = 1; n <= 40000; n++) waive_access("2026-03-02", n)
' > public.jsonl

# Replays a history under one sharing rule, and counts the datasets that were released on a day.
expect_released() {
  sharing=$1 history=$2 count=$3 day=$4
  sed "s/latest/$sharing/" "$policy" > $sharing.json
  run_within 15 $sharing.json $history.jsonl --today 2026-04-01 > $history.$sharing.report
  expect_lines $history.$sharing.report $count "$day  everyone\$"
}

expect_released latest private 6 2026-04-01
expect_released earliest private 6 2026-03-31
expect_released latest public 5 2026-02-01
expect_released earliest public 5 2026-02-01
