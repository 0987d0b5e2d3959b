#!/bin/sh
# 3,000 sets each have 100 observations of their own, and all share one more, which fails. Each set
# then has every kind of event that concerns it alone, and none of those may go through the other
# sets' observations. A history takes a second or two, so the limit on processor time is generous.
. "$(dirname "$0")/helpers.sh"

# The shared observation has failed with no data, has private data, or has an open repeat.
for state in failed private open; do
  events "state = \"$state\""'
    for (n = 0; n < 3000; n++) link("2025-01-01", n, "\"flat\"," numbered("o", n * 100, 100))
    for (n = 0; n < 300000; n++) delivery("2025-02-01", "o" n)
    if (state == "private") delivery("2025-02-02", "flat")
    failure("2025-03-01", "flat", "guide_star")

    # The first request opens the repeat, and the others are declined.
    if (state == "open") for (n = 0; n < 3000; n++) request_repeat("2025-03-01", n, "flat")
    for (n = 0; n < 3000; n++) waive_repeat("2025-03-02", n, "flat")
    for (n = 0; n < 3000; n++) extend_access("2025-03-03", n, 10)
    for (n = 0; n < 3000; n += 2) waive_access("2025-03-04", n)
  ' > $state.jsonl

  run_within 20 "$policy" $state.jsonl --today 2025-04-01 > $state.report
  expect_lines $state.report 150000 '2025-02-01  2026-03-12  only t'
  expect_lines $state.report 150000 '2025-02-01  2025-03-04  everyone'
done
