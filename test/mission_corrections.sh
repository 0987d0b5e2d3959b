#!/bin/sh
# A whole mission's history, with every failure corrected twice. The 5,000 whose repeats are open
# have to keep a cause that qualifies, and no date moves.
. "$(dirname "$0")/helpers.sh"

events 'mission()' > history.jsonl
"$PROGRAM" "$policy" history.jsonl --today 2026-04-01 --json > last.json
events '
  for (n = 0; n < 200000; n += 10) correct_cause("2025-05-01", "o" n, "safe_mode")
  for (n = 0; n < 200000; n += 10) correct_cause("2025-05-01", "o" n, "wrong_target")
' >> history.jsonl

"$PROGRAM" "$policy" history.jsonl --today 2026-04-01 --last-report last.json > report
expect_lines report 5000 'safe_mode  open'
expect_lines report 5000 'is corrected to wrong_target  *a repeat is already open$'
expect_lines report 5000 'is corrected to'
expect_lines report 165000 '2026-04-01  everyone$'
expect_lines report 50001 '2027-01-01  only t'
