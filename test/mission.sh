#!/bin/sh
# Replays a history the size of a whole mission's, which `mission` in events.awk describes.
. "$(dirname "$0")/helpers.sh"

events 'mission()' > history.jsonl
"$PROGRAM" "$policy" history.jsonl --today 2026-04-01 > report
expect_lines report 150 '2025-04-01  2026-04-01 *period$'
expect_lines report 50 'unfinished  2027-01-01 *outer limit$'
expect_lines report 5000 'guide_star  open'
expect_lines report 165000 '2026-04-01  everyone$'
expect_lines report 50001 '2027-01-01  only t'

# Its JSON serves as a last report, and a refusal names every dataset that would be taken back.
"$PROGRAM" "$policy" history.jsonl --today 2026-04-01 --json > last.json
"$PROGRAM" "$policy" history.jsonl --today 2026-04-01 --last-report last.json > checked
cmp report checked

sed 's/365/366/' "$policy" > longer.json
expect_refusal longer.json history.jsonl --today 2026-04-01 --last-report last.json
expect_lines errors 165000 '^  o[0-9]* attempt [12]$'
expect_lines errors 1 '^To go on, date a late event no earlier than 2026-04-01'
