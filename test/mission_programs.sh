#!/bin/sh
# A whole mission's history, with programs. Sets 0 to 49 are small, and each asks 31 times for one
# more day, of the 30 that it may have. Sets 150 to 199 are surveys.
. "$(dirname "$0")/helpers.sh"

sed 's/"extension_days": 180/"extension_days": 30/' "$policy" > policy.json
events 'mission()' > plain.jsonl
sed -e '1,50s/}$/,"program":"small"}/' -e '151,200s/}$/,"program":"survey"}/' plain.jsonl \
  > history.jsonl
events 'for (n = 0; n < 50 * 31; n++) extend_access("2025-05-01", n % 50, 1)' >> history.jsonl

"$PROGRAM" policy.json history.jsonl --today 2026-04-01 > report
expect_lines report 50 'small  *210  *30$'
expect_lines report 50 "1 more day  *that's more than the policy allows$"
expect_lines report 50 'unfinished  2025-01-01 *no period$'
expect_lines report 55000 '2025-10-28  everyone$'
expect_lines report 50000 '2025-02-01  2025-02-01  everyone$'
expect_lines report 110001 '2026-04-01  everyone$'

# Without programs the surveys' data was private, so it can't now be public from its delivery.
"$PROGRAM" policy.json plain.jsonl --today 2026-04-01 --json > last.json
expect_refusal policy.json history.jsonl --today 2026-04-01 --last-report last.json
expect_lines errors 50000 '^  o[0-9]* attempt 1$'
expect_lines errors 0 'showed these as public'
