#!/bin/sh
# Runs the built program, $PROGRAM, on a history the size of a whole mission's: 200,000 observations
# in sets of 1,000, with one more that every set shares. One in ten fails and is repeated.
set -e

cat > policy.json <<'END'
{"exclusive_days": 365, "outer_limit_days": 730, "request_days": 90, "shared_release": "latest",
 "earns_repeat": {"guide_star": true}}
END

awk 'function event(date, type, fields) {
  printf "{\"date\":\"%s\",\"type\":\"%s\",%s}\n", date, type, fields
}
function named(n) { return "\"observation\":\"o" n "\"" }
BEGIN {
  for (set = 0; set < 200; set++) {
    names = "\"flat\""
    for (n = 0; n < 1000; n++) names = names ",\"o" set * 1000 + n "\""
    event("2025-01-01", "link", "\"set\":\"s" set "\",\"team\":\"t" set "\",\"observations\":[" names "]")
  }

  event("2025-01-01", "delivery", "\"observation\":\"flat\"")
  for (n = 0; n < 200000; n++) event("2025-02-01", "delivery", named(n))
  for (n = 0; n < 200000; n += 10) {
    event("2025-03-01", "failure", named(n) ",\"cause\":\"guide_star\"")
    event("2025-03-01", "request_repeat", named(n) ",\"set\":\"s" int(n / 1000) "\"")
  }

  # Only the first 150 sets get their repeats.
  for (n = 0; n < 150000; n += 10) event("2025-04-01", "delivery", named(n) ",\"attempt\":2")
}' > history.jsonl

"$PROGRAM" policy.json history.jsonl --today 2026-04-01 > report

expect_lines() {
  found=$(grep -c -- "$2" report || true)
  [ "$found" = "$1" ] || { echo "expected $1 lines with '$2', but found $found"; exit 1; }
}

expect_lines 150 '2025-04-01  2026-04-01 *period$'
expect_lines 50 'unfinished  2027-01-01 *outer limit$'
expect_lines 5000 'guide_star  open'
expect_lines 165000 '2026-04-01  everyone$'
expect_lines 50001 '2027-01-01  only t'

# Its JSON serves as a last report, and a refusal names every dataset that would be taken back.
"$PROGRAM" policy.json history.jsonl --today 2026-04-01 --json > last.json
"$PROGRAM" policy.json history.jsonl --today 2026-04-01 --last-report last.json > checked
cmp report checked

sed 's/365/366/' policy.json > longer.json
code=0
"$PROGRAM" longer.json history.jsonl --today 2026-04-01 --last-report last.json \
  > checked 2> report || code=$?
[ "$code" = 1 ] && [ ! -s checked ] || { echo "expected a refusal, but got code $code"; exit 1; }
expect_lines 165000 '^  o[0-9]* attempt [12]$'
expect_lines 1 '^To go on, date a late event no earlier than 2026-04-01'

# The same history with programs: sets 0 to 49 are small and get 30 more days, one at a time, and
# sets 150 to 199 are surveys.
sed 's/}}$/}, "programs": {"small": 180, "survey": 0}, "extension_days": 30}/' policy.json \
  > programs.json
sed -E -e '1,50s/}$/,"program":"small"}/' -e '151,200s/}$/,"program":"survey"}/' history.jsonl \
  > extended.jsonl
awk 'BEGIN {
  for (n = 0; n < 50 * 31; n++) {
    print "{\"date\":\"2025-05-01\",\"type\":\"extend_access\",\"set\":\"s" n % 50 "\",\"days\":1}"
  }
}' >> extended.jsonl

# The last report had the surveys' data as private, so that can't now be public from its delivery.
code=0
"$PROGRAM" programs.json extended.jsonl --today 2026-04-01 --last-report last.json \
  > checked 2> report || code=$?
[ "$code" = 1 ] && [ ! -s checked ] || { echo "expected a refusal, but got code $code"; exit 1; }
expect_lines 50000 '^  o[0-9]* attempt 1$'
expect_lines 0 'showed these as public'

"$PROGRAM" programs.json extended.jsonl --today 2026-04-01 > report
expect_lines 50 'small  *210  *30$'
expect_lines 50 "1 more day  *that's more than the policy allows$"
expect_lines 50 'unfinished  2025-01-01 *no period$'
expect_lines 55000 '2025-10-28  everyone$'
expect_lines 50000 '2025-02-01  2025-02-01  everyone$'
expect_lines 110001 '2026-04-01  everyone$'

# The same history with every failure corrected twice. The 5,000 whose repeats are open have to keep
# a cause that qualifies, and no date moves.
sed 's/true}/true, "safe_mode": true, "wrong_target": false}/' policy.json > causes.json
cp history.jsonl corrected.jsonl
for cause in safe_mode wrong_target; do
  grep '"failure"' history.jsonl |
    sed "s/2025-03-01/2025-05-01/; s/failure/correct_cause/; s/guide_star/$cause/" >> corrected.jsonl
done

"$PROGRAM" causes.json corrected.jsonl --today 2026-04-01 --last-report last.json > report
expect_lines 5000 'safe_mode  open'
expect_lines 5000 'is corrected to wrong_target  *a repeat is already open$'
expect_lines 5000 'is corrected to'
expect_lines 165000 '2026-04-01  everyone$'
expect_lines 50001 '2027-01-01  only t'
