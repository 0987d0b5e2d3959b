#!/bin/sh
# Gives the built program a last report of over 1 GiB, which is more than `json.parse` takes.
# That needs several GB of memory, so run it by hand: PROGRAM=$PWD/tmp/main slow/huge_report.sh
set -e

policy=$(cd "$(dirname "$0")/.." && pwd)/demo/policy.json
folder=$(mktemp -d)
trap 'rm -rf "$folder"' EXIT
cd "$folder"

# Each of 12,000 private datasets names a team whose name is 100,000 letters long.
awk 'BEGIN {
  for (n = 0; n < 10000; n++) team = team "abcdefghij"
  for (n = 0; n < 12000; n++) names = names ",\"o" n "\""
  print "{\"date\":\"2025-01-01\",\"type\":\"link\",\"set\":\"a\",\"team\":\"" team "\"," \
    "\"observations\":[" substr(names, 2) "]}"
  print "{\"date\":\"2025-01-01\",\"type\":\"link\",\"set\":\"b\",\"team\":\"red\"," \
    "\"observations\":[\"m31\"]}"
  print "{\"date\":\"2025-01-01\",\"type\":\"delivery\",\"observation\":\"m31\"}"
  for (n = 0; n < 12000; n++) {
    print "{\"date\":\"2025-06-01\",\"type\":\"delivery\",\"observation\":\"o" n "\"}"
  }
}' > history.jsonl

"$PROGRAM" "$policy" history.jsonl --today 2026-01-01 --json > last.json
[ "$(wc -c < last.json)" -gt 1073741824 ]
"$PROGRAM" "$policy" history.jsonl --today 2026-01-01 --json --last-report last.json > next.json
cmp last.json next.json

# The one public dataset is at the very end.
if "$PROGRAM" "$policy" history.jsonl --today 2025-12-31 --last-report last.json 2> errors; then
  exit 1
fi > next.json
grep -q 'm31 attempt 1' errors
