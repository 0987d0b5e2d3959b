# What the scripts here share. Each one starts in an empty folder, with the built program in
# $PROGRAM, and stops at the first command that fails.
set -e

project=$(cd "$(dirname "$0")/.." && pwd)

# A script that needs other terms edits a copy of this.
policy=$project/demo/policy.json

fail() {
  echo "$*"
  exit 1
}

# Prints a history. $1 is the body of an awk program, which can call the functions in events.awk.
events() { awk "$(cat "$project/test/events.awk") BEGIN { $1 }"; }

# Prints the code in language $2 from the section of README.md that's headed $1.
readme_block() {
  sed -n "/^## $1\$/,/^## /p" "$project/README.md" | sed -n '/^```'"$2"'$/,/^```$/p' | grep -v '^```'
}

# expect_lines FILE COUNT PATTERN
expect_lines() {
  found=$(grep -c -- "$3" "$1" || true)
  [ "$found" = "$2" ] || fail "$1: expected $2 lines with '$3', but found $found"
}

# Runs the program, which has to exit with 1 and print no report. What it says goes in `errors`.
expect_refusal() {
  code=0
  "$PROGRAM" "$@" > printed 2> errors || code=$?
  [ "$code" = 1 ] && [ ! -s printed ] || fail "expected a refusal, but got code $code"
}

# Runs the program with $1 seconds of processor time.
run_within() {
  seconds=$1
  shift
  (ulimit -t "$seconds"; "$PROGRAM" "$@") || fail "$*: it failed, or took over $seconds s" >&2
}
