#!/bin/sh
# Runs the example in README.md, which has to print what the page shows.
. "$(dirname "$0")/helpers.sh"

mkdir tmp
ln -s "$PROGRAM" tmp/main
readme_block 'An example' sh > example.sh
readme_block 'An example' text > expected
sh example.sh > printed
diff expected printed
