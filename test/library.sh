#!/bin/sh
# Adds this library to a new project, as its users would, and runs the example in README.md there.
set -e

library=$(cd "$(dirname "$0")/.." && pwd)
stet new caller tool empty > /dev/null
cd caller
stet add "$library" ops/embargo
cp -R "$library/demo" .

sed -n '/^```stet$/,/^```$/p' "$library/README.md" | grep -v '^```' > src/main.stet
printed=$(stet run)
[ "$printed" = "$(printf 'false\n2')" ] || { echo "the example printed: $printed"; exit 1; }
