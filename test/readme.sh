#!/bin/sh
# Checks that each example in README.md prints just what's shown, with $PROGRAM as tmp/truewind. An
# example is an indented block whose first line begins with "$ ".
set -eu
project=$(cd "$(dirname "$0")/.." && pwd)
mkdir tmp
ln -s "$PROGRAM" tmp/truewind
ln -s "$project/examples" examples

awk '
  /^    \$ / { count++; inside = 1; blanks = ""; print substr($0, 7) > (count ".command"); next }
  /^$/ { blanks = blanks "\n"; next }
  !/^    / { inside = 0 }
  inside { print blanks substr($0, 5) > (count ".shown"); blanks = "" }
' "$project/README.md"

for command in *.command; do
  sh "$command" | diff "${command%.command}.shown" -
done
