#!/bin/sh
# Runs the built program on the example, and compares its files and its report with those in README.md.
set -eu
project=$(dirname "$0")/..

# block_from FIRST_LINE prints the rest of the README's first code block that has this line.
block_from() {
  awk -v first="$1" '$0 == first { found = 1 } found && /^```/ { exit } found' "$project/README.md"
}

block_from '{' | diff - "$project/example/plant.json"
block_from 'Press 4: die change' | diff - "$project/example/procedures/press-4.txt"

code=0
"$PROGRAM" "$project/example/plant.json" "$project/example/procedures" > report || code=$?
[ "$code" = 1 ]
sed -n '/^Press 4 (/,/^Total:/p' "$project/README.md" | diff - report

# A report that can't be written is neither a pass nor a flag.
if [ -w /dev/full ]; then
  code=0
  "$PROGRAM" "$project/example/plant.json" "$project/example/procedures" > /dev/full 2> err || code=$?
  [ "$code" = 3 ]
  grep -q 'the report is incomplete' err
fi
