#!/bin/sh
# Runs the built program on the example, and compares its report with the one in README.md.
set -eu
project=$(dirname "$0")/..

code=0
"$PROGRAM" "$project/example/plant.json" "$project/example/procedures" > report || code=$?
[ "$code" = 1 ]
sed -n '/^Press 4 (/,/^Total:/p' "$project/README.md" | diff - report

# A report that can't be written is neither a pass nor a flag.
if [ -w /dev/full ]; then
  code=0
  "$PROGRAM" "$project/example/plant.json" "$project/example/procedures" > /dev/full 2> err || code=$?
  [ "$code" = 3 ]
  grep -q 'the report is incomplete' err
fi
