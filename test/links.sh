#!/bin/sh
# A procedure's name can't lead out of the folder by a link. Each link here points to a procedure
# that would pass, so following one would show as an audited machine.
set -eu
mkdir docs docs/presses docs-old
printf '1. Lock out and verify the air.\n2. Remove the die.\n' > docs-old/press.txt
cp docs-old/press.txt docs/presses/press.txt

# expect CODE FIRST_LINE PROCEDURE [FOLDER]
expect() {
  cat > plant.json <<END
{"verbs": {"isolate": ["lock out"], "verify": ["verify"], "work": ["remove"]},
 "machines": [{"name": "P", "procedure": "$3", "sources": [{"name": "air", "phrases": ["air"]}]}]}
END
  code=0
  "$PROGRAM" plant.json "${4:-docs}" > report 2> err || code=$?
  if [ "$code" != "$1" ] || [ "$(head -n 1 report)" != "P ($3): $2" ]; then
    echo "$3: expected exit code $1 and \"$2\", but got $code and:" >&2
    cat report err >&2
    exit 1
  fi
}

expect_denied() { expect 2 "NOT AUDITED: docs/$1: access is denied" "$1"; }

ln -s ../docs-old/press.txt docs/relative.txt
ln -s "$PWD/docs-old/press.txt" docs/absolute.txt
ln -s relative.txt docs/chain.txt
ln -s ../docs-old docs/old
ln -s .. docs/up
for name in relative.txt absolute.txt chain.txt old/press.txt up/docs-old/press.txt; do
  expect_denied "$name"
done

# The program may read the plant file, but not as a procedure.
ln -s ../plant.json docs/plant.txt
expect_denied plant.txt

for name in ../docs-old/press.txt presses/../../docs-old/press.txt "$PWD/docs-old/press.txt"; do
  expect 2 'NOT AUDITED: a procedure has to be named as in a.txt or presses/a.txt' "$name"
done

# A link that stays inside the folder is followed, and the folder may be a link itself.
ln -s presses/press.txt docs/inside.txt
ln -s docs current
expect 0 '0 of 1 source flagged' presses/press.txt
expect 0 '0 of 1 source flagged' inside.txt
expect 0 '0 of 1 source flagged' inside.txt current
