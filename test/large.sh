#!/bin/sh
# Audits a plant far larger than a real one: 2,000 machines that share a short procedure, and one
# with 500 sources and 100,000 steps. The last source's check is the only one that comes too late.
set -eu
mkdir docs
printf '1. Lock out line 1.\n2. Verify line 1.\n3. Remove the guard.\n' > docs/short.txt

awk 'BEGIN {
  for (i = 1; i <= 99000; i++) print ++n ". Look at line " (i % 500 + 1) " and write down what you see."
  for (i = 1; i <= 500; i++) print ++n ". Lock out LINE " i "."
  for (i = 1; i < 500; i++) print ++n ". Verify line " i "."
  print ++n ". Remove the guard, and verify line 500."
}' > docs/long.txt

awk 'function machine(name, file, sources, i) {
  printf "{\"name\": \"%s\", \"procedure\": \"%s\", \"sources\": [", name, file
  for (i = 1; i <= sources; i++)
    printf "%s{\"name\": \"s%d\", \"phrases\": [\"line %d\"]}", (i > 1 ? "," : ""), i, i
  print "]}"
}
BEGIN {
  print "{\"verbs\": {\"isolate\": [\"lock out\"], \"verify\": [\"verify\"], \"work\": [\"remove\"],"
  print "\"undo\": [\"unlock\"]},"
  print "\"machines\": ["
  for (m = 1; m <= 2000; m++) { machine("m" m, "short.txt", 1); print "," }
  machine("long", "long.txt", 500)
  print "]}"
}' > plant.json

code=0
"$PROGRAM" plant.json docs > report || code=$?
[ "$code" = 1 ]
[ "$(tail -n 1 report)" = 'Total: 2,001 of 2,001 machines audited, 1 of 2,500 sources flagged' ]
grep -q 's500  *step 99500  *step 100000  *step 100000  *FLAGGED: check too late' report

# The long procedure again, now with every source passing. Each of 99,000 steps skips a number, may
# undo an isolation, names a tag that's no source, and is followed by work that's in no step.
awk 'BEGIN {
  for (i = 1; i <= 500; i++) print ++n ". Lock out line " i "."
  for (i = 1; i <= 99000; i++) print (n += 2) ". Unlock line " (i % 500 + 1) " and line 1.2\n\nRemove it."
  for (i = 1; i <= 500; i++) print ++n ". Verify line " i "."
  print ++n ". Remove the guard."
}' > docs/long.txt

code=0
"$PROGRAM" plant.json docs > report || code=$?
[ "$code" = 4 ]
[ "$(tail -n 1 report)" = \
  'Total: 2,001 of 2,001 machines audited, 0 of 2,500 sources flagged, 1 machine in doubt' ]
for doubt in 'is in no step' 'a label may be missing' 'may undo the isolation'; do
  [ "$(grep -c "$doubt" report)" = 99000 ]
done

# An outline. Each of 99,000 sub-steps takes the 499 sources of the step over it, and the last source
# is at the bottom of a list that's 1,000 deep. Another 100,000 steps return the machine to service.
awk 'BEGIN {
  printf "1.0 Supplies:"
  for (i = 1; i < 500; i++) printf " line %d,", i
  print "\n1.1 Lock out the valves."
  for (i = 2; i <= 99000; i++) print "1." i " Verify the gauges."
  print "2. Lock out and verify:"
  for (i = 1; i < 1000; i++) print (margin = margin " ") "(1) Further in"
  print margin " (1) Line 500\n3. Remove the guard.\nRestart:"
  for (i = 1; i <= 100000; i++) print i ". Unlock line 1."
}' > docs/long.txt
sed '1s/^{/{"restore": ["restart"], /' plant.json > outline.json

"$PROGRAM" outline.json docs > report
[ "$(tail -n 1 report)" = 'Total: 2,001 of 2,001 machines audited, 0 of 2,500 sources flagged' ]
grep -q 's499  *step 1\.1  *step 1\.2  *step 3  *ok' report
[ "$(grep -c 'Further in' report)" = 999 ]
grep -q "Line 100004 onward isn't audited" report

# The outline again, with every phrase in one of 20,000 shared entries, most of which nobody uses.
awk 'NR == 1 {
  printf "{\"shared\": ["
  for (i = 1; i <= 20000; i++)
    printf "%s{\"name\": \"S%d\", \"phrases\": [\"line %d\"]}", (i > 1 ? "," : ""), i, i
  sub(/^./, "], ")
}
{ gsub(/, "phrases": [^]]*]/, ""); print }' outline.json > shared.json
[ "$(grep -c phrases shared.json)" = 1 ]

"$PROGRAM" shared.json docs > shared-report
cmp report shared-report

# The work step has 99,000 sub-steps, each of which may undo an isolation.
awk 'BEGIN {
  for (i = 1; i <= 500; i++) print i ". Lock out and verify line " i "."
  print "501. Remove the guard."
  for (i = 1; i <= 99000; i++) print "501." i " Unlock line " (i % 500 + 1) "."
  print "502. Unlock line 1."
}' > docs/long.txt

code=0
"$PROGRAM" shared.json docs > report || code=$?
[ "$code" = 4 ]
[ "$(grep -c 'may undo the isolation' report)" = 99000 ]

# Each of 99,000 work steps may undo an isolation, and so may the paragraph below it. Their labels are
# dashed, and the return to service has a list of 100,000 items.
awk 'BEGIN {
  for (i = 1; i <= 500; i++) print i ".) Lock out and verify line " i "."
  for (i = 501; i <= 99500; i++)
    print "Step " i "- 2 people remove it, and unlock line 1.\n\nUnlock line " (i % 500 + 1) "."
  print "99501. Tidy up.\n\nUnlock line 1.\n99502.) Restart"
  for (i = 1; i <= 100000; i++) print "  " i ". Unlock line 1."
  print "99503. Records"
}' > docs/long.txt

code=0
"$PROGRAM" shared.json docs > report || code=$?
[ "$code" = 4 ]
[ "$(grep -c 'Step .* may undo the isolation' report)" = 99000 ]
[ "$(grep -c 'The text at line .* may undo the isolation' report)" = 99000 ]
[ "$(grep 'may undo the isolation' report | cut -c 5-8 | uniq | wc -l)" -eq 198000 ]
