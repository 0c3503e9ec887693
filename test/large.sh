#!/bin/sh
# Runs the built program on six plants that are far larger than a real one. Each has 2,000 machines
# that share a short procedure, and one machine with 500 sources, "line 1" to "line 500", whose long
# procedure has about 100,000 steps. Each scenario writes its own files, in a folder of its own.
set -eu

# write_plant [restore] [shared]
# With "restore", the plant lists the heading "restart". With "shared", no source has phrases of its
# own, and they come from 20,000 shared entries, most of which nobody uses.
write_plant() {
  printf '1. Lock out line 1.\n2. Verify line 1.\n3. Remove the guard.\n' > docs/short.txt
  awk -v options="$*" '
    function sources(count, prefix, has_phrases, i) {
      for (i = 1; i <= count; i++) {
        printf "%s{\"name\": \"%s%d\"", (i > 1 ? "," : ""), prefix, i
        if (has_phrases) printf ", \"phrases\": [\"line %d\"]", i
        printf "}"
      }
    }
    function machine(name, file, count) {
      printf "{\"name\": \"%s\", \"procedure\": \"%s\", \"sources\": [", name, file
      sources(count, "s", options !~ /shared/)
      print "]}"
    }
    BEGIN {
      printf "{"
      if (options ~ /shared/) { printf "\"shared\": ["; sources(20000, "S", 1); printf "], " }
      if (options ~ /restore/) printf "\"restore\": [\"restart\"], "
      print "\"verbs\": {\"isolate\": [\"lock out\"], \"verify\": [\"verify\"], \"work\": [\"remove\"],"
      print "\"undo\": [\"unlock\"]},"
      print "\"machines\": ["
      for (m = 1; m <= 2000; m++) { machine("m" m, "short.txt", 1); print "," }
      machine("long", "long.txt", 500)
      print "]}"
    }' > plant.json
}

# write_long AWK_STATEMENTS
write_long() { awk "BEGIN { $1 }" > docs/long.txt; }

# expect WHAT ACTUAL EXPECTED
expect() {
  if [ "$2" != "$3" ]; then
    echo "$1: expected \"$3\", but got \"$2\"" >&2
    exit 1
  fi
}

# audit EXIT_CODE
audit() {
  code=0
  "$PROGRAM" plant.json docs > report || code=$?
  expect 'the exit code' "$code" "$1"
}

# expect_lines COUNT PATTERN
expect_lines() { expect "lines with \"$2\"" "$(grep -c "$2" report)" "$1"; }

# expect_total ENDING
expect_total() {
  expect 'the last line' "$(tail -n 1 report)" "Total: 2,001 of 2,001 machines audited, $1"
}

# A plain list of steps, in which only the last source's check comes too late.
one_late_check() {
  write_plant
  write_long '
    for (i = 1; i <= 99000; i++) print ++n ". Look at line " (i % 500 + 1) " and write down what you see."
    for (i = 1; i <= 500; i++) print ++n ". Lock out LINE " i "."
    for (i = 1; i < 500; i++) print ++n ". Verify line " i "."
    print ++n ". Remove the guard, and verify line 500."'

  audit 1
  expect_total '1 of 2,500 sources flagged'
  expect_lines 1 's500  *step 99500  *step 100000  *step 100000  *FLAGGED: check too late'
}

# Every source passes. Each of 99,000 steps skips a number, may undo an isolation, names a tag that's
# no source, and is followed by work in an aside.
many_doubts() {
  write_plant
  write_long '
    for (i = 1; i <= 500; i++) print ++n ". Lock out line " i "."
    for (i = 1; i <= 99000; i++) print (n += 2) ". Unlock line " (i % 500 + 1) " and line 1.2\n\nRemove it."
    for (i = 1; i <= 500; i++) print ++n ". Verify line " i "."
    print ++n ". Remove the guard."'

  audit 4
  expect_total '0 of 2,500 sources flagged, 1 machine in doubt'
  expect_lines 99000 'is in no step'
  expect_lines 99000 'a label may be missing'
  expect_lines 99000 'may undo the isolation'
}

# Each of 99,000 sub-steps takes the 499 sources of the step over it, and the last source is at the
# bottom of a list that's 1,000 deep. Another 100,000 steps return the machine to service.
write_outline() {
  write_long '
    printf "1.0 Supplies:"
    for (i = 1; i < 500; i++) printf " line %d,", i
    print "\n1.1 Lock out the valves."
    for (i = 2; i <= 99000; i++) print "1." i " Verify the gauges."
    print "2. Lock out and verify:"
    for (i = 1; i < 1000; i++) print (margin = margin " ") "(1) Further in"
    print margin " (1) Line 500\n3. Remove the guard.\nRestart:"
    for (i = 1; i <= 100000; i++) print i ". Unlock line 1."'
}

# That outline passes.
deep_outline() {
  write_plant restore
  write_outline

  audit 0
  expect_total '0 of 2,500 sources flagged'
  expect_lines 1 's499  *step 1\.1  *step 1\.2  *step 3  *ok'
  expect_lines 999 'Further in'
  expect_lines 1 "Line 100004 onward isn't audited"
}

# That outline gets the same report whether its phrases are the sources' own or shared.
shared_entries() {
  write_outline
  write_plant restore
  audit 0
  mv report report-with-own-phrases

  write_plant restore shared
  expect "the plant file's lines with phrases" "$(grep -c phrases plant.json)" 1
  audit 0
  cmp report-with-own-phrases report
}

# The work step has 99,000 sub-steps, each of which may undo an isolation.
undoing_under_work() {
  write_plant restore shared
  write_long '
    for (i = 1; i <= 500; i++) print i ". Lock out and verify line " i "."
    print "501. Remove the guard."
    for (i = 1; i <= 99000; i++) print "501." i " Unlock line " (i % 500 + 1) "."
    print "502. Unlock line 1."'

  audit 4
  expect_lines 99000 'may undo the isolation'
}

# Each of 99,000 work steps may undo an isolation, and so may the aside below it. Their labels are
# dashed, and the return to service has a list of 100,000 items.
undoing_between_work() {
  write_plant restore shared
  write_long '
    for (i = 1; i <= 500; i++) print i ".) Lock out and verify line " i "."
    for (i = 501; i <= 99500; i++)
      print "Step " i "- 2 people remove it, and unlock line 1.\n\nUnlock line " (i % 500 + 1) "."
    print "99501. Tidy up.\n\nUnlock line 1.\n99502.) Restart"
    for (i = 1; i <= 100000; i++) print "  " i ". Unlock line 1."
    print "99503. Records"'

  audit 4
  expect_lines 99000 'Step .* may undo the isolation'
  expect_lines 99000 'The text at line .* may undo the isolation'
  runs=$(grep 'may undo the isolation' report | cut -c 5-8 | uniq | grep -c '')
  expect 'doubts that alternate between a step and an aside' "$runs" 198000
}

trap '[ $? = 0 ] || echo "The scenario $scenario failed." >&2' EXIT
for scenario in \
  one_late_check many_doubts deep_outline shared_entries undoing_under_work undoing_between_work
do
  mkdir -p "$scenario/docs"
  (cd "$scenario"; "$scenario")
done
