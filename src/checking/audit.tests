fn audit_of(text: Str) -> Audit {
  verbs = Verbs { isolate: ["lock out"], verify: ["verify"], work: ["remove"] }
  run(steps.parse(text), verbs, [
    Source { name: "air", phrases: ["air", "shop air"] },
    Source { name: "spring", phrases: ["air spring"] },
  ])
}

// Returns the air's isolation step, its check, the first work step, and whether it's flagged.
fn air_in(text: Str) -> (Int?, Int?, Int?, Bool) {
  finding = audit_of(text).findings[0]
  (finding.isolation, finding.check, finding.first_work, finding.is_flagged())
}

test "a source that's isolated and checked before the work passes" {
  expect air_in("2. Lock out air\n9. Verify shop\nair\n10. Remove it") == (2, 9, 10, false)
  expect air_in("1. Lock out and verify air\n2. Remove it") == (1, 1, 2, false)
}

test "an absent step flags the source" {
  expect air_in("1. Verify air\n2. Remove it") == (none, 1, 2, true)
  expect air_in("1. Lock out air\n2. Remove it") == (1, none, 2, true)
  expect air_in("1. Find the air\n2. Remove it") == (none, none, 2, true)
}

test "a step at or after the first work step flags the source" {
  expect air_in("1. Lock out air\n2. Verify air, then remove it") == (1, 2, 2, true)
  expect air_in("1. Lock out air\n2. Remove it\n3. Verify air\n4. Remove it") == (1, 3, 2, true)
  expect air_in("1. Remove it\n2. Lock out air\n3. Verify air") == (2, 3, 1, true)
}

test "repeating the steps after the work does no harm" {
  expect air_in("1. Lock out air\n2. Verify air\n3. Remove it\n4. Lock out air\n5. Verify air")
    == (1, 2, 3, false)
}

test "a check before the isolation isn't the zero-energy check" {
  expect air_in("1. Verify air\n2. Lock out air\n3. Remove it") == (2, none, 3, true)
  expect air_in("1. Verify air\n2. Lock out air\n3. Verify air\n4. Remove it") == (2, 3, 4, false)
}

test "without a work step, nothing is late" {
  expect air_in("1. Lock out air\n2. Verify air") == (1, 2, none, false)
  expect air_in("1. Lock out air") == (1, none, none, true)
}

test "one source's steps don't count for another" {
  findings = audit_of("1. Lock out the air spring\n2. Verify the air spring\n3. Remove it").findings
  expect findings.map(finding => finding.is_flagged()) == [true, false]
}

test "a phrase doesn't reach across steps, or in from a heading" {
  expect audit_of("1. Lock out the air\n2. spring").findings[1].isolation is none
  expect air_in("1. Lock out the door\n\nShop air\n2. Verify air") == (none, 2, none, true)
}
