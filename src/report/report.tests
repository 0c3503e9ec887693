import checking/sample { press }

fn outcome_of(text: Str) -> Outcome { :audited(sample.review_of(text)) }

test "a section lists each source, its mentions and the steps that were relied on" {
  text = "1. Find the air.\n2. Lock out Shop\nAir.\n3. Verify air.\n4. Remove die.\n5. Verify ram."
  expect section(press, outcome_of(text))
    == `
      Press (press.txt): 1 of 2 sources flagged

        Source          Isolation  Zero check  First work  Result
        compressed air  step 2     step 3      step 4      ok
        raised ram      none       step 5      step 4      FLAGGED: isolation missing, check too late

        Mentions
          compressed air: step 1 "air", step 2 "Shop Air", step 3 "air"
          raised ram: step 5 "ram"

        Steps cited
          2. Lock out Shop Air.
          3. Verify air.
          4. Remove die.
          5. Verify ram.
      `
      + "\n\n"
}

test "a source that's never mentioned is listed and flagged" {
  text = section(press, outcome_of("1. Remove the die.\n2. Lock out the air."))
  expect text.contains(
    "step 2     none        step 1      FLAGGED: isolation too late, check missing"
  )
  expect text.contains(
    "none       none        step 1      FLAGGED: isolation missing, check missing"
  )
  expect text.contains("raised ram: not mentioned in any step\n")
}

test "a source that's only named in an aside is said to be in no step" {
  text = section(press, outcome_of("Lock out the ram first.\n\n1. Remove the die."))
  expect text.contains("raised ram: not mentioned in any step\n")
}

test "every step over a cited step is cited, but only a step in the table is said to do both" {
  text =
    "1. Lock out and verify air\n2. Lock out air, verify ram\n2.1 Then\n2.1.1 Remove it\n2.2 End"
  printed = section(press, outcome_of("0. Lock out and verify ram\n{text}"))
  expect printed.ends_with(
    "    2. Lock out air, verify ram\n    2.1. Then\n    2.1.1. Remove it\n\n"
  )
  expect not printed.contains("Warnings")
}

test "each warning is explained, after any doubts" {
  outcome = outcome_of("Remove\n1. Verify ram.\n2. Lock out ram.")
  expect section(press, outcome).contains(
    "  Doubts\n"
      + "    No step has a work verb, so nothing could be found to be too late.\n\n"
      + "  Warnings\n"
      + "    The text at line 1 has a work verb, but is in no step.\n"
      + "    Step 1 checks raised ram before it's isolated, so doesn't count.\n\n"
  )
  expect totals([outcome]).ends_with(", 2 warnings, 1 machine in doubt\n")
  expect section(press, outcome_of("1. Lock out air, verify ram."))
    .contains("Step 1 is taken to both isolate and check every source that it names.\n")
}

test "control characters don't reach the terminal" {
  text = section(Machine { ..press, name: "A\nB" }, outcome_of("1. Remove \u{1b}[2J"))
  expect text.starts_with("A\u{fffd}B (press.txt)") and text.contains("1. Remove \u{fffd}[2J")
}

test "a machine that wasn't audited says so, and shows in the totals" {
  expect section(press, :not_audited("why")) == "Press (press.txt): NOT AUDITED: why\n\n"
  expect totals([outcome_of("1. Lock out and verify air"), :not_audited("why")])
    == "Total: 1 of 2 machines audited, 1 of 2 sources flagged, 1 machine in doubt\n"
}
