// Which of a step's verbs and phrases count.
import server/scenarios
import /src/main { with_program }
import ./helpers { Verbs, air, audit_machines, audit_press, electrical, machine_with, printed }

test "a tag isn't found in a longer one" with scenarios {
  with_program(() => {
    sources = `{"name": "steam", "phrases": ["V-1"]}, {"name": "water", "phrases": ["valve 1"]}`
    procedure = `
      1. Close V-1-B, P2-V-1 and valve 1.2.
      2. Close the air-line and valve 1.
      3. Verify V-1, valve 1 and the air.
      4. Replace the die.
      `
    expect audit_press(procedure, "{sources}, {air}") == printed(1, `
      Press (a.txt): 1 of 3 sources flagged

        Source  Isolation  Zero check  First work  Result
        steam   none       step 3      step 4      FLAGGED: isolation missing
        water   step 2     step 3      step 4      ok
        air     step 2     step 3      step 4      ok

        Mentions
          steam: step 3 "V-1"
          water: step 2 "valve 1", step 3 "valve 1"
          air: step 2 "air", step 3 "air"

        Steps cited
          2. Close the air-line and valve 1.
          3. Verify V-1, valve 1 and the air.
          4. Replace the die.

      Total: 1 of 1 machine audited, 1 of 3 sources flagged
      `)
  })
}

test "an undoing verb hides an isolating verb that's inside it" with scenarios {
  with_program(() => {
    procedure = "1. Never close the air valve.\n2. Verify the air.\n3. Replace the die.\n"
    expect audit_press(procedure, verbs: Verbs { undo: ["unlock", "do not", "never close"] })
      == printed(1, `
        Press (a.txt): 1 of 1 source flagged

          Source  Isolation  Zero check  First work  Result
          air     none       step 2      step 3      FLAGGED: isolation missing

          Mentions
            air: step 1 "air", step 2 "air"

          Steps cited
            2. Verify the air.
            3. Replace the die.

        Total: 1 of 1 machine audited, 1 of 1 source flagged
        `)
  })
}

test "a check that comes before the isolation in the same step doesn't count" with scenarios {
  with_program(() => {
    procedure = `
      1. Lock out the disconnect.
      2. Verify no voltage, then close the air valve.
      3. Replace the die.
      `
    expect audit_press(procedure, "{electrical}, {air}") == printed(1, `
      Press (a.txt): 1 of 2 sources flagged

        Source      Isolation  Zero check  First work  Result
        electrical  step 1     step 2      step 3      ok
        air         step 2     none        step 3      FLAGGED: check missing

        Warnings
          Step 2 checks air before it's isolated, so doesn't count.

        Mentions
          electrical: step 1 "disconnect", step 2 "voltage"
          air: step 2 "air"

        Steps cited
          1. Lock out the disconnect.
          2. Verify no voltage, then close the air valve.
          3. Replace the die.

      Total: 1 of 1 machine audited, 1 of 2 sources flagged, 1 warning
      `)
  })
}

test "the longer of two overlapping terms counts, and a verb in two lists counts for both"
    with scenarios {
  with_program(() => {
    procedure = `
      1. Remove power.
      2. Discharge the air spring.
      3. Verify no power, and that the bleed valve is open.
      4. Remove the guard for repair.
      `
    sources = [
      air,
      `{"name": "spring", "phrases": ["air spring"]}`,
      `{"name": "oil", "phrases": ["bleed valve"]}`,
      `{"name": "mains", "phrases": ["power"]}`,
    ]
    verbs = Verbs {
      isolate: ["lock out", "bleed", "remove power", "discharge"],
      verify: ["verify", "discharge"],
    }

    expect audit_press(procedure, sources.join(", "), verbs) == printed(1, `
      Press (a.txt): 2 of 4 sources flagged

        Source  Isolation  Zero check  First work  Result
        air     none       none        step 4      FLAGGED: isolation missing, check missing
        spring  step 2     step 2      step 4      ok
        oil     none       step 3      step 4      FLAGGED: isolation missing
        mains   step 1     step 3      step 4      ok

        Mentions
          air: not mentioned in any step
          spring: step 2 "air spring"
          oil: step 3 "bleed valve"
          mains: step 1 "power", step 3 "power"

        Steps cited
          1. Remove power.
          2. Discharge the air spring.
          3. Verify no power, and that the bleed valve is open.
          4. Remove the guard for repair.

      Total: 1 of 1 machine audited, 2 of 4 sources flagged
      `)
  })
}

test "typeset and wrapped text is tidied before it's matched and quoted" with scenarios {
  with_program(() => {
    procedure = "\u{feff}1. Lock out the VE\u{301}RIN and the high-\r\n   pressure air.\r\n"
      + "2. Veri\u{ad}fy the vérin and the high\u{2013}pressure air.\r\n"
      + "3.\r\n\r\nRe\u{fb01}t the ram\u{2019}s guard.\r\n"
    sources =
      `{"name": "vérin", "phrases": ["vérin"]}, {"name": "air", "phrases": ["high-pressure air"]}`
    machines = [machine_with("Presse", "a.txt", procedure, sources)]
    expect audit_machines(machines, Verbs { work: ["refit"] }) == printed(0, `
      Presse (a.txt): 0 of 2 sources flagged

        Source  Isolation  Zero check  First work  Result
        vérin   step 1     step 2      step 3      ok
        air     step 1     step 2      step 3      ok

        Mentions
          vérin: step 1 "VÉRIN", step 2 "vérin"
          air: step 1 "high-pressure air", step 2 "high-pressure air"

        Steps cited
          1. Lock out the VÉRIN and the high-pressure air.
          2. Verify the vérin and the high-pressure air.
          3. Refit the ram's guard.

      Total: 1 of 1 machine audited, 0 of 2 sources flagged
      `)
  })
}
