// Which of a step's verbs and phrases count.
import server/scenarios
import /src/main { with_program }
import ./helpers { Verbs, air, audit_press, electrical, printed }

test "a tag isn't found in a longer one" with scenarios {
  with_program(() => {
    sources = `{"name": "steam", "phrases": ["V-1"]}, {"name": "water", "phrases": ["valve 1"]}`
    procedure = `
      1. Close V-1-B, P2-V-1 and valve 1.2.
      2. Close the air-line and valve 1.
      3. Verify V-1, valve 1 and the air.
      4. Replace the die.
      `
    expect audit_press(procedure, "{sources}, {air}") == printed(1, `
      Press (a.txt): 1 of 3 sources flagged

        Source  Isolation  Zero check  First work  Result
        steam   none       step 3      step 4      FLAGGED: isolation missing
        water   step 2     step 3      step 4      ok
        air     step 2     step 3      step 4      ok

        Mentions
          steam: step 3 "V-1"
          water: step 2 "valve 1", step 3 "valve 1"
          air: step 2 "air", step 3 "air"

        Steps cited
          2. Close the air-line and valve 1.
          3. Verify V-1, valve 1 and the air.
          4. Replace the die.

      Total: 1 of 1 machine audited, 1 of 3 sources flagged
      `)
  })
}

test "an undoing verb hides an isolating verb that's inside it" with scenarios {
  with_program(() => {
    procedure = "1. Never close the air valve.\n2. Verify the air.\n3. Replace the die.\n"
    expect audit_press(procedure, verbs: Verbs { undo: ["unlock", "do not", "never close"] })
      == printed(1, `
        Press (a.txt): 1 of 1 source flagged

          Source  Isolation  Zero check  First work  Result
          air     none       step 2      step 3      FLAGGED: isolation missing

          Mentions
            air: step 1 "air", step 2 "air"

          Steps cited
            2. Verify the air.
            3. Replace the die.

        Total: 1 of 1 machine audited, 1 of 1 source flagged
        `)
  })
}

test "a check that comes before the isolation in the same step doesn't count" with scenarios {
  with_program(() => {
    procedure = `
      1. Lock out the disconnect.
      2. Verify no voltage, then close the air valve.
      3. Replace the die.
      `
    expect audit_press(procedure, "{electrical}, {air}") == printed(1, `
      Press (a.txt): 1 of 2 sources flagged

        Source      Isolation  Zero check  First work  Result
        electrical  step 1     step 2      step 3      ok
        air         step 2     none        step 3      FLAGGED: check missing

        Warnings
          Step 2 checks air before it's isolated, so doesn't count.

        Mentions
          electrical: step 1 "disconnect", step 2 "voltage"
          air: step 2 "air"

        Steps cited
          1. Lock out the disconnect.
          2. Verify no voltage, then close the air valve.
          3. Replace the die.

      Total: 1 of 1 machine audited, 1 of 2 sources flagged, 1 warning
      `)
  })
}
