// How sub-steps are numbered, and what they take from the steps over them.
import server/scenarios
import /src/main { with_program }
import ./helpers { air, audit_machines, electrical, machine_with, printed }

test "one sub-step's check doesn't pass the next one's source, and 4.10 follows 4.9"
    with scenarios {
  with_program(() => {
    press = `
      1. Make safe
         1.1 Lock out the disconnect.
         1.2 Verify no voltage.
         1.3 Close the air valve.
      2. Replace the die.
      `
    saw = `
      4.8 Close the air valve.
      4.9 Replace the blade.
      4.10 Verify no air.
      `
    machines = [
      machine_with("Press", "a.txt", press, "{electrical}, {air}"),
      machine_with("Saw", "b.txt", saw),
    ]
    expect audit_machines(machines) == printed(1, `
      Press (a.txt): 1 of 2 sources flagged

        Source      Isolation  Zero check  First work  Result
        electrical  step 1.1   step 1.2    step 2      ok
        air         step 1.3   none        step 2      FLAGGED: check missing

        Mentions
          electrical: step 1.1 "disconnect", step 1.2 "voltage"
          air: step 1.3 "air"

        Steps cited
          1. Make safe
          1.1. Lock out the disconnect.
          1.2. Verify no voltage.
          1.3. Close the air valve.
          2. Replace the die.

      Saw (b.txt): 1 of 1 source flagged

        Source  Isolation  Zero check  First work  Result
        air     step 4.8   step 4.10   step 4.9    FLAGGED: check too late

        Mentions
          air: step 4.8 "air", step 4.10 "air"

        Steps cited
          4.8. Close the air valve.
          4.9. Replace the blade.
          4.10. Verify no air.

      Total: 2 of 2 machines audited, 2 of 3 sources flagged
      `)
  })
}

test "nested lists are sub-steps, which take verbs and sources from the steps over them"
    with scenarios {
  with_program(() => {
    press = `
      (1) Lock out:
          1) Main disconnect
      (2) Shop air
          1. At the wall
             1. Close the valve.
             2. Hang a tag.
          2. Verify 0 bar.
      (3) Verify no voltage.
      (4) Replace the die.
      `
    saw = `
      1. Air and voltage
         1.1 Lock out both, then verify.
      2. Replace the blade.
      `
    machines = [
      machine_with("Press", "a.txt", press, "{electrical}, {air}"),
      machine_with("Saw", "b.txt", saw, "{electrical}, {air}"),
    ]
    expect audit_machines(machines) == printed(0, `
      Press (a.txt): 0 of 2 sources flagged

        Source      Isolation   Zero check  First work  Result
        electrical  step 1.1    step 3      step 4      ok
        air         step 2.1.1  step 2.2    step 4      ok

        Mentions
          electrical: step 1.1 "disconnect", step 3 "voltage"
          air: step 2 "air"

        Steps cited
          1. Lock out:
          1.1. Main disconnect
          2. Shop air
          2.1. At the wall
          2.1.1. Close the valve.
          2.2. Verify 0 bar.
          3. Verify no voltage.
          4. Replace the die.

      Saw (b.txt): 0 of 2 sources flagged

        Source      Isolation  Zero check  First work  Result
        electrical  step 1.1   step 1.1    step 2      ok
        air         step 1.1   step 1.1    step 2      ok

        Warnings
          Step 1.1 is taken to both isolate and check every source that it names.

        Mentions
          electrical: step 1 "voltage"
          air: step 1 "Air"

        Steps cited
          1. Air and voltage
          1.1. Lock out both, then verify.
          2. Replace the blade.

      Total: 2 of 2 machines audited, 0 of 4 sources flagged, 1 warning
      `)
  })
}

test "a sub-step takes no verbs from a step that has a mention" with scenarios {
  with_program(() => {
    press = `
      1. Lock out the disconnect.
         1.1 The air stays on.
      2. Verify no voltage and no air.
      3. Replace the die.
      `
    saw = `
      1. Verify the air, then close the air valve.
         1.1 Hang a tag.
         1.2 Tag the air valve.
      2. Replace the blade.
      `
    machines = [
      machine_with("Press", "a.txt", press, "{electrical}, {air}"),
      machine_with("Saw", "b.txt", saw),
    ]
    expect audit_machines(machines) == printed(1, `
      Press (a.txt): 1 of 2 sources flagged

        Source      Isolation  Zero check  First work  Result
        electrical  step 1     step 2      step 3      ok
        air         none       step 2      step 3      FLAGGED: isolation missing

        Mentions
          electrical: step 1 "disconnect", step 2 "voltage"
          air: step 1.1 "air", step 2 "air"

        Steps cited
          1. Lock out the disconnect.
          2. Verify no voltage and no air.
          3. Replace the die.

      Saw (b.txt): 1 of 1 source flagged

        Source  Isolation  Zero check  First work  Result
        air     step 1     none        step 2      FLAGGED: check missing

        Warnings
          Step 1 checks air before it's isolated, so doesn't count.

        Mentions
          air: step 1 "air", step 1 "air", step 1.2 "air"

        Steps cited
          1. Verify the air, then close the air valve.
          2. Replace the blade.

      Total: 2 of 2 machines audited, 2 of 3 sources flagged, 1 warning
      `)
  })
}

test "undoing verbs reach every sub-step, and a skip to a sub-step is a doubt" with scenarios {
  with_program(() => {
    press = `
      1. Do not:
         1.1 Close the air valve.
      2. Verify no air.
      3. Air
         3.1 Unlock the valve.
      4. Replace the die.
      `
    saw = `
      10. Make safe
      10.1 Close the air valve.
      10.3 Verify no air.
      20. Replace the blade.
      `
    machines = [machine_with("Press", "a.txt", press), machine_with("Saw", "b.txt", saw)]
    expect audit_machines(machines) == printed(4, `
      Press (a.txt): 0 of 1 source flagged, IN DOUBT

        Source  Isolation  Zero check  First work  Result
        air     step 1.1   step 2      step 4      ok

        Doubts
          Step 1.1 may undo the isolation of air.
          Step 3.1 may undo the isolation of air.

        Mentions
          air: step 1.1 "air", step 2 "air", step 3 "Air"

        Steps cited
          1. Do not:
          1.1. Close the air valve.
          2. Verify no air.
          3. Air
          3.1. Unlock the valve.
          4. Replace the die.

      Saw (b.txt): 0 of 1 source flagged, IN DOUBT

        Source  Isolation  Zero check  First work  Result
        air     step 10.1  step 10.3   step 20     ok

        Doubts
          Step 10.3 follows step 10.1, so a label may be missing.

        Mentions
          air: step 10.1 "air", step 10.3 "air"

        Steps cited
          10. Make safe
          10.1. Close the air valve.
          10.3. Verify no air.
          20. Replace the blade.

      Total: 2 of 2 machines audited, 0 of 2 sources flagged, 2 machines in doubt
      `)
  })
}
