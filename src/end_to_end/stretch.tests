// The doubt about undoing an isolation, within a source's stretch and outside it.
import server/scenarios
import /src/main { with_program }
import ./helpers {
  Verbs, air, audit_machines, audit_press, compressed_air, electrical, headings, machine_with,
  main_electrical, printed, ram, refused,
}

test "a step that negates or undoes an isolation is a doubt within the stretch" with scenarios {
  with_program(() => {
    procedure = `
      1. Unlock the air cabinet.
      2. Do not close the air valve.
      3. Lock out the disconnect.
      4. Verify no voltage and no air.
      5. Unlock the air valve and the disconnect.
      6. Replace the die.
      7. Unlock the disconnect.
      `
    expect audit_press(procedure, "{electrical}, {air}") == printed(4, `
      Press (a.txt): 0 of 2 sources flagged, IN DOUBT

        Source      Isolation  Zero check  First work  Result
        electrical  step 3     step 4      step 6      ok
        air         step 2     step 4      step 6      ok

        Doubts
          Step 2 may undo the isolation of air.
          Step 5 may undo the isolation of electrical.
          Step 5 may undo the isolation of air.

        Mentions
          electrical: step 3 "disconnect", step 4 "voltage", step 5 "disconnect", step 7 "disconnect"
          air: step 1 "air", step 2 "air", step 4 "air", step 5 "air"

        Steps cited
          2. Do not close the air valve.
          3. Lock out the disconnect.
          4. Verify no voltage and no air.
          5. Unlock the air valve and the disconnect.
          6. Replace the die.

      Total: 1 of 1 machine audited, 0 of 2 sources flagged, 1 machine in doubt
      `)
  })
}

test "undoing an isolation is a doubt under a work step, but not after all the work"
    with scenarios {
  with_program(() => {
    during = `
      1. Lock out the isolator and close the air valve.
      2. Verify no voltage and no air.
      3. Replace the die:
      3.1 Lift it out.
      3.1.1 Unlock the air.
      3.2 Fit the new one.
      `
    afterward = `
      1. Lock out the isolator and close the air valve.
      2. Verify no voltage and no air.
      3. Replace the die:
      3.1 Lift it out.
      3.2 Fit the new one.
      4. Unlock the air.
      `
    sources = "{main_electrical}, {compressed_air}"
    machines = [
      machine_with("Press 1", "a.txt", during, sources),
      machine_with("Press 2", "b.txt", afterward, sources),
    ]
    expect audit_machines(machines) == printed(4, `
      Press 1 (a.txt): 0 of 2 sources flagged, IN DOUBT

        Source           Isolation  Zero check  First work  Result
        main electrical  step 1     step 2      step 3      ok
        compressed air   step 1     step 2      step 3      ok

        Doubts
          Step 3.1.1 may undo the isolation of compressed air.

        Mentions
          main electrical: step 1 "isolator", step 2 "voltage"
          compressed air: step 1 "air", step 2 "air", step 3.1.1 "air"

        Steps cited
          1. Lock out the isolator and close the air valve.
          2. Verify no voltage and no air.
          3. Replace the die:
          3.1. Lift it out.
          3.1.1. Unlock the air.

      Press 2 (b.txt): 0 of 2 sources flagged

        Source           Isolation  Zero check  First work  Result
        main electrical  step 1     step 2      step 3      ok
        compressed air   step 1     step 2      step 3      ok

        Mentions
          main electrical: step 1 "isolator", step 2 "voltage"
          compressed air: step 1 "air", step 2 "air", step 4 "air"

        Steps cited
          1. Lock out the isolator and close the air valve.
          2. Verify no voltage and no air.
          3. Replace the die:

      Total: 2 of 2 machines audited, 0 of 4 sources flagged, 1 machine in doubt
      `)
  })
}

test "unlocking between two work steps is a doubt" with scenarios {
  with_program(() => {
    press = `
      1. Lock out the air.
      2. Verify the air.
      3. Remove the guard.
      4. Unlock the air.
      5. Reach into the die.
      6. Unlock the air.
      `
    saw = `
      1. Lock out the air.
      2. Verify the air.
      3. Work
      3.1 Remove the guard.
      3.2 Unlock the air.
      3.3 Replace the blade.
      `
    machines = [machine_with("Press", "a.txt", press), machine_with("Saw", "b.txt", saw)]
    expect audit_machines(machines, restore: headings) == printed(4, `
      Press (a.txt): 0 of 1 source flagged, IN DOUBT

        Source  Isolation  Zero check  First work  Result
        air     step 1     step 2      step 3      ok

        Doubts
          Step 4 may undo the isolation of air.

        Mentions
          air: step 1 "air", step 2 "air", step 4 "air", step 6 "air"

        Steps cited
          1. Lock out the air.
          2. Verify the air.
          3. Remove the guard.
          4. Unlock the air.

      Saw (b.txt): 0 of 1 source flagged, IN DOUBT

        Source  Isolation  Zero check  First work  Result
        air     step 1     step 2      step 3.1    ok

        Doubts
          Step 3.2 may undo the isolation of air.

        Mentions
          air: step 1 "air", step 2 "air", step 3.2 "air"

        Steps cited
          1. Lock out the air.
          2. Verify the air.
          3. Work
          3.1. Remove the guard.
          3.2. Unlock the air.

      Total: 2 of 2 machines audited, 0 of 2 sources flagged, 2 machines in doubt
      `)
  })
}

test "unlocking in or under a work step is a doubt, unless it's below a heading" with scenarios {
  with_program(() => {
    press = `
      1. Lock out the air.
      2. Verify the air.
      3. Replace the die:
      3.1 Remove the bolts.
      3.2 Unlock the air.
      `
    saw = `
      1. Lock out the air.
      2. Verify the air.
      3. Replace the blade.
      4. Remove your tag, and unlock the air.
      `
    lathe = `
      1. Lock out the air.
      2. Verify the air.
      3. Replace the chuck.

      Return to service
      4. Remove your tag, and unlock the air.
      `
    machines = [
      machine_with("Press", "a.txt", press),
      machine_with("Saw", "b.txt", saw),
      machine_with("Lathe", "c.txt", lathe),
    ]
    expect audit_machines(machines, restore: headings) == printed(4, `
      Press (a.txt): 0 of 1 source flagged, IN DOUBT

        Source  Isolation  Zero check  First work  Result
        air     step 1     step 2      step 3      ok

        Doubts
          Step 3.2 may undo the isolation of air.

        Mentions
          air: step 1 "air", step 2 "air", step 3.2 "air"

        Steps cited
          1. Lock out the air.
          2. Verify the air.
          3. Replace the die:
          3.2. Unlock the air.

      Saw (b.txt): 0 of 1 source flagged, IN DOUBT

        Source  Isolation  Zero check  First work  Result
        air     step 1     step 2      step 3      ok

        Doubts
          Step 4 may undo the isolation of air.

        Mentions
          air: step 1 "air", step 2 "air", step 4 "air"

        Steps cited
          1. Lock out the air.
          2. Verify the air.
          3. Replace the blade.
          4. Remove your tag, and unlock the air.

      Lathe (c.txt): 0 of 1 source flagged

        Source  Isolation  Zero check  First work  Result
        air     step 1     step 2      step 3      ok

        Mentions
          air: step 1 "air", step 2 "air"

        Steps cited
          1. Lock out the air.
          2. Verify the air.
          3. Replace the chuck.

        Return to service
          Line 5 onward isn't audited.

      Total: 3 of 3 machines audited, 0 of 3 sources flagged, 2 machines in doubt
      `)
  })
}

test "unlocking in an aside is a doubt, once for each source" with scenarios {
  with_program(() => {
    press = `
      1. Lock out the air and the ram.
      2. Verify the air and the ram.

      - Unlock the ram, the air
        and the air tank.

      3. Unlock the air.
      4. Replace the die.
      `
    saw = `
      1. Lock out the air.
      2. Verify the air.
      3. Replace the blade.
         1. Lift it.

         Unlock the air to lower the arm.
      `
    machines = [
      machine_with("Press", "a.txt", press, "{air}, {ram}"),
      machine_with("Saw", "b.txt", saw),
    ]
    expect audit_machines(machines, restore: headings) == printed(4, `
      Press (a.txt): 0 of 2 sources flagged, IN DOUBT

        Source  Isolation  Zero check  First work  Result
        air     step 1     step 2      step 4      ok
        ram     step 1     step 2      step 4      ok

        Doubts
          The text at line 4 may undo the isolation of air.
          The text at line 4 may undo the isolation of ram.
          Step 3 may undo the isolation of air.

        Mentions
          air: step 1 "air", step 2 "air", step 3 "air"
          ram: step 1 "ram", step 2 "ram"

        Steps cited
          1. Lock out the air and the ram.
          2. Verify the air and the ram.
          3. Unlock the air.
          4. Replace the die.

      Saw (b.txt): 0 of 1 source flagged, IN DOUBT

        Source  Isolation  Zero check  First work  Result
        air     step 1     step 2      step 3      ok

        Doubts
          The text at line 6 may undo the isolation of air.

        Mentions
          air: step 1 "air", step 2 "air"

        Steps cited
          1. Lock out the air.
          2. Verify the air.
          3. Replace the blade.

      Total: 2 of 2 machines audited, 0 of 3 sources flagged, 2 machines in doubt
      `)
  })
}

test "unlocking in an aside is no doubt outside the stretch, or for a flagged source"
    with scenarios {
  with_program(() => {
    press = `
      1. Tell the operator.

      Unlock the air cabinet.

      2. Lock out the air and the ram.
      3. Verify the air.

      Unlock the ram and the door.

      4. Replace the die.
      5. Tidy up.

      Unlock the air.
      `
    machines = [machine_with("Press", "a.txt", press, "{air}, {ram}")]
    expect audit_machines(machines, restore: headings) == printed(1, `
      Press (a.txt): 1 of 2 sources flagged

        Source  Isolation  Zero check  First work  Result
        air     step 2     step 3      step 4      ok
        ram     step 2     none        step 4      FLAGGED: check missing

        Mentions
          air: step 2 "air", step 3 "air"
          ram: step 2 "ram"

        Steps cited
          2. Lock out the air and the ram.
          3. Verify the air.
          4. Replace the die.

      Total: 1 of 1 machine audited, 1 of 2 sources flagged
      `)
  })
}

test "an empty list of undoing verbs is refused" with scenarios {
  with_program(() => {
    procedure = "1. Close the air valve.\n2. Verify the air.\n3. Replace the die.\n"
    expect audit_press(procedure, verbs: Verbs { undo: [] })
      == refused(`line 1: "verbs.undo": needs at least one entry`)
  })
}
