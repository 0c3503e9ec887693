// The doubts about missing work, work in an aside and skipped numbers, and the warning about work
// in an aside. Those about undoing are in stretch.tests.
import server/scenarios
import /src/main { with_program }
import ./helpers { air, audit_machines, audit_press, electrical, machine_with, printed, ram }

test "a procedure whose work verbs aren't listed is in doubt" with scenarios {
  with_program(() => {
    expect audit_press("1. Swap the die.\n2. Close the air valve.\n3. Verify the air.\n")
      == printed(4, `
        Press (a.txt): 0 of 1 source flagged, IN DOUBT

          Source  Isolation  Zero check  First work  Result
          air     step 2     step 3      none        ok

          Doubts
            No step has a work verb, so nothing could be found to be too late.

          Mentions
            air: step 2 "air", step 3 "air"

          Steps cited
            2. Close the air valve.
            3. Verify the air.

        Total: 1 of 1 machine audited, 0 of 1 source flagged, 1 machine in doubt
        `)
  })
}

test "work in an aside before the lockout is a doubt" with scenarios {
  with_program(() => {
    procedure = "Step 1: Access\n\nRemove the guard.\n\n"
      + "Step 2: Close the air valve.\nStep 3: Verify the air.\nStep 4: Replace the die.\n"
    expect audit_press(procedure) == printed(4, `
      Press (a.txt): 0 of 1 source flagged, IN DOUBT

        Source  Isolation  Zero check  First work  Result
        air     step 2     step 3      step 4      ok

        Doubts
          The text at line 3 has a work verb, but is in no step.

        Mentions
          air: step 2 "air", step 3 "air"

        Steps cited
          2. Close the air valve.
          3. Verify the air.
          4. Replace the die.

      Total: 1 of 1 machine audited, 0 of 1 source flagged, 1 machine in doubt
      `)
  })
}

test "a work verb in the title, or after the checks, is only a warning" with scenarios {
  with_program(() => {
    procedure = "How to replace the die\n\n10. Close the air valve.\n20. Verify the air.\n\n"
      + "REPLACE THE DIE\n\n25. Remove the guard.\n"
    expect audit_press(procedure) == printed(0, `
      Press (a.txt): 0 of 1 source flagged

        Source  Isolation  Zero check  First work  Result
        air     step 10    step 20     step 25     ok

        Warnings
          The text at line 1 has a work verb, but is in no step.
          The text at line 6 has a work verb, but is in no step.

        Mentions
          air: step 10 "air", step 20 "air"

        Steps cited
          10. Close the air valve.
          20. Verify the air.
          25. Remove the guard.

      Total: 1 of 1 machine audited, 0 of 1 source flagged, 2 warnings
      `)
  })
}

test "a label that lacks its period is a doubt" with scenarios {
  with_program(() => {
    result = audit_press("1. Close the door.\n2 Read the air gauge.\n3. Verify air.\n4. Remove it.")
    expect result.exit_code == 4
    expect result.stdout.contains("Doubts\n    Step 3 follows step 1, so a label may be missing.\n")
  })
}

test "a machine can be both flagged and in doubt, and the flag sets the exit code" with scenarios {
  with_program(() => {
    press = "1. Swap the die.\n2. Close the air valve.\n3. Verify the air.\n"
    saw = "1. Lock out the disconnect.\n2 Read the air gauge.\n"
      + "3. Verify no air.\n4. Replace the blade.\n"
    machines = [
      machine_with("Press", "a.txt", press),
      machine_with("Saw", "b.txt", saw, "{air}, {electrical}"),
    ]
    expect audit_machines(machines) == printed(1, `
      Press (a.txt): 0 of 1 source flagged, IN DOUBT

        Source  Isolation  Zero check  First work  Result
        air     step 2     step 3      none        ok

        Doubts
          No step has a work verb, so nothing could be found to be too late.

        Mentions
          air: step 2 "air", step 3 "air"

        Steps cited
          2. Close the air valve.
          3. Verify the air.

      Saw (b.txt): 1 of 2 sources flagged, IN DOUBT

        Source      Isolation  Zero check  First work  Result
        air         step 1     step 3      step 4      ok
        electrical  step 1     none        step 4      FLAGGED: check missing

        Doubts
          Step 3 follows step 1, so a label may be missing.

        Mentions
          air: step 1 "air", step 3 "air"
          electrical: step 1 "disconnect"

        Steps cited
          1. Lock out the disconnect. 2 Read the air gauge.
          3. Verify no air.
          4. Replace the blade.

      Total: 2 of 2 machines audited, 1 of 3 sources flagged, 2 machines in doubt
      `)
  })
}

test "doubts and warnings of every kind are listed in their order" with scenarios {
  with_program(() => {
    procedure = `
      How to replace the die

      1. Verify the steam.
      2. Close the steam and the air.

      Remove the guard, and unlock the air.

      4. Lock out the ram, and verify the air.
      5. Do not touch the ram.
      `
    steam = `{"name": "steam", "phrases": ["steam"]}`
    expect audit_press(procedure, "{air}, {ram}, {steam}") == printed(1, `
      Press (a.txt): 1 of 3 sources flagged, IN DOUBT

        Source  Isolation  Zero check  First work  Result
        air     step 2     step 4      none        ok
        ram     step 4     step 4      none        ok
        steam   step 2     none        none        FLAGGED: check missing

        Doubts
          No step has a work verb, so nothing could be found to be too late.
          The text at line 6 has a work verb, but is in no step.
          Step 4 follows step 2, so a label may be missing.
          The text at line 6 may undo the isolation of air.
          Step 5 may undo the isolation of ram.

        Warnings
          The text at line 1 has a work verb, but is in no step.
          Step 4 is taken to both isolate and check every source that it names.
          Step 1 checks steam before it's isolated, so doesn't count.

        Mentions
          air: step 2 "air", step 4 "air"
          ram: step 4 "ram", step 5 "ram"
          steam: step 1 "steam", step 2 "steam"

        Steps cited
          2. Close the steam and the air.
          4. Lock out the ram, and verify the air.
          5. Do not touch the ram.

      Total: 1 of 1 machine audited, 1 of 3 sources flagged, 3 warnings, 1 machine in doubt
      `)
  })
}
