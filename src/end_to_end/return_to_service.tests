// The heading that ends the audited text, and the numbers below it.
import server/scenarios
import /src/main { with_program }
import ./helpers { audit_machines, headings, machine_with, printed, refused }

test "a return to service ends the audited text, and passes no source" with scenarios {
  with_program(() => {
    press = `
      Return to service

      (1) Close the air valve.
      (2) Verify no air.
      (3) Replace the die.
      RETURN  TO SERVICE:

      Remove all tools.

      (1) Unlock the air valve.
      (3) Verify the air.
      `
    saw = `
      1.0 Lockout
      1.1 Close the air valve.
      2.0 Restart
      2.1 Verify that the air hose is on.
      2.2 Remove your lock.
      `
    machines = [machine_with("Press", "a.txt", press), machine_with("Saw", "b.txt", saw)]
    expect audit_machines(machines, restore: headings) == printed(1, `
      Press (a.txt): 0 of 1 source flagged

        Source  Isolation  Zero check  First work  Result
        air     step 1     step 2      step 3      ok

        Mentions
          air: step 1 "air", step 2 "air"

        Steps cited
          1. Close the air valve.
          2. Verify no air.
          3. Replace the die.

        Return to service
          Line 6 onward isn't audited.

      Saw (b.txt): 1 of 1 source flagged, IN DOUBT

        Source  Isolation  Zero check  First work  Result
        air     step 1.1   none        none        FLAGGED: check missing

        Doubts
          No step has a work verb, so nothing could be found to be too late.

        Mentions
          air: step 1.1 "air"

        Steps cited
          1. Lockout
          1.1. Close the air valve.

        Return to service
          Line 3 onward isn't audited.

      Total: 2 of 2 machines audited, 1 of 2 sources flagged, 1 machine in doubt
      `)
  })
}

test "labels such as 3.) begin steps, and don't hide the return to service" with scenarios {
  with_program(() => {
    press = `
      1.) Lock out the air.
      2.) Swap the die.
      3.) Return to service
      4.) Verify the air is on.
      5.) Remove the tags.
      `
    saw = `
      Step 1.) Lock out the air.
      1.1.) Verify 0 bar.
      2.) Replace the blade.
      `
    machines = [machine_with("Press", "a.txt", press), machine_with("Saw", "b.txt", saw)]
    expect audit_machines(machines, restore: headings) == printed(1, `
      Press (a.txt): 1 of 1 source flagged, IN DOUBT

        Source  Isolation  Zero check  First work  Result
        air     step 1     none        none        FLAGGED: check missing

        Doubts
          No step has a work verb, so nothing could be found to be too late.

        Mentions
          air: step 1 "air"

        Steps cited
          1. Lock out the air.

        Return to service
          Line 3 onward isn't audited.

      Saw (b.txt): 0 of 1 source flagged

        Source  Isolation  Zero check  First work  Result
        air     step 1     step 1.1    step 2      ok

        Mentions
          air: step 1 "air"

        Steps cited
          1. Lock out the air.
          1.1. Verify 0 bar.
          2. Replace the blade.

      Total: 2 of 2 machines audited, 1 of 2 sources flagged, 1 machine in doubt
      `)
  })
}

test "numbers have to go up, but for one restart below a heading" with scenarios {
  with_program(() => {
    press = `
      1. Close the air valve.
      2. Verify no air.
      3. Replace the die.

      Restart
      1. Unlock the air valve.
      2. Tell the operator.

      Blade change
      1. Replace the blade.
      `
    saw = `
      1.1 Close the air valve.
      1.2 Verify no air.
      1.2 Replace the blade.
      `
    lathe = `
      1. Close the air valve.
      2. Verify no air.
      3. Replace the chuck.

      Restart the lathe
      1. Unlock the air valve.
      `
    machines = [
      machine_with("Press", "a.txt", press),
      machine_with("Saw", "b.txt", saw),
      machine_with("Lathe", "c.txt", lathe),
    ]
    expect audit_machines(machines, restore: headings) == printed(2, `
      Press (a.txt): NOT AUDITED: line 10: step 1 follows step 2, but the numbers have to go up

      Saw (b.txt): NOT AUDITED: line 3: step 1.2 follows step 1.2, but the numbers have to go up

      Lathe (c.txt): NOT AUDITED: line 6: step 1 follows step 3, but the numbers have to go up

      Total: 0 of 3 machines audited, 0 of 0 sources flagged
      `)
  })
}

test "a list that's indented under a return to service takes the heading's number" with scenarios {
  with_program(() => {
    press = `
      1.0 Lockout
         1. Lock out the air.
         2. Verify the air.
      2.0 Work
         1. Remove the guard.
      3.0 Return to service
         1. Refit the guard.
         2. Clear the area.
         3. Take off the locks.
         4. Open the air.
      4.0 Records
      `
    saw = `
      1. Lock out the air.
      2. Verify the air.
      3. Replace the blade.
      4. Return to service
         1. Refit the guard.
         2. Open the air.

      Belt change
      1. Replace the belt.
      `
    machines = [machine_with("Press", "a.txt", press), machine_with("Saw", "b.txt", saw)]
    expect audit_machines(machines, restore: headings) == printed(2, `
      Press (a.txt): 0 of 1 source flagged

        Source  Isolation  Zero check  First work  Result
        air     step 1.1   step 1.2    step 2.1    ok

        Mentions
          air: step 1.1 "air", step 1.2 "air"

        Steps cited
          1. Lockout
          1.1. Lock out the air.
          1.2. Verify the air.
          2. Work
          2.1. Remove the guard.

        Return to service
          Line 6 onward isn't audited.

      Saw (b.txt): NOT AUDITED: line 9: step 1 follows step 4.2, but the numbers have to go up

      Total: 1 of 2 machines audited, 0 of 1 source flagged
      `)
  })
}

test "an empty list of return-to-service headings is refused" with scenarios {
  with_program(() => {
    procedure = "1. Close the air valve.\n2. Verify no air.\n3. Replace the die.\n"
    expect audit_machines([machine_with("Press", "a.txt", procedure)], restore: "[]")
      == refused(`line 1: "restore": needs at least one entry`)
  })
}

test "a heading in a nested list keeps its whole number" with scenarios {
  with_program(() => {
    press = `
      1. Lock out the air.
      2. Verify the air.
      3. Die change
         1. Replace the die.
         2. Return to service
            1. Refit the guard.
            2. Unlock the air.
         3. Sign the log.
      4. Records
      `
    saw = `
      1. Lock out the air.
      2. Verify the air.
      3. Blade change
         1. Replace the blade.
         2. Return to service
            1. Refit the guard.
            2. Unlock the air.
      3. Records
      `
    machines = [machine_with("Press", "a.txt", press), machine_with("Saw", "b.txt", saw)]
    expect audit_machines(machines, restore: headings) == printed(2, `
      Press (a.txt): 0 of 1 source flagged

        Source  Isolation  Zero check  First work  Result
        air     step 1     step 2      step 3.1    ok

        Mentions
          air: step 1 "air", step 2 "air"

        Steps cited
          1. Lock out the air.
          2. Verify the air.
          3. Die change
          3.1. Replace the die.

        Return to service
          Line 5 onward isn't audited.

      Saw (b.txt): NOT AUDITED: line 8: step 3 follows step 3.2.2, but the numbers have to go up

      Total: 1 of 2 machines audited, 0 of 1 source flagged
      `)
  })
}
