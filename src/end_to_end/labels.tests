// Which lines begin a step.
import server/scenarios
import /src/main { with_program }
import ./helpers { air, audit_machines, electrical, headings, machine_with, printed }

test "a decimal outline is audited, and its wrapped quantities are text" with scenarios {
  with_program(() => {
    press = `
      1.0 Purpose
      Die change.
      2.0 Lockout
      2.1 Lock out the disconnect.
      Step 2.2: Close the air valve, and wait until it falls from
      2.5 bar and then from
      0.4 MPa to zero.
      2.3. Verify no voltage.
      2.4 verify no air.
      3.1 Replace the die.
      `
    machines = [machine_with("Press", "a.txt", press, "{electrical}, {air}")]
    expect audit_machines(machines) == printed(0, `
      Press (a.txt): 0 of 2 sources flagged

        Source      Isolation  Zero check  First work  Result
        electrical  step 2.1   step 2.3    step 3.1    ok
        air         step 2.2   step 2.4    step 3.1    ok

        Mentions
          electrical: step 2.1 "disconnect", step 2.3 "voltage"
          air: step 2.2 "air", step 2.4 "air"

        Steps cited
          2. Lockout
          2.1. Lock out the disconnect.
          2.2. Close the air valve, and wait until it falls from 2.5 bar and then from 0.4 MPa to zero.
          2.3. Verify no voltage.
          2.4. verify no air.
          3.1. Replace the die.

      Total: 1 of 1 machine audited, 0 of 2 sources flagged
      `)
  })
}

test "a dashed label begins a step, even before a digit" with scenarios {
  with_program(() => {
    press = `
      Step 10- Lock out the air.
      Step 20- Verify the guard is shut.
      Step 30- 90 psi air stays in the line.
      Step 40- Replace the die.
      `
    saw = `
      Step 1- 2 people remove the guard.
      Step 2- Lock out the air.
      Step 3- Verify the air.
      Step 4- Replace the blade.
      `
    machines = [machine_with("Press", "a.txt", press), machine_with("Saw", "b.txt", saw)]
    expect audit_machines(machines, restore: headings) == printed(1, `
      Press (a.txt): 1 of 1 source flagged

        Source  Isolation  Zero check  First work  Result
        air     step 10    none        step 40     FLAGGED: check missing

        Mentions
          air: step 10 "air", step 30 "air"

        Steps cited
          10. Lock out the air.
          40. Replace the die.

      Saw (b.txt): 1 of 1 source flagged

        Source  Isolation  Zero check  First work  Result
        air     step 2     step 3      step 1      FLAGGED: isolation too late, check too late

        Mentions
          air: step 2 "air", step 3 "air"

        Steps cited
          1. 2 people remove the guard.
          2. Lock out the air.
          3. Verify the air.

      Total: 2 of 2 machines audited, 2 of 2 sources flagged
      `)
  })
}

test "an en dash ends a dotted label, but a range is no label" with scenarios {
  with_program(() => {
    press = `
      1.1– Lock out the air, which is at
      2.5-3.0 bar.
      1.2– Verify the air, as in
      Step 3-5 of the manual.
      1.3– 2 people remove the guard.
      `
    machines = [machine_with("Press", "a.txt", press)]
    expect audit_machines(machines, restore: headings) == printed(0, `
      Press (a.txt): 0 of 1 source flagged

        Source  Isolation  Zero check  First work  Result
        air     step 1.1   step 1.2    step 1.3    ok

        Mentions
          air: step 1.1 "air", step 1.2 "air"

        Steps cited
          1.1. Lock out the air, which is at 2.5-3.0 bar.
          1.2. Verify the air, as in Step 3-5 of the manual.
          1.3. 2 people remove the guard.

      Total: 1 of 1 machine audited, 0 of 1 source flagged
      `)
  })
}

test "(3.) is no label, but a wrapped range with a space after its dash is one" with scenarios {
  with_program(() => {
    press = `
      1. Lock out the air, as in note
      (3.) of the manual.
      2. Verify the air.
      3. Replace the die.
      `
    saw = `
      1. Lock out the air, which is at
      1.5- 2.0 bar.
      2. Verify the air.
      3. Replace the blade.
      `
    machines = [machine_with("Press", "a.txt", press), machine_with("Saw", "b.txt", saw)]
    expect audit_machines(machines) == printed(4, `
      Press (a.txt): 0 of 1 source flagged

        Source  Isolation  Zero check  First work  Result
        air     step 1     step 2      step 3      ok

        Mentions
          air: step 1 "air", step 2 "air"

        Steps cited
          1. Lock out the air, as in note (3.) of the manual.
          2. Verify the air.
          3. Replace the die.

      Saw (b.txt): 0 of 1 source flagged, IN DOUBT

        Source  Isolation  Zero check  First work  Result
        air     step 1     step 2      step 3      ok

        Doubts
          Step 1.5 follows step 1, so a label may be missing.

        Mentions
          air: step 1 "air", step 2 "air"

        Steps cited
          1. Lock out the air, which is at
          2. Verify the air.
          3. Replace the blade.

      Total: 2 of 2 machines audited, 0 of 2 sources flagged, 1 machine in doubt
      `)
  })
}
