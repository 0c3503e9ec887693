// The plant file's `shared` entries.
import server/scenarios
import /src/main { with_program }
import ./helpers { audit_machines, compressed_air, machine_with, main_electrical, printed, refused }

test "machines share the phrases of the sources that they list" with scenarios {
  with_program(() => {
    press = `
      1. Lock out the main disconnect.
      2. Close the air valve.
      3. Verify no voltage and no air.
      4. Replace the die.
      `
    lathe = `
      1. Lock out the isolator.
      2. Close the air valve.
      3. Verify no voltage.
      4. Replace the chuck.
      `
    machines = [
      machine_with(
        "Press",
        "a.txt",
        press,
        `{"name": "main electrical"}, {"name": "compressed air"}`,
      ),
      machine_with(
        "Lathe",
        "b.txt",
        lathe,
        `{"name": "compressed air"}, {"name": "main electrical"}`,
      ),
    ]
    expect audit_machines(machines, shared: "{main_electrical}, {compressed_air}") == printed(1, `
      Press (a.txt): 0 of 2 sources flagged

        Source           Isolation  Zero check  First work  Result
        main electrical  step 1     step 3      step 4      ok
        compressed air   step 2     step 3      step 4      ok

        Mentions
          main electrical: step 1 "main disconnect", step 3 "voltage"
          compressed air: step 2 "air", step 3 "air"

        Steps cited
          1. Lock out the main disconnect.
          2. Close the air valve.
          3. Verify no voltage and no air.
          4. Replace the die.

      Lathe (b.txt): 1 of 2 sources flagged

        Source           Isolation  Zero check  First work  Result
        compressed air   step 2     none        step 4      FLAGGED: check missing
        main electrical  step 1     step 3      step 4      ok

        Mentions
          compressed air: step 2 "air"
          main electrical: step 1 "isolator", step 3 "voltage"

        Steps cited
          1. Lock out the isolator.
          2. Close the air valve.
          3. Verify no voltage.
          4. Replace the chuck.

      Total: 2 of 2 machines audited, 1 of 4 sources flagged
      `)
  })
}

test "a source keeps its own spelling, and its own phrases reach no other machine" with scenarios {
  with_program(() => {
    procedure = "1. Lock out breaker Q1.\n2. Verify no voltage.\n3. Replace the belt.\n"
    with_own = `{"name": "Main Electrical", "phrases": ["breaker Q1", "Voltage"]}`
    machines = [
      machine_with("Saw", "a.txt", procedure, with_own),
      machine_with("Drill", "a.txt", procedure, `{"name": "MAIN ELECTRICAL"}`),
    ]
    expect audit_machines(machines, shared: main_electrical) == printed(1, `
      Saw (a.txt): 0 of 1 source flagged

        Source           Isolation  Zero check  First work  Result
        Main Electrical  step 1     step 2      step 3      ok

        Mentions
          Main Electrical: step 1 "breaker Q1", step 2 "voltage"

        Steps cited
          1. Lock out breaker Q1.
          2. Verify no voltage.
          3. Replace the belt.

      Drill (a.txt): 1 of 1 source flagged

        Source           Isolation  Zero check  First work  Result
        MAIN ELECTRICAL  none       step 2      step 3      FLAGGED: isolation missing

        Mentions
          MAIN ELECTRICAL: step 2 "voltage"

        Steps cited
          2. Verify no voltage.
          3. Replace the belt.

      Total: 2 of 2 machines audited, 1 of 2 sources flagged
      `)
  })
}

test "a machine isn't audited for an entry that it doesn't list" with scenarios {
  with_program(() => {
    fan = `
      1. Lock out the isolator and the tensioner.
      2. Verify no voltage, and that the tensioner is slack.
      3. Replace the air filter.
      `
    sources = `{"name": "main electrical"}, {"name": "spring", "phrases": ["tensioner"]}`
    steam = `{"name": "steam", "phrases": ["steam"]}`
    machines = [machine_with("Fan", "a.txt", fan, sources)]
    entries = "{main_electrical}, {compressed_air}, {steam}"
    expect audit_machines(machines, shared: entries) == printed(0, `
      Fan (a.txt): 0 of 2 sources flagged

        Source           Isolation  Zero check  First work  Result
        main electrical  step 1     step 2      step 3      ok
        spring           step 1     step 2      step 3      ok

        Mentions
          main electrical: step 1 "isolator", step 2 "voltage"
          spring: step 1 "tensioner", step 2 "tensioner"

        Steps cited
          1. Lock out the isolator and the tensioner.
          2. Verify no voltage, and that the tensioner is slack.
          3. Replace the air filter.

      Total: 1 of 1 machine audited, 0 of 2 sources flagged
      `)
  })
}

test "a misspelled source, a repeated entry or an empty list refuses the plant file"
    with scenarios {
  with_program(() => {
    procedure = "1. Lock out the isolator.\n2. Verify no voltage.\n3. Replace the belt.\n"
    fan = machine_with("Fan", "a.txt", procedure, `{"name": "main electrical"}`)
    mixer = machine_with("Mixer", "a.txt", procedure, `{"name": "main electrcal"}`)
    expect audit_machines([fan, mixer], shared: main_electrical)
      == refused(`Mixer: "main electrcal" has no phrases, and no shared entry has that name`)

    pneumatics = `{"name": "compressed air", "phrases": ["pneumatics"]}`
    expect audit_machines([fan], shared: "{main_electrical}, {compressed_air}, {pneumatics}")
      == refused(`two shared entries are named "compressed air"`)

    expect audit_machines([machine_with("Fan", "a.txt", procedure, main_electrical)], shared: "")
      == refused(`line 1: "shared": needs at least one entry`)

    empty = `{"name": "main electrical", "phrases": []}`
    expect audit_machines([machine_with("Fan", "a.txt", procedure, empty)], shared: main_electrical)
      == refused(`line 1: "machines[0].sources[0].phrases": needs at least one entry`)
  })
}

test "an entry's phrase that another of the machine's sources has refuses the plant file"
    with scenarios {
  with_program(() => {
    procedure = "1. Lock out the air.\n2. Verify the air.\n3. Replace the die.\n"
    sources = `{"name": "compressed air"}, {"name": "blower", "phrases": ["Air"]}`
    machines = [machine_with("Press", "a.txt", procedure, sources)]
    expect audit_machines(machines, shared: compressed_air)
      == refused(`Press: "Air" is both a phrase for "compressed air" and a phrase for "blower"`)
  })
}
