// These tests run the real main on a simulated machine.
import server/scenarios { CommandResult, run_command, write_file }
import ./drawn_plants
import ./end_to_end/helpers {
  Verbs, air, audit_machines, audit_press, electrical, machine_with, printed, refused,
}

// The disk starts empty.
pub fn with_program(scene: fn()) { scenarios.run(main, autostart: false, scene) }

const plant_file = `
  {
    "verbs": {"isolate": ["lock out"], "verify": ["verify"], "work": ["remove"]},
    "machines": [
      {"name": "Press", "procedure": "press.txt", "sources": [{"name": "air", "phrases": ["air"]}]},
      {"name": "Saw", "procedure": "saw.txt", "sources": [{"name": "mains", "phrases": ["mains"]}]}
    ]
  }
  `

const passing_press = "1. Lock out and verify the air.\n2. Remove the die.\n"
const passing_saw = "1. Lock out the mains.\n2. Verify the mains.\n3. Remove the blade.\n"

fn audit_both(
  press: [u8] = passing_press,
  saw: [u8] = passing_saw,
  plant_text: Str = plant_file,
) -> CommandResult {
  write_file("plant.json", plant_text)
  write_file("docs/press.txt", press)
  write_file("docs/saw.txt", saw)
  run_command("plant.json docs")
}

test "a clean plant exits with 0" with scenarios {
  with_program(() => {
    result = audit_both()
    expect result.exit_code == 0 and result.stderr == ""
    expect result.stdout.starts_with("Press (press.txt): 0 of 1 source flagged\n")
    expect result.stdout.contains("\nSaw (saw.txt): 0 of 1 source flagged\n")
    expect result.stdout.ends_with("\nTotal: 2 of 2 machines audited, 0 of 2 sources flagged\n")
  })
}

test "a flagged source exits with 1, whatever another machine's procedure says" with scenarios {
  with_program(() => {
    result = audit_both(press: "1. Lock out the air and the mains.\n2. Remove the die.\n")
    expect result.exit_code == 1
    expect result.stdout.contains(
      "air     step 1     none        step 2      FLAGGED: check missing"
    )
    expect result.stdout.ends_with("\nTotal: 2 of 2 machines audited, 1 of 2 sources flagged\n")
  })
}

fn expect_only_saw_audited(result: CommandResult, first_line: Str) {
  expect result.exit_code == 2
  expect result.stdout.lines()[0] == first_line
  expect result.stdout.ends_with("\nTotal: 1 of 2 machines audited, 0 of 1 source flagged\n")
}

test "a bad procedure exits with 2, and the other machines are still audited" with scenarios {
  with_program(() => {
    expect_only_saw_audited(
      audit_both(press: ""),
      "Press (press.txt): NOT AUDITED: it has no numbered steps",
    )
    expect_only_saw_audited(
      audit_both(press: "2. a\n1. b"),
      "Press (press.txt): NOT AUDITED: line 2: step 1 follows step 2, but the numbers have to go up",
    )
    expect_only_saw_audited(
      audit_both(press: concat(["1. a", [u8(0xff)]])),
      "Press (press.txt): NOT AUDITED: docs/press.txt: it isn't UTF-8 text",
    )
    expect_only_saw_audited(
      audit_both(plant_text: plant_file.replace("press.txt", "x")),
      "Press (x): NOT AUDITED: docs/x: no such file or folder",
    )
    expect_only_saw_audited(
      audit_both(plant_text: plant_file.replace("press.txt", "../x")),
      "Press (../x): NOT AUDITED: a procedure has to be named as in a.txt or presses/a.txt",
    )
  })
}

test "one machine flagged and another not audited exits with 2, in either order" with scenarios {
  with_program(() => {
    (flagged, broken) = ("1. Remove the guard.\n", "")
    (press, saw) = each((flagged, broken), (broken, flagged))
    result = audit_both(press, saw)
    expect result.exit_code == 2
    expect result.stdout.ends_with("\nTotal: 1 of 2 machines audited, 1 of 1 source flagged\n")
  })
}

test "a bad plant file or command line exits with 2, and prints no report" with scenarios {
  with_program(() => {
    expect audit_both(plant_text: plant_file.replace("Saw", "Press"))
      == refused(`two machines are named "Press"`)
    expect run_command("x docs") == refused("no such file or folder", file: "x")
    expect run_command("plant.json").exit_code == 2
    expect run_command("--help").stdout.contains("lockout-audit PLANT FOLDER")
  })
}

test "a procedure whose work verbs aren't listed is in doubt" with scenarios {
  with_program(() => {
    expect audit_press("1. Swap the die.\n2. Close the air valve.\n3. Verify the air.\n")
      == printed(4, `
        Press (a.txt): 0 of 1 source flagged, IN DOUBT

          Source  Isolation  Zero check  First work  Result
          air     step 2     step 3      none        ok

          Doubts
            No step has a work verb, so nothing could be found to be too late.

          Mentions
            air: step 2 "air", step 3 "air"

          Steps cited
            2. Close the air valve.
            3. Verify the air.

        Total: 1 of 1 machine audited, 0 of 1 source flagged, 1 machine in doubt
        `)
  })
}

test "unnumbered work before the lockout is a doubt" with scenarios {
  with_program(() => {
    procedure = "Step 1: Access\n\nRemove the guard.\n\n"
      + "Step 2: Close the air valve.\nStep 3: Verify the air.\nStep 4: Replace the die.\n"
    expect audit_press(procedure) == printed(4, `
      Press (a.txt): 0 of 1 source flagged, IN DOUBT

        Source  Isolation  Zero check  First work  Result
        air     step 2     step 3      step 4      ok

        Doubts
          The text at line 3 has a work verb, but is in no step.

        Mentions
          air: step 2 "air", step 3 "air"

        Steps cited
          2. Close the air valve.
          3. Verify the air.
          4. Replace the die.

      Total: 1 of 1 machine audited, 0 of 1 source flagged, 1 machine in doubt
      `)
  })
}

test "a work verb in the title, or after the checks, is only a warning" with scenarios {
  with_program(() => {
    procedure = "How to replace the die\n\n10. Close the air valve.\n20. Verify the air.\n\n"
      + "REPLACE THE DIE\n\n25. Remove the guard.\n"
    expect audit_press(procedure) == printed(0, `
      Press (a.txt): 0 of 1 source flagged

        Source  Isolation  Zero check  First work  Result
        air     step 10    step 20     step 25     ok

        Warnings
          The text at line 1 has a work verb, but is in no step.
          The text at line 6 has a work verb, but is in no step.

        Mentions
          air: step 10 "air", step 20 "air"

        Steps cited
          10. Close the air valve.
          20. Verify the air.
          25. Remove the guard.

      Total: 1 of 1 machine audited, 0 of 1 source flagged, 2 warnings
      `)
  })
}

test "a label that lacks its period is a doubt" with scenarios {
  with_program(() => {
    result = audit_press("1. Close the door.\n2 Read the air gauge.\n3. Verify air.\n4. Remove it.")
    expect result.exit_code == 4
    expect result.stdout.contains("Doubts\n    Step 3 follows step 1, so a label may be missing.\n")
  })
}

test "a machine can be both flagged and in doubt, and the flag sets the exit code" with scenarios {
  with_program(() => {
    press = "1. Swap the die.\n2. Close the air valve.\n3. Verify the air.\n"
    saw = "1. Lock out the disconnect.\n2 Read the air gauge.\n"
      + "3. Verify no air.\n4. Replace the blade.\n"
    machines = [
      machine_with("Press", "a.txt", press),
      machine_with("Saw", "b.txt", saw, "{air}, {electrical}"),
    ]
    expect audit_machines(machines) == printed(1, `
      Press (a.txt): 0 of 1 source flagged, IN DOUBT

        Source  Isolation  Zero check  First work  Result
        air     step 2     step 3      none        ok

        Doubts
          No step has a work verb, so nothing could be found to be too late.

        Mentions
          air: step 2 "air", step 3 "air"

        Steps cited
          2. Close the air valve.
          3. Verify the air.

      Saw (b.txt): 1 of 2 sources flagged, IN DOUBT

        Source      Isolation  Zero check  First work  Result
        air         step 1     step 3      step 4      ok
        electrical  step 1     none        step 4      FLAGGED: check missing

        Doubts
          Step 3 follows step 1, so a label may be missing.

        Mentions
          air: step 1 "air", step 3 "air"
          electrical: step 1 "disconnect"

        Steps cited
          1. Lock out the disconnect. 2 Read the air gauge.
          3. Verify no air.
          4. Replace the blade.

      Total: 2 of 2 machines audited, 1 of 3 sources flagged, 2 machines in doubt
      `)
  })
}

test "an undoing verb hides an isolating verb that's inside it" with scenarios {
  with_program(() => {
    procedure = "1. Never close the air valve.\n2. Verify the air.\n3. Replace the die.\n"
    expect audit_press(procedure, verbs: Verbs { undo: ["unlock", "do not", "never close"] })
      == printed(1, `
        Press (a.txt): 1 of 1 source flagged

          Source  Isolation  Zero check  First work  Result
          air     none       step 2      step 3      FLAGGED: isolation missing

          Mentions
            air: step 1 "air", step 2 "air"

          Steps cited
            2. Verify the air.
            3. Replace the die.

        Total: 1 of 1 machine audited, 1 of 1 source flagged
        `)
  })
}

test "a check that comes before the isolation in the same step doesn't count" with scenarios {
  with_program(() => {
    procedure = `
      1. Lock out the disconnect.
      2. Verify no voltage, then close the air valve.
      3. Replace the die.
      `
    expect audit_press(procedure, "{electrical}, {air}") == printed(1, `
      Press (a.txt): 1 of 2 sources flagged

        Source      Isolation  Zero check  First work  Result
        electrical  step 1     step 2      step 3      ok
        air         step 2     none        step 3      FLAGGED: check missing

        Warnings
          Step 2 checks air before it's isolated, so doesn't count.

        Mentions
          electrical: step 1 "disconnect", step 2 "voltage"
          air: step 2 "air"

        Steps cited
          1. Lock out the disconnect.
          2. Verify no voltage, then close the air valve.
          3. Replace the die.

      Total: 1 of 1 machine audited, 1 of 2 sources flagged, 1 warning
      `)
  })
}

test "a tag isn't found in a longer one" with scenarios {
  with_program(() => {
    sources = `{"name": "steam", "phrases": ["V-1"]}, {"name": "water", "phrases": ["valve 1"]}`
    procedure = `
      1. Close V-1-B, P2-V-1 and valve 1.2.
      2. Close the air-line and valve 1.
      3. Verify V-1, valve 1 and the air.
      4. Replace the die.
      `
    expect audit_press(procedure, "{sources}, {air}") == printed(1, `
      Press (a.txt): 1 of 3 sources flagged

        Source  Isolation  Zero check  First work  Result
        steam   none       step 3      step 4      FLAGGED: isolation missing
        water   step 2     step 3      step 4      ok
        air     step 2     step 3      step 4      ok

        Mentions
          steam: step 3 "V-1"
          water: step 2 "valve 1", step 3 "valve 1"
          air: step 2 "air", step 3 "air"

        Steps cited
          2. Close the air-line and valve 1.
          3. Verify V-1, valve 1 and the air.
          4. Replace the die.

      Total: 1 of 1 machine audited, 1 of 3 sources flagged
      `)
  })
}

fn expect_model_report(seed: u64) {
  drawn = drawn_plants.draw(seed)
  for (name, text) in drawn.files() { write_file("{name}", text) }
  expect run_command("plant.json docs")
    == CommandResult { exit_code: drawn.exit_code(), stdout: drawn.report() }
}

test "any plant gets the model's report and exit code" (seed: u64) with scenarios {
  with_program(() => expect_model_report(seed))
}

test "a hundred fixed plants get the model's report, and show every kind of result" with scenarios {
  with_program(() => for seed in 0..100 { expect_model_report(u64(seed)) })

  plants = List.filled_by(100, seed => drawn_plants.draw(u64(seed)))
  reports = plants.map(drawn => drawn.report()).join("")
  for code in [0, 1, 2, 4] { expect plants.any(drawn => drawn.exit_code() == code) }
  for is_under in [true, false] {
    expect plants.any(drawn => drawn.undoes_after_first_work(is_under))
  }

  expect plants.any(drawn => drawn.files()[0].1.contains(`{"name": "gravity"}`))
  for start in ["    Step", "    The text"] {
    expect reports.lines().any(line => line.starts_with(start) and line.contains("may undo"))
  }

  for words in [
    "  ok\n",
    "FLAGGED: check missing",
    "FLAGGED: check too late",
    "FLAGGED: isolation missing\n",
    "isolation missing, check missing",
    "isolation missing, check too late",
    "isolation too late, check missing",
    "isolation too late, check too late",
    "not mentioned in any step",
    "No step has a work verb",
    "1 machine in doubt",
    "2 machines in doubt",
    "Doubts\n    The text at line",
    "Warnings\n    The text at line",
    "a label may be missing",
    "both isolate and check",
    "before it's isolated",
    "onward isn't audited",
  ] {
    expect reports.contains(words)
  }
}
