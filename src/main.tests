// The command line and the exit codes. These tests run the real main on a simulated machine, as do
// those in end_to_end/, which has a file for each group of rules.
import server/scenarios { CommandResult, run_command, write_file }
import ./end_to_end/helpers { audit_machines, machine_naming, machine_with, printed, refused }

// The disk starts empty.
pub fn with_program(scene: fn()) { scenarios.run(main, autostart: false, scene) }

const plant_file = `
  {
    "verbs": {"isolate": ["lock out"], "verify": ["verify"], "work": ["remove"]},
    "machines": [
      {"name": "Press", "procedure": "press.txt", "sources": [{"name": "air", "phrases": ["air"]}]},
      {"name": "Saw", "procedure": "saw.txt", "sources": [{"name": "mains", "phrases": ["mains"]}]}
    ]
  }
  `

const passing_press = "1. Lock out and verify the air.\n2. Remove the die.\n"
const passing_saw = "1. Lock out the mains.\n2. Verify the mains.\n3. Remove the blade.\n"

fn audit_both(
  press: [u8] = passing_press,
  saw: [u8] = passing_saw,
  plant_text: Str = plant_file,
) -> CommandResult {
  write_file("plant.json", plant_text)
  write_file("docs/press.txt", press)
  write_file("docs/saw.txt", saw)
  run_command("plant.json docs")
}

test "a clean plant exits with 0" with scenarios {
  with_program(() => {
    result = audit_both()
    expect result.exit_code == 0 and result.stderr == ""
    expect result.stdout.starts_with("Press (press.txt): 0 of 1 source flagged\n")
    expect result.stdout.contains("\nSaw (saw.txt): 0 of 1 source flagged\n")
    expect result.stdout.ends_with("\nTotal: 2 of 2 machines audited, 0 of 2 sources flagged\n")
  })
}

test "a flagged source exits with 1, whatever another machine's procedure says" with scenarios {
  with_program(() => {
    result = audit_both(press: "1. Lock out the air and the mains.\n2. Remove the die.\n")
    expect result.exit_code == 1
    expect result.stdout.contains(
      "air     step 1     none        step 2      FLAGGED: check missing"
    )
    expect result.stdout.ends_with("\nTotal: 2 of 2 machines audited, 1 of 2 sources flagged\n")
  })
}

fn expect_only_saw_audited(result: CommandResult, first_line: Str) {
  expect result.exit_code == 2
  expect result.stdout.lines()[0] == first_line
  expect result.stdout.ends_with("\nTotal: 1 of 2 machines audited, 0 of 1 source flagged\n")
}

test "a bad procedure exits with 2, and the other machines are still audited" with scenarios {
  with_program(() => {
    expect_only_saw_audited(
      audit_both(press: ""),
      "Press (press.txt): NOT AUDITED: it has no numbered steps",
    )
    expect_only_saw_audited(
      audit_both(press: "2. a\n1. b"),
      "Press (press.txt): NOT AUDITED: line 2: step 1 follows step 2, but the numbers have to go up",
    )
    expect_only_saw_audited(
      audit_both(press: concat(["1. a", [u8(0xff)]])),
      "Press (press.txt): NOT AUDITED: docs/press.txt: it isn't UTF-8 text",
    )
    expect_only_saw_audited(
      audit_both(plant_text: plant_file.replace("press.txt", "x")),
      "Press (x): NOT AUDITED: docs/x: no such file or folder",
    )
    expect_only_saw_audited(
      audit_both(plant_text: plant_file.replace("press.txt", "../x")),
      "Press (../x): NOT AUDITED: a procedure has to be named as in a.txt or presses/a.txt",
    )
  })
}

test "one machine flagged and another not audited exits with 2, in either order" with scenarios {
  with_program(() => {
    (flagged, broken) = ("1. Remove the guard.\n", "")
    (press, saw) = each((flagged, broken), (broken, flagged))
    result = audit_both(press, saw)
    expect result.exit_code == 2
    expect result.stdout.ends_with("\nTotal: 1 of 2 machines audited, 1 of 1 source flagged\n")
  })
}

test "a bad plant file or command line exits with 2, and prints no report" with scenarios {
  with_program(() => {
    expect audit_both(plant_text: plant_file.replace("Saw", "Press"))
      == refused(`two machines are named "Press"`)
    expect run_command("x docs") == refused("no such file or folder", file: "x")
    expect run_command("plant.json").exit_code == 2
    expect run_command("--help").stdout.contains("lockout-audit PLANT FOLDER")
  })
}

test "a procedure may be in a subfolder, and each machine that isn't audited says why"
    with scenarios {
  with_program(() => {
    passing = "1. Lock out and verify the air.\n2. Replace the die.\n"
    machines = [
      machine_with("Press", "presses/a.txt", passing),
      machine_with("Saw", "b.txt", "Lock out the air.\n"),
      machine_naming("Lathe", "../plant.json"),
      machine_naming("Drill", "c.txt"),
    ]
    expect audit_machines(machines) == printed(2, `
      Press (presses/a.txt): 0 of 1 source flagged

        Source  Isolation  Zero check  First work  Result
        air     step 1     step 1      step 2      ok

        Mentions
          air: step 1 "air"

        Steps cited
          1. Lock out and verify the air.
          2. Replace the die.

      Saw (b.txt): NOT AUDITED: it has no numbered steps

      Lathe (../plant.json): NOT AUDITED: a procedure has to be named as in a.txt or presses/a.txt

      Drill (c.txt): NOT AUDITED: docs/c.txt: no such file or folder

      Total: 1 of 4 machines audited, 0 of 1 source flagged
      `)
  })
}
