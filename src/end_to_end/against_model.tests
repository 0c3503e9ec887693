// The whole report and the exit code, against those of the model in drawn_plants.tests.
import server/scenarios { CommandResult, run_command, write_file }
import /src/main { with_program }
import ./drawn_plants

fn expect_model_report(seed: u64) {
  drawn = drawn_plants.draw(seed)
  for (name, text) in drawn.files() { write_file("{name}", text) }
  expect run_command("plant.json docs")
    == CommandResult { exit_code: drawn.exit_code(), stdout: drawn.report() }
}

test "any plant gets the model's report and exit code" (seed: u64) with scenarios {
  with_program(() => expect_model_report(seed))
}

test "a hundred fixed plants get the model's report, and show every kind of result" with scenarios {
  with_program(() => for seed in 0..100 { expect_model_report(u64(seed)) })

  plants = List.filled_by(100, seed => drawn_plants.draw(u64(seed)))
  reports = plants.map(drawn => drawn.report()).join("")
  for code in [0, 1, 2, 4] { expect plants.any(drawn => drawn.exit_code() == code) }
  expect plants.any(drawn => drawn.undoes_during_work(:under_opening_step))
  expect plants.any(drawn => drawn.undoes_during_work(:further_on))
  expect plants.any(drawn => drawn.files()[0].1.contains(`{"name": "gravity"}`))
  for start in ["    Step", "    The text"] {
    expect reports.lines().any(line => line.starts_with(start) and line.contains("may undo"))
  }

  for words in [
    "  ok\n",
    "FLAGGED: check missing",
    "FLAGGED: check too late",
    "FLAGGED: isolation missing\n",
    "isolation missing, check missing",
    "isolation missing, check too late",
    "isolation too late, check missing",
    "isolation too late, check too late",
    "not mentioned in any step",
    "No step has a work verb",
    "1 machine in doubt",
    "2 machines in doubt",
    "Doubts\n    The text at line",
    "Warnings\n    The text at line",
    "a label may be missing",
    "both isolate and check",
    "before it's isolated",
    "onward isn't audited",
  ] {
    expect reports.contains(words)
  }
}
