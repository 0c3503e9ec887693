// The command: it reads the files, passes them through the layers, and prints the report.
import cli
import io
import plant { Machine, Plant, Verbs }
import report { Outcome }
import steps
import system
import checking/audit

// Flags each energy source that a lockout procedure doesn't isolate and check before the work.
data Options {
  plant: cli.File,   // the JSON file that lists the verbs, machines and energy sources
  folder: cli.File,  // the folder that holds the procedures
}

Options is cli.Cli { plant as "PLANT", folder as "FOLDER" }

const all_passed: u8 = 0
const some_flagged: u8 = 1
const bad_input: u8 = 2
const output_lost: u8 = 3

fn main() -> u8 {
  options = cli.read<Options>("lockout-audit") catch e { return cli.report(e) }
  listed = plant.parse(io.read_text(options.plant.path())) catch e {
    return match e {
      io.Error(error) => complain(bad_input, error.unquoted())
      plant.Invalid(invalid) => complain(bad_input, "{options.plant.text()}: {invalid.message}")
    }
  }

  var outcomes = List<Outcome>(), text = ""
  for machine in listed.machines {
    outcome = audit_machine(machine, listed.verbs, options.folder.path())
    text.add(report.section(machine, outcome))
    outcomes.push(outcome)
  }

  text.add(report.totals(outcomes))
  io.write_stdout(text) catch e {
    return complain(output_lost, "the report is incomplete: {e.unquoted()}")
  }

  exit_code(outcomes)
}

// A bad procedure only stops its own machine's audit.
fn audit_machine(machine: Machine, verbs: Verbs, folder: Path) -> Outcome {
  path = folder.inside(machine.procedure)
    else return :not_audited("a procedure has to be named as in a.txt or presses/a.txt")
  text = io.read_text(path) catch e { return :not_audited(e.unquoted()) }
  procedure = steps.parse(text) catch e { return :not_audited(e.message()) }
  checked = audit.run(procedure, verbs, machine.sources) catch _ {
    return :not_audited("its phrases are too many to search for")
  }

  :audited(checked)
}

fn exit_code(outcomes: [Outcome]) -> u8 {
  // Success means that every machine was audited, and that none of its sources is flagged.
  claim (result == 0) == every outcome in outcomes {
    outcome is :audited(checked) and every finding in checked.findings { not finding.is_flagged() }
  }

  // A flag never hides that some other machine wasn't audited.
  claim (result == 2) == any outcome in outcomes { outcome is :not_audited(_) }
  claim result <= 2

  if outcomes.any(outcome => outcome is :not_audited(_)) { return bad_input }
  is_flagged = outcomes.any(outcome => {
    outcome is :audited(checked) and checked.findings.any(finding => finding.is_flagged())
  })

  if is_flagged { some_flagged } else { all_passed }
}

fn complain(code: u8, message: Str) -> u8 {
  io.report(code, "lockout-audit: {system.unquoted_line(message)}")
}
