// The command: it reads the files, passes them through the layers, and prints the report.
import cli
import io
import plant { Machine, Plant }
import report { Outcome }
import steps
import system
import checking/audit
import checking/doubts
import checking/review { Review }
import checking/stretch

// Flags each energy source that a lockout procedure doesn't isolate and check before the work.
data Options {
  plant: cli.File,   // the JSON file that lists the verbs, machines and energy sources
  folder: cli.File,  // the folder that holds the procedures
}

Options is cli.Cli { plant as "PLANT", folder as "FOLDER" }

const all_passed: u8 = 0
const some_flagged: u8 = 1
const bad_input: u8 = 2
const output_lost: u8 = 3
const some_in_doubt: u8 = 4

fn main() -> u8 {
  // Once a plant file has been accepted, the exit code is that of its audit.
  claim after plant.parse(_) returned parsed {
    any audit_plant(listed, _) returned code { listed == parsed and result == code }
  }

  options = cli.read<Options>("lockout-audit") catch e { return cli.report(e) }
  listed = plant.parse(io.read_text(options.plant.path())) catch e {
    return match e {
      io.Error(error) => complain(bad_input, error.unquoted())
      plant.Invalid(invalid) => complain(bad_input, "{options.plant.text()}: {invalid.message}")
    }
  }

  audit_plant(listed, options.folder.path())
}

spec fn is_safe(machine: Machine, outcome: Outcome) -> Bool {
  outcome is :audited(Review { checked, .. })
    and doubts.is_beyond_doubt(checked)
    and every source in 0..machine.sources.size {
      audit.is_made_safe(checked.steps, source) and stretch.stays_isolated(checked, source)
    }
}

// Prints the report, and returns the exit code.
fn audit_plant(listed: Plant, folder: Path) -> u8 {
  // Success means that every listed machine was audited, that none is in doubt, that every one of
  // its sources is made safe and stays so through the work, and that printing didn't fail.
  claim if result == 0 {
    every machine in listed.machines {
      any audit_machine(audited, rules, from) returned outcome {
        audited == machine and rules == listed and from == folder and is_safe(machine, outcome)
      }
    }
  }

  claim if result == 0 { io.write_stdout returned _ }

  var outcomes = List<Outcome>(), text = ""
  for at, machine in listed.machines {
    invariant outcomes.size == at and every i in 0..at {
      any audit_machine(audited, rules, from) returned outcome {
        audited == listed.machines[i]
          and rules == listed
          and from == folder
          and outcome == outcomes[i]
      }
    }

    outcome = audit_machine(machine, listed, folder)
    text.add(report.section(machine, outcome))
    outcomes.push(outcome)
  }

  text.add(report.totals(outcomes))
  io.write_stdout(text) catch e {
    return complain(output_lost, "the report is incomplete: {e.unquoted()}")
  }

  exit_code(outcomes)
}

// A bad procedure only stops its own machine's audit.
fn audit_machine(machine: Machine, listed: Plant, folder: Path) -> Outcome {
  claim if result is :audited(Review { checked, .. }) {
    checked.findings.size == machine.sources.size and every source, finding in checked.findings {
      finding.is_flagged() == not audit.is_made_safe(checked.steps, source)
    }
  }

  claim if result is :audited(Review { checked, .. }) and doubts.is_beyond_doubt(checked) {
    every source, finding in checked.findings {
      finding.is_flagged() or stretch.stays_isolated(checked, source)
    }
  }

  // The steps that are audited are those of the machine's own file, with its own sources.
  claim if result is :audited(Review { checked, .. }) {
    any audit.run(_, used_verbs, sources) returned found {
      found == checked and used_verbs == listed.verbs and sources == machine.sources
    }
  }

  claim before audit.run(procedure, _, _) { steps.parse returned procedure }
  claim before steps.parse(text, headings) {
    io.read_text returned text and headings == listed.headings()
  }

  claim before io.read_text(path, _) { folder.inside(machine.procedure) == path }

  path = folder.inside(machine.procedure)
    else return :not_audited("a procedure has to be named as in a.txt or presses/a.txt")
  text = io.read_text(path) catch e { return :not_audited(e.unquoted()) }
  procedure = steps.parse(text, listed.headings()) catch e { return :not_audited(e.message()) }
  checked = audit.run(procedure, listed.verbs, machine.sources) catch _ {
    return :not_audited("its phrases are too many to search for")
  }

  prove every source, finding in checked.findings {
    if doubts.is_beyond_doubt(checked) and not finding.is_flagged() {
      stretch.stays_isolated(checked, source)
    }
  } by {
    stretch.nothing_is_undone(checked, source)
  }

  :audited(Review.of(checked))
}

fn exit_code(outcomes: [Outcome]) -> u8 {
  // Success means that every machine was audited, no source is flagged, and no machine is in doubt.
  claim (result == 0) == every outcome in outcomes {
    outcome is :audited(Review { checked, .. })
      and doubts.is_beyond_doubt(checked)
      and every finding in checked.findings { not finding.is_flagged() }
  }

  // A doubt never hides a flag.
  claim (result == 0 or result == 4) == every outcome in outcomes {
    outcome is :audited(Review { checked, .. })
      and every finding in checked.findings { not finding.is_flagged() }
  }

  // A flag never hides that some other machine wasn't audited.
  claim (result == 2) == any outcome in outcomes { outcome is :not_audited(_) }
  claim result is 0 | 1 | 2 | 4

  if outcomes.any(outcome => outcome is :not_audited(_)) { return bad_input }
  is_flagged = outcomes.any(outcome => {
    outcome is :audited(Review { checked, .. })
      and checked.findings.any(finding => finding.is_flagged())
  })

  if is_flagged { return some_flagged }
  if outcomes.any(outcome => outcome.is_in_doubt()) { some_in_doubt } else { all_passed }
}

fn complain(code: u8, message: Str) -> u8 {
  io.report(code, "lockout-audit: {system.unquoted_line(message)}")
}
