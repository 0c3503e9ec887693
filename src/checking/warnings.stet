// Finds what an auditor should read before trusting a result. A warning never changes a flag.
pub module

import steps/numbers { Number }
import ./audit { Audit, Finding, MarkedStep }
import ./doubts

pub type Warning =
  | work_in_aside(line: Int)
  | mixed_step(number: Number)
  | early_check(source: Size, number: Number)

pub fn find(checked: Audit) -> List<Warning> {
  var warnings = List<Warning>()
  last_check = checked.last_passing_check()
  for aside in checked.asides {
    if aside.does(:work) and not doubts.interrupts(aside, last_check) {
      warnings.push(:work_in_aside(aside.line))
    }
  }

  cited = checked.cited_numbers()
  for step in checked.steps {
    if cited.has(step.number) and is_mixed(step) { warnings.push(:mixed_step(step.number)) }
  }

  for source, finding in checked.findings {
    if early_check(checked.steps, source, finding) is some(number) {
      warnings.push(:early_check(source, number))
    }
  }

  warnings
}

// A step such as "Lock out the air and verify the ram" is credited with more than it says.
fn is_mixed(step: MarkedStep) -> Bool {
  step.sense.verifies_after_isolating and step.sense.sources.members().size > 1
}

// Returns a check that was passed over, if that may be why the source has none in time.
fn early_check(steps: [MarkedStep], source: Int, finding: Finding) -> Number? {
  if finding.timing(finding.check) is :in_time { return none }
  isolation = try finding.isolation
  so_far = steps[..steps.partition_point(step => step.number <= isolation)]
  so_far.last_where(step => step.does_to(:verify, source) and step.number != finding.check)?.number
}
