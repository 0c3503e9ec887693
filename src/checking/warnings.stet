// A warning is what an auditor should read before trusting a result. It never changes a flag or the
// exit code. review.stet gathers a machine's warnings.
pub module

import steps/numbers { Number }
import ./audit { Audit, Finding, MarkedStep }

pub type Warning =
  | work_in_aside(line: Int)
  | mixed_step(number: Number)
  | early_check(source: Size, number: Number)

internal fn mixed_steps(checked: Audit) -> List<Warning> {
  cited = checked.cited_numbers()
  checked.steps.filter_map(step => {
    if is_mixed(step) and cited.has(step.number) { Warning.mixed_step(step.number) } else { none }
  })
}

// A step such as "Lock out the air and verify the ram" is credited with more than it says.
fn is_mixed(step: MarkedStep) -> Bool {
  step.sense.verifies_after_isolating and step.sense.sources.members().size > 1
}

internal fn early_checks(checked: Audit) -> List<Warning> {
  var warnings = List<Warning>()
  for source, finding in checked.findings {
    if early_check(checked.steps, source, finding) is some(number) {
      warnings.push(:early_check(source, number))
    }
  }

  warnings
}

// Returns a check that was passed over, if that may be why the source has none in time.
fn early_check(steps: [MarkedStep], source: Int, finding: Finding) -> Number? {
  if finding.timing(finding.check) is :in_time { return none }
  isolation = try finding.isolation
  so_far = steps[..steps.partition_point(step => step.number <= isolation)]
  so_far.last_where(step => step.does_to(:verify, source) and step.number != finding.check)?.number
}
