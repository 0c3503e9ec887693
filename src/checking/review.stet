// Finds a machine's doubts and warnings, once, for the report and the exit code to share.
pub module

import steps/numbers { Number }
import ./audit { Audit, MarkedAside }
import ./doubts { Doubt }
import ./warnings { Warning }

// An audit, with its doubts and its warnings in the order of the report.
pub type Review {
  pub readonly checked: Audit,
  pub readonly doubts: List<Doubt>,
  pub readonly warnings: List<Warning>,
}
  claim @doubts.is_empty() == doubts.is_beyond_doubt(@checked)

pub fn Review.of(take checked: Audit) -> Review {
  claim result.checked == old checked

  (early_work, other_work) = work_in_asides(checked)
  Review {
    doubts: doubts.missing_work(checked.steps)
      + early_work
      + doubts.skips(checked.steps)
      + doubts.undoings(checked),
    warnings: other_work + warnings.mixed_steps(checked) + warnings.early_checks(checked),
    checked,
  }
}

// Work in an aside has no number, so it can't flag a source. It's a doubt if it comes after the
// steps begin and before some passing source has been checked, and otherwise it's a warning.
fn work_in_asides(checked: Audit) -> (List<Doubt>, List<Warning>) {
  claim result.0.is_empty() == doubts.has_no_early_work_in_asides(checked)

  last_check = last_passing_check(checked)
  var early = List<Doubt>(), other = List<Warning>()
  for at, aside in checked.asides {
    invariant early.is_empty() == every above in checked.asides[..at] {
      not (above.does(:work) and interrupts(above, last_check))
    }

    if not aside.does(:work) { continue }
    if interrupts(aside, last_check) {
      early.push(:work_in_aside(aside.line))
    } else {
      other.push(:work_in_aside(aside.line))
    }
  }

  (early, other)
}

// Returns the number of the last step that's the check of a source that passes.
fn last_passing_check(checked: Audit) -> Number? {
  claim every finding in checked.findings {
    if not finding.is_flagged() and finding.check is some(check) {
      result is some(last) and check <= last
    }
  }

  claim result is none
    or any finding in checked.findings { not finding.is_flagged() and finding.check == result }

  checked.findings
    .filter_map(finding => if finding.is_flagged() { none } else { finding.check })
    .max()
}

// Whether the aside comes after the first step's label, and before the last line of this step.
fn interrupts(aside: MarkedAside, step: Number?) -> Bool {
  aside.step_above is not none
    and aside.step_below is some(below)
    and step is some(number)
    and below <= number
}
