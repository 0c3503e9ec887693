// Finds what words can't settle, so that an auditor has to read the procedure. A doubt never
// changes a flag.
pub module

import steps { Aside }
import steps/numbers { Number }
import ./audit { Audit, Finding, MarkedStep }

pub type Doubt =
  | no_work_step
  | work_outside_steps(line: Int)
  | skip(number: Number, previous: Number)
  | undone(source: Size, number: Number)

// What an auditor relies on when they file a report unread, besides its flags.
pub spec fn is_beyond_doubt(checked: Audit) -> Bool {
  (any step in checked.steps { step.does(:work) })
    and has_no_stray_work(checked)
    and has_every_label(checked.steps)
    and every step in checked.steps { undoes_nothing(step, checked.findings) }
}

// No number is left out before a sub-step, or anywhere if the steps count from 0 or 1.
spec fn has_every_label(steps: [MarkedStep]) -> Bool {
  every at in 1..steps.size {
    if steps[at].number.levels.size > 1 or steps[0].number.levels[0] is 0 | 1 {
      steps[at].number.is_next_after(steps[at - 1].number.levels)
    }
  }
}

// Once the steps have begun, no unnumbered work comes until every passing source has been checked.
spec fn has_no_stray_work(checked: Audit) -> Bool {
  every aside in checked.work_asides {
    every finding in checked.findings {
      if not finding.is_flagged() and finding.check is some(check) {
        aside.step_above is none or not (aside.step_below is some(below) and below <= check)
      }
    }
  }
}

// A step only undoes a passing source before its isolation, or after the first work step and all
// the steps under it.
spec fn undoes_nothing(step: MarkedStep, findings: [Finding]) -> Bool {
  every source, finding in findings {
    if step.does_to(:undo, source) and not finding.is_flagged() {
      (finding.isolation is some(isolation) and step.number < isolation)
        or (finding.first_work is some(work)
          and step.number > work
          and not work.is_over(step.number))
    }
  }
}

pub proof fn nothing_is_undone(checked: Audit, source: Int) {
  require 0 <= source < checked.findings.size
  require audit.cites_first_steps(checked.findings[source], checked.steps, source)
  claim if is_beyond_doubt(checked) and not checked.findings[source].is_flagged() {
    audit.stays_isolated(checked.steps, source)
  }

  finding = checked.findings[source]
  if not is_beyond_doubt(checked) or finding.is_flagged() { return }
  isolation = finding.isolation else return
  prove every step in checked.steps {
    if step.does_to(:isolate, source) { isolation <= step.number }
  }

  prove every step in checked.steps {
    if step.does_to(:undo, source) and isolation <= step.number {
      finding.first_work is some(work) and work < step.number and not work.is_over(step.number)
    }
  }

  prove if finding.first_work is some(work) {
    any step in checked.steps { step.does(:work) and step.number == work }
  }
}

// Returns the doubts in the order of the report.
pub fn find(checked: Audit) -> List<Doubt> {
  claim result.is_empty() == is_beyond_doubt(checked)

  var doubts = List<Doubt>()
  if not checked.steps.any(step => step.does(:work)) { doubts.push(:no_work_step) }
  doubts.append(stray_work(checked))
  doubts.append(skips(checked.steps))
  for step in checked.steps { doubts.append(undoings(step, checked.findings)) }
  doubts
}

fn stray_work(checked: Audit) -> List<Doubt> {
  claim result.is_empty() == has_no_stray_work(checked)

  last_check = checked.last_passing_check()
  checked.work_asides
    .filter(aside => interrupts(aside, last_check))
    .map(aside => Doubt.work_outside_steps(aside.line))
}

// Whether the aside comes after the first step's label, and before the last line of this step.
pub fn interrupts(aside: Aside, step: Number?) -> Bool {
  aside.step_above is not none
    and aside.step_below is some(below)
    and step is some(number)
    and below <= number
}

// A mistyped label joins the step above, and so leaves a gap. Steps that begin at a higher number,
// as in 10, 20, 30, may be meant to have gaps, but their sub-steps aren't.
fn skips(steps: [MarkedStep]) -> List<Doubt> {
  claim result.is_empty() == has_every_label(steps)

  var doubts = List<Doubt>()
  for at in 1..steps.size {
    (number, previous) = (steps[at].number, steps[at - 1].number)
    is_counted = number.is_sub_step() or steps[0].number.levels[0] is 0 | 1
    if is_counted and not number.comes_next(previous.levels) {
      doubts.push(:skip(number, previous))
    }
  }

  doubts
}

fn undoings(step: MarkedStep, findings: [Finding]) -> List<Doubt> {
  claim result.is_empty() == undoes_nothing(step, findings)

  if not step.does(:undo) { return [] }
  step.sense.sources.sorted.value
    .filter(source => needs_isolation_at(findings[source], step.number))
    .map(source => Doubt.undone(source, step.number))
}

// A source's pass rests on every step from its isolation through the first work step, and on the
// steps under that one, which are how its work is done.
fn needs_isolation_at(finding: Finding, step: Number) -> Bool {
  if finding.is_flagged() { return false }
  isolation = finding.isolation else return false
  work = finding.first_work else return isolation <= step
  isolation <= step <= work or work.is_over(step)
}
