// Finds what words can't settle, so that an auditor has to read the procedure. A doubt never
// changes a flag.
pub module

import steps/numbers { Number }
import ./audit { Audit, Finding, MarkedAside, MarkedStep }
import ./source_set { SourceSet }

pub type Doubt =
  | no_work_step
  | work_in_aside(line: Int)
  | skip(number: Number, previous: Number)
  | undone(source: Size, number: Number)
  | undone_in_aside(source: Size, line: Int)

// What an auditor relies on when they file a report unread, besides its flags.
pub spec fn is_beyond_doubt(checked: Audit) -> Bool {
  (any step in checked.steps { step.does(:work) })
    and has_no_early_work_in_asides(checked)
    and has_every_label(checked.steps)
    and undoes_nothing(checked)
}

// No number is left out before a sub-step, or anywhere if the steps count from 0 or 1.
spec fn has_every_label(steps: [MarkedStep]) -> Bool {
  every at in 1..steps.size {
    if steps[at].number.levels.size > 1 or steps[0].number.levels[0] is 0 | 1 {
      steps[at].number.is_next_after(steps[at - 1].number.levels)
    }
  }
}

// Once the steps have begun, no aside says to work until every passing source has been checked.
spec fn has_no_early_work_in_asides(checked: Audit) -> Bool {
  every aside in checked.asides {
    every finding in checked.findings {
      if aside.does(:work) and not finding.is_flagged() and finding.check is some(check) {
        aside.step_above is none or not (aside.step_below is some(below) and below <= check)
      }
    }
  }
}

// No step undoes a passing source within its stretch, and no aside does below such a step.
spec fn undoes_nothing(checked: Audit) -> Bool {
  (every step in checked.steps {
    every source in 0..checked.findings.size {
      if step.does_to(:undo, source) { not needs_isolation_at(checked, source, step.number) }
    }
  })
    and every aside in checked.asides {
      every source in 0..checked.findings.size {
        if aside.undoes(source) and aside.step_above is some(above) {
          not needs_isolation_at(checked, source, above)
        }
      }
    }
}

// The source passes, and this step is in its stretch.
spec fn needs_isolation_at(checked: Audit, source: Int, step: Number) -> Bool {
  checked.findings.get(source) is some(finding)
    and not finding.is_flagged()
    and finding.isolation is some(isolation)
    and isolation <= step
    and not audit.is_after_all_work(step, checked.steps)
}

pub proof fn nothing_is_undone(checked: Audit, source: Int) {
  require 0 <= source < checked.findings.size
  require audit.cites_first_steps(checked.findings[source], checked.steps, source)
  claim if is_beyond_doubt(checked) and not checked.findings[source].is_flagged() {
    audit.stays_isolated(checked, source)
  }

  finding = checked.findings[source]
  if not is_beyond_doubt(checked) or finding.is_flagged() { return }
  isolation = finding.isolation else return
  prove every step in checked.steps {
    if step.does_to(:isolate, source) { isolation <= step.number }
  }

  prove every number: Number {
    needs_isolation_at(checked, source, number)
      or audit.is_outside_stretch(number, checked.steps, source)
  }
}

// Returns the doubts in the order of the report.
pub fn find(checked: Audit) -> List<Doubt> {
  claim result.is_empty() == is_beyond_doubt(checked)

  var doubts = List<Doubt>()
  if not checked.steps.any(step => step.does(:work)) { doubts.push(:no_work_step) }
  doubts.append(work_in_asides(checked))
  doubts.append(skips(checked.steps))
  doubts.append(undoings(checked))
  doubts
}

fn work_in_asides(checked: Audit) -> List<Doubt> {
  claim result.is_empty() == has_no_early_work_in_asides(checked)

  last_check = checked.last_passing_check()
  checked.asides
    .filter(aside => aside.does(:work) and interrupts(aside, last_check))
    .map(aside => Doubt.work_in_aside(aside.line))
}

// Whether the aside comes after the first step's label, and before the last line of this step.
pub fn interrupts(aside: MarkedAside, step: Number?) -> Bool {
  aside.step_above is not none
    and aside.step_below is some(below)
    and step is some(number)
    and below <= number
}

// A mistyped label joins the step above, and so leaves a gap. Steps that begin at a higher number,
// as in 10, 20, 30, may be meant to have gaps, but their sub-steps aren't.
fn skips(steps: [MarkedStep]) -> List<Doubt> {
  claim result.is_empty() == has_every_label(steps)

  var doubts = List<Doubt>()
  for at in 1..steps.size {
    (number, previous) = (steps[at].number, steps[at - 1].number)
    is_counted = number.is_sub_step() or steps[0].number.levels[0] is 0 | 1
    if is_counted and not number.comes_next(previous.levels) {
      doubts.push(:skip(number, previous))
    }
  }

  doubts
}

fn undoings(checked: Audit) -> List<Doubt> {
  claim result.is_empty() == undoes_nothing(checked)

  closing = closing_work(checked.steps)
  var placed = List<(Number, Doubt)>()
  for step in checked.steps {
    if not step.does(:undo) or is_past(step.number, closing) { continue }
    sources = isolated_by(step.number, step.sense.sources, checked.findings)
    placed.append(sources.map(source => (step.number, Doubt.undone(source, step.number))))
  }

  for aside in checked.asides {
    above = aside.step_above else continue
    if not aside.does(:undo) or is_past(above, closing) { continue }
    sources = isolated_by(above, SourceSet.of(aside.marks.mentions), checked.findings)
    placed.append(sources.map(source => (above, Doubt.undone_in_aside(source, aside.line))))
  }

  // The sort is stable, so a step's doubts stay ahead of those about the asides below it.
  placed.sort_by(((number, _)) => number)
  placed.map(((_, doubt)) => doubt)
}

// Returns those of the sources that pass, and were isolated at or before this step.
fn isolated_by(step: Number, sources: SourceSet, findings: [Finding]) -> List<Size> {
  claim result.is_empty() == every source, finding in findings {
    if sources.includes(source) and not finding.is_flagged() {
      not (finding.isolation is some(isolation) and isolation <= step)
    }
  }

  sources.members().filter(source => {
    finding = findings[source]
    not finding.is_flagged() and finding.isolation is some(isolation) and isolation <= step
  })
}

// The steps under a work step are how its work is done. So the work ends with the last work step,
// or with the outermost work step over that one.
fn closing_work(steps: [MarkedStep]) -> Number? {
  claim every number: Number {
    is_past(number, result) == audit.is_after_all_work(number, steps)
  }

  work = steps.filter_map(step => if step.does(:work) { step.number } else { none })
  last = try work.max()
  closing = try work.filter(number => number == last or number.is_over(last)).min()
  prove any step in steps { step.does(:work) and step.number == closing }
  prove every step in steps {
    if step.does(:work) {
      step.number <= last and (closing <= step.number or not step.number.is_over(last))
    }
  }

  prove every number: Number {
    every step in steps {
      if step.does(:work) and is_past(number, closing) { is_past(number, step.number) }
    }
  } by {
    is_past_earlier_work(number, step.number, closing, last)
  }

  closing
}

proof fn is_past_earlier_work(step: Number, work: Number, closing: Number, last: Number) {
  require closing == last or closing.is_over(last)
  require work <= last and (closing <= work or not work.is_over(last))
  claim if is_past(step, closing) { is_past(step, work) }
}

// Whether this step comes after the work step and all those under it.
fn is_past(step: Number, work: Number?) -> Bool {
  work is some(number) and number < step and not number.is_over(step)
}
