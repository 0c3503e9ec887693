// A source's stretch is the part of a procedure in which it has to stay isolated. It runs from the
// source's isolation through the last work step, and takes in every step under any work step. With
// no work step, it runs to the end. An aside is in it if the nearest step above the aside is.
pub module

import steps/numbers { Number }
import ./audit { Audit, Finding, MarkedStep }
import ./source_set { SourceSet }

// What a worker relies on: once a step has isolated the source, no text undoes that until all
// the work is done, whether it's a step or an aside.
pub spec fn stays_isolated(checked: Audit, source: Int) -> Bool {
  (every step in checked.steps {
    if step.does_to(:undo, source) { is_outside_stretch(step.number, checked.steps, source) }
  })
    and every aside in checked.asides {
      if aside.undoes(source) and aside.step_above is some(above) {
        is_outside_stretch(above, checked.steps, source)
      }
    }
}

spec fn is_outside_stretch(number: Number, steps: [MarkedStep], source: Int) -> Bool {
  is_after_all_work(number, steps) or every step in steps {
    if step.does_to(:isolate, source) { number < step.number }
  }
}

// There's a work step, and this step is below every one, and under none.
spec fn is_after_all_work(number: Number, steps: [MarkedStep]) -> Bool {
  (any step in steps { step.does(:work) }) and every step in steps {
    if step.does(:work) { step.number < number and not step.number.is_over(number) }
  }
}

// No step undoes a passing source within its stretch, and no aside does below such a step.
pub spec fn undoes_nothing(checked: Audit) -> Bool {
  (every step in checked.steps {
    every source in 0..checked.findings.size {
      if step.does_to(:undo, source) { not needs_isolation_at(checked, source, step.number) }
    }
  })
    and every aside in checked.asides {
      every source in 0..checked.findings.size {
        if aside.undoes(source) and aside.step_above is some(above) {
          not needs_isolation_at(checked, source, above)
        }
      }
    }
}

// The source passes, and this step is in its stretch.
pub spec fn needs_isolation_at(checked: Audit, source: Int, step: Number) -> Bool {
  checked.findings.get(source) is some(finding)
    and not finding.is_flagged()
    and finding.isolation is some(isolation)
    and isolation <= step
    and not is_after_all_work(step, checked.steps)
}

// The rule for doubts, which goes by the findings, gives a worker what they rely on.
pub proof fn nothing_is_undone(checked: Audit, source: Int) {
  require 0 <= source < checked.findings.size
  require audit.cites_first_steps(checked.findings[source], checked.steps, source)
  claim if undoes_nothing(checked) and not checked.findings[source].is_flagged() {
    stays_isolated(checked, source)
  }

  finding = checked.findings[source]
  if not undoes_nothing(checked) or finding.is_flagged() { return }
  isolation = finding.isolation else return
  prove every step in checked.steps {
    if step.does_to(:isolate, source) { isolation <= step.number }
  }

  prove every number: Number {
    needs_isolation_at(checked, source, number) or is_outside_stretch(number, checked.steps, source)
  }
}

// The stretches of the sources that pass. Each begins at its own isolation, and all end together.
pub type Stretches { findings: [Finding], closing_work: Number? }

pub spec fn Stretches.has(self, source: Int, step: Number) -> Bool {
  @findings.get(source) is some(finding)
    and has_begun(finding, step)
    and not is_past(step, @closing_work)
}

pub fn Stretches.of(checked: Audit) -> Stretches {
  claim every source: Int {
    every step: Number {
      result.has(source, step) == needs_isolation_at(checked, source, step)
    }
  }

  Stretches { findings: checked.findings, closing_work: closing_work(checked.steps) }
}

// Returns those of the sources whose stretch has this step.
pub fn Stretches.sources_at(self, step: Number, sources: SourceSet) -> List<Size> {
  claim result.is_empty()
    == every source: Int { not (sources.includes(source) and @has(source, step)) }

  if is_past(step, @closing_work) { return [] }
  sources.members().filter(source => has_begun(@findings[source], step))
}

// Whether the source passes, and its stretch begins at or before this step.
fn has_begun(finding: Finding, step: Number) -> Bool {
  not finding.is_flagged() and finding.isolation is some(isolation) and isolation <= step
}

// Returns the step that ends every stretch, along with its sub-steps. Those are how its work is
// done, so it's the last work step, or else the outermost work step over that one.
fn closing_work(steps: [MarkedStep]) -> Number? {
  claim every number: Number { is_past(number, result) == is_after_all_work(number, steps) }

  work = steps.filter_map(step => if step.does(:work) { step.number } else { none })
  last = try work.max()
  closing = try work.filter(number => number == last or number.is_over(last)).min()
  prove any step in steps { step.does(:work) and step.number == closing }
  prove every step in steps {
    if step.does(:work) {
      step.number <= last and (closing <= step.number or not step.number.is_over(last))
    }
  }

  prove every number: Number {
    every step in steps {
      if step.does(:work) and is_past(number, closing) { is_past(number, step.number) }
    }
  } by {
    is_past_earlier_work(number, step.number, closing, last)
  }

  closing
}

proof fn is_past_earlier_work(step: Number, work: Number, closing: Number, last: Number) {
  require closing == last or closing.is_over(last)
  require work <= last and (closing <= work or not work.is_over(last))
  claim if is_past(step, closing) { is_past(step, work) }
}

// Whether this step comes after the work step and all those under it.
fn is_past(step: Number, work: Number?) -> Bool {
  work is some(number) and number < step and not number.is_over(step)
}
