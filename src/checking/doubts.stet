// A doubt is what words can't settle, so that an auditor has to read the procedure. It never
// changes a flag. review.stet gathers a machine's doubts.
pub module

import steps/numbers { Number }
import ./audit { Audit, MarkedStep }
import ./passages { Passage }
import ./stretch { Stretches }

pub type Doubt =
  | no_work_step
  | work_in_aside(line: Int)
  | skip(number: Number, previous: Number)
  | undone(source: Size, number: Number)
  | undone_in_aside(source: Size, line: Int)

// What an auditor relies on when they file a report unread, besides its flags.
pub spec fn is_beyond_doubt(checked: Audit) -> Bool {
  (any step in checked.steps { step.does(:work) })
    and has_no_early_work_in_asides(checked)
    and has_every_label(checked.steps)
    and stretch.undoes_nothing(checked)
}

// No number is left out before a sub-step, or anywhere if the steps count from 0 or 1.
spec fn has_every_label(steps: [MarkedStep]) -> Bool {
  every at in 1..steps.size {
    if steps[at].number.levels.size > 1 or steps[0].number.levels[0] is 0 | 1 {
      steps[at].number.is_next_after(steps[at - 1].number.levels)
    }
  }
}

// Once the steps have begun, no aside says to work until every passing source has been checked.
internal spec fn has_no_early_work_in_asides(checked: Audit) -> Bool {
  every aside in checked.asides {
    every finding in checked.findings {
      if aside.does(:work) and not finding.is_flagged() and finding.check is some(check) {
        aside.step_above is none or not (aside.step_below is some(below) and below <= check)
      }
    }
  }
}

internal fn missing_work(steps: [MarkedStep]) -> List<Doubt> {
  if steps.any(step => step.does(:work)) { [] } else { [:no_work_step] }
}

// A mistyped label joins the step above, and so leaves a gap. Steps that begin at a higher number,
// as in 10, 20, 30, may be meant to have gaps, but their sub-steps aren't.
internal fn skips(steps: [MarkedStep]) -> List<Doubt> {
  claim result.is_empty() == has_every_label(steps)

  var doubts = List<Doubt>()
  for at in 1..steps.size {
    (number, previous) = (steps[at].number, steps[at - 1].number)
    is_counted = number.is_sub_step() or steps[0].number.levels[0] is 0 | 1
    if is_counted and not number.comes_next(previous.levels) {
      doubts.push(:skip(number, previous))
    }
  }

  doubts
}

internal fn undoings(checked: Audit) -> List<Doubt> {
  claim result.is_empty() == stretch.undoes_nothing(checked)

  stretches = Stretches.of(checked)
  var doubts = List<Doubt>()
  page = passages.in_order(checked)
  for at, passage in page {
    invariant doubts.is_empty() == every i in 0..at { is_harmless(page[i], checked) }

    if passage.does(:undo) and passage.place() is some(place) {
      sources = stretches.sources_at(place, passage.sources())
      doubts.append(sources.map(source => undoing(source, passage)))
    }
  }

  doubts
}

spec fn is_harmless(passage: Passage, checked: Audit) -> Bool {
  every source: Int {
    if passage.does(:undo) and passage.names(source) and passage.place() is some(place) {
      not stretch.needs_isolation_at(checked, source, place)
    }
  }
}

fn undoing(source: Size, passage: Passage) -> Doubt {
  match passage {
    :step(step) => :undone(source, step.number)
    :aside(aside) => :undone_in_aside(source, aside.line)
  }
}
