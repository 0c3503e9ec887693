// Splits a written procedure into numbered steps.
pub module

import wording
import ./labels { Numbering }
import ./lines { TidyLine }
import ./numbers { Number }

// `text` is what follows the number, normalized, so that a phrase can wrap over lines.
// `over` has the positions of the steps that are over this one, with the nearest last.
pub data Step { number: Number, text: Text, over: List<Size> = [] }

// An aside is a paragraph that's in no step, such as a title. `line` is the line that it starts on.
// It has the steps on each side, since line numbers can't tell what comes first where a break isn't
// counted.
pub data Aside { line: Int, text: Text, step_above: Number?, step_below: Number? }

// The part of a procedure that's audited.
pub type Procedure {
  pub readonly steps: List<Step>,
  pub readonly asides: List<Aside>,
  pub readonly restore_line: Int? = none,  // that of the return-to-service heading which ends it
}
  // A number names exactly one step, and a lower number always means an earlier step.
  claim every j in 0..@steps.size {
    every i in 0..j { @steps[i].number < @steps[j].number }
  }

  claim every at, step in @steps {
    lists_all_over(step.over, step.number, numbers_of(@steps[..at]))
  }

spec fn numbers_of(steps: [Step]) -> [Number] { steps.map(step => step.number) }

// These are the positions of just the steps that are over this number, in order.
pub spec fn lists_all_over(over: [Size], number: Number, above: [Number]) -> Bool {
  (every at in over { at < above.size and above[at].is_over(number) })
    and (every at, other in above {
      if other.is_over(number) {
        any listed in over { listed == at }
      }
    })
    and every j in 0..over.size {
      every i in 0..j { over[i] < over[j] }
    }
}

pub type Error =
  | no_steps
  | number_too_large(line: Int)
  | out_of_order(line: Int, number: Number, previous: Number)

pub fn Error.message(self) -> Text {
  match self {
    :no_steps => "it has no numbered steps"
    :number_too_large(line) => "line {line}: the step's number is too large"
    :out_of_order(line, number, previous) =>
      "line {line}: step {number} follows step {previous}, but the numbers have to go up"
  }
}

// `headings` are those that begin a return to service.
pub fn parse(text: Str, headings: [Text] = []) -> Procedure fails Error {
  // The steps and asides are read from the lines above the heading, and from no others.
  claim if succeeds {
    any lines.split(_) returned all {
      any read_steps(above, _) returned part {
        above == all[..(find_heading(all, headings)?.at else all.size)]
          and part.steps == result.steps
          and part.asides == result.asides
      }
    }
  }

  lines = lines.split(text)
  heading = find_heading(lines, headings)
  var procedure = read_steps(lines[..(heading?.at else lines.size)], Numbering())
  if procedure.steps.is_empty() { fail Error.no_steps }

  if heading is some(Heading { at, numbering }) {
    procedure.restore_line = lines[at].number

    // These steps aren't audited, but a second restart may be another job, and has to be refused.
    below = lines[at + 1..]
    _ = read_steps(below, numbering_below(numbering, below))
  }

  procedure
}

// A heading's position among the lines, and the numbering after its label, if it has one.
data Heading { at: Size, numbering: Numbering? }

// Finds the first line below the first step's label that equals a heading.
fn find_heading(lines: [TidyLine], headings: [Text]) -> Heading? {
  if headings.is_empty() { return none }
  wanted = Set.of(headings.map(heading => wording.key(heading)))
  var numbering = Numbering()
  for at, line in lines {
    label = numbering.label_of(line.text)
    words = wording.key(label?.text else line.text)
    is_heading =
      numbering.has_begun() and (wanted.has(words) or wanted.has(words.trim_suffix(":").trim_end()))

    // Above the heading, a number that's too large is refused when the steps are read.
    is_numbered = label is some(found) and numbering.begin_step(found, line.indent) is not none
    if is_heading {
      return Heading { at, numbering: if is_numbered { numbering } else { none } }
    }
  }

  none
}

// The lines below a heading are numbered afresh, unless their first label opens a list under it.
fn numbering_below(heading: Numbering?, lines: [TidyLine]) -> Numbering {
  numbering = heading else return Numbering()
  for line in lines {
    label = numbering.label_of(line.text) else continue
    return if numbering.opens_list(label, line.indent) { numbering } else { Numbering() }
  }

  Numbering()
}

fn read_steps(lines: [TidyLine], take numbering: Numbering) -> Procedure fails Error {
  var steps = List<Step>(), asides = List<Aside>()
  var placed = 0  // how many asides have a step below them
  for block in split_blocks(lines, numbering) {
    words = wording.normalize(block.text)
    if block.number is some(number) {
      if steps.last() is some(previous) and number <= previous.number {
        fail Error.out_of_order(block.line, number, previous.number)
      }

      steps.push(Step { number, text: words, over: positions_over(number, steps) })
      for edit aside in asides[placed..] { aside.step_below = number }
      placed = asides.size
    } else {
      step_above = steps.last()?.number
      asides.push(Aside { line: block.line, text: words, step_above, step_below: none })
    }
  }

  Procedure { steps, asides }
}

// A step that's over the next one is the latest step, or is over that too.
fn positions_over(next: Number, steps: [Step]) -> List<Size> {
  proved require every j in 0..steps.size {
    every i in 0..j { steps[i].number < steps[j].number }
  }

  proved require every step in steps { step.number < next }
  proved require steps.last() is none
    or (steps.last() is some(step)
      and lists_all_over(step.over, step.number, numbers_of(steps[..steps.size - 1])))
  claim lists_all_over(result, next, numbers_of(steps))

  latest = steps.last() else return []
  prove every step in steps {
    if step.number.is_over(next) and step.number < latest.number {
      step.number.is_over(latest.number)
    }
  } by {
    lies_under(step.number, latest.number, next)
  }

  var over = latest.over + [steps.size - 1]
  while over.last() is some(at) and not steps[at].number.is_over(next) { _ = over.pop() }

  over
}

proof fn lies_under(over: Number, between: Number, under: Number) {
  claim if over.is_over(under) and over < between and between < under { over.is_over(between) }
}

// The lines of one step, or of one aside if there's no number.
data Block { number: Number?, line: Int, indent: Int, text: Text }

// After a blank line, only text that's indented past a step's label is still part of it. Otherwise
// the heading "Compressed air" would join the step above, which would then seem to isolate the air.
fn Block.continues_with(self, indent: Int, follows_blank: Bool) -> Bool {
  awaits_text = @text.is_empty()  // The label was on a line of its own.
  not follows_blank or awaits_text or (@number is not none and indent > @indent)
}

fn split_blocks(lines: [TidyLine], take numbering: Numbering) -> List<Block> {
  var blocks = List<Block>(), follows_blank = false, follows_soft_hyphen = false
  for TidyLine { number: line, indent, text: content, ends_in_soft_hyphen } in lines {
    if numbering.label_of(content) is some(label) {
      number = numbering.begin_step(label, indent) else fail Error.number_too_large(line)
      blocks.push(Block { number, line, indent, text: label.text })
    } else if not content.is_empty() {
      if edit blocks.last() is some(block) and block.continues_with(indent, follows_blank) {
        block.text.add(if follows_soft_hyphen { content } else { " {content}" })
      } else {
        blocks.push(Block { number: none, line, indent, text: content })
      }
    }

    follows_blank = content.is_empty()
    follows_soft_hyphen = ends_in_soft_hyphen
  }

  blocks
}
