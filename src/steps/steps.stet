// Splits a written procedure into numbered steps.
pub module

import wording
import ./lines { TidyLine }
import ./numbers { Number }
import ./outline { Outline, OutlineLine }

// `text` is what follows the number, normalized, so that a phrase can wrap over lines.
// `over` has the positions of the steps that are over this one, with the nearest last.
pub data Step { number: Number, text: Text, over: List<Size> = [] }

// An aside is a paragraph that's in no step, such as a title. `line` is the line that it starts on.
// It has the steps on each side, since line numbers can't tell what comes first where a break isn't
// counted.
pub data Aside { line: Int, text: Text, step_above: Number?, step_below: Number? }

// The part of a procedure that's audited.
pub type Procedure {
  pub readonly steps: List<Step>,
  pub readonly asides: List<Aside>,
  pub readonly restore_line: Int? = none,  // that of the return-to-service heading which ends it
}
  // A number names exactly one step, and a lower number always means an earlier step.
  claim every j in 0..@steps.size {
    every i in 0..j { @steps[i].number < @steps[j].number }
  }

  claim every at, step in @steps {
    lists_all_over(step.over, step.number, numbers_of(@steps[..at]))
  }

spec fn numbers_of(steps: [Step]) -> [Number] { steps.map(step => step.number) }

// These are the positions of just the steps that are over this number, in order.
pub spec fn lists_all_over(over: [Size], number: Number, above: [Number]) -> Bool {
  (every at in over { at < above.size and above[at].is_over(number) })
    and (every at, other in above {
      if other.is_over(number) {
        any listed in over { listed == at }
      }
    })
    and every j in 0..over.size {
      every i in 0..j { over[i] < over[j] }
    }
}

pub type Error =
  | no_steps
  | number_too_large(line: Int)
  | out_of_order(line: Int, number: Number, previous: Number)

pub fn Error.message(self) -> Text {
  match self {
    :no_steps => "it has no numbered steps"
    :number_too_large(line) => "line {line}: the step's number is too large"
    :out_of_order(line, number, previous) =>
      "line {line}: step {number} follows step {previous}, but the numbers have to go up"
  }
}

// `headings` are those that begin a return to service.
pub fn parse(text: Str, headings: [Text] = []) -> Procedure fails Error {
  // The steps and asides are read from the lines above the heading, and from no others.
  claim if succeeds {
    any Outline.of(_, listed) returned whole {
      any read_steps(above) returned part {
        listed == headings
          and above == whole.lines[..(whole.heading_at else whole.lines.size)]
          and part.steps == result.steps
          and part.asides == result.asides
      }
    }
  }

  claim before Outline.of(all, _) { lines.split returned all }

  tidied = lines.split(text)
  whole = Outline.of(tidied, headings)
  var procedure = read_steps(whole.lines[..(whole.heading_at else whole.lines.size)])
  if procedure.steps.is_empty() { fail Error.no_steps }

  if whole.heading_at is some(at) {
    procedure.restore_line = tidied[at].number

    // These steps aren't audited, but a second restart may be another job, and has to be refused.
    _ = read_steps(whole.lines[at + 1..])
  }

  procedure
}

fn read_steps(part: [OutlineLine]) -> Procedure fails Error {
  var steps = List<Step>(), asides = List<Aside>()
  var placed = 0  // how many asides have a step below them
  for block in split_blocks(part) {
    words = wording.normalize(block.text)
    if block.number is some(number) {
      if steps.last() is some(previous) and number <= previous.number {
        fail Error.out_of_order(block.line, number, previous.number)
      }

      steps.push(Step { number, text: words, over: positions_over(number, steps) })
      for edit aside in asides[placed..] { aside.step_below = number }
      placed = asides.size
    } else {
      step_above = steps.last()?.number
      asides.push(Aside { line: block.line, text: words, step_above, step_below: none })
    }
  }

  Procedure { steps, asides }
}

// A step that's over the next one is the latest step, or is over that too.
fn positions_over(next: Number, steps: [Step]) -> List<Size> {
  proved require every j in 0..steps.size {
    every i in 0..j { steps[i].number < steps[j].number }
  }

  proved require every step in steps { step.number < next }
  proved require steps.last() is none
    or (steps.last() is some(step)
      and lists_all_over(step.over, step.number, numbers_of(steps[..steps.size - 1])))
  claim lists_all_over(result, next, numbers_of(steps))

  latest = steps.last() else return []
  prove every step in steps {
    if step.number.is_over(next) and step.number < latest.number {
      step.number.is_over(latest.number)
    }
  } by {
    lies_under(step.number, latest.number, next)
  }

  var over = latest.over + [steps.size - 1]
  while over.last() is some(at) and not steps[at].number.is_over(next) { _ = over.pop() }

  over
}

proof fn lies_under(over: Number, between: Number, under: Number) {
  claim if over.is_over(under) and over < between and between < under { over.is_over(between) }
}

// The lines of one step, or of one aside if there's no number.
data Block { number: read Number?, line: Int, indent: Int, text: Text }

// After a blank line, only text that's indented past a step's label is still part of it. Otherwise
// the heading "Compressed air" would join the step above, which would then seem to isolate the air.
fn Block.continues_with(self, line: TidyLine) -> Bool {
  awaits_text = @text.is_empty()  // The label was on a line of its own.
  not line.follows_blank or awaits_text or (@number is not none and line.indent > @indent)
}

fn split_blocks(part: [OutlineLine]) -> List<Block> {
  var blocks = List<Block>()
  for OutlineLine { tidy, start, words } in part {
    (line, indent) = (tidy.number, tidy.indent)
    match start {
      :too_large => fail Error.number_too_large(line)
      :step(number) => blocks.push(Block { number, line, indent, text: words })
      :no_label => if edit blocks.last() is some(block) and block.continues_with(tidy) {
        if not tidy.follows_soft_hyphen { block.text.add(" ") }
        block.text.add(words)
      } else {
        blocks.push(Block { number: none, line, indent, text: words })
      }
    }
  }

  blocks
}
