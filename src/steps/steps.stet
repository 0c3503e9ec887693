// Splits a written procedure into numbered steps.
pub module

import unicode
import wording
import ./numbers { Number }

// `text` is what follows the number, normalized, so that a phrase can wrap over lines.
pub data Step { number: Number, text: Text }

// A paragraph that's in no step, such as a title or a heading, and the line that it starts on.
// The steps are those of the nearest lines that are in one. They're the same step if a sub-item
// follows. Line numbers can't tell what comes first, since not every break is counted.
pub data Aside { line: Int, text: Text, step_above: Number?, step_below: Number? }

pub type Procedure { pub readonly steps: List<Step>, pub readonly asides: List<Aside> }
  // A number names exactly one step, and a lower number always means an earlier step.
  claim every j in 0..@steps.size {
    every i in 0..j { @steps[i].number < @steps[j].number }
  }

pub type Error =
  | no_steps
  | number_too_large(line: Int)
  | out_of_order(line: Int, number: Number, previous: Number)

pub fn Error.message(self) -> Text {
  match self {
    :no_steps => "it has no numbered steps"
    :number_too_large(line) => "line {line}: the step's number is too large"
    :out_of_order(line, number, previous) =>
      "line {line}: step {number} follows step {previous}, but the numbers have to go up"
  }
}

pub fn parse(text: Str) -> Procedure fails Error {
  var steps = List<Step>(), asides = List<Aside>()
  for block in split_blocks(text) {
    words = wording.normalize(block.text)
    if block.number is some(number) {
      if steps.last() is some(previous) and number <= previous.number {
        fail Error.out_of_order(block.line, number, previous.number)
      }

      steps.push(Step { number, text: words })
    } else {
      step_above = steps.last()?.number
      asides.push(Aside { line: block.line, text: words, step_above, step_below: block.step_below })
    }
  }

  if steps.is_empty() { fail Error.no_steps }
  Procedure { steps, asides }
}

// The lines of one step, or of one aside if there's no number.
data Block { number: Number?, line: Int, indent: Int, text: Text, step_below: Number? = none }

// After a blank line, only text that's indented past a step's label is still part of it. Otherwise
// the heading "Compressed air" would join the step above, which would then seem to isolate the air.
fn Block.continues_with(self, indent: Int, follows_blank: Bool) -> Bool {
  awaits_text = @text.is_empty()  // The label was on a line of its own.
  not follows_blank or awaits_text or (@number is not none and indent > @indent)
}

// A line such as "3.1" or "Step 3.1" belongs to step 3, whatever has come between them.
fn Block.has_sub_item(self, line: Str) -> Bool {
  numbered = split_number(line) else return false
  numbered.digits.to_int() == @number?.levels.first()
    and numbered.rest.starts_with(".")
    and numbered.rest.get(1) is some('0'..='9')
}

fn split_blocks(text: Str) -> List<Block> {
  var blocks = List<Block>(), follows_blank = false, follows_soft_hyphen = false
  var step: Size? = none, current: Size? = none  // the blocks of the latest label and latest text
  var placed = 0  // how many blocks began at or above the latest line of a step
  for (line, written) in numbered_lines(text) {
    content = wording.normalize(written)
    indent = indent_of(written)

    if split_label(content) is some((digits, rest)) {
      number = Number([digits.to_int() else fail Error.number_too_large(line)])
      step = blocks.size
      current = step
      blocks.push(Block { number, line, indent, text: rest })
    } else if step is some(at) and blocks[at].has_sub_item(content) {
      current = step
      blocks[at].text.add(" {content}")
    } else if not content.is_empty() {
      if current is some(at) and blocks[at].continues_with(indent, follows_blank) {
        blocks[at].text.add(if follows_soft_hyphen { content } else { " {content}" })
      } else {
        current = blocks.size
        blocks.push(Block { number: none, line, indent, text: content })
      }
    }

    if step is some(at) and current == step {
      number = blocks[at].number
      for edit block in blocks[placed..] { block.step_below = number }
      placed = blocks.size
    }

    follows_blank = content.is_empty()
    follows_soft_hyphen = wording.ends_mid_word(unicode.trim(written), "\u{ad}")
  }

  blocks
}

const tab_width = 8

// Returns the column at which the line's text appears to start. An invisible character, such as the
// byte-order mark before the first label, takes no room and doesn't end the margin.
fn indent_of(line: Str) -> Int {
  var column = 0
  for c in line.chars {
    if c == '\t' {
      column += tab_width - column % tab_width
    } else if c.is_space() {
      column += 1
    } else if not unicode.is_default_ignorable(c) {
      break
    }
  }

  column
}

// Numbers the lines as an editor does. A break such as a form feed ends a line, but isn't counted.
fn numbered_lines(text: Str) -> List<(Int, Text)> {
  var lines = List<(Int, Text)>()
  for index, counted in text.replace("\r\n", "\n").replace("\r", "\n").lines() {
    for line in unicode.split_where(counted, c => is_uncounted_break(c)) {
      lines.push((index + 1, line))
    }
  }

  lines
}

fn is_uncounted_break(c: Char) -> Bool {
  c is '\u{b}' | '\u{c}' | '\u{85}' | '\u{2028}' | '\u{2029}'
}

// A line that begins with a number, or with the word "Step" and a number.
data Numbered { has_word: Bool, digits: Str, rest: Str }

fn split_number(line: Str) -> Numbered? {
  word = "step "
  has_word = line.first_bytes(word.size).equals_no_case_ascii(word)
  numbered = if has_word { line[word.size..] } else { line }
  (digits, rest) = unicode.split_prefix_where(numbered, c => c is '0'..='9')
  if digits.is_empty() { none } else { Numbered { has_word, digits, rest } }
}

// If the line begins with a label such as "3.", "3)", "(3)", "3:" or "Step 3", returns its digits
// and the rest of the line. A wrapped line that begins "2.5 bar" or "90 psi" has no label.
fn split_label(line: Str) -> (Str, Str)? {
  is_bracketed = line.starts_with("(")
  Numbered { has_word, digits, rest } = try split_number(line.trim_prefix("("))
  (mark, size) = rest.bytes.decode_char(0) else (' ', 0)  // The line's end counts as a space.
  after = rest[size..]
  if is_bracketed and (has_word or mark != ')') { return none }
  if mark is '.' | ':' | '-' and after.get(0) is some('0'..='9') { return none }
  ends_label = mark is '.' | ')' | ':' or (has_word and mark is ' ' | '-' | '—')
  if ends_label { (digits, after) } else { none }
}
