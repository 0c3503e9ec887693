// Reads the label that begins a step, and works out the step's number.
import unicode
import ./numbers { Number }

// `digits` is the number as it's written, with any periods in it, and `text` is the rest of the
// line.
pub data Label { digits: Str, text: Str }

// Returns what looks like a label at the start of a tidied line, such as "3.", "3)", "3.)", "(3)",
// "3:", "Step 3" or "2.1". Each rule here keeps a line that wraps before a number from being one.
fn split(line: Str) -> Label? {
  if line.strip_prefix("(") is some(inside) { return split_bracketed(inside) }

  after_word = strip_step_word(line)
  (digits, rest) = try split_digits(after_word else line)
  if goes_on(rest) { return none }

  // A bare whole number needs a mark, since so many lines wrap before one, as in "90 psi".
  is_bare = after_word is none and not digits.has('.')
  text = try (strip_mark(rest) else if is_bare { none } else { strip_gap(rest) })
  Label { digits, text: text.trim_start() }
}

// The bracket has to close straight after the number. "(2.5 bar)" is a remark, and so is "(3.)".
fn split_bracketed(inside: Str) -> Label? {
  (digits, rest) = try split_digits(inside)
  text = try rest.strip_prefix(")")
  Label { digits, text: text.trim_start() }
}

fn strip_step_word(line: Str) -> Str? {
  word = "step "
  if line.first_bytes(word.size).equals_no_case_ascii(word) { line[word.size..] } else { none }
}

// Whether the number is only the start of a time or a range, as in "10:30" or "Step 3-5".
fn goes_on(rest: Str) -> Bool { rest.bytes is [':' | '-', '0'..='9', ..] }

// ".)" is one mark. A bracket left in the text would hide the heading in "3.) Return to service".
fn strip_mark(rest: Str) -> Str? {
  rest.strip_prefix(".)")
    else rest.strip_prefix(".")
    else rest.strip_prefix(")")
    else rest.strip_prefix(":")
}

// A gap is a space, a dash or the line's end, which "Step 2nd" and "1.1%" lack. Tidying has already
// made an en dash a hyphen.
fn strip_gap(rest: Str) -> Str? {
  if rest.is_empty() { return rest }
  rest.strip_prefix(" ") else rest.strip_prefix("-") else rest.strip_prefix("—")
}

// A period is only part of the number if it's between two digits.
fn split_digits(text: Str) -> (Str, Str)? {
  if text.get(0) is not some('0'..='9') { return none }
  (run, _) = unicode.split_prefix_where(text, c => c is '0'..='9' | '.')
  digits = run.cut_text("..").0.trim_suffix(".")
  (digits, text[digits.size..])
}

fn Label.is_dotted(self) -> Bool { @digits.has('.') }

// Returns none if a level is too large.
fn Label.number(self) -> Number? {
  var levels = List<Int>()
  for level in @digits.split('.') { levels.push(try level.to_int()) }

  while levels.size > 1 and levels.last() == 0 { _ = levels.pop() }

  Number(levels)
}

// Whether this is ordinary text after all, as in a line that wraps before "2.5 bar" or "0.4 MPa".
fn Label.is_quantity(self, latest: [Int]) -> Bool {
  is_lowercase = @text.bytes.decode_char(0) is some((first, _)) and unicode.is_lower(first)
  @is_dotted()
    and (@digits.starts_with("0") or is_lowercase)
    and not (@number() is some(number) and number.comes_next(latest))
}

// A step's number, and the column of its label.
data Place { number: Number, indent: Int }

// What the labels so far mean for the next one.
pub type Numbering {
  latest: Place? = none,
  lists: List<Place> = [],  // the steps that have a list open under them, with the innermost last
}

pub fn Numbering.new() -> Numbering { Numbering {} }

pub fn Numbering.has_begun(self) -> Bool { @latest is not none }

// Returns the label of a tidied line, if it has one.
pub fn Numbering.label_of(self, line: Str) -> Label? {
  label = try split(line)
  latest: [Int] = if @latest is some(place) { place.number.levels } else { [] }
  if label.is_quantity(latest) { none } else { label }
}

// Whether this label is an undotted 1 that's indented further than the latest label.
pub fn Numbering.opens_list(self, label: Label, indent: Int) -> Bool {
  not label.is_dotted()
    and label.digits.to_int() == 1
    and @latest is some(latest)
    and indent > latest.indent
}

// Returns the whole number of the step that this label begins, or none if it's too large.
pub fn Numbering.begin_step(edit self, label: Label, indent: Int) -> Number? {
  var number = try label.number()
  if label.is_dotted() {
    @lists.clear()
  } else if @opens_list(label, indent) and @latest is some(latest) {
    @lists.push(latest)
  }

  while @lists.last() is some(list) and indent <= list.indent { _ = @lists.pop() }

  if @lists.last() is some(list) { number = Number(list.number.levels + number.levels) }
  @latest = Place { number, indent }
  number
}
