// Reads the label that begins a step, and works out the step's number.
import unicode
import ./numbers { Number }

// `digits` is the number as it's written, with any periods in it, and `text` is the rest of the
// line.
pub data Label { digits: Str, text: Str }

// Returns what looks like a label at the start of a tidied line, such as "3.", "3)", "3.)", "(3)",
// "3:", "Step 3" or "2.1". A wrapped line that begins "90 psi" or "10:30" has none.
fn split(line: Str) -> Label? {
  word = "step "
  has_word = line.first_bytes(word.size).equals_no_case_ascii(word)
  (digits, rest) =
    try split_digits(if has_word { line[word.size..] } else { line.trim_prefix("(") })
  (mark, size) = rest.bytes.decode_char(0) else (' ', 0)  // The line's end counts as a space.
  label = Label { digits, text: (rest.strip_prefix(".)") else rest[size..]).trim_start() }
  if line.starts_with("(") and mark != ')' { return none }
  if mark is ':' | '-' and rest.get(1) is some('0'..='9') { return none }

  needs_no_mark = has_word or label.is_dotted()
  if mark is '.' | ')' | ':' or (needs_no_mark and mark is ' ' | '-' | '—') { label } else { none }
}

// A period is only part of the number if it's between two digits.
fn split_digits(text: Str) -> (Str, Str)? {
  if text.get(0) is not some('0'..='9') { return none }
  (run, _) = unicode.split_prefix_where(text, c => c is '0'..='9' | '.')
  digits = run.cut_text("..").0.trim_suffix(".")
  (digits, text[digits.size..])
}

fn Label.is_dotted(self) -> Bool { @digits.has('.') }

// Returns none if a level is too large.
fn Label.number(self) -> Number? {
  var levels = List<Int>()
  for level in @digits.split('.') { levels.push(try level.to_int()) }

  while levels.size > 1 and levels.last() == 0 { _ = levels.pop() }

  Number(levels)
}

// Whether this is ordinary text after all, as in a line that wraps before "2.5 bar" or "0.4 MPa".
fn Label.is_quantity(self, latest: [Int]) -> Bool {
  is_lowercase = @text.bytes.decode_char(0) is some((first, _)) and unicode.is_lower(first)
  @is_dotted()
    and (@digits.starts_with("0") or is_lowercase)
    and not (@number() is some(number) and number.comes_next(latest))
}

// A step's number, and the column of its label.
data Place { number: Number, indent: Int }

// What the labels so far mean for the next one.
pub type Numbering {
  latest: Place? = none,
  lists: List<Place> = [],  // the steps that have a list open under them, with the innermost last
}

pub fn Numbering.new() -> Numbering { Numbering {} }

pub fn Numbering.has_begun(self) -> Bool { @latest is not none }

// Returns the label of a tidied line, if it has one.
pub fn Numbering.label_of(self, line: Str) -> Label? {
  label = try split(line)
  latest: [Int] = if @latest is some(place) { place.number.levels } else { [] }
  if label.is_quantity(latest) { none } else { label }
}

// Whether this label is an undotted 1 that's indented further than the latest label.
pub fn Numbering.opens_list(self, label: Label, indent: Int) -> Bool {
  not label.is_dotted()
    and label.digits.to_int() == 1
    and @latest is some(latest)
    and indent > latest.indent
}

// Returns the whole number of the step that this label begins, or none if it's too large.
pub fn Numbering.begin_step(edit self, label: Label, indent: Int) -> Number? {
  var number = try label.number()
  if label.is_dotted() {
    @lists.clear()
  } else if @opens_list(label, indent) and @latest is some(latest) {
    @lists.push(latest)
  }

  while @lists.last() is some(list) and indent <= list.indent { _ = @lists.pop() }

  if @lists.last() is some(list) { number = Number(list.number.levels + number.levels) }
  @latest = Place { number, indent }
  number
}
