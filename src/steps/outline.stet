// Walks a procedure's labels, once. That numbers its steps, and finds its return to service.
import wording
import ./labels { Numbering }
import ./lines { TidyLine }
import ./numbers { Number }

// What a line's label begins. A number that's too large is refused when the steps are read.
pub type Start = no_label | step(Number) | too_large

// `words` is the line's text without its label.
pub data OutlineLine { tidy: read TidyLine, start: Start, words: Str }

// `heading_at` is the position of the line that begins the return to service, if there's one.
pub data Outline { lines: List<OutlineLine>, heading_at: Size? }

spec fn OutlineLine.is_read_from(self, line: TidyLine) -> Bool {
  @tidy == line and line.text.ends_with(@words)
}

// The heading is the first line below the first step's label that equals one of `headings`.
pub fn Outline.of(lines: [TidyLine], headings: [Text]) -> Outline {
  // Each line keeps its place, and has no other line's words.
  claim result.lines.size == lines.size
  claim every at, line in result.lines { line.is_read_from(lines[at]) }

  keys = Set.of(headings.map(heading => wording.key(heading)))
  var outline = Outline { lines: [], heading_at: none }, numbering = Numbering()
  outline.lines.reserve(lines.size)
  for at, tidy in lines {
    may_be_heading = numbering.has_begun() and outline.heading_at is none
    line = read_line(tidy, edit numbering)
    if may_be_heading and is_heading(line.words, keys) {
      outline.heading_at = at

      // The lines below are numbered afresh, unless they're a list under the heading's own number.
      has_list = line.start is :step(_) and list_follows(numbering, lines[at + 1..])
      if not has_list { numbering = Numbering() }
    }

    outline.lines.push(line)
  }

  outline
}

// Only this moves the numbering on.
fn read_line(tidy: TidyLine, edit numbering: Numbering) -> OutlineLine {
  label = numbering.label_of(tidy.text)
    else return OutlineLine { tidy, start: :no_label, words: tidy.text }
  start: Start = match take numbering.begin_step(label, tidy.indent) {
    some(number) => :step(number)
    none => :too_large
  }

  OutlineLine { tidy, start, words: label.text }
}

fn is_heading(words: Str, keys: Set<Text>) -> Bool {
  if keys.is_empty() { return false }  // This saves tidying every line once more.
  key = wording.key(words)
  keys.has(key) or keys.has(key.trim_suffix(":").trim_end())
}

// Whether the first label in these lines would open a list under the latest step. This has to look
// ahead, since a line such as "1.1 check" may only be a label if the numbers start afresh.
fn list_follows(numbering: Numbering, below: [TidyLine]) -> Bool {
  for line in below {
    if numbering.label_of(line.text) is some(label) {
      return numbering.opens_list(label, line.indent)
    }
  }

  false
}
