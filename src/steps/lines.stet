// Splits a procedure into tidied lines, and measures their indents.
import unicode
import wording

// A line that isn't blank. `text` is left unjoined at its hyphens until its label has been read.
pub data TidyLine {
  number: Int,
  indent: Int,
  text: Text,
  follows_blank: Bool,
  follows_soft_hyphen: Bool,  // The line above ended in the middle of a word.
}

// Numbers the lines as an editor does. A break such as a form feed ends a line, but isn't counted.
pub fn split(procedure: Str) -> List<TidyLine> {
  var lines = List<TidyLine>(), follows_blank = false, follows_soft_hyphen = false
  for index, counted in procedure.replace("\r\n", "\n").replace("\r", "\n").lines() {
    for line in unicode.split_where(counted, c => is_uncounted_break(c)) {
      text = wording.normalize_unjoined(line)
      is_blank = text.is_empty()
      if not is_blank {
        indent = indent_of(line)
        lines.push(TidyLine { number: index + 1, indent, text, follows_blank, follows_soft_hyphen })
      }

      follows_blank = is_blank
      follows_soft_hyphen = wording.ends_mid_word(unicode.trim(line), "\u{ad}")
    }
  }

  lines
}

fn is_uncounted_break(c: Char) -> Bool {
  c is '\u{b}' | '\u{c}' | '\u{85}' | '\u{2028}' | '\u{2029}'
}

const tab_width = 8

// Returns the column at which the line's text appears to start. An invisible character, such as the
// byte-order mark before the first label, takes no room and doesn't end the margin.
fn indent_of(line: Str) -> Int {
  var column = 0
  for c in line.chars {
    if c == '\t' {
      column += tab_width - column % tab_width
    } else if c.is_space() {
      column += 1
    } else if not unicode.is_default_ignorable(c) {
      break
    }
  }

  column
}
