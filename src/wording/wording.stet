// The form in which steps and phrases are both kept, so that text which reads the same is the same.
pub module

import unicode

// Puts one space between words, composes accents, undoes typesetting, and drops invisible
// characters such as the soft hyphens that a word processor leaves. Case is kept.
pub fn normalize(text: Str) -> Text { join_words(unicode.words(as_typed(text))) }

// The same, but it keeps the space after a hyphen, which tells "Step 3- 5 men" from "Step 3-5".
pub fn normalize_unjoined(text: Str) -> Text { unicode.words(as_typed(text)).join(" ") }

// What phrases, names and headings are compared by. Two phrases with the same key would match the
// same words of a step.
pub fn key(text: Str) -> Text {
  claim result == unicode.folded(normalize(text))

  unicode.fold_simple(normalize(text))
}

fn as_typed(text: Str) -> Text {
  var visible = ""
  for c in text.chars {
    if typed_form(c) is some(typed) {
      visible.add(typed)
    } else if not unicode.is_default_ignorable(c) {
      visible.push_char(c)
    }
  }

  unicode.nfc(visible)
}

// What a person would type for a hyphen, a curly quote or a ligature. NFKC is no use here, since it
// leaves the quotes, and would turn "Remove²" into another word.
fn typed_form(c: Char) -> Text? {
  match c {
    '\u{2010}'..='\u{2013}' | '\u{2212}' => "-"
    '‘' | '’' => "'"
    '“' | '”' => "\""
    'ﬀ'..='ﬆ' => unicode.nfkd("{c}")
    else => none
  }
}

// A line may have broken after a hyphen, so "high- pressure" has to be the same as "high-pressure".
fn join_words(words: [Str]) -> Text {
  var text = ""
  for word in words {
    if not text.is_empty() and not ends_mid_word(text, "-") { text.add(" ") }
    text.add(word)
  }

  text
}

// Whether the text ends with this mark, straight after a letter or a digit.
pub fn ends_mid_word(text: Str, mark: Str) -> Bool {
  stem = text.strip_suffix(mark) else return false
  (_, last_word) = unicode.split_suffix_where(stem, c => is_word_char(c))
  not last_word.is_empty()
}

// Whether the text starts with this mark, straight before a letter or a digit.
pub fn starts_mid_word(text: Str, mark: Str) -> Bool {
  rest = text.strip_prefix(mark) else return false
  rest.bytes.decode_char(0) is some((c, _)) and is_word_char(c)
}

// A lowered digit is part of a formula, as in "CO₂", but a raised one may mark a footnote.
pub fn is_word_char(c: Char) -> Bool {
  unicode.is_letter(c)
    or c is '₀'..='₉'
    or unicode.category(c) is :decimal_number | :nonspacing_mark | :spacing_mark
}

expect normalize("  Compressed\n\t air\u{a0}line ") == "Compressed air line"
expect normalize("high-\n  pressure air - or -- oil") == "high-pressure air - or -- oil"
expect normalize("re\u{ad}move") == "remove"
expect normalize("ve\u{301}rin") == "v\u{e9}rin"
expect normalize(" \u{200b} ") == ""
