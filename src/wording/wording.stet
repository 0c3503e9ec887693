// The form in which steps and phrases are both kept, so that text which reads the same is the same.
pub module

import unicode

// Puts one space between words, composes accents, and drops invisible characters such as the soft
// hyphens that a word processor leaves. Case is kept.
pub fn normalize(text: Str) -> Text {
  var visible = ""
  for c in text.chars {
    if not unicode.is_default_ignorable(c) { visible.push_char(c) }
  }

  unicode.nfc(unicode.words(visible).join(" "))
}

expect normalize("  Compressed\n\t air\u{a0}line ") == "Compressed air line"
expect normalize("re\u{ad}move") == "remove"
expect normalize("ve\u{301}rin") == "v\u{e9}rin"
expect normalize(" \u{200b} ") == ""
