// The claims about phrases call `normalize` too, so only these tests would notice a slip in it.

test "an invisible character doesn't split a word or an accent from its letter" {
  hidden = each("\u{ad}", "\u{200b}", "\u{200d}", "\u{200e}", "\u{2060}", "\u{fe0f}", "\u{feff}")
  expect normalize("{hidden}re{hidden}move {hidden} ve{hidden}\u{301}rin") == "remove v\u{e9}rin"
}

test "any kind of space is one space" {
  space = each("\t", "\r\n", "\u{c}", "\u{a0}", "\u{2009}", "\u{202f}", "\u{2028}", "\u{3000}")
  expect normalize("{space}shop{space}{space}air{space}") == "shop air"
}

// What a person types, and what a word processor or a PDF may have in its place.
const typeset_forms: List<(Text, Text)> = [
  ("-", "\u{2010}\u{2011}\u{2012}\u{2013}\u{2212}"),
  ("'", "\u{2018}\u{2019}"),
  ("\"", "\u{201c}\u{201d}"),
  ("ff", "\u{fb00}"),
  ("fi", "\u{fb01}"),
  ("fl", "\u{fb02}"),
  ("ffi", "\u{fb03}"),
  ("ffl", "\u{fb04}"),
  ("st", "\u{fb05}\u{fb06}"),
]

test "typeset text is tidied to the same as what was typed" (before: Text, after: Text) {
  for (typed, forms) in typeset_forms {
    for form in forms.chars {
      expect normalize("{before}{form}{after}") == normalize("{before}{typed}{after}")
    }
  }
}

test "what looks different is left as it was written" {
  text = "CO₂ at 5 m³, Remove² the ½\u{2033} Stößel #2-B"
  expect normalize(text) == text
}

// A step's lines are normalized and then so is the whole step, but a phrase only once.
test "normalizing twice changes nothing more" (text: Text) {
  expect normalize(normalize(text)) == normalize(text)
  expect normalize(normalize_unjoined(text)) == normalize(text)
}

test "words that are wrapped over lines read as they do on one" (first: Text, second: Text) {
  parts = [normalize(first), normalize(second)].filter(part => not part.is_empty())
  separator = if ends_mid_word(normalize(first), "-") { "" } else { " " }
  expect normalize("{first}\n{second}") == parts.join(separator)
}
