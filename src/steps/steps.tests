fn listed(text: Str) -> List<Text> { parse(text).steps.map(step => "{step.number}|{step.text}") }

test "each kind of label starts a step" {
  expect listed("1. a\n2) b\n3: c\nStep 4: d\nSTEP 5 e\n  6.f\nstep 7\ng")
    == ["1|a", "2|b", "3|c", "4|d", "5|e", "6|f", "7|g"]
}

test "steps keep their written numbers" {
  expect listed("0. a\n010. b\n200. c") == ["0|a", "10|b", "200|c"]
}

test "wrapped lines and sub-items belong to their step" {
  expect listed("1. Bleed the compressed\nair to\n2.5 bar or\n30 psi.\n1.1 Wait.\n2. Go")
    == ["1|Bleed the compressed air to 2.5 bar or 30 psi. 1.1 Wait.", "2|Go"]
}

test "after a blank line, only indented text continues a step" {
  procedure = parse("Press 4\nRev. B\n\n  Draft\n1. a\n\n   b\n\nCompressed air\n2. c\n")
  expect procedure.steps == [Step { number: 1, text: "a b" }, Step { number: 2, text: "c" }]
  expect procedure.asides == [
    Aside { line: 1, text: "Press 4 Rev. B" },
    Aside { line: 4, text: "Draft" },
    Aside { line: 9, text: "Compressed air" },
  ]
}

test "a heading that's level with the label above it, or left of it, doesn't join that step" {
  (label_margin, heading_margin) =
    each(("  ", "  "), ("  ", " "), ("\u{feff}  ", "  "), ("\t", "  "), ("\t", "  \t"))
  expect listed("{label_margin}1. a\n\n{heading_margin}Air\n2. b") == ["1|a", "2|b"]
}

test "text that looks deeper than its label continues the step" {
  (label_margin, text_margin) = each(("  ", "   "), ("  ", "\t"), ("", "\u{200b} "))
  expect listed("{label_margin}1. a\n\n{text_margin}b") == ["1|a b"]
}

test "a label on a line of its own takes the next paragraph" {
  expect listed("Step 1\n\na\n\nHeading\n\n2.\n\n3.\n\nb") == ["1|a", "2|", "3|b"]
}

test "any line ending works, and so does a byte-order mark" {
  ending = each("\n", "\r\n", "\r", "\u{b}", "\u{c}", "\u{85}", "\u{2028}", "\u{2029}")
  expect listed("\u{feff}1. a{ending}b{ending}2.\u{a0}c") == ["1|a b", "2|c"]
}

test "numbers that repeat or go backward are refused" {
  expect parse("1. a\n1. b") fails :out_of_order(2, 1, 1)
  expect parse("1. a\r\n3. b\r\n\r\n2. c") fails :out_of_order(4, 2, 3)
}

expect parse(each("", "\n\n", "Lock out the air.", "1.1 a\n1.2 b")) fails :no_steps
expect parse("1. a\n99999999999999999999. b") fails :number_too_large(2)

test "any text is split or refused, without a panic" (before: Text, after: Text) {
  procedure = parse("{before}\nStep 1{after}") catch _ { return }
  expect not procedure.steps.is_empty()
}
