fn audit_of(text: Str) -> Audit {
  verbs = Verbs { isolate: ["lock out"], verify: ["verify"], work: ["remove"] }
  run(steps.parse(text), verbs, [
    Source { name: "air", phrases: ["air", "shop air"] },
    Source { name: "spring", phrases: ["air spring"] },
  ])
}

// Returns the air's isolation step, its check, the first work step, and whether it's flagged.
fn air_in(text: Str) -> (Int?, Int?, Int?, Bool) {
  finding = audit_of(text).findings[0]
  (finding.isolation, finding.check, finding.first_work, finding.is_flagged())
}

test "a source that's isolated and checked before the work passes" {
  expect air_in("2. Lock out air\n9. Verify shop\nair\n10. Remove it") == (2, 9, 10, false)
  expect air_in("1. Lock out and verify air\n2. Remove it") == (1, 1, 2, false)
}

test "an absent step flags the source" {
  expect air_in("1. Verify air\n2. Remove it") == (none, 1, 2, true)
  expect air_in("1. Lock out air\n2. Remove it") == (1, none, 2, true)
  expect air_in("1. Find the air\n2. Remove it") == (none, none, 2, true)
}

test "a step at or after the first work step flags the source" {
  expect air_in("1. Lock out air\n2. Verify air, then remove it") == (1, 2, 2, true)
  expect air_in("1. Lock out air\n2. Remove it\n3. Verify air\n4. Remove it") == (1, 3, 2, true)
  expect air_in("1. Remove it\n2. Lock out air\n3. Verify air") == (2, 3, 1, true)
}

test "repeating the steps after the work does no harm" {
  expect air_in("1. Lock out air\n2. Verify air\n3. Remove it\n4. Lock out air\n5. Verify air")
    == (1, 2, 3, false)
}

test "a check before the isolation isn't the zero-energy check" {
  expect air_in("1. Verify air\n2. Lock out air\n3. Remove it") == (2, none, 3, true)
  expect air_in("1. Verify air\n2. Lock out air\n3. Verify air\n4. Remove it") == (2, 3, 4, false)
}

test "without a work step, nothing is late" {
  expect air_in("1. Lock out air\n2. Verify air") == (1, 2, none, false)
  expect air_in("1. Lock out air") == (1, none, none, true)
}

test "one source's steps don't count for another" {
  findings = audit_of("1. Lock out the air spring\n2. Verify the air spring\n3. Remove it").findings
  expect findings.map(finding => finding.is_flagged()) == [true, false]
}

test "a phrase doesn't reach across steps, or in from a heading" {
  expect audit_of("1. Lock out the air\n2. spring").findings[1].isolation is none
  expect air_in("1. Lock out the door\n\nShop air\n2. Verify air") == (none, 2, none, true)
}

// The rest of this file is a slow model of the audit. It works on lists of words, and calls none of
// the program's code. The words are few, so that phrases and verbs often overlap.
table Word | text: Str {
  shop     | "shop"
  air      | "air"
  spring   | "spring"
  repair   | "repair"
  bleed    | "bleed"
  valve    | "valve"
  verify   | "verify"
  remove   | "remove"
}

data Written { word: Word, is_upper: Bool, wraps: Bool }
data Span { start: Int, end: Int }
data ModelStep { mentions: List<(Int, Span)>, isolates: Bool, verifies: Bool, works: Bool }

// Each phrase with its source, longest first.
const model_phrases: List<(Int, List<Word>)> = [
  (0, [:shop, :air]),
  (1, [:air, :spring]),
  (1, [:bleed, :valve]),
  (0, [:air]),
  (1, [:spring]),
]

fn is_at(words: [Word], at: Int, phrase: [Word]) -> Bool {
  words[at..].first_items(phrase.size) == phrase
}

fn model_step(words: [Word]) -> ModelStep {
  var mentions = List<(Int, Span)>(), at = 0
  while at < words.size {
    if model_phrases.first_where(entry => is_at(words, at, entry.1)) is some((source, phrase)) {
      mentions.push((source, Span { start: at, end: at + phrase.size }))
      at += phrase.size
    } else {
      at += 1
    }
  }

  var isolates = false, works = false
  for i, word in words {
    removes_air = is_at(words, i, [:remove, :air])
    if removes_air or (word is :bleed and not is_at(words, i, [:bleed, :valve])) { isolates = true }
    if word is :remove and not removes_air { works = true }
  }

  ModelStep { mentions, isolates, verifies: words.has(:verify), works }
}

fn model_finding(model: [ModelStep], source: Int) -> Finding {
  var finding = Finding { isolation: none, check: none, first_work: none }
  for at, step in model {
    is_named = step.mentions.any(mention => mention.0 == source)
    if is_named and step.isolates and finding.isolation is none {
      finding.isolation = at + 1
      finding.check = none
    }

    if is_named and step.verifies and finding.check is none { finding.check = at + 1 }
    if step.works and finding.first_work is none { finding.first_work = at + 1 }
  }

  finding
}

fn expect_same_as_model(procedure: [List<Written>]) {
  var text = ""
  for at, step in procedure {
    text.add("\n{at + 1}.")
    for written in step {
      text.add(if written.wraps { "\n   " } else { " " })
      text.add(if written.is_upper { written.word.text.upper_ascii() } else { written.word.text })
    }
  }

  verbs = Verbs { isolate: ["bleed", "remove air"], verify: ["verify"], work: ["remove"] }
  checked = run(steps.parse(text), verbs, [
    Source { name: "air", phrases: ["air", "shop air"] },
    Source { name: "spring", phrases: ["spring", "air spring", "bleed valve"] },
  ])

  model = procedure.map(step => model_step(step.map(written => written.word)))
  expect checked.findings == [model_finding(model, 0), model_finding(model, 1)]
  for at, step in checked.steps {
    words = procedure[at].map(written => written.word.text)
    expect step.marks.mentions.map(m => (Int(m.source), step.text[m.start..m.end].lower_ascii()))
      == model[at].mentions.map(((source, span)) => (source, words[span.start..span.end].join(" ")))
  }
}

test "any procedure matches the model" (first: List<Written>, rest: List<List<Written>>) {
  expect_same_as_model([first] + rest)
}

test "every step of four words matches the model" {
  var words = List<Written>()
  for _ in 0..4 {
    words.push(Written { word: each(Word.all), is_upper: false, wraps: false })
  }

  expect_same_as_model([words])
}
