fn audit_of(text: Str) -> Audit {
  verbs = Verbs {
    isolate: ["lock out"],
    verify: ["verify"],
    work: ["remove", "re-tension", "refit"],
  }

  run(steps.parse(text), verbs, [
    Source { name: "air", phrases: ["air", "shop air"] },
    Source { name: "spring", phrases: ["air spring", "high-pressure air", "ram's air"] },
  ])
}

// Returns the air's isolation step, its check, the first work step, and whether it's flagged.
fn air_in(text: Str) -> (Int?, Int?, Int?, Bool) {
  finding = audit_of(text).findings[0]
  (flat(finding.isolation), flat(finding.check), flat(finding.first_work), finding.is_flagged())
}

fn flat(step: Number?) -> Int? {
  number = try step
  [level] = number.levels else panic("this procedure has no sub-steps")
  level
}

test "a source that's isolated and checked before the work passes" {
  expect air_in("2. Lock out air\n9. Verify shop\nair\n10. Remove it") == (2, 9, 10, false)
  expect air_in("1. Lock out and verify air\n2. Remove it") == (1, 1, 2, false)
}

test "an absent step flags the source" {
  expect air_in("1. Verify air\n2. Remove it") == (none, 1, 2, true)
  expect air_in("1. Lock out air\n2. Remove it") == (1, none, 2, true)
  expect air_in("1. Find the air\n2. Remove it") == (none, none, 2, true)
}

test "a step at or after the first work step flags the source" {
  expect air_in("1. Lock out air\n2. Verify air, then remove it") == (1, 2, 2, true)
  expect air_in("1. Lock out air\n2. Remove it\n3. Verify air\n4. Remove it") == (1, 3, 2, true)
  expect air_in("1. Remove it\n2. Lock out air\n3. Verify air") == (2, 3, 1, true)
}

test "repeating the steps after the work does no harm" {
  expect air_in("1. Lock out air\n2. Verify air\n3. Remove it\n4. Lock out air\n5. Verify air")
    == (1, 2, 3, false)
}

test "a check before the isolation isn't the zero-energy check" {
  expect air_in("1. Verify air\n2. Lock out air\n3. Remove it") == (2, none, 3, true)
  expect air_in("1. Verify air\n2. Lock out air\n3. Verify air\n4. Remove it") == (2, 3, 4, false)
}

test "a step only checks what it isolates if a verifying verb follows an isolating one" {
  expect air_in("1. Verify air, lock out air\n2. Remove it") == (1, none, 2, true)
  expect air_in("1. Verify air, lock out air\n2. Verify air\n3. Remove it") == (1, 2, 3, false)
  expect air_in("1. Verify air, lock out air, verify\n2. Remove it") == (1, 1, 2, false)
  expect air_in("1. Lock out air, verify, lock out\n2. Remove it") == (1, 1, 2, false)
  expect air_in("1. Lock out air\n2. Verify air, lock out air\n3. Remove it") == (1, 2, 3, false)
}

test "without a work step, nothing is late" {
  expect air_in("1. Lock out air\n2. Verify air") == (1, 2, none, false)
  expect air_in("1. Lock out air") == (1, none, none, true)
}

test "one source's steps don't count for another" {
  findings = audit_of("1. Lock out the air spring\n2. Verify the air spring\n3. Remove it").findings
  expect findings.map(finding => finding.is_flagged()) == [true, false]
}

test "a phrase doesn't reach across steps, or in from a heading" {
  expect audit_of("1. Lock out the air\n2. spring").findings[1].isolation is none
  expect air_in("1. Lock out the door\n\nShop air\n2. Verify air") == (none, 2, none, true)
}

test "a work verb that wraps at a hyphen is still work" {
  verb = each("re-\n   tension", "re\u{ad}\n   move")
  expect air_in("1. Now {verb} the belt\n2. Lock out air\n3. Verify air") == (2, 3, 1, true)
}

test "a phrase that wraps at a hyphen counts for its own source alone" {
  findings = audit_of("1. Lock out and verify the high-\n   pressure air\n2. Remove it").findings
  expect findings.map(finding => finding.is_flagged()) == [true, false]
}

test "a work verb that a word processor has typeset is still work" {
  verb = each("Re\u{fb01}t", "Re\u{2011}tension")
  expect air_in("1. {verb} the belt\n2. Lock out air\n3. Verify air") == (2, 3, 1, true)
}

test "a phrase with a curly apostrophe counts for its own source alone" {
  findings = audit_of("1. Lock out and verify the ram\u{2019}s air\n2. Remove it").findings
  expect findings.map(finding => finding.is_flagged()) == [true, false]
}

test "a step whose label runs into its text doesn't take the verbs of the step above" {
  step = each("Step 2—Read the air gauge", "Step 2-Read the air gauge", "2)90 psi of air is normal")
  expect air_in("1. Lock out the door\n{step}\n3. Verify air\n4. Remove it") == (none, 3, 4, true)
}

test "work in a sub-step counts, even after a blank line" {
  text = "1. Get access\n\n1.1 Remove the guard\n\n2. Lock out air\n\n3. Verify air"
  finding = audit_of(text).findings[0]
  expect finding
    == Finding { isolation: Number([2]), check: Number([3]), first_work: Number([1, 1]) }
  expect finding.is_flagged()
}

// The rest of this file is a slow model of the audit. It works on lists of words, and calls none of
// the program's code. The words are few, so that phrases and verbs often overlap.
table Word | text: Str {
  shop     | "shop"
  air      | "air"
  spring   | "spring"
  repair   | "repair"
  bleed    | "bleed"
  valve    | "valve"
  verify   | "verify"
  remove   | "remove"
}

data Written { word: Word, is_upper: Bool = false, wraps: Bool = false }

// The list that a phrase is in. The last three are sources.
table Role | action: Action? | source: Int? {
  isolate  | :isolate        | none
  verify   | :verify         | none
  work     | :work           | none
  undo     | :undo           | none
  first    | none            | 0
  second   | none            | 1
  third    | none            | 2
}

type Phrase = List<Written> where 1 <= it.size <= 3
data Entry { role: Role, phrase: Phrase }
data Span { start: Int, end: Int }

data ModelStep {
  mentions: List<(Int, Span)>,
  isolates: Bool,
  verifies: Bool,
  works: Bool,
  undoes: Bool,
  verifies_after_isolating: Bool,
}

fn entry(role: Role, words: [Word]) -> Entry {
  Entry { role, phrase: words.map(word => Written { word }) }
}

fn words_of(text: [Written]) -> List<Word> { text.map(written => written.word) }

fn Entry.is_at(self, words: [Word], at: Int) -> Bool {
  words[at..].first_items(@phrase.size) == words_of(@phrase)
}

fn model_mentions(entries: [Entry], words: [Word]) -> List<(Int, Span)> {
  var mentions = List<(Int, Span)>(), at = 0
  while at < words.size {
    here = entries.filter(entry => entry.role.source is not none and entry.is_at(words, at))
    if here.max_by(entry => entry.phrase.size) is some(best) and best.role.source is some(source) {
      mentions.push((source, Span { start: at, end: at + best.phrase.size }))
      at += best.phrase.size
    } else {
      at += 1
    }
  }

  mentions
}

fn model_step(entries: [Entry], words: [Word]) -> ModelStep {
  var verbs = List<(Action, Span)>()
  for entry in entries {
    for at in 0..words.size {
      if entry.role.action is some(action) and entry.is_at(words, at) {
        verbs.push((action, Span { start: at, end: at + entry.phrase.size }))
      }
    }
  }

  mentions = model_mentions(entries, words)
  spans = verbs.map(verb => verb.1) + mentions.map(mention => mention.1)
  verbs.retain(((_, inner)) => {
    not spans.any(outer => outer != inner and outer.start <= inner.start and inner.end <= outer.end)
  })

  actions = verbs.map(verb => verb.0)
  ModelStep {
    mentions,
    isolates: actions.has(:isolate),
    verifies: actions.has(:verify),
    works: actions.has(:work),
    undoes: actions.has(:undo),
    verifies_after_isolating: verbs.any(((first, from)) => {
      first is :isolate and verbs.any(((then, to)) => then is :verify and from.start <= to.start)
    }),
  }
}

fn model_finding(model: [ModelStep], source: Int) -> Finding {
  var finding = Finding { isolation: none, check: none, first_work: none }
  for at, step in model {
    number = Number([at + 1])
    is_named = step.mentions.any(mention => mention.0 == source)
    if is_named and step.isolates and finding.isolation is none {
      finding.isolation = number
      finding.check = if step.verifies_after_isolating { number } else { none }
    } else if is_named and step.verifies and finding.check is none {
      finding.check = number
    }

    if step.works and finding.first_work is none { finding.first_work = number }
  }

  finding
}

fn spelled(words: [Written]) -> Text {
  var text = ""
  for written in words {
    text.add(if written.wraps { "\n   " } else { " " })
    text.add(if written.is_upper { written.word.text.upper_ascii() } else { written.word.text })
  }

  text
}

// A list can't be empty, so one that has no entries gets a word that's in no step.
fn phrases_for(entries: [Entry], role: Role) -> plant.Phrases {
  listed = entries.filter(entry => entry.role == role).map(entry => spelled(entry.phrase))
  if listed.is_empty() {
    ["unused{Int(role)}"]
  } else {
    listed.map(phrase => plant.Wording(phrase))
  }
}

fn expect_same_as_model(entries: [Entry], procedure: [List<Written>]) {
  var text = ""
  for at, step in procedure { text.add("\n{at + 1}.{spelled(step)}") }

  verbs = Verbs {
    isolate: phrases_for(entries, :isolate),
    verify: phrases_for(entries, :verify),
    work: phrases_for(entries, :work),
    undo: phrases_for(entries, :undo),
  }

  sources = [Role.first, :second, :third].map(role => Source {
    name: role.name,
    phrases: phrases_for(entries, role),
  })

  checked = run(steps.parse(text), verbs, sources)

  model = procedure.map(step => model_step(entries, words_of(step)))
  expect checked.findings == [0, 1, 2].map(source => model_finding(model, source))
  expect checked.steps.map(step => (step.does(:isolate), step.does(:verify), step.does(:work)))
    == model.map(step => (step.isolates, step.verifies, step.works))
  expect checked.steps.map(step => step.does(:undo)) == model.map(step => step.undoes)
  for at, step in checked.steps {
    words = procedure[at].map(written => written.word.text)
    expect step.marks.mentions.map(m => (Int(m.source), step.text[m.start..m.end].lower_ascii()))
      == model[at].mentions.map(((source, span)) => (source, words[span.start..span.end].join(" ")))
  }
}

// Each way for phrases and verbs to overlap shows up here within four words.
const overlapping: List<Entry> = [
  entry(:isolate, [:bleed]),
  entry(:isolate, [:remove, :air]),
  entry(:verify, [:verify]),
  entry(:work, [:remove]),
  entry(:first, [:air]),
  entry(:first, [:shop, :air]),
  entry(:second, [:spring]),
  entry(:second, [:air, :spring]),
  entry(:second, [:bleed, :valve]),
]

test "any procedure matches the model" (first: List<Written>, rest: List<List<Written>>) {
  expect_same_as_model(overlapping, [first] + rest)
}

test "every step of four words matches the model" {
  var words = List<Written>()
  for _ in 0..4 { words.push(Written { word: each(Word.all) }) }

  expect_same_as_model(overlapping, [words])
}

// Leaves out a phrase that already has another meaning, since the plant file refuses that. A verb
// may be in two lists, and a source may repeat its own phrase.
fn without_clashes(drawn: [Entry]) -> List<Entry> {
  var entries = List<Entry>()
  for new in drawn {
    clashes = entries.any(kept => {
      words_of(kept.phrase) == words_of(new.phrase) and kept.role.source != new.role.source
    })

    if not clashes { entries.push(new) }
  }

  entries
}

// Drawn words would seldom spell a phrase of three, so a step may also quote a listed one.
type Piece = word(Written) | quote(entry: u8)
type Pieces = List<Piece> where it.size <= 6
type DrawnSteps = List<Pieces> where 1 <= it.size <= 8
type DrawnEntries = List<Entry> where 6 <= it.size <= 24

test "any verbs and phrases match the model" (drawn: DrawnEntries, procedure: DrawnSteps) {
  entries = without_clashes(drawn)
  expect_same_as_model(entries, procedure.map(step => step.flat_map(piece => match piece {
    :word(written) => [written]
    :quote(at) => entries[Int(at) % entries.size].phrase
  })))
}
