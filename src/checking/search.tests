fn vocabulary() -> Vocabulary {
  verbs = Verbs {
    isolate: ["lock out", "bleed", "remove power", "discharge"],
    verify: ["verify", "discharge"],
    work: ["remove"],
  }

  Vocabulary(verbs, [
    Source { name: "0", phrases: ["air", " Shop  Air", "bleed valve", "AIR"] },
    Source { name: "1", phrases: ["air spring", "ram", "Stößel", "#2 pump"] },
    Source { name: "2", phrases: ["power", "tank"] },
  ])
}

// Lists each mention as its source's position and its text.
fn mentions_in(text: Str) -> List<Text> {
  vocabulary().mark(text).mentions.map(found => "{found.source} {text[found.start..found.end]}")
}

fn actions_in(text: Str) -> List<Action> { vocabulary().mark(text).actions }

test "every mention is found, in any case" {
  expect mentions_in("SHOP air, the Ram's air (#2 pump)")
    == ["0 SHOP air", "1 Ram", "0 air", "1 #2 pump"]
}

test "offsets survive letters whose size changes with their case" {
  expect mentions_in("\u{23a}\u{23a} STÖ\u{1e9e}EL tan\u{212a} air")
    == ["1 STÖ\u{1e9e}EL", "2 tan\u{212a}", "0 air"]
}

test "only whole words match" {
  expect mentions_in("repair the program, ramp, éram, ram2 and #2 pumps").is_empty()
  expect actions_in("unlock outlet, removed").is_empty()
}

test "a letter, a digit or a combining mark joins the word beside it" {
  // The marks are a line below, which has no composed form here, and two Hindi vowel signs.
  joined = each("x", "Ж", "ª", "ʰ", "中", "7", "٧", "₂", "\u{332}", "\u{941}", "\u{93e}")
  expect mentions_in("air{joined} x{joined}air").is_empty()
  expect actions_in("remove{joined} x{joined}remove").is_empty()
}

test "punctuation, a symbol or a footnote's number ends a word" {
  between = each("-", "_", "/", "’", "(", "+", "°", "→", "²")
  expect mentions_in("x{between}air{between}x") == ["0 air"]
  expect actions_in("x{between}remove{between}x") == [:work]
}

test "a phrase isn't found in a word that only adds a vowel sign to it" {
  // In Hindi, "बिजली" is electricity, "तेल" is oil, and "तेली" is someone who presses oil.
  verbs = Verbs { isolate: ["a"], verify: ["b"], work: ["c"] }
  words = Vocabulary(verbs, [Source { name: "0", phrases: ["बिजली", "तेल"] }])
  expect words.mark("बिजली, तेल").mentions.size == 2
  expect words.mark("तेली").mentions.is_empty()
}

test "a gas isn't found in the formula of another" {
  verbs = Verbs { isolate: ["a"], verify: ["b"], work: ["c"] }
  words = Vocabulary(verbs, [Source { name: "0", phrases: ["H₂", "CO"] }])
  expect words.mark("H₂, CO").mentions.size == 2
  expect words.mark(each("H₂O", "CO₂")).mentions.is_empty()
}

test "a lowered digit matches wherever an ordinary one does, and nowhere else" {
  verbs = Verbs { isolate: ["a"], verify: ["b"], work: ["c"] }
  digit = each(0..10)
  (phrase, text) = (each("X", "X#", "X#Y", "#Y", "Y"), each("X#", "X#Y", "X##", "X# Y", "X #Y"))
  counts = ["{digit}", "{"₀₁₂₃₄₅₆₇₈₉".char_list()[digit]}"].map(written => {
    source = Source { name: "0", phrases: [phrase.replace("#", written)] }
    Vocabulary(verbs, [source]).mark(text.replace("#", written)).mentions.size
  })

  expect counts[0] == counts[1]
}

// What may come beside a phrase, as it's written when it follows one.
table Neighbor | text: Str | is_word: Bool | is_joint: Bool {
  letter       | "B"       | true          | false
  wide_letter  | "Ж"       | true          | false
  digit        | "2"       | true          | false
  period       | "."       | false         | true
  hyphen       | "-"       | false         | true
  slash        | "/"       | false         | false
  comma        | ","       | false         | false
  space        | " "       | false         | false
  footnote     | "²"       | false         | false
}

// These are listed from the phrase outward.
type Neighbors = List<Neighbor> where it.size <= 3

fn expect_found_unless_joined(phrase: Str, has_digit: Bool, before: [Neighbor], after: [Neighbor]) {
  text = before.reversed().map(next => next.text).join("")
    + phrase
    + after.map(next => next.text).join("")
  is_in_word = [before, after].any(side => side is [next, ..] and next.is_word)
  is_joined =
    [before, after].any(side => side is [next, then, ..] and next.is_joint and then.is_word)

  others = Verbs { isolate: ["x"], verify: ["y"], work: ["z"] }
  as_source = Vocabulary(others, [Source { name: "0", phrases: [phrase] }]).mark(text)
  as_verb = Vocabulary(Verbs { ..others, work: [phrase] }, []).mark(text)
  expect as_source.mentions.is_empty() == (is_in_word or (has_digit and is_joined))
  expect as_verb.actions.has(:work) == not is_in_word
}

test "only a source's phrase with a digit is lost by a joint" (
  before: Neighbors,
  after: Neighbors,
) {
  for tag in ["V-1", "valve 0", "9 bar air", "K5a"] {
    expect_found_unless_joined(tag, true, before, after)
  }

  for phrase in ["air", "V-A", "H₂", "valve ٧"] {
    expect_found_unless_joined(phrase, false, before, after)
  }
}

test "a tag is found beside every two characters but a joint and a letter or digit" {
  side = [each(Neighbor.all), each(Neighbor.all)]
  expect_found_unless_joined("V-1", true, side, [])
  expect_found_unless_joined("V-1", true, [], side)
}

test "a tag is joined by any kind of hyphen, and by one that ends a line" {
  text = each("#2 pump\u{2011}B", "#2 pump\u{2013}B", "#2 pump-\n B", "A- #2 pump")
  expect mentions_in(wording.normalize(text)).is_empty()
}

test "a tag that ends in a hyphen is only joined by a second mark" {
  verbs = Verbs { isolate: ["x"], verify: ["y"], work: ["z"] }
  words = Vocabulary(verbs, [Source { name: "0", phrases: ["9-"] }])
  expect words.mark(wording.normalize("9- a")).mentions.size == 1
  expect words.mark(wording.normalize("9- -a")).mentions.is_empty()
}

test "a tag that's joined hides neither a shorter phrase nor a verb" {
  verbs = Verbs { isolate: ["bleed"], verify: ["b"], work: ["c"] }
  words = Vocabulary(verbs, [Source { name: "0", phrases: ["bleed line 1", "line"] }])
  expect words.mark("bleed line 1.2") == Marks {
    mentions: [Mention { source: 0, start: 6, end: 10 }],
    actions: [:isolate],
    verifies_after_isolating: false,
  }
}

test "overlapping phrases count once, for the leftmost and then the longest" {
  expect mentions_in("the air spring") == ["1 air spring"]
  expect mentions_in("shop air spring") == ["0 shop air"]
}

test "a longer phrase that ends inside a word doesn't hide a shorter one" {
  expect mentions_in("air springboard") == ["0 air"]
  expect actions_in("remove powerful magnets") == [:work]
}

test "a verb inside a mention or a longer verb doesn't count" {
  expect actions_in("Verify the bleed valve") == [:verify]
  expect actions_in("Bleed the bleed valve") == [:isolate]
  expect actions_in("Remove power") == [:isolate]
  expect actions_in("Remove power, then remove it") == [:isolate, :work]
}

test "a phrase inside a verb is still a mention" {
  expect mentions_in("Remove power") == ["2 power"]
}

test "a verb in two lists counts for both" {
  actions = actions_in("Discharge the tank")
  expect actions.size == 2 and actions.has(:isolate) and actions.has(:verify)
  expect vocabulary().mark("Discharge the tank").verifies_after_isolating
}

fn numbered(word: Str, count: Size) -> plant.Phrases {
  List.filled_by(count, n => plant.Wording("{word} {n}"))
}

test "every entry of every list is searched for, however long the list" {
  count = each(2, 300)
  verbs = Verbs {
    isolate: numbered("isolate", count),
    verify: numbered("verify", count),
    work: numbered("work", count),
    undo: numbered("undo", count),
  }

  words =
    Vocabulary(verbs, ["air", "ram"].map(name => Source { name, phrases: numbered(name, count) }))

  for n in 0..count {
    for action in Action.all { expect words.mark("{action.name} {n}").actions == [action] }
    expect words.mark("ram {n}, air {n}").mentions.map(found => found.source) == [1, 0]
  }
}

test "any phrase is found in any text" (before: Text, phrase: Text, after: Text) {
  wanted = wording.normalize(phrase)
  if wanted.is_empty() { return }
  verbs = Verbs { isolate: ["a"], verify: ["b"], work: ["c"] }
  words = Vocabulary(verbs, [Source { name: "0", phrases: [phrase] }])
  text = wording.normalize("{before} {phrase} {after}")
  mentions = words.mark(text).mentions

  // Tidying drops the space after a word's hyphen, which can join a tag to the word on either side.
  joins_before = wording.ends_mid_word(wording.normalize(before), "-")
  joins_after = wording.ends_mid_word(wanted, "-")
    and [".", "-"].any(mark => wording.starts_mid_word(wording.normalize(after), mark))
  is_joined_tag = (joins_before or joins_after) and wanted.chars.any(c => c is '0'..='9')
  expect is_joined_tag or not mentions.is_empty()
  expect mentions.all(found => unicode.equals_no_case(text[found.start..found.end], wanted))
}
