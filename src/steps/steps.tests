fn listed(text: Str) -> List<Text> { parse(text).steps.map(step => "{step.number}|{step.text}") }

fn disorder_in(text: Str, headings: [Text] = []) -> Text {
  _ = parse(text, headings) catch :out_of_order(line, number, previous) {
    return "line {line}: {number} after {previous}"
  }

  "in order"
}

test "each kind of label starts a step" {
  expect listed("1. a\n2) b\n3: c\nStep 4: d\nSTEP 5 e\n  6.f\nstep 7\ng\n(8) h")
    == ["1|a", "2|b", "3|c", "4|d", "5|e", "6|f", "7|g", "8|h"]
}

test "steps keep their written numbers" {
  expect listed("0. a\n010. b\n200. c") == ["0|a", "10|b", "200|c"]
}

test "wrapped lines, lettered items and bullets belong to their step" {
  expect listed("1. Bleed the compressed\nair to\n2.5 bar or\n30 psi.\na) Wait.\n- Look.\n2. Go")
    == ["1|Bleed the compressed air to 2.5 bar or 30 psi. a) Wait. - Look.", "2|Go"]
}

test "a dotted number begins its own step, whatever may follow the word Step's number" {
  (before, after) = (each("", "Step "), each(" ", ". ", ".", ") ", ": ", "-", "–", "—", "\n"))
  expect listed("2. a\n{before}2.5.3{after}Go") == ["2|a", "2.5.3|Go"]
}

test "the steps over a step are those whose numbers its own begins with" {
  text = "1. A\n1.1 B\n1.1.2 C\n1.10 D\n2.1 E\n2.1.1.1 F\n3. G\n3.1.1 H\n31.1 I"
  expect parse(text).steps.map(step => step.over) == [[], [0], [0, 1], [0], [], [4], [], [6], []]
}

expect listed("1. a\n(1.1) b") == ["1|a", "1.1|b"]

expect listed("1.0 a\n1.1.0 b\n2.0.0 c\n2.0.1 D\n2.10 E")
  == ["1|a", "1.1|b", "2|c", "2.0.1|D", "2.10|E"]

test "a dotted number that goes on is no label" {
  line = each("1.1a", "1.1%", "1.1, Then", "1.1-1.2 Bar", "1.1:30", "(1.1 Bar)", ".1 Bar")
  expect listed("1. a\n{line}") == ["1|a {line}"]
}

test "a dotted number that isn't next is text if it begins with 0 or has lowercase text" {
  line = each(
    "0.4 MPa",
    "05.03.2026",
    "2.5 bar",
    "3.0 µm",
    "2.5. then",
    "2.5.) then",
    "3.14159265358979323846 rad",
  )
  expect listed("{line}\n1. a\n{line}") == ["1|a {line}"]
}

test "a dotted number that comes next is a label, whatever its text" {
  expect listed("1.1 a\n1.1.1 b\n1.2 c\n2.1 d\n3.0 e")
    == ["1.1|a", "1.1.1|b", "1.2|c", "2.1|d", "3|e"]
  expect listed("0. a\n0.1 b\n0.2 C\n0.4 D") == ["0|a", "0.1|b", "0.2|C 0.4 D"]
}

fn numbers_in(text: Str) -> Text { parse(text).steps.map(step => "{step.number}").join(" ") }

test "an indented 1 opens a list under the latest step, and lists nest" {
  first = each("1.", "1)", "1.)", "(1)", "01:", "Step 1")
  expect numbers_in("3. A\n  {first} B\n\t1) C\n\t2) D\n  2) E\n\t1) F\n4. G")
    == "3 3.1 3.1.1 3.1.2 3.2 3.2.1 4"
  expect numbers_in("2.4 A\n {first} B\n2.5 C") == "2.4 2.4.1 2.5"
}

test "a list lasts while its labels are undotted, and indented further than its step's" {
  expect numbers_in(" 1. A\n    1) B\n  2) C\n      3) D\n 2. E\n    3) F") == "1 1.1 1.2 1.3 2 3"
  expect numbers_in("1. A\n  1) B\n  {each("1.2", "2.0")} C\n  3) D").ends_with(" 3")
  expect numbers_in("1. A\n  1) B\n  2.5 bar\n\nNote\n\n  2) C") == "1 1.1 1.2"
}

test "no other label opens a list" {
  expect disorder_in("3. A\n  2) B") == "line 2: 2 after 3"
  expect disorder_in("3. A\n  1.0 B") == "line 2: 1 after 3"
  expect disorder_in("  3. A\n  1) B") == "line 2: 1 after 3"
  expect disorder_in("3. A\n  1) B\n  1) C") == "line 3: 3.1 after 3.1"
}

test "after a blank line, only indented text continues a step" {
  procedure = parse("Press 4\nRev. B\n\n  Draft\n1. a\n\n   b\n\nCompressed air\n2. c\n")
  expect procedure.steps
    == [Step { number: Number([1]), text: "a b" }, Step { number: Number([2]), text: "c" }]
  expect procedure.asides == [
    Aside { line: 1, text: "Press 4 Rev. B", step_above: none, step_below: Number([1]) },
    Aside { line: 4, text: "Draft", step_above: none, step_below: Number([1]) },
    Aside { line: 9, text: "Compressed air", step_above: Number([1]), step_below: Number([2]) },
  ]
}

test "a heading that's level with the label above it, or left of it, doesn't join that step" {
  (label_margin, heading_margin) =
    each(("  ", "  "), ("  ", " "), ("\u{feff}  ", "  "), ("\t", "  "), ("\t", "  \t"))
  expect listed("{label_margin}1. a\n\n{heading_margin}Air\n2. b") == ["1|a", "2|b"]
}

test "text that looks deeper than its label continues the step" {
  (label_margin, text_margin) = each(("  ", "   "), ("  ", "\t"), ("", "\u{200b} "))
  expect listed("{label_margin}1. a\n\n{text_margin}b") == ["1|a b"]
}

test "a label on a line of its own takes the next paragraph" {
  expect listed("Step 1\n\na\n\nHeading\n\n2.\n\n3.\n\nb") == ["1|a", "2|", "3|b"]
}

test "any line ending works, and so does a byte-order mark" {
  ending = each("\n", "\r\n", "\r", "\u{b}", "\u{c}", "\u{85}", "\u{2028}", "\u{2029}")
  expect listed("\u{feff}1. a{ending}b{ending}2.\u{a0}c") == ["1|a b", "2|c"]
}

test "numbers that repeat or go backward are refused" {
  expect disorder_in("1. a\n1. b") == "line 2: 1 after 1"
  expect disorder_in("1. a\r\n3. b\r\n\r\n2. c") == "line 4: 2 after 3"
  expect disorder_in("2.9 A\n2.10 B\n2.9 C") == "line 3: 2.9 after 2.10"
  expect disorder_in("2.1 A\n2. B") == "line 2: 2 after 2.1"
  expect disorder_in("2. A\n2.0 B") == "line 2: 2 after 2"
}

test "a page break doesn't shift the line numbers" {
  expect disorder_in("1. a\n\u{c}2. b\n\u{c}2. c") == "line 3: 2 after 2"
  expect parse("1. a\n\n\u{c}Page 2").asides
    == [Aside { line: 3, text: "Page 2", step_above: Number([1]), step_below: none }]
}

expect parse(each("", "\n\n", "Lock out the air.", "2.1 a\n2.2 b")) fails :no_steps
expect parse("1. a\n{each("", "1.")}99999999999999999999. B") fails :number_too_large(2)

test "any text is split or refused, without a panic" (before: Text, after: Text) {
  procedure = parse("{before}\nStep 1{after}") catch _ { return }
  expect not procedure.steps.is_empty()
}

const restore: List<Text> = [" Return  to service", "Démarrage", "Finish:"]

test "a heading is compared tidied, in any case, and without its label or final colon" {
  label =
    each("", "  ", "4. ", "(1) ", "  1) ", "Step 4: ", "3.1 ", "4.0 ", "99999999999999999999. ")
  heading = each("return to service", "RETURN\u{a0} TO SERVICE:", "DE\u{301}MARRAGE :", "Finish:")
  procedure = parse("3. a\r\n{label}{heading}\r\nb\r\n1. c\r\n\r\nd", restore)
  expect procedure.steps == [Step { number: Number([3]), text: "a" }]
  expect procedure.asides.is_empty() and procedure.restore_line == 2
}

test "a heading is found after any label" {
  (label, number) = (each(Label.all), each("2", "1.1"))
  expect parse("1. a\n{label.before}{number}{label.after} Démarrage", restore).restore_line == 2
}

test "a heading may follow a dashed label, and have a space after a hyphen of its own" {
  line = each("Step 2- 1st re- start", "1.1– 1st re-start", "1st re- start:")
  expect parse("1. a\n{line}", ["1st re-start"]).restore_line == 2
}

test "a line that has anything else isn't a heading" {
  line = each("Return to service now", "- Démarrage", "Démarrage.", "Démarrage::", "0.5 Démarrage")
  expect parse("1. a\n{line}\n2. b", restore).restore_line is none
}

test "the heading that counts is the first one below the first step's label" {
  expect parse("Démarrage\n1. Démarrage\n2. a\nDémarrage\nDémarrage", restore).restore_line == 4
  expect parse("1. a\u{c}Démarrage\u{c}1. b", restore).restore_line == 1
  expect parse("2.5 bar\nDémarrage", restore) fails :no_steps
}

test "the lines below a heading are numbered afresh, and their numbers have to go up" {
  above = "1. a\n  1) b\n9. Démarrage\n"
  expect parse("{above}1) c\n    1) d\n3) e\n4. f", restore).steps.size == 2
  expect parse("{above}  5) c\n2. d", restore) fails :out_of_order(5, _, _)
  expect parse("{above}1. c\nDémarrage\n1. d", restore) fails :out_of_order(6, _, _)
  expect parse("{above}99999999999999999999. c", restore) fails :number_too_large(4)
}

test "a list that's indented under a heading's label goes on from the heading's number" {
  list = "  1) c\n    1) d\n  3) e\n"
  expect disorder_in("1. a\n9. Démarrage\n\nNote\n{list}10. f", restore) == "in order"
  expect disorder_in("1. a\n9. Démarrage\n{list}4. f", restore) == "line 6: 4 after 9.3"
  expect disorder_in("5. a\n2. Démarrage\n{list}3. f", restore) == "in order"
  expect disorder_in("1. a\n 1) Démarrage\n{list} 2) f\n1. g", restore) == "line 7: 1 after 1.2"
}

test "whether a list follows a heading decides if a line before that list is a label" {
  above = "1. a\n9. Démarrage\n1.1 check\n"
  expect disorder_in("{above}  1) b", restore) == "in order"
  expect disorder_in("{above}1) b", restore) == "line 4: 1 after 1.1"
}

test "a heading with no number has no list under it" {
  label = each("", "99999999999999999999. ")
  above = "7. a\n{label}Démarrage\n  1) c\n  3) e\n"
  expect disorder_in("{above}4. f", restore) == "in order"
  expect disorder_in("{above}3. f", restore) == "line 5: 3 after 3"
}

// What may come between two parts of a step, as it's written on one line and where a line ends.
table Joint     | unbroken: Str | broken: Str {
  space         | " "           | ""
  comma         | ", "          | ","
  hyphen        | "-"           | "-"
  soft_hyphen   | "\u{ad}"      | "\u{ad}"
  shared_ending | "- "          | "-"
  dash          | " - "         | " -"
}

data Part { joint: Joint, is_number: Bool, wraps: Bool }

test "a step reads the same wherever its lines break" (parts: List<Part>, ending: Ending) {
  var one_line = "1. start", wrapped = "1. start"
  for part in parts {
    word = if part.is_number { "90" } else { "air" }
    one_line.add("{part.joint.unbroken}{word}")
    wrapped.add(
      if part.wraps { "{part.joint.broken} {ending.text}   " } else { part.joint.unbroken }
    )
    wrapped.add(word)
  }

  expect listed(wrapped) == listed(one_line)
}

// A slow model of how an outline is numbered. Each line begins with a number, which may be text.
type Level = Int where 0 <= it <= 3
type Indent = Int where 0 <= it <= 3
type Deeper = List<Level> where it.size <= 2
data Item { indent: Indent, first: Level, deeper: Deeper, is_lowercase: Bool }

// A line that's a label, and the number of its step.
data Labeled { item: Item, levels: List<Int> }

fn Item.written(self) -> Text {
  number = "{@first}" + @deeper.map(level => ".{level}").join("")
  "{" ".repeat(@indent)}{number}) {if @is_lowercase { "bar" } else { "Go" }}\n"
}

fn model_comes_next(levels: [Int], latest: [Int]) -> Bool {
  bases = [latest + [1]] + List.filled_by(latest.size, at => latest[..at] + [latest[at] + 1])
  bases.any(base => levels.strip_prefix(base) is some(rest) and rest.all(level => level == 1))
}

// Returns none if the line is ordinary text.
fn model_label(above: [Labeled], item: Item) -> Labeled? {
  levels = [Int(item.first)] + item.deeper.map(level => Int(level))
  if not item.deeper.is_empty() {
    kept = levels[..=(levels.find_last_where(level => level > 0) else 0)]
    is_next = model_comes_next(kept, above.last()?.levels else [])
    if not is_next and (item.first == 0 or item.is_lowercase) { return none }
    return Labeled { item, levels: kept }
  }

  items = above.map(labeled => labeled.item) + [item]
  for step in reverse 0..above.size {
    (indent, below) = (items[step].indent, items[step + 1..])
    if below[0].first == 1 and below.all(next => next.deeper.is_empty() and next.indent > indent) {
      return Labeled { item, levels: above[step].levels + levels }
    }
  }

  Labeled { item, levels }
}

// A line that's out of order is checked and then left out, so that the outline can go on.
fn expect_numbered_as_model(items: [Item]) {
  var labels = List<Labeled>(), text = ""
  for item in items {
    if model_label(labels, item) is some(label) {
      if labels.last() is some(latest) and label.levels <= latest.levels {
        expect disorder_in(text + item.written())
          == "line {text.count("\n") + 1}: {Number(label.levels)} after {Number(latest.levels)}"
        continue
      }

      labels.push(label)
    }

    text.add(item.written())
  }

  if labels.is_empty() {
    expect parse(text) fails :no_steps
  } else {
    expect parse(text).steps.map(step => step.number) == labels.map(label => Number(label.levels))
  }
}

test "any outline is numbered as the model says" (items: [Item]) { expect_numbered_as_model(items) }

test "every four labels after a step are numbered as the model says" {
  var items: List<Item> = [Item { indent: 0, first: 1, deeper: [], is_lowercase: false }]
  for _ in 0..4 {
    plain = Item { indent: each(0, 1, 2), first: 1, deeper: [], is_lowercase: true }
    items.push(each(plain, Item { ..plain, first: 2 }, Item { ..plain, deeper: [2] }))
  }

  expect_numbered_as_model(items)
}

// Returns these labels and then those of the items, whether or not they're in order.
fn model_labels(above: [Labeled], items: [Item]) -> List<Labeled> {
  var labels = copy above
  for item in items {
    if model_label(labels, item) is some(label) { labels.push(label) }
  }

  labels
}

// Returns the labels whose numbers have to go up below a heading, which is the last of `above`.
fn model_below_heading(above: [Labeled], items: [Item]) -> List<Labeled> {
  heading = above[above.size - 1].item
  carried_on = model_labels(above, items)[above.size..]
  opens_list = carried_on.first()?.item is some(item)
    and item.first == 1
    and item.deeper.is_empty()
    and item.indent > heading.indent
  if opens_list { carried_on } else { model_labels([], items) }
}

fn model_disorder(labels: [Labeled]) -> Text? {
  [.., previous, last] = labels else return none
  if previous.levels < last.levels {
    none
  } else {
    "{Number(last.levels)} after {Number(previous.levels)}"
  }
}

// As before, a line that's out of order is left out. The heading's own label never is.
fn expect_numbered_below_heading(before: [Item], heading: Item, after: [Item]) {
  var above: List<Item> = [Item { indent: 0, first: 1, deeper: [], is_lowercase: false }]
  for item in before {
    if model_disorder(model_labels([], above + [item])) is none { above.push(item) }
  }

  labels = model_labels(model_labels([], above), [heading])
  var text =
    above.map(item => item.written()).join("") + heading.written().replace("Go", "Démarrage")
  var below = List<Item>()
  for item in after {
    verdict = disorder_in(text + item.written(), restore)
    if model_disorder(model_below_heading(labels, below + [item])) is some(disorder) {
      expect verdict == "line {text.count("\n") + 1}: {disorder}"
    } else {
      expect verdict == "in order"
      below.push(item)
      text.add(item.written())
    }
  }

  expect parse(text, restore).restore_line == above.size + 1
}

test "any outline below a heading is numbered as the model says" (
  before: [Item],
  heading: Item,
  after: [Item],
) {
  // A dotted number that begins with 0 would be text, and its line no heading.
  first = if heading.deeper.is_empty() { heading.first } else { max(heading.first, 1) }
  expect_numbered_below_heading(before, Item { ..heading, first, is_lowercase: false }, after)
}

test "every three labels below a heading, in a list or not, are numbered as the model says" {
  listed = Item { indent: 1, first: 1, deeper: [], is_lowercase: false }
  heading = Item { ..listed, indent: each(0, 1), first: 2 }
  var after = List<Item>()
  for _ in 0..3 {
    plain = Item { ..listed, indent: each(0, 1, 2), is_lowercase: true }
    after.push(each(plain, Item { ..plain, first: 3 }, Item { ..plain, deeper: [1] }))
  }

  expect_numbered_below_heading([listed], heading, after)
}

// The rest of this file draws procedures line by line. Each line's text has a word of its own, so
// that the tests can tell where it ended up.
table Margin | text: Str    | column: Int {
  flush      | ""           | 0
  no_break   | "\u{a0}"     | 1
  two        | "  "         | 2
  hidden_two | "\u{feff}  " | 2
  four       | "    "       | 4
  tab        | "\t"         | 8
  padded_tab | "  \t"       | 8
  nine       | "\t "        | 9
}

table Label | before: Str | after: Str {
  period    | ""          | "."
  bracket   | ""          | ")"
  brackets  | "("         | ")"
  two_marks | ""          | ".)"
  all_three | "Step "     | ".)"
  colon     | ""          | ":"
  word      | "Step "     | ""
  both      | "STEP "     | ":"
  hyphen    | "Step "     | "-"
  en_dash   | "Step "     | "–"
  em_dash   | "Step "     | "—"
}

// How a line that has no label begins. Most of these look a little like one.
table Opening | text: Str {
  plain       | ""
  quantity    | "90 psi "
  decimal     | "2.5 bar "
  fraction    | "0.4 MPa "
  time        | "10:30 "
  verb        | "Step back "
  ordinal     | "Step 2nd "
  range       | "80-90 psi "
  step_range  | "Step 3-5 "
  remark      | "(3: see below) "
  reference   | "(Step 3) "
  sentence    | "(3.) "
}

// `lines` is how far an editor's line number goes up at each one.
table Ending | text: Str  | lines: Int {
  unix       | "\n"       | 1
  windows    | "\r\n"     | 1
  old_mac    | "\r"       | 1
  separator  | "\u{2028}" | 0
  form_feed  | "\u{c}"    | 0
  soft_break | "\u{b}"    | 0
}

type Kind =
  | blank
  | prose(Opening)
  | labeled(Label)
  | label_alone(Label)
  | dotted(Label?)  // A dotted number needs nothing around it.

data Line { margin: Margin, kind: Kind }

fn Line.has_label(self) -> Bool { @kind is :labeled(_) | :label_alone(_) | :dotted(_) }

// A step's number goes by its line's position, and is never 1.
fn number_at(lines: [Line], at: Int) -> Number {
  if lines[at].kind is :dotted(_) { Number([at + 2, 1]) } else { Number([at + 2]) }
}

fn step_above(lines: [Line], at: Int) -> Int? {
  lines[..at].find_last_where(line => line.has_label())
}

// The text of the line at this position, without any margin or label.
fn words_at(lines: [Line], at: Int) -> Text? {
  match lines[at].kind {
    :prose(opening) => "{opening.text}<{at}>"
    :labeled(_) | :dotted(_) => "<{at}>"
    :blank | :label_alone(_) => none
  }
}

fn written(lines: [Line], ending: Ending) -> Text {
  var text = ""
  for at, line in lines {
    text.add(line.margin.text)
    if line.kind is :labeled(label) | :label_alone(label) | :dotted(some(label)) {
      text.add("{label.before}{number_at(lines, at)}{label.after} ")
    } else if line.has_label() {
      text.add("{number_at(lines, at)} ")
    }

    if words_at(lines, at) is some(words) { text.add(words) }
    text.add(ending.text)
  }

  text
}

// A slow model of the README's rules. It returns the position of the line that begins the step or
// aside which this line is in, or none for a blank line.
fn owner_of(lines: [Line], at: Int) -> Int? {
  if lines[at].kind is :blank { return none }
  if lines[at].has_label() { return at }
  above = lines[..at].find_last_where(line => line.kind is not :blank) else return at
  owner = try owner_of(lines, above)

  is_deeper = lines[owner].has_label() and lines[at].margin.column > lines[owner].margin.column
  if above == at - 1 or lines[above].kind is :label_alone(_) or is_deeper { owner } else { at }
}

fn expect_same_as_model(lines: [Line], ending: Ending) {
  var steps = List<Step>(), asides = List<Aside>()
  owners = List.filled_by(lines.size, at => owner_of(lines, at))
  for first, line in lines {
    if owners[first] != first { continue }
    var parts = List<Text>()
    for at, owner in owners {
      if owner == first and words_at(lines, at) is some(words) { parts.push(words) }
    }

    if line.has_label() {
      steps.push(Step { number: number_at(lines, first), text: parts.join(" ") })
    } else {
      asides.push(Aside {
        line: 1 + first * ending.lines,
        text: parts.join(" "),
        step_above: step_above(lines, first).map(at => number_at(lines, at)),
        step_below: owners[first..]
          .filter_map(owner => owner)
          .first_where(at => lines[at].has_label())
          .map(at => number_at(lines, at)),
      })
    }
  }

  procedure = parse(written(lines, ending))
  expect procedure.steps == steps
  expect procedure.asides == asides
}

fn around_a_step(before: [Line], after: [Line]) -> List<Line> {
  before + [Line { margin: :two, kind: :labeled(:period) }] + after
}

test "every line is in exactly one step or aside" (before: [Line], after: [Line], ending: Ending) {
  lines = around_a_step(before, after)
  procedure = parse(written(lines, ending))
  texts = procedure.steps.map(step => step.text) + procedure.asides.map(aside => aside.text)
  expect procedure.steps.size == lines.count(line => line.has_label())
  for at in 0..lines.size {
    if words_at(lines, at) is some(words) { expect texts.sum(text => text.count(words)) == 1 }
  }
}

test "any procedure is split as the model says" (before: [Line], after: [Line], ending: Ending) {
  expect_same_as_model(around_a_step(before, after), ending)
}

test "nothing at or below a heading is in a step or an aside" (
  before: [Line],
  after: [Line],
  margin: Margin,
  below: [Line],
  ending: Ending,
) {
  lines = around_a_step(before, after)
  above = written(lines, ending)
  whole = parse("{above}{margin.text}Démarrage{ending.text}{written(below, ending)}", restore)
  expect whole == Procedure { ..parse(above), restore_line: 1 + lines.size * ending.lines }
}

test "every four lines after a step are split as the model says" {
  var after = List<Line>()
  for _ in 0..4 {
    after.push(
      each(
        Line { margin: :four, kind: :blank },
        Line { margin: :flush, kind: :prose(:plain) },
        Line { margin: :two, kind: :prose(:plain) },
        Line { margin: :four, kind: :prose(:plain) },
        Line { margin: :flush, kind: :dotted(none) },
        Line { margin: :flush, kind: :labeled(:period) },
        Line { margin: :two, kind: :label_alone(:word) },
      )
    )
  }

  expect_same_as_model(around_a_step([], after), :unix)
}

test "after a blank line, any two margins compare as the model says" {
  label = Line { margin: each(Margin.all), kind: :labeled(:period) }
  prose = Line { margin: each(Margin.all), kind: :prose(:plain) }
  expect_same_as_model([label, Line { margin: :flush, kind: :blank }, prose], :unix)
}

test "any label begins a step, even if its text follows with no space" {
  label = each(Label.all.filter(label => not label.after.is_empty()))
  text = each("air", "(air)", "#2 pump", "Öl", "90 psi")

  // These marks can also come inside a number, as in "2.90", "2:90" and "2-90".
  is_one_number = text == "90 psi" and label.after is "." | ":" | "-" | "–"
  procedure = parse("1. a\n{label.before}2{label.after}{text}")
  expect procedure.steps.get(1)
    == if is_one_number { none } else { Step { number: Number([2]), text } }
}

table Space | text: Str {
  single    | " "
  several   | " \t "
  no_break  | "\u{a0}"
  hidden    | "\u{200b} \u{ad}"
}

test "any label and then a space begin a step, whatever text follows" (
  space: Space,
  opening: Opening,
  rest: Text,
) {
  text = wording.normalize("{opening.text}{rest}")
  for label in Label.all {
    for number in [Number([2]), Number([1, 1])] {
      procedure = parse("1. a\n{label.before}{number}{label.after}{space.text}{text}")
      expect procedure.steps.map(step => (step.number, step.text))
        == [(Number([1]), "a"), (number, text)]
    }
  }
}
