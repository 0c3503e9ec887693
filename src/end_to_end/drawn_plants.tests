// Draws whole plants, and says what their reports should be. Each step is written from its meaning,
// so this model has nothing to search for, and it calls none of the program's code.
import random { Rng }

table Energy | phrases: List<Text> {
  pneumatic  | ["air", "shop air"]
  gravity    | ["ram", "slide"]
  stored     | ["air spring", "coil"]
  electrical | ["mains", "main disconnect"]
}

const isolating: List<Text> = ["lock out", "bleed", "remove power from"]
const verifying: List<Text> = ["verify", "try", "test for"]
const working: List<Text> = ["remove", "replace", "reach into"]
const undoing: List<Text> = ["do not", "unlock", "remove the lock from"]

type Number = List<Int>

fn dotted(number: Number) -> Text { number.map(level => "{level}").join(".") }

// Lists the numbers that come next, as far as any that's drawn goes.
fn next_after(latest: Number) -> List<Number> {
  var next = [latest + [1]] + List.filled_by(latest.size, at => latest[..at] + [latest[at] + 1])
  for at in 0..3 * next.size { next.push(next[at] + [1]) }
  next
}

// A paragraph that's in no step.
data Aside { text: Text, works: Bool, undoes: Bool, named: List<Energy> }

data Step {
  number: Number,
  text: Text,
  isolates: Bool,
  verifies: Bool,
  works: Bool,
  undoes: Bool,
  ends_isolating: Bool,         // It isolates, and no verifying verb follows an isolating one.
  named: List<(Energy, Text)>,  // which may include sources that only other machines have
  taken: List<Energy> = [],     // the sources that it takes from a step over it
  asides: List<Aside>,          // the paragraphs below its label's line
}

// A machine that has no steps can't be audited.
data Machine {
  name: Text,
  sources: List<Energy>,
  title: Aside,
  steps: List<Step>,
  is_one_line: Bool,       // Its lines end in form feeds, which line numbers don't count.
  restoring: List<Step>?,  // the steps below a return-to-service heading, if there's one
}

// A shared entry has the first `count` of its source's phrases, and machines list those from
// `own_from` on. So some are repeated, and sometimes none is left to list.
data Entry { energy: Energy, name: Text, count: Int, own_from: Int }

pub type DrawnPlant {
  machines: List<Machine>,
  lists_undoing: Bool,
  lists_restore: Bool,
  entries: List<Entry>,
}

pub fn draw(seed: u64) -> DrawnPlant {
  var rng = random.new(seed), machines = List<Machine>()

  // Left to chance, hardly any plant would be free of flags and doubts.
  is_careful = rng.chance(0.5)
  is_clean = is_careful and rng.chance(0.2)
  for at in 0..rng.between(1, if is_careful { 2 } else { 4 }) {
    var machine = draw_machine(edit rng, "m{at}", is_careful)
    while is_clean and (machine.flagged() > 0 or not machine.doubts().is_empty()) {
      machine = draw_machine(edit rng, "m{at}", is_careful)
    }

    machines.push(machine)
  }

  has_undoing = machines.any(machine => {
    machine.steps.any(step => step.undoes)
      or machine.lines().any(line => line.aside is some(aside) and aside.undoes)
  })

  has_restoring = machines.any(machine => machine.restoring is not none)
  DrawnPlant {
    machines,
    lists_undoing: has_undoing or rng.chance(0.5),
    lists_restore: has_restoring or rng.chance(0.5),
    entries: if rng.chance(0.5) { draw_entries(edit rng) } else { [] },
  }
}

// An entry may be one that some machines don't list, though their steps have its phrases.
fn draw_entries(edit rng: Rng) -> List<Entry> {
  var entries = List<Entry>()
  for energy in Energy.all {
    if rng.chance(0.3) { continue }
    name = draw_wording(edit rng, ["{energy.name}", " {energy.name} "])
    count = rng.between(1, energy.phrases.size)
    entries.push(Entry { energy, name, count, own_from: rng.between(0, count) })
  }

  rng.shuffle(edit entries)
  entries
}

// A careful procedure only names its own sources, and leaves the work for its end.
fn draw_machine(edit rng: Rng, name: Text, is_careful: Bool) -> Machine {
  var sources = copy Energy.all[..], steps = List<Step>()
  var number: Number = [[0, 1, 1, 2, 10][rng.below(5)]]
  depth = if number == [0] { 1 } else { rng.between(1, 3) }  // "0.2" would be no label.
  if depth > 1 and rng.chance(0.2) { number.push(rng.between(1, 2)) }

  rng.shuffle(edit sources)
  sources.truncate(rng.between(1, 4))

  // Alone, "air" would be found in "air spring". The search's own tests cover that.
  nameable = Energy.all.filter(energy => energy is not :stored or sources.has(:stored))
  count = rng.between(if is_careful { 5 } else { 0 }, 8)
  for at in 0..count {
    works = if is_careful { at == count - 1 } else { rng.chance(0.15) }
    steps.push(draw_step(edit rng, number, if is_careful { sources } else { nameable }, works))
    number = draw_number(edit rng, number, depth)
  }

  // Left to chance, hardly any would undo an isolation under a work step, or between two.
  if is_careful and rng.chance(0.5) {
    number = steps[count - 1].number + [1]
    for _ in 0..5 {
      step = draw_step(edit rng, number, sources, works: rng.chance(0.5), undo_chance: 0.5)
      steps.push(step)
      number = draw_number(edit rng, number, depth + 2)
    }
  }

  restoring =
    List.filled_by(rng.below(4), at => draw_step(edit rng, [2 * at + 1], sources, at == 2))
  Machine {
    name,
    sources,
    title: draw_aside(edit rng, nameable, works: rng.chance(0.2)),
    steps: steps.map(step => step.with_what_it_takes(steps, sources)),
    is_one_line: rng.chance(0.2),
    restoring: if count > 0 and rng.chance(0.3) { restoring } else { none },
  }
}

fn Step.has_verb(self) -> Bool { @isolates or @verifies or @works or @undoes }
fn Step.has_mention(self, sources: [Energy]) -> Bool { sources.any(energy => @names(energy)) }

// The steps are given as they were drawn, so they only have their own words.
fn Step.with_what_it_takes(self, steps: [Step], sources: [Energy]) -> Step {
  over = steps.filter(other => other.number != @number and @number.starts_with(other.number))
  var step = self
  match (@has_verb(), @has_mention(sources)) {
    (true, false) => if over.last_where(other => other.has_mention(sources)) is some(nearest) {
      step.taken = nearest.named.map(named => named.0)
    }
    (false, true) => if over.last_where(other => other.has_verb()) is some(nearest)
        and not nearest.has_mention(sources) {
      step = Step { ..nearest, number: @number, text: @text, named: @named, asides: @asides }
    }
    else => {}
  }

  Step { ..step, undoes: step.undoes or over.any(other => other.undoes) }
}

fn draw_number(edit rng: Rng, latest: Number, depth: Int) -> Number {
  if latest.size < depth and rng.chance(0.5) { return latest + [1] }
  choices = next_after(latest).filter(next => next.size <= depth)
  var number = choices[rng.below(choices.size)]
  if rng.chance(0.15) { number[number.size - 1] += rng.between(1, 3) }
  number
}

fn draw_step(
  edit rng: Rng,
  number: Number,
  nameable: [Energy],
  works: Bool,
  undo_chance: F64 = 0.1,
) -> Step {
  (isolates, verifies, undoes) = (rng.chance(0.5), rng.chance(0.5), rng.chance(undo_chance))
  var lists = List<List<Text>>()
  for (does, verbs) in [
    (isolates, isolating),
    (verifies, verifying),
    (works, working),
    (undoes, undoing),
  ] {
    if does { lists.grow_by(rng.between(1, 2), verbs) }
  }

  rng.shuffle(edit lists)
  ends_isolating = lists.find(isolating) is some(at) and not lists[at..].has(verifying)
  var parts: List<Text> = ["Now"], named = List<(Energy, Text)>()
  for verbs in lists { parts.push(draw_wording(edit rng, verbs)) }

  for _ in 0..rng.below(5) {
    energy = nameable[rng.below(nameable.size)]
    phrase = draw_wording(edit rng, energy.phrases)
    parts.push(phrase)
    named.push((energy, phrase))
  }

  var asides = List<Aside>()
  while rng.chance(0.2) {
    asides.push(draw_aside(edit rng, nameable, works: rng.chance(0.5)))
  }

  text = parts.join(", ")
  Step { number, text, isolates, verifies, works, undoes, ends_isolating, named, asides }
}

// Its isolating and verifying verbs have to count for nothing.
fn draw_aside(edit rng: Rng, nameable: [Energy], works: Bool) -> Aside {
  undoes = rng.chance(0.4)
  named = List.filled_by(rng.below(4), _ => nameable[rng.below(nameable.size)])
  var parts: List<Text> = ["Lock out and verify"]
  if works { parts.push(draw_wording(edit rng, working)) }
  for energy in named { parts.push(draw_wording(edit rng, energy.phrases)) }
  if undoes { parts.push(draw_wording(edit rng, undoing)) }
  Aside { text: parts.join(", "), works, undoes, named }
}

fn draw_wording(edit rng: Rng, choices: [Text]) -> Text {
  chosen = choices[rng.below(choices.size)]
  if rng.chance(0.3) { chosen.upper_ascii() } else { chosen }
}

// Returns the name and the text of the plant file, and of each procedure.
pub fn DrawnPlant.files(self) -> List<(Text, Text)> {
  verbs = "\{\"isolate\": {quoted(isolating)}, \"verify\": {quoted(verifying)}, "
    + (if @lists_undoing { "\"undo\": {quoted(undoing)}, " } else { "" })
    + "\"work\": {quoted(working)}}"
  machines = @machines.map(machine => machine.listing(@entries)).join(", ")
  restore = if @lists_restore { `"restore": ["restart"], ` } else { "" }
  entries = @entries.map(entry => source_listing(entry.name, entry.energy.phrases[..entry.count]))
  shared = if entries.is_empty() { "" } else { "\"shared\": [{entries.join(", ")}], " }
  var files: List<(Text, Text)> = [
    ("plant.json", "\{{shared}{restore}\"verbs\": {verbs}, \"machines\": [{machines}]}"),
  ]
  for machine in @machines { files.push(("docs/{machine.name}.txt", machine.procedure())) }
  files
}

fn quoted(phrases: [Text]) -> Text { "[\"{phrases.join("\", \"")}\"]" }

fn source_listing(name: Str, phrases: [Text]) -> Text {
  listed = if phrases.is_empty() { "" } else { ", \"phrases\": {quoted(phrases)}" }
  "\{\"name\": \"{name}\"{listed}}"
}

fn Machine.listing(self, entries: [Entry]) -> Text {
  sources = @sources.map(energy => {
    own_from = entries.first_where(entry => entry.energy == energy)?.own_from else 0
    source_listing(energy.name, energy.phrases[own_from..])
  })

  "\{\"name\": \"{@name}\", \"procedure\": \"{@name}.txt\", \"sources\": [{sources.join(", ")}]}"
}

// `step` is none for a line that's in no step.
data Line { text: Text, step: Number? = none, aside: Aside? = none }

fn Aside.lines(self) -> List<Line> {
  [Line { text: "" }, Line { text: @text, aside: self }, Line { text: "" }]
}

fn Machine.lines(self) -> List<Line> {
  var lines = @title.lines()
  for step in @steps {
    lines.push(Line { text: "{dotted(step.number)}. {step.text}", step: step.number })
    for aside in step.asides { lines.append(aside.lines()) }
  }

  lines
}

fn Machine.line_number(self, at: Int) -> Int {
  if @is_one_line { 1 } else { at + 1 }
}

fn Machine.procedure(self) -> Text {
  var lines = @lines()
  if @restoring is some(steps) {
    lines.push(Line { text: "Restart:" })
    lines.append(Machine { ..self, steps }.lines())
  }

  lines.map(line => line.text).join(if @is_one_line { "\u{c}" } else { "\n" })
}

fn Step.names(self, energy: Energy) -> Bool {
  @named.any(named => named.0 == energy) or @taken.has(energy)
}

fn Step.is_early_for(self, isolation: Number?) -> Bool {
  isolation is some(number) and (@number < number or (@number == number and @ends_isolating))
}

data Row { isolation: Number?, check: Number?, work: Number? }

fn Machine.row(self, energy: Energy) -> Row {
  about = @steps.filter(step => step.names(energy))
  isolation = about.first_where(step => step.isolates)?.number
  Row {
    isolation,
    check: about.first_where(step => step.verifies and not step.is_early_for(isolation))?.number,
    work: @steps.first_where(step => step.works)?.number,
  }
}

fn Row.faults(self) -> List<Text> {
  var faults = List<Text>()
  for (name, step) in [("isolation", @isolation), ("check", @check)] {
    if step is none { faults.push("{name} missing") }
    if step is some(number) and @work is some(work) and number >= work {
      faults.push("{name} too late")
    }
  }

  faults
}

fn Machine.flagged(self) -> Int {
  @sources.count(energy => not @row(energy).faults().is_empty())
}

fn Machine.relied_on(self) -> List<Step> {
  rows = @sources.map(energy => @row(energy))
  @steps.filter(step => rows.any(row => [row.isolation, row.check, row.work].has(step.number)))
}

fn Machine.passing(self) -> List<Energy> {
  @sources.filter(energy => @row(energy).faults().is_empty())
}

// Returns the sentences about work in asides that are doubts, or those that are warnings.
fn Machine.work_in_asides(self, are_doubts: Bool) -> List<Text> {
  (lines, checks) = (@lines(), @passing().map(energy => @row(energy).check))
  var sentences = List<Text>()
  for at, line in lines {
    is_doubt = lines[..at].any(above => above.step is not none)
      and lines[at..].any(below => checks.has(below.step))
    if line.aside is some(aside) and aside.works and is_doubt == are_doubts {
      sentences.push("The text at line {@line_number(at)} has a work verb, but is in no step.")
    }
  }

  sentences
}

// Returns the passing sources whose isolation this step may undo.
fn Machine.undone_by(self, step: Step) -> List<Energy> {
  @passing().filter(energy => step.undoes and step.names(energy) and @stretch_has(energy, step))
}

fn Machine.stretch_has(self, energy: Energy, step: Step) -> Bool {
  work = @steps.filter(other => other.works).map(other => other.number)
  @steps.any(other => other.number <= step.number and other.isolates and other.names(energy))
    and (work.is_empty()
      or work.any(number => step.number <= number or step.number.starts_with(number)))
}

fn Machine.cited(self) -> List<Step> {
  needed = @steps.filter(step => @relied_on().has(step) or not @undone_by(step).is_empty())
  @steps.filter(step => needed.any(other => other.number.starts_with(step.number)))
}

fn Machine.doubts(self) -> List<Text> {
  var lines = List<Text>()
  if @steps.all(step => not step.works) {
    lines.push("No step has a work verb, so nothing could be found to be too late.")
  }

  lines.append(@work_in_asides(are_doubts: true))
  numbers = @steps.map(step => step.number)
  for number in numbers {
    previous = numbers.filter(other => other < number).max() else continue
    is_counted = number.size > 1 or numbers.any(other => other[0] <= 1)
    if is_counted and not next_after(previous).has(number) {
      lines.push(
        "Step {dotted(number)} follows step {dotted(previous)}, so a label may be missing."
      )
    }
  }

  lines + @undoings()
}

// Reads down the page, so `step` is the line's own step, or else the nearest one above it.
fn Machine.undoings(self) -> List<Text> {
  var sentences = List<Text>()
  lines = @lines()
  for at, line in lines {
    step = @steps.last_where(other => lines[..=at].any(above => above.step == other.number))
      else continue
    for energy in @passing() {
      if line.step is some(number) and @undone_by(step).has(energy) {
        sentences.push("Step {dotted(number)} may undo the isolation of {energy.name}.")
      }

      if line.aside is some(aside)
          and aside.undoes
          and aside.named.has(energy)
          and @stretch_has(energy, step) {
        sentences.push(
          "The text at line {@line_number(at)} may undo the isolation of {energy.name}."
        )
      }
    }
  }

  sentences
}

fn Machine.warnings(self) -> List<Text> {
  var lines = @work_in_asides(are_doubts: false)
  for step in @relied_on() {
    if step.isolates
        and not step.ends_isolating
        and @sources.count(energy => step.names(energy)) >= 2 {
      lines.push(
        "Step {dotted(step.number)} is taken to both isolate and check every source that it names."
      )
    }
  }

  for energy in @sources {
    row = @row(energy)
    early = @steps.filter(
      step => step.verifies and step.names(energy) and step.is_early_for(row.isolation)
    )
    if early.last() is some(step) and row.faults().any(fault => fault.starts_with("check")) {
      lines.push(
        "Step {dotted(step.number)} checks {energy.name} before it's isolated, so doesn't count."
      )
    }
  }

  lines
}

fn Machine.mentions(self, energy: Energy) -> Text {
  mentions = @steps.flat_map(step => {
    step.named
      .filter(named => named.0 == energy)
      .map(named => "step {dotted(step.number)} \"{named.1}\"")
  })

  if mentions.is_empty() { "not mentioned in any step" } else { mentions.join(", ") }
}

fn cell(step: Number?) -> Text { step.map(number => "step {dotted(number)}") else "none" }

fn Machine.table(self) -> Text {
  width = @sources.map(energy => energy.name.size).max() else 0
  rows = @sources.map(energy => @row(energy))
  first = max(9, rows.map(row => cell(row.isolation).size).max() else 0)
  second = max(10, rows.map(row => cell(row.check).size).max() else 0)
  third = max(10, cell(rows[0].work).size)
  var text = "  {"Source".pad_end(width)}  {"Isolation".pad_end(first)}  "
    + "{"Zero check".pad_end(second)}  {"First work".pad_end(third)}  Result\n"
  for energy in @sources {
    row = @row(energy)
    text.add("  {energy.name.pad_end(width)}  ")
    for (step, room) in [(row.isolation, first), (row.check, second), (row.work, third)] {
      text.add(cell(step).pad_end(room + 2))
    }

    text.add(if row.faults().is_empty() { "ok\n" } else { "FLAGGED: {row.faults().join(", ")}\n" })
  }

  text
}

fn Machine.section(self) -> Text {
  title = "{@name} ({@name}.txt)"
  if @steps.is_empty() { return "{title}: NOT AUDITED: it has no numbered steps\n\n" }

  doubt = if @doubts().is_empty() { "" } else { ", IN DOUBT" }
  "{title}: {@flagged()} of {counted(@sources.size, "source")} flagged{doubt}\n\n{@table()}\n"
    + paragraph("Doubts", @doubts())
    + paragraph("Warnings", @warnings())
    + paragraph("Mentions", @sources.map(energy => "{energy.name}: {@mentions(energy)}"))
    + paragraph("Steps cited", @cited().map(step => "{dotted(step.number)}. {step.text}"))
    + paragraph("Return to service", @unaudited())
}

fn Machine.unaudited(self) -> List<Text> {
  line = @line_number(@lines().size)
  if @restoring is none { [] } else { ["Line {line} onward isn't audited."] }
}

fn paragraph(title: Str, lines: [Text]) -> Text {
  if lines.is_empty() { "" } else { "  {title}\n    {lines.join("\n    ")}\n\n" }
}

fn counted(count: Int, noun: Str) -> Text {
  if count == 1 { "1 {noun}" } else { "{count} {noun}s" }
}

pub fn DrawnPlant.report(self) -> Text {
  audited = @machines.filter(machine => not machine.steps.is_empty())
  flagged = audited.sum(machine => machine.flagged())
  sources = audited.sum(machine => machine.sources.size)
  warnings = audited.sum(machine => machine.warnings().size)
  in_doubt = audited.count(machine => not machine.doubts().is_empty())

  @machines.map(machine => machine.section()).join("")
    + "Total: {audited.size} of {counted(@machines.size, "machine")} audited, "
    + "{flagged} of {counted(sources, "source")} flagged"
    + (if warnings == 0 { "" } else { ", {counted(warnings, "warning")}" })
    + if in_doubt == 0 { "\n" } else { ", {counted(in_doubt, "machine")} in doubt\n" }
}

// A stretch goes on through all the work: under the step that opens it, and further on.
pub type PartOfWork = under_opening_step | further_on

// Whether some step in this part of the work may undo an isolation.
pub fn DrawnPlant.undoes_during_work(self, part: PartOfWork) -> Bool {
  @machines.any(machine => {
    work = machine.steps.first_where(step => step.works) else return false
    machine.steps.any(step => {
      step.number > work.number
        and step.number.starts_with(work.number) == (part is :under_opening_step)
        and not machine.undone_by(step).is_empty()
    })
  })
}

pub fn DrawnPlant.exit_code(self) -> u8 {
  if @machines.any(machine => machine.steps.is_empty()) { return 2 }
  if @machines.any(machine => machine.flagged() > 0) { return 1 }
  if @machines.any(machine => not machine.doubts().is_empty()) { 4 } else { 0 }
}
