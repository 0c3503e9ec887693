const sample = `
  {
    "verbs": {"isolate": ["lock out"], "verify": ["verify"], "work": ["remove"]},
    "machines": [
      {"name": "Press", "procedure": "press.txt", "sources": [
        {"name": "air", "phrases": ["shop air", "Shop Air"]},
        {"name": "ram", "phrases": ["slide"]}]},
      {"name": "Saw", "procedure": "saw.txt", "sources": [{"name": "air", "phrases": ["shop air"]}]}
    ]
  }
  `

// Returns why a plant file is refused after an edit.
fn refusal(before: Str, after: Str, text: Str = sample) -> Text {
  _ = parse(text.replace(before, after)) catch e { return e.message }
  "accepted"
}

test "a source may repeat its own phrase, and machines may share one" {
  plant = parse(sample)
  expect plant.verbs.work == ["remove"]
  expect plant.machines.map(machine => machine.procedure) == ["press.txt", "saw.txt"]
  expect plant.machines[0].sources[1] == Source { name: "ram", phrases: ["slide"] }
}

test "a phrase with two meanings is refused, however it's typed" {
  expect refusal(`"slide"`, `" SHOP  air"`)
    == `Press: " SHOP  air" is both a phrase for "air" and a phrase for "ram"`
  verb = each("Lock Out", "verify", "remove")
  expect refusal("slide", verb) == "Press: \"{verb}\" is both a verb and a phrase for \"ram\""
}

test "a repeated name is refused" {
  expect refusal("Saw", "PRESS") == `two machines are named "PRESS"`
  expect refusal(`"ram"`, `"Air"`) == `Press: two sources are named "Air"`
}

test "blank phrases and empty lists are refused" {
  expect refusal("slide", " \u{ad}")
    == `line 6: "machines[0].sources[1].phrases[0]": can't be blank`
  expect refusal(`["remove"]`, "[]") == `line 2: "verbs.work": needs at least one entry`
  expect refusal(`[{"name": "air", "phrases": ["shop air"]}]`, "[]")
    == `line 7: "machines[1].sources": needs at least one source`
  expect refusal(`"machines": [`, `"machines": [], "rest": [`)
    == `line 3: "machines": needs at least one machine`
}

test "a misspelled or repeated field is refused" {
  expect refusal(`"verify":`, `"verfy":`)
    == `"verbs": line 2: verfy isn't allowed here. Did you mean verify?`
  expect refusal(`"work":`, `"work": ["cut"], "work":`) == `line 2: "verbs.work": appears twice`
}

expect refusal(`"slide"]`, `"slide"`) == "must be JSON, but has a syntax error at line 6, column 42"

test "the list of undoing verbs is optional, and otherwise follows the rules for the others" {
  expect parse(sample).verbs.undoing().is_empty()
  list = each(`["a"]`, `["verify"]`, `["Slide"]`, `[" "]`, "[]", "null", `"a"`)
  expect refusal(`"work":`, "\"undo\": {list}, \"work\":").replace("undo", "work")
    == refusal(`["remove"]`, list)
}

test "the headings of a return to service are optional, but can't be empty, null or blank" {
  expect parse(sample).headings().is_empty()
  expect parse(sample.replace(`"verbs":`, `"restore": ["slide"], "verbs":`)).headings() == ["slide"]
  list = each(`["a", " "]`, "[]", "null", `"a"`)
  expect refusal(`"verbs":`, "\"restore\": {list}, \"verbs\":").replace("restore", "verbs.work")
    == refusal(`["remove"]`, list)
}

const sharing = `
  {
    "verbs": {"isolate": ["lock out"], "verify": ["verify"], "work": ["remove"]},
    "shared": [
      {"name": "compressed air", "phrases": ["air", "shop air"]},
      {"name": "mains", "phrases": ["isolator"]},
      {"name": "steam", "phrases": ["boiler"]}
    ],
    "machines": [
      {"name": "Press", "procedure": "press.txt", "sources": [
        {"name": "mains", "phrases": ["breaker"]},
        {"name": "compressed air"},
        {"name": "ram", "phrases": ["slide"]}]},
      {"name": "Saw", "procedure": "saw.txt", "sources": [{"name": "mains"}]}
    ]
  }
  `

fn sharing_refusal(before: Str, after: Str) -> Text { refusal(before, after, sharing) }

test "a source has its entry's phrases and its own, and a machine only has the sources it lists" {
  expect parse(sharing).machines.map(machine => machine.sources) == [
    [
      Source { name: "mains", phrases: ["breaker", "isolator"] },
      Source { name: "compressed air", phrases: ["air", "shop air"] },
      Source { name: "ram", phrases: ["slide"] },
    ],
    [Source { name: "mains", phrases: ["isolator"] }],
  ]
}

test "names are compared tidied and ignoring case, and a source keeps its own spelling" {
  (entry, name) = each(
    ("compressed air", " Compressed\u{a0} AIR"),
    ("V\u{c9}RIN", "ve\u{301}\u{ad}rin"),
    ("high\u{2013}pressure  air", "High-pressure air"),
  )
  text =
    sharing.replace(`"compressed air",`, "\"{entry}\",").replace(`"compressed air"}`, "\"{name}\"}")
  expect parse(text).machines[0].sources[1] == Source { name, phrases: ["air", "shop air"] }
  expect refusal("steam", name, text) == "two shared entries are named \"{name}\""
}

test "a source with neither phrases nor an entry is refused, with or without a shared list" {
  expect sharing_refusal(`{"name": "mains"}`, `{"name": "main"}`)
    == `Saw: "main" has no phrases, and no shared entry has that name`
  expect refusal(`, "phrases": ["slide"]`, "")
    == `Press: "ram" has no phrases, and no shared entry has that name`
}

test "a source that has an entry still can't give empty, null or blank phrases" {
  list = each("[]", "null", `[" "]`)
  expect sharing_refusal(`["breaker"]`, list).contains(`"machines[0].sources[0].phrases`)
}

test "the shared list can't be empty or null, and an entry needs a name and phrases" {
  expect refusal(`"verbs":`, `"shared": [], "verbs":`)
    == `line 2: "shared": needs at least one entry`
  expect refusal(`"verbs":`, `"shared": null, "verbs":`).starts_with(`line 2: "shared": `)
  entry = each(
    `"name": "steam"`,
    `"phrases": ["boiler"]`,
    `"name": " ", "phrases": ["boiler"]`,
    `"name": "steam", "phrases": []`,
    `"name": "steam", "phrases": null`,
    `"name": "steam", "phrases": [" "]`,
    `"name": "steam", "phrases": ["boiler"], "note": ""`,
  )
  expect sharing_refusal(`"name": "steam", "phrases": ["boiler"]`, entry).contains(`"shared[2]`)
}

test "a shared phrase with two meanings in one machine is refused" {
  expect sharing_refusal("slide", "Isolator")
    == `Press: "Isolator" is both a phrase for "mains" and a phrase for "ram"`
  expect sharing_refusal("shop air", "isolator")
    == `Press: "isolator" is both a phrase for "mains" and a phrase for "compressed air"`
  expect sharing_refusal("isolator", "verify")
    == `Press: "verify" is both a verb and a phrase for "mains"`
}

test "a machine can't list one entry twice" {
  expect sharing_refusal(`{"name": "mains"}`, `{"name": "mains"}, {"name": "Mains"}`)
    == `Saw: two sources are named "Mains"`
}

test "an entry's phrase may be repeated by its source, and only clashes in a machine that lists it" {
  expect sharing_refusal("breaker", "Isolator") == "accepted"
  expect sharing_refusal("boiler", each("air", "slide", "verify")) == "accepted"
  expect sharing_refusal(`{"name": "mains"}`, `{"name": "fan", "phrases": ["air"]}`) == "accepted"
}
