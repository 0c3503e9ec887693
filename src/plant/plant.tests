const sample = `
  {
    "verbs": {"isolate": ["lock out"], "verify": ["verify"], "work": ["remove"]},
    "machines": [
      {"name": "Press", "procedure": "press.txt", "sources": [
        {"name": "air", "phrases": ["shop air", "Shop Air"]},
        {"name": "ram", "phrases": ["slide"]}]},
      {"name": "Saw", "procedure": "saw.txt", "sources": [{"name": "air", "phrases": ["shop air"]}]}
    ]
  }
  `

// Returns why the sample is refused after an edit.
fn refusal(before: Str, after: Str) -> Text {
  _ = parse(sample.replace(before, after)) catch e { return e.message }
  "accepted"
}

test "a source may repeat its own phrase, and machines may share one" {
  plant = parse(sample)
  expect plant.verbs.work == ["remove"]
  expect plant.machines.map(machine => machine.procedure) == ["press.txt", "saw.txt"]
  expect plant.machines[0].sources[1] == Source { name: "ram", phrases: ["slide"] }
}

test "a phrase with two meanings is refused, however it's typed" {
  expect refusal(`"slide"`, `" SHOP  air"`)
    == `Press: " SHOP  air" is both a phrase for "air" and a phrase for "ram"`
  verb = each("Lock Out", "verify", "remove")
  expect refusal("slide", verb) == "Press: \"{verb}\" is both a verb and a phrase for \"ram\""
}

test "a repeated name is refused" {
  expect refusal("Saw", "PRESS") == `two machines are named "PRESS"`
  expect refusal(`"ram"`, `"Air"`) == `Press: two sources are named "Air"`
}

test "blank phrases and empty lists are refused" {
  expect refusal("slide", " \u{ad}")
    == `line 6: "machines[0].sources[1].phrases[0]": can't be blank`
  expect refusal(`["remove"]`, "[]") == `line 2: "verbs.work": needs at least one entry`
  expect refusal(`[{"name": "air", "phrases": ["shop air"]}]`, "[]")
    == `line 7: "machines[1].sources": needs at least one source`
  expect refusal(`"machines": [`, `"machines": [], "rest": [`)
    == `line 3: "machines": needs at least one machine`
}

test "a misspelled or repeated field is refused" {
  expect refusal(`"verify":`, `"verfy":`)
    == `"verbs": line 2: verfy isn't allowed here. Did you mean verify?`
  expect refusal(`"work":`, `"work": ["cut"], "work":`) == `line 2: "verbs.work": appears twice`
}

expect refusal(`"slide"]`, `"slide"`) == "must be JSON, but has a syntax error at line 6, column 42"

test "the list of undoing verbs is optional, and otherwise follows the rules for the others" {
  expect parse(sample).verbs.undoing().is_empty()
  list = each(`["a"]`, `["verify"]`, `["Slide"]`, `[" "]`, "[]", "null", `"a"`)
  expect refusal(`"work":`, "\"undo\": {list}, \"work\":").replace("undo", "work")
    == refusal(`["remove"]`, list)
}

test "the headings of a return to service are optional, but can't be empty, null or blank" {
  expect parse(sample).headings().is_empty()
  expect parse(sample.replace(`"verbs":`, `"restore": ["slide"], "verbs":`)).headings() == ["slide"]
  list = each(`["a", " "]`, "[]", "null", `"a"`)
  expect refusal(`"verbs":`, "\"restore\": {list}, \"verbs\":").replace("restore", "verbs.work")
    == refusal(`["remove"]`, list)
}
