import ./sample

// Returns what the last step is held to say, with each source given by its first phrase.
fn last_sense(text: Str) -> Text {
  checked = sample.audit_of(text)
  sense = checked.steps[checked.steps.size - 1].sense
  words = Action.all.filter(action => sense.actions.has(action)).map(action => "{action.name}")
    + sense.sources.members().map(source => "{sample.press.sources[source].phrases[0]}")
  words.join(" ") + if sense.verifies_after_isolating { ", in order" } else { "" }
}

test "a verb with no mention takes the sources of the nearest step over it that has a mention" {
  expect last_sense("1. Air and ram\n1.1 At the wall\n1.1.1 Lock out") == "isolate air ram"
  expect last_sense("1. Air\n1.1 Lock out the ram\n1.1.1 Verify") == "verify ram"
  expect last_sense("1. Air\n1.1 Do not open it") == "undo air"
}

test "a mention with no verb takes the verbs of the nearest step over it that has a verb" {
  expect last_sense("1. Lock out:\n1.1 Ram\n1.1.1 Air") == "isolate air"
  expect last_sense("1. Lock out:\n1.1 Verify:\n1.1.1 Air") == "verify air"
  expect last_sense("1. Lock out:\n1.1 Do not:\n1.1.1 Air") == "undo air"
}

test "verbs are taken in their order" {
  expect last_sense("1. Lock out, then verify:\n1.1 Air") == "isolate verify air, in order"
  expect last_sense("1. Verify, then lock out:\n1.1 Air") == "isolate verify air"
}

test "no verbs are taken if the nearest step that has one has a mention too" {
  expect last_sense("1. Lock out:\n1.1 Verify the ram\n1.1.1 Air") == "air"
}

test "only a step's own words decide what's taken from it" {
  expect last_sense("1. Ram\n1.1 Lock out:\n1.1.1 Air") == "isolate air"
  expect last_sense("1. Do not:\n1.1 Lock out:\n1.1.1 Air") == "isolate undo air"
}

test "a step with both a verb and a mention, or with neither, only takes undoing verbs" {
  expect last_sense("1. Do not lock out the ram\n1.1 Here\n1.1.1 Verify air") == "verify undo air"
  expect last_sense("1. Do not lock out the ram\n1.1 Hang a tag") == "undo"
}

test "nothing is taken from a step that isn't over this one" {
  (first, second) = each(("1.", "2."), ("1.", "2.1"), ("1.", "11.1"), ("1.1", "1.2"), ("1.1", "2."))
  expect last_sense("{first} Do not lock out\n{second} Air") == "air"
  expect last_sense("{first} Air\n{second} Lock out") == "isolate"
}
