// What the end-to-end tests share. Each writes a plant, runs the command, and compares its output.
import json { Json }
import server/scenarios { CommandResult, run_command, write_file }

// A test only gives a list of verbs if it's about that list.
pub data Verbs is Json {
  isolate: List<Text> = ["lock out", "close"],
  verify: List<Text> = ["verify"],
  work: List<Text> = ["remove", "replace", "reach into"],
  undo: List<Text> = ["unlock", "do not"],
}

// These are parts of a plant file: five sources, and a `restore` list.
pub const air = `{"name": "air", "phrases": ["air"]}`
pub const ram = `{"name": "ram", "phrases": ["ram"]}`
pub const electrical = `{"name": "electrical", "phrases": ["disconnect", "voltage"]}`
pub const compressed_air = `{"name": "compressed air", "phrases": ["air"]}`

pub const main_electrical =
  `{"name": "main electrical", "phrases": ["main disconnect", "isolator", "voltage"]}`

pub const headings = `["return to service", "Restart"]`

// Returns a machine's part of the plant file.
pub fn machine_naming(name: Str, file: Str, sources: Str = air) -> Text {
  "\{\"name\": \"{name}\", \"procedure\": \"{file}\", \"sources\": [{sources}]}"
}

// The same, but it also writes the machine's procedure.
pub fn machine_with(name: Str, file: Str, procedure: Str, sources: Str = air) -> Text {
  write_file("docs/{file}", procedure)
  machine_naming(name, file, sources)
}

// Writes a plant file of one line, and runs the command on it.
pub fn audit_machines(
  machines: [Text],
  verbs: Verbs = Verbs {},
  restore: Str? = none,
  shared: Str? = none,
) -> CommandResult {
  var fields = "\"verbs\": {json.encode(verbs)}, \"machines\": [{machines.join(", ")}]"
  if restore is some(list) { fields.add(", \"restore\": {list}") }
  if shared is some(entries) { fields.add(", \"shared\": [{entries}]") }
  write_file("plant.json", "\{{fields}}")
  run_command("plant.json docs")
}

pub fn audit_press(procedure: Str, sources: Str = air, verbs: Verbs = Verbs {}) -> CommandResult {
  audit_machines([machine_with("Press", "a.txt", procedure, sources)], verbs)
}

pub fn printed(exit_code: u8, text: Str) -> CommandResult {
  CommandResult { exit_code, stdout: "{text}\n" }
}

pub fn refused(reason: Str, file: Str = "plant.json") -> CommandResult {
  CommandResult { exit_code: 2, stderr: "lockout-audit: {file}: {reason}\n" }
}
