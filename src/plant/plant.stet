// The plant file, in which the coordinator lists the verbs, the machines and their energy sources.
pub module

import json { Json }
import unicode
import wording

pub type Wording = Text where not wording.normalize(it).is_empty(), "can't be blank"

// An empty list is refused, because it would pass for a clean audit or flag everything.
pub type Phrases = List<Wording> where not it.is_empty(), "needs at least one entry"
pub type Sources = List<Source> where not it.is_empty(), "needs at least one source"
pub type Machines = List<Machine> where not it.is_empty(), "needs at least one machine"

pub data Plant is Json { verbs: Verbs, machines: Machines }
pub data Verbs is Json { isolate: Phrases, verify: Phrases, work: Phrases }
pub data Machine is Json { name: Wording, procedure: Wording, sources: Sources }
pub data Source is Json { name: Wording, phrases: Phrases }

pub data Invalid { message: Text }

pub fn parse(text: Str) -> Plant fails Invalid {
  plant = json.decode_strict<Plant>(text) catch e { fail Invalid { message: describe(e, text) } }

  var names = Set<Text>()
  for machine in plant.machines {
    if not names.add(key(machine.name)) {
      fail Invalid { message: "two machines are named \"{machine.name}\"" }
    }

    check_sources(machine, plant.verbs)
  }

  plant
}

// Only some of the library's messages give the line, so this adds it to the others.
fn describe(e: json.Error, text: Str) -> Text {
  offset = e.offset else return "{e}"
  place = "line {text.first_bytes(offset).count("\n") + 1}"
  message = "{e}"
  if message.contains(place) { message } else { "{place}: {message}" }
}

// Two phrases with the same key would match the same words of a step.
fn key(phrase: Str) -> Text { unicode.fold_simple(wording.normalize(phrase)) }

// Refuses a phrase with two meanings, since a mention of it could only be guessed at.
fn check_sources(machine: Machine, verbs: Verbs) fails Invalid {
  var names = Set<Text>(), meanings = Map<Text, Text>()
  for verb in verbs.isolate + verbs.verify + verbs.work { meanings[key(verb)] = "a verb" }

  for source in machine.sources {
    if not names.add(key(source.name)) {
      fail Invalid { message: "{machine.name}: two sources are named \"{source.name}\"" }
    }

    meaning = "a phrase for \"{source.name}\""
    for phrase in source.phrases {
      first = meanings.get_or_insert(key(phrase), meaning)
      if first != meaning {
        fail Invalid { message: "{machine.name}: \"{phrase}\" is both {first} and {meaning}" }
      }
    }
  }
}
