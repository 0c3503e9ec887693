// The plant file, in which the coordinator lists the verbs, the machines and their energy sources.
pub module

import json { Json }
import wording { key }

pub type Wording = Text where not wording.normalize(it).is_empty(), "can't be blank"

// An empty list is refused, because it would pass for a clean audit or flag everything.
pub type Phrases = List<Wording> where not it.is_empty(), "needs at least one entry"
pub type Sources = List<Source> where not it.is_empty()
pub type Machines = List<Machine> where not it.is_empty()
type Entries = List<Entry> where not it.is_empty(), "needs at least one entry"
type ListedSources = List<ListedSource> where not it.is_empty(), "needs at least one source"
type ListedMachines = List<ListedMachine> where not it.is_empty(), "needs at least one machine"

// The file as it's written, in which a source may rely on a shared entry for its phrases.
data Listing {
  verbs: Verbs,
  machines: ListedMachines,
  restore: Phrases? = none,
  shared: Entries? = none,
}

Listing is Json { null_is_none = false }

fn Listing.entries(self) -> [Entry] { @shared else [] }

// An entry of `shared`, which gives its phrases to every source that has its name.
data Entry is Json { name: Wording, phrases: Phrases }

data ListedMachine is Json { name: Wording, procedure: Wording, sources: ListedSources }

data ListedSource { name: Wording, phrases: Phrases? = none }
ListedSource is Json { null_is_none = false }

fn ListedSource.own_phrases(self) -> [Wording] { @phrases else [] }

// The plant as it's audited, in which each source has all of its phrases.
pub data Plant { verbs: Verbs, machines: Machines, restore: Phrases? }

// Returns the headings that begin a return to service.
pub fn Plant.headings(self) -> [Wording] { @restore else [] }

pub data Machine { name: Wording, procedure: Wording, sources: Sources }
pub data Source { name: Wording, phrases: Phrases }

pub data Verbs { isolate: Phrases, verify: Phrases, work: Phrases, undo: Phrases? = none }
pub Verbs is Json { null_is_none = false }

pub fn Verbs.undoing(self) -> [Wording] { @undo else [] }

pub data Invalid { message: Text }

// No two of the sources have the same phrase.
spec fn has_no_clash(sources: [Source]) -> Bool {
  every j in 0..sources.size {
    every i in 0..j {
      every first in sources[i].phrases {
        every second in sources[j].phrases { key(first) != key(second) }
      }
    }
  }
}

pub fn parse(text: Str) -> Plant fails Invalid {
  // No words could be a mention of either of two sources.
  claim if succeeds {
    every machine in result.machines { has_no_clash(machine.sources) }
  }

  // The plant is just what the file lists, with its shared entries filled in.
  claim if succeeds {
    any json.decode_strict<Listing>(_) returned written { result.is_resolved_from(written) }
  }

  listing = json.decode_strict<Listing>(text) catch e {
    fail Invalid { message: describe(e, text) }
  }

  plant = resolve(listing)

  var names = Set<Text>()
  for machine in plant.machines {
    if not names.add(key(machine.name)) {
      fail Invalid { message: "two machines are named \"{machine.name}\"" }
    }

    check_sources(machine, plant.verbs)
  }

  plant
}

// Only some of the library's messages give the line, so this adds it to the others.
fn describe(e: json.Error, text: Str) -> Text {
  offset = e.offset else return "{e}"
  place = "line {text.first_bytes(offset).count("\n") + 1}"
  message = "{e}"
  if message.contains(place) { message } else { "{place}: {message}" }
}

spec fn Plant.is_resolved_from(self, listing: Listing) -> Bool {
  @verbs == listing.verbs
    and @restore == listing.restore
    and @machines.size == listing.machines.size
    and every at, machine in @machines {
      machine.is_resolved_from(listing.machines[at], listing.entries())
    }
}

// A machine has the sources that it lists and no others, in its own order and spelling.
spec fn Machine.is_resolved_from(self, listed: ListedMachine, entries: [Entry]) -> Bool {
  @name == listed.name
    and @procedure == listed.procedure
    and @sources.size == listed.sources.size
    and every at, source in @sources {
      source.name == listed.sources[at].name and source.has_phrases_for(listed.sources[at], entries)
    }
}

// It has its own phrases and its entry's, and so none that only another machine lists.
spec fn Source.has_phrases_for(self, listed: ListedSource, entries: [Entry]) -> Bool {
  (has_entry(listed.name, entries) or @phrases == listed.own_phrases()) and every entry in entries {
    if key(entry.name) == key(listed.name) { @phrases == listed.own_phrases() + entry.phrases }
  }
}

spec fn has_entry(name: Str, entries: [Entry]) -> Bool {
  any entry in entries { key(entry.name) == key(name) }
}

spec fn has_distinct_names(entries: [Entry]) -> Bool {
  every j in 0..entries.size {
    every i in 0..j { key(entries[i].name) != key(entries[j].name) }
  }
}

spec fn ListedMachine.can_be_resolved(self, entries: [Entry]) -> Bool {
  every source in @sources {
    source.phrases is not none or has_entry(source.name, entries)
  }
}

// Gives each source the phrases of the shared entry with its name.
fn resolve(take listing: Listing) -> Plant fails Invalid {
  claim if succeeds { result.is_resolved_from(old listing) }

  // It's refused just if two entries have one name, or a source has neither phrases nor an entry.
  claim succeeds
    == (has_distinct_names((old listing).entries()) and every machine in (old listing).machines {
      machine.can_be_resolved((old listing).entries())
    })

  spec written = listing
  shared = phrases_by_name(listing.entries())
  var machines = List<Machine>()

  // Each machine is dropped once it's resolved, so that a large file isn't held twice.
  for at, machine in take listing.machines {
    invariant machines.size == at and every i in 0..at {
      written.machines[i].can_be_resolved(written.entries())
        and machines[i].is_resolved_from(written.machines[i], written.entries())
    }

    machines.push(resolve_machine(machine, shared, proof_only(written.entries())))
  }

  Plant { verbs: listing.verbs, machines, restore: listing.restore }
}

spec fn is_index_of(shared: Map<Text, Phrases>, entries: [Entry]) -> Bool {
  (every entry in entries { shared.get(key(entry.name)) == entry.phrases })
    and every name, _ in shared {
      any entry in entries { key(entry.name) == name }
    }
}

fn phrases_by_name(entries: [Entry]) -> Map<Text, Phrases> fails Invalid {
  claim succeeds == has_distinct_names(entries)
  claim if succeeds { is_index_of(result, entries) }

  var shared = Map<Text, Phrases>()
  for at, entry in entries {
    invariant has_distinct_names(entries[..at]) and is_index_of(shared, entries[..at])

    name = key(entry.name)
    if shared.has(name) {
      fail Invalid { message: "two shared entries are named \"{entry.name}\"" }
    }

    shared[name] = entry.phrases
  }

  shared
}

fn resolve_machine(
  machine: ListedMachine,
  shared: Map<Text, Phrases>,
  entries: ProofOnly<List<Entry>>,
) -> Machine fails Invalid {
  proved require is_index_of(shared, entries)
  claim succeeds == machine.can_be_resolved(entries)
  claim if succeeds { result.is_resolved_from(machine, entries) }

  var sources = List<Source>()
  for at, source in machine.sources {
    invariant sources.size == at and every i in 0..at {
      (machine.sources[i].phrases is not none or has_entry(machine.sources[i].name, entries))
        and sources[i].name == machine.sources[i].name
        and sources[i].has_phrases_for(machine.sources[i], entries)
    }

    prove shared.has(key(source.name)) == has_entry(source.name, entries)
    var phrases = copy source.own_phrases()
    if shared.get(key(source.name)) is some(common) { phrases.extend(common) }
    if phrases.is_empty() {
      fail Invalid {
        message: "{machine.name}: \"{source.name}\" has no phrases, and no shared entry has that name",
      }
    }

    sources.push(Source { name: source.name, phrases })
  }

  Machine { name: machine.name, procedure: machine.procedure, sources }
}

// Refuses a phrase with two meanings, since a mention of it could only be guessed at.
fn check_sources(machine: Machine, verbs: Verbs) fails Invalid {
  claim if succeeds { has_no_clash(machine.sources) }

  var names = Set<Text>(), meanings = Map<Text, Text>()
  for verb in verbs.isolate + verbs.verify + verbs.work + verbs.undoing() {
    meanings[key(verb)] = "a verb"
  }

  for at, source in machine.sources {
    invariant every i in 0..at { names.has(key(machine.sources[i].name)) }
    invariant are_recorded(machine.sources[..at], meanings)
    invariant has_no_clash(machine.sources[..at])

    if not names.add(key(source.name)) {
      fail Invalid { message: "{machine.name}: two sources are named \"{source.name}\"" }
    }

    meaning = source.meaning()
    prove every i in 0..at { machine.sources[i].meaning() != meaning } by {
      meanings_differ(machine.sources[i], source)
    }

    for done, phrase in source.phrases {
      invariant are_recorded(machine.sources[..at], meanings)
      invariant every k in 0..done { meanings.get(key(source.phrases[k])) == meaning }

      first = meanings.get_or_insert(key(phrase), meaning)
      if first != meaning {
        fail Invalid { message: "{machine.name}: \"{phrase}\" is both {first} and {meaning}" }
      }
    }
  }
}

fn Source.meaning(self) -> Text { "a phrase for \"{@name}\"" }

spec fn are_recorded(sources: [Source], meanings: Map<Text, Text>) -> Bool {
  every source in sources {
    every phrase in source.phrases { meanings.get(key(phrase)) == source.meaning() }
  }
}

proof fn meanings_differ(a: Source, b: Source) {
  claim if a.meaning() == b.meaning() { a.name == b.name }
}
