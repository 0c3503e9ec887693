// Decides what a sub-step takes from the steps over it.
pub module

import ./audit { MarkedStep }
import ./search { Action, Marks, Mention }

// Positions in the machine's list. They're shared, since a step that names many sources may have
// many sub-steps. A search of a sorted list is quicker than a Set for the usual one or two.
pub type Sources { pub readonly sorted: Frozen<List<Size>> }

fn Sources.of(mentions: [Mention]) -> Sources {
  var sorted = mentions.map(mention => mention.source)
  sorted.sort()
  sorted.dedup()
  Sources { sorted: Frozen.of(sorted) }
}

pub fn Sources.has(self, source: Int) -> Bool {
  sorted = @sorted.value
  at = sorted.partition_point(other => other < source)
  at < sorted.size and sorted[at] == source
}

// What a step is held to say, by its own words and by what it takes.
pub data Sense { sources: Sources, actions: List<Action>, verifies_after_isolating: Bool }

// `over` has the positions in `above` of the steps over this one, with the nearest last.
pub fn sense_of(own: Marks, over: [Size], above: [MarkedStep]) -> Sense {
  var sense = Sense {
    sources: Sources.of(own.mentions),
    actions: own.actions,
    verifies_after_isolating: own.verifies_after_isolating,
  }

  // As in "Close the valve" under "Compressed air".
  if own.has_verb() and not own.has_mention() {
    if over.last_where(at => above[at].marks.has_mention()) is some(at) {
      sense.sources = above[at].sense.sources
    }
  }

  // As in "Air valve" under "Lock out:". The verbs of "Lock out the disconnect" are for that alone.
  if own.has_mention() and not own.has_verb() {
    if over.last_where(at => above[at].marks.has_verb()) is some(at)
        and not above[at].marks.has_mention() {
      sense.actions = above[at].marks.actions
      sense.verifies_after_isolating = above[at].marks.verifies_after_isolating
    }
  }

  if over.any(at => above[at].marks.actions.has(:undo)) { sense.actions.push_unique(:undo) }
  sense
}
