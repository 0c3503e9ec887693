// Decides what a sub-step takes from the steps over it.
pub module

import ./audit { MarkedStep }
import ./search { Action, Marks }

// What a step is held to say, by its own words and by what it takes.
pub data Sense {
  sources: Frozen<Set<Int>>,  // shared, since a step with many sources may have many sub-steps
  actions: List<Action>,
  verifies_after_isolating: Bool,
}

// `over` has the positions in `above` of the steps over this one, with the nearest last.
pub fn sense_of(own: Marks, over: [Size], above: [MarkedStep]) -> Sense {
  var sense = Sense {
    sources: Frozen.of(Set.of(own.mentions.map(mention => Int(mention.source)))),
    actions: own.actions,
    verifies_after_isolating: own.verifies_after_isolating,
  }

  // As in "Close the valve" under "Compressed air".
  if own.has_verb() and not own.has_mention() {
    if over.last_where(at => above[at].marks.has_mention()) is some(at) {
      sense.sources = above[at].sense.sources
    }
  }

  // As in "Air valve" under "Lock out:". The verbs of "Lock out the disconnect" are for that alone.
  if own.has_mention() and not own.has_verb() {
    if over.last_where(at => above[at].marks.has_verb()) is some(at)
        and not above[at].marks.has_mention() {
      sense.actions = above[at].marks.actions
      sense.verifies_after_isolating = above[at].marks.verifies_after_isolating
    }
  }

  if over.any(at => above[at].marks.actions.has(:undo)) { sense.actions.push_unique(:undo) }
  sense
}
