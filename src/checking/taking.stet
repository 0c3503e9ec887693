// Decides what a sub-step takes from the steps over it.
pub module

import steps { Step }
import steps/numbers { Number }
import ./audit { MarkedStep }
import ./search { Action, Marks }
import ./source_set { SourceSet, is_mentioned }

// What a step is held to say, by its own words and by what it takes.
pub data Sense { sources: SourceSet, actions: List<Action>, verifies_after_isolating: Bool }

// Whether the step at this position is the nearest one over this number whose own words fit.
spec fn is_nearest(at: Int, number: Number, above: [MarkedStep], fits: fn(Marks) -> Bool) -> Bool {
  0 <= at < above.size
    and above[at].number.is_over(number)
    and fits(above[at].marks)
    and every i in at + 1..above.size {
      not (above[i].number.is_over(number) and fits(above[i].marks))
    }
}

spec fn gives_sources(at: Int, own: Marks, number: Number, above: [MarkedStep]) -> Bool {
  own.actions.size > 0
    and own.mentions.size == 0
    and is_nearest(at, number, above, marks => marks.mentions.size > 0)
}

spec fn gives_verbs(at: Int, own: Marks, number: Number, above: [MarkedStep]) -> Bool {
  own.mentions.size > 0
    and own.actions.size == 0
    and is_nearest(at, number, above, marks => marks.actions.size > 0)
    and above[at].marks.mentions.size == 0
}

// The rules for what a step with these words and this number takes from the steps above it.
pub spec fn follows_rules(sense: Sense, own: Marks, number: Number, above: [MarkedStep]) -> Bool {
  (every source: Int {
    sense.sources.includes(source)
      == (is_mentioned(source, own.mentions) or any at, step in above {
        gives_sources(at, own, number, above) and is_mentioned(source, step.marks.mentions)
      })
  })
    and (every action: Action {
      sense.actions.has(action)
        == (own.actions.has(action) or any at, step in above {
          step.marks.actions.has(action)
            and (gives_verbs(at, own, number, above)
              or (action is :undo and step.number.is_over(number)))
        })
    })
    and (every at, step in above {
      if gives_verbs(at, own, number, above) {
        sense.verifies_after_isolating == step.marks.verifies_after_isolating
      }
    })
    and (sense.verifies_after_isolating == own.verifies_after_isolating
      or any at in 0..above.size { gives_verbs(at, own, number, above) })
}

// Whatever the rules are, no source or verb comes from a step that isn't over this one.
spec fn only_takes_from_over(
  sense: Sense,
  own: Marks,
  number: Number,
  above: [MarkedStep],
) -> Bool {
  (every source in sense.sources.members() {
    is_mentioned(source, own.mentions) or any step in above {
      step.number.is_over(number) and is_mentioned(source, step.marks.mentions)
    }
  })
    and every action in sense.actions {
      own.actions.has(action) or any step in above {
        step.number.is_over(number) and step.marks.actions.has(action)
      }
    }
}

// A step that has a mention takes no sources, so it can share those that it has.
pub spec fn keeps_own_sources(step: MarkedStep) -> Bool {
  step.marks.mentions.size == 0 or every source: Int {
    step.sense.sources.includes(source) == is_mentioned(source, step.marks.mentions)
  }
}

// `own` is what was found in the step, and `above` has all the steps before it.
pub fn sense_of(step: Step, own: Marks, above: [MarkedStep]) -> Sense {
  proved require steps.lists_all_over(step.over, step.number, above.map(other => other.number))
  proved require every other in above { keeps_own_sources(other) }
  claim follows_rules(result, own, step.number, above)
  claim only_takes_from_over(result, own, step.number, above)

  var sense = Sense {
    sources: SourceSet.of(own.mentions),
    actions: own.actions,
    verifies_after_isolating: own.verifies_after_isolating,
  }

  // As in "Close the valve" under "Compressed air".
  if own.has_verb() and not own.has_mention() {
    if step.over.last_where(at => above[at].marks.has_mention()) is some(at) {
      sense.sources = above[at].sense.sources
    }
  }

  // As in "Air valve" under "Lock out:". The verbs of "Lock out the disconnect" are for that alone.
  if own.has_mention() and not own.has_verb() {
    if step.over.last_where(at => above[at].marks.has_verb()) is some(at)
        and not above[at].marks.has_mention() {
      sense.actions = above[at].marks.actions
      sense.verifies_after_isolating = above[at].marks.verifies_after_isolating
    }
  }

  if step.over.any(at => above[at].marks.actions.has(:undo)) { sense.actions.push_unique(:undo) }
  sense
}
