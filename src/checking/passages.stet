// Reads a procedure's steps and asides as one sequence, down the page.
import steps/numbers { Number }
import ./audit { Audit, MarkedAside, MarkedStep }
import ./search { Action }
import ./source_set { SourceSet }

pub type Passage = step(read MarkedStep) | aside(read MarkedAside)

// Returns the number of the step itself, or of the nearest step above the aside.
pub fn Passage.place(self) -> read Number? {
  match self {
    :step(step) => step.number
    :aside(aside) => aside.step_above
  }
}

pub fn Passage.does(self, action: Action) -> Bool {
  match self {
    :step(step) => step.does(action)
    :aside(aside) => aside.does(action)
  }
}

pub spec fn Passage.names(self, source: Int) -> Bool {
  match self {
    :step(step) => step.sense.sources.includes(source)
    :aside(aside) => source_set.is_mentioned(source, aside.marks.mentions)
  }
}

pub fn Passage.sources(self) -> SourceSet {
  claim every source: Int { result.includes(source) == @names(source) }

  match self {
    :step(step) => step.sense.sources
    :aside(aside) => SourceSet.of(aside.marks.mentions)
  }
}

// These are all of the steps and asides, and nothing else.
spec fn are_all_of(passages: [Passage], steps: [MarkedStep], asides: [MarkedAside]) -> Bool {
  (every step in steps {
    any passage in passages { passage is :step(other) and other == step }
  })
    and (every aside in asides {
      any passage in passages { passage is :aside(other) and other == aside }
    })
    and every passage in passages {
      match passage {
        :step(step) => any other in steps { other == step }
        :aside(aside) => any other in asides { other == aside }
      }
    }
}

pub fn in_order(checked: Audit) -> List<Passage> {
  claim are_all_of(result, checked.steps, checked.asides)

  var passages = List<Passage>(), asides_done = 0
  for at, step in checked.steps {
    invariant 0 <= asides_done <= checked.asides.size
    invariant are_all_of(passages, checked.steps[..at], checked.asides[..asides_done])

    while asides_done < checked.asides.size and is_above(checked.asides[asides_done], step) {
      invariant 0 <= asides_done <= checked.asides.size
      invariant are_all_of(passages, checked.steps[..at], checked.asides[..asides_done])

      passages.push(:aside(checked.asides[asides_done]))
      asides_done += 1
    }

    passages.push(:step(step))
  }

  for aside in checked.asides[asides_done..] { passages.push(:aside(aside)) }
  passages
}

fn is_above(aside: MarkedAside, step: MarkedStep) -> Bool {
  aside.step_below is some(below) and below <= step.number
}
