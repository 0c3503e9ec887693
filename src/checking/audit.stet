// Decides which steps isolate and check each source, and whether they come in time.
pub module

import plant { Source, Verbs }
import steps { Procedure }
import steps/numbers { Number }
import ./search { Action, Marks, Vocabulary }
import ./source_set
import ./taking { Sense }

// `marks` is what the step's own words say, and `sense` adds what it takes from the steps over it.
pub data MarkedStep { number: Number, text: Text, over: List<Size>, marks: Marks, sense: Sense }

pub fn MarkedStep.does(self, action: Action) -> Bool {
  claim result == any found in @sense.actions { found == action }

  @sense.actions.has(action)
}

pub fn MarkedStep.does_to(self, action: Action, source: Int) -> Bool {
  claim result == (@does(action) and @sense.sources.includes(source))

  @does(action) and @sense.sources.has(source)
}

// An aside only has its own words, and takes nothing.
pub data MarkedAside { line: Int, step_above: Number?, step_below: Number?, marks: Marks }

pub fn MarkedAside.does(self, action: Action) -> Bool {
  claim result == any found in @marks.actions { found == action }

  @marks.actions.has(action)
}

pub spec fn MarkedAside.undoes(self, source: Int) -> Bool {
  @does(:undo) and source_set.is_mentioned(source, @marks.mentions)
}

// The numbers of the steps that matter to one source.
pub data Finding { isolation: Number?, check: Number?, first_work: Number? }

pub type Timing = in_time | absent | late

pub fn Finding.timing(self, step: Number?) -> Timing {
  number = step else return :absent
  if @first_work is some(work) and number >= work { :late } else { :in_time }
}

pub fn Finding.is_flagged(self) -> Bool {
  // The specification's rule.
  claim result
    == (@isolation is none
      or @check is none
      or (@first_work is some(work) and @isolation is some(isolation) and isolation >= work)
      or (@first_work is some(work) and @check is some(check) and check >= work))

  @timing(@isolation) is not :in_time or @timing(@check) is not :in_time
}

pub data Audit {
  steps: List<MarkedStep>,
  asides: List<MarkedAside>,
  findings: List<Finding>,  // in the order of the machine's sources
  restore_line: Int?,       // where the audited text ends, if there's a return to service
}

// Returns the numbers of the steps that some finding relies on.
pub fn Audit.cited_numbers(self) -> Set<Number> {
  var cited = Set<Number>()
  for finding in @findings {
    for step in [finding.isolation, finding.check, finding.first_work] {
      if step is some(number) { cited.add(number) }
    }
  }

  cited
}

// What a worker relies on: reading down the page, the source is isolated and then checked, and no
// step up to and including that check says to work on the machine.
pub spec fn is_made_safe(steps: [MarkedStep], source: Int) -> Bool {
  any check in 0..steps.size {
    steps[check].does_to(:verify, source)
      and (any isolation in 0..=check {
        steps[isolation].does_to(:isolate, source)
          and (isolation < check or steps[check].sense.verifies_after_isolating)
      })
      and every earlier in 0..=check { not steps[earlier].does(:work) }
  }
}

// Each of the finding's numbers is the lowest of its kind, and is none only if there's no such
// step.
pub spec fn cites_first_steps(finding: Finding, steps: [MarkedStep], source: Int) -> Bool {
  is_lowest(finding.first_work, steps, step => step.does(:work))
    and is_lowest(finding.isolation, steps, step => step.does_to(:isolate, source))
    and is_lowest(finding.check, steps, step => {
      step.does_to(:verify, source)
        and step.number >= (finding.isolation else step.number)
        and (step.number != finding.isolation or step.sense.verifies_after_isolating)
    })
}

spec fn is_lowest(number: Number?, steps: [MarkedStep], fits: fn(MarkedStep) -> Bool) -> Bool {
  lowest = number else return every step in steps { not fits(step) }
  (any step in steps { step.number == lowest and fits(step) }) and every step in steps {
    if fits(step) { lowest <= step.number }
  }
}

spec fn is_in_order(steps: [MarkedStep]) -> Bool {
  every j in 0..steps.size {
    every i in 0..j { steps[i].number < steps[j].number }
  }
}

pub fn run(procedure: Procedure, verbs: Verbs, sources: [Source]) -> Audit
    fails search.TooManyPhrases {
  // Every source has a finding, which passes exactly when the procedure makes the source safe.
  claim if succeeds { result.findings.size == sources.size }
  claim if succeeds {
    every source, finding in result.findings {
      cites_first_steps(finding, result.steps, source)
        and finding.is_flagged() == not is_made_safe(result.steps, source)
    }
  }

  // Every step is audited, and each mention is inside its own step and apart from the others.
  claim if succeeds { result.steps.size == procedure.steps.size }
  claim if succeeds {
    every at, step in result.steps {
      step.number == procedure.steps[at].number
        and step.text == procedure.steps[at].text
        and step.over == procedure.steps[at].over
        and search.are_apart(step.marks.mentions)
        and every mention in step.marks.mentions { mention.end <= step.text.size }
    }
  }

  // Each mention's text is a phrase of the very source that it's credited to, and a step is only
  // marked as isolating, checking, working or undoing if its text has a verb from that list.
  claim if succeeds {
    every step in result.steps {
      every mention in step.marks.mentions {
        mention.source < sources.size
          and search.spells_one_of(
            sources[mention.source].phrases,
            step.text,
            mention.start,
            mention.end,
          )
      }
    }
  }

  claim if succeeds {
    every step in result.steps {
      every action in step.marks.actions {
        search.has_one_of(search.listed_for(:verb(action), verbs, sources), step.text)
      }
    }
  }

  // A step is held to say its own words, and just what the rules let it take.
  claim if succeeds {
    every at, step in result.steps {
      taking.follows_rules(step.sense, step.marks, step.number, result.steps[..at])
    }
  }

  // Every aside is kept in its place.
  claim if succeeds { result.asides.size == procedure.asides.size }
  claim if succeeds {
    every at, aside in result.asides {
      aside.line == procedure.asides[at].line
        and aside.step_above == procedure.asides[at].step_above
        and aside.step_below == procedure.asides[at].step_below
    }
  }

  // The marks of a step or an aside are all that the search for these verbs and sources finds in
  // its text.
  claim if succeeds {
    any Vocabulary.new(used_verbs, used_sources) returned words {
      used_verbs == verbs
        and used_sources == sources
        and every step in result.steps { step.marks == words.mark(step.text) }
        and every at, aside in result.asides {
          aside.marks == words.mark(procedure.asides[at].text)
        }
    }
  }

  vocabulary = Vocabulary(verbs, sources)
  var marked = List<MarkedStep>()
  for at, step in procedure.steps {
    invariant marked.size == at
      and every i in 0..at { marked[i].number == procedure.steps[i].number }
    invariant every other in marked { taking.keeps_own_sources(other) }
    invariant every i, other in marked {
      taking.follows_rules(other.sense, other.marks, other.number, marked[..i])
    }

    marks = vocabulary.mark(step.text)
    sense = taking.sense_of(step, marks, marked)
    marked.push(MarkedStep { number: step.number, text: step.text, over: step.over, marks, sense })
  }

  findings = assess(marked, sources.size)
  asides = procedure.asides.map(aside => MarkedAside {
    line: aside.line,
    step_above: aside.step_above,
    step_below: aside.step_below,
    marks: vocabulary.mark(aside.text),
  })

  Audit { steps: marked, asides, findings, restore_line: procedure.restore_line }
}

fn assess(steps: [MarkedStep], source_count: Size) -> List<Finding> {
  proved require is_in_order(steps)
  claim result.size == source_count
  claim every source, finding in result { cites_first_steps(finding, steps, source) }
  claim every source, finding in result { finding.is_flagged() == not is_made_safe(steps, source) }

  isolations = find_first(steps, :isolate, List.filled(source_count, 0))
  first_work = steps.find_where(step => step.does(:work))

  // A check that's made while the source is still connected doesn't prove that it's at zero.
  checks = find_first(steps, :verify, isolations.map(isolation => {
    at = isolation else return 0
    if steps[at].sense.verifies_after_isolating { at } else { at + 1 }
  }))

  List.filled_by(source_count, source => Finding {
    isolation: isolations[source].map(at => steps[at].number),
    check: checks[source].map(at => steps[at].number),
    first_work: first_work.map(at => steps[at].number),
  })
}

spec fn is_first(
  position: Int?,
  steps: [MarkedStep],
  action: Action,
  source: Int,
  start: Int,
) -> Bool {
  (position is none
      or (position is some(at)
        and 0 <= at < steps.size
        and start <= at
        and steps[at].does_to(action, source)))
    and every i in 0..steps.size {
      if start <= i and steps[i].does_to(action, source) { position is some(at) and at <= i }
    }
}

// For each source, finds the first step from its position in `starts` that does this to it.
fn find_first(steps: [MarkedStep], action: Action, starts: [Int]) -> List<Int?> {
  claim result.size == starts.size
  claim every source, position in result {
    is_first(position, steps, action, source, starts[source])
  }

  var found = List<Int?>.filled(starts.size, none)
  for at, step in steps {
    invariant found.size == starts.size
    invariant every source, position in found {
      is_first(position, steps[..at], action, source, starts[source])
    }

    if not step.does(action) { continue }
    spec before = found
    sources = step.sense.sources.members()
    for done, source in sources {
      invariant found.size == starts.size
      invariant every other, position in found {
        if before[other] is none
            and at >= starts[other]
            and any i in 0..done { sources[i] == other } {
          position == at
        } else {
          position == before[other]
        }
      }

      if found[source] is none and at >= starts[source] { found[source] = at }
    }
  }

  found
}
