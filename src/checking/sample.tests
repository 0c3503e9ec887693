// The one machine whose procedures are audited by the tests of this folder and of the report.
pub module

import plant { Machine, Source, Verbs }
import steps
import ./audit { Audit }
import ./review { Review }
import ./search

const verbs = Verbs {
  isolate: ["lock out"],
  verify: ["verify"],
  work: ["remove"],
  undo: ["unlock", "do not"],
}

// The air is source 0, and the ram is source 1.
pub const press: Machine = Machine {
  name: "Press",
  procedure: "press.txt",
  sources: [
    Source { name: "compressed air", phrases: ["air", "shop air"] },
    Source { name: "raised ram", phrases: ["ram"] },
  ],
}

pub fn audit_of(text: Str) -> Audit fails search.TooManyPhrases | steps.Error {
  audit.run(steps.parse(text), verbs, press.sources)
}

pub fn review_of(text: Str) -> Review fails search.TooManyPhrases | steps.Error {
  Review.of(audit_of(text))
}
