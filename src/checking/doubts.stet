// Finds what words can't settle, so that an auditor has to read the procedure. A doubt never
// changes a flag.
pub module

import ./audit { Audit }

pub type Doubt = | no_work_step

// What an auditor relies on when they file a report unread, besides its flags.
pub spec fn is_beyond_doubt(checked: Audit) -> Bool {
  any step in checked.steps { step.does(:work) }
}

// Returns the doubts in the order of the report.
pub fn find(checked: Audit) -> List<Doubt> {
  claim result.is_empty() == is_beyond_doubt(checked)

  if checked.steps.any(step => step.does(:work)) { [] } else { [:no_work_step] }
}
