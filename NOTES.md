# Notes

## Open questions about the spec
1. **Does a check that comes before the isolation count?** The spec flags a check only if it's absent
   or late, but "1. Check the air gauge. 2. Lock out the air. 3. Remove the guard." proves nothing
   about zero energy. We take the safer reading: the zero-energy check is the first verifying step
   that names the source *in or after* its isolation step. So that example is flagged, and the
   report says why.
2. **Which source does a verb apply to?** The spec has verbs mark whole steps, so a step's verbs
   apply to every source that it names. "Lock out the air and verify the ram" isolates and checks
   both, and "Do not lock out the air" isolates the air. The report quotes each step that it relies
   on, and warns of a step that both isolates and verifies and names several sources.
3. **What if a procedure has no work step?** Then nothing can be late, and only an absent step flags
   a source. The report warns of it, since the list of work verbs may be incomplete.
4. **What if the numbering repeats or goes backward?** "At or after" would be ambiguous, so that
   machine is reported as not audited.

## Rules that must always hold
1. A source is flagged exactly when its isolation step or its zero-energy check is absent, or is
   numbered at or after the first work step.
2. A source never passes unless it's isolated, and checked no earlier than that, before anyone is
   told to work on the machine.
3. Every reported mention falls inside exactly one step, and its text equals one of that source's
   phrases, ignoring case.
4. A mention of one source's phrase never also counts for another source.
5. Every listed source of every machine is in the report. A machine that couldn't be audited is
   never taken for one that passed.
