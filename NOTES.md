# Notes

## Open questions about the spec
None.

## Rules that must always hold
1. A source is flagged exactly when its isolation step or its zero-energy check is absent, or is
   numbered at or after the first work step.
2. A source never passes unless it's isolated, and checked no earlier than that, before any step
   says to work on the machine.
3. Every reported mention falls inside exactly one step, and its text equals one of that source's
   phrases, ignoring case.
4. A mention of one source's phrase never also counts for another source.
5. Every listed source of every machine is in the report. A machine that couldn't be audited is
   never taken for one that passed.
6. Exit code 0 means that every machine was audited, no source is flagged, and no machine is in
   doubt. It also means that no audited text has an `undo` verb for a source within its stretch.
7. A doubt never changes a flag.
8. Nothing at or below a return-to-service heading makes a source pass.
9. A step only takes verbs or sources from steps over it.
10. A procedure with no dotted label, bracketed label, nested list or return-to-service heading is
    audited as a plain list of steps, in which no step takes anything.
11. A machine is audited for the sources that it lists, and no others.
12. A source's own phrases never reach another machine.
13. A plant file without `shared` is audited by each source's own phrases alone.

## Other rules
- A check that comes before the isolation doesn't count, since it proves nothing about zero energy.
- A step's verbs apply to every source that it names or takes. The report warns of a step in its
  table that both isolates and checks, and has several sources. A step that's only cited, for a doubt
  or for being over another, doesn't get that warning.
- With no work step, nothing can be late, and only an absent step flags a source. Work that's in no
  step has no number to compare, so it never flags one. No warning changes the exit code.
- A machine whose step numbers repeat or go backward isn't audited. That includes a list that
  starts again at "1." without being indented, unless it's the first label below a return-to-service
  heading.
- Doubts are listed in README.md's order of kinds, each by place in the procedure and then by the
  order of the sources. Doubts about undoing are one kind, whether or not the text is in a step. A
  step or a paragraph that names a source twice is one doubt.
- A source's stretch runs from its isolation through the last work step, and takes in every step under
  any work step. If the last work step is 3.1, that takes in 3.1.1, and 3.2 only if 3 is a work step.
- A paragraph that's in no step is in a source's stretch if the nearest step above it is. So one that
  unlocks straight after the last work step is a doubt, and one above the first step never is.
- A step's text and a phrase are both tidied before they're compared: any run of whitespace or line
  breaks is one space, accents are composed, and invisible characters are dropped. Curly quotes,
  ligatures such as "ﬁ", en dashes and other kinds of hyphen become what a keyboard types. The report
  quotes the tidied text.
- A word may wrap at a hyphen, or at a soft hyphen. So tidying drops any space after a hyphen that
  follows a letter or a digit, and "pre- and post-start" is quoted as "pre-and post-start".
- Matching is letter for letter, ignoring case in any alphabet. So "Maße" isn't "Masse", and
  "re-cover" isn't "recover".
- A match can't begin or end between two letters or digits, and a combining accent or vowel sign
  counts as a letter. Except beside a tag, punctuation ends a word, so "air" is found in
  "air-cooled". So does a raised digit, so "remove" is found before a footnote's "²", but "CO" isn't
  found in "CO₂". Text that's written without spaces between its words isn't supported.
- A tag is judged in the tidied text, so an en dash joins it too, and so does the hyphen in
  "V-1- then". Where it's joined, a shorter phrase or a verb inside it counts.
- Where source phrases overlap, the one that starts first counts, and then the longest.
- A verb doesn't count inside a mention ("the bleed valve") or inside a longer verb ("remove power").
  A source's phrase does count inside a verb.
- A verb that's in two lists counts for both, and one step can both isolate and check a source.
- `undo` and `restore` may be left out, but can't be empty or null. An `undo` verb hides shorter
  ones as any verb does, so "do not close" isn't an isolation, and "do not remove" isn't work.
- Indents are compared as they look: tab stops are 8 columns apart, and an invisible character, such
  as a byte-order mark, takes no room.
- `Step 3` and a dotted number have to be followed by a space, a dash, `.`, `)`, `:` or the line's
  end. A number that goes on, as in `10:30`, `Step 3-5` or `2.5-3.0`, is no label. A dash and then a
  space end a label whatever follows, so `Step 3- 5 men` is step 3.
- `3.)`, `Step 3.)` and `2.1.)` are labels, just as they are without that last period. So are `(3)`
  and `(2.1)`, but `(3.)`, `(2.5 bar)` and `(Step 3)` aren't.
- A dotted number begins its own step. Every final `.0` is dropped, so `2.0.0` is step 2, but the
  label still counts as dotted. Numbers are compared level by level.
- Unless it comes next, a dotted number is ordinary text if its first digit is 0, as in "0.4" and
  "05.03.2026", or if the rest of its own line begins with a lowercase letter of any alphabet.
- A step that doesn't come next is a skip, unless it's the first. That's a doubt if it's a sub-step,
  or if the first step's first level is 0 or 1.
- An undotted 1 that's indented past the latest label opens a list under that step, which lasts while
  labels are undotted and indented past that step's.
- A sub-step with a verb and no mention takes the sources of the nearest step over it that has a
  mention. One with a mention and no verb takes the verbs of the nearest that has a verb, unless that
  has a mention too. Each takes the `undo` verbs of all the steps over it. Only a step's own words
  decide this, and an `undo` verb is a verb. Every step over a cited step is cited.
- The first line below the first step's label that equals a `restore` heading ends the audited text.
  The line's own label can't be out of order. The lines below are numbered afresh, unless the first
  label among them opens a list under the heading's number. That label is found as if the heading were
  a step, and any list that the heading is in stays open. A number that's too large has no list.
- The dash in "Step 4 - Return to service" is part of the step's text, so that line doesn't equal
  the heading "return to service".
- A `restore` heading that ends in a colon only equals a line that does too.
- A step's label on a line of its own takes the next paragraph as its text, even after a blank line.
- The report warns of a check that came before the isolation, unless another check comes in time.
  That includes one earlier in the isolation's own step. A step whose verifying verbs all come first
  still checks a source that was isolated earlier, and gets no warning that it does both.
- The whole plant file is refused for an unknown or repeated field, a blank name or phrase, an empty
  list, two machines with one name, two sources of a machine with one name, two `shared` entries with
  one name, or a source with neither `phrases` nor an entry. It's also refused if a phrase belongs to
  two sources of one machine, or is also a verb. `shared` and a source's `phrases` can't be null.
- A source has the phrases of the `shared` entry with its name as well as its own, and they're refused
  for the same clashes. Names are compared tidied, ignoring case.
- An entry's phrases only clash in a machine that lists it. So two entries may have the same phrase
  if no machine lists both, and one that no machine uses may have a phrase that's a verb.
- A procedure's name can't lead out of the folder, by `..` or by a link. A link that stays inside it
  is followed. Files that no machine names are ignored.
- A form feed, a vertical tab or a Unicode line separator ends a line, so one at the start of a line
  acts as a blank line. Line numbers only count LF, CR and CR LF, as an editor does.
- Control characters in names and steps are shown as U+FFFD.
