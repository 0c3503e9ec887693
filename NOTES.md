# Notes

## Open questions about the spec
None.

## Rules that must always hold
1. A source is flagged exactly when its isolation step or its zero-energy check is absent, or is
   numbered at or after the first work step. A doubt never changes a flag.
2. A source never passes unless it's isolated, and checked no earlier than that, before any step
   says to work on the machine.
3. Every reported mention falls inside exactly one step, and its text equals one of that source's
   phrases, ignoring case.
4. A mention of one source's phrase never also counts for another source.
5. A machine is audited for the sources that it lists and no others, and each of them is in the
   report. A machine that couldn't be audited is never taken for one that passed.
6. Exit code 0 means that every machine was audited, no source is flagged, and no machine is in
   doubt. It also means that no audited text has an `undo` verb for a source within its stretch.
7. Nothing at or below a return-to-service heading makes a source pass.
8. A step only takes verbs or sources from steps over it.
9. A source's own phrases never reach another machine.

## Other rules
These are the ones that neither SPEC.md nor README.md gives.

### The plant file
- It's also refused for an unknown or repeated field, a blank name, verb, phrase or heading, any list
  that's empty or null, two machines with one name, or two sources of a machine with one name.
- An entry's phrases only clash in a machine that lists it. So two entries may have the same phrase
  if no machine lists both, and one that no machine uses may have a phrase that's a verb.
- A procedure's name can't lead out of the folder, by `..` or by a link. A link that stays inside it
  is followed. Files that no machine names are ignored.

### Lines and labels
- A form feed, a vertical tab or a Unicode line separator ends a line, so one at the start of a line
  acts as a blank line. Line numbers only count LF, CR and CR LF, as an editor does.
- Indents are compared as they look: tab stops are 8 columns apart, and an invisible character, such
  as a byte-order mark, takes no room.
- `Step 3` and a dotted number have to be followed by a space, a dash, `.`, `.)`, `)`, `:` or the
  line's end. A number that goes on, as in `10:30`, `Step 3-5` or `2.5-3.0`, is no label. A dash and
  then a space end a label whatever follows, so `Step 3- 5 men` is step 3.
- `(2.1)` is a label, but `(3.)`, `(2.5 bar)` and `(Step 3)` aren't.
- Every final `.0` is dropped, so `2.0.0` is step 2, but the label still counts as dotted.
- In telling a dotted number from ordinary text, "05.03.2026" begins with 0 just as "0.4" does. The
  lowercase letter may be of any alphabet, but has to be on the number's own line.
- A step's label on a line of its own takes the next paragraph as its text, even after a blank line.

### Return to service
- A `restore` heading that ends in a colon only equals a line that does too.
- The heading's own label can't be out of order.
- The first label below the heading is found as if the heading were a step. A heading in a nested list
  keeps its whole number, so a list under 3.2 begins at 3.2.1, and the outer list stays open. A
  heading whose number is too large has no list.

### Matching
- A step's text and a phrase are both tidied before they're compared: any run of whitespace or line
  breaks is one space, accents are composed, and invisible characters are dropped. Curly quotes,
  ligatures such as "ﬁ", en dashes and other kinds of hyphen become what a keyboard types. Case is
  ignored in any alphabet.
- A word may wrap at a hyphen, or at a soft hyphen. So tidying drops any space after a hyphen that
  follows a letter or a digit. The hyphen stays, so "re-cover" isn't "recover".
- A match can't begin or end between two letters or digits, and a combining accent or vowel sign
  counts as a letter. Except beside a tag, punctuation ends a word, so "air" is found in
  "air-cooled". So does a raised digit, so "remove" is found before a footnote's "²", but "CO" isn't
  found in "CO₂". Text that's written without spaces between its words isn't supported.
- A tag is judged in the tidied text, so an en dash joins it too, and so does the hyphen in
  "V-1- then". Where it's joined, a shorter phrase or a verb inside it counts.
- Where source phrases overlap, the one that starts first counts, and then the longest. A verb doesn't
  count inside a mention ("the bleed valve"), but a source's phrase does count inside a verb.
- A verb that's in two lists counts for both, so one verb can both isolate and check a source.
- An `undo` verb is a verb like any other, both in deciding what a sub-step takes and in hiding shorter
  verbs. So if they're listed, "do not close" isn't an isolation, and "do not remove" isn't work.

### The report
- It quotes the tidied text, so "pre- and post-start" is quoted as "pre-and post-start". Control
  characters in names and steps are shown as U+FFFD.
- Doubts are listed in README.md's order of kinds, each by place in the procedure and then by the
  order of the sources. Doubts about undoing are one kind, whether they're about a step or an aside. A
  step or an aside that names a source twice is one doubt.
- It warns of a step in its table that both isolates and checks, and names or takes several sources.
  A step gets no such warning if it's only cited, for a doubt or for being over another, or if its
  verifying verbs all come first. That last step still checks a source that was isolated earlier.
- It warns of a check that came before the isolation, unless another check comes in time. That
  includes one earlier in the isolation's own step.
