# Notes

## Open questions about the spec
1. **Does a check that comes before the isolation count?** The spec flags a check only if it's absent
   or late, but "1. Check the air gauge. 2. Lock out the air. 3. Remove the guard." proves nothing
   about zero energy. We take the safer reading: the zero-energy check is the first verifying step
   that names the source *in or after* its isolation step. So that example is flagged, and the
   report says why.
2. **Which source does a verb apply to?** The spec has verbs mark whole steps, so a step's verbs
   apply to every source that it names. "Lock out the air and verify the ram" isolates and checks
   both, and "Do not lock out the air" isolates the air. The report quotes each step that it relies
   on, and warns of a step that both isolates and verifies and names several sources.
   Words that negate or
   restore are only seen if they're listed under `undo`, and then they raise a doubt.
3. **What if a procedure has no work step?** Then nothing can be late, and only an absent step flags
   a source. The machine is in doubt, since the list of work verbs may be incomplete.
4. **What if the numbering repeats or goes backward?** "At or after" would be ambiguous, so that
   machine is reported as not audited. That includes a list inside a step that starts again at "1.".
5. **What about work that's in no numbered step?** It has no number to compare, so it's never a flag.
   It's a doubt between the first label and the end of a passing source's check, and else a warning.
6. **Should a doubtful layout be refused?** The spec gives none, so we go by how each line begins, and
   give no warning in these cases, each of which can pass a source wrongly:
   - A mistyped label that leaves no gap in steps that count from 0 or 1, or a heading with no blank
     line above it, joins the step above, and shares its verbs.
   - A wrapped line that begins "step 12 of the manual" or "25. Then" starts a new step. More often
     that puts the numbers out of order, and the machine isn't audited.
7. **Should a match be looser than letter for letter?** "SCHWEISSEN" doesn't match "schweißen", nor the
   Turkish "DEĞİŞTİR" "değiştir", nor "re-" and "move" on two lines "remove". A work step that's
   missed in this way can let a late source pass with no warning, so list those forms too. Looser
   matching would take different words for one, such as "Maße" and "Masse", or "re-cover" and "recover".
8. **Should a phrase match part of a longer name?** Only a phrase with a digit is kept out of a
   longer name. If "remove power" is an isolating verb, "Remove power cable cover" isn't work.

## Rules that must always hold
1. A source is flagged exactly when its isolation step or its zero-energy check is absent, or is
   numbered at or after the first work step.
2. A source never passes unless it's isolated, and checked no earlier than that, before any step
   says to work on the machine.
3. Every reported mention falls inside exactly one step, and its text equals one of that source's
   phrases, ignoring case.
4. A mention of one source's phrase never also counts for another source.
5. Every listed source of every machine is in the report. A machine that couldn't be audited is
   never taken for one that passed.
6. Exit code 0 means that every machine was audited, no source is flagged, and no machine is in
   doubt.
7. A doubt never changes a flag.

## Other rules
- A step's text and a phrase are both tidied before they're compared: any run of whitespace or line
  breaks is one space, accents are composed, and invisible characters are dropped. Curly quotes,
  ligatures such as "ﬁ", en dashes and other kinds of hyphen become what a keyboard types. The report
  quotes the tidied text.
- A word may wrap at a hyphen, or at a soft hyphen. So tidying drops any space after a hyphen that
  follows a letter or a digit, and "pre- and post-start" is quoted as "pre-and post-start".
- Case is ignored a letter at a time, in any alphabet. Question 7 has the exceptions.
- A match can't begin or end between two letters or digits, and a combining accent or vowel sign
  counts as a letter. Punctuation ends a word, so "air" is found in "air-cooled". So does a raised
  digit, so "remove" is found before a footnote's "²", but "CO" isn't found in "CO₂". Text that's
  written without spaces between its words isn't supported.
- A tag is judged in the tidied text, so an en dash joins it too, and so does the hyphen in
  "V-1- then". Where it's joined, a shorter phrase or a verb inside it counts.
- Where source phrases overlap, the one that starts first counts, and then the longest.
- A verb doesn't count inside a mention ("the bleed valve") or inside a longer verb ("remove power").
  A source's phrase does count inside a verb.
- A verb that's in two lists counts for both, and one step can both isolate and check a source.
- `undo` may be left out, but can't be empty or null. Its verbs hide shorter ones as any verb does,
  so "do not close" isn't an isolation, and "do not remove" isn't work.
- Indents are compared as they look: tab stops are 8 columns apart, and an invisible character, such
  as a byte-order mark, takes no room.
- `Step 3` has to be followed by a space, a dash, `.`, `)`, `:` or the line's end. A number that goes
  on, as in `2.5`, `10:30` or `Step 3-5`, is no label.
- A line that begins with the latest step's number, a period and a digit is its sub-item, even after
  a note or a heading, and even if it's a quantity such as "2.5 bar" under step 2.
- A step's label on a line of its own takes the next paragraph as its text, even after a blank line.
- The report warns of a check that came before the isolation, unless another check comes in time.
  That includes one earlier in the isolation's own step. A step whose verifying verbs all come first
  still checks a source that was isolated earlier, and gets no warning that it does both.
- The whole plant file is refused for an unknown or repeated field, a blank name or phrase, an empty
  list, two machines with one name, or two sources of a machine with one name. It's also refused if a
  phrase belongs to two sources of one machine, or is also a verb.
- A procedure's name can't lead out of the folder, by `..` or by a link. A link that stays inside it
  is followed. Files that no machine names are ignored.
- A form feed, a vertical tab or a Unicode line separator ends a line, so one at the start of a line
  acts as a blank line. Line numbers only count LF, CR and CR LF, as an editor does.
- Control characters in names and steps are shown as U+FFFD.
