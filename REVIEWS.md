# Reviews

## 2027-01-07, at 8a96887
**No bug found.** Every answer that I saw follows SPEC.md, README.md, NOTES.md and the tickets. Some
of those rules can hurt a user, and they're listed below for the owner.

I read all the code, and ran the built program on:
- Shared entries: names in another case or with other spaces and accents, repeated phrases, and the
  refusals for a null or empty list, a repeated name and a source with no entry.
- Outlines, nested lists, Unicode indents, return-to-service headings, dates, phone numbers, page
  breaks, and the largest step number.
- Files that are empty, cut short, doubled, or not UTF-8, byte-order marks, control characters in
  names, links into and out of the folder, a pipe, a full device, and a report read as a procedure.
- 1,406 capital letters outside ASCII against their lowercase forms, and 4,000 random procedures with
  odd phrases, of which nearly half were refused. None crashed it.
- A 13 MB step, a step of a million lines, a list 3,000 deep, 20,000 sources, and 5,000 machines that
  share 1,000 phrases. The slowest took 2.5 s.

### For the owner to decide
Here the one source is "air", the work verbs are "remove", "replace" and "reach into", "unlock" is an
`undo` verb, and `restore` lists "return to service". A `/` is a line break.

README.md's Limits doesn't give these four:

1. **A sound outline is refused when its return to service has a nested list.**
   ```
   1.0 Lockout
      1. Lock out the air.
      2. Verify the air.
   2.0 Work
      1. Remove the guard.
   3.0 Return to service
      1. Refit the guard.
      2. Clear the area.
      3. Take off the locks.
      4. Open the air.
   4.0 Records
   ```
   It exits with 2: `line 11: step 4 follows step 4, but the numbers have to go up`. Without `restore`
   it exits with 0. The lines below the heading are numbered afresh, as the ticket asks, so 3.1 to 3.4
   are read as 1 to 4. But nothing restarts twice, and a shorter list would be accepted. Should a list
   that's indented under the heading stay under it?
2. **A `restore` heading that's listed with its label is accepted, and doesn't match that line.** List
   "Step 3 - Return to service", and audit `1. Lock out the air. / 2. Swap the die. / Step 3 - Return
   to service / 4. Verify the air is on. / 5. Remove the tags.` It exits with 0, and step 4 is the
   air's zero-energy check. Listing "- Return to service" flags the air. The label is dropped from the
   line but not from the heading, and copying the whole line is the natural thing to try. Should such
   a heading match, or be refused?
3. **A second job that restarts at 1 passes unread, if the return to service has no numbered steps.**
   `1. Lock out the air. / 2. Verify the air. / 3. Remove the guard. / 4. Return to service / /
   Blade change / 1. Reach into the cutter. / 2. Lock out the air.` exits with 0. Limits only warns of
   a job "whose numbers don't restart".
4. **A page break inside a verb hides the work.** `1. Reach / into the die. / 2. Lock out the air. /
   3. Verify the air. / 4. Remove the guard.` is flagged. With a form feed before "into", as in text
   from a PDF, it exits with 0 and no warning, since the form feed acts as a blank line.

I also tried the gaps that README.md and NOTES.md name. Each of these unsafe procedures exits with 0:

| Gap | Example |
|-|-|
| Unlocking after the first work step | "Unlock the air" as step 4, between "3. Remove…" and "5. Reach into the die". Or as 2.2, between work at 2.1 and 2.3. |
| Unlocking that's in no step | "Unlock the air" as its own paragraph, between the check and the work. |
| Work that's missed | "Remove the guard first" above step 1. An unlisted "Open the guard". "Re- / move". "Remove power cable cover", where "remove power" isolates. |
| A check of something else | "Verify that the door is shut" under "Lock out the air". "a) Verify no voltage" below "Close the air valve". "Lock out the air and verify the ram". |
| A line that joins the step above | A heading "Air" straight below "2. Verify the ram". "20 Verify the ram" below "10. Lock out the air". "1.5 verify the ram" below "1. Lock out the air". |
| Part of a longer word or name | "Take a close-up photo of the air valve" isolates it, where "close" is a verb. "V-1/B" counts for "V-1". |
| A misspelled source with its own phrases | "main electical" doesn't get the shared "isolator", so "Unlock the isolator" before the work raises no doubt. |
| A wrapped line that equals a heading | "restart" alone on a line, if that's listed, ends the audit. |

## 2027-01-07, second review, at 2e65fa7
**One bug found, which can give an unsafe procedure exit code 0.**

I read all the code but the tests, and ran the built program where the review above didn't:
- 2,000 random outlines, each rewritten in 24 ways that shouldn't change its report: label styles,
  nesting, line endings, wrapping, case, accents and spaces. I also reversed the order of the sources.
  The only differences were the bug, the `1.)` labels below, and case 1 of the review above.
- Command lines with `--`, `-`, swapped or empty arguments, a piped plant file and a closed output.
  Procedure names with NUL, `./` or 5,000 characters, and absolute links inside the folder.
- 400,000 accents on one letter, an 8 MB word, 500,000 wraps at a hyphen, 200,000 paragraphs in no
  step, and 2,000 sources with 100,000 steps. The slowest took 2 s.

The plant file is as in the review above, with "lock out" to isolate and "verify" to check.

### Bug: a label such as "Step 1- " isn't read if the step's text begins with a digit
Steps often begin that way, as in "480 V supply" or "90 psi air". It's the same with an en dash, and
with a dotted label such as "1.1– ".

**Right answer:** each line below begins a step. NOTES.md lets a dash follow `Step 3` or a dotted
number, and only rules out a number that goes on, as in `Step 3-5`. These don't go on, since a space
follows the dash. Each is read properly if its text begins with a letter.

1. An unchecked source passes, with no warning or doubt.
   ```
   Step 10- Lock out the air.
   Step 20- Verify the guard is shut.
   Step 30- 90 psi air stays in the line.
   Step 40- Replace the die.
   ```
   It should say `FLAGGED: check missing` and exit with 1, as it does with colons for the dashes.
   **It says `ok` and exits with 0.** Step 20 is given as the air's check, and is cited as
   `20. Verify the guard is shut. Step 30-90 psi air stays in the line.`
2. Work before the lockout passes.
   ```
   Step 1- 2 people remove the guard.
   Step 2- Lock out the air.
   Step 3- Verify the air.
   Step 4- Replace the die.
   ```
   The first work step is 1, so it should flag the air and exit with 1, as it does for "Two people".
   **It says `ok` and exits with 0.** It gives step 4 as the first work, and warns that line 1 "is in
   no step".
3. A sound procedure is flagged.
   ```
   Step 1- Lock out the air.
   Step 2- Verify the air.
   Step 3- 2 people remove the guard.
   ```
   It should exit with 0. **It says `FLAGGED: check too late` and exits with 1,** giving step 2 as the
   first work.

### For the owner to decide
Each of these follows the written rules, and lets an unsafe procedure exit with 0. A `/` is a line
break.

1. **With labels such as `3.)`, a numbered return to service is missed.** `1.) Lock out the air. /
   2.) Swap the die. / 3.) Return to service / 4.) Verify the air is on. / 5.) Remove the tags.`
   passes, with step 4 as the air's check. With `3.` or `3)` the air is flagged. The bracket is kept as
   text, so steps are also cited as `1. ) Lock out the air.` Should `3.)` be a label? Markdown's
   "## Return to service" and "\*\*Return to service\*\*" are missed too.
2. **A mistyped first label turns off the doubt about skips.** `1 Remove the guard. / 2. Lock out the
   air. / 3. Verify the ram. / 4 Read the air gauge / 5. Replace the die.` only gets a warning for line
   1. The steps now count from 2, so the gap at 4 raises no doubt, and step 3 checks the air. Should a
   first step of 2 or 1.2 be a doubt?
3. **A paragraph below a nested list is in no step, though it's indented under the list's own step.**
   ```
   1. Lock out the air.
   2. Verify the air.
   3. Replace the die.
      1. Lift it.

      Unlock the air to lower the ram.
   ```
   There's no doubt or warning, though the unlocking is laid out as part of the first work step.
   README.md says that after a blank line, text indented further than a step's label continues it,
   but that only holds for the latest label. An unindented "- Unlock the air" after a blank line is
   missed too, though Limits says that bullets stay part of their step.
4. **A range of tags names neither end.** If a source's phrase is "Q-1", then "Unlock Q-1–Q-3" between
   its check and the work raises no doubt, since the dash joins the tag.
