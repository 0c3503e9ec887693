# Energy Procedure Text Auditor

A lockout procedure says how to make a machine safe before anyone works on it. Each of the machine's
energy sources, such as its electrical supply or its compressed air, has to be isolated and then
checked to be at zero energy, and both have to happen before the work begins.

`lockout-audit` is a command for the safety coordinators and auditors who look after these
procedures. It reads each one, and flags every source whose isolation or zero-energy check is missing,
or doesn't come before the first work step. It matches words, and doesn't understand sentences, so it
quotes the steps that it relied on for you to read.

## An example
You give it a plant file and a folder of procedures. The plant file lists the machines, the phrases
that people use for each source, and the verbs that mark each kind of step. This one is
[example/plant.json](example/plant.json):

```json
{
  "verbs": {
    "isolate": ["lock out", "isolate", "bleed", "block"],
    "verify": ["verify", "confirm"],
    "work": ["remove", "replace", "reach into"],
    "undo": ["do not", "leave", "unlock"]
  },
  "machines": [
    {
      "name": "Press 4",
      "procedure": "press-4.txt",
      "sources": [
        {"name": "main electrical", "phrases": ["main disconnect", "motor terminals"]},
        {"name": "compressed air", "phrases": ["air", "shop air"]},
        {"name": "accumulator", "phrases": ["accumulator"]},
        {"name": "raised ram", "phrases": ["ram", "slide"]}
      ]
    }
  ]
}
```

A procedure is plain text with numbered steps. This one is
[example/procedures/press-4.txt](example/procedures/press-4.txt):

```
Press 4: die change

1. Tell the operator, and stop the program.
2. Lock out the Main Disconnect.
3. Isolate the shop
   air, and bleed the accumulator.
4. Block the ram.
5. Verify zero volts at the motor terminals, and 0 bar on the air gauge.
6. Remove the front guard.
7. Confirm that the accumulator reads 0 bar.
8. Replace the die.
```

From the top of this project, build the program and run it on those files:

    stet build
    tmp/main example/plant.json example/procedures

It prints this report, and exits with 1:

```
Press 4 (press-4.txt): 2 of 4 sources flagged

  Source           Isolation  Zero check  First work  Result
  main electrical  step 2     step 5      step 6      ok
  compressed air   step 3     step 5      step 6      ok
  accumulator      step 3     step 7      step 6      FLAGGED: check too late
  raised ram       step 4     none        step 6      FLAGGED: check missing

  Mentions
    main electrical: step 2 "Main Disconnect", step 5 "motor terminals"
    compressed air: step 3 "shop air", step 5 "air"
    accumulator: step 3 "accumulator", step 7 "accumulator"
    raised ram: step 4 "ram"

  Steps cited
    2. Lock out the Main Disconnect.
    3. Isolate the shop air, and bleed the accumulator.
    4. Block the ram.
    5. Verify zero volts at the motor terminals, and 0 bar on the air gauge.
    6. Remove the front guard.
    7. Confirm that the accumulator reads 0 bar.

Total: 1 of 1 machine audited, 2 of 4 sources flagged
```

The accumulator is flagged because it isn't checked until step 7, after the guard has come off in
step 6. The ram is flagged because no step checks it.

## What to do about the report
- **A flag** means that no isolation or no check was found for a source before the work. Read the
  cited steps. If the step is really missing or late, correct the procedure. If it's there in other
  words, add those words to the plant file. Then run the audit again.
- **A doubt** means that the words can't settle whether the procedure is safe, as when a step says to
  unlock the air before the work is done. The machine is marked `IN DOUBT`. Don't accept it, even if
  every source is `ok`, until someone has read the procedure at the places listed under `Doubts`.
  Correcting or rewording the text there, or listing a missing work verb, usually clears it.
- **A warning** points to text that the program may have read differently from you, such as one step
  that's taken to both isolate and check several sources. Read that text, and split or reword it if
  it was misread. A warning never changes a flag or the exit code.
- **`NOT AUDITED`** means that a procedure couldn't be read or split into steps, so nothing is known
  about that machine. Mend the fault that the report gives, and run the audit again.

| Exit code | Meaning |
|-|-|
| 0 | Every machine was audited, no source is flagged, and no machine is in doubt. There may still be warnings to read. |
| 1 | Every machine was audited, and some source is flagged. |
| 2 | The command line or the plant file is wrong, or a machine couldn't be audited. In that last case the report says why, and still covers the others. |
| 3 | The report couldn't be written. |
| 4 | Every machine was audited and no source is flagged, but some machine is in doubt. |

## How far to trust it
The rules that judge a procedure are proved, which means that the compiler has checked them for every
input. Given the steps and the words that were found in them, a source passes exactly when it's
isolated and then checked before any work. An audit exits with 0 only if every machine was audited,
every source passes, and no machine is in doubt.

Reading the plant file's JSON, splitting a procedure into steps, tidying the text, finding every verb
and phrase, and printing the report are only tested. A slip in one of those could still pass an unsafe
procedure, and so can the wordings and layouts under [Limits](#limits).
[What's proved and what's tested](#whats-proved-and-whats-tested) has the whole list.

The next sections give the rules in full, and you can leave them until you need them.

## The plant file
The plant file is JSON, as in [the example](#an-example).

- `verbs` has the lists `isolate`, `verify` and `work`, for all machines. It may also have `undo`,
  for words that negate or reverse an isolation, such as "do not", "leave" and "unlock".
- `restore` is an optional list of headings that begin a [return to service](#return-to-service).
- `shared` is an optional list of sources whose phrases [machines share](#shared-phrases).
- Each of the `machines` has a `name`, its `sources`, and a `procedure`, which names a file in the folder.
- Each source has a `name` for the report, and the `phrases` to look for. The name isn't looked for.

Verbs and phrases match whole words, in any case. List each form that people use, such as "remove"
and "removing". A source's phrase that has a digit is a tag, and isn't found where a period or a
hyphen joins it to a letter or a digit. So "valve 1" is found in "valve 1." but not in "valve 1.2",
and "V-1" isn't found in "V-1-B" or "P2-V-1".

### Shared phrases
To list a source's phrases once for many machines, give it an entry in the top-level list `shared`:

```json
"shared": [{"name": "main electrical", "phrases": ["main disconnect", "isolator"]}]
```

A machine's source with an entry's name has that entry's phrases as well as its own. Names are
compared ignoring case, and tidied as phrases are. The report keeps the machine's spelling.

```json
"sources": [{"name": "main electrical"}]
"sources": [{"name": "Main Electrical", "phrases": ["breaker Q1"]}]
```

- Such a source may leave out `phrases`. If it gives them, they can't be empty or null. They may
  repeat the entry's, and they never reach another machine.
- A machine is only audited for the sources that it lists. An entry that no machine uses is fine.
- The plant file is refused, with exit code 2, if a source has neither `phrases` nor an entry, if
  `shared` is empty or null, or if two entries have one name.
- It's also refused if a machine's source gets a phrase that's a verb, or that another of that
  machine's sources has.

## Procedures
A procedure is UTF-8 text. A step begins at a line that starts with a label such as `3.`, `3)`,
`3.)`, `(3)`, `3:`, `Step 3` or `3.1`, and takes in the lines that follow. After a blank line, only
text that's indented further than the latest label continues its step. The numbers have to go up, and
a machine whose numbers repeat or go backward isn't audited.

A paragraph that's in no step, such as a title, is an **aside**. An aside never isolates, checks or
flags a source, but the report points out any that has a work verb or may undo an isolation.

- A source's **isolation** is the first step that has an isolating verb and mentions it.
- Its **zero-energy check** is the first step that has a verifying verb and mentions it, leaving out
  any step before its isolation, which proves nothing about zero energy. The isolation step itself is
  left out too if all its verifying verbs begin before its first isolating verb, as in "Verify the
  air, then close the air valve".
- The **first work step** is the first that has a work verb. If there's none, nothing can be late, and
  only a missing step flags a source.

[NOTES.md](NOTES.md) has the remaining rules, such as how text is tidied and which of two overlapping
phrases counts.

### Sub-steps
A dotted number, such as `2.1` or `Step 2.1.3`, begins its own step, and `2.0` is step 2. An undotted
1 that's indented further than the latest label opens a list under that step, so `1)` under step 3
is step 3.1. The list lasts while labels are undotted and indented further than that step's, and
lists nest. Numbers are compared level by level: 2, 2.1, 2.9, 2.10, 3.

A number **comes next** if it adds 1 to one level of the latest step's, or adds a level, and any new
or deeper levels are 1. So 2.3.1, 2.4, 3 and 3.1 can follow 2.3. At the start, every level has to
be 1. Unless it comes next, a dotted number is ordinary text if it begins with 0 or its text begins
with a lowercase letter, as in a wrapped "2.5 bar".

Steps 3 and 3.1 are **over** 3.1.2, and are cited whenever it is. Going by each step's own words:

- A sub-step with a verb but no mention takes the sources of the nearest step over it that has a
  mention. So "4.1 Close the valve" under "4. Compressed air" isolates the air.
- One with a mention but no verb takes the verbs, in their order, of the nearest step over it that
  has a verb, unless that step has a mention too. So "3.1 Air valve" under "3. Lock out:" isolates
  the air.
- Every sub-step takes the `undo` verbs of all the steps over it.

What a step takes counts for flags, doubts and warnings, but isn't listed under `Mentions`.

### Return to service
With `"restore": ["return to service"]` in the plant file, the first line below the first step's
label that equals a listed heading ends the audited text. Case, the line's label and its final colon
are ignored. Nothing from that line on is searched, or raises a doubt or a warning, and the machine's
section ends by giving its line number. The lines below it are numbered afresh. Their numbers have
to go up too, so a second restart is refused.

But if the heading has a label, and the first label below it is an undotted 1 that's indented further,
that opens a list under the heading's number. So "1." to "4." under "3.0 Return to service" are 3.1 to
3.4, and later numbers have to go up from there.

## Doubts
Where words can't settle whether a procedure is safe, its machine is in doubt, and someone has to
read it. Its heading ends `IN DOUBT`, a `Doubts` block follows its table, and the totals count it.
A doubt never changes a flag, and isn't counted as a warning. A machine is in doubt when:

- No step has a work verb. The plant file may lack the verbs that this procedure uses.
- An aside has a work verb, and comes after the first step's label and before the last line of
  a passing source's check. Anywhere else, it's only a warning.
- A step after the first doesn't come next, and either it's a sub-step or the first step's first
  level is 0 or 1. A mistyped label, as in "2 Read the air gauge", joins the step above and takes its
  verbs.
- A step in a passing source's stretch has an `undo` verb and mentions that source. The step with
  that verb is cited too. An aside raises the same doubt by its own words, if the nearest step above
  it is in the stretch. That doubt gives the aside's first line, cites no step, and adds nothing to
  `Mentions`.

A source's **stretch** runs from its isolation through the last work step, and takes in every step
under any work step. With no work step, it runs to the end. So a closing "Remove your tag, and unlock
the air" is a doubt, if "remove" is a work verb. A [return-to-service](#return-to-service) heading
above that step avoids the doubt.

## Limits
An unsafe procedure can still exit with 0 in these ways. Most of them get no warning.

### Words that are missed or mismatched
- **A work verb that isn't listed** is missed, if some other step has one that is.
- **A longer verb hides a shorter one.** If "remove power" is an isolating verb, "Remove power cable
  cover" isn't work.
- **Matching is letter for letter.** "SCHWEISSEN" doesn't match "schweißen", nor the Turkish
  "DEĞİŞTİR" "değiştir", nor "re-" and "move" on two lines "remove". List those forms too.
- **A phrase can match part of a longer name.** "valve A" has no digit, so it's found in "valve A-2",
  and "V-1" is found in "V-1/B" and "V-1 B", unless the longer name is another source's phrase.
- **A range of tags names neither end.** The dash joins them, so "Unlock Q-1–Q-3" mentions neither
  "Q-1" nor "Q-3".
- **A misspelled source that has phrases of its own** is accepted, and doesn't get those of the
  `shared` entry that was meant.

### Meaning that words alone don't show
- **A step's verbs apply to every source that it names.** "Lock out the air and verify the ram"
  isolates and checks both.
- **Lettered items and bullets** stay part of their step, and share its verbs. So "a) Verify no
  voltage" below "Close the air valve" in one step checks the air.
- **A sub-step takes by its place, and not by its meaning.** "Verify that the door is shut" under
  "Lock out the air" checks the air.
- **Unlocking after a source's stretch** isn't seen, though work whose verb isn't listed may follow.
  Nor is any negating or unlocking whose words aren't under `undo`, or whose step neither names nor
  takes the source. An aside takes nothing, so "Unlock it" there isn't seen.

### Where a step begins and ends
- **Work before the first step** is taken for a title, and only gets a warning.
- **A heading with no blank line above it** joins the step above, and shares its verbs.
- **A mistyped label** does the same if it leaves no gap, as on the last step, or if the gap
  comes before a whole number and the steps don't count from 0 or 1.
- **A first step of 2 raises no doubt,** though step 1 may have been mistyped and taken for a title.
  Nor do whole numbers that are skipped after it.
- **A wrapped line** that begins "step 4 of the manual" or "25. Then" starts a new step. More often
  that skips a number or puts them out of order, and so is noticed.
- **A dotted number can be misread.** A wrapped "2.5 bar" starts a step if 2.5 comes next, and a
  wrapped "2.5 MPa" or "2.5" always does. So does a wrapped range with a space after its dash, such
  as "2.5- 3.0 bar", since that reads as the label "2.5-". A real label that doesn't come next joins
  the step above if it begins with 0 or its text is lowercase, as in "2.5 close the valve" after 2.3.
- **A page break acts as a blank line.** So a form feed between "reach" and "into" hides that verb, and
  the rest of the step is in no step unless it's indented.

### Where the audited text ends
- **Nothing at or below a `restore` heading is audited,** even if it's more work or another job whose
  numbers don't restart. A wrapped line that's only "restart" is a heading, if that's listed.
- **A second job passes unread below a return to service with no numbered steps,** even if it starts
  again at 1, since that's only the first restart.
- **A `restore` heading has to be the whole line.** "Restart the lathe", "Restart." and "Step 4 -
  Restart" don't equal "restart". What follows is then audited, or refused if its numbers restart.
- **A heading that's listed with its label, or written with Markdown's marks, is missed.** Listing
  "3. Restart" doesn't find that line, whose label is dropped. "## Restart" and `**Restart**` don't
  equal "restart".

## What's proved and what's tested
Four jobs are only tested: reading the plant file's JSON, splitting a procedure into steps, tidying
text and names, and finding every verb and phrase. The proofs rely on them, so a slip in one, such as
a missed work verb, could still pass an unsafe procedure. Printing the report is only tested too. Nor
is it proved that a good plant file is accepted, or that a good procedure is audited and not refused.

**Proved about shared phrases:**
- In a plant file that's accepted, each machine has just the sources that it lists, in its own order
  and spelling.
- Each source has exactly its own phrases and those of the entry with its name, if there's one. So
  its own never reach another machine.
- Giving the sources their shared phrases fails exactly when two entries have one name, or a source
  has neither `phrases` nor an entry. The refusal that follows, with its exit code, is only tested.

**Proved about the words:**
- Every listed verb and phrase is given to the search, under its own list or source.
- Each match that the search finds counts, unless an overlapping one takes its place by the rules in
  NOTES.md. That it only finds whole words, and no tag inside a longer one, is only tested.
- A step's own words verify after they isolate exactly when a verifying verb begins at or after an
  isolating one. A verb inside a mention or a longer verb doesn't count.
- Each mention lies inside one step's text, no two steps have the same number, and no two mentions
  overlap. So the same words never count for two sources.
- No two sources of a machine have the same phrase, whether it's their own or an entry's, in a plant
  file that's accepted.

**Checked on every call:** each match's text equals the words that were searched for, ignoring case.
The program stops if it doesn't. From that check, it's proved that:
- A mention's text equals a phrase of the source that it's credited to, ignoring case.
- A step's own words only isolate, check, work or undo if its text has a verb from that list.

**Proved about outlines:**
- A sub-step takes exactly the sources and verbs that the three rules under [Sub-steps](#sub-steps)
  give it, and nothing from a step that isn't over it.
- Only lines above the return-to-service heading are audited. Finding that heading is only tested.

**Proved about the results:**
- Every source of an audited machine gets a result. Its isolation, its check and the first work step
  are those that [Procedures](#procedures) defines.
- A source is flagged exactly when its isolation or its check is absent, or is numbered at or after
  the first work step.
- A source passes exactly when some step checks it, that step or an earlier one isolates it, and no
  step up to and including that check is a work step. If one step does both, it has to verify after
  it isolates. Doubts play no part in this.
- A machine is in doubt exactly when one of the four cases under [Doubts](#doubts) holds. Where an
  aside lies among the steps is only tested, and so is the list of doubts in the report.
- The table is built with a row for each source, under its own name, which says "ok" exactly when
  the source isn't flagged. The step numbers that it shows are only tested.
- An audit exits with 0 only if every machine was audited from its own file, every source passes, no
  machine is in doubt, and printing didn't fail.
- Exit code 0 also means that no audited text has an `undo` verb for a source within that source's
  stretch, whether it's a step or an aside. Finding the step above an aside is only tested.
- The rule that picks the exit code gives 2 if a machine wasn't audited, or else 1 if a source is
  flagged, or else 4 if a machine is in doubt, or else 0. That the program exits with the code that
  was picked is only tested.

**Only tested:**

| What | How |
|-|-|
| That every verb and phrase is found, and only as whole words | Against a slow model, on drawn verbs, phrases and steps. Examples cover long lists, other alphabets and combining marks. |
| That a tag isn't found in a longer one | On drawn characters to each side of it, and examples. |
| Where steps begin and end, that each line is in exactly one step or aside, and line numbers | Against a slow model, on drawn procedures. |
| Which dotted numbers are labels, how lists are numbered, and which numbers are out of order | Against a slow model, on drawn outlines. |
| Which line is a return-to-service heading, and the numbers below it | Examples, drawn procedures with drawn text below the heading, and a slow model on drawn outlines. |
| The printed report, its cited steps, doubts, warnings and totals, and the exit codes 1, 2 and 4 for a whole plant | All the output, against a slow model's, on drawn plants, with and without shared entries. |
| Tidying of spaces, accents, quotes, ligatures, hyphens and invisible characters | Examples, drawn text, and steps that wrap at drawn places. |
| Reading the plant file, and its other refusals | Examples. |
| That a procedure's name can't lead out of the folder | The built program, on real links. |
| Exit code 3 | The built program, on a full device. |
| Size | The built program, on six plants of 2,001 machines, each with a procedure of about 100,000 audited steps. Each takes about a second, and [test/large.sh](test/large.sh) describes them. |

## The code
src/main.stet reads the files and prints. Five folders of src/ are layers, which can't reach any file.

| Layer | What it does |
|-|-|
| `wording` | It tidies text, so that what reads the same is the same. |
| `plant` | It reads the plant file, and fills in its shared phrases. |
| `steps` | It splits a procedure. `lines` tidies the lines, `outline` numbers them by their `labels` and finds the return to service, and `steps` groups them into steps and asides. |
| `checking` | It judges a procedure. `search` finds the verbs and phrases, `taking` decides what sub-steps take, and `audit` decides the flags. `review` gathers the `doubts` and `warnings`, and `stretch` says where a source has to stay isolated. |
| `report` | It words the result. |

A module's tests are beside it. src/main.tests and src/end_to_end/ run the whole command on a simulated
machine, with a file for each group of rules, and the scripts in test/ run the built program. To check
a change, run `stet prove --thorough` and then `stet test --thorough --scripts`.
