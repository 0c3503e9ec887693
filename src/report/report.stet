// Words the report: a section for each machine, and then the totals.
pub module

import plant { Machine }
import printf
import unicode
import checking/audit { Audit, Finding }
import checking/doubts { Doubt }
import checking/review { Review }
import checking/warnings { Warning }
import steps/numbers { Number }

pub type Outcome = audited(Review) | not_audited(reason: Text)

pub fn Outcome.is_in_doubt(self) -> Bool {
  claim result == (self is :audited(reviewed) and not doubts.is_beyond_doubt(reviewed.checked))

  self is :audited(reviewed) and not reviewed.doubts.is_empty()
}

pub fn section(machine: Machine, outcome: Outcome) -> Text {
  title = "{machine.name} ({machine.procedure})"
  caveat = if outcome.is_in_doubt() { ", IN DOUBT" } else { "" }
  paragraphs: List<List<Text>> = match outcome {
    :not_audited(reason) => [["{title}: NOT AUDITED: {reason}"]]
    :audited(reviewed) => [
      ["{title}: {flagged_share(reviewed.checked.findings)}{caveat}"],
      indented(findings_table(machine, reviewed.checked)),
      titled("Doubts", reviewed.doubts.map(doubt => explain_doubt(doubt, machine))),
      titled("Warnings", reviewed.warnings.map(warning => explain_warning(warning, machine))),
      titled("Mentions", mention_lines(machine, reviewed.checked)),
      titled("Steps cited", cited_steps(reviewed)),
      titled("Return to service", unaudited_lines(reviewed.checked)),
    ]
  }

  var text = ""
  for lines in paragraphs {
    // The names and steps are other people's text, which mustn't add lines or drive a terminal.
    for line in lines { text.add("{printf.replace_control_chars(line)}\n") }
    if not lines.is_empty() { text.add("\n") }
  }

  text
}

pub fn totals(outcomes: [Outcome]) -> Text {
  var findings = List<Finding>(), audited = 0, warned = 0
  for outcome in outcomes {
    if outcome is :audited(reviewed) {
      findings.extend(reviewed.checked.findings)
      audited += 1
      warned += reviewed.warnings.size
    }
  }

  machines = outcomes.size.with_noun("machine", "machines")
  in_doubt = outcomes.count(outcome => outcome.is_in_doubt())
  var text = "Total: {audited.with_commas()} of {machines} audited, {flagged_share(findings)}"
  if warned > 0 { text.add(", {warned.with_noun("warning", "warnings")}") }
  if in_doubt > 0 {
    text.add(", {in_doubt.with_noun("machine", "machines")} in doubt")
  }

  "{text}\n"
}

fn flagged_share(findings: [Finding]) -> Text {
  flagged = findings.count(finding => finding.is_flagged())
  "{flagged.with_commas()} of {findings.size.with_noun("source", "sources")} flagged"
}

fn findings_table(machine: Machine, checked: Audit) -> List<Text> {
  unicode.format_table(findings_rows(machine, checked), []).lines().map(line => "{line}")
}

fn findings_rows(machine: Machine, checked: Audit) -> List<List<Text>> {
  // Below the heading, each source has a row under its own name, which says "ok" exactly when that
  // source isn't flagged.
  claim result.size == checked.findings.size + 1
  claim every source, finding in checked.findings {
    result[source + 1] is [name, isolation, check, first_work, verdict_cell]
      and name == machine.sources[source].name
      and isolation == step_cell(finding.isolation)
      and check == step_cell(finding.check)
      and first_work == step_cell(finding.first_work)
      and (verdict_cell == "ok") == not finding.is_flagged()
  }

  var rows: List<List<Text>> = [["Source", "Isolation", "Zero check", "First work", "Result"]]
  for source, finding in checked.findings {
    rows.push([
      machine.sources[source].name,
      step_cell(finding.isolation),
      step_cell(finding.check),
      step_cell(finding.first_work),
      verdict(finding),
    ])
  }

  rows
}

fn step_cell(step: Number?) -> Text {
  if step is some(number) { "step {number}" } else { "none" }
}

fn verdict(finding: Finding) -> Text {
  claim if finding.is_flagged() { result.starts_with("FLAGGED: ") } else { result == "ok" }

  if not finding.is_flagged() { return "ok" }

  var reasons = List<Text>()
  for (name, step) in [("isolation", finding.isolation), ("check", finding.check)] {
    match finding.timing(step) {
      :in_time => {}
      :absent => reasons.push("{name} missing")
      :late => reasons.push("{name} too late")
    }
  }

  "FLAGGED: {reasons.join(", ")}"
}

fn explain_doubt(doubt: Doubt, machine: Machine) -> Text {
  match doubt {
    :no_work_step => "No step has a work verb, so nothing could be found to be too late."
    :work_in_aside(line) => explain_work_in_aside(line)
    :skip(number, previous) => "Step {number} follows step {previous}, so a label may be missing."
    :undone(source, number) =>
      "Step {number} may undo the isolation of {machine.sources[source].name}."
    :undone_in_aside(source, line) =>
      "The text at line {line} may undo the isolation of {machine.sources[source].name}."
  }
}

fn explain_warning(warning: Warning, machine: Machine) -> Text {
  match warning {
    :work_in_aside(line) => explain_work_in_aside(line)
    :mixed_step(number) =>
      "Step {number} is taken to both isolate and check every source that it names."
    :early_check(source, number) =>
      "Step {number} checks {machine.sources[source].name} before it's isolated, so doesn't count."
  }
}

fn explain_work_in_aside(line: Int) -> Text {
  "The text at line {line} has a work verb, but is in no step."
}

fn mention_lines(machine: Machine, checked: Audit) -> List<Text> {
  var by_source = List.filled(machine.sources.size, List<Text>())
  for step in checked.steps {
    for mention in step.marks.mentions {
      by_source[mention.source].push(
        "step {step.number} \"{step.text[mention.start..mention.end]}\""
      )
    }
  }

  var lines = List<Text>()
  for source, mentions in by_source {
    listed: Text = if mentions.is_empty() {
      "not mentioned in any step"
    } else {
      mentions.join(", ")
    }

    lines.push("{machine.sources[source].name}: {listed}")
  }

  lines
}

// Matching words can't tell what a step means, so the auditor gets to read those that matter.
fn cited_steps(reviewed: Review) -> List<Text> {
  checked = reviewed.checked
  var cited = checked.cited_numbers()
  for doubt in reviewed.doubts {
    if doubt is :undone(_, number) { cited.add(number) }
  }

  // A sub-step may make no sense without the steps over it, which have to be read too.
  for step in reverse checked.steps {
    if cited.has(step.number) and step.over.last() is some(at) {
      cited.add(checked.steps[at].number)
    }
  }

  checked.steps.filter(step => cited.has(step.number)).map(step => "{step.number}. {step.text}")
}

fn unaudited_lines(checked: Audit) -> List<Text> {
  if checked.restore_line is some(line) { ["Line {line} onward isn't audited."] } else { [] }
}

fn titled(title: Str, lines: [Text]) -> List<Text> {
  if lines.is_empty() { [] } else { indented(["{title}"] + indented(lines)) }
}

fn indented(lines: [Text]) -> List<Text> { lines.map(line => "  {line}") }
