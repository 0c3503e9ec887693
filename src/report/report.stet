// Words the report: a section for each machine, and then the totals.
pub module

import plant { Machine }
import printf
import unicode
import checking/audit { Audit, Finding }

pub type Outcome = audited(Audit) | not_audited(reason: Text)

pub fn section(machine: Machine, outcome: Outcome) -> Text {
  title = "{machine.name} ({machine.procedure})"
  paragraphs: List<List<Text>> = match outcome {
    :not_audited(reason) => [["{title}: NOT AUDITED: {reason}"]]
    :audited(checked) => [
      ["{title}: {flagged_share(checked.findings)}"],
      indented(findings_table(machine, checked)),
      titled("Mentions", mention_lines(machine, checked)),
      titled("Steps cited", cited_steps(checked)),
    ]
  }

  var text = ""
  for lines in paragraphs {
    // The names and steps are other people's text, which mustn't add lines or drive a terminal.
    for line in lines { text.add("{printf.replace_control_chars(line)}\n") }
    if not lines.is_empty() { text.add("\n") }
  }

  text
}

pub fn totals(outcomes: [Outcome]) -> Text {
  var findings = List<Finding>(), audited = 0
  for outcome in outcomes {
    if outcome is :audited(checked) {
      findings.extend(checked.findings)
      audited += 1
    }
  }

  machines = outcomes.size.with_noun("machine", "machines")
  "Total: {audited} of {machines} audited, {flagged_share(findings)}\n"
}

fn flagged_share(findings: [Finding]) -> Text {
  flagged = findings.count(finding => finding.is_flagged())
  "{flagged} of {findings.size.with_noun("source", "sources")} flagged"
}

fn findings_table(machine: Machine, checked: Audit) -> List<Text> {
  var rows: List<List<Text>> = [["Source", "Isolation", "Zero check", "First work", "Result"]]
  for source, finding in checked.findings {
    rows.push([
      machine.sources[source].name,
      step_cell(finding.isolation),
      step_cell(finding.check),
      step_cell(finding.first_work),
      verdict(finding),
    ])
  }

  unicode.format_table(rows, []).lines().map(line => "{line}")
}

fn step_cell(step: Int?) -> Text {
  if step is some(number) { "step {number}" } else { "none" }
}

fn verdict(finding: Finding) -> Text {
  if not finding.is_flagged() { return "ok" }

  var reasons = List<Text>()
  for (name, step) in [("isolation", finding.isolation), ("check", finding.check)] {
    match finding.timing(step) {
      :in_time => {}
      :absent => reasons.push("{name} missing")
      :late => reasons.push("{name} too late")
    }
  }

  "FLAGGED: {reasons.join(", ")}"
}

fn mention_lines(machine: Machine, checked: Audit) -> List<Text> {
  var by_source = List.filled(machine.sources.size, List<Text>())
  for step in checked.steps {
    for mention in step.marks.mentions {
      by_source[mention.source].push(
        "step {step.number} \"{step.text[mention.start..mention.end]}\""
      )
    }
  }

  var lines = List<Text>()
  for source, mentions in by_source {
    listed: Text = if mentions.is_empty() { "never mentioned" } else { mentions.join(", ") }
    lines.push("{machine.sources[source].name}: {listed}")
  }

  lines
}

// Matching words can't tell "lock out" from "do not lock out", so the auditor gets to read them.
fn cited_steps(checked: Audit) -> List<Text> {
  var cited = Set<Int>()
  for finding in checked.findings {
    for step in [finding.isolation, finding.check, finding.first_work] {
      if step is some(number) { cited.add(number) }
    }
  }

  checked.steps.filter(step => cited.has(step.number)).map(step => "{step.number}. {step.text}")
}

fn titled(title: Str, lines: [Text]) -> List<Text> {
  if lines.is_empty() { [] } else { indented(["{title}"] + indented(lines)) }
}

fn indented(lines: [Text]) -> List<Text> { lines.map(line => "  {line}") }
