// Writes the rule file and the server-only list. README.md shows both.
import json
import printf
import ./causes { Trail }
import ./check { passes }
import ./findings { Finding }
import ./form { World }
import ./notation { Node, is_true }
import ./summary { Kind }

// `form` is the name of the Go type that the validator checks, if it has one.
pub data Report { validator: Text, form: Text?, findings: List<Finding> }

// A line of the rule file, and an entry of the server-only list.
pub data Rule { kind: Kind, field: Text, check: Node, message: Text, source: Trail }
pub data Entry { source: Trail, message: Text, reason: Text }

spec fn is_rule_for(rule: Rule, finding: Finding) -> Bool {
  finding.verdict is :extracted(check)
    and rule.source == finding.trail
    and every world: World { is_true(rule.check, world) == passes(check, world) }
}

pub fn Report.rules(self) -> List<Rule> {
  claim every rule in result {
    any finding in @findings { is_rule_for(rule, finding) }
  }

  claim every finding in @findings {
    if finding.verdict is :extracted(_) {
      any rule in result { is_rule_for(rule, finding) }
    }
  }

  @findings.filter_map(finding => rule_for(finding))
}

fn rule_for(finding: Finding) -> Rule? {
  claim if result is some(rule) {
    is_rule_for(rule, finding)
  } else {
    finding.verdict is :server_only(_)
  }

  :extracted(check) = finding.verdict else return none
  Rule {
    kind: summary.kind_of(check),
    field: summary.field_of(check),
    check: notation.written(check),
    message: finding.message,
    source: finding.trail,
  }
}

pub fn Report.server_only(self) -> List<Entry> {
  claim every finding in @findings {
    if finding.verdict is :server_only(_) {
      any entry in result { entry.source == finding.trail }
    }
  }

  @findings.filter_map(finding => {
    :server_only(reason) = finding.verdict else return none
    Entry { source: finding.trail, message: finding.message, reason }
  })
}

// Tablets that only know version 1 can't check formats.
pub fn rule_file(reports: [Report], has_formats: Bool = false) -> Text {
  var validators = List<Text>()
  for report in reports {
    form = report.form else continue
    rules = report.rules().map(rule => rule.json())
    head = "\"validator\":{json.quote(report.validator)},\"form\":{json.quote(form)}"
    validators.push("\{{head},\"rules\":{one_per_line(rules)}}")
  }

  version = if has_formats { 2 } else { 1 }
  "\{\"version\":{version},\"validators\":{one_per_line(validators)}}\n"
}

pub fn server_only_list(reports: [Report]) -> Text {
  var lines = List<Text>()
  for report in reports {
    lines.push(report.tally())
    for entry in report.server_only() {
      lines.push("  {labels(entry.source).join(" > ")}: {entry.message}")
      lines.push("    {entry.reason}")
    }
  }

  lines.map(line => "{printf.replace_control_chars(line.replace("\n", " "))}\n").join("")
}

pub fn Report.tally(self) -> Text {
  extracted = @findings.count(finding => finding.verdict is :extracted(_))
  "{@validator}: {extracted} extracted, {@findings.size - extracted} server-only"
}

fn labels(trail: Trail) -> List<Text> {
  claim every place in trail { result.has(place.label()) }

  var labels = List<Text>()
  for place in trail { labels.push_unique(place.label()) }
  labels
}

fn Rule.json(self) -> Text {
  members = [
    "\"kind\":\"{@kind.name}\"",
    "\"field\":{json.quote(@field)}",
    "\"check\":{@check.json()}",
    "\"message\":{json.quote(@message)}",
    "\"source\":{json.encode(labels(@source))}",
  ]

  "\{{members.join(",")}}"
}

fn one_per_line(items: [Text]) -> Text {
  if items.is_empty() { "[]" } else { "[\n{items.join(",\n")}\n]" }
}
