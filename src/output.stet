// Writes the rule file and the server-only list. README.md describes both.
import json
import printf
import ./causes { Trail }
import ./check { Check }
import ./findings { Finding }
import ./form { Constant, Term, Test }
import ./summary

// `form` is the name of the Go type that the validator checks, if it has one.
pub data Report { validator: Text, form: Text?, findings: List<Finding> }

pub fn rule_file(reports: [Report]) -> Text {
  var validators = List<Text>()
  for report in reports {
    form = report.form else continue
    rules = report.findings.filter_map(finding => rule_entry(finding))
    head = "\"validator\":{json.quote(report.validator)},\"form\":{json.quote(form)}"
    validators.push("\{{head},\"rules\":{one_per_line(rules)}}")
  }

  "\{\"version\":1,\"validators\":{one_per_line(validators)}}\n"
}

pub fn server_only_list(reports: [Report]) -> Text {
  var lines = List<Text>()
  for report in reports {
    lines.push(report.tally())
    for finding in report.findings {
      :server_only(reason) = finding.verdict else continue
      lines.push("  {labels(finding.trail).join(" > ")}: {finding.message}")
      lines.push("    {reason}")
    }
  }

  lines.map(line => "{printf.replace_control_chars(line.replace("\n", " "))}\n").join("")
}

pub fn Report.tally(self) -> Text {
  extracted = @findings.count(finding => finding.verdict is :extracted(_))
  "{@validator}: {extracted} extracted, {@findings.size - extracted} server-only"
}

fn labels(trail: Trail) -> List<Text> {
  var labels = List<Text>()
  for place in trail { labels.push_unique(place.label()) }
  labels
}

fn rule_entry(finding: Finding) -> Text? {
  :extracted(rule) = finding.verdict else return none
  members = [
    "\"kind\":\"{summary.kind_of(rule).name}\"",
    "\"field\":{json.quote(summary.field_of(rule))}",
    "\"check\":{check_json(rule)}",
    "\"message\":{json.quote(finding.message)}",
    "\"source\":{json.encode(labels(finding.trail))}",
  ]

  "\{{members.join(",")}}"
}

fn one_per_line(items: [Text]) -> Text {
  if items.is_empty() { "[]" } else { "[\n{items.join(",\n")}\n]" }
}

fn operation(name: Str, operands: [Text]) -> Text { "[\"{name}\",{operands.join(",")}]" }

pub fn check_json(check: Check) -> Text {
  match check {
    :fixed(value) => "{value}"
    :test(test, expected) => test_json(test, expected)
    :among(term, [choice], expected) => {
      operation(if expected { "=" } else { "!=" }, [term_json(term), constant_json(choice)])
    }
    :among(term, choices, expected) => {
      listed = choices.map(choice => constant_json(choice)).join(",")
      operation(if expected { "in" } else { "not in" }, [term_json(term), "[{listed}]"])
    }
    :both(_, _) => operation("and", all_of(check))
    :either(_, _) => operation("or", one_of(check))
    :when(guard, then) => operation("if", [check_json(guard), check_json(then)])
    :some_item(list, inner) => operation("some", [json.quote(list), check_json(inner)])
    :each_item(list, inner) => operation("each", [json.quote(list), check_json(inner)])
  }
}

fn all_of(check: Check) -> List<Text> {
  if check is :both(a, b) { all_of(a) + all_of(b) } else { [check_json(check)] }
}

fn one_of(check: Check) -> List<Text> {
  if check is :either(a, b) { one_of(a) + one_of(b) } else { [check_json(check)] }
}

// JSON has no NaN, so the opposite of `<` is `>=`.
fn test_json(test: Test, expected: Bool) -> Text {
  match test {
    :is_true(path) => operation(if expected { "on" } else { "off" }, [json.quote(path)])
    :is_set(path) => operation(if expected { "set" } else { "unset" }, [json.quote(path)])
    :same(a, b) => operation(if expected { "=" } else { "!=" }, [term_json(a), term_json(b)])
    :less(a, b) if a is :literal(_) => {
      operation(if expected { ">" } else { "<=" }, [term_json(b), term_json(a)])
    }
    :less(a, b) => operation(if expected { "<" } else { ">=" }, [term_json(a), term_json(b)])
  }
}

fn term_json(term: Term) -> Text {
  match term {
    :literal(constant) => constant_json(constant)
    :text(path) => operation("text", [json.quote(path)])
    :number(path) => operation("number", [json.quote(path)])
    :count(path) => operation("count", [json.quote(path)])
    :bytes(inner) => operation("bytes", [term_json(inner)])
    :characters(inner) => operation("chars", [term_json(inner)])
    :trimmed(inner) => operation("trim", [term_json(inner)])
  }
}

fn constant_json(constant: Constant) -> Text {
  match constant {
    :text(text) => json.quote(text)
    :number(digits) => digits
  }
}
