import ./check { Check }
import ./pieces { line }

fn has_note() -> Check { :among(:trimmed(:text("items[].note")), [:text("")], false) }

fn report() -> Report {
  rule: Check = :each_item("items", :when(:test(:is_true("items[].failed"), true), has_note()))
  findings: List<Finding> = [
    Finding { trail: [line(3), line(9)], message: `say "why"`, verdict: :extracted(rule) },
    Finding { trail: [line(5), line(9)], message: "no\nsite", verdict: :server_only("needs db") },
  ]

  Report { validator: "forms.Validate", form: "forms.Visit", findings }
}

test "the rule file has a line for each rule" {
  expect rule_file([report()]).lines() == [
    `{"version":1,"validators":[`,
    `{"validator":"forms.Validate","form":"forms.Visit","rules":[`,
    `{"kind":"required","field":"items[].note","check":["each","items",["if",`
      + `["on","items[].failed"],["!=",["trim",["text","items[].note"]],""]]],`
      + `"message":"say \"why\"","source":["a.go:3","a.go:9"]}`,
    "]}",
    "]}",
  ]
}

test "the server-only list has the rest" {
  expect server_only_list([report()])
    == "forms.Validate: 1 extracted, 1 server-only\n  a.go:5 > a.go:9: no site\n    needs db\n"
}

// Findings with any words and file names. A rule asks for the field that has its message's name.
fn report_of(name: Text, made_from: [(Trail, Text, Bool)]) -> Report {
  findings = made_from.map(((trail, words, is_rule)) => Finding {
    trail,
    message: words,
    verdict: if is_rule { :extracted(:test(:is_set(words), true)) } else { :server_only(words) },
  })

  Report { validator: name, form: name, findings }
}

test "the rule file reads back as its rules" (name: Text, made_from: List<(Trail, Text, Bool)>) {
  one = report_of(name, made_from)
  file = json.parse(rule_file([one, one]))
  expect file.at("validators").items().count() == 2
  for validator in file.at("validators").items() {
    expect validator.at("validator").text() == name and validator.at("form").text() == name
    expect validator.at("rules").items().count() == made_from.count(each => each.2)
    for at, rule in one.rules() {
      saved = validator.at("rules").item(at)
      expect json.equals(saved.at("check").json(), rule.check.json())
      expect saved.at("field").text() == rule.field and saved.at("message").text() == rule.message
      expect saved.at("source").decode<List<Text>>() == labels(rule.source)
    }
  }
}

test "no words can add a line to the server-only list" (made_from: List<(Trail, Text, Bool)>) {
  lines = server_only_list([report_of("forms.Validate", made_from)]).lines()
  expect lines.size == 1 + 2 * made_from.count(each => not each.2)
  expect lines[1..].all(each => each.starts_with("  "))
}
