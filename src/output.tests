import ./place { Place }

fn line(number: Int) -> Place { Place { file: "a.go", line: number, column: 1 } }
fn has_note() -> Check { :among(:trimmed(:text("items[].note")), [:text("")], false) }

fn report() -> Report {
  rule: Check = :each_item("items", :when(:test(:is_true("items[].failed"), true), has_note()))
  findings: List<Finding> = [
    Finding { trail: [line(3), line(9)], message: `say "why"`, verdict: :extracted(rule) },
    Finding { trail: [line(5), line(9)], message: "no\nsite", verdict: :server_only("needs db") },
  ]

  Report { validator: "forms.Validate", form: "forms.Visit", findings }
}

test "the rule file has a line for each rule" {
  expect rule_file([report()]).lines() == [
    `{"version":1,"validators":[`,
    `{"validator":"forms.Validate","form":"forms.Visit","rules":[`,
    `{"kind":"required","field":"items[].note","check":["each","items",["if",`
      + `["on","items[].failed"],["!=",["trim",["text","items[].note"]],""]]],`
      + `"message":"say \"why\"","source":["a.go:3","a.go:9"]}`,
    "]}",
    "]}",
  ]
}

test "the server-only list has the rest" {
  expect server_only_list([report()])
    == "forms.Validate: 1 extracted, 1 server-only\n  a.go:5 > a.go:9: no site\n    needs db\n"
}

test "a comparison is written with its field first" {
  (five, score): (Term, Term) = (:literal(:number("5")), :number("score"))
  expect check_json(:test(:less(score, five), true)) == `["<",["number","score"],5]`
  expect check_json(:test(:less(score, five), false)) == `[">=",["number","score"],5]`
  expect check_json(:test(:less(five, score), true)) == `[">",["number","score"],5]`
  expect check_json(:test(:less(five, score), false)) == `["<=",["number","score"],5]`
}

test "any check is written as valid JSON" (text: Text, expected: Bool) {
  check: Check = :each_item(text, :among(:text(text), [:text(text), :text("")], expected))
  expect json.parse(check_json(check)).root().item(1).text() == text
}
