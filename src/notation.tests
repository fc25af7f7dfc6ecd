fn check_json(check: Check) -> Text { written(check).json() }

test "a comparison is written with its field first" {
  (five, score): (Term, Term) = (:literal(:number("5")), :number("score"))
  expect check_json(:test(:less(score, five), true)) == `["<",["number","score"],5]`
  expect check_json(:test(:less(score, five), false)) == `[">=",["number","score"],5]`
  expect check_json(:test(:less(five, score), true)) == `[">",["number","score"],5]`
  expect check_json(:test(:less(five, score), false)) == `["<=",["number","score"],5]`
}

test "any check is written as valid JSON" (text: Text, expected: Bool) {
  check: Check = :each_item(text, :among(:text(text), [:text(text), :text("")], expected))
  expect json.parse(check_json(check)).root().item(1).text() == text
}

// Go only hands over numbers as decimals, so each generated one becomes a decimal of its size.
fn with_decimals(node: Node) -> Node {
  match node {
    :constant(:number(digits)) => :constant(:number("{digits.size - 2}.5"))
    :list(items) => :list(items.map(item => with_decimals(item)))
    :constant(:text(_)) | :flag(_) => node
  }
}

fn read_back(parsed: json.Node) -> Node {
  match parsed.value() {
    :text(contents) => text(contents)
    :number(digits) => :constant(:number(digits))
    :bool(value) => :flag(value)
    :list(items) => :list(items.map(item => read_back(item)))
    else => panic("a check has no other JSON")
  }
}

test "a check's text reads back as the tree that the proofs are about" (check: Check) {
  node = with_decimals(written(check))
  expect read_back(json.parse(node.json()).root()) == node
}
