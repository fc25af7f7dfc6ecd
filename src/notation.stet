// The JSON in which a tablet gets a check, and what docs/rule-file.md says that it means.
import json
import ./check { Check, passes }
import ./form {
  Constant, Order, Term, Test, Time, World, is_below, is_match, nanoseconds, value_of,
}

pub type Node = constant(Constant) | flag(Bool) | list(List<Node>)

// The next five functions are that page's table, as a tablet follows it. They share nothing with
// the code that writes a check. JSON that isn't in the table is never true.

spec fn term_in(node: Node) -> Term? {
  match node {
    :constant(constant) => :literal(constant)
    :list([:constant(:text(name)), operand]) => match (name, operand) {
      ("text", :constant(:text(path))) => :text(path)
      ("number", :constant(:text(path))) => :number(path)
      ("count", :constant(:text(path))) => :count(path)
      ("bytes", _) => :bytes(try term_in(operand))
      ("chars", _) => :characters(try term_in(operand))
      ("trim", _) => :trimmed(try term_in(operand))
      else => none
    }
    else => none
  }
}

spec fn time_in(node: Node) -> Time? {
  :list([:constant(:text(name)), operand]) = node else return none
  match (name, operand) {
    ("time", :constant(:text(path))) => :field(path)
    ("date", _) => :date(try term_in(operand))
    else => none
  }
}

spec fn compares_times(name: Str, a: Int, b: Int) -> Bool {
  match name {
    "before" => a < b
    "not before" => a >= b
    "after" => a > b
    "not after" => a <= b
    "same time" => a == b
    "not same time" => a != b
    else => false
  }
}

// JSON has no NaN, so `>=` is the opposite of `<`.
spec fn compares(name: Str, first: Node, second: Node, world: World) -> Bool {
  if time_in(first) is some(one) and time_in(second) is some(other) {
    return compares_times(name, nanoseconds(one, world), nanoseconds(other, world))
  }

  left = term_in(first) else return false
  a = value_of(left, world)
  if second is :list(choices) and name is "in" | "not in" {
    return (name == "in") == choices.has(:constant(a))
  }

  if second is :constant(:text(pattern)) and name is "matches" | "not matches" {
    return (name == "matches") == is_match(a, pattern, world)
  }

  right = term_in(second) else return false
  b = value_of(right, world)
  match name {
    "=" => a == b
    "!=" => a != b
    "<" => is_below(a, b)
    ">" => is_below(b, a)
    "<=" => not is_below(b, a)
    ">=" => not is_below(a, b)
    else => false
  }
}

pub spec fn is_true(node: Node, world: World) -> Bool {
  if node is :flag(value) { return value }
  :list(parts) = node else return false
  [:constant(:text(name)), ..] = parts else return false
  match (name, parts) {
    ("and", _) => every i in 1..parts.size { is_true(parts[i], world) }
    ("or", _) => any i in 1..parts.size { is_true(parts[i], world) }
    ("if", [_, condition, check]) => not is_true(condition, world) or is_true(check, world)
    ("each", [_, :constant(:text(path)), check]) => world.items.get(path) is not some(items)
      or every item in items { is_true(check, item) }
    ("some", [_, :constant(:text(path)), check]) => world.items.get(path) is some(items)
      and any item in items { is_true(check, item) }
    ("on", [_, :constant(:text(path))]) => world.true_fields.has(path)
    ("off", [_, :constant(:text(path))]) => not world.true_fields.has(path)
    ("set", [_, :constant(:text(path))]) => world.set_fields.has(path)
    ("unset", [_, :constant(:text(path))]) => not world.set_fields.has(path)
    (_, [_, first, second]) => compares(name, first, second, world)
    else => false
  }
}

pub fn written(check: Check) -> Node {
  claim every world: World { is_true(result, world) == passes(check, world) }

  match check {
    :fixed(value) => :flag(value)
    :test(test, expected) => written_test(test, expected)
    :among(term, choices, expected) => written_choices(term, choices, expected)
    :both(_, _) => :list([text("and")] + all_of(check))
    :either(_, _) => :list([text("or")] + one_of(check))
    :when(guard, then) => :list([text("if"), written(guard), written(then)])
    :some_item(list, inner) => :list([text("some"), text(list), written(inner)])
    :each_item(list, inner) => :list([text("each"), text(list), written(inner)])
  }
}

fn text(text: Str) -> Node { :constant(:text(text)) }

fn all_of(check: Check) -> List<Node> {
  claim every world: World {
    (every node in result { is_true(node, world) }) == passes(check, world)
  }

  if check is :both(a, b) { all_of(a) + all_of(b) } else { [written(check)] }
}

fn one_of(check: Check) -> List<Node> {
  claim every world: World {
    (any node in result { is_true(node, world) }) == passes(check, world)
  }

  if check is :either(a, b) { one_of(a) + one_of(b) } else { [written(check)] }
}

fn written_test(test: Test, expected: Bool) -> Node {
  claim every world: World {
    is_true(result, world) == (form.is_met(test, world) == expected)
  }

  match test {
    :is_true(path) => :list([text(if expected { "on" } else { "off" }), text(path)])
    :is_set(path) => :list([text(if expected { "set" } else { "unset" }), text(path)])
    :same(a, b) => comparison(if expected { "=" } else { "!=" }, a, b)
    :less(a, b) if a is :literal(_) => comparison(if expected { ">" } else { "<=" }, b, a)
    :less(a, b) => comparison(if expected { "<" } else { ">=" }, a, b)
    :matches(term, pattern) => {
      comparison(if expected { "matches" } else { "not matches" }, term, :literal(:text(pattern)))
    }
    :ordered(a, order, b) =>
      :list([text(name_of(order, expected)), written_time(a), written_time(b)])
  }
}

table name_of(order: Order, expected: Bool) -> Str {
  :before | true  => "before"
  :before | false => "not before"
  :after  | true  => "after"
  :after  | false => "not after"
  :same   | true  => "same time"
  :same   | false => "not same time"
}

fn written_time(time: Time) -> Node {
  claim time_in(result) == time

  match time {
    :field(path) => :list([text("time"), text(path)])
    :date(term) => :list([text("date"), written_term(term)])
  }
}

fn written_choices(term: Term, choices: [Constant], expected: Bool) -> Node {
  claim every world: World {
    is_true(result, world) == (form.is_among(term, choices, world) == expected)
  }

  if choices is [choice] {
    return comparison(if expected { "=" } else { "!=" }, term, :literal(choice))
  }

  listed: Node = :list(choices.map(choice => :constant(choice)))
  :list([text(if expected { "in" } else { "not in" }), written_term(term), listed])
}

fn comparison(name: Str, a: Term, b: Term) -> Node {
  :list([text(name), written_term(a), written_term(b)])
}

fn written_term(term: Term) -> Node {
  claim term_in(result) == term

  match term {
    :literal(constant) => :constant(constant)
    :text(path) => :list([text("text"), text(path)])
    :number(path) => :list([text("number"), text(path)])
    :count(path) => :list([text("count"), text(path)])
    :bytes(inner) => :list([text("bytes"), written_term(inner)])
    :characters(inner) => :list([text("chars"), written_term(inner)])
    :trimmed(inner) => :list([text("trim"), written_term(inner)])
  }
}

pub fn Node.json(self) -> Text {
  match self {
    :constant(:text(contents)) => json.quote(contents)
    :constant(:number(digits)) => digits
    :flag(value) => "{value}"
    :list(items) => "[{items.map(item => item.json()).join(",")}]"
  }
}
