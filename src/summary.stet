// Labels a rule with its kind and its field, so that a tablet can show it in the right place. The
// labels have no say in whether a form passes.
import ./check { Check }
import ./form { Term, Time, zero_time }

pub type Kind = required | range | choice | format | other

// What a rule asks for, once its conditions are met.
fn demand(rule: Check) -> read Check {
  match rule {
    // A text that has to have a shape, unless it's empty or has some other value.
    :when(:test(:matches(text, _), false), :among(same, _, true)) if text == same => rule
    :when(_, then) | :each_item(_, then) => demand(then)
    else => rule
  }
}

pub fn kind_of(rule: Check) -> Kind {
  if shaped_field(rule) is none { kind_of_demand(demand(rule)) } else { :format }
}

pub fn field_of(rule: Check) -> Text { shaped_field(rule) else first_field(rule) }

// The field whose shape a rule demands. A match that comes before a test of another field is just
// a condition, as when the limit on a note depends on the kind in any case.
fn shaped_field(rule: Check) -> Text? {
  var tests = List<Check>()
  add_tests(demand(rule), edit tests)
  at = try tests.find_last_where(test => test is :test(:matches(_, _), _))
  field = first_field(tests[at])
  if tests[at..].all(test => first_field(test) == field) { field } else { none }
}

fn add_tests(check: Check, edit tests: List<Check>) {
  (:both(a, b) | :either(a, b) | :when(a, b)) = check else return tests.push(copy check)
  add_tests(a, edit tests)
  add_tests(b, edit tests)
}

fn kind_of_demand(check: Check) -> Kind {
  match check {
    :test(:is_set(_) | :is_true(_), true) => :required
    :among(_, [:text("") | :number("0")], false) => :required
    :test(:less(:literal(:number("0")), size), true) if is_size(size) => :required
    :test(:less(size, :literal(:number("1"))), false) if is_size(size) => :required
    :test(:ordered(a, :same, b), false) if a == zero_time() or b == zero_time() => :required
    :test(:less(:literal(_), _) | :less(_, :literal(_)), _) => :range
    :among(term, [_], true) if is_size(term) => :range
    :among(_, _, true) => :choice
    :both(a, b) if first_field(a) == first_field(b) =>
      combined(kind_of_demand(a), kind_of_demand(b))
    else => :other
  }
}

table combined(a: Kind, b: Kind) -> Kind {
  :required           | :required           => :required
  :required or :range | :required or :range => :range
  _                   | _                   => :other
}

fn is_size(term: Term) -> Bool { term is :count(_) | :bytes(_) | :characters(_) }

// The first field that a rule asks something of, or "" if it's about the form as a whole.
fn first_field(rule: Check) -> Text {
  match rule {
    :fixed(_) => ""
    :test(:is_true(path) | :is_set(path), _) => path
    :test(:same(a, b) | :less(a, b), _) => field_in(if a is :literal(_) { b } else { a })
    :test(:ordered(a, _, b), _) => field_with(if a is :date(:literal(_)) { b } else { a })
    :among(term, _, _) | :test(:matches(term, _), _) => field_in(term)
    :both(inner, _) | :either(inner, _) | :when(_, inner) => first_field(inner)
    :each_item(list, :fixed(_)) | :some_item(list, _) => list
    :each_item(_, inner) => first_field(inner)
  }
}

fn field_with(time: Time) -> Text {
  match time {
    :field(path) => path
    :date(text) => field_in(text)
  }
}

fn field_in(term: Term) -> Text {
  match term {
    :literal(_) => ""
    :text(path) | :number(path) | :count(path) => path
    :bytes(inner) | :characters(inner) | :trimmed(inner) => field_in(inner)
  }
}
