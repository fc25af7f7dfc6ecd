// Labels a rule with its kind and its field, so that a tablet can show it in the right place. The
// labels have no say in whether a form passes.
import ./check { Check }
import ./form { Term, Time, zero_time }

pub type Kind = required | range | choice | format | other

// What a rule asks for, once its conditions are met.
fn demand(rule: Check) -> read Check {
  match rule {
    // A text that has to have a shape, unless it's empty or has some other value.
    :when(:test(:matches(text, _), false), :among(same, _, true)) if text == same => rule
    :when(_, then) | :each_item(_, then) => demand(then)
    else => rule
  }
}

pub fn kind_of(rule: Check) -> Kind {
  if blank_field(rule) is not none { return :required }
  if shaped_field(rule) is none { kind_of_demand(demand(rule)) } else { :format }
}

pub fn field_of(rule: Check) -> Text {
  blank_field(rule) else shaped_field(rule) else first_field(rule)
}

// The field that a rule requires, where its condition is written last: `site == "" && !draft`.
fn blank_field(rule: Check) -> Text? {
  if not is_switch(demand(rule)) { return none }
  [blank] = conditions_of(rule).filter(part => says_blank(part)) else return none
  first_field(blank)
}

// Whether a demand comes from testing a tick box, or that a field is a text that isn't empty.
fn is_switch(check: Check) -> Bool {
  match check {
    :test(:is_true(_), _) => true
    :both(:test(:is_set(path), true), :test(:is_true(same), _)) => path == same
    :among(_, [:text(text)], false) => not text.is_empty()
    else => false
  }
}

// The parts that all have to hold for a rule to make its demand.
fn conditions_of(rule: Check) -> List<Check> {
  match rule {
    :when(guard, then) => parts_of(guard) + conditions_of(then)
    :each_item(_, then) => conditions_of(then)
    else => []
  }
}

fn parts_of(guard: Check) -> List<Check> {
  if guard is :both(a, b) { parts_of(a) + parts_of(b) } else { [copy guard] }
}

// Whether a condition says that a text or a list is empty, or that a field is missing.
fn says_blank(check: Check) -> Bool {
  match check {
    :among(_, [:text("")], true) | :test(:is_set(_), false) => true
    :among(size, [:number("0")], true)
      | :test(:less(size, :literal(:number("1"))), true)
      | :test(:less(:literal(:number("0")), size), false) => is_size(size)
    :either(a, b) => says_blank(a) and says_blank(b) and first_field(a) == first_field(b)
    else => false
  }
}

// The field whose shape a rule demands. A match that comes before a test of another field is just
// a condition, as when the limit on a note depends on the kind in any case.
fn shaped_field(rule: Check) -> Text? {
  var tests = List<Check>()
  add_tests(demand(rule), edit tests)
  at = try tests.find_last_where(test => test is :test(:matches(_, _), _))
  field = first_field(tests[at])
  if tests[at..].all(test => first_field(test) == field) { field } else { none }
}

fn add_tests(check: Check, edit tests: List<Check>) {
  (:both(a, b) | :either(a, b) | :when(a, b)) = check else return tests.push(copy check)
  add_tests(a, edit tests)
  add_tests(b, edit tests)
}

fn kind_of_demand(check: Check) -> Kind {
  match check {
    :test(:is_set(_) | :is_true(_), true) => :required
    :among(_, [:text("") | :number("0")], false) => :required
    :test(:less(:literal(:number("0")), size), true) if is_size(size) => :required
    :test(:less(size, :literal(:number("1"))), false) if is_size(size) => :required
    :test(:ordered(a, :same, b), false) if a == zero_time() or b == zero_time() => :required
    :test(:less(:literal(_), _) | :less(_, :literal(_)), _) => :range
    :among(term, [_], true) if is_size(term) => :range
    :among(_, _, true) => :choice
    :both(a, b) if first_field(a) == first_field(b) =>
      combined(kind_of_demand(a), kind_of_demand(b))
    else => :other
  }
}

table combined(a: Kind, b: Kind) -> Kind {
  :required           | :required           => :required
  :required or :range | :required or :range => :range
  _                   | _                   => :other
}

fn is_size(term: Term) -> Bool { term is :count(_) | :bytes(_) | :characters(_) }

// The first field that a rule asks something of, or "" if it's about the form as a whole.
fn first_field(rule: Check) -> Text {
  match rule {
    :fixed(_) => ""
    :test(:is_true(path) | :is_set(path), _) => path
    :test(:same(a, b) | :less(a, b), _) => field_in(if a is :literal(_) { b } else { a })
    :test(:ordered(a, _, b), _) => field_with(if a is :date(:literal(_)) { b } else { a })
    :among(term, _, _) | :test(:matches(term, _), _) => field_in(term)
    :both(inner, _) | :either(inner, _) | :when(_, inner) => first_field(inner)
    :each_item(list, :fixed(_)) | :some_item(list, _) => list
    :each_item(_, inner) => first_field(inner)
  }
}

fn field_with(time: Time) -> Text {
  match time {
    :field(path) => path
    :date(text) => field_in(text)
  }
}

fn field_in(term: Term) -> Text {
  match term {
    :literal(_) => ""
    :text(path) | :number(path) | :count(path) => path
    :bytes(inner) | :characters(inner) | :trimmed(inner) => field_in(inner)
  }
}
