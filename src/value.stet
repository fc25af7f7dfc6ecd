// What's known about a Go value, in terms of the form. A function here returns none where a tablet
// couldn't work out the answer.
import ./causes { Cause, any_of }
import ./condition { Condition, Unknown, holds }
import ./form { Constant, FieldPath, Term, Time, World, is_below, value_of }
import ./parts { Part }
import ./syntax { Casing }

pub type Value =
  | unknown(Frozen<Unknown>)  // as a Bool it's true, or else isn't nil, if the Unknown is true
  | truth(Condition)
  | term(Term)
  | cased(Term, List<Casing>)  // a text from the form, which a tablet only has in its own case
  // a regular expression, as the pattern for the whole of a text that it's found in
  | pattern(Text)
  | time(Time)                                        // not a term, since == on times isn't Equal
  | choice(Condition, then: Value, otherwise: Value)  // between those that `term_count` counts
  | part(Part)
  | position(FieldPath)  // that of the current item in one of the form's lists
  | error(List<Cause>)
  | wording(Wording)
  | list(List<Value>)  // a slice whose items are all known, and hold no slices or maps
  | lookup(Lookup)
  | pile(Pile)
  | pile_size(List<Cause>)  // this is over 0 just when a cause holds
  | several(List<Value>)    // a call's results

// A map whose keys are different constants.
pub data Lookup { keys: List<Value>, values: List<Value>, zero: Value }

// A slice that problems are appended to. It has an item just when one of `entries` holds, and an
// error that isn't nil just when one of `errors` does, if that's known. `items` only matter to a
// message, and there none stands for any number of them.
pub data Pile { entries: List<Cause>, errors: List<Cause>?, items: List<Wording?> = [none] }

pub fn Pile.followed_by(take self, more: Pile) -> Pile {
  errors: List<Cause>? = if @errors is some(a) and more.errors is some(b) { a + b } else { none }
  Pile { entries: @entries + more.entries, errors, items: @items + more.items }
}

// A value that's only known well enough for a message. Any `slot` in the text stands for the
// message of each error that's inside.
pub data Wording { text: Text, inside: List<Cause> = [] }

pub const slot = "\u{0}"

pub type Comparison = equal | less

// The term that a value stands for in this world, if it's a term or a choice of them.
spec fn chosen(value: Value, world: World) -> Term? {
  match value {
    :term(term) => term
    :choice(guard, then, otherwise) => {
      if holds(guard, world) { chosen(then, world) } else { chosen(otherwise, world) }
    }
    else => none
  }
}

spec fn is_so(comparison: Comparison, a: Constant, b: Constant) -> Bool {
  if comparison is :equal { a == b } else { is_below(a, b) }
}

pub fn compare(comparison: Comparison, a: Value, b: Value) -> Condition? {
  claim every world: World {
    if result is some(found)
        and chosen(a, world) is some(left)
        and chosen(b, world) is some(right) {
      holds(found, world) == is_so(comparison, value_of(left, world), value_of(right, world))
    }
  }

  claim every world: World {
    if result is some(found) and a is :truth(left) and b is :truth(right) {
      comparison is :equal and holds(found, world) == (holds(left, world) == holds(right, world))
    }
  }

  // Any two terms can be tested for equality, and any two numbers for their order.
  claim if a is :term(left) and b is :term(right) {
    (result is not none) == (comparison is :equal or is_number(left) and is_number(right))
  }

  if a is :choice(guard, then, otherwise) {
    return condition.choose(
      guard,
      try compare(comparison, then, b),
      try compare(comparison, otherwise, b),
    )
  }

  if b is :choice(guard, then, otherwise) {
    return condition.choose(
      guard,
      try compare(comparison, a, then),
      try compare(comparison, a, otherwise),
    )
  }

  if a is :term(left) and b is :term(right) {
    return if comparison is :equal { equal(left, right) } else { less(left, right) }
  }

  if a is :truth(left) and b is :truth(right) and comparison is :equal {
    return condition.choose(right, left, condition.opposite(left))
  }

  if a is :pile_size(entries) and b is :term(:literal(:number(limit))) {
    if limit == (if comparison is :equal { "0" } else { "1" }) {
      return condition.opposite(any_of(entries))
    }
  }

  if a is :term(:literal(:number("0"))) and b is :pile_size(entries) and comparison is :less {
    return any_of(entries)
  }

  none
}

pub fn among(value: Value, candidates: [Value]) -> Condition? {
  claim every world: World {
    if result is some(found)
        and chosen(value, world) is some(term)
        and every candidate in candidates { chosen(candidate, world) is not none } {
      holds(found, world) == any candidate in candidates {
        chosen(candidate, world) is some(other) and value_of(term, world) == value_of(other, world)
      }
    }
  }

  constants = constants_in(candidates)
  if value is :term(term) and term is not :literal(_) and constants.size == candidates.size {
    return if constants.is_empty() { :fixed(false) } else { :among(term, constants) }
  }

  var found: Condition = :fixed(false)
  for candidate in candidates {
    found = condition.either(found, try compare(:equal, value, candidate))
  }

  found
}

pub inline fn constants_in(values: [Value]) -> List<Constant> {
  values.filter_map(each => if each is :term(:literal(constant)) { constant } else { none })
}

fn equal(a: Term, b: Term) -> Condition {
  if a is :literal(left) and b is :literal(right) { return :fixed(left == right) }
  if b is :literal(constant) { return :among(a, [constant]) }
  if a is :literal(constant) { return :among(b, [constant]) }
  :test(:same(a, b))
}

// Go orders texts by their UTF-8 bytes, which a tablet's own comparison may not.
fn less(a: Term, b: Term) -> Condition? {
  if not is_number(a) or not is_number(b) { return none }
  if a is :literal(:number(left)) and b is :literal(:number(right)) {
    return :fixed(as_float(left) < as_float(right))
  }

  :test(:less(a, b))
}

fn as_float(digits: Str) -> F64 {
  digits.to_float() else panic("Go writes numbers as decimals")
}

fn is_number(term: Term) -> Bool {
  match term {
    :literal(:number(_)) | :number(_) | :count(_) | :bytes(_) | :characters(_) => true
    :literal(:text(_)) | :text(_) | :trimmed(_) => false
  }
}

pub type Measure = bytes | characters | trimmed

pub fn measure(how: Measure, text: Value) -> Value? {
  claim every world: World {
    if result is some(measured) {
      chosen(text, world) is some(term) and match (how, chosen(measured, world)) {
        (:bytes, some(:bytes(inner)))
          | (:characters, some(:characters(inner)))
          | (:trimmed, some(:trimmed(inner))) => inner == term
        else => false
      }
    }
  }

  if text is :choice(guard, then, otherwise) {
    return :choice(copy guard, try measure(how, then), try measure(how, otherwise))
  }

  :term(term) = text else return none
  :term(match how {
    :bytes => :bytes(copy term)
    :characters => :characters(copy term)
    :trimmed => :trimmed(copy term)
  })
}

// How many terms a value is a choice of. It's 0 for any other kind of value.
pub fn Value.term_count(self) -> Int {
  match self {
    :term(_) | :cased(_, _) | :pattern(_) | :time(_) => 1
    :choice(_, then, otherwise) => then.term_count() + otherwise.term_count()
    else => 0
  }
}
