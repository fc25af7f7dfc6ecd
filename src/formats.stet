// What Go's searches, changes of case, patterns and times come to on a tablet. Like those in
// value.stet, a function here returns none where a tablet couldn't work out the answer.
import ./condition { Condition }
import ./form { Constant, Order, Term, zero_time }
import ./golang { Go }
import ./pattern { Pattern }
import ./syntax { Casing }
import ./value { Value, compare, constants_in, measure }

// Applies a test to whichever value a choice comes to.
fn of_chosen(value: Value, test: fn(Value) -> Condition?) -> Condition? {
  :choice(guard, then, otherwise) = value else return test(value)
  condition.choose(guard, try of_chosen(then, test), try of_chosen(otherwise, test))
}

fn of_both_chosen(a: Value, b: Value, test: fn(Value, Value) -> Condition?) -> Condition? {
  of_chosen(a, left => of_chosen(b, right => test(left, right)))
}

fn changed_each(value: Value, change: fn(Value) -> Value?) -> Value? {
  :choice(guard, then, otherwise) = value else return change(value)
  :choice(copy guard, try changed_each(then, change), try changed_each(otherwise, change))
}

// Whether all of a text matches a written pattern.
fn matching(text: Term, pattern: Str) -> Condition? {
  :literal(:text(known)) = text else return :test(:matches(text, pattern))
  :fixed(try Go.is_match("^({pattern})$", known))
}

// The texts that some casings turn into this one, or none if there aren't any.
fn spelled(text: Str, casings: [Casing]) -> Pattern? {
  spellings = Go.spellings(text, casings)
  if spellings.any(choices => choices.is_empty()) { return none }
  :sequence(spellings.map(choices => pattern.any_of(choices)))
}

pub type Position = start | end | anywhere

pub fn has_part(text: Value, position: Position, part: Value) -> Condition? {
  of_both_chosen(text, part, (searched, sought) => {
    (term, casings) = match searched {
      :term(term) => (copy term, List<Casing>())
      :cased(term, casings) => (copy term, copy casings)
      else => return none
    }

    :term(:literal(:text(constant))) = sought else return none
    found = spelled(constant, casings) else return :fixed(false)
    placed: Pattern = match position {
      :start => :sequence([:start, found])
      :end => :sequence([found, :end])
      :anywhere => found
    }

    matching(term, try placed.for_tablets())
  })
}

pub fn recased(text: Value, casing: Casing) -> Value? {
  changed_each(text, one => match one {
    :term(:literal(:text(known))) => :term(:literal(:text(Go.recased(known, casing))))
    :term(term) => :cased(copy term, [casing])
    :cased(term, earlier) => :cased(copy term, earlier + [casing])
    else => none
  })
}

// No space has a case, so a tablet can trim a text first.
pub fn trimmed(text: Value) -> Value? {
  changed_each(text, one => {
    :cased(term, casings) = one else return measure(:trimmed, one)
    :cased(:trimmed(copy term), copy casings)
  })
}

pub fn equal_fold(a: Value, b: Value) -> Condition? {
  equal_with_casings(try recased(a, :fold), try recased(b, :fold))
}

// This and the next are for what value.stet can't compare, since a text's case may have been
// changed.
pub fn equal_with_casings(a: Value, b: Value) -> Condition? {
  of_both_chosen(a, b, (left, right) => match (left, right) {
    (:cased(text, casings), :term(:literal(constant)))
      | (:term(:literal(constant)), :cased(text, casings)) => cased_among(text, casings, [constant])
    else => compare(:equal, left, right)
  })
}

pub fn among_with_casings(sought: Value, candidates: [Value]) -> Condition? {
  of_chosen(sought, one => {
    constants = constants_in(candidates)
    if one is :cased(text, casings) and constants.size == candidates.size {
      return cased_among(text, casings, constants)
    }

    if value.among(one, candidates) is some(found) { return found }
    var found: Condition = :fixed(false)
    for candidate in candidates {
      found = condition.either(found, try equal_with_casings(one, candidate))
    }

    found
  })
}

fn cased_among(text: Term, casings: [Casing], constants: [Constant]) -> Condition? {
  var choices = List<Pattern>(), has_case = false
  for constant in constants {
    :text(wanted) = constant else return none
    choice = spelled(wanted, casings)
    has_case = has_case or choice != spelled(wanted, [])
    if choice is some(possible) { choices.push(possible) }
  }

  if choices.is_empty() { return :fixed(false) }
  if not has_case { return :among(text, constants) }
  matching(text, try Pattern.sequence([:start, :either(choices), :end]).for_tablets())
}

pub fn compiled(expression: Value) -> Value? {
  changed_each(expression, one => {
    :term(:literal(:text(source))) = one else return none
    :pattern(try (try Go.parse_pattern(source)).for_tablets())
  })
}

pub fn is_pattern(value: Value) -> Bool {
  if value is :choice(_, then, _) { is_pattern(then) } else { value is :pattern(_) }
}

pub fn is_found(expression: Value, text: Value) -> Condition? {
  of_both_chosen(expression, text, (sought, searched) => match (sought, searched) {
    (:pattern(written), :term(term)) => matching(term, written)
    else => none
  })
}

// Any year has the days up to the 28th, and those after it in the months that are long enough. A
// leap year's number is a multiple of 4, or of 400 if it ends in 00.
const any_date = "[0-9]\{4}-("
  + "(0[1-9]|1[0-2])-(0[1-9]|1[0-9]|2[0-8])|(0[13-9]|1[0-2])-(29|30)|(0[13578]|1[02])-31)"
  + "|([0-9]\{2}(0[48]|[2468][048]|[13579][26])|([02468][048]|[13579][26])00)-02-29"

// The layouts of time.Parse that a tablet can check, and what a message says of its error.
pub table Layout | text: Str    | pattern: Str                     | message: Str {
  date           | "2006-01-02" | any_date                         | "must be a date like 2027-03-04"
  time_of_day    | "15:04"      | "([01]?[0-9]|2[0-3]):[0-5][0-9]" | "must be a time like 09:30"
}

pub fn layout_in(value: Value) -> Layout? {
  :term(:literal(:text(text))) = value else return none
  Layout.all.first_where(layout => layout.text == text)
}

// The time that time.Parse gives, whether or not it also gives an error.
pub fn date_in(layout: Value, text: Value) -> Value? {
  if layout_in(layout) is not some(:date) { return none }
  changed_each(text, one => {
    :term(term) = one else return none
    :time(
      if matching(term, any_date) is some(:fixed(false)) { zero_time() } else { :date(copy term) }
    )
  })
}

pub fn in_order(a: Value, order: Order, b: Value) -> Condition? {
  of_both_chosen(plain_time(a), plain_time(b), (first, second) => {
    (:time(left), :time(right)) = (first, second) else return none
    if left == right { return :fixed(order is :same) }

    // A constant is a real date, so it's ordered as its text is.
    if left is :date(:literal(:text(one))) and right is :date(:literal(:text(other))) {
      return :fixed(order == if one < other { :before } else { :after })
    }

    :test(:ordered(copy left, order, copy right))
  })
}

// A helper often returns `time.Time{}` beside the error of a date, which is what that date is
// anyway.
fn plain_time(value: Value) -> read Value {
  :choice(guard, :time(zero), parsed) = value else return value
  :time(:date(text)) = parsed else return value
  is_same = zero == zero_time() and guard == condition.opposite(:test(:matches(text, any_date)))
  if is_same { parsed } else { value }
}
