// What Go's searches in a text come to on a tablet. Like those in value.stet, a function here
// returns none where a tablet couldn't work out the answer.
import ./condition { Condition }
import ./form { Term }
import ./golang { Go }
import ./pattern { Pattern }
import ./value { Value }

// Applies a test to whichever value a choice comes to.
fn of_chosen(value: Value, test: fn(Value) -> Condition?) -> Condition? {
  :choice(guard, then, otherwise) = value else return test(value)
  condition.choose(guard, try of_chosen(then, test), try of_chosen(otherwise, test))
}

fn of_both_chosen(a: Value, b: Value, test: fn(Value, Value) -> Condition?) -> Condition? {
  of_chosen(a, left => of_chosen(b, right => test(left, right)))
}

// Whether all of a text matches a written pattern.
fn matching(text: Term, pattern: Str) -> Condition? {
  :literal(:text(known)) = text else return :test(:matches(text, pattern))
  :fixed(try Go.is_match("^({pattern})$", known))
}

pub type Position = start | end | anywhere

pub fn has_part(text: Value, position: Position, part: Value) -> Condition? {
  of_both_chosen(text, part, (searched, sought) => {
    :term(term) = searched else return none
    :term(:literal(:text(constant))) = sought else return none
    found: Pattern = :sequence(constant.char_list().map(c => pattern.any_of([c])))
    whole: Pattern = :sequence(match position {
      :start => [found, pattern.any_text()]
      :end => [pattern.any_text(), found]
      :anywhere => [pattern.any_text(), found, pattern.any_text()]
    })

    matching(term, whole.written())
  })
}
