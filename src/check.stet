// What a tablet asks of a form. A Check has no case for what only the server knows.
import ./condition { Condition, Unknown, holds }
import ./form { Constant, FieldPath, Term, Test, World, is_among, is_met }

pub type Check =
  | fixed(Bool)
  | test(Test, expected: Bool)
  | among(Term, List<Constant>, expected: Bool)
  | both(Check, Check)
  | either(Check, Check)
  | when(Check, then: Check)
  | some_item(FieldPath, Check)
  | each_item(FieldPath, Check)

pub spec fn passes(check: Check, world: World) -> Bool {
  match check {
    :fixed(value) => value
    :test(test, expected) => is_met(test, world) == expected
    :among(term, choices, expected) => is_among(term, choices, world) == expected
    :both(a, b) => passes(a, world) and passes(b, world)
    :either(a, b) => passes(a, world) or passes(b, world)
    :when(guard, then) => not passes(guard, world) or passes(then, world)
    :some_item(list, inner) => world.items.get(list) is some(items)
      and any item in items { passes(inner, item) }
    :each_item(list, inner) => world.items.get(list) is not some(items)
      or every item in items { passes(inner, item) }
  }
}

pub spec fn needs_server(condition: Condition) -> Bool {
  match condition {
    :fixed(_) | :test(_) | :among(_, _) => false
    :unknown(_) => true
    :opposite(inner) | :any_item(_, inner) => needs_server(inner)
    :both(a, b) | :either(a, b) => needs_server(a) or needs_server(b)
  }
}

// Returns the check that a form fails just when the condition holds. Fails with the first part of
// the condition that only the server knows.
pub fn forbidding(condition: Condition) -> Check fails Unknown {
  claim fails == needs_server(condition)
  claim if succeeds {
    every world: World { passes(result, world) == not holds(condition, world) }
  }

  match condition {
    :both(guard, rest) => when(expecting(guard, true), forbidding(rest))
    :any_item(list, inner) => :each_item(list, forbidding(inner))
    else => expecting(condition, false)
  }
}

fn expecting(condition: Condition, expected: Bool) -> Check fails Unknown {
  claim fails == needs_server(condition)
  claim if succeeds {
    every world: World {
      passes(result, world) == (holds(condition, world) == expected)
    }
  }

  match condition {
    :fixed(value) => :fixed(value == expected)
    :test(test) => :test(test, expected)
    :among(term, choices) => :among(term, choices, expected)
    :unknown(unknown) => fail unknown.value
    :opposite(inner) => expecting(inner, not expected)
    :both(a, b) if expected => both(expecting(a, true), expecting(b, true))
    :both(a, b) => either(expecting(a, false), expecting(b, false))
    :either(a, b) if expected => either(expecting(a, true), expecting(b, true))
    :either(a, b) => both(expecting(a, false), expecting(b, false))
    :any_item(list, inner) if expected => :some_item(list, expecting(inner, true))
    :any_item(list, inner) => :each_item(list, expecting(inner, false))
  }
}

// These three gather tests such as `kind != "a" && kind != "b"` into one list of choices.

fn both(a: Check, b: Check) -> Check {
  claim every world: World {
    passes(result, world) == (passes(a, world) and passes(b, world))
  }

  if a is :among(term, first, false) and b is :among(same, second, false) and term == same {
    return :among(term, first + second, false)
  }

  :both(a, b)
}

fn either(a: Check, b: Check) -> Check {
  claim every world: World {
    passes(result, world) == (passes(a, world) or passes(b, world))
  }

  if a is :among(term, first, true) and b is :among(same, second, true) and term == same {
    return :among(term, first + second, true)
  }

  :either(a, b)
}

fn when(guard: Check, then: Check) -> Check {
  claim every world: World {
    passes(result, world) == (not passes(guard, world) or passes(then, world))
  }

  if guard is :both(a, b) { return when(a, when(b, then)) }
  if guard is :among(term, first, false) and then is :among(same, second, true) and term == same {
    return :among(term, first + copy second, true)
  }

  if then is :when(inner, rest) {
    :when(both(guard, inner), copy rest)
  } else {
    :when(guard, copy then)
  }
}
