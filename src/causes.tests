import ./pieces { flag, line }

fn error_if(when: Condition) -> List<Cause> { [unknown([line(1)], "", when)] }
fn conditions(causes: [Cause]) -> List<Condition> { causes.map(cause => cause.when) }

test "a check after a rejection doesn't mention it" {
  expect conditions(choose(flag("a"), error_if(:fixed(true)), error_if(flag("b"))))
    == [flag("a"), flag("b")]
}

test "a check after an early accept keeps it" {
  expect conditions(choose(flag("draft"), [], error_if(flag("b"))))
    == [both(opposite(flag("draft")), flag("b"))]
}

test "errors that were collected before a branch are kept once" {
  before = error_if(flag("a"))
  expect conditions(choose(flag("b"), before + error_if(:fixed(true)), before))
    == [flag("a"), flag("b")]
}

test "a wrapped error keeps its own causes" {
  inner = error_if(flag("a")) + error_if(flag("b"))
  returned = choose(any_of(inner), raise(1, line(2), "wrapped", inner), [])
  expect conditions(returned) == [flag("a"), flag("b")]
  expect returned[0].trail == [line(1), line(2)]
}

test "an error keeps its origin when it's wrapped or narrowed, but only matches if it's wrapped" {
  [made] = each(raise(1, line(1), "no", []), error_if(:fixed(true))) else panic("not one cause")
  wrapped = raise(2, line(2), "wrapped", [made])[0]
  narrowed = only_if(flag("a"), [wrapped])[0]
  expect wrapped.origin() == made.origin() and narrowed.origin() == made.origin()
  expect wrapped.matches(made.bare()) and not narrowed.matches(made.bare())
  expect raise(3, line(1), "no", [])[0].origin() != made.origin()
}
