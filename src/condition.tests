fn flag(name: Str) -> Condition { :test(:is_true(name)) }
fn kind_is(name: Str) -> Condition { :among(:text("kind"), [:text(name)]) }

test "what is known drops out of a condition" {
  expect both(flag("a"), flag("b")).given(flag("a")) == flag("b")
  expect either(flag("a"), flag("b")).given(opposite(flag("a"))) == flag("b")
  expect either(flag("c"), both(flag("a"), flag("b"))).given(both(flag("a"), flag("b")))
    == :fixed(true)
}

test "one choice rules out the others" {
  expect kind_is("roof").given(kind_is("wall")) == :fixed(false)
  expect kind_is("roof").given(opposite(kind_is("wall"))) == kind_is("roof")
}

test "a fact about one item says nothing about the others" {
  failed = flag("items[].failed")
  expect any_item("items", failed).given(opposite(failed)) == any_item("items", failed)
}

test "implication goes one way" {
  expect flag("a").implies(either(flag("a"), flag("b")))
  expect not either(flag("a"), flag("b")).implies(flag("a"))
}

test "a condition may follow from one guard, or from several together" {
  any_flag = either(flag("a"), flag("b"))
  expect any_flag.follows_from([both(any_flag, flag("c")), flag("d")])
  expect flag("b").follows_from([any_flag, opposite(flag("a"))])
  expect not flag("b").follows_from([any_flag])
  expect not flag("b").follows_from([])
}
