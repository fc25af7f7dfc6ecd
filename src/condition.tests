import ./pieces { flag, kind_is }

test "what is known drops out of a condition" {
  expect both(flag("a"), flag("b")).given(flag("a")) == flag("b")
  expect either(flag("a"), flag("b")).given(opposite(flag("a"))) == flag("b")
  expect either(flag("c"), both(flag("a"), flag("b"))).given(both(flag("a"), flag("b")))
    == :fixed(true)
}

test "one choice rules out the others" {
  expect kind_is("roof").given(kind_is("wall")) == :fixed(false)
  expect kind_is("roof").given(opposite(kind_is("wall"))) == kind_is("roof")
}

test "a fact about one item says nothing about the others" {
  failed = flag("items[].failed")
  expect any_item("items", failed).given(opposite(failed)) == any_item("items", failed)
}

test "implication goes one way" {
  expect flag("a").implies(either(flag("a"), flag("b")))
  expect not either(flag("a"), flag("b")).implies(flag("a"))
}

test "a condition may follow from one guard, or from several together" {
  any_flag = either(flag("a"), flag("b"))
  expect any_flag.follows_from([both(any_flag, flag("c")), flag("d")])
  expect flag("b").follows_from([any_flag, opposite(flag("a"))])
  expect not flag("b").follows_from([any_flag])
  expect not flag("b").follows_from([])
}

test "a condition may be impossible only once its cases are tried" {
  (a, b) = (flag("a"), flag("b"))
  are_same = either(both(a, b), both(opposite(a), opposite(b)))
  differ = either(both(a, opposite(b)), both(opposite(a), b))
  expect both(are_same, differ).is_impossible()
  expect any_item("items", both(are_same, differ)).is_impossible()
  expect not are_same.is_impossible()
  expect not opposite(any_item("items", both(a, opposite(a)))).is_impossible()
}

test "the search for a contradiction gives up before its cases double too often" {
  (a, b) = (flag("a"), flag("b"))
  var all = either(both(a, opposite(a)), both(b, opposite(b)))
  for n in 0..60 { all = both(either(flag("x{n}"), flag("y{n}")), all) }
  expect not either(both(flag("c"), all), opposite(flag("c"))).is_impossible()
}
