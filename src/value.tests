import ./pieces { number, text }

test "constants are compared as numbers, and texts aren't ordered" {
  expect compare(:less, number("9"), number("10")) == :fixed(true)
  expect compare(:equal, text("a"), text("b")) == :fixed(false)
  expect compare(:less, :term(:text("name")), text("m")) is none
}

test "a comparison with a choice of limits depends on the choice" {
  is_large: Condition = :test(:is_true("large"))
  expect compare(:less, number("50"), :choice(is_large, number("100"), number("10"))) == is_large
}
