import ./pieces { text }

test "constants are filled in, and anything else is left open" {
  arguments: List<Value> = [text("load"), :term(:literal(:number("80"))), :term(:text("kind"))]
  expect formatted(text("%s is over %3d%% for %q"), arguments).text == `load is over 80% for "…"`
  expect formatted(text("%[2]s and more"), arguments).text == "…"
}

test "an error's message is set into that of its wrapper" {
  inner: Value = :error([causes.unknown([], "is required", :fixed(true))])
  (own, inside) = unwrapped(:wording(joined([text("site"), :truth(:fixed(true)), inner])))
  expect own == "site: …" and inside[0].message == "site: is required"
}

test "any pattern can be formatted" (pattern: Text, argument: Text) {
  _ = formatted(text(pattern), [text(argument)])
}
