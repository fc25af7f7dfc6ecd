// Source that's long, deep or doubles at each step.
import /src/samples { checks, has_site, labels, needs_site }

test "conditions and calls that double at each step are cut off" {
  var body = "ok, text := f.Draft, \"a\"\n", helpers = "func h0(n int) bool \{ return n > 0 }\n"
  for level in 1..=60 {
    body.add("ok = ok && f.Score > {level} || !ok && f.Score < {level}; text = text + text\n")
    helpers.add("func h{level}(n int) bool \{ return h{level - 1}(n) && h{level - 1}(n) }\n")
  }

  body.add(`if ok { return bad }; if !h60(f.Score) { return bad }`)
  expect checks(body + needs_site, helpers) == ["server", "server", has_site]
}

test "long switches and chains are followed, and deep nesting stays on the server" {
  var cases = "", chain = "f.Score != 0"
  for n in 1..=300 {
    cases.add("case {n}: return bad\n")
    chain.add(" && f.Score != {n}")
  }

  expect checks("switch f.Score \{ {cases} }").count(check => check.starts_with("[!=,")) == 300
  expect labels("if {chain} \{ return bad }") == ["choice Score: bad"]
  for depth in [90, 99, 199, 300] {
    opening = each(`if f.Draft {`, `for range f.Site {`)
    expect checks(opening.repeat(depth) + "return bad" + "}".repeat(depth)).size == 1
  }
}

test "a search through thousands of codes doesn't take minutes" {
  codes = List.filled_by(8_000, n => "\"{n}\"").join(",")
  helper = "var codes = []string\{{codes}}\n"
    + `func known(kind string) error { for _, code := range codes { if code == kind { return nil } }; return bad }`
  expect checks(`if err := known(f.Kind); err != nil { return err }` + needs_site, helper)
    == ["server", has_site]
}
