// Loops over the form's lists, over known items, and over anything else.
import /src/samples {
  checks, has_kind, has_note, has_site, labels, needs_note, needs_site, required,
}

test "a note is needed when an item fails" {
  head = each(
    `for _, item := range f.Items {`,
    `for i := range f.Items { item := &f.Items[i];`,
    `for i := 0; i < len(f.Items); i++ { item := f.Items[i];`,
  )

  body = "{head} {needs_note} }" + needs_site
  expect checks(body) == ["[each,Items,{has_note}]", has_site]
  expect labels(body)[0] == "required Items[].Note: bad"
}

test "a continue is a condition of the rest of the pass" {
  expect checks("for _, item := range f.Items \{ if item.Skip \{ continue }; {needs_note} }") == [
    "[each,Items,[if,[and,[off,Items[].Skip],[=,[text,Items[].Result],fail]],[!=,[text,Items[].Note],'']]]",
  ]
}

test "a continue in one branch doesn't hold back the rules of the other" {
  body = `
    for _, item := range f.Items {
      if item.Skip && f.Draft { if item.Skip && db.IsAdmin() { continue } } else { return bad }
    }
    `

  expect checks(body) == ["[each,Items,[and,[on,Items[].Skip],[on,Draft]]]"]
}

test "a continue of an outer loop makes the rest of its pass depend on the inner one" {
  inner = `for _, photo := range item.Photos { if photo == "" { continue items } }`
  expect checks("items: for _, item := range f.Items \{ {inner}; {needs_note} }" + needs_site)
    == ["server", has_site]
}

test "a check that an earlier item can switch off stays on the server" {
  stop = each(
    `if item.Skip { break }`,
    `if item.Skip { return nil }`,
    `if item.Skip { break all }`,
    `if seen { continue }; seen = item.Skip`,
    `if i > 2 { continue }`,
  )

  expect checks("seen := false; all: for i, item := range f.Items \{ {stop}; {needs_note} }")
    == ["server"]
}

test "a change in one pass spoils the rules of the next" {
  expect checks("for _, item := range f.Items \{ {needs_note}; f.Items[1].Note = \"a\" }")
    == ["server"]
  expect checks(`for range db.Tries() { if f.Draft { return nil }; f.Draft = true }` + needs_site)
    == ["server"]
}

test "loops nest, but not over the same list" {
  expect checks(
    `for _, item := range f.Items { for _, photo := range item.Photos { if photo == "" { return bad } } }`
  ) == ["[each,Items,[each,Items[].Photos,[!=,[text,Items[].Photos[]],'']]]"]
  expect checks(
    `for _, a := range f.Items { for _, b := range f.Items { if a.Skip && !b.Skip { return bad } } }`
  ) == ["server"]
}

test "a loop may look for an item, by a flag or in a helper" {
  helper = `func skips(f *Form) bool { for _, item := range f.Items { if item.Skip { return true } }; return false }`
  search = each(
    `found := skips(f)`,
    `found := false; for _, item := range f.Items { if item.Skip { found = true } }`,
    `found := false; for _, item := range f.Items { if item.Skip { found = true; break } }`,
    `none := true; for _, item := range f.Items { none = none && !item.Skip }; found := !none`,
  )

  expect checks(search + `; if found && f.Site == "" { return bad }`, helper)
    == ["[if,[some,Items,[on,Items[].Skip]],{has_site}]"]
}

test "a loop over known items is unrolled" {
  helper = `
    func first(errs ...error) error { for _, err := range errs { if err != nil { return err } }; return nil }
    func known(kind string) bool { for _, each := range []string{"roof", "wall"} { if each == kind { return true } }; return false }
    `

  expect checks(`if !known(f.Kind) { return bad }`, helper) == [has_kind]
  expect checks(`return first(db.Check(), required("site", f.Site))`, helper + "\n" + required)
    == ["server", has_site]
}

test "a check that each pass of an unrolled loop repeats gives one rule" {
  body = `for range []string{"a", "b"} { for _, item := range f.Items { ` + needs_note + ` } }`
  expect checks(body) == ["[each,Items,{has_note}]"]
}

test "any other loop stays on the server, and doesn't hold back later rules" {
  head =
    each(`for _, c := range f.Kind`, `for c := 0; c < f.Score; c += 2`, `for c := range db.Rows()`)
  expect checks("{head} \{ if c == 7 \{ return bad } }" + needs_site) == ["server", has_site]
}
