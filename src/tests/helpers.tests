// Calls of the server's own functions, and the errors that they return.
import /src/samples { checks, findings_in, has_site, labels, needs_site, outline, required }

test "a helper gives a rule for each call, with its arguments filled in" {
  body = `
    if err := required("site", f.Site); err != nil { return fmt.Errorf("header: %w", err) }
    if f.Draft { return nil }
    return required("kind", f.Kind)
    `

  expect checks(body, required) == [has_site, "[if,[off,Draft],[!=,[text,Kind],'']]"]
  expect labels(body, required)
    == ["required Site: header: site is required", "required Kind: kind is required"]
}

test "a helper's rejection is only a rule where the caller passes it on" {
  expect checks(
    `if err := required("site", f.Site); err != nil && !f.Draft { return err }`,
    required,
  ) == ["[if,[off,Draft],{has_site}]"]
  expect checks(`_ = required("site", f.Site)`, required) == ["server"]
  expect checks(`if err := required("site", f.Site); !errors.Is(err, bad) { return err }`, required)
    == ["server"]
  expect checks(`if required("site", f.Site) == nil { return bad }`, required)
    == ["[=,[text,Site],'']", "server"]
}

test "a helper's early return only ends the helper" {
  helper = `func (f *Form) score() error { if f.Draft { return nil }; if f.Score < 0 { return bad }; return nil }`
  expect checks(`if err := f.score(); err != nil { return err }` + needs_site, helper)
    == ["[if,[off,Draft],[>=,[number,Score],0]]", has_site]
}

test "one helper may have both kinds of check" {
  helper = `
    func site(name string) (size int, err error) {
      if !db.HasSite(name) { return 0, bad }
      if name == "" { err = bad; return }
      return len(name), nil
    }
    `

  expect checks(`if _, err := site(f.Site); err != nil { return err }`, helper)
    == ["server", has_site]
}

test "a helper's error is followed through a variable that an outside call declared" {
  body = `
    size, err := db.Size(f.Kind)
    if err != nil || size > 9 { return bad }
    err = required("site", f.Site)
    if err != nil { return err }
    `

  expect checks(body, required) == ["server", has_site]
}

test "helpers that return a Bool, and generic ones" {
  helper = `func within[T int | float64](n, low, high T) bool { if n < low { return false }; return n <= high }`
  expect checks(`if !within(f.Score, 1, 5) { return bad }`, helper)
    == ["[and,[>=,[number,Score],1],[<=,[number,Score],5]]"]
}

test "a nil pointer that's returned as an error isn't nil" {
  helper = `
    type Problem struct{}
    func (*Problem) Error() string { return "" }
    func none() *Problem { return nil }
    func wrapped() error { return none() }
    `

  expect checks(`if none() != nil { return nil }` + needs_site, helper) == [has_site]
  expect checks(`if wrapped() != nil { return nil }` + needs_site, helper) == ["server", "server"]
}

test "a package's error is only trusted if it's never assigned" {
  body = `if f.Site == "" { return bad }`
  expect labels(body) == ["required Site: bad"]
  expect checks(body, `func relax() { bad = nil }`) == ["server"]
}

test "a helper that recovers, or calls itself, isn't followed" {
  recovers = `func heat(f *Form) error { defer func() { recover() }(); if *f.Heat < 1 { return bad }; return nil }`
  expect checks(`return heat(f)`, recovers) == ["server", "server"]
  expect labels(`return again(f)`, `func again(f *Form) error { return again(f) }`)
    == ["it depends on p.again, which calls itself"]
}

test "a helper in another package of the module is followed" {
  main = `
    package main
    import "example.com/m/text"
    type Form struct{ Site string }
    func Validate(f Form) error { return text.Required(f.Site) }
    `

  helper = `
    package text
    import "errors"
    var ErrBlank = errors.New("blank")
    func Required(s string) error { if s == "" { return ErrBlank }; return nil }
    `

  files = [("go.mod", "module example.com/m"), ("a.go", main), ("text/b.go", helper)]
  expect outline(findings_in(files)) == [has_site]
}
