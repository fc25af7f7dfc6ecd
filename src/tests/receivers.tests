// Helpers whose receiver or error has no type here, since it involves code from outside.
import /src/samples { Sample }

const types = `
  type Item struct{ Result, Note string }; type Kind string; type Opt[T any] struct{ Value T; Has bool }
  type Report struct{ Site string; Items, Extras []Item; Answers map[string]Item; Wait Opt[time.Duration] }
  func (it Item) check() error {
    if it.Result == "" { return errors.New("answer it") }
    if it.Result == "fail" && it.Note == "" { return errors.New("needs a note") }; return nil }
  func (k Kind) check() error { if k == "" { return errors.New("no kind") }; return nil }
  func (o Opt[T]) check() error { if !o.Has { return errors.New("no value") }; return nil }
  func (it *Item) Scan(any) error { return errors.New("can't scan") }
  `

const sample = Sample { declarations: types, parameters: "ctx context.Context, r *Report" }

// The line that each server-only check starts at, and its message. A rule is "rule".
fn entries(body: Str, helpers: Str = "") -> List<Text> {
  sample.findings_of(body, helpers).map(finding => match finding.verdict {
    :server_only(_) => "{finding.trail[0].label()}: {finding.message}"
    :extracted(_) => "rule"
  })
}

test "a method of an item that came through outside code has its checks listed" {
  head = each(
    `for _, it := range slices.Concat(r.Items, r.Extras)`,
    `for _, it := range slices.Backward(r.Items)`,
    `for it := range maps.Values(r.Answers)`,
  )

  expect entries("{head} \{ if err := it.check(); err != nil \{ return err } }")
    == ["types.go:5: answer it", "types.go:6: needs a note"]
}

test "so has one of a value that's converted, asserted or made with a type from outside" {
  expect entries(`return Kind(strings.ToLower(r.Site)).check()`) == ["types.go:7: no kind"]
  expect entries(`return ctx.Value(1).(*Item).check()`)
    == ["types.go:5: answer it", "types.go:6: needs a note"]
  expect entries(`return r.Wait.check()`) == ["types.go:8: no value"]
}

test "a helper whose error type is from outside has each check's line listed" {
  helper = `
    func site(r *Report) *os.PathError {
      if r.Site == "" { return &os.PathError{Op: "no site"} }
      if len(r.Site) > 9 { return &os.PathError{Op: "long"} }
      return nil
    }
    `

  expect entries(`if e := site(r); e != nil { return e }`, helper)
    == ["a.go:2: e", `a.go:5: &os.PathError{Op: "no site"}`, `a.go:6: &os.PathError{Op: "long"}`]
}

test "such a method's error may be wrapped or collected, and holds back no other rule" {
  (use, start) = each(
    (`if err := it.check(); err != nil { return fmt.Errorf("item: %w", err) }`, "item: "),
    (`errs = append(errs, it.check())`, ""),
    (`if err := it.check(); err != nil { errs = append(errs, err) }`, ""),
  )

  body = `
    var errs []error
    for _, it := range db.Filter(r.Items) { USE }
    if r.Site == "" { errs = append(errs, errors.New("no site")) }
    return errors.Join(errs...)
    `

  expect entries(body.replace("USE", use))
    == ["types.go:5: {start}answer it", "types.go:6: {start}needs a note", "rule"]
}

test "a method that's only guessed gives no rule, since the real one may accept the form" {
  helper =
    `func (Item) Needs(s string) error { if s == "" { return errors.New("no") }; return nil }`
  expect entries(`site := r.Site; return db.Rules(r.Items).Needs(site)`, helper) == ["a.go:4: no"]
}

test "an outside method isn't taken for one of the source's that has its name" {
  call = each(`db.Open().Row(r.Items[0]).Scan(nil)`, `ctx.Value(r.Items[0]).(db.Row).Scan(nil)`)
  expect entries("return {call}") == ["a.go:2: {call}"]
}

test "a type from outside counts as an error if it's named like one" {
  helper = `func site(r *Report) db.TYPE { if r.Site == "" { return db.Missing() }; return nil }`
  body = `return site(r).Err()`
  expect entries(body, helper.replace("TYPE", "ErrorList"))
    == ["a.go:2: site(r).Err()", "a.go:4: db.Missing()"]
  expect entries(body, helper.replace("TYPE", "Rows")) == ["a.go:2: site(r).Err()"]
}
