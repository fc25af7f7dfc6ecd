// Checks that share one error variable.
import /src/samples { Sample, checks, format_labels, labels, labels_of }

const required =
  `func required(s string) error { if s == "" { return errors.New("required") }; return nil }`

test "fields that share an error each get their own rule" {
  body = `
    var err error
    if f.Draft { err = required(f.Site) }
    if err != nil { return fmt.Errorf("site: %w", err) }
    if f.Score > 0 { err = required(f.Kind) }
    if err != nil { return fmt.Errorf("kind: %w", err) }
    `

  expect labels(body, required)
    == ["required Site: site: required", "required Kind: kind: required"]
}

test "so do questions that can be skipped" {
  questions = List.filled_by(6, n => "q{n}")
  source = `
    type Item struct{ Result, Note string }
    type Report struct{ Answers map[string]Item; Skipped map[string]bool }
    func Validate(r *Report) error {
      var err error
      for _, q := range questions {
        if r.Skipped[q] { continue }
        if r.Answers[q].Result == "fail" { err = required(r.Answers[q].Note) }
        if err != nil { return fmt.Errorf("%s: %w", q, err) }
      }
      return nil
    }
    `

  declared = "var questions = []string\{\"{questions.join(`", "`)}\"}"
  expect labels_of(Sample {}.findings("{source}\n{declared}\n{required}"))
    == questions.map(q => "required Answers.{q}.Note: {q}: required")
}

test "so do optional dates" {
  body = `
    var err error
    if f.Site != "" { _, err = time.Parse(time.DateOnly, f.Site) }
    if err != nil { return fmt.Errorf("tested: %w", err) }
    if f.Kind != "" { _, err = time.Parse(time.DateOnly, f.Kind) }
    if err != nil { return fmt.Errorf("due: %w", err) }
    `

  expect format_labels(body) == [
    "format Site: tested: must be a date like 2027-03-04",
    "format Kind: due: must be a date like 2027-03-04",
  ]
}

test "an error may be shared by the passes of a loop over the form's list" {
  body = `
    var err error
    for _, item := range f.Items {
      if item.Result == "fail" { err = required(item.Note) }
      if err != nil { return fmt.Errorf("note: %w", err) }
    }
    return err
    `

  expect labels(body, required) == ["required Items[].Note: note: required"]
}

test "a break may take the error to where it's returned" {
  body = `
    var err error
    for _, text := range []string{f.Site, f.Kind} {
      if f.Draft { err = required(text) }
      if err != nil { break }
    }
    return err
    `

  expect labels(body, required) == ["required Site: required", "required Kind: required"]
}

test "so may the next pass of an unrolled loop" {
  body = `
    var err error
    for _, text := range []string{f.Site, f.Kind, "last"} {
      if err != nil { return err }
      if f.Draft && text == "skip" { return nil }
      if f.Score > 0 { err = required(text) }
    }
    `

  expect labels(body, required) == ["required Site: required", "required Kind: required"]
}

test "a line that hands on an error after it's been returned adds no rule and no entry" {
  last = each(`err`, `errors.Join(err)`, `same(err)`)
  body = `
    err := same(required(f.Site))
    if err != nil { return fmt.Errorf("site: %w", err) }
    if f.Draft { return LAST }
    if err = required(f.Kind); err != nil { return fmt.Errorf("kind: %w", err) }
    return LAST
    `

  expect labels(body.replace("LAST", last), required + `; func same(e error) error { return e }`)
    == ["required Site: site: required", "required Kind: kind: required"]
}

test "an error that isn't always returned reaches the next check" {
  body = `
    err := required(f.Site)
    if err != nil && f.Draft { return fmt.Errorf("site: %w", err) }
    if f.Score > 0 { err = required(f.Kind) }
    if err != nil { return fmt.Errorf("kind: %w", err) }
    `

  expect labels(body, required) == [
    "required Site: site: required",
    "required Kind: kind: required",
    "required Site: kind: required",
  ]
}

test "code that can't be reached doesn't wrap a nil error" {
  body = `
    if err := required(f.Site); err != nil {
      if err != nil { return err }
      return fmt.Errorf("never: %w", err)
    }
    `

  expect labels(body, required) == ["required Site: required"]
}

test "an error that a pass may leave set reaches the next pass" {
  leave = each(`continue`, `continue items`)
  body = `
    var err error
    items: for _, item := range f.Items {
      if err != nil { return nil }
      for range item.Photos { if item.Skip { err = bad; LEAVE } }
    }
    return required(f.Site)
    `

  expect checks(body.replace("LEAVE", leave), required).all(check => check == "server")
}

test "an error that's returned early on one way doesn't depend on that way" {
  early = each(
    `if db.IsStrict() { RETURN; ADD }`,
    `for range []int{1} { if db.IsLax() { continue }; RETURN; ADD }`,
    `for range []int{1} { RETURN_IF_STRICT }`,
  )

  body = "err := required(f.Site); {early}\nreturn err"
    .replace("RETURN_IF_STRICT", `if db.IsStrict() { RETURN; ADD; break }`)
    .replace("RETURN", `if err != nil { return err }`)
    .replace("ADD", `if db.IsClosed() { err = errors.Join(err, bad) }`)

  expect checks(body, required).sorted() == ["[!=,[text,Site],'']", "server"]
}

test "a collected error isn't cleared by an early return that never tests it" {
  body = `
    var err error
    if f.Site == "" { err = errors.Join(err, bad) }
    if db.IsLax() {
      if f.Site == "" { return err }
      if f.Draft { return err }
    }
    return err
    `

  expect checks(body) == ["[!=,[text,Site],'']"]
}

// docs/limits.md shows this one.
test "a check that can never be reached may add a rule with its own message" {
  body = `
    var err error
    if f.Site == "" {
      err = required(f.Site)
      if err != nil { return fmt.Errorf("site: %w", err) }
      if f.Draft { err = required(f.Kind) }
      if err != nil { return fmt.Errorf("kind: %w", err) }
    }
    `

  expect labels(body, required) == [
    "required Site: site: required",
    "required Kind: kind: required",
    "required Site: kind: required",
  ]
}
