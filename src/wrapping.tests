// Wrapping a helper's error only changes the messages and the sources of its rules.
import ./findings { Finding }
import ./samples { findings_in, outline }

const helpers = `
  type Item struct{ Code, Result, Note string }
  type Section struct{ Name string; Items []Item }
  type Person struct{ Name, Badge string }
  type Report struct{ Site string; Inspector Person; Items []Item; Sections []Section }
  type Store interface{ Has(key string) bool }
  var ErrInvalid = errors.New("invalid")
  type Errors []error
  func (Errors) Error() string { return "errors" }
  type ItemError struct{ Number int; Err error }
  func (e *ItemError) Error() string { return fmt.Sprintf("item %d: %v", e.Number, e.Err) }

  func check(item Item) error {
    if item.Result == "" { return errors.New("result is required") }
    if item.Result == "fail" && item.Note == "" { return errors.New("a failed item needs a note") }
    return nil
  }

  func checkSection(section Section) error {
    if section.Name == "" { return errors.New("name is required") }
    for i, item := range section.Items {
      if err := check(item); err != nil { return fmt.Errorf("item %d: %w", i+1, err) }
    }
    return nil
  }

  func checkPerson(p Person) error {
    if p.Name == "" { return errors.New("name is required") }
    if p.Badge == "" { return errors.New("badge is required") }
    return nil
  }

  func checkBadge(p Person, badges Store) error {
    if p.Name == "" { return errors.New("name is required") }
    if !badges.Has(p.Badge) { return errors.New("there's no such badge") }
    return nil
  }

  func errorf(format string, args ...any) error { return fmt.Errorf(format, args...) }

  func at(name string, err error) error {
    if err == nil || name == "" { return err }
    return fmt.Errorf("%s: %w", name, err)
  }
  `

// The body starts on line 1 of form.go.
fn found(body: Str) -> List<Finding> {
  head = `package p; import ("errors"; "fmt"); `
  validator = "func Validate(r *Report, store Store) error \{ {body}\nreturn nil }"
  findings_in([("form.go", head + validator), ("helpers.go", head + helpers)])
}

fn messages(findings: [Finding]) -> List<Text> { findings.map(finding => finding.message) }

fn rules_of(body: Str) -> List<Text> { outline(found(body)).filter(check => check != "server") }

const wraps_item =
  `if err := check(item); err != nil { return fmt.Errorf("item %d: %w", i+1, err) }`

const needs_site = `; if r.Site == "" { return errors.New("site is required") }`

const has_site = "[!=,[text,Site],'']"
const has_name = "[!=,[text,Inspector.Name],'']"
const has_badge = "[!=,[text,Inspector.Badge],'']"
const has_result = "[each,Items,[!=,[text,Items[].Result],'']]"
const has_note = "[each,Items,[if,[=,[text,Items[].Result],fail],[!=,[text,Items[].Note],'']]]"

test "an item's rules are kept when its number is added to the error" {
  findings = found("for i, item := range r.Items \{ {wraps_item} }")
  expect outline(findings) == [has_result, has_note]
  expect messages(findings) == ["item …: result is required", "item …: a failed item needs a note"]
}

test "only the check that needs earlier items stays on the server" {
  twice =
    `if seen[item.Code] { return errors.New("an item is listed twice") }; seen[item.Code] = true`
  body = "seen := map[string]bool\{}; for i, item := range r.Items \{ {twice}; {wraps_item} }"
  expect outline(found(body + needs_site)) == ["server", has_result, has_note, has_site]
}

test "an error may be wrapped at each level" {
  findings = found(`
    for i, section := range r.Sections {
      if err := checkSection(section); err != nil { return fmt.Errorf("section %d: %v", i+1, err) }
    }
    `)

  expect outline(findings) == [
    "[each,Sections,[!=,[text,Sections[].Name],'']]",
    "[each,Sections,{has_result.replace("Items", "Sections[].Items")}]",
    "[each,Sections,{has_note.replace("Items", "Sections[].Items")}]",
  ]

  expect findings[2].message == "section …: item …: a failed item needs a note"
}

test "a wrapped check that needs the server doesn't hold back later rules" {
  body = `if err := checkBadge(r.Inspector, store); err != nil { return fmt.Errorf("inspector: %w", err) }`
  expect outline(found(body + needs_site)) == [has_name, "server", has_site]
}

test "later rules don't repeat the wrapped checks" {
  body =
    `if err := checkPerson(r.Inspector); err != nil { return fmt.Errorf("inspector: %w", err) }`
  expect outline(found(body + needs_site)) == [has_name, has_badge, has_site]
}

test "the server's own error type adds no rule" {
  findings = found(`
    for i, item := range r.Items {
      if err := check(item); err != nil {
        return &ItemError{i + 1, err}
      }
    }
    `)

  expect outline(findings) == [has_result, has_note]
  expect messages(findings) == ["result is required", "a failed item needs a note"]
  expect findings.all(finding => finding.trail.any(place => place.label() == "form.go:3"))
}

test "wrapped checks that only apply at some sites don't hold back later rules" {
  body = `
    for i, item := range r.Items {
      if err := check(item); err != nil && store.Has(r.Site) { return fmt.Errorf("item %d: %w", i+1, err) }
    }
    `

  expect outline(found(body + needs_site)) == ["server", "server", has_site]
}

test "a wrapped check that an earlier item can switch off stays on the server" {
  stop = `if item.Result == "abandoned" { break }`
  expect outline(found("for i, item := range r.Items \{ {stop}; {wraps_item} }"))
    == ["server", "server"]
}

test "a wrapper rejects even if what it wraps is nil" {
  body = `if store.Has(r.Site) { return fmt.Errorf("closed: %w", checkPerson(r.Inspector)) }`
  expect outline(found(body + needs_site)) == ["server", "server", "server", has_site]
  expect outline(found(`return fmt.Errorf("inspector: %w", checkPerson(r.Inspector))`))
    == [has_name, has_badge, "[or,[=,[text,Inspector.Name],''],[=,[text,Inspector.Badge],'']]"]
}

test "an error that's only wrapped on some paths gives each rule once" {
  wrapping = each(
    `if err != nil { err = fmt.Errorf("inspector: %w", err) }`,
    `if err != nil && store.Has(r.Site) { err = fmt.Errorf("inspector: %w", err) }`,
    `err = at("inspector", err)`,
  )

  findings =
    found("err := checkPerson(r.Inspector); {wrapping}; if err != nil \{ return err }" + needs_site)

  expect outline(findings) == [has_name, has_badge, has_site]
  expect messages(findings)[..2] == ["inspector: name is required", "inspector: badge is required"]
}

test "an error that either of two lines hands on gives rules that list both" {
  findings = found(`
    if err := checkPerson(r.Inspector); err != nil {
      if store.Has(r.Site) { return fmt.Errorf("at %s: %w", r.Site, err) }
      return err
    }
    `)

  expect outline(findings) == [has_name, has_badge]
  expect findings[0].message == "at …: name is required"
  expect ["form.go:2", "form.go:3"].all(
    line => findings[0].trail.any(place => place.label() == line)
  )
}

test "two calls of a helper still give a rule each" {
  body = `
    if r.Site == "" { return at("new", checkPerson(r.Inspector)) }
    return at("known", checkPerson(r.Inspector))
    `

  expect messages(found(body)) == [
    "new: name is required",
    "new: badge is required",
    "known: name is required",
    "known: badge is required",
  ]
}

test "an error from a loop that isn't followed may be wrapped too" {
  body = `
    var err error
    for _, item := range r.Items { if err = check(item); err != nil { break } }
    if err == nil { return checkPerson(r.Inspector) }
    return fmt.Errorf("items: %w", err)
    `

  expect outline(found(body)) == ["server", has_name, has_badge, "server", "server", "server"]
}

test "an error is found wherever it is in its wrapper" {
  (wrapper, message) = each(
    (`fmt.Errorf("%w: %w", ErrInvalid, err)`, "invalid: name is required"),
    (`fmt.Errorf("%w (%w)", err, ErrInvalid)`, "name is required (invalid)"),
    (`fmt.Errorf("%w: %w", errors.New("inspector"), err)`, "inspector: name is required"),
    (`errors.New("inspector: " + err.Error())`, "inspector: name is required"),
    (`fmt.Errorf("inspector: " + err.Error())`, "inspector: name is required"),
    (`fmt.Errorf(r.Site+": %w", err)`, "…: name is required"),
    (`fmt.Errorf("at %[1]s: %[2]w", r.Site, err)`, "at …: name is required"),
    (`errorf("item %d: %v", len(r.Items), err)`, "item …: name is required"),
    (`errorf("%v", &ItemError{1, err})`, "name is required"),
    (`Errors{err}`, "name is required"),
  )

  findings =
    found("if err := checkPerson(r.Inspector); err != nil \{ return {wrapper} }" + needs_site)
  expect outline(findings) == [has_name, has_badge, has_site]
  expect findings[0].message == message
}

test "a message that doubles at each step is cut off" {
  doubling = `err = fmt.Errorf("%w %w", err, err); `.repeat(60)
  expect outline(found(`err := errors.New("no"); ` + doubling + `if r.Site == "" { return err }`))
    == [has_site]
}

test "an error may be wrapped in a branch that also checks more" {
  findings = found(`
    err := checkPerson(r.Inspector)
    if store.Has(r.Site) {
      if err == nil { err = check(r.Items[0]) }
      if err != nil { err = &ItemError{0, err} }
    } else {
      err = at("inspector", err)
    }
    return err
    `)

  expect outline(findings) == [has_name, has_badge, "server", "server"]
}

test "an error's text is still wrapped beside a text from outside" {
  body = `if err := checkPerson(r.Inspector); err != nil { return errors.New(fmt.Sprint(1) + ": " + err.Error()) }`
  expect messages(found(body)) == ["…: name is required", "…: badge is required"]
}

test "a label that's joined to an error adds no rule" {
  body = `if err := checkPerson(r.Inspector); err != nil { return errors.Join(ErrInvalid, err) }`
  expect messages(found(body)) == ["invalid: name is required", "invalid: badge is required"]
}

test "a check that can never fail gives no rule, wrapped or not" {
  never_fails = each(
    `if r.Site == "" && r.Site != "" { err = ErrInvalid }`,
    `if r.Site == "a" { if r.Site != "a" || r.Site == "b" { err = ErrInvalid } }`,
    `for _, item := range r.Items { if item.Note == "" && item.Note != "" { return ErrInvalid } }`,
  )

  returned = each(`err`, `at("report", err)`)
  expect rules_of("var err error; {never_fails}{needs_site}; return {returned}") == [has_site]
}

test "a helper that each pass of a loop calls gives its rules once, wrapped or not" {
  body = `
    var err error
    for range []string{"a", "b"} {
      if err == nil { err = checkPerson(r.Inspector) }
      err = WRAPPED
    }
    return err
    `

  findings = found(body.replace("WRAPPED", each(`err`, `at("inspector", err)`)))
  expect outline(findings) == [has_name, has_badge]
}

test "an error that each pass of a loop may return gives its rules once, wrapped or not" {
  body = `
    var err error
    for range []string{"a", "b"} {
      if r.Site == "" { if err == nil { err = ErrInvalid }; err = WRAPPED }
      if err != nil { return err }
    }
    `

  expect rules_of(body.replace("WRAPPED", each(`err`, `at("site", err)`))) == [has_site]
}

test "two errors with the same condition stay apart when they're joined" {
  body = `if r.Site == "" { return errors.Join(errors.New("a"), errors.New("b"), errors.New("c")) }`
  expect messages(found(body)) == ["a", "b", "c"]
}

test "the checks after a loop's returns don't depend on how often its error was wrapped" {
  body = `
    err := checkPerson(r.Inspector)
    for range []string{"a", "b"} {
      err = WRAPPED
      for _, item := range r.Items { if item.Note == "" && err != nil { return err } }
    }
    return err
    `

  expect rules_of(body.replace("WRAPPED", `at("inspector", err)`))
    == rules_of(body.replace("WRAPPED", "err"))
}

test "wrapping an error that's never nil, though that isn't plain to see, only hands it on" {
  body = `
    err := checkPerson(r.Inspector)
    if r.Site == "" { if err == nil { err = ErrInvalid }; err = WRAPPED }
    return err
    `

  expect rules_of(body.replace("WRAPPED", `at("site", err)`))
    == rules_of(body.replace("WRAPPED", "err"))
}
