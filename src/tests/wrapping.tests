// Wrapping a helper's error only changes the messages and the sources of its rules.
import /src/findings { Finding }
import /src/samples { Sample, has_site, outline }

const helpers = `
  type Item struct{ Code, Result, Note string }
  type Section struct{ Name string; Items []Item }
  type Person struct{ Name, Badge string }
  type Report struct{ Site string; Inspector Person; Items []Item; Sections []Section }
  type Store interface{ Has(key string) bool }
  var ErrInvalid = errors.New("invalid")
  type Errors []error
  func (Errors) Error() string { return "errors" }
  type ItemError struct{ Number int; Err error }
  func (e *ItemError) Error() string { return fmt.Sprintf("item %d: %v", e.Number, e.Err) }

  func check(item Item) error {
    if item.Result == "" { return errors.New("result is required") }
    if item.Result == "fail" && item.Note == "" { return errors.New("a failed item needs a note") }
    return nil
  }

  func checkSection(section Section) error {
    if section.Name == "" { return errors.New("name is required") }
    for i, item := range section.Items {
      if err := check(item); err != nil { return fmt.Errorf("item %d: %w", i+1, err) }
    }
    return nil
  }

  func checkPerson(p Person) error {
    if p.Name == "" { return errors.New("name is required") }
    if p.Badge == "" { return errors.New("badge is required") }
    return nil
  }

  func checkBadge(p Person, badges Store) error {
    if p.Name == "" { return errors.New("name is required") }
    if !badges.Has(p.Badge) { return errors.New("there's no such badge") }
    return nil
  }

  func errorf(format string, args ...any) error { return fmt.Errorf(format, args...) }

  func wrapf(err error, format string, args ...any) error {
    return fmt.Errorf(format+": %w", append(args, err)...)
  }

  func at(name string, err error) error {
    if err == nil || name == "" { return err }
    return fmt.Errorf("%s: %w", name, err)
  }
  `

const sample = Sample { declarations: helpers, parameters: "r *Report, store Store" }

fn messages(findings: [Finding]) -> List<Text> { findings.map(finding => finding.message) }

fn rules_of(body: Str) -> List<Text> {
  outline(sample.findings_of(body)).filter(check => check != "server")
}

const wraps_item =
  `if err := check(item); err != nil { return fmt.Errorf("item %d: %w", i+1, err) }`

const needs_site = `; if r.Site == "" { return errors.New("site is required") }`

const has_name = "[!=,[text,Inspector.Name],'']"
const has_badge = "[!=,[text,Inspector.Badge],'']"
const has_result = "[each,Items,[!=,[text,Items[].Result],'']]"
const has_note = "[each,Items,[if,[=,[text,Items[].Result],fail],[!=,[text,Items[].Note],'']]]"

test "an item's rules are kept when its number is added to the error" {
  findings = sample.findings_of("for i, item := range r.Items \{ {wraps_item} }")
  expect outline(findings) == [has_result, has_note]
  expect messages(findings) == ["item …: result is required", "item …: a failed item needs a note"]
}

test "only the check that needs earlier items stays on the server" {
  twice =
    `if seen[item.Code] { return errors.New("an item is listed twice") }; seen[item.Code] = true`
  body = "seen := map[string]bool\{}; for i, item := range r.Items \{ {twice}; {wraps_item} }"
  expect outline(sample.findings_of(body + needs_site))
    == ["server", has_result, has_note, has_site]
}

test "an error may be wrapped at each level" {
  findings = sample.findings_of(`
    for i, section := range r.Sections {
      if err := checkSection(section); err != nil { return fmt.Errorf("section %d: %v", i+1, err) }
    }
    `)

  expect outline(findings) == [
    "[each,Sections,[!=,[text,Sections[].Name],'']]",
    "[each,Sections,{has_result.replace("Items", "Sections[].Items")}]",
    "[each,Sections,{has_note.replace("Items", "Sections[].Items")}]",
  ]

  expect findings[2].message == "section …: item …: a failed item needs a note"
}

test "a wrapped check that needs the server doesn't hold back later rules" {
  body = `if err := checkBadge(r.Inspector, store); err != nil { return fmt.Errorf("inspector: %w", err) }`
  expect outline(sample.findings_of(body + needs_site)) == [has_name, "server", has_site]
}

test "later rules don't repeat the wrapped checks" {
  body =
    `if err := checkPerson(r.Inspector); err != nil { return fmt.Errorf("inspector: %w", err) }`
  expect outline(sample.findings_of(body + needs_site)) == [has_name, has_badge, has_site]
}

test "the server's own error type adds no rule" {
  findings = sample.findings_of(`
    for i, item := range r.Items {
      if err := check(item); err != nil {
        return &ItemError{i + 1, err}
      }
    }
    `)

  expect outline(findings) == [has_result, has_note]
  expect messages(findings) == ["result is required", "a failed item needs a note"]
  expect findings.all(finding => finding.trail.any(place => place.label() == "a.go:4"))
}

test "wrapped checks that only apply at some sites don't hold back later rules" {
  body = `
    for i, item := range r.Items {
      if err := check(item); err != nil && store.Has(r.Site) { return fmt.Errorf("item %d: %w", i+1, err) }
    }
    `

  expect outline(sample.findings_of(body + needs_site)) == ["server", "server", has_site]
}

test "a wrapped check that an earlier item can switch off stays on the server" {
  stop = `if item.Result == "abandoned" { break }`
  expect outline(sample.findings_of("for i, item := range r.Items \{ {stop}; {wraps_item} }"))
    == ["server", "server"]
}

test "a wrapper rejects even if what it wraps is nil" {
  body = `if store.Has(r.Site) { return fmt.Errorf("closed: %w", checkPerson(r.Inspector)) }`
  expect outline(sample.findings_of(body + needs_site)) == ["server", "server", "server", has_site]
  expect outline(sample.findings_of(`return fmt.Errorf("inspector: %w", checkPerson(r.Inspector))`))
    == [has_name, has_badge, "[or,[=,[text,Inspector.Name],''],[=,[text,Inspector.Badge],'']]"]
}

test "an error that's only wrapped on some paths gives each rule once" {
  wrapping = each(
    `if err != nil { err = fmt.Errorf("inspector: %w", err) }`,
    `if err != nil && store.Has(r.Site) { err = fmt.Errorf("inspector: %w", err) }`,
    `err = at("inspector", err)`,
  )

  findings = sample.findings_of(
    "err := checkPerson(r.Inspector); {wrapping}; if err != nil \{ return err }" + needs_site
  )

  expect outline(findings) == [has_name, has_badge, has_site]
  expect messages(findings)[..2] == ["inspector: name is required", "inspector: badge is required"]
}

test "an error that either of two lines hands on gives rules that list both" {
  findings = sample.findings_of(`
    if err := checkPerson(r.Inspector); err != nil {
      if store.Has(r.Site) { return fmt.Errorf("at %s: %w", r.Site, err) }
      return err
    }
    `)

  expect outline(findings) == [has_name, has_badge]
  expect findings[0].message == "at …: name is required"
  expect ["a.go:3", "a.go:4"].all(line => findings[0].trail.any(place => place.label() == line))
}

test "two calls of a helper still give a rule each" {
  body = `
    if r.Site == "" { return at("new", checkPerson(r.Inspector)) }
    return at("known", checkPerson(r.Inspector))
    `

  expect messages(sample.findings_of(body)) == [
    "new: name is required",
    "new: badge is required",
    "known: name is required",
    "known: badge is required",
  ]
}

test "an error from a loop that isn't followed may be wrapped too" {
  body = `
    var err error
    for _, item := range r.Items { if err = check(item); err != nil { break } }
    if err == nil { return checkPerson(r.Inspector) }
    return fmt.Errorf("items: %w", err)
    `

  expect outline(sample.findings_of(body))
    == ["server", has_name, has_badge, "server", "server", "server"]
}

test "an error is found wherever it is in its wrapper" {
  (wrapper, message) = each(
    (`fmt.Errorf("%w: %w", ErrInvalid, err)`, "invalid: name is required"),
    (`fmt.Errorf("%w (%w)", err, ErrInvalid)`, "name is required (invalid)"),
    (`fmt.Errorf("%w: %w", errors.New("inspector"), err)`, "inspector: name is required"),
    (`errors.New("inspector: " + err.Error())`, "inspector: name is required"),
    (`fmt.Errorf("inspector: " + err.Error())`, "inspector: name is required"),
    (`fmt.Errorf(r.Site+": %w", err)`, "…: name is required"),
    (`fmt.Errorf("at %[1]s: %[2]w", r.Site, err)`, "at …: name is required"),
    (`errorf("item %d: %v", len(r.Items), err)`, "item …: name is required"),
    (`errorf("%v", &ItemError{1, err})`, "name is required"),
    (`Errors{err}`, "name is required"),
  )

  findings = sample.findings_of(
    "if err := checkPerson(r.Inspector); err != nil \{ return {wrapper} }" + needs_site
  )
  expect outline(findings) == [has_name, has_badge, has_site]
  expect findings[0].message == message
}

test "a message that doubles at each step is cut off" {
  doubling = `err = fmt.Errorf("%w %w", err, err); `.repeat(60)
  expect outline(
    sample.findings_of(`err := errors.New("no"); ` + doubling + `if r.Site == "" { return err }`)
  ) == [has_site]
}

test "an error may be wrapped in a branch that also checks more" {
  findings = sample.findings_of(`
    err := checkPerson(r.Inspector)
    if store.Has(r.Site) {
      if err == nil { err = check(r.Items[0]) }
      if err != nil { err = &ItemError{0, err} }
    } else {
      err = at("inspector", err)
    }
    return err
    `)

  expect outline(findings) == [has_name, has_badge, "server", "server"]
}

test "an error's text is still wrapped beside a text from outside" {
  body = `if err := checkPerson(r.Inspector); err != nil { return errors.New(fmt.Sprint(1) + ": " + err.Error()) }`
  expect messages(sample.findings_of(body)) == ["…: name is required", "…: badge is required"]
}

test "a label that's joined to an error adds no rule" {
  body = `if err := checkPerson(r.Inspector); err != nil { return errors.Join(ErrInvalid, err) }`
  expect messages(sample.findings_of(body))
    == ["invalid: name is required", "invalid: badge is required"]
}

test "a check that can never fail gives no rule, wrapped or not" {
  never_fails = each(
    `if r.Site == "" && r.Site != "" { err = ErrInvalid }`,
    `if r.Site == "a" { if r.Site != "a" || r.Site == "b" { err = ErrInvalid } }`,
    `for _, item := range r.Items { if item.Note == "" && item.Note != "" { return ErrInvalid } }`,
  )

  returned = each(`err`, `at("report", err)`)
  expect rules_of("var err error; {never_fails}{needs_site}; return {returned}") == [has_site]
}

test "a helper that each pass of a loop calls gives its rules once, wrapped or not" {
  body = `
    var err error
    for range []string{"a", "b"} {
      if err == nil { err = checkPerson(r.Inspector) }
      err = WRAPPED
    }
    return err
    `

  findings = sample.findings_of(body.replace("WRAPPED", each(`err`, `at("inspector", err)`)))
  expect outline(findings) == [has_name, has_badge]
}

test "an error that each pass of a loop may return gives its rules once, wrapped or not" {
  body = `
    var err error
    for range []string{"a", "b"} {
      if r.Site == "" { if err == nil { err = ErrInvalid }; err = WRAPPED }
      if err != nil { return err }
    }
    `

  expect rules_of(body.replace("WRAPPED", each(`err`, `at("site", err)`))) == [has_site]
}

test "two errors with the same condition stay apart when they're joined" {
  body = `if r.Site == "" { return errors.Join(errors.New("a"), errors.New("b"), errors.New("c")) }`
  expect messages(sample.findings_of(body)) == ["a", "b", "c"]
}

test "the checks after a loop's returns don't depend on how often its error was wrapped" {
  body = `
    err := checkPerson(r.Inspector)
    for range []string{"a", "b"} {
      err = WRAPPED
      for _, item := range r.Items { if item.Note == "" && err != nil { return err } }
    }
    return err
    `

  expect rules_of(body.replace("WRAPPED", `at("inspector", err)`))
    == rules_of(body.replace("WRAPPED", "err"))
}

test "wrapping an error that's never nil, though that isn't plain to see, only hands it on" {
  body = `
    err := checkPerson(r.Inspector)
    if r.Site == "" { if err == nil { err = ErrInvalid }; err = WRAPPED }
    return err
    `

  expect rules_of(body.replace("WRAPPED", `at("site", err)`))
    == rules_of(body.replace("WRAPPED", "err"))
}

// The findings of a validator that runs `wrapping` if an item's check fails, and then checks the
// site.
fn found_wrapped_by(wrapping: Str, more_helpers: Str = "") -> List<Finding> {
  loop_body = "if err := check(item); err != nil \{ {wrapping} }"
  sample.findings_of("for i, item := range r.Items \{ {loop_body} }" + needs_site, more_helpers)
}

const item_messages: List<Text> = [
  "item …: result is required",
  "item …: a failed item needs a note",
  "site is required",
]

test "an error may be appended to a pattern's arguments" {
  findings = found_wrapped_by(`return wrapf(err, "item %d", i+1)`)
  expect outline(findings) == [has_result, has_note, has_site]
  expect messages(findings) == item_messages
}

test "an appended error keeps its place in the pattern" {
  (body, message) = each(
    (`args = append(args, err); return fmt.Errorf(format+": %v", args...)`, "item …: @"),
    (`return errorf(format+" (%s)", append(args, err.Error())...)`, "item … (@)"),
    (`return fmt.Errorf("%w in "+format, append([]any{err}, args...)...)`, "@ in item …"),
    (`return errors.New(fmt.Sprintf(format+": %v", append(args[:1:1], err)...))`, "item …: @"),
    (`return fmt.Errorf(fmt.Sprint(format)+": %w", append(args, err)...)`, "…: @"),
    (
      `all := make([]any, 0); all = append(all, args...); all = append(all, err); return errorf(format+": %w", all...)`,
      "item …: @",
    ),
  )

  helper = "func wrap(err error, format string, args ...any) error \{ {body} }"
  findings = found_wrapped_by(`return wrap(err, "item %d", i+1)`, helper)
  expect outline(findings) == [has_result, has_note, has_site]
  expect findings[0].message == message.replace("@", "result is required")
}

test "an error may be assigned to a wrapper's field" {
  wrapping = each(
    `wrapped := &ItemError{Number: i + 1}; wrapped.Err = err; return wrapped`,
    `wrapped := new(ItemError); wrapped.Err = err; wrapped.Number = i + 1; return wrapped`,
    `var wrapped ItemError; wrapped.Number, wrapped.Err = i+1, err; return &wrapped`,
    `wrapped := ItemError{}; wrapped.Err = err; if store.Has("") { wrapped.Number = i }; return &wrapped`,
    `wrapped := numbered(i); wrapped.Err = err; return wrapped`,
    `return numbered(i).around(err)`,
    `wrapped := numbered(i); wrapped.set(err); return wrapped`,
    `wrapped := numbered(i); fill(wrapped, err); return wrapped`,
  )

  more = `
    func numbered(i int) *ItemError { return &ItemError{Number: i + 1} }
    func (e *ItemError) around(err error) *ItemError { e.Err = err; return e }
    func (e *ItemError) set(err error) { e.Err = err }
    func fill(e *ItemError, err error) { e.Err = err }
    `

  findings = found_wrapped_by(wrapping, more)
  expect outline(findings) == [has_result, has_note, has_site]
  expect messages(findings) == item_messages
}

test "a field may get an error's text, a list of errors, or an error that's wrapped already" {
  (wrapping, message) = each(
    (`w := Problem{Field: "item"}; w.Text = err.Error(); return w`, "item @"),
    (`w := &Problem{}; w.Text = "no: " + err.Error(); return w`, "… no: @"),
    (`var w Problem; w.Causes = append(w.Causes, err); return w`, "@"),
    (`var w Problem; w.Inner.Err = err; return w`, "@"),
    (`w := &ItemError{}; w.Err = fmt.Errorf("no: %w", err); return w`, "item …: no: @"),
    (`text := "item: "; text += err.Error(); text += "!"; return errors.New(text)`, "item: @!"),
    (
      `text := err.Error(); if i > 0 { text = "later: " + text }; return errors.New(text)`,
      "later: @",
    ),
  )

  more = `
    type Problem struct{ Field, Text string; Causes []error; Inner ItemError }
    func (p Problem) Error() string { return p.Field + " " + p.Text }
    `

  findings = found_wrapped_by(wrapping, more)
  expect outline(findings) == [has_result, has_note, has_site]
  expect findings[0].message == message.replace("@", "result is required")
}

test "a wrapper whose field may be nil, or was another wrapper's, keeps its own rule" {
  wrapping = each(
    `w := &ItemError{}; w.Err = checkBadge(r.Inspector, store)`,
    `w := &ItemError{}; if err := checkPerson(r.Inspector); err != nil && store.Has("") { w.Err = err }`,
    `w := &ItemError{}; w.Err = errors.New("other"); w = &ItemError{Number: 1}`,
  )

  findings = sample.findings_of("if r.Site == \"\" \{ {wrapping}; return w }")
  expect outline(findings).filter(check => check != "server") == [has_site]
  expect findings[0].message.starts_with("&ItemError")
}

const deferred_helpers = `
  func annotate(errp *error, format string, args ...any) {
    if errp != nil && *errp != nil { *errp = fmt.Errorf("%s: %w", fmt.Sprintf(format, args...), *errp) }
  }

  func forgive(errp *error) { *errp = nil }
  func soften(err error, store Store) error { if store.Has("") { return nil }; return err }
  `

// `start` begins a function that checks the items and the site, which is the validator or its
// helper.
fn found_after(start: Str, is_in_helper: Bool) -> List<Finding> {
  function = "(r *Report, store Store) (err error) \{ {start}\n"
    + `for _, item := range r.Items { if err := check(item); err != nil { return err } }`
    + "{needs_site}; return nil }\n{deferred_helpers}"

  if is_in_helper {
    return sample.findings_of("return checkAll(r, store)", "func checkAll{function}")
  }

  sample.findings("func Validate{function}")
}

const wraps_result = `if err != nil { err = fmt.Errorf("report: %w", err) }`

test "a deferred function that only wraps the result adds its words to each rule" {
  start = each(
    "defer func() \{ {wraps_result} }()",
    `defer func() { if err == nil { return }; err = wrapf(err, "report") }()`,
    `defer func() { err = at("report", err) }()`,
    `defer func(name string) { err = at(name, err) }("report")`,
    `name := "report"; defer func() { if err != nil && store.Has(r.Site) { err = at(name, err) } }()`,
    `defer annotate(&err, "report")`,
    `defer func() { annotate(&err, "report") }()`,
    `defer func(errp *error) { *errp = at("report", *errp) }(&err)`,
    "if store.Has(r.Site) \{ defer func() \{ {wraps_result} }() }",
  )

  findings = found_after(start, each(false, true))
  expect outline(findings) == [has_result, has_note, has_site]
  expect messages(findings) == [
    "report: result is required",
    "report: a failed item needs a note",
    "report: site is required",
  ]
}

test "deferred wrappers run last first, and only on what's returned after them" {
  start = `
    if r.Inspector.Name == "" { return errors.New("name is required") }
    step := "first"
    defer func() { if err != nil { err = fmt.Errorf("outer %s: %w", step, err) } }()
    defer annotate(&err, "inner")
    step = "second"
    `

  findings = found_after(start, each(false, true))
  expect outline(findings) == [has_name, has_result, has_note, has_site]
  expect messages(findings)[..2] == ["name is required", "outer …: inner: result is required"]
}

test "a function isn't followed if what it defers does more than wrap its result" {
  deferred = each(
    `func() { if store.Has(r.Site) { err = nil } }()`,
    `func() { if err != nil { err = soften(err, store) } }()`,
    `func() { if err != nil { err = errors.Unwrap(err) } }()`,
    `func() { if err != nil { err = errors.New("replaced") } }()`,
    `func() { err = fmt.Errorf("even nil: %w", err) }()`,
    `func() { if recover() == nil { err = at("report", err) } }()`,
    `func() { err = at("report", err); store.Has(r.Site) }()`,
    `func() { err = at("report", err); r.Site = "a" }()`,
    `func() { if err != nil { r = nil } }()`,
    `func() { err = forgiven(err) }()`,
    `forgive(&err)`,
  )

  start = "defer {deferred}; return checkPerson(r.Inspector) }\n"
    + `func forgiven(e error) (err error) { defer func() { err = nil }(); return e }`
    + "\nfunc unused(r *Report) error \{"

  findings = found_after(start, each(false, true))
  expect findings.all(finding => finding.verdict is :server_only(_))
  expect findings.any(
    finding => finding.verdict is :server_only(why) and why.contains("uses `defer")
  )
}

test "an error may be wrapped through a pointer, or by a closure" {
  wrapping = each(
    `annotate(&err, "item %d", i+1); return err`,
    `wrap := func(e error) error { return fmt.Errorf("item %d: %w", i+1, e) }; return wrap(err)`,
    `var wrap = func(s string, e error) error { if r.Site == "" { return at(s, e) }; return at(s+" "+r.Site, e) }; return wrap("item", err)`,
  )

  findings = found_wrapped_by(wrapping, deferred_helpers)
  expect outline(findings) == [has_result, has_note, has_site]
  expect findings[0].message.ends_with(": result is required")
}

test "a closure or a pointer that may do more than wrap an error isn't trusted" {
  wrapping = each(
    `go annotate(&err, "item"); return err`,
    `forgive(&err); return err`,
    `wrap := func(e error) error { return at("item", e) }; wrap = errors.Unwrap; return wrap(err)`,
    `wrap := func(e error) error { err = nil; return e }; _ = wrap(err); return err`,
  )

  findings = found_wrapped_by(wrapping, deferred_helpers)
  expect findings.all(each => each.verdict is :server_only(_) or each.message == "site is required")
}
