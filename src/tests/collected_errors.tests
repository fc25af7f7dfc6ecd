// Errors and problems that are collected, and returned together.
import /src/samples { checks, has_note, has_site, labels, required }

test "errors that are collected and joined each give a rule" {
  body = `
    var errs []error
    if db.IsClosed() { errs = append(errs, bad) }
    errs = append(errs, required("site", f.Site))
    for _, item := range f.Items {
      if item.Result == "fail" && item.Note == "" { errs = append(errs, bad) }
    }
    return errors.Join(errs...)
    `

  expect checks(body, required) == ["server", has_site, "[each,Items,{has_note}]"]
}

test "errors that are joined one at a time each give one rule" {
  join = each(`err = errors.Join(err, NEW)`, `err = errors.Join(NEW, err)`)
  body = `
    var err error
    if f.Site == "" { ADD }
    if db.IsClosed() { ADD }
    if f.Draft { ADD_KIND }
    for _, item := range f.Items { if !item.Skip { ADD_NOTE } }
    return err
    `
    .replace("ADD_KIND", join.replace("NEW", `required("kind", f.Kind)`))
    .replace("ADD_NOTE", join.replace("NEW", `required("note", item.Note)`))
    .replace("ADD", join.replace("NEW", `errors.New("no")`))

  expect checks(body, required).sorted() == [
    has_site,
    "[each,Items,[if,[off,Items[].Skip],[!=,[text,Items[].Note],'']]]",
    "[if,[on,Draft],[!=,[text,Kind],'']]",
    "server",
  ]
}

test "a joined error keeps its own rule where checks overlap, unless it labels a tested one" {
  body = `
    var err error
    if f.Site == "" { err = errors.Join(err, errors.New("no site")) }
    if f.Score < 0 { err = errors.Join(err, errors.New("low")) }
    if f.Score < 0 && f.Draft { err = errors.Join(err, errors.New("low draft")) }
    if err != nil { return errors.Join(bad, err) }
    `

  expect labels(body)
    == ["required Site: bad: no site", "range Score: bad: low", "other Draft: bad: low draft"]
}

test "errors that were collected before an early return don't depend on it" {
  body = `
    var errs []error
    if f.Site == "" { errs = append(errs, bad) }
    if GUARD { return errors.Join(errs...) }
    if f.Score < 0 { errs = append(errs, bad) }
    return errors.Join(errs...)
    `

  expect checks(body.replace("GUARD", "db.IsAdmin()")) == [has_site, "server"]
  expect checks(body.replace("GUARD", "f.Draft"))
    == [has_site, "[if,[off,Draft],[>=,[number,Score],0]]"]
  expect checks(body.replace("GUARD", "len(errs) > 0")) == [has_site, "[>=,[number,Score],0]"]
}

test "an error that a branch collects doesn't depend on whether the branch then leaves" {
  (start, leave, end) =
    each(("", "return errors.Join(errs...)", ""), (`for range []int{1} {`, "continue", "}"))

  collect = `if f.Site == "" { errs = append(errs, bad) }`
  body = "var errs []error; {start} if f.Draft \{ {collect}; if db.IsAdmin() \{ {leave} } }; {end}"
  expect checks(body + "\nreturn errors.Join(errs...)")[0] == "[if,[on,Draft],{has_site}]"
}

test "an error that any branch collects gives one rule, though that branch may return early" {
  body = `
    var errs []error
    if f.Site == "" { errs = append(errs, errors.New("site is required")) }
    if f.Kind == "audit" {
      if f.Heat == nil { errs = append(errs, errors.New("an audit needs a reading")) }
    } else {
      if len(f.Items) == 0 { errs = append(errs, errors.New("a visit needs an item")) }
      if GUARD { return errors.Join(errs...) }
    }
    if f.Score < 0 { errs = append(errs, errors.New("score can't be negative")) }
    return errors.Join(errs...)
    `

  (guard, last) = each(
    ("db.IsClosed(f.Site)", "server"),
    ("f.Draft", "[if,[or,[=,[text,Kind],audit],[off,Draft]],[>=,[number,Score],0]]"),
  )

  expect checks(body.replace("GUARD", guard)).sorted() == [
    has_site,
    "[if,[!=,[text,Kind],audit],[!=,[count,Items],0]]",
    "[if,[=,[text,Kind],audit],[set,Heat]]",
    last,
  ]
}

test "a branch that may return early can collect in an unrolled loop, or from the server" {
  add = each(`errs = append(errs, NEW)`, `errs = append([]error{NEW}, errs...)`)
  body = `
    var errs []error
    if f.Draft { ADD_FIRST } else {
      for _, kind := range []string{"a", "b"} { if f.Kind == kind { ADD_BAD } }
      ADD_SECOND
      if db.IsAdmin() { return errors.Join(errs...) }
    }
    return errors.Join(errs...)
    `
    .replace("ADD_FIRST", add.replace("NEW", "db.First()"))
    .replace("ADD_BAD", add.replace("NEW", "bad"))
    .replace("ADD_SECOND", add.replace("NEW", "db.Second()"))

  expect checks(body).sorted() == [
    "[if,[off,Draft],[!=,[text,Kind],a]]",
    "[if,[off,Draft],[!=,[text,Kind],b]]",
    "server",
    "server",
  ]
}

test "a collected error doesn't depend on another branch that returns early or else rejects" {
  body = `
    var errs []error
    if f.Draft {
      if db.IsAdmin() { return errors.Join(errs...) }
      errs = append(errs, bad)
    } else if f.Site == "" { errs = append(errs, bad) }
    return errors.Join(errs...)
    `

  // The last is the early return, which has no error to hand on.
  expect checks(body) == ["server", "[if,[off,Draft],{has_site}]", "server"]
}

test "nor does it if that's a later branch, which tests its own condition again" {
  body = `
    var errs []error
    if f.Draft {
      if f.Site == "" { errs = append(errs, bad) }
    } else {
      if db.IsAdmin() { return errors.Join(errs...) }
      if !f.Draft { errs = append(errs, bad) }
    }
    return errors.Join(errs...)
    `

  expect checks(body).sorted() == ["[if,[on,Draft],{has_site}]", "server", "server"]
}

test "a collected error has one finding, whether or not its function is followed" {
  helpers = `type Problem struct{}; func (Problem) Error() string { return "" }`
  made = each(`errors.New("no")`, `&Problem{}`, `Problem{}`, `bad`)
  kept = each("errs = append(errs, {made})", "err = {made}")
  body = `var errs []error; var err error; if f.Site == "" { `
    + kept
    + ` }; return errors.Join(err, errors.Join(errs...))`

  expect checks(body, helpers) == [has_site]
  expect checks("defer db.Close(); {body}", helpers) == ["server", "server"]
}

test "problems that are collected as texts keep their messages" {
  body = `
    problems := []string{}
    if f.Site == "" { problems = append(problems, "no site") }
    problems = append(problems, scoring(f)...)
    if len(problems) > 0 { return errors.New("invalid: " + strings.Join(problems, "; ")) }
    `

  helper =
    `func scoring(f *Form) []string { if f.Score < 1 { return []string{"low score"} }; return nil }`
  expect labels(body, helper)
    == ["required Site: invalid: no site", "range Score: invalid: low score"]
}

test "collected errors aren't rules if they might not be returned" {
  start = `var errs []error; if f.Site == "" { errs = append(errs, errors.New("no site")) }; `
  ending = each(
    `if len(errs) > 1 { return bad }`,
    `db.Filter(errs); return errors.Join(errs...)`,
    `for i := range errs { errs[i] = nil }; return errors.Join(errs...)`,
    `errs = db.Filter(errs); if len(errs) > 0 { return bad }`,
  )

  expect checks(start + ending) == ["server", "server"]
}
