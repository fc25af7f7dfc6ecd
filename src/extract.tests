// Whatever way a validator has to refuse a form, the two files say something of it.
import ./samples { Sample }

const sample = Sample { declarations: "type Report struct\{ Site, Signature string }" }

fn tallies(code: Str) -> List<Text> { sample.reports(code).map(report => report.tally()) }

fn Report.listed(self) -> List<Text> {
  @server_only().map(entry => "{entry.source[0].line}: {entry.reason}")
}

test "a validator that has a result beside its error may refuse by it" {
  code = `
    func ValidateDraft(r *Report) (bool, error) {
      if r.Site == "" { return false, nil }
      return true, nil
    }
    func ValidateFinal(r *Report) (bool, error) {
      if r.Signature == "" { return false, errors.New("signature is required") }
      if r.Site == "" { return false, nil }
      return true, nil
    }
    `

  expect tallies(code) == [
    "p.ValidateDraft: 0 extracted, 1 server-only",
    "p.ValidateFinal: 1 extracted, 1 server-only",
  ]
  expect sample.reports(code)[1].listed()
    == ["6: p.ValidateFinal may also refuse a form by a result other than its error"]
}

test "a helper's other results get no entry" {
  code = `
    func ValidateDraft(r *Report) ([]string, error) {
      var problems []string
      if r.Site == "" { problems = append(problems, "site is required") }
      if r.Signature == "" { problems = append(problems, "signature is required") }
      return problems, nil
    }
    func ValidateFinal(r *Report) error { _, err := validateSite(r); return err }
    func validateSite(r *Report) (string, error) {
      if r.Site == "" { return "", errors.New("site is required") }
      return r.Site, nil
    }
    `

  expect tallies(code) == [
    "p.ValidateDraft: 0 extracted, 1 server-only",
    "p.ValidateFinal: 1 extracted, 0 server-only",
  ]
}

test "a validator in which no rejection is found has an entry, unless it plainly does nothing" {
  (body, count) = each(
    (`db.Must(r.Site != "")`, 1),
    (`defer db.Check(r, &err)`, 1),
    (`_ = r.Site[0]`, 1),
    ("", 0),
    (`site := r.Site; if site == "" { site = r.Signature }`, 0),
    (`if r.Site == "" || len(r.Signature) > 1 { return nil }`, 0),
  )

  expect tallies("func Validate(r *Report) (err error) \{ {body}; return nil }")
    == ["p.Validate: 0 extracted, {count} server-only"]
}

test "a package variable of a function type is a validator, whose rejections stay on the server" {
  code = `
    var validateStrictly = true
    func ValidateDraft(r *Report) error { if r.Site == "" { return errors.New("no site") }; return nil }
    var ValidateFinal = func(r *Report) error {
      if r.Signature == "" { return errors.New("signature is required") }
      if r.Site == "" { return errors.New("site is required") }
      return nil
    }
    func ValidateLast(r *Report) error { return nil }
    `

  expect tallies(code) == [
    "p.ValidateDraft: 1 extracted, 0 server-only",
    "p.ValidateFinal: 0 extracted, 2 server-only",
    "p.ValidateLast: 0 extracted, 0 server-only",
  ]

  reason = "p.ValidateFinal is a variable, so it can be reassigned"
  expect sample.reports(code)[1].listed() == ["5: {reason}", "6: {reason}"]
}

test "a variable's rejections are those of every value that it's given, or else it has one entry" {
  (code, lines) = each(
    (`var Validate func(*Report) error`, "2"),
    (`var Validate func(*Report) (bool, error)`, "2"),
    (`var Validate = func(*Report) error { return nil }`, "2"),
    (`var Validate = db.Check; var _ = Validate(nil)`, "2"),
    (`var Validate = check`, "3"),
    (`var Validate db.Checker = check`, "3"),
    (`var Validate = made()`, "4"),
    (`var Validate = check; func init() { Validate = made() }`, "3 4"),
  )

  helpers = `
    func check(r *Report) error { if r.Site == "" { return errors.New("no") }; return nil }
    func made() func(*Report) error { return func(*Report) error { return db.ErrClosed } }
    `

  [report] = sample.reports("{code}\n{helpers}") else panic("not one validator")
  expect report.rules().is_empty()
  expect report.server_only().map(entry => "{entry.source[0].line}").join(" ") == lines
}

test "a variable can be named or be a helper, as a function can" {
  code = `
    var validate = db.NewValidator()
    var validateSite func(*Report) error
    var accept = func(r *Report) error { return validate.Struct(r) }
    func init() { validateSite = func(*Report) error { return errors.New("no") } }
    func Validate(r *Report) error { return validateSite(r) }
    `

  expect Sample { ..sample, named: ["accept"] }.reports(code).map(report => report.tally())
    == ["p.accept: 0 extracted, 1 server-only", "p.Validate: 0 extracted, 2 server-only"]
}
