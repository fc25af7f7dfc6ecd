// Whatever way a validator has to refuse a form, the two files say something of it.
import ./golang { Go }
import ./syntax { SourceFile }

// This is one line, so that a sample's first line is line 2.
const head =
  `package p; import ("errors"; "example.com/db"); type Report struct{ Site, Signature string }`

fn reports_of(code: Str, named: [Text] = []) -> List<Report> {
  source = "{head}\n{code}"
  reports(Go.load([SourceFile { name: "a.go", contents: copy source.bytes }], [], named))
}

fn tallies(code: Str) -> List<Text> { reports_of(code).map(report => report.tally()) }

fn Report.listed(self) -> List<Text> {
  @server_only().map(entry => "{entry.source[0].line}: {entry.reason}")
}

test "a validator that has a result beside its error may refuse by it" {
  code = `
    func ValidateDraft(r *Report) (bool, error) {
      if r.Site == "" { return false, nil }
      return true, nil
    }
    func ValidateFinal(r *Report) (bool, error) {
      if r.Signature == "" { return false, errors.New("signature is required") }
      if r.Site == "" { return false, nil }
      return true, nil
    }
    `

  expect tallies(code) == [
    "p.ValidateDraft: 0 extracted, 1 server-only",
    "p.ValidateFinal: 1 extracted, 1 server-only",
  ]
  expect reports_of(code)[1].listed()
    == ["6: p.ValidateFinal may also refuse a form by a result other than its error"]
}

test "a helper's other results get no entry" {
  code = `
    func ValidateDraft(r *Report) ([]string, error) {
      var problems []string
      if r.Site == "" { problems = append(problems, "site is required") }
      if r.Signature == "" { problems = append(problems, "signature is required") }
      return problems, nil
    }
    func ValidateFinal(r *Report) error { _, err := validateSite(r); return err }
    func validateSite(r *Report) (string, error) {
      if r.Site == "" { return "", errors.New("site is required") }
      return r.Site, nil
    }
    `

  expect tallies(code) == [
    "p.ValidateDraft: 0 extracted, 1 server-only",
    "p.ValidateFinal: 1 extracted, 0 server-only",
  ]
}

test "a validator in which no rejection is found has an entry, unless it plainly does nothing" {
  (body, count) = each(
    (`db.Must(r.Site != "")`, 1),
    (`defer db.Check(r, &err)`, 1),
    (`_ = r.Site[0]`, 1),
    ("", 0),
    (`if r.Site == "" || len(r.Signature) > 1 { return nil }`, 0),
  )

  expect tallies("func Validate(r *Report) (err error) \{ {body}; return nil }")
    == ["p.Validate: 0 extracted, {count} server-only"]
}
