// Checks that share one error variable. The first tests are the owner's samples.
import ./samples { findings_in, format_labels, labels, labels_of }

const required =
  `func required(s string) error { if s == "" { return errors.New("required") }; return nil }`

test "fields that share an error each get their own rule" {
  body = `
    var err error
    if f.Draft { err = required(f.Site) }
    if err != nil { return fmt.Errorf("site: %w", err) }
    if f.Score > 0 { err = required(f.Kind) }
    if err != nil { return fmt.Errorf("kind: %w", err) }
    `

  expect labels(body, required)
    == ["required Site: site: required", "required Kind: kind: required"]
}

test "so do questions that can be skipped" {
  questions = List.filled_by(6, n => "q{n}")
  source = `
    package form
    import ("errors"; "fmt")
    type Item struct{ Result, Note string }
    type Report struct{ Answers map[string]Item; Skipped map[string]bool }
    func Validate(r *Report) error {
      var err error
      for _, q := range questions {
        if r.Skipped[q] { continue }
        if r.Answers[q].Result == "fail" { err = required(r.Answers[q].Note) }
        if err != nil { return fmt.Errorf("%s: %w", q, err) }
      }
      return nil
    }
    `

  declared = "var questions = []string\{\"{questions.join(`", "`)}\"}"
  expect labels_of(findings_in([("form.go", "{source}\n{declared}\n{required}")]))
    == questions.map(q => "required Answers.{q}.Note: {q}: required")
}

test "so do optional dates" {
  body = `
    var err error
    if f.Site != "" { _, err = time.Parse(time.DateOnly, f.Site) }
    if err != nil { return fmt.Errorf("tested: %w", err) }
    if f.Kind != "" { _, err = time.Parse(time.DateOnly, f.Kind) }
    if err != nil { return fmt.Errorf("due: %w", err) }
    `

  expect format_labels(body) == [
    "format Site: tested: must be a date like 2027-03-04",
    "format Kind: due: must be a date like 2027-03-04",
  ]
}
