import ./samples { findings_in, labels, labels_of }

test "a required field is named even if its condition is written second" {
  body = `
    if f.Site == "" && !f.Draft { return errors.New("site is required") }
    for _, item := range f.Items {
      if strings.TrimSpace(item.Note) == "" && item.Result == "fail" { return errors.New("needs a note") }
      if f.Draft && !item.Skip { return errors.New("a draft skips its items") }
    }
    if f.Kind == "" && len(f.Site) > 50 { return errors.New("too long") }
    `

  expect labels(body) == [
    "required Site: site is required",
    "required Items[].Note: needs a note",
    "required Items[].Skip: a draft skips its items",
    "range Site: too long",
  ]
}

// Parts that say that a field is empty or missing, each with that field.
const blanks = [
  (`f.Site == ""`, "Site"),
  (`"" == strings.TrimSpace(item.Note)`, "Items[].Note"),
  (`len(f.Site) == 0`, "Site"),
  (`utf8.RuneCountInString(strings.TrimSpace(f.Site)) < 1`, "Site"),
  (`len(item.Photos) <= 0`, "Items[].Photos"),
  (`!(len(item.Photos) > 0)`, "Items[].Photos"),
  (`f.Heat == nil`, "Heat"),
  (`(item.Photos == nil || len(item.Photos) == 0)`, "Items[].Photos"),
]

// Parts that test a tick box, or that a field is a certain text.
const switches = [`f.Draft`, `!f.Draft`, `item.Skip == false`, `item.Result == "fail"`]

// Parts that are neither.
const others = [
  `f.Score == 0`,
  `f.Score < 1`,
  `f.Score == 3`,
  `f.Kind != ""`,
  `f.Kind != "a"`,
  `len(f.Kind) == 1`,
  `len(f.Kind) > 50`,
  `f.Items != nil`,
  `f.Kind == item.Result`,
  `(f.Kind == "a" || f.Kind == "b")`,
  `(f.Kind == "" || f.Items == nil)`,
]

// The label of a check on each item, whose parts are joined by `&&` or else nested.
fn label_of(parts: [Str], is_nested: Bool = false) -> List<Text> {
  opening = parts.join(if is_nested { " \{ if " } else { " && " })
  closing = "}".repeat(if is_nested { parts.size } else { 1 })
  labels("for _, item := range f.Items \{ if {opening} \{ return bad {closing} }")
}

test "the one empty field is required, wherever it is among the parts before a switch" {
  ((blank, field), last, is_nested) = (each(blanks), each(switches), each(true, false))
  expect label_of([blank, last], is_nested) == ["required {field}: bad"]
  expect label_of([`f.Score == 0`, blank, last], is_nested) == ["required {field}: bad"]
  expect label_of([blank, `f.Kind == "a"`, last], is_nested) == ["required {field}: bad"]
}

test "a tick box may be behind a pointer" {
  source = `
    package p
    import "errors"
    type Form struct{ Site string; Draft *bool }
    func Validate(f Form) error {
      if f.Site == "" && (f.Draft == nil || !*f.Draft) { return errors.New("no") }
      return nil
    }
    `

  expect labels_of(findings_in([("a.go", source)])) == ["required Site: no"]
}

test "any other check is labeled by its last part" {
  (other, last) = (each(others), each(switches))
  expect label_of([other, last]) == label_of([last])
  expect label_of([`f.Site == ""`, other]) == label_of([other])
  expect label_of([`f.Site == ""`, `f.Heat == nil`, last]) == label_of([last])
  expect label_of([last, `f.Site == ""`, `f.Heat == nil`]) == ["required Heat: bad"]
}
