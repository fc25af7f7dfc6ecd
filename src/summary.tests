import ./samples { labels }

test "a required field is named even if its condition is written second" {
  body = `
    if f.Site == "" && !f.Draft { return errors.New("site is required") }
    for _, item := range f.Items {
      if strings.TrimSpace(item.Note) == "" && item.Result == "fail" { return errors.New("needs a note") }
      if f.Draft && !item.Skip { return errors.New("a draft skips its items") }
    }
    if f.Kind == "" && len(f.Site) > 50 { return errors.New("too long") }
    `

  expect labels(body) == [
    "required Site: site is required",
    "required Items[].Note: needs a note",
    "required Items[].Skip: a draft skips its items",
    "range Site: too long",
  ]
}
