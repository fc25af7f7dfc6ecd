// A field or a variable gives no rule once it may have been changed.
import /src/samples { checks, has_site, needs_site }

test "a field that may have been changed gives no rule" {
  change = each(
    `f.Site = "default"`,
    `db.Fill(f)`,
    `db.Fill(&f.Site)`,
    `g := f; g.Site = "default"`,
    `p := &f.Site; *p = "default"`,
    `*f = Form{Site: "default"}`,
    `func() { f.Site = "default" }()`,
    `var g any = f; db.Fill(g)`,
    `db.Fill([]*Form{f})`,
    `db.Fill(struct{ f *Form }{f})`,
    `m := map[*Form]int{}; m[f] = 1; db.Fill(m)`,
    `var g *Form; if db.Is() { g = f }; g.Site = "default"`,
    `g := f; g, g.Site = nil, "default"`,
    `go db.Fill(f)`,
    `db.Fill(db.Set{f: true})`,
    `for _, f.Site = range db.Sites() {}`,
  )

  expect checks(change + needs_site) == ["server"]
}

test "a change to one field leaves the rules of the others, and those before it" {
  expect checks(`f.Kind = "roof"; db.Save(f.Site, f.Items)` + needs_site + "; db.Save(f)")
    == [has_site]
}

test "a part of the form that's assigned to _ isn't changed" {
  unused = each(`_ = f`, `var _ = f.Items`, `_, _ = pair(f)`)
  helper = `func pair(f *Form) (*Form, bool) { return f, true }`
  expect checks(unused + `; if len(f.Items) == 0 { return bad }`, helper)
    == ["[!=,[count,Items],0]"]
}

test "a variable that a closure or a pointer may change isn't trusted" {
  change = each(`func() { most = 9 }()`, `db.Load(&most)`, `most++`)
  expect checks("most := 5; {change}; if f.Score > most \{ return errors.New(\"no\") }")
    == ["server"]
}

test "a helper that changes the form spoils later rules" {
  expect checks(`f.fill()` + needs_site, `func (f *Form) fill() { f.Site = "default" }`)
    == ["server"]
}

test "a form that's also an error is still changed through a helper's result" {
  helpers = `func (*Form) Error() string { return "" }; func same(f *Form) *Form { return f }`
  expect checks(`same(f).Site = "default"` + needs_site, helpers) == ["server", "server"]
}
