import ./samples { Sample, checks, findings_in, labels, outline }

test "required fields, ranges and choices" {
  body = `
    if strings.TrimSpace(f.Site) == "" { return errors.New("no site") }
    if f.Score < 1 || f.Score > 5 { return fmt.Errorf("score %d isn't 1 to %d", f.Score, 5) }
    if f.Kind != "roof" && f.Kind != "wall" { return errors.New("bad kind") }
    if utf8.RuneCountInString(f.Site) >= 80 { return errors.New("long site") }
    if len(f.Items) == 0 { return errors.New("no items") }
    if f.Heat != nil && *f.Heat > 99.5 { return errors.New("too hot") }
    `

  expect checks(body) == [
    "[!=,[trim,[text,Site]],'']",
    "[and,[>=,[number,Score],1],[<=,[number,Score],5]]",
    "[in,[text,Kind],[roof,wall]]",
    "[<,[chars,[text,Site]],80]",
    "[!=,[count,Items],0]",
    "[if,[set,Heat],[<=,[number,Heat],99.5]]",
  ]

  expect labels(body) == [
    "required Site: no site",
    "range Score: score … isn't 1 to 5",
    "choice Kind: bad kind",
    "range Site: long site",
    "required Items: no items",
    "range Heat: too hot",
  ]
}

const needs_site = `; if f.Site == "" { return errors.New("no site") }`
const has_site = "[!=,[text,Site],'']"

test "an early accept is a condition of every later rule" {
  expect checks(`if f.Draft { return nil }` + needs_site) == ["[if,[off,Draft],{has_site}]"]
  expect checks(`if db.IsAdmin() { return nil }` + needs_site) == ["server"]
}

test "a rejection that needs the server doesn't hold back later rules" {
  expect checks(`if err := db.Check(f.Kind); err != nil { return err }` + needs_site)
    == ["server", has_site]
}

test "a branch that always returns doesn't hold back later rules" {
  expect checks(
    `if f.Draft { if db.IsAdmin() { return nil }; return errors.New("no") }` + needs_site
  ) == ["server", "[if,[off,Draft],{has_site}]"]
}

test "a condition that's partly unknown is left out whole" {
  expect labels(`if f.Site == "" && db.IsStrict() { return errors.New("no") }`)
    == ["it depends on `db.IsStrict()` at a.go:2"]
  expect checks(`if f.Site == "" || db.IsStrict() { return errors.New("no") }`) == ["server"]
}

test "an early accept in one branch doesn't hold back the rules of the other" {
  body = `if f.Draft && f.Score > 0 { if f.Draft && db.IsAdmin() { return nil } } else { `
  expect checks(body + needs_site + "}")
    == ["[if,[or,[off,Draft],[<=,[number,Score],0]],{has_site}]"]
}

test "a branch that's never taken holds back no rule" {
  dead_code = each(
    `if f.Draft && !f.Draft { f.Site = "default" }`,
    `if f.Draft || !f.Draft {} else if db.IsAdmin() { return nil }`,
  )

  expect checks(dead_code + needs_site) == [has_site]
}

test "variables carry their conditions" {
  expect checks(`most := 5; if f.Draft { most = 9 }; if f.Score > most { return errors.New("no") }`)
    == ["[and,[or,[off,Draft],[<=,[number,Score],9]],[or,[on,Draft],[<=,[number,Score],5]]]"]
  expect checks(
    `var err error; if f.Site == "" { err = errors.New("no") }; if f.Draft { err = nil }; return err`
  ) == ["[if,[off,Draft],{has_site}]"]
}

test "a field that may have been changed gives no rule" {
  change = each(
    `f.Site = "default"`,
    `db.Fill(f)`,
    `db.Fill(&f.Site)`,
    `g := f; g.Site = "default"`,
    `p := &f.Site; *p = "default"`,
    `*f = Form{Site: "default"}`,
    `func() { f.Site = "default" }()`,
    `var g any = f; db.Fill(g)`,
    `db.Fill([]*Form{f})`,
    `db.Fill(struct{ f *Form }{f})`,
    `m := map[*Form]int{}; m[f] = 1; db.Fill(m)`,
    `var g *Form; if db.Is() { g = f }; g.Site = "default"`,
    `g := f; g, g.Site = nil, "default"`,
    `go db.Fill(f)`,
    `db.Fill(db.Set{f: true})`,
    `for _, f.Site = range db.Sites() {}`,
  )

  expect checks(change + needs_site) == ["server"]
}

test "a change to one field leaves the rules of the others, and those before it" {
  expect checks(`f.Kind = "roof"; db.Save(f.Site, f.Items)` + needs_site + "; db.Save(f)")
    == [has_site]
}

test "a part of the form that's assigned to _ isn't changed" {
  unused = each(`_ = f`, `var _ = f.Items`, `_, _ = pair(f)`)
  helper = `func pair(f *Form) (*Form, bool) { return f, true }`
  expect checks(unused + `; if len(f.Items) == 0 { return bad }`, helper)
    == ["[!=,[count,Items],0]"]
}

test "what a tablet might work out differently stays on the server" {
  condition = each(
    `f.Score+1 > 5`,
    `int8(f.Score) > 5`,
    `f.Score > 1<<53`,
    `float32(*f.Heat) > 0.1`,
    `f.Site < "m"`,
    `f.Site == "\xff"`,
    `strings.ToLower(f.Site) == "a"`,
    `any(f.Score) == any(1.0)`,
    `f.Items[0].Skip`,
    `f.Site == db.Fill(f)`,
  )

  expect checks("if {condition} \{ return errors.New(\"no\") }") == ["server"]
}

test "a variable that a closure or a pointer may change isn't trusted" {
  change = each(`func() { most = 9 }()`, `db.Load(&most)`, `most++`)
  expect checks("most := 5; {change}; if f.Score > most \{ return errors.New(\"no\") }")
    == ["server"]
}

test "only a deferred unlock is harmless" {
  expect checks(`var mu sync.Mutex; mu.Lock(); defer mu.Unlock()` + needs_site) == [has_site]
  expect labels(`defer db.Recover()` + needs_site) == ["p.Validate uses `defer db.Recover()`"]
}

test "rules use JSON names, and leave out fields that JSON doesn't fill plainly" {
  source = `
    package p
    type Problem struct{ Field, Text string }
    func (*Problem) Error() string { return "" }
    type Code string
    func (*Code) UnmarshalJSON([]byte) error { return nil }
    type Base struct{ ID int "json:\"id\"" }
    type Form struct {
      Base
      Where *struct{ Zip string "json:\"zip\"" } "json:\"where\""
      User  string "json:\"-\""
      Code  Code
      Data  []byte
    }
    func (f Form) Validate() error {
      if f.ID == 0 { return &Problem{"id", "is required"} }
      if f.Where.Zip == "" { return &Problem{} }
      if f.User == "" { return &Problem{} }
      if f.Code == "" { return &Problem{} }
      if len(f.Data) > 9 { return &Problem{} }
      return nil
    }
    `

  findings = findings_in([("a.go", source)])
  expect findings[0].message == "id: is required"
  expect outline(findings)
    == ["[!=,[number,id],0]", "[!=,[text,where.zip],'']", "server", "server", "server"]
}

test "a struct that reads its own JSON gives no rule behind a pointer either" {
  source = `
    package p
    import "errors"
    type Spot struct{ Zip string }
    func (*Spot) UnmarshalJSON([]byte) error { return nil }
    func (s *Spot) zip() string { return s.Zip }
    type Box[T any] struct{ Value T }
    func (b *Box[T]) Address() *T { return &b.Value }
    type Form struct{ Main *Spot; Spots []Spot; Others []*Spot; Box Box[Spot] }
    func Validate(f *Form) error {
      for i := range f.Spots { for j := range f.Others { if ZIP == "" { return errors.New("no") } } }
      return nil
    }
    `

  zip = each(
    "f.Main.Zip",
    "f.Main.zip()",
    "f.Spots[i].zip()",
    "f.Others[j].Zip",
    "f.Box.Address().Zip",
  )
  expect outline(findings_in([("a.go", source.replace("ZIP", zip))])) == ["server"]
}

test "a validator with no clear form, or no error to return, has no rules" {
  source = `
    package p
    import "errors"
    type Form struct{ Site string }
    func ValidateChange(a, b Form) error { return errors.New("no") }
    func ValidateQuietly(f Form) bool { return f.Site != "" }
    `

  expect outline(findings_in([("a.go", source)])) == ["server", "server"]
}

const required = `
  func required(name, text string) error {
    if text == "" { return fmt.Errorf("%s is required", name) }
    return nil
  }
  `

test "a helper gives a rule for each call, with its arguments filled in" {
  body = `
    if err := required("site", f.Site); err != nil { return fmt.Errorf("header: %w", err) }
    if f.Draft { return nil }
    return required("kind", f.Kind)
    `

  expect checks(body, required) == [has_site, "[if,[off,Draft],[!=,[text,Kind],'']]"]
  expect labels(body, required)
    == ["required Site: header: site is required", "required Kind: kind is required"]
}

test "a helper's rejection is only a rule where the caller passes it on" {
  expect checks(
    `if err := required("site", f.Site); err != nil && !f.Draft { return err }`,
    required,
  ) == ["[if,[off,Draft],{has_site}]"]
  expect checks(`_ = required("site", f.Site)`, required) == ["server"]
  expect checks(`if err := required("site", f.Site); !errors.Is(err, bad) { return err }`, required)
    == ["server"]
  expect checks(`if required("site", f.Site) == nil { return bad }`, required)
    == ["[=,[text,Site],'']", "server"]
}

test "a helper's early return only ends the helper" {
  helper = `func (f *Form) score() error { if f.Draft { return nil }; if f.Score < 0 { return bad }; return nil }`
  expect checks(`if err := f.score(); err != nil { return err }` + needs_site, helper)
    == ["[if,[off,Draft],[>=,[number,Score],0]]", has_site]
}

test "one helper may have both kinds of check" {
  helper = `
    func site(name string) (size int, err error) {
      if !db.HasSite(name) { return 0, bad }
      if name == "" { err = bad; return }
      return len(name), nil
    }
    `

  expect checks(`if _, err := site(f.Site); err != nil { return err }`, helper)
    == ["server", has_site]
}

test "a helper's error is followed through a variable that an outside call declared" {
  body = `
    size, err := db.Size(f.Kind)
    if err != nil || size > 9 { return bad }
    err = required("site", f.Site)
    if err != nil { return err }
    `

  expect checks(body, required) == ["server", has_site]
}

test "helpers that return a Bool, and generic ones" {
  helper = `func within[T int | float64](n, low, high T) bool { if n < low { return false }; return n <= high }`
  expect checks(`if !within(f.Score, 1, 5) { return bad }`, helper)
    == ["[and,[>=,[number,Score],1],[<=,[number,Score],5]]"]
}

// A form that has fields of generic types, and of types from outside.
const generic_types = `
  type Item struct{ Note string }
  type Box[T any] struct{ Value T; Other *T; Items []T; Has bool }
  func (b *Box[T]) Set(value T) { b.Value = value }
  func (b Box[T]) SetOther(value T) { *b.Other = value }
  func (b Box[T]) Fill(value T) { for i := range b.Items { b.Items[i] = value } }
  func (b Box[T]) Get() T { return b.Value }
  func (b Box[T]) Size() int { return len(b.Items) }
  type Bag[T any] struct{ Items []T }
  func (b Bag[T]) Size() int { return len(b.Items) }
  type Nest[T any] struct{ Inner Bag[T] }
  type Form struct{ Text Box[string]; Main Box[*Item]; Data Nest[byte]; Levels []db.Level }
  var bad = errors.New("bad")
  `

const generic = Sample { declarations: generic_types, parameters: "f *Form" }

test "a field that generic code may have changed gives no rule" {
  body = each(
    `f.Text.Set("a"); if f.Text.Value == "" { return bad }`,
    `f.Text.SetOther("a"); if *f.Text.Other == "" { return bad }`,
    `f.Text.Fill("a"); for _, text := range f.Text.Items { if text == "" { return bad } }`,
    `f.Main.Get().Note = "a"; if f.Main.Value.Note == "" { return bad }`,
  )

  expect generic.checks(body) == ["server"]
}

test "generic code leaves the rules of the fields that it doesn't use" {
  expect generic.checks(`f.Text.Set("a"); if f.Text.Has && f.Text.Size() > 2 { return bad }`)
    == ["[if,[on,Text.Has],[<=,[count,Text.Items],2]]"]
}

test "a list that may be sent as base64 gives no rule" {
  size = each(`f.Data.Inner.Size()`, `len(f.Data.Inner.Items)`)
  expect generic.checks("if {size} > 2 \{ return bad }") == ["server"]
}

test "a list of a type from outside has a size, though its items aren't known" {
  body = `
    if len(f.Levels) == 0 { return bad }
    if len(f.Levels) > 10 { return bad }
    for _, level := range f.Levels { if level == 0 { return bad } }
    `

  expect generic.checks(body) == ["[!=,[count,Levels],0]", "[<=,[count,Levels],10]", "server"]
}

test "a generic form's list gives a rule unless the source may put bytes in it" {
  source = `
    package p
    import ("errors"; "example.com/db")
    type Page[T any] struct{ Items []T }
    func (p Page[U]) Validate() error { if len(p.Items) > 2 { return errors.New("no") }; return nil }
    func serve[V any]() { var _ Page[V] }
    `

  (used, expected) = each(
    (`var _ Page[string]`, "[<=,[count,Items],2]"),
    (`var _ Page[byte]`, "server"),
    (`var _ Page[db.Level]`, "[<=,[count,Items],2]"),
    (`var _ = serve[uint8]`, "server"),
    (`var _ = serve[db.Level]`, "[<=,[count,Items],2]"),
    (`type Two[A, B any] struct{ First Page[A] }; var _ Two[byte, db.Level]`, "server"),
    (
      `type Two[A, B any] struct{ First Page[A] }; var _ Two[db.Level, byte]`,
      "[<=,[count,Items],2]",
    ),
  )

  expect outline(findings_in([("a.go", "{source}\n{used}")])) == [expected]
}

test "a helper that changes the form spoils later rules" {
  expect checks(`f.fill()` + needs_site, `func (f *Form) fill() { f.Site = "default" }`)
    == ["server"]
}

test "a nil pointer that's returned as an error isn't nil" {
  helper = `
    type Problem struct{}
    func (*Problem) Error() string { return "" }
    func none() *Problem { return nil }
    func wrapped() error { return none() }
    `

  expect checks(`if none() != nil { return nil }` + needs_site, helper) == [has_site]
  expect checks(`if wrapped() != nil { return nil }` + needs_site, helper) == ["server", "server"]
}

test "a package's error is only trusted if it's never assigned" {
  body = `if f.Site == "" { return bad }`
  expect labels(body) == ["required Site: bad"]
  expect checks(body, `func relax() { bad = nil }`) == ["server"]
}

test "a helper that recovers, or calls itself, isn't followed" {
  recovers = `func heat(f *Form) error { defer func() { recover() }(); if *f.Heat < 1 { return bad }; return nil }`
  expect checks(`return heat(f)`, recovers) == ["server", "server"]
  expect labels(`return again(f)`, `func again(f *Form) error { return again(f) }`)
    == ["it depends on p.again, which calls itself"]
}

test "a helper in another package of the module is followed" {
  main = `
    package main
    import "example.com/m/text"
    type Form struct{ Site string }
    func Validate(f Form) error { return text.Required(f.Site) }
    `

  helper = `
    package text
    import "errors"
    var ErrBlank = errors.New("blank")
    func Required(s string) error { if s == "" { return ErrBlank }; return nil }
    `

  files = [("go.mod", "module example.com/m"), ("a.go", main), ("text/b.go", helper)]
  expect outline(findings_in(files)) == [has_site]
}

test "conditions and calls that double at each step are cut off" {
  var body = "ok, text := f.Draft, \"a\"\n", helpers = "func h0(n int) bool \{ return n > 0 }\n"
  for level in 1..=60 {
    body.add("ok = ok && f.Score > {level} || !ok && f.Score < {level}; text = text + text\n")
    helpers.add("func h{level}(n int) bool \{ return h{level - 1}(n) && h{level - 1}(n) }\n")
  }

  body.add(`if ok { return bad }; if !h60(f.Score) { return bad }`)
  expect checks(body + needs_site, helpers) == ["server", "server", has_site]
}

test "a switch gives the allowed choices, and conditions for its cases" {
  body = `
    switch f.Kind {
    case "roof", "wall":
    case "floor":
      if f.Score > 3 { return bad }
    default:
      return bad
    }
    `

  expect checks(body)
    == ["[if,[=,[text,Kind],floor],[<=,[number,Score],3]]", "[in,[text,Kind],[roof,wall,floor]]"]
}

test "a switch's rejection that needs the server doesn't hold back its other cases" {
  expect checks(`switch { case db.IsClosed(): return bad; case f.Site == "": return bad }`)
    == ["server", has_site]
}

test "a break skips the rest of its case, and keeps its variables" {
  body = `
    strict := true
    switch f.Kind {
    case "roof":
      if f.Draft { strict = false; break }
      if f.Score > 3 { return bad }
    }
    if strict && f.Site == "" { return bad }
    `

  expect checks(body) == [
    "[if,[and,[off,Draft],[=,[text,Kind],roof]],[<=,[number,Score],3]]",
    "[if,[or,[!=,[text,Kind],roof],[off,Draft]],{has_site}]",
  ]
}

test "a type switch and a select stay on the server" {
  expect checks(`switch v := db.User().(type) { case int: if v > 1 { return bad } }` + needs_site)
    == ["server", has_site]
  expect checks(`select { case <-db.Done(): return nil; default: }` + needs_site) == ["server"]
}

test "goto and fallthrough aren't followed" {
  expect checks(`if f.Draft { goto end }` + needs_site + "; end: ;") == ["server"]
  expect checks(`switch { case f.Draft: fallthrough; default: return bad }`) == ["server"]
}

test "a case that returns its helper's answer keeps the case as its condition" {
  body = `switch f.Kind { case "roof": return required("site", f.Site); default: return bad }`
  expect checks(body, required) == ["[if,[=,[text,Kind],roof],{has_site}]", "[=,[text,Kind],roof]"]
}

test "a check that only runs if there's no error yet doesn't depend on the earlier ones" {
  body = `var err error = db.Check(); if err == nil { err = required("site", f.Site) }; return err`
  expect checks(body, required) == ["server", has_site]
}

const kinds = "[in,[text,Kind],[roof,wall]]"

test "choices come from constant slices and maps" {
  tables = `
    var list = []string{"roof", "wall"}
    var set = map[string]struct{}{"roof": {}, "wall": {}}
    var flags = map[string]bool{"roof": true, "floor": false, "wall": true}
    func oneOf(text string, choices ...string) bool { return slices.Contains(choices, text) }
    `

  guard = each(
    `!slices.Contains(list, f.Kind)`,
    `local := []string{"roof", "wall"}; !slices.Contains(local, f.Kind)`,
    `_, ok := set[f.Kind]; !ok`,
    `!flags[f.Kind]`,
    `!oneOf(f.Kind, "roof", "wall")`,
    `!oneOf(f.Kind, list...)`,
  )

  expect checks("if {guard} \{ return bad }", tables) == [kinds]
}

test "a limit comes from a constant map" {
  expect checks(`if f.Score > most[f.Kind] { return bad }`, `var most = map[string]int{"roof": 5}`)
    == [
      "[and,[or,[!=,[text,Kind],roof],[<=,[number,Score],5]],[or,[=,[text,Kind],roof],[<=,[number,Score],0]]]",
    ]
}

test "a slice or a map that anything might change isn't trusted" {
  change = each(
    `list[0] = "floor"`,
    `list = append(list, "floor")`,
    `db.Load(list)`,
    `db.Load(&list)`,
    `db.Load(&list[0])`,
    `db.Load(list[1:])`,
    `other := list; other[0] = "floor"`,
    `same(list)[0] = "floor"`,
    `copy(list, db.Kinds())`,
    `for _, list[0] = range db.Kinds() {}`,
  )

  helpers = `var list = []string{"roof"}; func same(l []string) []string { return l }`
  guard = `if !slices.Contains(list, f.Kind) { return bad }`
  expect checks(guard, "{helpers}; func init() \{ {change} }") == ["server"]
  expect checks(`list := []string{"roof"}; ` + "{change}; {guard}", helpers) == ["server"]
}

test "a literal's items aren't trusted if Go may see others" {
  helpers = `
    func twice() (a, b []string) { list := []string{"roof"}; return list, list }
    func rank(low, high, kind string) int { return map[string]int{low: 1, high: 2}[kind] }
    func fill(f *Form) string { f.Kind = "roof"; return "roof" }
    `

  start = each(
    `a, b := twice(); a[0] = "wall"; if !slices.Contains(b, f.Kind)`,
    `if rank("roof", "roof", f.Kind) != 2`,
    `if !slices.Contains([]string{f.Kind}, fill(f))`,
  )

  expect checks("{start} \{ return bad }", helpers) == ["server"]
}

test "a package's setting isn't trusted, nor its exported list if others might change it" {
  expect checks(`if f.Score > most { return bad }`, `var most = 5`) == ["server"]
  expect checks(`if !slices.Contains(Kinds, f.Kind) { return bad }`, `var Kinds = []string{"roof"}`)
    == ["server"]
}

test "an exported list isn't trusted if code that wasn't checked with it may change it" {
  forms = `
    package forms
    import ("errors"; "slices")
    type Form struct{ Kind string }
    var Kinds = []string{"roof", "wall"}
    func Validate(f Form) error { if !slices.Contains(Kinds, f.Kind) { return errors.New("no") }; return nil }
    `

  (manifest, main) = each(
    ("cmd/go.mod", `import "m/site-forms"; func main() { forms.Kinds[0] = "floor" }`),
    ("cmd/go.mod", `import . "m/site-forms"; func main() { Kinds[0] = "floor" }`),
    ("cmd/README", `import _ "m/site-forms/_plugin"`),
  )

  files = [("go.mod", "module m/site-forms"), ("a.go", forms)]
  expect outline(findings_in(files)) == [kinds]
  expect outline(
    findings_in(files + [(manifest, "module cmd"), ("cmd/main.go", "package main; {main}")])
  ) == ["server"]
}

const needs_note = `if item.Result == "fail" && item.Note == "" { return bad }`
const has_note = "[if,[=,[text,Items[].Result],fail],[!=,[text,Items[].Note],'']]"

test "a note is needed when an item fails" {
  head = each(
    `for _, item := range f.Items {`,
    `for i := range f.Items { item := &f.Items[i];`,
    `for i := 0; i < len(f.Items); i++ { item := f.Items[i];`,
  )

  body = "{head} {needs_note} }" + needs_site
  expect checks(body) == ["[each,Items,{has_note}]", has_site]
  expect labels(body)[0] == "required Items[].Note: bad"
}

test "a continue is a condition of the rest of the pass" {
  expect checks("for _, item := range f.Items \{ if item.Skip \{ continue }; {needs_note} }") == [
    "[each,Items,[if,[and,[off,Items[].Skip],[=,[text,Items[].Result],fail]],[!=,[text,Items[].Note],'']]]",
  ]
}

test "a continue in one branch doesn't hold back the rules of the other" {
  body = `
    for _, item := range f.Items {
      if item.Skip && f.Draft { if item.Skip && db.IsAdmin() { continue } } else { return bad }
    }
    `

  expect checks(body) == ["[each,Items,[and,[on,Items[].Skip],[on,Draft]]]"]
}

test "a check that an earlier item can switch off stays on the server" {
  stop = each(
    `if item.Skip { break }`,
    `if item.Skip { return nil }`,
    `if item.Skip { break all }`,
    `if seen { continue }; seen = item.Skip`,
    `if i > 2 { continue }`,
  )

  expect checks("seen := false; all: for i, item := range f.Items \{ {stop}; {needs_note} }")
    == ["server"]
}

test "a change in one pass spoils the rules of the next" {
  expect checks("for _, item := range f.Items \{ {needs_note}; f.Items[1].Note = \"a\" }")
    == ["server"]
  expect checks(`for range db.Tries() { if f.Draft { return nil }; f.Draft = true }` + needs_site)
    == ["server"]
}

test "loops nest, but not over the same list" {
  expect checks(
    `for _, item := range f.Items { for _, photo := range item.Photos { if photo == "" { return bad } } }`
  ) == ["[each,Items,[each,Items[].Photos,[!=,[text,Items[].Photos[]],'']]]"]
  expect checks(
    `for _, a := range f.Items { for _, b := range f.Items { if a.Skip && !b.Skip { return bad } } }`
  ) == ["server"]
}

test "a loop may look for an item, by a flag or in a helper" {
  helper = `func skips(f *Form) bool { for _, item := range f.Items { if item.Skip { return true } }; return false }`
  search = each(
    `found := skips(f)`,
    `found := false; for _, item := range f.Items { if item.Skip { found = true } }`,
    `found := false; for _, item := range f.Items { if item.Skip { found = true; break } }`,
    `none := true; for _, item := range f.Items { none = none && !item.Skip }; found := !none`,
  )

  expect checks(search + `; if found && f.Site == "" { return bad }`, helper)
    == ["[if,[some,Items,[on,Items[].Skip]],{has_site}]"]
}

test "a loop over known items is unrolled" {
  helper = `
    func first(errs ...error) error { for _, err := range errs { if err != nil { return err } }; return nil }
    func known(kind string) bool { for _, each := range []string{"roof", "wall"} { if each == kind { return true } }; return false }
    `

  expect checks(`if !known(f.Kind) { return bad }`, helper) == [kinds]
  expect checks(`return first(db.Check(), required("site", f.Site))`, helper + "\n" + required)
    == ["server", has_site]
}

test "a check that each pass of an unrolled loop repeats gives one rule" {
  body = `for range []string{"a", "b"} { for _, item := range f.Items { ` + needs_note + ` } }`
  expect checks(body) == ["[each,Items,{has_note}]"]
}

test "any other loop stays on the server, and doesn't hold back later rules" {
  head =
    each(`for _, c := range f.Kind`, `for c := 0; c < f.Score; c += 2`, `for c := range db.Rows()`)
  expect checks("{head} \{ if c == 7 \{ return bad } }" + needs_site) == ["server", has_site]
}

test "errors that are collected and joined each give a rule" {
  body = `
    var errs []error
    if db.IsClosed() { errs = append(errs, bad) }
    errs = append(errs, required("site", f.Site))
    for _, item := range f.Items {
      if item.Result == "fail" && item.Note == "" { errs = append(errs, bad) }
    }
    return errors.Join(errs...)
    `

  expect checks(body, required) == ["server", has_site, "[each,Items,{has_note}]"]
}

test "errors that are joined one at a time each give one rule" {
  join = each(`err = errors.Join(err, NEW)`, `err = errors.Join(NEW, err)`)
  body = `
    var err error
    if f.Site == "" { ADD }
    if db.IsClosed() { ADD }
    if f.Draft { ADD_KIND }
    for _, item := range f.Items { if !item.Skip { ADD_NOTE } }
    return err
    `
    .replace("ADD_KIND", join.replace("NEW", `required("kind", f.Kind)`))
    .replace("ADD_NOTE", join.replace("NEW", `required("note", item.Note)`))
    .replace("ADD", join.replace("NEW", `errors.New("no")`))

  expect checks(body, required).sorted() == [
    has_site,
    "[each,Items,[if,[off,Items[].Skip],[!=,[text,Items[].Note],'']]]",
    "[if,[on,Draft],[!=,[text,Kind],'']]",
    "server",
  ]
}

test "a joined error keeps its own rule where checks overlap, unless it labels a tested one" {
  body = `
    var err error
    if f.Site == "" { err = errors.Join(err, errors.New("no site")) }
    if f.Score < 0 { err = errors.Join(err, errors.New("low")) }
    if f.Score < 0 && f.Draft { err = errors.Join(err, errors.New("low draft")) }
    if err != nil { return errors.Join(bad, err) }
    `

  expect labels(body)
    == ["required Site: bad: no site", "range Score: bad: low", "other Draft: bad: low draft"]
}

test "errors that were collected before an early return don't depend on it" {
  body = `
    var errs []error
    if f.Site == "" { errs = append(errs, bad) }
    if GUARD { return errors.Join(errs...) }
    if f.Score < 0 { errs = append(errs, bad) }
    return errors.Join(errs...)
    `

  expect checks(body.replace("GUARD", "db.IsAdmin()")) == [has_site, "server"]
  expect checks(body.replace("GUARD", "f.Draft"))
    == [has_site, "[if,[off,Draft],[>=,[number,Score],0]]"]
  expect checks(body.replace("GUARD", "len(errs) > 0")) == [has_site, "[>=,[number,Score],0]"]
}

test "an error that a branch collects doesn't depend on whether the branch then leaves" {
  (start, leave, end) =
    each(("", "return errors.Join(errs...)", ""), (`for range []int{1} {`, "continue", "}"))

  collect = `if f.Site == "" { errs = append(errs, bad) }`
  body = "var errs []error; {start} if f.Draft \{ {collect}; if db.IsAdmin() \{ {leave} } }; {end}"
  expect checks(body + "\nreturn errors.Join(errs...)")[0] == "[if,[on,Draft],{has_site}]"
}

test "an error that any branch collects gives one rule, though that branch may return early" {
  body = `
    var errs []error
    if f.Site == "" { errs = append(errs, errors.New("site is required")) }
    if f.Kind == "audit" {
      if f.Heat == nil { errs = append(errs, errors.New("an audit needs a reading")) }
    } else {
      if len(f.Items) == 0 { errs = append(errs, errors.New("a visit needs an item")) }
      if GUARD { return errors.Join(errs...) }
    }
    if f.Score < 0 { errs = append(errs, errors.New("score can't be negative")) }
    return errors.Join(errs...)
    `

  (guard, last) = each(
    ("db.IsClosed(f.Site)", "server"),
    ("f.Draft", "[if,[or,[=,[text,Kind],audit],[off,Draft]],[>=,[number,Score],0]]"),
  )

  expect checks(body.replace("GUARD", guard)).sorted() == [
    has_site,
    "[if,[!=,[text,Kind],audit],[!=,[count,Items],0]]",
    "[if,[=,[text,Kind],audit],[set,Heat]]",
    last,
  ]
}

test "a branch that may return early can collect in an unrolled loop, or from the server" {
  add = each(`errs = append(errs, NEW)`, `errs = append([]error{NEW}, errs...)`)
  body = `
    var errs []error
    if f.Draft { ADD_FIRST } else {
      for _, kind := range []string{"a", "b"} { if f.Kind == kind { ADD_BAD } }
      ADD_SECOND
      if db.IsAdmin() { return errors.Join(errs...) }
    }
    return errors.Join(errs...)
    `
    .replace("ADD_FIRST", add.replace("NEW", "db.First()"))
    .replace("ADD_BAD", add.replace("NEW", "bad"))
    .replace("ADD_SECOND", add.replace("NEW", "db.Second()"))

  expect checks(body).sorted() == [
    "[if,[off,Draft],[!=,[text,Kind],a]]",
    "[if,[off,Draft],[!=,[text,Kind],b]]",
    "server",
    "server",
  ]
}

test "a collected error doesn't depend on another branch that returns early or else rejects" {
  body = `
    var errs []error
    if f.Draft {
      if db.IsAdmin() { return errors.Join(errs...) }
      errs = append(errs, bad)
    } else if f.Site == "" { errs = append(errs, bad) }
    return errors.Join(errs...)
    `

  // The last is the early return, which has no error to hand on.
  expect checks(body) == ["server", "[if,[off,Draft],{has_site}]", "server"]
}

test "nor does it if that's a later branch, which tests its own condition again" {
  body = `
    var errs []error
    if f.Draft {
      if f.Site == "" { errs = append(errs, bad) }
    } else {
      if db.IsAdmin() { return errors.Join(errs...) }
      if !f.Draft { errs = append(errs, bad) }
    }
    return errors.Join(errs...)
    `

  expect checks(body).sorted() == ["[if,[on,Draft],{has_site}]", "server", "server"]
}

test "a collected error has one finding, whether or not its function is followed" {
  helpers = `type Problem struct{}; func (Problem) Error() string { return "" }`
  made = each(`errors.New("no")`, `&Problem{}`, `Problem{}`, `bad`)
  kept = each("errs = append(errs, {made})", "err = {made}")
  body = `var errs []error; var err error; if f.Site == "" { `
    + kept
    + ` }; return errors.Join(err, errors.Join(errs...))`

  expect checks(body, helpers) == [has_site]
  expect checks("defer db.Close(); {body}", helpers) == ["server", "server"]
}

test "problems that are collected as texts keep their messages" {
  body = `
    problems := []string{}
    if f.Site == "" { problems = append(problems, "no site") }
    problems = append(problems, scoring(f)...)
    if len(problems) > 0 { return errors.New("invalid: " + strings.Join(problems, "; ")) }
    `

  helper =
    `func scoring(f *Form) []string { if f.Score < 1 { return []string{"low score"} }; return nil }`
  expect labels(body, helper)
    == ["required Site: invalid: no site", "range Score: invalid: low score"]
}

test "collected errors aren't rules if they might not be returned" {
  start = `var errs []error; if f.Site == "" { errs = append(errs, errors.New("no site")) }; `
  ending = each(
    `if len(errs) > 1 { return bad }`,
    `db.Filter(errs); return errors.Join(errs...)`,
    `for i := range errs { errs[i] = nil }; return errors.Join(errs...)`,
    `errs = db.Filter(errs); if len(errs) > 0 { return bad }`,
  )

  expect checks(start + ending) == ["server", "server"]
}

test "a continue of an outer loop makes the rest of its pass depend on the inner one" {
  inner = `for _, photo := range item.Photos { if photo == "" { continue items } }`
  expect checks("items: for _, item := range f.Items \{ {inner}; {needs_note} }" + needs_site)
    == ["server", has_site]
}

test "long switches and chains are followed, and deep nesting stays on the server" {
  var cases = "", chain = "f.Score != 0"
  for n in 1..=300 {
    cases.add("case {n}: return bad\n")
    chain.add(" && f.Score != {n}")
  }

  expect checks("switch f.Score \{ {cases} }").count(check => check.starts_with("[!=,")) == 300
  expect labels("if {chain} \{ return bad }") == ["choice Score: bad"]
  for depth in [90, 99, 199, 300] {
    opening = each(`if f.Draft {`, `for range f.Site {`)
    expect checks(opening.repeat(depth) + "return bad" + "}".repeat(depth)).size == 1
  }
}

test "a search through thousands of codes doesn't take minutes" {
  codes = List.filled_by(8_000, n => "\"{n}\"").join(",")
  helper = "var codes = []string\{{codes}}\n"
    + `func known(kind string) error { for _, code := range codes { if code == kind { return nil } }; return bad }`
  expect checks(`if err := known(f.Kind); err != nil { return err }` + needs_site, helper)
    == ["server", has_site]
}

test "a time can be required, but not compared" {
  source = `
    package p
    import ("errors"; "time"; "example.com/db")
    type Base struct{ Site string; Cache int "json:\"-\"" }
    type Form struct{ Base; At *time.Time; User int "json:\"-\"" }
    func (f *Form) Validate() error {
      if f.At == nil { return errors.New("no time") }
      if f.At.After(time.Now()) { return errors.New("too late") }
      if _, ok := db.User().(db.Admin); ok { return errors.New("no admins") }
      if f.Site == "" { return errors.New("no site") }
      return nil
    }
    `

  expect outline(findings_in([("a.go", source)])) == ["[set,At]", "server", "server", has_site]
}

test "a form that's also an error is still changed through a helper's result" {
  helpers = `func (*Form) Error() string { return "" }; func same(f *Form) *Form { return f }`
  expect checks(`same(f).Site = "default"` + needs_site, helpers) == ["server", "server"]
}

test "a constant under %c reads as its character" {
  body = `if f.Kind == "" { return fmt.Errorf("give a grade from %c to %c", 'A', 'D') }`
  expect labels(body) == ["required Kind: give a grade from A to D"]
}
