// What a tablet can read of a form, and which checks of it give rules.
import /src/samples { checks, findings_in, has_site, labels, outline }

test "required fields, ranges and choices" {
  body = `
    if strings.TrimSpace(f.Site) == "" { return errors.New("no site") }
    if f.Score < 1 || f.Score > 5 { return fmt.Errorf("score %d isn't 1 to %d", f.Score, 5) }
    if f.Kind != "roof" && f.Kind != "wall" { return errors.New("bad kind") }
    if utf8.RuneCountInString(f.Site) >= 80 { return errors.New("long site") }
    if len(f.Items) == 0 { return errors.New("no items") }
    if f.Heat != nil && *f.Heat > 99.5 { return errors.New("too hot") }
    `

  expect checks(body) == [
    "[!=,[trim,[text,Site]],'']",
    "[and,[>=,[number,Score],1],[<=,[number,Score],5]]",
    "[in,[text,Kind],[roof,wall]]",
    "[<,[chars,[text,Site]],80]",
    "[!=,[count,Items],0]",
    "[if,[set,Heat],[<=,[number,Heat],99.5]]",
  ]

  expect labels(body) == [
    "required Site: no site",
    "range Score: score … isn't 1 to 5",
    "choice Kind: bad kind",
    "range Site: long site",
    "required Items: no items",
    "range Heat: too hot",
  ]
}

test "what a tablet might work out differently stays on the server" {
  condition = each(
    `f.Score+1 > 5`,
    `int8(f.Score) > 5`,
    `f.Score > 1<<53`,
    `float32(*f.Heat) > 0.1`,
    `f.Site < "m"`,
    `f.Site == "\xff"`,
    `strings.ToLower(f.Site) == "a"`,
    `any(f.Score) == any(1.0)`,
    `f.Items[0].Skip`,
    `f.Site == db.Fill(f)`,
  )

  expect checks("if {condition} \{ return errors.New(\"no\") }") == ["server"]
}

test "rules use JSON names, and leave out fields that JSON doesn't fill plainly" {
  source = `
    package p
    type Problem struct{ Field, Text string }
    func (*Problem) Error() string { return "" }
    type Code string
    func (*Code) UnmarshalJSON([]byte) error { return nil }
    type Base struct{ ID int "json:\"id\"" }
    type Form struct {
      Base
      Where *struct{ Zip string "json:\"zip\"" } "json:\"where\""
      User  string "json:\"-\""
      Code  Code
      Data  []byte
    }
    func (f Form) Validate() error {
      if f.ID == 0 { return &Problem{"id", "is required"} }
      if f.Where.Zip == "" { return &Problem{} }
      if f.User == "" { return &Problem{} }
      if f.Code == "" { return &Problem{} }
      if len(f.Data) > 9 { return &Problem{} }
      return nil
    }
    `

  findings = findings_in([("a.go", source)])
  expect findings[0].message == "id: is required"
  expect outline(findings)
    == ["[!=,[number,id],0]", "[!=,[text,where.zip],'']", "server", "server", "server"]
}

test "a struct that reads its own JSON gives no rule behind a pointer either" {
  source = `
    package p
    import "errors"
    type Spot struct{ Zip string }
    func (*Spot) UnmarshalJSON([]byte) error { return nil }
    func (s *Spot) zip() string { return s.Zip }
    type Box[T any] struct{ Value T }
    func (b *Box[T]) Address() *T { return &b.Value }
    type Form struct{ Main *Spot; Spots []Spot; Others []*Spot; Box Box[Spot] }
    func Validate(f *Form) error {
      for i := range f.Spots { for j := range f.Others { if ZIP == "" { return errors.New("no") } } }
      return nil
    }
    `

  zip = each(
    "f.Main.Zip",
    "f.Main.zip()",
    "f.Spots[i].zip()",
    "f.Others[j].Zip",
    "f.Box.Address().Zip",
  )
  expect outline(findings_in([("a.go", source.replace("ZIP", zip))])) == ["server"]
}

test "a time can be required, but not compared" {
  source = `
    package p
    import ("errors"; "time"; "example.com/db")
    type Base struct{ Site string; Cache int "json:\"-\"" }
    type Form struct{ Base; At *time.Time; User int "json:\"-\"" }
    func (f *Form) Validate() error {
      if f.At == nil { return errors.New("no time") }
      if f.At.After(time.Now()) { return errors.New("too late") }
      if _, ok := db.User().(db.Admin); ok { return errors.New("no admins") }
      if f.Site == "" { return errors.New("no site") }
      return nil
    }
    `

  expect outline(findings_in([("a.go", source)])) == ["[set,At]", "server", "server", has_site]
}

test "a validator with no clear form, or no error to return, has no rules" {
  source = `
    package p
    import "errors"
    type Form struct{ Site string }
    func ValidateChange(a, b Form) error { return errors.New("no") }
    func ValidateQuietly(f Form) bool { return f.Site != "" }
    `

  expect outline(findings_in([("a.go", source)])) == ["server", "server"]
}

test "a constant under %c reads as its character" {
  body = `if f.Kind == "" { return fmt.Errorf("give a grade from %c to %c", 'A', 'D') }`
  expect labels(body) == ["required Kind: give a grade from A to D"]
}
