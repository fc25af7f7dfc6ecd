// Forms whose fields have generic types, or types from outside.
import /src/samples { Sample, findings_in, outline }

const generic_types = `
  type Item struct{ Note string }
  type Box[T any] struct{ Value T; Other *T; Items []T; Has bool }
  func (b *Box[T]) Set(value T) { b.Value = value }
  func (b Box[T]) SetOther(value T) { *b.Other = value }
  func (b Box[T]) Fill(value T) { for i := range b.Items { b.Items[i] = value } }
  func (b Box[T]) Get() T { return b.Value }
  func (b Box[T]) Size() int { return len(b.Items) }
  type Bag[T any] struct{ Items []T }
  func (b Bag[T]) Size() int { return len(b.Items) }
  type Nest[T any] struct{ Inner Bag[T] }
  type Form struct{ Text Box[string]; Main Box[*Item]; Data Nest[byte]; Levels []db.Level }
  var bad = errors.New("bad")
  `

const generic = Sample { declarations: generic_types, parameters: "f *Form" }

test "a field that generic code may have changed gives no rule" {
  body = each(
    `f.Text.Set("a"); if f.Text.Value == "" { return bad }`,
    `f.Text.SetOther("a"); if *f.Text.Other == "" { return bad }`,
    `f.Text.Fill("a"); for _, text := range f.Text.Items { if text == "" { return bad } }`,
    `f.Main.Get().Note = "a"; if f.Main.Value.Note == "" { return bad }`,
  )

  expect generic.checks(body) == ["server"]
}

test "generic code leaves the rules of the fields that it doesn't use" {
  expect generic.checks(`f.Text.Set("a"); if f.Text.Has && f.Text.Size() > 2 { return bad }`)
    == ["[if,[on,Text.Has],[<=,[count,Text.Items],2]]"]
}

test "a list that may be sent as base64 gives no rule" {
  size = each(`f.Data.Inner.Size()`, `len(f.Data.Inner.Items)`)
  expect generic.checks("if {size} > 2 \{ return bad }") == ["server"]
}

test "a list of a type from outside has a size, though its items aren't known" {
  body = `
    if len(f.Levels) == 0 { return bad }
    if len(f.Levels) > 10 { return bad }
    for _, level := range f.Levels { if level == 0 { return bad } }
    `

  expect generic.checks(body) == ["[!=,[count,Levels],0]", "[<=,[count,Levels],10]", "server"]
}

test "a generic form's list gives a rule unless the source may put bytes in it" {
  source = `
    package p
    import ("errors"; "example.com/db")
    type Page[T any] struct{ Items []T }
    func (p Page[U]) Validate() error { if len(p.Items) > 2 { return errors.New("no") }; return nil }
    func serve[V any]() { var _ Page[V] }
    `

  (used, expected) = each(
    (`var _ Page[string]`, "[<=,[count,Items],2]"),
    (`var _ Page[byte]`, "server"),
    (`var _ Page[db.Level]`, "[<=,[count,Items],2]"),
    (`var _ = serve[uint8]`, "server"),
    (`var _ = serve[db.Level]`, "[<=,[count,Items],2]"),
    (`type Two[A, B any] struct{ First Page[A] }; var _ Two[byte, db.Level]`, "server"),
    (
      `type Two[A, B any] struct{ First Page[A] }; var _ Two[db.Level, byte]`,
      "[<=,[count,Items],2]",
    ),
  )

  expect outline(findings_in([("a.go", "{source}\n{used}")])) == [expected]
}
