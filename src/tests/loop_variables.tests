// Before Go 1.22, all passes of a loop reuse its variables.
import /src/samples { Sample }

const types = `
  type Person struct{ Phone string; Boss *Person; Tags []string }
  type Report struct{ Inspector, Witness, Driver Person; Crew []Person }
  var bad = errors.New("phone needed")
  func reachable(p *Person) error { if p.Phone == "" { return bad }; return nil }
  `

fn checks(body: Str, manifest: Str? = "module m\ngo 1.21", build_line: Str = "") -> List<Text> {
  Sample { declarations: types, manifest, build_line }.checks(body)
}

const keeps_first = `
  var first *Person
  for i, p := range []Person{r.Inspector, r.Witness} { if i == 0 { first = &p } }
  if first.Phone == "" { return bad }
  `

const inspector = "[!=,[text,Inspector.Phone],'']"

test "a pointer that's kept beyond its pass gives no rule before Go 1.22" {
  expect checks(keeps_first) == ["server"]
  expect checks(keeps_first, "module m") == ["server"]
  expect checks(keeps_first, none) == ["server"]
  expect checks(keeps_first, "module m\ngo 1.24", "//go:build go1.21") == ["server"]
  expect checks(keeps_first, "module m\ngo 1.22") == [inspector]
  expect checks(`for _, p := range r.Crew { if err := reachable(&p); err != nil { return err } }`)
    == ["[each,Crew,[!=,[text,Crew[].Phone],'']]"]
}

test "a kept pointer holds back no check that doesn't go through it" {
  body = `
    var first *Person
    for i, p := range []Person{r.Inspector, r.Witness} {
      if i == 0 { first = &p }
      if err := reachable(&p); err != nil { return err }
    }
    if len(first.Tags) == 0 { return bad }
    if r.Inspector.Boss == nil { return bad }
    `

  expect checks(body)
    == [inspector, "[!=,[text,Witness.Phone],'']", "server", "[set,Inspector.Boss]"]
}

test "a pointer to a copy, or to what the variable points to, is good after its pass" {
  (keep, phone) = each((`p := p; first = &p`, "Phone"), (`first = &*p.Boss`, "Boss.Phone"))
  expect checks(keeps_first.replace("first = &p", "_ = &p; {keep}"))
    == ["[!=,[text,Inspector.{phone}],'']"]
}

test "a pointer that ends with its pass isn't kept, even if a later pass skips it" {
  body = `
    for _, p := range []Person{r.Inspector, r.Witness, r.Driver} {
      if p.Boss == nil { continue }
      q := &p
      if q.Phone == "" { return bad }
    }
    `

  expect checks(body) == ["Inspector", "Witness", "Driver"].map(
    who => "[if,[set,{who}.Boss],[!=,[text,{who}.Phone],'']]"
  )
}

test "a build line may also ask for a newer version" {
  expect checks(keeps_first, "module m\ngo 1.21", "//go:build go1.22") == [inspector]
}
