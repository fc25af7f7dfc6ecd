// Choices and limits that are kept in a slice or a map.
import /src/samples { checks, findings_in, has_kind, outline }

test "choices come from constant slices and maps" {
  tables = `
    var list = []string{"roof", "wall"}
    var set = map[string]struct{}{"roof": {}, "wall": {}}
    var flags = map[string]bool{"roof": true, "floor": false, "wall": true}
    func oneOf(text string, choices ...string) bool { return slices.Contains(choices, text) }
    `

  guard = each(
    `!slices.Contains(list, f.Kind)`,
    `local := []string{"roof", "wall"}; !slices.Contains(local, f.Kind)`,
    `_, ok := set[f.Kind]; !ok`,
    `!flags[f.Kind]`,
    `!oneOf(f.Kind, "roof", "wall")`,
    `!oneOf(f.Kind, list...)`,
  )

  expect checks("if {guard} \{ return bad }", tables) == [has_kind]
}

test "a limit comes from a constant map" {
  expect checks(`if f.Score > most[f.Kind] { return bad }`, `var most = map[string]int{"roof": 5}`)
    == [
      "[and,[or,[!=,[text,Kind],roof],[<=,[number,Score],5]],[or,[=,[text,Kind],roof],[<=,[number,Score],0]]]",
    ]
}

test "a slice or a map that anything might change isn't trusted" {
  change = each(
    `list[0] = "floor"`,
    `list = append(list, "floor")`,
    `db.Load(list)`,
    `db.Load(&list)`,
    `db.Load(&list[0])`,
    `db.Load(list[1:])`,
    `other := list; other[0] = "floor"`,
    `same(list)[0] = "floor"`,
    `copy(list, db.Kinds())`,
    `for _, list[0] = range db.Kinds() {}`,
  )

  helpers = `var list = []string{"roof"}; func same(l []string) []string { return l }`
  guard = `if !slices.Contains(list, f.Kind) { return bad }`
  expect checks(guard, "{helpers}; func init() \{ {change} }") == ["server"]
  expect checks(`list := []string{"roof"}; ` + "{change}; {guard}", helpers) == ["server"]
}

test "a literal's items aren't trusted if Go may see others" {
  helpers = `
    func twice() (a, b []string) { list := []string{"roof"}; return list, list }
    func rank(low, high, kind string) int { return map[string]int{low: 1, high: 2}[kind] }
    func fill(f *Form) string { f.Kind = "roof"; return "roof" }
    `

  start = each(
    `a, b := twice(); a[0] = "wall"; if !slices.Contains(b, f.Kind)`,
    `if rank("roof", "roof", f.Kind) != 2`,
    `if !slices.Contains([]string{f.Kind}, fill(f))`,
  )

  expect checks("{start} \{ return bad }", helpers) == ["server"]
}

test "a package's setting isn't trusted, nor its exported list if others might change it" {
  expect checks(`if f.Score > most { return bad }`, `var most = 5`) == ["server"]
  expect checks(`if !slices.Contains(Kinds, f.Kind) { return bad }`, `var Kinds = []string{"roof"}`)
    == ["server"]
}

test "an exported list isn't trusted if code that wasn't checked with it may change it" {
  forms = `
    package forms
    import ("errors"; "slices")
    type Form struct{ Kind string }
    var Kinds = []string{"roof", "wall"}
    func Validate(f Form) error { if !slices.Contains(Kinds, f.Kind) { return errors.New("no") }; return nil }
    `

  (manifest, main) = each(
    ("cmd/go.mod", `import "m/site-forms"; func main() { forms.Kinds[0] = "floor" }`),
    ("cmd/go.mod", `import . "m/site-forms"; func main() { Kinds[0] = "floor" }`),
    ("cmd/README", `import _ "m/site-forms/_plugin"`),
  )

  files = [("go.mod", "module m/site-forms"), ("a.go", forms)]
  expect outline(findings_in(files)) == [has_kind]
  expect outline(
    findings_in(files + [(manifest, "module cmd"), ("cmd/main.go", "package main; {main}")])
  ) == ["server"]
}
