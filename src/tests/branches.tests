// Early returns, conditions, switches, and the statements that aren't followed.
import /src/samples { checks, has_site, labels, needs_site, required }

test "an early accept is a condition of every later rule" {
  expect checks(`if f.Draft { return nil }` + needs_site) == ["[if,[off,Draft],{has_site}]"]
  expect checks(`if db.IsAdmin() { return nil }` + needs_site) == ["server"]
}

test "a rejection that needs the server doesn't hold back later rules" {
  expect checks(`if err := db.Check(f.Kind); err != nil { return err }` + needs_site)
    == ["server", has_site]
}

test "a branch that always returns doesn't hold back later rules" {
  expect checks(
    `if f.Draft { if db.IsAdmin() { return nil }; return errors.New("no") }` + needs_site
  ) == ["server", "[if,[off,Draft],{has_site}]"]
}

test "a condition that's partly unknown is left out whole" {
  expect labels(`if f.Site == "" && db.IsStrict() { return errors.New("no") }`)
    == ["it depends on `db.IsStrict()` at a.go:2"]
  expect checks(`if f.Site == "" || db.IsStrict() { return errors.New("no") }`) == ["server"]
}

test "an early accept in one branch doesn't hold back the rules of the other" {
  body = `if f.Draft && f.Score > 0 { if f.Draft && db.IsAdmin() { return nil } } else { `
  expect checks(body + needs_site + "}")
    == ["[if,[or,[off,Draft],[<=,[number,Score],0]],{has_site}]"]
}

test "a branch that's never taken holds back no rule" {
  dead_code = each(
    `if f.Draft && !f.Draft { f.Site = "default" }`,
    `if f.Draft || !f.Draft {} else if db.IsAdmin() { return nil }`,
  )

  expect checks(dead_code + needs_site) == [has_site]
}

test "variables carry their conditions" {
  expect checks(`most := 5; if f.Draft { most = 9 }; if f.Score > most { return errors.New("no") }`)
    == ["[and,[or,[off,Draft],[<=,[number,Score],9]],[or,[on,Draft],[<=,[number,Score],5]]]"]
  expect checks(
    `var err error; if f.Site == "" { err = errors.New("no") }; if f.Draft { err = nil }; return err`
  ) == ["[if,[off,Draft],{has_site}]"]
}

test "only a deferred unlock is harmless" {
  expect checks(`var mu sync.Mutex; mu.Lock(); defer mu.Unlock()` + needs_site) == [has_site]
  expect labels(`defer db.Recover()` + needs_site) == ["p.Validate uses `defer db.Recover()`"]
}

test "a switch gives the allowed choices, and conditions for its cases" {
  body = `
    switch f.Kind {
    case "roof", "wall":
    case "floor":
      if f.Score > 3 { return bad }
    default:
      return bad
    }
    `

  expect checks(body)
    == ["[if,[=,[text,Kind],floor],[<=,[number,Score],3]]", "[in,[text,Kind],[roof,wall,floor]]"]
}

test "a switch's rejection that needs the server doesn't hold back its other cases" {
  expect checks(`switch { case db.IsClosed(): return bad; case f.Site == "": return bad }`)
    == ["server", has_site]
}

test "a break skips the rest of its case, and keeps its variables" {
  body = `
    strict := true
    switch f.Kind {
    case "roof":
      if f.Draft { strict = false; break }
      if f.Score > 3 { return bad }
    }
    if strict && f.Site == "" { return bad }
    `

  expect checks(body) == [
    "[if,[and,[off,Draft],[=,[text,Kind],roof]],[<=,[number,Score],3]]",
    "[if,[or,[!=,[text,Kind],roof],[off,Draft]],{has_site}]",
  ]
}

test "a type switch and a select stay on the server" {
  expect checks(`switch v := db.User().(type) { case int: if v > 1 { return bad } }` + needs_site)
    == ["server", has_site]
  expect checks(`select { case <-db.Done(): return nil; default: }` + needs_site) == ["server"]
}

test "goto and fallthrough aren't followed" {
  expect checks(`if f.Draft { goto end }` + needs_site + "; end: ;") == ["server"]
  expect checks(`switch { case f.Draft: fallthrough; default: return bad }`) == ["server"]
}

test "a case that returns its helper's answer keeps the case as its condition" {
  body = `switch f.Kind { case "roof": return required("site", f.Site); default: return bad }`
  expect checks(body, required) == ["[if,[=,[text,Kind],roof],{has_site}]", "[=,[text,Kind],roof]"]
}

test "a check that only runs if there's no error yet doesn't depend on the earlier ones" {
  body = `var err error = db.Check(); if err == nil { err = required("site", f.Site) }; return err`
  expect checks(body, required) == ["server", has_site]
}
