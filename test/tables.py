#!/usr/bin/env python3
"""Has Go run servers whose choices are in a slice or a map, and compares the rules with them.

A rule may only use a table's items if they're the ones that the validator sees.
"""
import itertools
import pathlib
import sys

sys.dont_write_bytecode = True
import harness
import tablet

FORMS = [{"Kind": kind} for kind in ("", "a", "b")]

# Each table starts with just "a". These are its literal, a test for the form's kind, and ways to
# let "b" in. @ is the table.
TABLES = [
    ('[]string{"a"}', "slices.Contains(@, f.Kind)", ['@ = append(@, "b")', '@[0] = "b"', 'copy(@, []string{"b"})']),
    ('map[string]bool{"a": true}', "@[f.Kind]", ['@ = map[string]bool{"b": true}', '@["b"] = true', 'm := @; m["b"] = true']),
]

# The folder of the package that changes them, and whether it's a module of its own.
PLACES = [("plugin", False), ("plugin", True), ("_plugin", False), ("testdata/plugin", False),
          ("internal/vendor", False), ("linked", False)]

# How it imports them, and what it then calls their package.
IMPORTS = [("", "forms."), ("other", "other."), (".", "")]

# How a validator may come by a table of its own, as `t`, and by a name for changing it, as `u`.
# T is the table's type, and L its literal.
ORIGINS = ["t := L; u := t", "u := L; t := u", "t := L; u := same(t)", "t := L; u := *(&t)", "t, u := both(L)",
           "t, u := twiceN()", "t, u := namedN()", "t, u := boxedN()", "t, u := L, L", "t, u := apartN()",
           "t := L; var u T; func() { u = t }()", "t := L; u := []T{t}[0]", "t := L; u := any(t).(T)"]
MAKERS = """
func twiceN() (T, T)    { t := L; return t, (t) }
func namedN() (t, u T)  { t = L; u = t; return }
func boxedN() (T, T)    { t := L; return t, same(t) }
func apartN() (T, T)    { t := L; u := L; return t, u }
"""

# Items for a literal, some of which turn out equal, and things to look for, one of which changes the form.
ITEMS = ["a", "b", 'same("a")', "f.Kind"]
SOUGHT = ['"a"', "f.Kind", "fill(f)"]
SEARCHES = ["slices.Contains([]string{X, Y}, Z)", "map[string]bool{X: true, Y: false}[Z]",
            "map[string]bool{X: false, Y: true}[Z]", "map[string]int{X: 1, Y: 2}[Z] == 2",
            'map[string]string{"a": X, "b": Y}[Z] == "a"', "isFirst([]string{X, Y}, Z)"]
HELPERS = """
func same[T any](x T) T                        { return x }
func both[T any](x T) (T, T)                   { return x, x }
func fill(f *Form) string                      { f.Kind = "a"; return "a" }
func isFirst(items []string, text string) bool { return items[0] == text }
"""

HEAD = '''package forms

import ("errors"; "slices")

type Form struct{ Kind string }

var errKind, _ = errors.New("kind"), slices.Max[[]int]
'''


def compare(folder, bodies, declarations, imported=""):
    """Returns whether each validator's rules refuse just what Go does. They may never refuse more."""
    validators = "".join(f"func Validate{n}(f *Form) error {{ {body}; return nil }}\n" for n, body in enumerate(bodies))
    harness.write_module(folder, {"forms.go": HEAD + declarations + validators}, harness.manifest_for("example.com/site-forms"))
    harness.write_runner(folder / "cmd", harness.numbered(len(bodies), "forms.Validate"), f'"example.com/site-forms"; {imported}')
    found, exact = harness.extract(folder), []
    for n, words in enumerate(harness.outcomes(folder / "cmd", [FORMS])):
        passes = [not tablet.broken_rules(found[f"forms.Validate{n}"][0], form) for form in FORMS]
        accepts = [word == "accepts" for word in words]
        for form, is_passed, is_accepted in zip(FORMS, passes, accepts, strict=True):
            assert is_passed or not is_accepted, f"{folder}: the tablet refuses {form}, but not `{bodies[n]}`"
        exact.append(passes == accepts)
    return exact


def changed_from_elsewhere(folder, place, is_module, import_name, prefix):
    """Every table is changed, apart from the last, which isn't exported."""
    cases = [(f"Table{n}", *case) for n, case in enumerate(
        (literal, test, change) for literal, test, changes in TABLES for change in changes)]
    changes = "".join(f"func init() {{ {change.replace('@', prefix + name)} }}\n" for name, _, _, change in cases)
    cases.append(("private", *TABLES[0]))

    if place == "linked":
        (folder / "_target").mkdir(parents=True)
        (folder / place).symlink_to("_target")
    harness.write_files(folder / place, {"plugin.go": f'package plugin\nimport {import_name} "example.com/site-forms"\n{changes}'})
    if is_module:
        harness.write_files(folder, {f"{place}/go.mod": harness.manifest_for("example.com/plugin"),
                                     "go.work": f"go 1.24\nuse (\n.\n./{place}\n)\n"})

    exact = compare(folder, [f"if !{test.replace('@', name)} {{ return errKind }}" for name, _, test, _ in cases],
                    "".join(f"var {name} = {literal}\n" for name, literal, _, _ in cases),
                    '_ "example.com/plugin"' if is_module else f'_ "example.com/site-forms/{place}"')
    assert exact[-1], f"{folder}: a table that nothing can change gives no rule"


def own_tables(folder):
    bodies, declarations = [], HELPERS
    for n, (literal, test, changes) in enumerate(TABLES):
        def filled(code):
            return code.replace("N", str(n)).replace("T", literal.split("{")[0]).replace("L", literal)

        declarations += filled(MAKERS)
        bodies += [f"{filled(origin)}; {change.replace('@', 'u')}; _ = u; if !{test.replace('@', 't')} {{ return errKind }}"
                   for origin, change in itertools.product(ORIGINS, changes)]
    for search, x, y, z in itertools.product(SEARCHES, ITEMS, ITEMS, SOUGHT):
        test = search.replace("X", x).replace("Y", y).replace("Z", z)
        bodies += [f'a, b := "a", "b"; _, _ = a, b; if {sign}({test}) {{ return errKind }}' for sign in ("", "!")]
    exact = compare(folder, bodies, declarations)
    assert sum(exact) > len(exact) / 2, "too little was extracted to test much"


own_tables(pathlib.Path("own"))
for n, (place, imported) in enumerate(itertools.product(PLACES, IMPORTS)):
    changed_from_elsewhere(pathlib.Path(f"server{n}"), *place, *imported)
