#!/usr/bin/env python3
"""Crosses the ways to keep and use a pointer to a loop's variable, and has Go run each validator as
1.21 and as 1.22. No rule may refuse a form that Go accepts, and where a pointer stays in its pass,
the rules have to be the same in both. Then it crosses the ways to ask for a version.
"""
import itertools
import sys

sys.dont_write_bytecode = True
import harness
import tablet

PRELUDE = '''package main
import "errors"
type Person struct{ Phone string; Tags []string; Home Place }
type Place struct{ Zip string }
type Form struct{ A, B Person; Crew []Person; Places map[string]Place; Draft bool }
var bad = errors.New("bad")
var saved *Person
func (p *Person) self() *Person { return p }
func (p *Person) fill()         { p.Phone = "1" }
func reachable(p *Person) error { if p.Phone == "" { return bad }; return nil }
func first(ps []*Person) *Person { return ps[0] }
'''

LOOPS = ["for i, p := range []Person{f.A, f.B}", 'for i, p := range []Person{{Phone: "1", Tags: []string{""}}, f.B}',
         "for i, p := range f.Crew"]
PASSES = ["i == 0", "kept == nil", "i == 0 && f.Draft", "true"]

# How a pass keeps a pointer to p, and how later code gets at it.
KEPT = [("kept = &p", "kept"), ("kept = p.self()", "kept"), ("q := &p; kept = &*q", "kept"), ("kept = &p; continue", "kept"),
        ("kept = &p; all = []*Person{&p}", "first(all)"), ("kept = &p; all = append(all, &p)", "all[0]"),
        ('kept = &p; named = map[string]*Person{"a": &p}', 'named["a"]'), ("saved = &p; kept = &f.A", "saved"),
        ("get = func() *Person { return &p }; kept = &f.A", "get()"), ("get = p.self; kept = &f.A", "get()"),
        ("q := p; kept = &q", "kept"), ("home = &p.Home; kept = &f.A", "(&Person{Home: *home, Tags: []string{home.Zip}})")]

# What each pass does first, and what's done after the loop. @ is the pointer.
CHECK = 'if @.Phone == "" { return bad }'
USED = [("", CHECK), (CHECK, ""), ("", 'copied := *@; if copied.Home.Zip == "" { return bad }'), ("", 'if home != nil && home.Zip == "" { return bad }'),
        ('@.Phone = "1"; if p.Phone == "" { return bad }', ""), ('@.fill(); if p.Phone == "" { return bad }', ""),
        ("", '@.Tags[0] = "1"; for _, tag := range f.B.Tags { if tag == "" { return bad } }')]

# In these, no check reads through a pointer that has left its pass.
WITHIN = ["if err := reachable(&p); err != nil { return err }", 'q := &p.Home; if q.Zip == "" { return bad }',
          'kept = &p; if kept.Phone == "" { return bad }', 'if i == 0 { kept = &p }; if p.Phone == "" { return bad }',
          'if err := reachable(p.self()); err != nil { return err }; p.fill()',
          'q := p; if i == 0 { kept = &q }; _ = &p; if kept.Phone == "" { return bad }']
OTHERS = [
    'var first *Place; for i, p := range []Place{f.Places["a"], f.Places["b"]} { if i == 0 { first = &p; continue }; first.Zip = "1"; if p.Zip == "" { return bad } }',
    'var set func(); for i, p := range []*Person{&f.A, &f.B} { if i == 0 { set = func() { p.Phone = "1" } } }; set(); if f.B.Phone == "" { return bad }',
    'var set func(); for i, p := range []Person{f.A, f.B} { if i == 0 { set = func() { p.Phone = "1" }; continue }; set(); if p.Phone == "" { return bad } }',
    'var first *string; for i, phone := range []string{f.A.Phone, f.B.Phone} { if i == 0 { first = &phone } }; if *first == "" { return bad }',
    'var first *Person; for _, p := range []Person{f.A, f.B} { for range []int{1} { if first == nil { first = &p; break } } }; if first.Phone == "" { return bad }',
    'var first *Person; for _, p := range []Person{f.A, f.B} { for _, q := range []*Person{&p} { if first == nil { first = func() *Person { return q }() } } }; if first.Phone == "" { return bad }',
]

PEOPLE = [{"Phone": phone, "Tags": [phone], "Home": {"Zip": phone}} for phone in ("", "1")]
FORMS = [{"A": a, "B": b, "Crew": [a, b], "Places": {"a": a["Home"], "b": b["Home"]}, "Draft": draft}
         for a, b, draft in itertools.product(PEOPLE, PEOPLE, (False, True))]


def in_loop(loop, inside, after=""):
    return ("var kept *Person; var all []*Person; var named map[string]*Person; var get func() *Person; var home *Place\n"
            f"_, _, _, _, _ = kept, all, named, get, home\n{loop} {{ _, _ = i, p; {inside} }}\n{after}")


def compare(bodies, manifest, top=""):
    """Returns each validator's checks, and what Go says of each form."""
    harness.write_module("server", {
        "types.go": PRELUDE,
        "a.go": f"{top}\n\npackage main\n" + "".join(
            f"func Validate{n}(f *Form) error {{\n{body}\nreturn nil\n}}\n" for n, body in enumerate(bodies))}, manifest)
    harness.write_runner("server", harness.numbered(len(bodies)))
    outcomes, found = harness.outcomes("server", [FORMS], may_fail=["panics"]), harness.extract("server")
    validators = [found[f"main.Validate{n}"][0] for n in range(len(bodies))]
    wrong = [body for body, validator, words in zip(bodies, validators, outcomes, strict=True)
             if any(word == "accepts" and tablet.broken_rules(validator, form) for form, word in zip(FORMS, words))]
    assert not wrong, f"with {manifest!r} and {top!r}, {len(wrong)} of {len(bodies)} validators refuse a good form, such as\n{wrong[0]}"
    return [[rule["check"] for rule in validator["rules"]] for validator in validators], outcomes


within = [in_loop(*case) for case in itertools.product(LOOPS, WITHIN)]
bodies = within + OTHERS + [
    in_loop(loop, f"if kept != nil {{ {during.replace('@', pointer)} }}; if {when} {{ {keep} }}", f"if kept != nil {{ {after.replace('@', pointer)} }}")
    for loop, when, (keep, pointer), (during, after) in itertools.product(LOOPS, PASSES, KEPT, USED)]
old, new = (compare(bodies, harness.manifest_for("server", version))[0] for version in ("1.21", "1.22"))
for body, old_checks, new_checks in zip(within, old, new):
    assert old_checks == new_checks and (new_checks or LOOPS[0] not in body), f"before 1.22, the rules differ in\n{body}"

# Only the first pass keeps a pointer, so there's a rule just where Go says that it's of the first item.
sample = [in_loop(LOOPS[0], "if i == 0 { kept = &p }", CHECK.replace("@", "kept"))]
for lines, top in itertools.product(
        ["", "go 1.9\n", "go 1.21.13\n\ntoolchain go1.24.0\n", "// go 1.24\ngo 1.21 // 1.22\n", "go\t1.22rc1\r\n", "go 1.22.0\n"],
        ["", "//go:build go1.21", "//go:build linux && go1.22", "//go:build go1.22 || linux", "//go:build go1.18 || go1.23"]):
    [checks], [words] = compare(sample, f"module server\n\n{lines}", top)
    is_of_first = words == ["accepts" if form["A"]["Phone"] else "rejects" for form in FORMS]
    assert bool(checks) == is_of_first, f"with {lines!r} and {top!r}, the rules are {checks}"
