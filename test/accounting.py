#!/usr/bin/env python3
"""Crosses the ways to reach a check with the ways to make its error and to keep it.

Go runs each validator, to show that its check does reject. The check's line then has to be in a
rule or a server-only entry, whether or not it can be followed.
"""
import itertools
import sys

sys.dont_write_bytecode = True
import harness

# In these, CHECK is the check's statements, # makes a name unique, and @ is the error.
MADE = ['errors.New("no")', 'fmt.Errorf("%s", "no")', '&Problem{"no"}', 'Problem{"no"}', 'Text("no")', "errBad",
        'problem("no")', 'maker.problem("no")', "io.EOF", 'os.NewSyscallError("no", io.EOF)', 'known["no"]', "maker.err"]
KEPT = ["return @", "err = @", "_, err = 0, @", "errs = append(errs, @)", "errs = append([]error{@}, errs...)",
        "err = errors.Join(err, @)", "defer func() { err = @ }()"]

METHOD = "Check(s string) (err error) { CHECK }"
RULE = "interface{ Check(string) error; Name() string }"
NAME = 'Name() string { return "" }'

# What's declared, and the call that the validator returns.
REACHED = [
    ("func check#(s string) (err error) { CHECK }", "check#(f.Site)"),
    ("func check#(s string) (err error) { defer func() {}(); CHECK }", "check#(f.Site)"),
    ("var check# = func(s string) (err error) { CHECK }", "check#(f.Site)"),
    (f"type T# struct{{}}; func (*T#) {METHOD}; func (T#) {NAME}", f"{RULE}(&T#{{}}).Check(f.Site)"),
    (f"type T# struct{{}}; func (T#) {METHOD}", "Rule[string](T#{}).Check(f.Site)"),
    (f"type T#[E any] struct{{}}; func (T#[E]) Check(e E) (err error) {{ s := fmt.Sprint(e); CHECK }}",
     "interface{ Check(string) error }(T#[string]{}).Check(f.Site)"),
    (f"type T# struct{{}}; func (T#) {METHOD}; type U# struct{{ *T# }}; func (U#) {NAME}", f"{RULE}(U#{{&T#{{}}}}).Check(f.Site)"),
    (f"type T# struct{{ *os.File }}; func (T#) {METHOD}", f"{RULE}(T#{{}}).Check(f.Site)"),
    (f"type T# int; func (T#) {METHOD}", "constrained(T#(0), f.Site)"),
    ("var validate# func(string) error; func init() { validate# = func(s string) (err error) { CHECK } }", "validate#(f.Site)"),
]

PRELUDE = '''
type Form struct{ Site string }
type Problem struct{ Text string }
type Text string
type Maker struct{ err error }
type Rule[T any] interface{ Check(T) error }

func (Problem) Error() string           { return "" }
func (Text) Error() string              { return "" }
func (Maker) problem(text string) error { return problem(text) }
func problem(text string) error         { return errors.New(text) }

func constrained[T interface{ ~int; Check(string) error }](rule T, s string) error { return rule.Check(s) }

var errBad = errors.New("bad")
var maker, known = Maker{errBad}, map[string]error{"no": errBad}
var _, _, _ = fmt.Sprint, io.EOF, os.Exit
'''

# A package for each way to reach a check and to keep its error, so that few types fit an interface.
files, places, calls = {}, {}, []
packages = list(itertools.product(REACHED, KEPT))
for p, ((declared, call), kept) in enumerate(packages):
    source = f'package p{p}\nimport ("errors"; "fmt"; "io"; "os")\n{PRELUDE}'
    for n, made in enumerate(MADE):
        check = f'var errs []error\nif s == "" {{ {kept.replace("@", made)} }}\nreturn errors.Join(err, errors.Join(errs...))'
        places[f"p{p}.Validate{n}"] = f"p{p}/a.go:{len(source.splitlines()) + 2}"
        source += f"{declared}\nfunc Validate#(f Form) error {{ return {call} }}\n".replace("CHECK", check).replace("#", str(n))
        calls.append(f'fmt.Println(p{p}.Validate{n}(p{p}.Form{{}}) != nil, p{p}.Validate{n}(p{p}.Form{{"a"}}) != nil)\n')
    files[f"p{p}/a.go"] = source

imports = "; ".join(f'"server/p{p}"' for p in range(len(packages)))
files["main.go"] = f'package main\nimport ("fmt"; {imports})\nfunc main() {{\n{"".join(calls)}}}\n'
harness.write_module("server", files)
assert harness.run_go("server") == [["true", "false"]] * len(places)

found = harness.extract("server")
missing = [place for name, place in places.items() if place not in found[name].places()]
assert not missing, f"{len(missing)} of {len(places)} checks are in neither file, such as {missing[0]}"
