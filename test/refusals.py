#!/usr/bin/env python3
"""Crosses the ways to declare a validator with the ways to refuse a form.

Go runs each validator, to show that its caller can tell a bad form from a good one. It then has to
have a rule or a server-only entry.
"""
import itertools
import re
import sys

sys.dont_write_bytecode = True
import harness

# A validator's results, how it refuses a form that has no site, and how it accepts one.
REFUSALS = [
    ("error", 'return errors.New("no")', "return nil"),
    ("bool", "return false", "return true"),
    ("[]string", 'return []string{"no"}', "return nil"),
    ("(bool, error)", "return false, nil", "return true, nil"),
    ("(ok bool, err error)", "return", "return true, nil"),
    ("([]string, error)", 'return []string{"no"}, nil', "return nil, nil"),
    ("(*Form, error)", "return nil, nil", "return &Form{}, nil"),
    ("(error, error)", "return io.EOF, nil", "return nil, nil"),
    ("(error, bool)", "return nil, false", "return nil, true"),
    ("(int, string, error)", 'return 400, "no", nil', 'return 200, "", nil'),
    ("", 'panic("no")', "return"),
    ("error", 'regexp.MustCompile("(")', "return nil"),
    ("error", "mustFail()", "return nil"),
    ("error", "_ = f.Site[0]", "return nil"),
    ("error", "_ = f.Site[1:]", "return nil"),
    ("error", "_ = *f.Next", "return nil"),
    ("error", "_ = f.Next.Site", "return nil"),
    ("error", "f = f.Next; _ = f.Site", "return nil"),
    ("error", "n := 0; n /= n", "return nil"),
    ("error", "_ = f.Zip", "return nil"),
    ("error", "_ = 1 / len(f.Site)", "return nil"),
    ("error", "_ = any(f).(int)", "return nil"),
    ("error", "f.Problem = true", "return nil"),
    ("error", "isRefused = true", "return nil"),
    ("(err error)", "defer fill(&err, io.EOF)", "return nil"),
    ("(err error)", "e := io.ErrClosedPipe; defer func() { err = e }()", "return nil"),
]

# What's declared, and the function to call. FUNC is its parameters, results and body, and TYPE its type.
DECLARED = [
    ("func Validate# FUNC", "Validate#"),
    ("func validate# FUNC", "validate#"),
    ("type T# int; func (T#) Validate# FUNC", "T#(0).Validate#"),
    ("var Validate# = func FUNC", "Validate#"),
    ("var (_, validate# = 0, func FUNC)", "validate#"),
    ("func check# FUNC; var Validate# = check#", "Validate#"),
    ("type T# TYPE; var Validate# T# = func FUNC", "Validate#"),
    ("var Validate# TYPE; func init() { Validate# = func FUNC }", "Validate#"),
    ("var Validate# TYPE; func init() { place := &Validate#; *place = func FUNC }", "Validate#"),
    ("func make#() (TYPE, int) { return func FUNC, 0 }; var Validate#, _ = make#()", "Validate#"),
]

PRELUDE = '''package main

import ("errors"; "io"; "regexp")

type Place struct{ Zip string }
type Form struct{ Site string; Problem bool; Next *Form; *Place }

var isRefused bool

func mustFail()                  { regexp.MustCompile("(") }
func fill(place *error, e error) { *place = e }
'''

# All that a caller can see of a call.
SETUP = '''
setState = func(int) { isRefused = false }
describe = func(form any, results []reflect.Value) string {
	seen := fmt.Sprint(form.(*Form).Problem, isRefused)
	for _, result := range results { seen += fmt.Sprint(result) }
	return seen
}'''

source, names, cases = PRELUDE, [], list(itertools.product(DECLARED, REFUSALS))
for n, ((declared, name), (results, refuse, accept)) in enumerate(cases):
    function = f'(f *Form) {results} {{ if f.Site == "" {{ {refuse} }}; {accept} }}'
    source += declared.replace("FUNC", function).replace("TYPE", f"func(*Form) {results}").replace("#", str(n)) + "\n"
    names.append(name.replace("#", str(n)))

harness.write_module("server", {"forms.go": source})
harness.write_runner("server", names, '"fmt"; "reflect"', SETUP)
outcomes = harness.outcomes("server", [[{}, {"Site": "a"}]], may_fail=["panics"])
assert [bad != good for bad, good in outcomes] == [True] * len(cases)

printed = harness.run_program("server").printed
shown = {int(n) for n, *counts in re.findall(r"(\d+): (\d+) extracted, (\d+) server-only", printed) if counts != ["0", "0"]}
silent = [case for n, case in enumerate(cases) if n not in shown]
assert not silent, f"{len(silent)} of {len(cases)} validators seem to check nothing, such as {silent[0]}"
