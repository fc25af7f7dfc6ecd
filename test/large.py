#!/usr/bin/env python3
"""Runs the built program on a server far larger than most, on one very long validator, on a long
checklist, on checks that share an error, and on searches through a long list of codes.
Then it does so with --formats, and many format checks."""
import itertools
import sys

sys.dont_write_bytecode = True
import harness

CHECKS, PACKAGES, CODES, CASES = 2500, 300, 8000, 3000


def write_package(name, source):
    harness.write_module("server", {f"{name}/form.go": source}, manifest="module server\n")


def package(name, size):
    fields = "\n".join(f"F{n} string" for n in range(size))
    first = "\n".join(f'if err := required(f.F{n}); err != nil {{ return err }}' for n in range(size))
    wrapped = "\n".join(f'if err := short(f.F{n}); err != nil {{ return fmt.Errorf("F{n}: %w", err) }}' for n in range(size))
    collect = "\n".join(f"if len(f.F{n}) > 9 {{ errs = append(errs, bad) }}" for n in range(size))
    cases = "\n".join(f'case {n}: if f.F{n} == "x" {{ return bad }}' for n in range(size))
    write_package(name, f'''package {name}
import ("errors"; "fmt")
var bad = errors.New("bad")
type Form struct {{ Kind int\n{fields} }}
func required(s string) error {{ if s == "" {{ return bad }}; return nil }}
func short(s string) error {{ if s == "-" {{ return bad }}; if len(s) > 99 {{ return bad }}; return nil }}
func second(f *Form) error {{ {wrapped}\nreturn nil }}
func first(f *Form) error {{ {first}\nreturn nil }}
func Validate(f *Form) error {{
if err := first(f); err != nil {{ return err }}
if err := second(f); err != nil {{ return fmt.Errorf("second: %w", err) }}
switch f.Kind {{ {cases} }}
var errs []error
{collect}
return errors.Join(errs...)
}}''')
    return f"{name}.Validate: {5 * size} extracted, 0 server-only"


def checklist(name):
    questions = ",".join(f'"q{n}"' for n in range(CODES))
    write_package(name, f'''package {name}
import ("errors"; "fmt")
var bad, questions = errors.New("bad"), []string{{{questions}}}
type Form struct {{ Answers map[string]*struct{{ Result, Note string }} }}
func Validate(f *Form) error {{
for _, answer := range f.Answers {{ answer.Note = "" }}
for _, q := range questions {{ if f.Answers[q].Result == "" {{ return fmt.Errorf("%s: %w", q, bad) }} }}
return nil
}}''')
    return f"{name}.Validate: {CODES} extracted, 0 server-only"


def sharing(name, size):
    check = 'if f.Answers[Q].Result == "fail" { err = required(f.Answers[Q].Note) }\nif err != nil { return fmt.Errorf("%s: %w", Q, err) }\n'
    write_package(name, f'''package {name}
import ("errors"; "fmt")
var questions = []string{{{",".join(f'"q{n}"' for n in range(size))}}}
type Form struct {{ Answers map[string]struct{{ Result, Note string }}; Skipped map[string]bool }}
func required(s string) error {{ if s == "" {{ return errors.New("required") }}; return nil }}
func Validate(f *Form) (err error) {{
{"".join(check.replace("Q", f'"f{n}"') for n in range(size))}
for _, q := range questions {{ if f.Skipped[q] {{ continue }}; {check.replace("Q", "q")} }}
return
}}''')
    return f"{name}.Validate: {2 * size} extracted, 0 server-only"


def search(name, shape, result, found, missing, check):
    """The codes are too many for a rule, so only the check that follows the search gives one."""
    codes = [f'"c{n}"' for n in range(CODES)]
    body = shape.replace("EACH", "".join(f"case {code}: FOUND\n" for code in codes[:CASES]))
    write_package(name, f'''package {name}
import ("errors"; "strings")
var bad, _ = errors.New("bad"), strings.EqualFold
var codes = []string{{{",".join(codes)}}}
type Form struct {{ Kind, Site string }}
func search(kind string) {result} {{ var answer {result} = {missing}; {body.replace("FOUND", found)}; return answer }}
func Validate(f *Form) error {{ if {check} {{ return bad }}; if f.Site == "" {{ return bad }}; return nil }}''')
    return f"{name}.Validate: 1 extracted, "


def formats(name, size):
    fields = "\n".join(f"F{n} string; T{n} time.Time" for n in range(size))
    patterns = "\n".join(f"var p{n} = regexp.MustCompile(`(?i)^([a-z]+-)+{n}\\d{{6}}$`)" for n in range(size))
    checks = "\n".join(f'''if !p{n}.MatchString(f.F{n}) {{ return bad }}
if !strings.HasPrefix(strings.ToLower(f.F{n}), "s{n}") {{ return bad }}
d{n}, err := time.Parse(time.DateOnly, f.F{n}); if err != nil {{ return err }}
if d{n}.Before(f.T{n}) {{ return bad }}''' for n in range(size))
    codes = [f"c{n}" for n in range(CODES)]
    write_package(name, f'''package {name}
import ("errors"; "regexp"; "slices"; "strings"; "time")
var bad, codes = errors.New("bad"), []string{{"{'","'.join(codes)}"}}
type Form struct {{ Kind string\n{fields} }}
{patterns}
func Validate(f *Form) error {{
{checks}
if !slices.Contains(codes, strings.ToLower(f.Kind)) {{ return bad }}
if !regexp.MustCompile("^{"$|^".join(codes)}$").MatchString(f.Kind) {{ return bad }}
return nil
}}''')
    return f"{name}.Validate: {4 * size + 2} extracted, 0 server-only"


def check(expected, searches, *options):
    seconds = 90 * (2 if "--formats" in options else 1)  # That reads the source twice.
    printed = harness.run_program("server", *options, timeout=seconds).printed
    lines = printed.splitlines()
    assert lines[:len(expected)] == expected, printed[:500]
    for line, start in zip(lines[len(expected):], searches, strict=True):
        assert line.startswith(start), line


SHAPES = ["for _, code := range codes { if code == kind { FOUND } }", "switch kind { EACH }",
          "for _, code := range codes { if strings.EqualFold(code, kind) { FOUND } }"]
ANSWERS = [("error", "return nil", "bad", "search(f.Kind) != nil"), ("bool", "return true", "false", "!search(f.Kind)"),
           ("error", "answer = nil; break", "bad", "search(f.Kind) != nil"), ("bool", "return false", "true", "search(f.Kind)")]

expected = [checklist("heavy"), package("long", CHECKS // 5)] + [package(f"p{n:03}", 20) for n in range(PACKAGES)]
expected += [sharing("returned", CHECKS // 5)]
searches = [search(f"s{n:02}", shape, *answer) for n, (shape, answer) in enumerate(itertools.product(SHAPES, ANSWERS))]
check(expected, searches)
check([formats("formats", CHECKS // 4)] + expected, searches, "--formats")
