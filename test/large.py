#!/usr/bin/env python3
"""Runs the built program on a server far larger than most, and on one very long validator."""
import os
import pathlib
import subprocess

CHECKS, PACKAGES = 2500, 300


def package(name, size):
    fields = "\n".join(f"F{n} string" for n in range(size))
    first = "\n".join(f'if err := required(f.F{n}); err != nil {{ return err }}' for n in range(size))
    wrapped = "\n".join(f'if err := short(f.F{n}); err != nil {{ return fmt.Errorf("F{n}: %w", err) }}' for n in range(size))
    collect = "\n".join(f"if len(f.F{n}) > 9 {{ errs = append(errs, bad) }}" for n in range(size))
    cases = "\n".join(f'case {n}: if f.F{n} == "x" {{ return bad }}' for n in range(size))
    pathlib.Path("server", name).mkdir(parents=True)
    pathlib.Path("server", name, "form.go").write_text(f'''package {name}
import ("errors"; "fmt")
var bad = errors.New("bad")
type Form struct {{ Kind int\n{fields} }}
func required(s string) error {{ if s == "" {{ return bad }}; return nil }}
func short(s string) error {{ if s == "-" {{ return bad }}; if len(s) > 99 {{ return bad }}; return nil }}
func second(f *Form) error {{ {wrapped}\nreturn nil }}
func first(f *Form) error {{ {first}\nreturn nil }}
func Validate(f *Form) error {{
if err := first(f); err != nil {{ return err }}
if err := second(f); err != nil {{ return fmt.Errorf("second: %w", err) }}
switch f.Kind {{ {cases} }}
var errs []error
{collect}
return errors.Join(errs...)
}}''')
    return f"{name}.Validate: {5 * size} extracted, 0 server-only"


expected = [package("long", CHECKS // 5)] + [package(f"p{n:03}", 20) for n in range(PACKAGES)]
pathlib.Path("server/go.mod").write_text("module server\n")
printed = subprocess.run([os.environ["PROGRAM"], "server", "out"], text=True, stdout=subprocess.PIPE, check=True)
assert printed.stdout.splitlines() == expected, printed.stdout[:500]
