#!/usr/bin/env python3
"""Runs the built program on a server far larger than most, and on one very long validator."""
import os
import pathlib
import subprocess

CHECKS, PACKAGES = 1500, 300


def package(name, size):
    fields = "\n".join(f"F{n} string" for n in range(size))
    first = "\n".join(f'if err := required(f.F{n}); err != nil {{ return err }}' for n in range(size))
    collect = "\n".join(f"if len(f.F{n}) > 9 {{ errs = append(errs, bad) }}" for n in range(size))
    cases = "\n".join(f'case {n}: if f.F{n} == "x" {{ return bad }}' for n in range(size))
    pathlib.Path("server", name).mkdir(parents=True)
    pathlib.Path("server", name, "form.go").write_text(f'''package {name}
import "errors"
var bad = errors.New("bad")
type Form struct {{ Kind int\n{fields} }}
func required(s string) error {{ if s == "" {{ return bad }}; return nil }}
func first(f *Form) error {{ {first}\nreturn nil }}
func Validate(f *Form) error {{
if err := first(f); err != nil {{ return err }}
switch f.Kind {{ {cases} }}
var errs []error
{collect}
return errors.Join(errs...)
}}''')
    return f"{name}.Validate: {3 * size} extracted, 0 server-only"


expected = [package("long", CHECKS // 3)] + [package(f"p{n:03}", 20) for n in range(PACKAGES)]
pathlib.Path("server/go.mod").write_text("module server\n")
printed = subprocess.run([os.environ["PROGRAM"], "server", "out"], text=True, stdout=subprocess.PIPE, check=True)
assert printed.stdout.splitlines() == expected, printed.stdout[:500]
