#!/usr/bin/env python3
"""Puts a validator in every folder of an oddly named tree, and asks Go which are the server's packages.

The rule file has to have each of those under a name of its own, and no other.
"""
import collections
import itertools
import json
import os
import pathlib
import subprocess

os.environ.setdefault("GOCACHE", os.path.abspath("go-cache"))

NAMES = ["forms", "main", "vendor", "vendors", "testdata", "internal", "_old", ".git", "old_", "forms.go", "x_test"]
SOURCE = '''package forms
import "errors"
type Form struct{ Site string }
func Validate(f Form) error { if f.Site == "" { return errors.New("%s") }; return nil }
'''

server = pathlib.Path("server")
for depth in range(4):
    for names in itertools.product(NAMES, repeat=depth):
        folder = server.joinpath(*names)
        folder.mkdir()
        (folder / "a.go").write_text(SOURCE % "/".join(["server", *names]))
(server / "go.mod").write_text("module server\n\ngo 1.24\n")

packages = subprocess.run(["go", "list", "-mod=mod", "-e", "-f", "{{.ImportPath}}", "./..."], cwd=server, text=True,
                          stdout=subprocess.PIPE, check=True).stdout.splitlines()
subprocess.run([os.environ["PROGRAM"], server, "out"], stdout=subprocess.DEVNULL, check=True)
validators = json.loads(pathlib.Path("out/rules.json").read_text())["validators"]
differences = set(packages) ^ {validator["rules"][0]["message"] for validator in validators}
assert not differences, f"Go and the rule file differ on {len(differences)} folders, such as {min(differences)}"
for key in ("validator", "form"):
    [(name, count)] = collections.Counter(validator[key] for validator in validators).most_common(1)
    assert count == 1, f"{count} {key}s are named {name}"
