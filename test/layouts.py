#!/usr/bin/env python3
"""Puts a validator in every folder of an oddly named tree, and asks Go which are the server's packages.

The rule file has to have each of those under a name of its own, and no other.
"""
import collections
import itertools
import sys

sys.dont_write_bytecode = True
import harness

NAMES = ["forms", "main", "vendor", "vendors", "testdata", "internal", "_old", ".git", "old_", "forms.go", "x_test"]
SOURCE = '''package forms
import "errors"
type Form struct{ Site string }
func Validate(f Form) error { if f.Site == "" { return errors.New("%s") }; return nil }
'''

harness.write_module("server", {"/".join([*names, "a.go"]): SOURCE % "/".join(["server", *names])
                                for depth in range(4) for names in itertools.product(NAMES, repeat=depth)})

packages = harness.go("server", "list", "-mod=mod", "-e", "-f", "{{.ImportPath}}", "./...").splitlines()
validators = harness.run_program("server").validators
differences = set(packages) ^ {validator["rules"][0]["message"] for validator in validators}
assert not differences, f"Go and the rule file differ on {len(differences)} folders, such as {min(differences)}"
for key in ("validator", "form"):
    [(name, count)] = collections.Counter(validator[key] for validator in validators).most_common(1)
    assert count == 1, f"{count} {key}s are named {name}"
