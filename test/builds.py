#!/usr/bin/env python3
"""Puts a validator in a file for each build line, file name and way to import "C", and asks Go which
files are in the build, with cgo on and off and with some tags. The rule file has to have just those.
"""
import itertools
import sys

sys.dont_write_bytecode = True
import harness

LINES = ["", "//go:build cgo", "//go:build !cgo", "//go:build cgo && prod", "//go:build !cgo || prod", "//go:build unix && !cgo", "// +build !cgo"]
ENDINGS = ["", "_linux", "_windows", "_cgo"]
IMPORTS = ["", 'import "C"', "import `C`", '// #include <math.h>\nimport ("C"; _ "io")', 'import _ "server/C"', '// import "C"']

harness.write_module("server", {"form.go": "package p\ntype Form struct{}\n"} | {
    f"v{n}{ending}.go": f"{line}\n\npackage p\n{imports}\nfunc Validate{n}(Form) error {{ return nil }}\n"
    for n, (line, ending, imports) in enumerate(itertools.product(LINES, ENDINGS, IMPORTS))})

for has_cgo, tags in itertools.product([True, False], ["", "prod", "cgo"]):
    if not has_cgo:  # Such a build doesn't look past the imports.
        harness.write_files("server", {"broken.go": 'package other\nimport "C"\nfunc {\n'})
    files = harness.go("server", "list", "-e", f"-tags={tags}", "-f", '{{join .GoFiles " "}} {{join .CgoFiles " "}}', ".",
                       GOOS="linux", GOARCH="amd64", CGO_ENABLED=str(int(has_cgo))).split()
    built = {"p.Validate" + name[1:-3].split("_")[0] for name in files if name.startswith("v")}
    options = ["--no-cgo"] * (not has_cgo) + ["--tag", tags] * bool(tags)
    read = set(harness.extract("server", *options))
    assert read == built, f"with {options}, Go and the rule file differ on {len(read ^ built)} files, such as that of {min(read ^ built)}"
