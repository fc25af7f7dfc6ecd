#!/usr/bin/env python3
"""Puts a validator in a file for each build line, file name and way to import "C", and asks Go which
files are in the build, with cgo on and off and with some tags. The rule file has to have just those.
"""
import itertools
import json
import os
import pathlib
import subprocess

os.environ.setdefault("GOCACHE", os.path.abspath("go-cache"))

LINES = ["", "//go:build cgo", "//go:build !cgo", "//go:build cgo && prod", "//go:build !cgo || prod", "//go:build unix && !cgo", "// +build !cgo"]
ENDINGS = ["", "_linux", "_windows", "_cgo"]
IMPORTS = ["", 'import "C"', "import `C`", '// #include <math.h>\nimport ("C"; _ "io")', 'import _ "server/C"', '// import "C"']

server = pathlib.Path("server")
server.mkdir()
(server / "go.mod").write_text("module server\n\ngo 1.24\n")
(server / "form.go").write_text("package p\ntype Form struct{}\n")
for n, (line, ending, imports) in enumerate(itertools.product(LINES, ENDINGS, IMPORTS)):
    (server / f"v{n}{ending}.go").write_text(f"{line}\n\npackage p\n{imports}\nfunc Validate{n}(Form) error {{ return nil }}\n")

for has_cgo, tags in itertools.product([True, False], ["", "prod", "cgo"]):
    if not has_cgo:  # Such a build doesn't look past the imports.
        (server / "broken.go").write_text('package other\nimport "C"\nfunc {\n')
    files = subprocess.run(["go", "list", "-e", f"-tags={tags}", "-f", '{{join .GoFiles " "}} {{join .CgoFiles " "}}', "."], cwd=server, text=True,
                           env={**os.environ, "GOOS": "linux", "GOARCH": "amd64", "CGO_ENABLED": str(int(has_cgo))},
                           stdout=subprocess.PIPE, check=True).stdout.split()
    built = {"p.Validate" + name[1:-3].split("_")[0] for name in files if name.startswith("v")}
    options = ["--no-cgo"] * (not has_cgo) + ["--tag", tags] * bool(tags)
    subprocess.run([os.environ["PROGRAM"], server, "out", *options], stdout=subprocess.DEVNULL, check=True)
    read = {validator["validator"] for validator in json.loads(pathlib.Path("out/rules.json").read_text())["validators"]}
    assert read == built, f"with {options}, Go and the rule file differ on {len(read ^ built)} files, such as that of {min(read ^ built)}"
