"""What the scripts share: writing a server, running the program and Go on it, and reading what they give."""
import json
import os
import pathlib
import re
import subprocess
from typing import NamedTuple

import tablet

os.environ.setdefault("GOCACHE", os.path.abspath("go-cache"))


class Entry(NamedTuple):
    """An entry of the server-only list."""
    source: list
    message: str
    reason: str

    def is_traced(self):
        """Otherwise the program says that the line never decides the validator's result."""
        return not self.reason.startswith("it couldn't be traced")


class Found(NamedTuple):
    """What the two files have for one validator."""
    validator: dict  # as in the rule file
    server_only: list

    def places(self):
        """The lines that are in either file."""
        sources = [rule["source"] for rule in self.validator["rules"]] + [entry.source for entry in self.server_only]
        return {place for source in sources for place in source}


class Output(NamedTuple):
    """What a run of the program prints and writes."""
    printed: str
    validators: list
    server_only: str


def write_files(folder, files):
    """Takes each file's text by its path below the folder, and makes any folders that are missing."""
    for name, text in files.items():
        path = pathlib.Path(folder, name)
        path.parent.mkdir(parents=True, exist_ok=True)
        path.write_text(text)


def manifest_for(module, version="1.24"):
    return f"module {module}\n\ngo {version}\n"


def write_module(folder, files, manifest=manifest_for("server")):
    write_files(folder, {"go.mod": manifest, **files})


def run_program(folder, *options, timeout=None):
    out = pathlib.Path(f"{folder}-out")
    printed = subprocess.run([os.environ["PROGRAM"], folder, out, *options], text=True, stdout=subprocess.PIPE, check=True,
                             timeout=timeout).stdout
    return Output(printed, json.loads((out / "rules.json").read_text())["validators"], (out / "server-only.txt").read_text())


def extract(folder, *options):
    """Returns a Found for each validator in the rule file, by its name."""
    output = run_program(folder, *options)
    listed = dict(re.findall(r"^(\S+): .*\n((?:  .*\n)*)", output.server_only, re.M))
    found = {}
    for validator in output.validators:
        for rule in validator["rules"]:
            assert is_check(rule["check"]), f"{folder}: a tablet can't work out {rule}"
        entries = re.findall(r"^  (\S.*?): (.*)\n    (.*)", listed[validator["validator"]], re.M)
        found[validator["validator"]] = Found(validator, [Entry(trail.split(" > "), *rest) for trail, *rest in entries])
    return found


def go(folder, *arguments, input="", **variables):
    """Returns what the go command prints."""
    return subprocess.run(["go", *arguments], cwd=folder, input=input, env={**os.environ, **variables}, text=True,
                          stdout=subprocess.PIPE, check=True).stdout


def run_go(folder, forms=()):
    """Returns the words of each line that the program in the folder prints."""
    return [line.split() for line in go(folder, "run", "-gcflags=-N -l", ".", input=json.dumps(forms)).splitlines()]


def write_runner(folder, validators, imports="", setup=""):
    """Adds a main function, which runs the setup and then has runner.go try these Go expressions."""
    listed = "".join(f"{validator},\n" for validator in validators)
    write_files(folder, {"runner.go": pathlib.Path(__file__).with_name("runner.go").read_text(),
                         "main.go": f"package main\nimport ({imports})\nfunc main() {{\n{setup}\nreport([]interface{{}}{{\n{listed}}})\n}}\n"})


def outcomes(folder, forms, may_fail=()):
    """Returns the words that runner.go prints for each validator, given a list of forms for each or one
    for all. A form may only give "panics" or "unreadable" if that word is in may_fail."""
    lines = run_go(folder, forms)
    failures = {word for words in lines for word in words} & {"panics", "unreadable"} - set(may_fail)
    assert not failures, f"{folder}: Go says {failures} of a form"
    return lines


def numbered(count, name="Validate"):
    return [f"{name}{n}" for n in range(count)]


def is_path(path, lists):
    """A path can only go through the current item of one of the enclosing lists."""
    return path != "" and all(path[:item.start()] in lists for item in re.finditer(r"\[\]", path))


def type_of(value, lists):
    match value:
        case bool(): return None
        case str(): return "text"
        case int() | float(): return "number"
        case ["text", path] if is_path(path, lists): return "text"
        case ["number" | "count", path] if is_path(path, lists): return "number"
        case ["trim", text] if type_of(text, lists) == "text": return "text"
        case ["time", path] if is_path(path, lists): return "time"
        case ["date", text] if type_of(text, lists) == "text": return "time"
        case ["bytes" | "chars", text] if type_of(text, lists) == "text": return "number"


def is_check(check, lists=()):
    """Whether it's as docs/rule-file.md says, even in the parts that no random form reaches."""
    match check:
        case bool(): return True
        case ["on" | "off" | "set" | "unset", path]: return is_path(path, lists)
        case ["=" | "!=", a, b]: return type_of(a, lists) == type_of(b, lists) in ("text", "number")
        case ["<" | "<=" | ">" | ">=", a, b]: return type_of(a, lists) == type_of(b, lists) == "number"
        case ["in" | "not in", a, choices]: return all(is_check(["=", a, each], lists) for each in choices)
        case ["matches" | "not matches", text, str(pattern)]: return type_of(text, lists) == "text" and bool(tablet.parse(pattern))
        case ["before" | "not before" | "after" | "not after" | "same time" | "not same time", a, b]:
            return type_of(a, lists) == type_of(b, lists) == "time"
        case ["and" | "or", *parts]: return all(is_check(part, lists) for part in parts)
        case ["if", condition, then]: return is_check(condition, lists) and is_check(then, lists)
        case ["each" | "some", path, inner]: return is_path(path, lists) and is_check(inner, (*lists, path))
    return False
