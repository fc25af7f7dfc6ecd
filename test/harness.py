"""What the tests against Go share: running the program, running Go, and checking a rule's form."""
import json
import os
import pathlib
import re
import subprocess
from typing import NamedTuple

import tablet

os.environ.setdefault("GOCACHE", os.path.abspath("go-cache"))


class Entry(NamedTuple):
    """An entry of the server-only list."""
    source: list
    message: str
    reason: str

    def is_traced(self):
        """Otherwise the program says that the line never decides the validator's result."""
        return not self.reason.startswith("it couldn't be traced")


def extract(folder, *options):
    """For each validator, its entry in the rule file, and its server-only entries."""
    out = pathlib.Path(f"{folder}-out")
    subprocess.run([os.environ["PROGRAM"], folder, out, *options], stdout=subprocess.DEVNULL, check=True)
    listed = dict(re.findall(r"^(\S+): .*\n((?:  .*\n)*)", (out / "server-only.txt").read_text(), re.M))
    found = {}
    for validator in json.loads((out / "rules.json").read_text())["validators"]:
        for rule in validator["rules"]:
            assert is_check(rule["check"]), f"{folder}: a tablet can't work out {rule}"
        entries = re.findall(r"^  (\S.*?): (.*)\n    (.*)", listed[validator["validator"]], re.M)
        found[validator["validator"]] = validator, [Entry(trail.split(" > "), *rest) for trail, *rest in entries]
    return found


def run_go(folder, forms):
    """Returns the words of each line that the program in the folder prints."""
    printed = subprocess.run(["go", "run", "-gcflags=-N -l", "."], cwd=folder, input=json.dumps(forms),
                             text=True, stdout=subprocess.PIPE, check=True).stdout
    return [line.split() for line in printed.splitlines()]


def is_path(path, lists):
    """A path can only go through the current item of one of the enclosing lists."""
    return path != "" and all(path[:item.start()] in lists for item in re.finditer(r"\[\]", path))


def type_of(value, lists):
    match value:
        case bool(): return None
        case str(): return "text"
        case int() | float(): return "number"
        case ["text", path] if is_path(path, lists): return "text"
        case ["number" | "count", path] if is_path(path, lists): return "number"
        case ["trim", text] if type_of(text, lists) == "text": return "text"
        case ["time", path] if is_path(path, lists): return "time"
        case ["date", text] if type_of(text, lists) == "text": return "time"
        case ["bytes" | "chars", text] if type_of(text, lists) == "text": return "number"


def is_check(check, lists=()):
    """Whether it's as README.md says, even in the parts that no random form reaches."""
    match check:
        case bool(): return True
        case ["on" | "off" | "set" | "unset", path]: return is_path(path, lists)
        case ["=" | "!=", a, b]: return type_of(a, lists) == type_of(b, lists) in ("text", "number")
        case ["<" | "<=" | ">" | ">=", a, b]: return type_of(a, lists) == type_of(b, lists) == "number"
        case ["in" | "not in", a, choices]: return all(is_check(["=", a, each], lists) for each in choices)
        case ["matches" | "not matches", text, str(pattern)]: return type_of(text, lists) == "text" and bool(tablet.parse(pattern))
        case ["before" | "not before" | "after" | "not after" | "same time" | "not same time", a, b]:
            return type_of(a, lists) == type_of(b, lists) == "time"
        case ["and" | "or", *parts]: return all(is_check(part, lists) for part in parts)
        case ["if", condition, then]: return is_check(condition, lists) and is_check(then, lists)
        case ["each" | "some", path, inner]: return is_path(path, lists) and is_check(inner, (*lists, path))
    return False
