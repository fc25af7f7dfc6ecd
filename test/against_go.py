#!/usr/bin/env python3
"""Compares the rules from random validators with those validators, compiled and run by Go, and with
the rules from the same validators when they don't wrap the errors that they hand on.

To try more, pass other seeds: PROGRAM=... against_go.py 2 3 4
"""
import json
import os
import pathlib
import random
import re
import subprocess
import sys

sys.dont_write_bytecode = True
import random_server
import tablet

VALIDATORS, FORMS, STATES = 600, 120, 4

# Prints a line for each validator, with a letter for each form in each state of the server.
HARNESS = '''package main

import ("bufio"; "encoding/json"; "os")

func outcome(check func(*Form) error, raw []byte) (letter byte) {
	defer func() { if recover() != nil { letter = 'p' } }()
	var f Form
	if json.Unmarshal(raw, &f) != nil { os.Exit(1) }
	if check(&f) != nil { return 'r' }
	return 'a'
}

func main() {
	var forms []json.RawMessage
	if json.NewDecoder(os.Stdin).Decode(&forms) != nil { os.Exit(1) }
	out := bufio.NewWriter(os.Stdout)
	for _, check := range []func(*Form) error{%s} {
		for _, raw := range forms {
			for state := range %d {
				ask = func(bit int) bool { return state>>bit&1 == 1 }
				out.WriteByte(outcome(check, raw))
			}
		}
		out.WriteByte('\\n')
	}
	out.Flush()
}
'''


def write_server(folder, sources):
    folder.mkdir()
    (folder / "go.mod").write_text("module server\n\ngo 1.24\n")
    (folder / "types.go").write_text(random_server.PRELUDE)
    names = ",".join(f"Validate{n}" for n in range(VALIDATORS))
    (folder / "main.go").write_text(HARNESS % (names, STATES))
    for n, source in enumerate(sources):
        (folder / f"v{n}.go").write_text(source)


def extract(folder):
    """For each validator, its entry in the rule file, and the trail and reason of each server-only check."""
    out = pathlib.Path(f"{folder}-out")
    subprocess.run([os.environ["PROGRAM"], folder, out], stdout=subprocess.DEVNULL, check=True)
    listed = dict(re.findall(r"^(\S+): .*\n((?:  .*\n)*)", (out / "server-only.txt").read_text(), re.M))
    return {each["validator"]: (each, re.findall(r"^  (\S.*?): .*\n    (.*)", listed[each["validator"]], re.M))
            for each in json.loads((out / "rules.json").read_text())["validators"]}


def check_wrapping(where, wrapped, bare):
    """Wrapping may only add to a rule's message and source."""
    rules, bare_rules = wrapped[0]["rules"], bare[0]["rules"]
    checks, bare_checks = [rule["check"] for rule in rules], [rule["check"] for rule in bare_rules]
    assert checks == bare_checks, f"{where}: wrapping turns the checks {bare_checks} into {checks}"
    for rule, bare_rule in zip(rules, bare_rules):
        # A bare validator has one wrapper of its own, and a rule shows only one of two ways to wrap it.
        words = bare_rule["message"].replace("in: ", "")
        assert words in rule["message"], f"{where}: wrapping loses the words of {bare_rule}"
        assert set(bare_rule["source"]) <= set(rule["source"]), f"{where}: wrapping loses a line of {bare_rule}"


def marked_rejections(source, n):
    """The places that are marked as rejections, in the validator and the helpers that it calls."""
    reached, places, function = {f"Validate{n}"}, [], None
    bodies = dict(re.findall(r"^func (\w+)\((.*?)(?=^func \w|\Z)", source, re.S | re.M))
    for _ in bodies:
        reached |= {name for caller in reached for name in re.findall(r"helper\w+", bodies[caller])}
    for number, line in enumerate(source.splitlines(), 1):
        if start := re.match(r"func (\w+)", line):
            function = start[1]
        if line.endswith("// rejects") and function in reached:
            places.append(f"v{n}.go:{number}")
    return places


def compare(seed):
    rng, folder, bare_folder = random.Random(seed), pathlib.Path(f"server{seed}"), pathlib.Path(f"bare{seed}")
    sources = [random_server.validator_file(rng, n) for n in range(VALIDATORS)]
    write_server(folder, [random_server.wrapped(rng, source) for source in sources])
    write_server(bare_folder, map(random_server.bare, sources))
    forms = [{}] + [random_server.form(rng) for _ in range(FORMS - 1)]
    outcomes = subprocess.run(["go", "run", "-gcflags=-N -l", "."], cwd=folder, input=json.dumps(forms),
                              text=True, stdout=subprocess.PIPE, check=True).stdout.split()
    found, bare_found = extract(folder), extract(bare_folder)

    rejected = caught = complete = 0
    for n in range(VALIDATORS):
        name = f"main.Validate{n}"
        (validator, server_only), where = found[name], f"{folder}/v{n}.go"
        check_wrapping(where, found[name], bare_found[name])

        accounted = {place for rule in validator["rules"] for place in rule["source"]}
        accounted |= {place for trail, _ in server_only for place in trail.split(" > ")}
        for place in marked_rejections((folder / f"v{n}.go").read_text(), n):
            assert place in accounted, f"{where}: {place} isn't accounted for"

        # What's on no trail to the result, in functions that were all followed, never rejects.
        is_complete = all(reason.startswith("it couldn't be traced") for _, reason in server_only)
        complete += is_complete
        for at, form in enumerate(forms):
            letters = outcomes[n][at * STATES:(at + 1) * STATES]
            broken = tablet.broken_rules(validator, form)
            assert not (broken and "a" in letters), f"{where}: the server accepts {form}, but not {broken[0]}"
            assert broken or not is_complete or "r" not in letters, f"{where}: no rule or entry rejects {form}"
            rejected += "a" not in letters
            caught += bool(broken)

    print(f"seed {seed}: the rules caught {caught} of {rejected} rejections; {complete} validators were complete")
    assert caught > rejected / 2 and complete > VALIDATORS / 3, "too little was extracted to test much"


os.environ.setdefault("GOCACHE", os.path.abspath("go-cache"))
for seed in sys.argv[1:] or ["1"]:
    compare(int(seed))
