#!/usr/bin/env python3
"""Compares the rules from random validators with those validators, compiled and run by Go, and with
the rules from the same validators when they don't wrap the errors that they hand on.

To try more, pass other seeds: PROGRAM=... against_go.py [--formats] 2 3 4
"""
import random
import re
import sys

sys.dont_write_bytecode = True
import harness
import random_server
import tablet

VALIDATORS, FORMS, STATES = 600, 120, 4

# The later seeds each had a validator whose checks were changed by wrapping.
SEEDS = [1, 13, 26]

# A rejection is shown as the line at which the validator returned its error.
RETURNING = '''package main
var returnedAt string
func returning(line string, err error) error { returnedAt = line; return err }
'''
SETUP = f'''
states = {STATES}
setState = func(state int) {{ ask = func(bit int) bool {{ return state>>bit&1 == 1 }} }}
describe = func(_ any, results []reflect.Value) string {{
	if results[0].IsNil() {{ return "accepts" }}
	return returnedAt
}}'''


def write_server(folder, sources):
    files = {f"v{n}.go": source for n, source in enumerate(sources)}
    harness.write_module(folder, {"types.go": random_server.PRELUDE, "returning.go": RETURNING, **files})
    harness.write_runner(folder, harness.numbered(VALIDATORS), '"reflect"', SETUP)


def noting_returns(source, n):
    """The same source for Go to run, in which the validator notes the line that it returns from."""
    lines, is_validator = source.split("\n"), False
    for at, line in enumerate(lines):
        if line.startswith("func ") and not line.startswith("func()"):
            is_validator = line.startswith("func Validate")
        if is_validator:
            lines[at] = re.sub(r"^return (.*?)( // rejects)?$", rf'return returning("v{n}.go:{at + 1}", \1)', line)
    return "\n".join(lines)


def check_wrapping(where, wrapped, bare):
    """Wrapping may only add to a rule's message and source."""
    rules, bare_rules = wrapped[0]["rules"], bare[0]["rules"]
    checks, bare_checks = [rule["check"] for rule in rules], [rule["check"] for rule in bare_rules]
    assert checks == bare_checks, f"{where}: wrapping turns the checks {bare_checks} into {checks}"
    for rule, bare_rule in zip(rules, bare_rules):
        # A bare validator has one wrapper of its own, and a rule shows only one of two ways to wrap it.
        words = bare_rule["message"].replace("in: ", "")
        assert words in rule["message"], f"{where}: wrapping loses the words of {bare_rule}"
        assert set(bare_rule["source"]) <= set(rule["source"]), f"{where}: wrapping loses a line of {bare_rule}"


def marked_rejections(source, n):
    """The places that are marked as rejections or that store a new error, in the validator and the helpers that it calls."""
    reached, places, function = {f"Validate{n}"}, [], None
    bodies = dict(re.findall(r"^func (\w+)\((.*?)(?=^func \w|\Z)", source, re.S | re.M))
    for _ in bodies:
        reached |= {name for caller in reached for name in re.findall(r"helper\w+", bodies[caller])}
    for number, line in enumerate(source.splitlines(), 1):
        if start := re.match(r"func (\w+)", line):
            function = start[1]
        stores = re.search(r"(= |append\(errs, )(errBad|errors\.New|&Problem|fmt\.Errorf)", line)
        if (line.endswith("// rejects") or stores) and function in reached:
            places.append(f"v{n}.go:{number}")
    return places


def compare(seed, has_formats):
    rng, options = random.Random(seed), ["--formats"] * has_formats
    seed = f"{seed}-formats" if has_formats else seed
    folder, bare_folder = f"server{seed}", f"bare{seed}"
    sources = [random_server.validator_file(rng, n, has_formats) for n in range(VALIDATORS)]
    wrapped = [random_server.wrapped(rng, source) for source in sources]
    write_server(folder, wrapped)
    write_server(bare_folder, map(random_server.bare, sources))
    write_server(f"run{seed}", map(noting_returns, wrapped, range(VALIDATORS)))
    forms = [{}] + [random_server.form(rng, has_formats) for _ in range(FORMS - 1)]
    outcomes = harness.outcomes(f"run{seed}", [forms], may_fail=["panics"])
    found, bare_found = harness.extract(folder, *options), harness.extract(bare_folder, *options)
    without_formats = harness.extract(folder) if has_formats else {}

    rejected = caught = complete = 0
    for n in range(VALIDATORS):
        name = f"main.Validate{n}"
        (validator, server_only), where = found[name], f"{folder}/v{n}.go"
        check_wrapping(where, found[name], bare_found[name])

        accounted = found[name].places()
        for place in marked_rejections(wrapped[n], n):
            assert place in accounted, f"{where}: {place} isn't accounted for"

        on_server = {place for entry in server_only if entry.is_traced() for place in entry.source}
        complete += not on_server
        for at, form in enumerate(forms):
            words = set(outcomes[n][at * STATES:(at + 1) * STATES])
            broken = tablet.broken_rules(validator, form)
            assert not (broken and "accepts" in words), f"{where}: the server accepts {form}, but not {broken[0]}"
            if has_formats and not broken:
                assert not tablet.broken_rules(without_formats[name][0], form), f"{where}: --formats lets {form} through"

            # Being listed as untraced isn't enough for a line that really rejects.
            missed = words - {"accepts", "panics"} - on_server - {place for rule in broken for place in rule["source"]}
            assert not missed, f"{where}: {missed} rejects {form}, but is in no broken rule or traced entry"
            rejected += "accepts" not in words
            caught += bool(broken)

    print(f"seed {seed}: the rules caught {caught} of {rejected} rejections; {complete} validators were complete")
    assert caught > rejected / 2 and complete > VALIDATORS / 3, "too little was extracted to test much"


for seed in [word for word in sys.argv[1:] if word != "--formats"] or SEEDS:
    compare(int(seed), has_formats="--formats" in sys.argv)
