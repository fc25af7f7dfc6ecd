#!/usr/bin/env python3
"""Compares the rules from a random module with its validators, compiled and run by Go.

Where against_go.py varies the flow of control, this varies the types and the packages. It also
knows which checks have to reach the tablet. To try more, pass other seeds, as for that test.
"""
import collections
import pathlib
import random
import re
import shutil
import sys

sys.dont_write_bytecode = True
import harness
import random_module
import tablet

PACKAGES, PER_PACKAGE, FORMS, STATES = 16, 30, 60, 4

# A rejection is shown as its error's message.
SETUP = f'''
states = {STATES}
setState = func(state int) {{ outside.State, kinds.Setting, kinds.Open = state, state, []kinds.Kind{{"a", "b"}}[:state%3] }}
describe = func(_ any, results []reflect.Value) string {{
	if err, ok := results[0].Interface().(error); ok {{ return err.Error() }}
	return "accepts"
}}'''
FAILURES = {"panics", "unreadable"}


def write_main(folder, writers):
    packages = ["reflect", "example.org/outside"] + [f"example.com/server/{name}" for name in ["kinds", *harness.numbered(PACKAGES, "p")]]
    calls = [f"func(form *{each.form.go}) error {{ f := *form; return {each.call} }}" for each in writers]
    harness.write_runner(folder, calls, "; ".join(f'"{package}"' for package in packages), SETUP)


def named_in(*messages):
    return {name for message in messages for name in re.findall(r"\bc\d+", message)}


def check_validator(where, writer, found, forms, outcomes, seen):
    validator, server_only = found
    on_server = named_in(*(entry.message for entry in server_only if entry.is_traced()))
    accounted = found.places()
    for check in writer.checks:
        assert not check.line or f"{writer.file}:{check.line}" in accounted, f"{where}: {check.message} isn't accounted for"
        assert not (check.is_plain and check.message in on_server), f"{where}: {check.message} is left on the server"
        seen["plain" if check.is_plain else "other"] += 1

    for at, form in enumerate(forms):
        words = outcomes[at * STATES:(at + 1) * STATES]
        broken = tablet.broken_rules(validator, form) if set(words) - FAILURES else []
        assert not (broken and "accepts" in words), f"{where}: the server accepts {form}, but not {broken[0]}"
        shown = [(rule["source"][0], rule["message"]) for rule in broken]
        assert len(set(shown)) == len(shown), f"{where}: {form} breaks one check's rules twice: {shown}"
        missed = named_in(*words) - on_server - named_in(*(rule["message"] for rule in broken))
        assert not missed, f"{where}: {missed} rejects {form}, but is in no broken rule or traced entry"
        seen["refused" if broken else "accepted" if "accepts" in words else "rest"] += 1


def compare(seed):
    rng, folder = random.Random(seed), pathlib.Path(f"module{seed}", "server")
    shutil.copytree(pathlib.Path(__file__).with_name("module"), folder.parent)
    writers = random_module.write_packages(rng, folder, PACKAGES, PER_PACKAGE)
    write_main(folder, writers)
    forms = [[{}] + [writer.form.sample(rng) for _ in range(FORMS - 1)] for writer in writers]
    outcomes = harness.outcomes(folder, forms, may_fail=FAILURES)
    found = {name.split(".")[-1]: each for name, each in harness.extract(folder).items()}

    seen = collections.Counter()
    for writer, its_forms, its_outcomes in zip(writers, forms, outcomes, strict=True):
        check_validator(folder / writer.file, writer, found[writer.name], its_forms, its_outcomes, seen)

    print(f"seed {seed}: {dict(seen)}")
    assert min(seen["plain"], seen["other"]) > len(writers), "too few checks of one kind to test much"
    assert min(seen["refused"], seen["accepted"]) > len(writers) * FORMS / 5, "too few forms of one kind to test much"


for seed in sys.argv[1:] or [1, 2]:
    compare(int(seed))
