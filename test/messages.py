#!/usr/bin/env python3
"""Crosses constants with their verbs and the ways to reach a message, and asks Go what each reads as."""
import itertools
import sys

sys.dont_write_bytecode = True
import harness

CHARACTERS = ["'A'", "'%'", "'é'", "'😀'", "'a' + 1", "byte('z')", "Grade('B')", "0x4e2d", "0xd800", "0x110000", "-1"]
CONSTANTS = [(verb, each) for verb in ("%c", "%1c", "%d", "%v") for each in CHARACTERS] + [("%s", '"é%"'), ("%q", '"a"')]

# In these, VERB shows the constant @, whose type is TYPE.
WAYS = ['fmt.Errorf("from VERB, %d%%", @, 5)', 'errors.New("from " + fmt.Sprintf("VERB", @))',
        'fmt.Errorf("at VERB: %w", @, errors.New("no"))', 'helper#(@)']
HELPER = 'func helper#(value TYPE) error { return fmt.Errorf("to VERB", value) }'
TYPES = {"byte('z')": "byte", "Grade('B')": "Grade", '"é%"': "string", '"a"': "string"}

source = 'package main\nimport ("errors"; "fmt")\ntype Form struct{ Site string }\ntype Grade rune\n'
cases = list(itertools.product(CONSTANTS, WAYS))
for n, ((verb, constant), way) in enumerate(cases):
    code = f'func Validate#(f Form) error {{ if f.Site == "" {{ return {way} }}; return nil }}\n{HELPER}\n'
    source += code.replace("#", str(n)).replace("VERB", verb).replace("@", constant).replace("TYPE", TYPES.get(constant, "rune"))

calls = "".join(f"fmt.Println(Validate{n}(Form{{}}))\n" for n in range(len(cases)))
harness.write_module("server", {"main.go": f"{source}func main() {{\n{calls}}}\n"})

found, wrong = harness.extract("server"), []
for n, words in enumerate(harness.run_go("server")):
    [rule] = found[f"main.Validate{n}"][0]["rules"]
    if rule["message"].split() != words:
        wrong.append((rule["message"], " ".join(words)))
assert not wrong, f"{len(wrong)} of {len(cases)} messages aren't Go's, such as {wrong[0]}"
