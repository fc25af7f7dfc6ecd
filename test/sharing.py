#!/usr/bin/env python3
"""Writes random validators that return each error before the next check, in two ways: with one
variable for all of the checks, and with one for each. Both have to give the same checks and messages.

To try more, pass other seeds: PROGRAM=... sharing.py 2 3 4
"""
import itertools
import random
import re
import sys

sys.dont_write_bytecode = True
import harness

VALIDATORS = 400

HEAD = 'package p\nimport ("errors"; "fmt"; "strconv"; "time")\nvar _, _, _, _ = errors.New, fmt.Sprint, strconv.Atoi, time.Now\n'
PRELUDE = HEAD + '''
type Item struct{ Texts map[string]string; Flags map[string]bool }
type Form struct{ Item; Items []Item; Areas []struct{ Item; Parts []Item }; Answers map[string]Item }

var ask func(int) bool
var lookUp func(string) error
var isAsked = map[string]bool{"b": true}

func required(s string) error    { if s == "" { return errors.New("required") }; return nil }
func code(s string) error        { if len(s) > 9 { return errors.New("long") }; if ask(0) { return errors.New("taken") }; return required(s) }
func size(s string) (int, error) { return len(s), required(s) }
func either(a, b error) error    { if a != nil { return a }; return b }
func wrapIfSet(err error) error  { if err == nil { return nil }; return fmt.Errorf("set: %w", err) }
func failed(err error) bool      { return err != nil }
'''

# In these, TEXT is a field, IF a condition, ERROR a new error and # a number that's used once.
MADE = ["err = required(TEXT)", "err = code(TEXT)", "_, err = size(TEXT)", "_, err = time.Parse(time.DateOnly, TEXT)",
        'if TEXT == "" { err = errors.New("empty #") }', "err = lookUp(TEXT)", "_, err = strconv.Atoi(TEXT)",
        "err = errors.Join(err, required(TEXT))", "err = either(err, required(TEXT))", "if err == nil { err = code(TEXT) }"]
SET = ["MADE", "if IF { MADE }", "if IF { MADE }", "if IF { MADE } else if IF { MADE }", "if IF { if IF { MADE } } else { MADE }",
       'switch TEXT { case "a": MADE; case "b": if IF { break }; MADE }']
ERRORS = ["err", 'fmt.Errorf("#: %w", err)', 'fmt.Errorf("#: %w", err)', 'errors.New("other #")']
RETURNED = ["if err != nil { return ERROR }", "if err != nil { return ERROR }", "if err == nil {} else { return ERROR }",
            "switch { case err != nil: return ERROR }", "if failed(err) { return ERROR }",
            "if e := wrapIfSet(err); e != nil { return e }", "if err != nil { if IF { return ERROR }; return ERROR }"]


class Validator:
    """« and » enclose a check, and NIL is what's returned to accept the form."""

    def __init__(self, rng):
        self.rng, self.numbers = rng, itertools.count()

    def fill(self, code, item, asks=("ask(#)",)):
        conditions = [f'{item}.Flags["#"]', f'{item}.Texts["#"] == "x"', f'({item}.Flags["#"] || len(TEXT) > 3)'] * 3
        choices = {"MADE": MADE, "ERROR": ERRORS, "TEXT": [f'{item}.Texts["#"]'], "IF": conditions + list(asks)}
        return re.sub("MADE|ERROR|TEXT|IF|#", lambda word: str(next(self.numbers)) if word[0] == "#"
                      else self.fill(self.rng.choice(choices[word[0]]), item, asks), code)

    def block(self, depth, item, loops):
        return "\n".join(self.step(depth, item, loops) for _ in range(self.rng.randint(1, 3)))

    def step(self, depth, item, loops):
        rng, n = self.rng, next(self.numbers)
        if not depth or rng.random() < 0.6:
            asks = ["ask(#)"] + ["isAsked[q]"] * 4 * ("questions" in loops)
            return self.fill(f"«{rng.choice(SET)}\n{rng.choice(RETURNED)}»", item, asks)
        shapes = [("if IF {\n@\n}", item, []), ("if IF {\n@\n} else {\n@\n}", item, []),
                  ('switch TEXT {\ncase "a":\n@\ndefault:\n@\n}', item, []), ("if IF { return NIL }\n@", item, []),
                  ("for ask(#) {\n@\n}", item, ["any"])]
        if loops:
            shapes += [("if IF { continue }\n@", item, [])] * 3
        if item == "f":
            shapes += [(f"for _, v{n} := range f.Items {{\n@\n}}", f"v{n}", ["items"]),
                       ("for _, area := range f.Areas {\n@\n}", "area", ["areas"]),
                       ('for _, q := range []string{"a", "b", "c"} {\n@\n}', "f.Answers[q]", ["questions"])] * 2
        if item == "area":
            shapes += [(f"for _, v{n} := range area.Parts {{\n@\n}}", f"v{n}", ["parts"])] * 3
        shape, inner, more = rng.choice(shapes)
        return re.sub("@", lambda _: self.block(depth - 1, inner, loops + more), self.fill(shape, item))

    def source(self, number):
        body = self.fill("«err = required(TEXT)\nif err != nil { return err }»\n", "f") + self.block(3, "f", [])
        return f"{HEAD}func Validate{number}(f *Form) error {{ var err error; _ = err\n{body}\nreturn NIL\n}}\n"


def write_server(folder, sources):
    harness.write_module(folder, {"types.go": PRELUDE} | {f"v{n}.go": each for n, each in enumerate(sources)})


def checks_and_messages(validator, server_only):
    return [(rule["check"], rule["message"]) for rule in validator["rules"]], [entry.message for entry in server_only]


for seed in sys.argv[1:] or ["1"]:
    rng = random.Random(seed)
    sources = [Validator(rng).source(n) for n in range(VALIDATORS)]
    write_server(f"own{seed}", [each.replace("«", "{ var err error; ").replace("»", " }").replace("NIL", "nil") for each in sources])
    write_server(f"shared{seed}", [re.sub("[«»]", "", each).replace("NIL", rng.choice(["nil", "err"])) for each in sources])
    for options in ([], ["--formats"]):
        own, shared = harness.extract(f"own{seed}", *options), harness.extract(f"shared{seed}", *options)
        differing = [name for name in own if checks_and_messages(*own[name]) != checks_and_messages(*shared[name])]
        assert not differing, f"sharing changes {len(differing)} of {len(own)} validators in shared{seed}, such as {differing[:5]}"
        assert sum(len(validator["rules"]) for validator, _ in own.values()) > 3 * VALIDATORS, "too few rules to test much"
