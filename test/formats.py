#!/usr/bin/env python3
"""Has Go run format checks on awkward texts and times. Each must get a rule that gives just Go's answers.

To try more, pass other seeds: PROGRAM=... formats.py 2 3 4
"""
import itertools
import json
import random
import sys

sys.dont_write_bytecode = True
import harness
import tablet

SERVER = '''package main

import ("errors"; "regexp"; "slices"; "strings"; "time")

type Form struct {
	Text, Due string
	Start, End time.Time
	Signed *time.Time
}

func date(text string) time.Time { parsed, _ := time.Parse(time.DateOnly, text); return parsed }
func orZero(at *time.Time) (zero time.Time) { if at == nil { return zero }; return *at }

var bad = errors.New("bad")
var _ = []any{regexp.QuoteMeta, slices.Max[[]int], strings.Contains, time.Now}
'''

# What a pattern has to escape, or what some language treats in its own way.
AWKWARD = "ab-.\\^$|?*+()[]{}&~#/ \t\n\r\0\x85\u2028\u00e9\u0663\ud7ff\ue000\ufffd\U0001f600\U0010ffff"


def quoted(text):
    """As Go source."""
    return '"' + "".join(c if c.isascii() and c.isalnum() else f"\\U{ord(c):08x}" for c in text) + '"'


def compare(name, cases):
    """Each case is a condition under which Go rejects, and the forms to try it on."""
    harness.write_module(name, {"forms.go": SERVER + "".join(
        f"func Validate{n}(f *Form) error {{ if {test} {{ return bad }}; return nil }}\n" for n, (test, _) in enumerate(cases))})
    harness.write_runner(name, harness.numbered(len(cases)))
    found, answers = harness.extract(name, "--formats"), harness.outcomes(name, [forms for _, forms in cases])

    for n, ((test, forms), words) in enumerate(zip(cases, answers, strict=True)):
        validator, entries = found[f"main.Validate{n}"]
        assert not any(entry.is_traced() for entry in entries), f"{name}: `{test}` stays on the server"
        for form, word in zip(json.loads(json.dumps(forms)), words, strict=True):
            assert (word == "accepts") != bool(tablet.broken_rules(validator, form)), \
                f"{name}: Go and {validator['rules']} disagree on `{test}` for {form}"
    varied = sum(len(set(words)) == 2 for words in answers)
    print(f"{name}: {len(cases)} checks, of which {varied} gave both answers")
    assert varied > len(cases) / 2, "too few checks gave both answers to test much"


def near(rng, text, characters):
    """The text with a character or two added, dropped or replaced. Half a surrogate pair may be one."""
    for _ in range(rng.randint(1, 2)):
        at = rng.choice([0, len(text), rng.randint(0, len(text))])
        text = text[:at] + rng.choice(["", " ", "\n", "\ud800"] + list(rng.choices(characters, k=4))) + text[at + rng.randrange(2):]
    return text


def forms_near(rng, texts, characters, count=40):
    more = [near(rng, rng.choice(texts), characters) for _ in range(count)]
    return [{}] + [{"Text": text} for text in texts + more]


def field(rng):
    return rng.choice(["f.Text", "f.Text", "strings.TrimSpace(f.Text)"])


def parts(rng):
    constants = ["", *AWKWARD] + ["".join(rng.choices(AWKWARD, k=rng.randint(2, 4))) for _ in range(60)]
    return [(f"{rng.choice(['', '!'])}strings.{search}({field(rng)}, {quoted(part)})", forms_near(rng, [part, part * 2], AWKWARD))
            for part, search in itertools.product(constants, ["HasPrefix", "HasSuffix", "Contains"])]


# Letters whose cases aren't a plain pair, or that Python and JavaScript treat in other ways than Go.
CASES = ["aA", "kK\u212a", "sS\u017f", "iI\u0130\u0131", "\u00df\u1e9e", "\u03c3\u03c2\u03a3", "\u01c4\u01c5\u01c6",
         "\u00fc\u00dc", "\u00b5\u03bc\u039c", "\u03b8\u0398\u03d1\u03f4", "\U00010400\U00010428", "\ufb01", "1", " ", "."]


def case(rng):
    cases = []
    for _ in range(600):
        letters = [rng.choices(CASES, k=rng.randint(1, 2)) for _ in range(2)]
        text, (a, b) = "f.Text", (quoted("".join(map(rng.choice, word))) for word in letters)
        for change in rng.sample(["ToLower", "ToUpper", "TrimSpace"], rng.randint(1, 3)):
            text = f"strings.{change}({text})"
        if rng.random() < 0.7:  # Otherwise the constant may be in a case that the text can't have.
            a = text.replace("strings.TrimSpace", "").replace("f.Text", a)
        test = rng.choice([
            f"strings.EqualFold({field(rng)}, {a})", f"!strings.EqualFold({a}, {text})", f"{text} == {a}", f"{a} != {text}",
            f"!slices.Contains([]string{{{a}, {b}}}, {text})", f"map[string]bool{{{a}: true}}[{text}]",
            f"strings.{rng.choice(['HasPrefix', 'HasSuffix', 'Contains'])}({text}, {a})"])
        spellings = ["".join(each) for word in letters for each in itertools.product(*word)]
        cases.append((test, forms_near(rng, spellings, "".join(CASES), 20)))
    return cases


# Pieces of a regular expression, each with characters that it matches or nearly does.
ATOMS = [("a", "aA"), ("b", "b"), ("k", "kK\u212a"), ("\u00df", "\u00df\u1e9e"), (".", "a\n\r\u2028\U0001f600"), ("(?s:.)", "a\n"),
         (r"\d", "1\u0663"), (r"\D", "a1\u0663"), (r"\w", "a_\u00e9\u017f"), (r"\W", "-\u212a\n"), (r"\s", " \n\v\xa0"), (r"\S", "a\v"),
         ("[a-c]", "abC"), ("[^a]", "bA\n\ufffd"), ("[^k\\n]", "a\u212a"), (r"[]^\\-]", "]^\\-"), ("[[:alpha:]]", "a\u00e9"), ("[+-/&]", "+-.&"),
         (r"[^\s\S]", "a"), (r"[\x{d000}-\x{dfff}]", "\ud7ff\ufffd"), (r"\x{fffd}", "\ufffd\ud800"), (r"\x00", "\0"), (r"\.", ".a"),
         (r"\$", "$"), ("(?:{)", "{"), (r"(?:\Q+\E)", "+"), ("\U0001f600", "\U0001f600"), ("()", "a")]
REPEATS = [("*", 0, 3), ("+", 1, 3), ("?", 0, 1), ("*?", 0, 2), ("{2}", 1, 3), ("{0}", 0, 1), ("{2,}", 1, 3), ("{1,2}", 0, 3)]


def expression(rng, depth, is_first=True, is_last=True):
    """A regular expression with anchors only at its ends, and a way to make texts that it may match."""
    kind = rng.choice(["atom", "sequence", "sequence", "choice", "repeat"] if depth else ["atom"])
    if kind == "atom":
        source, characters = rng.choice(ATOMS)
        make = lambda: rng.choice(characters[0] * 3 + characters)
    elif kind == "repeat":
        repeat, least, most = rng.choice(REPEATS)
        inner, once = expression(rng, depth - 1, is_first and repeat == "?", is_last and repeat == "?")
        source, make = f"(?:{inner}){repeat}", lambda: "".join(once() for _ in range(rng.randint(least, most)))
    else:
        is_choice = kind == "choice"
        a, make_a = expression(rng, depth - 1, is_first, is_last and is_choice)
        b, make_b = expression(rng, depth - 1, is_first and is_choice, is_last)
        source = f"{rng.choice(['(', '(?:', '(?i:', '(?U:'])}{a}{'|' * is_choice}{b})"
        make = lambda: rng.choice([make_a, make_b])() if is_choice else make_a() + make_b()
    start, end = rng.choice(["", "", "^", r"\A"]) * is_first, rng.choice(["", "", "$", r"\z"]) * is_last
    return start + source + end, make


def patterns(rng):
    cases = []
    for _ in range(1200):
        source, make = expression(rng, rng.randint(0, 3))
        test = f"regexp.MustCompile({quoted(rng.choice(['', '', '(?i)', '(?s)']) + source)}).MatchString({field(rng)})"
        cases.append((test, forms_near(rng, [make() for _ in range(12)], "ab1" + AWKWARD, 20)))
    return cases


def dates(rng):
    """Every month and day in a few years, February's end in every year, and every time of day."""
    days = [f"{year}-{month:02}-{day:02}" for year in ("0000", "1900", "2027", "2028") for month in range(20) for day in range(40)]
    days += [f"{year:04}-02-29" for year in range(10_000)] + ["2027-3-04", "2027-03-4", "+027-03-04", "-027-03-04", "12027-03-04"]
    times = [f"{hour:0{width}}:{minute:02}" for hour in range(30) for width in (1, 2, 3) for minute in range(70)]
    times += ["9:5", "9:30:00", "9:30.5", "9:30,5", "+9:30", "9:-1"]
    return [(f'_, err := time.Parse("{layout}", {text}); err != nil', forms_near(rng, texts, "0129-:.+TZ\u0663\uff11", 2000))
            for layout, texts in [("2006-01-02", days), ("15:04", times)] for text in ["f.Text", "strings.TrimSpace(f.Text)"]]


MOMENTS = [None, "0001-01-01T00:00:00Z", "0001-01-01T01:00:00+01:00", "0001-01-01T00:00:00.000000001Z", "0000-12-31T23:59:59Z",
           "0000-02-29T00:00:00Z", "2027-03-04T09:00:00+02:00", "2027-03-04T08:00:00Z", "2027-03-04T07:00:00-00:00", "2027-03-04T00:00:00Z",
           "2027-03-03T23:30:00-00:30", "2027-03-04T00:00:00.0000000009Z", "2027-03-04T00:00:00.000000001Z", "2027-03-04T00:00:00.5Z",
           "2027-03-04T00:00:00.499999999Z", "2027-03-03T23:59:59.9999999999Z", "2028-03-01T00:00:00+23:59", "9999-12-31T23:59:59-23:59"]
DAYS = [None, "", "0001-01-01", "0000-02-29", "2027-03-04", "2027-03-03", " 2027-03-04", "2027-03-04\n", "2027-02-29", "2028-02-29",
        "2027-13-01", "2027-00-01", "2027-3-4", "2027-03-04T00:00:00Z", "\u0662027-03-04", "9999-12-31"]


def order(rng):
    times = ["f.Start", "f.End", "orZero(f.Signed)", "date(f.Due)", "date(strings.TrimSpace(f.Text))", "(time.Time{})",
             'date("2027-03-04")', 'date("2027-02-29")', 'date("0000-06-01")']
    tests = [f"{a}.{method}({b})" for a, method, b in itertools.product(times, ["Before", "After", "Equal"], times)]
    tests += [f"{a}.IsZero()" for a in times] + ["f.Signed != nil && f.Signed.Before(f.End)"]
    fields = {"Start": MOMENTS, "End": MOMENTS, "Signed": MOMENTS, "Due": DAYS, "Text": DAYS}
    return [(rng.choice(["", "!"]) + f"({test})", [{}] + [{name: rng.choice(values) for name, values in fields.items()} for _ in range(200)])
            for test in tests]


for seed in sys.argv[1:] or [1]:
    for kind in [parts, case, patterns, dates, order]:
        compare(f"{kind.__name__}{seed}", kind(random.Random(int(seed))))
