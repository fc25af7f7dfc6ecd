#!/usr/bin/env python3
"""Has Go run validators that look up answers in maps, and compares the rules with them.

In the tables, a case that starts with ? may stay on the server. The rest have to give Go's answers.
Last, it moves the fields of random validators into maps, which may only change the paths in their rules.
"""
import itertools
import json
import random
import re
import sys

sys.dont_write_bytecode = True
import harness
import random_server
import tablet

SERVER = '''package main

import ("errors"; "fmt"; "maps"; "slices"; "strings"; "time")

type Question string
type Lowered string
type Seeded map[string]string
type Tree map[string]Tree
type Branch[T any] map[string]Branch[T]
type Answer struct { Note string; Photos []string; More map[string]string }
type Plain struct{ Note string }
type Sheet[K comparable, V any] struct{ All map[K]V }

func (l *Lowered) UnmarshalText(text []byte) error { *l = Lowered(strings.ToLower(string(text))); return nil }
func (s *Seeded) UnmarshalJSON([]byte) error       { *s = Seeded{"q": "a"}; return nil }
func (s Sheet[K, V]) Put(key K, value V)           { s.All[key] = value }
func (s Sheet[K, V]) Copy(to, from K)              { s.All[to] = s.All[from] }

func get[K ~string, V any](m map[K]V, key K) V { return m[key] }
func put[M ~map[string]V, V any](m M, value V) { m["q"] = value }
func same[T any](x T) T                        { return x }
func first(isBad, _ bool) bool                 { return isBad }
func filled(m map[string]string) bool          { m["q"] = "a"; return true }
func hasBlank(texts []string) bool             { for _, text := range texts { if text == "" { return true } }; return false }
func isDate(text string) bool                  { _, err := time.Parse(time.DateOnly, text); return err == nil }

const named = "q"

var bad, keys = errors.New("bad"), []string{"other", "q"}
var _ = []any{fmt.Sprint, maps.Keys[Tree], slices.Max[[]int], time.Now}
'''


def compare(name, cases, *options):
    """Each case is the type of the form's field M, a validator's body, and the values to send as M."""
    harness.write_module(name, {"forms.go": SERVER + "".join(
        f"type Form{n} struct {{ Key string; M {type} }}\nfunc Validate{n}(f *Form{n}) error {{ {body.lstrip('?')}; return nil }}\n"
        for n, (type, body, _) in enumerate(cases))})
    harness.write_runner(name, harness.numbered(len(cases)))
    forms = [[{}] + [{"Key": key, "M": value} for key in ("q", "other") for value in [None, *values]] for _, _, values in cases]
    found, varied = harness.extract(name, *options), 0

    for n, ((type, body, _), words) in enumerate(zip(cases, harness.outcomes(name, forms, may_fail=["panics"]), strict=True)):
        validator = found[f"main.Validate{n}"][0]
        for form, word in zip(forms[n], words, strict=True):
            broken = tablet.broken_rules(validator, form)
            assert not (broken and word == "accepts"), f"{name}: `{body}` on {type} accepts {form}, but not {broken[0]}"
            assert broken or word == "accepts" or body[0] == "?", f"{name}: `{body}` on {type} refuses {form}, but no rule does"
        varied += len({word == "accepts" for word in words}) == 2
    print(f"{name}: {len(cases)} validators, of which {varied} gave both answers")
    assert varied > len(cases) / 2, "too few validators gave both answers to test much"


def refusing(test, before="", after=""):
    """Bodies that refuse a form if the test holds, and if it doesn't."""
    mark = "?" * any(piece.startswith("?") for piece in (test, before))
    return [f"{mark}{before.lstrip('?')}; if {sign}({test.lstrip('?')}) {{ return bad }}{after}" for sign in ("", "!")]


def sheets(answers, key="q"):
    return [{}] + [{each: answer} for each in (key, key.upper(), "other") for answer in [None, *answers]]


# An answer's type, some answers, and tests of it as @.
ANSWERS = [
    ("string", ["", " ", "a"], ['@ == ""', 'strings.TrimSpace(@) != ""', "len(@) > 0", 'slices.Contains([]string{"", "a"}, @)']),
    ("int", [0, 2], ["@ == 0", "@ > 1"]), ("float64", [0, 0.1], ["@ >= 0.1"]), ("bool", [True, False], ["@"]),
    ("*int", [0, 2], ["@ == nil", "@ != nil && *@ > 1"]),
    ("[]string", [[], [""], ["a", None]], ["@ == nil", "len(@) > 1", "hasBlank(@)", '?len(@) > 0 && @[0] == ""']),
    ("Answer", [{}, {"Note": "a"}, {"Photos": [""]}, {"More": {"q": "a"}}], ['@.Note == ""', "hasBlank(@.Photos)", '@.More["q"] == ""']),
    ("Plain", [{}, {"Note": "a"}], ['@.Note == ""']), ("*Answer", [{}, {"Note": "a"}], ['@ != nil && @.Note == ""']),
    ("map[Question]string", [{}, {"q": "a"}], ['@["q"] == ""', "@ == nil", "?len(@) == 0"]),
    ("float32", [0.1, 0.1000000001], ["?@ == 0.1"]), ("[]byte", ["", "YWJj"], ["?len(@) > 3", "?len(@) == 0"]),
    ("any", ["a", 1], ['?@ == "a"', "?@ == nil"]), ("Lowered", ["a", "A"], ['?@ == "a"']), ("Seeded", [{}], ['?@["q"] == ""']),
]
FORMATS = [
    ("string", ["a", "Ab", "2027-03-04"], ['strings.HasPrefix(@, "a")', 'strings.EqualFold(@, "ab")', "isDate(@)"]),
    ("time.Time", ["0001-01-01T00:00:00Z", "2027-03-04T00:00:00Z"], ["@.IsZero()", '@.After(f.M["other"])']),
    ("*time.Time", ["0001-01-01T00:00:00Z", "2027-03-04T00:00:00Z"], ["@ != nil && @.IsZero()"]),
]

# Ways to look an answer up: what comes before the test, the answer, and what comes after.
LOOKUPS = [("", 'f.M["q"]', ""), ("", "f.M[named]", ""), ("", 'get(f.M, "q")', ""), ('m, k := f.M, "q"; a := m[k]', "a", ""),
           ('a, _ := f.M["q"]', "a", ""), ("for _, k := range keys { _ = k", "f.M[k]", "}"),
           ("for i := range keys { _ = i", "f.M[keys[i]]", "}"), ("?", "f.M[f.Key]", ""), ("?for _, a := range f.M { _ = a", "a", "}"),
           ('?k := "q"; if f.Key != k { k = "other" }', "f.M[k]", ""), ('?if a, ok := f.M["q"]; ok { _ = a', "a", "}")]


def lookups(table):
    return [(f"map[string]{type}", body, sheets(answers)) for type, answers, tests in table
            for test, (before, answer, after) in itertools.product(tests, LOOKUPS)
            for body in refusing(test.replace("@", answer), before, after)]


# Where a map may be: the type of M, a test, and how the map is sent.
PLACES = [
    ("map[Question]string", 'f.M["q"] == ""', lambda m: m), ("map[string]string", "f.M == nil", lambda m: m),
    ("*map[string]string", 'f.M != nil && (*f.M)["q"] == ""', lambda m: m),
    ("Sheet[Question, string]", 'f.M.All["q"] == ""', lambda m: {"All": m}),
    ("struct{ Answer }", 'f.M.More["q"] == ""', lambda m: {"More": m}),
    ("[]map[string]string", '?len(f.M) > 1 && f.M[1]["q"] == ""', lambda m: [{}, m]),
    ("map[Lowered]string", '?f.M["q"] == ""', lambda m: m), ("Sheet[Lowered, string]", '?f.M.All["q"] == ""', lambda m: {"All": m}),
    ("Seeded", '?f.M["q"] == ""', lambda m: m), ("map[int]string", '?f.M[1] == ""', lambda m: {"01": m.get("q")}),
    ("Tree", '?f.M["q"]["q"] == nil', lambda m: {"q": {key: {} for key in m}}),
    ("Branch[int]", '?f.M["q"]["q"] == nil', lambda m: {"q": {key: {} for key in m}}),
]
KEYS = ["fire exits", "pr\u00fcfung", "\U0001f600", '"\\\n\0', "*", "0", "?", "?q.r", "?q.", "?.q", "?q[]", "?q[0]", "?[", "?]", "?\ufffd"]


def places():
    cases = [(type, body, list(map(send, sheets(["a"])))) for type, test, send in PLACES for body in refusing(test)]
    cases += [("[]map[string]string", body, [[{"q": "a"}, m] for m in [None, *sheets(["a"])]])
              for body in refusing('m["q"] == ""', "for _, m := range f.M { _ = m", "}")]
    for marked in KEYS:
        key = marked.lstrip("?")
        test = f'{marked[:len(marked) - len(key)]}f.M[{json.dumps(key, ensure_ascii=False)}] == ""'
        cases += [("map[string]string", body, sheets(["a"], key) + [{"\ud800": "a"}]) for body in refusing(test)]
    return cases


# A map's type, what it's sent as, a test, and what may run before that. What doesn't start with ?
# leaves the answer that's tested alone.
CHANGES = [
    ("map[string]string", sheets(["a", "b"]), 'f.M["q"] == "a"', [
        '?f.M["q"] = "a"', '?f.M[f.Key] = "a"', '?f.M["q"] += "a"', '?delete(f.M, f.Key)', "?clear(f.M)", "?f.M = nil",
        '?m := f.M; m["q"] = "a"', '?p := &f.M; (*p)["q"] = "a"', '?g := *f; g.M["q"] = "a"', '?put(f.M, "a")',
        '?same(f.M)["q"] = "a"', '?any(f.M).(map[string]string)["q"] = "a"', '?Seeded(f.M)["q"] = "a"',
        '?[]map[string]string{f.M}[0]["q"] = "a"', '?Answer{More: f.M}.More["q"] = "a"', '?func() { f.M["q"] = "a" }()',
        '?m := Seeded{}; if f.Key == "q" { m = f.M }; m["q"] = "a"', '?for k := range f.M { f.M[k] = "a" }',
        '?for k := range maps.Keys(f.M) { f.M[k] = "a" }', '?maps.Copy(f.M, Seeded{"q": "a"})', "?filled(f.M)",
        '?Sheet[string, string]{f.M}.Put("q", "a")', '?for _, f.M["q"] = range []string{"a"} {}',
        'if f.M != nil { f.M["other"] = "a" }', '_, _ = f.M[f.Key], len(f.M)', '_, _ = f.M["q.r"]', '_ = fmt.Sprintf("%v", f.M)',
        "for k, a := range f.M { a = k; _ = a }", "for range maps.All(f.M) {}", "_ = slices.Sorted(maps.Keys(f.M))"]),
    ("map[string]*Answer", [{"q": {}}, {"q": {"Note": "a"}}], 'f.M["q"] != nil && f.M["q"].Note == "a"', [
        '?f.M["q"].Note = "a"', '?f.M[f.Key].Note = "a"', '?*f.M[f.Key] = Answer{}', '?for _, a := range f.M { a.Note = "a" }',
        '?for a := range maps.Values(f.M) { a.Note = "a" }', '?a, _ := f.M[f.Key]; a.Note = "a"',
        '?f.M["other"] = f.M["q"]; f.M["other"].Note = "a"', '?var last *Answer; for _, a := range f.M { last = a }; last.Note = "a"',
        "for _, a := range f.M { a.Photos = nil }"]),
    ("map[string]Answer", [{"q": {"Photos": [photo]}} for photo in ("", "a")], 'hasBlank(f.M["q"].Photos)', [
        '?f.M["q"].Photos[0] = "a"', '?clear(f.M[f.Key].Photos)', '?for _, a := range f.M { a.Photos[0] = "a" }',
        '?for _, a := range maps.All(f.M) { a.Photos[0] = "a" }', '?f.M[f.Key] = Answer{}', 'for _, a := range f.M { a.Note = "a" }']),
    ("map[string]Plain", sheets([{"Note": "a"}]), 'f.M["q"].Note == "a"', [
        '?f.M[f.Key] = Plain{"a"}', '?for k, a := range f.M { a.Note = "a"; f.M[k] = a }', '?put(f.M, Plain{"a"})',
        'for _, a := range f.M { a.Note = "a" }', 'a := f.M[f.Key]; p := &a; p.Note = "a"',
        "var all []Plain; for _, a := range f.M { all = append(all, a) }"]),
    ("map[string]*Plain", sheets([{"Note": "a"}]), 'f.M["q"] != nil && f.M["q"].Note == "a"', [
        '?f.M[f.Key].Note = "a"', '?for _, a := range f.M { *a = Plain{"a"} }']),
    ("map[string]map[string]string", [{"q": m} for m in sheets(["a"])], 'f.M["q"]["q"] == "a"', [
        '?f.M[f.Key][f.Key] = "a"', '?f.M[f.Key]["q"] = "a"', '?f.M["q"][f.Key] = "a"', "?for _, m := range f.M { clear(m) }",
        'for _, m := range f.M { m["other"] = "a" }']),
    ("Sheet[string, string]", [{"All": m} for m in sheets(["a"])], 'f.M.All["q"] == "a"', [
        '?f.M.Put("q", "a")', '?f.M.Put(f.Key, "a")', '?f.M.Copy("q", "other")']),
]


def changes():
    cases = [(type, body, values) for type, values, test, all in CHANGES for change in all for body in refusing(test, change)]
    # Go may look an answer up after a call that's later in the expression.
    return cases + [("map[string]string", body, sheets(["a"])) for body in refusing('?first(f.M["q"] == "a", filled(f.M))')]


def in_maps(source):
    """Makes each field of a random server the answer "q" in a map of its own. An answer has no
    address, so Start stays a field."""
    source = re.sub(r"^(\t(?!Start)\w+ +)(\S+ +`json:)", r"\1map[string]\2", source, flags=re.M)
    fields = "Kind|Note|Score|Draft|Heat|Main|Items|Signed|Result|Count|Skip|Tags|At"
    return re.sub(rf"\.({fields})\b", r'\g<0>["q"]', source)


def like_fields(seed):
    rng, found = random.Random(seed), []
    sources = [random_server.PRELUDE] + [random_server.wrapped(rng, random_server.validator_file(rng, n, True)) for n in range(300)]
    for name, rewrite in ("fields", str), ("maps", in_maps):
        folder = f"{name}{seed}"
        harness.write_files(folder, {f"v{n}.go": rewrite(source) for n, source in enumerate(sources)})
        found.append({name: json.dumps(validator["rules"]) for name, (validator, _) in harness.extract(folder, "--formats").items()})

    of_fields, of_maps = found
    for name, rules in of_fields.items():
        assert of_maps[name].replace(".q", "") == rules, f"maps{seed}: {name} has {of_maps[name]}, and not {rules}"
    assert sum(".q" in rules for rules in of_maps.values()) > len(sources) / 3, "too little was extracted to test much"


compare("lookups", lookups(ANSWERS))
compare("formats", lookups(FORMATS), "--formats")
compare("places", places())
compare("changes", changes())
for seed in sys.argv[1:] or [1]:
    like_fields(int(seed))
