#!/usr/bin/env python3
"""Crosses the ways that a method's receiver can come through outside code with the ways to use its
error. Then it crosses the error types from outside with the ways to return and to use one.

Go runs each validator, to show that both of its helper's checks do reject. Their lines then have to
be in a rule or a server-only entry. A method that only has the same name mustn't be listed.
"""
import itertools
import sys

sys.dont_write_bytecode = True
import harness

# Statements around USE, which is given a Kind that has the form's site, or something with its methods.
RECEIVED = [
    "for _, k := range slices.Concat(f.Kinds, nil) { USE(k) }",
    "for _, k := range slices.Backward(f.Kinds) { USE(k) }",
    "for k := range maps.Values(f.ByName) { USE(k) }",
    "for _, k := range slices.Sorted(slices.Values(f.Kinds)) { USE(k) }",
    "for k := range f.all() { USE(k) }",
    "for _, k := range slices.Collect(f.plain) { USE(k) }",
    "for part := range slices.Chunk(f.Kinds, 1) { USE(part[0]) }",
    "for _, item := range slices.Clone(f.Items) { USE(item.Kind) }",
    "for _, item := range slices.Clone(f.Items) { USE(item.kind()) }",
    "for _, item := range slices.Clone(f.Items) { USE(item) }",
    "for _, k := range slices.Clone([]interface{ METHOD(int) RESULTS; isKind() }{f.Kind}) { USE(k) }",
    "k := cmp.Or(&f.Kind); USE(k)",
    "var k = slices.Max(f.Kinds); USE(k)",
    "USE(first(slices.Clone(f.Kinds)))",
    "USE(append(slices.Clone(f.Kinds), f.Kind)[0])",
    "USE(outside.Map([]string{string(f.Kind)}, func(s string) Kind { return Kind(s) })[0])",
    "USE(Kind(strings.ToLower(string(f.Kind))))",
    "USE(context.WithValue(context.TODO(), 1, f.Kind).Value(1).(Kind))",
    "if k, ok := reflect.ValueOf(&f.Kind).Interface().(*Kind); ok { USE(k) }",
    "var p atomic.Pointer[Kind]; p.Store(&f.Kind); USE(p.Load())",
    "var held struct{ atomic.Pointer[Kind] }; held.Store(&f.Kind); USE(held.Load())",
    "USE((Opt[time.Duration]{Kind: f.Kind}))",
    "USE(f.Wait)",
    "USE(f.Waits[0])",
    "USE(f.wait())",
    "USE(f.Embeds)",
    "switch w := any(f.Wait).(type) { case Opt[time.Duration]: USE(w) }",
]
# An interface from outside can only have exported methods.
BEHIND_INTERFACE = [
    "var k outside.INTERFACE = f.Kind; USE(k)",
    "for _, k := range []outside.INTERFACE{f.Kind} { USE(k) }",
    "return func(k outside.INTERFACE) error { USE(k); return nil }(f.Kind)",
    "held := struct{ k outside.INTERFACE }{k: f.Kind}; USE(held.k)",
    "get := func() outside.INTERFACE { return f.Kind }; USE(get())",
]

# CALL gives an error, after another result if there's a `_, `.
USES = ["if err := CALL; err != nil { return err }", 'if _, err := CALL; err != nil { return fmt.Errorf("%d: %w", 1, err) }',
        "var err = CALL; if err != nil { return errors.Join(err) }", "var err error; _, err = CALL; if err != nil { return err }"]

# An error's type, a value of it, and how a caller may use the helper's result.
OUTSIDE = [("*os.PathError", "&os.PathError{Err: io.EOF}"), ("*outside.Problem", "outside.NewProblem()"),
           ("outside.Fault", "outside.NewProblem()"), ("*Own", "&Own{outside.NewProblem()}"), ("*Of[time.Duration]", "&Of[time.Duration]{}")]
MADE = ["return VALUE", "e = VALUE", "e = VALUE; return"]
RETURNED = ["if e := site(f); e != nil { return e }", 'if e := site(f); e != nil { return fmt.Errorf("%d%% %w", 1, e) }',
            "if e := site(f); e != nil { return errors.Join(e) }", "if e := again(f); e != nil { var err error = e; return err }",
            "if e := site(f); e != nil { return errors.Join(append([]error{}, e)...) }",
            "if e := site(f); e != nil { return errors.Join([]error{e}...) }", "if e := site(f); e != nil { return first([]error{same(e)}) }",
            "if e := slices.Clone([]*Form{f})[0].site(); e != nil { return e }",
            "if e := (interface{ site() TYPE })(f).site(); e != nil { return e }"]

OUTSIDE_PACKAGE = '''package outside
type Checker interface{ Check(int) error }
type Sizer interface{ Check(int) (int, error) }
type Fault interface{ error }
type Problem struct{}
func (*Problem) Error() string { return "" }
func NewProblem() *Problem { return &Problem{} }
func Map[A, B any](all []A, f func(A) B) []B { return []B{f(all[0])} }
type Client struct{}
func (Client) Check(int) error { return nil }
'''

PRELUDE = '''import ("cmp"; "context"; "errors"; "fmt"; "io"; "iter"; "maps"; "os"; "outside"; "reflect"; "slices"; "strings"; "sync/atomic"; "time")
var _ = []any{cmp.Or[int], context.TODO, errors.New, fmt.Sprint, io.EOF, maps.Keys[map[int]int], os.Exit, reflect.ValueOf, slices.Max[[]int], strings.ToLower, atomic.AddInt32}
type Kind string
type Item struct{ Kind }
type Opt[T any] struct{ Kind Kind }
type Form struct{ Kind Kind; Kinds []Kind; ByName map[string]Kind; Items []Item; Wait Opt[time.Duration]; Waits []*Opt[time.Duration]; Embeds struct{ Opt[time.Duration] }; Client outside.Client }
type Own struct{ *outside.Problem }
type Of[T any] struct{}
func (*Of[T]) Error() string { return "" }
func (Kind) isKind() {}
func (it Item) kind() Kind { return it.Kind }
func (f *Form) all() iter.Seq[Kind] { return slices.Values(f.Kinds) }
func (f *Form) plain(yield func(Kind) bool) { yield(f.Kind) }
func (f *Form) wait() Opt[time.Duration] { return f.Wait }
func first[T any](all []T) T { return all[0] }
func same(err error) error { return err }
func Try(k Kind) bool {
	f := &Form{Kind: k, Kinds: []Kind{k}, ByName: map[string]Kind{"": k}, Items: []Item{{k}}}
	f.Wait.Kind, f.Embeds.Kind, f.Waits = k, k, append(f.Waits, &f.Wait)
	return Validate(f) != nil
}
'''


def with_method(received, use, method):
    results, before = ("(int, error)", "0, ") if "_, " in use else ("error", "")
    start, rest = received.split("USE(")
    end = next(at for at in range(len(rest)) if rest[:at + 1].count(")") > rest[:at + 1].count("("))
    body = start + use.replace("CALL", f"{rest[:end]}.METHOD(1)") + rest[end + 1:]
    return f'''func (k Kind) METHOD(int) RESULTS {{
if k == "" {{ return {before}errors.New("empty") }} // rejects
if len(k) > 3 {{ return {before}errors.New("long") }} // rejects
return {before}nil }}
func (o Opt[T]) METHOD(n int) RESULTS {{ return o.Kind.METHOD(n) }}
func (*Form) METHOD(int) RESULTS {{ return {before}errors.New("never") }} // rejects nothing
func Validate(f *Form) error {{ if err := f.Client.Check(1); err != nil {{ return err }}; {body}; return nil }}
'''.replace("METHOD", method).replace("RESULTS", results).replace("INTERFACE", "Sizer" if before else "Checker")


def with_error(outside, made, returned):
    return f'''func site(f *Form) (e TYPE) {{
if f.Kind == "" {{ {made} }} // rejects
if len(f.Kind) > 3 {{ {made} }} // rejects
return e }}
func again(f *Form) TYPE {{ e := site(f); return e }}
func (f *Form) site() TYPE {{ return site(f) }}
func wait(f *Form) time.Duration {{ return time.Second }} // rejects nothing
func Validate(f *Form) error {{ if wait(f) < 0 {{ return fmt.Errorf("%v: %w", wait(f), io.EOF) }}; {returned}; return nil }}
'''.replace("TYPE", outside[0]).replace("VALUE", outside[1])


# Each way to receive gets each use, under one of the two kinds of name.
cases = [with_method(received, use, ["check", "Check"][(n + n // len(USES)) % 2])
         for n, (received, use) in enumerate(itertools.product(RECEIVED, USES))]
cases += [with_method(*case, "Check") for case in itertools.product(BEHIND_INTERFACE, USES[:2])]
cases += [with_error(outside, MADE[n % len(MADE)], returned) for n, (returned, outside) in enumerate(itertools.product(RETURNED, OUTSIDE))]

sources = {f"p{n}/a.go": f"package p{n}\n{PRELUDE}{case}" for n, case in enumerate(cases)}
imports = "; ".join(f'"server/p{n}"' for n in range(len(cases)))
calls = "".join(f'fmt.Println(p{n}.Try(""), p{n}.Try("long"), p{n}.Try("ok"))\n' for n in range(len(cases)))
harness.write_module("server", {**sources, "main.go": f'package main\nimport ("fmt"; {imports})\nfunc main() {{\n{calls}}}\n'},
                     harness.manifest_for("server") + "\nrequire outside v0.0.0\n\nreplace outside => ../outside\n")
harness.write_module("outside", {"a.go": OUTSIDE_PACKAGE}, harness.manifest_for("outside"))
assert harness.run_go("server") == [["true", "true", "false"]] * len(cases)

for options in ([], ["--formats"]):
    found, missing, extra = harness.extract("server", *options), [], []
    for n, source in enumerate(sources.values()):
        listed = found[f"p{n}.Validate"].places()
        for number, line in enumerate(source.splitlines(), 1):
            place = f"p{n}/a.go:{number}"
            missing += [place] * (line.endswith("// rejects") and place not in listed)
            extra += [place] * (line.endswith("// rejects nothing") and place in listed)
    assert not missing, f"{len(missing)} of {2 * len(cases)} checks are in neither file, such as {missing[:9:2]}"
    assert not extra, f"{len(extra)} lines that reject nothing are listed, such as {extra[:5]}"
