"""Writes random validators in Go, and random forms for them.

A source marks where it could wrap an error: «err» if that can't be nil there, and ‹err› if it can.
`wrapped` and `bare` turn it into Go, with the same lines. `wrapped` also defers wrappers.
"""
import re

PRELUDE = '''package main

import ("errors"; "fmt"; "regexp"; "slices"; "strings"; "time"; "unicode/utf8")

type Item struct {
	Result string   `json:"result"`
	Count  int      `json:"count"`
	Skip   bool     `json:"skip"`
	Tags   []string `json:"tags"`

	At time.Time `json:"at"`
}
type Form struct {
	Kind  string   `json:"kind"`
	Note  string   `json:"note,omitempty"`
	Score int      `json:"score"`
	Draft bool     `json:"draft"`
	Heat  *float64 `json:"heat"`
	Main  *Item    `json:"main"`
	Items []Item   `json:"items"`

	Start  time.Time  `json:"start"`
	Signed *time.Time `json:"signed"`
}
type Problem struct{ Text string }

func (p *Problem) Error() string { return "problem" }

type Errors []error
type Wrapper struct {
	Where string
	Err   error
}

func (e Errors) Error() string        { return "errors" }
func (w Wrapper) Error() string       { return "wrapper" }
func newWrapper(err error) *Wrapper   { return &Wrapper{"new", err} }
func wrap(err error) error            { return fmt.Errorf("wrap: %w", err) }
func errorf(s string, a ...any) error { return fmt.Errorf(s, a...) }
func wrapIfSet(err error) error       { if err == nil { return nil }; return wrap(err) }
func wrapUnlessNil(err error) error   { if err != nil { return Wrapper{"set", err} }; return nil }
func wrapAtTimes(err error) error     { if err == nil || ask(1) { return err }; return wrap(err) }
func wrapInPlace(err error) error     { if err != nil { err = wrap(err) }; return err }

type Holder struct {
	Number int
	Text   string
	Err    error
}

func (h *Holder) Error() string               { return fmt.Sprintf("holder %d: %s%v", h.Number, h.Text, h.Err) }
func (h *Holder) around(err error) *Holder    { h.Err = err; return h }
func assigned(err error) error                { h := &Holder{Number: 1}; h.Err = err; return h }
func assignedText(err error) *Holder          { var h Holder; h.Text, h.Number = err.Error(), 1; return &h }
func added(err error) error                   { text := "added: "; text += err.Error(); return errors.New(text) }
func wrapf(err error, s string, a ...any) error { return fmt.Errorf(s+": %w", append(a, err)...) }
func wrapFirst(err error, s string, a ...any) error { return errorf("%v in "+s, append([]any{err}, a...)...) }
func annotate(p *error, s string, a ...any)   { if p != nil && *p != nil { *p = wrapf(*p, s, a...) } }
func wrapByPointer(err error) error           { annotate(&err, "pointer"); return err }
func wrapLater(e error) (err error)           { defer annotate(&err, "later"); return e }

func checkItem(item Item) error {
	if item.Result == "" && item.Count > 1 { return errors.New("no result") }
	if item.Skip && len(item.Tags) == 0 { return errors.New("no tags") }
	return nil
}

func checkForm(f *Form, asks bool) error {
	if f.Score < 0 { return errors.New("low score") }
	if asks && ask(0) { return errors.New("closed") }
	if f.Kind == "b" && f.Note != "a" { return errors.New("wrong note") }
	return nil
}

func fits(p *regexp.Regexp, text string) bool { return p.MatchString(text) }
func checkDate(text string) error             { _, err := time.Parse(time.DateOnly, text); return err }
func date(text string) time.Time              { at, _ := time.Parse(time.DateOnly, text); return at }

var letters = regexp.MustCompile(`(?i)^[ab]+$`)
var errBad = errors.New("bad")
var kinds = []string{"a", "b"}
var isKind = map[string]bool{"a": true, "b": false, "": true}
var most = map[string]int{"a": 1, "b": 2}
var _, _, _, _, _ = errors.New, fmt.Sprint, slices.Contains[[]int], strings.TrimSpace, utf8.RuneLen
var _, _ = regexp.QuoteMeta, time.Now

// The server's state, which the harness sets.
var ask func(int) bool
var tamper = func(f *Form) { f.Kind, f.Score = "a", 1 }
'''

TEXTS = ["", "a", "b", " ", "\u00e9\u00a0", "\x1c"]
FORMAT_TEXTS = TEXTS + ["A", " B", "ab", "2027-03-04", "2027-03-05", "2027-02-29"]
MOMENTS = ["0001-01-01T00:00:00Z", "2027-03-04T00:00:00Z", "2027-03-04T02:00:00+02:00", "2027-03-04T00:00:00.000000001Z"]
LOCALS = "var err error; var errs []error; flag, n := false, 1; _, _, _, _ = err, errs, flag, n"

# Ways to wrap an error that isn't nil, and ways that also keep nil as it is.
WRAPPERS = ['fmt.Errorf("at %d: %w", n+1, @)', 'fmt.Errorf("%v in %q", @, f.Kind)', '&Wrapper{"here", @}',
            "Wrapper{Err: @}", "newWrapper(@)", "wrap(@)", 'fmt.Errorf("%w: %w", errBad, @)',
            'fmt.Errorf("%w: %w", @, errors.New("too"))', 'errors.New("text: " + error(@).Error())',
            'fmt.Errorf(f.Kind+": %w", @)', 'fmt.Errorf("%[1]d: %[2]w", n, @)', 'errorf("%d: %v", n, @)',
            "Errors{@}", "errors.Join(errBad, @)", 'wrapf(@, "at %d", n)', 'wrapFirst(@, "%q", f.Kind)', "assigned(@)",
            "assignedText(@)", "new(Holder).around(@)", "added(@)", "closure(@)"]
NIL_WRAPPERS = ["wrapIfSet(@)", "wrapUnlessNil(@)", "wrapAtTimes(@)", "wrapInPlace(@)", "wrapByPointer(@)",
                "wrapLater(@)"]

# What a function may defer at the start of any of its blocks, if it calls its result `result`.
DEFERRED = ['func() { if result != nil { result = @ } }()', 'func() { if result == nil || flag { return }; result = @ }()',
            "func(p *error) { *p = wrapIfSet(*p) }(&result)", 'annotate(&result, "at %d", n)']
CLOSURE = 'closure := func(e error) error { return fmt.Errorf("%s %d: %w", f.Kind, n, e) }; _ = closure(nil)'


class Function:
    """One function's body. Each line that ends in `// rejects` has to be accounted for."""

    def __init__(self, rng, helpers, returns_bool, is_tame, has_formats):
        self.has_formats = has_formats
        self.rng, self.helpers, self.returns_bool, self.is_tame = rng, helpers, returns_bool, is_tame
        self.items, self.tags, self.jumps, self.names = [], [], [], 0

    def pick(self, tame, wild=()):
        """A tame function only uses what should give rules, so that they can be checked exactly."""
        choice = self.rng.choice(wild if wild and not self.is_tame and self.rng.random() < 0.15 else tame)
        return choice() if callable(choice) else choice

    def item(self):
        return self.rng.choice(self.items)

    def text(self):
        own = [lambda: self.item() + ".Result"] * 3 if self.items else []
        return self.pick(["f.Kind", "f.Note", "strings.TrimSpace(f.Note)"] + own + self.tags * 3,
                         ["strings.ToUpper(f.Kind)", "f.Main.Result"])

    def number(self):
        own = [lambda: self.item() + ".Count"] * 3 if self.items else []
        return self.pick(["f.Score", "len(f.Items)", "n", lambda: f"len({self.text()})",
                          lambda: f"utf8.RuneCountInString({self.text()})", lambda: f"most[{self.text()}]"] + own,
                         ["f.Score + n", "len(errs)", "f.Items[0].Count"])

    def comparison(self):
        return self.rng.choice(["==", "!=", "<", "<=", ">", ">="])

    def time(self):
        own = [lambda: self.item() + ".At"] * 3 if self.items else []
        return self.pick(["f.Start", "(time.Time{})", lambda: f"date({self.text()})"] + own,
                         ["(*f.Signed)", "f.Start.Add(time.Hour)"])

    def format(self):
        return self.pick([
            lambda: f'strings.{self.rng.choice(["HasPrefix", "HasSuffix", "Contains", "EqualFold"])}({self.text()}, "a")',
            lambda: f'strings.ToLower({self.text()}) {self.rng.choice(["==", "!="])} "b"',
            lambda: f"isKind[strings.ToLower({self.text()})]", lambda: f"most[strings.ToLower({self.text()})] > n",
            lambda: f"letters.MatchString({self.text()})", lambda: f"!fits(letters, {self.text()})",
            lambda: f"checkDate({self.text()}) != nil", lambda: f"{self.time()}.IsZero()",
            lambda: f'{self.time()}.{self.rng.choice(["Before", "After", "Equal"])}({self.time()})',
            lambda: f"(f.Signed != nil && f.Signed.After({self.time()}))",
        ], [lambda: f"strings.EqualFold({self.text()}, {self.text()})", lambda: f"f.Start == {self.time()}",
            "(f.Start.UnmarshalText(nil) == nil)"])

    def condition(self, depth=2):
        rng = self.rng
        if depth and rng.random() < 0.35:
            joined = f"({self.condition(depth - 1)} {rng.choice(['&&', '&&', '||'])} {self.condition(depth - 1)})"
            return rng.choice(["", "", "!"]) + joined
        if self.has_formats and rng.random() < 0.4:
            return self.format()
        own = [lambda: self.item() + ".Skip"] * 2 if self.items else []
        calls = [lambda: self.call(True)] if any(kind for _, kind in self.helpers) else []
        return self.pick(own + calls + [
            "f.Draft", "flag", "!flag", "err != nil", "err == nil", "len(errs) > 0", "f.Items == nil",
            "(f.Main != nil && f.Main.Skip)", "f.Draft == flag",
            lambda: f'{self.text()} {rng.choice(["==", "!="])} "{rng.choice(["", "a", "b"])}"',
            lambda: f"{self.text()} == {self.text()}",
            lambda: f"{self.number()} {self.comparison()} {rng.randrange(4)}",
            lambda: f"{rng.randrange(4)} {self.comparison()} {self.number()}",
            lambda: f"{self.number()} {self.comparison()} {self.number()}",
            lambda: f"(f.Heat != nil && *f.Heat {self.comparison()} 0.1)",
            lambda: f"slices.Contains(kinds, {self.text()})",
            lambda: f"isKind[{self.text()}]",
        ], [lambda: f"ask({rng.randrange(2)})", "errors.Is(err, errBad)", "*f.Heat < 1"])

    def call(self, returns_bool):
        names = [name for name, kind in self.helpers if kind == returns_bool]
        return f"{self.rng.choice(names)}(f)" if names else "errBad"

    def error(self):
        return self.pick(["errBad", 'errors.New("no")', 'fmt.Errorf("in: %w", err)', '&Problem{"no"}',
                          lambda: self.call(False)], ["(*Problem)(nil)"])

    def leave(self):
        if self.jumps and self.rng.random() < 0.4:
            return self.rng.choice(self.jumps)
        if self.returns_bool:
            return "return " + self.pick(["true", "false", lambda: self.condition(1)])
        if self.rng.random() < 0.2:
            return "return nil"
        return "return " + self.pick([self.error] * 4 + ["err", "errors.Join(errs...)"]) + " // rejects"

    def handing_on(self):
        """Gets an error from a helper, finds out in some way that it isn't nil, and hands it on."""
        own = [lambda: f"checkItem({self.item()})"] * 3 if self.items else []
        own += [lambda: f"checkDate({self.text()})"] * 3 * self.has_formats
        call = self.pick(own + ["checkForm(f, false)", "‹checkForm(f, false)›", "err", "err", lambda: self.call(False)],
                         ["checkForm(f, true)"])
        returns = [] if self.returns_bool else ["return «e» // rejects"] * 4
        use = self.pick(returns + ["err = «e»", "errs = append(errs, «e»)"])
        return f"{{\nvar e error = {call}\n" + self.pick([
            f"if e != nil {{\n{use}\n}}",
            lambda: f"if e != nil && {self.condition(1)} {{\n{use}\n}}",
            lambda: f"if e != nil {{\n{self.statement(0)}\n{use}\n}}",
            lambda: f"if e == nil {{\n{self.leave()}\n}}\n{use}",
            lambda: f"if e == nil || {self.condition(1)} {self.block(0)} else {{\n{use}\n}}",
            lambda: f"switch {{\ncase e == nil: {self.block(0)}\ndefault:\n{use}\n}}",
        ]) + "\n}"

    def block(self, depth):
        lines = [self.statement(depth) for _ in range(self.rng.randint(1, 2))]
        return "{\n" + "\n".join(lines + [self.leave()] * (self.rng.random() < 0.3)) + "\n}"

    def inside(self, depth, jumps, items=(), tags=()):
        before = self.jumps, self.items, self.tags
        self.jumps, self.items, self.tags = self.jumps + jumps, self.items + list(items), self.tags + list(tags)
        block = self.block(depth - 1)
        self.jumps, self.items, self.tags = before
        return block

    def loop(self, depth):
        self.names += 1
        v, label = f"v{self.names}", f"l{self.names}"
        head, items, tags = self.pick([
            (f"for _, {v} := range f.Items", [v], []),
            (f"for {v} := range f.Items", [f"f.Items[{v}]"], []),
            (f"for {v} := 0; {v} < len(f.Items); {v}++", [f"f.Items[{v}]"], []),
            (f"for _, {v} := range kinds", [], [v]),
        ] + [lambda: (f"for _, {v} := range {self.item()}.Tags", [], [v])] * 4 * bool(self.items),
            [(f"for {v} := 0; {v} < 2; {v}++", [], [])])
        body = self.inside(depth, ["continue", "break", f"continue {label}", f"break {label}"], items, tags)
        return f"{label}: {head} {{\n_ = {v}; if false {{ break {label} }}\n{body}\n}}"

    def switch(self, depth):
        head, cases = self.pick([lambda: (self.text(), ['case "a", ""', 'case "b"']),
                                 lambda: ("", [f"case {self.condition()}", f"case {self.condition()}"])])
        cases = self.rng.sample(cases + ["default"], self.rng.randint(1, 3))
        return f"switch {head} {{\n" + "\n".join(f"{case}: {self.inside(depth, ['break'])}" for case in cases) + "\n}"

    def statement(self, depth):
        if self.rng.random() < 0.15:
            return self.handing_on()
        if depth and self.rng.random() < 0.5:
            return self.pick([
                lambda: f"if {self.condition()} {self.block(depth - 1)}",
                lambda: f"if {self.condition()} {self.block(depth - 1)} else {self.block(depth - 1)}",
                lambda: self.loop(depth), lambda: self.loop(depth), lambda: self.switch(depth)])
        step = self.pick([self.leave] * 4 + [
            lambda: f"err = {self.error()}", lambda: f"errs = append(errs, {self.error()})", "err = nil", "err = ‹err›",
            "flag = true", "flag = false", lambda: f"flag = {self.condition(1)}", lambda: f"n = {self.number()}",
            lambda: f"if err == nil {{ err = {self.error()} }}; err = ‹err›",
            lambda: f"if err := {self.call(False)}; err != nil {{\n{self.leave()}\n}}",
        ], ["n++", 'f.Note = "a"', "tamper(f)", "f.Draft = flag", "f.Items = nil", "clear(errs)",
            "for i := range f.Items { f.Items[i].Skip = true }", "func() { flag = !flag }()",
            "{ p := &n; *p = 2 }", "{ g := *f; clear(g.Items) }", "defer func() { recover() }()"])
        return f"if {self.condition()} {{\n{step}\n}}" if self.rng.random() < 0.85 else step

    def source(self, name):
        body = "\n".join(self.statement(self.rng.randint(0, 3)) for _ in range(self.rng.randint(1, 4)))
        last = "flag" if self.returns_bool else self.pick(["nil", "‹err›", "errors.Join(errs...)"])
        return f"func {name}(f *Form) {'bool' if self.returns_bool else 'error'} {{\n{LOCALS}\n{body}\nreturn {last}\n}}\n"


def validator_file(rng, number, has_formats):
    """A file that has the function ValidateN, and helpers that only it may call."""
    is_tame, helpers, parts = rng.random() < 0.5, [], []
    for at in range(rng.randrange(3)):
        name, returns_bool = f"helper{number}x{at}", rng.random() < 0.4
        parts.append(Function(rng, list(helpers), returns_bool, is_tame, has_formats).source(name))
        helpers.append((name, returns_bool))
    own = Function(rng, helpers, False, is_tame, has_formats).source(f"Validate{number}")
    head = "\n".join(line for line in PRELUDE.splitlines() if line.startswith(("package", "import", "var _")))
    return "\n".join([head, own] + parts)


def bare(source):
    return re.sub("[«»‹›]", "", source)


def wrapped(rng, source):
    def wrap(mark):
        error, ways = mark[2], NIL_WRAPPERS + (WRAPPERS if mark[1] == "«" else [])
        for way in rng.choices(ways, k=rng.randint(1, 3)):
            error = way.replace("@", error)
        return error

    def defer(start):
        way = rng.choice([way for way in WRAPPERS if "closure" not in way]).replace("@", "result")
        return f"{start[0]}; defer {rng.choice(DEFERRED).replace('@', way)}" if rng.random() < 0.1 else start[0]

    def rewrite(function):
        text = re.sub("([«‹])(.*?)[»›]", wrap, function[0])
        if "closure(" in text:
            text = text.replace(LOCALS, f"{LOCALS}; {CLOSURE}")
        if " error {\n" in text:
            text = re.sub(r"^(var err error; .*|if .* {)$", defer, text.replace(" error {\n", " (result error) {\n"), flags=re.M)
        return text

    return re.sub(r"^func \w.*?(?=^func \w|\Z)", rewrite, source, flags=re.S | re.M)


def form(rng, has_formats):
    texts = FORMAT_TEXTS if has_formats else TEXTS

    def times(*names):
        return {name: rng.choice(MOMENTS) for name in names if has_formats}

    def record(fields):
        return {name: rng.choice([None] + [value] * 9) for name, value in fields.items() if rng.random() < 0.9}

    def item():
        return record({"result": rng.choice(texts), "count": rng.randrange(4), "skip": rng.random() < 0.5,
                       "tags": rng.choices(texts + [None], k=rng.randrange(3)), **times("at")})

    return record({"kind": rng.choice(texts), "note": rng.choice(texts), "score": rng.randrange(-1, 5),
                   "draft": rng.random() < 0.5, "heat": rng.choice([0, 0.1, 2.5]), "main": item(),
                   "items": [item() for _ in range(rng.randrange(4))], **times("start", "signed")})
