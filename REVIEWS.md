# Reviews

## 2027-01-09: after "Check a checklist's answers on the tablet" (54a14a3)

I had Go run about 20,000 random checklist validators and 140 written by hand, and compared its answers with test/tablet.py's. They had loops over questions, areas and photos, jumps, collected errors, changes through aliases, and, in 100 of the hand-written ones, `--formats` and `go 1.21`. Only bug 2 made a tablet refuse a good form. I timed about 50 ways to write a checklist, with 8 to 500 questions. A file cut short, CR LF, a module inside another, OUT inside SERVER, a linked SERVER and six runs at once all went as README.md says.

### Bugs, worst first
Bugs 1, 2 and 4 have since been mended.

Unless it shows its own types, each input is the body of `func Validate(r *Report) error` in this file, beside a go.mod with `go 1.24`. Run it as `tmp/main server out`.

```go
package form

import ("errors"; "fmt")

type Answer struct {
	Result string `json:"result"`
	Note   string `json:"note"`
}
type Area struct {
	Skipped map[string]bool   `json:"skipped"`
	Answers map[string]Answer `json:"answers"`
}
type Report struct {
	Answers map[string]Answer   `json:"answers"`
	Photos  map[string][]string `json:"photos"`
	Skipped map[string]bool     `json:"skipped"`
	Areas   []Area              `json:"areas"`
}

var questions = []string{"q1", "q2", "q3"} // and so on, where a bug gives a number
var _ = fmt.Errorf

func required(s string) error { if s == "" { return errors.New("required") }; return nil }
func (a Answer) check() error {
	if a.Result == "" { return errors.New("answer it") }
	if a.Result != "pass" && a.Result != "fail" { return errors.New("pass or fail") }
	if a.Result == "fail" && a.Note == "" { return errors.New("needs a note") }
	return nil
}
```

**1. A checklist of 14 questions doesn't finish in 8 minutes, and a shorter one blames the wrong questions.**
```go
var err error
for _, q := range questions {
	if r.Skipped[q] { continue }
	if r.Answers[q].Result == "fail" { err = required(r.Answers[q].Note) }
	if err != nil { return fmt.Errorf("%s: %w", q, err) }
}
return nil
```
- Right: one rule for each question, at once. That's what it gives if `var err error` is inside the loop, which Go runs the same way.
- Seen: the rules double with each question. 3 questions give 7 rules, 8 give 255, and 12 give 4,095, in 44 s and a file of 2.7 MB. I stopped 14 and 16 questions after 9 minutes, with nothing written.
- The extra rules have messages that are false. With 3 questions, `{"answers":{"q1":{"result":"fail"},"q2":{"result":"pass"},"q3":{"result":"pass"}}}` shows "q1: required", "q2: required" and "q3: required". Nothing is wrong with q2 or q3.

**2. The tablet refuses a form that the server accepts, if go.mod says `go 1.21` or has no `go` line.** It takes a pointer to a loop's variable, so it's rare.
```go
type Person struct { Phone string `json:"phone"` }
type Report struct { Inspector Person `json:"inspector"`; Witness Person `json:"witness"` }

func Validate(r *Report) error {
	var first *Person
	for i, p := range []Person{r.Inspector, r.Witness} {
		if i == 0 { first = &p }
	}
	if first.Phone == "" { return errors.New("phone needed") }
	return nil
}
```
- Right: no rule refuses `{"witness":{"phone":"1"}}` (SPEC.md, and NOTES.md's rule 1). Before Go 1.22 all passes share one `p`, so this server checks the witness, and `go run` returns nil for that form. README.md asks for no version of the server's Go.
- Seen: the rule `["!=",["text","inspector.phone"],""]`, which refuses it, and "0 server-only".

**3. Naming an answer after a `continue` loses its rules.**
```go
for _, area := range r.Areas {
	for _, q := range questions {
		if area.Skipped[q] { continue }
		a := area.Answers[q]
		if a.Result == "" { return errors.New("answer it") }
	}
}
return nil
```
- Right: a rule for each question. The keys come from a loop over a slice of constants, and nothing changes the form. It gives them if `a := …` is moved up a line.
- Seen: no rules. Each entry says "`a.Result` … may have been changed by `for _, q := range questions`".
- Without the loop over areas, the loop's own rules are kept, but later checks on those answers are lost. The same goes for a list or a struct that's named after a `break`, in an `else` or in a `default`.

**4. A checklist whose questions can be skipped takes minutes.**
```go
for _, q := range questions {
	if r.Skipped[q] { continue }
	if err := r.Answers[q].check(); err != nil { return err }
}
return nil
```
- Right: under a second. With `if !r.Skipped[q] { … }` in place of the `continue`, 500 questions take 0.3 s and give as many rules.
- Seen: 300 questions take 1 minute, and 500 take 3.

**5. Errors that are collected in a slice from `make` give no rules.**
```go
errs := make([]error, 0, len(questions))
for _, q := range questions {
	if r.Answers[q].Result == "" { errs = append(errs, errors.New("answer it")) }
}
return errors.Join(errs...)
```
- Right: a rule for each question, as with `var errs []error`. README.md says that collected errors are followed, and neither it nor NOTES.md makes an exception for this common spelling.
- Seen: "0 extracted, 2 server-only". The check "couldn't be traced to the validator's result".

**6. A loop that only reads a map holds back its other checks.**
```go
var all []string
for _, photos := range r.Photos { all = append(all, photos...) }
if len(all) > 50 { return errors.New("too many photos") }
if len(r.Photos["q1"]) == 0 { return errors.New("needs a photo") }
return nil
```
- Right: "needs a photo" gets a rule. The ticket and README.md say that a loop over the map doesn't hold back its other checks.
- Seen: no rules, since it "may have been changed by `append(all, photos...)`".

**7. A link to a folder fails the run if its name ends in `.go`.** In a copy of example/, run `ln -s inspection nats.go`.
- Right: the example's four rules. NOTES.md says that links to folders aren't read, and `go build ./...` passes.
- Seen: exit code 2, with "it's a folder".

### For the owner to decide
These look deliberate, but could hurt. None makes a tablet refuse a good form.
- **Numbered questions get no rules.** A key such as `"1.2"` stays on the server, so such a checklist gains nothing from the ticket. The owner has since decided that it stays so.
- **Only some loops over constants give keys.** The ticket says "a loop over constants". A loop over `[...]string{"a", "b"}`, a constant map or a table such as `[]struct{ Key, Label string }` gives no rules, as README.md says. Nor does `for i := range len(questions)`, a slice that's added to for some forms, or one that's chosen by the form's kind.
- **A missing answer can crash the server, and neither file says so.** With `Answers map[string]*Answer`, the check `if a := r.Answers["ppe"]; a.Result == "fail" && a.Note == ""` gives "1 extracted, 0 server-only". An inspector who skips the question passes on the tablet, and the server panics. Only a written `panic` counts as a rejection. Should a nil pointer count too?
- **Keeping the first error reaches the limit of 2,000 parts at the sixth question.** With `if err := r.Answers[q].check(); err != nil && first == nil { first = err }` and then `return first`, five questions get rules, which fill 64 KB. The rest are "too large".
- **A field whose JSON name isn't plain ASCII gets no rules.** `json:"größe"` "isn't a plain JSON field", though the same name works as a map's key.
- **A source file that's a link out of SERVER fails the run** with exit code 2, though Go builds it. The message's advice is about package.stet, which a user can't change.
- **A check in a function that isn't named as a validator is in neither file,** such as one that a handler makes itself. README.md says so, but the output gives no hint.

## 2027-01-09: a second look, at everything but checklists (b578a96)

I had Go run about 8,000 random validators and 110 written by hand, and compared its answers with test/tablet.py's, all with `--formats`. They mixed wrappers, typed nil errors, deferred calls, labeled jumps, dates, patterns and changes to the form. None of those made a tablet refuse a good form. I also ran the tool on Go's own source, with about 3,000 of its functions renamed as validators, and it neither crashed nor hung. I timed 75 ways to write a long validator, with up to 200 fields. A byte order mark, file names that aren't UTF-8, a FIFO, dangling links, a generated file of 150 MB, a leftover backup and folders in place of the two files all went as README.md says.

### Bugs, worst first
Bugs 1 to 4 have since been mended.

Each input is the body of `func Validate(r *Report) error` in this file, with the imports that it needs, beside a go.mod with `go 1.24`. Run it as `tmp/main server out`.

```go
package form

type Item struct {
	Result string `json:"result"`
	Note   string `json:"note"`
}
type Report struct {
	Site    string `json:"site"`
	Note    string `json:"note"`
	Draft   bool   `json:"draft"`
	Visited bool   `json:"visited"`
	Urgent  bool   `json:"urgent"`
	Items   []Item `json:"items"`
	Extras  []Item `json:"extras"`
}

func required(s string) error { if s == "" { return errors.New("required") }; return nil }
func (it Item) check() error {
	if it.Result == "" { return errors.New("answer it") }
	if it.Result == "fail" && it.Note == "" { return errors.New("needs a note") }
	return nil
}
```

**1. A helper's checks are in neither file, if it's a method of a value that came through outside code.**
```go
for _, it := range slices.Concat(r.Items, r.Extras) {
	if err := it.check(); err != nil { return err }
}
return nil
```
- Right: "answer it" and "needs a note" are listed as server-only (SPEC.md's last rule, and NOTES.md's rule 3). `check` is in the module and is called by name, so none of README.md's exceptions fits. A plain function in its place does get its checks listed.
- Seen: one entry, whose message is `err`. Neither file has a line or a message of `check`.
- The same goes for a method that's called on an item of `slices.Backward` or `maps.Values`, on `Kind(strings.ToLower(r.Site))`, on `ctx.Value(key).(*Site)`, or on the module's own `Opt[time.Duration]`.
- A helper whose error type is from outside loses its lines too. With `func site(r *Report) *os.PathError`, which has two checks, the only entry is the caller's `return e`.

**2. Optional fields that share one `err` blame the wrong field, and a long form takes minutes and loses its rules.** This is like the last review's bug 1, but has no loop and no `continue`.
```go
var err error
if r.Visited { err = required(r.Site) }
if err != nil { return fmt.Errorf("site: %w", err) }
if r.Urgent { err = required(r.Note) }
if err != nil { return fmt.Errorf("note: %w", err) }
return nil
```
- Right: one rule for each field. With `if err := …` inside each `if`, 200 fields give 200 rules at once.
- Seen: three rules. `{"visited":true,"note":"ok"}` shows "site: required" and "note: required", though the note is there and isn't needed.
- 30 such fields give 465 rules, and 100 give 5,050, in 3 MB. 200 take 2 minutes and give just 10 rules, with 393 entries on the server.
- Optional dates do the same under `--formats`, as in `if r.Day != "" { _, err = time.Parse(time.DateOnly, r.Day) }`.

**3. The tablet refuses a good form if the server is built with `CGO_ENABLED=0`, and a limit depends on that.** It's rare. One file has `//go:build cgo` and `const maxItems = 1`, and another has `//go:build !cgo` and `const maxItems = 5`.
```go
if len(r.Items) > maxItems { return errors.New("too many") }
return nil
```
- Right: no rule refuses `{"items":[{},{}]}`, which that server accepts (NOTES.md's rule 1). It's built for linux/amd64 with no tags, which is all that README.md asks.
- Seen: `["<=",["count","items"],1]`, and "0 server-only". No option says that cgo is off.

**4. A rule names the wrong field if its condition is written second.**
```go
if r.Site == "" && !r.Draft { return errors.New("site is required") }
for _, it := range r.Items {
	if it.Note == "" && it.Result == "fail" { return errors.New("needs a note") }
}
return nil
```
- Right: both have the kind `required`, with the fields `site` and `items[].note`, as when the two sides of `&&` are swapped. The second is SPEC.md's own example.
- Seen: the first has `"kind":"required","field":"draft"`, so a tablet marks the draft box as required and shows "site is required" there. The second has `"kind":"other","field":"items[].result"`. The checks themselves are right.

**5. A check gives no rule if it returns a package's error that wraps another.**
```go
// var ErrInvalid = errors.New("invalid report")
// var ErrNoSite = fmt.Errorf("%w: site is required", ErrInvalid)
if r.Site == "" { return ErrNoSite }
return nil
```
- Right: `site` is required, as when that `fmt.Errorf` is written in the `return`. Nothing assigns either variable, and the condition has nothing that README.md keeps on the server.
- Seen: no rules, since "it depends on `ErrNoSite`". The same goes for `var ErrNoSite = invalid("site is required")`, where `invalid` is the module's own and just calls `errors.New`.

**6. Errors that a helper collects give no rules if it returns them by name.**
```go
// func problems(r *Report) (errs []error) {
// 	if r.Site == "" { errs = append(errs, errors.New("site is required")) }
// 	return errs
// }
return errors.Join(problems(r)...)
```
- Right: `site` is required, as with a bare `return` in place of `return errs`. README.md says that helpers and collected errors are followed.
- Seen: no rules, and the check "couldn't be traced to the validator's result". The same goes for `errs = need(errs, r.Site)`, where `need` appends to the slice that it's given and returns it.

**7. Two plain loops over the form's list give no rules.**
```go
var err error
for _, it := range r.Items {
	if err = it.check(); err != nil { break }
}
return err
```
- Right: the two rules of `check`, as with `if e := it.check(); e != nil { err = e; break }`. README.md says that loops over the form's lists are followed.
- Seen: "0 extracted, 4 server-only", and both checks "couldn't be traced to the validator's result".
- `for i := range len(r.Items) { if err := r.Items[i].check(); err != nil { return err } }` gives no rules either.

**8. The inspector is shown Go code in place of a constant message.**
```go
msg := ""
if r.Site == "" { msg = "site is required" } else if r.Note == "" { msg = "note is required" }
if msg != "" { return errors.New(msg) }
return nil
```
- Right: the server's words. They're constants, and NOTES.md only leaves out what a message takes from the form or the server.
- Seen: one rule for both fields, with the message `errors.New(msg)`. Likewise `var ErrNoSite = Problem{"site is required"}` gives the message `ErrNoSite`, though NOTES.md says that a literal's message is its texts.

**9. A folder that Go is told to leave out fails the run.** Put `package {{.Name}}` in templates/h.go. Then either give go.mod `go 1.25` and `ignore ./templates`, or add an empty templates/go.mod.
- Right: the server's rules. `go build ./...` passes, and README.md says that the validators come from just the folders that Go counts as packages.
- Seen: exit code 1, with "templates/h.go:1:9: expected 'IDENT'". No option leaves the folder out.

### For the owner to decide
These look deliberate, but could hurt. With the first three, a tablet can refuse a good form, and the output gives no warning.
- **A field with no JSON tag gets its Go name.** `Site string` gives a rule on `Site`. Go also accepts `{"site":"a"}`, but the rule refuses it, so tablets that send small letters can't send any form. README.md takes this for granted.
- **A handler may fill in a default before it validates.** With `if r.Site == "" { r.Site = "main" }` before the call, the rule still requires `site`. README.md takes this for granted too.
- **An exported helper gets rules of its own, without its caller's condition.** If `Validate` only calls `ValidateFinal(r)` when it isn't a draft, the file has both, with the same `form`, and the second refuses a draft. README.md says "its validator's rules", but nothing tells a tablet which one that is.
- **A form that embeds a type from outside gets no rules at all,** as with `gorm.Model`, since it "may have its own way of reading JSON".
- **Logging the form loses the later rules,** even just before a `return`. After `if r.Site == "" { log.Printf("bad: %+v", r); return … }`, every field "may have been changed". Likewise, `defer cancel()` loses all of its function's rules.
- **A list of choices gives no rule once it's shown anywhere,** as by `json.Marshal(Kinds)` in a handler, or `maps.Keys(kinds)` in the check's own message.
- **A rules.json that's a link out of OUT fails the run** with exit code 3, and with advice about package.stet.
