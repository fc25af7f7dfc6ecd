# Reviews

## 2027-01-09: after "Check a checklist's answers on the tablet" (54a14a3)

I had Go run about 20,000 random checklist validators and 140 written by hand, and compared its answers with test/tablet.py's. They had loops over questions, areas and photos, jumps, collected errors, changes through aliases, and, in 100 of the hand-written ones, `--formats` and `go 1.21`. Only bug 2 made a tablet refuse a good form. I timed about 50 ways to write a checklist, with 8 to 500 questions. A file cut short, CR LF, a module inside another, OUT inside SERVER, a linked SERVER and six runs at once all went as README.md says.

### Bugs, worst first
Unless it shows its own types, each input is the body of `func Validate(r *Report) error` in this file, beside a go.mod with `go 1.24`. Run it as `tmp/main server out`.

```go
package form

import ("errors"; "fmt")

type Answer struct {
	Result string `json:"result"`
	Note   string `json:"note"`
}
type Area struct {
	Skipped map[string]bool   `json:"skipped"`
	Answers map[string]Answer `json:"answers"`
}
type Report struct {
	Answers map[string]Answer   `json:"answers"`
	Photos  map[string][]string `json:"photos"`
	Skipped map[string]bool     `json:"skipped"`
	Areas   []Area              `json:"areas"`
}

var questions = []string{"q1", "q2", "q3"} // and so on, where a bug gives a number
var _ = fmt.Errorf

func required(s string) error { if s == "" { return errors.New("required") }; return nil }
func (a Answer) check() error {
	if a.Result == "" { return errors.New("answer it") }
	if a.Result != "pass" && a.Result != "fail" { return errors.New("pass or fail") }
	if a.Result == "fail" && a.Note == "" { return errors.New("needs a note") }
	return nil
}
```

**1. A checklist of 14 questions doesn't finish in 8 minutes, and a shorter one blames the wrong questions.**
```go
var err error
for _, q := range questions {
	if r.Skipped[q] { continue }
	if r.Answers[q].Result == "fail" { err = required(r.Answers[q].Note) }
	if err != nil { return fmt.Errorf("%s: %w", q, err) }
}
return nil
```
- Right: one rule for each question, at once. That's what it gives if `var err error` is inside the loop, which Go runs the same way.
- Seen: the rules double with each question. 3 questions give 7 rules, 8 give 255, and 12 give 4,095, in 44 s and a file of 2.7 MB. I stopped 14 and 16 questions after 9 minutes, with nothing written.
- The extra rules have messages that are false. With 3 questions, `{"answers":{"q1":{"result":"fail"},"q2":{"result":"pass"},"q3":{"result":"pass"}}}` shows "q1: required", "q2: required" and "q3: required". Nothing is wrong with q2 or q3.

**2. The tablet refuses a form that the server accepts, if go.mod says `go 1.21` or has no `go` line.** It takes a pointer to a loop's variable, so it's rare.
```go
type Person struct { Phone string `json:"phone"` }
type Report struct { Inspector Person `json:"inspector"`; Witness Person `json:"witness"` }

func Validate(r *Report) error {
	var first *Person
	for i, p := range []Person{r.Inspector, r.Witness} {
		if i == 0 { first = &p }
	}
	if first.Phone == "" { return errors.New("phone needed") }
	return nil
}
```
- Right: no rule refuses `{"witness":{"phone":"1"}}` (SPEC.md, and NOTES.md's rule 1). Before Go 1.22 all passes share one `p`, so this server checks the witness, and `go run` returns nil for that form. README.md asks for no version of the server's Go.
- Seen: the rule `["!=",["text","inspector.phone"],""]`, which refuses it, and "0 server-only".

**3. Naming an answer after a `continue` loses its rules.**
```go
for _, area := range r.Areas {
	for _, q := range questions {
		if area.Skipped[q] { continue }
		a := area.Answers[q]
		if a.Result == "" { return errors.New("answer it") }
	}
}
return nil
```
- Right: a rule for each question. The keys come from a loop over a slice of constants, and nothing changes the form. It gives them if `a := …` is moved up a line.
- Seen: no rules. Each entry says "`a.Result` … may have been changed by `for _, q := range questions`".
- Without the loop over areas, the loop's own rules are kept, but later checks on those answers are lost. The same goes for a list or a struct that's named after a `break`, in an `else` or in a `default`.

**4. A checklist whose questions can be skipped takes minutes.**
```go
for _, q := range questions {
	if r.Skipped[q] { continue }
	if err := r.Answers[q].check(); err != nil { return err }
}
return nil
```
- Right: under a second. With `if !r.Skipped[q] { … }` in place of the `continue`, 500 questions take 0.3 s and give as many rules.
- Seen: 300 questions take 1 minute, and 500 take 3.

**5. Errors that are collected in a slice from `make` give no rules.**
```go
errs := make([]error, 0, len(questions))
for _, q := range questions {
	if r.Answers[q].Result == "" { errs = append(errs, errors.New("answer it")) }
}
return errors.Join(errs...)
```
- Right: a rule for each question, as with `var errs []error`. README.md says that collected errors are followed, and neither it nor NOTES.md makes an exception for this common spelling.
- Seen: "0 extracted, 2 server-only". The check "couldn't be traced to the validator's result".

**6. A loop that only reads a map holds back its other checks.**
```go
var all []string
for _, photos := range r.Photos { all = append(all, photos...) }
if len(all) > 50 { return errors.New("too many photos") }
if len(r.Photos["q1"]) == 0 { return errors.New("needs a photo") }
return nil
```
- Right: "needs a photo" gets a rule. The ticket and README.md say that a loop over the map doesn't hold back its other checks.
- Seen: no rules, since it "may have been changed by `append(all, photos...)`".

**7. A link to a folder fails the run if its name ends in `.go`.** In a copy of example/, run `ln -s inspection nats.go`.
- Right: the example's four rules. NOTES.md says that links to folders aren't read, and `go build ./...` passes.
- Seen: exit code 2, with "it's a folder".

### For the owner to decide
These look deliberate, but could hurt. None makes a tablet refuse a good form.
- **Numbered questions get no rules.** A key such as `"1.2"` stays on the server, so such a checklist gains nothing from the ticket. NOTES.md has the question.
- **Only some loops over constants give keys.** The ticket says "a loop over constants". A loop over `[...]string{"a", "b"}`, a constant map or a table such as `[]struct{ Key, Label string }` gives no rules, as README.md says. Nor does `for i := range len(questions)`, a slice that's added to for some forms, or one that's chosen by the form's kind.
- **A missing answer can crash the server, and neither file says so.** With `Answers map[string]*Answer`, the check `if a := r.Answers["ppe"]; a.Result == "fail" && a.Note == ""` gives "1 extracted, 0 server-only". An inspector who skips the question passes on the tablet, and the server panics. Only a written `panic` counts as a rejection. Should a nil pointer count too?
- **Keeping the first error reaches the limit of 2,000 parts at the sixth question.** With `if err := r.Answers[q].check(); err != nil && first == nil { first = err }` and then `return first`, five questions get rules, which fill 64 KB. The rest are "too large".
- **A field whose JSON name isn't plain ASCII gets no rules.** `json:"größe"` "isn't a plain JSON field", though the same name works as a map's key.
- **A source file that's a link out of SERVER fails the run** with exit code 2, though Go builds it. The message's advice is about package.stet, which a user can't change.
- **A check in a function that isn't named as a validator is in neither file,** such as one that a handler makes itself. README.md says so, but the output gives no hint.
