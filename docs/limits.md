# Limits

These are the cases in which formrules is known to do less than you'd expect, worst first. [What it reads](reading.md) has the general rules for which checks stay on the server. In the samples, `r` is the form.

## A tablet can refuse a good form
The output gives no warning of these.

- **A field with no JSON tag has to be sent by its exact Go name.** `Site string` gives a rule on `Site`. Go also accepts `{"site":"a"}`, since it ignores case, but the rule finds no `Site` there and refuses the form. Give each field a tag, and have the tablets spell it just that way.
- **A default that a handler fills in isn't seen.** If the handler runs `if r.Site == "" { r.Site = "main" }` before it calls the validator, the rule still requires `site`. Set the default inside the validator, where it's seen, and that field's checks then stay on the server.
- **A tablet must use only the rules of the validator that the handler calls.** An exported helper that has a form gets rules of its own, without its caller's condition. If `Validate` only calls `ValidateFinal` when the form isn't a draft, the file has both, with the same `form`, and the rules of `ValidateFinal` refuse an unsigned draft. Nothing in the file says which one the handler calls, so choose it by its `validator` name.

So can a server that breaks anything else that formrules [takes for granted](reading.md#what-it-takes-for-granted).

## A rejection can be in neither file
- **Checks outside a validator aren't seen,** such as those that a handler makes itself. Validators are only found by name, and the output gives no hint of other checks. Use `--validator` to name another function.
- **Only a written `panic` counts as a rejection.** With `Answers map[string]*Answer`, the check `if a := r.Answers["ppe"]; a.Result == "fail" && a.Note == ""` gives one rule and no entry. A form that skips the question passes on the tablet, and the server panics on the nil pointer.
- **A function that's passed around may only have an entry for the line that calls it.** That's one which is registered at start-up, kept in a field or put behind an interface by outside code. Likewise, problems that are collected in a way that can't be traced, as by `errs.Add("site")`, only get an entry for the line that returns them.

## A rule can have the wrong message or field
- **With a shared `err`, a check that can never be reached may add a rule with the wrong message.** Here a form with no site gets "site: required", and also "note: required" if it isn't a draft. The server refuses that form anyway. Remove the dead check, or give each check its own `err`.

  ```go
  var err error
  if r.Site == "" {
      err = required(r.Site)
      if err != nil { return fmt.Errorf("site: %w", err) } // This always returns.
      if r.Draft { err = required(r.Note) }
      if err != nil { return fmt.Errorf("note: %w", err) }
  }
  ```
- **A message that's chosen in a variable is shown as Go code.** If two branches set `msg`, and `if msg != "" { return errors.New(msg) }` follows, both checks make one rule with the message `errors.New(msg)`. Return each error where its check is.
- **A package's error that's a plain struct is shown by its name.** `var ErrNoSite = Problem{"site is required"}` gives the message `ErrNoSite`.
- **A rule may name the field of its condition,** if that's written last, as in `r.Site == "" && r.Score > 3`. [The rule file](rule-file.md#kinds-and-fields) has the details.

## A check can stay on the server although it needs only the form
Each of these is listed in server-only.txt, so the server still catches it.

### Errors
- Errors that are collected in a slice from `make` give no rules. Use `var errs []error`.
- Nor do errors that a helper collects in a named result and returns by its name, as in `return errs`. A bare `return` works. The same is lost by `errs = need(errs, r.Site)`, where `need` appends to the slice that it's given and returns it.
- A package's error gives no rule if it wraps another, as `var ErrNoSite = fmt.Errorf("%w: site is required", ErrInvalid)` does, or if one of the server's own functions makes it. Write the `fmt.Errorf` in the `return`.
- Keeping the first error, as in `if err := r.Answers[q].check(); err != nil && first == nil { first = err }`, soon makes the conditions too large. With three checks for each question, only the first five questions get rules, and those are long. Return the error at once.
- Rarely, a wrapper that depends on the server keeps a very long condition there, although it would give a rule unwrapped. `test/against_go.py 102` finds one such validator.
- `errs != nil` on a slice gives no rule, and nor does most of a long run of `err = fmt.Errorf("…: %w", err)` that collects errors.

### Loops
- A loop over one of the form's lists gives no rules if it runs `if err = item.check(); err != nil { break }`, and `err` is returned after it. `if e := item.check(); e != nil { err = e; break }` works.
- `for i := range len(r.Items)` isn't followed. Use `range r.Items`.
- A loop only gives a map's keys if it's over one fixed slice of constants. So an array, a map, a table of structs and `range len(questions)` give none. Nor does a slice that's added to for some forms, or chosen by the form's kind. No other loop over a table of structs gives rules either.
- Naming an answer after a `continue`, as in `if area.Skipped[q] { continue }; a := area.Answers[q]`, makes it count as changed. Later checks on those answers lose their rules. Inside a loop over one of the form's lists, so do the loop's own. The same goes for a list or a struct that's named after a `break`, in an `else` or in a `default`. Name it before the jump or the branch.

### What counts as a change
- Logging the form counts as changing it, even just before a `return`. After `if r.Site == "" { log.Printf("bad: %+v", r); return … }`, no later check gets a rule.
- A loop over a map counts as changing it if it keeps what an answer refers to, as `for _, photos := range r.Photos { all = append(all, photos...) }` does. The map's later checks then lose their rules.
- A list of choices gives no rule once it's given to outside code anywhere, even just to be shown, as by `json.Marshal(Kinds)` in a handler or `maps.Keys(kinds)` in the check's own message.
- Any `defer` but an unlock or a wrapper loses all of its function's rules, even `defer cancel()`.

### Fields and values
- A form that embeds a type from outside, such as `gorm.Model`, gets no rules at all, since that type may have its own way of reading JSON.
- A field gets no rules if its JSON name has anything but ASCII letters, digits, `_` and `-`, as `json:"größe"` does. The same name works as a map's key.
- An answer gets no rules if its key has a dot, as a numbered question such as `"1.2"` does. That's meant to stay so, since tablets would look for it somewhere else.
- `len([]rune(s))`, a whole number that's converted to a float, and `slices.Contains` on one of the form's lists give no rules.

### Size
No source is refused for its size. A check stays on the server once its condition has over 2,000 parts, it compares a choice of over 100 values, its error has over 10,000 causes, its function or its regular expression nests about 100 deep, or its validator has taken 100,000 calls and passes of loops to follow.

## A run can fail on a server that Go builds
The last two files stay as they were.

- **A folder that Go is told to leave out is still read,** whether by `ignore` in go.mod or by a go.mod of its own. Its validators are listed, and a file there that isn't Go, such as a template, gives exit code 1. No option leaves a folder out, but one is skipped if it's named testdata or starts with `_`.
- **A link to a folder gives exit code 2 if its name ends in `.go`.** Other links to folders are skipped.
- **A source file that's a link out of SERVER gives exit code 2, and a rules.json that's a link out of OUT gives 3.** The message's advice about package.stet is of no use unless you rebuild the tool, so put a real file in place of the link.
