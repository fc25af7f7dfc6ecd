# formrules

Lifts the field checks out of a Go server's validators into plain rules for an offline form, and lists the checks that must stay on the server.

    stet build                     # needs Go 1.24 or later, and a C compiler
    tmp/main example tmp/rules     # formrules SERVER OUT [--formats] [--no-cgo]

SERVER is the folder that has the server's go.mod. Its code is never run, and neither Go nor its dependencies need be installed. Keep the folder main.foreign beside the program. It exits with 1 if the source doesn't parse, has no validator or lacks one that's named, 2 for a wrong option or a file that can't be read, and 3 if it can't write. If rules.json can't be written, the last server-only.txt is put back, and two runs for one OUT take turns. After a kill, the two files may differ until the next run.

OUT/rules.json is for the tablets. [The example](example/inspection/inspection.go) gives four rules, such as "unless it's a draft, a failed item needs a note":

```json
{"kind":"required","field":"items[].note","check":["if",["off","draft"],["each","items",["if",["=",["text","items[].result"],"fail"],["!=",["trim",["text","items[].note"]],""]]]],"message":"note is required","source":["inspection/inspection.go:67","inspection/inspection.go:60","inspection/inspection.go:48","inspection/inspection.go:49"]}
```

OUT/server-only.txt has every other rejection, and why it stays:

```text
inspection.ValidateReport: 4 extracted, 2 server-only
  inspection/inspection.go:36: there's no such site
    it depends on `sites.Has(r.Site)` at inspection/inspection.go:35
  inspection/inspection.go:45: this site needs at least one item
    it depends on `sites.NeedsItems(r.Site)` at inspection/inspection.go:44
```

## What it reads
A **validator** is a function or method whose name starts with `Validate` or `validate`, or that `--validator NAME` names. One that another validator calls is only a helper, unless it's exported and has a form, or the call is through an interface or on a value that came through outside code. So a helper whose caller has no form needs `--validator` to get rules. Validators are only found by name, so the checks that a handler makes itself aren't seen, and are in neither file.

A validator rejects by returning an error as its last result. If it has any other result, it may refuse by that too, so it gets one more server-only entry, at its declaration. A helper doesn't.

A package variable of a function type is a validator by the same names. It can be reassigned, so it gives no rules. Each of its rejections is listed, and if none can be seen, it gets one entry. For any other function that's passed around, such as one that's registered at start-up, kept in a field or put behind an interface by outside code, the line that calls it may be the only entry. Likewise, problems that are collected in a way that can't be traced, as by `errs.Add("site")`, only get an entry for the line that returns them.

Its **form** is the struct parameter or receiver that it's named after, or else the only one with JSON tags, or else the only one. Where several fit, a method called just `Validate` takes its receiver, and any other validator gets no rules.

It follows helpers throughout the module, early returns, `if`, `switch`, loops over the form's lists, errors that are wrapped or collected, and slices and maps of constants that nothing changes. Checks may share one `err`, and give the same rules as with one each if every error is returned before the next check. Wrapping a helper's error, as in `fmt.Errorf("item %d: %w", i+1, err)`, only changes the messages and sources of its rules. That includes a deferred function that does nothing but wrap a result that isn't nil. A wrapper may lose rules if it's code from outside the module, or if it keeps a part of the form that could be changed through it, as `&ItemError{Item: item, Err: err}` does if an item has a slice or a pointer. So may one that can't be followed, since it might return nil. That's one which is called through an interface, a parameter or a package variable, is recursive, or has some other `defer`. These rarer spellings aren't followed either: testing `wrapped.Err != nil` in place of `err`, storing the error by `args[i] = err` or `(*wrapped).Err = err`, and deferring a closure by its name.

A condition stays whole, even one with `||`. So all of a check stays on the server if any part of its condition involves:
- the database, the clock, a setting, another parameter, or other code from outside the module. It does know `errors.New`, `errors.Join`, `fmt.Errorf`, `slices.Contains`, `strings.TrimSpace` and `utf8.RuneCountInString`.
- arithmetic, a format (but see below), the order of texts, or the order of a list's items
- a field that may have been changed by then, or that JSON doesn't fill in the plain way
- a variable that a closure or a pointer could change, other than by wrapping the error in it
- before Go 1.22, a pointer to a loop's variable that's kept beyond its pass. The version is that of the file's `//go:build` line, or else of go.mod. With neither, it counts as older
- in generic code, a field whose type is a type parameter, or a conversion or a zero value of one
- a method of a value that came through outside code, such as an item of `slices.Concat(a, b)` or an `Opt[time.Duration]`, or a helper whose error type is from outside. Their checks are still listed
- a closure that isn't a wrapper, recursion, or a function with `goto`, `fallthrough` or any `defer` but an unlock or a wrapper

It takes for granted that:
- the validator gets the form just as encoding/json read it into an empty struct, and no other parameter points into it
- the form has no name that only matches a field's when case is ignored, as Go would allow
- a tablet sends a list as an array, and never as base64, whenever its items' type is from outside, as in `[]uuid.UUID`. That's any type that's declared in code that isn't read with the form's module, or is defined as such a type. So that list's size gives rules, while a list that's known to be bytes gives none
- a tablet sends a time field as RFC 3339. The server can't read any other, nor one with a leap second or a small `t` or `z`, and no rule checks that
- the server refuses the form if the validator returns an error or panics
- SERVER holds the whole server, built for linux/amd64 with the tags given by `--tag`. **Cgo counts as on,** since the source can't tell. For a server that's built with `CGO_ENABLED=0`, pass `--no-cgo`, which reads just the files that such a build does, and so none that imports "C"
- `String` and `Error` methods don't change the form

### Answers in a map
An answer that's looked up by a constant key is a field like any other. Its path is the map's path, a dot and the key, so `r.Answers["ppe"] == ""` gives `["!=",["text","answers.ppe"],""]`. That needs no option, and no update of the tablets.
- The map's keys are texts, and may have a named type. The map may be wherever a field may be, as in `areas[].answers.exits`.
- The key may be written in place, be a named constant, be passed to a helper, or come from a loop over a slice of constants.
- An answer may be whatever a field may be, even a struct as in `answers.ladder.note`, or another map. It gets the same checks, with formats under `--formats`.
- A missing answer, or a missing map, reads as a missing field does. So `r.Answers == nil` gives a rule too.

These stay on the server, and don't hold back the map's other checks:
- a key that isn't constant. That includes one that's put together as in `q + "Note"`, or comes from a loop over an array, a map or a table of structs
- **a key that's empty, or has a dot, a bracket or U+FFFD,** such as `"1.2"`, since a tablet would look somewhere else, and tablets mustn't need an update. Spaces and all other characters are fine
- asking whether a key is there, the map's size, and a loop over the map
- a map whose keys are numbers, or where the map or its key has its own way of reading JSON

### Formats
`--formats` gives rules to the checks below, wherever a comparison would get one, and writes `"version":2`. Older tablets don't know them, so without it they stay on the server and the version is 1. With it, the source is read both ways, so that no rule is lost, which takes about twice as long. A field may be trimmed first.
- **Parts of a text.** `strings.HasPrefix`, `HasSuffix` and `Contains` look for a constant in a field.
- **Case.** A field is compared with constants by `EqualFold`, or goes through `ToLower` or `ToUpper` before it's compared with constants, looked up among choices or searched as above. The rule spells out each letter's cases, from the tables of the Go that built this tool, so use one with the server's version of Unicode. Comparing two fields this way stays on the server, as does the size of such a text.
- **Patterns.** `MatchString` tests a field against a constant regular expression, which is given directly, compiled in place, passed to a helper, or kept in a package variable that nothing can change. One with a word boundary, a multi-line anchor, a Unicode class such as `\p{L}`, a surrogate or an anchor in its middle or in a repeat stays on the server. So does a match of a field whose case was changed.
- **Dates.** `time.Parse` with the layout `2006-01-02` or `15:04` becomes a pattern that accepts just what Go does, such as "2028-02-29" and "9:30". In a message, its error reads "must be a date like 2027-03-04" or "must be a time like 09:30". Other layouts stay on the server.
- **Order in time.** `IsZero`, `Before`, `After` and `Equal` work on `time.Time` fields, also behind pointers, on dates that are parsed by `2006-01-02`, and on `time.Time{}`. Durations, the clock, `==` and a time's other methods stay on the server.

## The rule file
A form is valid on the tablet if the `check` of each of its validator's rules is true. `kind` (required, range, choice, format or other), `field` and `message` are only for display. `source` is where the error is made, and then each line that hands it on. [test/tablet.py](test/tablet.py) is a whole evaluator.

`kind` and `field` usually come from the last part of a check, and the earlier parts count as its condition. There's one exception, for a check whose parts must all hold, counting the `if`s and early returns that lead to it. If its last part tests a tick box, or that a field equals a constant text that isn't empty, and just one other part says that a text (trimmed or not) or a list is empty or that a field is missing, the rule is `required` on that field. So `r.Site == "" && !r.Draft` requires `site`. **That's the limit:** `r.Site == "" && r.Score > 3` still names `score`, and with two empty fields before it, a tick box is still the one that's named. Write the condition first to avoid that.

A check is `true`, `false` or one of these, where a value is also any JSON text or number:

| | Means |
|-|-|
| `["text", path]`, `["number", path]`, `["count", path]` | a field, or a list's size. If it's missing or null, that's `""` or 0 |
| `["bytes", text]`, `["chars", text]` | a text's size in UTF-8 bytes, or in code points |
| `["trim", text]` | the text without Unicode White_Space at its ends. JavaScript's and Python's own trims differ |
| `["=", a, b]`, and `!=`, `<`, `<=`, `>`, `>=` | a comparison. Only numbers are ordered |
| `["in", a, [...]]`, `["not in", a, [...]]` | whether it's one of some constants |
| `["matches", text, pattern]`, `["not matches", text, pattern]` | version 2: whether the whole text matches the pattern (below) |
| `["time", path]` | version 2: the moment in a field, which the tablet has to send as RFC 3339. If it's missing or null, that's the zero time (below) |
| `["date", text]` | version 2: 00:00 UTC on the day that a text names. If it isn't exactly a real date as YYYY-MM-DD in ASCII digits, that's the zero time |
| `["before", a, b]`, and `after`, `same time`, `not before`, `not after`, `not same time` | version 2: whether the moment a is earlier than b, later or neither. Moments are only used here |
| `["on", path]`, `["off", path]` | the field is `true`, or isn't |
| `["set", path]`, `["unset", path]` | the field is there and not null, or isn't |
| `["and", ...]`, `["or", ...]`, `["if", condition, check]` | as usual. An `if` is true when its condition is false |
| `["each", path, check]`, `["some", path, check]` | the check is true for every item of a list, or for at least one |

A path is JSON names, which may be a map's keys, joined by dots. The tablet has to send them exactly. `items[]` is the current item of the nearest `each` or `some` over `items`. Half of a surrogate pair in a text counts as U+FFFD, as it does on the server.

A **pattern** is matched against code points, with case, and a newline is a character like any other. It has only:
- characters, which stand for themselves. Each of `\ ^ $ . | ? * + ( ) [ ] { }` has a `\` before it, and no other has
- sets such as `[0-9a-f_]`, or `[^<>]` for any character that isn't listed. In a set, just `\ ^ - [ ]` have a `\` before them. Any character is the range from U+0000 to U+10FFFF
- groups in `(` and `)`, and `|` between choices. A pattern, a group or a choice may be empty
- the repeats `*`, `+`, `?`, `{n}`, `{n,}` and `{n,m}`, after a character, a set or a group

**Use a matcher that doesn't backtrack,** such as RE2 or the one in test/tablet.py. Go's doesn't, so a server may have a pattern like `(a+)+` that would freeze any other on a short text. JavaScript's needs the `u` flag, and in many languages `$` allows a final newline, so ask for a whole match instead.

A **moment** is exact to the nanosecond, and any digits after the ninth are dropped. Its offset is taken off first, so 09:00+02:00 is before 08:00Z, and the same time as 07:00Z. The calendar is the Gregorian one for all years from 0000, which is a leap year, to 9999. The **zero time** is 0001-01-01T00:00:00Z, which a rule writes as `["date", "0001-01-01"]`. JavaScript's `Date` and Python's `datetime` are too coarse, so compare whole seconds and then nanoseconds.

## What's proved, and what's tested
The tool works in two stages. It first **traces** a validator, which means working out the conditions under which it returns each error. It marks as unknown any part of a condition that needs the server, or that it can't follow. Then it turns each condition into a rule or a server-only entry.

**The second stage is proved. Reading the Go, finding its rejections and tracing as a whole are only tested.** So the promise that a tablet never refuses a good form rests on tests too, and so does how many checks reach the tablet. [REVIEWS.md](REVIEWS.md) has the cases that are known to go wrong.

For every form and every state of the server, it's proved that:
- **A rule only refuses what was traced.** A form that breaks a rule, as the table above reads it, meets one of the traced conditions.
- **A condition stays whole.** If no part of it is unknown, it becomes a rule that's broken just when the whole condition holds. Otherwise it's server-only.
- **No rejection that was found is dropped.** Its line is in at least one of the validator's rules or entries. It's only listed as untraced if no condition leads through that line. That a helper's check is there for each of its calls is only tested.
- **No validator seems to check nothing.** Each has a rule or an entry, unless it was found to be unable to refuse a form. One that was found to have a result besides its error has an entry at its declaration.
- **`--formats` loses no rule.** A form that meets a condition which gives a rule without the option still breaks a rule with it. Matching up a validator's two tracings, with and without the option, is only tested.

Those proofs stop short of the files and the tablet. These are only tested:
- writing the rules and entries out as text, and a rule's `kind`, `field` and `message`
- that a path names the field that Go reads, and that each `items[]` is inside an `each` or a `some`
- that a tablet sizes and trims a text as Go does
- **that a format check gives the server's answer,** whether it's a pattern, a date or a time

A few steps of tracing are proved on their own. That they're used in the right places is only tested.
- Simplifying a condition keeps its meaning.
- When a comparison of fields and constants gives a condition, it's the right one. So is a search for a text or a number in a list of choices. This leaves out times, texts whose case was changed, lookups in a map of constants and `len(errs) > 0`. It also takes for granted that equal numbers are written alike.
- After an `if`, the error is set just when the branch that's taken sets it, and it has that branch's source lines. An error also keeps its lines when it's made or handed on, and when repeated or impossible checks are removed.
- A check is only picked to be cleared from an error variable if every form that fails it has already left by a return or a jump. That all such checks are picked is only tested.
- An answer's path is its map's path and then its whole key, which can't be read as two names or as a list's item.
- Adding a deferred wrapper's words to an error changes none of its conditions.

It's also proved that no file is changed if listing, reading or parsing the source reports a failure. That bad Go is reported as one is only tested. So is that the two files come from one run, which is tried with a full disk, with one failure at each change to the disk, and with two runs at once. A kill or a power cut between the two saves can still leave them apart, until the next run.

Two tests have Go compile random validators, and run them on random forms. In both, no rule may refuse a form that Go accepts, and every rejection has to be listed. Whenever Go rejects a form, the line that it returns from, or in the second test its message, has to be in a rule that the form breaks, or in an entry that was traced.
- [test/against_go.py](test/against_go.py) varies the flow of control, in 2,400 validators. A quarter have format checks, and `--formats` has to refuse each form that's refused without it. Each also has to give the same checks with and without wrappers around the errors that it hands on. That wrapping changes no check is only tested.
- [test/across_packages.py](test/across_packages.py) varies the packages and types, in 960 validators: embedded structs, named types, generics, clashing JSON names and types from outside. It works out for itself which checks should reach the tablet, and fails if one stays on the server. It asks that of early returns, `if`, `switch`, helpers, loops over lists, and errors that are collected or joined, and no form may break two rules of one check. Checks that go through other variables, such as a flag that a loop sets, only have examples of that.

That sharing an error variable changes nothing is only tested. In [test/sharing.py](test/sharing.py), 400 random validators that return each error before the next check give the same checks and messages with one `err` as with one for each check.

More tests ask Go about every combination of a few lists of cases:
- [test/formats.py](test/formats.py): about 2,300 format checks each get a rule that gives just Go's answers. They have random patterns, awkward characters, letters with odd cases, February 29 of every year, and times a nanosecond apart. A test in Go checks the cases of every character.
- [test/answers.py](test/answers.py): about 950 validators look up answers of many types, by awkward keys, and after changes to the map. No rule refuses a good form, and the lookups above give just Go's answers. Also, 300 random validators keep their rules when their fields are moved into maps.
- [test/versions.py](test/versions.py): no rule refuses a good form because a pointer to a loop's variable was kept, in Go 1.21 or 1.22, however the version is asked for.
- [test/tables.py](test/tables.py): no rule refuses a good form because a slice or a map of choices was changed, here or from another package or module.
- [test/accounting.py](test/accounting.py): a check's line is in one of the two files, whichever way its error is made and kept, and whether it's reached by name or through an interface.
- [test/receivers.py](test/receivers.py): so it is if its method's receiver came through outside code, or its error's type is from outside.
- [test/refusals.py](test/refusals.py): a validator that can refuse a form has a rule or an entry, however it's declared, and whether it refuses by a result, a panic or a change.
- [test/messages.py](test/messages.py): a constant in a message reads as it does in Go's, under `%c`, `%d`, `%v`, `%s` and `%q`.
- [test/builds.py](test/builds.py): the validators come from just the files that Go builds, with cgo on or off, and with or without tags.
- [test/layouts.py](test/layouts.py): the validators come from just the folders that Go counts as packages, and no two share a name.
