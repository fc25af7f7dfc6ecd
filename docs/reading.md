# What formrules reads

This page says how formrules finds a server's checks, and which of them become rules. [The limits](limits.md) list the spellings that are known to fall short of it.

## Validators and forms
A **validator** is a function or method whose name starts with `Validate` or `validate`, or that `--validator NAME` names. One that another validator calls is only a helper, unless it's exported and has a form, or the call is through an interface or on a value that came through outside code. So a helper whose caller has no form needs `--validator` to get rules. Validators are only found by name, so the checks that a handler makes itself aren't seen, and are in neither file.

A validator rejects by returning an error as its last result. If it has any other result, it may refuse by that too, so it gets one more server-only entry, at its declaration. A helper doesn't.

A package variable of a function type is a validator by the same names. It can be reassigned, so it gives no rules. Each of its rejections is listed, and if none can be seen, it gets one entry. For any other function that's passed around, the line that calls it [may be the only entry](limits.md#a-rejection-can-be-in-neither-file).

Its **form** is the struct parameter or receiver that it's named after, or else the only one with JSON tags, or else the only one. Where several fit, a method called just `Validate` takes its receiver, and any other validator gets no rules.

## What it follows
Apart from [some spellings](limits.md#a-check-can-stay-on-the-server-although-it-needs-only-the-form), it follows helpers throughout the module, early returns, `if`, `switch`, loops over the form's lists, errors that are wrapped or collected, and slices and maps of constants that nothing changes. Checks may share one `err`, and give the same rules as with one each if every error is returned before the next check, and [every check can be reached](limits.md#a-rule-can-have-the-wrong-message-or-field).

Wrapping a helper's error, as in `fmt.Errorf("item %d: %w", i+1, err)`, only changes the messages and sources of its rules, apart from [one rare case](limits.md#errors). That includes a deferred function that does nothing but wrap a result that isn't nil. A wrapper may lose rules if it's code from outside the module, or if it keeps a part of the form that could be changed through it, as `&ItemError{Item: item, Err: err}` does if an item has a slice or a pointer. So may one that can't be followed, since it might return nil. That's one which is called through an interface, a parameter or a package variable, is recursive, or has some other `defer`. These rarer spellings aren't followed either: testing `wrapped.Err != nil` in place of `err`, storing the error by `args[i] = err` or `(*wrapped).Err = err`, and deferring a closure by its name.

## What stays on the server
A condition stays whole, even one with `||`. So all of a check stays on the server if any part of its condition involves:
- the database, the clock, a setting, another parameter, or other code from outside the module. It does know `errors.New`, `errors.Join`, `fmt.Errorf`, `slices.Contains`, `strings.TrimSpace` and `utf8.RuneCountInString`.
- arithmetic, a format (but see below), the order of texts, or the order of a list's items
- a field that may have been changed by then, that JSON doesn't fill in the plain way, or whose JSON name isn't plain ASCII
- a variable that a closure or a pointer could change, other than by wrapping the error in it
- before Go 1.22, a pointer to a loop's variable that's kept beyond its pass. The version is that of the file's `//go:build` line, or else of go.mod. With neither, it counts as older
- in generic code, a field whose type is a type parameter, or a conversion or a zero value of one
- a method of a value that came through outside code, such as an item of `slices.Concat(a, b)` or an `Opt[time.Duration]`, or a helper whose error type is from outside. Their checks are still listed
- a closure that isn't a wrapper, recursion, or a function with `goto`, `fallthrough` or any `defer` but an unlock or a wrapper

## What it takes for granted
The rules are only right if all of these hold:
- the validator gets the form just as encoding/json read it into an empty struct, with no default filled in, and no other parameter points into it
- the form has no name that only matches a field's when case is ignored, as Go would allow. A field with no JSON tag has its Go name
- a tablet sends a list as an array, and never as base64, whenever its items' type is from outside, as in `[]uuid.UUID`. That's any type that's declared in code that isn't read with the form's module, or is defined as such a type. So that list's size gives rules, while a list that's known to be bytes gives none
- a tablet sends a time field as RFC 3339. The server can't read any other, nor one with a leap second or a small `t` or `z`, and no rule checks that
- a tablet only uses the rules of the validator that the handler calls
- the server refuses the form if the validator returns an error or panics
- SERVER holds the whole server, built for linux/amd64 with the tags given by `--tag`. **Cgo counts as on,** since the source can't tell. For a server that's built with `CGO_ENABLED=0`, pass `--no-cgo`, which reads just the files that such a build does, and so none that imports "C"
- `String` and `Error` methods don't change the form

## Answers in a map
An answer that's looked up by a constant key is a field like any other. Its path is the map's path, a dot and the key, so `r.Answers["ppe"] == ""` gives `["!=",["text","answers.ppe"],""]`. That needs no option, and every tablet knows such a path.
- The map's keys are texts, and may have a named type. The map may be wherever a field may be, as in `areas[].answers.exits`.
- The key may be written in place, be a named constant, be passed to a helper, or come from a loop over one fixed slice of constants.
- An answer may be whatever a field may be, even a struct as in `answers.ladder.note`, or another map. It gets the same checks, with formats under `--formats`.
- A missing answer, or a missing map, reads as a missing field does. So `r.Answers == nil` gives a rule too.

These stay on the server. They don't hold back the map's other checks, unless they [count as a change](limits.md#what-counts-as-a-change):
- a key that isn't constant. That includes one that's put together as in `q + "Note"`, or comes from a loop over an array, a map or a table of structs
- **a key that's empty, or has a dot, a bracket or U+FFFD,** such as `"1.2"`, since a tablet would look somewhere else, and tablets mustn't need an update. Spaces and all other characters are fine
- asking whether a key is there, the map's size, and a loop over the map
- a map whose keys are numbers, or where the map or its key has its own way of reading JSON

## Formats
`--formats` gives rules to the checks below, wherever a comparison would get one, and writes `"version":2`. Older tablets don't know them, so without it they stay on the server and the version is 1. With it, the source is read both ways, so that no rule is lost, which takes about twice as long. A field may be trimmed first.
- **Parts of a text.** `strings.HasPrefix`, `HasSuffix` and `Contains` look for a constant in a field.
- **Case.** A field is compared with constants by `EqualFold`, or goes through `ToLower` or `ToUpper` before it's compared with constants, looked up among choices or searched as above. The rule spells out each letter's cases, from the tables of the Go that built this tool, so use one with the server's version of Unicode. Comparing two fields this way stays on the server, as does the size of such a text.
- **Patterns.** `MatchString` tests a field against a constant regular expression, which is given directly, compiled in place, passed to a helper, or kept in a package variable that nothing can change. One with a word boundary, a multi-line anchor, a Unicode class such as `\p{L}`, a surrogate or an anchor in its middle or in a repeat stays on the server. So does a match of a field whose case was changed.
- **Dates.** `time.Parse` with the layout `2006-01-02` or `15:04` becomes a pattern that accepts just what Go does, such as "2028-02-29" and "9:30". In a message, its error reads "must be a date like 2027-03-04" or "must be a time like 09:30". Other layouts stay on the server.
- **Order in time.** `IsZero`, `Before`, `After` and `Equal` work on `time.Time` fields, also behind pointers, on dates that are parsed by `2006-01-02`, and on `time.Time{}`. Durations, the clock, `==` and a time's other methods stay on the server.
