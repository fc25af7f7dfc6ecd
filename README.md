# formrules

Site inspectors fill in forms on tablets with no signal, and may only learn hours later that the server has rejected them. formrules lets a tablet catch those mistakes at once. It reads the validation code of a server that's written in Go, and writes the checks that need only the form as plain rules for the tablet. It also lists the checks that only the server can make, such as those that ask a database.

## Running it
You need Stet, Go 1.24 or later and a C compiler to build it. From the top of this project, these commands build it and run it on [a small server](example/inspection/inspection.go):

```sh
stet build
tmp/main example tmp/rules
```

It prints a line for each validator that it finds:

```text
inspection.ValidateReport: 4 extracted, 2 server-only
```

It writes two files. tmp/rules/rules.json is for the tablets. One of its four rules says that unless the report is a draft, a failed item needs a note:

```json
{"kind":"required","field":"items[].note","check":["if",["off","draft"],["each","items",["if",["=",["text","items[].result"],"fail"],["!=",["trim",["text","items[].note"]],""]]]],"message":"note is required","source":["inspection/inspection.go:67","inspection/inspection.go:60","inspection/inspection.go:48","inspection/inspection.go:49"]}
```

tmp/rules/server-only.txt is for you. It has the other rejections, and says why each stays on the server:

```text
inspection.ValidateReport: 4 extracted, 2 server-only
  inspection/inspection.go:36: there's no such site
    it depends on `sites.Has(r.Site)` at inspection/inspection.go:35
  inspection/inspection.go:45: this site needs at least one item
    it depends on `sites.NeedsItems(r.Site)` at inspection/inspection.go:44
```

For your own server, run `tmp/main SERVER OUT`. SERVER is the folder that has its go.mod, and OUT is the folder for the two files. Each function or method whose name starts with `Validate` or `validate` is read, with the helpers that it calls. The server's code is never run, and neither Go nor the server's dependencies have to be installed. If you move the program, keep the folder main.foreign beside it.

| Option | What it does |
|-|-|
| `--validator NAME` | Also reads a function that has another name, as in `--validator Server.accept`. You can repeat it. |
| `--tag TAG` | Names a build tag that the server is built with, so that the same files are read. You can repeat it, or join tags by commas. |
| `--no-cgo` | Says that the server is built with `CGO_ENABLED=0`. Otherwise cgo counts as on. |
| `--formats` | Also gives rules for prefixes, letter case, regular expressions, dates and times. The file then has version 2, which older tablets can't use. |
| `-h`, `--help` | Prints these options. |

It exits with 1 if the source doesn't parse, has no validator or lacks one that you named. It exits with 2 for a wrong option or a file that can't be read. In those cases it writes nothing. It exits with 3 if it can't write, and then still leaves both files from one run.

## Before you send rules to a tablet
The rules are meant never to refuse a form that the server would accept. But they can in these three cases, and the output gives no warning:

1. **A field with no JSON tag has to be sent by its exact Go name.** Go accepts `site` for a field named `Site`, but a rule only looks for `Site`.
2. **A default that a handler fills in isn't seen.** If the handler fills in an empty field before it calls the validator, the rule still requires that field.
3. **A tablet must use only the rules of the validator that the handler calls.** If `Validate` skips `ValidateFinal` for a draft, both are in the file, and the rules of `ValidateFinal` refuse drafts.

[The limits](docs/limits.md) say more about these, and list the other known gaps. [What formrules reads](docs/reading.md) says which checks become rules, and what it takes for granted about the server. [The rule file](docs/rule-file.md) tells a tablet's programmer what each rule means.

## What's proved, and what's tested
The tool works in two stages. It first **traces** a validator, which means working out the conditions under which it returns each error. It marks as unknown any part of a condition that needs the server, or that it can't follow. Then it turns each condition into a rule or a server-only entry.

**The second stage is proved. Reading the Go, finding its rejections and tracing as a whole are only tested.** So the promise that a tablet never refuses a good form rests on tests too, and so does how many checks reach the tablet. [The limits](docs/limits.md) are the cases that are known to go wrong.

For every form and every state of the server, it's proved that:
- **A rule only refuses what was traced.** A form that breaks a rule, as [the rule file's table](docs/rule-file.md#checks) reads it, meets one of the traced conditions.
- **A condition stays whole.** If no part of it is unknown, it becomes a rule that's broken just when the whole condition holds. Otherwise it's server-only.
- **No rejection that was found is dropped.** Its line is in at least one of the validator's rules or entries. It's only listed as untraced if no condition leads through that line. That a helper's check is there for each of its calls is only tested.
- **No validator seems to check nothing.** Each has a rule or an entry, unless it was found to be unable to refuse a form. One that was found to have a result besides its error has an entry at its declaration.
- **`--formats` loses no rule.** A form that meets a condition which gives a rule without the option still breaks a rule with it. Matching up a validator's two tracings, with and without the option, is only tested.

Those proofs stop short of the files and the tablet. These are only tested:
- writing the rules and entries out as text, and a rule's `kind`, `field` and `message`
- that a path names the field that Go reads, and that each `items[]` is inside an `each` or a `some`
- that a tablet sizes and trims a text as Go does
- **that a format check gives the server's answer,** whether it's a pattern, a date or a time

A few steps of tracing are proved on their own. That they're used in the right places is only tested.
- Simplifying a condition keeps its meaning.
- When a comparison of fields and constants gives a condition, it's the right one. So is a search for a text or a number in a list of choices. This leaves out times, texts whose case was changed, lookups in a map of constants and `len(errs) > 0`. It also takes for granted that equal numbers are written alike.
- After an `if`, the error is set just when the branch that's taken sets it, and it has that branch's source lines. An error also keeps its lines when it's made or handed on, and when repeated or impossible checks are removed.
- A check is only picked to be cleared from an error variable if every form that fails it has already left by a return or a jump. That all such checks are picked is only tested.
- An answer's path is its map's path and then its whole key, which can't be read as two names or as a list's item.
- Adding a deferred wrapper's words to an error changes none of its conditions.

It's also proved that no file is changed if listing, reading or parsing the source reports a failure. That bad Go is reported as one is only tested. So is that the two files come from one run, which is tried with a full disk, with one failure at each change to the disk, and with two runs at once. A kill or a power cut between the two saves can still leave them apart, until the next run.

Two tests have Go compile random validators, and run them on random forms. In both, no rule may refuse a form that Go accepts, and every rejection that's written in the source has to be listed. Whenever Go rejects a form, the line that it returns from, or in the second test its message, has to be in a rule that the form breaks, or in an entry that was traced.
- [test/against_go.py](test/against_go.py) varies the flow of control, in 2,400 validators. A quarter have format checks, and `--formats` has to refuse each form that's refused without it. Each also has to give the same checks with and without wrappers around the errors that it hands on. That wrapping changes no check is only tested, and has [a rare exception](docs/limits.md#errors).
- [test/across_packages.py](test/across_packages.py) varies the packages and types, in 960 validators: embedded structs, named types, generics, clashing JSON names and types from outside. It works out for itself which checks should reach the tablet, and fails if one stays on the server. It asks that of early returns, `if`, `switch`, helpers, loops over lists, and errors that are collected or joined, and no form may break two rules of one check. Checks that go through other variables, such as a flag that a loop sets, only have examples of that.

That sharing an error variable changes nothing is only tested. In [test/sharing.py](test/sharing.py), 400 random validators that return each error before the next check give the same checks and messages with one `err` as with one for each check. A check that can never be reached is [a known exception](docs/limits.md#a-rule-can-have-the-wrong-message-or-field).

More tests ask Go about every combination of a few lists of cases:
- [test/formats.py](test/formats.py): about 2,300 format checks each get a rule that gives just Go's answers. They have random patterns, awkward characters, letters with odd cases, February 29 of every year, and times a nanosecond apart. A test in Go checks the cases of every character.
- [test/answers.py](test/answers.py): about 950 validators look up answers of many types, by awkward keys, and after changes to the map. No rule refuses a good form, and the lookups above give just Go's answers. Also, 300 random validators keep their rules when their fields are moved into maps.
- [test/versions.py](test/versions.py): no rule refuses a good form because a pointer to a loop's variable was kept, in Go 1.21 or 1.22, however the version is asked for.
- [test/tables.py](test/tables.py): no rule refuses a good form because a slice or a map of choices was changed, here or from another package or module.
- [test/accounting.py](test/accounting.py): a check's line is in one of the two files, for many ways to make and to keep its error, and whether it's reached by name or through an interface.
- [test/receivers.py](test/receivers.py): its line is also there if its method's receiver came through outside code, or its error's type is from outside.
- [test/refusals.py](test/refusals.py): a validator that can refuse a form has a rule or an entry, however it's declared, and whether it refuses by a result, a panic or a change.
- [test/messages.py](test/messages.py): a constant in a message reads as it does in Go's, under `%c`, `%d`, `%v`, `%s` and `%q`.
- [test/builds.py](test/builds.py): the validators come from just the files that Go builds, with cgo on or off, and with or without tags.
- [test/layouts.py](test/layouts.py): in a tree of folders with odd names, the validators come from just those that Go counts as packages, and no two share a name. It doesn't try folders that go.mod ignores or that have their own go.mod, which are read.

## Changing it
`stet test` runs the quick tests. A change has to pass `stet prove --thorough`, and then `stet test --thorough --scripts`, which also needs Python 3.10 or later. [NOTES.md](NOTES.md) has the rules that it has to keep.

| Where | What's there |
|-|-|
| src/main.stet, saving.stet | The command, and all of its reading and writing. |
| src/gosource, src/gotext | Go code that loads the server, and answers questions about its source and about texts. |
| src/golang.go | The glue, which translates Go's syntax into that of src/syntax.stet. |
| src/tracer.stet, src/tracer | The tracer. Its values are in value.stet and parts.stet, its errors in causes.stet and ledger.stet, and its conditions in condition.stet. |
| src/extract.stet, findings.stet, output.stet | The proved stage, from conditions to rules and entries. |
| src/tests | Samples of Go and the rules that they give, by subject. src/samples.tests builds and runs them. A single module's tests are beside it. |
| test | The scripts that compare the program with Go. They share harness.py and runner.go. |
