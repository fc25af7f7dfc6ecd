# Notes

## Rules that must always hold
1. The tablet never refuses a form that the server would accept, so long as [what formrules takes for granted](docs/reading.md#what-it-takes-for-granted) is true. An untagged field, a handler's default and another validator's rules are [the known ways to break that](docs/limits.md#a-tablet-can-refuse-a-good-form).
2. A rule on the tablet needs nothing but the form, and keeps its check's whole condition. Otherwise the check isn't there at all.
3. Every rejection that's written in a validator or its helpers is in the rule file or the server-only list, wherever a method's receiver came from. A validator that can refuse a form in any way has a rule or an entry. A handler's own checks, a panic that isn't written and a function that's passed around are [the known gaps](docs/limits.md#a-rejection-can-be-in-neither-file).
4. The two files come from one run. Source that can't be read leaves the last ones in place, a save that fails keeps the pair together, and runs for one folder take turns. Only a kill or a power cut can leave them apart, until the next run.
5. Wrapping a helper's error, at any depth, only changes the messages and the source lines of its rules. A wrapper may only lose rules if it keeps a changeable part of the form, is code from outside, or can't be followed. One rare case is [known to break this](docs/limits.md#errors).
6. Where each error is returned before the next check, and each check can be reached, sharing one error variable gives the same checks and messages as declaring one for each.
7. A format check on the tablet gives the same answer as the server's, whatever characters are typed.
8. Without `--formats`, the version is 1, and a rule only uses the checks and paths that version 1 has, even for an answer in a map. With it, the validators are the same, and every form that's refused without it is still refused.

## Other rules
These are the ones that SPEC.md, README.md and its pages in docs/ don't give.

### What's a rejection
- A rejection is a line that panics, returns anything but a plain nil as its error, makes an error, or assigns, appends or joins one that isn't just a local variable's.
- A `panic`, and a rejection that never reaches the validator's result, are listed as server-only. That goes for an ignored error, and for a check that's found never to fail, such as `f.Draft && !f.Draft`, or the error of `regexp.Compile` or `regexp.MatchString` on a constant.
- A validator that would have no rule and no entry gets one entry at its declaration, since it may still panic or have other code refuse. Only one that does nothing but read and compare fields, set its own variables and return nil is shown as checking nothing.
- A variable that's a validator has the rejections of each value that it's declared with or assigned by name. It can be a helper, and a function that it's given or calls is its helper. If its type is from outside, it only counts if the source calls it or gives it a function.
- A value that came through outside code is taken to be of any of the source's types that went into it, or that its declaration, conversion or assertion names. The checks of each such method of the right name are listed. If none fits an unexported name, any in the package does.
- A helper's last result counts as an error, though its type is from outside, if it's used as one anywhere or the type's name ends in `Err`, `Error`, `Errors` or `ErrorList`. Its rejections are listed as untraced, beside the line that hands it on.

### Rules and their messages
- A rule doesn't repeat that the rejections before it didn't happen, so one form may break several rules where the server would only report the first.
- A helper gives a rule for each place that calls it, with that call's arguments filled in. But an error that's wrapped or returned in two ways gives each of its rules once, with the lines of both. If either way could be taken, the rule has the longer message.
- What a message takes from the form or the server is shown as "…". A constant is shown as its character under `%c`, and otherwise as its plain value, whatever its verb or `String` method. A list of them is joined by commas, and one that a helper takes as `any` is shown as "…". A struct literal's message is its texts and its error, joined by colons. Two kinds of message are [shown as Go code](docs/limits.md#a-rule-can-have-the-wrong-message-or-field) instead.
- A variable counts as nil once its error has been compared with nil and returned. A line that then hands it on, such as a last `return err`, is in the source of the check that came before.
- Collected errors don't depend on a later `continue`, or on an early return that hands them on, in their own branch or another. But a return from inside a loop over one of the form's lists may keep them on the server, even if they were collected before the loop.
- A validator or a form is named after its folder, as in `internal/forms.Visit`, or at the top of SERVER after its package. A folder with that package's name gets `./` before it.

### Wrappers
- An error counts as wrapped if it, or its `Error()` text, goes into a message or its arguments, a struct literal or a slice of one that becomes an error. One that's turned into text by outside code, such as `fmt.Sprint`, counts as replaced, and the helper's checks then make one rule between them.
- It also counts as wrapped if it's assigned to a wrapper's field, or a helper sets it there, where it can't be nil. The message then follows the wrapper's `Error` method, if that ends in a `Sprintf` or a sum of texts.
- Beside a wrapped error, one that's never nil, such as `ErrInvalid`, only adds its words, even in `errors.Join`. But errors that `errors.Join` collects stay apart until they're compared with nil.
- A wrapper rejects even if the error inside it is nil. Where the conditions that lead to it don't rule that out, that case is a check of its own.
- A closure is followed as a wrapper if it takes an error and returns one, does nothing else, and is only called by the function that declares it.
- A deferred wrapper may be a closure, or a function that's given `&err`. If it also logs, closes, recovers, sets another variable or may give another error or nil, its function isn't followed. A slice, a map or a pointer that it uses from its function, and that is reassigned there, counts as kept. Its words go on each error that's returned after it, even if it's only deferred at times. One that's deferred in a loop only adds them inside that pass.

### What counts as changed
- A package variable that holds a number or a text counts as a setting, since a linker flag can set it. An exported slice or map counts as one too if there's no go.mod, if another module in SERVER uses its name, or if the server imports a package of its own that wasn't read.
- A regular expression's variable counts as changed if it's assigned, if its address is taken, or if its pointer goes anywhere but a method that only reads, a message, or a variable or a helper's parameter that's as harmless. So one that's returned, put in a struct or a table, or given to outside code gives no rules.
- Setting one answer by a constant key only counts as a change to that answer. Setting one by any other key counts as a change to each, and so do `delete`, `clear` and giving the map to outside code. `maps.Keys` doesn't, and nor do `maps.Values` and `maps.All` if an answer holds no pointer, slice, map or time. Changing a copy of a struct, or losing track of one, counts as changing it in the map. That leaves out a copy that holds no pointer, slice, map or time, and comes from a loop over the map or a key that isn't constant.
- Before Go 1.22, each of a loop's items counts as changed once a kept pointer to its variable is written through, or once a closure or outside code gets hold of that variable.
- Once generic code has used a field whose type is a type parameter, as `Get` does in an `Optional[T]`, that field counts as changed.

### What isn't read
- Test files, the folders below vendor/, testdata/, links to folders and names that start with `.` or `_` aren't read. [Some links and ignored folders](docs/limits.md#a-run-can-fail-on-a-server-that-go-builds) fail the run. A function with a type error doesn't, and stays on the server.
- Numbers of 2^53 or more and float32 fields give no rules, since a tablet could read them differently. A `[]T` in generic code counts as bytes if T is a byte anywhere in the source. Without `--formats`, a pointer to a `time.Time` can only be required.

### Formats
- A rule has the kind `format` whether it demands a shape or forbids one, and so has one that lists choices in any case, unless none of them has a letter. A rule on the order of two times has the kind `other`, and names the one whose method is called.
- Format checks aren't known to rule each other out. So in a `switch` on a lowered field, each case's rule says that the earlier cases don't match. A check that comes after `if EqualFold(kind, "a") && db.Has(…) { return nil }` stays on the server, even if it's only for the kind "b".
- If `--formats` would keep a check on the server that has a rule without it, the check keeps that rule, and may be listed as server-only too.
