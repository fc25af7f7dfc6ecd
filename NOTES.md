# Notes

## Open questions about the spec
None.

## Rules that must always hold
1. The tablet never refuses a form that the server would accept.
2. A check that only applies sometimes keeps its whole condition on the tablet, or isn't there at all.
3. Every rejection in a validator or its helpers is either in the rule file or in the server-only list, wherever a method's receiver came from.
4. No rule on the tablet needs anything but the form.
5. Source that can't be read gives no rules, and leaves the last ones in place.
6. Wrapping a helper's error, at any depth, doesn't change which checks reach the tablet or which forms break each rule. Only the messages and the source lines differ. There are three exceptions: a wrapper may lose rules if it keeps a changeable part of the form, if it's code from outside, or if it can't be followed.
7. A save that fails, or runs that overlap, leave the rule file and the server-only list from one run. Only a kill or a power cut can leave them apart, until the next run.
8. A validator that can refuse a form is never shown as having nothing extracted and nothing server-only.
9. A format check on the tablet gives the same answer as the server's, whatever characters are typed.
10. Without `--formats`, no rule uses a check that older tablets don't know, and the version is 1. With it, every form that's refused without it is still refused.
11. A rule on an answer in a map only uses the checks and the paths that tablets already know.
12. Where each error is returned before the next check, sharing one error variable gives the same checks and messages as declaring one for each.

## Other rules
- A rule doesn't repeat that the rejections before it didn't happen, so one form may break several rules where the server would only report the first.
- A helper gives a rule for each place that calls it, with that call's arguments filled in. What a message takes from the form or the server is shown as "…". A constant is shown as its character under `%c`, and otherwise as its plain value, whatever its verb or `String` method. A list of them is joined by commas, and one that a helper takes as `any` is shown as "…".
- An error counts as wrapped if it, or its `Error()` text, goes into a message or its arguments, a struct literal or a slice of one that becomes an error. Beside it, an error that's never nil, such as `ErrInvalid`, only adds its words, even in `errors.Join`. But errors that `errors.Join` collects stay apart until they're compared with nil. An error that's turned into text by outside code, such as `fmt.Sprint`, counts as replaced: the helper's checks then make one rule between them.
- An error that's assigned to a wrapper's field, or that a helper sets there, counts as wrapped where it can't be nil. The message follows the wrapper's `Error` method if that ends in a `Sprintf` or a sum of texts. A literal's message is only its texts and its error, joined by colons.
- A deferred wrapper may be a closure, or a function that's given `&err`. If it also logs, closes, recovers, sets another variable or may give another error or nil, its function isn't followed. A slice, a map or a pointer that it uses from its function, and that is reassigned there, counts as kept. Its words go on each error that's returned after it, even if it's only deferred at times. One that's deferred in a loop only adds them inside that pass.
- A closure is followed as a wrapper if it takes an error and returns one, does nothing else, and is only called by the function that declares it.
- A wrapper rejects even if the error inside it is nil. Where the conditions that lead to it don't rule that out, that case is a check of its own.
- An error that's wrapped or returned in two ways gives each of its rules once, with the lines of both. If either way could be taken, the rule has the longer message.
- A `panic`, and a rejection that never reaches the validator's result, are listed as server-only. That goes for an ignored error, and for a check that's found never to fail, such as `f.Draft && !f.Draft`.
- A variable counts as nil once its error has been compared with nil and returned. A line that then hands it on, such as a last `return err`, is in the source of the check that came before.
- A validator that would have no rule and no entry gets one entry at its declaration, since it may still panic or have other code refuse. Only one that does nothing but read and compare fields, set its own variables and return nil is shown as checking nothing.
- A variable that's a validator has the rejections of each value that it's declared with or assigned by name. It can be a helper, and a function that it's given or calls is its helper. If its type is from outside, it only counts if the source calls it or gives it a function.
- A value that came through outside code is taken to be of any of the source's types that went into it, or that its declaration, conversion or assertion names. The checks of each such method of the right name are listed, and all stay on the server. If none fits an unexported name, any in the package does.
- A helper's last result counts as an error, though its type is from outside, if it's used as one anywhere or the type's name ends in `Err`, `Error`, `Errors` or `ErrorList`. Its rejections are listed as untraced, beside the line that hands it on.
- A rejection is a line that panics, returns anything but a plain nil as its error, makes an error, or assigns, appends or joins one that isn't just a local variable's.
- Collected errors don't depend on a later `continue`, or on an early return that hands them on, in their own branch or another. But a return from inside a loop over one of the form's lists may keep them on the server, even if they were collected before the loop.
- Some checks stay on the server although they need only the form: `len([]rune(s))`, a whole number converted to a float, `slices.Contains` on one of the form's lists, `errs != nil` on a slice, a loop over a table of structs, and most of a long run of `err = fmt.Errorf("…: %w", err)` that collects errors.
- Before Go 1.22, each of a loop's items counts as changed once a kept pointer to its variable is written through, or once a closure or outside code gets hold of that variable.
- Once generic code has used a field whose type is a type parameter, as `Get` does in an `Optional[T]`, that field counts as changed.
- A package variable that holds a number or a text counts as a setting, since a linker flag can set it. Only constants give limits. An exported slice or map counts as one too if there's no go.mod, if another module in SERVER uses its name, or if the server imports a package of its own that wasn't read.
- A validator or a form is named after its folder, as in `internal/forms.Visit`, or at the top of SERVER after its package. A folder with that package's name gets `./` before it.
- A function with a type error stays on the server, and doesn't fail the run. Test files, the folders below vendor/, testdata/, links to folders and names that start with `.` or `_` aren't read.
- Numbers of 2^53 or more, float32 fields and byte slices give no rules, since a tablet could read them differently. Nor does a `[]T` in generic code, if T is a byte anywhere in the source. Without `--formats`, a pointer to a `time.Time` can only be required.
- A regular expression's variable counts as changed if it's assigned, if its address is taken, or if its pointer goes anywhere but a method that only reads, a message, or a variable or a helper's parameter that's as harmless. So one that's returned, put in a struct or a table, or given to outside code gives no rules.
- A rule has the kind `format` whether it demands a shape or forbids one, and so has one that lists choices in any case, unless none of them has a letter. A rule on the order of two times has the kind `other`, and names the one whose method is called.
- Format checks aren't known to rule each other out. So in a `switch` on a lowered field, each case's rule says that the earlier cases don't match. A check that comes after `if EqualFold(kind, "a") && db.Has(…) { return nil }` stays on the server, even if it's only for the kind "b".
- The error of `regexp.Compile` or `regexp.MatchString` on a constant counts as a check that never fails. A regular expression that nests about 100 deep stays on the server.
- With `--formats`, the validators are the same as without. If knowing more would keep a check on the server that has a rule without the option, it keeps that rule, and may be listed as server-only too.
- Setting one answer by a constant key only counts as a change to that answer. Setting one by any other key counts as a change to each, and so do `delete`, `clear` and giving the map to outside code. `maps.Keys` doesn't, and nor do `maps.Values` and `maps.All` if an answer holds no pointer, slice, map or time. Changing a copy of a struct, or losing track of one, counts as changing it in the map. That leaves out a copy that holds no pointer, slice, map or time, and comes from a loop over the map or a key that isn't constant.
- No source is refused for its size. A check stays on the server once its condition has over 2,000 parts, it compares a choice of over 100 values, its error has over 10,000 causes, its function nests about 100 deep, or its validator has taken 100,000 calls and passes of loops to follow.
