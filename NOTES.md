# Notes

## Open questions about the spec
- **Is half of an `||` a whole condition?** `if f.Site == "" || !db.HasSite(f.Site)` could safely give a rule for its first half. The spec says that a check keeps its whole condition or is left out, so all of it stays on the server.
- **Which functions are the validators?** The spec doesn't say. They're found by name (see README.md), and `--validator` names others. A check that a handler makes outside any validator isn't seen, so it isn't accounted for.

## Rules that must always hold
1. The tablet never refuses a form that the server would accept.
2. A check that only applies sometimes keeps its whole condition on the tablet, or isn't there at all.
3. Every rejection in a validator or its helpers is either in the rule file or in the server-only list.
4. No rule on the tablet needs anything but the form.
5. Source that can't be read gives no rules, and leaves the last ones in place.

## Other rules
- A rule doesn't repeat that the rejections before it didn't happen, so one form may break several rules where the server would only report the first.
- A helper gives a rule for each place that calls it, with that call's arguments filled in. What a message takes from the form or the server is shown as "…".
- A `panic`, and a rejection that never reaches the validator's result, such as an ignored error, are listed as server-only.
- A package variable that holds a number or a text counts as a setting, since a linker flag can set it. Only constants give limits. Without a go.mod, an exported slice or map counts as one too.
- A function with a type error stays on the server, and doesn't fail the run. Test files, vendor/, testdata/ and names that start with `.` or `_` aren't read.
- Numbers of 2^53 or more, float32 fields and byte slices give no rules, since a tablet could read them differently. A pointer to a `time.Time` can only be required.
- No source is refused for its size. A check stays on the server once its condition has over 2,000 parts, it compares a choice of over 100 values, its error has over 10,000 causes, its function nests about 100 deep, or its validator has taken 100,000 calls and passes of loops to follow.
