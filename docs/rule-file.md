# The rule file

This page is for whoever writes the tablet's side. rules.json has a `version` and a list of `validators`. Each of those has its name as `validator`, the name of its Go type as `form`, and a list of `rules`. A tablet must use only the rules of the validator that the server's handler calls, since several may have the same `form`.

A form is valid on the tablet if the `check` of each of that validator's rules is true. `kind` (required, range, choice, format or other), `field` and `message` are only for display. `source` is where the error is made, and then each line that hands it on. [test/tablet.py](../test/tablet.py) is a whole evaluator.

## Kinds and fields
`kind` and `field` usually come from the last part of a check, and the earlier parts count as its condition. There's one exception, for a check whose parts must all hold, counting the `if`s and early returns that lead to it. If its last part tests a tick box, or that a field equals a constant text that isn't empty, and just one other part says that a text (trimmed or not) or a list is empty or that a field is missing, the rule is `required` on that field. So `r.Site == "" && !r.Draft` requires `site`. **That's the limit:** `r.Site == "" && r.Score > 3` still names `score`, and with two empty fields before it, a tick box is still the one that's named. Write the condition first to avoid that.

## Checks
A check is `true`, `false` or one of these, where a value is also any JSON text or number:

| | Means |
|-|-|
| `["text", path]`, `["number", path]`, `["count", path]` | a field, or a list's size. If it's missing or null, that's `""` or 0 |
| `["bytes", text]`, `["chars", text]` | a text's size in UTF-8 bytes, or in code points |
| `["trim", text]` | the text without Unicode White_Space at its ends. JavaScript's and Python's own trims differ |
| `["=", a, b]`, and `!=`, `<`, `<=`, `>`, `>=` | a comparison. Only numbers are ordered |
| `["in", a, [...]]`, `["not in", a, [...]]` | whether it's one of some constants |
| `["matches", text, pattern]`, `["not matches", text, pattern]` | version 2: whether the whole text matches the pattern (below) |
| `["time", path]` | version 2: the moment in a field, which the tablet has to send as RFC 3339. If it's missing or null, that's the zero time (below) |
| `["date", text]` | version 2: 00:00 UTC on the day that a text names. If it isn't exactly a real date as YYYY-MM-DD in ASCII digits, that's the zero time |
| `["before", a, b]`, and `after`, `same time`, `not before`, `not after`, `not same time` | version 2: whether the moment a is earlier than b, later or neither. Moments are only used here |
| `["on", path]`, `["off", path]` | the field is `true`, or isn't |
| `["set", path]`, `["unset", path]` | the field is there and not null, or isn't |
| `["and", ...]`, `["or", ...]`, `["if", condition, check]` | as usual. An `if` is true when its condition is false |
| `["each", path, check]`, `["some", path, check]` | the check is true for every item of a list, or for at least one |

A path is JSON names, which may be a map's keys, joined by dots. The tablet has to send them exactly. `items[]` is the current item of the nearest `each` or `some` over `items`. Half of a surrogate pair in a text counts as U+FFFD, as it does on the server.

## Patterns
A **pattern** is matched against code points, with case, and a newline is a character like any other. It has only:
- characters, which stand for themselves. Each of `\ ^ $ . | ? * + ( ) [ ] { }` has a `\` before it, and no other has
- sets such as `[0-9a-f_]`, or `[^<>]` for any character that isn't listed. In a set, just `\ ^ - [ ]` have a `\` before them. Any character is the range from U+0000 to U+10FFFF
- groups in `(` and `)`, and `|` between choices. A pattern, a group or a choice may be empty
- the repeats `*`, `+`, `?`, `{n}`, `{n,}` and `{n,m}`, after a character, a set or a group

**Use a matcher that doesn't backtrack,** such as RE2 or the one in test/tablet.py. Go's doesn't, so a server may have a pattern like `(a+)+` that would freeze any other on a short text. JavaScript's needs the `u` flag, and in many languages `$` allows a final newline, so ask for a whole match instead.

## Moments
A **moment** is exact to the nanosecond, and any digits after the ninth are dropped. Its offset is taken off first, so 09:00+02:00 is before 08:00Z, and the same time as 07:00Z. The calendar is the Gregorian one for all years from 0000, which is a leap year, to 9999. The **zero time** is 0001-01-01T00:00:00Z, which a rule writes as `["date", "0001-01-01"]`. JavaScript's `Date` and Python's `datetime` are too coarse, so compare whole seconds and then nanoseconds.
