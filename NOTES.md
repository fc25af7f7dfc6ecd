# Notes

## Open questions about the spec
- **Is half of an `||` a whole condition?** `if f.Site == "" || !db.HasSite(f.Site)` could safely give a rule for its first half. The spec says that a check keeps its whole condition or is left out, so all of it stays on the server.
- **Which functions are the validators?** The spec doesn't say. They're found by name (see README.md), and `--validator` names others. A check that a handler makes outside any validator isn't seen, so it isn't accounted for.

## Rules that must always hold
1. The tablet never refuses a form that the server would accept.
2. A check that only applies sometimes keeps its whole condition on the tablet, or isn't there at all.
3. Every rejection in a validator or its helpers is either in the rule file or in the server-only list.
4. No rule on the tablet needs anything but the form.
5. Source that can't be read gives no rules, and leaves the last ones in place.
