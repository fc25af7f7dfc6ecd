package gotext

import (
	"regexp"
	"regexp/syntax"
	"slices"
)

// An escape in a regular expression, or a whole run of quoted text.
var escape = regexp.MustCompile(`(?s)\\Q.*?(?:\\E|$)|\\.`)

// Parse returns nil if a regular expression doesn't compile, or has a Unicode class. The tree only
// has such a class as a long list of characters, which grows with each version of Unicode.
func Parse(expression string) *syntax.Regexp {
	escapes := escape.FindAllString(expression, -1)
	tree, err := syntax.Parse(expression, syntax.Perl)
	if err != nil || slices.Contains(escapes, `\p`) || slices.Contains(escapes, `\P`) {
		return nil
	}
	return tree
}
