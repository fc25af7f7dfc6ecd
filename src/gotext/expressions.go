package gotext

import (
	"regexp"
	"regexp/syntax"
	"slices"
	"unicode"
	"unicode/utf8"
)

// An escape in a regular expression, or a whole run of quoted text.
var escape = regexp.MustCompile(`(?s)\\Q.*?(?:\\E|$)|\\.`)

// Parse returns a regular expression as a tree of just classes, sequences, choices, counted repeats
// and the anchors of the text. It returns nil if the expression needs more than those, doesn't compile,
// or has a Unicode class. That would be a long list of characters, which grows with each version of
// Unicode.
func Parse(expression string) *syntax.Regexp {
	escapes := escape.FindAllString(expression, -1)
	tree, err := syntax.Parse(expression, syntax.Perl)
	if err != nil || slices.Contains(escapes, `\p`) || slices.Contains(escapes, `\P`) {
		return nil
	}
	return plain(tree)
}

func plain(tree *syntax.Regexp) *syntax.Regexp {
	var parts []*syntax.Regexp
	for _, inner := range tree.Sub {
		parts = append(parts, plain(inner))
	}
	if slices.Contains(parts, nil) {
		return nil
	}
	switch tree.Op {
	case syntax.OpLiteral:
		return spelledOut(tree)
	case syntax.OpCharClass, syntax.OpNoMatch:
		return class(tree.Rune...)
	case syntax.OpAnyChar:
		return class(0, unicode.MaxRune)
	case syntax.OpAnyCharNotNL:
		return class(0, '\n'-1, '\n'+1, unicode.MaxRune)
	case syntax.OpBeginText, syntax.OpEndText, syntax.OpConcat, syntax.OpAlternate:
		return &syntax.Regexp{Op: tree.Op, Sub: parts}
	case syntax.OpEmptyMatch:
		return &syntax.Regexp{Op: syntax.OpConcat}
	case syntax.OpCapture:
		return parts[0]
	case syntax.OpStar:
		return repeat(parts, 0, -1)
	case syntax.OpPlus:
		return repeat(parts, 1, -1)
	case syntax.OpQuest:
		return repeat(parts, 0, 1)
	case syntax.OpRepeat:
		return repeat(parts, tree.Min, tree.Max)
	}
	return nil // Only word boundaries and the anchors of lines are left.
}

// spelledOut gives each character of a literal a class, with the cases that it matches.
func spelledOut(literal *syntax.Regexp) *syntax.Regexp {
	sequence := &syntax.Regexp{Op: syntax.OpConcat}
	for _, c := range literal.Rune {
		if !utf8.ValidRune(c) {
			return nil // Go sometimes takes a surrogate for U+FFFD.
		}
		cases := []rune{c}
		if literal.Flags&syntax.FoldCase != 0 {
			cases = Sources(Fold.Change(c), Fold)
		}
		sequence.Sub = append(sequence.Sub, class(slices.Sorted(slices.Values(slices.Repeat(cases, 2)))...))
	}
	return sequence
}

// class takes the first and the last character of each span.
func class(ends ...rune) *syntax.Regexp { return &syntax.Regexp{Op: syntax.OpCharClass, Rune: ends} }

// repeat takes -1 for no most.
func repeat(inner []*syntax.Regexp, least, most int) *syntax.Regexp {
	return &syntax.Regexp{Op: syntax.OpRepeat, Sub: inner, Min: least, Max: most}
}
