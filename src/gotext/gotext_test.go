package gotext

import (
	"slices"
	"strings"
	"testing"
	"unicode"
	"unicode/utf8"
)

func TestEveryCharacterIsASourceOfWhatGoMakesOfIt(t *testing.T) {
	for c := range rune(unicode.MaxRune + 1) {
		if !utf8.ValidRune(c) {
			continue
		}
		text := string(c)
		lower, upper := []rune(strings.ToLower(text))[0], []rune(strings.ToUpper(text))[0]
		if !slices.Contains(Sources(lower, Lower), c) || !slices.Contains(Sources(upper, Upper), c) {
			t.Errorf("%U isn't a source of its own case", c)
		}
		if slices.ContainsFunc(Sources(c, Lower, Upper), func(from rune) bool { return strings.ToUpper(strings.ToLower(string(from))) != text }) {
			t.Errorf("%U has a source that doesn't become it", c)
		}
		same := Sources(Fold.Change(c), Fold)
		if !slices.Contains(same, unicode.SimpleFold(c)) || slices.ContainsFunc(same, func(other rune) bool { return !strings.EqualFold(text, string(other)) }) {
			t.Errorf("%U doesn't fold as in EqualFold", c)
		}
		// So it doesn't matter whether a text is trimmed before or after its case is changed.
		if unicode.IsSpace(lower) != unicode.IsSpace(c) || unicode.IsSpace(upper) != unicode.IsSpace(c) {
			t.Errorf("%U is a space in only one case", c)
		}
	}
}
