// Package gotext answers questions about text just as Go's own library does.
package gotext

import (
	"slices"
	"sync"
	"unicode"
)

// A Casing changes each character of a text on its own.
type Casing struct {
	Change  func(rune) rune
	changed func() map[rune][]rune // for each character, the others that become it
}

// Two texts are the same after Fold just when strings.EqualFold says so.
var Lower, Upper, Fold = newCasing(unicode.ToLower), newCasing(unicode.ToUpper), newCasing(folded)

func newCasing(change func(rune) rune) Casing {
	return Casing{change, sync.OnceValue(func() map[rune][]rune {
		changed := map[rune][]rune{}
		for from := range rune(unicode.MaxRune + 1) {
			if to := change(from); to != from {
				changed[to] = append(changed[to], from)
			}
		}
		return changed
	})}
}

func folded(c rune) rune {
	least := c
	for other := unicode.SimpleFold(c); other != c; other = unicode.SimpleFold(other) {
		least = min(least, other)
	}
	return least
}

// Sources returns, in order, every character that the casings turn into this one, one after another.
func Sources(c rune, casings ...Casing) []rune {
	found := []rune{c}
	for _, casing := range slices.Backward(casings) {
		var earlier []rune
		for _, to := range found {
			earlier = append(earlier, casing.changed()[to]...)
			if casing.Change(to) == to {
				earlier = append(earlier, to)
			}
		}
		found = earlier
	}
	slices.Sort(found)
	return found
}
