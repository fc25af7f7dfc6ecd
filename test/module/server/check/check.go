// Package check has the generic types and helpers of the random module.
package check

import (
	"cmp"
	"errors"
	"slices"
	"strings"
)

type Problem struct{ Text string }

func (p *Problem) Error() string { return p.Text }

func Forbid(isWrong bool, message string) error {
	if isWrong {
		return errors.New(message)
	}
	return nil
}

func Both(a, b error) error { return errors.Join(a, b) }

func Blank[T ~string](text T) bool                   { return strings.TrimSpace(string(text)) == "" }
func Between[T cmp.Ordered](value, low, high T) bool { return low <= value && value <= high }
func OneOf[T comparable](value T, choices ...T) bool { return slices.Contains(choices, value) }
func Count[T any](items []T) int                     { return len(items) }
func Set[T any](place *T, value T)                   { *place = value }

func IsZero[T comparable](value T) bool {
	var zero T
	return value == zero
}

type Optional[T any] struct {
	Value T    `json:"value"`
	Has   bool `json:"has"`
}

func (o Optional[T]) IsSet() bool { return o.Has }

type Page[T any] struct {
	Items []T `json:"items"`
}

func (p Page[T]) Size() int { return len(p.Items) }

func (o Optional[T]) Get() T { return o.Value }

func (o *Optional[T]) Default(value T) {
	if !o.Has {
		o.Value = value
	}
}

func (p Page[T]) Last() (last T) {
	for _, item := range p.Items {
		last = item
	}
	return last
}

func (p Page[T]) Fill(value T) {
	for i := range p.Items {
		p.Items[i] = value
	}
}

// A Batch is like a Page, but may hold bytes.
type Batch[T any] struct{ Data []T }

func (b Batch[T]) Size() int { return len(b.Data) }
