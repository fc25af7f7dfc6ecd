// Package kinds has the named types of the random module.
package kinds

import "example.org/outside"

type Kind string

const Roof, Wall Kind = "a", "b"
const Most = 1

var All = []Kind{Roof, Wall}
var Limits = map[Kind]int{Roof: 1, Wall: 2}

// The harness changes these two, from another package.
var Open = []Kind{Roof}
var Setting = 1

func (k Kind) IsKnown() bool {
	switch k {
	case Roof, Wall:
		return true
	}
	return false
}

func (k *Kind) Default() {
	if *k == "" {
		*k = Roof
	}
}

type Level uint8

const High Level = 2

type Ratio float64

type Tags []string

func (t Tags) IsEmpty() bool { return len(t) == 0 }

type IDs []outside.ID

func (ids IDs) IsEmpty() bool { return len(ids) == 0 }

// Code and Pair read JSON in their own ways.
type Code string

func (c *Code) UnmarshalJSON([]byte) error {
	*c = "a"
	return nil
}

type Pair struct{ Left string }

func (p *Pair) UnmarshalJSON([]byte) error {
	p.Left = "a"
	return nil
}

func (p Pair) IsBlank() bool { return p.Left == "" }
func (p *Pair) Side() string { return p.Left }
