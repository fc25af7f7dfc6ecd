// Package outside stands for a dependency of the random module. The program never sees its source.
package outside

const Most, Name = 1, "a"

// State is the server's state, which the harness sets.
var State int

func Ask(bit int) bool     { return State>>bit&1 == 1 }
func Has(text string) bool { return Ask(len(text) % 2) }
func Try() error           { return nil }
func Look() (int, error)   { return State, nil }
func Fill(text *string)    { *text = "a" }

// Model takes over reading the JSON of any struct that embeds it.
type Model struct{ Owner string }

func (*Model) UnmarshalJSON([]byte) error { return nil }

type ID string

func (id *ID) UnmarshalText(text []byte) error {
	*id = ID("a" + string(text))
	return nil
}

type Level uint8
