package gosource

import (
	"go/types"
	"slices"
	"testing"
)

func load(t *testing.T, code string) *Source {
	source, err := Load(map[string][]byte{"a.go": []byte("package p\n" + code)}, Options{HasCgo: true})
	if err != nil {
		t.Fatal(err)
	}
	return source
}

func (s *Source) variablesWhere(is func(*types.Var) bool) (names []string) {
	for v := range s.declared {
		if !v.IsField() && is(v) {
			names = append(names, v.Name())
		}
	}
	slices.Sort(names)
	return names
}

func TestOnlyPlainlyAssignedVariablesAreTracked(t *testing.T) {
	s := load(t, `
		import "example.com/outside"
		type T struct{ N int }
		type Count int
		func (*Count) Add() {}
		var global int
		func f(plain, read, captured, addressed int, method Count, item, moved T, p *T, other outside.T) {
			plain = 1
			func() { captured = read }()
			_, _, _, _ = &addressed, &item.N, &moved.N, &p.N
			method.Add()
			other.Reset()
			moved, p = T{}, nil
		}`)
	if got := s.variablesWhere(s.IsTracked); !slices.Equal(got, []string{"item", "p", "plain", "read"}) {
		t.Error(got)
	}
}

func TestFieldsHaveTheirJSONNames(t *testing.T) {
	s := load(t, `
		type Base struct{ ID int }
		type Clash struct{ Plain int }
		type Link struct{ *Link }
		type T struct {
			Plain   int
			Tagged  int "json:\"tag,omitempty\""
			Skipped int "json:\"-\""
			Quoted  int "json:\",string\""
			Dotted  int "json:\"a.b\""
			First   int "json:\"twice\""
			Second  int "json:\"twice\""
			private int
			Base
			Clash
			*Link
		}`)
	record := s.packages["."].Scope().Lookup("T").Type().Underlying().(*types.Struct)
	var got []string
	for i := range record.NumFields() {
		if name, ok := JSONName(record, i); ok {
			got = append(got, record.Field(i).Name()+":"+name)
		}
	}
	if !slices.Equal(got, []string{"Plain:Plain", "Tagged:tag", "Base:"}) {
		t.Error(got)
	}
}

func TestTypesThatMayDecodeThemselves(t *testing.T) {
	s := load(t, `
		import "example.com/outside"
		type Own string
		func (*Own) UnmarshalText([]byte) error { return nil }
		type Promoted struct{ Own }
		type Unknown struct{ outside.Model }
		type Plain struct{ Own Own; At outside.Time }`)
	for name, want := range map[string]bool{"Own": true, "Promoted": true, "Unknown": true, "Plain": false} {
		if decodesItself(s.packages["."].Scope().Lookup(name).Type()) != want {
			t.Error(name)
		}
	}
}

func TestWhatBecomesOfAnAssignedValue(t *testing.T) {
	s := load(t, `
		import "example.com/outside"
		type Problem struct{}
		func (*Problem) Error() string { return "" }
		var (n int; err error; problem *Problem; anything any; other outside.T)`)
	typeOf := func(name string) types.Type { return s.packages["."].Scope().Lookup(name).Type() }
	for _, each := range []struct {
		of, wanted string
		effect     Effect
	}{
		{"n", "n", Unchanged}, {"err", "anything", Unchanged}, {"problem", "err", BecomesError},
		{"problem", "anything", BecomesError}, {"other", "err", MayBecomeError},
		{"n", "anything", BecomesUnknown}, {"other", "other", BecomesUnknown},
	} {
		if EffectOfAssigning(typeOf(each.of), typeOf(each.wanted)) != each.effect {
			t.Error(each)
		}
	}
}
