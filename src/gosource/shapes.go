package gosource

import (
	"go/types"
	"slices"
)

// A Shape says what JSON a type is read from. The kinds are those of Shape in syntax.stet.
type Shape struct {
	Kind  ShapeKind
	Inner *Shape // of a List, a Map or a Pointer
}

type ShapeKind int

const (
	Hidden ShapeKind = iota
	Text
	Number
	Flag
	Time
	Record
	FlatAnswer
	List
	Map
	Pointer
	Generic
)

// ShapeOf hides what a tablet can't read as the server does: a float32 is rounded, for one, and
// bytes are sent as base64.
func (s *Source) ShapeOf(t types.Type) *Shape { return s.shapeWithin(t, nil) }

// shapeWithin takes the types that this one is inside, to stop at a cycle.
func (s *Source) shapeWithin(t types.Type, outer []types.Type) *Shape {
	switch {
	case IsTypeParameter(t):
		return &Shape{Kind: Generic}
	case s.IsTime(t):
		return &Shape{Kind: Time}
	case decodesItself(t) || slices.Contains(outer, t):
		return &Shape{Kind: Hidden}
	case IsText(t):
		return &Shape{Kind: Text}
	case IsFlag(t):
		return &Shape{Kind: Flag}
	case isBasic(t, types.IsInteger) || isKind(t, types.Float64):
		return &Shape{Kind: Number}
	}
	switch under := t.Underlying().(type) {
	case *types.Struct:
		return &Shape{Kind: Record}
	case *types.Pointer:
		if !IsPointer(under.Elem()) {
			return &Shape{Pointer, s.shapeWithin(under.Elem(), append(outer, t))}
		}
	case *types.Slice:
		if !s.mayBeByte(under.Elem()) {
			return &Shape{List, s.shapeWithin(under.Elem(), append(outer, t))}
		}
		if IsTypeParameter(under.Elem()) {
			return &Shape{Kind: Generic}
		}
	case *types.Map:
		return s.mapShape(under, append(outer, t))
	}
	return &Shape{Kind: Hidden}
}

// mapShape hides a map unless its keys are, or may be, plain texts.
func (s *Source) mapShape(t *types.Map, outer []types.Type) *Shape {
	switch s.shapeWithin(t.Key(), outer).Kind {
	case Text:
		answer := s.shapeWithin(t.Elem(), outer)
		if answer.Kind == Record && !HoldsReferences(t.Elem()) {
			answer.Kind = FlatAnswer
		}
		return &Shape{Map, answer}
	case Generic:
		return &Shape{Map, &Shape{Kind: Generic}}
	}
	return &Shape{Kind: Hidden}
}
