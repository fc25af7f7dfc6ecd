package gosource

import (
	"go/ast"
	"go/types"
	"slices"
)

// implementations returns the functions in the source that a call of this one may run.
func (s *Source) implementations(named *types.Func) []*types.Func {
	receiver := named.Signature().Recv()
	if receiver == nil || !types.IsInterface(receiver.Type()) {
		return s.withBodies([]*types.Func{named})
	}
	if known, ok := s.implementers[named]; ok {
		return known
	}
	s.implementers[named] = slices.DeleteFunc(slices.Clone(s.methods[named.Name()]), func(fn *types.Func) bool {
		return !mayAllBeSame(fn.Signature().Params(), named.Signature().Params()) ||
			!mayAllBeSame(fn.Signature().Results(), named.Signature().Results()) ||
			!s.mayHaveMethods(pointee(fn.Signature().Recv().Type()), receiver.Type().Underlying().(*types.Interface))
	})
	return s.implementers[named]
}

// mayHaveMethods reports whether a type may have a method of each name in an interface. One that's
// embedded may get them from the struct around it, and one that embeds may get them from outside.
func (s *Source) mayHaveMethods(t types.Type, wanted *types.Interface) bool {
	named, isNamed := t.(*types.Named)
	record, isStruct := t.Underlying().(*types.Struct)
	if !isNamed || s.embedded[named.Obj()] || IsInvalid(t) ||
		isStruct && slices.ContainsFunc(slices.Collect(record.Fields()), (*types.Var).Embedded) {
		return true
	}
	for method := range wanted.Methods() {
		if found, _, _ := types.LookupFieldOrMethod(t, true, method.Pkg(), method.Name()); found == nil {
			return false
		}
	}
	return true
}

// noteEmbedded records the type of a struct's field, if it's embedded.
func (s *Source) noteEmbedded(field *ast.Field) {
	_, isInStruct := s.parents[s.parents[field]].(*ast.StructType)
	if named, ok := pointee(s.TypeOf(field.Type)).(*types.Named); ok && isInStruct && field.Names == nil {
		s.embedded[named.Obj()] = true
	}
}

func mayAllBeSame(a, b *types.Tuple) bool {
	return slices.EqualFunc(slices.Collect(a.Variables()), slices.Collect(b.Variables()), func(a, b *types.Var) bool {
		return types.Identical(a.Type(), b.Type()) || !isSettled(a.Type()) || !isSettled(b.Type())
	})
}

// isSettled reports whether a type plainly has no type parameter in it, and nothing from outside.
func isSettled(t types.Type) bool {
	switch t := types.Unalias(t).(type) {
	case *types.Basic:
		return !IsInvalid(t)
	case *types.Named:
		return t.TypeArgs().Len() == 0
	case *types.Pointer:
		return isSettled(t.Elem())
	case *types.Slice:
		return isSettled(t.Elem())
	}
	return false
}
