package gosource

import (
	"go/types"
	"slices"
)

// This file has the questions about a type that need nothing but the type.

func IsInvalid(t types.Type) bool { return t.Underlying() == types.Typ[types.Invalid] }

func IsTypeParameter(t types.Type) bool {
	_, ok := types.Unalias(t).(*types.TypeParam)
	return ok
}

func IsText(t types.Type) bool { return isBasic(t, types.IsString) }

func IsFlag(t types.Type) bool { return isBasic(t, types.IsBoolean) }

func IsNumber(t types.Type) bool { return isBasic(t, types.IsInteger|types.IsFloat) }

func isBasic(t types.Type, info types.BasicInfo) bool {
	basic, ok := t.Underlying().(*types.Basic)
	return ok && basic.Info()&info != 0
}

func isKind(t types.Type, kind types.BasicKind) bool {
	basic, ok := t.Underlying().(*types.Basic)
	return ok && basic.Kind() == kind
}

func IsPointer(t types.Type) bool {
	_, ok := t.Underlying().(*types.Pointer)
	return ok
}

// pointee returns what a pointer points to, and any other type as it is.
func pointee(t types.Type) types.Type {
	if pointer, ok := t.Underlying().(*types.Pointer); ok {
		t = pointer.Elem()
	}
	return types.Unalias(t)
}

// HoldsReferences reports whether a copy of such a value could be used to change the original.
func HoldsReferences(t types.Type) bool {
	switch t := t.Underlying().(type) {
	case *types.Basic:
		return t.Kind() == types.Invalid || t.Kind() == types.UnsafePointer
	case *types.Struct:
		for field := range t.Fields() {
			if HoldsReferences(field.Type()) {
				return true
			}
		}
		return false
	}
	return true
}

func hasPointerReceiver(member types.Object) bool {
	method, ok := member.(*types.Func)
	return ok && method.Signature().Recv() != nil && IsPointer(method.Signature().Recv().Type())
}

// Parameters returns a function's receiver, if it has one, and then its parameters.
func Parameters(signature *types.Signature) (all []*types.Var) {
	if signature.Recv() != nil {
		all = append(all, signature.Recv())
	}
	return slices.AppendSeq(all, signature.Params().Variables())
}

func TypesOf(tuple *types.Tuple) (all []types.Type) {
	for v := range tuple.Variables() {
		all = append(all, v.Type())
	}
	return all
}

func lastResult(function types.Type) *types.Var {
	if signature, ok := function.Underlying().(*types.Signature); ok && signature.Results().Len() > 0 {
		return signature.Results().At(signature.Results().Len() - 1)
	}
	return nil
}

var ErrorType = types.Universe.Lookup("error").Type()
var errorMethod = ErrorType.Underlying().(*types.Interface).Method(0)

// IsError reports whether a value of this type is either nil or an error.
func IsError(t types.Type) bool {
	return !IsTypeParameter(t) && (IsPointer(t) || types.IsInterface(t)) && HasErrorMethod(t)
}

func HasErrorMethod(t types.Type) bool {
	method := types.NewMethodSet(t).Lookup(nil, "Error")
	return method != nil && types.Identical(method.Type(), errorMethod.Type())
}

// ReturnsError reports whether a function's last result is an error.
func ReturnsError(signature *types.Signature) bool {
	if signature == nil || signature.Results().Len() == 0 {
		return false
	}
	return IsError(signature.Results().At(signature.Results().Len() - 1).Type())
}
