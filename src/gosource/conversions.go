package gosource

import "go/types"

// KeepsValue reports whether a conversion that's written out, as in T(x), can't change the value.
func KeepsValue(from, to types.Type) bool {
	return types.Identical(from.Underlying(), to.Underlying()) || isWidening(from, to)
}

// isWidening reports whether every whole number of one type fits in another.
func isWidening(from, to types.Type) bool {
	if !isBasic(from, types.IsInteger) || !isBasic(to, types.IsInteger) || isBasic(from, types.IsUntyped) {
		return false
	}
	sizes := types.SizesFor("gc", "amd64")
	if isBasic(from, types.IsUnsigned) == isBasic(to, types.IsUnsigned) {
		return sizes.Sizeof(from) <= sizes.Sizeof(to)
	}
	return isBasic(from, types.IsUnsigned) && sizes.Sizeof(from) < sizes.Sizeof(to)
}

// An Effect is what becomes of a value that's assigned, passed or returned as some type.
type Effect int

const (
	Unchanged      Effect = iota
	BecomesError          // which isn't nil, even if the value is a nil pointer
	MayBecomeError        // one of those two, depending on a type that isn't known
	BecomesUnknown        // it may be rounded, or compared in another way
)

func EffectOfAssigning(of, wanted types.Type) Effect {
	switch {
	case IsInvalid(wanted):
		// This has to come first. All types from outside look identical, and this may be an interface.
		return BecomesUnknown
	case types.Identical(of, wanted):
		return Unchanged
	case IsError(wanted) && (IsInvalid(of) || IsTypeParameter(of)):
		return MayBecomeError
	case IsError(wanted) && types.IsInterface(wanted) && !types.IsInterface(of):
		return BecomesError
	case IsError(wanted) || !types.IsInterface(wanted) && !isKind(wanted, types.Float32):
		return Unchanged
	case HasErrorMethod(of) && types.IsInterface(wanted) && !IsTypeParameter(wanted):
		return EffectOfAssigning(of, ErrorType) // An error stays one when it's passed as `any`.
	}
	return BecomesUnknown
}
