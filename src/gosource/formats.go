package gosource

import (
	"go/ast"
	"go/types"
	"slices"
)

// isStandard reports whether a type is the one of this name in a package of the standard library,
// and that formats are understood.
func (s *Source) isStandard(t types.Type, importPath, name string) bool {
	named, ok := types.Unalias(t).(*types.Named)
	return ok && s.options.KnowsFormats && named.Obj().Name() == name && named.Obj().Pkg() == s.outside[importPath]
}

// IsTime reports whether a type is time.Time itself, and that formats are understood.
func (s *Source) IsTime(t types.Type) bool { return s.isStandard(t, "time", "Time") }

// mayHoldTime is also true of a type that's defined as time.Time, since one converts to the other.
func (s *Source) mayHoldTime(t types.Type) bool {
	pkg := s.outside["time"]
	return s.options.KnowsFormats && pkg != nil && types.Identical(t.Underlying(), pkg.Scope().Lookup("Time").Type().Underlying())
}

func (s *Source) isPattern(t types.Type) bool {
	return IsPointer(t) && s.isStandard(pointee(t), "regexp", "Regexp")
}

// FixedPattern returns the constant that a package variable's regular expression is compiled from,
// if nothing ever changes it. Otherwise it returns nil.
func (s *Source) FixedPattern(v *types.Var) ast.Expr {
	if !isGlobal(v) || !s.isPattern(v.Type()) || !s.keepsValue(v) || s.MayBeOverwritten(v) {
		return nil
	}
	for _, value := range s.valuesOf(v) {
		if other := s.Variable(value); other != nil {
			return s.FixedPattern(other) // Variables that are declared with each other count as overwritten.
		}
		call, ok := ast.Unparen(value).(*ast.CallExpr)
		if ok && (s.Standard(call) == "regexp.MustCompile" || s.Standard(call) == "regexp.Compile") &&
			len(call.Args) == 1 && s.areConstants(call.Args) {
			return call.Args[0]
		}
	}
	return nil
}

// leavesPattern reports whether a use is harmless to a regular expression, which could be
// overwritten through any copy of its pointer.
func (s *Source) leavesPattern(v *types.Var, use ast.Expr) bool {
	isSafeIn := func(target ast.Expr) bool {
		copied := s.Variable(target)
		if IsBlank(target) || copied == nil {
			return IsBlank(target)
		}
		_, mayBeResult := s.parents[s.declared[copied]].(*ast.Field)
		return !mayBeResult && s.isPattern(copied.Type()) && (!isGlobal(copied) || s.keepsValue(copied)) && !s.MayBeOverwritten(copied)
	}
	switch around := s.parents[use].(type) {
	case *ast.SelectorExpr:
		_, isMethod := s.Uses[around.Sel].(*types.Func)
		return isMethod && around.Sel.Name != "UnmarshalText"
	case *ast.BinaryExpr:
		return true
	case *ast.AssignStmt:
		at := slices.Index(around.Rhs, use)
		return at < 0 || len(around.Lhs) == len(around.Rhs) && isSafeIn(around.Lhs[at])
	case *ast.ValueSpec:
		at := slices.Index(around.Values, use)
		return at >= 0 && len(around.Names) == len(around.Values) && isSafeIn(around.Names[at])
	case *ast.CallExpr:
		return s.onlyReads(around, slices.Index(around.Args, use), v)
	}
	return false
}
