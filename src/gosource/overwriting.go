package gosource

import (
	"go/ast"
	"go/token"
	"go/types"
	"slices"
)

// MayBeOverwritten reports whether the elements of a variable's slice or map, or its regular
// expression, might be changed through it or through a copy of it. Any use that isn't known to be
// harmless counts.
func (s *Source) MayBeOverwritten(v *types.Var) bool {
	mayBe, isKnown := s.overwritable[v]
	if !isKnown {
		s.overwritable[v] = true // for a function that passes it to itself
		mayBe = slices.ContainsFunc(s.uses[v], func(name *ast.Ident) bool { return !s.isHarmless(v, name) })
		s.overwritable[v] = mayBe
	}
	return mayBe
}

func (s *Source) isHarmless(v *types.Var, use *ast.Ident) bool {
	if s.isPattern(v.Type()) {
		return s.leavesPattern(v, s.wholeName(use))
	}
	return s.leavesItems(v, use)
}

func (s *Source) leavesItems(v *types.Var, use ast.Expr) bool {
	switch around := s.parents[use].(type) {
	case *ast.ParenExpr:
		return s.leavesItems(v, around)
	case *ast.SelectorExpr:
		if around.Sel == use {
			return s.leavesItems(v, around)
		}
		method, _ := s.Uses[around.Sel].(*types.Func)
		return method != nil && s.funcs[method.Origin()] != nil && !hasPointerReceiver(method) &&
			!s.MayBeOverwritten(method.Origin().Signature().Recv())
	case *ast.IndexExpr:
		return around.X == use && !s.written[around]
	case *ast.RangeStmt:
		return around.X == use
	case *ast.BinaryExpr:
		return true
	case *ast.AssignStmt:
		return around.Tok == token.ASSIGN && slices.Contains(around.Lhs, use)
	case *ast.ReturnStmt:
		// Only a function's own variable is gone by the time that the caller could change it. One that's
		// returned twice gets two names.
		_, isParameter := s.parents[s.declared[v]].(*ast.Field)
		isTwice := slices.ContainsFunc(around.Results, func(e ast.Expr) bool { return e != use && s.Variable(e) == v })
		return !isParameter && !isTwice && s.functionAround(around) == s.functionAround(s.declared[v])
	case *ast.CallExpr:
		return s.onlyReads(around, slices.Index(around.Args, use), v)
	}
	return false
}

// onlyReads reports whether a call leaves the elements of one argument, the variable v, alone.
func (s *Source) onlyReads(call *ast.CallExpr, position int, v *types.Var) bool {
	isSpread := call.Ellipsis.IsValid() && position == len(call.Args)-1
	switch s.Standard(call) {
	case "len", "cap", "slices.Contains", "strings.Join", "fmt.Sprintf", "fmt.Errorf":
		return true
	case "errors.Join":
		return isSpread
	case "append":
		assign, ok := s.parents[call].(*ast.AssignStmt)
		return isSpread || position == 0 && ok && len(assign.Lhs) == 1 && s.Variable(assign.Lhs[0]) == v
	}
	fn := s.Callee(call)
	if s.funcs[fn] == nil || position < 0 {
		return false
	}
	if selector, ok := ast.Unparen(call.Fun).(*ast.SelectorExpr); ok && s.Selections[selector] != nil &&
		s.Selections[selector].Kind() != types.MethodVal {
		return false
	}
	parameters := fn.Signature().Params()
	if fn.Signature().Variadic() && position >= parameters.Len()-1 && !isSpread || position >= parameters.Len() {
		return false
	}
	return !s.MayBeOverwritten(parameters.At(position))
}
