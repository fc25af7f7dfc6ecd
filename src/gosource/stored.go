package gosource

import (
	"go/ast"
	"go/types"
	"slices"
)

// IsStoredError reports whether an expression is assigned, appended, listed or joined as an error,
// and doesn't just hand on a local variable's, or those that it joins.
//
// Rejections lists each such place, and the translator puts it on the error's trail when it's
// assigned. They have to agree, or a traced check would also be listed as untraced. A slip here
// would change both, so test/accounting.py works out such lines for itself.
func (s *Source) IsStoredError(e ast.Expr) bool {
	v := s.Variable(e)
	call, isCall := e.(*ast.CallExpr)
	if e != ast.Unparen(e) || s.IsNil(e) || v != nil && !isGlobal(v) || isCall && s.Standard(call) == "errors.Join" {
		return false
	}
	// A variable that's declared with a call's error only holds it to be tested or returned.
	_, isLiteral := e.(*ast.CompositeLit)
	storesIn := func(target ast.Expr) bool {
		name, _ := target.(*ast.Ident)
		return IsError(s.TypeOf(target)) && (isLiteral || v != nil || s.Defs[name] == nil)
	}
	for s.isInParentheses(e) {
		e = s.parents[e].(ast.Expr)
	}
	switch around := s.parents[e].(type) {
	case *ast.AssignStmt:
		// One call that has several results gives its error last.
		at := slices.Index(around.Rhs, e)
		return at >= 0 && len(around.Rhs) <= len(around.Lhs) && storesIn(around.Lhs[at+len(around.Lhs)-len(around.Rhs)])
	case *ast.ValueSpec:
		at := slices.Index(around.Values, e)
		return at >= 0 && at < len(around.Names) && storesIn(around.Names[at])
	case *ast.CompositeLit:
		return s.isErrorSlice(around) && slices.Contains(around.Elts, e)
	case *ast.CallExpr:
		at, name := slices.Index(around.Args, e), s.Standard(around)
		return !around.Ellipsis.IsValid() && (name == "errors.Join" && at >= 0 || name == "append" && at > 0 && s.isErrorSlice(around.Args[0]))
	}
	return false
}

func (s *Source) isErrorSlice(e ast.Expr) bool {
	slice, ok := s.TypeOf(e).Underlying().(*types.Slice)
	return ok && IsError(slice.Elem())
}
