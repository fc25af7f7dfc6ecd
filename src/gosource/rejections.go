package gosource

import (
	"go/ast"
	"go/token"
	"go/types"
	"slices"
)

// This file finds rejections from the syntax and the types, without following any code. So it also
// finds those that can't be traced. It has one rule in common with the code that derives rules, which
// is IsStoredError.

// Rejections returns each place where a function makes an error, stores one, panics, or
// returns as its error anything but a plain nil. No two start at the same position.
func (s *Source) Rejections(fn *types.Func) (found []ast.Node) {
	add := func(node ast.Node) {
		if len(found) == 0 || found[len(found)-1].Pos() != node.Pos() {
			found = append(found, node)
		}
	}
	s.walk(fn, func(node ast.Node, isCode bool) {
		if e, ok := node.(ast.Expr); ok && isCode && s.IsStoredError(e) {
			add(node)
		}
		switch node := node.(type) {
		case *ast.CallExpr:
			if name := s.Standard(node); isCode && (name == "panic" || name == "errors.New" || name == "fmt.Errorf") {
				add(node)
			}
		case *ast.UnaryExpr:
			if _, isLiteral := ast.Unparen(node.X).(*ast.CompositeLit); isCode && isLiteral && IsError(s.TypeOf(node)) {
				add(node)
			}
		case *ast.AssignStmt:
			target, value := s.Variable(node.Lhs[len(node.Lhs)-1]), ast.Unparen(node.Rhs[len(node.Rhs)-1])
			if node.Tok == token.ASSIGN && s.guessedErrors[target] && !s.IsNil(value) && s.returnsOutsideError(node) {
				add(value)
			}
		case *ast.ReturnStmt:
			if !ReturnsError(s.signatureAround(node)) && !s.returnsOutsideError(node) {
				break
			}
			if len(node.Results) == 0 {
				add(node)
			} else if last := ast.Unparen(node.Results[len(node.Results)-1]); !s.IsNil(last) {
				add(last)
			}
		}
	})
	return found
}

// IsInert reports whether a function only reads and compares fields, sets its own variables, and
// returns. Anything else might panic, or refuse a form by what it changes.
func (s *Source) IsInert(fn *types.Func) bool {
	isInert := !s.IsStandIn(fn)
	ast.Inspect(s.funcs[fn].Body, func(node ast.Node) bool {
		isInert = isInert && s.isInertStep(fn, node)
		return isInert
	})
	return isInert
}

func (s *Source) isInertStep(fn *types.Func, node ast.Node) bool {
	switch node := node.(type) {
	case nil, *ast.BlockStmt, *ast.EmptyStmt, *ast.IfStmt, *ast.ReturnStmt, *ast.Ident, *ast.BasicLit, *ast.ParenExpr,
		*ast.BranchStmt, *ast.DeclStmt, *ast.GenDecl, *ast.ValueSpec:
		return true
	case *ast.AssignStmt:
		return (node.Tok == token.DEFINE || node.Tok == token.ASSIGN) && !slices.ContainsFunc(node.Lhs, func(target ast.Expr) bool {
			_, isName := target.(*ast.Ident)
			return !isName || s.Variable(target) != nil && isGlobal(s.Variable(target))
		})
	case *ast.RangeStmt:
		_, isSlice := s.TypeOf(node.X).Underlying().(*types.Slice)
		return isSlice && node.Tok != token.ASSIGN
	case *ast.UnaryExpr:
		return node.Op == token.NOT
	case *ast.BinaryExpr:
		_, isBasic := s.TypeOf(node.X).Underlying().(*types.Basic)
		return (isBasic || s.IsNil(node.Y)) && node.Op.Precedence() <= token.EQL.Precedence()
	case *ast.CallExpr:
		return slices.Contains([]string{"len", "strings.TrimSpace", "utf8.RuneCountInString"}, s.Standard(node))
	case *ast.SelectorExpr:
		field := s.Selections[node]
		isParameter := slices.Contains(Parameters(fn.Signature()), s.Variable(node.X)) && !s.assigned[s.Variable(node.X)]
		return s.Named(node) != nil && (field == nil || !field.Indirect() || len(field.Index()) == 1 && isParameter)
	}
	return false
}
