package gosource

import (
	"go/ast"
	"go/token"
	"go/types"
)

// CountsThrough recognizes `for i := 0; i < len(list); i++` where it's the same as a range over the
// list, and returns i and the list. Otherwise it returns nils.
func (s *Source) CountsThrough(loop *ast.ForStmt) (counter, list ast.Expr) {
	start, isStart := loop.Init.(*ast.AssignStmt)
	test, isTest := loop.Cond.(*ast.BinaryExpr)
	step, isStep := loop.Post.(*ast.IncDecStmt)
	if !isStart || !isTest || !isStep || start.Tok != token.DEFINE || len(start.Lhs) != 1 ||
		test.Op != token.LSS || step.Tok != token.INC {
		return nil, nil
	}
	i := s.Variable(start.Lhs[0])
	first := s.Types[start.Rhs[0]].Value
	size, isCall := test.Y.(*ast.CallExpr)
	if i == nil || s.Variable(test.X) != i || s.Variable(step.X) != i || first == nil || first.String() != "0" ||
		!isCall || s.Standard(size) != "len" {
		return nil, nil
	}

	// The test has to mean the same each time.
	_, isSteady := s.TypeOf(size.Args[0]).Underlying().(*types.Slice)
	isSteady = isSteady && s.IsTracked(i) && !s.isWrittenIn(loop.Body, i)
	ast.Inspect(size.Args[0], func(node ast.Node) bool {
		switch node := node.(type) {
		case *ast.CallExpr:
			isSteady = false
		case *ast.Ident:
			if v := s.Variable(node); v != nil && (v == i || s.isWrittenIn(loop.Body, v)) {
				isSteady = false
			}
		}
		return true
	})
	if !isSteady {
		return nil, nil
	}
	return start.Lhs[0], size.Args[0]
}

// isWrittenIn reports whether a block assigns to the variable itself.
func (s *Source) isWrittenIn(block *ast.BlockStmt, v *types.Var) bool {
	for _, use := range s.uses[v] {
		if s.assigned[v] && s.written[use] && block.Pos() <= use.Pos() && use.Pos() < block.End() {
			return true
		}
	}
	return false
}
