package gosource

import (
	"go/ast"
	"go/token"
	"go/types"
	"slices"
)

// This file only searches the syntax. It shares nothing with the code that derives rules, so a
// rejection is found even in code that can't be followed.

// walk visits a function, and the initial values of the package variables that it names, which may
// hold functions too. Of those values, isCode is only true inside function literals.
func (s *Source) walk(fn *types.Func, visit func(node ast.Node, isCode bool)) {
	seen := map[*types.Var]bool{}
	var enter func(root ast.Node, isCode bool)
	enter = func(root ast.Node, isCode bool) {
		ast.Inspect(root, func(node ast.Node) bool {
			switch node := node.(type) {
			case nil:
				return false
			case *ast.FuncLit:
				enter(node.Body, true)
				return false
			case *ast.Ident:
				if v, ok := s.Uses[node].(*types.Var); ok && s.initial[v] != nil && !seen[v] {
					seen[v] = true
					enter(s.initial[v], false)
				}
			}
			visit(node, isCode)
			return true
		})
	}
	enter(s.funcs[fn].Body, true)
}

// Reach returns a function, and then every function in the source that it names, however
// indirectly. An interface's method counts as naming each method that implements it, and a method
// of a value that has no type as naming each that it's guessed to be.
func (s *Source) Reach(start *types.Func) []*types.Func { return s.reachBy(start, true) }

// reachBy only goes by what's named for certain, unless it's told to take in what may be meant.
func (s *Source) reachBy(start *types.Func, takesAny bool) []*types.Func {
	reached := []*types.Func{start}
	seen := map[*types.Func]bool{start: true}
	for i := 0; i < len(reached); i++ {
		all, meanings := s.namedBy(reached[i]), s.itself
		if takesAny {
			all, meanings = slices.Concat(all, s.guessed[reached[i]]), s.implementations
		}
		for _, named := range all {
			for _, fn := range meanings(named) {
				if !seen[fn] {
					seen[fn] = true
					reached = append(reached, fn)
				}
			}
		}
	}
	return reached
}

func (s *Source) namedBy(caller *types.Func) []*types.Func {
	all, isKnown := s.callees[caller]
	if !isKnown {
		s.walk(caller, func(node ast.Node, _ bool) {
			name, _ := node.(*ast.Ident)
			if named, ok := s.Uses[name].(*types.Func); ok {
				all = append(all, named.Origin())
			} else if v, ok := s.Uses[name].(*types.Var); ok && s.standIns[v] != nil {
				all = append(all, s.standIns[v])
			} else if selector, ok := node.(*ast.SelectorExpr); ok {
				s.guessed[caller] = append(s.guessed[caller], s.GuessedMethods(selector)...)
			}
		})
		s.callees[caller] = all
	}
	return all
}

// Rejections returns each place where a function makes an error, stores one, panics, or
// returns as its error anything but a plain nil. No two start at the same position.
func (s *Source) Rejections(fn *types.Func) (found []ast.Node) {
	add := func(node ast.Node) {
		if len(found) == 0 || found[len(found)-1].Pos() != node.Pos() {
			found = append(found, node)
		}
	}
	s.walk(fn, func(node ast.Node, isCode bool) {
		if e, ok := node.(ast.Expr); ok && isCode && s.IsStoredError(e) {
			add(node)
		}
		switch node := node.(type) {
		case *ast.CallExpr:
			if name := s.Standard(node); isCode && (name == "panic" || name == "errors.New" || name == "fmt.Errorf") {
				add(node)
			}
		case *ast.UnaryExpr:
			if _, isLiteral := ast.Unparen(node.X).(*ast.CompositeLit); isCode && isLiteral && IsError(s.TypeOf(node)) {
				add(node)
			}
		case *ast.AssignStmt:
			target, value := s.Variable(node.Lhs[len(node.Lhs)-1]), ast.Unparen(node.Rhs[len(node.Rhs)-1])
			if node.Tok == token.ASSIGN && s.mayBeError[target] && !s.IsNil(value) && s.returnsOutsideError(node) {
				add(value)
			}
		case *ast.ReturnStmt:
			if !ReturnsError(s.signatureAround(node)) && !s.returnsOutsideError(node) {
				break
			}
			if len(node.Results) == 0 {
				add(node)
			} else if last := ast.Unparen(node.Results[len(node.Results)-1]); !s.IsNil(last) {
				add(last)
			}
		}
	})
	return found
}

// IsInert reports whether a function only reads and compares fields, sets its own variables, and
// returns. Anything else might panic, or refuse a form by what it changes.
func (s *Source) IsInert(fn *types.Func) bool {
	isInert := !s.IsStandIn(fn)
	ast.Inspect(s.funcs[fn].Body, func(node ast.Node) bool {
		isInert = isInert && s.isInertStep(fn, node)
		return isInert
	})
	return isInert
}

func (s *Source) isInertStep(fn *types.Func, node ast.Node) bool {
	switch node := node.(type) {
	case nil, *ast.BlockStmt, *ast.EmptyStmt, *ast.IfStmt, *ast.ReturnStmt, *ast.Ident, *ast.BasicLit, *ast.ParenExpr,
		*ast.BranchStmt, *ast.DeclStmt, *ast.GenDecl, *ast.ValueSpec:
		return true
	case *ast.AssignStmt:
		return (node.Tok == token.DEFINE || node.Tok == token.ASSIGN) && !slices.ContainsFunc(node.Lhs, func(target ast.Expr) bool {
			_, isName := target.(*ast.Ident)
			return !isName || s.Variable(target) != nil && isGlobal(s.Variable(target))
		})
	case *ast.RangeStmt:
		_, isSlice := s.TypeOf(node.X).Underlying().(*types.Slice)
		return isSlice && node.Tok != token.ASSIGN
	case *ast.UnaryExpr:
		return node.Op == token.NOT
	case *ast.BinaryExpr:
		_, isBasic := s.TypeOf(node.X).Underlying().(*types.Basic)
		return (isBasic || s.IsNil(node.Y)) && node.Op.Precedence() <= token.EQL.Precedence()
	case *ast.CallExpr:
		return slices.Contains([]string{"len", "strings.TrimSpace", "utf8.RuneCountInString"}, s.Standard(node))
	case *ast.SelectorExpr:
		field := s.Selections[node]
		isParameter := slices.Contains(Parameters(fn.Signature()), s.Variable(node.X)) && !s.assigned[s.Variable(node.X)]
		return s.Named(node) != nil && (field == nil || !field.Indirect() || len(field.Index()) == 1 && isParameter)
	}
	return false
}

// IsStoredError reports whether an expression is assigned, appended, listed or joined as an error,
// and doesn't just hand on a local variable's, or those that it joins.
func (s *Source) IsStoredError(e ast.Expr) bool {
	v := s.Variable(e)
	call, isCall := e.(*ast.CallExpr)
	if e != ast.Unparen(e) || s.IsNil(e) || v != nil && !isGlobal(v) || isCall && s.Standard(call) == "errors.Join" {
		return false
	}
	// A variable that's declared with a call's error only holds it to be tested or returned.
	_, isLiteral := e.(*ast.CompositeLit)
	storesIn := func(target ast.Expr) bool {
		name, _ := target.(*ast.Ident)
		return IsError(s.TypeOf(target)) && (isLiteral || v != nil || s.Defs[name] == nil)
	}
	for s.isInParentheses(e) {
		e = s.parents[e].(ast.Expr)
	}
	switch around := s.parents[e].(type) {
	case *ast.AssignStmt:
		// One call that has several results gives its error last.
		at := slices.Index(around.Rhs, e)
		return at >= 0 && len(around.Rhs) <= len(around.Lhs) && storesIn(around.Lhs[at+len(around.Lhs)-len(around.Rhs)])
	case *ast.ValueSpec:
		at := slices.Index(around.Values, e)
		return at >= 0 && at < len(around.Names) && storesIn(around.Names[at])
	case *ast.CompositeLit:
		return s.isErrorSlice(around) && slices.Contains(around.Elts, e)
	case *ast.CallExpr:
		at, name := slices.Index(around.Args, e), s.Standard(around)
		return !around.Ellipsis.IsValid() && (name == "errors.Join" && at >= 0 || name == "append" && at > 0 && s.isErrorSlice(around.Args[0]))
	}
	return false
}

func (s *Source) isErrorSlice(e ast.Expr) bool {
	slice, ok := s.TypeOf(e).Underlying().(*types.Slice)
	return ok && IsError(slice.Elem())
}
