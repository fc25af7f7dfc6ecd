package gosource

import (
	"go/ast"
	"go/token"
	"go/types"
	"slices"
)

func (s *Source) surveyVariables() {
	for name, object := range s.Defs {
		if v, ok := object.(*types.Var); ok {
			s.declared[v] = name
		}
	}
	for node := range s.parents {
		switch node := node.(type) {
		case *ast.Ident:
			if v, ok := s.Uses[node].(*types.Var); ok {
				s.uses[v] = append(s.uses[v], node)
			} else if s.isFromOutside(node) {
				s.unresolved[node.Name] = true
			}
		case *ast.AssignStmt:
			for _, target := range node.Lhs {
				s.markAssigned(target)
			}
		case *ast.IncDecStmt:
			s.markAssigned(node.X)
		case *ast.RangeStmt:
			s.markAssigned(node.Key)
			s.markAssigned(node.Value)
		case *ast.UnaryExpr:
			if w := s.wrappingAt(node); w != nil && w.Target == node.X {
				s.markAssigned(node.X)
			} else if node.Op == token.AND {
				s.markAddressed(node.X)
			}
		case *ast.SliceExpr:
			if _, isArray := s.TypeOf(node.X).Underlying().(*types.Array); isArray {
				s.markAddressed(node.X)
			}
		case *ast.SelectorExpr:
			// A member that didn't resolve may be a pointer's method too.
			member, of := s.Uses[node.Sel], s.TypeOf(node.X)
			if (member == nil || hasPointerReceiver(member)) && !IsPointer(of) && !IsError(of) {
				s.markAddressed(node.X)
			}
		}
	}
	s.surveyClosures()
	for v, name := range s.declared {
		s.captured[v] = slices.ContainsFunc(s.uses[v], func(use *ast.Ident) bool {
			return s.functionAround(use) != s.functionAround(name) && !s.isHandedOver(v, use)
		})
	}
}

// isFromOutside reports whether a name may be that of an outside package's member. The package may
// be imported with a dot, or have another name than was guessed from its path.
func (s *Source) isFromOutside(name *ast.Ident) bool {
	if s.ObjectOf(name) != nil {
		return false
	}
	switch around := s.parents[name].(type) {
	case *ast.SelectorExpr:
		qualifier, isName := around.X.(*ast.Ident)
		_, isPackage := s.Uses[qualifier].(*types.PkgName)
		return isPackage || isName && s.Uses[qualifier] == nil
	case *ast.KeyValueExpr:
		return around.Key != name
	}
	return true
}

// container returns what an expression is a field or an element of, or nil.
func (s *Source) container(e ast.Expr) ast.Expr {
	switch e := ast.Unparen(e).(type) {
	case *ast.SelectorExpr:
		if s.Variable(e) == nil {
			return e.X
		}
	case *ast.IndexExpr:
		return e.X
	}
	return nil
}

func (s *Source) markWritten(e ast.Expr) {
	for ; e != nil; e = s.container(e) {
		s.written[ast.Unparen(e)] = true
	}
}

func (s *Source) markAssigned(e ast.Expr) {
	s.markWritten(e)
	if name, ok := e.(*ast.Ident); ok && s.Defs[name] != nil {
		return
	}
	if v := s.Variable(e); v != nil {
		s.assigned[v] = true
	}
}

func (s *Source) markAddressed(e ast.Expr) {
	s.markWritten(e)
	for outer := s.container(e); outer != nil; e, outer = outer, s.container(outer) {
		switch s.TypeOf(outer).Underlying().(type) {
		case *types.Pointer, *types.Slice, *types.Map:
			return // The address isn't inside the variable.
		}
	}
	if v := s.Variable(e); v != nil {
		s.addressed[v] = true
	}
}

// IsTracked reports whether a local variable only gets a new value from plain assignments in its own
// function. A struct that's never assigned may have its address taken, since a change through that
// address counts as a change to the part of the form that the struct stands for. A time
// stands for no part, as it's read when it's copied.
func (s *Source) IsTracked(v *types.Var) bool {
	if isGlobal(v) || s.declared[v] == nil {
		return false
	}
	if _, isStruct := v.Type().Underlying().(*types.Struct); s.addressed[v] && (!isStruct || s.assigned[v] || s.mayHoldTime(v.Type())) {
		return false
	}
	return !s.assigned[v] || !s.captured[v]
}

// Captured returns each use, inside a function literal, of a local variable from outside it.
func (s *Source) Captured(literal *ast.FuncLit) (names []ast.Expr) {
	ast.Inspect(literal, func(node ast.Node) bool {
		if name, ok := node.(*ast.Ident); ok {
			if v := s.Variable(name); v != nil && !isGlobal(v) && (v.Pos() < literal.Pos() || v.Pos() >= literal.End()) {
				names = append(names, name)
			}
		}
		return true
	})
	return names
}

// TypeError returns a function's first type error, apart from those that only come of not knowing
// the members of an outside package or type.
func (s *Source) TypeError(decl ast.Node) string {
	members := map[token.Pos]bool{}
	ast.Inspect(decl, func(node ast.Node) bool {
		if selector, ok := node.(*ast.SelectorExpr); ok {
			members[selector.Sel.Pos()] = true
		}
		return true
	})
	for _, err := range s.errors {
		if decl.Pos() <= err.Pos && err.Pos < decl.End() && !err.Soft && !members[err.Pos] {
			return err.Msg
		}
	}
	for _, name := range s.skipped {
		if decl.Pos() <= name.Pos() && name.Pos() < decl.End() {
			return "couldn't check the use of " + name.Name
		}
	}
	return ""
}
