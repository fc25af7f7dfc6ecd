package gosource

import (
	"go/ast"
	"go/types"
	"slices"
)

// A package variable may be a validator. A function then stands in for it, whose body has each value
// that the variable is given. That body is searched like any other, but never followed.

// addStandIn returns nil if the variable isn't known to be of a function type.
func (s *Source) addStandIn(v *types.Var) *types.Func {
	values := s.valuesOf(v)
	signature := s.signatureOf(v, values)
	if signature == nil {
		return nil
	}
	body := &ast.BlockStmt{}
	for _, value := range values {
		body.List = append(body.List, &ast.ExprStmt{X: value})
	}
	fn := types.NewFunc(v.Pos(), v.Pkg(), v.Name(), signature)
	s.funcs[fn] = &ast.FuncDecl{Name: s.declared[v], Type: &ast.FuncType{Func: v.Pos()}, Body: body}
	s.standIns[v] = fn
	return fn
}

// IsStandIn reports whether a function stands in for a variable.
func (s *Source) IsStandIn(fn *types.Func) bool { return s.Variable(s.funcs[fn].Name) != nil }

// valuesOf returns what a variable is declared with or assigned, in source order. A call that has
// several results counts for each of its variables.
func (s *Source) valuesOf(v *types.Var) (values []ast.Expr) {
	add := func(given []ast.Expr, at int) {
		if at >= 0 && len(given) > 0 {
			values = append(values, given[min(at, len(given)-1)])
		}
	}
	spec := s.parents[s.declared[v]].(*ast.ValueSpec)
	add(spec.Values, slices.Index(spec.Names, s.declared[v]))
	for _, name := range s.uses[v] {
		use := s.wholeName(name)
		if assign, ok := s.parents[use].(*ast.AssignStmt); ok {
			add(assign.Rhs, slices.Index(assign.Lhs, use))
		}
	}
	slices.SortFunc(values, byPosition)
	return values
}

// signatureOf takes a type from outside to be a function's if the variable is given one, or is called.
func (s *Source) signatureOf(v *types.Var, values []ast.Expr) *types.Signature {
	if signature, ok := v.Type().Underlying().(*types.Signature); ok || !IsInvalid(v.Type()) {
		return signature
	}
	for _, value := range values {
		if signature, ok := s.TypeOf(value).Underlying().(*types.Signature); ok {
			return signature
		}
	}
	for _, name := range s.uses[v] {
		if call, ok := s.parents[s.wholeName(name)].(*ast.CallExpr); ok && s.Variable(call.Fun) == v {
			results := types.NewTuple(types.NewParam(v.Pos(), v.Pkg(), "", ErrorType))
			return types.NewSignatureType(nil, nil, nil, nil, results, false)
		}
	}
	return nil
}
