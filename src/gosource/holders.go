package gosource

import (
	"go/ast"
	"go/types"
	"slices"
)

// A holder is a local variable with an error's struct in it or behind it, whose fields are set after
// it's made, as in `wrapped.Err = err`. What they're set to only ever matters to a message.

// HolderFields returns the fields that are set on a variable, and then its other texts. It returns
// none unless the variable is a holder.
func (s *Source) HolderFields(v *types.Var) []*types.Var {
	if fields, isKnown := s.holders[v]; isKnown || v == nil {
		return fields
	}
	s.holders[v] = nil // for a method that calls itself
	record, isStruct := pointee(v.Type()).Underlying().(*types.Struct)
	if !isStruct || !s.IsTracked(v) || !HasErrorMethod(types.NewPointer(pointee(v.Type()))) {
		return nil
	}
	var fields []*types.Var
	add := func(field *types.Var) {
		if field != nil && !slices.Contains(fields, field) {
			fields = append(fields, field)
		}
	}
	for _, use := range slices.SortedFunc(slices.Values(s.uses[v]), byPosition) {
		var e ast.Expr = use
		for isSelector(s.parents[e]) {
			e = s.parents[e].(ast.Expr)
		}
		switch around := s.parents[e].(type) {
		case *ast.AssignStmt:
			if _, field := s.FieldOf(e); slices.Contains(around.Lhs, e) {
				add(field)
			}
		case *ast.CallExpr:
			if holder, field, _ := s.Setting(around); holder == v {
				add(field)
			}
		}
	}
	for field := range record.Fields() {
		if fields != nil && IsText(field.Type()) {
			add(field.Origin())
		}
	}
	s.holders[v] = fields
	return fields
}

// FieldOf returns the variable that a run of selectors starts at, and the field that it ends at.
func (s *Source) FieldOf(e ast.Expr) (v, field *types.Var) {
	field, _ = s.Named(e).(*types.Var)
	if field == nil || !field.IsField() {
		return nil, nil
	}
	for isSelector(e) && s.Variable(e) == nil {
		e = e.(*ast.SelectorExpr).X
	}
	return s.Variable(e), field.Origin()
}

// Setting recognizes a call such as `wrapped.SetCause(err)` or `fill(wrapped, err)`, which sets an
// error field of its receiver or an argument. It returns that, the field and the error's variable,
// or else nils.
func (s *Source) Setting(call *ast.CallExpr) (holder, field *types.Var, err ast.Expr) {
	fn, operands := s.Callee(call), call.Args
	if s.funcs[fn] == nil {
		return nil, nil, nil
	}
	if method, ok := call.Fun.(*ast.SelectorExpr); ok && fn.Signature().Recv() != nil {
		operands = append([]ast.Expr{method.X}, operands...)
	}
	at := slices.IndexFunc(operands, func(e ast.Expr) bool {
		return s.Variable(e) != nil && IsError(s.TypeOf(e)) && types.IsInterface(s.TypeOf(e))
	})
	for i, parameter := range Parameters(fn.Signature()) {
		for _, field := range s.HolderFields(parameter) {
			if at >= 0 && i < len(operands) && IsPointer(parameter.Type()) && IsError(field.Type()) {
				return s.Variable(operands[i]), field, operands[at]
			}
		}
	}
	return nil, nil, nil
}

// GivenText returns the constant or the variable that a struct's literal has for a text field, or nil.
func (s *Source) GivenText(value ast.Expr, field *types.Var) ast.Expr {
	if address, ok := value.(*ast.UnaryExpr); ok {
		value = address.X
	}
	if literal, ok := value.(*ast.CompositeLit); ok && IsText(field.Type()) {
		for _, member := range literal.Elts {
			pair, ok := member.(*ast.KeyValueExpr)
			if ok && s.Named(pair.Key) == field && (s.Types[pair.Value].Value != nil || s.Variable(pair.Value) != nil) {
				return pair.Value
			}
		}
	}
	return nil
}

// ErrorText returns what a holder's Error method returns if it gets to its end, or nil.
func (s *Source) ErrorText(holder *types.Var) ast.Expr {
	method, _, _ := types.LookupFieldOrMethod(holder.Type(), true, nil, "Error")
	if fn, ok := method.(*types.Func); ok && s.funcs[fn.Origin()] != nil {
		for _, statement := range slices.Backward(s.funcs[fn.Origin()].Body.List) {
			if last, ok := statement.(*ast.ReturnStmt); ok && len(last.Results) == 1 {
				return last.Results[0]
			}
		}
	}
	return nil
}
