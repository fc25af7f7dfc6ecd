package gosource

import (
	"go/ast"
	"go/token"
	"go/types"
	"strings"
)

// This file says what a piece of syntax names, what it's made of, and what's around it.

// Named returns the object that a name, a package's member or a method stands for, or nil.
func (s *Source) Named(e ast.Expr) types.Object {
	switch e := ast.Unparen(e).(type) {
	case *ast.Ident:
		return s.ObjectOf(e)
	case *ast.SelectorExpr:
		return s.Uses[e.Sel]
	}
	return nil
}

// Variable returns the local or package variable that an expression names, or nil.
func (s *Source) Variable(e ast.Expr) *types.Var {
	if v, ok := s.Named(e).(*types.Var); ok && !v.IsField() {
		return v
	}
	return nil
}

func IsBlank(e ast.Expr) bool {
	name, ok := e.(*ast.Ident)
	return ok && name.Name == "_"
}

func (s *Source) IsNil(e ast.Expr) bool {
	_, ok := s.Named(e).(*types.Nil)
	return ok
}

func isGlobal(object types.Object) bool {
	return object.Pkg() != nil && object.Parent() == object.Pkg().Scope()
}

// Callee returns the function or method that a call names, or nil if it calls a value.
func (s *Source) Callee(call *ast.CallExpr) *types.Func {
	name := ast.Unparen(call.Fun)
	switch instance := name.(type) {
	case *ast.IndexExpr:
		name = instance.X
	case *ast.IndexListExpr:
		name = instance.X
	}
	if fn, ok := s.Named(name).(*types.Func); ok {
		return fn.Origin()
	}
	return nil
}

// Standard returns a name such as "len" or "errors.New" for a call of a builtin or of a function
// that's understood, and otherwise "".
func (s *Source) Standard(call *ast.CallExpr) string {
	if builtin, ok := s.Named(call.Fun).(*types.Builtin); ok {
		return builtin.Name()
	}
	if fn := s.Callee(call); fn != nil && fn.Pkg() != nil && !strings.HasPrefix(fn.Pkg().Path(), "./") {
		return fn.Pkg().Name() + "." + fn.Name()
	}
	return ""
}

// Decl returns a function's declaration, or nil if its body isn't in the source.
func (s *Source) Decl(fn *types.Func) *ast.FuncDecl { return s.funcs[fn] }

// TypeOf is never nil. The type is invalid if it depends on something from outside, apart from a
// variable that has to hold an error, and a sum that has a text in it.
func (s *Source) TypeOf(e ast.Expr) types.Type {
	if t := s.Info.TypeOf(e); t != nil && !IsInvalid(t) {
		return t
	}
	if s.certainErrors[s.Variable(e)] {
		return ErrorType
	}
	if sum, ok := ast.Unparen(e).(*ast.BinaryExpr); ok && sum.Op == token.ADD && (IsText(s.TypeOf(sum.Y)) || IsText(s.TypeOf(sum.X))) {
		return types.Typ[types.String]
	}
	return types.Typ[types.Invalid]
}

// wholeName returns a name with its package and its parentheses, if it has them.
func (s *Source) wholeName(name *ast.Ident) (whole ast.Expr) {
	whole = name
	if selector, ok := s.parents[name].(*ast.SelectorExpr); ok && selector.Sel == name {
		whole = selector
	}
	for s.isInParentheses(whole) {
		whole = s.parents[whole].(ast.Expr)
	}
	return whole
}

func (s *Source) isInParentheses(e ast.Expr) bool {
	_, ok := s.parents[e].(*ast.ParenExpr)
	return ok
}

func isSelector(node ast.Node) bool {
	_, ok := node.(*ast.SelectorExpr)
	return ok
}

func (s *Source) functionAround(node ast.Node) ast.Node {
	for ; node != nil; node = s.parents[node] {
		switch node.(type) {
		case *ast.FuncLit, *ast.FuncDecl:
			return node
		}
	}
	return nil
}

func (s *Source) signatureAround(node ast.Node) (signature *types.Signature) {
	switch function := s.functionAround(node).(type) {
	case *ast.FuncLit:
		signature, _ = s.TypeOf(function).(*types.Signature)
	case *ast.FuncDecl:
		signature, _ = s.TypeOf(function.Name).(*types.Signature)
	}
	return signature
}

// Chained returns the operands of a run of one operator, such as a || b || c.
func Chained(e ast.Expr, operator token.Token) []ast.Expr {
	if pair, ok := e.(*ast.BinaryExpr); ok && pair.Op == operator {
		return append(Chained(pair.X, operator), pair.Y)
	}
	return []ast.Expr{e}
}

// Members returns the values in a literal, each after its key unless that's a field's name.
func (s *Source) Members(literal *ast.CompositeLit) (members []ast.Expr) {
	_, isStruct := s.TypeOf(literal).Underlying().(*types.Struct)
	for _, member := range literal.Elts {
		if pair, ok := member.(*ast.KeyValueExpr); !ok {
			members = append(members, member)
		} else if isStruct {
			members = append(members, pair.Value)
		} else {
			members = append(members, pair.Key, pair.Value)
		}
	}
	return members
}
