package gosource

import (
	"go/ast"
	"go/types"
	"slices"
)

// surveyTypeArguments records the types that each type parameter stands for.
func (s *Source) surveyTypeArguments() {
	s.typeArguments = map[*types.TypeParam][]types.Type{}
	for name, instance := range s.Instances {
		for i, parameter := range s.typeParameters(name) {
			s.typeArguments[parameter] = append(s.typeArguments[parameter], instance.TypeArgs.At(i))
		}
	}
	for node := range s.parents {
		// go/types records no instance that has a type from outside among its arguments.
		var generic ast.Expr
		switch node := node.(type) {
		case *ast.IndexExpr:
			generic = node.X
		case *ast.IndexListExpr:
			generic = node.X
		}
		if generic != nil && IsInvalid(s.TypeOf(node.(ast.Expr))) {
			for _, parameter := range s.typeParameters(generic) {
				s.typeArguments[parameter] = append(s.typeArguments[parameter], types.Typ[types.Invalid])
			}
		}
	}
	for fn := range s.funcs {
		// A method has its own names for its receiver's type parameters.
		for i := range fn.Signature().RecvTypeParams().Len() {
			if receiver, ok := pointee(fn.Signature().Recv().Type()).(*types.Named); ok && i < receiver.TypeParams().Len() {
				own := fn.Signature().RecvTypeParams().At(i)
				s.typeArguments[own] = append(s.typeArguments[own], receiver.TypeParams().At(i))
			}
		}
	}
}

// typeParameters returns those of the type or function that an expression names.
func (s *Source) typeParameters(name ast.Expr) []*types.TypeParam {
	if object := s.Named(name); object != nil {
		if generic, ok := object.Type().(interface{ TypeParams() *types.TypeParamList }); ok {
			return slices.Collect(generic.TypeParams().TypeParams())
		}
	}
	return nil
}

// MayBeByte reports whether a type is a byte, is from outside, or is a type parameter that stands
// for one of those anywhere in the source.
func (s *Source) MayBeByte(t types.Type) bool {
	seen := map[types.Type]bool{}
	var mayBe func(t types.Type) bool
	mayBe = func(t types.Type) bool {
		if parameter, ok := types.Unalias(t).(*types.TypeParam); ok && !seen[parameter] {
			seen[parameter] = true
			return slices.ContainsFunc(s.typeArguments[parameter], mayBe)
		}
		basic, ok := t.Underlying().(*types.Basic)
		return ok && (basic.Kind() == types.Uint8 || basic.Kind() == types.Invalid)
	}
	return mayBe(t)
}
