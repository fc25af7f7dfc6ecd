package gosource

import (
	"go/ast"
	"go/types"
	"slices"
)

// surveyTypeArguments records the types that each type parameter stands for.
func (s *Source) surveyTypeArguments() {
	for name, instance := range s.Instances {
		for i, parameter := range s.typeParameters(name) {
			s.typeArguments[parameter] = append(s.typeArguments[parameter], instance.TypeArgs.At(i))
		}
	}
	for node := range s.parents {
		// go/types records no instance that has a type from outside among its arguments.
		var generic ast.Expr
		var arguments []ast.Expr
		switch node := node.(type) {
		case *ast.IndexExpr:
			generic, arguments = node.X, []ast.Expr{node.Index}
		case *ast.IndexListExpr:
			generic, arguments = node.X, node.Indices
		}
		if generic != nil && IsInvalid(s.TypeOf(node.(ast.Expr))) {
			parameters := s.typeParameters(generic)
			for i := range min(len(parameters), len(arguments)) {
				s.typeArguments[parameters[i]] = append(s.typeArguments[parameters[i]], s.TypeOf(arguments[i]))
			}
		}
	}
	for fn := range s.funcs {
		// A method has its own names for its receiver's type parameters.
		for i := range fn.Signature().RecvTypeParams().Len() {
			if receiver, ok := pointee(fn.Signature().Recv().Type()).(*types.Named); ok && i < receiver.TypeParams().Len() {
				own := fn.Signature().RecvTypeParams().At(i)
				s.typeArguments[own] = append(s.typeArguments[own], receiver.TypeParams().At(i))
			}
		}
	}
}

// typeParameters returns those of the type or function that an expression names.
func (s *Source) typeParameters(name ast.Expr) []*types.TypeParam {
	if object := s.Named(name); object != nil {
		if generic, ok := object.Type().(interface{ TypeParams() *types.TypeParamList }); ok {
			return slices.Collect(generic.TypeParams().TypeParams())
		}
	}
	return nil
}

// mayBeByte reports whether a type is known to be a byte, or is a type parameter that stands for one
// anywhere in the source.
func (s *Source) mayBeByte(t types.Type) bool {
	seen := map[types.Type]bool{}
	var mayBe func(t types.Type) bool
	mayBe = func(t types.Type) bool {
		if parameter, ok := types.Unalias(t).(*types.TypeParam); ok && !seen[parameter] {
			seen[parameter] = true
			return slices.ContainsFunc(s.typeArguments[parameter], mayBe)
		}
		return isKind(t, types.Uint8)
	}
	return mayBe(t)
}
