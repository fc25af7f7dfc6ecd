package gosource

import (
	"go/ast"
	"go/types"
)

// A CallKind says how a call is to be read.
type CallKind int

const (
	OtherCall     CallKind = iota // of a helper, a function value or outside code
	Conversion                    // T(x)
	ClosureCall                   // of a Closure
	ChainedCall                   // f(g()), where g has several results
	IteratorCall                  // of maps.Keys, Values or All, where that can't lead to a change
	ErrorTextCall                 // err.Error()
	StandardCall                  // of what Standard has a name for
)

func (s *Source) KindOfCall(call *ast.CallExpr) CallKind {
	method, isSelected := call.Fun.(*ast.SelectorExpr)
	switch {
	case s.Types[call.Fun].IsType() && len(call.Args) == 1:
		return Conversion
	case s.Closure(s.Variable(call.Fun)) != nil:
		return ClosureCall
	case s.passesSeveral(call):
		return ChainedCall
	case s.iteratesCopies(call):
		return IteratorCall
	case isSelected && method.Sel.Name == "Error" && len(call.Args) == 0 && HasErrorMethod(s.TypeOf(method.X)):
		return ErrorTextCall
	case s.Standard(call) != "":
		return StandardCall
	}
	return OtherCall
}

// passesSeveral reports whether a call's arguments are another's results.
func (s *Source) passesSeveral(e *ast.CallExpr) (isSeveral bool) {
	if len(e.Args) == 1 {
		_, isSeveral = s.TypeOf(e.Args[0]).(*types.Tuple)
	}
	return isSeveral
}

// iteratesCopies reports whether a call is one of maps.Keys, Values or All, and nothing that it yields
// could be used to change the map. They're left undeclared, so what they yield has no type.
func (s *Source) iteratesCopies(call *ast.CallExpr) bool {
	member, _ := ast.Unparen(call.Fun).(*ast.SelectorExpr)
	if member == nil || len(call.Args) != 1 {
		return false
	}
	pkg, _ := s.Named(member.X).(*types.PkgName)
	of, _ := s.TypeOf(call.Args[0]).Underlying().(*types.Map)
	if pkg == nil || pkg.Imported().Path() != "maps" || of == nil || HoldsReferences(of.Key()) {
		return false
	}
	name := member.Sel.Name
	return name == "Keys" || (name == "Values" || name == "All") && !HoldsReferences(of.Elem())
}

// HasPlainArguments reports whether a call's receiver and arguments can be matched with its parameters.
func (s *Source) HasPlainArguments(e *ast.CallExpr) bool {
	signature, _ := s.TypeOf(e.Fun).(*types.Signature) // This has any type arguments filled in.
	selector, _ := ast.Unparen(e.Fun).(*ast.SelectorExpr)
	if signature == nil || signature.TypeParams().Len() > 0 || s.Selections[selector] != nil && s.Selections[selector].Kind() != types.MethodVal {
		return false
	}
	missing := signature.Params().Len() - len(e.Args)
	return !s.passesSeveral(e) && (missing <= 0 || missing == 1 && signature.Variadic())
}
