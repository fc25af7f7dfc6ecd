package gosource

import (
	"go/ast"
	"go/types"
	"slices"
)

// Reach returns a function, and then every function in the source that it may call, however
// indirectly.
func (s *Source) Reach(start *types.Func) []*types.Func { return reach(start, s.possibleCallees) }

func reach(start *types.Func, callees func(*types.Func) []*types.Func) []*types.Func {
	reached := []*types.Func{start}
	seen := map[*types.Func]bool{start: true}
	for i := 0; i < len(reached); i++ {
		for _, fn := range callees(reached[i]) {
			if !seen[fn] {
				seen[fn] = true
				reached = append(reached, fn)
			}
		}
	}
	return reached
}

// namedCallees returns the functions in the source that a function names for certain.
func (s *Source) namedCallees(caller *types.Func) []*types.Func {
	return s.withBodies(s.referencesIn(caller).named)
}

// possibleCallees also takes an interface's method for each that implements it, and a method of a
// value that has no type for each that it's guessed to be.
func (s *Source) possibleCallees(caller *types.Func) (all []*types.Func) {
	found := s.referencesIn(caller)
	for _, fn := range slices.Concat(found.named, found.guessed) {
		all = append(all, s.implementations(fn)...)
	}
	return all
}

func (s *Source) withBodies(all []*types.Func) []*types.Func {
	return slices.DeleteFunc(slices.Clone(all), func(fn *types.Func) bool { return s.funcs[fn] == nil })
}

// references are the functions that one function mentions, whether or not it calls them.
type references struct {
	named   []*types.Func
	guessed []*types.Func // the methods that its selectors may name, where go/types didn't resolve them
}

func (s *Source) referencesIn(caller *types.Func) references {
	found, isKnown := s.references[caller]
	if !isKnown {
		s.walk(caller, func(node ast.Node, _ bool) {
			name, _ := node.(*ast.Ident)
			if named, ok := s.Uses[name].(*types.Func); ok {
				found.named = append(found.named, named.Origin())
			} else if v, ok := s.Uses[name].(*types.Var); ok && s.standIns[v] != nil {
				found.named = append(found.named, s.standIns[v])
			} else if selector, ok := node.(*ast.SelectorExpr); ok {
				found.guessed = append(found.guessed, s.GuessedMethods(selector)...)
			}
		})
		s.references[caller] = found
	}
	return found
}

// walk visits a function, and the initial values of the package variables that it names, which may
// hold functions too. Of those values, isCode is only true inside function literals.
func (s *Source) walk(fn *types.Func, visit func(node ast.Node, isCode bool)) {
	seen := map[*types.Var]bool{}
	var enter func(root ast.Node, isCode bool)
	enter = func(root ast.Node, isCode bool) {
		ast.Inspect(root, func(node ast.Node) bool {
			switch node := node.(type) {
			case nil:
				return false
			case *ast.FuncLit:
				enter(node.Body, true)
				return false
			case *ast.Ident:
				if v, ok := s.Uses[node].(*types.Var); ok && s.initial[v] != nil && !seen[v] {
					seen[v] = true
					enter(s.initial[v], false)
				}
			}
			visit(node, isCode)
			return true
		})
	}
	enter(s.funcs[fn].Body, true)
}
