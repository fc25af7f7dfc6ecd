package gosource

import (
	"fmt"
	"go/ast"
	"go/types"
	"reflect"
	"slices"
	"strings"
)

// Validators returns the functions that get rules of their own, in source order. Some may stand in
// for variables. Each of the extra names has to match one.
func (s *Source) Validators(extraNames []string) ([]*types.Func, error) {
	var candidates []*types.Func
	chosen, unmatched := map[*types.Func]bool{}, slices.Clone(extraNames)
	for _, object := range s.functionsAndVariables() {
		full := s.Name(object)
		matches := func(name string) bool {
			return full == name || strings.HasSuffix(full, "."+name) || strings.HasSuffix(full, "/"+name)
		}
		isNamed := slices.ContainsFunc(extraNames, matches)
		if !isNamed && !strings.HasPrefix(object.Name(), "Validate") && !strings.HasPrefix(object.Name(), "validate") {
			continue
		}
		fn, _ := object.(*types.Func)
		if v, ok := object.(*types.Var); ok {
			fn = s.addStandIn(v)
		}
		if fn != nil {
			candidates, chosen[fn], unmatched = append(candidates, fn), isNamed, slices.DeleteFunc(unmatched, matches)
		}
	}
	if len(unmatched) > 0 {
		return nil, fmt.Errorf("there's no function named %s", unmatched[0])
	}

	reached := map[*types.Func][]*types.Func{}
	callers := map[*types.Func][]*types.Func{}
	for _, fn := range candidates {
		reached[fn] = reach(fn, s.namedCallees) // A call through an interface, or one that's guessed, gives no rules.
		for _, helper := range reached[fn][1:] {
			callers[helper] = append(callers[helper], fn)
		}
	}
	for _, fn := range candidates {
		// Functions that call each other aren't just helpers, or none of them might be listed.
		isHelper := slices.ContainsFunc(callers[fn], func(caller *types.Func) bool {
			return !slices.Contains(reached[fn], caller)
		})
		if _, form := Form(fn); !isHelper || fn.Exported() && form != nil {
			chosen[fn] = true
		}
	}
	return slices.DeleteFunc(candidates, func(fn *types.Func) bool { return !chosen[fn] }), nil
}

func (s *Source) functionsAndVariables() (all []types.Object) {
	for _, file := range s.Files {
		ast.Inspect(file, func(node ast.Node) bool {
			switch node := node.(type) {
			case *ast.FuncDecl:
				if fn, ok := s.Defs[node.Name].(*types.Func); ok && node.Body != nil {
					all = append(all, fn)
				}
				return false
			case *ast.Ident:
				if v, ok := s.Defs[node].(*types.Var); ok && isGlobal(v) {
					all = append(all, v)
				}
			}
			return true
		})
	}
	return all
}

// Form returns which of a validator's Parameters is the form, and its struct type. The type is nil
// unless there's one clear choice.
func Form(fn *types.Func) (position int, form *types.Named) {
	parameters := Parameters(fn.Signature())
	structAt := func(i int) *types.Named {
		if named, ok := pointee(parameters[i].Type()).(*types.Named); ok {
			if _, isStruct := named.Underlying().(*types.Struct); isStruct {
				return named
			}
		}
		return nil
	}
	signs := []func(i int, named *types.Named) bool{
		func(_ int, named *types.Named) bool {
			return strings.EqualFold(fn.Name(), "validate"+named.Obj().Name())
		},
		func(_ int, named *types.Named) bool { return hasJSONTags(named.Underlying().(*types.Struct)) },
		func(int, *types.Named) bool { return true },
	}
	for _, isSign := range signs {
		var matches []int
		for i := range parameters {
			if named := structAt(i); named != nil && isSign(i, named) {
				matches = append(matches, i)
			}
		}
		if len(matches) == 0 {
			continue
		}
		if len(matches) == 1 || fn.Signature().Recv() != nil && matches[0] == 0 && strings.EqualFold(fn.Name(), "validate") {
			return matches[0], structAt(matches[0])
		}
		break
	}
	return 0, nil
}

func hasJSONTags(record *types.Struct) bool {
	for i := range record.NumFields() {
		if _, ok := reflect.StructTag(record.Tag(i)).Lookup("json"); ok {
			return true
		}
	}
	return false
}
