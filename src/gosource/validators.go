package gosource

import (
	"fmt"
	"go/ast"
	"go/types"
	"reflect"
	"slices"
	"strings"
)

// Validators returns the functions that get rules of their own, in source order. Each of the extra
// names has to match a function.
func (s *Source) Validators(extraNames []string) ([]*types.Func, error) {
	all := s.functions()
	chosen := map[*types.Func]bool{}
	for _, name := range extraNames {
		isFound := false
		for _, fn := range all {
			if full := s.Name(fn); full == name || strings.HasSuffix(full, "."+name) || strings.HasSuffix(full, "/"+name) {
				chosen[fn], isFound = true, true
			}
		}
		if !isFound {
			return nil, fmt.Errorf("there's no function named %s", name)
		}
	}

	var candidates []*types.Func
	for _, fn := range all {
		if chosen[fn] || strings.HasPrefix(fn.Name(), "Validate") || strings.HasPrefix(fn.Name(), "validate") {
			candidates = append(candidates, fn)
		}
	}
	reach := map[*types.Func][]*types.Func{}
	callers := map[*types.Func][]*types.Func{}
	for _, fn := range candidates {
		reach[fn] = s.reachBy(fn, s.itself) // A call through an interface isn't followed, so it gives no rules.
		for _, helper := range reach[fn][1:] {
			callers[helper] = append(callers[helper], fn)
		}
	}
	for _, fn := range candidates {
		// Functions that call each other aren't just helpers, or none of them might be listed.
		isHelper := slices.ContainsFunc(callers[fn], func(caller *types.Func) bool {
			return !slices.Contains(reach[fn], caller)
		})
		if _, form := Form(fn); !isHelper || fn.Exported() && form != nil {
			chosen[fn] = true
		}
	}
	return slices.DeleteFunc(candidates, func(fn *types.Func) bool { return !chosen[fn] }), nil
}

func (s *Source) functions() (all []*types.Func) {
	for _, file := range s.Files {
		for _, decl := range file.Decls {
			if decl, ok := decl.(*ast.FuncDecl); ok && decl.Body != nil {
				if fn, ok := s.Defs[decl.Name].(*types.Func); ok {
					all = append(all, fn)
				}
			}
		}
	}
	return all
}

// Parameters returns a function's receiver, if it has one, and then its parameters.
func Parameters(signature *types.Signature) (all []*types.Var) {
	if signature.Recv() != nil {
		all = append(all, signature.Recv())
	}
	return slices.AppendSeq(all, signature.Params().Variables())
}

// Form returns which of a validator's Parameters is the form, and its struct type. The type is nil
// unless there's one clear choice.
func Form(fn *types.Func) (position int, form *types.Named) {
	parameters := Parameters(fn.Signature())
	structAt := func(i int) *types.Named {
		if named, ok := pointee(parameters[i].Type()).(*types.Named); ok {
			if _, isStruct := named.Underlying().(*types.Struct); isStruct {
				return named
			}
		}
		return nil
	}
	signs := []func(i int, named *types.Named) bool{
		func(_ int, named *types.Named) bool {
			return strings.EqualFold(fn.Name(), "validate"+named.Obj().Name())
		},
		func(_ int, named *types.Named) bool { return hasJSONTags(named.Underlying().(*types.Struct)) },
		func(int, *types.Named) bool { return true },
	}
	for _, isSign := range signs {
		var matches []int
		for i := range parameters {
			if named := structAt(i); named != nil && isSign(i, named) {
				matches = append(matches, i)
			}
		}
		if len(matches) == 0 {
			continue
		}
		if len(matches) == 1 || fn.Signature().Recv() != nil && matches[0] == 0 && strings.EqualFold(fn.Name(), "validate") {
			return matches[0], structAt(matches[0])
		}
		break
	}
	return 0, nil
}

func hasJSONTags(record *types.Struct) bool {
	for i := range record.NumFields() {
		if _, ok := reflect.StructTag(record.Tag(i)).Lookup("json"); ok {
			return true
		}
	}
	return false
}
