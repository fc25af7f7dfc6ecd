package gosource

import (
	"go/ast"
	"go/types"
	"path"
	"slices"
)

// go/types gives no type to a value that involves outside code, such as an item of
// slices.Concat(a, b). This file guesses what it is, from where it came from and where it goes. A
// guess may be wrong, so it only finds rejections to list, and no rule may rest on one.

// surveyUntyped notes where each value comes from, and returns those that are used as errors.
func (s *Source) surveyUntyped() (usedAsErrors []ast.Expr) {
	for _, file := range s.Files {
		for node := range ast.Preorder(file) {
			s.noteDefinition(node)
			s.eachGiven(node, func(v *types.Var, value ast.Expr, isLast bool) {
				s.given[v.Origin()] = append(s.given[v.Origin()], value)
				if isLast && IsError(v.Type()) {
					usedAsErrors = append(usedAsErrors, value)
				}
			})
			usedAsErrors = append(usedAsErrors, s.errorsIn(node)...)
		}
	}
	return usedAsErrors
}

func (s *Source) noteDefinition(node ast.Node) {
	var names []*ast.Ident
	var written ast.Expr
	switch node := node.(type) {
	case *ast.Field:
		names, written = node.Names, node.Type
	case *ast.ValueSpec:
		names, written = node.Names, node.Type
	case *ast.TypeSpec:
		names, written = []*ast.Ident{node.Name}, node.Type
	case *ast.FuncDecl:
		names, written = []*ast.Ident{node.Name}, node.Type
	case *ast.CaseClause:
		if v := s.Implicits[node]; v != nil && len(node.List) == 1 {
			s.definitions[v] = node.List[0]
		}
	}
	for _, name := range names {
		s.definitions[s.Defs[name]] = written
	}
}

// eachGiven visits what a node sets. isLast is false for all but the last of one value's parts.
func (s *Source) eachGiven(node ast.Node, visit func(v *types.Var, value ast.Expr, isLast bool)) {
	var targets []*types.Var
	var values []ast.Expr
	add := func(names ...ast.Expr) {
		for _, name := range names {
			v, _ := s.Named(name).(*types.Var)
			targets = append(targets, v)
		}
	}
	switch node := node.(type) {
	case *ast.AssignStmt:
		add(node.Lhs...)
		values = node.Rhs
	case *ast.ValueSpec:
		for _, name := range node.Names {
			add(name)
		}
		values = node.Values
	case *ast.RangeStmt:
		add(node.Key, node.Value)
		values = []ast.Expr{node.X}
	case *ast.KeyValueExpr:
		add(node.Key)
		values = []ast.Expr{node.Value}
	case *ast.ReturnStmt:
		if signature := s.signatureAround(node); signature != nil {
			targets, values = slices.Collect(signature.Results().Variables()), node.Results
		}
	case *ast.CallExpr:
		if signature, ok := s.TypeOf(node.Fun).Underlying().(*types.Signature); ok && signature.Params().Len() > 0 {
			for i := range node.Args {
				targets = append(targets, signature.Params().At(min(i, signature.Params().Len()-1)))
			}
			values = node.Args
		}
	}
	for i, v := range targets {
		if v != nil && len(values) > 0 {
			visit(v, values[min(i, len(values)-1)], len(values) == len(targets) || i == len(targets)-1)
		}
	}
}

// GuessedMethods returns those in the source that a selector may name, if go/types didn't resolve it.
func (s *Source) GuessedMethods(e ast.Expr) (found []*types.Func) {
	if selector, ok := ast.Unparen(e).(*ast.SelectorExpr); ok && s.Uses[selector.Sel] == nil && s.methods[selector.Sel.Name] != nil {
		for _, member := range s.members(selector) {
			if method, ok := member.(*types.Func); ok && !slices.Contains(found, method.Origin()) {
				found = append(found, method.Origin())
			}
		}
	}
	return found
}

// members returns what a selector that go/types didn't resolve may stand for.
func (s *Source) members(e *ast.SelectorExpr) (found []types.Object) {
	if imported, ok := s.Named(e.X).(*types.PkgName); ok {
		if member := imported.Imported().Scope().Lookup(e.Sel.Name); member != nil {
			found = append(found, member)
		}
		return found
	}
	pkg := s.packages[path.Dir(s.Position(e.Pos()).Filename)]
	for _, t := range s.guessTypes(e.X) {
		if member, _, _ := types.LookupFieldOrMethod(t, true, pkg, e.Sel.Name); member != nil {
			found = append(found, member)
		}
	}
	if found == nil && !e.Sel.IsExported() { // Then it has to be one of this package's.
		for _, method := range s.methods[e.Sel.Name] {
			if method.Pkg() == pkg {
				found = append(found, method)
			}
		}
	}
	return found
}

// remembered works an answer out once. What depends on itself gets the part that's known so far.
func (s *Source) remembered(key any, find func(add func(...types.Type))) []types.Type {
	if _, isStarted := s.guessedTypes[key]; !isStarted {
		s.guessedTypes[key] = nil
		find(func(found ...types.Type) {
			for _, t := range found {
				if !slices.Contains(s.guessedTypes[key], t) {
					s.guessedTypes[key] = append(s.guessedTypes[key], t)
				}
			}
		})
	}
	return s.guessedTypes[key]
}

// guessTypes returns the types that a value or a type may be, or may have as its items or results.
// Outside code doesn't know the source's types, so it can only give back those that it was given.
func (s *Source) guessTypes(e ast.Expr) []types.Type {
	return s.remembered(e, func(add func(...types.Type)) {
		if add(s.typesWithin(s.TypeOf(e))...); e == nil || isWhole(s.TypeOf(e)) {
			return
		}
		if object := s.Named(e); object != nil {
			add(s.guessObjectTypes(object)...)
		} else if selector, ok := e.(*ast.SelectorExpr); ok {
			add(s.guessMemberTypes(selector)...)
		}
		for _, part := range s.madeFrom(e) {
			add(s.guessTypes(part)...)
		}
	})
}

func (s *Source) guessMemberTypes(e *ast.SelectorExpr) (found []types.Type) {
	members := s.members(e)
	for _, member := range members {
		found = append(found, s.guessObjectTypes(member)...)
	}
	if members == nil || slices.ContainsFunc(found, IsTypeParameter) { // It may give a type argument.
		own := pointee(s.TypeOf(e.X))
		found = append(found, slices.DeleteFunc(slices.Clone(s.guessTypes(e.X)), func(t types.Type) bool { return t == own })...)
	}
	return found
}

// madeFrom returns the parts of an expression that decide its type.
func (s *Source) madeFrom(e ast.Expr) (parts []ast.Expr) {
	switch e := e.(type) {
	case *ast.Ident, *ast.SelectorExpr, *ast.StructType:
	case *ast.TypeAssertExpr:
		parts = append(parts, e.Type)
	case *ast.CallExpr:
		if parts = append(parts, e.Fun); s.mayBeGeneric(e.Fun) {
			parts = append(parts, e.Args...)
		}
	case *ast.FuncType:
		for i := 0; e.Results != nil && i < len(e.Results.List); i++ {
			parts = append(parts, e.Results.List[i].Type)
		}
	default:
		ast.Inspect(e, func(node ast.Node) bool {
			index, _ := e.(*ast.IndexExpr)
			if part, ok := node.(ast.Expr); ok && part != e && (index == nil || part == index.X || !s.Types[part].IsValue()) {
				parts = append(parts, part)
			}
			return node == e
		})
	}
	return parts
}

// mayBeGeneric reports whether the type of a function's result may depend on its arguments.
func (s *Source) mayBeGeneric(function ast.Expr) bool {
	switch function := ast.Unparen(function).(type) {
	case *ast.IndexExpr:
		return s.mayBeGeneric(function.X)
	case *ast.IndexListExpr:
		return s.mayBeGeneric(function.X)
	case *ast.SelectorExpr:
		if s.isFromOutside(function.Sel) {
			return true
		}
	case *ast.Ident:
		if s.isFromOutside(function) {
			return true
		}
	}
	switch object := s.Named(function).(type) {
	case *types.Builtin:
		return true
	case *types.Func:
		return object.Signature().TypeParams().Len() > 0
	}
	return false
}

func (s *Source) guessObjectTypes(object types.Object) []types.Type {
	return s.remembered(object, func(add func(...types.Type)) {
		if add(s.typesWithin(object.Type())...); isWhole(object.Type()) {
			return
		}
		v, _ := object.(*types.Var)
		if fn, ok := object.(*types.Func); ok {
			object = fn.Origin()
		} else if v != nil {
			object, v = v.Origin(), v.Origin()
		}
		written := s.definitions[object]
		add(s.guessTypes(written)...)
		for _, value := range s.given[v] {
			// A type that's written from outside only has the source's methods as an interface.
			if call, isCall := value.(*ast.CallExpr); written == nil || !isCall || !s.mayBeGeneric(call.Fun) {
				add(s.guessTypes(value)...)
			}
		}
		if signature, ok := object.Type().(*types.Signature); ok {
			for result := range signature.Results().Variables() {
				add(s.guessObjectTypes(result)...)
			}
		}
	})
}

// typesWithin adds the items of each named type, and what it embeds that go/types can't see into.
func (s *Source) typesWithin(t types.Type) []types.Type {
	return s.remembered(t, func(add func(...types.Type)) {
		for _, part := range slices.DeleteFunc(partsOf(t), func(part types.Type) bool { return part == types.Typ[types.Invalid] }) {
			add(part)
			if named, ok := part.(*types.Named); ok {
				if add(s.typesWithin(named.Underlying())...); !isWhole(named.Underlying()) {
					add(s.guessTypes(s.definitions[named.Obj()])...)
				}
			} else if record, ok := part.(*types.Struct); ok {
				for field := range record.Fields() {
					if field.Embedded() && !isWhole(field.Type()) {
						add(s.guessTypes(s.embeddedType(field))...)
					}
				}
			}
		}
	})
}

func (s *Source) embeddedType(field *types.Var) ast.Expr {
	for node := ast.Node(s.declared[field.Origin()]); node != nil; node = s.parents[node] {
		if declaration, ok := node.(*ast.Field); ok {
			return declaration.Type
		}
	}
	return nil
}

// partsOf takes a type apart into its items, its results and what it yields.
func partsOf(t types.Type) (parts []types.Type) {
	switch t := types.Unalias(t).(type) {
	case *types.Map:
		return append(partsOf(t.Key()), partsOf(t.Elem())...)
	case interface{ Elem() types.Type }:
		return partsOf(t.Elem())
	case *types.Tuple:
		for v := range t.Variables() {
			parts = append(parts, partsOf(v.Type())...)
		}
		return parts
	case *types.Signature:
		for v := range t.Params().Variables() {
			if yield, ok := v.Type().(*types.Signature); ok {
				parts = append(parts, partsOf(yield.Params())...)
			}
		}
		return append(parts, partsOf(t.Results())...)
	default:
		return []types.Type{t}
	}
}

func isWhole(t types.Type) bool { return !slices.ContainsFunc(partsOf(t), IsInvalid) }
