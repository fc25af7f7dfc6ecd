package gosource

import (
	"go/ast"
	"go/token"
	"go/types"
	"slices"
)

// A Wrapper is a function that looks as if it only wraps an error. One that does so in place, through
// a pointer or a captured variable, can be followed as if it took that error and returned it.
type Wrapper struct {
	Node       ast.Node // its declaration or literal
	Body       *ast.BlockStmt
	Parameters []*types.Var // its own, with any receiver first
	Captured   []*types.Var
	Results    *types.Tuple
	Error      *types.Var // the variable or the pointer that it updates, or nil if it returns its error
}

// A Wrapping is a call of a Wrapper that works in place.
type Wrapping struct {
	*Wrapper
	Target    ast.Expr // the caller's variable that's updated
	IsPointer bool     // Target only points to that
}

// Wrapping returns nil unless the call is one.
func (s *Source) Wrapping(call *ast.CallExpr) *Wrapping {
	found, isKnown := s.wrappings[call]
	if !isKnown {
		s.wrappings[call] = nil // for a function that calls itself
		found = s.findWrapping(call)
		s.wrappings[call] = found
	}
	return found
}

func (s *Source) findWrapping(call *ast.CallExpr) *Wrapping {
	_, isStatement := s.parents[call].(*ast.ExprStmt)
	_, isDeferred := s.parents[call].(*ast.DeferStmt)
	w, signature := s.called(call)
	if w == nil || !isStatement && !isDeferred || signature.Results().Len() > 0 {
		return nil
	}
	found := &Wrapping{Wrapper: w}
	if at := slices.IndexFunc(slices.Collect(signature.Params().Variables()), isErrorPointer); at >= 0 && at < len(call.Args) {
		w.Error, found.Target, found.IsPointer = signature.Params().At(at), call.Args[at], true
		if address, ok := found.Target.(*ast.UnaryExpr); ok && address.Op == token.AND {
			found.Target, found.IsPointer = address.X, false
		}
	} else if result := s.resultAround(call); isDeferred && slices.Contains(w.Captured, result) {
		w.Error, found.Target = result, s.declared[result]
	}
	v := s.Variable(found.Target)
	hasTwoNames := v != w.Error && slices.Contains(w.Captured, v)
	if v == nil || isGlobal(v) || hasTwoNames || isDeferred && v != s.resultAround(call) || !s.onlyWraps(w) {
		return nil
	}
	return found
}

// called returns the function that a call names or spells out, as a Wrapper that's yet to be checked.
func (s *Source) called(call *ast.CallExpr) (*Wrapper, *types.Signature) {
	if fn := s.Callee(call); s.funcs[fn] != nil {
		return &Wrapper{Node: s.funcs[fn], Body: s.funcs[fn].Body, Parameters: Parameters(fn.Signature())}, fn.Signature()
	}
	return s.spelledOut(ast.Unparen(call.Fun))
}

func (s *Source) spelledOut(function ast.Expr) (*Wrapper, *types.Signature) {
	literal, _ := function.(*ast.FuncLit)
	signature, _ := s.TypeOf(function).(*types.Signature)
	if literal == nil || signature == nil {
		return nil, nil
	}
	w := &Wrapper{Node: literal, Body: literal.Body, Parameters: Parameters(signature), Results: signature.Results()}
	for _, name := range s.Captured(literal) {
		if !slices.Contains(w.Captured, s.Variable(name)) {
			w.Captured = append(w.Captured, s.Variable(name))
		}
	}
	return w, signature
}

// Closure returns the wrapper that a local variable is declared with, if that takes an error and
// returns one, and the variable is only ever called by its own function, there and then.
func (s *Source) Closure(v *types.Var) *Wrapper { return s.closures[v] }

func (s *Source) surveyClosures() {
	for v, name := range s.declared {
		literal := s.literalOf(name)
		if literal == nil || isGlobal(v) {
			continue
		}
		w, signature := s.spelledOut(literal)
		takesError := w != nil && slices.ContainsFunc(w.Parameters, func(p *types.Var) bool { return IsError(p.Type()) })
		if takesError && w.Results.Len() == 1 && ReturnsError(signature) && s.onlyWraps(w) && s.isOnlyCalled(v) {
			s.closures[v], s.isClosure[literal] = w, true
		}
	}
}

// literalOf returns the function literal of `name := func…` or `var name = func…`, or nil.
func (s *Source) literalOf(name *ast.Ident) (literal *ast.FuncLit) {
	switch around := s.parents[name].(type) {
	case *ast.AssignStmt:
		if _, isInFor := s.parents[around].(*ast.ForStmt); len(around.Lhs) == 1 && !isInFor {
			literal, _ = around.Rhs[0].(*ast.FuncLit)
		}
	case *ast.ValueSpec:
		if len(around.Values) == 1 && around.Type == nil {
			literal, _ = around.Values[0].(*ast.FuncLit)
		}
	}
	return literal
}

func (s *Source) isOnlyCalled(v *types.Var) bool {
	for _, use := range s.uses[v] {
		call, _ := s.parents[use].(*ast.CallExpr)
		_, isInGo := s.parents[call].(*ast.GoStmt)
		if call == nil || call.Fun != use || isInGo || s.functionAround(use) != s.functionAround(s.declared[v]) {
			return false
		}
	}
	return true
}

// IsClosure reports whether a function literal is that of a Closure.
func (s *Source) IsClosure(literal ast.Node) bool { return s.isClosure[literal] }

func isErrorPointer(v *types.Var) bool {
	return v != nil && types.Identical(v.Type(), types.NewPointer(ErrorType))
}

// resultAround returns the error that the declared function around a node returns, or nil.
func (s *Source) resultAround(node ast.Node) *types.Var {
	signature := s.signatureAround(node)
	if _, isDeclared := s.functionAround(node).(*ast.FuncDecl); !isDeclared || !ReturnsError(signature) {
		return nil
	}
	return signature.Results().At(signature.Results().Len() - 1)
}

// IsErrorOf reports whether an expression is the error that a wrapper updates.
func (s *Source) IsErrorOf(w *Wrapper, e ast.Expr) bool {
	if star, ok := ast.Unparen(e).(*ast.StarExpr); ok {
		return s.IsPointerOf(w, star.X)
	}
	return w != nil && w.Error != nil && s.Variable(e) == w.Error && !isErrorPointer(w.Error)
}

// IsPointerOf reports whether an expression is the pointer through which a wrapper updates its error.
func (s *Source) IsPointerOf(w *Wrapper, e ast.Expr) bool {
	return w != nil && s.Variable(e) == w.Error && isErrorPointer(w.Error)
}

// DefersWrapper reports whether a declared function's body does.
func (s *Source) DefersWrapper(body *ast.BlockStmt) bool {
	for node := range ast.Preorder(body) {
		if deferred, ok := node.(*ast.DeferStmt); ok && s.Wrapping(deferred.Call) != nil {
			return true
		}
	}
	return false
}

// onlyWraps reports whether a function does nothing but set its own variables, and set its error to
// something that's made from those or from itself. That may still be nil, or another error.
func (s *Source) onlyWraps(w *Wrapper) bool {
	isOwn := func(v *types.Var) bool { return v != nil && w.Body.Pos() <= v.Pos() && v.Pos() < w.Body.End() }
	isPlain, updates := true, w.Error == nil
	ast.Inspect(w.Body, func(node ast.Node) bool {
		switch node := node.(type) {
		case *ast.BlockStmt, *ast.IfStmt, *ast.SwitchStmt, *ast.CaseClause, *ast.ReturnStmt, *ast.DeclStmt, *ast.EmptyStmt:
		case *ast.AssignStmt:
			for _, target := range node.Lhs {
				if holder, _ := s.FieldOf(target); s.IsErrorOf(w, target) {
					updates, isPlain = true, isPlain && s.mentions(node.Rhs, func(v *types.Var) bool { return v == w.Error || isOwn(v) })
				} else {
					isPlain = isPlain && (isOwn(s.Variable(target)) || isOwn(holder))
				}
			}
		case *ast.ExprStmt:
			call, _ := node.X.(*ast.CallExpr)
			updates, isPlain = true, isPlain && call != nil && s.Wrapping(call) != nil && s.Variable(s.Wrapping(call).Target) == w.Error
		case ast.Stmt, *ast.FuncLit:
			isPlain = false
		case *ast.CallExpr:
			isPlain = isPlain && s.Standard(node) != "recover"
		case *ast.Ident:
			isPlain = isPlain && (s.Variable(node) != w.Error || s.isPlainUse(w, node))
		}
		return isPlain
	})
	return isPlain && updates
}

func (s *Source) mentions(values []ast.Expr, isWanted func(*types.Var) bool) bool {
	for _, value := range values {
		for node := range ast.Preorder(value) {
			if name, ok := node.(*ast.Ident); ok && isWanted(s.Variable(name)) {
				return true
			}
		}
	}
	return false
}

// isPlainUse reports whether a use of a wrapper's Error leaves no other way to reach that error.
func (s *Source) isPlainUse(w *Wrapper, name *ast.Ident) bool {
	use := s.wholeName(name)
	if !isErrorPointer(w.Error) {
		return true // If its address is taken, it isn't tracked.
	}
	switch around := s.parents[use].(type) {
	case *ast.StarExpr:
		_, isEnclosed := s.parents[around].(*ast.ParenExpr)
		_, isAddressed := s.parents[around].(*ast.UnaryExpr)
		return !isAddressed && (!isEnclosed || isSelector(s.parents[s.parents[around]]))
	case *ast.BinaryExpr:
		return around.X == use && s.IsNil(around.Y)
	case *ast.CallExpr:
		return s.Wrapping(around) != nil && s.Wrapping(around).Target == name
	}
	return false
}

// wrappingAt returns the call of a wrapper that a function literal or an address is written in, or nil.
func (s *Source) wrappingAt(node ast.Node) *Wrapping {
	if call, ok := s.parents[node].(*ast.CallExpr); ok {
		return s.Wrapping(call)
	}
	return nil
}

// isHandedOver reports whether a closure's use of a variable from outside it can be followed as a
// use of a parameter. A deferred one runs later, so it mustn't be able to change anything through it.
func (s *Source) isHandedOver(v *types.Var, use *ast.Ident) bool {
	literal := s.functionAround(use)
	if s.functionAround(s.parents[literal]) != s.functionAround(s.declared[v]) {
		return false
	}
	w := s.wrappingAt(literal)
	return s.isClosure[literal] || w != nil && w.Node == literal && (v == w.Error || !HoldsReferences(v.Type()))
}

// HasPlainResults reports whether deferred code can only get at a function's results as a wrapper does.
func (s *Source) HasPlainResults(results *types.Tuple) bool {
	return !slices.ContainsFunc(slices.Collect(results.Variables()), func(v *types.Var) bool { return s.captured[v] || s.addressed[v] })
}

// IsSteady reports whether a local variable keeps the value that it's declared with, and isn't a result.
func (s *Source) IsSteady(v *types.Var, results *types.Tuple) bool {
	return !s.assigned[v] && !slices.Contains(slices.Collect(results.Variables()), v)
}
