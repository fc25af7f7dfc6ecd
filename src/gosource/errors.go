package gosource

import (
	"go/ast"
	"go/types"
	"regexp"
	"slices"
)

// An error's variable often has no type, because outside code is involved. This file finds such
// variables in two ways, which are trusted differently:
//
//   - A certain error can't be anything else. TypeOf gives it the type error, so rules may rest on it.
//   - A guessed error is only used or named like one. It can add a rejection to list, and never a rule.

// ---- Certain errors

// findCertainErrors finds the variables that have no type, as after `n, err := strconv.Atoi(s)`, but
// are assigned an error's interface somewhere. Only an interface can be, so they act as errors.
func (s *Source) findCertainErrors() {
	var found []*types.Var // They're added last, so that the order of the search doesn't matter.
	for node := range s.parents {
		assign, ok := node.(*ast.AssignStmt)
		if !ok {
			continue
		}
		for i, target := range assign.Lhs {
			given := s.TypeOf(assign.Rhs[min(i, len(assign.Rhs)-1)])
			if several, ok := given.(*types.Tuple); ok && i < several.Len() {
				given = several.At(i).Type()
			} else if len(assign.Lhs) != len(assign.Rhs) {
				continue
			}
			if v := s.Variable(target); v != nil && IsInvalid(v.Type()) && IsError(given) && types.IsInterface(given) {
				found = append(found, v)
			}
		}
	}
	for _, v := range found {
		s.certainErrors[v] = true
	}
}

// ---- Guessed errors

// guessErrors marks whatever the values come from, and each last result whose type is named like an
// error's.
func (s *Source) guessErrors(usedAsErrors []ast.Expr) {
	for _, e := range usedAsErrors {
		s.markError(e)
	}
	for fn, decl := range s.funcs {
		if result := lastResult(fn.Type()); result != nil && !isWhole(result.Type()) {
			if written := decl.Type.Results.List; errorName.MatchString(s.Code(written[len(written)-1].Type)) {
				s.markErrorIn(result)
			}
		}
	}
}

var errorName = regexp.MustCompile(`Err(or)?(s|List)?$`)
var verb = regexp.MustCompile(`%[^a-zA-Z%]*[a-zA-Z%]`)

// errorsIn returns the operands that a node takes as errors, other than by setting an error variable.
func (s *Source) errorsIn(node ast.Node) (found []ast.Expr) {
	if literal, ok := node.(*ast.CompositeLit); ok && s.isErrorSlice(literal) {
		return literal.Elts
	}
	call, ok := node.(*ast.CallExpr)
	if !ok || len(call.Args) == 0 || call.Ellipsis.IsValid() {
		return nil
	}
	switch s.Standard(call) {
	case "errors.Join":
		return call.Args
	case "append":
		if s.isErrorSlice(call.Args[0]) {
			return call.Args[1:]
		}
	case "fmt.Errorf":
		if pattern := s.Types[call.Args[0]].Value; pattern != nil {
			verbs := slices.DeleteFunc(verb.FindAllString(pattern.ExactString(), -1), func(each string) bool { return each == "%%" })
			for i, argument := range call.Args[1:] {
				if i < len(verbs) && verbs[i] == "%w" {
					found = append(found, argument)
				}
			}
		}
	}
	return found
}

// markError follows a value that's used as an error back to the functions that return it.
func (s *Source) markError(e ast.Expr) {
	call, isCall := ast.Unparen(e).(*ast.CallExpr)
	if !isCall {
		s.markErrorIn(s.Variable(e))
		return
	}
	s.markErrorIn(lastResult(s.TypeOf(call.Fun)))
	for _, named := range append(s.GuessedMethods(call.Fun), s.Callee(call)) {
		if named != nil {
			for _, fn := range s.implementations(named) {
				s.markErrorIn(lastResult(fn.Type()))
			}
		}
	}
}

func (s *Source) markErrorIn(v *types.Var) {
	if v != nil && !HasErrorMethod(v.Type()) && !s.guessedErrors[v.Origin()] {
		s.guessedErrors[v.Origin()] = true
		for _, value := range s.given[v.Origin()] {
			s.markError(value)
		}
	}
}

// returnsOutsideError reports whether the function around a node seems to return an error, of a type
// that isn't known to be one.
func (s *Source) returnsOutsideError(node ast.Node) bool {
	signature := s.signatureAround(node)
	return signature != nil && s.guessedErrors[lastResult(signature)]
}
