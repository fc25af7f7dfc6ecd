package gosource

import (
	"go/ast"
	"go/constant"
	"go/types"
	"math"
	"path"
	"strconv"
	"unicode/utf8"
)

// ExactText leaves out a text that isn't UTF-8, which a tablet would read differently.
func ExactText(value constant.Value) (text string, ok bool) {
	if value.Kind() != constant.String {
		return "", false
	}
	text = constant.StringVal(value)
	return text, utf8.ValidString(text)
}

// ExactNumber returns a number's shortest decimal text, unless a float64 or its own type might round it.
func ExactNumber(value constant.Value, of types.Type) (digits string, ok bool) {
	if value.Kind() != constant.Int && value.Kind() != constant.Float {
		return "", false
	}
	number, _ := constant.Float64Val(value)
	_, fitsFloat32 := constant.Float32Val(value)
	if math.Abs(number) >= 1<<53 || !fitsFloat32 && IsTypeParameter(of) {
		return "", false
	}
	return strconv.FormatFloat(number, 'f', -1, 64), true
}

// FixedError returns what a package variable's error is made by, if that only takes constants and
// nothing assigns another. Otherwise it returns nil.
func (s *Source) FixedError(v *types.Var) ast.Expr {
	if initial := s.fixedValue(v); initial != nil && IsError(v.Type()) && s.isSentinel(initial) {
		return initial
	}
	return nil
}

// isSentinel reports whether a package variable's value is an error that's made from constants.
func (s *Source) isSentinel(initial ast.Expr) bool {
	switch e := ast.Unparen(initial).(type) {
	case *ast.CallExpr:
		name := s.Standard(e)
		return (name == "errors.New" || name == "fmt.Errorf") && s.areConstants(e.Args)
	case *ast.UnaryExpr:
		literal, ok := ast.Unparen(e.X).(*ast.CompositeLit)
		return ok && IsError(s.TypeOf(e)) && s.areConstants(literal.Elts)
	}
	return false
}

// FixedLiteral returns a package variable's literal, if that's of constants and nothing changes it.
// Otherwise it returns nil.
func (s *Source) FixedLiteral(v *types.Var) *ast.CompositeLit {
	if literal, ok := s.fixedValue(v).(*ast.CompositeLit); ok && s.areConstants(literal.Elts) && !s.MayBeOverwritten(v) {
		return literal
	}
	return nil
}

// fixedValue returns a package variable's initial value, if nothing ever assigns it another.
func (s *Source) fixedValue(v *types.Var) ast.Expr {
	if s.initial[v] == nil || !s.keepsValue(v) {
		return nil
	}
	return s.initial[v]
}

// keepsValue reports whether nothing assigns a package variable. An exported one isn't trusted if
// there's no go.mod, or if one of the server's packages wasn't read.
func (s *Source) keepsValue(v *types.Var) bool {
	if s.assigned[v] || s.addressed[v] {
		return false
	}
	_, module := s.moduleOf(path.Dir(s.Position(v.Pos()).Filename))
	if v.Exported() && (module == "" || s.isPartial) && !IsError(v.Type()) {
		return false
	}
	return !v.Exported() || !s.unresolved[v.Name()]
}

// areConstants reports whether some arguments, or a literal's members, are all constants. An empty
// literal, such as a set's {}, counts as one, and so does a field's name.
func (s *Source) areConstants(members []ast.Expr) bool {
	for _, member := range members {
		if pair, ok := member.(*ast.KeyValueExpr); ok {
			if field, ok := s.Named(pair.Key).(*types.Var); (!ok || !field.IsField()) && s.Types[pair.Key].Value == nil {
				return false
			}
			member = pair.Value
		}
		if literal, ok := member.(*ast.CompositeLit); s.Types[member].Value == nil && (!ok || len(literal.Elts) > 0) {
			return false
		}
	}
	return true
}
