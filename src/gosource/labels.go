package gosource

import (
	"go/ast"
	"go/token"
	"go/types"
	"strings"
)

// This file says how the output shows a place, a piece of code or a declaration.

// Position ignores //line comments, so that two places never get the same position.
func (s *Source) Position(pos token.Pos) token.Position { return s.Fset.PositionFor(pos, false) }

func byPosition[T ast.Node](a, b T) int { return int(a.Pos() - b.Pos()) }

// Code returns the start of a node's text, on one line.
func (s *Source) Code(node ast.Node) string { return s.CodeBetween(node.Pos(), node.End()) }

func (s *Source) CodeBetween(from, to token.Pos) string {
	const shownBytes = 100
	start, end := s.Position(from), s.Position(to)
	text := string(s.contents[start.Filename][start.Offset:min(end.Offset, start.Offset+shownBytes)])
	text = strings.Join(strings.Fields(strings.ToValidUTF8(text, "")), " ")
	if end.Offset > start.Offset+shownBytes {
		text += "…"
	}
	return text
}

// Name returns a name such as internal/forms.Visit, for a type or a function in the source. The top
// package goes by its own name, so a folder of that name starts with "./".
func (s *Source) Name(object types.Object) string {
	pkg := strings.TrimPrefix(object.Pkg().Path(), "./")
	if pkg == "." {
		pkg = object.Pkg().Name()
	} else if top := s.packages["."]; top != nil && top.Name() == pkg {
		pkg = "./" + pkg
	}
	if fn, ok := object.(*types.Func); ok && fn.Signature().Recv() != nil {
		if receiver, ok := pointee(fn.Signature().Recv().Type()).(*types.Named); ok {
			return s.Name(receiver.Obj()) + "." + fn.Name()
		}
	}
	return pkg + "." + object.Name()
}
