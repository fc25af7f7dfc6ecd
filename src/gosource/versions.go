package gosource

import (
	"go/ast"
	"go/types"
	"go/version"
	"path"
	"regexp"
)

var goLine = regexp.MustCompile(`(?m)^\s*go\s+"?(\d[\w.]*)`)

// IsReusedByPasses reports whether a range declares one variable for all of its passes, as before Go
// 1.22, and a pointer or a closure could show that.
func (s *Source) IsReusedByPasses(v *types.Var) bool {
	loop, isInRange := s.parents[s.declared[v]].(*ast.RangeStmt)
	return isInRange && (s.addressed[v] || s.captured[v]) && version.Compare(version.Lang(s.versionAt(loop)), "go1.22") < 0
}

// versionAt returns the version of Go that a node's file asks for, or else its module. It returns ""
// if neither does, which counts as older than any.
func (s *Source) versionAt(node ast.Node) string {
	for s.parents[node] != nil {
		node = s.parents[node]
	}
	if asked := node.(*ast.File).GoVersion; asked != "" {
		return asked
	}
	root, _ := s.moduleOf(path.Dir(s.Position(node.Pos()).Filename))
	if match := goLine.FindSubmatch(s.contents[path.Join(root, "go.mod")]); match != nil {
		return "go" + string(match[1])
	}
	return ""
}
