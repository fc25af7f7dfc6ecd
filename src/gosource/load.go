// Package gosource parses and type-checks a server's Go source, and answers questions about it.
package gosource

import (
	"bytes"
	"fmt"
	"go/ast"
	"go/build"
	"go/parser"
	"go/token"
	"go/types"
	"io"
	"maps"
	"path"
	"regexp"
	"slices"
	"strconv"
	"strings"
)

// Source is every package in the server's folder.
type Source struct {
	*types.Info
	Fset  *token.FileSet
	Files []*ast.File

	contents map[string][]byte
	folders  map[string][]*ast.File
	packages map[string]*types.Package // by folder, and nil while one is being checked
	outside  map[string]*types.Package // by import path
	errors   []types.Error
	skipped  []*ast.Ident // the names that go/types did not look up
	parents  map[ast.Node]ast.Node
	funcs    map[*types.Func]*ast.FuncDecl
	methods  map[string][]*types.Func      // by name
	callees  map[*types.Func][]*types.Func // the answers of namedBy so far
	initial  map[*types.Var]ast.Expr
	embedded map[*types.TypeName]bool      // in any struct
	guessed  map[*types.Func][]*types.Func // and the methods that are only guessed
	usage
	guesses

	typeArguments  map[*types.TypeParam][]types.Type
	implementers   map[*types.Func][]*types.Func // the answers of implementations so far
	standIns       map[*types.Var]*types.Func
	errorVariables map[*types.Var]bool
	isPartial      bool // a package of the server's own is imported, but wasn't read
	knowsFormats   bool // the functions that check a format are understood too
}

// Load reads the files, by their slash-separated names, that a build for linux/amd64 with these
// tags would use. Type errors don't fail it, since no import from outside the module is read.
func Load(contents map[string][]byte, tags []string, hasCgo, knowsFormats bool) (*Source, error) {
	s := &Source{
		Info: &types.Info{
			Types:      map[ast.Expr]types.TypeAndValue{},
			Defs:       map[*ast.Ident]types.Object{},
			Uses:       map[*ast.Ident]types.Object{},
			Implicits:  map[ast.Node]types.Object{},
			Selections: map[*ast.SelectorExpr]*types.Selection{},
			Instances:  map[*ast.Ident]types.Instance{},
		},
		Fset:     token.NewFileSet(),
		contents: contents,
		folders:  map[string][]*ast.File{},
		packages: map[string]*types.Package{},
		outside:  map[string]*types.Package{},

		knowsFormats: knowsFormats,
	}
	if err := s.parse(tags, hasCgo); err != nil {
		return nil, err
	}
	for _, folder := range slices.Sorted(maps.Keys(s.folders)) {
		s.check(folder)
	}
	s.isPartial = slices.ContainsFunc(slices.Collect(maps.Keys(s.outside)), s.isUnread)
	s.index()
	s.resolveSkipped()
	s.findErrorVariables()
	s.surveyVariables()
	s.surveyTypeArguments()
	s.surveyUntyped()
	return s, nil
}

func (s *Source) parse(tags []string, hasCgo bool) error {
	target := build.Context{
		GOOS: "linux", GOARCH: "amd64", Compiler: "gc", CgoEnabled: hasCgo,
		BuildTags: tags, ReleaseTags: build.Default.ReleaseTags, JoinPath: path.Join,
		OpenFile: func(name string) (io.ReadCloser, error) {
			return io.NopCloser(bytes.NewReader(s.contents[name])), nil
		},
	}
	for _, name := range slices.Sorted(maps.Keys(s.contents)) {
		if !strings.HasSuffix(name, ".go") || strings.HasSuffix(name, "_test.go") {
			continue
		}
		folder := path.Dir(name)
		if isBuilt, err := target.MatchFile(folder, path.Base(name)); err != nil {
			return err
		} else if !isBuilt || !hasCgo && importsC(s.contents[name]) {
			continue
		}
		file, err := parser.ParseFile(s.Fset, name, s.contents[name], parser.SkipObjectResolution)
		if err != nil {
			return err
		}
		if others := s.folders[folder]; len(others) > 0 && others[0].Name.Name != file.Name.Name {
			return fmt.Errorf("%s: package %s is in a folder with package %s", name, file.Name, others[0].Name)
		}
		s.folders[folder] = append(s.folders[folder], file)
		s.Files = append(s.Files, file)
	}
	return nil
}

// importsC leaves a syntax error for the full parse to report.
func importsC(contents []byte) bool {
	file, err := parser.ParseFile(token.NewFileSet(), "", contents, parser.ImportsOnly)
	return err == nil && slices.ContainsFunc(file.Imports, func(each *ast.ImportSpec) bool {
		importPath, _ := strconv.Unquote(each.Path.Value)
		return importPath == "C"
	})
}

type importer func(importPath string) (*types.Package, error)

func (f importer) Import(importPath string) (*types.Package, error) { return f(importPath) }

func (s *Source) check(folder string) *types.Package {
	if pkg, isStarted := s.packages[folder]; isStarted {
		return pkg
	}
	s.packages[folder] = nil
	config := types.Config{
		Sizes: types.SizesFor("gc", "amd64"),
		Error: func(err error) { s.errors = append(s.errors, err.(types.Error)) },
		Importer: importer(func(importPath string) (*types.Package, error) {
			root, module := s.moduleOf(folder)
			if rest, ok := strings.CutPrefix(importPath+"/", module+"/"); ok && module != "" {
				target := path.Join(root, rest)
				if targetRoot, _ := s.moduleOf(target); targetRoot == root && s.folders[target] != nil {
					if pkg := s.check(target); pkg != nil {
						return pkg, nil
					}
				}
			}
			return s.outsidePackage(importPath), nil
		}),
	}
	// The errors have gone to config.Error.
	s.packages[folder], _ = config.Check("./"+folder, s.Fset, s.folders[folder], s.Info)
	return s.packages[folder]
}

var moduleLine = regexp.MustCompile(`(?m)^\s*module\s+"?([^\s"]+)`)

// moduleOf returns the folder of the nearest go.mod, and its module path, or "" if there's none.
func (s *Source) moduleOf(folder string) (root, module string) {
	for root = folder; ; root = path.Dir(root) {
		if match := moduleLine.FindSubmatch(s.contents[path.Join(root, "go.mod")]); match != nil {
			return root, string(match[1])
		}
		if root == "." {
			return root, ""
		}
	}
}

// isUnread reports whether an import path is in one of the server's modules, but has no source here.
func (s *Source) isUnread(importPath string) (isOwn bool) {
	for name := range s.contents {
		if path.Base(name) != "go.mod" {
			continue
		}
		root, module := s.moduleOf(path.Dir(name))
		if rest, ok := strings.CutPrefix(importPath+"/", module+"/"); ok {
			if s.folders[path.Join(root, rest)] != nil {
				return false
			}
			isOwn = true
		}
	}
	return isOwn
}

func (s *Source) index() {
	s.parents = map[ast.Node]ast.Node{}
	s.funcs = map[*types.Func]*ast.FuncDecl{}
	s.methods = map[string][]*types.Func{}
	s.callees = map[*types.Func][]*types.Func{}
	s.guessed = map[*types.Func][]*types.Func{}
	s.embedded = map[*types.TypeName]bool{}
	s.implementers = map[*types.Func][]*types.Func{}
	s.standIns = map[*types.Var]*types.Func{}
	s.initial = map[*types.Var]ast.Expr{}
	for _, file := range s.Files {
		stack := []ast.Node{nil}
		ast.Inspect(file, func(node ast.Node) bool {
			if node == nil {
				stack = stack[:len(stack)-1]
				return true
			}
			s.parents[node] = stack[len(stack)-1]
			stack = append(stack, node)
			switch node := node.(type) {
			case *ast.FuncDecl:
				if fn, ok := s.Defs[node.Name].(*types.Func); ok && node.Body != nil {
					s.funcs[fn] = node
					if fn.Signature().Recv() != nil {
						s.methods[fn.Name()] = append(s.methods[fn.Name()], fn)
					}
				}
			case *ast.Field:
				s.noteEmbedded(node)
			case *ast.ValueSpec:
				for i, name := range node.Names {
					if v, ok := s.Defs[name].(*types.Var); ok && isGlobal(v) && len(node.Values) == len(node.Names) {
						s.initial[v] = node.Values[i]
					}
				}
			}
			return true
		})
	}
}
