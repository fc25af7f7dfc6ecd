package gosource

import (
	"bytes"
	"fmt"
	"go/ast"
	"go/build"
	"go/parser"
	"go/token"
	"go/types"
	"io"
	"maps"
	"path"
	"regexp"
	"slices"
	"strconv"
	"strings"
)

// Options say how the server is built, and how much of it to understand.
type Options struct {
	Tags         []string
	HasCgo       bool
	KnowsFormats bool // the functions that check a format are understood too
}

// Load reads the files, by their slash-separated names, that a build for linux/amd64 would use. Type
// errors don't fail it, since no import from outside the module is read.
func Load(contents map[string][]byte, options Options) (*Source, error) {
	s := newSource(contents, options)
	if err := s.parse(); err != nil {
		return nil, err
	}
	for _, folder := range slices.Sorted(maps.Keys(s.folders)) {
		s.check(folder)
	}
	s.isPartial = slices.ContainsFunc(slices.Collect(maps.Keys(s.outside)), s.isUnread)
	s.index()
	s.resolveSkipped()
	s.findCertainErrors()
	s.surveyVariables()
	s.surveyTypeArguments()
	usedAsErrors := s.surveyUntyped()
	s.guessErrors(usedAsErrors)
	return s, nil
}

func (s *Source) parse() error {
	target := build.Context{
		GOOS: "linux", GOARCH: "amd64", Compiler: "gc", CgoEnabled: s.options.HasCgo,
		BuildTags: s.options.Tags, ReleaseTags: build.Default.ReleaseTags, JoinPath: path.Join,
		OpenFile: func(name string) (io.ReadCloser, error) {
			return io.NopCloser(bytes.NewReader(s.contents[name])), nil
		},
	}
	for _, name := range slices.Sorted(maps.Keys(s.contents)) {
		if !strings.HasSuffix(name, ".go") || strings.HasSuffix(name, "_test.go") {
			continue
		}
		folder := path.Dir(name)
		if isBuilt, err := target.MatchFile(folder, path.Base(name)); err != nil {
			return err
		} else if !isBuilt || !s.options.HasCgo && importsC(s.contents[name]) {
			continue
		}
		file, err := parser.ParseFile(s.Fset, name, s.contents[name], parser.SkipObjectResolution)
		if err != nil {
			return err
		}
		if others := s.folders[folder]; len(others) > 0 && others[0].Name.Name != file.Name.Name {
			return fmt.Errorf("%s: package %s is in a folder with package %s", name, file.Name, others[0].Name)
		}
		s.folders[folder] = append(s.folders[folder], file)
		s.Files = append(s.Files, file)
	}
	return nil
}

// importsC leaves a syntax error for the full parse to report.
func importsC(contents []byte) bool {
	file, err := parser.ParseFile(token.NewFileSet(), "", contents, parser.ImportsOnly)
	return err == nil && slices.ContainsFunc(file.Imports, func(each *ast.ImportSpec) bool {
		importPath, _ := strconv.Unquote(each.Path.Value)
		return importPath == "C"
	})
}

type importer func(importPath string) (*types.Package, error)

func (f importer) Import(importPath string) (*types.Package, error) { return f(importPath) }

func (s *Source) check(folder string) *types.Package {
	if pkg, isStarted := s.packages[folder]; isStarted {
		return pkg
	}
	s.packages[folder] = nil
	config := types.Config{
		Sizes: types.SizesFor("gc", "amd64"),
		Error: func(err error) { s.errors = append(s.errors, err.(types.Error)) },
		Importer: importer(func(importPath string) (*types.Package, error) {
			root, module := s.moduleOf(folder)
			if rest, ok := strings.CutPrefix(importPath+"/", module+"/"); ok && module != "" {
				target := path.Join(root, rest)
				if targetRoot, _ := s.moduleOf(target); targetRoot == root && s.folders[target] != nil {
					if pkg := s.check(target); pkg != nil {
						return pkg, nil
					}
				}
			}
			return s.outsidePackage(importPath), nil
		}),
	}
	// The errors have gone to config.Error.
	s.packages[folder], _ = config.Check("./"+folder, s.Fset, s.folders[folder], s.Info)
	return s.packages[folder]
}

var moduleLine = regexp.MustCompile(`(?m)^\s*module\s+"?([^\s"]+)`)

// moduleOf returns the folder of the nearest go.mod, and its module path, or "" if there's none.
func (s *Source) moduleOf(folder string) (root, module string) {
	for root = folder; ; root = path.Dir(root) {
		if match := moduleLine.FindSubmatch(s.contents[path.Join(root, "go.mod")]); match != nil {
			return root, string(match[1])
		}
		if root == "." {
			return root, ""
		}
	}
}

// isUnread reports whether an import path is in one of the server's modules, but has no source here.
func (s *Source) isUnread(importPath string) (isOwn bool) {
	for name := range s.contents {
		if path.Base(name) != "go.mod" {
			continue
		}
		root, module := s.moduleOf(path.Dir(name))
		if rest, ok := strings.CutPrefix(importPath+"/", module+"/"); ok {
			if s.folders[path.Join(root, rest)] != nil {
				return false
			}
			isOwn = true
		}
	}
	return isOwn
}

func (s *Source) index() {
	for _, file := range s.Files {
		stack := []ast.Node{nil}
		ast.Inspect(file, func(node ast.Node) bool {
			if node == nil {
				stack = stack[:len(stack)-1]
				return true
			}
			s.parents[node] = stack[len(stack)-1]
			stack = append(stack, node)
			switch node := node.(type) {
			case *ast.FuncDecl:
				if fn, ok := s.Defs[node.Name].(*types.Func); ok && node.Body != nil {
					s.funcs[fn] = node
					if fn.Signature().Recv() != nil {
						s.methods[fn.Name()] = append(s.methods[fn.Name()], fn)
					}
				}
			case *ast.Field:
				s.noteEmbedded(node)
			case *ast.ValueSpec:
				for i, name := range node.Names {
					if v, ok := s.Defs[name].(*types.Var); ok && isGlobal(v) && len(node.Values) == len(node.Names) {
						s.initial[v] = node.Values[i]
					}
				}
			}
			return true
		})
	}
}
