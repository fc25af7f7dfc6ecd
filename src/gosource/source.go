// Package gosource parses and type-checks a server's Go source, and answers questions about it.
package gosource

import (
	"go/ast"
	"go/token"
	"go/types"
)

// Source is every package in the server's folder. All of its tables are declared and made in this
// file. Load fills them a group at a time, apart from the last group.
type Source struct {
	*types.Info
	Fset    *token.FileSet
	Files   []*ast.File
	options Options

	// Filled by parse and check.
	contents  map[string][]byte
	folders   map[string][]*ast.File
	packages  map[string]*types.Package // by folder, and nil while one is being checked
	outside   map[string]*types.Package // by import path
	errors    []types.Error
	isPartial bool // a package of the server's own is imported, but wasn't read

	// Filled by index.
	parents  map[ast.Node]ast.Node
	funcs    map[*types.Func]*ast.FuncDecl // Validators adds the stand-ins
	methods  map[string][]*types.Func      // by name
	initial  map[*types.Var]ast.Expr
	embedded map[*types.TypeName]bool // in any struct

	// Filled by resolveSkipped, with the names that go/types did not look up.
	skipped []*ast.Ident

	// Filled by findCertainErrors.
	certainErrors map[*types.Var]bool

	// Filled by surveyVariables, with what the whole source does with each.
	declared   map[*types.Var]*ast.Ident
	uses       map[*types.Var][]*ast.Ident
	assigned   map[*types.Var]bool // after its declaration
	addressed  map[*types.Var]bool
	captured   map[*types.Var]bool // used in another function than the one that declares it
	written    map[ast.Expr]bool   // assigned or addressed, as a whole or in part
	unresolved map[string]bool     // names from outside packages, which may be another module's for variables here
	closures   map[*types.Var]*Wrapper
	isClosure  map[ast.Node]bool

	// Filled by surveyTypeArguments.
	typeArguments map[*types.TypeParam][]types.Type

	// Filled by surveyUntyped.
	definitions map[types.Object]ast.Expr // the type that each is declared with, if that's written
	given       map[*types.Var][]ast.Expr // what each variable, field, parameter and result is set from

	// Filled by guessErrors.
	guessedErrors map[*types.Var]bool

	// Each of these has the answers so far of one function.
	standIns     map[*types.Var]*types.Func    // addStandIn
	references   map[*types.Func]references    // referencesIn
	implementers map[*types.Func][]*types.Func // implementations
	overwritable map[*types.Var]bool           // MayBeOverwritten
	holders      map[*types.Var][]*types.Var   // HolderFields
	wrappings    map[*ast.CallExpr]*Wrapping   // Wrapping
	guessedTypes map[any][]types.Type          // remembered, by an expression, an object or a type
}

func newSource(contents map[string][]byte, options Options) *Source {
	return &Source{
		Info: &types.Info{
			Types:      map[ast.Expr]types.TypeAndValue{},
			Defs:       map[*ast.Ident]types.Object{},
			Uses:       map[*ast.Ident]types.Object{},
			Implicits:  map[ast.Node]types.Object{},
			Selections: map[*ast.SelectorExpr]*types.Selection{},
			Instances:  map[*ast.Ident]types.Instance{},
		},
		Fset:    token.NewFileSet(),
		options: options,

		contents: contents,
		folders:  map[string][]*ast.File{},
		packages: map[string]*types.Package{},
		outside:  map[string]*types.Package{},

		parents:  map[ast.Node]ast.Node{},
		funcs:    map[*types.Func]*ast.FuncDecl{},
		methods:  map[string][]*types.Func{},
		initial:  map[*types.Var]ast.Expr{},
		embedded: map[*types.TypeName]bool{},

		certainErrors: map[*types.Var]bool{},

		declared:   map[*types.Var]*ast.Ident{},
		uses:       map[*types.Var][]*ast.Ident{},
		assigned:   map[*types.Var]bool{},
		addressed:  map[*types.Var]bool{},
		captured:   map[*types.Var]bool{},
		written:    map[ast.Expr]bool{},
		unresolved: map[string]bool{},
		closures:   map[*types.Var]*Wrapper{},
		isClosure:  map[ast.Node]bool{},

		typeArguments: map[*types.TypeParam][]types.Type{},

		definitions: map[types.Object]ast.Expr{},
		given:       map[*types.Var][]ast.Expr{},

		guessedErrors: map[*types.Var]bool{},

		standIns:     map[*types.Var]*types.Func{},
		references:   map[*types.Func]references{},
		implementers: map[*types.Func][]*types.Func{},
		overwritable: map[*types.Var]bool{},
		holders:      map[*types.Var][]*types.Var{},
		wrappings:    map[*ast.CallExpr]*Wrapping{},
		guessedTypes: map[any][]types.Type{},
	}
}
