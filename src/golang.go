// The Go side of golang.stet. stet adds its types and a main function to this package.
package main

import (
	"go/ast"
	"go/types"

	"formrules/src/gosource"
)

func Load(files []SourceFile, tags []string, validators []string) (Program, error) {
	contents := map[string][]byte{}
	for _, file := range files {
		contents[file.Name] = file.Contents
	}
	source, err := gosource.Load(contents, tags)
	if err != nil {
		return Program{}, err
	}
	found, err := source.Validators(validators)
	if err != nil {
		return Program{}, err
	}

	t := &translator{Source: source, functionIDs: map[*types.Func]Int{}}
	var program Program
	for _, fn := range found {
		program.Validators = append(program.Validators, t.validator(fn))
	}
	for i := 0; i < len(t.queue); i++ {
		program.Functions = append(program.Functions, t.function(t.queue[i]))
	}
	return program, nil
}

// A translator turns Go's syntax into that of syntax.stet.
type translator struct {
	*gosource.Source
	functionIDs map[*types.Func]Int
	queue       []*types.Func // the functions that have ids, in order
}

func (t *translator) functionID(fn *types.Func) Int {
	if _, ok := t.functionIDs[fn]; !ok {
		t.functionIDs[fn] = len(t.queue)
		t.queue = append(t.queue, fn)
	}
	return t.functionIDs[fn]
}

func (t *translator) place(node ast.Node) Place {
	position := t.Position(node.Pos())
	return Place{File: position.Filename, Line: position.Line, Column: position.Column}
}

func (t *translator) snippet(node ast.Node) Snippet {
	return Snippet{Place: t.place(node), Code: t.Code(node)}
}

func (t *translator) validator(fn *types.Func) Validator {
	validator := Validator{Function: t.functionID(fn)}
	if position, form := gosource.Form(fn); form != nil {
		validator.Form = &Form{TypeName: gosource.Name(form.Obj()), Parameter: position}
	}
	for _, helper := range t.Reach(fn) {
		validator.Reach = append(validator.Reach, t.functionID(helper))
	}
	return validator
}

func (t *translator) function(fn *types.Func) Function {
	function := Function{
		Name:         gosource.Name(fn),
		Place:        t.place(t.Decl(fn)),
		ReturnsError: gosource.ReturnsError(fn.Signature()),
	}
	for _, node := range t.Rejections(fn) {
		function.Rejections = append(function.Rejections, t.snippet(node))
	}
	return function
}
