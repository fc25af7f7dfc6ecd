// The Go side of golang.stet. stet adds its types and a main function to this package, and builds no
// other file of it. So this one only has what needs those types, which is mostly the translation of
// Go's syntax into that of syntax.stet. Questions about the source go in gosource, and those about
// texts and regular expressions in gotext.
package main

import (
	"go/ast"
	"go/constant"
	"go/token"
	"go/types"
	"regexp"
	"regexp/syntax"
	"slices"
	"strings"

	"formrules/src/gosource"
	"formrules/src/gotext"
	"formrules/src/nesting"
)

// ---- The port's operations

func Load(files []SourceFile, build Build, validators []string, knowsFormats bool) (Program, error) {
	contents := map[string][]byte{}
	for _, file := range files {
		contents[file.Name] = file.Contents
	}
	source, err := gosource.Load(contents, gosource.Options{Tags: build.Tags, HasCgo: build.HasCgo, KnowsFormats: knowsFormats})
	if err != nil {
		return Program{}, err
	}
	found, err := source.Validators(validators)
	if err != nil {
		return Program{}, err
	}

	t := &translator{Source: source, functionIDs: map[any]Int{}, variableIDs: map[*types.Var]Int{}}
	var program Program
	for _, fn := range found {
		program.Validators = append(program.Validators, t.validator(fn))
	}
	for i := 0; i < len(t.queue); i++ {
		program.Functions = append(program.Functions, t.queue[i]())
	}
	return program, nil
}

func IsMatch(expression, text string) *bool {
	isMatch, err := regexp.MatchString(expression, text)
	if err != nil {
		return nil
	}
	return &isMatch
}

func ParsePattern(expression string) Pattern {
	tree := gotext.Parse(expression)
	if tree == nil {
		return nil
	}
	if pattern := patternOf(tree); !nesting.IsTooDeep(pattern) {
		return pattern
	}
	return nil
}

// patternOf takes a tree from gotext.Parse, which only has these kinds of node.
func patternOf(tree *syntax.Regexp) Pattern {
	var parts []Pattern
	for _, inner := range tree.Sub {
		parts = append(parts, patternOf(inner))
	}
	switch tree.Op {
	case syntax.OpCharClass:
		var spans []Span
		for pair := range slices.Chunk(tree.Rune, 2) {
			spans = append(spans, Span{First: Int(pair[0]), Last: Int(pair[1])})
		}
		return PatternOneOf{spans}
	case syntax.OpBeginText:
		return PatternStart{}
	case syntax.OpEndText:
		return PatternEnd{}
	case syntax.OpConcat:
		return PatternSequence{parts}
	case syntax.OpAlternate:
		return PatternEither{parts}
	case syntax.OpRepeat:
		if tree.Max < 0 {
			return PatternRepeat{parts[0], tree.Min, nil}
		}
		return PatternRepeat{parts[0], tree.Min, &tree.Max}
	}
	panic("gotext.Parse left " + tree.Op.String())
}

var casings = map[Casing]gotext.Casing{CasingLower: gotext.Lower, CasingUpper: gotext.Upper, CasingFold: gotext.Fold}

func Recased(text string, casing Casing) string { return strings.Map(casings[casing].Change, text) }

func Spellings(text string, applied []Casing) (all [][]rune) {
	var steps []gotext.Casing
	for _, casing := range applied {
		steps = append(steps, casings[casing])
	}
	for _, c := range text {
		all = append(all, gotext.Sources(c, steps...))
	}
	return all
}

// ---- Validators and functions

// A translator turns Go's syntax into that of syntax.stet.
type translator struct {
	*gosource.Source
	functionIDs map[any]Int       // by a function, or by a wrapper's node
	queue       []func() Function // translates each function that has an id, in order
	variableIDs map[*types.Var]Int

	inHand
}

// inHand is about the function that's being translated.
type inHand struct {
	results  *types.Tuple
	wrapper  *gosource.Wrapper // if it's followed as one
	obstacle string            // why it can't be followed, or ""
	jumps    []jump            // where a break may go from here, innermost last
	notes    []note
	deferred []Deferred
	wrapping *Variable // holds what the deferred wrappers so far do to an error, if it has any
}

func (t *translator) idOf(key any, translate func() Function) Int {
	if _, ok := t.functionIDs[key]; !ok {
		t.functionIDs[key] = len(t.queue)
		t.queue = append(t.queue, translate)
	}
	return t.functionIDs[key]
}

func (t *translator) functionID(fn *types.Func) Int {
	return t.idOf(fn, func() Function { return t.function(fn) })
}

func (t *translator) place(node ast.Node) Place {
	position := t.Position(node.Pos())
	return Place{File: position.Filename, Line: position.Line, Column: position.Column}
}

func (t *translator) snippet(node ast.Node) Snippet {
	return Snippet{Place: t.place(node), Code: t.Code(node)}
}

func (t *translator) validator(fn *types.Func) Validator {
	validator := Validator{
		Function:        t.functionID(fn),
		HasOtherResults: gosource.ReturnsError(fn.Signature()) && fn.Signature().Results().Len() > 1,
		IsInert:         t.IsInert(fn),
	}
	if position, form := gosource.Form(fn); form != nil {
		validator.Form = &Form{TypeName: t.Name(form.Obj()), Parameter: position, Shape: shape(t.ShapeOf(form))}
		if gosource.IsPointer(gosource.Parameters(fn.Signature())[position].Type()) {
			validator.Form.Shape = ShapeAddress{validator.Form.Shape}
		}
	}
	for _, helper := range t.Reach(fn) {
		validator.Reach = append(validator.Reach, t.functionID(helper))
	}
	return validator
}

func (t *translator) function(fn *types.Func) Function {
	t.inHand = inHand{results: fn.Signature().Results()}
	function := Function{
		Name:         t.Name(fn),
		Place:        t.place(t.Decl(fn)),
		ReturnsError: gosource.ReturnsError(fn.Signature()),
		Body:         BodyOpaque{"is a variable, so it can be reassigned"},
	}
	if decl := t.Decl(fn); !t.IsStandIn(fn) {
		function.Body = t.body(decl, decl.Name, gosource.Parameters(fn.Signature()), decl.Body)
		function.Deferred = t.deferred
	}
	for _, node := range t.Rejections(fn) {
		function.Rejections = append(function.Rejections, t.snippet(node))
	}
	return function
}

// ---- Statements

func (t *translator) body(decl, name ast.Node, parameters []*types.Var, block *ast.BlockStmt) Body {
	if message := t.TypeError(decl); message != "" {
		return BodyOpaque{"has a type error: " + message}
	}

	var body BodyFollowed
	for _, parameter := range parameters {
		body.Parameters = append(body.Parameters, t.variableTarget(decl, parameter))
	}
	var zeros []Expression
	for result := range t.results.Variables() {
		zeros = append(zeros, t.zero(name, result.Type()))
		body.Statements = append(body.Statements, t.set(name, t.variableTarget(decl, result), zeros[len(zeros)-1]))
	}
	if t.DefersWrapper(block) {
		t.wrapping = &Variable{ID: t.temporary()}
		body.Statements = append(body.Statements, t.set(name, TargetVariable{*t.wrapping}, t.operation(name, OperatorAnyError)))
	}
	inside := t.statements(block.List...)
	for _, note := range t.notes {
		body.Statements = append(body.Statements, t.firstNote(name, note, nil))
	}
	// A function that has results only gets to its end by a panic. A panic never accepts a form, so
	// it's safe to carry on as if it hadn't happened.
	body.Statements = slices.Concat(body.Statements, inside, []Statement{t.finishWith(name, zeros)})
	if t.obstacle != "" {
		return BodyOpaque{t.obstacle}
	}
	if nesting.IsTooDeep(body) {
		return BodyOpaque{"is nested too deeply"}
	}
	return body
}

func (t *translator) giveUp(node ast.Node) {
	if t.obstacle == "" {
		t.obstacle = "uses `" + t.Code(node) + "`"
	}
}

func (t *translator) statements(list ...ast.Stmt) (all []Statement) {
	for _, statement := range list {
		all = append(all, t.statement(statement)...)
	}
	return all
}

func (t *translator) statement(statement ast.Stmt) []Statement {
	switch s := statement.(type) {
	case nil, *ast.EmptyStmt:
		return nil
	case *ast.BlockStmt:
		return t.statements(s.List...)
	case *ast.ExprStmt:
		if call, ok := s.X.(*ast.CallExpr); ok {
			if wrapped := t.wrapInPlace(call); wrapped != nil {
				return wrapped
			}
		}
		return append([]Statement{t.set(s, TargetDiscard{}, t.expression(s.X))}, t.noteSetting(s.X)...)
	case *ast.GoStmt:
		return []Statement{t.set(s, TargetDiscard{}, t.unknownCall(s.Call))}
	case *ast.SendStmt:
		return []Statement{t.set(s, TargetDiscard{}, t.keep(s, s.Chan, s.Value))}
	case *ast.IncDecStmt:
		return []Statement{t.set(s, t.target(s.X), t.read(s))}
	case *ast.AssignStmt:
		if s.Tok == token.ADD_ASSIGN && gosource.IsText(t.TypeOf(s.Lhs[0])) {
			return []Statement{t.set(s, t.target(s.Lhs[0]), t.read(s, s.Lhs[0], s.Rhs[0]))}
		}
		if s.Tok != token.ASSIGN && s.Tok != token.DEFINE {
			return []Statement{t.set(s, t.target(s.Lhs[0]), t.read(s, s.Rhs[0]))}
		}
		return t.assignment(s, s.Lhs, s.Rhs)
	case *ast.DeclStmt:
		return t.declarations(s.Decl.(*ast.GenDecl))
	case *ast.IfStmt:
		return append(t.statement(s.Init), t.branch(s.Cond, t.expression(s.Cond), t.statement(s.Body), t.statement(s.Else)))
	case *ast.ReturnStmt:
		return t.finish(s)
	case *ast.LabeledStmt:
		return t.breakable(s.Stmt, s.Label.Name)
	case *ast.SwitchStmt, *ast.TypeSwitchStmt, *ast.SelectStmt, *ast.RangeStmt, *ast.ForStmt:
		return t.breakable(s, "")
	case *ast.BranchStmt:
		for _, to := range slices.Backward(t.jumps) {
			if isMeant := s.Label == nil || s.Label.Name == to.name; isMeant && s.Tok == token.BREAK {
				return []Statement{StatementLeave{to.end}}
			} else if isMeant && s.Tok == token.CONTINUE && to.isLoop {
				return []Statement{StatementLeave{to.next}}
			}
		}
	case *ast.DeferStmt:
		if w := t.Wrapping(s.Call); w != nil && t.HasPlainResults(t.results) {
			return t.deferWrapper(s, w)
		}
		// Any other deferred call might change the result, or recover from a panic.
		if name := t.Standard(s.Call); name == "sync.Unlock" || name == "sync.RUnlock" {
			return []Statement{t.set(s, TargetDiscard{}, t.unknownCall(s.Call))}
		}
	}
	t.giveUp(statement)
	return nil
}

func (t *translator) set(node ast.Node, target Target, value Expression) Statement {
	return StatementAssign{t.snippet(node), []Target{target}, []Expression{value}}
}

// branch keeps a chain of ifs flat, however long it is.
func (t *translator) branch(node ast.Node, guard Expression, then, otherwise []Statement) Statement {
	arms := []Arm{{t.snippet(node), guard, then}}
	if len(otherwise) == 1 {
		if rest, ok := otherwise[0].(StatementBranch); ok {
			return StatementBranch{append(arms, rest.Arms...), rest.Otherwise}
		}
	}
	return StatementBranch{arms, otherwise}
}

func (t *translator) declarations(decl *ast.GenDecl) (all []Statement) {
	if decl.Tok != token.VAR {
		return nil
	}
	for _, spec := range decl.Specs {
		spec := spec.(*ast.ValueSpec)
		var names []ast.Expr
		for _, name := range spec.Names {
			names = append(names, name)
			if len(spec.Values) == 0 {
				all = append(all, t.set(spec, t.target(name), t.zero(name, t.TypeOf(name))))
				all = append(all, t.newNotes(name, nil)...)
			}
		}
		if len(spec.Values) > 0 {
			all = append(all, t.assignment(spec, names, spec.Values)...)
		}
	}
	return all
}

func (t *translator) assignment(node ast.Node, targets, values []ast.Expr) (first []Statement) {
	assign := StatementAssign{Source: t.snippet(node)}
	var wanted []types.Type
	for _, target := range targets {
		assign.Targets = append(assign.Targets, t.target(target))
		if gosource.IsBlank(target) {
			wanted = append(wanted, nil)
		} else {
			wanted = append(wanted, t.TypeOf(target))
		}
	}
	first, assign.Values = t.convertedAll(values, wanted)
	for i, value := range values {
		if value = ast.Unparen(value); len(values) == len(wanted) && t.IsStoredError(value) {
			assign.Values[i] = t.handedOn(value, assign.Values[i], wanted[i])
		}
	}
	first = append(first, assign)
	for i, target := range targets {
		first = append(first, t.newNotes(target, values[min(i, len(values)-1)])...)
	}
	return first
}

func (t *translator) target(e ast.Expr) Target {
	if gosource.IsBlank(e) {
		return TargetDiscard{}
	}
	if t.IsErrorOf(t.wrapper, e) {
		return t.variableTarget(e, t.wrapper.Error)
	}
	if v := t.Variable(e); v != nil {
		return t.variableTarget(e, v)
	}
	if holder, field := t.FieldOf(e); slices.Contains(t.HolderFields(holder), field) {
		return TargetNoted{Place: t.expression(e), Note: t.note(holder, field).id}
	}
	return TargetMemory{t.expression(e)}
}

func (t *translator) variableTarget(node ast.Node, v *types.Var) Target {
	switch {
	case v.Name() == "" || v.Name() == "_":
		return TargetDiscard{}
	case !t.IsTracked(v):
		return TargetMemory{t.read(node)}
	}
	return TargetVariable{Variable{ID: t.variableID(v), MayBeOverwritten: t.MayBeOverwritten(v)}}
}

func (t *translator) variableID(v *types.Var) Int {
	if _, ok := t.variableIDs[v]; !ok {
		t.variableIDs[v] = len(t.variableIDs)
	}
	return t.variableIDs[v]
}

func (t *translator) temporary() Int { return t.variableID(new(types.Var)) }

func (t *translator) finish(s *ast.ReturnStmt) (first []Statement) {
	var results []Expression
	var last ast.Node = s
	if len(s.Results) == 0 {
		for result := range t.results.Variables() {
			results = append(results, t.variable(s, result))
		}
	} else {
		first, results = t.convertedAll(s.Results, gosource.TypesOf(t.results))
		last = ast.Unparen(s.Results[len(s.Results)-1])
	}
	if n := t.results.Len(); n > 0 {
		results[n-1] = t.handedOn(last, results[n-1], t.results.At(n-1).Type())
	}
	return append(first, t.finishWith(s, results))
}

func (t *translator) finishWith(node ast.Node, results []Expression) Statement {
	if t.wrapper != nil && t.wrapper.Error != nil {
		results = []Expression{t.variable(node, t.wrapper.Error)}
	} else if last := len(results) - 1; t.wrapping != nil {
		results[last] = t.operation(node, OperatorReword, ExpressionVariable{t.wrapping.ID}, results[last])
	}
	return StatementFinish{results}
}

// ---- Functions that only wrap an error

// wrapperCall calls a wrapper as a function that takes any error that it updates, then the rest of
// its parameters, and then what it captures.
func (t *translator) wrapperCall(e *ast.CallExpr, w *gosource.Wrapper, err Expression, isDeferred bool) ExpressionCall {
	if !t.HasPlainArguments(e) {
		t.giveUp(e)
		return ExpressionCall{}
	}
	var parameters []*types.Var
	var arguments []Expression
	if w.Error != nil {
		parameters, arguments = append(parameters, w.Error), append(arguments, err)
	}
	own := t.arguments(e)
	for i, v := range slices.Concat(w.Parameters, w.Captured) {
		switch {
		case v == w.Error:
			continue
		case i < len(own):
			arguments = append(arguments, own[i])
		case isDeferred && !t.IsSteady(v, t.results):
			arguments = append(arguments, t.read(e))
		default:
			arguments = append(arguments, t.variable(e, v))
		}
		parameters = append(parameters, v)
	}
	return ExpressionCall{t.snippet(e), t.idOf(w.Node, func() Function {
		t.inHand = inHand{wrapper: w, results: w.Results}
		return Function{Name: "`" + t.Code(e.Fun) + "`", Place: t.place(w.Node), Body: t.body(w.Node, w.Node, parameters, w.Body)}
	}), arguments}
}

// wrapInPlace translates a call such as `annotate(&err)` as an assignment, or returns nil.
func (t *translator) wrapInPlace(e *ast.CallExpr) []Statement {
	w := t.Wrapping(e)
	if w == nil || w.IsPointer && !t.IsPointerOf(t.wrapper, w.Target) {
		return nil
	}
	v := t.Variable(w.Target)
	return []Statement{t.set(e, t.variableTarget(e, v), t.wrapperCall(e, w.Wrapper, t.variable(e, v), false))}
}

func (t *translator) deferWrapper(s *ast.DeferStmt, w *gosource.Wrapping) []Statement {
	call := t.wrapperCall(s.Call, w.Wrapper, t.operation(s, OperatorAnyError), true)
	t.deferred = append(t.deferred, Deferred{Source: t.snippet(s), Wrapper: call.Function})
	return []Statement{StatementDefer{Wrapping: t.wrapping.ID, Call: call}}
}

// ---- Errors that are assigned to a wrapper's field

// A note is a variable for what a holder's field was last set to. Other code may have set the field
// since, so a note is only good for a message.
type note struct {
	holder, field *types.Var
	id            Int
}

func (t *translator) note(holder, field *types.Var) note {
	at := slices.IndexFunc(t.notes, func(each note) bool { return each.holder == holder && each.field == field })
	if at < 0 {
		at, t.notes = len(t.notes), append(t.notes, note{holder, field, t.temporary()})
	}
	return t.notes[at]
}

// firstNote starts a note again, for a holder that has just been given a value, which may be nil.
func (t *translator) firstNote(node ast.Node, note note, value ast.Expr) Statement {
	first := t.read(node)
	if text := t.GivenText(value, note.field); text != nil {
		first = t.expression(text)
	} else if gosource.IsError(note.field.Type()) {
		first = ExpressionNoError{}
	}
	return t.set(node, TargetVariable{Variable{ID: note.id}}, first)
}

func (t *translator) newNotes(target, value ast.Expr) (all []Statement) {
	for _, field := range t.HolderFields(t.Variable(target)) {
		all = append(all, t.firstNote(target, t.note(t.Variable(target), field), value))
	}
	return all
}

func (t *translator) noteSetting(e ast.Expr) []Statement {
	if call, ok := e.(*ast.CallExpr); ok {
		if holder, field, err := t.Setting(call); t.HolderFields(holder) != nil {
			return []Statement{t.set(e, TargetVariable{Variable{ID: t.note(holder, field).id}}, t.expression(err))}
		}
	}
	return nil
}

// holding adds what a variable's fields hold to its value, if it's a holder.
func (t *translator) holding(node ast.Node, v *types.Var, value Expression) Expression {
	var notes []Expression
	for _, field := range t.HolderFields(v) {
		notes = append(notes, ExpressionVariable{t.note(v, field).id})
	}
	if notes == nil {
		return value
	}
	return t.operation(node, OperatorHolding, value, t.errorText(node, v, t.ErrorText(v)), t.operation(node, OperatorRecord, notes...))
}

// errorText translates a part of a holder's Error method, with notes in place of its fields.
func (t *translator) errorText(node ast.Node, holder *types.Var, e ast.Expr) Expression {
	e = ast.Unparen(e)
	if t.Types[e].Value != nil {
		return t.expression(e)
	}
	if _, field := t.FieldOf(e); slices.Contains(t.HolderFields(holder), field) {
		return ExpressionVariable{t.note(holder, field).id}
	}
	switch e := e.(type) {
	case *ast.BinaryExpr:
		if gosource.IsText(t.TypeOf(e)) {
			return t.joined(node, "%s%s", t.errorText(node, holder, e.X), t.errorText(node, holder, e.Y))
		}
	case *ast.CallExpr:
		if method, ok := e.Fun.(*ast.SelectorExpr); ok && method.Sel.Name == "Error" {
			return t.errorText(node, holder, method.X)
		}
		if t.Standard(e) == "fmt.Sprintf" {
			var operands []Expression
			for _, argument := range e.Args {
				operands = append(operands, t.errorText(node, holder, argument))
			}
			return t.operation(node, OperatorFormat, operands...)
		}
	}
	return t.read(node)
}

// ---- Switches and loops

// A jump has the label of a statement that break can leave, and of a loop's body for continue.
type jump struct {
	name      string
	end, next Int
	isLoop    bool
}

func (t *translator) breakable(statement ast.Stmt, name string) []Statement {
	to := jump{name: name, end: t.temporary(), next: t.temporary()}
	switch statement.(type) {
	case *ast.RangeStmt, *ast.ForStmt:
		to.isLoop = true
	}
	t.jumps = append(t.jumps, to)
	defer func() { t.jumps = t.jumps[:len(t.jumps)-1] }()

	var inside []Statement
	switch s := statement.(type) {
	case *ast.RangeStmt:
		return t.rangeLoop(s, to)
	case *ast.ForStmt:
		return t.forLoop(s, to)
	case *ast.SwitchStmt:
		inside = t.valueSwitch(s)
	case *ast.TypeSwitchStmt:
		inside = t.typeSwitch(s)
	case *ast.SelectStmt:
		inside = t.selection(s)
	default:
		t.giveUp(statement) // Only a goto could use its label.
	}
	return []Statement{StatementBlock{t.snippet(statement), to.end, inside}}
}

// cases makes a chain of ifs from a switch's clauses.
func (t *translator) cases(body *ast.BlockStmt, guard func(*ast.CaseClause) Expression) (chain []Statement) {
	for _, clause := range body.List {
		if clause := clause.(*ast.CaseClause); clause.List == nil {
			chain = t.statements(clause.Body...)
		}
	}
	for _, clause := range slices.Backward(body.List) {
		if clause := clause.(*ast.CaseClause); clause.List != nil {
			chain = []Statement{t.branch(clause, guard(clause), t.statements(clause.Body...), chain)}
		}
	}
	return chain
}

func (t *translator) valueSwitch(s *ast.SwitchStmt) []Statement {
	first := t.statement(s.Init)
	var tag Expression = ExpressionTruth{true}
	if s.Tag != nil {
		id := t.temporary()
		first = append(first, t.set(s.Tag, TargetVariable{Variable{ID: id}}, t.expression(s.Tag)))
		tag = ExpressionVariable{id}
	}
	return append(first, t.cases(s.Body, func(clause *ast.CaseClause) Expression {
		operands := []Expression{tag}
		for _, candidate := range clause.List {
			operands = append(operands, t.expression(candidate))
		}
		return t.operation(clause.List[0], OperatorAmong, operands...)
	})...)
}

func (t *translator) typeSwitch(s *ast.TypeSwitchStmt) []Statement {
	subject := s.Assign
	if assign, ok := subject.(*ast.AssignStmt); ok {
		subject = &ast.ExprStmt{X: assign.Rhs[0]} // The clauses' variables aren't tracked.
	}
	chain := t.cases(s.Body, func(*ast.CaseClause) Expression { return t.read(s.Assign) })
	return append(t.statements(s.Init, subject), chain...)
}

func (t *translator) selection(s *ast.SelectStmt) (first []Statement) {
	var chain []Statement
	for _, clause := range slices.Backward(s.Body.List) {
		clause := clause.(*ast.CommClause)
		first = append(first, t.statement(clause.Comm)...)
		chain = []Statement{t.branch(clause, t.read(clause), t.statements(clause.Body...), chain)}
	}
	return append(first, chain...)
}

func (t *translator) loop(s ast.Stmt, body *ast.BlockStmt, to jump, subject Expression) Loop {
	source := t.snippet(s)
	source.Code = t.CodeBetween(s.Pos(), body.Pos())
	return Loop{
		Source: source, Label: to.end, Subject: subject, Position: TargetDiscard{}, Item: TargetDiscard{},
		Body: []Statement{StatementBlock{source, to.next, t.statement(body)}},
	}
}

func (t *translator) rangeLoop(s *ast.RangeStmt, to jump) []Statement {
	loop := t.loop(s, s.Body, to, t.expression(s.X))
	if s.Tok == token.ASSIGN {
		t.giveUp(s) // Such a loop can assign to anything, with conversions.
	}
	if s.Key != nil {
		loop.Position = t.target(s.Key)
	}
	if s.Value != nil {
		loop.Item, loop.ReusesItem = t.target(s.Value), t.IsReusedByPasses(t.Variable(s.Value))
	}
	return []Statement{StatementRepeat{loop}}
}

func (t *translator) forLoop(s *ast.ForStmt, to jump) []Statement {
	if counter, list := t.CountsThrough(s); list != nil {
		loop := t.loop(s, s.Body, to, t.expression(list))
		loop.Position = t.target(counter)
		return []Statement{StatementRepeat{loop}}
	}
	loop := t.loop(s, s.Body, to, t.read(s))
	loop.Body = append(loop.Body, t.statement(s.Post)...)
	if s.Cond != nil {
		stop := t.branch(s.Cond, t.expression(s.Cond), nil, []Statement{StatementLeave{to.end}})
		loop.Body = append([]Statement{stop}, loop.Body...)
	}
	return append(t.statement(s.Init), StatementRepeat{loop})
}

// ---- Expressions

func (t *translator) operation(node ast.Node, operator Operator, operands ...Expression) Expression {
	return ExpressionOperation{t.snippet(node), operator, operands}
}

// apply is operation, for operands that aren't translated yet.
func (t *translator) apply(node ast.Node, operator Operator, operands ...ast.Expr) Expression {
	var translated []Expression
	for _, operand := range operands {
		translated = append(translated, t.expression(operand))
	}
	return t.operation(node, operator, translated...)
}

func (t *translator) read(node ast.Node, operands ...ast.Expr) Expression {
	return t.apply(node, OperatorRead, operands...)
}

func (t *translator) keep(node ast.Node, operands ...ast.Expr) Expression {
	return t.operation(node, OperatorKeep, t.copies(operands)...)
}

// copies translates values that are handed to unknown code. It can't change the form through one
// that holds no references.
func (t *translator) copies(values []ast.Expr) (all []Expression) {
	for _, value := range values {
		switch {
		case value == nil || t.Types[value].IsType():
		case gosource.HoldsReferences(t.TypeOf(value)) || gosource.IsText(t.TypeOf(value)):
			all = append(all, t.expression(value))
		default:
			all = append(all, t.read(value, value))
		}
	}
	return all
}

func (t *translator) expression(e ast.Expr) Expression {
	e = ast.Unparen(e)
	if value := t.Types[e].Value; value != nil {
		return t.constant(e, value, t.TypeOf(e))
	}
	if t.IsErrorOf(t.wrapper, e) {
		return t.variable(e, t.wrapper.Error)
	}
	if v := t.Variable(e); v != nil {
		return t.variable(e, v)
	}
	switch e := e.(type) {
	case *ast.SelectorExpr:
		if selection := t.Selections[e]; selection != nil && selection.Kind() == types.FieldVal {
			field, _ := t.fields(e, selection.Index())
			return field
		}
		return t.operation(e, OperatorKeep, t.receiver(e))
	case *ast.IndexExpr:
		return t.apply(e, OperatorIndex, e.X, e.Index)
	case *ast.StarExpr:
		return t.apply(e, OperatorDereference, e.X)
	case *ast.UnaryExpr:
		return t.unary(e)
	case *ast.BinaryExpr:
		return t.binary(e)
	case *ast.CallExpr:
		return t.call(e)
	case *ast.CompositeLit:
		return t.literal(e)
	case *ast.FuncLit:
		if t.IsClosure(e) {
			return t.read(e) // Each call of it is followed.
		}
		return t.operation(e, OperatorKeep, t.captured(e)...)
	case *ast.SliceExpr:
		return t.keep(e, e.X, e.Low, e.High, e.Max)
	case *ast.TypeAssertExpr:
		return t.keep(e, e.X)
	}
	return t.read(e) // Only names, literals and types are left.
}

// captured translates the variables that a closure may change, which aren't copies.
func (t *translator) captured(literal *ast.FuncLit) (all []Expression) {
	for _, name := range t.Captured(literal) {
		if t.IsReusedByPasses(t.Variable(name)) {
			all = append(all, t.apply(literal, OperatorAddress, name)) // It may be used in a later pass.
		} else {
			all = append(all, t.expression(name))
		}
	}
	return all
}

func (t *translator) constant(node ast.Node, value constant.Value, of types.Type) Expression {
	if value.Kind() == constant.Bool {
		return ExpressionTruth{constant.BoolVal(value)}
	}
	if text, ok := gosource.ExactText(value); ok {
		return ExpressionConstant{ConstantText{text}}
	}
	if digits, ok := gosource.ExactNumber(value, of); ok {
		return ExpressionConstant{ConstantNumber{digits}}
	}
	return t.read(node)
}

func (t *translator) zero(node ast.Node, of types.Type) Expression {
	switch {
	case gosource.IsError(of):
		return ExpressionNoError{}
	case gosource.IsFlag(of):
		return ExpressionTruth{false}
	case gosource.IsText(of):
		return ExpressionConstant{ConstantText{""}}
	case gosource.IsNumber(of):
		return ExpressionConstant{ConstantNumber{"0"}}
	case t.IsTime(of):
		return t.operation(node, OperatorZeroTime)
	}
	if _, isSlice := of.Underlying().(*types.Slice); isSlice {
		return t.operation(node, OperatorList)
	}
	return t.read(node)
}

func (t *translator) variable(node ast.Node, v *types.Var) Expression {
	if v.Name() != "_" && t.IsTracked(v) {
		return t.holding(node, v, ExpressionVariable{t.variableID(v)})
	}
	if initial := t.FixedError(v); initial != nil {
		// This makes the error anew at each use, so that each is a rejection of its own.
		made := t.expression(initial).(ExpressionOperation)
		return t.operation(node, made.Operator, made.Operands...)
	}
	if literal := t.FixedLiteral(v); literal != nil {
		return t.converted(literal, v.Type())
	}
	if expression := t.FixedPattern(v); expression != nil {
		return t.apply(node, OperatorCompile, expression)
	}
	return t.read(node)
}

// fields follows a path of field positions from a selector's left side, and also returns the type
// that it ends at.
func (t *translator) fields(e *ast.SelectorExpr, path []int) (Expression, types.Type) {
	value, of := t.expression(e.X), t.TypeOf(e.X)
	for _, i := range path {
		if pointer, ok := of.Underlying().(*types.Pointer); ok {
			of = pointer.Elem()
		}
		record := of.Underlying().(*types.Struct)
		of = record.Field(i).Type()
		field := ExpressionField{Source: t.snippet(e), Base: value, Shape: ShapeHidden{}}
		if name, ok := gosource.JSONName(record, i); ok && (name != "" || !t.IsTime(of)) {
			field.Name, field.Shape = name, shape(t.ShapeOf(of))
		}
		value = field
	}
	return value, of
}

// receiver returns what a method is given as its receiver.
func (t *translator) receiver(e *ast.SelectorExpr) Expression {
	selection := t.Selections[e]
	if selection == nil || selection.Kind() != types.MethodVal {
		return t.expression(e.X)
	}
	value, of := t.fields(e, selection.Index()[:len(selection.Index())-1])
	wanted := selection.Obj().(*types.Func).Signature().Recv().Type()
	switch {
	case gosource.IsPointer(wanted) && !gosource.IsPointer(of):
		return t.operation(e, OperatorAddress, value)
	case !gosource.IsPointer(wanted) && gosource.IsPointer(of):
		return t.operation(e, OperatorDereference, value)
	}
	return value
}

func shape(of *gosource.Shape) Shape {
	switch of.Kind {
	case gosource.Text:
		return ShapeText{}
	case gosource.Number:
		return ShapeNumber{}
	case gosource.Flag:
		return ShapeFlag{}
	case gosource.Time:
		return ShapeTime{}
	case gosource.Record:
		return ShapeRecord{}
	case gosource.FlatAnswer:
		return ShapeFlatAnswer{}
	case gosource.List:
		return ShapeList{shape(of.Inner)}
	case gosource.Map:
		return ShapeMap{shape(of.Inner)}
	case gosource.Pointer:
		return ShapePointer{shape(of.Inner)}
	case gosource.Generic:
		return ShapeGeneric{}
	}
	return ShapeHidden{}
}

func (t *translator) unary(e *ast.UnaryExpr) Expression {
	_, isLiteral := ast.Unparen(e.X).(*ast.CompositeLit)
	switch {
	case e.Op == token.NOT:
		return t.apply(e, OperatorOpposite, e.X)
	case e.Op == token.AND && isLiteral && gosource.IsError(t.TypeOf(e)):
		return t.apply(e, OperatorNewError, e.X)
	case e.Op == token.AND:
		return t.apply(e, OperatorAddress, e.X)
	}
	return t.read(e, e.X)
}

var binaryOperators = map[token.Token]Operator{
	token.LAND: OperatorBoth, token.LOR: OperatorEither,
	token.EQL: OperatorEqual, token.LSS: OperatorLess, token.GTR: OperatorGreater,
}

// No number that can be compared on a tablet is NaN, so each of these is just the other's opposite.
var opposites = map[token.Token]token.Token{token.NEQ: token.EQL, token.GEQ: token.LSS, token.LEQ: token.GTR}

func (t *translator) binary(e *ast.BinaryExpr) Expression {
	if t.IsPointerOf(t.wrapper, e.X) {
		return ExpressionTruth{e.Op == token.NEQ} // It's only ever compared with nil.
	}
	if t.IsNil(e.X) || t.IsNil(e.Y) {
		isSet := t.apply(e, OperatorIsSet, slices.DeleteFunc([]ast.Expr{e.X, e.Y}, t.IsNil)...)
		if e.Op == token.EQL {
			return t.operation(e, OperatorOpposite, isSet)
		}
		return isSet
	}
	if e.Op == token.LAND || e.Op == token.LOR {
		return t.apply(e, binaryOperators[e.Op], gosource.Chained(e, e.Op)...)
	}
	if operator, ok := binaryOperators[e.Op]; ok {
		return t.apply(e, operator, e.X, e.Y)
	}
	if opposite, ok := opposites[e.Op]; ok {
		return t.operation(e, OperatorOpposite, t.apply(e, binaryOperators[opposite], e.X, e.Y))
	}
	if e.Op == token.ADD && gosource.IsText(t.TypeOf(e)) {
		return t.joined(e, "%s%s", t.expression(e.X), t.expression(e.Y))
	}
	return t.read(e, e.X, e.Y) // Arithmetic can overflow, which a tablet's wouldn't.
}

func (t *translator) literal(e *ast.CompositeLit) Expression {
	if t.IsTime(t.TypeOf(e)) {
		return t.zero(e, t.TypeOf(e)) // It has no field that could be set.
	}
	members := t.Members(e)
	var operands []Expression
	switch of := t.TypeOf(e).Underlying().(type) {
	case *types.Struct:
		return t.operation(e, OperatorRecord, t.copies(members)...)
	case *types.Slice:
		if len(members) == len(e.Elts) { // No item names its position.
			return t.list(e, members, of.Elem())
		}
	case *types.Map:
		operands = append(operands, t.zero(e, of.Elem()))
		for pair := range slices.Chunk(members, 2) {
			operands = append(operands, t.converted(pair[0], of.Key()), t.converted(pair[len(pair)-1], of.Elem()))
		}
		return t.operation(e, OperatorLookup, operands...)
	}
	return t.keep(e, members...)
}

func (t *translator) list(node ast.Node, items []ast.Expr, of types.Type) Expression {
	var operands []Expression
	for _, item := range items {
		operands = append(operands, t.handedOn(item, t.converted(item, of), of))
	}
	return t.operation(node, OperatorList, operands...)
}

// ---- Calls

func (t *translator) call(e *ast.CallExpr) Expression {
	switch t.KindOfCall(e) {
	case gosource.Conversion:
		return t.conversion(e, e.Args[0])
	case gosource.ClosureCall:
		return t.handedOn(e, t.wrapperCall(e, t.Closure(t.Variable(e.Fun)), nil, false), t.TypeOf(e))
	case gosource.ChainedCall:
		return t.unknownCall(e)
	case gosource.IteratorCall:
		return t.apply(e, OperatorIterate, e.Args...)
	case gosource.ErrorTextCall:
		return t.joined(e, "%s", t.expression(e.Fun.(*ast.SelectorExpr).X))
	case gosource.StandardCall:
		if understood := t.standardCall(e); understood != nil {
			return understood
		}
	}
	return t.handedOn(e, t.helperCall(e), t.TypeOf(e))
}

// standardCall has every builtin and library call that means something to the tracer, and returns nil
// for any other. gosource/outside.go has to declare one before it can be named here.
func (t *translator) standardCall(e *ast.CallExpr) Expression {
	function := func(operator Operator) Expression { return t.apply(e, operator, e.Args...) }
	method := func(operator Operator, more ...Expression) Expression {
		if !t.HasPlainArguments(e) {
			return nil
		}
		return t.operation(e, operator, append(t.arguments(e), more...)...)
	}
	switch t.Standard(e) {
	case "len":
		return function(OperatorSize)
	case "cap":
		return function(OperatorRead)
	case "new":
		if t.Types[e.Args[0]].IsType() && gosource.IsError(t.TypeOf(e)) {
			return t.operation(e, OperatorNewError, t.operation(e, OperatorRecord))
		}
	case "append":
		if slice, ok := t.TypeOf(e.Args[0]).Underlying().(*types.Slice); ok {
			return t.operation(e, OperatorAppend, t.expression(e.Args[0]), t.rest(e, 1, slice.Elem()))
		}
	case "errors.New":
		return function(OperatorNewError)
	case "errors.Join":
		return t.operation(e, OperatorJoinErrors, t.rest(e, 0, gosource.ErrorType))
	case "fmt.Errorf":
		return t.operation(e, OperatorNewError, t.format(e))
	case "fmt.Sprintf":
		return t.format(e)
	case "regexp.Compile":
		return t.operation(e, OperatorWithoutError, function(OperatorCompile))
	case "regexp.MustCompile":
		return function(OperatorCompile)
	case "regexp.MatchString": // This is the name of a method and of a function.
		if t.Callee(e).Signature().Recv() != nil || len(e.Args) != 2 {
			return method(OperatorMatches)
		}
		matches := t.operation(e, OperatorMatches, t.apply(e, OperatorCompile, e.Args[0]), t.expression(e.Args[1]))
		return t.operation(e, OperatorWithoutError, matches)
	case "slices.Contains":
		return function(OperatorContains)
	case "strings.Contains":
		return function(OperatorHasPart)
	case "strings.EqualFold":
		return function(OperatorEqualFold)
	case "strings.HasPrefix":
		return function(OperatorHasPrefix)
	case "strings.HasSuffix":
		return function(OperatorHasSuffix)
	case "strings.Join":
		return t.joined(e, "%s", t.copies(e.Args)...)
	case "strings.ToLower":
		return function(OperatorLower)
	case "strings.ToUpper":
		return function(OperatorUpper)
	case "strings.TrimSpace":
		return function(OperatorTrim)
	case "time.After":
		return method(OperatorAfter)
	case "time.Before":
		return method(OperatorBefore)
	case "time.Equal":
		return method(OperatorSameTime)
	case "time.IsZero":
		return method(OperatorSameTime, t.operation(e, OperatorZeroTime))
	case "time.Parse":
		return function(OperatorParseTime)
	case "utf8.RuneCountInString":
		return function(OperatorCharacters)
	}
	return nil
}

// joined is a text that only matters to a message, which shows its pieces by a pattern.
func (t *translator) joined(node ast.Node, pattern string, pieces ...Expression) Expression {
	return t.operation(node, OperatorFormat, append([]Expression{ExpressionConstant{ConstantText{pattern}}}, pieces...)...)
}

func (t *translator) format(e *ast.CallExpr) Expression {
	if e.Ellipsis.IsValid() {
		return t.apply(e, OperatorFormatSlice, e.Args...)
	}
	return t.apply(e, OperatorFormat, e.Args...)
}

// helperCall translates a call as one of a function in the source, if it is one.
func (t *translator) helperCall(e *ast.CallExpr) Expression {
	if fn := t.Callee(e); t.Decl(fn) != nil && t.HasPlainArguments(e) {
		return ExpressionCall{t.snippet(e), t.functionID(fn), t.arguments(e)}
	}
	operands := []Expression{t.unknownCall(e)}
	for _, fn := range t.GuessedMethods(e.Fun) {
		if t.Decl(fn) != nil && gosource.ReturnsError(fn.Signature()) {
			operands = append(operands, t.guessedCall(e, fn))
		}
	}
	if len(operands) == 1 {
		return operands[0]
	}
	return t.operation(e, OperatorGuessedError, operands...)
}

// guessedCall only passes a method the constants and the texts that its messages may show.
func (t *translator) guessedCall(e *ast.CallExpr, fn *types.Func) Expression {
	arguments := slices.Repeat([]Expression{t.read(e)}, 1+fn.Signature().Params().Len())
	for i, argument := range e.Args[:min(len(e.Args), len(arguments)-1)] {
		if t.Types[argument].Value != nil || t.Variable(argument) != nil && gosource.IsText(t.TypeOf(argument)) {
			arguments[i+1] = t.expression(argument)
		}
	}
	return ExpressionCall{t.snippet(e), t.functionID(fn), arguments}
}

// isGuessedError reports whether a value is one. That's wholly unknown, so no conversion changes it.
func isGuessedError(value Expression) bool {
	operation, ok := value.(ExpressionOperation)
	return ok && operation.Operator == OperatorGuessedError
}

// arguments returns one for each parameter, with any receiver first.
func (t *translator) arguments(e *ast.CallExpr) (all []Expression) {
	if selector, ok := ast.Unparen(e.Fun).(*ast.SelectorExpr); ok && t.Selections[selector] != nil {
		all = append(all, t.receiver(selector))
	}
	signature := t.TypeOf(e.Fun).(*types.Signature)
	for i, wanted := range gosource.TypesOf(signature.Params()) {
		if signature.Variadic() && i == signature.Params().Len()-1 {
			all = append(all, t.rest(e, i, wanted.(*types.Slice).Elem()))
		} else {
			all = append(all, t.converted(e.Args[i], wanted))
		}
	}
	return all
}

// rest translates the variadic arguments of a call, which start at a position, as one slice.
func (t *translator) rest(e *ast.CallExpr, position int, of types.Type) Expression {
	if e.Ellipsis.IsValid() {
		return t.expression(e.Args[len(e.Args)-1])
	}
	return t.list(e, e.Args[position:], of)
}

// handedOn puts a place on the trail of a value, if it's an error.
func (t *translator) handedOn(node ast.Node, value Expression, of types.Type) Expression {
	if gosource.IsError(of) {
		return t.operation(node, OperatorHandOn, value)
	}
	return value
}

func (t *translator) unknownCall(e *ast.CallExpr) Expression {
	return t.operation(e, OperatorKeep, append([]Expression{t.expression(e.Fun)}, t.copies(e.Args)...)...)
}

// ---- Conversions

// conversion translates T(x), which is only understood if it can't change the value.
func (t *translator) conversion(e *ast.CallExpr, value ast.Expr) Expression {
	from, to := t.TypeOf(value), t.TypeOf(e)
	switch {
	case types.IsInterface(to) || t.IsNil(value) || gosource.IsInvalid(to):
		return t.converted(value, to)
	case gosource.KeepsValue(from, to):
		return t.expression(value)
	}
	return t.keep(e, value)
}

// converted translates a value that's assigned, passed or returned as the wanted type, which is nil
// if the value is discarded.
func (t *translator) converted(e ast.Expr, wanted types.Type) Expression {
	if t.IsNil(e) && wanted != nil {
		return t.zero(e, wanted)
	}
	return t.convert(ast.Unparen(e), t.expression(e), t.TypeOf(e), wanted)
}

func (t *translator) convert(node ast.Node, value Expression, of, wanted types.Type) Expression {
	if wanted == nil || isGuessedError(value) {
		return value
	}
	switch gosource.EffectOfAssigning(of, wanted) {
	case gosource.Unchanged:
		return value
	case gosource.BecomesError:
		return t.operation(node, OperatorNewError, value)
	case gosource.MayBecomeError:
		return t.operation(node, OperatorPerhapsError, value)
	}
	if gosource.HoldsReferences(of) {
		return t.operation(node, OperatorKeep, value)
	}
	return t.operation(node, OperatorRead, value)
}

// convertedAll takes a value for each type, or one that has several results. Those go through
// variables of their own, which the statements assign.
func (t *translator) convertedAll(values []ast.Expr, wanted []types.Type) (first []Statement, all []Expression) {
	if len(values) == len(wanted) {
		for i, value := range values {
			all = append(all, t.converted(value, wanted[i]))
		}
		return nil, all
	}
	value := ast.Unparen(values[0])
	assign := StatementAssign{Source: t.snippet(value), Values: []Expression{t.expression(value)}}
	if isGuessedError(assign.Values[0]) {
		return nil, append(slices.Repeat([]Expression{t.read(value)}, len(wanted)-1), assign.Values[0])
	}
	if lookup, ok := value.(*ast.IndexExpr); ok {
		assign.Values = append(assign.Values, t.apply(lookup, OperatorHasKey, lookup.X, lookup.Index))
	}
	for i := range wanted {
		var of types.Type = types.Typ[types.Invalid]
		if tuple, ok := t.TypeOf(value).(*types.Tuple); ok && i < tuple.Len() {
			of = tuple.At(i).Type()
		}
		id := t.temporary()
		assign.Targets = append(assign.Targets, TargetVariable{Variable{ID: id}})
		all = append(all, t.convert(value, t.handedOn(value, ExpressionVariable{id}, of), of, wanted[i]))
	}
	return []Statement{assign}, all
}
