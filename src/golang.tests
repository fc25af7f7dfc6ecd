import ./samples { source_files }
import ./syntax { Body }

fn load(files: [(Str, Str)], tags: [Text] = [], validators: [Text] = []) -> Program {
  Go.load(source_files(files), Build { tags }, validators, false)
}

// Each validator's name, and the type of its form.
fn Program.listing(self) -> List<Text> {
  @validators.map(each => "{@functions[each.function].name} {each.form?.type_name else "-"}")
}

fn failure(files: [(Str, Str)], validators: [Text] = []) -> Text {
  _ = load(files, validators: validators) catch e { return e.message }
  ""
}

test "only the files of the build are read" {
  files = [
    ("a.go", "package p; func ValidateA() \{}"),
    ("a_test.go", "not Go"),
    ("a_windows.go", "package p; func ValidateWindows() \{}"),
    ("prod.go", "//go:build prod\npackage p; func ValidateProd() \{}"),
  ]

  expect load(files).listing() == ["p.ValidateA -"]
  expect load(files, ["prod"]).listing() == ["p.ValidateA -", "p.ValidateProd -"]
}

test "a syntax error is reported with its place" {
  expect failure([("a.go", "package p\nfunc ;")]).starts_with("a.go:2:6: ")
}

test "an import from outside the module is no error" {
  expect failure([("a.go", `package p; import "example.com/db"; var _ db.Row`)]) == ""
}

const server = `
  package p
  type Server struct{ db int }
  type Visit struct{ Site string "json:\"site\"" }
  type Limits struct{ Most int "json:\"most\"" }
  func (v *Visit) Validate(l Limits) error { validateSite(v); return ValidateText(v.Site) }
  func (s *Server) ValidateNew(v Visit) error { return v.Validate(Limits{}) }
  func ValidateVisit(l Limits, v *Visit) error { return nil }
  func ValidateChange(before, after *Visit) error { return nil }
  func validateSite(v *Visit) error { return nil }
  func ValidateText(s string) error { return nil }
  func validatePing(v *Visit) error { return validatePong(v) }
  func validatePong(v *Visit) error { return validatePing(v) }
  func (s *Server) accept(v *Visit) error { return nil }
  `

test "validators are found by name, their helpers aren't listed, and no form is guessed" {
  expect load([("a.go", server)]).listing() == [
    "p.Visit.Validate p.Visit",
    "p.Server.ValidateNew p.Visit",
    "p.ValidateVisit p.Visit",
    "p.ValidateChange -",
    "p.validatePing p.Visit",
    "p.validatePong p.Visit",
  ]
}

test "a validator that's only called through an interface isn't just a helper" {
  source = `
    package p
    type Visit struct{ Site string }
    func (v Visit) validate() error { return validateSite(v) }
    func validateSite(v Visit) error { return nil }
    func validateAny(form interface{ validate() error }) error { return form.validate() }
    `

  expect load([("a.go", source)]).listing() == ["p.Visit.validate p.Visit", "p.validateAny -"]
}

test "a folder that's named after the top package gives its validators other names" {
  source = `package forms; type Visit struct{}; func Validate(v Visit) error { return nil }`
  expect load([("a.go", source), ("forms/a.go", source)]).listing()
    == ["forms.Validate forms.Visit", "./forms.Validate ./forms.Visit"]
}

test "another function can be named" {
  expect load([("a.go", server)], validators: ["Server.accept"])
    .listing()
    .has("p.Server.accept p.Visit")
  expect failure([("a.go", server)], ["cept"]) == "there's no function named cept"
}

test "rejections are found behind packages, closures, tables and interfaces" {
  main = `
    package p
    import ("errors"; "example.com/m/text")
    type Rule interface{ Check() error }
    type open struct{}
    func (open) Check() error { panic("method") }
    var errSite = errors.New("only a declaration")
    var checks = []func() error{ func() error { return errSite } }
    func Validate(r Rule) error {
      text.Check()
      if _ = checks; r == nil { return nil }
      return r.Check()
    }
    `

  helper = `package text; import "fmt"; func Check() (err error) { err = fmt.Errorf("x"); return }`
  program = load([("go.mod", "module example.com/m"), ("a.go", main), ("text/b.go", helper)])
  rejections = program.validators[0].reach.flat_map(id => program.functions[id].rejections)
  expect rejections.map(rejection => rejection.code)
    == ["errSite", "r.Check()", `fmt.Errorf("x")`, "return", `panic("method")`]
}

fn rejections_in(code: Str) -> List<Text> {
  program = load([("a.go", `package p; import ("context"; "errors"); ` + code)])
  program.validators[0].reach
    .flat_map(id => program.functions[id].rejections)
    .map(each => each.code)
}

test "rejections are found behind a generic interface, and in an embedded struct" {
  source = `
    type Rule[T any] interface{ Check(T) error; Name() string }
    type base struct{}
    func (base) Check(string) error { return errors.New("no") }
    type short struct{ base }
    func (short) Name() string { return "short" }
    func Validate(r Rule[string]) error { return r.Check("") }
    `

  expect rejections_in(source) == [`r.Check("")`, `errors.New("no")`]
}

test "an error that a helper makes, or that's joined, is a rejection where it's kept" {
  source = `
    var ErrSite error
    func problem(string) error { return nil }
    func Validate() (err error) {
      var errs []error
      errs = append(errs, problem("a"))
      err = errors.Join(err, ErrSite)
      err = context.Canceled
      defer func() { err = problem("b") }()
      return nil
    }
    `

  expect rejections_in(source) == [`problem("a")`, "ErrSite", "context.Canceled", `problem("b")`]
}

test "an error that's assigned or collected is a rejection where it's made" {
  source = `
    package p
    import "errors"
    type Problem struct{ Text string }
    func (Problem) Error() string { return "" }
    type Problems []error
    func (Problems) Error() string { return "" }
    var ErrSite = errors.New("only a declaration")
    func Validate() error {
      errs := Problems{}
      errs = append(errs, &Problem{"a"}, Problem{"b"}, ErrSite)
      var first error = Problem{"c"}
      if first != ErrSite { first = ErrSite }
      errs = append(errs, first)
      return nil
    }
    `

  expect load([("a.go", source)]).functions[0].rejections.map(rejection => rejection.code)
    == [`&Problem{"a"}`, `Problem{"b"}`, "ErrSite", `Problem{"c"}`, "ErrSite"]
}

fn body_of(code: Str) -> Body { load([("a.go", "package p; {code}")]).functions[0].body }

test "a condition is handed over with its field's JSON name and its constant's value" {
  body = body_of(`
    type Visit struct{ Score int "json:\"score\"" }
    const most = 2 + 3
    func Validate(v Visit) error { if v.Score > most { return nil }; return nil }
    `)

  :followed(_, [_, :branch([arm], _), ..]) = body else panic("no if")
  :operation(_, :greater, operands) = arm.guard else panic("no comparison")
  expect operands is [:field(_, :variable(_), "score", :number), :constant(:number("5"))]
}

test "a function that could change its result later, or has a type error, isn't followed" {
  expect body_of(`func Validate() error { defer cleanUp(); return nil }; func cleanUp() {}`)
    == :opaque("uses `defer cleanUp()`")
  expect body_of(`func Validate() error { return missing }`)
    == :opaque("has a type error: undefined: missing")
}
