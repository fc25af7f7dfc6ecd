// Runs the extractor on samples of Go, for the tests.
import ./extract
import ./findings { Finding }
import ./golang { Go }
import ./notation
import ./output { Report }
import ./summary
import ./syntax { Build, SourceFile }

// A server of one package, p. A test's own code goes in a.go, and `declarations` in types.go. Both
// start on line 2, after a line that imports all that any sample uses.
pub data Sample {
  declarations: Text = "",
  parameters: Text = "r *Report",  // of the validator that `findings_of` writes
  manifest: Text? = none,          // go.mod
  build_line: Text = "",           // goes above a.go's first line
  named: List<Text> = [],          // by --validator
  knows_formats: Bool = false,
}

const head = `package p; import ("context"; "errors"; "fmt"; "maps"; "os"; "regexp"; "slices"; `
  + `"strings"; "sync"; "time"; "unicode/utf8"; "example.com/db")`

pub fn Sample.reports(self, code: Str) -> List<Report> {
  top = if @build_line.is_empty() { copy head } else { "{@build_line}\n{head}" }
  (own, declared) = ("{top}\n{code}", "{head}\n{@declarations}")
  var files: List<(Str, Str)> = [("a.go", own), ("types.go", declared)]
  if @manifest is some(text) { files.push(("go.mod", text)) }
  reports_in(files, @named, @knows_formats)
}

pub fn Sample.findings(self, code: Str) -> List<Finding> {
  @reports(code).flat_map(report => report.findings)
}

// `body` is that of `Validate`, apart from a last `return nil`. It starts on line 2.
pub fn Sample.findings_of(self, body: Str, helpers: Str = "") -> List<Finding> {
  @findings("func Validate({@parameters}) error \{ {body}\nreturn nil }\n{helpers}")
}

pub fn Sample.checks(self, body: Str, helpers: Str = "") -> List<Text> {
  outline(@findings_of(body, helpers))
}

// For a server that a test spells out in full, as each file's name and text.
pub fn findings_in(files: [(Str, Str)]) -> List<Finding> {
  reports_in(files, [], knows_formats: false).flat_map(report => report.findings)
}

pub fn source_files(files: [(Str, Str)]) -> List<SourceFile> {
  files.map(((name, text)) => SourceFile { name, contents: copy text.bytes })
}

fn reports_in(files: [(Str, Str)], named: [Text], knows_formats: Bool) -> List<Report> {
  sources = source_files(files)
  plain = Go.load(sources, Build {}, named, false)
  if not knows_formats { return extract.reports(plain) }
  extract.reports_with_formats(plain, Go.load(sources, Build {}, named, true))
}

// Turns each 'name' in some code into a field's JSON tag.
pub fn with_tags(code: Str) -> Text {
  var tagged = ""
  for at, piece in code.split('\'').list() {
    tagged.add(if at % 2 == 0 { piece } else { "`json:\"{piece}\"`" })
  }

  tagged
}

const usual_types = `
  type Item struct{ Result, Note string; Skip bool; Photos []string }
  type Form struct{ Site, Kind string; Score int; Draft bool; Heat *float64; Items []Item }
  var bad = errors.New("bad")
  `

// The sample that most tests use, through `checks`, `labels` and their forms with --formats.
const usual = Sample { declarations: usual_types, parameters: "f *Form" }
const usual_with_formats = Sample { ..usual, knows_formats: true }

// Each rule's check as it's in the rule file, but without quotes. A server-only check is "server".
pub fn outline(findings: [Finding]) -> List<Text> {
  findings.map(finding => match finding.verdict {
    :extracted(rule) => notation.written(rule).json().replace(`""`, "''").replace(`"`, "")
    :server_only(_) => "server"
  })
}

pub fn checks(body: Str, helpers: Str = "") -> List<Text> { usual.checks(body, helpers) }

// The same with --formats. The pattern for any text is shown as "…".
pub fn format_checks(body: Str, helpers: Str = "") -> List<Text> {
  usual_with_formats.checks(body, helpers).map(check => check.replace("[\\u0000-\u{10ffff}]*", "…"))
}

pub fn labels(body: Str, helpers: Str = "") -> List<Text> {
  labels_of(usual.findings_of(body, helpers))
}

pub fn format_labels(body: Str, helpers: Str = "") -> List<Text> {
  labels_of(usual_with_formats.findings_of(body, helpers))
}

pub fn labels_of(findings: [Finding]) -> List<Text> {
  findings.map(finding => match finding.verdict {
    :extracted(rule) => "{summary.kind_of(rule).name} {summary.field_of(rule)}: {finding.message}"
    :server_only(reason) => reason
  })
}

// Checks of the usual sample that many tests have, and the rules that they give.
pub const needs_site = `; if f.Site == "" { return errors.New("no site") }`
pub const has_site = "[!=,[text,Site],'']"
pub const needs_note = `if item.Result == "fail" && item.Note == "" { return bad }`
pub const has_note = "[if,[=,[text,Items[].Result],fail],[!=,[text,Items[].Note],'']]"
pub const has_kind = "[in,[text,Kind],[roof,wall]]"

pub const required = `
  func required(name, text string) error {
    if text == "" { return fmt.Errorf("%s is required", name) }
    return nil
  }
  `
