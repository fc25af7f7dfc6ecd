// Runs the extractor on samples of Go, for the tests.
import ./extract
import ./findings { Finding }
import ./golang { Go }
import ./notation
import ./summary
import ./syntax { Build, SourceFile }

// This is one line, so that a sample's first line is line 2.
const preamble = `package p; import ("errors"; "fmt"; "slices"; "strings"; "unicode/utf8"; "sync"; "regexp"; "time"; "example.com/db"); `
  + `type Item struct{ Result, Note string; Skip bool; Photos []string }; `
  + `type Form struct{ Site, Kind string; Score int; Draft bool; Heat *float64; Items []Item }; `
  + `var bad = errors.New("bad")`

pub fn findings_in(files: [(Str, Str)], knows_formats: Bool = false) -> List<Finding> {
  sources = files.map(((name, text)) => SourceFile { name, contents: copy text.bytes })
  plain = Go.load(sources, Build {}, [], false)
  reports = if knows_formats {
    extract.reports_with_formats(plain, Go.load(sources, Build {}, [], true))
  } else {
    extract.reports(plain)
  }

  reports.flat_map(report => report.findings)
}

// `body` is that of `func Validate(f *Form) error`, apart from a last `return nil`.
pub fn findings_of(body: Str, helpers: Str = "", knows_formats: Bool = false) -> List<Finding> {
  code = "{preamble}; func Validate(f *Form) error \{\n{body}\nreturn nil }\n{helpers}"
  findings_in([("a.go", code)], knows_formats)
}

// Each rule's check as it's in the rule file, but without quotes. A server-only check is "server".
pub fn outline(findings: [Finding]) -> List<Text> {
  findings.map(finding => match finding.verdict {
    :extracted(rule) => notation.written(rule).json().replace(`""`, "''").replace(`"`, "")
    :server_only(_) => "server"
  })
}

pub fn checks(body: Str, helpers: Str = "") -> List<Text> { outline(findings_of(body, helpers)) }

// The same with --formats. The pattern for any text is shown as "…".
pub fn format_checks(body: Str, helpers: Str = "") -> List<Text> {
  outline(findings_of(body, helpers, knows_formats: true))
    .map(check => check.replace("[\\u0000-\u{10ffff}]*", "…"))
}

pub fn labels(body: Str, helpers: Str = "") -> List<Text> { labels_of(findings_of(body, helpers)) }

pub fn format_labels(body: Str, helpers: Str = "") -> List<Text> {
  labels_of(findings_of(body, helpers, knows_formats: true))
}

pub fn labels_of(findings: [Finding]) -> List<Text> {
  findings.map(finding => match finding.verdict {
    :extracted(rule) => "{summary.kind_of(rule).name} {summary.field_of(rule)}: {finding.message}"
    :server_only(reason) => reason
  })
}
