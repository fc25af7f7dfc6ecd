// These tests run the real main on a simulated machine.
import json
import server/scenarios {
  CommandResult, check_concurrent, main_host, read_file, run_command, write_file,
}

const validator = `
  package forms
  type Visit struct{ Site string }
  func Validate(v Visit, isKnown func(string) error) error { return isKnown(v.Site) }
  `

// The same server after a change, which gives another rule file and another list.
const changed_validator = `
  package forms
  import "errors"
  type Visit struct{ Site string }
  func Validate(v Visit) error { if v.Site == "" { return errors.New("no site") }; return nil }
  `

fn with_tool(scene: fn()) {
  files = [
    ("server/go.mod", "module example.com/server"),
    ("server/forms/visit.go", validator),
    ("server/forms/visit_test.go", "not Go"),
    ("server/vendor/other/other.go", "not Go"),
    ("server/forms/testdata/sample.go", "not Go"),
    ("changed/visit.go", changed_validator),
    ("empty/README", ""),
  ]

  scenarios.run(main, autostart: false, files: files.map(x => (x.0, x.1.bytes)), scene)
}

test "both files are written" with scenarios {
  with_tool(() => {
    tally = "forms.Validate: 0 extracted, 1 server-only\n"
    expect run_command("server out") == CommandResult { stdout: tally }
    expect read_file("out/rules.json") is some(rules) and rules.contains(`"form":"forms.Visit"`)
    expect read_file("out/server-only.txt") is some(list)
      and list.starts_with("{tally}  forms/visit.go:3: isKnown(v.Site)\n")
  })
}

test "a package that's named vendor is read" with scenarios {
  with_tool(() => {
    write_file("server/internal/vendor/visit.go", changed_validator)
    expect run_command("server out").stdout.contains("internal/vendor.Validate: 1 extracted")
  })
}

test "source that doesn't parse leaves the last rules in place" with scenarios {
  with_tool(() => {
    expect run_command("server out").exit_code == 0
    before = read_file("out/rules.json")
    write_file("server/broken.go", "func")
    expect run_command("server out") == CommandResult {
      exit_code: 1,
      stderr: "formrules: broken.go:1:1: expected 'package', found 'func'\n",
    }

    expect read_file("out/rules.json") == before
  })
}

test "each failure has its exit code" with scenarios {
  with_tool(() => {
    expect run_command("empty out").exit_code == 1
    expect run_command("server out --validator Missing").exit_code == 1
    expect run_command("missing out").exit_code == 2
    expect run_command("server").exit_code == 2
    expect read_file("out/rules.json") is none
    expect run_command("server empty/README").exit_code == 3
  })
}

fn saved_in(out: Str) -> (Text?, Text?) {
  (read_file("{out}/rules.json"), read_file("{out}/server-only.txt"))
}

test "source that can't be read leaves both files in place" with scenarios {
  with_tool(() => {
    expect run_command("changed out").exit_code == 0
    before = saved_in("out")
    write_file("server/more/more.go", "package more")
    main_host().edit_disk(disk => { disk.denied = [each("server/more/more.go", "server/more")] })
    expect run_command("server out").exit_code == 2
    expect saved_in("out") == before
  })
}

test "if the rules can't be written, the last list stays" with scenarios {
  with_tool(() => {
    expect run_command("server out").exit_code == 0
    before = saved_in("out")
    main_host().edit_disk(disk => { disk.denied = ["out/rules.json"] })
    expect run_command("changed out").exit_code == 3
    main_host().edit_disk(disk => { disk.denied = [] })
    expect saved_in("out") == before
  })
}

test "wherever the disk fails or fills up, both files are from one run" with scenarios {
  with_tool(() => {
    expect run_command("changed expected").exit_code == 0
    if each(true, false) { expect run_command("server out").exit_code == 0 }
    (before, after) = (saved_in("out"), saved_in("expected"))
    (is_full, step) = (each(true, false), each(0..30))
    main_host().edit_disk(disk => {
      if is_full { disk.free_bytes = 20 * step } else { disk.failing_changes = [step] }
    })

    exit_code = run_command("changed out").exit_code
    main_host().edit_disk(disk => { disk.failing_changes = [] })
    expect [(0, after), (3, after), (3, before)].has((Int(exit_code), saved_in("out")))
    if step == 29 { expect exit_code == 0 }  // So every step has been tried.
  })
}

test "two runs at once leave the files of one of them" with scenarios {
  with_tool(() => check_concurrent("server out", "changed out"))
}

test "formats only get rules with the option, which also raises the version" with scenarios {
  with_tool(() => {
    write_file(
      "codes/form.go",
      `
        package form
        import ("errors"; "strings")
        type Report struct{ Site, Inspector, Plan string }
        var closedSites interface{ Has(string) bool }
        func Validate(r *Report) error {
          if r.Site == "" { return errors.New("site is required") }
          if !strings.HasPrefix(r.Site, "S-") { return errors.New("a site starts with S-") }
          if closedSites.Has(r.Site) { return errors.New("this site is closed") }
          if !strings.Contains(strings.TrimSpace(r.Inspector), "@") { return errors.New("no email") }
          if r.Plan != "" && !strings.HasSuffix(r.Plan, ".pdf") { return errors.New("not a PDF") }
          return nil
        }
        `,
    )

    (option, tally, version) =
      each(("", "1 extracted, 4 server-only", 1), (" --formats", "4 extracted, 1 server-only", 2))
    expect run_command("codes out{option}") == CommandResult { stdout: "form.Validate: {tally}\n" }
    expect read_file("out/rules.json") is some(rules)
      and rules.starts_with("\{\"version\":{version},")
  })
}

test "--no-cgo reads the files of a build that has cgo off" with scenarios {
  with_tool(() => {
    write_file(
      "photos/form.go",
      `
        package form
        import "errors"
        type Report struct{ Photos []string; Sketch string }
        func Validate(r *Report) error {
          if len(r.Photos) > maxPhotos { return errors.New("too many photos") }
          return checkSketch(r)
        }
        `,
    )

    with_cgo = `
      package form
      import "errors"
      const maxPhotos = 1
      func checkSketch(r *Report) error { if r.Sketch == "" { return errors.New("no") }; return nil }
      `

    without = `
      package form
      import "errors"
      const maxPhotos = 5
      func checkSketch(r *Report) error { if len(r.Sketch) > 5000 { return errors.New("no") }; return nil }
      `

    write_file(
      "photos/with.go",
      each("//go:build cgo\n{with_cgo}", with_cgo.replace(`"errors"`, `("C"; "errors")`)),
    )
    write_file("photos/without.go", "//go:build !cgo\n{without}")

    (option, most, needs_sketch) = each(("", 1, true), (" --no-cgo", 5, false))
    expect run_command("photos out{option}")
      == CommandResult { stdout: "form.Validate: 2 extracted, 0 server-only\n" }
    rules = read_file("out/rules.json") else panic("no rules")
    expect rules.contains(`"Photos"],` + "{most}]") and rules.contains("required") == needs_sketch
  })
}

// Writes a module, whose files are named from its own folder.
fn write_module(folder: Str, files: [(Str, Str)]) {
  write_file("{folder}/go.mod", "module server\n\ngo 1.24\n")
  for (name, text) in files { write_file("{folder}/{name}", text) }
}

// Each rule in out/rules.json, as its validator and then its check without quotes.
fn saved_rules() -> List<Text> {
  file = json.parse(read_file("out/rules.json") else panic("no rules"))
  var rules = List<Text>()
  for entry in file.at("validators").items() {
    for rule in entry.at("rules").items() {
      check = rule.at("check").json().replace(`""`, "''").replace(`"`, "")
      rules.push("{entry.at("validator").text()} {check}")
    }
  }

  rules
}

test "a validator with another name is only read if --validator names it" with scenarios {
  forms = `
    package forms
    import "errors"
    type Report struct{ Site string "json:\"site\""; Score int "json:\"score\"" }
    func Required(s string) error { if s == "" { return errors.New("site is required") }; return nil }
    `

  api = `
    package api
    import ("errors"; "server/internal/forms")
    type Server struct{ closed map[string]bool }
    func (s *Server) accept(r *forms.Report) error {
      if err := forms.Required(r.Site); err != nil { return err }
      if s.closed[r.Site] { return errors.New("this site is closed") }
      if r.Score < 1 || r.Score > 5 { return errors.New("the score is from 1 to 5") }
      return nil
    }
    `

  with_tool(() => {
    write_module("named", [("internal/forms/forms.go", forms), ("api/api.go", api)])
    (options, exit_code, hint) = each(("", 1, "--validator"), (" --format", 2, "--format"))
    refused = run_command("named out{options}")
    expect refused.exit_code == exit_code and refused.stdout == "" and refused.stderr.contains(hint)
    expect saved_in("out") == (none, none)

    expect run_command("named out --validator Server.accept")
      == CommandResult { stdout: "api.Server.accept: 2 extracted, 1 server-only\n" }
    expect saved_rules() == [
      "api.Server.accept [!=,[text,site],'']",
      "api.Server.accept [and,[>=,[number,score],1],[<=,[number,score],5]]",
    ]

    expect read_file("out/server-only.txt") is some(list) and list.contains("this site is closed")
  })
}

test "--tag chooses the files that a limit and a helper come from" with scenarios {
  form = `
    package form
    import "errors"
    type Report struct{ Photos []string "json:\"photos\""; Signature string "json:\"signature\"" }
    func Validate(r *Report) error {
      if len(r.Photos) > maxPhotos { return errors.New("too many photos") }
      return signed(r)
    }
    `

  prod = `
    //go:build prod
    package form
    import "errors"
    const maxPhotos = 20
    func signed(r *Report) error { if r.Signature == "" { return errors.New("sign the report") }; return nil }
    `

  trial = `
    //go:build !prod
    package form
    const maxPhotos = 2
    func signed(r *Report) error { return nil }
    `

  with_tool(() => {
    write_module("tagged", [("form.go", form), ("prod.go", prod), ("trial.go", trial)])
    expect run_command("tagged out --tag prod")
      == CommandResult { stdout: "form.Validate: 2 extracted, 0 server-only\n" }
    expect saved_rules()
      == ["form.Validate [<=,[count,photos],20]", "form.Validate [!=,[text,signature],'']"]
  })
}

test "an exported helper also has rules of its own, without its caller's condition" with scenarios {
  form = `
    package form
    import "errors"
    type Report struct{ Site string "json:\"site\""; Draft bool "json:\"draft\""; Signature string "json:\"signature\"" }
    func Validate(r *Report) error {
      if r.Site == "" { return errors.New("site is required") }
      if r.Draft { return nil }
      return ValidateFinal(r)
    }
    func ValidateFinal(r *Report) error { if r.Signature == "" { return errors.New("sign the report") }; return nil }
    func ValidateScratch(r *Report) error { return nil }
    `

  with_tool(() => {
    write_module("drafts", [("form.go", form)])
    expect run_command("drafts out").stdout.lines() == [
      "form.Validate: 2 extracted, 0 server-only",
      "form.ValidateFinal: 1 extracted, 0 server-only",
      "form.ValidateScratch: 0 extracted, 0 server-only",
    ]

    expect saved_rules() == [
      "form.Validate [!=,[text,site],'']",
      "form.Validate [if,[off,draft],[!=,[text,signature],'']]",
      "form.ValidateFinal [!=,[text,signature],'']",
    ]
  })
}

test "a field that gets a default, or choices that can grow, give no rule" with scenarios {
  form = `
    package form
    import ("errors"; "slices")
    type Report struct{ Site string "json:\"site\""; Kind string "json:\"kind\""; Grade string "json:\"grade\"" }
    var kinds = []string{"audit", "visit"}
    var grades = []string{"A", "B", "C"}
    func AddKind(kind string) { kinds = append(kinds, kind) }
    func Validate(r *Report) error {
      if r.Site == "" { r.Site = "main" }
      if len(r.Site) < 3 { return errors.New("the site is too short") }
      if !slices.Contains(kinds, r.Kind) { return errors.New("unknown kind") }
      if !slices.Contains(grades, r.Grade) { return errors.New("the grade is A, B or C") }
      return nil
    }
    `

  with_tool(() => {
    write_module("defaults", [("form.go", form)])
    expect run_command("defaults out")
      == CommandResult { stdout: "form.Validate: 1 extracted, 2 server-only\n" }
    expect saved_rules() == ["form.Validate [in,[text,grade],[A,B,C]]"]
  })
}

test "a file that's cut short leaves both files as they were" with scenarios {
  with_tool(() => {
    expect run_command("changed out").exit_code == 0
    before = saved_in("out")
    write_module("cut", [("form.go", "package form\nfunc Validate() error \{\n")])
    expect run_command("cut out") == CommandResult {
      exit_code: 1,
      stderr: "formrules: form.go:2:25: expected '}', found 'EOF'\n",
    }

    expect saved_in("out") == before
  })
}
