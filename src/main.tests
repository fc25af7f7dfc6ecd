// These tests run the real main on a simulated machine.
import server/scenarios { CommandResult, read_file, run_command, write_file }

const validator = `
  package forms
  type Visit struct{ Site string }
  func Validate(v Visit, isKnown func(string) error) error { return isKnown(v.Site) }
  `

fn with_tool(scene: fn()) {
  files = [
    ("server/go.mod", "module example.com/server"),
    ("server/forms/visit.go", validator),
    ("server/forms/visit_test.go", "not Go"),
    ("server/vendor/other/other.go", "not Go"),
    ("server/forms/testdata/sample.go", "not Go"),
    ("empty/README", ""),
  ]

  scenarios.run(main, autostart: false, files: files.map(x => (x.0, x.1.bytes)), scene)
}

test "both files are written" with scenarios {
  with_tool(() => {
    tally = "forms.Validate: 0 extracted, 1 server-only\n"
    expect run_command("server out") == CommandResult { stdout: tally }
    expect read_file("out/rules.json") is some(rules) and rules.contains(`"form":"forms.Visit"`)
    expect read_file("out/server-only.txt") is some(list)
      and list.starts_with("{tally}  forms/visit.go:3: isKnown(v.Site)\n")
  })
}

test "source that doesn't parse leaves the last rules in place" with scenarios {
  with_tool(() => {
    expect run_command("server out").exit_code == 0
    before = read_file("out/rules.json")
    write_file("server/broken.go", "func")
    expect run_command("server out") == CommandResult {
      exit_code: 1,
      stderr: "formrules: broken.go:1:1: expected 'package', found 'func'\n",
    }

    expect read_file("out/rules.json") == before
  })
}

test "each failure has its exit code" with scenarios {
  with_tool(() => {
    expect run_command("empty out").exit_code == 1
    expect run_command("server out --validator Missing").exit_code == 1
    expect run_command("missing out").exit_code == 2
    expect run_command("server").exit_code == 2
    expect read_file("out/rules.json") is none
    expect run_command("server empty/README").exit_code == 3
  })
}
