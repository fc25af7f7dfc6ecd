import ./syntax { SourceFile }

fn load(files: [(Str, Str)], tags: [Text] = [], validators: [Text] = []) -> Program {
  sources = files.map(((name, text)) => SourceFile { name, contents: copy text.bytes })
  Go.load(sources, tags, validators)
}

test "only the files of the build are read" {
  files = [
    ("a.go", "package p"),
    ("a_test.go", "not Go"),
    ("a_windows.go", "package p"),
    ("prod.go", "//go:build prod\npackage p"),
  ]

  expect load(files).files == ["a.go"]
  expect load(files, ["prod"]).files == ["a.go", "prod.go"]
}

test "a syntax error is reported with its place" {
  _ = load([("a.go", "package p\nfunc ;")]) catch e {
    expect e.message.starts_with("a.go:2:6: ")
    return
  }

  expect false
}

test "an import from outside the module is no error" {
  expect load([("a.go", "package p\nimport \"example.com/db\"\nvar _ db.Row")]).files == ["a.go"]
}
