// Reads the server's source with Go's own parser and type checker. golang.go answers the port.
import glue
import ./syntax { Program, SourceFile }

pub port Go {
  // `validators` names functions to read besides those that are found by their names.
  load(files: [SourceFile], tags: [Text], validators: [Text]) readonly -> Program
    fails glue.LibraryError
}
