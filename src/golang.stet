// Reads the server's source with Go's own parser and type checker. golang.go answers the port.
import glue
import ./pattern { Pattern }
import ./syntax { Build, Casing, Program, SourceFile }

pub port Go {
  // `validators` names functions to read besides those that are found by their names.
  // Without `knows_formats`, the functions that check a format are just code from outside.
  load(files: [SourceFile], build: Build, validators: [Text], knows_formats: Bool) readonly
    -> Program fails glue.LibraryError

  // Whether a regular expression is found in a text, or none if it doesn't compile.
  is_match(expression: Str, text: Str) readonly -> Bool?

  // This is none if a regular expression doesn't compile, or has more than a Pattern can say.
  parse_pattern(expression: Str) readonly -> Pattern?

  recased(text: Str, casing: Casing) readonly -> Text

  // For each character of a text, all those that the casings turn into it, in order.
  spellings(text: Str, casings: [Casing]) readonly -> List<List<Char>>
}
