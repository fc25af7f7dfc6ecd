// The server's validators and their helpers, as Go hands them over.
import ./place { Place }

// `name` is the file's path below the server's folder.
pub data SourceFile { name: Text, contents: List<u8> }

// A function's position in its Program.
pub type FunctionId = Size

pub data Program { functions: List<Function>, validators: List<Validator> }

pub data Validator {
  function: FunctionId,
  form: Form?,
  // The validator itself, and every function that it may call.
  reach: List<FunctionId>,
}

// `parameter` counts a receiver as the first.
pub data Form { type_name: Text, parameter: Size }

// A piece of the source, and how it begins.
pub data Snippet { place: Place, code: Text }

pub data Function { name: Text, place: Place, returns_error: Bool, rejections: List<Snippet> }
