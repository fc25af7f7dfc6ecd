// The server's validators and their helpers, as Go hands them over. Go has already used the
// types, so implicit conversions, addresses and embedded fields are all written out.
import ./form { Constant }
import ./place { Place }

// `name` is the file's path below the server's folder.
pub data SourceFile { name: Text, contents: List<u8> }

// How the server is built, which decides the files that are read.
pub data Build { tags: List<Text> = [], has_cgo: Bool = true }

// A function's position in its Program.
pub type FunctionId = Size

pub data Program { functions: List<Function>, validators: List<Validator> }

pub data Validator {
  function: FunctionId,
  form: Form?,
  // The validator itself, and every function that it may call.
  reach: List<FunctionId>,
  has_other_results: Bool,  // beside its error
  is_inert: Bool,  // it plainly can't panic or change anything, so it only refuses by its results
}

// `parameter` counts a receiver as the first.
pub data Form { type_name: Text, parameter: Size, shape: Shape }

// A piece of the source, and how it begins.
pub data Snippet { place: Place, code: Text }

pub data Function {
  name: Text,
  place: Place,
  returns_error: Bool,
  rejections: List<Snippet>,
  body: Body,
  deferred: List<Deferred>,
}

// A deferred call that looks as if it only wraps the result. `wrapper` takes that error first, and
// returns what it becomes.
pub data Deferred { source: Snippet, wrapper: FunctionId }

// The statements always end by returning.
pub type Body = followed(parameters: List<Target>, statements: List<Statement>) | opaque(why: Text)

pub type Statement =
  // There's a value for each target, or one value that has a part for each.
  | assign(source: Snippet, targets: List<Target>, values: List<Expression>)
  | branch(arms: List<Arm>, otherwise: List<Statement>)  // the first arm whose guard holds is run
  | finish(results: List<Expression>)
  | block(source: Snippet, label: Label, statements: List<Statement>)
  | leave(Label)  // goes on after the block that has this label
  | repeat(Loop)
  // Adds the words of a wrapper's call on `any_error` to those in a variable, for `reword`.
  | defer(wrapping: Size, call: Expression)

pub type Label = Size

pub data Arm { source: Snippet, guard: Expression, statements: List<Statement> }

// A range over the subject. Any other loop is a range over an unknown value, with a break in it.
pub data Loop {
  source: Snippet,
  label: Label,  // a break leaves this
  subject: Expression,
  position: Target,
  item: Target,
  reuses_item: Bool,  // its passes have one variable for that, which a pointer could show
  body: List<Statement>,
}

// What may be overwritten is the items of a slice or a map in it, or its regular expression.
pub data Variable { id: Size, may_be_overwritten: Bool }

// `memory` is anything but a tracked variable, such as a field.
pub type Target =
  | variable(Variable)
  | memory(Expression)
  | noted(place: Expression, note: Size)  // a wrapper's field, and a variable that gets its words
  | discard

// What JSON a part of the form holds. A pointer may be nil, and an address never is.
pub type Shape =
  | text
  | number
  | flag
  | time
  | record
  | flat_answer  // a struct in a map, which can't be changed through a copy
  | list(Shape)
  | map(Shape)  // of answers, by keys that are texts
  | pointer(Shape)
  | address(Shape)
  | hidden
  | generic  // depends on a type parameter, so other code may see more of it

pub type Expression =
  | constant(Constant)
  | truth(Bool)
  | no_error
  | variable(Size)
  // The name is "" for an embedded struct.
  | field(source: Snippet, base: Expression, name: Text, shape: Shape)
  // There's an argument for each parameter, a receiver first.
  | call(source: Snippet, function: FunctionId, arguments: List<Expression>)
  | operation(source: Snippet, operator: Operator, operands: List<Expression>)

// A change to each character of a text. Texts that only differ in case are the same after `fold`.
pub type Casing = lower | upper | fold

pub type Operator =
  | read  // gives an unknown value, and changes nothing
  | keep  // gives an unknown value, and may change its operands, now or later
  | opposite
  | both
  | either
  | equal
  | less
  | greater
  | among   // whether the first operand equals any of the others
  | is_set  // isn't nil
  | size
  | characters
  | trim
  | has_prefix
  | has_suffix
  | has_part
  | lower
  | upper
  | equal_fold
  | compile        // a regular expression
  | matches        // a compiled one, and a text
  | without_error  // a call's first result. If that's known, the call gave no error
  | parse_time     // a layout and a text
  | zero_time
  | before
  | after
  | same_time
  | list    // its items
  | lookup  // a map's zero value, and then each key and its value
  | contains
  | index
  | has_key
  | iterate      // is `keep`, but leaves a map in the form as it is
  | append       // a slice, and a slice of what to add to it
  | join_errors  // a slice of errors
  | dereference
  | address
  | format         // a pattern and its arguments, which only matter to a message
  | format_slice   // the same, with the arguments in one slice
  | record         // a struct, whose texts may make up a message
  | holding        // a wrapper, and then ways to word the error that may be in its fields
  | new_error      // an error that's never nil
  | any_error      // stands for whichever error a deferred wrapper is given
  | reword         // what wrappers have made of `any_error`, and an error to give those words
  | perhaps_error  // a value of an unknown type, as an error
  | guessed_error  // an unknown call, and then a call of each method that it may really be
  | hand_on        // the same error, with this place on its trail
