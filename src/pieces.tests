// Small values for the tests of single modules.
import ./condition { Condition }
import ./place { Place }
import ./value { Value }

pub fn line(number: Int) -> Place { Place { file: "a.go", line: number, column: 1 } }

pub fn flag(name: Str) -> Condition { :test(:is_true(name)) }
pub fn kind_is(name: Str) -> Condition { :among(:text("kind"), [:text(name)]) }

pub fn number(digits: Str) -> Value { :term(:literal(:number(digits))) }
pub fn text(text: Str) -> Value { :term(:literal(:text(text))) }
