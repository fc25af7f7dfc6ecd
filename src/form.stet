// The values that a tablet can read from a form.

// A field's JSON names joined by dots. `items[].note` is the note of the current one of `items`,
// and "" is the whole form.
pub type FieldPath = Text

// A number is kept as its shortest decimal text, so equal numbers are equal constants.
pub type Constant = text(Text) | number(Text)

pub type Term =
  | literal(Constant)
  | text(FieldPath)
  | number(FieldPath)
  | count(FieldPath)  // how many items a list has
  | bytes(Term)       // the size of a text in UTF-8
  | characters(Term)  // the size of a text in code points
  | trimmed(Term)

pub type Test =
  | is_true(FieldPath)
  | is_set(FieldPath)  // neither missing nor null
  | same(Term, Term)
  | less(Term, Term)

// One form, sent to the server at one moment. Claims use it to say what a condition means.
pub data World {
  passed: List<Test>,
  values: Map<Term, Constant>,
  // For each list, the same world again with each of its items as the current one.
  items: Map<FieldPath, List<World>>,
  // The ids of the unknowns that are true, which only the server can see.
  server_facts: List<Int>,
}

pub spec fn is_among(term: Term, choices: [Constant], world: World) -> Bool {
  world.values.get(term) is some(value) and choices.has(value)
}
