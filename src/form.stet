// The values that a tablet can read from a form.

// A field's JSON names joined by dots. `items[].note` is the note of the current one of `items`,
// and "" is the whole form. A key in a map is a name like any other.
pub type FieldPath = Text

// Returns none for a key that a tablet wouldn't read as one name. Go also finds a key that has
// U+FFFD under one that's sent with half of a surrogate pair, which a tablet wouldn't.
pub fn answer_path(map: Str, key: Str) -> FieldPath? {
  // **No other field is read in its place.** A tablet that takes the last name off the path is left
  // with the map and the whole key, and finds no list's item in that.
  claim if result is some(path) {
    path.cut_last('.') is (before, some(name))
      and before == map
      and name == key
      and not name.is_empty()
      and not name.has('[')
  }

  if key.is_empty() or key.has('.') or key.has('[') or key.has(']') or key.contains("\u{fffd}") {
    return none
  }

  "{map}.{key}"
}

// A number is kept as its shortest decimal text, so equal numbers are equal constants.
pub type Constant = text(Text) | number(Text)

pub type Term =
  | literal(Constant)
  | text(FieldPath)
  | number(FieldPath)
  | count(FieldPath)  // how many items a list has
  | bytes(Term)       // the size of a text in UTF-8
  | characters(Term)  // the size of a text in code points
  | trimmed(Term)

// A moment. Where there's none to be read, it's the zero time.
pub type Time =
  | field(FieldPath)
  | date(Term)  // the start of the day that a text names, in UTC

pub fn zero_time() -> Time { :date(:literal(:text("0001-01-01"))) }

pub type Order = before | same | after

pub type Test =
  | is_true(FieldPath)
  | is_set(FieldPath)  // neither missing nor null
  | same(Term, Term)
  | less(Term, Term)
  | matches(Term, pattern: Text)  // as a whole
  | ordered(Time, Order, Time)

// One form, sent to the server at one moment. Claims use it to say what a condition means.
pub data World {
  true_fields: List<FieldPath>,
  set_fields: List<FieldPath>,
  // What each field, and each size or trim of a text, comes to.
  values: Map<Term, Constant>,
  // Each text, with each pattern that it matches.
  matches: List<(Constant, Text)>,
  // How many nanoseconds each time is after the zero time.
  times: Map<Time, Int>,
  // For each list, the same world again with each of its items as the current one.
  items: Map<FieldPath, List<World>>,
  // The ids of the unknowns that are true, which only the server can see.
  server_facts: List<Int>,
}

pub spec fn value_of(term: Term, world: World) -> Constant {
  if term is :literal(constant) { constant } else { world.values.get(term) else :text("") }
}

pub spec fn is_below(a: Constant, b: Constant) -> Bool {
  a is :number(left)
    and b is :number(right)
    and left.to_float() is some(low)
    and right.to_float() is some(high)
    and low < high
}

pub spec fn is_match(text: Constant, pattern: Text, world: World) -> Bool {
  world.matches.has((text, pattern))
}

pub spec fn nanoseconds(time: Time, world: World) -> Int { world.times.get(time) else 0 }

pub spec fn is_met(test: Test, world: World) -> Bool {
  match test {
    :is_true(path) => world.true_fields.has(path)
    :is_set(path) => world.set_fields.has(path)
    :same(a, b) => value_of(a, world) == value_of(b, world)
    :less(a, b) => is_below(value_of(a, world), value_of(b, world))
    :matches(text, pattern) => is_match(value_of(text, world), pattern, world)
    :ordered(a, :before, b) => nanoseconds(a, world) < nanoseconds(b, world)
    :ordered(a, :same, b) => nanoseconds(a, world) == nanoseconds(b, world)
    :ordered(a, :after, b) => nanoseconds(a, world) > nanoseconds(b, world)
  }
}

pub spec fn is_among(term: Term, choices: [Constant], world: World) -> Bool {
  choices.has(value_of(term, world))
}
