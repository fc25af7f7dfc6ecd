part of tracer

// The operations on slices and maps.
fn Tracer.collection(edit self, source: Snippet, operator: Operator, operands: [Value]) -> Value? {
  match (operator, operands) {
    (:list, _) => @list(source, operands)
    (:lookup, [zero, ..]) => @lookup(source, zero, operands[1..])
    (:index, [base, key]) => @index(source, base, key)
    (:append, [a, b]) => :pile(@as_pile(source, a).followed_by(@as_pile(source, b)))
    (:join_errors, [a]) => @join_errors(source, a)
    else => none
  }
}

// The items of a slice or a map are only known while it's in variables through which they can't
// be overwritten. So is a regular expression.
fn Tracer.without_items(edit self, source: Snippet, take value: Value) -> Value {
  if value is :pile(pile) { return :pile(Pile { ..pile, errors: none }) }
  if formats.is_pattern(value) {
    return @unknown_because("the pattern in {quoted(source)} may be changed")
  }

  if value is not (:list([_, ..]) | :lookup(_)) { return value }
  @let_go(source, value)
  @unknown_because("the items of {quoted(source)} may be changed")
}

fn Tracer.list(edit self, source: Snippet, items: [Value]) -> Value {
  :list(items.map(item => @without_items(source, item)))
}

// `pairs` has each key and then its value.
fn Tracer.lookup(edit self, source: Snippet, zero: Value, pairs: [Value]) -> Value? {
  var lookup = Lookup { keys: [], values: [], zero: @without_items(source, zero) }
  for at in 0..pairs.size by 2 {
    lookup.keys.push(pairs[at])
    lookup.values.push(@without_items(source, pairs[at + 1]))
  }

  // Keys that come from variables may be equal, and then a later one replaces an earlier one.
  if Set.of(constants_in(lookup.keys)).size == lookup.keys.size { return :lookup(lookup) }
  for member in pairs { @let_go(source, member) }
  none
}

fn Tracer.index(edit self, source: Snippet, base: Value, key: Value) -> Value? {
  @let_go(source, key)  // A map keeps a key that's assigned to.
  if base is :part(list) and list.shape is :list(shape) {
    return :part(list.item(is_current: key == :position(list.path), shape: shape))
  }

  if base is :part(map) and map.shape is :map(shape) {
    name: Str? = if key is :term(:literal(:text(text))) { text } else { none }
    return :part(map.answer(name, shape))
  }

  if base is :list(items) and key is :term(:literal(:number(digits))) {
    if digits.to_int() is some(at) and items.get(at) is some(item) { return item }
  }

  if base is :lookup(lookup) and @look_up(source, lookup, key) is some(found) { return found }
  @let_go(source, base)
  none
}

fn Tracer.look_up(edit self, source: Snippet, lookup: Lookup, key: Value) -> Value? {
  // Keys that have the same value make one list of choices.
  var groups = List<(Value, List<Value>)>()
  for at, value in lookup.values {
    if value == lookup.zero { continue }
    if edit groups.first_where(group => group.0 == value) is some(group) {
      group.1.push(lookup.keys[at])
    } else {
      groups.push((value, [lookup.keys[at]]))
    }
  }

  var found = copy lookup.zero
  for (value, keys) in reverse groups { found = @merge(source, try among(key, keys), value, found) }
  found
}
