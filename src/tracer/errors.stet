part of tracer

// The operations that make or wrap an error.
fn Tracer.error(edit self, source: Snippet, operator: Operator, operands: [Value]) -> Value? {
  match (operator, operands) {
    (:new_error, [a]) => :error(@raised(source, a))
    (:holding, [wrapper, ..]) => @holding(wrapper, operands[1..]) else copy wrapper
    (:any_error, _) => :error([any_error()])
    (:reword, [wrapping, :error(inside)]) => :error(reworded(wrapping, copy inside))
    (:perhaps_error, [a]) => @perhaps_error(source, a)
    (:guessed_error, [_, ..]) => @guessed_error(source, operands[1..])
    else => none
  }
}

fn Tracer.is_set_here(self, error: [Cause]) -> Bool {
  not error.is_empty() and causes.any_of(error).follows_from(@guards)
}

// Wrapping an error that can't be nil here only hands it on, with other words.
fn Tracer.raised(edit self, source: Snippet, made_from: Value) -> List<Cause> {
  (message, inside) = wording.unwrapped(made_from)
  if @is_set_here(inside) { return causes.handed_on(source.place, inside) }

  own_message = if message is "" | "…" { source.code } else { message }
  causes.raise(@site_id(source.place, own_message), source.place, own_message, inside)
}

// Puts a wrapper down to the error that was assigned to its field, if that can't be nil here. The
// wrapper is nil just when it was before, so it does no harm if the field has changed since.
fn Tracer.holding(edit self, wrapper: Value, wordings: [Value]) -> Value? {
  worded = try wordings.first_where(each => wording.holds_error(each))
  var inside = wording.unwrapped(worded).1
  if wrapper is :unknown(_) | :wording(_) and not wording.holds_error(wrapper) {
    return if @is_set_here(inside) { :wording(wording.wording_of(worded)) } else { none }
  }

  :error([own]) = wrapper else return none
  if own.when is not :fixed(true) and causes.is_label(inside, [own]) { return none }
  if not causes.any_of(inside).follows_from(@guards + [own.when]) { return none }
  for place in own.trail { inside = causes.handed_on(place, inside) }
  :error(causes.only_if(own.when, inside))
}

// If the value is a nil pointer, it makes an error that isn't nil. Causes that need the server
// anyway are kept apart, for their lines.
fn Tracer.perhaps_error(edit self, source: Snippet, value: Value) -> Value {
  var found = @as_causes(source, value)
  if value is not :error([_, ..]) or not found.all(cause => cause.when.has_unknown()) {
    found = [cause_at(source, causes.any_of(found))]
  }

  edit first = found[0]
  first.when = either(first.when, @unknown_condition(source, [value]))
  :error(found)
}

// Takes the results of the methods that a call may be. It may be none of them, so its error only
// gets their lines and messages, and each condition is a new unknown.
fn Tracer.guessed_error(edit self, source: Snippet, results: [Value]) -> Value? {
  var found = List<Cause>()
  for result in results {
    (:error(errors) | :several([.., :error(errors)])) = result else continue
    for cause in causes.once_each(causes.possible(errors)) {
      found.push(cause.under(@unknown_condition(source)))
    }
  }

  if found.is_empty() { none } else { :error(causes.handed_on(source.place, found)) }
}
