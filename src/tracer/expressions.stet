part of tracer

fn Tracer.evaluate(edit self, expression: Expression, locals: Locals) -> Value {
  value = @locate(expression, locals)
  if source_of(expression) is some(source) { @loaded(source, value) } else { value }
}

fn Tracer.loaded(edit self, source: Snippet, take value: Value) -> Value {
  :part(part) = value else return value
  loaded: Value = match part.shape {
    :text => :term(:text(part.path))
    :number => :term(:number(part.path))
    :flag => :truth(:test(:is_true(part.path)))
    :time => :time(:field(part.path))
    :hidden => return @unknown_because("{quoted(source)} isn't a plain JSON field")
    :generic => {
      @let_go(source, value)
      return @unknown_because("the type of {quoted(source)} depends on a type parameter")
    }
    // A copy that can't be read needn't be kept track of.
    :flat_answer if part.doubt is not none => return @if_readable(source, part, copy value)
    :record | :flat_answer | :list(_) | :map(_) | :pointer(_) | :address(_) => return value
  }

  if @obstacle(source, part) is some(reason) { @unknown_because(reason) } else { loaded }
}

fn source_of(expression: Expression) -> read Snippet? {
  match expression {
    :field(source, _, _, _) | :call(source, _, _) | :operation(source, _, _) => source
    :constant(_) | :truth(_) | :no_error | :variable(_) => none
  }
}

// Go may read a field before or after a call that's later in the same expression. So if the call
// might change the form, it isn't known what was read.
fn Tracer.evaluate_all(edit self, expressions: [Expression], locals: Locals) -> List<Value> {
  var values = List<Value>()
  for expression in expressions {
    changes_before = @changes.size
    value = @evaluate(expression, locals)
    if @changes.size > changes_before {
      for position, edit earlier in values {
        source = source_of(expressions[position]) else continue
        if may_be_read_late(earlier)
            and not @outlasts(changes_before, expressions[position], earlier, locals) {
          @let_go(source, earlier)
          earlier = @unknown_because("{quoted(source)} may be read after the form is changed")
        }
      }
    }

    values.push(value)
  }

  values
}

// Whether only maps have changed since an expression gave this value, and it still gives it.
//
// Evaluating it again would be as safe after any other change. Maps are singled out only to keep
// the rules as they were: before answers gave rules, handing a map to other code didn't count as a
// change, so it cost the other operands nothing. To do this for every change would add rules.
fn Tracer.outlasts(
  edit self,
  since: Size,
  expression: Expression,
  value: Value,
  locals: Locals,
) -> Bool {
  @changes[since..].all(change => change.to.is_of_map()) and @evaluate(expression, locals) == value
}

fn may_be_read_late(value: Value) -> Bool {
  match value {
    :term(_) | :cased(_, _) | :time(_) | :truth(_) | :choice(_, _, _) => true
    :list(items) => items.any(item => is_from_form(item))
    :lookup(lookup) => lookup.values.any(item => is_from_form(item))
    else => false
  }
}

fn is_from_form(item: Value) -> Bool {
  may_be_read_late(item) and item is not (:term(:literal(_)) | :truth(:fixed(_)))
}

// Like `evaluate`, but doesn't read the text, number or flag in a part of the form.
fn Tracer.locate(edit self, expression: Expression, locals: Locals) -> Value {
  match expression {
    :constant(constant) => :term(:literal(constant))
    :truth(value) => :truth(:fixed(value))
    :no_error => :error([])
    :variable(id) => {
      @ledger.note_read(id)
      locals.get(id) else panic("a variable is set before it's used")
    }
    :field(source, base, name, shape) => @field(source, @evaluate(base, locals), name, shape)
    :call(source, id, arguments) => @call(source, id, @evaluate_all(arguments, locals))
    :operation(source, :address, [place]) => @address(source, @locate(place, locals))
    :operation(source, :hand_on, [error]) => @hand_on(source, error, locals)
    :operation(source, :both, operands) => :truth(@connect(source, true, operands, locals))
    :operation(source, :either, operands) => :truth(@connect(source, false, operands, locals))
    :operation(source, operator, operands) =>
      @apply(source, operator, @evaluate_all(operands, locals))
  }
}

// Evaluates a run of `&&` if `needs_all`, or else of `||`. An operand that Go would skip is
// evaluated too, since all that it can do here is spoil more of the form.
fn Tracer.connect(
  edit self,
  source: Snippet,
  needs_all: Bool,
  operands: [Expression],
  locals: Locals,
) -> Condition {
  var so_far: Condition = :fixed(needs_all)
  for operand in operands {
    next = @as_condition(source, @evaluate(operand, locals))
    so_far = if needs_all { both(so_far, next) } else { either(so_far, next) }
  }

  so_far
}

fn Tracer.call(edit self, source: Snippet, id: FunctionId, take arguments: List<Value>) -> Value {
  function = @program.functions[id]
  why = match function.body {
    :opaque(why) => why
    :followed(_, _) if @running.has(id) => "calls itself"
    :followed(_, _) if @steps >= max_steps => "is beyond the limit on calls"
    :followed(parameters, statements) => {
      @steps += 1
      @running.push(id)
      caller = @current_call
      @current_call = @site_id(source.place, function.name)
      var results = @run_function(source, parameters, statements, arguments)
      @current_call = caller
      _ = @running.pop()
      return if results.size == 1 { results.remove(0) } else { :several(results) }
    }
  }

  for argument in arguments { @let_go(source, argument) }
  @unknown_because("it depends on {function.name}, which {why}")
}

fn Tracer.field(edit self, source: Snippet, base: Value, name: Str, shape: Shape) -> Value {
  // Go follows a pointer to reach a field, and JSON may not fill what it points to.
  record = if base is :part(pointer) and pointer.pointee() is some(target) {
    @loaded(source, :part(target))
  } else {
    copy base
  }

  :part(part) = record else {
    // The field of a parameter or a setting is a better reason than the whole of it.
    return @unknown(source, if shape is :hidden | :map(_) { [] } else { [record] })
  }

  if shape is :hidden {
    return @unknown_because("{quoted(source)} isn't a plain JSON field")
  }

  :part(part.field(name, shape))
}

fn Tracer.address(edit self, source: Snippet, place: Value) -> Value {
  if place is :part(part) { return :part(part.address()) }
  if place is :wording(_) and wording.holds_error(place) { return :error(@raised(source, place)) }
  @let_go(source, place)
  @unknown(source, [place])
}

fn Tracer.apply(
  edit self,
  source: Snippet,
  operator: Operator,
  take operands: List<Value>,
) -> Value {
  if operator is :keep | :record | :new_error | :perhaps_error
      or operator is :iterate and operands is not [:part(_)] {
    for operand in operands { @let_go(source, operand) }
  }

  known: Value? = match (operator, operands[..]) {
    (:keep | :iterate, _) => @unknown(source)
    (:read, _) => wording.around_error(operands)
    (:opposite, [a]) => :truth(opposite(@as_condition(source, a)))
    (:equal, [a, b]) => formats.equal(a, b).map(result => :truth(result))
    (:less, [a, b]) => compare(:less, a, b).map(result => :truth(result))
    (:greater, [a, b]) => compare(:less, b, a).map(result => :truth(result))
    (:among, [a, ..]) => among(a, operands[1..]).map(result => :truth(result))
    (:is_set, [a]) => @is_set(source, a)
    (:size, [a]) => @size(source, a)
    (:characters, [a]) => measure(:characters, a)
    (:trim, [a]) => formats.trimmed(a)
    (:has_prefix, [a, b]) => formats.has_part(a, :start, b).map(result => :truth(result))
    (:has_suffix, [a, b]) => formats.has_part(a, :end, b).map(result => :truth(result))
    (:has_part, [a, b]) => formats.has_part(a, :anywhere, b).map(result => :truth(result))
    (:lower, [a]) => formats.recased(a, :lower)
    (:upper, [a]) => formats.recased(a, :upper)
    (:equal_fold, [a, b]) => formats.equal_fold(a, b).map(result => :truth(result))
    (:compile, [a]) => formats.compiled(a)
    (:matches, [a, b]) => formats.is_found(a, b).map(result => :truth(result))
    (:without_error, [a]) if a is not :unknown(_) => :several([copy a, :error([])])
    (:parse_time, [layout, text]) => @parse_error(source, layout, text).map(error => {
      :several([formats.date_in(layout, text) else @unknown(source), error])
    })
    (:zero_time, _) => :time(form.zero_time())
    (:before, [a, b]) => formats.in_order(a, :before, b).map(result => :truth(result))
    (:after, [a, b]) => formats.in_order(a, :after, b).map(result => :truth(result))
    (:same_time, [a, b]) => formats.in_order(a, :same, b).map(result => :truth(result))
    (:list, _) => @list(source, operands)
    (:lookup, [zero, ..]) => @lookup(source, zero, operands[1..])
    (:contains, [:list(items), a]) => among(a, items).map(result => :truth(result))
    (:has_key, [:lookup(map), key]) => among(key, map.keys).map(result => :truth(result))
    (:append, [a, b]) => :pile(@as_pile(source, a).followed_by(@as_pile(source, b)))
    (:join_errors, [a]) => @join_errors(source, a)
    (:index, [base, key]) => @index(source, base, key)
    (:dereference, [:part(part)]) => part.pointee().map(target => :part(target))
    (:format, [pattern, ..]) => :wording(wording.formatted(pattern, operands[1..]))
    (:format_slice, [pattern, :list(items)]) => :wording(wording.formatted(pattern, items))
    (:format_slice, [pattern, :pile(pile)]) => :wording(wording.spread(pattern, pile.items))
    (:format_slice, [pattern, _]) => :wording(wording.formatted(pattern, []))
    (:record, _) => :wording(wording.joined(operands))
    (:holding, [wrapper, ..]) => @holding(wrapper, operands[1..]) else copy wrapper
    (:new_error, [a]) => :error(@raised(source, a))
    (:any_error, _) => :error([any_error()])
    (:reword, [wrapping, :error(inside)]) => :error(reworded(wrapping, copy inside))
    (:perhaps_error, [a]) => @perhaps_error(source, a)
    (:guessed_error, [_, ..]) => @guessed_error(source, operands[1..])
    else => none
  }

  known else @unknown(source, operands)
}

fn Tracer.parse_error(edit self, source: Snippet, layout: Value, text: Value) -> Value? {
  if layout is :choice(guard, then, otherwise) {
    (a, b) = (try @parse_error(source, then, text), try @parse_error(source, otherwise, text))
    return @merge(source, guard, a, b)
  }

  known = try formats.layout_in(layout)
  is_refused = opposite(try formats.is_found(:pattern(known.pattern), text))
  :error(causes.only_if(is_refused, @raised(source, :term(:literal(:text(known.message))))))
}

fn Tracer.is_set(edit self, source: Snippet, value: Value) -> Value? {
  match value {
    :error(inside) => {
      @ledger.note_nil_test(inside)
      :truth(causes.any_of(inside))
    }
    :unknown(unknown) => :truth(:unknown(unknown))
    :part(Part { shape: :address(_), .. }) | :pattern(_) => :truth(:fixed(true))
    :part(part) => @if_readable(source, part, :truth(:test(:is_set(part.path))))
    else => none
  }
}

fn Tracer.size(edit self, source: Snippet, value: Value) -> Value? {
  match value {
    :part(part) if part.shape is :list(_) => @if_readable(source, part, :term(:count(part.path)))
    :list(items) => :term(:literal(:number("{items.size}")))
    :pile(pile) => :pile_size(pile.entries)
    else => measure(:bytes, value)
  }
}

fn Tracer.if_readable(edit self, source: Snippet, part: Part, take value: Value) -> Value {
  if @obstacle(source, part) is some(reason) { @unknown_because(reason) } else { value }
}

fn Tracer.is_set_here(self, error: [Cause]) -> Bool {
  not error.is_empty() and causes.any_of(error).follows_from(@guards)
}

// Wrapping an error that can't be nil here only hands it on, with other words.
fn Tracer.raised(edit self, source: Snippet, made_from: Value) -> List<Cause> {
  (message, inside) = wording.unwrapped(made_from)
  if @is_set_here(inside) { return causes.handed_on(source.place, inside) }

  own_message = if message is "" | "…" { source.code } else { message }
  causes.raise(@site_id(source.place, own_message), source.place, own_message, inside)
}

// Puts a wrapper down to the error that was assigned to its field, if that can't be nil here. The
// wrapper is nil just when it was before, so it does no harm if the field has changed since.
fn Tracer.holding(edit self, wrapper: Value, wordings: [Value]) -> Value? {
  worded = try wordings.first_where(each => wording.holds_error(each))
  var held = wording.unwrapped(worded).1
  if wrapper is :unknown(_) | :wording(_) and not wording.holds_error(wrapper) {
    return if @is_set_here(held) { :wording(wording.wording_of(worded)) } else { none }
  }

  :error([own]) = wrapper else return none
  if own.when is not :fixed(true) and causes.is_label(held, [own]) { return none }
  if not causes.any_of(held).follows_from(@guards + [own.when]) { return none }
  for place in own.trail { held = causes.handed_on(place, held) }
  :error(causes.only_if(own.when, held))
}

// If the value is a nil pointer, it makes an error that isn't nil. Causes that need the server
// anyway are kept apart, for their lines.
fn Tracer.perhaps_error(edit self, source: Snippet, value: Value) -> Value {
  var found = @as_causes(source, value)
  if value is not :error([_, ..]) or not found.all(cause => cause.when.has_unknown()) {
    found = [cause_at(source, causes.any_of(found))]
  }

  edit first = found[0]
  first.when = either(first.when, @unknown_condition(source, [value]))
  :error(found)
}

// Takes the results of the methods that a call may be. It may be none of them, so its error only
// gets their lines and messages, and each condition is a new unknown.
fn Tracer.guessed_error(edit self, source: Snippet, results: [Value]) -> Value? {
  var found = List<Cause>()
  for result in results {
    (:error(errors) | :several([.., :error(errors)])) = result else continue
    for cause in causes.once_each(causes.possible(errors)) {
      found.push(cause.under(@unknown_condition(source)))
    }
  }

  if found.is_empty() { none } else { :error(causes.handed_on(source.place, found)) }
}
