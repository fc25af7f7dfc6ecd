part of tracer

fn Tracer.evaluate(edit self, expression: Expression, locals: Locals) -> Value {
  value = @locate(expression, locals)
  if source_of(expression) is some(source) { @loaded(source, value) } else { value }
}

fn Tracer.loaded(edit self, source: Snippet, take value: Value) -> Value {
  :part(part) = value else return value
  loaded: Value = match part.shape {
    :text => :term(:text(part.path))
    :number => :term(:number(part.path))
    :flag => :truth(:test(:is_true(part.path)))
    :time => :time(:field(part.path))
    :hidden => return @unknown_because("{quoted(source)} isn't a plain JSON field")
    :generic => {
      @let_go(source, value)
      return @unknown_because("the type of {quoted(source)} depends on a type parameter")
    }
    // A copy that can't be read needn't be kept track of.
    :flat_answer if part.doubt is not none => return @if_readable(source, part, copy value)
    :record | :flat_answer | :list(_) | :map(_) | :pointer(_) | :address(_) => return value
  }

  if @obstacle(source, part) is some(reason) { @unknown_because(reason) } else { loaded }
}

fn Tracer.if_readable(edit self, source: Snippet, part: Part, take value: Value) -> Value {
  if @obstacle(source, part) is some(reason) { @unknown_because(reason) } else { value }
}

fn source_of(expression: Expression) -> read Snippet? {
  match expression {
    :field(source, _, _, _) | :call(source, _, _) | :operation(source, _, _) => source
    :constant(_) | :truth(_) | :no_error | :variable(_) => none
  }
}

// Go may read a field before or after a call that's later in the same expression. So if the call
// might change the form, it isn't known what was read.
fn Tracer.evaluate_all(edit self, expressions: [Expression], locals: Locals) -> List<Value> {
  var values = List<Value>()
  for expression in expressions {
    changes_before = @changes.size
    value = @evaluate(expression, locals)
    if @changes.size > changes_before {
      for position, edit earlier in values {
        source = source_of(expressions[position]) else continue
        if may_be_read_late(earlier)
            and not @outlasts(changes_before, expressions[position], earlier, locals) {
          @let_go(source, earlier)
          earlier = @unknown_because("{quoted(source)} may be read after the form is changed")
        }
      }
    }

    values.push(value)
  }

  values
}

// Whether only maps have changed since an expression gave this value, and it still gives it.
//
// Nothing about a map makes this safer. Before answers gave rules, handing a map to other code
// didn't count as a change, and this keeps the rules that the other operands had then. Doing it for
// every change would give more rules than today.
fn Tracer.outlasts(
  edit self,
  since: Size,
  expression: Expression,
  value: Value,
  locals: Locals,
) -> Bool {
  @changes[since..].all(change => change.to.is_of_map()) and @evaluate(expression, locals) == value
}

fn may_be_read_late(value: Value) -> Bool {
  match value {
    :term(_) | :cased(_, _) | :time(_) | :truth(_) | :choice(_, _, _) => true
    :list(items) => items.any(item => is_from_form(item))
    :lookup(lookup) => lookup.values.any(item => is_from_form(item))
    else => false
  }
}

fn is_from_form(item: Value) -> Bool {
  may_be_read_late(item) and item is not (:term(:literal(_)) | :truth(:fixed(_)))
}

// Like `evaluate`, but doesn't read the text, number or flag in a part of the form.
fn Tracer.locate(edit self, expression: Expression, locals: Locals) -> Value {
  match expression {
    :constant(constant) => :term(:literal(constant))
    :truth(value) => :truth(:fixed(value))
    :no_error => :error([])
    :variable(id) => {
      @ledger.note_read(id)
      locals.get(id) else panic("a variable is set before it's used")
    }
    :field(source, base, name, shape) => @field(source, @evaluate(base, locals), name, shape)
    :call(source, id, arguments) => @call(source, id, @evaluate_all(arguments, locals))
    :operation(source, :address, [place]) => @address(source, @locate(place, locals))
    :operation(source, :hand_on, [error]) => @hand_on(source, error, locals)
    :operation(source, :both, operands) => :truth(@connect(source, true, operands, locals))
    :operation(source, :either, operands) => :truth(@connect(source, false, operands, locals))
    :operation(source, operator, operands) =>
      @apply(source, operator, @evaluate_all(operands, locals))
  }
}

// Evaluates a run of `&&` if `needs_all`, or else of `||`. An operand that Go would skip is
// evaluated too, since all that it can do here is spoil more of the form.
fn Tracer.connect(
  edit self,
  source: Snippet,
  needs_all: Bool,
  operands: [Expression],
  locals: Locals,
) -> Condition {
  var so_far: Condition = :fixed(needs_all)
  for operand in operands {
    next = @as_condition(source, @evaluate(operand, locals))
    so_far = if needs_all { both(so_far, next) } else { either(so_far, next) }
  }

  so_far
}

fn Tracer.call(edit self, source: Snippet, id: FunctionId, take arguments: List<Value>) -> Value {
  function = @program.functions[id]
  why = match function.body {
    :opaque(why) => why
    :followed(_, _) if @running.has(id) => "calls itself"
    :followed(_, _) if @steps >= max_steps => "is beyond the limit on calls"
    :followed(parameters, statements) => {
      @steps += 1
      @running.push(id)
      caller = @current_call
      @current_call = @site_id(source.place, function.name)
      var results = @run_function(source, parameters, statements, arguments)
      @current_call = caller
      _ = @running.pop()
      return if results.size == 1 { results.remove(0) } else { :several(results) }
    }
  }

  for argument in arguments { @let_go(source, argument) }
  @unknown_because("it depends on {function.name}, which {why}")
}

fn Tracer.field(edit self, source: Snippet, base: Value, name: Str, shape: Shape) -> Value {
  // Go follows a pointer to reach a field, and JSON may not fill what it points to.
  record = if base is :part(pointer) and pointer.pointee() is some(target) {
    @loaded(source, :part(target))
  } else {
    copy base
  }

  :part(part) = record else {
    // The field of a parameter or a setting is a better reason than the whole of it.
    return @unknown(source, if shape is :hidden | :map(_) { [] } else { [record] })
  }

  if shape is :hidden {
    return @unknown_because("{quoted(source)} isn't a plain JSON field")
  }

  :part(part.field(name, shape))
}

fn Tracer.address(edit self, source: Snippet, place: Value) -> Value {
  if place is :part(part) { return :part(part.address()) }
  if place is :wording(_) and wording.holds_error(place) { return :error(@raised(source, place)) }
  @let_go(source, place)
  @unknown(source, [place])
}
