part of tracer

// Hands an operation to the function for its family. Each of those returns none if it can't work
// out the answer from these operands.
fn Tracer.apply(edit self, source: Snippet, operator: Operator, operands: [Value]) -> Value {
  if keeps_operands(operator, operands) {
    for operand in operands { @let_go(source, operand) }
  }

  known: Value? = match operator {
    :keep | :iterate => @unknown(source)
    :opposite | :equal | :less | :greater | :among | :contains | :has_key => {
      as_truth(@comparison(source, operator, operands))
    }
    :has_prefix | :has_suffix | :has_part | :equal_fold | :matches | :before | :after
        | :same_time => {
      as_truth(format_test(operator, operands))
    }
    :lower | :upper | :compile | :without_error | :parse_time | :zero_time => {
      @format_value(source, operator, operands)
    }
    :is_set | :size | :characters | :trim | :dereference => @property(source, operator, operands)
    :list | :lookup | :index | :append | :join_errors => @collection(source, operator, operands)
    :read | :format | :format_slice | :record => as_message(operator, operands)
    :new_error | :holding | :any_error | :reword | :perhaps_error | :guessed_error => {
      @error(source, operator, operands)
    }
    :both | :either | :address | :hand_on => none  // `locate` evaluates these in their own ways.
  }

  known else @unknown(source, operands)
}

// Whether the operands end up where they aren't kept track of.
fn keeps_operands(operator: Operator, operands: [Value]) -> Bool {
  operator is :keep | :record | :new_error | :perhaps_error
    or operator is :iterate and operands is not [:part(_)]
}

fn as_truth(take found: Condition?) -> Value? { :truth(try found) }

fn Tracer.comparison(
  edit self,
  source: Snippet,
  operator: Operator,
  operands: [Value],
) -> Condition? {
  match (operator, operands) {
    (:opposite, [a]) => opposite(@as_condition(source, a))
    (:equal, [a, b]) => compare(:equal, a, b) else formats.equal_with_casings(a, b)
    (:less, [a, b]) => compare(:less, a, b)
    (:greater, [a, b]) => compare(:less, b, a)
    (:among, [a, ..]) => among(a, operands[1..])
    (:contains, [:list(items), a]) => among(a, items)
    (:has_key, [:lookup(map), key]) => among(key, map.keys)
    else => none
  }
}

fn among(sought: Value, candidates: [Value]) -> Condition? {
  value.among(sought, candidates) else formats.among_with_casings(sought, candidates)
}

fn format_test(operator: Operator, operands: [Value]) -> Condition? {
  [a, b] = operands else return none
  match operator {
    :has_prefix => formats.has_part(a, :start, b)
    :has_suffix => formats.has_part(a, :end, b)
    :has_part => formats.has_part(a, :anywhere, b)
    :equal_fold => formats.equal_fold(a, b)
    :matches => formats.is_found(a, b)
    :before => formats.in_order(a, :before, b)
    :after => formats.in_order(a, :after, b)
    :same_time => formats.in_order(a, :same, b)
    else => none
  }
}

fn Tracer.format_value(
  edit self,
  source: Snippet,
  operator: Operator,
  operands: [Value],
) -> Value? {
  match (operator, operands) {
    (:lower, [a]) => formats.recased(a, :lower)
    (:upper, [a]) => formats.recased(a, :upper)
    (:compile, [a]) => formats.compiled(a)
    (:without_error, [a]) if a is not :unknown(_) => :several([copy a, :error([])])
    (:parse_time, [layout, text]) => {
      error = try @parse_error(source, layout, text)
      :several([formats.date_in(layout, text) else @unknown(source), error])
    }
    (:zero_time, _) => :time(form.zero_time())
    else => none
  }
}

fn Tracer.parse_error(edit self, source: Snippet, layout: Value, text: Value) -> Value? {
  if layout is :choice(guard, then, otherwise) {
    (a, b) = (try @parse_error(source, then, text), try @parse_error(source, otherwise, text))
    return @merge(source, guard, a, b)
  }

  known = try formats.layout_in(layout)
  is_refused = opposite(try formats.is_found(:pattern(known.pattern), text))
  :error(causes.only_if(is_refused, @raised(source, :term(:literal(:text(known.message))))))
}

// What's asked of a single value.
fn Tracer.property(edit self, source: Snippet, operator: Operator, operands: [Value]) -> Value? {
  match (operator, operands) {
    (:is_set, [a]) => @is_set(source, a)
    (:size, [a]) => @size(source, a)
    (:characters, [a]) => measure(:characters, a)
    (:trim, [a]) => formats.trimmed(a)
    (:dereference, [:part(part)]) => :part(try part.pointee())
    else => none
  }
}

fn Tracer.is_set(edit self, source: Snippet, value: Value) -> Value? {
  match value {
    :error(inside) => {
      @ledger.note_nil_test(inside)
      :truth(causes.any_of(inside))
    }
    :unknown(unknown) => :truth(:unknown(unknown))
    :part(Part { shape: :address(_), .. }) | :pattern(_) => :truth(:fixed(true))
    :part(part) => @if_readable(source, part, :truth(:test(:is_set(part.path))))
    else => none
  }
}

fn Tracer.size(edit self, source: Snippet, value: Value) -> Value? {
  match value {
    :part(part) if part.shape is :list(_) => @if_readable(source, part, :term(:count(part.path)))
    :list(items) => :term(:literal(:number("{items.size}")))
    :pile(pile) => :pile_size(pile.entries)
    else => measure(:bytes, value)
  }
}

fn as_message(operator: Operator, operands: [Value]) -> Value? {
  match (operator, operands) {
    (:read, _) => wording.around_error(operands)
    (:format, [pattern, ..]) => :wording(wording.formatted(pattern, operands[1..]))
    (:format_slice, [pattern, :list(items)]) => :wording(wording.formatted(pattern, items))
    (:format_slice, [pattern, :pile(pile)]) => :wording(wording.spread(pattern, pile.items))
    (:format_slice, [pattern, _]) => :wording(wording.formatted(pattern, []))
    (:record, _) => :wording(wording.joined(operands))
    else => none
  }
}
