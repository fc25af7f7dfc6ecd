part of tracer

// One pass through a loop's body, which stands for any of them.
data Pass {
  source: Snippet,
  // The list in the form that the loop goes over, or else why that isn't known.
  over: Over,
  // The variables that the loop assigns start as unknowns, since an earlier pass may have set them.
  at_start: Locals,
  at_end: Locals,
  breaks_when: Condition,
  exits: List<Exit>,
}

type Over = list(FieldPath) | unknown(reason: Text)

fn Tracer.repeat(edit self, repeat: Loop, edit locals: Locals) -> List<Exit> {
  subject = @evaluate(repeat.subject, locals)
  if subject is :list(items) and @steps + items.size <= max_steps {
    return @unroll(repeat, items, edit locals)
  }

  var carried = List<Size>()
  collect_assigned([repeat.position, repeat.item], repeat.body, edit carried)
  carried.retain(id => locals.has(id))
  for id in carried { @let_go(repeat.source, locals[id]) }

  // An error that's nil at first stays so, if each pass that sets it also returns it.
  is_worth_trying = has_return(repeat.body) and @steps < max_steps
  var stay_nil = carried.filter(id => is_worth_trying and locals[id] is :error([]))

  // A change late in one pass comes before what's read early in the next.
  loop {
    changes_before = @changes.size
    changing = carried.filter(id => not stay_nil.has(id))
    pass = @pass(repeat, subject, changing, locals)
    if not stay_nil.all(id => pass.leaves_nil(id)) {
      @steps += 1
      stay_nil.retain(id => pass.leaves_nil(id))
    } else if @changes.size == changes_before {
      return @sum_up(pass, changing, edit locals)
    }
  }
}

fn has_return(statements: [Statement]) -> Bool {
  statements.any(statement => match statement {
    :finish(_) => true
    :branch(arms, otherwise) => arms.any(arm => has_return(arm.statements)) or has_return(otherwise)
    :block(_, _, inside) => has_return(inside)
    :repeat(inner) => has_return(inner.body)
    :assign(_, _, _) | :leave(_) | :defer(_, _) => false
  })
}

fn Pass.leaves_nil(self, id: Size) -> Bool {
  @at_end[id] is :error([])
    and @exits.all(exit => exit.way is not :leave(_, at_jump) or at_jump[id] is :error([]))
}

fn Tracer.unroll(edit self, repeat: Loop, items: [Value], edit locals: Locals) -> List<Exit> {
  @steps += items.size
  (loop_number, outer) = (@reused_items.size, locals.keys())
  if repeat.reuses_item { @reused_items.push(copy items) }

  var exits = List<Exit>(), clearing = Clearing(locals)
  for position, item in items {
    start = @ledger.mark()
    @store(repeat.source, repeat.position, :term(:literal(:number("{position}"))), edit locals)
    @store(repeat.source, repeat.item, item, edit locals)
    if repeat.reuses_item { @mark_reused_item(repeat, loop_number, edit locals) }
    var own_exits = @run(repeat.body, edit locals)
    if repeat.reuses_item { end_pass(loop_number, outer, edit own_exits, edit locals) }
    @end_step(start, edit own_exits, edit locals, edit clearing)
    exits.append(own_exits)
    if always_exits(exits) { break }
  }

  clearing.put_back(edit locals)
  @land(repeat.source, repeat.label, exits, edit locals).exits
}

fn collect_assigned(targets: [Target], statements: [Statement], edit ids: List<Size>) {
  for target in targets {
    if target is :variable(variable) { ids.push_unique(variable.id) }
    if target is :noted(_, note) { ids.push_unique(note) }
  }

  for statement in statements {
    match statement {
      :assign(_, assigned, _) => collect_assigned(assigned, [], edit ids)
      :branch(arms, otherwise) => {
        for arm in arms { collect_assigned([], arm.statements, edit ids) }
        collect_assigned([], otherwise, edit ids)
      }
      :block(_, _, inside) => collect_assigned([], inside, edit ids)
      :repeat(inner) => collect_assigned([inner.position, inner.item], inner.body, edit ids)
      :finish(_) | :leave(_) | :defer(_, _) => {}
    }
  }
}

fn Tracer.pass(edit self, repeat: Loop, subject: Value, carried: [Size], before: Locals) -> Pass {
  source = repeat.source
  var at_start = copy before
  for id in carried { at_start[id] = @placeholder(source, before[id]) }

  over = @over(source, subject)
  position: Value = match over {
    :list(path) => :position(path)
    :unknown(reason) => @unknown_because(reason)
  }

  var locals = copy at_start
  item = @index(source, subject, position) else @unknown(source, [position])
  @store(source, repeat.item, @loaded(source, item), edit locals)
  @store(source, repeat.position, position, edit locals)

  @open_lists.push(if over is :list(path) { path } else { none })
  landing = @land(source, repeat.label, @run(repeat.body, edit locals), edit locals)
  _ = @open_lists.pop()

  for id in carried {
    @let_go(source, locals[id])
    for exit in landing.exits {
      if exit.way is :leave(_, at_jump) { @let_go(source, at_jump[id]) }
    }
  }

  Pass { source, over, at_start, at_end: locals, breaks_when: landing.when, exits: landing.exits }
}

fn Tracer.over(self, source: Snippet, subject: Value) -> Over {
  if subject is :part(part) and part.shape is :list(_) {
    if @obstacle(source, part) is some(reason) { return :unknown(reason) }

    // A path can only name one current item of each list.
    if not @open_lists.has(part.path) { return :list(part.path) }
  }

  :unknown(reason_for(source, [subject]))
}

fn Tracer.placeholder(edit self, source: Snippet, before: Value) -> Value {
  earlier = @earlier_passes(source)
  match before {
    :truth(_) => :truth(:unknown(earlier))
    :error(_) => :error([cause_at(source, :unknown(earlier))])
    :list(_) | :pile(_) => :pile(Pile {
      entries: [cause_at(source, :unknown(earlier))],
      errors: [cause_at(source, :unknown(@earlier_passes(source)))],
    })
    else => :unknown(earlier)
  }
}

fn Tracer.earlier_passes(edit self, source: Snippet) -> Frozen<Unknown> {
  @new_unknown("it depends on earlier passes of {quoted(source)}")
}

// Whether the condition holds in any pass. If the loop may stop before it reaches that pass, and
// that matters, this is unknown.
fn Tracer.in_any_pass(
  edit self,
  pass: Pass,
  is_always_reached: Bool,
  test: Condition,
) -> Condition {
  if test is :fixed(false) { return test }
  match pass.over {
    :list(path) if is_always_reached => condition.any_item(path, test)
    :list(_) => :unknown(@earlier_passes(pass.source))
    :unknown(reason) => :unknown(@new_unknown(reason))
  }
}

fn Tracer.causes_in_any_pass(
  edit self,
  pass: Pass,
  is_always_reached: Bool,
  found: [Cause],
) -> List<Cause> {
  found.map(cause => cause.under(@in_any_pass(pass, is_always_reached, cause.when)))
}

// Works out from one pass what the whole loop does.
fn Tracer.sum_up(edit self, pass: Pass, carried: [Size], edit locals: Locals) -> List<Exit> {
  var exits = List<Exit>()
  for exit in pass.exits {
    :leave(label, _) = exit.way else continue
    var at_jump = copy locals
    for id in carried { at_jump[id] = @lost_in(pass, locals[id]) }
    exits.push(Exit { when: @in_any_pass(pass, false, exit.when), way: :leave(label, at_jump) })
  }

  is_always_reached = exits.is_empty() and pass.breaks_when is :fixed(false)
  if @return_from(pass, is_always_reached) is some(exit) { exits.push(exit) }

  for id in carried {
    after = @after_loop(pass, locals[id], pass.at_start[id], pass.at_end[id])
    locals[id] = after else @lost_in(pass, locals[id])
  }

  exits
}

// A variable whose value isn't known after a loop. An error stays one, so that it can be wrapped.
fn Tracer.lost_in(edit self, pass: Pass, before: Value) -> Value {
  if before is :error(_) { return @placeholder(pass.source, before) }
  :unknown(@earlier_passes(pass.source))
}

// Makes one exit of a loop's returns. Only the first that's met is taken, so its results are only
// known if it doesn't matter which that is.
fn Tracer.return_from(edit self, pass: Pass, is_always_reached: Bool) -> Exit? {
  var returns = List<(Condition, List<Value>)>()
  for exit in pass.exits {
    if exit.way is :finish(values) { returns.push((exit.when, values)) }
  }

  first = (try returns.first()).1
  var in_pass: Condition = :fixed(false), found = List<Cause>(), always_rejects = true
  for (when, values) in returns {
    in_pass = either(in_pass, when)
    for value in values { @let_go(pass.source, value) }
    if values.last() is some(:error(errors)) {
      found.append(causes.only_if(when, copy errors))
      always_rejects = always_rejects and when.implies(causes.any_of(errors))
    } else {
      always_rejects = false
    }
  }

  var results = List<Value>()
  for at, value in first {
    is_same =
      returns.all(each => each.1[at] == value) and value is :truth(:fixed(_)) | :term(:literal(_))
    results.push(if is_same { value } else { :unknown(@earlier_passes(pass.source)) })
  }

  if returns.all(each => each.1.last() is some(:error(_))) {
    errors = @causes_in_any_pass(pass, is_always_reached and always_rejects, found)
    results[results.size - 1] = :error(copy errors)
    if always_rejects {
      return Exit { when: causes.any_of(errors), way: :finish(results) }
    }
  }

  Exit { when: @in_any_pass(pass, is_always_reached, in_pass), way: :finish(results) }
}

// A variable is known after a loop if a pass can only switch it one way, or only add errors to it.
// A break then doesn't matter, so long as it only comes once that has happened.
fn Tracer.after_loop(edit self, pass: Pass, before: Value, start: Value, end: Value) -> Value? {
  match (before, start, end) {
    (:truth(was), :truth(earlier), :truth(now)) => {
      (if_set, if_clear) = (now.given(earlier), now.given(opposite(earlier)))
      if if_set is :fixed(true) {
        return :truth(either(was, @in_any_pass(pass, pass.breaks_when.implies(if_clear), if_clear)))
      }

      if if_clear is not :fixed(false) { return none }
      clears = opposite(if_set)
      :truth(both(was, opposite(@in_any_pass(pass, pass.breaks_when.implies(clears), clears))))
    }
    (:error(was), :error([earlier]), :error(now)) => :error(try @added_to(pass, was, earlier, now))
    (_, :pile(Pile { entries: [earlier], errors: some([earlier_error]), .. }), :pile(now)) => {
      was = @as_pile(pass.source, before)
      entries = try @added_to(pass, was.entries, earlier, now.entries)
      var errors: List<Cause>? = none
      if was.errors is some(a) and now.errors is some(b) {
        errors = @added_to(pass, a, earlier_error, b)
      }

      :pile(Pile { entries, errors })
    }
    else => none
  }
}

fn Tracer.added_to(
  edit self,
  pass: Pass,
  was: [Cause],
  earlier: Cause,
  now: [Cause],
) -> List<Cause>? {
  added = now.filter(cause => cause.when != earlier.when)
  if added.size == now.size { return none }
  was + @causes_in_any_pass(pass, pass.breaks_when.implies(causes.any_of(added)), added)
}
