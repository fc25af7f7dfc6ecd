part of tracer

// The values of a function's tracked variables, by their ids.
type Locals = Map<Size, Value>

// One way out of some statements. Of a list of them, the first whose condition holds is taken.
data Exit { when: Condition, way: Way }
type Way = finish(List<Value>) | leave(Label, Locals)

fn always_exits(exits: [Exit]) -> Bool { exits.last() is some(last) and last.when is :fixed(true) }

fn Exit.rejects(self) -> Bool {
  @way is :finish([.., :error(errors)]) and @when.implies(causes.any_of(errors))
}

fn Tracer.run_function(
  edit self,
  source: Snippet,
  parameters: [Target],
  statements: [Statement],
  take arguments: List<Value>,
) -> List<Value> {
  var locals = Locals()
  for position, argument in take arguments {
    @store(source, parameters[position], argument, edit locals)
  }

  var results = List<Value>()
  for value in take @results_of(source, @run(statements, edit locals)) {
    results.push(@bounded(source, value))
  }

  results
}

// Afterwards, the locals are as they'd be if none of the exits was taken.
fn Tracer.run(edit self, statements: [Statement], edit locals: Locals) -> List<Exit> {
  var exits = List<Exit>(), clearing = Clearing(locals)
  outer_guards = @guards.size
  for statement in statements {
    (start, earlier_exits) = (@ledger.mark(), exits.size)
    match statement {
      :assign(source, targets, values) => @assign(source, targets, values, edit locals)
      :branch(arms, otherwise) => exits.append(@branch(arms, otherwise, edit locals))
      :block(source, label, inside) => {
        exits.append(@land(source, label, @run(inside, edit locals), edit locals).exits)
      }
      :repeat(repeat) => exits.append(@repeat(repeat, edit locals))
      :defer(wrapping, call) => @defer(wrapping, call, edit locals)
      :leave(label) => exits.push(Exit { when: :fixed(true), way: :leave(label, copy locals) })
      :finish(results) => {
        exits.push(Exit { when: :fixed(true), way: :finish(@evaluate_all(results, locals)) })
      }
    }

    @end_step(start, edit exits[earlier_exits..], edit locals, edit clearing)
    if always_exits(exits) { break }
    for exit in exits[earlier_exits..] { @guards.push(opposite(exit.when)) }
  }

  clearing.put_back(edit locals)
  @guards.truncate(outer_guards)
  exits
}

fn Tracer.assign(
  edit self,
  source: Snippet,
  targets: [Target],
  expressions: [Expression],
  edit locals: Locals,
) {
  var values = @evaluate_all(expressions, locals)
  if values.size != targets.size { values = @unpack(source, values.remove(0), targets.size) }

  // Go finds every place that's assigned before it assigns any, as in `p, p.x = q, 1`.
  for target in targets {
    if target is :memory(place) | :noted(place, _) { @let_go(source, @locate(place, locals)) }
  }

  for position, value in take values { @store(source, targets[position], value, edit locals) }
}

fn Tracer.unpack(edit self, source: Snippet, take value: Value, count: Size) -> List<Value> {
  if value is :several(values) { return values }
  @let_go(source, value)
  reason = reason_for(source, [value])
  List.filled_by(count, _ => @unknown_because(copy reason))
}

fn Tracer.store(
  edit self,
  source: Snippet,
  target: Target,
  take value: Value,
  edit locals: Locals,
) {
  if edit value is :part(part) { part.home = part.home.copied() }
  match target {
    :variable(variable) if variable.may_be_overwritten => {
      locals[variable.id] = @bounded(source, @without_items(source, value))
    }
    :variable(variable) => locals[variable.id] = @bounded(source, value)
    :memory(_) => @let_go(source, value)
    :noted(_, note) => {
      @let_go(source, value)
      locals[note] = @bounded(source, wording.noted(value))
    }
    :discard => {}
  }
}

fn Tracer.branch(
  edit self,
  arms: [Arm],
  otherwise: [Statement],
  edit locals: Locals,
) -> List<Exit> {
  [arm, ..] = arms else return @run(otherwise, edit locals)
  source = arm.source
  guard = @as_condition(source, @evaluate(arm.guard, locals))
  if opposite(guard).is_impossible() { return @run(arm.statements, edit locals) }
  if guard.is_impossible() { return @branch(arms[1..], otherwise, edit locals) }

  var then_locals = copy locals
  @guards.push(guard)
  then_exits = @gathered(source, @run(arm.statements, edit then_locals))
  _ = @guards.pop()

  @guards.push(opposite(guard))
  other_exits = @gathered(source, @branch(arms[1..], otherwise, edit locals))
  _ = @guards.pop()

  // What follows an exit needn't say that it wasn't taken.
  if always_exits(then_exits) { return guarded(guard, then_exits) + other_exits }
  if always_exits(other_exits) {
    locals = then_locals
  } else {
    // Keeping a guard that needs the server wouldn't save any rule.
    is_known = not guard.has_unknown()
    may_accept = MayAccept {
      then: is_known and then_exits.any(exit => not exit.rejects()),
      otherwise: is_known and other_exits.any(exit => not exit.rejects()),
    }

    @merge_locals(source, guard, then_locals, edit locals, may_accept)
  }

  guarded(guard, then_exits) + guarded(opposite(guard), other_exits)
}

fn guarded(guard: Condition, exits: [Exit]) -> List<Exit> {
  exits.map(exit => Exit { ..exit, when: exit.when.narrowed(guard) })
}

// A variable that only one side has is out of scope by now.
fn Tracer.merge_locals(
  edit self,
  source: Snippet,
  guard: Condition,
  then: Locals,
  edit otherwise: Locals,
  may_accept: MayAccept = MayAccept {},
) {
  for id, value in then {
    if edit otherwise.get(id) is some(other) and other != value {
      other = @bounded(source, @merge(source, guard, value, other, may_accept))
    }
  }
}

// `when` is the condition for the jumps that landed, and `exits` are those that go further.
data Landing { when: Condition, exits: List<Exit> }

// Ends the jumps to a label. The locals become those of whichever way leads to it.
fn Tracer.land(
  edit self,
  source: Snippet,
  label: Label,
  take exits: List<Exit>,
  edit locals: Locals,
) -> Landing {
  var is_reached = not always_exits(exits)
  for exit in reverse exits {
    if exit.way is :leave(target, at_jump) and target == label {
      if is_reached {
        @merge_locals(source, exit.when, at_jump, edit locals)
      } else {
        locals = copy at_jump
      }

      is_reached = true
    }
  }

  var landed: Condition = :fixed(false), further = List<Exit>()
  for exit in take exits {
    if exit.way is :leave(target, _) and target == label {
      landed = either(landed, exit.when)
    } else {
      further.push(Exit { when: exit.when.narrowed(opposite(landed)), way: exit.way })
    }
  }

  Landing { when: landed, exits: further }
}

// Makes one exit of those that between them always return. Then the checks that follow only depend
// on whether these were reached, and not on which was taken.
fn Tracer.gathered(edit self, source: Snippet, take exits: List<Exit>) -> List<Exit> {
  if not always_exits(exits) or exits.any(exit => exit.way is :leave(_, _)) { return exits }
  [Exit { when: :fixed(true), way: :finish(@results_of(source, exits)) }]
}

fn Tracer.results_of(edit self, source: Snippet, take exits: List<Exit>) -> List<Value> {
  require always_exits(exits)

  var results = List<Value>()
  while exits.pop() is some(exit) {
    :finish(values) = exit.way else panic("a jump lands inside its function")
    if exit.when is :fixed(true) {
      results = values
      continue
    }

    for position, value in values {
      later = replace(edit results[position], :several([]))
      results[position] = @bounded(source, @merge(source, exit.when, value, later))
    }
  }

  results
}
