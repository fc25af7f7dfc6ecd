part of tracer

// After `if err != nil { return err }`, err is nil. Unless its causes are cleared, the next check
// that shares the variable takes them for its own.

// The causes that each error variable has, by its id.
type Errors = Map<Size, List<Cause>>

fn bare_errors_in(locals: Locals) -> Errors {
  var errors = Errors()
  for id, value in locals {
    if value is :error(all) and not all.is_empty() { errors[id] = all.map(cause => cause.bare()) }
  }

  errors
}

// What a run of statements has cleared. Another way through the function, such as an `else` or an
// earlier jump, may still have those causes. They're put back before the two ways meet, so that
// they don't come to depend on which was taken. That changes no value, since none of them holds.
data Clearing { elsewhere: Errors, set_aside: Errors = Map() }

fn Clearing.new(locals: Locals) -> Clearing { Clearing { elsewhere: bare_errors_in(locals) } }

// Keeps those of a variable's cleared causes that another way still has.
fn Clearing.keep(edit self, variable: Size, cleared: [Cause]) {
  others = @elsewhere.get(variable) else return
  common = cleared.filter(cause => others.any(other => other.matches(cause)))
  @set_aside.get_or_insert(variable, []).append(common)
}

fn Clearing.put_back(self, edit locals: Locals) {
  for variable, cleared in @set_aside {
    if edit locals[variable] is :error(rest) { rest = cleared + rest }
  }
}

fn Clearing.put_back_at_jumps(self, edit exits: [Exit]) {
  for edit exit in exits {
    if edit exit.way is :leave(_, at_jump) { @put_back(edit at_jump) }
  }
}

// Brings the errors up to date after one statement, or one pass of an unrolled loop.
fn Tracer.end_step(
  edit self,
  start: Mark,
  edit exits: [Exit],
  edit locals: Locals,
  edit clearing: Clearing,
) {
  // A test that leads to no exit says nothing to the statements around it either.
  if exits.is_empty() { return @ledger.forget_tests_since(start) }

  clearing.put_back_at_jumps(edit exits)
  if always_exits(exits) { return }
  @clear_errors(@ledger.tested_since(start), exits, edit locals, edit clearing)
  if exits.any(exit => exit.way is :leave(_, _)) { clearing.elsewhere = bare_errors_in(locals) }
}

// Clears the causes that were compared with nil, and that can't hold if no exit is taken. Errors
// that are still being collected haven't been compared, so they're left alone.
fn Tracer.clear_errors(
  edit self,
  tested: Set<Origin>,
  exits: [Exit],
  edit locals: Locals,
  edit clearing: Clearing,
) {
  for variable, edit value in locals {
    :error(all) = value else continue
    cleared = ruled_out(all.filter(cause => tested.has(cause.origin())), exits)

    // If the error can't be nil here, what follows is never run, and mustn't seem to wrap a nil.
    if cleared.is_empty() or @is_set_here(cleared) { continue }

    value = :error(all.filter(cause => not cleared.has(cause)))
    @ledger.note_cleared(variable, cleared + exits.flat_map(exit => exit.errors()))
    clearing.keep(variable, cleared)
  }
}

fn ruled_out(tested: [Cause], exits: [Exit]) -> List<Cause> {
  // **No live error is cleared.** Wherever one of these holds, the statement has been left.
  claim every cause in result, world: World {
    if holds(cause.when, world) {
      any exit in exits { holds(exit.when, world) }
    }
  }

  tested.filter(cause => exits.any(exit => cause.when.implies(exit.when)))
}

fn Exit.errors(self) -> List<Cause> {
  if @way is :finish([.., :error(errors)]) { errors } else { [] }
}

// A line that only hands on a cleared variable, as a last `return err` does, still counts as a
// rejection. It's put down to the checks that cleared the variable.
fn Tracer.hand_on(edit self, source: Snippet, error: Expression, locals: Locals) -> Value {
  start = @ledger.mark()
  found = @as_causes(source, @evaluate(error, locals))
  if found.is_empty() { @ledger.note_idle_line(start, source.place) }
  :error(causes.handed_on(source.place, found))
}
