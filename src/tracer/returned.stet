part of tracer

// After `if err != nil { return err }`, err is nil. Unless its causes are cleared, the next check
// that shares the variable takes them for its own.

// The causes that each error variable has, by its id.
type Errors = Map<Size, List<Cause>>

fn bare_errors_in(locals: Locals) -> Errors {
  var errors = Errors()
  for id, value in locals {
    if value is :error(all) and not all.is_empty() { errors[id] = all.map(cause => cause.bare()) }
  }

  errors
}

// What a run of statements has cleared. Another way through the function, such as an `else` or an
// earlier jump, may still have those causes. They're put back before the two ways meet, so that
// they don't come to depend on which was taken. That changes no value, since none of them holds.
data Clearing {
  elsewhere: Errors,
  set_aside: Errors = Map(),
  earlier_tests: Size,  // how many of the tracer's came before the statement in hand
}

fn Tracer.new_clearing(self, locals: Locals) -> Clearing {
  Clearing { elsewhere: bare_errors_in(locals), earlier_tests: @tested.size }
}

// Takes the exits of one statement, and clears the causes that it compared with nil and that can't
// hold if no exit is taken. Errors that are still being collected are left alone.
fn Tracer.clear_errors(
  edit self,
  edit exits: [Exit],
  edit locals: Locals,
  edit clearing: Clearing,
) {
  for edit exit in exits {
    if edit exit.way is :leave(_, at_jump) { clearing.put_back(edit at_jump) }
  }

  // A test that leads to no exit says nothing to the statements around it either.
  if exits.is_empty() { return @tested.truncate(clearing.earlier_tests) }

  tested = Set.of(@tested[replace(edit clearing.earlier_tests, @tested.size)..])
  if always_exits(exits) { return }
  for id, edit value in locals {
    :error(held) = value else continue
    cleared = ruled_out(held.filter(cause => tested.has(cause.origin())), exits)

    // If the error can't be nil here, what follows is never run, and mustn't seem to wrap a nil.
    if cleared.is_empty() or @is_set_here(cleared) { continue }

    value = :error(held.filter(cause => not cleared.has(cause)))
    @cleared_by[id] = (cleared + exits.flat_map(exit => exit.errors())).map(each => each.origin())
    if clearing.elsewhere.get(id) is some(elsewhere) {
      shared = cleared.filter(cause => elsewhere.any(other => other.matches(cause)))
      clearing.set_aside.get_or_insert(id, []).append(shared)
    }
  }

  if exits.any(exit => exit.way is :leave(_, _)) { clearing.elsewhere = bare_errors_in(locals) }
}

fn ruled_out(held: [Cause], exits: [Exit]) -> List<Cause> {
  // **No live error is cleared.** Wherever one of these holds, the statement has been left.
  claim every cause in result, world: World {
    if holds(cause.when, world) {
      any exit in exits { holds(exit.when, world) }
    }
  }

  held.filter(cause => exits.any(exit => cause.when.implies(exit.when)))
}

fn Exit.errors(self) -> List<Cause> {
  if @way is :finish([.., :error(errors)]) { errors } else { [] }
}

fn Clearing.put_back(self, edit locals: Locals) {
  for id, cleared in @set_aside {
    if edit locals[id] is :error(held) { held = cleared + held }
  }
}

// A line that only hands on a cleared variable, as a last `return err` does, still counts as a
// rejection. It's put down to the checks that cleared the variable.
fn Tracer.hand_on(edit self, source: Snippet, error: Expression, locals: Locals) -> Value {
  earlier_reads = @cleared_reads.size
  found = @as_causes(source, @evaluate(error, locals))
  if found.is_empty() {
    for origin in @cleared_reads[earlier_reads..].flat_map(id => @cleared_by[id]) {
      @idle_lines.get_or_insert(origin, []).push_unique(source.place)
    }
  }

  :error(causes.handed_on(source.place, found))
}

fn Tracer.with_idle_lines(self, take found: List<Cause>) -> List<Cause> {
  claim result.size == (old found).size
  claim every i in 0..result.size { result[i].when == (old found)[i].when }

  for edit cause in found {
    lines = @idle_lines.get(cause.origin()) else continue
    for place in lines { cause.trail.push_unique(place) }
  }

  found
}
