part of tracer

// A deferred wrapper is run once, where it's deferred, on an error that stands for any. All that's
// kept of that is its words and its lines, so it can't change a condition.

fn any_error() -> Cause {
  when: Condition = :unknown(Frozen.of(Unknown { id: 0, reason: "it depends on a deferred call" }))
  causes.stand_in(slot, when)
}

// The program's functions, of which those that defer more than a wrapper aren't followed.
pub fn followable(take program: Program) -> List<Function> {
  // A wrapper may call a function that turns out not to be followed.
  loop {
    var is_settled = true
    for id in 0..program.functions.size {
      if other_defer(program, program.functions[id]) is some(why) {
        program.functions[id].body = :opaque(why)
        is_settled = false
      }
    }

    if is_settled { return program.functions }
  }
}

fn other_defer(program: Program, function: Function) -> Text? {
  if function.body is :opaque(_) { return none }
  other = try function.deferred.first_where(deferred => not only_wraps(program, deferred))
  "uses `{other.source.code}`"
}

// Whether a wrapper gives the error that it's given, and nil only for nil, whatever else it's
// given.
fn only_wraps(program: Program, deferred: Deferred) -> Bool {
  :followed(parameters, _) = program.functions[deferred.wrapper].body else return false
  var tracer = Tracer { program, running: [] }
  given = any_error()
  arguments = List.filled_by(parameters.size, at => {
    if at == 0 { :error([given]) } else { tracer.unknown(deferred.source) }
  })

  :error(wrapped) = tracer.call(deferred.source, deferred.wrapper, arguments) else return false
  is_set = causes.any_of(wrapped)
  causes.possible(wrapped).all(cause => cause.is_stand_in())
    and is_set.implies(given.when)
    and given.when.implies(is_set)
}

// A later wrapper runs first, so its words go inside those so far.
fn Tracer.defer(edit self, wrapping: Size, call: Expression, edit locals: Locals) {
  was_deferred = replace(edit @is_deferred, true)
  wrapped = @evaluate(call, locals)
  @is_deferred = was_deferred
  locals[wrapping] = :error(reworded(locals[wrapping], reworded(wrapped, [any_error()])))
}

fn reworded(wrapping: Value, take error: List<Cause>) -> List<Cause> {
  claim result.size == (old error).size
  claim every i in 0..result.size { result[i].when == (old error)[i].when }

  :error(all) = wrapping else return error
  wrapped = all.first_where(cause => cause.is_stand_in()) else return error
  for edit cause in error {
    cause.message = wrapped.message.replace(slot, cause.message)
    for place in wrapped.trail { cause.trail.push_unique(place) }
  }

  error
}
