// Runs a validator on a symbolic form, to find just when it returns an error.
//
// The answer has to be exact, and not only safe in one direction, since any condition may end up
// negated. So whatever isn't understood becomes a new Unknown, which may turn out true or false.
part tracer/collections
part tracer/deferred
part tracer/errors
part tracer/expressions
part tracer/loops
part tracer/operators
part tracer/passes
part tracer/piles
part tracer/returned
part tracer/statements

import ./causes { Cause, MayAccept, Origin }
import ./condition { Condition, Unknown, both, either, holds, opposite }
import ./form { FieldPath, Term, World }
import ./formats
import ./ledger { Ledger, Mark }
import ./parts { Part }
import ./place { Place }
import ./syntax {
  Arm, Deferred, Expression, Form, Function, FunctionId, Label, Loop, Operator, Program, Shape,
  Snippet, Statement, Target,
}
import ./value { Lookup, Pile, Value, compare, constants_in, measure, slot }
import ./wording

// Limits on what is followed, so that no source takes exponential time. What lies beyond them stays
// on the server.
const max_steps = 100_000  // calls and passes of loops, for each validator
const max_choices = 100
const max_condition_size = 2_000
const max_causes = 10_000

// A part of the form that may no longer be as the tablet sent it.
data Change { to: Part, source: Snippet }

// A call or a new error, by where it's written and the id of the call that it's in. `what` tells
// apart those at one place.
data Site { caller: Int, place: Place, what: Text }

type Tracer {
  program: read Program,
  unknown_count: Int = 0,
  site_ids: Map<Site, Int> = Map(),
  current_call: Int = 0,  // the id of its Site
  // This only grows, whichever branch is taken, since unknown code may keep a pointer for later.
  changes: List<Change> = [],
  running: List<FunctionId>,
  // For each loop that is running, the list in the form that it goes over.
  open_lists: List<FieldPath?> = [],
  // The items of each loop so far whose passes reuse one variable.
  reused_items: List<List<Value>> = [],
  // What has to hold for the statement in hand to be reached, in its function and in the callers.
  guards: List<Condition> = [],
  ledger: Ledger = Ledger.new(),
  steps: Int = 0,
  is_deferred: Bool = false,  // the code in hand really runs when its function returns
}

// The validator has to return an error as its last result.
pub fn causes_of(program: Program, validator: FunctionId, form: Form) -> List<Cause> {
  function = program.functions[validator]
  :followed(parameters, statements) = function.body else return []

  var tracer = Tracer { program, running: [validator] }, arguments = List<Value>()
  source = Snippet { place: function.place, code: function.name }
  for position in 0..parameters.size {
    arguments.push(
      if position == form.parameter and not is_hidden(form.shape) {
        :part(parts.whole_form(form.shape))
      } else if position == form.parameter {
        tracer.unknown_because("{form.type_name} may have its own way of reading JSON")
      } else {
        tracer.unknown_because("it depends on a parameter other than the form")
      }
    )
  }

  results = tracer.run_function(source, parameters, statements, arguments)
  found = tracer.as_causes(source, results.last() else panic("a validator has a result"))
  tracer.ledger.with_idle_lines(causes.once_each(causes.possible(found)))
}

// A time can be a field, but not a whole form.
fn is_hidden(shape: Shape) -> Bool { shape is :hidden | :time | :address(:hidden | :time) }

fn Tracer.new_unknown(edit self, take reason: Text) -> Frozen<Unknown> {
  @unknown_count += 1
  Frozen.of(Unknown { id: @unknown_count, reason })
}

// Each pass of an unrolled loop gets the same ids, so it's known to make the same errors.
fn Tracer.site_id(edit self, place: Place, what: Str) -> Int {
  next = @site_ids.size + 1
  @site_ids.get_or_insert(Site { caller: @current_call, place, what }, next)
}

fn Tracer.unknown_because(edit self, take reason: Text) -> Value { :unknown(@new_unknown(reason)) }

fn quoted(source: Snippet) -> Text { "`{source.code}` at {source.place.label()}" }

// Why something that's worked out from these values is unknown. The earliest cause is the most
// useful to a reader.
fn reason_for(source: Snippet, inputs: [Value]) -> Text {
  for input in inputs {
    if input is :unknown(unknown) { return unknown.reason }
  }

  "it depends on {quoted(source)}"
}

fn Tracer.unknown(edit self, source: Snippet, inputs: [Value] = []) -> Value {
  @unknown_because(reason_for(source, inputs))
}

fn Tracer.unknown_condition(edit self, source: Snippet, inputs: [Value] = []) -> Condition {
  :unknown(@new_unknown(reason_for(source, inputs)))
}

fn Tracer.as_condition(edit self, source: Snippet, value: Value) -> Condition {
  match value {
    :truth(condition) => condition
    :unknown(unknown) => :unknown(unknown)
    else => @unknown_condition(source)
  }
}

fn Tracer.as_causes(edit self, source: Snippet, take value: Value) -> List<Cause> {
  @let_go(source, value)
  match take value {
    :error(causes) => causes
    :unknown(unknown) => [cause_at(source, :unknown(unknown))]
    else => [cause_at(source, @unknown_condition(source))]
  }
}

fn cause_at(source: Snippet, take when: Condition) -> Cause {
  causes.unknown([source.place], source.code, when)
}

// Call this whenever a value is lost track of, since the form could then be changed through it.
fn Tracer.let_go(edit self, source: Snippet, value: Value) {
  match value {
    :part(Part { home: :pointer_to(loop_number) | :outlived(loop_number), .. }) => {
      @let_go(source, :list(copy @reused_items[loop_number]))
    }
    :part(part) => if @change_to(part) is none { @changes.push(Change { to: part, source }) }
    :list(values) | :several(values) => for each in values { @let_go(source, each) }
    :lookup(lookup) => for each in lookup.values { @let_go(source, each) }
    :pile(_) | :pile_size(_) => {}  // Its items were let go as they were added.
    :unknown(_)
      | :truth(_)
      | :term(_)
      | :cased(_, _)
      | :pattern(_)
      | :time(_)
      | :choice(_, _, _)
      | :position(_)
      | :error(_)
      | :wording(_) => {}
  }
}

fn Tracer.change_to(self, part: Part) -> read Change? {
  @changes.first_where(change => part.is_within(change.to))
}

// Returns why a tablet doesn't know what a part holds now, or none if it does.
fn Tracer.obstacle(self, source: Snippet, part: Part) -> Text? {
  if part.home is :outlived(_) {
    return "{quoted(source)} is read through a loop's variable, which passes share before Go 1.22"
  }

  if part.doubt is some(doubt) {
    return match doubt {
      :which_key => "{quoted(source)} has a key that isn't constant, or can't be in a path"
      :which_item => "it can't be told which item {quoted(source)} is about"
    }
  }

  if @is_deferred { return "{quoted(source)} is read by deferred code" }

  change = try @change_to(part)
  "{quoted(source)} may have been changed by {quoted(change.source)}"
}

// The value that is `then` if the guard holds, and `otherwise` if it doesn't.
fn Tracer.merge(
  edit self,
  source: Snippet,
  guard: Condition,
  take then: Value,
  take otherwise: Value,
  may_accept: MayAccept = MayAccept {},
) -> Value {
  if then == otherwise { return then }
  if then is :error(_) or otherwise is :error(_) {
    if then is :error(_) | :unknown(_) and otherwise is :error(_) | :unknown(_) {
      (a, b) = (@as_causes(source, then), @as_causes(source, otherwise))
      return :error(causes.choose(guard, a, b, may_accept))
    }
  }

  if then is :truth(_) or otherwise is :truth(_) {
    if then is :truth(_) | :unknown(_) and otherwise is :truth(_) | :unknown(_) {
      return :truth(
        condition.choose(guard, @as_condition(source, then), @as_condition(source, otherwise))
      )
    }
  }

  if then is :wording(a) and otherwise is :wording(b) and wording.wrap_the_same(a, b) {
    return if b.text.size > a.text.size { otherwise } else { then }
  }

  if then is :list(_) | :pile(_) or otherwise is :list(_) | :pile(_) {
    return @merge_piles(source, guard, then, otherwise, may_accept)
  }

  (left, right) = (then.term_count(), otherwise.term_count())
  if left > 0 and right > 0 and left + right <= max_choices {
    return :choice(guard, then, otherwise)
  }

  @let_go(source, then)
  @let_go(source, otherwise)
  @unknown(source, [then, otherwise])
}

// Replaces what has grown too large to be a rule, or to work with.
fn Tracer.bounded(edit self, source: Snippet, take value: Value) -> Value {
  reason = "the condition of {quoted(source)} is too large"
  match edit value {
    :truth(test) | :choice(test, _, _) => {
      if test.is_larger_than(max_condition_size) { return @unknown_because(reason) }
    }
    :error(all) | :pile_size(all) => @bound_causes(source, reason, edit all)
    :pile(pile) => {
      @bound_causes(source, reason, edit pile.entries)
      if edit pile.errors is some(all) { @bound_causes(source, reason, edit all) }
      if pile.items.size > max_causes { pile.items = [none] }
    }
    :wording(made) => if made.text.size > wording.max_message_bytes { return @unknown(source) }
    :unknown(_)
      | :term(_)
      | :cased(_, _)
      | :pattern(_)
      | :time(_)
      | :part(_)
      | :position(_)
      | :list(_)
      | :lookup(_)
      | :several(_) => {}
  }

  value
}

fn Tracer.bound_causes(edit self, source: Snippet, reason: Str, edit all: List<Cause>) {
  if all.size > max_causes { all = [cause_at(source, :unknown(@new_unknown(reason)))] }

  for edit cause in all {
    if cause.when.is_larger_than(max_condition_size) {
      cause.when = :unknown(@new_unknown(copy reason))
    }
  }
}
