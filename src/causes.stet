// An error value, as the list of reasons that it might not be nil. The reasons may overlap, so a
// check needn't say that the ones before it passed. That lets a plain check go to the tablet even
// if it comes after one that asks the database.
import ./condition { Condition, both, either, holds, opposite }
import ./form { World }
import ./place { Place }

// The place where an error is made, and then each place that hands it on.
pub type Trail = List<Place>

// One reason for an error to be set. To tell causes apart, ask `origin` which error each is about,
// or `matches` whether two are also under the same condition. Wrapping changes neither answer.
pub type Cause { id: Int, pub trail: Trail, pub message: Text, pub when: Condition }

// New errors are numbered from 1, in the order that they're first made. These are the other ids.
const unknown_id = 0
const stand_in_id = -1

// Which error a cause is about, however it has been wrapped, narrowed or handed on since. One that
// the source doesn't make is known by the first place on its trail.
pub type Origin = made(id: Int) | unknown(Place?) | stand_in(Place?)

pub fn Cause.origin(self) -> Origin {
  if @id == unknown_id { return :unknown(copy @trail.first()) }
  if @is_stand_in() { :stand_in(copy @trail.first()) } else { :made(@id) }
}

// This mustn't look at the trail or the message, since wrapping changes those.
pub fn Cause.matches(self, other: Cause) -> Bool { @id == other.id and @when == other.when }

// Keeps only what `matches` looks at, which is quicker to copy.
pub fn Cause.bare(self) -> Cause { Cause { id: @id, trail: [], message: "", when: @when } }

// The same error, under another condition.
pub fn Cause.under(self, take when: Condition) -> Cause { Cause { ..self, when } }

// An error that wasn't seen being made, such as one from outside code.
pub fn unknown(take trail: Trail, take message: Text, take when: Condition) -> Cause {
  Cause { id: unknown_id, trail, message, when }
}

// Stands for whichever error a deferred wrapper is given.
pub fn stand_in(take message: Text, take when: Condition) -> Cause {
  Cause { id: stand_in_id, trail: [], message, when }
}

pub fn Cause.is_stand_in(self) -> Bool { @id == stand_in_id }

// An error that's never nil only adds words to another, as in `Errorf("%w: %w", ErrInvalid, err)`.
// Of two like that, the newer one is the label.
pub fn is_label(error: [Cause], other: [Cause]) -> Bool {
  [Cause { id, when: :fixed(true), .. }] = error else return false
  if other is [only] and only.when is :fixed(true) { only.id <= id } else { not other.is_empty() }
}

pub spec fn rejects(causes: [Cause], world: World) -> Bool {
  any cause in causes { holds(cause.when, world) }
}

// Whether a cause that holds has this place on its trail.
pub spec fn rejects_at(causes: [Cause], place: Place, world: World) -> Bool {
  any cause in causes { holds(cause.when, world) and cause.trail.has(place) }
}

pub fn any_of(causes: [Cause]) -> Condition {
  claim every world: World { holds(result, world) == rejects(causes, world) }

  // A new error is never nil, since its last cause holds whenever those inside it don't.
  if causes.last() is some(last) and last.when == opposite(joined(causes[..causes.size - 1])) {
    return :fixed(true)
  }

  joined(causes)
}

fn joined(causes: [Cause]) -> Condition {
  claim every world: World { holds(result, world) == rejects(causes, world) }

  if causes.is_empty() { return :fixed(false) }
  if causes.size == 1 { return causes[0].when }

  // Halving keeps the tree shallow.
  half = causes.size / 2
  either(joined(causes[..half]), joined(causes[half..]))
}

pub fn only_if(guard: Condition, take causes: List<Cause>) -> List<Cause> {
  claim every world: World {
    rejects(result, world) == (holds(guard, world) and rejects(old causes, world))
  }

  claim every world: World, place: Place {
    rejects_at(result, place, world)
      == (holds(guard, world) and rejects_at(old causes, place, world))
  }

  if guard is :fixed(true) { return causes }

  var kept = List<Cause>()
  for cause in causes {
    when = cause.when.narrowed(guard)
    if when is not :fixed(false) { kept.push(Cause { ..cause, when }) }
  }

  kept
}

// Whether a cause that can't hold is dropped along the way depends on the tests that its error goes
// through, such as a wrapper's nil check. So the rest of them are dropped at the end.
pub fn possible(causes: [Cause]) -> List<Cause> {
  claim every world: World { rejects(result, world) == rejects(causes, world) }
  claim every world: World, place: Place {
    rejects_at(result, place, world) == rejects_at(causes, place, world)
  }

  causes.filter(cause => not cause.when.is_impossible())
}

// Makes one cause of those that are the same error under the same condition. Merging branches can
// miss them if one has been wrapped more often.
pub fn once_each(take causes: List<Cause>) -> List<Cause> {
  claim every world: World { rejects(result, world) == rejects(old causes, world) }
  claim every world: World, place: Place {
    rejects_at(result, place, world) == rejects_at(old causes, place, world)
  }

  var kept = List<Cause>()
  for cause in take causes { add_once(edit kept, cause) }

  kept
}

fn add_once(edit kept: List<Cause>, take cause: Cause) {
  claim every world: World {
    rejects(kept, world) == rejects(old kept + [old cause], world)
  }

  claim every world: World, place: Place {
    rejects_at(kept, place, world) == rejects_at(old kept + [old cause], place, world)
  }

  at = kept.find_where(earlier => earlier.matches(cause)) else return kept.push(cause)

  add_places(edit kept[at].trail, cause.trail)
  if cause.message.size > kept[at].message.size { kept[at].message = cause.message }
}

// Which sides of a branch may accept the form early. The errors of the other side then have to keep
// the branch's guard, or they'd come to depend on that way out.
pub data MayAccept { then: Bool = false, otherwise: Bool = false }

// The error that is `then` if the guard holds, and `otherwise` if it doesn't.
pub fn choose(
  guard: Condition,
  take then: List<Cause>,
  take otherwise: List<Cause>,
  may_accept: MayAccept = MayAccept {},
) -> List<Cause> {
  claim every world: World {
    rejects(result, world)
      == if holds(guard, world) { rejects(old then, world) } else { rejects(old otherwise, world) }
  }

  // **No line is lost.** Whichever branch rejects, its lines are on a cause that holds.
  claim every world: World, place: Place {
    if rejects_at(if holds(guard, world) { old then } else { old otherwise }, place, world) {
      rejects_at(result, place, world)
    }
  }

  // Errors that were there before the branch don't depend on it, however it wraps them.
  line_up(guard, edit then, edit otherwise)
  count = common_start(guard, then, otherwise)

  // These are `branch`'s two shortcuts, for a guard that tests those errors too.
  is_rejection = not may_accept.then and 0 < count < otherwise.size and guard.implies(any_of(then))
  is_nil_check =
    not may_accept.otherwise and 0 < count < then.size and opposite(guard) == any_of(otherwise)

  then_only = then.split_off(count)
  otherwise_only = otherwise.split_off(count)
  common = reworded(guard, then, otherwise)
  if is_rejection { return common + only_if(guard, then_only) + otherwise_only }
  if is_nil_check { return common + otherwise_only + then_only }
  common + branch(guard, then_only, otherwise_only, may_accept)
}

spec fn has_same_causes(a: [Cause], b: [Cause]) -> Bool {
  (every cause in a { b.has(cause) }) and every cause in b { a.has(cause) }
}

// Moves the causes that both lists have to their starts. Others may come before or between them, as
// after `err = errors.Join(problem, err)`, or if they were collected in another branch.
fn line_up(guard: Condition, edit a: List<Cause>, edit b: List<Cause>) {
  claim has_same_causes(a, old a) and has_same_causes(b, old b)

  var common = 0
  for at in 0..a.size {
    found = find_match(guard, b[common..], a[at]) else continue
    move_up(edit a, at, common)
    move_up(edit b, common + found, common)
    common += 1
  }
}

// Each pass of an unrolled loop makes the same error, and simplifying all of those would be slow.
// So only the first is tried that way, and the rest have to match as they are.
fn find_match(guard: Condition, causes: [Cause], wanted: Cause) -> Size? {
  claim if result is some(at) { at < causes.size }

  if causes.find_where(cause => cause.matches(wanted)) is some(at) { return at }
  first = try causes.find_where(
    cause => cause.id == wanted.id
      and (cause.id != unknown_id or cause.trail.first() == wanted.trail.first())
  )
  if wanted.matches_given(guard, causes[first]) { first } else { none }
}

fn move_up(edit causes: List<Cause>, from: Size, to: Size) {
  require to <= from < causes.size
  claim causes.size == (old causes).size and has_same_causes(causes, old causes)

  for at in reverse to..from { causes.swap(at, at + 1) }
}

// How many of the first causes are the same on both sides, wherever the guard holds. A jump has a
// variable's errors as they were inside the `if` around it, without that condition.
fn common_start(guard: Condition, a: [Cause], b: [Cause]) -> Size {
  claim result <= a.size and result <= b.size
  claim result == a.size or result == b.size or not a[result].matches(b[result])
  claim every i in 0..result, world: World {
    a[i].id == b[i].id
      and if holds(guard, world) { holds(a[i].when, world) == holds(b[i].when, world) }
  }

  var size = 0
  while size < a.size and size < b.size and a[size].matches_given(guard, b[size]) { size += 1 }
  size
}

fn Cause.matches_given(self, guard: Condition, other: Cause) -> Bool {
  @matches(other) or @id == other.id and @when.agrees_with(other.when, guard)
}

// The same causes, which two branches may wrap or hand on in their own ways. Each gets the places
// of both. Its message is that of the branch that it takes, or the longer one if it could take
// either.
fn reworded(guard: Condition, take then: List<Cause>, otherwise: [Cause]) -> List<Cause> {
  require then.size == otherwise.size
  claim result.size == otherwise.size
  claim every i in 0..result.size { result[i].when == otherwise[i].when }
  claim every i in 0..result.size, place: Place {
    result[i].trail.has(place) == ((old then)[i].trail.has(place) or otherwise[i].trail.has(place))
  }

  for at, edit cause in then {
    invariant every i in at..then.size { then[i] == (old then)[i] }

    other = otherwise[at]
    if cause.when != other.when { cause.when = other.when }
    add_places(edit cause.trail, other.trail)
    if other.message == cause.message { continue }
    takes_other = match guard.given(cause.when) {
      :fixed(takes_then) => not takes_then
      else => other.message.size > cause.message.size
    }

    if takes_other { cause.message = other.message }
  }

  then
}

fn add_places(edit trail: Trail, more: Trail) {
  claim every place: Place {
    trail.has(place) == ((old trail).has(place) or more.has(place))
  }

  if more == trail { return }
  for place in more { trail.push_unique(place) }
}

fn branch(
  guard: Condition,
  take then: List<Cause>,
  take otherwise: List<Cause>,
  may_accept: MayAccept,
) -> List<Cause> {
  claim every world: World {
    rejects(result, world)
      == if holds(guard, world) { rejects(old then, world) } else { rejects(old otherwise, world) }
  }

  claim every world: World, place: Place {
    if rejects_at(if holds(guard, world) { old then } else { old otherwise }, place, world) {
      rejects_at(result, place, world)
    }
  }

  // The checks after a rejection hold whether or not it happens. So do those under `if err == nil`.
  if not may_accept.then and guard.implies(any_of(then)) { return only_if(guard, then) + otherwise }

  skipped = opposite(guard)
  if not may_accept.otherwise and skipped == any_of(otherwise) { return otherwise + then }
  only_if(guard, then) + only_if(skipped, otherwise)
}

// A new error, which is never nil. It's put down to the errors inside it, where there are any.
pub fn raise(id: Int, place: Place, message: Str, take inside: List<Cause>) -> List<Cause> {
  claim every world: World { rejects(result, world) and rejects_at(result, place, world) }
  claim every world: World, earlier: Place {
    if rejects_at(old inside, earlier, world) { rejects_at(result, earlier, world) }
  }

  own = Cause { id, trail: [place], message, when: opposite(any_of(inside)) }
  if own.when is :fixed(false) {
    handed_on(place, inside)
  } else {
    handed_on(place, inside) + [own]
  }
}

pub fn handed_on(place: Place, take causes: List<Cause>) -> List<Cause> {
  claim result.size == (old causes).size
  claim every i in 0..result.size { result[i].when == (old causes)[i].when }
  claim every i in 0..result.size, each: Place {
    result[i].trail.has(each) == (each == place or (old causes)[i].trail.has(each))
  }

  for edit cause in causes { cause.trail.push_unique(place) }
  causes
}
