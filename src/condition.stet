// Conditions on a form and on the server's state. The functions that build them simplify as they
// go, and each claims that this leaves the meaning alone.
import ./check { needs_server }
import ./form { Constant, FieldPath, Term, Test, World, is_among, is_met }

// Something that a tablet can't work out. Two with the same id have the same value.
pub data Unknown { id: Int, reason: Text }

pub type Condition =
  | fixed(Bool)
  | test(Test)
  | among(Term, List<Constant>)
  | unknown(Frozen<Unknown>)
  | opposite(Frozen<Condition>)
  | both(Frozen<Condition>, Frozen<Condition>)
  | either(Frozen<Condition>, Frozen<Condition>)
  | any_item(FieldPath, Frozen<Condition>)

pub spec fn holds(condition: Condition, world: World) -> Bool {
  match condition {
    :fixed(value) => value
    :test(test) => is_met(test, world)
    :among(term, choices) => is_among(term, choices, world)
    :unknown(unknown) => world.server_facts.has(unknown.id)
    :opposite(inner) => not holds(inner, world)
    :both(a, b) => holds(a, world) and holds(b, world)
    :either(a, b) => holds(a, world) or holds(b, world)
    :any_item(list, inner) => world.items.get(list) is some(items)
      and any item in items { holds(inner, item) }
  }
}

pub fn opposite(condition: Condition) -> Condition {
  claim every world: World { holds(result, world) == not holds(condition, world) }

  match condition {
    :fixed(value) => :fixed(not value)
    :opposite(inner) => inner.value
    else => :opposite(Frozen.of(condition))
  }
}

pub fn both(a: Condition, b: Condition) -> Condition {
  claim every world: World {
    holds(result, world) == (holds(a, world) and holds(b, world))
  }

  if a is :fixed(value) {
    return if value { b } else { a }
  }

  if b is :fixed(value) {
    return if value { a } else { b }
  }

  :both(Frozen.of(a), Frozen.of(b))
}

pub fn either(take a: Condition, b: Condition) -> Condition {
  claim every world: World {
    holds(result, world) == (holds(old a, world) or holds(b, world))
  }

  if a is :fixed(value) {
    return if value { a } else { b }
  }

  if b is :fixed(value) {
    return if value { b } else { a }
  }

  :either(Frozen.of(a), Frozen.of(b))
}

pub fn any_item(list: Str, inner: Condition) -> Condition {
  claim every world: World {
    holds(result, world)
      == (world.items.get(list) is some(items) and any item in items { holds(inner, item) })
  }

  if inner is :fixed(false) { inner } else { :any_item(list, Frozen.of(inner)) }
}

pub fn choose(guard: Condition, then: Condition, otherwise: Condition) -> Condition {
  claim every world: World {
    holds(result, world) == holds(if holds(guard, world) { then } else { otherwise }, world)
  }

  if then == otherwise { return then }
  if then is :fixed(true) { return either(guard, otherwise) }
  if otherwise is :fixed(true) { return either(opposite(guard), then) }
  either(both(guard, then), both(opposite(guard), otherwise))
}

// Simplifies a condition for where another one is known to hold.
pub fn Condition.given(self, known: Condition) -> Condition {
  claim every world: World {
    if holds(known, world) { holds(result, world) == holds(self, world) }
  }

  reduced(self, facts_of(known, true))
}

// The guard and then this condition, without the parts of the guard that this settles.
pub fn Condition.narrowed(self, guard: Condition) -> Condition {
  claim every world: World {
    holds(result, world) == (holds(guard, world) and holds(self, world))
  }

  // Look harder for a reason to leave the guard out, where it would keep a rule off the tablet.
  rest = guard.given(self)
  if rest.has_unknown() and not @has_unknown() and @implies(rest) { return self }
  both(rest, self)
}

// This may miss an implication, but never makes one up.
pub fn Condition.implies(self, other: Condition) -> Bool {
  claim every world: World {
    if result and holds(self, world) { holds(other, world) }
  }

  other.given(self) is :fixed(true) or both(self, opposite(other)).is_impossible()
}

// Whether two conditions are the same wherever a third holds. Like `implies`, it may miss that.
pub fn Condition.agrees_with(self, other: Condition, known: Condition) -> Bool {
  claim every world: World {
    if result and holds(known, world) { holds(self, world) == holds(other, world) }
  }

  @given(known) == other.given(known)
    or both(known, self).implies(other) and both(known, other).implies(self)
}

// Whether this holds wherever all of the guards do. Like `implies`, it may miss that.
pub fn Condition.follows_from(self, guards: [Condition]) -> Bool {
  claim every world: World {
    if result and (every guard in guards { holds(guard, world) }) { holds(self, world) }
  }

  if self is :fixed(true) { return true }
  for guard in reverse guards {
    if guard is :fixed(false) or @given(guard) is :fixed(true) { return true }
  }

  if opposite(self).is_impossible() { return true }

  // Suppose that it doesn't hold, and look for a guard that then can't.
  var facts = facts_of(self, false)
  for guard in guards {
    invariant every world: World {
      if not holds(self, world) and (every each in guards { holds(each, world) }) {
        all_hold(facts, world)
      }
    }

    rest = reduced(guard, facts)
    if rest is :fixed(false) { return true }
    if rest != guard { facts.append(facts_of(rest, true)) }
  }

  false
}

// How many times `is_impossible` may simplify one condition, since the cases can double each time,
// and how many parts that may have.
const max_tries = 100
const max_tried_size = 500

// Whether no form and no state of the server meet this. Like `implies`, it may miss that.
pub fn Condition.is_impossible(self) -> Bool {
  claim every world: World {
    if result { not holds(self, world) }
  }

  var tries_left = max_tries
  not @is_larger_than(max_tried_size) and is_refuted(self, edit tries_left)
}

fn is_refuted(condition: Condition, edit tries_left: Int) -> Bool {
  claim every world: World {
    if result { not holds(condition, world) }
  }

  if condition is :fixed(value) { return not value }
  if tries_left == 0 { return false }
  tries_left -= 1

  // Fill in the tests that it needs. If there are none, try one both ways.
  needed =
    facts_of(condition, true).filter(fact => fact.condition is not (:both(_, _) | :either(_, _)))
  for fact in needed {
    if fact.value and fact.condition is :any_item(_, inner) and is_refuted(inner, edit tries_left) {
      return true
    }
  }

  if not needed.is_empty() {
    return is_refuted(reduced(condition, needed), edit tries_left)
  }

  test = first_test(condition)
  is_refuted(reduced(condition, [Fact { condition: test, value: true }]), edit tries_left)
    and is_refuted(reduced(condition, [Fact { condition: test, value: false }]), edit tries_left)
}

fn first_test(condition: Condition) -> Condition {
  match condition {
    :opposite(inner) | :both(inner, _) | :either(inner, _) => first_test(inner)
    :fixed(_) | :test(_) | :among(_, _) | :unknown(_) | :any_item(_, _) => condition
  }
}

pub fn Condition.has_unknown(self) -> Bool {
  claim result == needs_server(self)

  match self {
    :fixed(_) | :test(_) | :among(_, _) => false
    :unknown(_) => true
    :opposite(inner) | :any_item(_, inner) => inner.has_unknown()
    :both(a, b) | :either(a, b) => a.has_unknown() or b.has_unknown()
  }
}

// This counts shared parts each time, but stops at the limit.
pub fn Condition.is_larger_than(self, limit: Int) -> Bool { room_after(self, limit) < 0 }

fn room_after(condition: Condition, room: Int) -> Int {
  if room < 0 { return room }
  match condition {
    :fixed(_) | :test(_) | :among(_, _) | :unknown(_) => room - 1
    :opposite(inner) | :any_item(_, inner) => room_after(inner, room - 1)
    :both(a, b) | :either(a, b) => room_after(b, room_after(a, room - 1))
  }
}

data Fact { condition: Condition, value: Bool }

spec fn all_hold(facts: [Fact], world: World) -> Bool {
  every fact in facts { holds(fact.condition, world) == fact.value }
}

fn facts_of(condition: Condition, value: Bool) -> List<Fact> {
  claim every world: World {
    if holds(condition, world) == value { all_hold(result, world) }
  }

  var facts = List<Fact>()
  add_facts(condition, value, edit facts)
  facts
}

fn add_facts(condition: Condition, value: Bool, edit facts: List<Fact>) {
  claim every world: World {
    if holds(condition, world) == value and all_hold(old facts, world) { all_hold(facts, world) }
  }

  match (condition, value) {
    (:opposite(inner), _) => add_facts(inner, not value, edit facts)
    (:both(a, b), true) | (:either(a, b), false) => {
      add_facts(a, value, edit facts)
      add_facts(b, value, edit facts)
    }
    (:fixed(_), _) => {}
    else => facts.push(Fact { condition, value })
  }
}

// Returns the condition's value, if this fact settles it.
fn Fact.settles(self, condition: Condition) -> Bool? {
  claim every world: World {
    if result is some(value) and holds(@condition, world) == @value {
      holds(condition, world) == value
    }
  }

  if @condition == condition { return @value }
  if @value and @condition is :among(known, possible) and condition is :among(term, choices) {
    if known == term and possible.all(value => not choices.has(value)) { return false }
  }

  none
}

// This stays out of `any_item`, where a path may name a different item than it does in the facts.
fn reduced(condition: Condition, facts: [Fact]) -> Condition {
  claim every world: World {
    if all_hold(facts, world) { holds(result, world) == holds(condition, world) }
  }

  for fact in facts {
    if fact.settles(condition) is some(value) { return :fixed(value) }
  }

  match condition {
    :opposite(inner) => opposite(reduced(inner, facts))
    :both(a, b) => both(reduced(a, facts), reduced(b, facts))
    :either(a, b) => either(reduced(a, facts), reduced(b, facts))
    else => condition
  }
}
