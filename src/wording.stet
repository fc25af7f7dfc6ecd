// Works out an error's message. What depends on the form or the server is shown as "…".
import ./causes { Cause, is_label }
import ./value { Pile, Value, Wording, slot }

pub const max_message_bytes = 10_000

pub fn wording_of(value: Value) -> Wording {
  match value {
    :term(:literal(:text(text) | :number(text))) => Wording { text }
    :wording(wording) => wording
    :error(causes) | :pile(Pile { entries: causes, .. }) if not causes.is_empty() => Wording {
      text: slot,
      inside: causes,
    }
    :list(items) if items.all(item => item is :term(:literal(_))) => {
      Wording { text: items.map(item => wording_of(item).text).join(", ") }
    }
    :list([only]) if holds_error(only) => wording_of(only)
    else => Wording { text: "…" }
  }
}

pub fn holds_error(value: Value) -> Bool { not wording_of(value).inside.is_empty() }

pub fn wrap_the_same(a: Wording, b: Wording) -> Bool {
  not a.inside.is_empty() and a.inside == b.inside
}

// Only one error is kept inside. That's the first, unless it's just a label for a later one.
fn add(edit wording: Wording, take more: Wording) {
  if is_label(more.inside, wording.inside) {
    spell_out(edit more, edit wording.inside)
  } else if is_label(wording.inside, more.inside) {
    spell_out(edit wording, edit more.inside)
  }

  if wording.inside.is_empty() {
    wording.text.add(more.text)
    wording.inside = more.inside
  } else {
    wording.text.add(more.text.replace(slot, "…"))
  }
}

// Turns a label into plain text, and puts its places on the trails of the error that it labels.
fn spell_out(edit label: Wording, edit labeled: List<Cause>) {
  cause = label.inside.pop() else panic("a label has one cause")
  words = if cause.message.size > max_message_bytes { "…" } else { cause.message }
  label.text = label.text.replace(slot, words)
  for place in cause.trail { labeled = causes.handed_on(place, labeled) }
}

const verb_flags = ascii_set("+-# 0123456789.")

// Follows fmt.Sprintf, apart from widths and bases.
pub fn formatted(pattern: Value, arguments: [Value]) -> Wording {
  :term(:literal(:text(text))) = pattern else {
    if holds_error(pattern) { return wording_of(pattern) }
    return cut_short(Wording { text: "" }, arguments)
  }

  var wording = Wording { text: "" }, rest = text[..], next = 0
  loop {
    (plain, directive) = rest.cut('%')
    wording.text.add(plain)
    after = directive else return wording
    verb_at = after.skip(0, verb_flags)
    rest = after[verb_at..]
    if rest.strip_prefix("%") is some(more) {
      wording.text.add("%")
      rest = more
    } else if rest.get(0) is some(verb)
        and verb.is_letter()
        and arguments.get(next) is some(argument) {
      quote = if verb == 'q' { "\"" } else { "" }
      wording.text.add(quote)
      add(edit wording, wording_of(if verb == 'c' { as_character(argument) } else { argument }))
      wording.text.add(quote)
      rest = rest[1..]
      next += 1
    } else {
      return cut_short(wording, arguments[next..])
    }
  }
}

// The same for arguments that were appended to a slice, as in `append(args, err)...`, and a pattern
// that may have been added to as well. Those that aren't known take the verbs that are left over.
pub fn spread(pattern: Value, items: [Wording?]) -> Wording {
  Wording { text, inside } = wording_of(pattern)
  var arguments = List<Value>()
  var left_over = text.replace("%%", "").count("%") - items.count(item => item is not none)
  for item in items {
    if item is some(known) { arguments.push(:wording(known)) }
    while item is none and left_over > 0 {
      arguments.push(:wording(Wording { text: "…" }))
      left_over -= 1
    }
  }

  is_known = inside.is_empty() and not text.contains("…")
  formatted(if is_known { :term(:literal(:text(text))) } else { pattern }, arguments)
}

// Like Go, this gives U+FFFD for a number that isn't a character's.
fn as_character(value: Value) -> Value {
  if value is :list(items) { return :list(items.map(item => as_character(item))) }
  :term(:literal(:number(digits))) = value else return value
  code = digits.to_int() else return value
  character = if u32.of(code) is some(small) and Char.of(small) is some(c) {
    "{c}"
  } else {
    "\u{fffd}"
  }

  :term(:literal(:text(character.replace(slot, "…"))))
}

// An error's text stays in what's worked out from it, as when it's added to, or passed as `any`.
pub fn around_error(operands: [Value]) -> Value? {
  if not operands.any(operand => operand is :wording(_) and holds_error(operand)) { return none }
  :wording(formatted(:term(:literal(:text("%s".repeat(operands.size)))), operands))
}

// Ends a message whose pattern can't be followed any further, but keeps the errors that it wraps.
fn cut_short(take wording: Wording, arguments: [Value]) -> Wording {
  wording.text.add("…")
  for argument in arguments {
    if holds_error(argument) {
      wording.text.add(": ")
      add(edit wording, wording_of(argument))
    }
  }

  wording
}

// The texts and errors among a struct's fields, as in "site: is required".
pub fn joined(members: [Value]) -> Wording {
  var wording = Wording { text: "" }
  for member in members {
    is_text = member is :term(:literal(:text(_))) | :wording(_) | :pile(_)
    if not is_text and not holds_error(member) { continue }

    if not wording.text.is_empty() { wording.text.add(": ") }
    add(edit wording, wording_of(member))
  }

  wording
}

// What a message needs of a value that's put in a field. If that's a slice whose earlier items
// aren't known, it's the errors that were just appended.
pub fn noted(take value: Value) -> Value {
  :pile(Pile { errors: none, items, .. }) = value else return value
  :wording(
    joined(
      items
        .filter_map(item => item)
        .filter(item => not item.inside.is_empty())
        .map(item => :wording(item))
    )
  )
}

// Returns the message of an error that's made from this value, and the errors inside it with their
// messages set into that one.
pub fn unwrapped(value: Value) -> (Text, List<Cause>) {
  var wording = wording_of(value)
  for edit cause in wording.inside { cause.message = wording.text.replace(slot, cause.message) }
  (wording.text.replace(slot, "…"), wording.inside)
}
