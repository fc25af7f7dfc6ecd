// Works out an error's message. What depends on the form or the server is shown as "…".
import ./causes { Cause }
import ./value { Pile, Value, Wording, slot }

fn wording_of(value: Value) -> Wording {
  match value {
    :term(:literal(:text(text) | :number(text))) => Wording { text }
    :wording(wording) => wording
    :error(causes) | :pile(Pile { entries: causes, .. }) if not causes.is_empty() => Wording {
      text: slot,
      inside: causes,
    }
    :list(items) if items.all(item => item is :term(:literal(_))) => {
      Wording { text: items.map(item => wording_of(item).text).join(", ") }
    }
    else => Wording { text: "…" }
  }
}

// Only the errors of the first value that has any are kept.
fn add(edit wording: Wording, more: Wording) {
  if wording.inside.is_empty() {
    wording.text.add(more.text)
    wording.inside = more.inside
  } else {
    wording.text.add(more.text.replace(slot, "…"))
  }
}

const verb_flags = ascii_set("+-# 0123456789.")

// Follows fmt.Sprintf, apart from widths and bases.
pub fn formatted(pattern: Value, arguments: [Value]) -> Wording {
  :term(:literal(:text(text))) = pattern else return Wording { text: "…" }
  var wording = Wording { text: "" }, rest = text[..], next = 0
  loop {
    (plain, directive) = rest.cut('%')
    wording.text.add(plain)
    after = directive else return wording
    verb_at = after.skip(0, verb_flags)
    rest = after[verb_at..]
    if rest.strip_prefix("%") is some(more) {
      wording.text.add("%")
      rest = more
    } else if rest.get(0) is some(verb)
        and verb.is_letter()
        and arguments.get(next) is some(argument) {
      quote = if verb == 'q' { "\"" } else { "" }
      wording.text.add(quote)
      add(edit wording, wording_of(argument))
      wording.text.add(quote)
      rest = rest[1..]
      next += 1
    } else {
      wording.text.add("…")
      return wording
    }
  }
}

// The texts and errors among a struct's fields, as in "site: is required".
pub fn joined(members: [Value]) -> Wording {
  var wording = Wording { text: "" }
  for member in members {
    if member is not (:term(:literal(:text(_))) | :wording(_) | :error([_, ..]) | :pile(_)) {
      continue
    }

    if not wording.text.is_empty() { wording.text.add(": ") }
    add(edit wording, wording_of(member))
  }

  wording
}

// Returns the message of an error that's made from this value, and the errors inside it with their
// messages set into that one.
pub fn unwrapped(value: Value) -> (Text, List<Cause>) {
  wording = wording_of(value)
  inside = wording.inside.map(cause => Cause {
    ..cause,
    message: wording.text.replace(slot, cause.message),
  })

  (wording.text.replace(slot, "…"), inside)
}
