// Regular expressions, and the plain syntax in which every tablet reads them alike.

// Code points from `first` to `last`, inclusive.
pub data Span { first: Int, last: Int }

pub type Pattern =
  | one_of(List<Span>)  // a character. The spans are in order, and don't overlap
  | sequence(List<Pattern>)
  | either(List<Pattern>)
  | repeat(Pattern, least: Int, most: Int?)
  | start  // of the text
  | end

const last_code_point = 0x10ffff

// What lies between a part of a pattern and one end of the text.
type Gap = any_text | nothing | other_parts

fn Gap.filler(self) -> Pattern {
  if self is not :any_text { return :sequence([]) }
  :repeat(:one_of([Span { first: 0, last: last_code_point }]), 0, none)
}

// The characters have to be in order.
pub fn any_of(characters: [Char]) -> Pattern {
  :one_of(characters.map(c => Span { first: Int(c), last: Int(c) }))
}

// The pattern for the whole of each text that this one is found in, in the rule file's syntax.
// There's none if it has an anchor in its middle.
pub fn Pattern.for_tablets(self) -> Text? { (try @filled(:any_text, :any_text)).written() }

// Fills in the gaps, wherever no anchor closes them. The result has no anchors.
fn Pattern.filled(self, before: Gap, after: Gap) -> Pattern? {
  if not @has_anchor() { return joined([before.filler(), copy self, after.filler()]) }
  match self {
    :start if before is not :other_parts => after.filler()
    :end if after is not :other_parts => before.filler()
    :repeat(inner, 0, some(1)) => Pattern.either([copy inner, :sequence([])]).filled(before, after)
    :either(choices) => {
      var all = List<Pattern>()
      for choice in choices { all.push(try choice.filled(before, after)) }
      :either(all)
    }
    :sequence(parts) => filled_sequence(parts, before, after)
    :start | :end | :repeat(_, _, _) | :one_of(_) => none
  }
}

fn filled_sequence(parts: [Pattern], before: Gap, after: Gap) -> Pattern? {
  var rest = parts, first_gap = before, last_gap = after
  while before is not :other_parts and rest is [:start, ..] {
    rest = rest[1..]
    first_gap = :nothing
  }

  while after is not :other_parts and rest is [.., :end] {
    rest = rest[..rest.size - 1]
    last_gap = :nothing
  }

  if rest.is_empty() { return joined([first_gap.filler(), last_gap.filler()]) }
  var all = List<Pattern>()
  for at, part in rest {
    all.push(
      try part.filled(
        if at == 0 { first_gap } else { :other_parts },
        if at == rest.size - 1 { last_gap } else { :other_parts },
      )
    )
  }

  joined(all)
}

fn joined(parts: [Pattern]) -> Pattern {
  :sequence(parts.filter(part => part is not :sequence([])))
}

fn Pattern.has_anchor(self) -> Bool {
  match self {
    :start | :end => true
    :one_of(_) => false
    :sequence(parts) | :either(parts) => parts.any(part => part.has_anchor())
    :repeat(inner, _, _) => inner.has_anchor()
  }
}

fn Pattern.written(self) -> Text {
  match self {
    :one_of(spans) => written_set(spans)
    :sequence([only]) | :either([only]) => only.written()
    :sequence(parts) => parts.map(part => part.in_sequence()).join("")
    :either(choices) => choices.map(choice => choice.written()).join("|")
    :repeat(:sequence([only]), least, most) => Pattern.repeat(copy only, least, most).written()
    :repeat(inner, least, most) => {
      (if inner is :one_of(_) { inner.written() } else { "({inner.written()})" })
        + written_count(least, most)
    }
    :start | :end => panic("filling a pattern takes its anchors away")
  }
}

fn Pattern.in_sequence(self) -> Text {
  match self {
    :sequence([only]) | :either([only]) => only.in_sequence()
    :either(_) => "({@written()})"
    :one_of(_) | :sequence(_) | :repeat(_, _, _) | :start | :end => @written()
  }
}

fn written_count(least: Int, most: Int?) -> Text {
  match (least, most) {
    (0, none) => "*"
    (1, none) => "+"
    (0, some(1)) => "?"
    (_, none) => "\{{least},}"
    (_, some(limit)) => if limit == least { "\{{least}}" } else { "\{{least},{limit}}" }
  }
}

fn written_set(spans: [Span]) -> Text {
  (inside, outside) = (without_surrogates(spans), without_surrogates(complement(spans)))
  if inside is [only] and only.first == only.last { return escaped(only.first, `\^$.|?*+()[]{}`) }

  is_negated = inside.is_empty()
    or inside[0].first == 0
      and inside[inside.size - 1].last == last_code_point
      and not outside.is_empty()
  listed = (if is_negated { outside } else { inside }).map(span => {
    (first, last) = (escaped(span.first, `\^-[]`), escaped(span.last, `\^-[]`))
    match span.last - span.first {
      0 => first
      1 => first + last
      else => "{first}-{last}"
    }
  })

  "[{if is_negated { "^" } else { "" }}{listed.join("")}]"
}

fn complement(spans: [Span]) -> List<Span> {
  var gaps = List<Span>(), next = 0
  for span in spans {
    if next < span.first { gaps.push(Span { first: next, last: span.first - 1 }) }
    next = span.last + 1
  }

  if next <= last_code_point { gaps.push(Span { first: next, last: last_code_point }) }
  gaps
}

// No text has a surrogate, so it does no harm inside a span. But it can't be written as one's end.
fn without_surrogates(spans: [Span]) -> List<Span> {
  spans
    .map(span => Span {
      first: if span.first is 0xd800..=0xdfff { 0xe000 } else { span.first },
      last: if span.last is 0xd800..=0xdfff { 0xd7ff } else { span.last },
    })
    .filter(span => span.first <= span.last)
}

fn escaped(code_point: Int, special: Str) -> Text {
  character = Char.of(u32(code_point)) else panic("a span ends at a character")
  if special.contains("{character}") { "\\{character}" } else { "{character}" }
}
