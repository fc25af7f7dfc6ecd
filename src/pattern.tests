fn spans(ends: [(Int, Int)]) -> Pattern {
  :one_of(ends.map(((first, last)) => Span { first, last }))
}

fn word(text: Str) -> Pattern { :sequence(text.char_list().map(c => any_of([c]))) }

test "a character that means something is escaped, and no other is" {
  expect word(`a.b-(c)\/^$`).written() == `a\.b-\(c\)\\/\^\$`
  expect any_of(['$', '-', '.', '[', '\\', ']', '^']).written() == `[$\-.\[\\\]\^]`
}

test "a set that only has gaps lists those, and no list is empty" {
  expect spans([(0, 0x3f), (0x41, 0x10ffff)]).written() == "[^@]"
  expect Gap.any_text.filler().written() == "[\u{0}-\u{10ffff}]*"
  expect spans([]).written() == "[^\u{0}-\u{10ffff}]"
}

test "no span ends at a surrogate" {
  expect spans([(0x61, 0xd900), (0xda00, 0xdb00), (0xdc00, 0xe001)]).written()
    == "[a-\u{d7ff}\u{e000}\u{e001}]"
}

test "choices and repeats are grouped where they need it" {
  choice: Pattern = :either([word("ab"), word("c")])
  expect choice.written() == "ab|c"
  expect Pattern.sequence([word("x"), :sequence([choice])]).written() == "x(ab|c)"
  expect Pattern.repeat(word("ab"), 2, 3).written() == `(ab){2,3}`
  expect Pattern.repeat(:repeat(any_of(['a']), 2, 2), 0, 1).written() == `(a{2})?`
}

test "an anchor closes the gap at its end, and one in the middle has no pattern" {
  (a, any) = (word("a"), Gap.any_text.filler().written())
  expect a.for_tablets() == "{any}a{any}"
  expect Pattern.sequence([:start, :start, a, :end]).for_tablets() == "a"
  expect Pattern.sequence([:either([:start, word(",")]), a, :end]).for_tablets() == "(|{any},)a"
  expect Pattern.sequence([a, :start, a]).for_tablets() is none
  expect Pattern.repeat(:sequence([a, :end]), 2, none).for_tablets() is none
}
