fn field(name: Str) -> Part { whole_form(:record).field(name, :record) }

test "a part is within those that lead to it, and no others" {
  note = field("items").item(true, :record).field("note", :text)
  expect note.path == "items[].note"
  expect note.is_within(note) and note.is_within(field("items"))
  expect note.is_within(whole_form(:record))
  expect not note.is_within(field("item")) and not field("items").is_within(note)
  expect not note.is_within(outsider(:elsewhere))
}

test "an answer whose key isn't known may be any of them" {
  (known, any) = (field("answers").answer("roof", :record), field("answers").answer(none, :record))
  expect known.field("note", :text).is_within(any.field("note", :text))
  expect not known.field("result", :text).is_within(any.field("note", :text))
}

test "a doubt stays with what's inside a part, and one about a key comes first" {
  (some_item, some_answer) = (field("a").item(false, :record), field("a").answer("1.2", :record))
  expect field("a").item(true, :record).answer("b", :text).doubt is none
  expect some_item.answer("b", :record).field("c", :text).doubt == :which_item
  expect some_item.answer(none, :text).doubt == :which_key
  expect some_answer.item(false, :text).doubt == :which_key
}
