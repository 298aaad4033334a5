expect split(" within\tthirty days, or 3.5 weeks.")
  == ["within", "thirty", "days", ",", "or", "3.5", "weeks", "."]

expect join(split("the  Sénat (see s. 4); and so on...")) == "the Sénat (see s. 4); and so on..."
expect split(" ") == []

test "joining words and splitting them again gives the same words" (text: Text) {
  expect split(join(split(text))) == split(text)
}

test "an edit strikes, inserts or replaces" {
  var text = split("a b c")
  Edit { start: 0, end: 1, words: [] }.apply(edit text)
  Edit { start: 2, end: 2, words: ["d", "."] }.apply(edit text)
  Edit { start: 1, end: 2, words: ["x"] }.apply(edit text)
  expect join(text) == "b x d."
}

test "edits that are drafted differently can have the same effect" {
  text = split("a very long time")
  before = Edit { start: 1, end: 1, words: ["very"] }
  expect have_same_effect(text, before, Edit { start: 2, end: 2, words: ["very"] })
  expect have_same_effect(text, before, Edit { start: 2, end: 3, words: ["very", "long"] })
  expect not have_same_effect(text, before, Edit { start: 3, end: 3, words: ["very"] })
}
