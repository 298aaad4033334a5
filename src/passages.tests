import ./amendments { Name }

fn Passage.take_up(edit self, id: Name, strike: Str = "", insert: Str = "", after: Str = "") {
  @file(
    Filing { id, sponsor: "Rossi", passage: 1, strike, insert, after },
    @pending.size,
    may_file_late: [],
  )
}

fn Passage.pass_and_vote(edit self, id: Text, decision: Decision) -> Ended {
  @end_check(id, true)
  @vote(id, decision)
}

fn contested() -> Passage {
  var passage = Passage("Answer within thirty days.")
  passage.take_up("sixty", "thirty", "sixty")
  passage.take_up("same", "thirty days", "sixty days")
  passage.take_up("ten", "thirty", "ten")
  passage.take_up("weeks", "days", "weeks")
  passage.take_up("writing", insert: "in writing", after: "Answer")
  passage
}

test "an adoption settles the identical amendments, and the overlapping ones fall" {
  var passage = contested()
  ended = passage.pass_and_vote("sixty", :adopted)
  expect ended.decided.keys() == ["sixty", "same"] and ended.fallen.keys() == ["ten"]
  _ = passage.pass_and_vote("writing", :adopted)
  _ = passage.pass_and_vote("weeks", :adopted)
  expect wording.join(passage.text) == "Answer in writing within sixty weeks."
}

test "a rejection settles only the identical amendments" {
  var passage = contested()
  ended = passage.pass_and_vote("same", :rejected)
  expect ended.decided.keys() == ["sixty", "same"] and ended.fallen.is_empty()
  expect passage.pending.size == 3 and passage.text == passage.original
}

test "struck words are gone, even if the same spelling is put back" {
  var passage = contested()
  expect passage.pass_and_vote("same", :adopted).fallen.keys() == ["ten", "weeks"]
}

test "a passage closes only when its last timely amendment has been dealt with" {
  var passage = Passage("Answer within thirty days.")
  passage.take_up("ten", "thirty", "ten")
  passage.take_up("weeks", "days", "weeks")
  passage.cut_off()
  expect passage.take_up("late", "Answer") fails :late
  _ = passage.pass_and_vote("ten", :adopted)
  expect passage.stage() == :closing
  passage.end_check("weeks", false)
  expect passage.stage() == :closed
}

fn Passage.keep_words(edit self, words: Str) { _ = @keep(Keep { passage: 1, words }) }

fn Passage.stretches(self) -> Text {
  @kept.map(stretch => wording.join(@text[stretch.start..stretch.end])).join("|")
}

test "keeps that share a word join, and those that only touch stay apart" {
  var passage = Passage("a b c d e f g h")
  for words in ["g", "d e", "a b", "f", "a"] { passage.keep_words(words) }
  expect passage.stretches() == "a b|d e|f|g"
  passage.keep_words("b c d")
  expect passage.stretches() == "a b c d e|f|g"
}

test "stretches that an adoption brings together stay apart, so words may go between them" {
  var passage = Passage("a b c")
  for words in ["a", "c"] { passage.keep_words(words) }
  passage.take_up("out", "b")
  _ = passage.pass_and_vote("out", :adopted)
  expect passage.stretches() == "a|c"
  passage.take_up("in", insert: "x y", after: "a")
  _ = passage.pass_and_vote("in", :adopted)
  expect passage.stretches() == "a|c" and wording.join(passage.text) == "a x y c"
}
