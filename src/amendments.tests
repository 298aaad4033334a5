const passage =
  "The Minister shall answer the Board within thirty days, and the Board shall publish."

fn placed(strike: Str = "", insert: Str = "", after: Str = "", before: Str = "") -> Amendment {
  filing = Filing { id: "A1", sponsor: "Rossi", passage: 1, strike, insert, after, before }
  filing.place_in(wording.split(passage), version: 0, sequence: 0)
}

fn Amendment.proposal(self) -> Text { @proposed_text(wording.split(passage)) }

test "a filing strikes, inserts or replaces at the words that it quotes" {
  expect placed(strike: ", and the Board shall publish").proposal()
    == "The Minister shall answer the Board within thirty days."
  expect placed(insert: "working", before: "days").proposal().contains("thirty working days, and")
  expect placed(insert: "Always.", after: "publish.").proposal().ends_with("publish. Always.")
  expect placed("shall", "may", after: "Board").proposal().ends_with("the Board may publish.")
  expect placed("shall", "may", before: "answer").proposal().starts_with("The Minister may answer")
}

test "its kind follows from what it does" {
  expect placed("thirty").kind() == :strike and placed("thirty", "ten").kind() == :replace
  expect placed(insert: "working", after: "thirty").kind() == :insert
}

test "a filing has to name one place, and change something there" {
  expect placed("shall") fails :ambiguous
  expect placed("thirty weeks") fails :not_found
  expect placed("thirt") fails :not_found
  expect placed("thirty", after: "Board") fails :not_found
  expect placed(passage + " More") fails :not_found
  expect placed(insert: "soon") fails :no_place
  expect placed("thirty days", " thirty  days ") fails :no_change
  expect placed(after: "thirty") fails :no_change
}

test "only an edit to the target words, or between them, overlaps" {
  period = placed("thirty days", "a month", after: "within")
  expect period.is_overlapped_by(placed("days", "weeks").change)
  expect period.is_overlapped_by(placed(insert: "working", after: "thirty").change)
  expect not period.is_overlapped_by(placed("within", "after").change)
  expect not period.is_overlapped_by(placed(insert: "about", before: "thirty").change)
  expect not period.is_overlapped_by(placed(insert: "at most", after: "days").change)
  expect placed(insert: "working", after: "thirty").is_overlapped_by(placed("thirty", "ten").change)
}

test "an amendment follows its words when they move" {
  var text = wording.split(passage)
  adopted = placed("Minister", "Secretary of State").change
  adopted.apply(edit text)
  expect placed("thirty", "ten").moved_by(adopted).proposed_text(text).contains("within ten days")
  expect placed("The", "A").moved_by(adopted).proposed_text(text).starts_with("A Secretary of")
}
