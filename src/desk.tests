import ./bill
import ./helpers { check, cutoff, filing, keep, keep_whole, new_desk, vote }

fn Desk.tell(edit self, event: Event, may_file_late: [Text] = []) -> Text {
  @apply(event, may_file_late).map(notice => "{notice.amendment} {notice.status.name}").join(", ")
}

test "sponsors hear of each step, and of the vote that ended their amendment" {
  var desk = new_desk()
  expect desk.tell(filing("A", "thirty", "ten")) == "A received"
  expect desk.tell(filing("B", "thirty", "sixty", sponsor: "Conti")) == "B received"
  expect desk.tell(filing("C", "within thirty", "within ten")) == "C received"
  expect desk.tell(filing("D", "shall")) == "D received"
  expect desk.tell(check("D", :failed)) == "D failed_check"
  expect desk.tell(check("C")) == "C passed_check"
  expect desk.apply(vote("C")) == [
    Notice { sponsor: "Rossi", amendment: "A", status: :adopted, vote_on: "C" },
    Notice { sponsor: "Rossi", amendment: "C", status: :adopted, vote_on: "C" },
    Notice { sponsor: "Conti", amendment: "B", status: :fell, vote_on: "C" },
  ]
}

test "a filing that can't be taken up is refused to its sponsor, and uses up its id" {
  var desk = new_desk()
  expect desk.tell(cutoff(2)) == ""
  expect desk.apply(filing("A", "2030", passage: 2))[0].reason == Refusal.late.reason()
  expect desk.apply(filing("B", "2030", passage: 3))[0].reason
    == BadReference.no_such_passage.reason()
  expect desk.tell(filing("C", "2030")) == "C refused"
  expect desk.apply(filing(each("A", "B", "C"), "thirty")) fails :id_in_use
}

test "another sponsor's id is the reason whatever else is wrong, each time, and by exact name" {
  var desk = new_desk()
  for event in [filing("A", each("thirty", "forty")), cutoff(2)] { _ = desk.apply(event) }
  sponsor: Text = each("Conti", "rossi", "Rossi ")
  second = filing("A", each("days", "forty"), passage: each(1, 2, 3), sponsor: sponsor)
  for _ in 0..2 {
    expect desk.apply(second) == [
      Notice {
        sponsor,
        amendment: "A",
        status: :refused,
        reason: "another sponsor has used that id",
      },
    ]
  }

  expect desk.apply(filing("A", "days")) fails :id_in_use
}

test "the sponsor of a refused filing is told what's wrong with it" {
  (event, reason) = each(
    (filing("A", "a"), BadReference.ambiguous.reason()),
    (filing("A", "c"), BadReference.not_found.reason()),
    (filing("A", "b", "b"), Refusal.no_change.reason()),
    (filing("A", insert: "c"), Refusal.no_place.reason()),
  )

  var desk = Desk(bill.parse("1. a b a"))
  expect desk.apply(event)[0].reason == reason
}

test "events that don't fit the desk's state are refused" {
  var desk = new_desk()
  for event in [filing("A", "thirty"), filing("B", "thirty days"), check("B")] {
    _ = desk.apply(event)
  }

  expect desk.apply(vote("A")) fails :never_passed
  expect desk.apply(vote("Z")) fails :unknown_amendment
  expect desk.apply(check("B", :failed)) fails :already_passed
  expect desk.apply(cutoff(3)) fails :no_such_passage

  expect desk.tell(vote("B")) == "B adopted, A fell"
  expect desk.apply(each(check("A"), vote("A"), vote("B"))) fails :not_pending
}

test "after an adoption, a clerk may give one new verdict, and only on that passage" {
  var desk = new_desk()
  for event in [
    filing("A", "thirty"),
    filing("B", "shall"),
    filing("X", "2030", passage: 2),
    check("A"),
    check("B"),
    check("X"),
  ] {
    _ = desk.apply(event)
  }

  expect desk.tell(vote("B")) == "B adopted" and desk.being_checked() == ["A"]
  expect desk.apply(check("X")) fails :already_passed
  expect desk.tell(check("A", version: 1)) == "A passed_check"
  expect desk.apply(check("A", :failed, version: 1)) fails :already_passed
}

test "the wrong version is the reason whatever a filing quotes, unless it's late" {
  (strike, insert) = each(("thirty", ""), ("forty", ""), ("thirty", "thirty"), ("", "soon"))
  var desk = new_desk()
  early = Filing { id: "A", sponsor: "Rossi", passage: 1, version: 1, strike, insert }
  expect desk.apply(:amendment(early))[0].reason == "the passage is at version 0"
  _ = desk.apply(cutoff(1))
  expect desk.apply(:amendment(Filing { ..early, id: "B" }))[0].reason == Refusal.late.reason()
}

test "a word in brackets, or beside a no-break space, can be quoted" {
  var desk = Desk(bill.parse("1. Reply in time (thirty days), from 31\u{a0}May."))
  expect desk.tell(filing("A", each("thirty", "days", "31 May"))) == "A received"
}

test "a verdict on another version is refused while its amendment is pending, even if it has passed" {
  var desk = new_desk()
  for event in [filing("A", "thirty"), filing("B", "shall"), check("B", version: 0), vote("B")] {
    _ = desk.apply(event)
  }

  stale = check("A", each(:passed, :failed), version: each(none, 0, 2))
  expect desk.apply(stale) fails :other_version(1)
  expect desk.tell(check("A", version: 1)) == "A passed_check"
  expect desk.apply(stale) fails :other_version(1)
  expect desk.apply(check("A", version: 1)) fails :already_passed
  expect desk.apply(check("B", version: 0)) fails :not_pending
}

test "a keep ends what would strike or part its words, as drafted, and leaves what only borders them" {
  var desk = new_desk()
  for event in [
    filing("gone", "Minister"),
    filing("same-spelling", "within thirty", "in thirty"),
    filing("same-effect", "within", "in"),
    filing("between", insert: "working", after: "thirty"),
    filing("in-front", insert: "about", after: "within"),
    filing("behind", insert: "at most", after: "thirty days"),
    filing("last", "days", sponsor: "Conti"),
    check("gone", :failed),
    check("same-effect"),
    check("between"),
  ] {
    _ = desk.apply(event)
  }

  expect desk.apply(keep("thirty days", after: "within")) == [
    Notice { sponsor: "Rossi", amendment: "same-spelling", status: :precluded },
    Notice { sponsor: "Rossi", amendment: "between", status: :precluded },
    Notice { sponsor: "Conti", amendment: "last", status: :precluded },
  ]

  expect desk.being_checked().sorted() == ["behind", "in-front"]
  expect desk.tell(keep("thirty days")) == ""
  expect desk.apply(vote("between")) fails :not_pending
}

test "kept words stay kept as they move, and others with their spelling aren't" {
  var desk = new_desk()
  for event in [
    keep("thirty"),
    filing("A", "answer", "answer thirty times"),
    check("A"),
    vote("A"),
  ] {
    _ = desk.apply(event)
  }

  expect desk.apply(filing("B", "thirty", after: "within"))[0].reason
    == "it would change words that the chamber has kept"
  expect desk.tell(filing("C", "thirty", after: "answer")) == "C received"
  expect desk.apply(filing("D", "thirty days", "thirty days"))[0].reason
    == Refusal.no_change.reason()
}

test "a bad keep gets the first reason that applies" {
  var desk = Desk(bill.parse("1. a b a\n2. c"))
  for event in [filing("A", "b"), cutoff(1), cutoff(2)] { _ = desk.apply(event) }
  blank = each("", " ", "\u{a0}")
  expect desk.apply(keep(blank, after: "b", passage: 3)) fails :malformed_keep
  expect desk.apply(keep("z", passage: 3, version: 1)) fails :no_such_passage
  expect desk.apply(keep("z", passage: 2, version: 1)) fails :keep_when_closed
  expect desk.apply(keep("z", version: 1)) fails :other_version(0)
  expect desk.apply(keep("b", after: "b")) fails :not_found
  expect desk.apply(keep("a")) fails :ambiguous
  expect desk.tell(keep("b", version: 0)) == "A precluded" and desk.passages[1].stage() is :closed
}

test "a whole passage is kept once all has been read, which ends even an addition at either end" {
  var desk = new_desk()
  opening = Filing { id: "A", sponsor: "Rossi", passage: 1, insert: "Note:", before: "The" }
  for event in [
    :amendment(opening),
    filing("B", insert: "Always.", after: "."),
    filing("C", "shall", "may"),
    filing("X", "2030", passage: 2),
    check("A"),
    check("B"),
    check("C"),
    vote("C"),
    check("B", version: 1),
  ] {
    _ = desk.apply(event)
  }

  expect desk.apply(keep_whole(1, version: 0)) fails :other_version(1)
  expect desk.apply(keep_whole(1)) fails :keep_during_check
  _ = desk.apply(check("A", version: 1))
  expect desk.tell(keep_whole(1, version: 1)) == "A precluded, B precluded"
  expect desk.apply(each(keep_whole(1), keep("may"))) fails :keep_when_closed
}

test "a passage with no words left can be kept whole" {
  var desk = Desk(bill.parse("1. a"))
  for event in [filing("A", "a"), check("A"), vote("A"), keep_whole(1)] { _ = desk.apply(event) }
  expect desk.passages[1].stage() is :closed and desk.passages[1].kept.is_empty()
}

const drafters: List<Text> = ["Government", "Rapporteur"]

// Passage 1 is closing, with A ready for its vote.
fn closing_desk() -> Desk {
  var desk = new_desk()
  for event in [filing("A", "thirty", "ten"), check("A"), cutoff(1)] { _ = desk.apply(event) }
  desk
}

test "a named sponsor may file on a closing passage, which stays closing until that's dealt with" {
  var desk = closing_desk()
  expect desk.tell(cutoff(1)) == ""
  expect desk.tell(filing("G", "shall", sponsor: each("Government", "Rapporteur")), drafters)
    == "G received"
  expect desk.tell(vote("A")) == "A adopted" and desk.passages[1].stage() is :closing
  expect desk.tell(check("G", :failed, version: 1)) == "G failed_check"
    and desk.passages[1].stage() is :closed
}

test "nobody else may, even after a named sponsor has, and names are compared exactly" {
  var desk = closing_desk()
  expect desk.tell(filing("G", "shall", sponsor: "Government"), drafters) == "G received"
  late = filing("B", "days", sponsor: each("Rossi", "government", "Government ", "Govern"))
  expect desk.apply(late, drafters)[0].reason == "it was filed after the cutoff"
}

test "a named sponsor can't file on a closed passage, however it came to close" {
  ending: List<Event> = each(
    [vote("A")],
    [vote("A", :rejected)],
    [keep("thirty")],
    [keep_whole(1)],
    [filing("P", "shall", sponsor: "Rapporteur"), vote("A"), check("P", :failed, version: 1)],
    [filing("P", "thirty days", sponsor: "Rapporteur"), check("P"), vote("P")],
  )

  var desk = closing_desk()
  for event in ending { _ = desk.apply(event, drafters) }
  late = filing("G", insert: "Always.", after: ".", sponsor: "Government")
  expect desk.apply(late, drafters)[0].reason == "it was filed after the cutoff"
  expect desk.passages[1].stage() is :closed
}
