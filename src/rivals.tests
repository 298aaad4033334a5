import ./bill
import ./chamber { Rules }
import ./desk { Desk }
import ./events { Event }
import ./helpers { check, filing }

// Each listed vote, with the number of its rivals.
fn rivals_after(events: [Event]) -> Text {
  var desk = Desk(bill.parse("1. a very very long wait\n2. a long wait"))
  for event in events { _ = desk.apply(event) }
  groups = voting_list.next_votes(desk.passages, Rules { list_size: 9, order: [] })
  motions = groups.map(group => group.motion(desk.passages[group.passage]))
  found = counts(desk.passages, motions)
  List.filled_by(motions.size, at => "{motions[at].amendment.id} {found[at]}").join(", ")
}

test "a rival strikes or parts the vote's struck words, checked or not" {
  expect rivals_after([
    filing("A", "long wait", "delay"),
    check("A"),
    filing("overlaps", "very long"),
    filing("between", insert: "hard", after: "long"),
    filing("same-being-checked", "long wait", "delay"),
    filing("in-front", insert: "sadly", after: "very very"),
    filing("behind", insert: "indeed", after: "long wait"),
    filing("other-passage", "wait", passage: 2),
  ]) == "A 3"
}

test "an insertion's rivals only insert, and at the same point" {
  expect rivals_after([
    filing("A", insert: "hard", after: "long"),
    check("A"),
    filing("same-point", insert: "cold", after: "very long"),
    filing("across", "long wait"),
    filing("next-word", "wait", "cold wait"),
    filing("elsewhere", insert: "indeed", after: "wait"),
  ]) == "A 1"
}

test "an identical amendment that's drafted on other words takes nothing off the count" {
  expect rivals_after([
    filing("A", "very", after: "a"),
    filing("same", "very", after: "very"),
    filing("wider", "a very", "a"),
    check("A"),
    check("same"),
    check("wider"),
    filing("rival", "very", "rather", after: "a"),
  ]) == "A 1"
}
