import json
import ./desk { Desk }
import ./helpers { check, filing, new_desk, vote }

fn flooded() -> Desk {
  var desk = new_desk()
  filings = [
    filing("year", "2030", "2040", passage: 2),
    filing("ten", "thirty", "ten"),
    filing("working", insert: "working", after: "thirty"),
    filing("ten-days", "thirty days", "ten days", sponsor: "Government"),
    filing("no-limit", "within thirty days", sponsor: "Committee"),
    filing("may", "shall", "may"),
  ]

  for event in filings {
    :amendment(filed) = event else panic("they're all filings")
    for step in [event, check(filed.id)] { _ = desk.apply(step) }
  }

  desk
}

fn listed(desk: Desk, order: Str, size: Int = 9) -> Text {
  rules = json.decode_strict<Rules>(`{"list_size":` + "{size}" + `,"order":[` + order + "]}")
  next_votes(desk.passages, rules)
    .map(group => ([group.leader.id] + group.followers).join("="))
    .join(" ")
}

test "each criterion orders the list, and a group stands where its first member would" {
  desk = flooded()
  expect listed(desk, "") == "year ten=ten-days working no-limit may"
  expect listed(desk, `"passage"`) == "ten=ten-days working no-limit may year"
  expect listed(desk, `"passage","position"`) == "may no-limit ten=ten-days working year"
  expect listed(desk, `"most_words_changed"`) == "ten-days=ten no-limit year may working"
  expect listed(desk, `{"kind":["strike","insert"]}`) == "no-limit working year ten=ten-days may"
  expect listed(desk, `{"sponsor":["Committee","Government"]}`)
    == "no-limit ten-days=ten year working may"
}

test "a kind or a sponsor that the rules name twice stands where it's first named" {
  desk = flooded()
  expect listed(desk, `{"kind":["strike","strike","strike","insert","strike"]}`)
    == "no-limit working year ten=ten-days may"
  expect listed(desk, `{"sponsor":["Committee","Committee","Government","Committee"]}`)
    == "no-limit ten-days=ten year working may"
}

test "a short list still has all the members of its groups" {
  expect listed(flooded(), `"passage"`, size: 1) == "ten=ten-days"
}

test "an amendment isn't listed while it's being checked, or once it has fallen" {
  var desk = flooded()
  _ = desk.apply(filing("being-checked", "shall", "may"))
  _ = desk.apply(vote("no-limit"))
  expect listed(desk, "") == "year"
  _ = desk.apply(check("may", version: 1))
  expect listed(desk, "") == "year may"
}

test "amendments that an adoption has made identical are grouped" {
  var desk = new_desk()
  for event in [
    filing("A", insert: "now", after: "shall"),
    filing("B", insert: "now", after: "answer"),
    filing("C", "answer", "now"),
    filing("D", "within", "now within"),
    check("A"),
    check("B"),
    check("C"),
    check("D"),
  ] {
    _ = desk.apply(event)
  }

  expect listed(desk, "") == "A B=D C"
  for event in [vote("C"), check("A", version: 1), check("D", version: 1)] { _ = desk.apply(event) }
  expect listed(desk, "") == "A=D"
}

test "a held group takes no place, and one whose leader isn't held keeps all of its members" {
  var desk = flooded()
  _ = desk.apply(filing("slow", "Minister", "Board", sponsor: "Committee"))
  expect listed(desk, `"passage","position"`, size: 1) == "year"
  expect listed(desk, `{"sponsor":["Government","Committee"]}`) == "ten-days=ten no-limit year"
}
