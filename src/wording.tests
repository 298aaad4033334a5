expect split(" within\tthirty days, or 3.5 weeks.")
  == ["within", "thirty", "days", ",", "or", "3.5", "weeks", "."]

expect join(split("the  Sénat (see s. 4); and so on...")) == "the Sénat (see s. 4); and so on..."
expect split(" ") == []

test "of ASCII, only a comma, a period, a semicolon, a colon or a closing bracket ends a word" {
  for code in 33..127 {
    last = "{Char(u8(code))}"
    if [",", ".", ";", ":", ")", "]"].has(last) {
      expect split("days{last} or") == ["days", last, "or"]
      expect join(["days", last, "or"]) == "days{last} or"
    } else {
      expect split("days{last} or") == ["days{last}", "or"]
      gap = if ["(", "["].has(last) { "" } else { " " }
      expect join(["days", last, "or"]) == "days {last}{gap}or"
    }
  }
}

test "of ASCII, only an opening bracket is split from the start of a word" {
  for code in 33..127 {
    first = "{Char(u8(code))}"
    expected: List<Text> = if ["(", "["].has(first) { [first, "days"] } else { ["{first}days"] }
    expect split("{first}days") == expected
  }
}

expect split("3(a) () “” )(") == ["3(a", ")", "(", ")", "“", "”", ")("]
expect join(split("under 3(a) ( [ “ b ” ] ) .")) == "under 3(a) ([“b”])."

test "each mark at a word's end is split off, and those at its start or inside it stay" {
  expect split("etc.;: .5 10:30 a;b , é.")
    == ["etc", ".", ";", ":", ".5", "10:30", "a;b", ",", "é", "."]
}

test "words are split at ASCII whitespace and no-break spaces only, and keep their case" {
  expect split("Ten\r\nten\tTEN\u{a0}à\u{2009}b") == ["Ten", "ten", "TEN", "à\u{2009}b"]
}

test "splitting drops nothing but whitespace" (text: Text) {
  expect split(text).join("") == text.words().list().join("").replace("\u{a0}", "")
}

test "joining words and splitting them again gives the same words" (text: Text) {
  expect split(join(split(text))) == split(text)
}

test "the same holds of any run of marks, letters and spaces" (picks: List<u8>) {
  alphabet = "a ([“,.)]”\u{a0}".char_list()
  words = split(picks.map(pick => "{alphabet[Int(pick) % alphabet.size]}").join(""))
  expect split(join(words)) == words
}

type Opening = Int where 0 <= it < 3
type Closing = Int where 0 <= it < 7

test "a word stands alone whatever is wrapped around it, and is issued as it was written" (
  openings: List<Opening>,
  closings: List<Closing>,
) {
  word = each("thirty", "é", "3(a)b", "\"re-enact'", "‘so’", "a”“b")
  space = each(" ", "\u{a0}", " \u{a0}\t")
  front = openings.map(at => "{"([“".char_list()[at]}")
  back = closings.map(at => "{",.;:)]”".char_list()[at]}")
  wrapped = front.join("") + word + back.join("")

  words = split("in{space}{wrapped}{space}time")
  expect words == ["in"] + front + [word] + back + ["time"]
  expect join(words) == "in {wrapped} time"
}

test "an edit strikes, inserts or replaces" {
  var text = split("a b c")
  Edit { start: 0, end: 1, words: [] }.apply(edit text)
  Edit { start: 2, end: 2, words: ["d", "."] }.apply(edit text)
  Edit { start: 1, end: 2, words: ["x"] }.apply(edit text)
  expect join(text) == "b x d."
}

test "edits that are drafted differently can have the same effect" {
  text = split("a very long time")
  before = Edit { start: 1, end: 1, words: ["very"] }
  expect have_same_effect(text, before, Edit { start: 2, end: 2, words: ["very"] })
  expect have_same_effect(text, before, Edit { start: 2, end: 3, words: ["very", "long"] })
  expect not have_same_effect(text, before, Edit { start: 3, end: 3, words: ["very"] })
}

test "a trimmed edit begins at the first word that changes, and strikes no more than it must" {
  text = split("a very very long time")
  (start, end, words) =
    each((1, 1, "very"), (2, 4, "very very long"), (0, 5, "a very very very long time"))
  expect Edit { start, end, words: split(words) }.trimmed(text)
    == Edit { start: 3, end: 3, words: ["very"] }
  expect Edit { start: 0, end: 2, words: ["a"] }.trimmed(text)
    == Edit { start: 2, end: 3, words: [] }
}
