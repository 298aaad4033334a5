// Reads the original bill, which has a line for each passage, such as "12. The Minister shall…".
import ./passages { Passage }
import ./wording

pub type BillError = no_passages | no_number(line: Int) | repeated_number(line: Int)

pub BillError is Shown {
  fn text(self) -> LogLine {
    match self {
      :no_passages => "it has no passages"
      :no_number(line) => "line {line} isn't a number, a period, a space and some words"
      :repeated_number(line) => "line {line} repeats a passage's number"
    }
  }
}

fn parse_line(line: Str) -> (Int, Str)? {
  (label, text) = line.trim().cut_text(". ")
  (try Int.of(try label.to_u64()), try text)
}

// Returns the passages by their numbers, in the bill's order.
pub fn parse(bill: Str) -> Map<Int, Passage> fails BillError {
  var passages = Map<Int, Passage>()
  plain = wording.with_plain_spaces(bill.trim_prefix("\u{feff}"))
  for index, line in plain.replace("\r\n", "\n").replace("\r", "\n").lines() {
    if line.is_blank() { continue }
    (number, text) = parse_line(line) else fail BillError.no_number(index + 1)
    if passages.has(number) { fail BillError.repeated_number(index + 1) }
    passages[number] = Passage(text)
  }

  if passages.is_empty() { fail BillError.no_passages }
  passages
}

test "a bill is read a passage to a line" {
  passages = parse("\u{feff}1. Short title.\r\n\r\n 10. See s. 1.")
  expect passages.keys() == [1, 10] and passages[10].text == ["See", "s", ".", "1", "."]
}

test "a lone carriage return ends a line" {
  expect parse("1. One.\r2. Two.\r\n3. Three.\r").keys() == [1, 2, 3]
}

table LineEnd | text: Str {
  lf          | "\n"
  cr          | "\r"
  cr_lf       | "\r\n"
}

test "any mix of line ends gives the same passages, and the same line in an error" (
  ends: List<LineEnd>,
) {
  var lines: List<Text> = ["0. Title"], mixed = "0. Title"
  for at, end in ends {
    line: Text = if at % 3 == 2 { " " } else { "{at + 1}. Some words" }
    lines.push(line)
    mixed.add(end.text + line)
  }

  expect parse(mixed) == parse(lines.join("\n"))
  expect parse(mixed + each(LineEnd.all).text + "no number") fails :no_number(lines.size + 1)
}

test "a no-break space is a space after a number, and on a blank line" {
  expect parse("\u{a0}\n\u{a0}1.\u{a0}One")[1].text == ["One"]
  expect parse("1. \u{a0}") fails :no_number(1)
}

expect parse("\n") fails :no_passages
expect parse("1. One\nand more") fails :no_number(2)
expect parse("1. ") fails :no_number(1)
expect parse("99999999999999999999. Huge") fails :no_number(1)
expect parse("1. One\n\n01. Two") fails :repeated_number(3)
