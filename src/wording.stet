// A passage's wording as a list of words, and edits to it.

// These count as words of their own when they end one, so that "days" can be found in "days."
const marks = ascii_set(",.;:")

fn is_mark(word: Str) -> Bool { word.size == 1 and marks.has(word[0]) }

pub fn split(text: Str) -> List<Text> {
  var words = List<Text>()
  for spaced in text.words() {
    var end = spaced.size
    while end > 0 and marks.has(spaced[end - 1]) { end -= 1 }
    if end > 0 { words.push(spaced[..end]) }
    for at in end..spaced.size { words.push(spaced[at..at + 1]) }
  }

  words
}

pub fn join(words: [Text]) -> Text {
  var text = ""
  for word in words {
    if not text.is_empty() and not is_mark(word) { text.push(' ') }
    text.add(word)
  }

  text
}

// Puts `words` in place of those from `start` up to `end`. For an insertion, the two are equal.
pub data Edit { start: Size, end: Size, words: List<Text> } where start <= end

pub spec fn edited(text: [Text], change: Edit) -> [Text] {
  if change.end > text.size { return text }
  text[..change.start] + change.words + text[change.end..]
}

pub fn Edit.apply(self, edit text: List<Text>) {
  require @end <= text.size
  claim text == edited(old text, self)

  text.replace_range(@start, @end, @words)
}

// How many words longer it makes the text.
pub fn Edit.growth(self) -> Int { @words.size - (@end - @start) }

// The word that the edited text would have at this position.
fn Edit.word_at(self, text: [Text], at: Size) -> Str {
  require @end <= text.size and at < text.size + @growth()
  claim result == edited(text, self)[at]

  if at < @start { return text[at] }
  if at < @start + @words.size { return @words[at - @start] }
  text[at - @growth()]
}

// Whether two edits would leave the same text, however they're drafted. It's asked of every
// amendment in a flood, so it builds neither text, and reads only where they could differ.
pub fn have_same_effect(text: [Text], a: Edit, b: Edit) -> Bool {
  require a.end <= text.size and b.end <= text.size
  claim result == (edited(text, a) == edited(text, b))

  if a.growth() != b.growth() { return false }
  start = min(a.start, b.start)
  end = max(a.end, b.end) + a.growth()
  for at in start..end {
    if a.word_at(text, at) != b.word_at(text, at) { return false }
  }

  true
}
