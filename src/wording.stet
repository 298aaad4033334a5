// A passage's wording as a list of words, and edits to it.

// These count as words of their own when they begin one, or end one, so that "thirty days" can be
// found in "(thirty days)." Changing them calls for a new edition of the journal.
const opening_marks: List<Text> = ["(", "[", "“"]
const closing_marks: List<Text> = [",", ".", ";", ":", ")", "]", "”"]

pub fn with_plain_spaces(text: Str) -> Text { text.replace("\u{a0}", " ") }

pub fn split(text: Str) -> List<Text> {
  var words = List<Text>()
  plain = with_plain_spaces(text)
  for spaced in plain.words() {
    var start = 0, end = spaced.size
    while opening_marks.first_where(mark => spaced[start..].starts_with(mark)) is some(found) {
      start += found.size
    }

    while closing_marks.first_where(mark => spaced[start..end].ends_with(mark)) is some(found) {
      end -= found.size
    }

    for mark in spaced[..start].chars { words.push("{mark}") }
    if start < end { words.push(spaced[start..end]) }
    for mark in spaced[end..].chars { words.push("{mark}") }
  }

  words
}

pub fn join(words: [Text]) -> Text {
  var text = ""
  for at, word in words {
    if at > 0 and not opening_marks.has(words[at - 1]) and not closing_marks.has(word) {
      text.push(' ')
    }

    text.add(word)
  }

  text
}

// Puts `words` in place of those from `start` up to `end`. For an insertion, the two are equal.
pub data Edit { start: Size, end: Size, words: List<Text> } where start <= end

pub spec fn edited(text: [Text], change: Edit) -> [Text] {
  if change.end > text.size { return text }
  text[..change.start] + change.words + text[change.end..]
}

pub fn Edit.apply(self, edit text: List<Text>) {
  require @end <= text.size
  claim text == edited(old text, self)

  text.replace_range(@start, @end, @words)
}

// How many words it strikes.
pub fn Edit.width(self) -> Int { @end - @start }

// How many words longer it makes the text.
pub fn Edit.growth(self) -> Int { @words.size - @width() }

// The word that the edited text would have at this position.
fn Edit.word_at(self, text: [Text], at: Size) -> Str {
  require @end <= text.size and at < text.size + @growth()
  claim result == edited(text, self)[at]

  if at < @start { return text[at] }
  if at < @start + @words.size { return @words[at - @start] }
  text[at - @growth()]
}

// Whether two edits would leave the same text, however they're drafted. It's asked of every
// amendment in a flood, so it builds neither text, and reads only where they could differ.
pub fn have_same_effect(text: [Text], a: Edit, b: Edit) -> Bool {
  require a.end <= text.size and b.end <= text.size
  claim result == (edited(text, a) == edited(text, b))

  if a.growth() != b.growth() { return false }
  start = min(a.start, b.start)
  end = max(a.end, b.end) + a.growth()
  for at in start..end {
    if a.word_at(text, at) != b.word_at(text, at) { return false }
  }

  true
}

// It has the same effect, begins at the first word that changes, and strikes no more than it must.
pub spec fn is_trimmed_from(text: [Text], trimmed: Edit, change: Edit) -> Bool {
  (start, end, left) = (trimmed.start, trimmed.end, edited(text, change))
  end <= text.size
    and edited(text, trimmed) == left
    and (start >= text.size or start >= left.size or left[start] != text[start])
    and (start == end
      or trimmed.words.is_empty()
      or trimmed.words[trimmed.words.size - 1] != text[end - 1])
}

// Edits that have the same effect are trimmed to the same one, however they're drafted.
pub fn Edit.trimmed(self, text: [Text]) -> Edit {
  require @end <= text.size
  claim is_trimmed_from(text, result, self)
  claim every other: Edit {
    if is_trimmed_from(text, other, self) { other == result }
  }

  growth = @growth()
  shorter = min(text.size, text.size + growth)
  var start = @start
  while start < shorter and @word_at(text, start) == text[start] { start += 1 }

  earliest_end = max(start, start - growth)
  var end = max(@end, earliest_end)
  while end > earliest_end and @word_at(text, end + growth - 1) == text[end - 1] { end -= 1 }

  Edit {
    start,
    end,
    words: List.filled_by(end + growth - start, at => copy @word_at(text, start + at)),
  }
}
