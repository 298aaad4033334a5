// An amendment: how it's filed, which words it targets, and what another's adoption does to it.
import ./reasons { BadReference, Refusal }
import ./wording { Edit, edited }

pub type Name = Text where not it.is_blank(), "can't be blank"

// How many adoptions a passage has had.
pub type Version = Int where it >= 0

// What a senator files. It strikes words, inserts words, or does both to replace them. `after` and
// `before` quote the neighboring words, to say where. `version` says which text it was drafted
// against.
pub data Filing {
  id: Name,
  sponsor: Name,
  passage: Int,
  version: Version? = none,
  strike: Text = "",
  insert: Text = "",
  after: Text = "",
  before: Text = "",
}

pub type Kind = strike | insert | replace

// The words that an amendment depends on, and their position in the passage. Those are the ones
// that it strikes or, if it only inserts, the ones that it quotes to say where.
pub data Target { start: Size, words: List<Text> } where not words.is_empty()

pub fn Target.end(self) -> Int { @start + @words.size }

pub data Amendment {
  id: Text,
  sponsor: Text,
  sequence: Size,  // its place in the order of filing
  target: Target,
  change: Edit,
  filed_version: Version,           // the version of its passage when it was filed
  passed_version: Version? = none,  // the version of its passage that it last passed a check of
} where target.start <= change.start and change.end <= target.start + target.words.size

pub spec fn stands_at(text: [Text], words: [Text], at: Int) -> Bool {
  0 <= at and at + words.size <= text.size and text[at..at + words.size] == words
}

pub spec fn target_stands(text: [Text], amendment: Amendment) -> Bool {
  stands_at(text, amendment.target.words, amendment.target.start)
}

spec fn stands_only_at(text: [Text], words: [Text], at: Int) -> Bool {
  stands_at(text, words, at) and every other in 0..=text.size {
    if stands_at(text, words, other) { other == at }
  }
}

pub spec fn stands_once(text: [Text], words: [Text]) -> Bool {
  any at in 0..=text.size { stands_only_at(text, words, at) }
}

// Returns the one position where the text has these words.
pub fn locate(text: [Text], quoted: [Text]) -> Size fails BadReference {
  claim succeeds == stands_once(text, quoted)
  claim if succeeds { stands_at(text, quoted, result) }
  claim if succeeds {
    every at in 0..=text.size {
      if stands_at(text, quoted, at) { at == result }
    }
  }

  var found: Size? = none
  for at in 0..text.size - quoted.size + 1 {
    invariant every done in 0..at {
      if stands_at(text, quoted, done) { found == done }
    }

    if text[at..at + quoted.size] != quoted { continue }
    if found is not none { fail BadReference.ambiguous }
    found = at
  }

  // Naming the position lets the prover find the one that `stands_once` asks for.
  prove if found is some(at) { stands_only_at(text, quoted, at) }
  found else fail BadReference.not_found
}

// It changes something, and quotes words that are in the text exactly once.
pub spec fn fits(text: [Text], filing: Filing) -> Bool {
  quoted = wording.split(filing.after) + wording.split(filing.strike) + wording.split(filing.before)
  wording.split(filing.strike) != wording.split(filing.insert)
    and quoted.size > 0
    and stands_once(text, quoted)
}

// The amendment is its sponsor's, and does what they filed: between the neighbors that they quoted,
// it takes out the words of `strike` and puts in those of `insert`.
pub spec fn is_as_filed(text: [Text], filing: Filing, amendment: Amendment) -> Bool {
  (leading, trailing) = (wording.split(filing.after), wording.split(filing.before))
  (struck, inserted) = (wording.split(filing.strike), wording.split(filing.insert))
  (change, target) = (amendment.change, amendment.target)
  amendment.id == filing.id
    and amendment.sponsor == filing.sponsor
    and stands_at(text, leading + struck + trailing, change.start - leading.size)
    and change.end == change.start + struck.size
    and change.words == inserted
    and if struck.is_empty() {
      target.start == change.start - leading.size and target.words == leading + trailing
    } else {
      target.start == change.start and target.words == struck
    }
}

// Ties a filing to the words of the passage as it stands, which is at `version`.
pub fn Filing.place_in(self, text: [Text], version: Version, sequence: Size) -> Amendment
    fails Refusal | BadReference {
  claim if succeeds { target_stands(text, result) }
  claim if succeeds { result.id == @id and result.passed_version is none }
  claim succeeds == fits(text, self)
  claim if succeeds {
    is_as_filed(text, self, result)
      and result.filed_version == version
      and result.sequence == sequence
  }

  // No amendment that's taken up would leave the passage as it is.
  claim if succeeds { edited(text, result.change) != text }

  struck = wording.split(@strike)
  inserted = wording.split(@insert)
  leading = wording.split(@after)
  quoted = leading + struck + wording.split(@before)
  if struck == inserted { fail Refusal.no_change }
  if quoted.is_empty() { fail Refusal.no_place }

  at = locate(text, quoted)
  start = at + leading.size
  change = Edit { start, end: start + struck.size, words: inserted }
  target = if struck.is_empty() {
    Target { start: at, words: quoted }
  } else {
    Target { start, words: struck }
  }

  Amendment { id: @id, sponsor: @sponsor, sequence, target, change, filed_version: version }
}

pub fn Amendment.kind(self) -> Kind {
  if @change.start == @change.end { return :insert }
  if @change.words.is_empty() { :strike } else { :replace }
}

pub fn Amendment.struck_text(self) -> Text {
  if @kind() is :insert { "" } else { wording.join(@target.words) }
}

// Whether an edit strikes one of the target words, or inserts between two of them.
pub fn Amendment.is_overlapped_by(self, adopted: Edit) -> Bool {
  claim every at in @target.start..@target.end() {
    if adopted.start <= at < adopted.end { result }
  }

  adopted.start < @target.end() and @target.start < adopted.end
}

// The edit was wholly on one side of the target words, and `now` is `was` at their new position.
pub spec fn has_followed(was: Amendment, now: Amendment, adopted: Edit) -> Bool {
  shift = now.target.start - was.target.start
  is_in_front = was.target.start + was.target.words.size <= adopted.start and shift == 0
  is_behind =
    adopted.end <= was.target.start and shift == adopted.words.size - (adopted.end - adopted.start)
  (is_in_front or is_behind)
    and now.change.start == was.change.start + shift
    and now.change.end == was.change.end + shift
    and now.target.words == was.target.words
    and now.change.words == was.change.words
    and now.id == was.id
    and now.sponsor == was.sponsor
    and now.sequence == was.sequence
    and now.filed_version == was.filed_version
    and now.passed_version == was.passed_version
}

// The same amendment, with its positions in the text that an edit elsewhere has left.
pub fn Amendment.moved_by(take self, adopted: Edit) -> Amendment {
  require not @is_overlapped_by(adopted)
  claim has_followed(old self, result, adopted)

  shift = if adopted.end <= @target.start { adopted.growth() } else { 0 }
  Amendment {
    ..self,
    target: Target { start: @target.start + shift, words: @target.words },
    change: Edit { start: @change.start + shift, end: @change.end + shift, words: @change.words },
  }
}

// The passage as it would be if this were adopted.
pub fn Amendment.proposed_text(self, text: [Text]) -> Text {
  var proposed = copy text
  @change.apply(edit proposed)
  wording.join(proposed)
}
