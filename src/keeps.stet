// A keep is a carried vote "that these words stand". No amendment may then strike or part them.
import ./amendments { Defect, Version, locate }
import ./wording { Edit }

// `after`, `before` and `version` are as in a filing. Only `words` are kept, or else the `whole`
// passage.
pub data Keep {
  passage: Int,
  version: Version? = none,
  words: Text = "",
  after: Text = "",
  before: Text = "",
  whole: Bool = false,
}

// The words of a passage from `start` up to `end`.
pub data Stretch { start: Size, end: Size } where start < end

pub fn Keep.is_well_formed(self) -> Bool {
  if @whole { [@after, @words, @before].all(has_no_words) } else { not has_no_words(@words) }
}

fn has_no_words(text: Text) -> Bool { wording.split(text).is_empty() }

// Finds the words to keep in the passage as it stands.
pub fn Keep.place_in(self, text: [Text]) -> Stretch fails Defect {
  require @is_well_formed() and not @whole

  leading = wording.split(@after)
  words = wording.split(@words)
  start = locate(text, leading + words + wording.split(@before)) + leading.size
  Stretch { start, end: start + words.size }
}

// Whether an edit strikes one of these words, or inserts between two of them.
pub fn Stretch.precludes(self, change: Edit) -> Bool { change.start < @end and @start < change.end }

// The same words, in the text that an edit elsewhere has left.
pub fn Stretch.moved_by(self, adopted: Edit) -> Stretch {
  require not @precludes(adopted)

  shift = if adopted.end <= @start { adopted.growth() } else { 0 }
  Stretch { start: @start + shift, end: @end + shift }
}

// Adds a stretch to those that are kept, in the text's order. It's joined with any that it shares a
// word with. Those that only touch stay apart, so that words may go between them.
pub fn joined(kept: [Stretch], added: Stretch) -> List<Stretch> {
  var earlier = List<Stretch>(), merged = added, later = List<Stretch>()
  for each in kept {
    if each.end <= added.start {
      earlier.push(each)
    } else if added.end <= each.start {
      later.push(each)
    } else {
      merged = Stretch { start: min(merged.start, each.start), end: max(merged.end, each.end) }
    }
  }

  earlier + [merged] + later
}
