// A keep is a carried vote "that these words stand". No amendment may then strike or part them.
import ./amendments { Version, locate, stands_at, stands_once }
import ./reasons { BadReference }
import ./wording { Edit }

// `after`, `before` and `version` are as in a filing. Only `words` are kept, or else the `whole`
// passage.
pub data Keep {
  passage: Int,
  version: Version? = none,
  words: Text = "",
  after: Text = "",
  before: Text = "",
  whole: Bool = false,
}

// The words of a passage from `start` up to `end`.
pub data Stretch { start: Size, end: Size } where start < end

pub spec fn quotation(keep: Keep) -> [Text] {
  wording.split(keep.after) + wording.split(keep.words) + wording.split(keep.before)
}

// The stretch is the keep's `words`, between the neighbors that it quotes.
pub spec fn is_as_quoted(text: [Text], keep: Keep, stretch: Stretch) -> Bool {
  stands_at(text, quotation(keep), stretch.start - wording.split(keep.after).size)
    and stretch.end == stretch.start + wording.split(keep.words).size
}

pub fn Keep.is_well_formed(self) -> Bool {
  claim result == if @whole { quotation(self).size == 0 } else { wording.split(@words).size > 0 }

  words = wording.split(@words)
  neighbors = wording.split(@after) + wording.split(@before)
  if @whole { words.is_empty() and neighbors.is_empty() } else { not words.is_empty() }
}

// Finds the words to keep in the passage as it stands.
pub fn Keep.place_in(self, text: [Text]) -> Stretch fails BadReference {
  proved require @is_well_formed() and not @whole
  claim succeeds == stands_once(text, quotation(self))
  claim if succeeds { is_as_quoted(text, self, result) }
  claim if succeeds {
    every other: Stretch {
      if is_as_quoted(text, self, other) { other == result }
    }
  }

  leading = wording.split(@after)
  words = wording.split(@words)
  start = locate(text, leading + words + wording.split(@before)) + leading.size
  Stretch { start, end: start + words.size }
}

// Whether an edit strikes one of these words, or inserts between two of them.
pub fn Stretch.precludes(self, change: Edit) -> Bool {
  claim result == (strikes_from(change, self) or @start < change.start < @end)

  change.start < @end and @start < change.end
}

spec fn strikes_from(change: Edit, stretch: Stretch) -> Bool {
  any at in stretch.start..stretch.end { change.start <= at < change.end }
}

pub spec fn is_barred(kept: [Stretch], change: Edit) -> Bool {
  any stretch in kept { stretch.precludes(change) }
}

// The words from `start` up to `end` are all in one stretch.
pub spec fn covers(kept: [Stretch], start: Int, end: Int) -> Bool {
  any stretch in kept { stretch.start <= start and end <= stretch.end }
}

pub spec fn are_in_order_and_apart(kept: [Stretch]) -> Bool {
  every later in 0..kept.size {
    every earlier in 0..later { kept[earlier].end <= kept[later].start }
  }
}

// The same words, in the text that an edit elsewhere has left.
pub fn Stretch.moved_by(self, adopted: Edit) -> Stretch {
  require not @precludes(adopted)

  shift = if adopted.end <= @start { adopted.growth() } else { 0 }
  Stretch { start: @start + shift, end: @end + shift }
}

// Adds a stretch to those that are kept, in the text's order. It's joined with any that it shares a
// word with. Those that only touch stay apart, so that words may go between them.
pub fn joined(kept: [Stretch], added: Stretch) -> List<Stretch> {
  proved require are_in_order_and_apart(kept)
  claim are_in_order_and_apart(result)
  claim covers(result, added.start, added.end)
  claim every each in kept { covers(result, each.start, each.end) }
  claim every each in result {
    each.end == added.end or any was in kept { each.end == was.end }
  }

  // Joining bars no edit that the stretches didn't bar by themselves.
  claim every change: Edit {
    is_barred(result, change) == (is_barred(kept, change) or added.precludes(change))
  }

  var earlier = List<Stretch>(), merged = added, later = List<Stretch>()
  for done, each in kept {
    invariant are_in_order_and_apart(earlier) and are_in_order_and_apart(later)
    invariant merged.start <= added.start and added.end <= merged.end
    invariant every one in earlier { one.end <= merged.start }
    invariant every one in later { merged.end <= one.start }
    invariant every next in kept[done..] {
      (every one in earlier { one.end <= next.start })
        and (every one in later { one.end <= next.start })
        and (merged.start == added.start or merged.start < next.start)
        and (merged.end == added.end or merged.end <= next.start)
    }

    invariant every one in later { added.end <= one.start }
    invariant every one in earlier { kept.has(one) }
    invariant every one in later { kept.has(one) }
    invariant every change: Edit {
      if merged.precludes(change) { added.precludes(change) or is_barred(kept, change) }
    }

    if each.end <= added.start {
      earlier.push(each)
    } else if added.end <= each.start {
      later.push(each)
    } else {
      merged = Stretch { start: min(merged.start, each.start), end: max(merged.end, each.end) }
    }
  }

  earlier + [merged] + later
}
