// Finds a passage's pending amendments by the text that they'd leave, so that a rejection doesn't
// have to read a whole flood.
import ./amendments { Amendment }
import ./wording { Edit, edited, have_same_effect, is_trimmed_from }

// An index only lasts until the next adoption, and takes about as long to make as this many
// rejections take without one.
const rejections_before_indexing = 10

// Finds the twins of rejected amendments, for as long as the text stays the same. It reads all
// that's pending for the first few, and then makes an index.
pub type TwinFinder { rejections: Int = 0, index: EffectIndex? = none }

pub fn TwinFinder.new() -> TwinFinder { TwinFinder {} }

pub spec fn TwinFinder.finds_all(self, text: [Text], pending: Map<Text, Amendment>) -> Bool {
  if @index is some(index) { index.finds_all(text, pending) } else { true }
}

pub fn TwinFinder.add(edit self, text: [Text], id: Text, change: Edit) {
  proved require change.end <= text.size

  if edit @index is some(index) { index.add(text, id, change) }
}

// Takes every amendment that has this edit's effect out of `pending`, and returns them.
pub fn TwinFinder.remove_identical(
  edit self,
  edit pending: Map<Text, Amendment>,
  text: [Text],
  change: Edit,
) -> Map<Text, Amendment> {
  proved require change.end <= text.size and @finds_all(text, pending)
  proved require every _, amendment in pending { amendment.change.end <= text.size }
  claim @finds_all(text, pending)
  claim every id, was in old pending {
    result.has(id) == (edited(text, was.change) == edited(text, change))
      and pending.has(id) != result.has(id)
  }

  claim every id, now in pending { (old pending).get(id) == now }
  claim every id, was in result { (old pending).get(id) == was }

  ids = if edit @index is some(index) {
    index.ids.swap_remove(change.trimmed(text)) else []
  } else {
    pending.filter_map((id, each) => {
      if have_same_effect(text, each.change, change) { copy id } else { none }
    })
  }

  prove every id, was in pending {
    if edited(text, was.change) == edited(text, change) {
      ids.has(id)
    } else if @index is some(index) {
      index.finds(text, id, was.change)
    }
  }

  var removed = Map<Text, Amendment>()
  for done, id in ids {
    invariant every each, was in old pending {
      removed.has(each)
          == (ids[..done].has(each) and edited(text, was.change) == edited(text, change))
        and pending.has(each) != removed.has(each)
    }

    invariant every each, now in pending { (old pending).get(each) == now }

    // The index is only proved to miss nothing. It keeps the ids of amendments that have ended,
    // and only the desk knows that those aren't used again. So this is what proves that nothing
    // but a twin is removed.
    if pending.get(id) is some(amendment) and have_same_effect(text, amendment.change, change) {
      removed[id] = amendment
      pending.swap_remove(id)
    }
  }

  @rejections += 1
  if @rejections == rejections_before_indexing { @index = EffectIndex(text, pending) }
  removed
}

// The ids of the amendments to one text, by their trimmed edits. Some may no longer be pending.
type EffectIndex { ids: Map<Edit, List<Text>> = Map() }

spec fn EffectIndex.finds(self, text: [Text], id: Text, change: Edit) -> Bool {
  any trimmed, alike in @ids { is_trimmed_from(text, trimmed, change) and alike.has(id) }
}

spec fn EffectIndex.finds_all(self, text: [Text], pending: Map<Text, Amendment>) -> Bool {
  every id, amendment in pending { @finds(text, id, amendment.change) }
}

fn EffectIndex.new(text: [Text], pending: Map<Text, Amendment>) -> EffectIndex {
  proved require every _, amendment in pending { amendment.change.end <= text.size }
  claim result.finds_all(text, pending)

  var index = EffectIndex {}
  for id, amendment in pending {
    invariant every done, each in pending {
      _rest.has(done) or index.finds(text, done, each.change)
    }

    index.add(text, id, amendment.change)
  }

  index
}

fn EffectIndex.add(edit self, text: [Text], id: Text, change: Edit) {
  proved require change.end <= text.size
  claim @finds(text, id, change)
  claim every trimmed, alike in old @ids {
    @ids.get(trimmed) is some(now) and alike.is_prefix_of(now)
  }

  @ids.get_or_insert(change.trimmed(text), []).push(id)
}
