// Finds a passage's pending amendments by the text that they'd leave, so that a rejection doesn't
// have to read a whole flood.
import ./amendments { Amendment }
import ./wording { Edit, edited, have_same_effect, is_trimmed_from }

// The ids of the amendments to one text, by their trimmed edits. Some may no longer be pending.
pub type EffectIndex { ids: Map<Edit, List<Text>> = Map() }

pub spec fn EffectIndex.finds(self, text: [Text], id: Text, change: Edit) -> Bool {
  any trimmed, alike in @ids { is_trimmed_from(text, trimmed, change) and alike.has(id) }
}

pub spec fn EffectIndex.finds_all(self, text: [Text], pending: Map<Text, Amendment>) -> Bool {
  every id, amendment in pending { @finds(text, id, amendment.change) }
}

pub fn EffectIndex.new(text: [Text], pending: Map<Text, Amendment>) -> EffectIndex {
  proved require every _, amendment in pending { amendment.change.end <= text.size }
  claim result.finds_all(text, pending)

  var index = EffectIndex {}
  for id, amendment in pending {
    invariant every done, each in pending {
      _rest.has(done) or index.finds(text, done, each.change)
    }

    index.add(text, id, amendment.change)
  }

  index
}

pub fn EffectIndex.add(edit self, text: [Text], id: Text, change: Edit) {
  proved require change.end <= text.size
  claim @finds(text, id, change)
  claim every trimmed, alike in old @ids {
    @ids.get(trimmed) is some(now) and alike.is_prefix_of(now)
  }

  @ids.get_or_insert(change.trimmed(text), []).push(id)
}

// Takes every amendment that has this edit's effect out of `pending`, and returns them.
pub fn EffectIndex.remove_identical(
  edit self,
  edit pending: Map<Text, Amendment>,
  text: [Text],
  change: Edit,
) -> Map<Text, Amendment> {
  proved require change.end <= text.size and @finds_all(text, pending)
  proved require every _, amendment in pending { amendment.change.end <= text.size }
  claim @finds_all(text, pending)
  claim every id, was in old pending {
    result.has(id) == (edited(text, was.change) == edited(text, change))
      and pending.has(id) != result.has(id)
  }

  claim every id, now in pending { (old pending).get(id) == now }
  claim every id, was in result { (old pending).get(id) == was }

  ids = @ids.swap_remove(change.trimmed(text)) else []
  var removed = Map<Text, Amendment>()
  prove every id, was in pending {
    if edited(text, was.change) == edited(text, change) {
      ids.has(id)
    } else {
      @finds(text, id, was.change)
    }
  }

  for done, id in ids {
    invariant every each, was in old pending {
      removed.has(each)
          == (ids[..done].has(each) and edited(text, was.change) == edited(text, change))
        and pending.has(each) != removed.has(each)
    }

    invariant every each, now in pending { (old pending).get(each) == now }
    invariant every each, was in removed { (old pending).get(each) == was }

    if pending.get(id) is some(amendment) and have_same_effect(text, amendment.change, change) {
      removed[id] = amendment
      pending.swap_remove(id)
    }
  }

  removed
}
