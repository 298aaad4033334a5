// One passage of the bill, with the amendments to it that are still pending.
import ./amendments {
  Amendment, Filing, Version, fits, has_followed, is_as_filed, stands_at, stands_once,
  target_stands,
}
import ./effects { TwinFinder }
import ./keeps { Keep, Stretch, are_in_order_and_apart, covers, is_as_quoted, is_barred, quotation }
import ./reasons { BadEvent, BadReference, Refusal }
import ./wording { Edit, edited, have_same_effect }

pub type Passage {
  pub readonly original: List<Text>,
  pub readonly adopted: List<Edit> = [],
  pub readonly text: List<Text>,
  // Each timely amendment that's being checked or waits for its vote, by its id.
  pub readonly pending: Map<Text, Amendment> = Map(),
  pub readonly is_cut_off: Bool = false,
  pub readonly kept: List<Stretch> = [],
  twins: TwinFinder = TwinFinder(),
}
  // The text is the original with the adopted amendments applied in order.
  claim @text == amended(@original, @adopted)
  claim every method {
    @original == old @original and (old @adopted).is_prefix_of(@adopted)
  }

  // Only a pending amendment can be listed or voted on, and its target words are all in place.
  claim every id, amendment in @pending { amendment.id == id and target_stands(@text, amendment) }

  // Whatever is done to the passage, an amendment that stays pending still says what it said, and
  // nothing is adopted but one that has passed a check.
  claim every method {
    every id, now in @pending {
      if (old @pending).get(id) is some(was) { says_the_same(was, now) }
    }
  }

  claim every method {
    @adopted == old @adopted or any _, was in old @pending {
      was.passed_version is not none and @adopted == old @adopted + [was.change]
    }
  }

  // A search for twins misses nothing that's pending.
  claim @twins.finds_all(@text, @pending)

  // No verdict outlives the text that it was about.
  claim every _, amendment in @pending {
    if amendment.passed_version is some(version) { version <= @adopted.size }
  }

  claim every method {
    if @adopted != old @adopted {
      every _, amendment in @pending { @is_being_checked(amendment) }
    }
  }

  // Nothing that's pending could strike or part kept words, and they stay in the text for good.
  claim are_in_order_and_apart(@kept) and every stretch in @kept { stretch.end <= @text.size }
  claim every _, amendment in @pending { not is_barred(@kept, amendment.change) }
  claim every method { kept_words_stay(old self, self) }

  // Only a cutoff or a keep of the whole passage ends filing, and nothing opens it again.
  claim every method except [cut_off, keep, keep_whole] { @is_cut_off == old @is_cut_off }

  // A closed passage stays closed, and its text is final.
  claim every method {
    if (old self).stage() is :closed { @stage() is :closed and @text == old @text }
  }

// It has the same sponsor, place in the queue and version of filing, and makes the same change to
// the same words.
pub spec fn says_the_same(was: Amendment, now: Amendment) -> Bool {
  now.sponsor == was.sponsor
    and now.sequence == was.sequence
    and now.filed_version == was.filed_version
    and now.target.words == was.target.words
    and now.change.words == was.change.words
    and now.change.start - now.target.start == was.change.start - was.target.start
    and now.change.end - now.target.start == was.change.end - was.target.start
}

// All that was kept still is, side by side and in order, wherever an adoption has moved it.
pub spec fn kept_words_stay(was: Passage, now: Passage) -> Bool {
  every stretch in was.kept {
    shift = if now.adopted.size > was.adopted.size
        and now.adopted.last() is some(latest)
        and latest.end <= stretch.start {
      now.text.size - was.text.size
    } else {
      0
    }

    stretch.end <= was.text.size
      and stands_at(now.text, was.text[stretch.start..stretch.end], stretch.start + shift)
      and covers(now.kept, stretch.start + shift, stretch.end + shift)
  }
}

// Nothing more is kept, and no stretches have joined.
pub spec fn keeps_no_more(was: Passage, now: Passage) -> Bool {
  now.kept.size == was.kept.size and every at, stretch in was.kept {
    now.kept[at].end - now.kept[at].start == stretch.end - stretch.start
  }
}

spec fn amended(original: [Text], adopted: [Edit]) -> [Text] {
  latest = adopted.last() else return original
  edited(amended(original, adopted[..adopted.size - 1]), latest)
}

pub fn Passage.new(text: Str) -> Passage {
  words = wording.split(text)
  Passage { original: words, text: words }
}

pub fn Passage.version(self) -> Version { @adopted.size }

// A filing or a keep that names no version is about the text as it stands.
pub fn Passage.confirm_version(self, named: Version?) fails BadReference {
  if named is some(version) and version != @version() {
    fail BadReference.other_version(@version())
  }
}

pub type Stage = open | closing | closed

pub fn Passage.stage(self) -> Stage {
  claim (result is :closed) == (@is_cut_off and @pending.is_empty())

  if not @is_cut_off { return :open }
  if @pending.is_empty() { :closed } else { :closing }
}

// Ends filing, except for those who may file late. The passage closes once nothing is pending.
pub fn Passage.cut_off(edit self) {
  claim @is_cut_off and identical(@pending, old @pending) and @adopted == old @adopted

  @is_cut_off = true
}

// It comes before the cutoff, or from a sponsor who may file late while something is still pending.
pub spec fn is_timely(passage: Passage, filing: Filing, may_file_late: [Text]) -> Bool {
  not passage.is_cut_off or may_file_late.has(filing.sponsor) and not passage.pending.is_empty()
}

pub spec fn is_drafted_for(passage: Passage, filing: Filing) -> Bool {
  filing.version is none or filing.version == passage.adopted.size
}

// Where it's quoted, it would strike or part kept words.
pub spec fn changes_kept_words(passage: Passage, filing: Filing) -> Bool {
  (leading, struck) = (wording.split(filing.after), wording.split(filing.strike))
  any stretch in passage.kept {
    any at in 0..=passage.text.size {
      stands_at(passage.text, leading + struck + wording.split(filing.before), at)
        and at + leading.size < stretch.end
        and stretch.start < at + leading.size + struck.size
    }
  }
}

// Takes up an amendment, which is then being checked.
pub fn Passage.file(edit self, filing: Filing, sequence: Size, may_file_late: [Text])
    fails Refusal | BadReference {
  require not @pending.has(filing.id)
  claim succeeds
    == (is_timely(old self, filing, may_file_late)
      and is_drafted_for(old self, filing)
      and fits(@text, filing)
      and not changes_kept_words(old self, filing))
  claim if succeeds {
    @pending.get(filing.id) is some(it) and @is_being_checked(it)
  }

  claim if succeeds {
    is_as_filed(@text, filing, @pending[filing.id])
      and @pending[filing.id].sequence == sequence
      and @pending[filing.id].filed_version == @adopted.size
  }

  claim if fails { identical(self, old self) }
  claim keeps_others(old @pending, @pending, filing.id) and @adopted == old @adopted

  match @stage() {
    :open => {}
    :closing => if not may_file_late.has(filing.sponsor) { fail Refusal.late }
    :closed => fail Refusal.late
  }

  @confirm_version(filing.version)
  amendment = filing.place_in(@text, @version(), sequence)
  if @kept.any(stretch => stretch.precludes(amendment.change)) { fail Refusal.changes_kept_words }
  @twins.add(@text, filing.id, amendment.change)
  @pending[filing.id] = amendment
}

spec fn keeps_others(was: Map<Text, Amendment>, now: Map<Text, Amendment>, id: Text) -> Bool {
  every other: Text { other == id or now.get(other) == was.get(other) }
}

// A pending amendment is being checked until it has passed a check of the text as it stands, even
// if its check has yet to start.
pub fn Passage.is_being_checked(self, amendment: Amendment) -> Bool {
  claim result == (amendment.passed_version != @adopted.size)

  amendment.passed_version != @version()
}

// Goes through the amendments that are being checked. A list of them would mean reading a flood
// twice.
pub type BeingChecked { passage: read Passage, at: Size = 0 } where at <= passage.pending.size

pub fn Passage.being_checked(self) -> BeingChecked {
  claim every _, each in @pending { result.remaining().has(each) == @is_being_checked(each) }
  claim every each in result.remaining() { @pending.get(each.id) == each }

  BeingChecked { passage: self }
}

pub spec fn BeingChecked.remaining(self) -> [Amendment] {
  @passage.pending.values()[@at..].filter(each => @passage.is_being_checked(each))
}

pub BeingChecked is Iterator {
  fn next(edit self) -> read Amendment? {
    claim if result is some(amendment) {
      (old self).remaining() == [amendment] + @remaining()
    } else {
      (old self).remaining().is_empty()
    }

    while @at < @passage.pending.size {
      invariant @remaining() == (old self).remaining()

      amendment = @passage.pending.value_at(@at)
      @at += 1
      if @passage.is_being_checked(amendment) { return amendment }
    }

    none
  }
}

// A pass of an earlier text will do, since the chamber may have voted before it was sent back.
pub fn Passage.accepts_vote_on(self, id: Str) -> Bool {
  @pending.get(id) is some(amendment) and amendment.passed_version is not none
}

pub fn Passage.end_check(edit self, id: Text, has_passed: Bool) {
  require @pending.get(id) is some(it) and @is_being_checked(it)
  claim @pending.has(id) == has_passed
  claim if has_passed {
    @pending[id] == Amendment { ..old @pending[id], passed_version: @adopted.size }
  }

  claim keeps_others(old @pending, @pending, id) and @adopted == old @adopted

  if has_passed { @pending[id].passed_version = @version() } else { @pending.swap_remove(id) }
}

pub spec fn allows(passage: Passage, keep: Keep) -> Bool {
  passage.stage() is not :closed
    and (keep.version is none or keep.version == passage.adopted.size)
    and if keep.whole {
      every _, each in passage.pending { not passage.is_being_checked(each) }
    } else {
      stands_once(passage.text, quotation(keep))
    }
}

// The keep's words are now kept, and it has ended just the amendments that it bars.
pub spec fn has_kept(keep: Keep, was: Passage, now: Passage) -> Bool {
  if keep.whole {
    return now.stage() is :closed and (now.text.is_empty() or covers(now.kept, 0, now.text.size))
  }

  every stretch: Stretch {
    if is_as_quoted(was.text, keep, stretch) {
      covers(now.kept, stretch.start, stretch.end)
        and (every id, each in was.pending {
          now.pending.has(id) == not stretch.precludes(each.change)
        })
        and every change: Edit {
          is_barred(now.kept, change) == (is_barred(was.kept, change) or stretch.precludes(change))
        }
    }
  }
}

// Returns the amendments that it has precluded.
pub fn Passage.keep(edit self, keep: Keep) -> Map<Text, Amendment> fails BadEvent | BadReference {
  proved require keep.is_well_formed()
  claim @is_cut_off == (old @is_cut_off or succeeds and keep.whole)
  claim succeeds == allows(old self, keep)
  claim if fails { identical(self, old self) }
  claim if succeeds { has_kept(keep, old self, self) }
  claim @adopted == old @adopted and are_among(@pending, old @pending)

  // Nothing vanishes: each amendment is still pending, or is reported.
  claim if succeeds {
    are_among(result, old @pending)
      and every id, _ in old @pending { result.has(id) != @pending.has(id) }
  }

  if @stage() is :closed { fail BadEvent.keep_when_closed }
  @confirm_version(keep.version)
  if keep.whole { return @keep_whole() }

  stretch = keep.place_in(@text)
  precluded = @pending.filter((_, each) => stretch.precludes(each.change))
  @pending.retain((_, each) => not stretch.precludes(each.change))
  @kept = keeps.joined(@kept, stretch)
  precluded
}

// Every timely amendment has to be read before the passage closes.
fn Passage.keep_whole(edit self) -> Map<Text, Amendment> fails BadEvent {
  if @pending.any((_, each) => @is_being_checked(each)) { fail BadEvent.keep_during_check }
  if not @text.is_empty() { @kept = [Stretch { start: 0, end: @text.size }] }
  @is_cut_off = true
  replace(edit @pending, Map())
}

pub type Decision = adopted | rejected

// What a vote does to a pending amendment of the same passage.
pub type Fate = shares_the_decision | falls | stays

pub fn fate(text: [Text], amendment: Amendment, voted_on: Edit, decision: Decision) -> Fate {
  require amendment.change.end <= text.size and voted_on.end <= text.size
  claim (result is :shares_the_decision)
    == (edited(text, amendment.change) == edited(text, voted_on))

  // Nobody loses a vote unless an adoption struck one of their words, or put others between them.
  claim if result is :falls {
    spec first = amendment.target.start
    spec end = first + amendment.target.words.size
    decision is :adopted
      and (first < voted_on.start < end or voted_on.start <= first < voted_on.end)
  }

  if have_same_effect(text, amendment.change, voted_on) { return :shares_the_decision }
  if decision is :adopted and amendment.is_overlapped_by(voted_on) { :falls } else { :stays }
}

// The amendments that a vote has ended. `decided` includes the one that it named.
pub data Ended { decided: Map<Text, Amendment>, fallen: Map<Text, Amendment> }

spec fn are_among(ended: Map<Text, Amendment>, pending: Map<Text, Amendment>) -> Bool {
  every id, amendment in ended { pending.get(id) == amendment }
}

pub fn Passage.vote(edit self, id: Str, decision: Decision) -> Ended {
  require @accepts_vote_on(id)
  spec voted_on = old @pending[id].change
  claim @adopted == if decision is :adopted { old @adopted + [voted_on] } else { old @adopted }

  // Nothing vanishes: each amendment is still pending, or is reported once with its fate.
  claim every other, was in old @pending {
    spec its_fate = fate(old @text, was, voted_on, decision)
    result.decided.has(other) == (its_fate is :shares_the_decision)
      and result.fallen.has(other) == (its_fate is :falls)
      and @pending.has(other) == (its_fate is :stays)
  }

  claim are_among(result.decided, old @pending) and are_among(result.fallen, old @pending)
  claim keeps_no_more(old self, self)

  // One that stays keeps the very words that it was filed against, and not others that are spelled
  // the same.
  claim every other, now in @pending {
    (old @pending).get(other) is some(was)
      and if decision is :adopted { has_followed(was, now, voted_on) } else { now == was }
  }

  match decision {
    :adopted => @adopt(id)
    :rejected => @reject(id)
  }
}

fn Passage.adopt(edit self, id: Str) -> Ended {
  proved require @accepts_vote_on(id)

  change = copy @pending[id].change
  ended = remove_ended_by_adoption(edit @pending, @text, change)
  move_all(edit @pending, change)
  prove every _, amendment in @pending { target_stands(edited(@text, change), amendment) }
  @kept = @kept.map(stretch => stretch.moved_by(change))
  change.apply(edit @text)
  @adopted.push(change)
  @twins = TwinFinder()  // Every amendment now has a new effect.
  ended
}

fn Passage.reject(edit self, id: Str) -> Ended {
  change = copy @pending[id].change
  Ended { decided: @twins.remove_identical(edit @pending, @text, change), fallen: Map() }
}

fn remove_ended_by_adoption(
  edit pending: Map<Text, Amendment>,
  text: [Text],
  voted_on: Edit,
) -> Ended {
  proved require voted_on.end <= text.size
  proved require every _, amendment in pending { amendment.change.end <= text.size }
  claim every id, was in old pending {
    spec its_fate = fate(text, was, voted_on, :adopted)
    result.decided.has(id) == (its_fate is :shares_the_decision)
      and result.fallen.has(id) == (its_fate is :falls)
      and pending.has(id) == (its_fate is :stays)
  }

  claim every id, now in pending { (old pending).get(id) == now }
  claim are_among(result.decided, old pending) and are_among(result.fallen, old pending)

  var ended = pending.filter((_, each) => fate(text, each, voted_on, :adopted) is not :stays)
  for id, _ in ended {
    invariant every other: Text {
      pending.get(other)
        == if ended.has(other) and not _rest.has(other) { none } else { (old pending).get(other) }
    }

    pending.swap_remove(id)
  }

  decided = ended.filter((_, each) => fate(text, each, voted_on, :adopted) is :shares_the_decision)
  ended.retain((id, _) => not decided.has(id))
  Ended { decided, fallen: ended }
}

fn move_all(edit pending: Map<Text, Amendment>, adopted: Edit) {
  claim every id: Text { pending.has(id) == (old pending).has(id) }
  claim every id, now in pending { has_followed((old pending)[id], now, adopted) }

  for _, edit amendment in pending { amendment = amendment.moved_by(adopted) }
}
