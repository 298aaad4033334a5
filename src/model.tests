// Compares the desk with a slow, plain model over generated debates. The model gives every word an
// identity in place of a position, and compares effects by writing out whole texts.
import random
import ./amendments { Filing, Kind, Version }
import ./bill
import ./chamber { Criterion, Rules }
import ./desk { Desk }
import ./events { Event, Notice, Verdict }
import ./helpers { check, cutoff, keep_whole, vote }
import ./keeps { Keep }
import ./passages { Decision }
import ./reports { WaitingFor, Bill, BillPassage, KeptWords, ListedVote, VotingList }

data Word { spelling: Text, identity: Int }

// `target` has the identities of its words, and it replaces `struck` of them after `skipped`.
data Draft {
  id: Text,
  sponsor: Text,
  passage: Int,
  target: List<Int>,
  skipped: Int,
  struck: Int,
  inserted: List<Text>,
  filed_at: Int,  // its passage's version
  is_ready: Bool = false,
  has_ever_passed: Bool = false,
}

pub type Model {
  texts: List<List<Word>> = [[], []],
  is_cut_off: List<Bool> = [false, false],
  versions: List<Int> = [0, 0],
  drafts: List<Draft> = [],     // the pending ones, in the order of filing
  keeps: List<List<Int>> = [],  // the identities of each keep's words
  words_made: Int = 0,
  used_ids: List<(Text, Text)> = [],  // each with the sponsor who was first to use it
}

// The passages aren't in the order of their numbers, so that a list can't rely on that.
pub const debated_bill = "1. a (b); c: “a”.\n0. a [b b], c a d.\n"

pub fn Model.new() -> Model {
  var model = Model {}
  model.splice(0, 0, 0, words_of("a [b b], c a d."))
  model.splice(1, 0, 0, words_of("a (b); c: “a”."))
  model
}

fn Model.splice(edit self, passage: Int, start: Int, struck: Int, inserted: [Text]) {
  var words = copy @texts[passage][..start]
  for spelling in inserted {
    @words_made += 1
    words.push(Word { spelling, identity: @words_made })
  }

  @texts[passage] = words + @texts[passage][start + struck..]
}

fn Model.spellings(self, passage: Int) -> List<Text> { @texts[passage].map(word => word.spelling) }

fn places<T: Equal>(all: [T], run: [T]) -> List<Int> {
  var found = List<Int>()
  for at in 0..all.size {
    if all[at..].starts_with(run) { found.push(at) }
  }

  found
}

// Where it would make its change, or none if its target words are no longer there side by side.
fn Model.start_of(self, draft: Draft) -> Int? {
  (try places(@identities(draft.passage), draft.target).first()) + draft.skipped
}

fn Model.effect(self, draft: Draft) -> (Int, Text) {
  start = @start_of(draft) else panic("a draft whose words are gone is still pending")
  words = @spellings(draft.passage)
  (draft.passage, written(words[..start] + draft.inserted + words[start + draft.struck..]))
}

const marks: List<Text> = [",", ".", ";", ":", ")", "]", "”"]
const brackets: List<Text> = ["(", "[", "“"]

// No word in these debates has a mark or a bracket inside it.
fn words_of(text: Str) -> List<Text> {
  var spaced = text.replace("\u{a0}", " ")
  for bracket in brackets { spaced = spaced.replace(bracket, "{bracket} ") }
  for mark in marks { spaced = spaced.replace(mark, " {mark}") }
  spaced.words().map(word => "{word}")
}

fn written(words: [Text]) -> Text {
  var text = words.join(" ")
  for mark in marks { text = text.replace(" {mark}", mark) }
  for bracket in brackets { text = text.replace("{bracket} ", bracket) }
  text
}

// A sponsor whom the rules name may file on a passage that's closing, just as on one that's open.
fn Model.may_file(self, filing: Filing, rules: Rules) -> Bool {
  stage = @passage(filing.passage).stage
  stage is :open or stage is :closing and rules.may_file_late.any(name => name == filing.sponsor)
}

fn Model.file(edit self, filing: Filing, rules: Rules) -> List<Text> {
  quoted = words_of("{filing.after} {filing.strike} {filing.before}")
  found = if filing.passage < 2 { places(@spellings(filing.passage), quoted) } else { List<Int>() }
  if found.size != 1
      or not @may_file(filing, rules)
      or filing.version is some(named) and named != @versions[filing.passage]
      or quoted.is_empty()
      or words_of(filing.strike) == words_of(filing.insert) {
    return ["{filing.sponsor}: {filing.id} refused"]
  }

  identities = @texts[filing.passage][found[0]..][..quoted.size].map(word => word.identity)
  (leading, struck) = (words_of(filing.after).size, words_of(filing.strike).size)
  draft = Draft {
    id: filing.id,
    sponsor: filing.sponsor,
    passage: filing.passage,
    target: if struck == 0 { identities } else { copy identities[leading..leading + struck] },
    skipped: if struck == 0 { leading } else { 0 },
    struck,
    inserted: words_of(filing.insert),
    filed_at: @versions[filing.passage],
  }

  if @keeps.any(kept => @precludes(kept, draft)) {
    return ["{filing.sponsor}: {filing.id} refused"]
  }

  @drafts.push(draft)
  ["{filing.sponsor}: {filing.id} received"]
}

fn Model.identities(self, passage: Int) -> List<Int> { @texts[passage].map(word => word.identity) }

// Whether the draft would strike one of these words, or insert between two of them.
fn Model.precludes(self, kept: [Int], draft: Draft) -> Bool {
  start = @start_of(draft) else panic("its words are gone")
  all = @identities(draft.passage)
  all[start..start + draft.struck].any(word => kept.has(word))
    or all[..start].any(word => kept.has(word)) and all[start..].any(word => kept.has(word))
}

fn Model.keep(edit self, keep: Keep) -> List<Text>? {
  if keep.passage >= 2
      or @passage(keep.passage).stage is :closed
      or keep.version is some(named) and named != @versions[keep.passage] {
    return none
  }

  pending = @drafts.filter(draft => draft.passage == keep.passage)
  quoted = words_of("{keep.after} {keep.words} {keep.before}")
  var kept = @identities(keep.passage)
  if keep.whole {
    if not quoted.is_empty() or pending.any(draft => not draft.is_ready) { return none }
    @is_cut_off[keep.passage] = true
  } else {
    (size, found) = (words_of(keep.words).size, places(@spellings(keep.passage), quoted))
    if size == 0 or found.size != 1 { return none }
    kept = copy kept[found[0] + words_of(keep.after).size..][..size]
  }

  precluded = pending.filter(draft => keep.whole or @precludes(kept, draft))
  @keeps.push(kept)
  @drafts.retain(draft => not precluded.has(draft))
  precluded.map(draft => "{draft.sponsor}: {draft.id} precluded")
}

// Returns the notices, or none if the event should be refused.
pub fn Model.apply(edit self, event: Event, rules: Rules) -> List<Text>? {
  match event {
    :amendment(filing) => {
      if @used_ids.has((filing.id, filing.sponsor)) { return none }
      if @used_ids.any(used => used.0 == filing.id) {
        return ["{filing.sponsor}: {filing.id} refused"]
      }

      @used_ids.push((filing.id, filing.sponsor))
      @file(filing, rules)
    }
    :cutoff(named) => {
      if named.passage >= 2 { return none }
      @is_cut_off[named.passage] = true
      []
    }
    :keep(keep) => @keep(keep)
    :check(checked) => {
      at = try @drafts.find_where(draft => draft.id == checked.amendment and not draft.is_ready)
      named: Int = checked.version else @drafts[at].filed_at
      if named != @versions[@drafts[at].passage] { return none }
      sponsor = copy @drafts[at].sponsor
      if checked.result is :passed {
        @drafts[at].is_ready = true
        @drafts[at].has_ever_passed = true
      } else {
        _ = @drafts.remove(at)
      }

      ["{sponsor}: {checked.amendment} {checked.result.name}_check"]
    }
    :vote(voted) => {
      voted_on = copy (try @drafts.first_where(
        draft => draft.id == voted.amendment and draft.has_ever_passed
      ))
      decided = @drafts.filter(draft => @effect(draft) == @effect(voted_on))
      @drafts.retain(draft => not decided.has(draft))
      if voted.result is :adopted {
        @splice(voted_on.passage, try @start_of(voted_on), voted_on.struck, voted_on.inserted)
        @versions[voted_on.passage] += 1
        for edit draft in @drafts {
          if draft.passage == voted_on.passage { draft.is_ready = false }
        }
      }

      fallen = @drafts.filter(draft => @start_of(draft) is none)
      @drafts.retain(draft => not fallen.has(draft))
      decided.map(draft => "{draft.sponsor}: {draft.id} {voted.result.name} with {voted_on.id}")
        + fallen.map(draft => "{draft.sponsor}: {draft.id} fell with {voted_on.id}")
    }
  }
}

fn kind_of(draft: Draft) -> Kind {
  if draft.struck == 0 { :insert } else if draft.inserted.is_empty() { :strike } else { :replace }
}

fn Model.sorted_by(self, drafts: [Draft], criterion: Criterion) -> List<Draft> {
  match criterion {
    :passage => drafts.sorted_by(draft => draft.passage)
    :position => drafts.sorted_by(draft => @start_of(draft) else panic("its words are gone"))
    :most_words_changed => drafts.sorted_by(draft => -draft.struck - draft.inserted.size)
    :kind(kinds) => kinds.flat_map(kind => drafts.filter(draft => kind_of(draft) == kind))
      + drafts.filter(draft => not kinds.has(kind_of(draft)))
    :sponsor(names) => names.flat_map(name => drafts.filter(draft => draft.sponsor == name))
      + drafts.filter(draft => not names.has(draft.sponsor))
  }
}

// It sorts once for each criterion, from the last to the first, and each sort keeps ties in order.
fn Model.in_order(self, take drafts: List<Draft>, rules: Rules) -> List<Draft> {
  for criterion in reverse rules.order { drafts = @sorted_by(drafts, criterion) }
  drafts
}

// The words of the passage in which this amendment is pending.
pub fn Model.text_under(self, id: Str) -> List<Text>? {
  @spellings((try @drafts.first_where(draft => draft.id == id)).passage)
}

// The notices that a run would end with.
pub fn Model.parting_notices(self) -> List<Text> {
  @drafts.map(draft => "{draft.sponsor}: {draft.id} undecided")
}

// The ids of those that are being checked, in the chamber's order as the text now stands.
pub fn Model.being_checked(self, rules: Rules) -> List<Text> {
  @in_order(@drafts.filter(draft => not draft.is_ready), rules).map(draft => draft.id)
}

fn Model.is_rival(self, voted_on: Draft, draft: Draft) -> Bool {
  start = @start_of(voted_on) else panic("its words are gone")
  if voted_on.struck > 0 {
    return @precludes(@identities(voted_on.passage)[start..][..voted_on.struck], draft)
  }

  draft.passage == voted_on.passage and draft.struck == 0 and @start_of(draft) == start
}

pub fn Model.list(self, rules: Rules) -> VotingList {
  all = @in_order(@drafts, rules)
  ready = all.filter(draft => draft.is_ready)
  var votes = List<ListedVote>()
  for (passage, proposed), group in ready.group_by(draft => @effect(draft)) {
    leader = group[0]
    ahead = all[..all.find(leader) else panic("it's pending")]
    if ahead.any(draft => draft.passage == passage and not draft.is_ready) { continue }

    voted_on = group.sorted_by(draft => draft.struck)[0]
    start = @start_of(voted_on) else panic("its words are gone")
    votes.push(ListedVote {
      amendment: voted_on.id,
      sponsor: voted_on.sponsor,
      identical: group.filter(draft => draft != voted_on).map(draft => draft.id),
      passage,
      strike: written(@spellings(passage)[start..start + voted_on.struck]),
      insert: written(voted_on.inserted),
      proposed,
      rivals: @drafts.count(draft => not group.has(draft) and @is_rival(voted_on, draft)),
    })
  }

  votes.truncate(rules.list_size)
  waiting_for = all
    .filter(draft => not draft.is_ready)
    .first_items(rules.list_size)
    .map(draft => { WaitingFor { amendment: draft.id, passage: draft.passage } })

  VotingList { being_checked: @drafts.size - ready.size, waiting_for, votes }
}

// A kept word carries on a stretch if one keep had both it and the word before it.
fn Model.kept_words(self, number: Int) -> List<KeptWords>? {
  var stretches = List<(Int, List<Text>)>()
  words = @texts[number]
  for at, word in words {
    its_keeps = @keeps.filter(kept => kept.has(word.identity))
    if at > 0 and its_keeps.any(kept => kept.has(words[at - 1].identity)) {
      stretches[stretches.size - 1].1.push(word.spelling)
    } else if not its_keeps.is_empty() {
      stretches.push((at + 1, [word.spelling]))
    }
  }

  if stretches.is_empty() { return none }
  stretches.map(((at, spellings)) => KeptWords { at, words: written(spellings) })
}

fn Model.passage(self, number: Int) -> BillPassage {
  is_busy = @drafts.any(draft => draft.passage == number)
  BillPassage {
    number,
    stage: if not @is_cut_off[number] { :open } else if is_busy { :closing } else { :closed },
    version: @versions[number],
    text: written(@spellings(number)),
    kept: @kept_words(number),
  }
}

pub fn Model.bill(self) -> Bill { Bill { passages: [@passage(1), @passage(0)] } }

// With so few words, amendments are often identical, ambiguous or in each other's way.
const insertions: List<Text> = ["", "a", "b", "a b", "x", ",", "b,", "; a", "x:.", "(a)", "[“"]
const sponsors: List<Text> = ["Government", "Rossi", "Conti"]

fn some_of<T: Copy>(edit rng: random.Rng, choices: [T]) -> List<T> {
  var chosen = copy choices
  rng.shuffle(edit chosen)
  chosen.truncate(rng.below(choices.size + 1))
  chosen
}

pub fn invent_rules(edit rng: random.Rng) -> Rules {
  criteria: List<Criterion> = [
    :passage,
    :position,
    :most_words_changed,
    :kind(some_of(edit rng, Kind.all)),
    :sponsor(some_of(edit rng, sponsors)),
  ]

  Rules {
    list_size: 1 + rng.below(5),
    order: some_of(edit rng, criteria),
    may_file_late: some_of(edit rng, sponsors),
  }
}

// A senator may or may not leave a space beside a mark or a bracket, and of either kind.
fn quoted_by(edit rng: random.Rng, words: [Text]) -> Text {
  match rng.below(8) {
    0 => words.join(" ")
    1 => words.join("\u{a0}")
    else => written(words)
  }
}

fn Model.invent_version(self, edit rng: random.Rng, passage: Int) -> Version? {
  match rng.below(8) {
    0 => rng.below(@versions[passage] + 2)
    1..4 => @versions[passage]
    else => none
  }
}

// It has a pending amendment's effect, but may strike and put back some words on either side.
fn Model.invent_copy(self, edit rng: random.Rng, draft: Draft, id: Int) -> Event {
  words = @spellings(draft.passage)
  start = @start_of(draft) else panic("its words are gone")
  end = start + draft.struck
  (wide_start, wide_end) = (rng.below(start + 1), end + rng.below(words.size - end + 1))
  :amendment(Filing {
    id: "A{id}",
    sponsor: sponsors[rng.below(sponsors.size)],
    passage: draft.passage,
    after: written(words[..wide_start]),
    strike: written(words[wide_start..wide_end]),
    before: written(words[wide_end..]),
    insert: written(words[wide_start..start] + draft.inserted + words[end..wide_end]),
  })
}

pub fn Model.invent_filing(self, edit rng: random.Rng, id: Int) -> Event {
  if rng.below(8) == 0 and rng.choice(@drafts) is some(draft) {
    return @invent_copy(edit rng, draft, id)
  }

  passage = rng.below(2)
  words = @spellings(passage)
  leading = words[rng.below(words.size + 1)..].first_items(rng.below(3))
  rest = words[(places(words, leading).last() else 0) + leading.size..]
  struck = (if leading.is_empty() { rest[rng.below(rest.size + 1)..] } else { rest }).first_items(
    rng.below(3)
  )
  :amendment(Filing {
    id: "A{if rng.below(30) == 0 { rng.below(id + 1) } else { id }}",
    sponsor: sponsors[rng.below(sponsors.size)],
    passage: if rng.below(30) == 0 { 2 } else { passage },
    version: @invent_version(edit rng, passage),
    after: quoted_by(edit rng, leading),
    strike: quoted_by(edit rng, struck),
    before: quoted_by(edit rng, rest[struck.size..].first_items(rng.below(2))),
    insert: insertions[rng.below(insertions.size)],
  })
}

// Most quote what a filing might.
fn Model.invent_keep(self, edit rng: random.Rng) -> Event {
  :amendment(filing) = @invent_filing(edit rng, 0) else panic("it's a filing")
  if rng.below(12) == 0 { return keep_whole(filing.passage, filing.version) }
  :keep(Keep {
    passage: filing.passage,
    version: filing.version,
    words: filing.strike,
    after: filing.after,
    before: filing.before,
    whole: rng.below(30) == 0,
  })
}

pub fn Model.invent_event(self, edit rng: random.Rng, step: Int) -> Event {
  id: Text = if rng.below(8) > 0 and rng.choice(@drafts) is some(draft) {
    draft.id
  } else {
    "A{rng.below(step + 1)}"
  }

  passage = @drafts.first_where(draft => draft.id == id)?.passage else 0
  match rng.below(104) {
    0..50 => @invent_filing(edit rng, step)
    50..80 => check(id, version: @invent_version(edit rng, passage))
    80..83 => check(id, :failed, @invent_version(edit rng, passage))
    83..94 => vote(id)
    94..99 => vote(id, :rejected)
    99 => cutoff(rng.below(3))
    else => @invent_keep(edit rng)
  }
}

// A notice as the model writes it.
pub fn summary_of(notice: Notice) -> Text {
  cause = if notice.vote_on is some(id) { " with {id}" } else { "" }
  "{notice.sponsor}: {notice.amendment} {notice.status.name}{cause}"
}

fn notices_of(edit desk: Desk, event: Event, rules: Rules) -> List<Text>? {
  notices = desk.apply(event, rules.may_file_late) catch _ { return none }
  notices.map(summary_of)
}

test "the notices, the list and the bill match the model after every event" (seed: u32) {
  extra_keeps = each(0, 15)  // in a hundred events
  var desk = Desk(bill.parse(debated_bill)), model = Model(), rng = random.new(seed)
  for step in 0..150 {
    event = if rng.below(100) < extra_keeps {
      model.invent_keep(edit rng)
    } else {
      model.invent_event(edit rng, step)
    }

    rules = invent_rules(edit rng)
    expect notices_of(edit desk, event, rules) == model.apply(event, rules)
    expect reports.current_listing(desk, rules).list == model.list(rules)
    expect reports.current_bill(desk) == model.bill()
  }
}

test "they match too when there are long runs of rejections between the adoptions" (seed: u32) {
  var desk = Desk(bill.parse(debated_bill)), model = Model(), rng = random.new(seed)
  rules = invent_rules(edit rng)
  for step in 0..400 {
    var events: List<Event> = [model.invent_filing(edit rng, step)]
    if model.drafts.size > 15 and rng.choice(model.drafts) is some(draft) {
      decision: Decision = if rng.below(20) == 0 { :adopted } else { :rejected }
      verdict: Verdict = if rng.below(10) == 0 { :failed } else { :passed }
      events += [check(draft.id, verdict, model.versions[draft.passage]), vote(draft.id, decision)]
    }

    for event in events {
      expect notices_of(edit desk, event, rules) == model.apply(event, rules)
    }
  }

  expect reports.current_listing(desk, rules).list == model.list(rules)
  expect reports.current_bill(desk) == model.bill()
}

// This uses the model only to invent events, so it doesn't share the model's rule for verdicts.
test "whatever is resent, all that's listed was passed by a clerk who saw its passage as it stands" (
  seed: u32,
) {
  var desk = Desk(bill.parse(debated_bill)), model = Model(), rng = random.new(seed)
  var sent = List<Event>(), passes = Set<(Text, Version)>()
  rules = Rules { ..invent_rules(edit rng), list_size: 150 }
  for step in 0..150 {
    fresh = model.invent_event(edit rng, step)
    if fresh is :check(verdict) {
      // A clerk reads a pending amendment, in the text that they name or else the one they see now.
      draft = model.drafts.first_where(each => each.id == verdict.amendment) else continue
      seen = verdict.version else desk.passages[draft.passage].version()
      if verdict.result is :passed { passes.add((draft.id, seen)) }
    }

    sent.push(fresh)
    for event in sent.last_items(if rng.below(10) == 0 { 1 + rng.below(40) } else { 1 }) {
      _ = notices_of(edit desk, event, rules)
      _ = model.apply(event, rules)
      for listed in reports.current_listing(desk, rules).list.votes {
        for id in [listed.amendment] + listed.identical {
          expect passes.has((id, desk.passages[listed.passage].version()))
        }
      }
    }
  }
}

// This too uses the model only to invent events.
test "whatever its id, a filing is answered under its sponsor's name, and a used id changes nothing" (
  seed: u32,
) {
  var desk = Desk(bill.parse(debated_bill)), model = Model(), rng = random.new(seed)
  var first_sponsors = Map<Text, Text>()
  for step in 0..150 {
    rules = invent_rules(edit rng)
    event = model.invent_event(edit rng, if rng.below(3) == 0 { rng.below(step + 1) } else { step })
    was = copy desk
    notices = notices_of(edit desk, event, rules)
    _ = model.apply(event, rules)
    :amendment(filing) = event else continue
    if first_sponsors.has(filing.id) { expect desk == was }

    // Only a sponsor who repeats their own id has been answered already.
    if first_sponsors.get(filing.id) == filing.sponsor { continue }
    expect notices is some([answer]) and answer.starts_with("{filing.sponsor}: {filing.id} ")
    _ = first_sponsors.get_or_insert(filing.id, filing.sponsor)
  }
}
