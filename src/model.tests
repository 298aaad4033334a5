// Compares the desk with a slow, plain model over generated debates. The model gives every word an
// identity in place of a position, and compares effects by writing out whole texts.
import random
import ./amendments { Filing }
import ./bill
import ./chamber { Rules }
import ./desk { Desk }
import ./events { Event }
import ./helpers { check, cutoff, vote }
import ./reports

data Word { spelling: Text, identity: Int }

// `target` has the identities of its words, and it replaces `struck` of them after `skipped`.
data Draft {
  id: Text,
  sponsor: Text,
  passage: Int,
  target: List<Int>,
  skipped: Int,
  struck: Int,
  inserted: List<Text>,
  is_ready: Bool = false,
}

type Model {
  texts: List<List<Word>> = [[], []],
  is_cut_off: List<Bool> = [false, false],
  drafts: List<Draft> = [],  // the pending ones, in the order of filing
  words_made: Int = 0,
}

fn Model.splice(edit self, passage: Int, start: Int, struck: Int, inserted: [Text]) {
  var words = copy @texts[passage][..start]
  for spelling in inserted {
    @words_made += 1
    words.push(Word { spelling, identity: @words_made })
  }

  @texts[passage] = words + @texts[passage][start + struck..]
}

fn Model.spellings(self, passage: Int) -> List<Text> { @texts[passage].map(word => word.spelling) }

fn places<T: Equal>(all: [T], run: [T]) -> List<Int> {
  var found = List<Int>()
  for at in 0..all.size {
    if all[at..].starts_with(run) { found.push(at) }
  }

  found
}

// Where it would make its change, or none if its target words are no longer there side by side.
fn Model.start_of(self, draft: Draft) -> Int? {
  identities = @texts[draft.passage].map(word => word.identity)
  (try places(identities, draft.target).first()) + draft.skipped
}

fn Model.effect(self, draft: Draft) -> (Int, Text) {
  start = @start_of(draft) else panic("a draft whose words are gone is still pending")
  words = @spellings(draft.passage)
  (draft.passage, (words[..start] + draft.inserted + words[start + draft.struck..]).join(" "))
}

fn words_of(text: Str) -> List<Text> { text.words().map(word => "{word}") }

fn Model.file(edit self, filing: Filing) -> List<Text> {
  quoted = words_of("{filing.after} {filing.strike} {filing.before}")
  found = places(@spellings(filing.passage), quoted)
  if @is_cut_off[filing.passage]
      or quoted.is_empty()
      or found.size != 1
      or filing.strike == filing.insert {
    return ["{filing.id} refused"]
  }

  identities = @texts[filing.passage][found[0]..][..quoted.size].map(word => word.identity)
  (leading, struck) = (words_of(filing.after).size, words_of(filing.strike).size)
  @drafts.push(Draft {
    id: filing.id,
    sponsor: filing.sponsor,
    passage: filing.passage,
    target: if struck == 0 { identities } else { copy identities[leading..leading + struck] },
    skipped: if struck == 0 { leading } else { 0 },
    struck,
    inserted: words_of(filing.insert),
  })

  ["{filing.id} received"]
}

// Returns the notices, or none if the event should be refused.
fn Model.apply(edit self, event: Event) -> List<Text>? {
  match event {
    :amendment(filing) => @file(filing)
    :cutoff(named) => {
      @is_cut_off[named.passage] = true
      []
    }
    :check(checked) => {
      at = try @drafts.find_where(draft => draft.id == checked.amendment and not draft.is_ready)
      if checked.result is :passed { @drafts[at].is_ready = true } else { _ = @drafts.remove(at) }
      ["{checked.amendment} {checked.result.name}_check"]
    }
    :vote(voted) => {
      moved =
        copy (try @drafts.first_where(draft => draft.id == voted.amendment and draft.is_ready))
      decided = @drafts.filter(draft => @effect(draft) == @effect(moved))
      @drafts.retain(draft => not decided.has(draft))
      if voted.result is :adopted {
        @splice(moved.passage, try @start_of(moved), moved.struck, moved.inserted)
      }

      fallen = @drafts.filter(draft => @start_of(draft) is none)
      @drafts.retain(draft => not fallen.has(draft))
      decided.map(draft => "{draft.id} {voted.result.name}")
        + fallen.map(draft => "{draft.id} fell")
    }
  }
}

const rules = Rules { list_size: 3, order: [:sponsor(["Government"]), :passage, :position] }

fn Model.list(self) -> List<(List<Text>, Text)> {
  ready = @drafts
    .filter(draft => draft.is_ready)
    .sorted_by(
      draft => (draft.sponsor != "Government", draft.passage, @start_of(draft) else panic("gone"))
    )
  var votes = List<(List<Text>, Text)>()
  for _, group in ready.group_by(draft => @effect(draft)) {
    votes.push((group.map(draft => draft.id), @effect(group[0]).1))
  }

  copy votes.first_items(3)
}

fn Model.stage(self, passage: Int) -> Str {
  if not @is_cut_off[passage] { return "open" }
  if @drafts.any(draft => draft.passage == passage) { "closing" } else { "closed" }
}

// With so few words, amendments are often identical, ambiguous or in each other's way.
const insertions: List<Text> = ["", "a", "b", "a b", "x"]

fn Model.invent_filing(self, edit rng: random.Rng, id: Int) -> Event {
  passage = rng.below(2)
  words = @spellings(passage)
  leading = words[rng.below(words.size + 1)..].first_items(rng.below(3))
  rest = words[(places(words, leading).last() else 0) + leading.size..]
  struck = (if leading.is_empty() { rest[rng.below(rest.size + 1)..] } else { rest }).first_items(
    rng.below(3)
  )
  :amendment(Filing {
    id: "A{id}",
    sponsor: if rng.below(4) == 0 { "Government" } else { "Rossi" },
    passage,
    after: leading.join(" "),
    strike: struck.join(" "),
    before: rest[struck.size..].first_items(rng.below(2)).join(" "),
    insert: insertions[rng.below(insertions.size)],
  })
}

fn Model.invent_event(self, edit rng: random.Rng, step: Int) -> Event {
  id: Text = if rng.below(8) > 0 and rng.choice(@drafts) is some(draft) {
    draft.id
  } else {
    "A{rng.below(step + 1)}"
  }

  match rng.below(100) {
    0..50 => @invent_filing(edit rng, step)
    50..80 => check(id)
    80..83 => check(id, :failed)
    83..94 => vote(id)
    94..99 => vote(id, :rejected)
    else => cutoff(rng.below(2))
  }
}

fn notices_of(edit desk: Desk, event: Event) -> List<Text>? {
  notices = desk.apply(event) catch _ { return none }
  notices.map(notice => "{notice.amendment} {notice.status.name}")
}

test "the notices, the list and the bill match the model after every event" (seed: u32) {
  var desk = Desk(bill.parse("0. a b b c a d\n1. a b c")), model = Model {}, rng = random.new(seed)
  model.splice(0, 0, 0, words_of("a b b c a d"))
  model.splice(1, 0, 0, words_of("a b c"))

  for step in 0..150 {
    event = model.invent_event(edit rng, step)
    expect notices_of(edit desk, event) == model.apply(event)

    list = reports.current_list(desk, rules)
    expect list.votes.map(each => ([each.amendment] + each.identical, each.proposed))
      == model.list()
    expect list.being_checked == model.drafts.count(draft => not draft.is_ready)
    for number, passage in reports.current_bill(desk).passages {
      expect passage.text == model.spellings(number).join(" ")
      expect passage.stage.name == model.stage(number)
    }
  }
}
