// What the desk issues: a line of JSON for each report.
import json { Json }
import ./amendments { Version }
import ./chamber { Rules }
import ./desk { Desk }
import ./events { Notice }
import ./passages { Passage, Stage }
import ./rivals
import ./voting_list { Motion, Place, is_put_narrowly }
import ./wording { edited }

pub type Report = notice(Notice) | bill(Bill) | list(VotingList) | bad_line(BadLine)

pub Report is Json { tag = :member("type") }

pub data Bill { passages: List<BillPassage> }

pub data BillPassage {
  number: Int,
  stage: Stage,
  version: Version,
  text: Text,
  kept: List<KeptWords>? = none,
}

// `at` is the first word's place in the passage, counting from 1.
pub data KeptWords { at: Int, words: Text }

// `being_checked` counts the amendments that may yet join the list, and `waiting_for` has the first
// of them.
pub data VotingList { being_checked: Int, waiting_for: List<WaitingFor>, votes: List<ListedVote> }

pub data WaitingFor { amendment: Text, passage: Int }

pub data ListedVote {
  amendment: Text,
  sponsor: Text,
  identical: List<Text>,
  passage: Int,
  strike: Text,
  insert: Text,
  proposed: Text,
  rivals: Int,
}

// A line of input that changed nothing.
pub data BadLine { line: Int, reason: Text }

pub fn current_bill(desk: Desk) -> Bill {
  claim result.passages.size == desk.passages.size
  claim every at, entry in desk.passages.entry_list() {
    result.passages[at].number == entry.key
      and result.passages[at].stage == entry.value.stage()
      and result.passages[at].version == entry.value.adopted.size
      and result.passages[at].text == wording.join(entry.value.text)
      and result.passages[at].kept == kept_words(entry.value)
  }

  passages = desk.passages.map((number, passage) => {
    BillPassage {
      number,
      stage: passage.stage(),
      version: passage.version(),
      text: wording.join(passage.text),
      kept: kept_words(passage),
    }
  })

  Bill { passages }
}

fn kept_words(passage: Passage) -> List<KeptWords>? {
  claim (result is none) == passage.kept.is_empty()
  claim if result is some(shown) {
    shown.size == passage.kept.size and every at, stretch in passage.kept {
      shown[at].at == stretch.start + 1
        and shown[at].words == wording.join(passage.text[stretch.start..stretch.end])
    }
  }

  if passage.kept.is_empty() { return none }
  passage.kept.map(stretch => {
    KeptWords {
      at: stretch.start + 1,
      words: wording.join(passage.text[stretch.start..stretch.end]),
    }
  })
}

// No amendment that has passed its check would leave the same text by striking fewer words.
spec fn has_no_narrower_twin(passage: Passage, id: Text) -> Bool {
  passage.pending.get(id) is some(listed) and every _, twin in passage.pending {
    if not passage.is_being_checked(twin)
        and edited(passage.text, twin.change) == edited(passage.text, listed.change) {
      listed.change.end - listed.change.start <= twin.change.end - twin.change.start
    }
  }
}

// The list, and where each of its votes stands, which the report doesn't show.
pub data Listing { list: VotingList, places: List<Place> }

pub fn current_listing(desk: Desk, rules: Rules) -> Listing {
  spec next = voting_list.next_votes(desk.passages, rules)
  claim result.list.votes.size == next.size
  claim every at, group in next {
    spec vote = result.list.votes[at]
    vote.passage == group.passage
      and is_put_narrowly(desk.passages[group.passage], group, vote.amendment, vote.identical)
      and vote.sponsor == desk.passages[group.passage].pending[vote.amendment].sponsor
  }

  // The chamber is shown the words that an adoption would put in, and the text that it would leave.
  claim every vote in result.list.votes {
    spec passage = desk.passages[vote.passage]
    spec change = passage.pending[vote.amendment].change
    vote.insert == wording.join(change.words)
      and vote.proposed == wording.join(edited(passage.text, change))
  }

  // Nobody can widen a vote, and so fell more, by filing a padded copy of an amendment.
  claim every vote in result.list.votes {
    has_no_narrower_twin(desk.passages[vote.passage], vote.amendment)
  }

  groups = voting_list.next_votes(desk.passages, rules)
  motions = groups.map(group => group.motion(desk.passages[group.passage]))
  prove every at, group in next {
    every _, twin in desk.passages[group.passage].pending {
      spec passage = desk.passages[group.passage]
      if not passage.is_being_checked(twin)
          and edited(passage.text, twin.change)
            == edited(passage.text, motions[at].amendment.change) {
        voting_list.members(group).has(twin.id)
      }
    }
  }

  rival_counts = rivals.counts(desk.passages, motions)
  list = VotingList {
    being_checked: desk.being_checked().size,
    waiting_for: voting_list.next_checks(desk.passages, rules)
      .map(((passage, amendment)) => WaitingFor { amendment, passage }),
    votes: List.filled_by(motions.size, at => listed_vote(desk, motions[at], rival_counts[at])),
  }

  Listing { list, places: groups.map(group => group.place(rules)) }
}

fn listed_vote(desk: Desk, motion: Motion, rival_count: Int) -> ListedVote {
  text = desk.passages[motion.passage].text
  ListedVote {
    amendment: motion.amendment.id,
    sponsor: motion.amendment.sponsor,
    identical: motion.identical,
    passage: motion.passage,
    strike: motion.amendment.struck_text(),
    insert: wording.join(motion.amendment.change.words),
    proposed: motion.amendment.proposed_text(text),
    rivals: rival_count,
  }
}
