// Saves the events that the desk has acted on, so that a new run can carry on from them.
import codec
import json { Json }
import sha256
import server/wal
import ./desk { Desk }
import ./events { Event, Notice }

// Raise this whenever the same bill and events could give a different desk, as they do when words
// are split differently. A journal is only replayed by the edition that wrote it.
const edition = 2

// The first entry says which edition and which bill the rest are for. A round is only saved once
// the notices of the round before it have been issued, so a crash can only have lost those of the
// last one.
type Entry =
  | opening(Opening)
  | round(events: List<Event>)
  | may_file_late(sponsors: List<Text>)  // for the rounds that follow. Until the first, nobody may.
  | bill(sha256: Text)                   // how the first edition opened a journal

data Opening { edition: Int, bill_sha256: Text }

Entry is Json { is_saved = true }

claim every entry: Entry { json.try_decode<Entry>(json.encode(entry)) == entry }

pub type Journal { log: wal.BlockingLog }

pub type Mismatch = other_edition | other_bill

pub Mismatch is Shown {
  fn text(self) -> LogLine {
    match self {
      :other_edition => "it was started by a version of this program that reads events differently"
      :other_bill => "it was started with a different bill"
    }
  }
}

// Brings a new desk up to date. Also returns the notices that the last run may not have issued.
//
// The rules may change between runs, so each round is replayed with the sponsors who could file
// late when it was saved. `may_file_late` is saved for the rounds to come.
pub fn open(
  folder: Path,
  bill_text: Str,
  may_file_late: [Text],
  edit desk: Desk,
) -> (Journal, List<Notice>) {
  ours = Opening { edition, bill_sha256: codec.hex(sha256.sha256(bill_text)) }
  var found: Opening? = none, last_notices = List<Notice>(), allowed = List<Text>()
  log = wal.open_blocking(folder, "events", record => {
    match json.try_decode<Entry>(record.utf8() else return false) else return false {
      :opening(opening) => found = opening
      :bill(bill_sha256) => found = Opening { edition: 1, bill_sha256 }
      :may_file_late(sponsors) => allowed = sponsors
      :round(round) => if found == ours {
        last_notices = replay(edit desk, round, allowed) else return false
      }
    }

    found is not none
  })

  var journal = Journal { log }
  if found is some(theirs) {
    if theirs.edition != ours.edition { fail Mismatch.other_edition }
    if theirs.bill_sha256 != ours.bill_sha256 { fail Mismatch.other_bill }
  } else {
    journal.log.append(json.encode(Entry.opening(ours)))
  }

  if allowed != may_file_late {
    journal.log.append(json.encode(Entry.may_file_late(may_file_late)))
  }

  (journal, last_notices)
}

// Returns none if the desk can't act on an event, as it could when that was saved.
fn replay(edit desk: Desk, take round: List<Event>, may_file_late: [Text]) -> List<Notice>? {
  var notices = List<Notice>()
  for event in take round {
    notices += (desk.apply(as_it_counted(event, desk), may_file_late) catch _ { return none })
  }

  notices
}

// A verdict is only saved if it counted, and then it was for the text as it stood. Older journals
// have verdicts on a later text than their amendment was filed against, which don't name it.
fn as_it_counted(take event: Event, desk: Desk) -> Event {
  if edit event is :check(check) and check.version is none {
    check.version = desk.passage_version_for(check.amendment)
  }

  event
}

// The events are on disk when this returns.
pub fn Journal.save(edit self, take round: List<Event>) {
  claim if succeeds {
    last wal.BlockingLog.append(_, record) returned _
      and record == json.encode(Entry.round(old round)).bytes
  }

  @log.append(json.encode(Entry.round(round)))
}

// Notes that every notice has been issued, so that the next run repeats none.
pub fn Journal.finish(edit self) { @save([]) }
