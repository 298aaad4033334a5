// Saves the events that the desk has acted on, so that a new run can carry on from them.
import codec
import json { Json }
import sha256
import server/wal
import ./desk { Desk }
import ./events { Event, Notice }

// The first entry says which bill the rest are about. A round is only saved once the notices of
// the round before it have been issued, so a crash can only have lost those of the last one.
type Entry = bill(sha256: Text) | round(events: List<Event>)

Entry is Json { is_saved = true }

claim every entry: Entry { json.try_decode<Entry>(json.encode(entry)) == entry }

pub type Journal { log: wal.BlockingLog }

pub data WrongBill {}

pub WrongBill is Shown {
  fn text(self) -> LogLine { "it was started with a different bill" }
}

// Brings a new desk up to date. Also returns the notices that the last run may not have issued.
pub fn open(folder: Path, bill_text: Str, edit desk: Desk) -> (Journal, List<Notice>) {
  digest = codec.hex(sha256.sha256(bill_text))
  var is_same_bill: Bool? = none, last_notices = List<Notice>()
  log = wal.open_blocking(folder, "events", record => {
    match json.try_decode<Entry>(record.utf8() else return false) else return false {
      :bill(saved) => is_same_bill = saved == digest
      :round(round) => if is_same_bill == true {
        last_notices = replay(edit desk, round) else return false
      }
    }

    is_same_bill is not none
  })

  if is_same_bill == false { fail WrongBill {} }
  var journal = Journal { log }
  if is_same_bill is none { journal.log.append(json.encode(Entry.bill(digest))) }
  (journal, last_notices)
}

// Returns none if the desk refuses an event, which it didn't when that was saved.
fn replay(edit desk: Desk, round: [Event]) -> List<Notice>? {
  var notices = List<Notice>()
  for event in round {
    notices += (desk.apply(event) catch _ { return none })
  }

  notices
}

// The events are on disk when this returns.
pub fn Journal.save(edit self, take round: List<Event>) {
  claim if succeeds {
    last wal.BlockingLog.append(_, record) returned _
      and record == json.encode(Entry.round(old round)).bytes
  }

  @log.append(json.encode(Entry.round(round)))
}

// Notes that every notice has been issued, so that the next run repeats none.
pub fn Journal.finish(edit self) { @save([]) }
