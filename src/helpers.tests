// A small bill, and short ways to write events.
import ./amendments { Filing, Name, Version }
import ./bill
import ./desk { Desk }
import ./events { Check, Cutoff, Event, Verdict, Vote }
import ./keeps { Keep }
import ./passages { Decision }

pub const bill_text =
  "1. The Minister shall answer within thirty days.\n2. This Act ends in 2030.\n"

pub fn new_desk() -> Desk {
  Desk(bill.parse(bill_text) catch e { panic("{e}") })
}

pub fn filing(
  id: Name,
  strike: Str = "",
  insert: Str = "",
  after: Str = "",
  passage: Int = 1,
  sponsor: Name = "Rossi",
) -> Event {
  :amendment(Filing { id, sponsor, passage, strike, insert, after })
}

pub fn check(id: Str, result: Verdict = :passed, version: Version? = none) -> Event {
  :check(Check { amendment: id, result, version })
}

pub fn vote(id: Str, result: Decision = :adopted) -> Event { :vote(Vote { amendment: id, result }) }
pub fn cutoff(passage: Int) -> Event { :cutoff(Cutoff { passage }) }

pub fn keep(words: Str, after: Str = "", passage: Int = 1, version: Version? = none) -> Event {
  :keep(Keep { passage, version, words, after })
}

pub fn keep_whole(passage: Int, version: Version? = none) -> Event {
  :keep(Keep { passage, version, whole: true })
}
