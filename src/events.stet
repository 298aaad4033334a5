// What the desk is told, and what it tells sponsors in return.
import json { Json }
import ./amendments { Filing, Version }
import ./keeps { Keep }
import ./passages { Decision }

pub type Event = amendment(Filing) | check(Check) | vote(Vote) | cutoff(Cutoff) | keep(Keep)

pub Event is Json { tag = :member("type") }

// The result of a drafting check, from the checker or from a clerk. `version` says which text it's
// about. Without one, it's about the text that its amendment was filed against, so that sending it
// again can't make it about another.
pub data Check { amendment: Text, result: Verdict, reason: Text? = none, version: Version? = none }
pub type Verdict = passed | failed

pub data Vote { amendment: Text, result: Decision }
pub data Cutoff { passage: Int }

pub data Notice {
  sponsor: Text,
  amendment: Text,
  status: Status,
  reason: Text? = none,
  vote_on: Text? = none,  // the amendment whose vote ended this one
}

pub type Status =
  | received
  | refused
  | check_delayed
  | passed_check
  | failed_check
  | adopted
  | rejected
  | fell
  | precluded
  | undecided  // It's still pending as a run ends.
