// The whole bill and its amendments. Events are the only way to change it, and it uses no ports, so
// the same events always give the same desk.
import ./amendments { Amendment, Defect, Filing }
import ./events { Check, Event, Notice, Status, Vote }
import ./passages { Passage }

pub type Desk {
  pub readonly passages: Map<Int, Passage>,
  // The passage that each filing named, by its id. An id stays here even if it was refused, so that
  // a notice can only be about one amendment.
  filed: Map<Text, Int> = Map(),
}

pub fn Desk.new(take passages: Map<Int, Passage>) -> Desk { Desk { passages } }

// Why an event can't be acted on.
pub table Refusal   | reason: Str {
  id_in_use         | "an amendment with that id has been filed already"
  unknown_amendment | "no amendment with that id has been filed"
  unknown_passage   | "the bill has no such passage"
  not_pending       | "that amendment is no longer pending"
  not_checked       | "that amendment hasn't passed its check"
  already_checked   | "that amendment has passed its check already"
}

// Returns the notices that the event calls for.
pub fn Desk.apply(edit self, event: Event) -> List<Notice> fails Refusal {
  claim if fails { identical(self, old self) }

  // A vote only counts if its amendment is pending and has passed its check.
  claim if succeeds and event is :vote(vote) {
    (old @filed).get(vote.amendment) is some(number)
      and (old @passages).get(number) is some(passage)
      and passage.awaits_vote(vote.amendment)
  }

  match event {
    :amendment(filing) => [@file(filing)]
    :check(check) => [@end_check(check)]
    :vote(vote) => @record_vote(vote)
    :cutoff(cutoff) => {
      edit passage = @passages.get(cutoff.passage) else fail Refusal.unknown_passage
      passage.cut_off()
      []
    }
  }
}

pub fn Desk.awaits_check(self, id: Str) -> Bool {
  @filed.get(id) is some(number)
    and @passages.get(number) is some(passage)
    and passage.awaits_check(id)
}

// The ids of the amendments that await their check.
pub fn Desk.being_checked(self) -> List<Str> {
  from self

  var ids = List<Str>()
  for _, passage in @passages {
    for id, amendment in passage.pending {
      if not amendment.has_passed_check { ids.push(id) }
    }
  }

  ids
}

// Returns an amendment that's known to be pending, and the number of its passage.
pub fn Desk.pending(self, id: Str) -> (Int, read Amendment) {
  from self

  number = @filed[id]
  (number, @passages[number].pending[id])
}

// Returns the number of the passage in which this amendment is pending.
fn Desk.passage_of(self, id: Str) -> Int fails Refusal {
  number = @filed.get(id) else fail Refusal.unknown_amendment
  passage = @passages.get(number) else fail Refusal.not_pending
  if not passage.pending.has(id) { fail Refusal.not_pending }
  number
}

fn Desk.file(edit self, filing: Filing) -> Notice fails Refusal {
  if @filed.has(filing.id) { fail Refusal.id_in_use }
  sequence = @filed.size
  @filed[filing.id] = filing.passage

  receipt = Notice { sponsor: filing.sponsor, amendment: filing.id, status: :received }
  @take_up(filing, sequence) catch defect {
    return Notice { ..receipt, status: :refused, reason: defect.reason }
  }

  receipt
}

fn Desk.take_up(edit self, filing: Filing, sequence: Size) fails Defect {
  edit passage = @passages.get(filing.passage) else fail Defect.no_such_passage
  passage.file(filing, sequence)
}

fn Desk.end_check(edit self, check: Check) -> Notice fails Refusal {
  edit passage = @passages[@passage_of(check.amendment)]
  if not passage.awaits_check(check.amendment) { fail Refusal.already_checked }

  notice = Notice {
    sponsor: passage.pending[check.amendment].sponsor,
    amendment: check.amendment,
    status: if check.result is :passed { :passed_check } else { :failed_check },
    reason: check.reason,
  }

  passage.end_check(check.amendment, check.result is :passed)
  notice
}

fn Desk.record_vote(edit self, vote: Vote) -> List<Notice> fails Refusal {
  edit passage = @passages[@passage_of(vote.amendment)]
  if not passage.awaits_vote(vote.amendment) { fail Refusal.not_checked }

  ended = passage.vote(vote.amendment, vote.result)
  status: Status = if vote.result is :adopted { :adopted } else { :rejected }
  notices_of_vote(ended.decided, status, vote) + notices_of_vote(ended.fallen, :fell, vote)
}

fn notices_of_vote(ended: Map<Text, Amendment>, status: Status, vote: Vote) -> List<Notice> {
  ended.values().sorted_by(each => each.sequence).map(each => {
    Notice { sponsor: each.sponsor, amendment: each.id, status, vote_on: vote.amendment }
  })
}
