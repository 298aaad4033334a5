// The whole bill and its amendments. Events are the only way to change it, and it uses no ports, so
// the same events, with the same sponsors allowed to file late, always give the same desk.
import ./amendments { Amendment, Filing, Version, fits, is_as_filed }
import ./events { Check, Event, Notice, Status, Vote }
import ./keeps { Keep }
import ./passages {
  Passage, allows, changes_kept_words, fate, has_kept, is_drafted_for, is_timely, keeps_no_more,
  kept_words_stay, says_the_same,
}
import ./reasons { BadEvent, BadReference, Refusal }
import ./wording { Edit, edited }

// Who was first to file under an id, and the passage that they named.
data FirstUse { sponsor: Text, passage: Int }

pub type Desk {
  pub readonly passages: Map<Int, Passage>,
  // An id stays here even if its filing was refused, so that it can only name one amendment.
  filed: Map<Text, FirstUse> = Map(),
}
  // An id names one amendment: its first sponsor's, in the passage that it was filed for.
  claim every number, passage in @passages {
    every id, amendment in passage.pending {
      @filed.get(id) is some(first)
        and first.passage == number
        and first.sponsor == amendment.sponsor
    }
  }

  // An id is never free again, and an amendment that has ended never comes back.
  claim every method {
    every id, first in old @filed {
      @filed.get(id) == first and (find(self, id) is none or find(old self, id) is not none)
    }
  }

// The pending amendment with this id.
spec fn find(desk: Desk, id: Text) -> Amendment? {
  (try desk.passages.get(try desk.filed.get(id)?.passage)).pending.get(id)
}

// How many adoptions there have been in the passage that this id was filed for.
spec fn version_under(desk: Desk, id: Text) -> Int? {
  (try desk.passages.get(try desk.filed.get(id)?.passage)).adopted.size
}

pub fn Desk.new(take passages: Map<Int, Passage>) -> Desk {
  require passages.all((_, passage) => passage.pending.is_empty())

  Desk { passages }
}

// It's a filing under an id that another sponsor was first to use.
spec fn takes_anothers_id(desk: Desk, event: Event) -> Bool {
  event is :amendment(filing)
    and desk.filed.get(filing.id) is some(first)
    and first.sponsor != filing.sponsor
}

// Whether the desk has to act on this event. For a vote, a pass of an earlier text will do.
spec fn fits_the_desk(desk: Desk, event: Event) -> Bool {
  match event {
    :amendment(filing) => not desk.filed.has(filing.id) or takes_anothers_id(desk, event)
    :check(check) => find(desk, check.amendment) is some(it)
      and it.passed_version != version_under(desk, check.amendment)
      and version_under(desk, check.amendment) == (check.version else it.filed_version)
    :vote(vote) => find(desk, vote.amendment) is some(it) and it.passed_version is not none
    :cutoff(cutoff) => desk.passages.has(cutoff.passage)
    :keep(keep) =>
      keep.is_well_formed() and desk.passages.get(keep.passage) is some(it) and allows(it, keep)
  }
}

// What an event does to a passage's text and its cutoff.
spec fn has_taken_effect(event: Event, number: Int, was: Passage, now: Passage) -> Bool {
  adopted: [Edit] = if event is :vote(vote)
      and vote.result is :adopted
      and was.pending.get(vote.amendment) is some(amendment) {
    [amendment.change]
  } else {
    []
  }

  ends_filing = event is :cutoff(cutoff) and cutoff.passage == number
    or event is :keep(keep) and keep.whole and keep.passage == number
  now.original == was.original
    and now.adopted == was.adopted + adopted
    and now.is_cut_off == (was.is_cut_off or ends_filing)
}

// Nothing is left pending that would have left the same text as the amendment that was voted on.
spec fn is_settled(vote: Vote, was: Passage, now: Passage) -> Bool {
  voted_on = was.pending.get(vote.amendment) else return true
  every id, amendment in was.pending {
    if edited(was.text, amendment.change) == edited(was.text, voted_on.change) {
      not now.pending.has(id)
    }
  }
}

spec fn is_final(status: Status) -> Bool {
  status is :refused | :failed_check | :adopted | :rejected | :fell | :precluded
}

// It was pending or has just been filed, and now it isn't pending.
spec fn has_just_ended(was: Desk, now: Desk, id: Text) -> Bool {
  (find(was, id) is not none or now.filed.has(id) and not was.filed.has(id))
    and find(now, id) is none
}

spec fn tells_nobody_twice(notices: [Notice]) -> Bool {
  every later in 0..notices.size {
    every earlier in 0..later { notices[earlier].amendment != notices[later].amendment }
  }
}

// The notice goes to the amendment's own sponsor, and says what this vote did to it.
spec fn reports_vote(passage: Passage, vote: Vote, notice: Notice) -> Bool {
  passage.pending.get(vote.amendment) is some(voted_on)
    and passage.pending.get(notice.amendment) is some(amendment)
    and notice.sponsor == amendment.sponsor
    and notice.vote_on == vote.amendment
    and match fate(passage.text, amendment, voted_on.change, vote.result) {
      :shares_the_decision => notice.status
        == if vote.result is :adopted { Status.adopted } else { Status.rejected }
      :falls => notice.status is :fell
      :stays => false
    }
}

// The notice goes to the amendment's own sponsor, and says what this event did to it.
spec fn reports(was: Desk, event: Event, notice: Notice) -> Bool {
  match event {
    :amendment(filing) => notice.amendment == filing.id
      and notice.sponsor == filing.sponsor
      and notice.status is :received | :refused
    :check(check) => notice.amendment == check.amendment
      and find(was, check.amendment)?.sponsor == notice.sponsor
      and notice.status
        == if check.result is :passed { Status.passed_check } else { Status.failed_check }
    :vote(vote) => was.filed.get(vote.amendment)?.passage is some(number)
      and was.passages.get(number) is some(passage)
      and reports_vote(passage, vote, notice)
    :cutoff(_) => false
    :keep(_) => find(was, notice.amendment)?.sponsor == notice.sponsor
      and notice.status is :precluded
      and notice.vote_on is none
  }
}

// Returns the notices that the event calls for. The sponsors in `may_file_late` may file on a
// passage that's closing.
pub fn Desk.apply(edit self, event: Event, may_file_late: [Text] = []) -> List<Notice>
    fails BadEvent | BadReference {
  claim if fails { identical(self, old self) }
  claim succeeds == fits_the_desk(old self, event)

  // An adoption or an end to filing takes effect on its own passage, and nothing else changes any
  // text.
  claim every number: Int { @passages.has(number) == (old @passages).has(number) }
  claim if succeeds {
    every number, was in old @passages { has_taken_effect(event, number, was, @passages[number]) }
  }

  // Kept words stay in the bill, whatever happens. A keep takes effect on its own passage and no
  // other, and nothing else keeps any words.
  claim if succeeds {
    every number, was in old @passages { kept_words_stay(was, @passages[number]) }
  }

  claim if succeeds {
    every number, was in old @passages {
      if event is :keep(keep) {
        if keep.passage == number {
          has_kept(keep, was, @passages[number])
        } else {
          identical(@passages[number], was)
        }
      } else {
        keeps_no_more(was, @passages[number])
      }
    }
  }

  // Whatever its result, a vote ends its amendment and every identical one, so none is put again.
  claim if succeeds and event is :vote(vote) {
    every number, was in old @passages { is_settled(vote, was, @passages[number]) }
  }

  // An id belongs to the first sponsor to use it. Anyone else is told so, and changes nothing.
  spec is_intruding = takes_anothers_id(old self, event)
  claim if event is :amendment(filing) and not (old @filed).has(filing.id) {
    @filed.get(filing.id)?.sponsor == filing.sponsor
  }

  claim every id, _ in @filed {
    (old @filed).has(id) or event is :amendment(filing) and filing.id == id
  }

  claim if is_intruding {
    succeeds
      and identical(self, old self)
      and result is [notice]
      and notice.status is :refused
      and notice.reason == Refusal.id_of_another.reason()
  }

  // A sound and timely filing is taken up as it was filed, and goes to the back of the queue. One
  // that names a version is taken up against that version or not at all.
  claim if succeeds and not is_intruding and event is :amendment(filing) {
    if (old @passages).get(filing.passage) is some(passage)
        and is_timely(passage, filing, may_file_late)
        and is_drafted_for(passage, filing)
        and fits(passage.text, filing)
        and not changes_kept_words(passage, filing) {
      @passages[filing.passage].pending.get(filing.id) is some(amendment)
        and is_as_filed(passage.text, filing, amendment)
        and amendment.sequence == (old @filed).size
        and amendment.filed_version == passage.adopted.size
        and amendment.passed_version is none
    } else {
      find(self, filing.id) is none
    }
  }

  // After a cutoff, nothing new is pending unless its sponsor may file late.
  claim every number, was in old @passages {
    every id, now in @passages[number].pending {
      if was.is_cut_off and not was.pending.has(id) { may_file_late.has(now.sponsor) }
    }
  }

  // A passage that has closed stays closed, whoever files.
  claim every number, was in old @passages {
    if was.stage() is :closed { @passages[number].stage() is :closed }
  }

  // Any other that's pending was so before, and only its own verdict lets it pass a check. That's
  // then a check of its passage as it stands.
  claim every id: Text {
    if succeeds
        and find(self, id) is some(now)
        and not (event is :amendment(filing) and filing.id == id) {
      find(old self, id) is some(was)
        and says_the_same(was, now)
        and if event is :check(check) and check.amendment == id {
          check.result is :passed and now.passed_version == version_under(self, id)
        } else {
          now.passed_version == was.passed_version
        }
    }
  }

  // A sponsor is told when their amendment ends and only then, truly, once and under their own
  // name.
  claim if succeeds { tells_nobody_twice(result) }
  claim if succeeds {
    every notice in result { reports(old self, event, notice) }
  }

  claim every id: Text {
    if succeeds and not is_intruding {
      has_just_ended(old self, self, id)
        == any notice in result { notice.amendment == id and is_final(notice.status) }
    }
  }

  claim if succeeds and event is :amendment(_) | :check(_) { result.size == 1 }

  match event {
    :amendment(filing) => [@file(filing, may_file_late)]
    :check(check) => [@end_check(check)]
    :vote(vote) => @record_vote(vote)
    :cutoff(cutoff) => {
      edit passage = @passages.get(cutoff.passage) else fail BadReference.no_such_passage
      passage.cut_off()
      []
    }
    :keep(keep) => @record_keep(keep)
  }
}

pub fn Desk.is_being_checked(self, id: Str) -> Bool {
  @filed.get(id) is some(first)
    and @passages.get(first.passage) is some(passage)
    and passage.pending.get(id) is some(amendment)
    and passage.is_being_checked(amendment)
}

// The ids of the amendments that are being checked.
pub fn Desk.being_checked(self) -> List<Str> {
  from self

  var ids = List<Str>()
  for _, passage in @passages {
    for amendment in passage.being_checked() { ids.push(amendment.id) }
  }

  ids
}

// A notice for each pending amendment, in the order of filing.
pub fn Desk.undecided(self) -> List<Notice> {
  claim every notice in result {
    find(self, notice.amendment)?.sponsor == notice.sponsor and notice.status is :undecided
  }

  claim every _, passage in @passages {
    every id, _ in passage.pending {
      any notice in result { notice.amendment == id }
    }
  }

  @filed.filter_map((id, first) => {
    amendment = try (try @passages.get(first.passage)).pending.get(id)
    Notice { sponsor: amendment.sponsor, amendment: id, status: :undecided }
  })
}

// Returns an amendment that's known to be pending, and the number of its passage.
pub fn Desk.pending_amendment(self, id: Str) -> (Int, read Amendment) {
  from self

  number = @passage_number_for(id)
  (number, @passages[number].pending[id])
}

// The number that a known filing gave for its passage, whatever has become of it.
pub fn Desk.passage_number_for(self, id: Str) -> Int { @filed[id].passage }

// The version that a filing's passage is at now, or none if there's no such filing or passage.
pub fn Desk.passage_version_for(self, id: Str) -> Version? {
  (try @passages.get(try @filed.get(id)?.passage)).version()
}

// A verdict or a vote has to name a pending amendment. Returns the number of its passage.
fn Desk.confirm_pending(self, id: Str) -> Int fails BadEvent {
  number = @filed.get(id)?.passage else fail BadEvent.unknown_amendment
  passage = @passages.get(number) else fail BadEvent.not_pending
  if not passage.pending.has(id) { fail BadEvent.not_pending }
  number
}

fn Desk.file(edit self, filing: Filing, may_file_late: [Text]) -> Notice fails BadEvent {
  receipt = Notice { sponsor: filing.sponsor, amendment: filing.id, status: :received }
  if @filed.get(filing.id) is some(first) {
    if first.sponsor == filing.sponsor { fail BadEvent.id_in_use }
    return Notice { ..receipt, status: :refused, reason: Refusal.id_of_another.reason() }
  }

  sequence = @filed.size
  @filed[filing.id] = FirstUse { sponsor: filing.sponsor, passage: filing.passage }
  take_up(edit @passages, filing, sequence, may_file_late) catch e {
    reason = match e {
      Refusal(refusal) => refusal.reason()
      BadReference(reference) => reference.reason()
    }

    return Notice { ..receipt, status: :refused, reason }
  }

  receipt
}

fn take_up(edit passages: Map<Int, Passage>, filing: Filing, sequence: Size, may_file_late: [Text])
    fails Refusal | BadReference {
  edit passage = passages.get(filing.passage) else fail BadReference.no_such_passage
  passage.file(filing, sequence, may_file_late)
}

fn Desk.end_check(edit self, check: Check) -> Notice fails BadEvent | BadReference {
  edit passage = @passages[@confirm_pending(check.amendment)]
  amendment = passage.pending[check.amendment]
  passage.confirm_version(check.version else amendment.filed_version)
  if not passage.is_being_checked(amendment) { fail BadEvent.already_passed }

  notice = Notice {
    sponsor: amendment.sponsor,
    amendment: check.amendment,
    status: if check.result is :passed { :passed_check } else { :failed_check },
    reason: check.reason,
  }

  passage.end_check(check.amendment, check.result is :passed)
  notice
}

fn Desk.record_vote(edit self, vote: Vote) -> List<Notice> fails BadEvent {
  edit passage = @passages[@confirm_pending(vote.amendment)]
  if not passage.accepts_vote_on(vote.amendment) { fail BadEvent.never_passed }

  decide(edit passage, vote)
}

fn Desk.record_keep(edit self, keep: Keep) -> List<Notice> fails BadEvent | BadReference {
  if not keep.is_well_formed() { fail BadEvent.malformed_keep }
  edit passage = @passages.get(keep.passage) else fail BadReference.no_such_passage
  preclude(edit passage, keep)
}

fn preclude(edit passage: Passage, keep: Keep) -> List<Notice> fails BadEvent | BadReference {
  proved require keep.is_well_formed()
  claim succeeds == allows(old passage, keep)
  claim if fails { identical(passage, old passage) }
  claim if succeeds {
    has_taken_effect(:keep(keep), keep.passage, old passage, passage)
  }

  claim if succeeds { has_kept(keep, old passage, passage) }
  claim kept_words_stay(old passage, passage)
  claim every id, now in passage.pending { (old passage).pending.get(id) == now }
  claim if succeeds { tells_nobody_twice(result) }
  claim if succeeds {
    every notice in result {
      (old passage).pending.get(notice.amendment)?.sponsor == notice.sponsor
        and notice.status is :precluded
        and notice.vote_on is none
        and not passage.pending.has(notice.amendment)
    }
  }

  claim if succeeds {
    every id, _ in (old passage).pending {
      passage.pending.has(id) or any notice in result { notice.amendment == id }
    }
  }

  final_notices(passage.keep(keep), :precluded, vote_on: none)
}

fn decide(edit passage: Passage, vote: Vote) -> List<Notice> {
  proved require passage.accepts_vote_on(vote.amendment)
  claim every id, now in passage.pending {
    (old passage).pending.get(id) is some(was)
      and says_the_same(was, now)
      and now.passed_version == was.passed_version
  }

  claim every number: Int { has_taken_effect(:vote(vote), number, old passage, passage) }
  claim is_settled(vote, old passage, passage)
  claim kept_words_stay(old passage, passage) and keeps_no_more(old passage, passage)
  claim tells_nobody_twice(result)
  claim every notice in result { reports_vote(old passage, vote, notice) }
  claim every notice in result {
    is_final(notice.status) and not passage.pending.has(notice.amendment)
  }

  claim every id, _ in (old passage).pending {
    passage.pending.has(id) or any notice in result { notice.amendment == id }
  }

  ended = passage.vote(vote.amendment, vote.result)
  status: Status = if vote.result is :adopted { :adopted } else { :rejected }
  decided = final_notices(ended.decided, status, vote.amendment)
  fallen = final_notices(ended.fallen, :fell, vote.amendment)
  prove every id, _ in ended.decided { not ended.fallen.has(id) }

  decided + fallen
}

fn final_notices(ended: Map<Text, Amendment>, status: Status, vote_on: Text?) -> List<Notice> {
  proved require every id, amendment in ended { amendment.id == id }
  claim tells_nobody_twice(result)
  claim every id, _ in ended {
    any notice in result { notice.amendment == id }
  }

  claim every notice in result {
    ended.get(notice.amendment)?.sponsor == notice.sponsor
      and notice.status == status
      and notice.vote_on == vote_on
  }

  ended.values().sorted_by(each => each.sequence).map(each => {
    Notice { sponsor: each.sponsor, amendment: each.id, status, vote_on }
  })
}
