// The event loop. It owns the desk, and each round takes in what has arrived and then issues what
// has changed.
import error
import io
import json
import streams
import system
import tasks
import ./chamber { Rules }
import ./checker { Checker }
import ./desk { Desk }
import ./events { Event, Notice }
import ./journal { Journal }
import ./reasons { BadEvent, BadReference }
import ./reports { BadLine, Bill, Listing, Report, VotingList }
import ./schedule { Schedule }
import ./voting_list { Place }

// This much input at once is a backlog. That has ended when the input pauses for a `lull`, which
// gives a pipe's writer time to refill it.
const backlog_bytes = 4 << 10
const lull = 10ms

const chunk_bytes = 64 << 10
const notices_per_write = 1000

pub type Worker {
  pub readonly desk: Desk,
  rules: Rules,
  checker: Checker,
  lines: streams.LineReader = streams.LineReader.new(system.no_limit),
  has_input_ended: Bool = false,
  pub readonly bad_lines: Int = 0,

  journal: Journal? = none,
  unsaved: List<Event> = [],
  outbox: List<Report> = [],
  issued_bill: Bill? = none,
  issued_list: VotingList? = none,

  schedule: Schedule,
  listed_places: List<Place> = [],  // where each vote of the latest list stands
  new_filings: List<Text> = [],     // the ids that were received in this round
}

pub fn Worker.new(take desk: Desk, take rules: Rules, take checker: Checker) -> Worker {
  Worker { desk, rules, checker, schedule: Schedule(Clock.monotonic()) }
}

// Carries on from where the journal in this folder ends, and saves every event there from now on.
pub fn Worker.resume(edit self, folder: Path, bill_text: Str) {
  (opened, notices) = journal.open(folder, bill_text, @rules.may_file_late, edit @desk)
  @journal = opened
  for notice in notices { @outbox.push(:notice(notice)) }
  for id in @desk.being_checked() { @checker.add(id, @desk, @rules) }
}

// Works until the input has ended, and the checks have too.
pub fn Worker.run(edit self) {
  // There's one way to change the desk, and one way to report. Each has its own claims.
  claim never uses Desk.apply except [Worker.accept]
  claim never uses Stdout except [Worker.issue]

  loop {
    @issue()
    @checker.keep_up_with(@desk, @rules)
    if @has_input_ended and @checker.is_idle() { break }
    @take_in()
  }

  @schedule.make_due_at_once()
  @issue()

  // After a flood, writing these all at once would take as much memory again as the desk does.
  for notices in @desk.undecided().chunks(notices_per_write) {
    for notice in notices { @outbox.push(:notice(notice)) }
    @issue()
  }

  if edit @journal is some(open_journal) { open_journal.finish() }
}

// Waits for a check, for input or for a timer, and acts on all that has come.
fn Worker.take_in(edit self) {
  pause = min(@schedule.time_left(Clock.monotonic()), time_until(@checker.next_start_at()))
  has_input_ended = @has_input_ended
  (_, input, _) =
    tasks.race(() => @checker.wait(), () => read_input(has_input_ended), () => tasks.sleep(pause))

  started_at = Clock.monotonic()
  @new_filings.clear()
  @collect_checks()
  is_backlog = input is :ok(chunk) and chunk.size >= backlog_bytes
  @take_input(input)

  // This waits for the round's end, since a filing holds nothing if its verdict came with it.
  if not @is_list_due() and @new_filings.any(id => @holds_a_listed_vote(id)) {
    @schedule.make_due_at_once()
  }

  if is_backlog and @is_list_due() { @read_backlog(until: started_at + @schedule.last_took) }
}

// Working out the list takes a pass over the whole flood, which is too much to do for each chunk of
// a backlog. So while input keeps coming, a round that ends in a list first reads for as long as
// the last list took.
fn Worker.read_backlog(edit self, until: MonotonicTime) {
  while Clock.monotonic() < until {
    (input, _) = tasks.race(() => Stdin.read(chunk_bytes), () => tasks.sleep(lull))
    has_more = input is :ok(_)
    @take_input(input) catch e {
      @issue()  // What was read before the input failed is still answered.
      fail e
    }

    if not has_more { return }
  }
}

fn Worker.take_input(edit self, take input: Stdin.read) {
  match take input {
    :ok(chunk) => @read_lines(chunk)
    :closed => {
      @has_input_ended = true
      @read_lines([])
      @checker.wind_up()
    }
    :timed_out | :canceled => {}
    :failed(reason) => fail error.other("the input can't be read: {reason}")
    :malformed => fail NoAnswer {}
  }
}

fn Worker.is_list_due(self) -> Bool { @schedule.is_due(Clock.monotonic()) }

fn time_until(moment: MonotonicTime?) -> Duration {
  if moment is some(at) { at - Clock.monotonic() } else { forever }
}

// Once the input has ended, this waits to be canceled, so that it doesn't win every race.
fn read_input(has_ended: Bool) -> Stdin.read {
  if not has_ended { return Stdin.read(chunk_bytes) }
  _ = tasks.sleep(forever)
  :canceled
}

fn Worker.collect_checks(edit self) {
  for news in @checker.collect(@desk) {
    match news {
      :verdict(check) => @accept(:check(check)) catch _ { panic("the desk was waiting for it") }
      :delayed(id) => {
        sponsor = @desk.pending_amendment(id).1.sponsor
        @outbox.push(:notice(Notice { sponsor, amendment: id, status: :check_delayed }))
      }
    }
  }
}

fn Worker.read_lines(edit self, take chunk: List<u8>) {
  while @lines.next_from_buffer(edit chunk, @has_input_ended) {
    if @lines.line().trim().is_empty() { continue }
    @accept(json.decode_strict<Event>(@lines.line())) catch e {
      reason: Text = match e {
        json.Error(problem) => "{problem}"
        BadEvent(event) => event.reason()
        BadReference(reference) => reference.reason()
      }

      @bad_lines += 1
      @outbox.push(:bad_line(BadLine { line: @lines.number, reason }))
    }
  }
}

fn Worker.accept(edit self, event: Event) fails BadEvent | BadReference {
  // Every event that the desk acts on is lined up for the journal, and its notices for the output.
  claim @unsaved == if succeeds { old @unsaved + [event] } else { old @unsaved }
  claim if succeeds {
    last Desk.apply(_, applied, allowed) returned notices
      and applied == event
      and allowed == @rules.may_file_late
      and @outbox == old @outbox + notices.map(notice => Report.notice(notice))
  }

  claim if succeeds and event is :vote(_) | :cutoff(_) | :keep(_) { @schedule.due is :at_once }

  for notice in take @desk.apply(event, @rules.may_file_late) {
    if notice.status is :received {
      @checker.add(notice.amendment, @desk, @rules)
      @new_filings.push(notice.amendment)
    }

    @outbox.push(:notice(notice))
  }

  @unsaved.push(event)
  if event is :vote(vote) and vote.result is :adopted {
    @checker.note_adoption(@desk.passage_number_for(vote.amendment))
  }

  @schedule.note_event(event)
}

// Nothing is issued until the events behind it are saved, so a crash can't take back a report.
fn Worker.issue(edit self) {
  spec has_to_save = old @journal is not none and not (old @unsaved).is_empty()
  claim before io.write_stdout(_) {
    if has_to_save {
      last Journal.save(_, saved) returned _ and saved == old @unsaved
    }
  }

  claim if succeeds and has_to_save {
    last Journal.save(_, saved) returned _ and saved == old @unsaved
  }

  round = replace(edit @unsaved, [])
  if not round.is_empty() and edit @journal is some(open_journal) { open_journal.save(round) }

  if @is_list_due() { @queue_bill_and_list() }
  if @outbox.is_empty() { return }
  io.write_stdout(@outbox.map(report => json.encode(report) + "\n").join(""))
  @outbox.clear()
}

// Whether this amendment is being checked, and ranks ahead of a vote on its passage in the latest
// list.
fn Worker.holds_a_listed_vote(self, id: Str) -> Bool {
  if not @desk.is_being_checked(id) { return false }
  (number, amendment) = @desk.pending_amendment(id)
  rank = @rules.rank(number, amendment)
  @listed_places.any(place => place.passage == number and rank < place.rank)
}

// Each is issued only if it differs from the last.
fn Worker.queue_bill_and_list(edit self) {
  started_at = Clock.monotonic()
  bill = reports.current_bill(@desk)
  if @issued_bill != bill { @outbox.push(:bill(bill)) }
  @issued_bill = bill

  Listing { list, places } = reports.current_listing(@desk, @rules)
  if @issued_list != list { @outbox.push(:list(list)) }
  @issued_list = list
  @listed_places = places

  @schedule.note_list(started_at, ended_at: Clock.monotonic())
}
