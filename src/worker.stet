// The event loop. It owns the desk, and each round takes in what has arrived and then issues what
// has changed.
import io
import json
import streams
import system
import tasks
import ./chamber { Rules }
import ./desk { Desk, Refusal }
import ./events { Event }
import ./reports { BadLine, Bill, Report, VotingList }

// In a flood, the list and the bill are worked out no more often than this. A vote or a cutoff
// doesn't wait for it, so the latest list never shows an amendment that has been reported as ended.
const pace = 500ms

const chunk_bytes = 64 << 10

pub type Worker {
  desk: Desk,
  rules: Rules,
  lines: streams.LineReader = streams.LineReader.new(system.no_limit),
  has_input_ended: Bool = false,
  pub readonly bad_lines: Int = 0,

  outbox: List<Report> = [],
  issued_bill: Bill? = none,
  issued_list: VotingList? = none,
  issued_at: MonotonicTime,
  // When to work out the list and the bill again, or none if nothing has happened since.
  reissue_at: MonotonicTime?,
}

pub fn Worker.new(take desk: Desk, take rules: Rules) -> Worker {
  now = Clock.monotonic()
  Worker { desk, rules, issued_at: now, reissue_at: now }
}

// Works until the input has ended.
pub fn Worker.run(edit self) {
  @issue()
  while not @has_input_ended {
    @take_in()
    @issue()
  }

  @reissue_at = Clock.monotonic()
  @issue()
}

// Waits for input or for the time to reissue, and acts on what has come.
fn Worker.take_in(edit self) {
  pause = if @reissue_at is some(at) { at - Clock.monotonic() } else { forever }
  (input, _) = tasks.race(() => Stdin.read(chunk_bytes), () => tasks.sleep(pause))
  match take input {
    :ok(chunk) => @read_lines(chunk)
    :closed => {
      @has_input_ended = true
      @read_lines([])
    }
    :timed_out | :canceled => {}
    :failed(reason) => fail io.error("standard input", reason)
    :malformed => fail NoAnswer {}
  }
}

fn Worker.read_lines(edit self, take chunk: List<u8>) {
  while @lines.next_from_buffer(edit chunk, @has_input_ended) {
    if @lines.line().trim().is_empty() { continue }
    @accept(json.decode_strict<Event>(@lines.line())) catch e {
      reason: Text = match e {
        json.Error(problem) => "{problem}"
        Refusal(refusal) => refusal.reason
      }

      @bad_lines += 1
      @outbox.push(:bad_line(BadLine { line: @lines.number, reason }))
    }
  }
}

fn Worker.accept(edit self, event: Event) fails Refusal {
  for notice in take @desk.apply(event) { @outbox.push(:notice(notice)) }
  if event is :vote(_) | :cutoff(_) {
    @reissue_at = @issued_at
  } else if @reissue_at is none {
    @reissue_at = @issued_at + pace
  }
}

fn Worker.issue(edit self) {
  if @reissue_at is some(at) and at <= Clock.monotonic() { @queue_bill_and_list() }
  if @outbox.is_empty() { return }
  io.write_stdout(@outbox.map(report => json.encode(report) + "\n").join(""))
  @outbox.clear()
}

// Each is issued only if it differs from the last.
fn Worker.queue_bill_and_list(edit self) {
  bill = reports.current_bill(@desk)
  if @issued_bill != bill { @outbox.push(:bill(bill)) }
  @issued_bill = bill

  list = reports.current_list(@desk, @rules)
  if @issued_list != list { @outbox.push(:list(list)) }
  @issued_list = list

  @issued_at = Clock.monotonic()
  @reissue_at = none
}
