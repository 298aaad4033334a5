// Runs the drafting checker on several amendments at once, a process for each.
import children
import cli
import exec
import json { Json }
import system
import tasks
import ./amendments { Version }
import ./chamber { Rules }
import ./check_queue { Attempt, CheckQueue }
import ./desk { Desk }
import ./events { Check }
import ./wording

pub data Options { program: cli.Setting, jobs: Int, timeout: Duration }

// A checker that prints more than this has gone wrong, and is stopped before it fills the memory.
const max_answer_bytes = 64 << 10

// While input is open, a check is retried for as long as it takes. After that, the desk has to end.
const tries_before_giving_up = 3

// What the checker reads from its standard input.
data Request is Json {
  id: Text,
  sponsor: Text,
  passage: Int,
  strike: Text,
  insert: Text,
  current: Text,
  proposed: Text,
}

// `delayed` is the first try that ended with no verdict.
pub type News = verdict(Check) | delayed(id: Text)

// What a process is checking: an amendment, against one version of its passage.
data Subject { id: Text, version: Version }

type Running { failures: Size, answer: List<u8> = [] }

pub type Checker {
  options: Options,
  queue: CheckQueue = CheckQueue(),
  amended_passages: Set<Int> = Set(),  // those whose checks have yet to be queued afresh
  running: Map<Subject, Running> = Map(),
  processes: children.Children<Subject> = children.Children<Subject>.new(system.no_limit),
  was_last_start_a_retry: Bool = false,
  is_winding_up: Bool = false,
}

pub fn Checker.new(take options: Options) -> Checker { Checker { options } }

pub fn Checker.add(edit self, id: Str, desk: Desk, rules: Rules) {
  (number, amendment) = desk.pending_amendment(id)
  @queue.add(id, rules.rank(number, amendment))
}

// After an adoption, the passage's checks all start afresh, with new ranks and a new count of
// tries. In a flood they're slow to queue, so that's left until one can start.
pub fn Checker.note_adoption(edit self, passage: Int) { @amended_passages.add(passage) }

fn Checker.queue_afresh(edit self, desk: Desk, rules: Rules) {
  amended = replace(edit @amended_passages, Set())
  @queue.retain(id => not amended.has(desk.passage_number_for(id)))
  for number in amended {
    for amendment in desk.passages[number].being_checked() {
      @queue.add(amendment.id, rules.rank(number, amendment))
    }
  }
}

// An answer about an earlier text is of no use.
fn is_answer_wanted(desk: Desk, subject: Subject) -> Bool {
  desk.is_being_checked(subject.id) and desk.passage_version_for(subject.id) == subject.version
}

pub fn Checker.wind_up(edit self) { @is_winding_up = true }

pub fn Checker.is_idle(self) -> Bool { @running.is_empty() and @queue.is_empty() }

// Stops the checks that a vote, a keep or a clerk has made pointless, and starts as many as there's
// room for.
pub fn Checker.keep_up_with(edit self, desk: Desk, rules: Rules) {
  for subject, _ in @running {
    if not is_answer_wanted(desk, subject) { @processes.stop(subject) }
  }

  loop {
    @queue.drop_unwanted(id => desk.is_being_checked(id))
    if @running.size >= @options.jobs { return }

    if not @amended_passages.is_empty() {
      @queue_afresh(desk, rules)
      continue  // Others that aren't wanted may have come to the front.
    }

    attempt = @queue.next(Clock.monotonic(), @prefers_retry()) else return
    @start(attempt, desk)
  }
}

// Retries may hang again, so they leave half of the jobs to fresh checks. A single job can't be
// halved, so the two take turns in it.
fn Checker.prefers_retry(self) -> Bool {
  if @options.jobs == 1 { return not @was_last_start_a_retry }
  @running.count((_, check) => check.failures > 0) < @options.jobs / 2
}

fn request_for(desk: Desk, id: Str) -> Request {
  (number, amendment) = desk.pending_amendment(id)
  text = desk.passages[number].text
  Request {
    id,
    sponsor: amendment.sponsor,
    passage: number,
    strike: amendment.struck_text(),
    insert: wording.join(amendment.change.words),
    current: wording.join(text),
    proposed: amendment.proposed_text(text),
  }
}

fn Checker.start(edit self, attempt: Attempt, desk: Desk) {
  version = desk.passage_version_for(attempt.id) else panic("only what's pending is checked")
  subject = Subject { id: attempt.id, version }
  how = exec.Start {
    input: :pipe,
    output: :pipe,
    error: :inherit,
    group: :new_group,  // Stopping a script also stops what it has started.
    input_permit: exec.any_input(),
  }

  started = exec.start("{@options.program.setting()}", how)
  if not @processes.add(subject, started, @options.timeout) { panic("a check runs once at a time") }

  @running[subject] = Running { failures: attempt.failures }
  @was_last_start_a_retry = attempt.failures > 0

  // If the checker didn't start, this is refused, and its `exited` event says why.
  _ = @processes.send(subject, json.encode(request_for(desk, attempt.id)) + "\n")
  @processes.close(subject)
}

// When a retry could start, if there's room for one.
pub fn Checker.next_start_at(self) -> MonotonicTime? {
  if @running.size < @options.jobs { @queue.next_retry_at() } else { none }
}

// Waits until a running check has something to report. Canceling it loses nothing.
pub fn Checker.wait(edit self) {
  if @running.is_empty() { _ = tasks.sleep(forever) } else { @processes.wait() }
}

// Returns what has come of the checks that have ended, and that the desk is still waiting for.
pub fn Checker.collect(edit self, desk: Desk) -> List<News> {
  var news = List<News>()
  while @processes.next() is some(event) {
    match event {
      :output(subject, bytes) => {
        @running[subject].answer.extend(bytes)
        if @running[subject].answer.size > max_answer_bytes { @processes.stop(subject) }
      }
      :exited(subject, result) => {
        ended = @running.swap_remove(subject) else panic("each process is in `running`")
        if is_answer_wanted(desk, subject)
            and @conclude(subject, ended, result.status) is some(item) {
          news.push(item)
        }
      }
      :error(_, _) | :writable(_) => {}
    }
  }

  news
}

fn Checker.conclude(edit self, subject: Subject, ended: Running, status: exec.ExitStatus) -> News? {
  id = subject.id
  if verdict_of(id, status, ended.answer) is some(check) {
    return :verdict(Check { ..check, version: subject.version })
  }

  Log.line("the check of {id} gave no verdict: {describe(status, ended.answer)}")
  failures = ended.failures + 1
  if not @is_winding_up or failures < tries_before_giving_up {
    @queue.retry(Attempt { id, failures }, Clock.monotonic())
  }

  if failures == 1 { :delayed(id) } else { none }
}

// A checker answers "passed", "failed" or "failed: " and a reason.
fn verdict_of(id: Str, status: exec.ExitStatus, answer: [u8]) -> Check? {
  // A checker that crashes, hangs or is stopped neither passes an amendment nor fails it.
  claim if result is some(check) { status is :exited(0) and check.amendment == id }

  if status is not :exited(0) or answer.size > max_answer_bytes { return none }
  text = answer.trim().utf8_lossy()
  if text == "passed" { return Check { amendment: id, result: :passed } }
  if text == "failed" { return Check { amendment: id, result: :failed } }
  Check { amendment: id, result: :failed, reason: (try text.strip_prefix("failed:")).trim() }
}

fn describe(status: exec.ExitStatus, answer: [u8]) -> LogLine {
  if answer.size > max_answer_bytes { return "the checker printed too much" }
  match status {
    :exited(0) => "the checker's answer was neither passed nor failed"
    :exited(code) => "the checker exited with {code}"
    :killed(signal) => "the checker was killed by signal {signal}"
    :timed_out => "the checker took too long"
    :not_runnable => "the checker can't be run"
    :failed(reason) => "the checker didn't start: {reason}"
    :needs_terminal | :too_large | :canceled => "the checker was stopped"
  }
}

expect verdict_of("A", :exited(0), "passed\n")?.result == :passed
expect verdict_of("A", :exited(0), "failed\n") == Check { amendment: "A", result: :failed }
expect verdict_of("A", :exited(0), "failed: no verb\n")?.reason == "no verb"
expect verdict_of("A", :exited(0), each("", "passed, mostly", "failedd")) is none
