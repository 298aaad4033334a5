// Runs the drafting checker on several amendments at once, a process for each.
import children
import cli
import exec
import json { Json }
import system
import tasks
import ./chamber { Rules }
import ./check_queue { Attempt, CheckQueue }
import ./desk { Desk }
import ./events { Check }
import ./wording

pub data Options { program: cli.Setting, jobs: Int, timeout: Duration }

// A checker that prints more than this has gone wrong, and is stopped before it fills the memory.
const max_answer_bytes = 64 << 10

// While input is open, a check is retried for as long as it takes. After that, the desk has to end.
const tries_before_giving_up = 3

// What the checker reads from its standard input.
data Request is Json {
  id: Text,
  sponsor: Text,
  passage: Int,
  strike: Text,
  insert: Text,
  current: Text,
  proposed: Text,
}

// `delayed` is the first try that ended with no verdict.
pub type News = verdict(Check) | delayed(id: Text)

type Running { failures: Size, answer: List<u8> = [] }

pub type Checker {
  options: Options,
  queue: CheckQueue = CheckQueue(),
  are_ranks_stale: Bool = false,
  running: Map<Text, Running> = Map(),
  processes: children.Children<Text> = children.Children<Text>.new(system.no_limit),
  was_last_start_a_retry: Bool = false,
  is_winding_up: Bool = false,
}

pub fn Checker.new(take options: Options) -> Checker { Checker { options } }

pub fn Checker.add(edit self, id: Str, desk: Desk, rules: Rules) {
  @queue.add(id, rank_of(desk, rules, id))
}

fn rank_of(desk: Desk, rules: Rules, id: Str) -> List<Int> {
  (number, amendment) = desk.pending(id)
  rules.rank(number, amendment)
}

// An adoption moves words, and so changes ranks. In a flood they're slow to work out, so that's
// left until a check can start.
pub fn Checker.note_adoption(edit self) { @are_ranks_stale = true }

pub fn Checker.wind_up(edit self) { @is_winding_up = true }

pub fn Checker.is_idle(self) -> Bool { @running.is_empty() and @queue.is_empty() }

// Stops the checks that a vote or a clerk has made pointless, and starts as many as there's room
// for.
pub fn Checker.keep_up_with(edit self, desk: Desk, rules: Rules) {
  for id, _ in @running {
    if not desk.awaits_check(id) { @processes.stop(id) }
  }

  loop {
    @queue.drop_unwanted(id => desk.awaits_check(id))
    if @running.size >= @options.jobs { return }

    if @are_ranks_stale {
      @queue.rerank(id => if desk.awaits_check(id) { rank_of(desk, rules, id) } else { none })
      @are_ranks_stale = false
    }

    attempt = @queue.next(Clock.monotonic(), @prefers_retry()) else return
    @start(attempt, request_for(desk, attempt.id))
  }
}

// Retries may hang again, so they leave half of the jobs to fresh checks. A single job can't be
// halved, so the two take turns in it.
fn Checker.prefers_retry(self) -> Bool {
  if @options.jobs == 1 { return not @was_last_start_a_retry }
  @running.count((_, check) => check.failures > 0) < @options.jobs / 2
}

fn request_for(desk: Desk, id: Str) -> Request {
  (number, amendment) = desk.pending(id)
  text = desk.passages[number].text
  Request {
    id,
    sponsor: amendment.sponsor,
    passage: number,
    strike: amendment.struck_text(),
    insert: wording.join(amendment.change.words),
    current: wording.join(text),
    proposed: amendment.proposed_text(text),
  }
}

fn Checker.start(edit self, attempt: Attempt, request: Request) {
  how = exec.Start {
    input: :pipe,
    output: :pipe,
    error: :inherit,
    group: :new_group,  // Stopping a script also stops what it has started.
    input_permit: exec.any_input(),
  }

  started = exec.start("{@options.program.setting()}", how)
  if not @processes.add(attempt.id, started, @options.timeout) {
    panic("a check runs once at a time")
  }

  @running[attempt.id] = Running { failures: attempt.failures }
  @was_last_start_a_retry = attempt.failures > 0

  // If the checker didn't start, this is refused, and its `exited` event says why.
  _ = @processes.send(attempt.id, json.encode(request) + "\n")
  @processes.close(attempt.id)
}

// When a retry could start, if there's room for one.
pub fn Checker.next_start_at(self) -> MonotonicTime? {
  if @running.size < @options.jobs { @queue.next_retry_at() } else { none }
}

// Waits until a running check has something to report. Canceling it loses nothing.
pub fn Checker.wait(edit self) {
  if @running.is_empty() { _ = tasks.sleep(forever) } else { @processes.wait() }
}

// Returns what has come of the checks that have ended, and that the desk is still waiting for.
pub fn Checker.collect(edit self, desk: Desk) -> List<News> {
  var news = List<News>()
  while @processes.next() is some(event) {
    match event {
      :output(id, bytes) => {
        @running[id].answer.extend(bytes)
        if @running[id].answer.size > max_answer_bytes { @processes.stop(id) }
      }
      :exited(id, result) => {
        ended = @running.swap_remove(id) else panic("each process is in `running`")
        if desk.awaits_check(id) and @conclude(id, ended, result.status) is some(item) {
          news.push(item)
        }
      }
      :error(_, _) | :writable(_) => {}
    }
  }

  news
}

fn Checker.conclude(edit self, id: Str, ended: Running, status: exec.ExitStatus) -> News? {
  if verdict_of(id, status, ended.answer) is some(check) { return :verdict(check) }

  Log.line("the check of {id} gave no verdict: {describe(status, ended.answer)}")
  failures = ended.failures + 1
  if not @is_winding_up or failures < tries_before_giving_up {
    @queue.retry(Attempt { id, failures }, Clock.monotonic())
  }

  if failures == 1 { :delayed(id) } else { none }
}

// A checker answers "passed", "failed" or "failed: " and a reason.
fn verdict_of(id: Str, status: exec.ExitStatus, answer: [u8]) -> Check? {
  // A checker that crashes, hangs or is stopped neither passes an amendment nor fails it.
  claim if result is some(check) { status is :exited(0) and check.amendment == id }

  if status is not :exited(0) or answer.size > max_answer_bytes { return none }
  text = answer.trim().utf8_lossy()
  if text == "passed" { return Check { amendment: id, result: :passed } }
  if text == "failed" { return Check { amendment: id, result: :failed } }
  Check { amendment: id, result: :failed, reason: (try text.strip_prefix("failed:")).trim() }
}

fn describe(status: exec.ExitStatus, answer: [u8]) -> LogLine {
  if answer.size > max_answer_bytes { return "the checker printed too much" }
  match status {
    :exited(0) => "the checker's answer was neither passed nor failed"
    :exited(code) => "the checker exited with {code}"
    :killed(signal) => "the checker was killed by signal {signal}"
    :timed_out => "the checker took too long"
    :not_runnable => "the checker can't be run"
    :failed(reason) => "the checker didn't start: {reason}"
    :needs_terminal | :too_large | :canceled => "the checker was stopped"
  }
}

expect verdict_of("A", :exited(0), "passed\n")?.result == :passed
expect verdict_of("A", :exited(0), "failed\n") == Check { amendment: "A", result: :failed }
expect verdict_of("A", :exited(0), "failed: no verb\n")?.reason == "no verb"
expect verdict_of("A", :exited(0), each("", "passed, mostly", "failedd")) is none
