// Decides which drafting check to start next.

const first_pause = 1s
const longest_pause = 30s

// A check to run, and how many times it has ended without a verdict.
pub data Attempt { id: Text, failures: Size = 0 }

data Fresh { id: Text, rank: List<Int> }
data Retry { attempt: Attempt, due: MonotonicTime }

fn is_ranked_first(a: Fresh, b: Fresh) -> Bool { a.rank < b.rank }
fn is_due_first(a: Retry, b: Retry) -> Bool { a.due < b.due }

pub type CheckQueue { fresh: Heap<Fresh> = Heap(), retries: Heap<Retry> = Heap() }

pub fn CheckQueue.new() -> CheckQueue { CheckQueue {} }

pub fn CheckQueue.is_empty(self) -> Bool { @fresh.is_empty() and @retries.is_empty() }

// Checks go by rank, so that a flood of later business doesn't hold up the next vote.
pub fn CheckQueue.add(edit self, id: Str, take rank: List<Int>) {
  @fresh.push(Fresh { id, rank }, is_ranked_first)
}

// Drops every other check, wherever it is in the queue.
pub fn CheckQueue.retain(edit self, is_kept: fn(Str) -> Bool) {
  @fresh.retain(each => is_kept(each.id), is_ranked_first)
  @retries.retain(each => is_kept(each.attempt.id), is_due_first)
}

pub fn CheckQueue.retry(edit self, take attempt: Attempt, now: MonotonicTime) {
  var pause = first_pause
  for _ in 1..attempt.failures { pause = min(pause * 2, longest_pause) }
  @retries.push(Retry { attempt, due: now + pause }, is_due_first)
}

pub fn CheckQueue.next_retry_at(self) -> MonotonicTime? { @retries.peek()?.due }

// Drops the checks at the front that are no longer wanted. Others go when they get there.
pub fn CheckQueue.drop_unwanted(edit self, is_wanted: fn(Str) -> Bool) {
  while @fresh.peek() is some(top) and not is_wanted(top.id) { @fresh.pop(is_ranked_first) }
  while @retries.peek() is some(top) and not is_wanted(top.attempt.id) {
    @retries.pop(is_due_first)
  }
}

// Returns a retry that's due or a fresh check. If there are both, the caller chooses.
pub fn CheckQueue.next(edit self, now: MonotonicTime, prefers_retry: Bool) -> Attempt? {
  is_retry_due = @next_retry_at() is some(due) and due <= now
  if is_retry_due and (prefers_retry or @fresh.is_empty()) {
    return @retries.pop(is_due_first)?.attempt
  }

  Attempt { id: (try @fresh.pop(is_ranked_first)).id }
}
