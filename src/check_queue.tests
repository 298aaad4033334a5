test "fresh checks start by rank, apart from those that are no longer wanted" {
  var queue = CheckQueue()
  for (id, rank) in [("third", 3), ("gone", 0), ("first", 1)] { queue.add(id, [rank]) }
  queue.drop_unwanted(id => id != "gone")
  now = Clock.monotonic()
  expect queue.next(now, true)?.id == "first" and queue.next(now, true)?.id == "third"
  expect queue.next(now, true) is none and queue.is_empty()
}

test "the pause before a retry doubles, up to half a minute" {
  (failures, pause) = each((1, 1s), (2, 2s), (5, 16s), (6, 30s), (500, 30s))
  var queue = CheckQueue()
  now = Clock.monotonic()
  queue.retry(Attempt { id: "A", failures }, now)
  expect queue.next(now + pause - 1ms, true) is none
  expect queue.next(now + pause, false) == Attempt { id: "A", failures }
}

test "the caller chooses between a fresh check and a retry that's due" (prefers_retry: Bool) {
  var queue = CheckQueue()
  now = Clock.monotonic()
  queue.add("fresh", [])
  queue.retry(Attempt { id: "retry", failures: 1 }, now)
  expect queue.next(now + 1s, prefers_retry)?.id == if prefers_retry { "retry" } else { "fresh" }
}

test "the retry that's due first starts first" {
  var queue = CheckQueue()
  now = Clock.monotonic()
  for (id, failures) in [("late", 5), ("soon", 1)] { queue.retry(Attempt { id, failures }, now) }
  expect queue.next_retry_at() == now + 1s and queue.next(now + 1s, true)?.id == "soon"
}
