import ./helpers { check, cutoff, filing, keep, vote }

fn just_listed(now: MonotonicTime) -> Schedule {
  var schedule = Schedule(now)
  schedule.note_list(started_at: now, ended_at: now)
  schedule
}

test "the first list is due at once, and no other is until something happens" {
  now = Clock.monotonic()
  expect Schedule(now).is_due(now) and not just_listed(now).is_due(now + 24h)
}

test "a filing or a verdict waits for the pace, counted from the end of the last list" {
  now = Clock.monotonic()
  var schedule = Schedule(now)
  schedule.note_list(started_at: now, ended_at: now + 100ms)
  schedule.note_event(each(filing("A", "thirty"), check("A")))
  expect not schedule.is_due(now + 599ms) and schedule.is_due(now + 600ms)
  expect schedule.last_took == 100ms
}

test "a vote, a cutoff or a keep doesn't wait, whatever comes before it or after" {
  now = Clock.monotonic()
  var schedule = just_listed(now)
  for event in [check("B"), each(vote("A"), cutoff(1), keep("thirty")), check("C")] {
    schedule.note_event(event)
  }

  expect schedule.is_due(now)
}
