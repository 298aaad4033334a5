import server/scenarios { start_command, wait }
import ./chamber { Rules }
import ./debate { with_debate }
import ./helpers { check, cutoff, filing, keep, keep_whole, vote }
import ./machine {
  Breakage, allow_to_file_late, command, first_passage_in, latest_list, list_in, notices_in,
  reports_in, send, with_desk,
}
import ./passages { Stage }
import ./reports { BillPassage, ListedVote }

with scenarios

fn just_listed(now: MonotonicTime) -> Schedule {
  var schedule = Schedule(now)
  schedule.note_list(started_at: now, ended_at: now)
  schedule
}

// The schedule by itself

test "the first list is due at once, and no other is until something happens" {
  now = Clock.monotonic()
  expect Schedule(now).is_due(now) and not just_listed(now).is_due(now + 24h)
}

test "a filing or a verdict waits for the pace, counted from the end of the last list" {
  now = Clock.monotonic()
  var schedule = Schedule(now)
  schedule.note_list(started_at: now, ended_at: now + 100ms)
  schedule.note_event(each(filing("A", "thirty"), check("A")))
  expect not schedule.is_due(now + 599ms) and schedule.is_due(now + 600ms)
  expect schedule.last_took == 100ms
}

test "a vote, a cutoff or a keep doesn't wait, whatever comes before it or after" {
  now = Clock.monotonic()
  var schedule = just_listed(now)
  for event in [check("B"), each(vote("A"), cutoff(1), keep("thirty")), check("C")] {
    schedule.note_event(event)
  }

  expect schedule.is_due(now)
}

// When main issues the list and the bill

test "the list and the bill are reissued as the debate goes on, and at once after a vote" {
  with_desk(() => {
    desk = start_command(command)
    send(desk, [filing("A", "thirty", "ten"), filing("B", "thirty days"), check("A"), check("B")])
    expect list_in(desk.stdout()) == "A B"
    send(desk, [cutoff(1)], then_wait: 100ms)
    expect first_passage_in(desk.stdout()).stage == :closing
    send(desk, [vote("A")], then_wait: 100ms)
    expect list_in(desk.stdout()) == "" and notices_in(desk.stdout()).ends_with("A adopted, B fell")
    expect first_passage_in(desk.stdout()) == BillPassage {
      number: 1,
      stage: :closed,
      version: 1,
      text: "The Minister shall answer within ten days.",
    }

    desk.close_input()
    expect desk.wait_for_exit(1s) == 0
  })
}

test "a cutoff, a vote or a keep doesn't wait for the pace" {
  (event, stage, list) = each(
    (cutoff(1), Stage.closing, "A"),
    (vote("A"), Stage.open, ""),
    (vote("A", :rejected), Stage.open, ""),
    (keep("thirty"), Stage.open, ""),
    (keep_whole(1), Stage.closed, ""),
  )

  with_desk(() => {
    desk = start_command(command)
    wait(1s)
    send(desk, [filing("A", "thirty"), check("A")], then_wait: 10ms)
    expect list_in(desk.stdout()) == "A"  // This was issued just now, so the pace is in force.

    // The filing that follows it mustn't put the issue off again.
    send(desk, [event, filing("B", "2030", passage: 2)], then_wait: 10ms)
    expect first_passage_in(desk.stdout()).stage == stage and list_in(desk.stdout()) == list
  })
}

test "in a steady flood, the list is issued twice a second" {
  with_desk(() => {
    desk = start_command(command)
    for n in 0..22 { send(desk, [filing("A{n}", "thirty")], then_wait: 100ms) }
    expect reports_in(desk.stdout()).count(report => report is :list(_)) == 5  // from 0s to 2s
  })
}

// A filing that holds a listed vote

test "a filing that holds no listed vote waits for the pace" {
  event = each(filing("B", "days"), filing("B", "This", passage: 2))
  with_desk(() => {
    desk = start_command(command)
    wait(1s)
    send(desk, [filing("A", "thirty"), check("A")], then_wait: 10ms)
    send(desk, [event], then_wait: 10ms)
    expect list_in(desk.stdout()) == "A" and latest_list(desk.stdout()).being_checked == 0
  })
}

test "a filing holds a vote at once if it ranks ahead of the group's first member, and not otherwise" {
  (word, list, being_checked) = each(("The", "", 1), ("answer", "narrow", 0))
  with_desk(() => {
    desk = start_command(command)
    wait(1s)
    group = [
      filing("wide", "shall answer within thirty", "shall answer within ten"),
      filing("narrow", "thirty", "ten"),
      check("wide"),
      check("narrow"),
    ]

    send(desk, group, then_wait: 10ms)
    send(desk, [filing("B", word)], then_wait: 10ms)
    expect list_in(desk.stdout()) == list
      and latest_list(desk.stdout()).being_checked == being_checked
  })
}

test "a late filing goes to the checker, and at once holds the vote that it outranks" {
  with_desk(() => {
    allow_to_file_late(["Government", "Government"])
    desk = start_command(command)
    wait(1s)
    send(desk, [filing("A", "thirty"), check("A"), cutoff(1)], then_wait: 10ms)
    expect list_in(desk.stdout()) == "A"
    send(desk, [filing("G", "shall", sponsor: "Government")], then_wait: 10ms)
    expect list_in(desk.stdout()) == ""
    wait(11s)
    expect list_in(desk.stdout()) == "G A" and first_passage_in(desk.stdout()).stage == :closing
  })
}

test "in any debate, the latest list has no vote that's behind a filing which has been received" (
  seed: u32,
) {
  set_time_limit(120s)
  with_debate(seed, Breakage.hangs.script, (edit debate) => {
    desk = start_command("{command} --timeout 1h")
    for _ in 0..40 {
      // Each filing comes just after a list, so the pace is in force.
      passes = debate.model.being_checked(debate.rules).map(id => check(id))
      for event in passes { _ = debate.apply(event) }
      send(desk, passes, then_wait: 510ms)

      earlier = debate.model.list(debate.rules).votes
      event = debate.invent_filing()
      _ = debate.apply(event)
      send(desk, [event], then_wait: 10ms)
      allowed = debate.model.list(Rules { ..debate.rules, list_size: 40 }).votes
      for listed in latest_list(desk.stdout()).votes {
        current = allowed.first_where(each => each.amendment == listed.amendment)
        expect current is some(it) and listed == ListedVote { ..it, rivals: listed.rivals }

        // Only its count of rivals may be waiting for the pace.
        expect allowed.has(listed) or earlier.has(listed)
      }
    }
  })
}
