// Which checks main starts and stops, and what it tells the checker. retries.tests has the checkers
// that break.
import exec { Script }
import server/scenarios { run_command, start_command, wait, write_file }
import ./debate { with_debate }
import ./events { Event }
import ./helpers { check, cutoff, filing, keep, vote }
import ./machine {
  Breakage, FewJobs, Requested, answering, answers_in, command, first_passage_in, latest_bill,
  latest_list, lines, list_in, notices_in, send, started_checks, with_desk,
}

with scenarios

// What a checker is asked, and how its answer is read

test "the checker is told whose amendment it is, and that sponsor hears of a delay" {
  with_desk(() => {
    Exec.register("checker", answering("maybe", after: 1s))
    event = filing("A", insert: "late", after: "in", passage: 2, sponsor: "Conti")
    result = run_command(command, input: lines([event]))
    expect Exec.stdin_of(0).trim()
      == `{"id":"A","sponsor":"Conti","passage":2,"strike":"","insert":"late","current":"This Act ends in 2030.","proposed":"This Act ends in late 2030."}`
    expect answers_in(result.stdout)
      == ["Conti: A received", "Conti: A check_delayed", "Conti: A undecided"]
  })
}

test "a checker's answer may come in pieces, and is cut short once it's over 64 KiB" {
  (size, status) = each((65_536, "failed_check"), (65_537, "check_delayed"))
  with_desk(() => {
    // One that has printed too much is stopped at once, so it doesn't get to sleep.
    reason = "x".repeat(size - "failed: ".size)
    rest = if size > 65_536 { 20s } else { 0s }
    Exec.register("checker", Script {
      steps: [:stdout("failed: "), :sleep(1s), :stdout(reason), :sleep(rest)],
    })

    desk = start_command(command)
    send(desk, [filing("A", "thirty")], then_wait: 1.5s)
    expect notices_in(desk.stdout()) == "A received, A {status}"
  })
}

test "eight checks run at once, and each may take 30s, unless the options say otherwise" {
  (options, jobs, timeout) = each(("", 8, 30s), (" --jobs 3 --timeout 5s", 3, 5s))
  with_desk(() => {
    Exec.register("checker", answering("passed", after: 24h))
    desk = start_command(command + options)
    send(desk, List.filled_by(10, n => filing("A{n}", "thirty")), then_wait: timeout - 100ms)
    expect Exec.calls.size == jobs and not desk.stdout().contains("check_delayed")
    wait(200ms)
    expect desk.stdout().count("check_delayed") == jobs
  })
}

// The order of the checks

test "checks run side by side, the most urgent first, and see the text as it stands" {
  with_desk(() => {
    desk = start_command("{command} --jobs 2")
    send(desk, [
      filing("year", "2030", passage: 2),
      filing("weeks", "days", "weeks"),
      filing("ten", "thirty", "ten"),
      filing("may", "shall", "may"),
    ])
    send(desk, [check("may"), vote("may")], then_wait: 11s)
    expect notices_in(desk.stdout()).ends_with("may adopted, ten passed_check, weeks passed_check")
    expect started_checks().map(request => request.id) == ["may", "ten", "ten", "weeks", "year"]
    expect Exec.stdin_of(3).trim()
      == `{"id":"weeks","sponsor":"Rossi","passage":1,"strike":"days","insert":"weeks","current":"The Minister may answer within thirty days.","proposed":"The Minister may answer within thirty weeks."}`
  })
}

test "checks still start in the chamber's order after an adoption has moved the words" {
  with_desk(() => {
    desk = start_command("{command} --jobs 1")
    send(desk, [filing("long", "Minister", "Secretary of State for Justice"), filing("B", "days")])
    send(desk, [check("long"), vote("long"), filing("A", "answer")], then_wait: 11s)
    expect list_in(desk.stdout()) == "A"
  })
}

test "in any debate, a free job goes to the check that the chamber's rules now put first" (
  seed: u32,
  jobs: FewJobs,
) {
  set_time_limit(120s)
  with_debate(seed, Breakage.hangs.script, (edit debate) => {
    desk = start_command("{command} --jobs {jobs} --timeout 1h")
    var started = List<Text>(), running = List<Text>()
    for _ in 0..30 {
      var events = List<Event>()
      for _ in 0..5 {
        event = debate.invent_event()
        was = copy debate.model
        _ = debate.apply(event)
        running.retain(id => debate.model.text_under(id) == was.text_under(id))
        events.push(event)
      }

      send(desk, events)
      being_checked = debate.model.being_checked(debate.rules)
      running.retain(id => being_checked.has(id))
      waiting = being_checked.filter(id => not running.has(id))
      for id in waiting.first_items(jobs - running.size) {
        started.push(id)
        running.push(id)
      }

      expect started_checks().map(request => request.id) == started
    }
  })
}

// What waits for a check

test "a passage stays unclosed while a timely amendment is being checked" {
  with_desk(() => {
    Exec.register("checker", answering("failed: it has no verb", after: 10s))
    desk = start_command(command)
    send(
      desk,
      [filing("timely", "shall answer"), cutoff(1), filing("late", "thirty")],
      then_wait: 9s,
    )
    expect first_passage_in(desk.stdout()).stage == :closing
    wait(2s)
    expect first_passage_in(desk.stdout()).stage == :closed
    expect notices_in(desk.stdout()) == "timely received, late refused, timely failed_check"
    expect desk.stdout().contains(`"reason":"it has no verb"`)
  })
}

test "a vote is held while an amendment that ranks ahead of it is being checked" {
  with_desk(() => {
    write_file("rules.json", `{"list_size":2,"order":[{"sponsor":["Government"]}]}`)
    desk = start_command(command)
    send(desk, [
      filing("ten", "thirty", "ten"),
      filing("sixty", "thirty", "sixty", sponsor: "Government"),
      check("ten"),
    ])
    expect list_in(desk.stdout()) == ""
    wait(10s)
    expect list_in(desk.stdout()) == "sixty ten"
  })
}

// When a check is stopped

test "an amendment that falls during its check is never listed" {
  with_desk(() => {
    desk = start_command("{command} --jobs 2")
    send(desk, [
      filing("A", "thirty", "ten"),
      check("A"),
      filing("B", "thirty"),
      filing("C", "thirty", "six"),
      filing("D", "thirty", "two"),
    ])
    send(desk, [vote("A")])
    desk.close_input()
    expect desk.wait_for_exit(1s) == 0  // The two checks were stopped, and the third never started.
    expect Exec.calls.size == 2 and list_in(desk.stdout()) == ""
    expect notices_in(desk.stdout()).ends_with("A adopted, B fell, C fell, D fell")
  })
}

test "a keep stops the checks of what it precludes, and starts none for the rest" {
  with_desk(() => {
    desk = start_command("{command} --jobs 1")
    send(desk, [filing("A", "thirty"), filing("B", "days"), filing("C", "shall"), check("C")])
    send(desk, [keep("thirty days")])
    desk.close_input()
    expect desk.wait_for_exit(1s) == 0
    expect Exec.calls.size == 1 and list_in(desk.stdout()) == "C"
    expect notices_in(desk.stdout()).ends_with("A precluded, B precluded, C undecided")
  })
}

test "a filing under another sponsor's id neither repeats nor stops the first one's check" {
  with_desk(() => {
    desk = start_command(command)
    send(desk, [filing("A", "thirty"), filing("A", "days", sponsor: "Conti")])
    send(desk, [filing("A", "shall", sponsor: "Conti")], then_wait: 10s)
    expect answers_in(desk.stdout())
      == ["Rossi: A received", "Conti: A refused", "Conti: A refused", "Rossi: A passed_check"]
    expect Exec.calls.size == 1 and latest_list(desk.stdout()).votes[0].strike == "thirty"
  })
}

// Checking again after an adoption

test "an amendment is checked again once an adoption has changed its passage" {
  with_desk(() => {
    desk = start_command(command)
    send(desk, [
      filing("A", insert: "working", after: "thirty"),
      filing("B", "days", "working hours"),
      check("A"),
      check("B"),
    ])

    Exec.register("checker", answering("failed: a word would be doubled", after: 10s))
    send(desk, [vote("B")])
    expect list_in(desk.stdout()) == "" and notices_in(desk.stdout()).ends_with("B adopted")
    wait(10s)
    expect notices_in(desk.stdout()).ends_with("B adopted, A failed_check")
    expect Exec.stdin_of(Exec.calls.size - 1).contains("thirty working working hours")
  })
}

test "after an adoption, a check that was running or waiting for a retry starts afresh, and once" {
  script = each(answering("failed", after: 25s), Breakage.crashes.script)
  with_desk(() => {
    Exec.register("checker", script)
    desk = start_command(command)
    send(desk, [filing("A", "thirty"), filing("B", "shall", "may"), check("B")], then_wait: 20s)
    earlier_tries = Exec.calls.size

    Exec.register("checker", answering("passed", after: 15s))
    send(desk, [vote("B")], then_wait: 15.1s)
    expect notices_in(desk.stdout()).ends_with("B adopted, A passed_check")
    wait(1m)
    expect started_checks()[earlier_tries..]
      == [Requested { id: "A", proposed: "The Minister may answer within days." }]
  })
}

test "in any debate, a checker has had time to read each listed text, and all are checked in the end" (
  seed: u32,
  jobs: FewJobs,
) {
  set_time_limit(120s)

  // A check takes two rounds exactly, so some end just as a vote comes in.
  with_debate(seed, answering("passed", after: 2s), (edit debate) => {
    desk = start_command("{command} --jobs {jobs}")
    wait(1s)
    for _ in 0..25 {
      var events = List.filled_by(2, _ => debate.invent_filing())
      for event in events { _ = debate.apply(event) }
      if debate.rng.below(2) == 0
          and debate.rng.choice(latest_list(desk.stdout()).votes) is some(listed) {
        version = latest_bill(desk.stdout()).passages
          .first_where(each => each.number == listed.passage)?.version
        for event in [check(listed.amendment, version: version), vote(listed.amendment)] {
          _ = debate.apply(event)
        }

        events.push(vote(listed.amendment))
      }

      asked_earlier = started_checks()
      send(desk, events)
      for listed in latest_list(desk.stdout()).votes {
        for id in [listed.amendment] + listed.identical {
          expect asked_earlier.has(Requested { id, proposed: listed.proposed })
        }
      }
    }

    wait(2m)
    expect latest_list(desk.stdout()).being_checked == 0
  })
}
