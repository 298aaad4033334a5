// These tests run the real main on a simulated machine.
import exec { Script }
import json { Json }
import server/scenarios { CommandResult, HostProcess, run_command, start_command, wait, write_file }
import ./chamber { Rules }
import ./debate { with_debate }
import ./events { Event }
import ./helpers { bill_text, check, cutoff, filing, keep, keep_whole, vote }
import ./machine {
  Breakage, FewJobs, Requested, allow_to_file_late, answering, answers_in, command,
  first_passage_in, journaled, latest_bill, latest_list, lines, list_in, notices_in, reports_in,
  send, started_checks, undecided_in, with_desk,
}
import ./passages { Stage }
import ./reports { Bill, BillPassage, ListedVote, Report, VotingList }

with scenarios

test "the reports, word for word" {
  with_desk(() => {
    input = """
      \{"type":"amendment","id":"A","sponsor":"Rossi","passage":2,"strike":"2030","insert":"2040"}
      \{"type":"amendment","id":"B","sponsor":"Conti","passage":2,"strike":"2029"}

      \{"type":"check","amendment":"A","result":"passed"}
      """
    expect run_command(command, input: input).stdout.lines() == [
      `{"type":"bill","passages":[{"number":1,"stage":"open","version":0,"text":"The Minister shall answer within thirty days."},{"number":2,"stage":"open","version":0,"text":"This Act ends in 2030."}]}`,
      `{"type":"list","being_checked":0,"waiting_for":[],"votes":[]}`,
      `{"type":"notice","sponsor":"Rossi","amendment":"A","status":"received"}`,
      `{"type":"notice","sponsor":"Conti","amendment":"B","status":"refused","reason":"the quoted words aren't in the passage as it stands"}`,
      `{"type":"notice","sponsor":"Rossi","amendment":"A","status":"passed_check"}`,
      `{"type":"list","being_checked":0,"waiting_for":[],"votes":[{"amendment":"A","sponsor":"Rossi","identical":[],"passage":2,"strike":"2030","insert":"2040","proposed":"This Act ends in 2040.","rivals":0}]}`,
      `{"type":"notice","sponsor":"Rossi","amendment":"A","status":"undecided"}`,
    ]
  })
}

test "the list and the bill are reissued as the debate goes on, and at once after a vote" {
  with_desk(() => {
    desk = start_command(command)
    send(desk, [filing("A", "thirty", "ten"), filing("B", "thirty days"), check("A"), check("B")])
    expect list_in(desk.stdout()) == "A B"
    send(desk, [cutoff(1)], then_wait: 100ms)
    expect first_passage_in(desk.stdout()).stage == :closing
    send(desk, [vote("A")], then_wait: 100ms)
    expect list_in(desk.stdout()) == "" and notices_in(desk.stdout()).ends_with("A adopted, B fell")
    expect first_passage_in(desk.stdout()) == BillPassage {
      number: 1,
      stage: :closed,
      version: 1,
      text: "The Minister shall answer within ten days.",
    }

    desk.close_input()
    expect desk.wait_for_exit(1s) == 0
  })
}

test "a cutoff, a vote or a keep doesn't wait for the pace" {
  (event, stage, list) = each(
    (cutoff(1), Stage.closing, "A"),
    (vote("A"), Stage.open, ""),
    (vote("A", :rejected), Stage.open, ""),
    (keep("thirty"), Stage.open, ""),
    (keep_whole(1), Stage.closed, ""),
  )

  with_desk(() => {
    desk = start_command(command)
    wait(1s)
    send(desk, [filing("A", "thirty"), check("A")], then_wait: 10ms)
    expect list_in(desk.stdout()) == "A"  // This was issued just now, so the pace is in force.

    // The filing that follows it mustn't put the issue off again.
    send(desk, [event, filing("B", "2030", passage: 2)], then_wait: 10ms)
    expect first_passage_in(desk.stdout()).stage == stage and list_in(desk.stdout()) == list
  })
}

test "in a steady flood, the list is issued twice a second" {
  with_desk(() => {
    desk = start_command(command)
    for n in 0..22 { send(desk, [filing("A{n}", "thirty")], then_wait: 100ms) }
    expect reports_in(desk.stdout()).count(report => report is :list(_)) == 5  // from 0s to 2s
  })
}

test "a bad line is reported with its number, and the desk carries on" {
  bad = each(
    "nonsense",
    `{"type":"vote","amendment":"A","result":"adopted"}`,
    `{"type":"amendment","id":" ","sponsor":"Rossi","passage":1,"strike":"shall"}`,
    `{"type":"amendment","id":"B","sponsor":"Rossi","passage":1,"strike":"shall","insret":"may"}`,
    `{"type":"amendment","id":"B","sponsor":"Rossi","passage":1,"strike":"shall","version":-1}`,
    `{"type":"amendment","id":"B","sponsor":"Rossi","passage":1,"strike":"shall","version":0.5}`,
    `{"type":"keep","passage":1}`,
    `{"type":"keep","passage":1,"whole":false}`,
    `{"type":"keep","passage":1,"words":" ","after":"shall"}`,
    `{"type":"keep","passage":1,"whole":true,"words":"thirty"}`,
    `{"type":"keep","passage":1,"whole":true,"after":"thirty"}`,
    `{"type":"keep","passage":1,"whole":true,"before":"thirty"}`,
  )

  with_desk(() => {
    result = run_command(command, input: "\n{bad}\n" + lines([filing("A", "thirty")]))
    expect result.exit_code == 1
      and result.stderr == "flood-desk: 1 line of input couldn't be used\n"
    expect reports_in(result.stdout).any(report => report is :bad_line(it) and it.line == 2)
    expect notices_in(result.stdout).starts_with("A received")
  })
}

test "a refused event is reported with the reason" {
  with_desk(() => {
    input = lines([filing("A", "thirty", passage: 3), vote("A"), cutoff(3)])
    expect run_command(command, input: input).stdout.lines()[2..] == [
      `{"type":"notice","sponsor":"Rossi","amendment":"A","status":"refused","reason":"the bill has no such passage"}`,
      `{"type":"bad_line","line":2,"reason":"that amendment is no longer pending"}`,
      `{"type":"bad_line","line":3,"reason":"the bill has no such passage"}`,
    ]
  })
}

test "a line may be blank, end in CR LF, be very long or come in pieces" {
  with_desk(() => {
    long = "word ".repeat(20_000).trim()
    input = " \t\n" + lines([filing("A", "thirty", long), check("A")]).replace("\n", "\r\n")
    desk = start_command(command)
    for piece in [input[..20], input[20..]] {
      desk.type_text(piece)
      wait(1s)
    }

    expect answers_in(desk.stdout()) == ["Rossi: A received", "Rossi: A passed_check"]
    expect latest_list(desk.stdout()).votes[0].insert == long
  })
}

test "an option that's out of range, or a rule that it doesn't know, stops it from starting" {
  with_desk(() => {
    expect run_command("{command} {each("--jobs 0", "--timeout 0s")}").exit_code == 2
    write_file("rules.json", `{"list_size":1,"order":[],"ordre":["passage"]}`)
    expect run_command(command).exit_code == 2
  })
}

test "a bad bill or bad rules stop it from starting" {
  with_desk(() => {
    write_file("rules.json", `{"list_size":0,"order":[]}`)
    result = run_command(command)
    expect result.exit_code == 2 and result.stderr.starts_with("flood-desk: can't read the rules")

    write_file("bill.txt", "1. One\n1. Two")
    expect run_command(command) == CommandResult {
      exit_code: 2,
      stderr: "flood-desk: can't read the bill: line 2 repeats a passage's number\n",
    }
  })
}

test "it stops if nobody can read its reports" {
  with_desk(() => {
    desk = start_command(command)
    desk.close_output()
    send(desk, [filing("A", "thirty")])
    expect desk.wait_for_exit(1s) == 3
  })
}

test "checks run side by side, the most urgent first, and see the text as it stands" {
  with_desk(() => {
    desk = start_command("{command} --jobs 2")
    send(desk, [
      filing("year", "2030", passage: 2),
      filing("weeks", "days", "weeks"),
      filing("ten", "thirty", "ten"),
      filing("may", "shall", "may"),
    ])
    send(desk, [check("may"), vote("may")], then_wait: 11s)
    expect notices_in(desk.stdout()).ends_with("may adopted, ten passed_check, weeks passed_check")
    expect started_checks().map(request => request.id) == ["may", "ten", "ten", "weeks", "year"]
    expect Exec.stdin_of(3).trim()
      == `{"id":"weeks","sponsor":"Rossi","passage":1,"strike":"days","insert":"weeks","current":"The Minister may answer within thirty days.","proposed":"The Minister may answer within thirty weeks."}`
  })
}

test "eight checks run at once, and each may take 30s, unless the options say otherwise" {
  (options, jobs, timeout) = each(("", 8, 30s), (" --jobs 3 --timeout 5s", 3, 5s))
  with_desk(() => {
    Exec.register("checker", answering("passed", after: 24h))
    desk = start_command(command + options)
    send(desk, List.filled_by(10, n => filing("A{n}", "thirty")), then_wait: timeout - 100ms)
    expect Exec.calls.size == jobs and not desk.stdout().contains("check_delayed")
    wait(200ms)
    expect desk.stdout().count("check_delayed") == jobs
  })
}

test "the checker is told whose amendment it is, and that sponsor hears of a delay" {
  with_desk(() => {
    Exec.register("checker", answering("maybe", after: 1s))
    event = filing("A", insert: "late", after: "in", passage: 2, sponsor: "Conti")
    result = run_command(command, input: lines([event]))
    expect Exec.stdin_of(0).trim()
      == `{"id":"A","sponsor":"Conti","passage":2,"strike":"","insert":"late","current":"This Act ends in 2030.","proposed":"This Act ends in late 2030."}`
    expect answers_in(result.stdout)
      == ["Conti: A received", "Conti: A check_delayed", "Conti: A undecided"]
  })
}

test "a checker's answer may come in pieces, and is cut short once it's over 64 KiB" {
  (size, status) = each((65_536, "failed_check"), (65_537, "check_delayed"))
  with_desk(() => {
    // One that has printed too much is stopped at once, so it doesn't get to sleep.
    reason = "x".repeat(size - "failed: ".size)
    rest = if size > 65_536 { 20s } else { 0s }
    Exec.register("checker", Script {
      steps: [:stdout("failed: "), :sleep(1s), :stdout(reason), :sleep(rest)],
    })

    desk = start_command(command)
    send(desk, [filing("A", "thirty")], then_wait: 1.5s)
    expect notices_in(desk.stdout()) == "A received, A {status}"
  })
}

test "a passage stays unclosed while a timely amendment is being checked" {
  with_desk(() => {
    Exec.register("checker", answering("failed: it has no verb", after: 10s))
    desk = start_command(command)
    send(
      desk,
      [filing("timely", "shall answer"), cutoff(1), filing("late", "thirty")],
      then_wait: 9s,
    )
    expect first_passage_in(desk.stdout()).stage == :closing
    wait(2s)
    expect first_passage_in(desk.stdout()).stage == :closed
    expect notices_in(desk.stdout()) == "timely received, late refused, timely failed_check"
    expect desk.stdout().contains(`"reason":"it has no verb"`)
  })
}

test "an amendment that falls during its check is never listed" {
  with_desk(() => {
    desk = start_command("{command} --jobs 2")
    send(desk, [
      filing("A", "thirty", "ten"),
      check("A"),
      filing("B", "thirty"),
      filing("C", "thirty", "six"),
      filing("D", "thirty", "two"),
    ])
    send(desk, [vote("A")])
    desk.close_input()
    expect desk.wait_for_exit(1s) == 0  // The two checks were stopped, and the third never started.
    expect Exec.calls.size == 2 and list_in(desk.stdout()) == ""
    expect notices_in(desk.stdout()).ends_with("A adopted, B fell, C fell, D fell")
  })
}

test "a keep stops the checks of what it precludes, and starts none for the rest" {
  with_desk(() => {
    desk = start_command("{command} --jobs 1")
    send(desk, [filing("A", "thirty"), filing("B", "days"), filing("C", "shall"), check("C")])
    send(desk, [keep("thirty days")])
    desk.close_input()
    expect desk.wait_for_exit(1s) == 0
    expect Exec.calls.size == 1 and list_in(desk.stdout()) == "C"
    expect notices_in(desk.stdout()).ends_with("A precluded, B precluded, C undecided")
  })
}

test "a filing under another sponsor's id neither repeats nor stops the first one's check" {
  with_desk(() => {
    desk = start_command(command)
    send(desk, [filing("A", "thirty"), filing("A", "days", sponsor: "Conti")])
    send(desk, [filing("A", "shall", sponsor: "Conti")], then_wait: 10s)
    expect answers_in(desk.stdout())
      == ["Rossi: A received", "Conti: A refused", "Conti: A refused", "Rossi: A passed_check"]
    expect Exec.calls.size == 1 and latest_list(desk.stdout()).votes[0].strike == "thirty"
  })
}

test "a broken checker delays an amendment until it's mended" {
  breakage = each(Breakage.all)
  with_desk(() => {
    Exec.register("checker", breakage.script)
    desk = start_command(command)
    send(desk, [filing("A", "thirty"), cutoff(1)], then_wait: 10m)
    expect first_passage_in(desk.stdout()).stage == :closing and list_in(desk.stdout()) == ""

    Exec.register("checker", answering("passed", after: 1s))
    wait(2m)
    expect notices_in(desk.stdout()) == "A received, A check_delayed, A passed_check"
    expect list_in(desk.stdout()) == "A"
  })
}

test "a check that's waiting for a retry is dropped when its amendment is settled" {
  (input, ending) = each(
    (lines([check("A", :failed)]), "A failed_check"),
    (lines([filing("B", "thirty days"), check("B"), vote("B")]), "A fell"),
    (lines([keep("thirty")]), "A precluded"),
  )

  with_desk(() => {
    Exec.register("checker", Breakage.crashes.script)
    desk = start_command(command)
    send(desk, [filing("A", "thirty")], then_wait: 500ms)
    desk.type_text(input)
    wait(1m)
    expect Exec.calls.size == 1 and notices_in(desk.stdout()).ends_with(ending)
    desk.close_input()
    expect desk.wait_for_exit(1s) == 0
  })
}

test "while fresh checks are waiting, retries get half of the jobs" {
  with_desk(() => {
    Exec.register("checker", answering("passed", after: 24h))
    desk = start_command("{command} --jobs 4")

    // Four checks time out at 30s, and four more at 60s. By then the first four are due again.
    send(desk, List.filled_by(20, n => filing("A{n}", "thirty")), then_wait: 61s)
    started = started_checks()
    expect started[8..].count(request => started[..8].has(request)) == 2 and started.size == 12
  })
}

test "once the input has ended, a broken checker gets three tries" {
  with_desk(() => {
    Exec.register("checker", Breakage.crashes.script)
    result = run_command(command, input: lines([filing("A", "thirty"), cutoff(1)]))
    expect result.exit_code == 1 and result.stderr.ends_with("1 amendment couldn't be checked\n")
    expect Exec.calls.size == 3 and first_passage_in(result.stdout).stage == :closing
  })
}

test "a retry that's waiting when the input ends is still made, however many came before it" {
  (answer, exit_code) = each(("passed", 0), ("maybe", 1))
  with_desk(() => {
    Exec.register("checker", Breakage.crashes.script)
    desk = start_command(command)
    send(desk, [filing("A", "thirty")], then_wait: 4s)
    expect Exec.calls.size == 3

    Exec.register("checker", answering(answer, after: 1s))
    desk.close_input()
    expect desk.wait_for_exit(1m) == exit_code and Exec.calls.size == 4
  })
}

test "a new run carries on from the journal, and repeats the checks that were cut short" {
  with_desk(() => {
    first = start_command(journaled)
    send(first, [filing("A", "thirty", "ten"), check("A"), vote("A"), filing("B", "days", "weeks")])
    send(first, [filing("C", "shall"), check("C"), cutoff(1)])
    first.signal(:kill)
    wait(1s)

    second = run_command(journaled, input: lines([filing("D", "answer")]))
    expect notices_in(second.stdout)
      == "C received, C passed_check, D refused, B passed_check, B undecided, C undecided"
    expect list_in(second.stdout) == "C B"
    expect first_passage_in(second.stdout) == first_passage_in(first.stdout())

    third = run_command(journaled)
    expect notices_in(third.stdout) == "B undecided, C undecided" and list_in(third.stdout) == "C B"
  })
}

test "an amendment that has ended stays ended after a restart, however it ended" {
  ending: List<Event> = each(
    [filing("A", "forty")],
    [cutoff(1), filing("A", "thirty")],
    [filing("A", "thirty"), check("A", :failed)],
    [filing("A", "thirty"), check("A"), vote("A", :rejected)],
    [filing("A", "thirty"), check("A"), vote("A")],
    [filing("A", "thirty"), filing("B", "thirty"), check("B"), vote("B", :rejected)],
    [filing("A", "thirty"), filing("B", "thirty days"), check("B"), vote("B")],
    [filing("A", "thirty"), keep("thirty")],
    [keep("thirty"), filing("A", "thirty")],
    [filing("A", "thirty"), check("A"), keep_whole(1)],
  )

  with_desk(() => {
    first = run_command(journaled, input: lines(ending))
    second = run_command(journaled, input: lines([filing("A", "2030", passage: 2), vote("A")]))
    expect notices_in(second.stdout) == "" and list_in(second.stdout) == ""
    expect first_passage_in(second.stdout) == first_passage_in(first.stdout)
    expect second.stderr == "flood-desk: 2 lines of input couldn't be used\n"
  })
}

test "a checker's verdict is saved, and isn't asked for again" {
  (answer, list, notices) = each(("passed", "A", "A undecided"), ("failed", "", ""))
  with_desk(() => {
    Exec.register("checker", answering(answer, after: 1s))
    _ = run_command(journaled, input: lines([filing("A", "thirty")]))
    second = run_command(journaled)
    expect Exec.calls.size == 1
      and notices_in(second.stdout) == notices
      and list_in(second.stdout) == list
  })
}

test "a journal is for one bill, and one desk at a time" {
  with_desk(() => {
    first = start_command(journaled)
    send(first, [filing("A", "thirty")])
    expect run_command(journaled).exit_code == 2
    first.close_input()
    expect first.wait_for_exit(1m) == 0

    write_file("bill.txt", each(bill_text.replace("Minister", "Board"), bill_text + "\n"))
    expect run_command(journaled) == CommandResult {
      exit_code: 2,
      stderr: "flood-desk: can't use the journal: it was started with a different bill\n",
    }

    write_file("bill.txt", bill_text)
    expect list_in(run_command(journaled).stdout) == "A"
  })
}

test "whatever fails, no notice is lost or taken back, and no amendment is applied twice" {
  with_desk(() => {
    input = lines([
      filing("A", insert: "working", after: "thirty"),
      filing("B", "thirty days"),
      filing("C", "shall", "may"),
      check("A"),
      vote("A"),
      cutoff(1),
    ])

    first = simulate(() => run_command(journaled, input: input))
    resumed = run_command(journaled)
    if first.stdout.contains(`"status":"adopted"`) {
      expect first_passage_in(resumed.stdout).text.contains("working")
    }

    resent = run_command(journaled, input: input)
    expect first_passage_in(resent.stdout) == BillPassage {
      number: 1,
      stage: :closing,
      version: 1,
      text: "The Minister shall answer within thirty working days.",
    }

    told = notices_in(first.stdout + resumed.stdout + resent.stdout).split_text(", ").list()
    lasting =
      told.filter(notice => notice != "C check_delayed" and not notice.ends_with("undecided"))
    expect Set.of(lasting).keys().sorted().join(", ")
      == "A adopted, A passed_check, A received, B fell, B received, C passed_check, C received"

    // What's pending after the second run depends on how much of its input the first one read.
    so_far = notices_in(first.stdout + resumed.stdout)
    pending = ["A", "B", "C"].filter(id => {
      so_far.contains("{id} received")
        and not ["adopted", "fell"].any(end => so_far.contains("{id} {end}"))
    })

    expect undecided_in(first.stdout).all(id => id == "C")
    expect undecided_in(resumed.stdout).join(" ") == pending.join(" ")
    expect undecided_in(resent.stdout) == ["C"]
  })
}

test "an amendment that one run left undecided can be adopted in a later one" {
  with_desk(() => {
    first = start_command(journaled)
    send(first, [filing("A", "thirty"), check("A")])
    first.signal(:kill)
    wait(1s)

    expect undecided_in(run_command(journaled).stdout) == ["A"]
    expect notices_in(run_command(journaled, input: lines([vote("A")])).stdout) == "A adopted"
  })
}

test "a debate matches the model through kills, restarts and changes of rules" (seed: u32) {
  set_time_limit(120s)
  with_debate(seed, Breakage.hangs.script, (edit debate) => {
    var last_notices = List<Text>()
    for _ in 0..5 {
      desk = start_command("{journaled} --jobs 2 --timeout 1h")

      // It starts by repeating the notices of the last round that it saved.
      var answers = copy last_notices
      for _ in 0..1 + debate.rng.below(8) {
        var events = List<Event>(), notices = List<Text>(), has_changed = false
        for _ in 0..debate.rng.below(8) {
          event = debate.invent_event()
          events.push(event)
          if debate.apply(event) is some(told) {
            answers += told
            notices += told
            has_changed = true
          } else {
            answers.push("bad line")
          }
        }

        if has_changed { last_notices = notices }
        send(desk, events)
        expect answers_in(desk.stdout()) == answers
        expect latest_list(desk.stdout()) == debate.model.list(debate.rules)
        expect latest_bill(desk.stdout()) == debate.model.bill()
      }

      desk.signal(:kill)
      wait(1s)
      debate.change_rules()
    }
  })
}

test "checks that keep hanging leave room for fresh ones" {
  with_desk(() => {
    Exec.register("checker", Breakage.hangs.script)
    desk = start_command("{command} --jobs 2")
    send(desk, [filing("A", "shall"), filing("B", "answer"), filing("C", "within")], then_wait: 5m)

    // The three retries rank ahead of it, but a job is freed for it within the timeout.
    send(desk, [filing("fresh", "2030", passage: 2)], then_wait: 31s)
    expect started_checks().any(request => request.id == "fresh")
  })
}

test "with one job, a check that broke once is tried again in the middle of a flood" {
  with_desk(() => {
    Exec.register("checker", Breakage.crashes.script)
    desk = start_command("{command} --jobs 1")
    send(desk, [filing("A", "thirty"), cutoff(1)], then_wait: 100ms)

    Exec.register("checker", answering("passed", after: 1s))
    send(desk, List.filled_by(100, n => filing("B{n}", "2030", passage: 2)), then_wait: 5s)
    expect list_in(desk.stdout()).starts_with("A ")
  })
}

type FewChecks = Int where 1 <= it <= 6

// Keeps every job busy for longer than a test waits, if a check takes 10s.
fn flood_for(jobs: Int) -> List<Event> {
  List.filled_by(jobs * 25, n => filing("B{n}", "2030", passage: 2))
}

test "whatever the jobs, a flood doesn't keep delayed amendments from a mended checker" (
  jobs: FewJobs,
  delayed: FewChecks,
  breakage: Breakage,
  outage_seconds: u8,
) {
  set_time_limit(120s)
  with_desk(() => {
    Exec.register("checker", breakage.script)
    desk = start_command("{command} --jobs {jobs}")
    filings = List.filled_by(delayed, n => filing("A{n}", "thirty"))
    send(desk, filings, then_wait: 100ms + 1s * outage_seconds)

    // That's time for a timeout, the longest pause, and each retry with a fresh check before it.
    Exec.register("checker", answering("passed", after: 10s))
    send(desk, flood_for(jobs), then_wait: 30s + 30s + 20s * delayed + 1s)
    notices = notices_in(desk.stdout())
    for n in 0..delayed { expect notices.contains("A{n} passed_check") }
    expect latest_list(desk.stdout()).being_checked > 0
  })
}

test "whatever the jobs, checks that keep hanging don't keep fresh ones from starting" (
  jobs: FewJobs,
  hanging_per_job: FewChecks,
) {
  set_time_limit(120s)
  with_desk(() => {
    Exec.register("checker", Breakage.hangs.script)
    desk = start_command("{command} --jobs {jobs}")
    send(desk, List.filled_by(jobs * hanging_per_job, n => filing("A{n}", "thirty")), then_wait: 5m)

    // Each waits for one timeout of its own kind and one of a retry, at most.
    send(desk, flood_for(jobs), then_wait: 1m * 3 + 1s)
    expect ["B0", "B1", "B2"].all(id => started_checks().any(request => request.id == id))
  })
}

test "checks still start in the chamber's order after an adoption has moved the words" {
  with_desk(() => {
    desk = start_command("{command} --jobs 1")
    send(desk, [filing("long", "Minister", "Secretary of State for Justice"), filing("B", "days")])
    send(desk, [check("long"), vote("long"), filing("A", "answer")], then_wait: 11s)
    expect list_in(desk.stdout()) == "A"
  })
}

test "in any debate, a free job goes to the check that the chamber's rules now put first" (
  seed: u32,
  jobs: FewJobs,
) {
  set_time_limit(120s)
  with_debate(seed, Breakage.hangs.script, (edit debate) => {
    desk = start_command("{command} --jobs {jobs} --timeout 1h")
    var started = List<Text>(), running = List<Text>()
    for _ in 0..30 {
      var events = List<Event>()
      for _ in 0..5 {
        event = debate.invent_event()
        was = copy debate.model
        _ = debate.apply(event)
        running.retain(id => debate.model.text_under(id) == was.text_under(id))
        events.push(event)
      }

      send(desk, events)
      being_checked = debate.model.being_checked(debate.rules)
      running.retain(id => being_checked.has(id))
      waiting = being_checked.filter(id => not running.has(id))
      for id in waiting.first_items(jobs - running.size) {
        started.push(id)
        running.push(id)
      }

      expect started_checks().map(request => request.id) == started
    }
  })
}

test "an amendment is checked again once an adoption has changed its passage" {
  with_desk(() => {
    desk = start_command(command)
    send(desk, [
      filing("A", insert: "working", after: "thirty"),
      filing("B", "days", "working hours"),
      check("A"),
      check("B"),
    ])

    Exec.register("checker", answering("failed: a word would be doubled", after: 10s))
    send(desk, [vote("B")])
    expect list_in(desk.stdout()) == "" and notices_in(desk.stdout()).ends_with("B adopted")
    wait(10s)
    expect notices_in(desk.stdout()).ends_with("B adopted, A failed_check")
    expect Exec.stdin_of(Exec.calls.size - 1).contains("thirty working working hours")
  })
}

test "in any debate, a checker has had time to read each listed text, and all are checked in the end" (
  seed: u32,
  jobs: FewJobs,
) {
  set_time_limit(120s)

  // A check takes two rounds exactly, so some end just as a vote comes in.
  with_debate(seed, answering("passed", after: 2s), (edit debate) => {
    desk = start_command("{command} --jobs {jobs}")
    wait(1s)
    for _ in 0..25 {
      var events = List.filled_by(2, _ => debate.invent_filing())
      for event in events { _ = debate.apply(event) }
      if debate.rng.below(2) == 0
          and debate.rng.choice(latest_list(desk.stdout()).votes) is some(listed) {
        version = latest_bill(desk.stdout()).passages
          .first_where(each => each.number == listed.passage)?.version
        for event in [check(listed.amendment, version: version), vote(listed.amendment)] {
          _ = debate.apply(event)
        }

        events.push(vote(listed.amendment))
      }

      asked_earlier = started_checks()
      send(desk, events)
      for listed in latest_list(desk.stdout()).votes {
        for id in [listed.amendment] + listed.identical {
          expect asked_earlier.has(Requested { id, proposed: listed.proposed })
        }
      }
    }

    wait(2m)
    expect latest_list(desk.stdout()).being_checked == 0
  })
}

test "after an adoption, a check that was running or waiting for a retry starts afresh, and once" {
  script = each(answering("failed", after: 25s), Breakage.crashes.script)
  with_desk(() => {
    Exec.register("checker", script)
    desk = start_command(command)
    send(desk, [filing("A", "thirty"), filing("B", "shall", "may"), check("B")], then_wait: 20s)
    earlier_tries = Exec.calls.size

    Exec.register("checker", answering("passed", after: 15s))
    send(desk, [vote("B")], then_wait: 15.1s)
    expect notices_in(desk.stdout()).ends_with("B adopted, A passed_check")
    wait(1m)
    expect started_checks()[earlier_tries..]
      == [Requested { id: "A", proposed: "The Minister may answer within days." }]
  })
}

test "a new run checks what an adoption had sent back, and still takes a vote on it" {
  with_desk(() => {
    first = start_command(journaled)
    for (id, word) in [("A", "shall"), ("B", "thirty"), ("C", "days")] {
      send(first, [filing(id, word, "x"), check(id)])
    }

    send(first, [vote("A")])
    first.signal(:kill)
    wait(1s)

    second = start_command(journaled)
    wait(1s)
    expect list_in(second.stdout()) == ""
    send(second, [vote("B")], then_wait: 11s)
    expect notices_in(second.stdout()) == "A adopted, B adopted, C passed_check"
    expect latest_list(second.stdout()).votes[0].proposed == "The Minister x answer within x x."
  })
}

test "a vote is held while a rival that ranks ahead of it is being checked" {
  with_desk(() => {
    write_file("rules.json", `{"list_size":2,"order":[{"sponsor":["Government"]}]}`)
    desk = start_command(command)
    send(desk, [
      filing("ten", "thirty", "ten"),
      filing("sixty", "thirty", "sixty", sponsor: "Government"),
      check("ten"),
    ])
    expect list_in(desk.stdout()) == ""
    wait(10s)
    expect list_in(desk.stdout()) == "sixty ten"
  })
}

test "in any debate, the latest list has no vote that's behind a filing which has been received" (
  seed: u32,
) {
  set_time_limit(120s)
  with_debate(seed, Breakage.hangs.script, (edit debate) => {
    desk = start_command("{command} --timeout 1h")
    for _ in 0..40 {
      // Each filing comes just after a list, so the pace is in force.
      passes = debate.model.being_checked(debate.rules).map(id => check(id))
      for event in passes { _ = debate.apply(event) }
      send(desk, passes, then_wait: 510ms)

      earlier = debate.model.list(debate.rules).votes
      event = debate.invent_filing()
      _ = debate.apply(event)
      send(desk, [event], then_wait: 10ms)
      allowed = debate.model.list(Rules { ..debate.rules, list_size: 40 }).votes
      for listed in latest_list(desk.stdout()).votes {
        current = allowed.first_where(each => each.amendment == listed.amendment)
        expect current is some(it) and listed == ListedVote { ..it, rivals: listed.rivals }

        // Only its count of rivals may be waiting for the pace.
        expect allowed.has(listed) or earlier.has(listed)
      }
    }
  })
}

test "a filing that holds no listed vote waits for the pace" {
  event = each(filing("B", "days"), filing("B", "This", passage: 2))
  with_desk(() => {
    desk = start_command(command)
    wait(1s)
    send(desk, [filing("A", "thirty"), check("A")], then_wait: 10ms)
    send(desk, [event], then_wait: 10ms)
    expect list_in(desk.stdout()) == "A" and latest_list(desk.stdout()).being_checked == 0
  })
}

test "a filing holds a vote at once if it ranks ahead of the group's first member, and not otherwise" {
  (word, list, being_checked) = each(("The", "", 1), ("answer", "narrow", 0))
  with_desk(() => {
    desk = start_command(command)
    wait(1s)
    group = [
      filing("wide", "shall answer within thirty", "shall answer within ten"),
      filing("narrow", "thirty", "ten"),
      check("wide"),
      check("narrow"),
    ]

    send(desk, group, then_wait: 10ms)
    send(desk, [filing("B", word)], then_wait: 10ms)
    expect list_in(desk.stdout()) == list
      and latest_list(desk.stdout()).being_checked == being_checked
  })
}

test "the list names the first amendments that are being checked, however long it may be" {
  (size, expected) = each((2, "C B"), (Int.max_value(), "C B A"))
  with_desk(() => {
    write_file("rules.json", json.encode(Rules { list_size: size, order: [:passage, :position] }))
    desk = start_command(command)
    send(desk, [filing("A", "This", passage: 2), filing("B", "days"), filing("C", "shall")])
    expect latest_list(desk.stdout()).waiting_for.map(each => each.amendment).join(" ") == expected
  })
}

test "a filing that was drafted against an earlier text is refused" {
  with_desk(() => {
    input = lines([filing("A", "thirty days", "ten days, or thirty weeks"), check("A"), vote("A")])
      + `{"type":"amendment","id":"B","sponsor":"Conti","passage":1,"version":0,"strike":"thirty","insert":"sixty"}`
    output = run_command(command, input: input).stdout
    expect notices_in(output).ends_with("A adopted, B refused")
    expect output.contains(`"reason":"the passage is at version 1"`)
  })
}

test "a sponsor is told when a run ends with their amendment pending" {
  with_desk(() => {
    Exec.register("checker", Breakage.crashes.script)
    input = lines([filing("A", "2030", passage: 2), filing("B", "thirty"), check("B")])
    expect notices_in(run_command(command, input: input).stdout)
      .ends_with("A undecided, B undecided")
  })
}

test "every run that finishes ends by telling the sponsors of all that's pending, and nobody else" (
  seed: u32,
) {
  set_time_limit(120s)
  with_debate(seed, Breakage.crashes.script, (edit debate) => {
    for _ in 0..4 {
      var events = List<Event>(), answers = List<Text>()
      for _ in 0..debate.rng.below(20) {
        event = debate.invent_event()
        events.push(event)
        if debate.apply(event) is some(told) { answers += told } else { answers.push("bad line") }
      }

      result = run_command(journaled, input: lines(events))
      parting = debate.model.parting_notices()
      expect answers_in(result.stdout).filter(each => not each.ends_with("check_delayed"))
        == answers + parting
      expect answers_in(result.stdout.lines().last_items(parting.size).join("\n")) == parting
      expect latest_list(result.stdout) == debate.model.list(debate.rules)

      is_unfinished =
        answers.has("bad line") or not debate.model.being_checked(debate.rules).is_empty()
      expect result.exit_code == if is_unfinished { 1 } else { 0 }
      debate.change_rules()
    }
  })
}

test "a may_file_late that isn't a list of texts is named in the error" {
  value = each(`"Government"`, "null", "true", `{}`, "[1]", `["Government",null]`, `[["Rossi"]]`)
  with_desk(() => {
    write_file("rules.json", `{"list_size":1,"order":[],"may_file_late":` + value + "}")
    result = run_command(command)
    expect result.exit_code == 2 and result.stdout == "" and result.stderr.contains("may_file_late")
  })
}

test "a late filing goes to the checker, and at once holds the vote that it outranks" {
  with_desk(() => {
    allow_to_file_late(["Government", "Government"])
    desk = start_command(command)
    wait(1s)
    send(desk, [filing("A", "thirty"), check("A"), cutoff(1)], then_wait: 10ms)
    expect list_in(desk.stdout()) == "A"
    send(desk, [filing("G", "shall", sponsor: "Government")], then_wait: 10ms)
    expect list_in(desk.stdout()) == ""
    wait(11s)
    expect list_in(desk.stdout()) == "G A" and first_passage_in(desk.stdout()).stage == :closing
  })
}

test "new rules neither drop a late filing that was taken up, nor take up one that was refused" {
  with_desk(() => {
    _ = run_command(journaled, input: lines([filing("A", "thirty"), check("A"), cutoff(1)]))
    runs: List<(List<Text>, Text)> = [
      ([], "G0 refused, P0 refused, A undecided"),
      (["Government"], "G1 received, P1 refused, G1 passed_check, A undecided, G1 undecided"),
      ([], "G2 refused, P2 refused, A undecided, G1 undecided"),
      (
        ["Rapporteur"],
        "G3 refused, P3 received, P3 passed_check, A undecided, G1 undecided, P3 undecided",
      ),
    ]

    for n, (sponsors, notices) in runs {
      allow_to_file_late(sponsors)
      input = lines([
        filing("G{n}", "shall", sponsor: "Government"),
        filing("P{n}", "days", sponsor: "Rapporteur"),
      ])

      expect notices_in(run_command(journaled, input: input).stdout) == notices
    }
  })
}

test "after a kill, a late filing's notice is repeated as it was, whatever the rules now say" {
  with_desk(() => {
    allow_to_file_late(["Government"])
    first = start_command(journaled)
    send(first, [filing("A", "thirty"), check("A"), cutoff(1)])
    send(first, [filing("G", "shall", sponsor: "Government"), filing("B", "days")])
    first.signal(:kill)
    wait(1s)

    allow_to_file_late(["Rossi"])
    expect notices_in(run_command(journaled).stdout)
      == "G received, B refused, G passed_check, A undecided, G undecided"
  })
}

test "whatever fails in the run that first allows it, a late filing that was received stays so" {
  with_desk(() => {
    _ = run_command(journaled, input: lines([filing("A", "thirty"), check("A"), cutoff(1)]))
    allow_to_file_late(["Government"])
    input = lines([filing("G", "shall", sponsor: "Government"), check("G")])
    first = simulate(() => run_command(journaled, input: input))

    allow_to_file_late([])
    resumed = run_command(journaled)
    told = notices_in(first.stdout + resumed.stdout)
    expect resumed.exit_code == 0 and not told.contains("G refused")
    expect list_in(resumed.stdout) == if told.contains("G received") { "G A" } else { "A" }
  })
}

test "resending what a crash left unanswered lists no text that wasn't checked" {
  with_desk(() => {
    Exec.register("checker", answering("failed: a word would be doubled", after: 10s))
    events = [
      filing("A", insert: "working", after: "thirty"),
      filing("B", "days", "working hours"),
      check("A"),
      check("B"),
      vote("A"),
    ]

    first = start_command(journaled)
    wait(1s)
    first.close_output()
    send(first, events)
    expect first.wait_for_exit(1s) == 3

    second = start_command(journaled)
    send(second, events)
    expect list_in(second.stdout()) == "" and latest_list(second.stdout()).being_checked == 1
    wait(10s)
    expect notices_in(second.stdout()).ends_with("A adopted, B failed_check")
  })
}
