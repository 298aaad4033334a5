// What main does when a checker gives no verdict.
import server/scenarios { run_command, start_command, wait }
import ./events { Event }
import ./helpers { check, cutoff, filing, keep, vote }
import ./machine {
  Breakage, FewJobs, answering, command, first_passage_in, latest_list, lines, list_in, notices_in,
  send, started_checks, with_desk,
}

with scenarios

type FewChecks = Int where 1 <= it <= 6

// Keeps every job busy for longer than a test waits, if a check takes 10s.
fn flood_for(jobs: Int) -> List<Event> {
  List.filled_by(jobs * 25, n => filing("B{n}", "2030", passage: 2))
}

// Trying again, and giving up

test "a broken checker delays an amendment until it's mended" {
  breakage = each(Breakage.all)
  with_desk(() => {
    Exec.register("checker", breakage.script)
    desk = start_command(command)
    send(desk, [filing("A", "thirty"), cutoff(1)], then_wait: 10m)
    expect first_passage_in(desk.stdout()).stage == :closing and list_in(desk.stdout()) == ""

    Exec.register("checker", answering("passed", after: 1s))
    wait(2m)
    expect notices_in(desk.stdout()) == "A received, A check_delayed, A passed_check"
    expect list_in(desk.stdout()) == "A"
  })
}

test "a check that's waiting for a retry is dropped when its amendment is settled" {
  (input, ending) = each(
    (lines([check("A", :failed)]), "A failed_check"),
    (lines([filing("B", "thirty days"), check("B"), vote("B")]), "A fell"),
    (lines([keep("thirty")]), "A precluded"),
  )

  with_desk(() => {
    Exec.register("checker", Breakage.crashes.script)
    desk = start_command(command)
    send(desk, [filing("A", "thirty")], then_wait: 500ms)
    desk.type_text(input)
    wait(1m)
    expect Exec.calls.size == 1 and notices_in(desk.stdout()).ends_with(ending)
    desk.close_input()
    expect desk.wait_for_exit(1s) == 0
  })
}

test "once the input has ended, a broken checker gets three tries" {
  with_desk(() => {
    Exec.register("checker", Breakage.crashes.script)
    result = run_command(command, input: lines([filing("A", "thirty"), cutoff(1)]))
    expect result.exit_code == 1 and result.stderr.ends_with("1 amendment couldn't be checked\n")
    expect Exec.calls.size == 3 and first_passage_in(result.stdout).stage == :closing
  })
}

test "a retry that's waiting when the input ends is still made, however many came before it" {
  (answer, exit_code) = each(("passed", 0), ("maybe", 1))
  with_desk(() => {
    Exec.register("checker", Breakage.crashes.script)
    desk = start_command(command)
    send(desk, [filing("A", "thirty")], then_wait: 4s)
    expect Exec.calls.size == 3

    Exec.register("checker", answering(answer, after: 1s))
    desk.close_input()
    expect desk.wait_for_exit(1m) == exit_code and Exec.calls.size == 4
  })
}

// Sharing the jobs between retries and fresh checks

test "while fresh checks are waiting, retries get half of the jobs" {
  with_desk(() => {
    Exec.register("checker", answering("passed", after: 24h))
    desk = start_command("{command} --jobs 4")

    // Four checks time out at 30s, and four more at 60s. By then the first four are due again.
    send(desk, List.filled_by(20, n => filing("A{n}", "thirty")), then_wait: 61s)
    started = started_checks()
    expect started[8..].count(request => started[..8].has(request)) == 2 and started.size == 12
  })
}

test "checks that keep hanging leave room for fresh ones" {
  with_desk(() => {
    Exec.register("checker", Breakage.hangs.script)
    desk = start_command("{command} --jobs 2")
    send(desk, [filing("A", "shall"), filing("B", "answer"), filing("C", "within")], then_wait: 5m)

    // The three retries rank ahead of it, but a job is freed for it within the timeout.
    send(desk, [filing("fresh", "2030", passage: 2)], then_wait: 31s)
    expect started_checks().any(request => request.id == "fresh")
  })
}

test "with one job, a check that broke once is tried again in the middle of a flood" {
  with_desk(() => {
    Exec.register("checker", Breakage.crashes.script)
    desk = start_command("{command} --jobs 1")
    send(desk, [filing("A", "thirty"), cutoff(1)], then_wait: 100ms)

    Exec.register("checker", answering("passed", after: 1s))
    send(desk, List.filled_by(100, n => filing("B{n}", "2030", passage: 2)), then_wait: 5s)
    expect list_in(desk.stdout()).starts_with("A ")
  })
}

test "whatever the jobs, a flood doesn't keep delayed amendments from a mended checker" (
  jobs: FewJobs,
  delayed: FewChecks,
  breakage: Breakage,
  outage_seconds: u8,
) {
  set_time_limit(120s)
  with_desk(() => {
    Exec.register("checker", breakage.script)
    desk = start_command("{command} --jobs {jobs}")
    filings = List.filled_by(delayed, n => filing("A{n}", "thirty"))
    send(desk, filings, then_wait: 100ms + 1s * outage_seconds)

    // That's time for a timeout, the longest pause, and each retry with a fresh check before it.
    Exec.register("checker", answering("passed", after: 10s))
    send(desk, flood_for(jobs), then_wait: 30s + 30s + 20s * delayed + 1s)
    notices = notices_in(desk.stdout())
    for n in 0..delayed { expect notices.contains("A{n} passed_check") }
    expect latest_list(desk.stdout()).being_checked > 0
  })
}

test "whatever the jobs, checks that keep hanging don't keep fresh ones from starting" (
  jobs: FewJobs,
  hanging_per_job: FewChecks,
) {
  set_time_limit(120s)
  with_desk(() => {
    Exec.register("checker", Breakage.hangs.script)
    desk = start_command("{command} --jobs {jobs}")
    send(desk, List.filled_by(jobs * hanging_per_job, n => filing("A{n}", "thirty")), then_wait: 5m)

    // Each waits for one timeout of its own kind and one of a retry, at most.
    send(desk, flood_for(jobs), then_wait: 1m * 3 + 1s)
    expect ["B0", "B1", "B2"].all(id => started_checks().any(request => request.id == id))
  })
}
