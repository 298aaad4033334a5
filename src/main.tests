// These tests run the real main on a simulated machine.
import json
import server/scenarios { CommandResult, HostProcess, run_command, start_command, wait, write_file }
import ./events { Event }
import ./helpers { bill_text, check, cutoff, filing, vote }
import ./reports { BillPassage, Report }

const command = "bill.txt rules.json"

fn with_desk(scene: fn()) {
  files: [(Str, [u8])] = [
    ("bill.txt", bill_text),
    ("rules.json", `{"list_size":2,"order":["passage","position"]}`),
  ]

  scenarios.run(main, autostart: false, files: files, scene)
}

fn lines(events: [Event]) -> Text { events.map(event => json.encode(event) + "\n").join("") }

// Sends these events, and gives the desk some time.
fn send(desk: HostProcess, events: [Event], then_wait: Duration = 1s) {
  desk.type_text(lines(events))
  wait(then_wait)
}

fn reports_in(output: Str) -> List<Report> {
  output.lines().map(line => json.decode_strict<Report>(line) catch e { panic("{e}") })
}

fn notices_in(output: Str) -> Text {
  reports_in(output)
    .filter_map(report => {
      :notice(notice) = report else return none
      "{notice.amendment} {notice.status.name}"
    })
    .join(", ")
}

// The amendments at the head of each vote in the latest list.
fn list_in(output: Str) -> Text {
  some(:list(list)) = reports_in(output).last_where(each => each is :list(_)) else panic("no list")
  list.votes.map(listed => listed.amendment).join(" ")
}

fn first_passage_in(output: Str) -> BillPassage {
  some(:bill(bill)) = reports_in(output).last_where(each => each is :bill(_)) else panic("no bill")
  bill.passages[0]
}

test "the reports, word for word" with scenarios {
  with_desk(() => {
    input = """
      \{"type":"amendment","id":"A","sponsor":"Rossi","passage":2,"strike":"2030","insert":"2040"}
      \{"type":"amendment","id":"B","sponsor":"Conti","passage":2,"strike":"2029"}

      \{"type":"check","amendment":"A","result":"passed"}
      """
    expect run_command(command, input: input).stdout.lines() == [
      `{"type":"bill","passages":[{"number":1,"stage":"open","text":"The Minister shall answer within thirty days."},{"number":2,"stage":"open","text":"This Act ends in 2030."}]}`,
      `{"type":"list","being_checked":0,"votes":[]}`,
      `{"type":"notice","sponsor":"Rossi","amendment":"A","status":"received"}`,
      `{"type":"notice","sponsor":"Conti","amendment":"B","status":"refused","reason":"the quoted words aren't in the passage as it stands"}`,
      `{"type":"notice","sponsor":"Rossi","amendment":"A","status":"passed_check"}`,
      `{"type":"list","being_checked":0,"votes":[{"amendment":"A","sponsor":"Rossi","identical":[],"passage":2,"strike":"2030","insert":"2040","proposed":"This Act ends in 2040."}]}`,
    ]
  })
}

test "the list and the bill are reissued as the debate goes on, and at once after a vote"
    with scenarios {
  with_desk(() => {
    desk = start_command(command)
    send(desk, [filing("A", "thirty", "ten"), filing("B", "thirty days"), check("A"), check("B")])
    expect list_in(desk.stdout()) == "A B"
    send(desk, [cutoff(1)], then_wait: 100ms)
    expect first_passage_in(desk.stdout()).stage == :closing
    send(desk, [vote("A")], then_wait: 100ms)
    expect list_in(desk.stdout()) == "" and notices_in(desk.stdout()).ends_with("A adopted, B fell")
    expect first_passage_in(desk.stdout()) == BillPassage {
      number: 1,
      stage: :closed,
      text: "The Minister shall answer within ten days.",
    }

    desk.close_input()
    expect desk.wait_for_exit(1s) == 0
  })
}

test "a bad line is reported with its number, and the desk carries on" with scenarios {
  bad = each(
    "nonsense",
    `{"type":"vote","amendment":"A","result":"adopted"}`,
    `{"type":"amendment","id":" ","sponsor":"Rossi","passage":1,"strike":"shall"}`,
    `{"type":"amendment","id":"B","sponsor":"Rossi","passage":1,"strike":"shall","insret":"may"}`,
  )

  with_desk(() => {
    result = run_command(command, input: "\n{bad}\n" + lines([filing("A", "thirty")]))
    expect result.exit_code == 1
      and result.stderr == "flood-desk: 1 line of input couldn't be used\n"
    expect reports_in(result.stdout).any(report => report is :bad_line(it) and it.line == 2)
    expect notices_in(result.stdout).starts_with("A received")
  })
}

test "a bad bill or bad rules stop it from starting" with scenarios {
  with_desk(() => {
    write_file("rules.json", `{"list_size":0,"order":[]}`)
    result = run_command(command)
    expect result.exit_code == 2 and result.stderr.starts_with("flood-desk: can't read the rules")

    write_file("bill.txt", "1. One\n1. Two")
    expect run_command(command) == CommandResult {
      exit_code: 2,
      stderr: "flood-desk: can't read the bill: line 2 repeats a passage's number\n",
    }
  })
}

test "it stops if nobody can read its reports" with scenarios {
  with_desk(() => {
    desk = start_command(command)
    desk.close_output()
    send(desk, [filing("A", "thirty")])
    expect desk.wait_for_exit(1s) == 3
  })
}
