// How the command starts, what it reads and writes, and how it ends. checker.tests, retries.tests,
// schedule.tests and journal.tests also run it, and sittings.tests has the owner's cases.
import server/scenarios { CommandResult, run_command, start_command, wait, write_file }
import ./debate { with_debate }
import ./events { Event }
import ./helpers { check, cutoff, filing, vote }
import ./machine {
  Breakage, answers_in, command, journaled, latest_list, lines, notices_in, reports_in, send,
  with_desk,
}

with scenarios

// Starting

test "an option that's out of range, or a rule that it doesn't know, stops it from starting" {
  with_desk(() => {
    expect run_command("{command} {each("--jobs 0", "--timeout 0s")}").exit_code == 2
    write_file("rules.json", `{"list_size":1,"order":[],"ordre":["passage"]}`)
    expect run_command(command).exit_code == 2
  })
}

test "a bad bill or bad rules stop it from starting" {
  with_desk(() => {
    write_file("rules.json", `{"list_size":0,"order":[]}`)
    result = run_command(command)
    expect result.exit_code == 2 and result.stderr.starts_with("flood-desk: can't read the rules")

    write_file("bill.txt", "1. One\n1. Two")
    expect run_command(command) == CommandResult {
      exit_code: 2,
      stderr: "flood-desk: can't read the bill: line 2 repeats a passage's number\n",
    }
  })
}

test "a may_file_late that isn't a list of texts is named in the error" {
  value = each(`"Government"`, "null", "true", `{}`, "[1]", `["Government",null]`, `[["Rossi"]]`)
  with_desk(() => {
    write_file("rules.json", `{"list_size":1,"order":[],"may_file_late":` + value + "}")
    result = run_command(command)
    expect result.exit_code == 2 and result.stdout == "" and result.stderr.contains("may_file_late")
  })
}

// Reading events

test "a line may be blank, end in CR LF, be very long or come in pieces" {
  with_desk(() => {
    long = "word ".repeat(20_000).trim()
    input = " \t\n" + lines([filing("A", "thirty", long), check("A")]).replace("\n", "\r\n")
    desk = start_command(command)
    for piece in [input[..20], input[20..]] {
      desk.type_text(piece)
      wait(1s)
    }

    expect answers_in(desk.stdout()) == ["Rossi: A received", "Rossi: A passed_check"]
    expect latest_list(desk.stdout()).votes[0].insert == long
  })
}

test "a bad line is reported with its number, and the desk carries on" {
  bad = each(
    "nonsense",
    `{"type":"vote","amendment":"A","result":"adopted"}`,
    `{"type":"amendment","id":" ","sponsor":"Rossi","passage":1,"strike":"shall"}`,
    `{"type":"amendment","id":"B","sponsor":"Rossi","passage":1,"strike":"shall","insret":"may"}`,
    `{"type":"amendment","id":"B","sponsor":"Rossi","passage":1,"strike":"shall","version":-1}`,
    `{"type":"amendment","id":"B","sponsor":"Rossi","passage":1,"strike":"shall","version":0.5}`,
    `{"type":"keep","passage":1}`,
    `{"type":"keep","passage":1,"whole":false}`,
    `{"type":"keep","passage":1,"words":" ","after":"shall"}`,
    `{"type":"keep","passage":1,"whole":true,"words":"thirty"}`,
    `{"type":"keep","passage":1,"whole":true,"after":"thirty"}`,
    `{"type":"keep","passage":1,"whole":true,"before":"thirty"}`,
  )

  with_desk(() => {
    result = run_command(command, input: "\n{bad}\n" + lines([filing("A", "thirty")]))
    expect result.exit_code == 1
      and result.stderr == "flood-desk: 1 line of input couldn't be used\n"
    expect reports_in(result.stdout).any(report => report is :bad_line(it) and it.line == 2)
    expect notices_in(result.stdout).starts_with("A received")
  })
}

test "a refused event is reported with the reason" {
  with_desk(() => {
    input = lines([filing("A", "thirty", passage: 3), vote("A"), cutoff(3)])
    expect run_command(command, input: input).stdout.lines()[2..] == [
      `{"type":"notice","sponsor":"Rossi","amendment":"A","status":"refused","reason":"the bill has no such passage"}`,
      `{"type":"bad_line","line":2,"reason":"that amendment is no longer pending"}`,
      `{"type":"bad_line","line":3,"reason":"the bill has no such passage"}`,
    ]
  })
}

test "a filing that was drafted against an earlier text is refused" {
  with_desk(() => {
    input = lines([filing("A", "thirty days", "ten days, or thirty weeks"), check("A"), vote("A")])
      + `{"type":"amendment","id":"B","sponsor":"Conti","passage":1,"version":0,"strike":"thirty","insert":"sixty"}`
    output = run_command(command, input: input).stdout
    expect notices_in(output).ends_with("A adopted, B refused")
    expect output.contains(`"reason":"the passage is at version 1"`)
  })
}

// Writing reports

test "the reports, word for word" {
  with_desk(() => {
    input = """
      \{"type":"amendment","id":"A","sponsor":"Rossi","passage":2,"strike":"2030","insert":"2040"}
      \{"type":"amendment","id":"B","sponsor":"Conti","passage":2,"strike":"2029"}

      \{"type":"check","amendment":"A","result":"passed"}
      """
    expect run_command(command, input: input).stdout.lines() == [
      `{"type":"bill","passages":[{"number":1,"stage":"open","version":0,"text":"The Minister shall answer within thirty days."},{"number":2,"stage":"open","version":0,"text":"This Act ends in 2030."}]}`,
      `{"type":"list","being_checked":0,"waiting_for":[],"votes":[]}`,
      `{"type":"notice","sponsor":"Rossi","amendment":"A","status":"received"}`,
      `{"type":"notice","sponsor":"Conti","amendment":"B","status":"refused","reason":"the quoted words aren't in the passage as it stands"}`,
      `{"type":"notice","sponsor":"Rossi","amendment":"A","status":"passed_check"}`,
      `{"type":"list","being_checked":0,"waiting_for":[],"votes":[{"amendment":"A","sponsor":"Rossi","identical":[],"passage":2,"strike":"2030","insert":"2040","proposed":"This Act ends in 2040.","rivals":0}]}`,
      `{"type":"notice","sponsor":"Rossi","amendment":"A","status":"undecided"}`,
    ]
  })
}

test "the list names the first amendments that are being checked, however long it may be" {
  (size, expected) = each((2, "C B"), (Int.max_value(), "C B A"))
  with_desk(() => {
    write_file("rules.json", json.encode(Rules { list_size: size, order: [:passage, :position] }))
    desk = start_command(command)
    send(desk, [filing("A", "This", passage: 2), filing("B", "days"), filing("C", "shall")])
    expect latest_list(desk.stdout()).waiting_for.map(each => each.amendment).join(" ") == expected
  })
}

// Ending

test "a sponsor is told when a run ends with their amendment pending" {
  with_desk(() => {
    Exec.register("checker", Breakage.crashes.script)
    input = lines([filing("A", "2030", passage: 2), filing("B", "thirty"), check("B")])
    expect notices_in(run_command(command, input: input).stdout)
      .ends_with("A undecided, B undecided")
  })
}

test "every run that finishes ends by telling the sponsors of all that's pending, and nobody else" (
  seed: u32,
) {
  set_time_limit(120s)
  with_debate(seed, Breakage.crashes.script, (edit debate) => {
    for _ in 0..4 {
      var events = List<Event>(), answers = List<Text>()
      for _ in 0..debate.rng.below(20) {
        event = debate.invent_event()
        events.push(event)
        if debate.apply(event) is some(told) { answers += told } else { answers.push("bad line") }
      }

      result = run_command(journaled, input: lines(events))
      parting = debate.model.parting_notices()
      expect answers_in(result.stdout).filter(each => not each.ends_with("check_delayed"))
        == answers + parting
      expect answers_in(result.stdout.lines().last_items(parting.size).join("\n")) == parting
      expect latest_list(result.stdout) == debate.model.list(debate.rules)

      is_unfinished =
        answers.has("bad line") or not debate.model.being_checked(debate.rules).is_empty()
      expect result.exit_code == if is_unfinished { 1 } else { 0 }
      debate.change_rules()
    }
  })
}

test "it stops if nobody can read its reports" {
  with_desk(() => {
    desk = start_command(command)
    desk.close_output()
    send(desk, [filing("A", "thirty")])
    expect desk.wait_for_exit(1s) == 3
  })
}
