import io
import server/scenarios { CommandResult, run_command, start_command, wait, write_file }
import ./debate { with_debate }
import ./helpers { bill_text, check, cutoff, filing, keep, keep_whole, new_desk, vote }
import ./machine {
  Breakage, allow_to_file_late, answering, answers_in, first_passage_in, journaled, latest_bill,
  latest_list, lines, list_in, notices_in, send, undecided_in, with_desk,
}
import ./reports { BillPassage }

with scenarios

// Opens the journal, and then appends its input as a record, without asking whether that fits.
fn open_and_append() -> u8 {
  var desk = new_desk()
  (opened, _) = open("sitting", bill_text, may_file_late: [], edit desk) catch _ { return 2 }
  var journal = opened
  journal.log.append(io.read_stdin()) catch _ { return 3 }
  0
}

// Starts a journal with the lines of its input, as another edition would, or else tries to open it
// and prints the notices that it would repeat.
fn write_or_open() -> u8 {
  records = io.read_stdin() catch _ { return 3 }
  if records.is_empty() {
    var desk = new_desk()
    (_, notices) = open("sitting", bill_text, may_file_late: [], edit desk) catch e {
      return if e is Mismatch(:other_edition) and desk.passages[1].stage() is :open { 2 } else { 3 }
    }

    for notice in notices { Console.print("{notice.amendment} {notice.status.name}") }
    return 0
  }

  var log = wal.open_blocking("sitting", "events", _ => true) catch _ { return 3 }
  for record in records.split('\n') {
    log.append(record) catch _ { return 3 }
  }

  0
}

// Which journals open

test "a journal is for one bill, and one desk at a time" {
  with_desk(() => {
    first = start_command(journaled)
    send(first, [filing("A", "thirty")])
    expect run_command(journaled).exit_code == 2
    first.close_input()
    expect first.wait_for_exit(1m) == 0

    write_file("bill.txt", each(bill_text.replace("Minister", "Board"), bill_text + "\n"))
    expect run_command(journaled) == CommandResult {
      exit_code: 2,
      stderr: "flood-desk: can't use the journal: it was started with a different bill\n",
    }

    write_file("bill.txt", bill_text)
    expect list_in(run_command(journaled).stdout) == "A"
  })
}

test "a journal with an entry that can't be replayed is refused, and the entry isn't skipped" {
  (record, exit_code) = each(
    (json.encode(Entry.round([cutoff(1)])), 0),
    (json.encode(Entry.round([vote("never filed")])), 2),
    ("nonsense", 2),
  )

  scenarios.run(open_and_append, autostart: false, () => {
    expect run_command("", input: record).exit_code == 0
    expect run_command("", input: record).exit_code == exit_code
  })
}

test "a journal of another edition is refused, and none of it is replayed" {
  digest = codec.hex(sha256.sha256(bill_text))
  (opening, exit_code) = each(
    ("\{\"bill\":\"{digest}\"}", 2),
    (json.encode(Entry.opening(Opening { edition: edition + 1, bill_sha256: digest })), 2),
    (json.encode(Entry.opening(Opening { edition, bill_sha256: digest })), 0),
  )

  scenarios.run(write_or_open, autostart: false, () => {
    round = json.encode(Entry.round([cutoff(1)]))
    expect run_command("", input: "{opening}\n{round}").exit_code == 0
    for _ in 0..2 { expect run_command("").exit_code == exit_code }
  })
}

test "a journal from before keeps still opens, and reads the same" {
  records = [
    `{"opening":{"edition":2,"bill_sha256":"f58e2216b3165a70d38449fd8e9c342ec34873f6fcc593489764304ef249b206"}}`,
    `{"round":[{"type":"amendment","id":"A","sponsor":"Rossi","passage":1,"strike":"thirty","insert":"ten","after":"","before":""},{"type":"check","amendment":"A","result":"passed"},{"type":"vote","amendment":"A","result":"adopted"},{"type":"cutoff","passage":2}]}`,
  ]

  expect json.decode<Entry>(records[1])
    == :round([filing("A", "thirty", "ten"), check("A"), vote("A"), cutoff(2)])
  scenarios.run(write_or_open, autostart: false, () => {
    expect run_command("", input: records.join("\n")).exit_code == 0
    expect run_command("").exit_code == 0
  })
}

test "a saved verdict with no version still counts for the text that an adoption had left" {
  records = [
    `{"opening":{"edition":2,"bill_sha256":"f58e2216b3165a70d38449fd8e9c342ec34873f6fcc593489764304ef249b206"}}`,
    `{"round":[{"type":"amendment","id":"A","sponsor":"Rossi","passage":1,"strike":"thirty","insert":"ten","after":"","before":""},{"type":"amendment","id":"B","sponsor":"Conti","passage":1,"strike":"shall","insert":"may","after":"","before":""},{"type":"amendment","id":"C","sponsor":"Greco","passage":1,"strike":"days","insert":"","after":"","before":""},{"type":"check","amendment":"A","result":"passed"},{"type":"vote","amendment":"A","result":"adopted"}]}`,
    `{"round":[{"type":"check","amendment":"C","result":"failed"},{"type":"check","amendment":"B","result":"passed"},{"type":"vote","amendment":"B","result":"adopted"}]}`,
  ]

  scenarios.run(write_or_open, autostart: false, () => {
    expect run_command("", input: records.join("\n")).exit_code == 0
    expect run_command("").stdout == "C failed_check\nB passed_check\nB adopted\n"
  })
}

// Carrying on in a new run

test "a new run carries on from the journal, and repeats the checks that were cut short" {
  with_desk(() => {
    first = start_command(journaled)
    send(first, [filing("A", "thirty", "ten"), check("A"), vote("A"), filing("B", "days", "weeks")])
    send(first, [filing("C", "shall"), check("C"), cutoff(1)])
    first.signal(:kill)
    wait(1s)

    second = run_command(journaled, input: lines([filing("D", "answer")]))
    expect notices_in(second.stdout)
      == "C received, C passed_check, D refused, B passed_check, B undecided, C undecided"
    expect list_in(second.stdout) == "C B"
    expect first_passage_in(second.stdout) == first_passage_in(first.stdout())

    third = run_command(journaled)
    expect notices_in(third.stdout) == "B undecided, C undecided" and list_in(third.stdout) == "C B"
  })
}

test "a new run checks what an adoption had sent back, and still takes a vote on it" {
  with_desk(() => {
    first = start_command(journaled)
    for (id, word) in [("A", "shall"), ("B", "thirty"), ("C", "days")] {
      send(first, [filing(id, word, "x"), check(id)])
    }

    send(first, [vote("A")])
    first.signal(:kill)
    wait(1s)

    second = start_command(journaled)
    wait(1s)
    expect list_in(second.stdout()) == ""
    send(second, [vote("B")], then_wait: 11s)
    expect notices_in(second.stdout()) == "A adopted, B adopted, C passed_check"
    expect latest_list(second.stdout()).votes[0].proposed == "The Minister x answer within x x."
  })
}

test "a checker's verdict is saved, and isn't asked for again" {
  (answer, list, notices) = each(("passed", "A", "A undecided"), ("failed", "", ""))
  with_desk(() => {
    Exec.register("checker", answering(answer, after: 1s))
    _ = run_command(journaled, input: lines([filing("A", "thirty")]))
    second = run_command(journaled)
    expect Exec.calls.size == 1
      and notices_in(second.stdout) == notices
      and list_in(second.stdout) == list
  })
}

test "an amendment that has ended stays ended after a restart, however it ended" {
  ending: List<Event> = each(
    [filing("A", "forty")],
    [cutoff(1), filing("A", "thirty")],
    [filing("A", "thirty"), check("A", :failed)],
    [filing("A", "thirty"), check("A"), vote("A", :rejected)],
    [filing("A", "thirty"), check("A"), vote("A")],
    [filing("A", "thirty"), filing("B", "thirty"), check("B"), vote("B", :rejected)],
    [filing("A", "thirty"), filing("B", "thirty days"), check("B"), vote("B")],
    [filing("A", "thirty"), keep("thirty")],
    [keep("thirty"), filing("A", "thirty")],
    [filing("A", "thirty"), check("A"), keep_whole(1)],
  )

  with_desk(() => {
    first = run_command(journaled, input: lines(ending))
    second = run_command(journaled, input: lines([filing("A", "2030", passage: 2), vote("A")]))
    expect notices_in(second.stdout) == "" and list_in(second.stdout) == ""
    expect first_passage_in(second.stdout) == first_passage_in(first.stdout)
    expect second.stderr == "flood-desk: 2 lines of input couldn't be used\n"
  })
}

test "an amendment that one run left undecided can be adopted in a later one" {
  with_desk(() => {
    first = start_command(journaled)
    send(first, [filing("A", "thirty"), check("A")])
    first.signal(:kill)
    wait(1s)

    expect undecided_in(run_command(journaled).stdout) == ["A"]
    expect notices_in(run_command(journaled, input: lines([vote("A")])).stdout) == "A adopted"
  })
}

// Carrying on under other rules

test "new rules neither drop a late filing that was taken up, nor take up one that was refused" {
  with_desk(() => {
    _ = run_command(journaled, input: lines([filing("A", "thirty"), check("A"), cutoff(1)]))
    runs: List<(List<Text>, Text)> = [
      ([], "G0 refused, P0 refused, A undecided"),
      (["Government"], "G1 received, P1 refused, G1 passed_check, A undecided, G1 undecided"),
      ([], "G2 refused, P2 refused, A undecided, G1 undecided"),
      (
        ["Rapporteur"],
        "G3 refused, P3 received, P3 passed_check, A undecided, G1 undecided, P3 undecided",
      ),
    ]

    for n, (sponsors, notices) in runs {
      allow_to_file_late(sponsors)
      input = lines([
        filing("G{n}", "shall", sponsor: "Government"),
        filing("P{n}", "days", sponsor: "Rapporteur"),
      ])

      expect notices_in(run_command(journaled, input: input).stdout) == notices
    }
  })
}

test "after a kill, a late filing's notice is repeated as it was, whatever the rules now say" {
  with_desk(() => {
    allow_to_file_late(["Government"])
    first = start_command(journaled)
    send(first, [filing("A", "thirty"), check("A"), cutoff(1)])
    send(first, [filing("G", "shall", sponsor: "Government"), filing("B", "days")])
    first.signal(:kill)
    wait(1s)

    allow_to_file_late(["Rossi"])
    expect notices_in(run_command(journaled).stdout)
      == "G received, B refused, G passed_check, A undecided, G undecided"
  })
}

test "a debate matches the model through kills, restarts and changes of rules" (seed: u32) {
  set_time_limit(120s)
  with_debate(seed, Breakage.hangs.script, (edit debate) => {
    var last_notices = List<Text>()
    for _ in 0..5 {
      desk = start_command("{journaled} --jobs 2 --timeout 1h")

      // It starts by repeating the notices of the last round that it saved.
      var answers = copy last_notices
      for _ in 0..1 + debate.rng.below(8) {
        var events = List<Event>(), notices = List<Text>(), has_changed = false
        for _ in 0..debate.rng.below(8) {
          event = debate.invent_event()
          events.push(event)
          if debate.apply(event) is some(told) {
            answers += told
            notices += told
            has_changed = true
          } else {
            answers.push("bad line")
          }
        }

        if has_changed { last_notices = notices }
        send(desk, events)
        expect answers_in(desk.stdout()) == answers
        expect latest_list(desk.stdout()) == debate.model.list(debate.rules)
        expect latest_bill(desk.stdout()) == debate.model.bill()
      }

      desk.signal(:kill)
      wait(1s)
      debate.change_rules()
    }
  })
}

// Crashes and failing disks

test "whatever fails, no notice is lost or taken back, and no amendment is applied twice" {
  with_desk(() => {
    input = lines([
      filing("A", insert: "working", after: "thirty"),
      filing("B", "thirty days"),
      filing("C", "shall", "may"),
      check("A"),
      vote("A"),
      cutoff(1),
    ])

    first = simulate(() => run_command(journaled, input: input))
    resumed = run_command(journaled)
    if first.stdout.contains(`"status":"adopted"`) {
      expect first_passage_in(resumed.stdout).text.contains("working")
    }

    resent = run_command(journaled, input: input)
    expect first_passage_in(resent.stdout) == BillPassage {
      number: 1,
      stage: :closing,
      version: 1,
      text: "The Minister shall answer within thirty working days.",
    }

    told = notices_in(first.stdout + resumed.stdout + resent.stdout).split_text(", ").list()
    lasting =
      told.filter(notice => notice != "C check_delayed" and not notice.ends_with("undecided"))
    expect Set.of(lasting).keys().sorted().join(", ")
      == "A adopted, A passed_check, A received, B fell, B received, C passed_check, C received"

    // What's pending after the second run depends on how much of its input the first one read.
    so_far = notices_in(first.stdout + resumed.stdout)
    pending = ["A", "B", "C"].filter(id => {
      so_far.contains("{id} received")
        and not ["adopted", "fell"].any(end => so_far.contains("{id} {end}"))
    })

    expect undecided_in(first.stdout).all(id => id == "C")
    expect undecided_in(resumed.stdout).join(" ") == pending.join(" ")
    expect undecided_in(resent.stdout) == ["C"]
  })
}

test "whatever fails in the run that first allows it, a late filing that was received stays so" {
  with_desk(() => {
    _ = run_command(journaled, input: lines([filing("A", "thirty"), check("A"), cutoff(1)]))
    allow_to_file_late(["Government"])
    input = lines([filing("G", "shall", sponsor: "Government"), check("G")])
    first = simulate(() => run_command(journaled, input: input))

    allow_to_file_late([])
    resumed = run_command(journaled)
    told = notices_in(first.stdout + resumed.stdout)
    expect resumed.exit_code == 0 and not told.contains("G refused")
    expect list_in(resumed.stdout) == if told.contains("G received") { "G A" } else { "A" }
  })
}

test "resending what a crash left unanswered lists no text that wasn't checked" {
  with_desk(() => {
    Exec.register("checker", answering("failed: a word would be doubled", after: 10s))
    events = [
      filing("A", insert: "working", after: "thirty"),
      filing("B", "days", "working hours"),
      check("A"),
      check("B"),
      vote("A"),
    ]

    first = start_command(journaled)
    wait(1s)
    first.close_output()
    send(first, events)
    expect first.wait_for_exit(1s) == 3

    second = start_command(journaled)
    send(second, events)
    expect list_in(second.stdout()) == "" and latest_list(second.stdout()).being_checked == 1
    wait(10s)
    expect notices_in(second.stdout()).ends_with("A adopted, B failed_check")
  })
}
