// Helpers that run the real main on a simulated machine, and read what it has written.
import exec { Script }
import json { Json }
import server/scenarios { HostProcess, wait, write_file }
import ./chamber { Rules }
import ./events { Event }
import ./helpers { bill_text }
import ./main
import ./model { summary_of }
import ./reports { Bill, BillPassage, Report, VotingList }

with scenarios

pub const command = "bill.txt rules.json --checker checker"
pub const journaled = "{command} --journal sitting"

pub type FewJobs = Int where 1 <= it <= 4

pub fn answering(answer: Str, after: Duration) -> Script {
  Script { steps: [:read_to_end, :sleep(after), :stdout(answer)] }
}

pub table Breakage | script: Script {
  crashes          | Script { steps: [:stdout("passed")], code: 1 }
  hangs            | Script { steps: [:read_to_end, :stdout("failed"), :sleep(24h)], ignores_signals: true }
  says_nothing     | Script {}
  babbles          | Script { steps: [:stdout("failed: " + "x".repeat(70_000))] }
  cannot_run       | Script { runnable: false }
}

// Sets up a machine on which `command` starts the desk. Until the scene registers another, its
// checker passes each amendment after 10s.
pub fn with_desk(
  bill: Str = bill_text,
  rules: Str = `{"list_size":2,"order":["passage","position"]}`,
  scene: fn(),
) {
  files: [(Str, [u8])] = [("bill.txt", bill), ("rules.json", rules)]
  scenarios.run(main.main, autostart: false, files: files, () => {
    Exec.register("checker", answering("passed", after: 10s))
    scene()
  })
}

pub fn allow_to_file_late(take sponsors: List<Text>) {
  rules = Rules { list_size: 2, order: [:passage, :position], may_file_late: sponsors }
  write_file("rules.json", json.encode(rules))
}

pub fn lines(events: [Event]) -> Text { events.map(event => json.encode(event) + "\n").join("") }

// Sends these events, and gives the desk some time.
pub fn send(desk: HostProcess, events: [Event], then_wait: Duration = 1s) {
  desk.type_text(lines(events))
  wait(then_wait)
}

pub data Requested is Json { id: Text, proposed: Text }

// What each checker has been asked, in the order that they were started.
pub fn started_checks() -> List<Requested> {
  List.filled_by(Exec.calls.size, n => {
    json.decode<Requested>(Exec.stdin_of(n)) catch e { panic("{e}") }
  })
}

pub fn reports_in(output: Str) -> List<Report> {
  output.lines().map(line => json.decode_strict<Report>(line) catch e { panic("{e}") })
}

pub fn notices_in(output: Str) -> Text {
  reports_in(output)
    .filter_map(report => {
      :notice(notice) = report else return none
      "{notice.amendment} {notice.status.name}"
    })
    .join(", ")
}

// The notices as the model writes them, and the bad lines.
pub fn answers_in(output: Str) -> List<Text> {
  reports_in(output).filter_map(report => match report {
    :notice(notice) => summary_of(notice)
    :bad_line(_) => "bad line"
    :bill(_) | :list(_) => none
  })
}

pub fn undecided_in(output: Str) -> List<Text> {
  reports_in(output).filter_map(report => {
    if report is :notice(notice) and notice.status is :undecided { notice.amendment } else { none }
  })
}

pub fn latest_list(output: Str) -> VotingList {
  some(:list(list)) = reports_in(output).last_where(each => each is :list(_)) else panic("no list")
  list
}

pub fn latest_bill(output: Str) -> Bill {
  some(:bill(bill)) = reports_in(output).last_where(each => each is :bill(_)) else panic("no bill")
  bill
}

// The amendments at the head of each vote in the latest list.
pub fn list_in(output: Str) -> Text {
  latest_list(output).votes.map(each => each.amendment).join(" ")
}

pub fn first_passage_in(output: Str) -> BillPassage { latest_bill(output).passages[0] }
