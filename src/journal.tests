import io
import server/scenarios { run_command }
import ./helpers { bill_text, check, cutoff, filing, new_desk, vote }

with scenarios

// Opens the journal, and then appends its input as a record, without asking whether that fits.
fn open_and_append() -> u8 {
  var desk = new_desk()
  (opened, _) = open("sitting", bill_text, may_file_late: [], edit desk) catch _ { return 2 }
  var journal = opened
  journal.log.append(io.read_stdin()) catch _ { return 3 }
  0
}

test "a journal with an entry that can't be replayed is refused, and the entry isn't skipped" {
  (record, exit_code) = each(
    (json.encode(Entry.round([cutoff(1)])), 0),
    (json.encode(Entry.round([vote("never filed")])), 2),
    ("nonsense", 2),
  )

  scenarios.run(open_and_append, autostart: false, () => {
    expect run_command("", input: record).exit_code == 0
    expect run_command("", input: record).exit_code == exit_code
  })
}

// Starts a journal with the lines of its input, as another edition would, or else tries to open it
// and prints the notices that it would repeat.
fn write_or_open() -> u8 {
  records = io.read_stdin() catch _ { return 3 }
  if records.is_empty() {
    var desk = new_desk()
    (_, notices) = open("sitting", bill_text, may_file_late: [], edit desk) catch e {
      return if e is Mismatch(:other_edition) and desk.passages[1].stage() is :open { 2 } else { 3 }
    }

    for notice in notices { Console.print("{notice.amendment} {notice.status.name}") }
    return 0
  }

  var log = wal.open_blocking("sitting", "events", _ => true) catch _ { return 3 }
  for record in records.split('\n') {
    log.append(record) catch _ { return 3 }
  }

  0
}

test "a journal of another edition is refused, and none of it is replayed" {
  digest = codec.hex(sha256.sha256(bill_text))
  (opening, exit_code) = each(
    ("\{\"bill\":\"{digest}\"}", 2),
    (json.encode(Entry.opening(Opening { edition: edition + 1, bill_sha256: digest })), 2),
    (json.encode(Entry.opening(Opening { edition, bill_sha256: digest })), 0),
  )

  scenarios.run(write_or_open, autostart: false, () => {
    round = json.encode(Entry.round([cutoff(1)]))
    expect run_command("", input: "{opening}\n{round}").exit_code == 0
    for _ in 0..2 { expect run_command("").exit_code == exit_code }
  })
}

test "a journal from before keeps still opens, and reads the same" {
  records = [
    `{"opening":{"edition":2,"bill_sha256":"f58e2216b3165a70d38449fd8e9c342ec34873f6fcc593489764304ef249b206"}}`,
    `{"round":[{"type":"amendment","id":"A","sponsor":"Rossi","passage":1,"strike":"thirty","insert":"ten","after":"","before":""},{"type":"check","amendment":"A","result":"passed"},{"type":"vote","amendment":"A","result":"adopted"},{"type":"cutoff","passage":2}]}`,
  ]

  expect json.decode<Entry>(records[1])
    == :round([filing("A", "thirty", "ten"), check("A"), vote("A"), cutoff(2)])
  scenarios.run(write_or_open, autostart: false, () => {
    expect run_command("", input: records.join("\n")).exit_code == 0
    expect run_command("").exit_code == 0
  })
}

test "a saved verdict with no version still counts for the text that an adoption had left" {
  records = [
    `{"opening":{"edition":2,"bill_sha256":"f58e2216b3165a70d38449fd8e9c342ec34873f6fcc593489764304ef249b206"}}`,
    `{"round":[{"type":"amendment","id":"A","sponsor":"Rossi","passage":1,"strike":"thirty","insert":"ten","after":"","before":""},{"type":"amendment","id":"B","sponsor":"Conti","passage":1,"strike":"shall","insert":"may","after":"","before":""},{"type":"amendment","id":"C","sponsor":"Greco","passage":1,"strike":"days","insert":"","after":"","before":""},{"type":"check","amendment":"A","result":"passed"},{"type":"vote","amendment":"A","result":"adopted"}]}`,
    `{"round":[{"type":"check","amendment":"C","result":"failed"},{"type":"check","amendment":"B","result":"passed"},{"type":"vote","amendment":"B","result":"adopted"}]}`,
  ]

  scenarios.run(write_or_open, autostart: false, () => {
    expect run_command("", input: records.join("\n")).exit_code == 0
    expect run_command("").stdout == "C failed_check\nB passed_check\nB adopted\n"
  })
}
