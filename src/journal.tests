import io
import server/scenarios { run_command }
import ./helpers { bill_text, cutoff, new_desk, vote }

with scenarios

// Opens the journal, and then appends its input as a record, without asking whether that fits.
fn open_and_append() -> u8 {
  var desk = new_desk()
  (opened, _) = open("sitting", bill_text, edit desk) catch _ { return 2 }
  var journal = opened
  journal.log.append(io.read_stdin()) catch _ { return 3 }
  0
}

test "a journal with an entry that can't be replayed is refused, and the entry isn't skipped" {
  (record, exit_code) = each(
    (json.encode(Entry.round([cutoff(1)])), 0),
    (json.encode(Entry.round([vote("never filed")])), 2),
    ("nonsense", 2),
  )

  scenarios.run(open_and_append, autostart: false, () => {
    expect run_command("", input: record).exit_code == 0
    expect run_command("", input: record).exit_code == exit_code
  })
}
