# Amendment Flood Desk

A worker for a contested debate. It takes in amendments, votes and cutoffs as they come, runs drafting checks several at a time, and groups the amendments that have the same effect. It keeps issuing the next voting list, notices to sponsors and the bill as it stands.

Build it with `stet build`, and try the example, whose checker needs Python 3:

    (cat example/filings.jsonl; sleep 2; cat example/votes.jsonl) |
      tmp/main example/bill.txt example/rules.json --checker example/checker

| Argument | What it is |
|-|-|
| `BILL` | The original bill, with a line for each passage, such as `2. The Minister shall…` |
| `RULES` | The chamber's rules, below |
| `--checker PROGRAM` | The drafting check, below |
| `--jobs N` | How many checks run at once (8) |
| `--timeout DURATION` | How long a check may take before it's tried again (30s) |
| `--journal FOLDER` | Where to save the sitting, so that a new run can carry on. Without it, nothing is saved |

It ends when its input has ended and the checks have too. It exits with 1 if a line couldn't be used or an amendment couldn't be checked, with 2 if it couldn't start, and with 3 if its input, output or journal failed.

## What it reads
Each line of standard input is an event.

    {"type":"amendment","id":"A1","sponsor":"Rossi","passage":2,"strike":"thirty","insert":"ten"}
    {"type":"amendment","id":"A2","sponsor":"Conti","passage":2,"insert":"working","before":"days"}
    {"type":"cutoff","passage":2}
    {"type":"check","amendment":"A1","result":"passed"}
    {"type":"vote","amendment":"A1","result":"adopted"}

- An **amendment** has `strike`, `insert` or both. `after` and `before` quote the neighboring words, and the whole quotation has to be in the current passage exactly once. Its *target words* are the ones that it strikes or, if it only inserts, the ones that it quotes.
- A **cutoff** ends filing for a passage, which is then `closing`. It's `closed` once no amendment to it is being checked or waiting for a vote.
- A **check** is a clerk's verdict in place of the checker's: `passed`, or `failed` with an optional `reason`.
- A **vote** is `adopted` or `rejected`, and also decides every identical amendment. After an adoption, an amendment *falls* if any of its target words were struck, or had words put between them.

## What it writes
Each line of standard output is a report in JSON, with one of these as its `type`.

- `list` has the next `votes`, each with its `amendment`, the `identical` ones and the `proposed` text. `being_checked` says how many more amendments may join them.
- `bill` has each passage's `number`, `stage` and `text`.
- `notice` tells a `sponsor` the `status` of an `amendment`. On the way that's `received`, `check_delayed` or `passed_check`, and in the end `refused`, `failed_check`, `adopted`, `rejected` or `fell`. It may have a `reason`, or name the deciding vote in `vote_on`.
- `bad_line` has the number of a `line` that changed nothing, and the `reason`.

The list and the bill are issued at the start and whenever they change: at once after a vote or a cutoff, and otherwise up to twice a second.

## The chamber's rules
    {"list_size": 3, "order": ["passage", {"sponsor": ["Government"]}, {"kind": ["strike", "replace", "insert"]}, "position"]}

Each criterion breaks the ties of those before it, and the order of filing breaks the rest. `"passage"` puts the lowest number first, `"position"` the earliest in its passage, and `"most_words_changed"` the one that strikes and inserts the most. `sponsor` and `kind` put those that they name first, in that order. A group stands where its first member would.

## The checker
It's started once for each amendment, in the chamber's order. It reads a line of JSON with `id`, `sponsor`, `passage`, `strike`, `insert`, and the `current` and `proposed` text. It prints `passed`, `failed` or `failed: REASON`, and exits with 0.

Anything else, such as a crash, a timeout or over 64 KiB of output, is no verdict. The check is tried again after a pause that grows from 1 to 30 seconds, for as long as the input is open. After that, the desk gives up on a check that has had three tries.

## After a crash
With `--journal`, each event is on disk before anything is reported about it. Run the same command again, and send the events that got no answer. The last few notices may be repeated.

## What's proved
- A passage's words are always the original's with the adopted amendments applied in order, and a closed passage never changes or reopens.
- A pending amendment's target words are all in place, and are the very words that it was filed against. Only a pending amendment that has passed its check can be listed, or be named by a vote that counts.
- A passage isn't closed while an amendment to it is pending. One stops being pending only by failing its check, by a vote on it or an identical one, or by an adoption that strikes or splits its target words.
- Two amendments share a vote only if they'd leave the same words, and no effect is listed twice.
- The list is in order of rank. An amendment that has passed its check is left off only if the list is full of groups that aren't ranked behind it.
- A checker's answer is only read as a verdict if the checker exited with 0.
- An event that doesn't fit, such as a vote on a fallen amendment, leaves the bill and its amendments as they were.

## What's only tested
- Splitting text into words and writing it out, that a sound filing is accepted and does what it says, that each event reaches the right passage, how the criteria make a rank, and the notices and reports. There are examples of each, and generated debates are compared with a plain model.
- The event loop, the retries and the journal, on a simulated machine with broken checkers, kills, power cuts and a failing disk.
- The built program, in a live debate with real checkers, and with 500,000 amendments to one passage. Those take about 300 MB. With a trivial checker, it ran some 2,500 checks a second on four cores.
