# Amendment Flood Desk

A worker for a contested debate. It takes in amendments, votes, keeps and cutoffs as they come, runs drafting checks several at a time, and groups the amendments that have the same effect. It keeps issuing the next voting list, notices to sponsors and the bill as it stands.

Build it with `stet build`, and try the example, whose checker needs Python 3:

    (cat example/filings.jsonl; sleep 2; cat example/votes.jsonl) |
      tmp/main example/bill.txt example/rules.json --checker example/checker

| Argument | What it is |
|-|-|
| `BILL` | The original bill, with a line for each passage, such as `2. The Minister shall…`. A line ends with LF, CR LF or CR |
| `RULES` | The chamber's rules, below |
| `--checker PROGRAM` | The drafting check, below |
| `--jobs N` | How many checks run at once (8) |
| `--timeout DURATION` | How long a check may take before it's tried again (30s) |
| `--journal FOLDER` | Where to save the sitting, so that a new run can carry on. Without it, nothing is saved |

It ends when its input has ended and the checks have too. It exits with 1 if a line couldn't be used or an amendment couldn't be checked, with 2 if it couldn't start, and with 3 if its input, output or journal failed.

## What it reads
Each line of standard input is an event.

    {"type":"amendment","id":"A1","sponsor":"Rossi","passage":2,"strike":"thirty","insert":"ten"}
    {"type":"amendment","id":"A2","sponsor":"Conti","passage":2,"insert":"working","before":"days"}
    {"type":"cutoff","passage":2}
    {"type":"check","amendment":"A1","result":"passed"}
    {"type":"vote","amendment":"A1","result":"adopted"}
    {"type":"keep","passage":2,"words":"ten days"}

- An **amendment** has `strike`, `insert` or both. `after` and `before` quote the neighboring words, and the whole quotation has to be in the current passage exactly once. Its *target words* are the ones that it strikes or, if it only inserts, the ones that it quotes. It may give the `version` of the passage that it was drafted against, and is refused if the passage is at another. Without one, it's read against the text as it stands. If another sponsor was first to use its `id`, even in a filing that was refused or in an earlier run, it's refused with "another sponsor has used that id", before any other reason and each time. Names are compared exactly. A repeat by the first sponsor is a bad line.
- A **cutoff** ends filing for a passage, which is then `closing`. Only a sponsor in the rules' `may_file_late` can still file on it. It's `closed` once no amendment to it is being checked or waiting for a vote, and then nobody can.
- A **check** is a clerk's verdict in place of the checker's: `passed`, or `failed` with an optional `reason`. It may give a `version`, and is a bad line if its amendment is pending and the passage is at another. Without one, it's taken as naming the version at which its amendment was filed. So after an adoption in that passage, a clerk has to name the version, and a verdict that's sent again never counts for a later text.
- A **vote** is `adopted` or `rejected`, and also decides every identical amendment. After an adoption, an amendment *falls* if any of its target words were struck, or had words put between them. Every other one that's pending on that passage is checked afresh, whoever passed it, and is off the list until its new verdict. Only that verdict makes a notice. If it has ever passed, a vote on it still counts meanwhile. A vote applies the amendment that it names, as drafted. So a wide draft can still fell amendments to words that it puts back unchanged, if it has no narrower twin or if the vote names it anyway.
- A **keep** records a carried vote that its `words` stand. It may give `after`, `before` and `version`, as a filing does, and may come after the cutoff, until the passage is closed. Every pending amendment that would strike one of those words or insert between two of them is *precluded*, even if it's being checked or would put the same spelling back, and a later filing that would is refused. One that inserts just before or after them stays. Kept words stay kept as adoptions move them. A keep changes no text or version, and sends nothing back to be checked.
- A keep with `"whole":true`, and no quotation, keeps all of a passage's words, precludes all its pending amendments and closes it. It may give a `version`, and is a bad line while an amendment to that passage is being checked. A keep with neither `words` nor `"whole":true`, or with both, is a bad line too.

Words are split at ASCII whitespace and at no-break spaces (U+00A0). Each `(`, `[` or `“` that begins a word is a word of its own, and so is each `,`, `.`, `;`, `:`, `)`, `]` or `”` that ends one. Straight quotes and hyphens stay in their words. So `thirty` isn't found in `"thirty days"` or `thirty-one`, and a sponsor has to quote `"thirty` or `thirty-one`. A bracket inside a word stays too, so `3(a)` is `3(a` and `)`.

## What it writes
Each line of standard output is a report in JSON, with one of these as its `type`.

- `list` has the next `votes`, one for each group of identical amendments that have passed a check of the current text. A vote's `amendment` is the member that strikes the fewest words, and one that only inserts strikes none. The chamber's order breaks ties, and `identical` has the other members in that order. The vote also has that amendment's `sponsor`, `strike` and `insert`, the `proposed` text and its number of `rivals`. Those are the pending amendments, checked or not, that it doesn't name and that keeping its struck words would preclude. If it only inserts, they're the ones that only insert at the same point. `being_checked` says how many more amendments may join them, and `waiting_for` has the first `list_size` of those in the chamber's order, each with its `amendment` and `passage`. A group is *held* off the list, and takes no place, while an amendment to its passage that ranks ahead of its *leader*, its first member in the chamber's order, is being checked. A vote on it still counts.
- `bill` has each passage's `number`, `stage`, `version` and `text`. The version is its number of adoptions. A passage with kept words also has `kept`: its stretches in the text's order, each with its `words` and the place that they're `at`, counting words and marks from 1. Keeps that share a word join into one stretch. Those that only touch stay apart, so words may go between them.
- `notice` tells a `sponsor` the `status` of an `amendment`. On the way that's `received`, `check_delayed` or `passed_check`, and in the end `refused`, `failed_check`, `adopted`, `rejected`, `fell` or `precluded`. It may have a `reason`, or name the deciding vote in `vote_on`. After a run's last list, each amendment that's still pending gets `undecided`, in order of filing. That doesn't end it or change the exit code, and with a journal each run that finishes says so again.
- `bad_line` has the number of a `line` that changed nothing, and the `reason`.

The list and the bill are issued at the start and whenever they change: at once after a vote, a cutoff, a keep or a filing that holds a listed vote, and otherwise up to twice a second. In a backlog, the desk first reads on for as long as the last list took to work out, so one list and one bill may cover many such events. With 500,000 amendments pending, that delays them by about a tenth of a second.

## The chamber's rules
    {"list_size": 3, "order": ["passage", {"sponsor": ["Government"]}, {"kind": ["strike", "replace", "insert"]}, "position"]}

Each criterion breaks the ties of those before it, and the order of filing breaks the rest. `"passage"` puts the lowest number first, `"position"` the earliest in its passage, and `"most_words_changed"` the one that strikes and inserts the most. `sponsor` and `kind` put those that they name first, in that order. A group stands where its first member would.

The rules may also have a list of sponsors, such as `"may_file_late": ["Government", "Rapporteur"]`. They may file on a passage that's `closing`, just as on one that's `open`. Names are compared exactly, case included, and if the field is left out or empty, nobody may. Once such a filing is taken up, it's like any other amendment: it gets no better rank, and its passage stays `closing` while it's pending.

## The checker
It's started for each amendment, in the chamber's order, and again after each adoption in its passage. A check of the earlier text is then stopped, and its answer is discarded. It reads a line of JSON with `id`, `sponsor`, `passage`, `strike`, `insert`, and the `current` and `proposed` text. It prints `passed`, `failed` or `failed: REASON`, and exits with 0.

Anything else, such as a crash, a timeout or over 64 KiB of output, is no verdict. The check is tried again after a pause that grows from 1 to 30 seconds, for as long as the input is open. After that, a retry that's already waiting is still made, but no more are added for a check that has had three tries. The desk then gives up on it.

## After a crash
With `--journal`, each event is on disk before anything is reported about it. Run the same command again, and send the events that got no answer. The last notices may be repeated, and in a backlog those can be thousands.

A journal from before passages had versions is refused, with exit 2, since its events could now give another text. Finish that sitting with the program that started it. One from before keeps still opens, but once it holds a keep, the earlier program refuses it.

The journal also notes who may file late, so changing `may_file_late` between runs only affects the filings still to come. A journal from before that field still opens, but once a run has named anyone there, the earlier program refuses it. So it does once the journal holds a filing under another sponsor's id.

A restart reads the whole journal. That takes about a second with 500,000 amendments to one passage, even after thousands of rejections. An adoption or a keep has to go through all that's pending on its passage, so at that size each adds some 15 ms or 5 ms. The first rejections after an adoption add up to 0.2 s between them.

A journal that has lost its end, as a partial copy may have, looks like one from an earlier crash. The desk carries on without the lost events, even votes, so compare its first `bill` with the last one that you saw.

## What's proved
These rules are about what the desk does with each event once it has read it, and they don't rule out a crash. They share three gaps, which are only tested:
- Reading the bill, the rules and the events, and how a text is split into words and written out.
- Carrying on after a restart. The proofs cover one run, and a journal that has lost its end can undo a vote or reopen a passage.
- When reports come out, and that each one does. A list or a bill is proved right for the moment when it's worked out.

**The bill**
- A passage's words are always the original's with the adopted amendments applied in order, and a closed passage never changes or reopens.
- A vote counts if, and only if, its amendment is pending and has ever passed a check, even of an earlier text. Whatever its result, it ends that amendment and every identical one.
- An adoption applies its amendment to its own passage, and no other event changes any text.
- A cutoff or a whole keep ends open filing for the passage that it names, and no other.
- An event that doesn't fit, such as a vote on a fallen amendment, leaves the bill and its amendments as they were. A verdict on another version is one of those, and so is one that names none if its passage has had an adoption since the filing. Every other event is acted on.

**Keeps**
- Words that the chamber has kept stay in the bill, side by side and in order, whatever is filed or adopted later. No pending amendment would strike or part them.
- A keep of quoted words counts if, and only if, it has some words, its passage isn't closed and is at any version that it names, and its quotation is there exactly once. It ends every amendment that would strike or part those words, and no other. From then on it bars just such amendments. Nothing but a keep adds to what's kept.
- A whole keep counts if, and only if, it has no quotation, its passage isn't closed and is at any version that it names, and no amendment to it is being checked. All its words are then kept, and it's closed.
- A keep changes no text, version or verdict, and no other passage. A passage's stretches are in the text's order, and no two share a word.

**Amendments**
- A filing with a new id is taken up if, and only if, all of these hold:
  - Its passage is open, or else is closing and `may_file_late` names its sponsor.
  - If it names a version, the passage is at that version.
  - Its quotation is there exactly once.
  - It changes something, and wouldn't strike or part kept words.
- An id belongs to the first sponsor who files under it. Anyone else's filing under it is refused to them by name, for that reason, and changes nothing.
- Once it's taken up, it strikes and inserts the words that were filed, at the place that was quoted.
- After a cutoff, only a sponsor in this run's `may_file_late` can have an amendment taken up. The desk takes a filing's word for who its sponsor is.
- A passage that has closed stays closed, whoever files.
- A pending amendment keeps its sponsor, its place in the order of filing, the version at which it was filed and the words that it strikes and inserts.
- An amendment passes a check only by a `passed` verdict on it, and a checker's answer is a verdict only if the checker exited with 0.
- After an adoption, every amendment that's pending on that passage needs a new verdict. A verdict counts only for the version that it names, or else the one at which its amendment was filed. That a checker's answer names the version that the checker was shown is only tested.
- A pending amendment's target words are all in place, and are the very words that it was filed against.
- A passage isn't closed while an amendment to it is pending. An amendment stops being pending only by failing its check, by a vote on it or an identical one, by an adoption that strikes or splits its target words, or by a keep that precludes it. It never comes back.
- The event that ends an amendment makes exactly one notice of that, which has the sponsor's name and says how it ended. No other event makes such a notice for it, though another sponsor who uses its id is refused under their own name.

**The list**

Here, "passed its check" means since the last adoption in its passage. The list is proved to follow each amendment's rank, but that the rank follows the chamber's `order` is only tested.
- Only a pending amendment that has passed its check is listed.
- Two share a vote only if they'd leave the same words, and no effect is listed twice.
- A group names every amendment with its effect that has passed its check, once each, even if the list is full. None of them is ranked ahead of its leader.
- A group's vote is on the member that strikes the fewest words. No amendment that has passed its check would leave the same text by striking fewer.
- No group is listed while an amendment to its passage, ranked ahead of its leader, is being checked.
- The list is in order of rank. An amendment that has passed its check is left off only if one that's ranked ahead of it on its passage is being checked, or the list is full of groups that aren't ranked behind it.

**Reports and the journal**
- The `bill` report has each passage's number, stage, version, words and kept stretches.
- The `list` report has each group's passage and members. For the one that the vote is on, it has the sponsor, the words that it inserts and the text that it would leave.
- The `undecided` notices name every pending amendment, under its sponsor's name, and no other.
- Each event that the desk acts on is queued for the journal, and its notices for the output. A vote, a cutoff or a keep makes the list and the bill due at once.
- With a journal, the queued events are added to it before any report is written, in a form that reads back as the same events. That nothing is dropped from a queue, and that the journal survives a crash, is only tested.

## What's checked at run time
- A desk starts with no pending amendments, an edit lies within its passage, and an adoption leaves kept words alone. A bug that broke one of those, or made an index or a lookup fail, would stop the program.
- A journal is refused if it's for another bill, was started by a version of the program that reads events differently, or has a whole entry that can't be read or replayed.

## What's only tested
- Reading the bill, the rules and the events, splitting text into words and writing it out, how the criteria make a rank, the order of a group's members after its leader, and so which of those wins a tie for the vote, the order of notices, the reasons that are given, `waiting_for`, `rivals`, and the rest of each report. There are examples of each. Generated debates, with punctuation and any chamber rules, are compared with a plain model, apart from the reasons.
- Carrying on from a journal. Generated debates run through `main` on a simulated machine, are killed and restarted under new rules, and are compared with the same model. Two fixed debates, one with a late filing, also meet power cuts and a failing disk. Other generated debates resend events, and see that a clerk had passed each text that's listed.
- The event loop, so when reports come out and that each notice does, and that a filing which holds a listed vote reissues the list at once. So are the checks: what the checker is sent, how its answer is read, the jobs, timeouts and retries, and `check_delayed`. These run on the simulated machine, with broken checkers. Generated cases compare the order of checks with the model, see that a checker was shown each text that's listed, and see that neither retries nor fresh checks are starved.
- The built program, in a live debate with real checkers, with a checker that starts a child, with an answer that an adoption overtakes, and with 500,000 amendments to one passage, before its cutoff and after. Those take about 330 MB, 400 MB after many rejections, or 550 MB if one vote or keep ends them all. It's also timed on a restart after thousands of rejections, and on backlogs with cutoffs, votes, keeps or filings that hold a vote scattered through them. With a trivial checker, it ran some 2,500 checks a second on four cores.
