# Amendment Flood Desk

In a contested debate, senators file amendments faster than clerks can read them. This program, the *desk*, sends each amendment for a drafting check and groups those that would leave the same text. It keeps issuing a short voting list for the chair, notices for the amendments' sponsors, and the bill as it stands.

## An example
The folder `example` has a short bill, whose second passage is "The Minister shall answer a request within thirty days, and shall publish the answer." These commands build the desk and give it seven amendments. They need Stet and Python 3.

```sh
stet build
rm -rf tmp/sitting
desk() { tmp/main example/bill.txt example/rules.json --checker example/checker --journal tmp/sitting; }
desk < example/filings.jsonl
```

The desk prints each report as one line of JSON. Here is its last voting list, with line breaks added. A1 and A2 would both change "thirty" to "ten", so they share a vote.

```json
{"type":"list","being_checked":0,"waiting_for":[],"votes":[
  {"amendment":"A4","sponsor":"Government","identical":[],"passage":2,"strike":"shall","insert":"may",
   "proposed":"The Minister shall answer a request within thirty days, and may publish the answer.","rivals":0},
  {"amendment":"A1","sponsor":"Rossi","identical":["A2"],"passage":2,"strike":"thirty","insert":"ten",
   "proposed":"The Minister shall answer a request within ten days, and shall publish the answer.","rivals":1},
  {"amendment":"A3","sponsor":"Greco","identical":[],"passage":2,"strike":"thirty","insert":"ninety",
   "proposed":"The Minister shall answer a request within ninety days, and shall publish the answer.","rivals":2}]}
```

The chamber now rejects A4 and adopts A1. A second run carries on from what the first one saved.

```sh
desk < example/votes.jsonl
```

The word "thirty" is gone, so a notice tells Greco that A3 can't be put to a vote.

```json
{"type":"notice","sponsor":"Greco","amendment":"A3","status":"fell","vote_on":"A1"}
```

The new bill has the amended passage. Its `version` counts the votes that have amended it, and it's `closed` because the chair has ended filing and nothing is left to decide.

```json
{"number":2,"stage":"closed","version":1,
 "text":"The Minister shall answer a request within ten days, and shall publish the answer."}
```

## The words that the desk uses
- An amendment is **pending** from when the desk takes it up until it ends. Its **target words** are those that it strikes or, if it only inserts, those that it quotes to say where.
- A **verdict** says whether an amendment passed its drafting check. It comes from the **checker**, a program that you supply, or from a clerk. A pending amendment is **being checked** until it has passed a check of its passage as that now stands.
- Amendments are **identical** if they would leave the same text. Those that have passed form a **group**, and its **leader** is the one that the chamber's rules put first.
- An amendment **falls** when the adoption of another strikes its target words or puts words between them.
- A passage's **version** starts at 0, and goes up by one with each adoption.
- A **cutoff** is the chair's order that ends filing for a passage. The passage goes from `open` to `closing`, and is `closed` once nothing is pending on it.
- A **keep** is a carried vote that some words stand. It ends, or **precludes**, every amendment that would strike or part them, and later ones are refused.
- The **journal** is a folder in which the desk saves a sitting.

## Running a sitting
    tmp/main BILL RULES --checker PROGRAM [--jobs N] [--timeout DURATION] [--journal FOLDER]

`BILL` is a text file with one line for each passage, such as `2. The Minister shall…`. In a live debate, keep standard input open and write each event as it happens. The desk ends when its input and its checks have ended. It exits with 1 if a line couldn't be used or an amendment couldn't be checked, with 2 if it couldn't start, and with 3 if its input, output or journal failed.

### The chamber's rules
`RULES` is a JSON file such as this one.

    {"list_size": 3, "may_file_late": ["Government"],
     "order": ["passage", {"sponsor": ["Government"]}, {"kind": ["strike", "replace", "insert"]}, "position"]}

The list has at most `list_size` votes. In `order`, each criterion breaks the ties of those before it, and the order of filing breaks the rest, which gives each amendment its *rank*. `"passage"` puts the lowest number first, `"position"` the earliest place in its passage, and `"most_words_changed"` the amendment that strikes and inserts the most. `sponsor` and `kind` put those that they name first, in that order. Only the sponsors in the optional `may_file_late` may file on a passage that's `closing`.

### Events
Each line of standard input is one event.

    {"type":"amendment","id":"A1","sponsor":"Rossi","passage":2,"strike":"thirty","insert":"ten"}
    {"type":"amendment","id":"A2","sponsor":"Conti","passage":2,"insert":"working","before":"days"}
    {"type":"cutoff","passage":2}
    {"type":"check","amendment":"A1","result":"passed"}
    {"type":"vote","amendment":"A1","result":"adopted"}
    {"type":"keep","passage":2,"words":"ten days"}

- An `amendment` needs a new `id`, and has `strike`, `insert` or both. `after` and `before` quote the neighboring words, and the whole quotation has to be in the passage exactly once.
- A `check` is a clerk's verdict, which is `passed`, or `failed` with an optional `reason`.
- A `vote` is `adopted` or `rejected`, and also decides every identical amendment. After an adoption, all that's still pending on that passage is checked again.
- A `keep` quotes its `words` as an amendment does. With `"whole":true` and no quotation, it keeps the whole passage, precludes all that's pending there and closes it, unless an amendment to it is being checked.

An amendment, a check or a keep may name a `version`, and then counts only if the passage is at that version. Without one, an amendment or a keep is read against the text as it stands, and a check is about the version at which its amendment was filed. So after an adoption, a clerk has to name the version.

### Reports
- A `list` has the next `votes`, one for each group, in the order of their leaders. Each vote is on the member that strikes the fewest words, and `rivals` counts the other amendments that compete for those words. A group is *held* off the list while an amendment to its passage that ranks ahead of its leader is being checked. `being_checked` says how many amendments are being checked, and `waiting_for` names the first of them.
- A `bill` has each passage's `number`, `stage`, `version` and `text`, and any `kept` words.
- A `notice` tells a sponsor the `status` of an amendment. On the way that's `received`, `check_delayed` or `passed_check`, and in the end it's `refused`, `failed_check`, `adopted`, `rejected`, `fell` or `precluded`. When a run finishes, each amendment that's still pending gets `undecided`, which doesn't end it.
- A `bad_line` has the number of a `line` that changed nothing, and the `reason`.

The list and the bill are issued at the start and whenever they change. That's at once after a vote, a cutoff, a keep or a filing that holds a listed vote, and otherwise up to twice a second.

### The checker
The desk starts the checker once for each check. The checker reads a line of JSON with `id`, `sponsor`, `passage`, `strike`, `insert`, and the `current` and `proposed` text. It prints `passed`, `failed` or `failed: REASON`, and exits with 0. Unless `--jobs` and `--timeout` say otherwise, 8 checks run at once and each may take 30 seconds. Anything else, such as a crash, a timeout or over 64 KiB of output, is no verdict, and the check is tried again for as long as the input is open.

### After a crash
Without `--journal`, nothing is saved. With it, each event is on disk before anything is reported about it. Run the same command again, and send the events that got no answer. The last notices may be repeated, and after a backlog those can be thousands.

A journal opens if it was started with the same bill file, byte for byte, and no other run is using it. An earlier program's journal opens too, if that program showed a `version` in its bills. Any older one is refused with exit 2, so finish that sitting with the program that started it. An earlier program may refuse a journal that this one has written to.

## Limits
- A quotation has to be whole words, and case matters. Most punctuation at either end of a word is split off, but straight quotes and hyphens aren't. So `thirty` is found in `(thirty days)`, and not in `"thirty days"` or `thirty-one`.
- A vote applies the amendment that it names, as drafted. A wide draft fells the amendments to all the words that it strikes, even those that it puts back.
- The desk takes a filing's word for who its sponsor is.
- A journal that has lost its end, as a partial copy may have, opens with no warning and without the lost events, even votes. So compare its first `bill` with the last one that you saw.
- The desk is tested with 500,000 amendments to one passage, which take 300 to 560 MB. At that size a list takes about a tenth of a second, a restart about a second, an adoption 15 ms and a keep 5 ms. With a trivial checker, four cores run some 2,500 checks a second.

## What's proved
`stet prove` proves these rules for every event that the desk has read, within one run. A list or a bill is proved right for the moment when it's worked out. The proofs don't rule out a crash, since a few facts are only checked at run time, such as that an edit lies within its passage.

- **The text.** A passage's words are always the original's with the adopted amendments applied in order. A closed passage never changes or reopens. Kept words stay in the bill, side by side and in order.
- **Filing.** A filing with a new id is taken up, just as it was filed, if and only if it's in time, fits the passage and any version that it names, changes something and leaves kept words alone. A filing under another sponsor's id is refused to its own sponsor, and changes nothing.
- **Pending amendments.** Their target words are all in place, and their passage isn't closed. One ends only by failing its check, by a vote on it or an identical one, by falling or by being precluded. The event that ends it makes exactly one notice of that, under its sponsor's name, and it never comes back. The `undecided` notices name all that's pending, and nothing else.
- **Verdicts.** An amendment passes only by a `passed` verdict for its passage's current version, and needs a new one after each adoption there. A checker's answer counts only if it exited with 0.
- **Votes and keeps.** A vote counts if and only if its amendment is pending and has ever passed a check, and it ends every identical amendment. A keep of quoted words ends every amendment that would strike or part them, and no other. A whole keep doesn't count while an amendment to its passage is being checked. An event that the desk can't act on leaves the bill and its amendments as they were.
- **The list.** It has only pending amendments that have passed a check of the current text, and no effect twice. A vote names its whole group, is on a member that strikes the fewest words, and shows the text that it would leave. The groups are in order of rank, and none is listed while it's held. An amendment that has passed is left off only if one that ranks ahead of it on its passage is being checked, or the list is full of groups that aren't ranked behind it.
- **Saving.** Each event that the desk acts on is queued for the journal, and the queue is saved before any report is written, in a form that reads back as the same events.

## What's only tested
`stet test --scripts` runs examples, generated debates that are compared with a plain model, and the built program on floods and a live debate. These jobs have only those tests:

- Reading the bill, the rules and the events, splitting text into words, and writing it out.
- Making a rank from the chamber's `order`, ordering a group's members after its leader, and so choosing among those that strike equally few words.
- The order of the notices, their reasons, and the list's `strike`, `rivals`, `being_checked` and `waiting_for`.
- Issuing each report, and doing so on time.
- Running the checker, which includes its timeouts and retries, and that its answer counts for the version that it was shown.
- Carrying on from a journal after a kill, a power cut or a failing disk, and dropping nothing that was queued for it.
