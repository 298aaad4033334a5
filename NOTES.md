# Notes

## Rules that must always hold
1. The bill that I'm shown is the original with the adopted amendments applied in the order of their votes, each as it was filed.
2. An amendment whose target words are gone never reaches a vote.
3. A passage isn't closed while my timely amendment to it is being checked, or is waiting for its vote.
4. After a cutoff, only a sponsor whom the rules allow can have an amendment taken up. A passage that has closed stays closed, whoever files.
5. My amendment shares a vote only with amendments that would leave exactly the same text, and no effect is on the list twice. Once mine has passed a check of the current text, any listed vote with its effect names it, once, and strikes no more words than mine does.
6. The list follows the chamber's rules. No group is listed while an amendment to its passage that ranks ahead of its leader is being checked.
7. An event that names a version counts against that version or not at all, and a verdict that names none is about the version at which its amendment was filed. An amendment is listed only if it passed a check of its passage as it now stands, even when events are resent. There's one exception: a verdict that an older journal saved stands, even if it was a resent one for a text that nobody checked, and a restart doesn't check that amendment again.
8. My amendment never vanishes: I'm told how it ends, under my own name and only once unless a restart repeats the notice, and a checker that breaks doesn't end it. If it's still pending when a run finishes, I'm told that. If I file under another sponsor's id, I'm told that too, and their amendment isn't harmed.
9. Words that the chamber has kept stay in the bill, side by side and in order, whatever is filed or adopted later. A keep of quoted words ends every amendment that would strike or part them, and no other.
10. With a journal, a restart takes back nothing that has been reported, even if the program before this one wrote the journal.

## Other rules

### Reading
- A line of the bill ends with LF, CR LF or CR. A bill with no passages, a line with no number or a repeated number stops the desk from starting. So does a fault in the rules, such as a `may_file_late` that's `null`.
- Words are split at ASCII whitespace and at no-break spaces (U+00A0), which count as spaces anywhere in the bill or a quotation. Each `(`, `[` or `“` that begins a word is a word of its own, and so is each `,`, `.`, `;`, `:`, `)`, `]` or `”` that ends one. So `3(a)` is `3(a` and `)`.
- Text is issued with single plain spaces, with none after such an opening mark or before such a closing one.
- Sponsors' names are compared exactly, case included. `may_file_late` may repeat one.
- Blank lines of input are skipped. A field that the desk doesn't know makes a bad line, so that a misspelled `insert` can't turn a replacement into a strike. So does a `version` that's negative or has a fraction.

### Filings
- An amendment is timely if it's read before its passage's cutoff or, if `may_file_late` names its sponsor, before that passage has closed. No clock is consulted, and a late filing that's taken up is like any other. One that isn't timely is refused as late, whatever its version.
- An id belongs to the first sponsor whose filing under it could be read, even if that was refused or came in an earlier run. A verdict or a vote that names it is about that amendment. A repeat by that sponsor is a bad line. Anyone else's is refused each time with "another sponsor has used that id", before any other reason.
- A filing is refused if it names no passage of the bill or another version, would change nothing, or quotes no words. So nothing can be filed on a passage that has been wholly struck. Any other event with a wrong passage, version or quotation is a bad line.
- A rejected amendment may be filed again under a new id.

### Checks
- Checks start in the chamber's order. One is stopped, and its answer discarded, as soon as its amendment ends, a clerk gives the verdict or its passage changes.
- The first verdict on the current text stands, whoever gave it, and a later one is a bad line.
- A check that an adoption sends back is a fresh one, and makes no notice until it has a result. Its tries are counted anew, so its sponsor may get `check_delayed` again.
- The pause before a retry grows from 1 to 30 seconds. While fresh checks are waiting, retries start in at most half of the jobs, and with one job the two take turns.
- Once the input has ended, a retry that's waiting is still made, but no more are added for a check that has had three tries.

### Votes
- A vote may name any pending amendment that has ever passed a check, even one that's held, off the list or being checked again, since the list can change while the chamber votes. Any other vote is a bad line, and isn't kept for later.
- A vote also ends the amendments that are being checked, if they're identical or they fall. Each notice names it in `vote_on`.

### Keeps
- A keep may come until its passage is closed. It changes no text or version, and sends nothing back to be checked.
- A keep needs either `words` or `"whole":true`, and is a bad line with neither or both. A blank field quotes nothing, and `"whole":false` is the same as leaving it out.
- A keep goes by how each amendment is drafted. So it precludes one that's being checked or would put the same spelling back, and it can preclude one member of a group and leave another. One that inserts just before or after the kept words stays, unless the keep is whole.
- A whole keep is a bad line while any amendment to its passage is being checked, even again or by a broken checker. A clerk's verdict clears the way. A passage that has been wholly struck can be kept whole, and then has no `kept`.
- `kept` has a passage's stretches in the text's order, each with its `words` and the place that they're `at`, counting words and marks from 1. Keeps that share a word join into one stretch. Those that only touch stay apart, even if an adoption brought them together, so words may go between them.

### Reports
- Groups are worked out from the current text, so an adoption can join or split them. A held group takes no place on the list, and even an identical amendment holds it if that's being checked and ranks ahead of the leader.
- In choosing a group's vote, an insertion strikes no words, and the chamber's order breaks ties. `identical` has the other members in that order.
- A vote's `rivals` are the pending amendments that it doesn't name and that keeping its struck words would preclude, which can include an identical one that's being checked. If it only inserts, they're those that only insert at the same point.
- `waiting_for` has up to `list_size` amendments, in the chamber's order.
- In a backlog, the desk reads on for as long as the last list took to work out, so one list and one bill may cover many votes, cutoffs or keeps.
- The `undecided` notices follow a run's last list, in the order of filing, and don't change the exit code. Each run that finishes gives them again, but one that's killed or exits with 3 may not.

### The journal
- The rules may change between runs. A filing is judged by the `may_file_late` of the run that read it, and no later run drops it or takes it up.
- A journal with a whole entry that can't be read or replayed is refused.
