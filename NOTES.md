# Notes

## Rules that must always hold
1. The bill that I'm shown is the original with the adopted amendments applied in the order of their votes, each as it was filed.
2. An amendment whose target words are gone never reaches a vote.
3. A passage isn't closed while my timely amendment to it is being checked, or is waiting for its vote.
4. After a cutoff, only a sponsor whom the rules allow can have an amendment taken up. A passage that has closed stays closed, whoever files.
5. My amendment shares a vote only with amendments that would leave exactly the same text, and no effect is on the list twice. Once mine has passed a check of the current text, any listed vote with its effect names it, once, and strikes no more words than mine does.
6. The list follows the chamber's rules. No group is listed while an amendment to its passage that ranks ahead of its leader is being checked.
7. An event that names a version counts against that version or not at all, and a verdict that names none is about the version at which its amendment was filed. An amendment is listed only if it passed a check of its passage as it now stands, even when events are resent. There's one exception: a verdict that an older journal saved stands, even if it was a resent one for a text that nobody checked, and a restart doesn't check that amendment again.
8. My amendment never vanishes: I'm told how it ends, under my own name and only once unless a restart repeats the notice, and a checker that breaks doesn't end it. If it's still pending when a run finishes, I'm told that. If I file under another sponsor's id, I'm told that too, and their amendment isn't harmed.
9. Words that the chamber has kept stay in the bill, side by side and in order, whatever is filed or adopted later. A keep of quoted words ends every amendment that would strike or part them, and no other.
10. With a journal, a restart takes back nothing that has been reported, even if the program before this one wrote the journal.

## Other rules
- An amendment is timely if it's read before the chair's cutoff for its passage or, if `may_file_late` names its sponsor, before that passage has closed. No clock is consulted.
- A vote settles an identical amendment that's still being checked, and one that's being checked falls as soon as its words go. Either way its check is stopped.
- A rejected amendment may be filed again, under a new id, for as long as that would be timely.
- A vote on an amendment that has fallen, or has never passed a check, is refused. It isn't kept for later, so it has to be sent again.
- A clerk can't overrule a verdict on the current text. The first one stands, whoever gave it, and a later one is a bad line.
- Words are compared exactly, case included. The bill is issued with single plain spaces, with none after an opening mark that's a word of its own, and none before a closing one.
- A no-break space is a space anywhere in the bill's file, so also after a passage's number.
- Struck words are gone even if the same amendment puts the same spelling back. So adopting "ten days" for "thirty days" fells an amendment to "days".
- A narrower twin that's being checked doesn't hold its group, unless it ranks ahead of the leader. The vote moves to it once it has passed.
- A group's leader is its first member that has passed. So an identical amendment that ranks ahead of that one, and is being checked, holds the group too.
- Groups are worked out from the current text, so an adoption can join or split them.
- A vote may name any pending amendment that has ever passed a check, even one that isn't on the latest list or is being checked again, since the list can change while the chamber votes.
- An id can be used once, even if its filing was refused. A verdict or a vote that names it is always about the first sponsor's amendment. A line that can't be read as a filing uses no id, and is a bad line whoever has that id.
- A filing that would change nothing is refused. So is any filing on a passage that has been wholly struck, since there are no words to quote.
- A `version` that's negative or has a fraction makes a bad line. A filing that isn't timely is refused as late, whatever its version.
- A field that the desk doesn't know makes a bad line, so that a misspelled `insert` can't turn a replacement into a strike. Blank lines are skipped.
- A check that an adoption sends back is a fresh one, even if it was waiting for a retry. Its tries are counted anew, so its sponsor may get `check_delayed` again.
- A keep goes by how each amendment is drafted, so it can preclude one member of a group and leave another.
- In a keep, as in a filing, a field that's blank quotes nothing, and a no-break space is blank. `"whole":false` is the same as leaving it out.
- A whole passage can't be kept while an amendment to it is being checked again after an adoption, or while its checker is broken. A clerk's verdict clears the way.
- A keep of quoted words that ends the last amendment to a `closing` passage closes it, even if that amendment was being checked.
- A passage that has been wholly struck can be kept whole. That closes it, and it has no `kept`.
- Stretches that an adoption brings side by side stay apart.
- An identical amendment that's being checked isn't named by the vote, so it can count among its `rivals`. A filing that only changes `rivals` doesn't reissue the list at once.
- While fresh checks are waiting, retries start in at most half of the jobs. With one job, the two take turns.
- A run that's killed, or stops early with exit 3, may not give its `undecided` notices. The next one that finishes does.
- A journal belongs to one bill file, byte for byte, and to one run at a time. The rules may change between runs.
- A filing is judged by the `may_file_late` of the run that read it. A later run under other rules neither drops one that was taken up, nor takes up one that was refused.
- A second cutoff doesn't stop those who may file late.
- A `may_file_late` that's `null` is a fault in the rules. A name in it may be repeated.
