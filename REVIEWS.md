# Reviews

## 2027-01-09, of 619346d
One bug, which is a slow restart. I found no wrong answer and no panic, and lost no data except in gap 4 below.

### What I tried
All of it was on the built program.
- 300 random live debates with a flaky checker, each killed three times and restarted under a new `may_file_late`. I watched for a late filing by the wrong sponsor, a passage that reopens or closes early, lost kept words, an ended amendment on the list, and a sponsor who's told two endings or none.
- Odd JSON, bills and rules: repeated and null fields, byte order marks, other encodings, a last line that's cut short, and the desk piped into itself.
- Checkers that are missing, hang, trap the stop signal or leave a child behind. Also 3,000 jobs, a stalled reader, a full output and input that never pauses.
- A journal with each byte damaged in turn, cut short, missing a file, replaced while in use, and opened twice, once through a link.
- A filing of 100 MB, a passage of 20,000 words, and floods with many votes or a long list.

### Bug: a restart takes minutes once a large flood has had many votes
**Input.** README.md's flood of 500,000 amendments to one passage, all passed, and then 2,000 rejections.

    awk 'BEGIN { printf "1."; for (i = 0; i < 200; i++) printf " w%d", i; print "" }' > bill.txt
    echo '{"list_size":10,"order":["position"]}' > rules.json
    printf '#!/bin/sh\nexec sleep 500\n' > hang; chmod +x hang
    sit() { tmp/main bill.txt rules.json --checker ./hang --timeout 10m --journal sitting; }
    awk 'BEGIN {
      for (i = 0; i < 500000; i++) {
        printf "{\"type\":\"amendment\",\"id\":\"A%d\",\"sponsor\":\"Rossi\",\"passage\":1,", i
        printf "\"strike\":\"w%d\",\"insert\":\"x%d\"}\n", i % 200, i
        printf "{\"type\":\"check\",\"amendment\":\"A%d\",\"result\":\"passed\"}\n", i
      }
      for (i = 0; i < 2000; i++)
        printf "{\"type\":\"vote\",\"amendment\":\"A%d\",\"result\":\"rejected\"}\n", i * 200
    }' | sit > out
    time sit < /dev/null > again

**The right answer.** The chair has the bill and the list again in seconds. A flood of this size with no votes restarts in 1.3 s, and each of these votes ends one amendment and changes no text.

**What it did.** The restart printed nothing for 133 s, and then exited with 0. The first run took 135 s too, though a chamber that votes one at a time wouldn't notice that. With 500 votes the restart took 31 s, and with 100,000 amendments and 1,000 votes it took 5 s. So it only hurts in a very large flood.

### Gaps for the owner to decide
README.md or NOTES.md allows each of these, and each could hurt someone. I saw them all. Unless it says otherwise, the passage is "Answer within thirty days, and publish the answer."

1. **A padded copy can fell everyone else's amendments.** Rossi files "ten" for "thirty", and Conti "file" for "publish". Greco then files Rossi's change, but drafted as striking the whole sentence and putting it back with "ten". Ordered by `position`, Greco leads the group. Adopting it changes one word, yet Conti's amendment falls. After a cutoff that also closes the passage, so the Government's compromise is refused. The list's only warnings are `strike` and `rivals`. Should a group's vote apply its narrowest member?
2. **The Government can lose its chance to file late.** A cutoff with nothing pending closes the passage at once, and so does the end of its last amendment. The compromise is then refused with "it was filed after the cutoff". The ticket asks for this. Should the chair be able to hold a passage at `closing`?
3. **A vote counts for an amendment that's off the list.** Pass "working" after "thirty", and "working hours" for "days", and adopt both before the second is checked again. The bill then has "working working hours", which the example's checker fails. Likewise, adopting a held amendment fells the better-ranked one that's being checked, and can close the passage. Should such a vote bring a warning?
4. **A journal that has lost its end takes back votes, with no warning.** I cut a copy just before its second adoption and a cutoff. The restart exited with 0 and wrote nothing to standard error. A closed passage was open again with its earlier text, and the adopted amendment was back on the list. Should the desk keep something that shows the loss?
5. **A filing with no `version` can land on words that its sponsor never saw.** Just after "thirty days" became "ten days, or thirty weeks", "sixty" for "thirty" was taken up and listed as "sixty weeks". Should the rules be able to require a version?
6. **A sponsor who picks someone else's id gets no notice.** Conti files `A` after Rossi has. There's only a `bad_line`, which names neither the sponsor nor the id, and every notice about `A` is Rossi's. Should Conti be told?
7. **A very long list is slow.** With 100,000 different amendments that have passed, a `list_size` of 1,000,000 took 68 s, and one of 10 took 0.4 s. SPEC.md asks for a short list, but the rules set no limit. Should they?

## 2027-01-09, second review, of 3bed9ed
One more bug of speed, with a backlog of events. I found no panic, and no answer that differs from README.md's rules, though gaps 1 and 2 end with a wrong list or bill. I looked where the first review didn't, and didn't run its cases again.

### What I tried
All of it was on the built program.
- 1,500 random debates against a model of my own, each killed twice and restarted under new rules. They had repeated words, punctuation, keeps and versions. Every notice and bad line, and each run's last list and bill, matched.
- How long a cutoff waits behind 100,000 checks that pass, crash, hang, can't start or print without end. It was answered within 30 ms each time.
- Checkers that don't read a 400 KB request, answer through `tee`, stop themselves, answer and then hang, or print exactly 64 KiB.
- Streams that are closed, non-blocking or one socket. SIGINT, SIGTERM and SIGHUP, which left no checker running.
- Extreme options and numbers, JSON nested a million deep, a 300 MB filing in the journal, and a journal folder with someone else's `events.0` in it.
- 500,000 amendments over 5,000 passages, and under an order that names 630 sponsors. Each took 5 s.

### Bug: a backlog takes minutes if cutoffs are scattered through a large flood
**Input.** A file of events, such as a clerk would send after an outage. It has 500,000 amendments to one passage, all passed, and among them a cutoff for each of 1,000 other passages, which have no amendments.

    awk 'BEGIN { printf "1."; for (i = 0; i < 200; i++) printf " w%d", i; print ""
      for (p = 2; p <= 1001; p++) print p ". Some words." }' > bill.txt
    echo '{"list_size":10,"order":["position"]}' > rules.json
    printf '#!/bin/sh\nexec sleep 500\n' > hang; chmod +x hang
    sit() { tmp/main bill.txt rules.json --checker ./hang --timeout 10m; }
    awk 'BEGIN {
      for (i = 1; i <= 500000; i++) {
        printf "{\"type\":\"amendment\",\"id\":\"A%d\",\"sponsor\":\"Rossi\",\"passage\":1,", i
        printf "\"strike\":\"w%d\",\"insert\":\"x%d\"}\n", i % 200, i
        printf "{\"type\":\"check\",\"amendment\":\"A%d\",\"result\":\"passed\"}\n", i
        if (i % 500 == 0) printf "{\"type\":\"cutoff\",\"passage\":%d}\n", i / 500 + 1
      }
    }' > mixed
    { grep -v cutoff mixed; grep cutoff mixed; } > apart
    time sit < apart > out1
    time sit < mixed > out2

**The right answer.** Both runs take seconds. They have the same events, and give the same notices, last list and last bill. No cutoff changes the list.

**What it did.** `apart` took 3.4 s, and `mixed` took 125 s. A vote at the end of the backlog would wait that long. With the flood spread over 1,000 passages, each cut off after its own filings, the times were 1.8 s and 46 s. The first fifth of `mixed` took 5 s, so this too only hurts in a very large flood. It differs from the first review's bug in that there are no votes, and a restart after such a backlog took only 2 s.

### More gaps for the owner to decide
README.md or NOTES.md allows each of these, and each could hurt someone. I saw them all. Passage 1 is "Answer within thirty days, and publish the answer."

1. **Resending after a crash can pass an amendment against a text that nobody checked.** Send at once: `A`, "working" after "thirty"; `B`, "working hours" for "days"; a clerk's `passed` for each, with no `version`; and the adoption of `A`. The output had closed, so the desk saved all five, answered none and exited with 3. As README.md says, I ran it again and sent the five again. The old verdict now counted for the new text, and `B` was listed as "thirty working working hours". Without the resending, the example's checker failed it. Should a clerk's verdict need a version, or README.md say to read the repeated notices before resending?
2. **A decision that the chamber has carried is dropped if a check is running.** Just after an adoption, a whole keep was a bad line, since another amendment was being checked again. That one was then listed, and its adoption changed the passage. Likewise the Government's compromise was adopted a moment before its check passed. That vote was a bad line, its rival was then adopted, and the compromise fell. The only warning is a `bad_line`, which names no amendment or passage. Should the desk hold that passage's votes until the decision is sent again?
3. **A wrong `failed` can't be undone.** A checker printed "failed: cannot reach the database" and exited with 0. After a cutoff, that ended every amendment and closed the passage. A clerk's `passed` was a bad line, and filing again was refused as late. Should a clerk be able to restore an amendment?
4. **Copies that look the same can fill the list.** For "thirty", file "ten", "ten" with a zero-width space, and "ten" with a Cyrillic "е". They took all three places, and pushed off the only different amendment. It can happen innocently too: "30 days" with a narrow no-break space (U+202F) isn't grouped with the plain one. Should invisible characters be refused, and every kind of space be a space?
5. **A rejected amendment can come straight back.** Filed again under a new id, it held the other vote on its passage and then led the list again. Only a cutoff or a keep stops that. Should an effect that was rejected be refused until the text changes?
6. **One amendment that crashes the checker can hold its whole passage.** It ranked first, so two votes left the list, and stayed off until a clerk failed it. `waiting_for` did name it. Should the hold end after some tries?
7. **The top of the list can be a later passage.** With `"passage"` first in the order, an adoption in passage 1 put a vote on passage 2 at the top until the fresh checks were done. A chair who calls the top vote goes out of order, and only `waiting_for` shows it. Should a hold reach the passages that rank behind it?
8. **The first bill can differ from the file, with no warning.** A wrapped passage, "1. This Act expires on 31 December" and then "2030. It may be renewed once.", became passages 1 and 2030. Also "suivant : 30 000 heures ; the words . . . stand." was issued as "suivant: 30 000 heures; the words... stand." Should numbers that are out of order be refused, and untouched text keep its spacing?
