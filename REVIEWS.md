# Reviews

## 2027-01-09, of 619346d
One bug, which is a slow restart. I found no wrong answer and no panic, and lost no data except in gap 4 below.

### What I tried
All of it was on the built program.
- 300 random live debates with a flaky checker, each killed three times and restarted under a new `may_file_late`. I watched for a late filing by the wrong sponsor, a passage that reopens or closes early, lost kept words, an ended amendment on the list, and a sponsor who's told two endings or none.
- Odd JSON, bills and rules: repeated and null fields, byte order marks, other encodings, a last line that's cut short, and the desk piped into itself.
- Checkers that are missing, hang, trap the stop signal or leave a child behind. Also 3,000 jobs, a stalled reader, a full output and input that never pauses.
- A journal with each byte damaged in turn, cut short, missing a file, replaced while in use, and opened twice, once through a link.
- A filing of 100 MB, a passage of 20,000 words, and floods with many votes or a long list.

### Bug: a restart takes minutes once a large flood has had many votes
**Input.** README.md's flood of 500,000 amendments to one passage, all passed, and then 2,000 rejections.

    awk 'BEGIN { printf "1."; for (i = 0; i < 200; i++) printf " w%d", i; print "" }' > bill.txt
    echo '{"list_size":10,"order":["position"]}' > rules.json
    printf '#!/bin/sh\nexec sleep 500\n' > hang; chmod +x hang
    sit() { tmp/main bill.txt rules.json --checker ./hang --timeout 10m --journal sitting; }
    awk 'BEGIN {
      for (i = 0; i < 500000; i++) {
        printf "{\"type\":\"amendment\",\"id\":\"A%d\",\"sponsor\":\"Rossi\",\"passage\":1,", i
        printf "\"strike\":\"w%d\",\"insert\":\"x%d\"}\n", i % 200, i
        printf "{\"type\":\"check\",\"amendment\":\"A%d\",\"result\":\"passed\"}\n", i
      }
      for (i = 0; i < 2000; i++)
        printf "{\"type\":\"vote\",\"amendment\":\"A%d\",\"result\":\"rejected\"}\n", i * 200
    }' | sit > out
    time sit < /dev/null > again

**The right answer.** The chair has the bill and the list again in seconds. A flood of this size with no votes restarts in 1.3 s, and each of these votes ends one amendment and changes no text.

**What it did.** The restart printed nothing for 133 s, and then exited with 0. The first run took 135 s too, though a chamber that votes one at a time wouldn't notice that. With 500 votes the restart took 31 s, and with 100,000 amendments and 1,000 votes it took 5 s. So it only hurts in a very large flood.

### Gaps for the owner to decide
README.md or NOTES.md allows each of these, and each could hurt someone. I saw them all. Unless it says otherwise, the passage is "Answer within thirty days, and publish the answer."

1. **A padded copy can fell everyone else's amendments.** Rossi files "ten" for "thirty", and Conti "file" for "publish". Greco then files Rossi's change, but drafted as striking the whole sentence and putting it back with "ten". Ordered by `position`, Greco leads the group. Adopting it changes one word, yet Conti's amendment falls. After a cutoff that also closes the passage, so the Government's compromise is refused. The list's only warnings are `strike` and `rivals`. Should a group's vote apply its narrowest member?
2. **The Government can lose its chance to file late.** A cutoff with nothing pending closes the passage at once, and so does the end of its last amendment. The compromise is then refused with "it was filed after the cutoff". The ticket asks for this. Should the chair be able to hold a passage at `closing`?
3. **A vote counts for an amendment that's off the list.** Pass "working" after "thirty", and "working hours" for "days", and adopt both before the second is checked again. The bill then has "working working hours", which the example's checker fails. Likewise, adopting a held amendment fells the better-ranked one that's being checked, and can close the passage. Should such a vote bring a warning?
4. **A journal that has lost its end takes back votes, with no warning.** I cut a copy just before its second adoption and a cutoff. The restart exited with 0 and wrote nothing to standard error. A closed passage was open again with its earlier text, and the adopted amendment was back on the list. Should the desk keep something that shows the loss?
5. **A filing with no `version` can land on words that its sponsor never saw.** Just after "thirty days" became "ten days, or thirty weeks", "sixty" for "thirty" was taken up and listed as "sixty weeks". Should the rules be able to require a version?
6. **A sponsor who picks someone else's id gets no notice.** Conti files `A` after Rossi has. There's only a `bad_line`, which names neither the sponsor nor the id, and every notice about `A` is Rossi's. Should Conti be told?
7. **A very long list is slow.** With 100,000 different amendments that have passed, a `list_size` of 1,000,000 took 68 s, and one of 10 took 0.4 s. SPEC.md asks for a short list, but the rules set no limit. Should they?
