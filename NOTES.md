# Notes

## Open questions
SPEC.md is a brief. These are the choices that the owner is likeliest to want changed.

- **What makes an amendment timely?** Here, it's timely if it's read before the chair's cutoff for its passage. No clock is consulted.
- **Is an amendment checked again when other words of its passage change?** Here it isn't. The check sees the passage as it stands when the check starts, and its verdict lasts as long as the target words do.
- **Does a vote settle an identical amendment that's still being checked?** Here it does, since otherwise the same words could be inserted twice.
- **May a rejected amendment be filed again?** Here it may, under a new id, until the cutoff.
- **What if the chamber votes on an amendment that has fallen, or hasn't passed its check?** Here the result is refused and reported, and the text stays as it was.

## Rules that must always hold
1. The bill that I'm shown is the original with the adopted amendments applied in the order of their votes.
2. An amendment whose target words are gone never reaches a vote.
3. A passage isn't closed while my timely amendment to it is being checked, or is waiting for its vote.
4. My amendment shares a vote only with amendments that would leave exactly the same text, and no effect is on the list twice.
5. The list follows the chamber's rules, and has only amendments that passed their check.
6. My amendment never vanishes: I'm told, and told the same thing, however it ends. A checker that breaks doesn't end it.
