// Counts the amendments that compete with each listed vote, to show the chair where a keep would
// help.
import ./keeps { Stretch }
import ./passages { Passage }
import ./voting_list { Motion }
import ./wording { Edit }

// Whether keeping the words that `voted_on` strikes would preclude the other edit. If it strikes
// none, whether the other only inserts at the same point.
fn is_rival(voted_on: Edit, other: Edit) -> Bool {
  if voted_on.start == voted_on.end {
    return other.start == voted_on.start and other.end == voted_on.end
  }

  Stretch { start: voted_on.start, end: voted_on.end }.precludes(other)
}

// How many pending amendments start, end or only insert at each point of a passage. With that, a
// long list doesn't have to read a whole flood again for each vote.
type Tally { starts: List<Int>, ends: List<Int>, insertions: List<Int> }

fn Tally.new(passage: Passage) -> Tally {
  zeros = List.filled(passage.text.size + 1, 0)
  var tally = Tally { starts: zeros, ends: zeros, insertions: zeros }
  for _, amendment in passage.pending {
    change = amendment.change
    tally.starts[change.start] += 1
    tally.ends[change.end] += 1
    if change.start == change.end { tally.insertions[change.start] += 1 }
  }

  tally
}

// The rivals for some words are those that start before their end, less those that have ended by
// their start.
fn Tally.rivals_of(self, voted_on: Edit) -> Int {
  if voted_on.start == voted_on.end { return @insertions[voted_on.start] }
  @starts[..voted_on.end].sum() - @ends[..voted_on.start + 1].sum()
}

// For each vote, the number of rivals that it doesn't name.
pub fn counts(passages: Map<Int, Passage>, motions: [Motion]) -> List<Int> {
  var tallies = Map<Int, Tally>()
  motions.map(motion => {
    (passage, voted_on) = (passages[motion.passage], motion.amendment.change)
    all = tallies.get_or_insert_by(motion.passage, () => Tally(passage)).rivals_of(voted_on)

    // Its own amendment is among them. An identical amendment may not be, if it's drafted
    // elsewhere.
    all - 1 - motion.identical.count(id => is_rival(voted_on, passage.pending[id].change))
  })
}
