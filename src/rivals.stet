// Counts the amendments that compete with each listed vote, to show the chair where a keep would
// help.
import ./keeps { Stretch }
import ./passages { Passage }
import ./voting_list { Group }
import ./wording { Edit }

// Whether keeping the words that `leader` strikes would preclude the other edit. If it strikes
// none, whether the other only inserts at the same point.
fn is_rival(leader: Edit, other: Edit) -> Bool {
  if leader.start == leader.end {
    return other.start == leader.start and other.end == leader.end
  }

  Stretch { start: leader.start, end: leader.end }.precludes(other)
}

// How many pending amendments start, end or only insert at each point of a passage. With that, a
// long list doesn't have to read a whole flood again for each vote.
type Tally { starts: List<Int>, ends: List<Int>, insertions: List<Int> }

fn Tally.new(passage: Passage) -> Tally {
  zeros = List.filled(passage.text.size + 1, 0)
  var tally = Tally { starts: zeros, ends: zeros, insertions: zeros }
  for _, amendment in passage.pending {
    change = amendment.change
    tally.starts[change.start] += 1
    tally.ends[change.end] += 1
    if change.start == change.end { tally.insertions[change.start] += 1 }
  }

  tally
}

// The rivals for some words are those that start before their end, less those that have ended by
// their start.
fn Tally.rivals_of(self, leader: Edit) -> Int {
  if leader.start == leader.end { return @insertions[leader.start] }
  @starts[..leader.end].sum() - @ends[..leader.start + 1].sum()
}

// For each group, the number of rivals that it doesn't name.
pub fn counts(passages: Map<Int, Passage>, groups: [Group]) -> List<Int> {
  var tallies = Map<Int, Tally>()
  groups.map(group => {
    (passage, leader) = (passages[group.passage], group.leader.change)
    all = tallies.get_or_insert_by(group.passage, () => Tally(passage)).rivals_of(leader)

    // The leader is among them. An identical amendment may not be, if it's drafted elsewhere.
    all - 1 - group.identical.count(id => is_rival(leader, passage.pending[id].change))
  })
}
