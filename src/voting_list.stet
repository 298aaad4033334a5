// Works out the next votes: one for each effect, in the chamber's order.
import sorted
import ./amendments { Amendment }
import ./chamber { Rules }
import ./passages { Passage }
import ./wording { edited, have_same_effect }

// The amendments that one vote would decide. The leader is the one that the rules put first, and
// the followers are the rest, in order.
pub data Group { passage: Int, leader: Amendment, followers: List<Text> = [] }

// A group as it's put to the chamber: the member that the vote is on, and those that are identical
// to it, in order.
pub data Motion { passage: Int, amendment: Amendment, identical: List<Text> }

// Where a group stands in the chamber's order, which is at its leader's rank.
pub data Place { passage: Int, rank: List<Int> }

data Candidate { passage: Int, amendment: read Amendment, rank: List<Int> }

spec fn is_listable(passages: Map<Int, Passage>, number: Int, amendment: Amendment) -> Bool {
  passages.get(number) is some(passage)
    and passage.pending.get(amendment.id) == amendment
    and amendment.passed_version == passage.adopted.size
}

// Whether this amendment to that passage would leave the same text as the group's leader.
spec fn belongs(
  passages: Map<Int, Passage>,
  group: Group,
  number: Int,
  amendment: Amendment,
) -> Bool {
  number == group.passage
    and passages.get(number) is some(passage)
    and edited(passage.text, amendment.change) == edited(passage.text, group.leader.change)
}

spec fn is_sound(passages: Map<Int, Passage>, group: Group) -> Bool {
  is_listable(passages, group.passage, group.leader) and every id in group.followers {
    passages[group.passage].pending.get(id) is some(member)
      and not passages[group.passage].is_being_checked(member)
      and belongs(passages, group, group.passage, member)
  }
}

spec fn names(group: Group, id: Text) -> Bool { group.leader.id == id or group.followers.has(id) }

spec fn names_nobody_twice(group: Group) -> Bool {
  not group.followers.has(group.leader.id) and every later in 0..group.followers.size {
    every earlier in 0..later { group.followers[earlier] != group.followers[later] }
  }
}

// If the group has this amendment's effect, it names it, and its leader isn't ranked behind it.
spec fn is_represented(
  passages: Map<Int, Passage>,
  rules: Rules,
  group: Group,
  number: Int,
  amendment: Amendment,
) -> Bool {
  not belongs(passages, group, number, amendment)
    or names(group, amendment.id)
      and rules.rank(group.passage, group.leader) <= rules.rank(number, amendment)
}

spec fn are_distinct(passages: Map<Int, Passage>, groups: [Group]) -> Bool {
  every later in 0..groups.size {
    every earlier in 0..later {
      not belongs(passages, groups[earlier], groups[later].passage, groups[later].leader)
    }
  }
}

spec fn is_in_order(rules: Rules, groups: [Group]) -> Bool {
  every later in 0..groups.size {
    every earlier in 0..later {
      rules.rank(groups[earlier].passage, groups[earlier].leader)
        <= rules.rank(groups[later].passage, groups[later].leader)
    }
  }
}

// An amendment to the same passage is ranked ahead of it, and hasn't passed the text as it stands.
spec fn is_outranked(
  passages: Map<Int, Passage>,
  rules: Rules,
  number: Int,
  amendment: Amendment,
) -> Bool {
  passages.get(number) is some(passage) and any _, other in passage.pending {
    other.passed_version != passage.adopted.size
      and rules.rank(number, other) < rules.rank(number, amendment)
  }
}

spec fn is_given_its_turn(
  rules: Rules,
  groups: [Group],
  number: Int,
  amendment: Amendment,
) -> Bool {
  is_listed = any group in groups { group.passage == number and names(group, amendment.id) }

  is_listed
    or groups.size == rules.list_size and every group in groups {
      rules.rank(group.passage, group.leader) <= rules.rank(number, amendment)
    }
}

pub fn next_votes(passages: Map<Int, Passage>, rules: Rules) -> List<Group> {
  claim result.size <= rules.list_size

  // All that's listed is pending and has passed a check of its passage as it stands, and shares a
  // vote only with its like.
  claim every group in result { is_sound(passages, group) }
  claim are_distinct(passages, result)

  // Even on a full list, a group has all of its like, once each, and is led by the first by rank.
  claim every group in result { names_nobody_twice(group) }
  claim every number, passage in passages {
    every _, amendment in passage.pending {
      if not passage.is_being_checked(amendment) {
        every group in result { is_represented(passages, rules, group, number, amendment) }
      }
    }
  }

  // No vote could fell an amendment that the rules put ahead of it, before that has been checked.
  claim every group in result {
    not is_outranked(passages, rules, group.passage, group.leader)
  }

  // Nobody jumps the queue. One that's ready is left off only if it's held for such a check, or the
  // list is full of groups that the rules put ahead of it.
  claim is_in_order(rules, result)
  claim every number, passage in passages {
    every _, amendment in passage.pending {
      if not passage.is_being_checked(amendment) {
        is_outranked(passages, rules, number, amendment)
          or is_given_its_turn(rules, result, number, amendment)
      }
    }
  }

  candidates = ranked(passages, rules)
  holds = first_ranks_being_checked(passages, rules)
  prove every each in candidates {
    is_held(holds, each) == is_outranked(passages, rules, each.passage, each.amendment)
  }

  var groups = List<Group>()
  for done, candidate in candidates {
    invariant every group in groups {
      every later in candidates[done..] { rules.rank(group.passage, group.leader) <= later.rank }
    }

    invariant every each in candidates[..done] {
      is_held(holds, each) or is_given_its_turn(rules, groups, each.passage, each.amendment)
    }

    invariant every each in candidates[..done] {
      every group in groups {
        is_represented(passages, rules, group, each.passage, each.amendment)
      }
    }

    invariant groups.size == rules.list_size or every each in candidates[..done] {
      is_held(holds, each)
        or any group in groups { belongs(passages, group, each.passage, each.amendment) }
    }

    invariant every group in groups {
      every later in candidates[done..] {
        later.passage != group.passage or not names(group, later.amendment.id)
      }
    }

    invariant every group in groups { names_nobody_twice(group) }
    invariant are_distinct(passages, groups)
    invariant groups.size <= rules.list_size
    invariant every group in groups {
      not is_outranked(passages, rules, group.passage, group.leader)
    }

    invariant every group in groups { is_sound(passages, group) }

    if find_group(passages, groups, candidate) is some(at) {
      groups[at].followers.push(candidate.amendment.id)
    } else if groups.size < rules.list_size and not is_held(holds, candidate) {
      groups.push(Group { passage: candidate.passage, leader: candidate.amendment })
    }
  }

  groups
}

pub fn Group.place(self, rules: Rules) -> Place {
  Place { passage: @passage, rank: rules.rank(@passage, @leader) }
}

pub spec fn members(group: Group) -> [Text] { [group.leader.id] + group.followers }

// It's the first of the members that strike the fewest words, and no other member is left out.
pub spec fn is_put_narrowly(passage: Passage, group: Group, id: Text, others: [Text]) -> Bool {
  all = members(group)
  at = all.find(id) else return false
  others == all[..at] + all[at + 1..]
    and (every each in all {
      passage.pending[id].change.width() <= passage.pending[each].change.width()
    })
    and every each in all[..at] {
      passage.pending[id].change.width() < passage.pending[each].change.width()
    }
}

// An adoption fells what its amendment strikes, so the vote is on the member that strikes least.
pub fn Group.motion(self, passage: Passage) -> Motion {
  claim result.passage == @passage and passage.pending.get(result.amendment.id) == result.amendment
  claim is_put_narrowly(passage, self, result.amendment.id, result.identical)

  var ids = [@leader.id] + @followers
  at = ids.find_min_by(id => passage.pending[id].change.width()) else panic("it has a leader")
  narrowest = ids.remove(at)
  Motion { passage: @passage, amendment: passage.pending[narrowest], identical: ids }
}

spec fn has_no_repeats(candidates: [Candidate]) -> Bool {
  every later in 0..candidates.size {
    every earlier in 0..later { are_different(candidates[earlier], candidates[later]) }
  }
}

spec fn are_different(a: Candidate, b: Candidate) -> Bool {
  a.passage != b.passage or a.amendment.id != b.amendment.id
}

fn ranked(passages: Map<Int, Passage>, rules: Rules) -> List<Candidate> {
  from passages
  claim every candidate in result {
    is_listable(passages, candidate.passage, candidate.amendment)
  }

  claim every each in result { each.rank == rules.rank(each.passage, each.amendment) }
  claim has_no_repeats(result)
  claim every later in 0..result.size {
    every earlier in 0..later { result[earlier].rank <= result[later].rank }
  }

  claim every number, passage in passages {
    every _, amendment in passage.pending {
      if not passage.is_being_checked(amendment) {
        any each in result { each.passage == number and each.amendment == amendment }
      }
    }
  }

  var candidates = List<Candidate>()
  for number, passage in passages {
    invariant every each in candidates { is_listable(passages, each.passage, each.amendment) }
    invariant every each in candidates { each.rank == rules.rank(each.passage, each.amendment) }
    invariant has_no_repeats(candidates)
    invariant every each in candidates { not _rest.has(each.passage) }

    spec earlier = candidates
    for _, amendment in passage.pending {
      // The other passages' candidates are still there.
      invariant earlier.is_prefix_of(candidates)
      invariant every each in candidates {
        each.passage != number or not _rest.has(each.amendment.id)
      }

      if passage.is_being_checked(amendment) { continue }
      candidates.push(Candidate { passage: number, amendment, rank: rules.rank(number, amendment) })
    }
  }

  sort_by_rank(edit candidates)
  candidates
}

fn sort_by_rank(edit candidates: List<Candidate>) {
  claim is_permutation(candidates, old candidates)
  claim every later in 0..candidates.size {
    every earlier in 0..later { candidates[earlier].rank <= candidates[later].rank }
  }

  candidates.sort_with((a, b) => a.rank < b.rank)
}

fn find_group(passages: Map<Int, Passage>, groups: [Group], candidate: Candidate) -> Int? {
  proved require is_listable(passages, candidate.passage, candidate.amendment)
  proved require every group in groups { is_sound(passages, group) }
  claim result
    == groups.find_where(group => belongs(passages, group, candidate.passage, candidate.amendment))

  text = passages[candidate.passage].text
  groups.find_where(group => {
    group.passage == candidate.passage
      and have_same_effect(text, group.leader.change, candidate.amendment.change)
  })
}

// One that's held can't lead a group, though it may join one whose leader isn't.
fn is_held(holds: Map<Int, List<Int>?>, candidate: Candidate) -> Bool {
  holds[candidate.passage] is some(first) and first < candidate.rank
}

// It's the rank of the passage's first amendment that's being checked, or none if there isn't one.
spec fn is_first_being_checked(
  rules: Rules,
  number: Int,
  passage: Passage,
  rank: List<Int>?,
) -> Bool {
  first = rank else return every _, each in passage.pending { not passage.is_being_checked(each) }
  (any _, each in passage.pending {
    passage.is_being_checked(each) and first == rules.rank(number, each)
  })
    and every _, each in passage.pending {
      not passage.is_being_checked(each) or first <= rules.rank(number, each)
    }
}

fn first_ranks_being_checked(passages: Map<Int, Passage>, rules: Rules) -> Map<Int, List<Int>?> {
  claim every number, passage in passages {
    result.has(number) and is_first_being_checked(rules, number, passage, result[number])
  }

  var ranks = Map<Int, List<Int>?>()
  for number, passage in passages {
    ranks[number] = first_rank_being_checked(rules, number, passage)
  }

  ranks
}

fn first_rank_being_checked(rules: Rules, number: Int, passage: Passage) -> List<Int>? {
  claim is_first_being_checked(rules, number, passage, result)

  var first: List<Int>? = none
  for amendment in passage.being_checked() {
    invariant every _, each in passage.pending {
      not passage.is_being_checked(each)
        or _rest.remaining().has(each)
        or first is some(lowest) and lowest <= rules.rank(number, each)
    }

    invariant if first is some(lowest) {
      any _, each in passage.pending {
        passage.is_being_checked(each) and lowest == rules.rank(number, each)
      }
    }

    rank = rules.rank(number, amendment)
    if not (first is some(lowest) and lowest <= rank) { first = rank }
  }

  first
}

// The first `list_size` amendments that are being checked, each as its passage and its id.
pub fn next_checks(passages: Map<Int, Passage>, rules: Rules) -> List<(Int, Text)> {
  var candidates = List<Candidate>()
  for number, passage in passages {
    for amendment in passage.being_checked() {
      candidates.push(Candidate { passage: number, amendment, rank: rules.rank(number, amendment) })
    }
  }

  first =
    sorted.smallest(candidates, min(rules.list_size, candidates.size), (a, b) => a.rank < b.rank)
  first.map(each => (each.passage, copy each.amendment.id))
}
