// Works out the next votes: one for each effect, in the chamber's order.
import ./amendments { Amendment }
import ./chamber { Rules }
import ./passages { Passage }
import ./wording { edited, have_same_effect }

// The amendments that one vote would decide. The leader is the one that the rules put first.
pub data Group { passage: Int, leader: Amendment, identical: List<Text> = [] }

data Candidate { passage: Int, amendment: read Amendment, rank: List<Int> }

spec fn is_votable(passages: Map<Int, Passage>, number: Int, amendment: Amendment) -> Bool {
  passages.get(number) is some(passage)
    and passage.pending.get(amendment.id) == amendment
    and amendment.has_passed_check
}

// Whether this amendment to that passage would leave the same text as the group's leader.
spec fn belongs(
  passages: Map<Int, Passage>,
  group: Group,
  number: Int,
  amendment: Amendment,
) -> Bool {
  number == group.passage
    and passages.get(number) is some(passage)
    and edited(passage.text, amendment.change) == edited(passage.text, group.leader.change)
}

spec fn is_sound(passages: Map<Int, Passage>, group: Group) -> Bool {
  is_votable(passages, group.passage, group.leader) and every id in group.identical {
    passages[group.passage].pending.get(id) is some(member)
      and member.has_passed_check
      and belongs(passages, group, group.passage, member)
  }
}

spec fn are_distinct(passages: Map<Int, Passage>, groups: [Group]) -> Bool {
  every later in 0..groups.size {
    every earlier in 0..later {
      not belongs(passages, groups[earlier], groups[later].passage, groups[later].leader)
    }
  }
}

spec fn is_in_order(rules: Rules, groups: [Group]) -> Bool {
  every later in 0..groups.size {
    every earlier in 0..later {
      rules.rank(groups[earlier].passage, groups[earlier].leader)
        <= rules.rank(groups[later].passage, groups[later].leader)
    }
  }
}

spec fn is_given_its_turn(
  rules: Rules,
  groups: [Group],
  number: Int,
  amendment: Amendment,
) -> Bool {
  is_listed = any group in groups {
    group.leader.id == amendment.id or group.identical.has(amendment.id)
  }

  is_listed
    or groups.size == rules.list_size and every group in groups {
      rules.rank(group.passage, group.leader) <= rules.rank(number, amendment)
    }
}

pub fn next_votes(passages: Map<Int, Passage>, rules: Rules) -> List<Group> {
  claim result.size <= rules.list_size

  // All that's listed is pending and has passed its check, and shares a vote only with its like.
  claim every group in result { is_sound(passages, group) }
  claim are_distinct(passages, result)

  // Nobody jumps the queue. One that's ready is left off only if the list is full of groups that
  // the rules put ahead of it.
  claim is_in_order(rules, result)
  claim every number, passage in passages {
    every _, amendment in passage.pending {
      if amendment.has_passed_check { is_given_its_turn(rules, result, number, amendment) }
    }
  }

  candidates = ranked(passages, rules)
  var groups = List<Group>()
  for done, candidate in candidates {
    invariant every group in groups {
      every later in candidates[done..] { rules.rank(group.passage, group.leader) <= later.rank }
    }

    invariant every each in candidates[..done] {
      is_given_its_turn(rules, groups, each.passage, each.amendment)
    }

    invariant groups.size <= rules.list_size
    invariant every group in groups { is_sound(passages, group) }

    if find_group(passages, groups, candidate) is some(at) {
      groups[at].identical.push(candidate.amendment.id)
    } else if groups.size < rules.list_size {
      groups.push(Group { passage: candidate.passage, leader: candidate.amendment })
    }
  }

  groups
}

fn ranked(passages: Map<Int, Passage>, rules: Rules) -> List<Candidate> {
  from passages
  claim every candidate in result { is_votable(passages, candidate.passage, candidate.amendment) }
  claim every each in result { each.rank == rules.rank(each.passage, each.amendment) }
  claim every later in 0..result.size {
    every earlier in 0..later { result[earlier].rank <= result[later].rank }
  }

  claim every number, passage in passages {
    every _, amendment in passage.pending {
      if amendment.has_passed_check {
        any each in result { each.passage == number and each.amendment == amendment }
      }
    }
  }

  var candidates = List<Candidate>()
  for number, passage in passages {
    invariant every each in candidates { is_votable(passages, each.passage, each.amendment) }

    for _, amendment in passage.pending {
      if not amendment.has_passed_check { continue }
      candidates.push(Candidate { passage: number, amendment, rank: rules.rank(number, amendment) })
    }
  }

  candidates.sort_with((a, b) => a.rank < b.rank)
  candidates
}

fn find_group(passages: Map<Int, Passage>, groups: [Group], candidate: Candidate) -> Int? {
  proved require is_votable(passages, candidate.passage, candidate.amendment)
  proved require every group in groups { is_sound(passages, group) }
  claim result
    == groups.find_where(group => belongs(passages, group, candidate.passage, candidate.amendment))

  text = passages[candidate.passage].text
  groups.find_where(group => {
    group.passage == candidate.passage
      and have_same_effect(text, group.leader.change, candidate.amendment.change)
  })
}
