// Why readers agree. Two groups that each meet the threshold share more witnesses than may be
// dishonest, so they share an honest one, and all that it signed is part of one history.
part of nodes

// Two groups have at least as many members in common as their sizes exceed the whole. So if none of
// those is honest, that many are dishonest.
proof fn groups_overlap(witnesses: [Member], a: [Bool], b: [Bool]) {
  require a.size == witnesses.size, b.size == witnesses.size
  require every index, member in witnesses {
    if a[index] and b[index] { member is :dishonest }
  }

  claim a.count(is_in => is_in) + b.count(is_in => is_in) - witnesses.size
    <= witnesses.count(member => member is :dishonest)

  if witnesses.size > 0 {
    last = witnesses.size - 1
    groups_overlap(witnesses[..last], a[..last], b[..last])
  }
}

proof fn only_the_dishonest_endorse_both(nodes: Nodes, a: Acceptance, b: Acceptance) {
  require is_endorsed(a, nodes.policy, nodes.signatures)
  require is_endorsed(b, nodes.policy, nodes.signatures)
  require not agree(a.checkpoint, b.checkpoint)
  claim every index, member in nodes.witnesses {
    if a.endorsed_by[index] and b.endorsed_by[index] { member is :dishonest }
  }
}

proof fn endorsed_checkpoints_agree(nodes: Nodes, a: Acceptance, b: Acceptance) {
  require nodes.dishonest_count() <= nodes.policy.tolerated
  require is_endorsed(a, nodes.policy, nodes.signatures)
  require is_endorsed(b, nodes.policy, nodes.signatures)
  claim agree(a.checkpoint, b.checkpoint)

  if not agree(a.checkpoint, b.checkpoint) {
    only_the_dishonest_endorse_both(nodes, a, b)
    groups_overlap(nodes.witnesses, a.endorsed_by, b.endorsed_by)
  }
}

proof fn count_of_both(a: [Bool], b: [Bool], both: [Bool]) {
  require a.size == both.size, b.size == both.size
  require every index, is_in_both in both {
    if a[index] and b[index] { is_in_both }
  }

  claim both.count(is_in => is_in) >= a.count(is_in => is_in) + b.count(is_in => is_in) - both.size

  if both.size > 0 {
    last = both.size - 1
    count_of_both(a[..last], b[..last], both[..last])
  }
}

// Any two well endorsed checkpoints share more endorsers than the policy tolerates. `group` has at
// least those.
pub proof fn many_endorse_both(nodes: Nodes, a: Acceptance, b: Acceptance, group: [Bool]) {
  require is_endorsed(a, nodes.policy, nodes.signatures)
  require is_endorsed(b, nodes.policy, nodes.signatures)
  require group.size == nodes.witnesses.size
  require every index, is_in in group {
    if a.endorsed_by[index] and b.endorsed_by[index] { is_in }
  }

  claim group.count(is_in => is_in) > nodes.policy.tolerated

  count_of_both(a.endorsed_by, b.endorsed_by, group)
}
