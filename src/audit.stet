// Nodes compare what they hold, which shows up a publisher that told each a consistent story.
import ./checkpoint { Checkpoint, Conflict, agree, extends, find_conflict }
import ./nodes { Node, Nodes, many_endorse_both, readers_agree }
import ./reader { Reader }

// A holder is a node, or just a reader's index where only readers are compared.
data Holding<Holder> { holder: Holder, checkpoint: Checkpoint }

// `first` and `second` hold the conflict's two checkpoints.
pub data Disagreement<Holder> { first: Holder, second: Holder, conflict: Conflict }

spec fn all_agree<Holder>(holdings: [Holding<Holder>]) -> Bool {
  every a in holdings {
    every b in holdings { agree(a.checkpoint, b.checkpoint) }
  }
}

fn find_disagreement<Holder: Copy + Equal>(holdings: [Holding<Holder>]) -> Disagreement<Holder>? {
  claim if result is none { all_agree(holdings) }

  // It's the first one: all that come before its second holder agree.
  claim if result is some(Disagreement { first, second, conflict }) {
    any later in 0..holdings.size {
      holdings[later] == Holding { holder: second, checkpoint: conflict.second }
        and holdings[..later].has(Holding { holder: first, checkpoint: conflict.first })
        and all_agree(holdings[..later])
    }
  }

  // Whatever agrees with the longest so far also agrees with all of the others.
  var longest = 0
  for index, holding in holdings {
    invariant every earlier in 0..index {
      extends(holdings[longest].checkpoint, holdings[earlier].checkpoint)
    }

    Holding { holder, checkpoint } = holdings[longest]
    if find_conflict(checkpoint, holding.checkpoint) is some(conflict) {
      return Disagreement { first: holder, second: holding.holder, conflict }
    }

    if holding.checkpoint.length > checkpoint.length { longest = index }
  }

  none
}

// A node's evidence: the checkpoint that a reader remembers, or that an honest witness last
// endorsed.
pub spec fn held_by(nodes: Nodes, node: Node) -> Checkpoint? {
  match node {
    :reader(index) => if index < nodes.readers.size {
      nodes.readers[index].remembered
    } else {
      none
    }
    :witness(index) => if nodes.witnesses.get(index) is some(:honest(it)) {
      it.latest
    } else {
      none
    }
  }
}

// Dishonest witnesses take no part, since they'd keep back whatever told against the publisher.
pub fn compare_nodes(nodes: Nodes) -> Disagreement<Node>? {
  // The nodes that are named hold the two checkpoints.
  claim if result is some(Disagreement { first, second, conflict }) {
    held_by(nodes, first) == conflict.first and held_by(nodes, second) == conflict.second
  }

  // No conflict is missed.
  claim if result is none {
    every first: Node {
      every second: Node {
        if held_by(nodes, first) is some(a) and held_by(nodes, second) is some(b) { agree(a, b) }
      }
    }
  }

  var evidence = List.filled_by(nodes.readers.size, index => {
    Holding { holder: Node.reader(index), checkpoint: nodes.readers[index].remembered }
  })

  for index, member in nodes.witnesses {
    invariant every it in evidence { held_by(nodes, it.holder) == it.checkpoint }
    invariant every earlier in 0..index {
      if nodes.witnesses[earlier] is :honest(witness) {
        any it in evidence { it.checkpoint == witness.latest }
      }
    }

    :honest(witness) = member else continue
    evidence.push(Holding { holder: :witness(index), checkpoint: witness.latest })
  }

  find_disagreement(evidence)
}

// Two readers accepted conflicting histories. `blamed` says for each witness whether it endorsed a
// part of each history, where those two parts conflict. They needn't be the two in `readers`.
pub data Split { readers: Disagreement<Size>, blamed: List<Bool> }

// The witness is listed as endorsing two checkpoints that conflict, one accepted by each reader.
spec fn is_listed_for_both(witness: Int, first: Reader, second: Reader) -> Bool {
  any a in first.accepted {
    any b in second.accepted {
      a.endorsed_by.get(witness) == true
        and b.endorsed_by.get(witness) == true
        and not agree(a.checkpoint, b.checkpoint)
    }
  }
}

pub fn find_split(nodes: Nodes) -> Split? {
  // No split is missed.
  claim if result is none {
    every first in nodes.readers {
      every second in nodes.readers { first.agrees_with(second) }
    }
  }

  // There's none within the stated number of dishonest witnesses.
  claim if nodes.dishonest_count() <= nodes.policy.tolerated { result is none }

  // No honest witness is blamed, and more are named than the policy tolerates.
  claim if result is some(split) {
    split.blamed.size == nodes.witnesses.size
      and split.blamed.count(is_blamed => is_blamed) > nodes.policy.tolerated
      and every index, member in nodes.witnesses {
        if split.blamed[index] { member is :dishonest }
      }
  }

  // The readers who are named hold the two checkpoints.
  claim if result is some(Split { readers, .. }) {
    readers.first < readers.second < nodes.readers.size
      and readers.conflict.first == nodes.readers[readers.first].latest()
      and readers.conflict.second == nodes.readers[readers.second].latest()
  }

  // Exactly those are blamed whom the two readers list as endorsing both histories.
  claim if result is some(Split { readers, blamed }) {
    every witness, is_blamed in blamed {
      is_blamed
        == is_listed_for_both(witness, nodes.readers[readers.first], nodes.readers[readers.second])
    }
  }

  // Those who are blamed really signed a part of each history, and those two parts conflict.
  claim if result is some(Split { readers, blamed }) {
    every witness, is_blamed in blamed {
      if is_blamed {
        any a in nodes.readers[readers.first].accepted {
          any b in nodes.readers[readers.second].accepted {
            nodes.signatures.has_signed(witness, a.checkpoint)
              and nodes.signatures.has_signed(witness, b.checkpoint)
              and not agree(a.checkpoint, b.checkpoint)
          }
        }
      }
    }
  }

  accepted = List.filled_by(nodes.readers.size, reader => {
    Holding { holder: Size(reader), checkpoint: nodes.readers[reader].latest() }
  })

  found = try find_disagreement(accepted)
  first = nodes.readers[found.first]
  second = nodes.readers[found.second]
  index = found.conflict.index

  // A checkpoint of one reader's conflicts with one of the other's if both reach that entry.
  blamed = List.filled_by(nodes.witnesses.size, witness => {
    has_endorsed_entry(witness, first, index) and has_endorsed_entry(witness, second, index)
  })

  prove every a in first.accepted {
    every b in second.accepted {
      agree(a.checkpoint, b.checkpoint) == (min(a.checkpoint.length, b.checkpoint.length) <= index)
    }
  }

  prove nodes.dishonest_count() > nodes.policy.tolerated by {
    if nodes.dishonest_count() <= nodes.policy.tolerated { readers_agree(nodes, first, second) }
  }

  spec ours = first.accepted[first.accepted.size - 1]
  spec theirs = second.accepted[second.accepted.size - 1]
  proof many_endorse_both(nodes, ours, theirs, blamed)
  Split { readers: found, blamed }
}

// The witness endorsed some checkpoint that the reader accepted, and that has the entry at `index`.
fn has_endorsed_entry(witness: Size, reader: Reader, index: Size) -> Bool {
  reader.accepted.any(it => it.checkpoint.length > index and it.endorsed_by[witness])
}
