// Nodes compare what they hold, which shows up a publisher that told each a consistent story.
import ./checkpoint { Checkpoint, Conflict, agree, extends, find_conflict }
import ./nodes { Nodes, double_signers_are_dishonest }
import ./reader { Reader }

// `first` and `second` are the indexes of those that hold the conflict's two checkpoints.
pub data Disagreement { first: Size, second: Size, conflict: Conflict }

pub fn find_disagreement(held: [Checkpoint]) -> Disagreement? {
  claim match result {
    some(found) => found.first < found.second < held.size
      and found.conflict.first == held[found.first]
      and found.conflict.second == held[found.second]
    none => every a in held {
      every b in held { agree(a, b) }
    }
  }

  // It's the first one: all that come before `second` agree.
  claim if result is some(found) {
    every a in held[..found.second] {
      every b in held[..found.second] { agree(a, b) }
    }
  }

  // Whatever agrees with the longest so far also agrees with all of the others.
  var longest = 0
  for index, checkpoint in held {
    invariant every earlier in 0..index { extends(held[longest], held[earlier]) }

    if find_conflict(held[longest], checkpoint) is some(conflict) {
      return Disagreement { first: longest, second: index, conflict }
    }

    if checkpoint.length > held[longest].length { longest = index }
  }

  none
}

// Two readers accepted conflicting histories. `signed_both` has an item for each witness.
pub data Split { readers: Disagreement, signed_both: List<Bool> }

// The witness is listed as endorsing two checkpoints that conflict, one accepted by each reader.
spec fn is_listed_for_both(witness: Int, first: Reader, second: Reader) -> Bool {
  any a in first.accepted {
    any b in second.accepted {
      a.endorsed_by.get(witness) == true
        and b.endorsed_by.get(witness) == true
        and not agree(a.checkpoint, b.checkpoint)
    }
  }
}

pub fn find_split(nodes: Nodes) -> Split? {
  // No split is missed.
  claim if result is none {
    every first in nodes.readers {
      every second in nodes.readers { first.agrees_with(second) }
    }
  }

  // There's none within the stated number of dishonest witnesses.
  claim if nodes.dishonest_count() <= nodes.policy.tolerated { result is none }

  // No honest witness is blamed, and more are named than the policy tolerates.
  claim if result is some(split) {
    split.signed_both.size == nodes.witnesses.size
      and split.signed_both.count(is_blamed => is_blamed) > nodes.policy.tolerated
      and every index, member in nodes.witnesses {
        if split.signed_both[index] { member is :dishonest }
      }
  }

  // The readers who are named hold the two checkpoints.
  claim if result is some(Split { readers, .. }) {
    readers.first < readers.second < nodes.readers.size
      and readers.conflict.first == nodes.readers[readers.first].latest()
      and readers.conflict.second == nodes.readers[readers.second].latest()
  }

  // Exactly those are blamed whom the two readers list as endorsing both histories.
  claim if result is some(Split { readers, signed_both }) {
    every witness, is_blamed in signed_both {
      is_blamed
        == is_listed_for_both(witness, nodes.readers[readers.first], nodes.readers[readers.second])
    }
  }

  // Those who are blamed really signed a part of each history, and those two parts conflict.
  claim if result is some(Split { readers, signed_both }) {
    every witness, is_blamed in signed_both {
      if is_blamed {
        any a in nodes.readers[readers.first].accepted {
          any b in nodes.readers[readers.second].accepted {
            nodes.signatures.has_signed(witness, a.checkpoint)
              and nodes.signatures.has_signed(witness, b.checkpoint)
              and not agree(a.checkpoint, b.checkpoint)
          }
        }
      }
    }
  }

  found = try find_disagreement(nodes.readers.map(reader => reader.latest()))
  first = nodes.readers[found.first]
  second = nodes.readers[found.second]
  index = found.conflict.index

  // A checkpoint of one reader's conflicts with one of the other's if both reach that entry.
  signed_both = List.filled_by(nodes.witnesses.size, witness => {
    has_endorsed_entry(witness, first, index) and has_endorsed_entry(witness, second, index)
  })

  prove every a in first.accepted {
    every b in second.accepted {
      agree(a.checkpoint, b.checkpoint) == (min(a.checkpoint.length, b.checkpoint.length) <= index)
    }
  }

  proof double_signers_are_dishonest(nodes, first, second, signed_both)
  Split { readers: found, signed_both }
}

// The witness endorsed some checkpoint that the reader accepted, and that has the entry at `index`.
fn has_endorsed_entry(witness: Size, reader: Reader, index: Size) -> Bool {
  reader.accepted.any(it => it.checkpoint.length > index and it.endorsed_by[witness])
}
