import ./checkpoint { Checkpoint }
import ./nodes { Nodes }
import ./reader { Certificate, Verdict }
import ./signatures { Endorsement }

// A checkpoint with an entry for each letter.
pub fn spelled(letters: Str) -> Checkpoint {
  entries = letters.char_list().map(letter => "{letter}")
  Checkpoint.sign(Frozen.of(entries), entries.size)
}

// Generated histories have only two kinds of entry, so that they often share a beginning.
pub fn letters_of(bits: [Bool]) -> Text {
  bits.map(bit => if bit { "a" } else { "b" }).join("")
}

// Offers a checkpoint to these witnesses, and shows a reader the endorsements that they give.
pub fn publish(edit nodes: Nodes, letters: Str, witnesses: [Size], reader: Size) -> Verdict {
  checkpoint = spelled(letters)
  var endorsements = List<Endorsement>()
  for witness in witnesses {
    if nodes.offer(witness, checkpoint) is :endorsed(endorsement) { endorsements.push(endorsement) }
  }

  nodes.show(reader, Certificate { checkpoint, endorsements })
}
