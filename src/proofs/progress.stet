// Why an honest publisher's register is accepted once enough of its messages get through.
part of nodes

// No honest witness holds anything that `checkpoint` lacks.
pub spec fn Nodes.can_endorse(self, checkpoint: Checkpoint) -> Bool {
  every member in @witnesses {
    if member is :honest(witness) { extends(checkpoint, witness.latest) }
  }
}

// Whatever has happened before, if any group that meets the threshold is reached, and their
// endorsements reach a reader who's behind, then that reader accepts. Nothing calls this: it's a
// test that's proved for all of its inputs.
pub fn enough_messages_are_enough(
  take nodes: Nodes,
  checkpoint: Checkpoint,
  is_reached: [Bool],
  reader: Size,
) -> Bool {
  proved require is_reached.size == nodes.witnesses.size and reader < nodes.readers.size
  proved require is_reached.count(is_in => is_in) >= nodes.policy.threshold
  proved require nodes.can_endorse(checkpoint)
  proved require adds_to(checkpoint, nodes.readers[reader].latest())
  claim result

  var certificate = Certificate { checkpoint, endorsements: [] }
  for witness, is_in in is_reached {
    invariant nodes.can_endorse(checkpoint) and certificate.checkpoint == checkpoint
    invariant every earlier in 0..witness {
      if is_reached[earlier] { certificate.is_endorsed_by(earlier, nodes.signatures) }
    }

    if not is_in { continue }
    :endorsed(endorsement) = nodes.offer(witness, checkpoint) else return false
    certificate.endorsements.push(endorsement)
  }

  nodes.show(reader, certificate).verdict is :accepted
}
