// All of the witnesses and readers. The publisher and the network reach them only through `offer`
// and `show`, so what's claimed here holds whatever those two send, in any order.
part proofs/agreement, proofs/progress

import ./checkpoint { Checkpoint, Conflict, Objection, adds_to, agree, extends }
import ./policy { Policy }
import ./reader { Acceptance, Certificate, Reader, Verdict, is_endorsed }
import ./signatures { Endorsement, Record, Signatures }
import ./witness { Witness }

// A dishonest witness signs whatever it's offered. One that keeps silent is the same as one whose
// messages are lost.
pub type Member = honest(Witness) | dishonest

pub type Node = witness(Size) | reader(Size)

// A checkpoint reached a reader or an honest witness, whatever that node made of it.
pub data Sighting { node: Node, checkpoint: Checkpoint }

pub type Nodes {
  pub readonly policy: Policy,
  pub readonly witnesses: List<Member>,
  pub readonly readers: List<Reader>,
  pub readonly signatures: Signatures,
  pub readonly sightings: ProofOnly<List<Sighting>> = proof_only([]),
}
  claim @witnesses.size == @policy.witnesses

  // All that an honest witness has ever signed is part of the one history that it holds now.
  claim every record in @signatures.records {
    0 <= record.witness < @witnesses.size
      and stands_by(@witnesses[record.witness], record.checkpoint)
  }

  claim every reader in @readers {
    every acceptance in reader.accepted { is_endorsed(acceptance, @policy, @signatures) }
  }

  // Nothing that's seen, accepted or signed is forgotten, so the claims cover the whole past.
  claim every method {
    @readers.size == (old @readers).size
      and (every at, reader in old @readers { reader.accepted.is_prefix_of(@readers[at].accepted) })
      and @signatures.upholds(old @signatures)
      and (old @sightings).is_prefix_of(@sightings)
  }

pub spec fn stands_by(member: Member, checkpoint: Checkpoint) -> Bool {
  match member {
    :honest(witness) => extends(witness.latest, checkpoint)
    :dishonest => true
  }
}

pub spec fn Nodes.dishonest_count(self) -> Int { @witnesses.count(member => member is :dishonest) }

// The main guarantee: within the stated number of dishonest witnesses, any two checkpoints that
// have ever been accepted, by any readers, are equal or one extends the other.
pub proof fn readers_agree(nodes: Nodes, first: Reader, second: Reader) {
  require nodes.dishonest_count() <= nodes.policy.tolerated
  require nodes.readers.has(first), nodes.readers.has(second)
  claim every a in first.accepted {
    every b in second.accepted { agree(a.checkpoint, b.checkpoint) }
  } by {
    endorsed_checkpoints_agree(nodes, a, b)
  }
}

// The last `corrupt` witnesses are dishonest. That may be more than the policy tolerates.
pub fn Nodes.new(policy: Policy, corrupt: Size, readers: Size) -> Nodes {
  require corrupt <= policy.witnesses
  claim result.policy == policy and result.dishonest_count() == corrupt
  claim every index, member in result.witnesses {
    (member is :dishonest) == (index >= policy.witnesses - corrupt)
  }

  // Nobody has seen or holds anything yet.
  claim result.sightings.is_empty()
  claim every member in result.witnesses {
    if member is :honest(witness) { witness.latest.length == 0 }
  }

  claim result.readers.size == readers and every reader in result.readers {
    reader.accepted.is_empty() and reader.remembered.length == 0
  }

  honest = List.filled(policy.witnesses - corrupt, Member.honest(Witness()))
  Nodes {
    policy,
    witnesses: honest + List.filled(corrupt, Member.dishonest),
    readers: List.filled(readers, Reader()),
    signatures: Signatures(),
  }
}

pub type Answer = endorsed(Endorsement) | refused(Objection)

// Gives a checkpoint to the witness with this index.
pub fn Nodes.offer(edit self, index: Size, checkpoint: Checkpoint) -> Answer {
  require index < @witnesses.size
  claim (result is :endorsed(_)) == match (old @witnesses)[index] {
    :honest(witness) => extends(checkpoint, witness.latest)
    :dishonest => true
  }

  // Only this witness signs, and only what it says that it endorsed.
  claim if result is :endorsed(endorsement) {
    endorsement.witness == index
      and @signatures.verify(endorsement, checkpoint)
      and @signatures.records == (old @signatures).records + [Record { witness: index, checkpoint }]
  } else {
    @signatures == old @signatures
  }

  // Only this witness changes, and only by moving on to what it endorsed.
  claim every at, member in old @witnesses {
    if at == index and member is :honest(_) and result is :endorsed(_) {
      @witnesses[at] is :honest(witness) and witness.latest == checkpoint
    } else {
      @witnesses[at] == member
    }
  }

  // It cries foul exactly when the offer conflicts with what it holds, and shows those two.
  claim if (old @witnesses)[index] is :honest(witness) {
    if result is :refused(:conflicting(conflict)) {
      conflict.first == witness.latest and conflict.second == checkpoint
    } else {
      agree(witness.latest, checkpoint)
    }
  }

  claim @sightings == match (old @witnesses)[index] {
    :honest(_) => old @sightings + [Sighting { node: :witness(index), checkpoint }]
    :dishonest => old @sightings
  }

  claim @readers == old @readers
  claim @policy == old @policy and @dishonest_count() == (old self).dishonest_count()

  if edit @witnesses[index] is :honest(witness) {
    @sightings = proof_only(@sightings + [Sighting { node: :witness(index), checkpoint }])
    if witness.consider(checkpoint) is some(objection) { return :refused(objection) }
  }

  :endorsed(@signatures.sign(index, checkpoint))
}

// `conflict` is with the checkpoint that the reader remembered, whatever the verdict.
pub data Reaction { verdict: Verdict, conflict: Conflict? }

// Gives a certificate to the reader with this index.
pub fn Nodes.show(edit self, index: Size, certificate: Certificate) -> Reaction {
  require index < @readers.size
  spec shown = certificate.checkpoint
  spec held = (old @readers)[index].latest()
  spec remembered = (old @readers)[index].remembered
  spec sighting = Sighting { node: :reader(index), checkpoint: shown }

  // What adds to the reader's accepted checkpoint and is well endorsed is accepted, and nothing
  // else is, whatever the reader remembers.
  claim result.verdict.is_due(held, certificate, @policy, @signatures)

  // No other node changes.
  claim @policy == old @policy and @witnesses == old @witnesses and @signatures == old @signatures
  claim every at, reader in old @readers {
    if at != index { @readers[at] == reader }
  }

  // What's accepted is recorded, and what's refused never counts as accepted.
  claim if result.verdict is :accepted {
    @readers[index].latest() == shown
  } else {
    @readers[index].accepted == (old @readers)[index].accepted
  }

  // Whatever the verdict, the reader remembers what's new, and cries foul at what conflicts.
  claim @readers[index].remembered == if adds_to(shown, remembered) { shown } else { remembered }
  claim if result.conflict is some(conflict) {
    conflict.first == remembered and conflict.second == shown
  } else {
    agree(remembered, shown)
  }

  claim @sightings == old @sightings + [sighting]

  @sightings = proof_only(@sightings + [sighting])
  edit reader = @readers[index]
  verdict = reader.consider(certificate, @policy, @signatures)
  Reaction { verdict, conflict: reader.remember(certificate.checkpoint) }
}
