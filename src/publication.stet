// A register that the publisher signs checkpoints of, with the endorsements collected for those.
import ./checkpoint { Checkpoint }
import ./reader { Certificate }
import ./register { Register }
import ./signatures { Endorsement }

pub type Publication {
  register: Frozen<Register>,
  collected: Map<Size, Map<Int, Endorsement>> = Map(),  // By length, and then by witness.
  pub readonly best: Certificate? = none,               // The longest with enough endorsements.
}
  claim if @best is some(best) { best.checkpoint.entries().is_prefix_of(@entries()) }

pub fn Publication.new(take register: Register) -> Publication {
  Publication { register: Frozen.of(register) }
}

pub fn Publication.entries(self) -> [Text] { @register.entries() }

pub fn Publication.checkpoint(self, length: Size) -> Checkpoint {
  Checkpoint.sign(@register, length)
}

pub fn Publication.has(self, checkpoint: Checkpoint) -> Bool {
  checkpoint.length <= @entries().size and @checkpoint(checkpoint.length).is_same_as(checkpoint)
}

pub fn Publication.endorsements(self, length: Size) -> List<Endorsement> {
  if @collected.get(length) is some(by_witness) { by_witness.values() } else { [] }
}

pub fn Publication.has_heard_from(self, witness: Int, length: Size) -> Bool {
  @collected.get(length) is some(by_witness) and by_witness.has(witness)
}

// Returns true if this gives it a new best certificate.
pub fn Publication.collect(
  edit self,
  length: Size,
  endorsement: Endorsement,
  threshold: Size,
) -> Bool {
  claim @register == old @register
  claim @has_heard_from(endorsement.witness, length)

  // The best is replaced exactly when a longer checkpoint has enough, so a late reply can't undo
  // it.
  spec is_longer = if (old @best) is some(best) { length > best.checkpoint.length }
  claim result == (is_longer and @endorsements(length).size >= threshold)
  claim if result {
    @best is some(best)
      and best.checkpoint.length == length
      and best.endorsements == @endorsements(length)
  } else {
    @best == old @best
  }

  edit by_witness = @collected.get_or_insert(length, Map())
  by_witness[endorsement.witness] = endorsement
  if by_witness.size < threshold { return false }
  if @best is some(best) and best.checkpoint.length >= length { return false }

  @best = Certificate { checkpoint: @checkpoint(length), endorsements: @endorsements(length) }
  true
}
