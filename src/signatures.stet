// Stands in for cryptography. The simulator records what each witness signs, and an endorsement
// verifies only if it points to such a record. So anyone can make one up, but not one that verifies
// for a checkpoint that the witness never signed.
import ./checkpoint { Checkpoint }

// Witnesses are numbered from 0. Nothing here can be trusted until it has been verified.
pub data Endorsement { witness: Int, serial: Int }

pub data Record { witness: Int, checkpoint: Checkpoint }

pub type Signatures { pub readonly records: List<Record> }

pub fn Signatures.new() -> Signatures { Signatures { records: [] } }

pub spec fn Signatures.has_signed(self, witness: Int, checkpoint: Checkpoint) -> Bool {
  any record in @records {
    record.witness == witness and record.checkpoint.entries() == checkpoint.entries()
  }
}

// Every endorsement that verified by `earlier` still does.
pub spec fn Signatures.upholds(self, earlier: Signatures) -> Bool {
  every endorsement: Endorsement {
    every checkpoint: Checkpoint {
      if earlier.verify(endorsement, checkpoint) { @verify(endorsement, checkpoint) }
    }
  }
}

pub fn Signatures.sign(edit self, witness: Int, checkpoint: Checkpoint) -> Endorsement {
  claim @records == old @records + [Record { witness, checkpoint }]
  claim result.witness == witness and @verify(result, checkpoint)
  claim @upholds(old self)

  @records.push(Record { witness, checkpoint })
  Endorsement { witness, serial: @records.size - 1 }
}

pub fn Signatures.verify(self, endorsement: Endorsement, checkpoint: Checkpoint) -> Bool {
  claim if result { @has_signed(endorsement.witness, checkpoint) }

  record = @records.get(endorsement.serial) else return false
  record.witness == endorsement.witness and record.checkpoint.is_same_as(checkpoint)
}
