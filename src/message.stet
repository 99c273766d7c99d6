// What the nodes send to each other. Witnesses and readers only ever talk to the publisher.
import ./checkpoint { Checkpoint }
import ./reader { Certificate }
import ./signatures { Endorsement }

pub type Message =
  | request(witness: Size, checkpoint: Checkpoint)
  | reply(endorsement: Endorsement, checkpoint: Checkpoint)
  | announcement(reader: Size, certificate: Certificate)

pub spec fn Message.checkpoint(self) -> Checkpoint {
  match self {
    :request(_, checkpoint) | :reply(_, checkpoint) => checkpoint
    :announcement(_, certificate) => certificate.checkpoint
  }
}
