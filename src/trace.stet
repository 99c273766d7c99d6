// The events that a traced run records: each decision of a node, and each lost message.
import ./nodes { Answer, Node }
import ./reader { Verdict }

pub type Happening =
  | lost_on_the_way(to: Node)
  | reply_lost(witness: Int)
  | answered(witness: Size, answer: Answer)
  | judged(reader: Size, verdict: Verdict)

// What became of a message about a checkpoint of this length.
pub data Event { round: Int, length: Size, is_altered: Bool, happening: Happening }
