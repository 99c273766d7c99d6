// Holds the publisher to its receipts, going by the checkpoints that got through.
part proofs/receipts

import ./checkpoint { Checkpoint }
import ./entry { closing_entry }
import ./nodes { Nodes }
import ./publisher { Publisher }
import ./reader { Reader }
import ./receipts { Breach, Receipts, Status, is_broken }
import ./submissions { Submissions }

pub data ReceiptFindings {
  statuses: List<List<Status>>,  // A list for each reader, with an item for each receipt.
  breach: Breach?,               // The first that reached a reader or an honest witness.
}

// This is done as each checkpoint arrives, since a node may keep nothing of one that it refuses.
pub fn keep_first_breach(edit breach: Breach?, receipts: Receipts?, checkpoint: Checkpoint) {
  if breach is none and receipts is some(given) { breach = given.find_breach(checkpoint) }
}

// `breach` is the one that was kept during the run.
pub fn judge_receipts(publisher: Publisher, nodes: Nodes, breach: Breach?) -> ReceiptFindings? {
  proved require if publisher.receipts is some(receipts) { is_kept_fairly(breach, receipts, nodes) }
  spec submissions = publisher.scenario.submissions
  claim (result is not none) == publisher.scenario.has_receipts
  claim if result is some(findings) { lists_truly(findings.statuses, nodes.readers, submissions) }
  claim if result is some(findings) {
    findings.breach == breach and accuses_justly(breach, nodes, submissions)
  }

  receipts = try publisher.receipts
  statuses = nodes.readers.map(reader => receipts.judge(reader.latest()))
  ReceiptFindings { statuses, breach }
}
