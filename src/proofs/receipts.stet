// What a run's findings about receipts have to say.
part of receipt_audit

// A receipt is confirmed exactly when the reader ever accepted that very entry, and broken exactly
// when its last checkpoint breaks it. None is waiting once it has accepted the closing entry.
spec fn is_true_status(status: Status, receipt: Str, reader: Reader) -> Bool {
  (status is :confirmed) == reader.has_accepted(receipt)
    and (status is :broken) == is_broken(receipt, reader.latest())
    and if reader.has_accepted(closing_entry) { status is not :waiting }
}

pub spec fn lists_truly(
  statuses: [List<Status>],
  readers: [Reader],
  submissions: Submissions,
) -> Bool {
  statuses.size == readers.size and every at, reader in readers {
    statuses[at].size == submissions.count() and every index, status in statuses[at] {
      is_true_status(status, submissions.entry(index), reader)
    }
  }
}

spec fn has_arrived(checkpoint: Checkpoint, nodes: Nodes) -> Bool {
  any sighting in nodes.sightings { sighting.checkpoint == checkpoint }
}

// No broken receipt has been overlooked, and the proof of one is made of what really got through.
pub spec fn is_kept_fairly(kept: Breach?, receipts: Receipts, nodes: Nodes) -> Bool {
  if kept is some(breach) {
    receipts.entries().has(breach.receipt) and has_arrived(breach.checkpoint, nodes)
  } else {
    every sighting in nodes.sightings { receipts.are_unbroken_by(sighting.checkpoint) }
  }
}

// There's a proof exactly when a checkpoint that breaks a receipt has reached a reader or an honest
// witness. It's made of such a checkpoint, and a receipt that was really given.
pub spec fn accuses_justly(found: Breach?, nodes: Nodes, submissions: Submissions) -> Bool {
  if found is some(breach) {
    has_arrived(breach.checkpoint, nodes)
      and is_broken(breach.receipt, breach.checkpoint)
      and any index in 0..submissions.count() { breach.receipt == submissions.entry(index) }
  } else {
    every sighting in nodes.sightings {
      every index in 0..submissions.count() {
        not is_broken(submissions.entry(index), sighting.checkpoint)
      }
    }
  }
}
