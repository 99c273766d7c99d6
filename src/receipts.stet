// The publisher's receipts for submissions, and what a checkpoint shows about them.
import ./checkpoint { Checkpoint }
import ./entry { closing_entry, reference_of }

// They're kept as a checkpoint of the true submissions, which only the publisher can sign. It's
// never sent, so it's no evidence of a conflict.
pub type Receipts { signed: Checkpoint }

pub fn Receipts.new(signed: Checkpoint) -> Receipts { Receipts { signed } }

// The entry that each receipt promises. The one for S1 is first.
pub fn Receipts.entries(self) -> [Text] { @signed.entries() }

pub type Status = confirmed | broken | waiting

// Gives the status of each receipt.
pub fn Receipts.judge(self, checkpoint: Checkpoint) -> List<Status> {
  var published = Set<Str>(), highest = 0
  for entry in checkpoint.entries() {
    published.add(entry)
    if reference_of(entry) is some(reference) { highest = max(highest, reference) }
  }

  is_closed = published.has(closing_entry)
  List.filled_by(@entries().size, index => {
    if published.has(@entries()[index]) {
      Status.confirmed
    } else if is_closed or highest >= index + 1 {
      Status.broken
    } else {
      Status.waiting
    }
  })
}
