// The publisher's receipts for submissions, and what a checkpoint shows about them.
import ./checkpoint { Checkpoint, find_objection }
import ./entry { closing_entry, reference_of }

// They're kept as a checkpoint of the true submissions, which only the publisher can sign. It's
// never sent, so it's no evidence of a conflict.
pub type Receipts { signed: Checkpoint }

pub fn Receipts.new(signed: Checkpoint) -> Receipts { Receipts { signed } }

// The entry that each receipt promises. The one for S1 is first.
pub fn Receipts.entries(self) -> [Text] { @signed.entries() }

pub type Status = confirmed | broken | waiting

// Gives the status of each receipt.
pub fn Receipts.judge(self, checkpoint: Checkpoint) -> List<Status> {
  var published = Set<Str>(), highest = 0
  for entry in checkpoint.entries() {
    published.add(entry)
    if reference_of(entry) is some(reference) { highest = max(highest, reference) }
  }

  is_closed = published.has(closing_entry)
  List.filled_by(@entries().size, index => {
    if published.has(@entries()[index]) {
      Status.confirmed
    } else if is_closed or highest >= index + 1 {
      Status.broken
    } else {
      Status.waiting
    }
  })
}

// Whether a checkpoint with this entry breaks the receipt at `index`, unless it confirms it.
fn rules_out(entry: Str, index: Size) -> Bool {
  entry == closing_entry or (reference_of(entry) is some(reference) and reference >= index + 1)
}

// Proof that the publisher broke a receipt. `index` is of the first entry that breaks it.
pub type Breach {
  pub readonly receipt: Text,
  pub readonly checkpoint: Checkpoint,
  pub readonly index: Size,
}

// If several receipts are broken, this gives the first.
pub fn Receipts.find_breach(self, checkpoint: Checkpoint) -> Breach? {
  // Most checkpoints are just the first of the promised entries. Seeing that is far quicker than
  // judging them, and a long run has to do it for every message.
  if find_objection(checkpoint, @signed) is none { return none }

  broken = try @judge(checkpoint).find(:broken)
  index = checkpoint.entries().find_where(entry => rules_out(entry, broken))
    else panic("some entry breaks a broken receipt")
  Breach { receipt: @entries()[broken], checkpoint, index }
}
