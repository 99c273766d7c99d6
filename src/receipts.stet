// The publisher's receipts for submissions, and what a checkpoint shows about them.
import ./checkpoint { Checkpoint, find_objection }
import ./entry { closing_entry, reference_of }

// It's the closing entry, or has the receipt's reference or a higher one.
pub spec fn tells_against(entry: Str, receipt: Str) -> Bool {
  entry == closing_entry
    or (reference_of(entry) is some(found)
      and reference_of(receipt) is some(promised)
      and found >= promised)
}

pub spec fn is_broken(receipt: Str, checkpoint: Checkpoint) -> Bool {
  not checkpoint.entries().has(receipt)
    and any entry in checkpoint.entries() { tells_against(entry, receipt) }
}

pub spec fn are_numbered(entries: [Text]) -> Bool {
  every index, entry in entries { reference_of(entry) == index + 1 and entry != closing_entry }
}

// They're kept as a checkpoint of the true submissions, which only the publisher can sign. It's
// never sent, so it's no evidence of a conflict.
pub type Receipts { signed: Checkpoint }
  claim are_numbered(@signed.entries())

pub fn Receipts.new(signed: Checkpoint) -> Receipts {
  proved require are_numbered(signed.entries())
  claim result.entries() == signed.entries()

  Receipts { signed }
}

// The entry that each receipt promises. The one for S1 is first.
pub fn Receipts.entries(self) -> [Text] { @signed.entries() }

pub spec fn Receipts.are_unbroken_by(self, checkpoint: Checkpoint) -> Bool {
  every receipt in @entries() { not is_broken(receipt, checkpoint) }
}

pub type Status = confirmed | broken | waiting

// Gives the status of each receipt.
pub fn Receipts.judge(self, checkpoint: Checkpoint) -> List<Status> {
  claim result.size == @entries().size
  claim every index, receipt in @entries() {
    (result[index] is :confirmed) == checkpoint.entries().has(receipt)
      and (result[index] is :broken) == is_broken(receipt, checkpoint)
  }

  var published = Set<Str>(), highest = 0
  for at, entry in checkpoint.entries() {
    invariant every text: Str { published.has(text) == checkpoint.entries()[..at].has(text) }
    invariant every seen in checkpoint.entries()[..at] {
      if reference_of(seen) is some(reference) { reference <= highest }
    }

    invariant highest == 0
      or any seen in checkpoint.entries()[..at] { reference_of(seen) == highest }

    published.add(entry)
    if reference_of(entry) is some(reference) { highest = max(highest, reference) }
  }

  is_closed = published.has(closing_entry)
  List.filled_by(@entries().size, index => {
    if published.has(@entries()[index]) {
      Status.confirmed
    } else if is_closed or highest >= index + 1 {
      Status.broken
    } else {
      Status.waiting
    }
  })
}

// Whether a checkpoint with this entry breaks the receipt at `index`, unless it confirms it.
fn rules_out(entry: Str, index: Size) -> Bool {
  entry == closing_entry or (reference_of(entry) is some(reference) and reference >= index + 1)
}

// Proof that the publisher broke a receipt. `index` is of the first entry that breaks it.
pub type Breach {
  pub readonly receipt: Text,
  pub readonly checkpoint: Checkpoint,
  pub readonly index: Size,
}
  claim @index < @checkpoint.length and not @checkpoint.entries().has(@receipt)
  claim tells_against(@checkpoint.entries()[@index], @receipt)
  claim every entry in @checkpoint.entries()[..@index] { not tells_against(entry, @receipt) }

// If several receipts are broken, this gives the first.
pub fn Receipts.find_breach(self, checkpoint: Checkpoint) -> Breach? {
  claim (result is none) == @are_unbroken_by(checkpoint)
  claim if result is some(breach) {
    breach.checkpoint == checkpoint and @entries().has(breach.receipt)
  }

  // Most checkpoints are just the first of the promised entries. Seeing that is far quicker than
  // judging them, and a long run has to do it for every message.
  if find_objection(checkpoint, @signed) is none { return none }

  broken = try @judge(checkpoint).find(:broken)
  index = checkpoint.entries().find_where(entry => rules_out(entry, broken))
    else panic("some entry breaks a broken receipt")
  Breach { receipt: @entries()[broken], checkpoint, index }
}
