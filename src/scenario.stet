// What to simulate.
import ./checkpoint { Checkpoint }
import ./entry { closing_entry }
import ./network { Percent }
import ./policy { Policy }
import ./submissions { Submissions }

pub type Count = Int where 1 <= it <= 1 << 56  // A Size, but not 0.

// What the publisher does with the target entry.
pub type Conduct =
  | honest
  | rewrite  // Publishes it, and later changes it.
  | remove   // Publishes it, and later drops it.
  | split    // Shows it to some nodes, and a changed one to the others.
  | omit     // Gives a receipt for it, and never publishes it.

pub data Scenario {
  policy: Policy,
  corrupt: Size,  // This many witnesses really are dishonest. They're the last ones.
  lagging: Size,  // This many witnesses hear late. They're the first ones.
  lag: Size,      // They hear as many as this many rounds late.
  loss: Percent,
  readers: Count,
  submissions: Submissions,
  has_receipts: Bool = false,
  conduct: Conduct,
  target: Count,  // Submissions count from 1.
  seed: Int,
  is_traced: Bool = false,
}
  where corrupt <= policy.witnesses
    and lagging <= policy.witnesses
    and target <= submissions.count()
    and (has_receipts or conduct is not :omit)

// The true register has each submission and then, if there are receipts, the closing entry.
pub fn Scenario.true_length(self) -> Int {
  @submissions.count() + if @has_receipts { 1 } else { 0 }
}

pub fn Scenario.true_entry(self, index: Size) -> Text {
  if index < @submissions.count() { @submissions.entry(index) } else { closing_entry }
}

// It has the true entries, in order, with none changed or skipped.
pub spec fn Scenario.is_true(self, checkpoint: Checkpoint) -> Bool {
  checkpoint.length <= @true_length()
    and every index, entry in checkpoint.entries() { entry == @true_entry(index) }
}
