// How many endorsements readers require.

pub type Policy {
  pub readonly witnesses: Size,
  pub readonly tolerated: Size,  // The stated number of dishonest witnesses.
  pub readonly threshold: Size,
}
  claim @threshold <= @witnesses
  claim fewest_shared(@witnesses, @threshold) > @tolerated

// The fewest witnesses that two groups of `threshold` can have in common. If all of those may be
// dishonest, each group can endorse a different history.
pub spec fn fewest_shared(witnesses: Int, threshold: Int) -> Int { 2 * threshold - witnesses }

pub type Refusal =
  | too_few_witnesses  // They may all be dishonest, so no threshold is safe.
  | too_low(lowest: Size)
  | too_high  // There aren't that many witnesses.

pub fn lowest_safe_threshold(witnesses: Size, tolerated: Size) -> Size {
  require tolerated < witnesses
  claim fewest_shared(witnesses, result) > tolerated
  claim fewest_shared(witnesses, result - 1) <= tolerated

  (witnesses + tolerated) / 2 + 1
}

// Without a threshold, this chooses the lowest that's safe.
pub fn Policy.new(witnesses: Size, tolerated: Size, threshold: Size?) -> Policy {
  claim succeeds == match threshold {
    some(wanted) => wanted <= witnesses and fewest_shared(witnesses, wanted) > tolerated
    none => tolerated < witnesses
  }

  claim if succeeds {
    result.witnesses == witnesses and result.tolerated == tolerated
  }

  claim if succeeds and threshold is some(wanted) { result.threshold == wanted }
  claim if succeeds and threshold is none {
    fewest_shared(witnesses, result.threshold - 1) <= tolerated
  }

  if tolerated >= witnesses { fail Refusal.too_few_witnesses }
  lowest = lowest_safe_threshold(witnesses, tolerated)
  chosen = threshold else lowest
  if chosen < lowest { fail Refusal.too_low(lowest) }
  if chosen > witnesses { fail Refusal.too_high }
  Policy { witnesses, tolerated, threshold: chosen }
}

// The fewest witnesses whose silence leaves too few others to meet the threshold.
pub fn Policy.fewest_to_block(self) -> Size {
  claim every silent in 0..=@witnesses { (@witnesses - silent < @threshold) == (silent >= result) }

  @witnesses - @threshold + 1
}
