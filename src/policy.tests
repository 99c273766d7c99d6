test "the default threshold is the lowest that's safe" {
  expect Policy(1, 0, none).threshold == 1
  expect Policy(4, 0, none).threshold == 3
  expect Policy(4, 1, none).threshold == 3
  expect Policy(5, 1, none).threshold == 4
  expect Policy(7, 2, none).threshold == 5
}

test "each refusal gives its reason" {
  expect Policy(7, 2, 4) fails :too_low(5)  // A majority isn't enough.
  expect Policy(4, 0, 2) fails :too_low(3)  // Honest witnesses can be split in half.
  expect Policy(1, 0, 0) fails :too_low(1)
  expect Policy(7, 2, 8) fails :too_high
  expect Policy(3, 3, 3) fails :too_few_witnesses
  expect Policy(0, 0, none) fails :too_few_witnesses
}

// Tries each way to divide the honest witnesses between two histories, with the dishonest ones
// endorsing both.
fn can_be_split(witnesses: Int, dishonest: Int, threshold: Int) -> Bool {
  if dishonest >= witnesses { return true }
  honest = witnesses - dishonest
  for first in 0..=honest {
    if first + dishonest >= threshold and honest - first + dishonest >= threshold { return true }
  }

  false
}

fn is_allowed(witnesses: Size, dishonest: Size, threshold: Size) -> Bool {
  _ = Policy(witnesses, dishonest, threshold) catch _ { return false }
  true
}

test "a threshold is refused exactly when a search finds a way to beat it" {
  for witnesses in 0..=12 {
    for dishonest in 0..=13 {
      for threshold in 0..=witnesses {
        expect is_allowed(witnesses, dishonest, threshold)
          == not can_be_split(witnesses, dishonest, threshold)
      }
    }
  }
}
