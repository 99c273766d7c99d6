import ./helpers { spelled, spelling_of }

fn first_difference(a: Str, b: Str) -> Int? { find_conflict(spelled(a), spelled(b))?.index }

test "a conflict names the first entry that differs" {
  expect first_difference("abc", "xbc") == 0
  expect first_difference("abcd", "abxy") == 2
  expect first_difference("abcd", "acd") == 1  // An entry was removed.
  expect first_difference("ab", "axcd") == 1
}

test "equal checkpoints and extensions don't conflict" {
  expect first_difference(each("", "a", "abc"), each("", "ab", "abc")) is none
}

test "entries beyond a checkpoint's length are no part of it" {
  checkpoint = Checkpoint.sign(Frozen.of(Register(["a", "x"])), 1)
  expect checkpoint.is_same_as(spelled("a"))
  expect find_objection(checkpoint, spelled("ab")) is none
}

test "objections match a comparison of texts" (held_bits: List<Bool>, offered_bits: List<Bool>) {
  held = spelling_of(held_bits)
  offered = spelling_of(offered_bits)
  objection = find_objection(spelled(held), spelled(offered))
  if offered.starts_with(held) {
    expect objection is none
  } else if held.starts_with(offered) {
    expect objection is some(:older)
  } else {
    expect objection is some(:conflicting(_))
  }
}
