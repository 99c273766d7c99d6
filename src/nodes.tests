import ./helpers { publish }

test "one dishonest witness of four can't split two readers" {
  var nodes = Nodes(Policy(4, 1, 3), corrupt: 1, readers: 2)
  expect publish(edit nodes, "ab", [0, 1, 3], reader: 0) is :accepted
  expect publish(edit nodes, "ax", [0, 1, 2, 3], reader: 1) is :too_few(2)

  // The witness that was misled doesn't hold up the true history.
  expect publish(edit nodes, "abc", [0, 1, 2, 3], reader: 1) is :accepted
}

test "one more dishonest witness than was stated can split them" {
  var nodes = Nodes(Policy(4, 1, 3), corrupt: 2, readers: 2)
  expect publish(edit nodes, "ab", [0, 2, 3], reader: 0) is :accepted
  expect publish(edit nodes, "ax", [1, 2, 3], reader: 1) is :accepted
}

table History   | spelling: Str {
  start         | "a"
  original      | "ab"
  longer        | "abc"
  rewritten     | "ax"
  longer_forged | "axc"
}

data Move { history: History, is_left_out: [Bool; 4], to_second_reader: Bool }

test "readers agree whatever is sent to whom" (moves: List<Move>) {
  var nodes = Nodes(Policy(4, 1, 3), corrupt: 1, readers: 2)
  var accepted = List<Text>()
  for move in moves {
    var witnesses = List<Size>()
    for witness in 0..4 {
      if not move.is_left_out[witness] { witnesses.push(witness) }
    }

    reader = if move.to_second_reader { 1 } else { 0 }
    spelling = move.history.spelling
    if publish(edit nodes, spelling, witnesses, reader) is :accepted {
      expect accepted.all(other => other.starts_with(spelling) or spelling.starts_with(other))
      accepted.push(spelling)
    }
  }
}
