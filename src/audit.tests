import ./helpers { publish, spelled, spelling_of }
import ./policy { Policy }

// Each history is held by its index.
fn disagreement_among(spellings: [Text]) -> Disagreement<Int>? {
  find_disagreement(List.filled_by(spellings.size, index => {
    Holding { holder: Int(index), checkpoint: spelled(spellings[index]) }
  }))
}

test "a disagreement is found whenever some pair conflicts" (histories: List<List<Bool>>) {
  texts = histories.map(bits => spelling_of(bits))
  are_on_one_history = texts.all(a => texts.all(b => a.starts_with(b) or b.starts_with(a)))
  expect (disagreement_among(texts) is none) == are_on_one_history
}

test "a short checkpoint between two that conflict doesn't hide them" {
  found = disagreement_among(["a", "abc", "", "abx"])
  expect found is some(Disagreement { first: 1, second: 3, conflict }) and conflict.index == 2
}

test "the comparison takes in each reader and then each honest witness" {
  var nodes = Nodes(Policy(4, 1, 3), corrupt: 1, readers: 2)
  expect nodes.offer(3, spelled("x")) is :endorsed(_)
  expect publish(edit nodes, "a", [0, 1, 2], reader: 0) is :accepted
  expect nodes.offer(1, spelled("ab")) is :endorsed(_)
  expect compare_nodes(nodes) is none

  expect nodes.offer(2, spelled("ax")) is :endorsed(_)
  expect compare_nodes(nodes) is some(Disagreement { first: :witness(1), second: :witness(2), .. })

  expect publish(edit nodes, "ax", [0, 2, 3], reader: 1) is :accepted
  expect compare_nodes(nodes) is some(Disagreement { first: :reader(1), second: :witness(1), .. })
}

test "a split names the readers, the entry and the witnesses to blame" {
  var nodes = Nodes(Policy(4, 1, 3), corrupt: 2, readers: 3)
  expect publish(edit nodes, "abc", [0, 2, 3], reader: 0) is :accepted
  expect find_split(nodes) is none

  expect publish(edit nodes, "ax", [1, 2, 3], reader: 2) is :accepted
  split = find_split(nodes) else panic("the split was missed")
  expect split.readers.first == 0 and split.readers.second == 2
  expect split.readers.conflict.index == 1
  expect split.blamed == [false, false, true, true]
}

test "a split blames those who endorsed any part of each history that has the disputed entry" {
  var nodes = Nodes(Policy(5, 0, 3), corrupt: 5, readers: 2)
  expect publish(edit nodes, "a", [0, 1, 2, 3, 4], reader: each(0, 1)) is :accepted
  expect publish(edit nodes, "ab", [0, 1, 2], reader: 0) is :accepted
  expect publish(edit nodes, "abc", [1, 2, 3], reader: 0) is :accepted
  expect publish(edit nodes, "ax", [2, 3, 4], reader: 1) is :accepted
  expect publish(edit nodes, "axcd", [0, 2, 4], reader: 1) is :accepted
  expect find_split(nodes)?.blamed == [true, false, true, true, false]
}
