import ./helpers { publish, spelled, spelling_of }
import ./policy { Policy }

test "a disagreement is found whenever some pair conflicts" (histories: List<List<Bool>>) {
  texts = histories.map(bits => spelling_of(bits))
  all_agree = texts.all(a => texts.all(b => a.starts_with(b) or b.starts_with(a)))
  expect (find_disagreement(texts.map(text => spelled(text))) is none) == all_agree
}

test "a short checkpoint between two that conflict doesn't hide them" {
  found = find_disagreement([spelled("a"), spelled("abc"), spelled(""), spelled("abx")])
  expect found is some(Disagreement { first: 1, second: 3, conflict }) and conflict.index == 2
}

test "a split names the readers, the entry and the witnesses that signed both" {
  var nodes = Nodes(Policy(4, 1, 3), corrupt: 2, readers: 3)
  expect publish(edit nodes, "abc", [0, 2, 3], reader: 0) is :accepted
  expect find_split(nodes) is none

  expect publish(edit nodes, "ax", [1, 2, 3], reader: 2) is :accepted
  split = find_split(nodes) else panic("the split was missed")
  expect split.readers.first == 0 and split.readers.second == 2
  expect split.readers.conflict.index == 1
  expect split.signed_both == [false, false, true, true]
}

test "a split blames those who endorsed any part of each history that has the disputed entry" {
  var nodes = Nodes(Policy(5, 0, 3), corrupt: 5, readers: 2)
  expect publish(edit nodes, "a", [0, 1, 2, 3, 4], reader: each(0, 1)) is :accepted
  expect publish(edit nodes, "ab", [0, 1, 2], reader: 0) is :accepted
  expect publish(edit nodes, "abc", [1, 2, 3], reader: 0) is :accepted
  expect publish(edit nodes, "ax", [2, 3, 4], reader: 1) is :accepted
  expect publish(edit nodes, "axcd", [0, 2, 4], reader: 1) is :accepted
  expect find_split(nodes)?.signed_both == [true, false, true, true, false]
}
