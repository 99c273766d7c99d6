import ./helpers { spelled }

test "a witness endorses extensions, whether it sees one twice or misses some" {
  var witness = Witness()
  for spelling in ["a", "a", "ab", "abcde"] {
    expect witness.consider(spelled(spelling)) is none
    expect witness.latest.is_same_as(spelled(spelling))
  }
}

test "a witness refuses to go back or to change an entry, and carries on afterward" {
  var witness = Witness()
  expect witness.consider(spelled("abc")) is none

  expect witness.consider(spelled("ab")) is some(:older)
  expect witness.consider(spelled(each("x", "axc", "acd", "abxd"))) is some(:conflicting(_))

  expect witness.latest.is_same_as(spelled("abc"))
  expect witness.consider(spelled("abcd")) is none
}
