// There are only two kinds of entry, so that versions often share a beginning.
fn entries_of(bits: [Bool]) -> List<Text> { bits.map(bit => "{bit}") }

test "a difference is found in the same place, however the two versions were made" (
  first: List<Bool>,
  second: List<Bool>,
  third: List<Bool>,
) {
  original = Register(entries_of(first))
  unrelated = Register(entries_of(second))
  revised = original.revised(entries_of(second))
  versions = [
    original,
    unrelated,
    revised,
    original.revised(entries_of(first + third)),
    revised.revised(entries_of(third)),
    unrelated.revised(entries_of(third)),
  ]

  for a in versions {
    for b in versions {
      var expected: Size? = none
      for index in 0..min(a.entries.size, b.entries.size) {
        expect a.find_difference(b, index) == expected
        if expected is none and a.entries[index] != b.entries[index] { expected = index }
        expect a.find_difference(b, index + 1) == expected
      }
    }
  }
}
