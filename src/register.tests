import ./helpers { spelled_entries, spelling_of }

test "a difference is found in the same place, however the two registers were made" (
  first_bits: List<Bool>,
  second_bits: List<Bool>,
  third_bits: List<Bool>,
) {
  first = spelled_entries(spelling_of(first_bits))
  second = spelled_entries(spelling_of(second_bits))
  third = spelled_entries(spelling_of(third_bits))
  original = Register(first)
  unrelated = Register(second)
  revised = original.revised(second)
  registers = [
    original,
    unrelated,
    revised,
    original.revised(first + third),
    revised.revised(third),
    unrelated.revised(third),
  ]

  for a in registers {
    for b in registers {
      var expected: Size? = none
      for index in 0..min(a.entries().size, b.entries().size) {
        expect a.find_difference(b, index) == expected
        if expected is none and a.entries()[index] != b.entries()[index] { expected = index }
        expect a.find_difference(b, index + 1) == expected
      }
    }
  }
}
