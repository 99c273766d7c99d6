// Otherwise a rewritten or removed entry might not differ from the one that was in its place.
test "no two submissions are the same, whether true or falsified" {
  texts = List.filled_by(1000, index => submission(index))
    + List.filled_by(1000, index => falsified(index))
  expect Set.of(texts).size == 2000
}
