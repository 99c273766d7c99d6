// Otherwise a rewritten or removed entry might not differ from the one that was in its place.
test "no two submissions are the same, whether true or falsified" {
  submissions = each(Submissions.made_up(1000), Submissions.real(List.filled(1000, "The same")))
  texts = List.filled_by(1000, index => submissions.entry(index))
    + List.filled_by(1000, index => submissions.falsified(index))
  expect Set.of(texts).size == 2000
}

test "a real submission gets a reference, and is falsified by an amendment" {
  submissions = Submissions.real(["Keep Elm Park whole", "S9: Move the line east"])
  expect submissions.count() == 2
  expect submissions.entry(0) == "S1: Keep Elm Park whole"
  expect submissions.falsified(1) == "S2: S9: Move the line east (amended)"
}
