import ./helpers { spelled }

test "an endorsement verifies for its own witness and checkpoint, and no other" {
  var signatures = Signatures()
  endorsement = signatures.sign(3, spelled("ab"))

  expect signatures.verify(endorsement, spelled("ab"))
  expect not signatures.verify(endorsement, spelled(each("", "a", "ax", "abc")))
  expect not signatures.verify(Endorsement { ..endorsement, witness: 2 }, spelled("ab"))
  expect not signatures.verify(Endorsement { ..endorsement, serial: each(-1, 1) }, spelled("ab"))
}

test "an endorsement still verifies after its witness and others have signed more" {
  var signatures = Signatures()
  endorsement = signatures.sign(3, spelled("ab"))
  for spelling in ["ab", "abc", "ax"] {
    for witness in [3, 0] { _ = signatures.sign(witness, spelled(spelling)) }

    expect signatures.verify(endorsement, spelled("ab"))
    expect not signatures.verify(endorsement, spelled("abc"))
  }
}
