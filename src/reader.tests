import ./helpers { spelled }

// A reader that requires three of four witnesses.
type Scene { reader: Reader = Reader(), signatures: Signatures = Signatures() }

fn Scene.endorse(edit self, spelling: Str, witnesses: [Int]) -> List<Endorsement> {
  var endorsements = List<Endorsement>()
  for witness in witnesses {
    endorsements.push(@signatures.sign(witness, spelled(spelling)))
  }

  endorsements
}

fn Scene.show(edit self, spelling: Str, endorsements: [Endorsement]) -> Verdict {
  certificate = Certificate { checkpoint: spelled(spelling), endorsements }
  @reader.consider(certificate, Policy(4, 1, 3), @signatures)
}

fn Scene.show_endorsed(edit self, spelling: Str, witnesses: [Int]) -> Verdict {
  endorsements = @endorse(spelling, witnesses)
  @show(spelling, endorsements)
}

test "a reader accepts at the threshold, and not below it" {
  var scene = Scene {}
  expect scene.show_endorsed("ab", [0, 3]) is :too_few(2)
  expect scene.reader.accepted.is_empty()

  expect scene.show_endorsed("ab", [3, 0, 1]) is :accepted
  expect scene.reader.latest().is_same_as(spelled("ab"))
  expect scene.reader.accepted[0].endorsed_by == [true, true, false, true]
}

test "a witness counts once, and a stranger doesn't count" {
  var scene = Scene {}
  expect scene.show_endorsed("ab", [0, 1, 1, 0, 4, -1]) is :too_few(2)
}

test "endorsements of another checkpoint don't count" {
  var scene = Scene {}
  real = scene.endorse("ab", [0, 1])
  borrowed = scene.endorse(each("a", "ax", "abc"), [2, 3])
  expect scene.show("ab", real + borrowed) is :too_few(2)
}

test "a made-up endorsement doesn't count, or spoil the real ones" (forged: Endorsement) {
  var scene = Scene {}
  two = scene.endorse("ab", [0, 1])
  expect scene.show("ab", [forged] + two) is :too_few(2)

  third = scene.endorse("ab", [2])
  expect scene.show("ab", [forged] + two + third) is :accepted
}

test "no number of endorsements makes a reader give up an entry" {
  var scene = Scene {}
  everyone = [0, 1, 2, 3]
  expect scene.show_endorsed("ab", everyone) is :accepted

  expect scene.show_endorsed("ab", everyone) is :already_held
  expect scene.show_endorsed("a", everyone) is :refused(:older)
  expect scene.show_endorsed("axc", everyone) is :refused(:conflicting(_))
  expect scene.reader.accepted.size == 1
}
