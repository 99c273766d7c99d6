import ./helpers { Draw, calm }
import ./policy { Policy }
import ./scenario { Conduct }

fn Outcome.lengths_accepted(self, reader: Size) -> List<Size> {
  @nodes.readers[reader].accepted.map(acceptance => acceptance.checkpoint.length)
}

test "when nothing goes wrong, every reader accepts every checkpoint" (seed: Int) {
  outcome = run(Scenario { ..calm(), seed })
  for reader in 0..2 {
    expect outcome.lengths_accepted(reader) == [1, 2, 3, 4, 5, 6]
  }
}

test "lagging witnesses that aren't needed hold nothing up" (seed: Int) {
  outcome = run(Scenario { ..calm(), lagging: 2, lag: 1000, seed })
  for reader in 0..2 {
    expect outcome.lengths_accepted(reader) == [1, 2, 3, 4, 5, 6]
  }
}

test "the whole register is accepted however late the witnesses are" (seed: Int, lag: u16) {
  outcome = run(Scenario { ..calm(), lagging: 7, lag, seed })
  for reader in 0..2 { expect outcome.lengths_accepted(reader).last() == 6 }
}

test "resending makes up for lost messages" {
  for seed in 0..100 {
    outcome = run(Scenario { ..calm(), loss: 25, seed })
    expect outcome.lost > 0
    for reader in 0..2 { expect outcome.lengths_accepted(reader).last() == 6 }
  }
}

test "nothing is accepted if every message is lost" {
  outcome = run(Scenario { ..calm(), loss: 100 })
  expect outcome.lost == outcome.sent and outcome.lengths_accepted(each(0, 1)).is_empty()
}

test "late and lost messages never make an honest publisher look dishonest" (seed: Int) {
  outcome = run(Scenario { ..calm(), lagging: 4, lag: 5, loss: 20, seed })
  expect outcome.proofs.is_empty() and outcome.comparison is none
}

test "every honest node catches a changed entry, and readers keep the original" (seed: Int) {
  outcome = run(Scenario { ..calm(), conduct: each(Conduct.rewrite, Conduct.remove), seed })
  expect outcome.proofs.size == 5 + 2
  for _, conflict in outcome.proofs { expect conflict.index == 2 }
  for reader in 0..2 { expect outcome.lengths_accepted(reader).has(3) }
  for reader in 0..2 {
    expect outcome.lengths_accepted(reader).all(length => length <= 4)
  }
}

test "dropping the last entry leaves no proof, but no reader goes back" (seed: Int) {
  outcome = run(Scenario { ..calm(), conduct: :remove, target: 6, seed })
  expect outcome.proofs.is_empty()
  for reader in 0..2 { expect outcome.lengths_accepted(reader).last() == 6 }
}

test "a split succeeds exactly when the dishonest can fill the overlap of two thresholds" {
  for witnesses in 1..=8 {
    for threshold in witnesses / 2 + 1..=witnesses {
      for corrupt in 0..=witnesses {
        policy = Policy(witnesses, 0, threshold)
        outcome = run(Scenario { ..calm(), policy, corrupt, conduct: :split })
        expect (outcome.split is not none) == (corrupt >= 2 * threshold - witnesses)
      }
    }
  }
}

test "in any run, accepted checkpoints agree and proofs name the target" (draw: Draw) {
  scenario = draw.scenario()
  outcome = run(scenario)

  var texts = List<Text>()
  for reader in outcome.nodes.readers {
    for acceptance in reader.accepted {
      texts.push(acceptance.checkpoint.entries().join("|") + "|")
    }
  }

  expect texts.all(a => texts.all(b => a.starts_with(b) or b.starts_with(a)))

  var conflicts = outcome.proofs.values()
  if outcome.comparison is some(comparison) { conflicts.push(comparison.conflict) }
  expect conflicts.all(
    conflict => draw.conduct is not :honest and conflict.index == scenario.target - 1
  )
}
