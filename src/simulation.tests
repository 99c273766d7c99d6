import ./policy { Policy }

// Five of seven witnesses are required, and nothing goes wrong.
fn calm() -> Scenario {
  Scenario {
    policy: Policy(7, 2, 5),
    corrupt: 2,
    lagging: 0,
    lag: 0,
    loss: 0,
    readers: 2,
    entries: 6,
    seed: 1,
  }
}

fn Outcome.lengths_accepted(self, reader: Size) -> List<Size> {
  @nodes.readers[reader].accepted.map(acceptance => acceptance.checkpoint.length)
}

test "when nothing goes wrong, every reader accepts every checkpoint" (seed: Int) {
  outcome = run(Scenario { ..calm(), seed })
  for reader in 0..2 {
    expect outcome.lengths_accepted(reader) == [1, 2, 3, 4, 5, 6]
  }
}

test "lagging witnesses that aren't needed hold nothing up" (seed: Int) {
  outcome = run(Scenario { ..calm(), lagging: 2, lag: 1000, seed })
  for reader in 0..2 {
    expect outcome.lengths_accepted(reader) == [1, 2, 3, 4, 5, 6]
  }
}

test "the whole register is accepted however late the witnesses are" (seed: Int, lag: u16) {
  outcome = run(Scenario { ..calm(), lagging: 7, lag, seed })
  for reader in 0..2 { expect outcome.lengths_accepted(reader).last() == 6 }
}

test "resending makes up for lost messages" {
  for seed in 0..100 {
    outcome = run(Scenario { ..calm(), loss: 25, seed })
    expect outcome.lost > 0
    for reader in 0..2 { expect outcome.lengths_accepted(reader).last() == 6 }
  }
}

test "nothing is accepted if every message is lost" {
  outcome = run(Scenario { ..calm(), loss: 100 })
  expect outcome.lost == outcome.sent and outcome.lengths_accepted(each(0, 1)).is_empty()
}
