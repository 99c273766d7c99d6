// Proofs of conflicting histories, while no more witnesses are dishonest than was stated.
import server/scenarios { run_command }
import /src/main { has_lines, saved_report, small, with_tool }

test "a proof names the first entry that differs" with scenarios {
  expected = """
    Proof of conflicting histories, held by witness 2
      The publisher signed two checkpoints that first differ at entry 1:
        length 2 has "S1: Keep Ashford in the North district"
        length 1 has "S2: Keep Birch Vale in the South district"

    """
  with_tool(() => {
    expect run_command("{small} --publisher remove --target 1").stdout.contains(expected)
  })
}

test "a split is exposed, and fails within the stated number" with scenarios {
  expected = """
    Reader 2 accepted 0 checkpoints

    Proof of conflicting histories, from comparing reader 1 with reader 2
      The publisher signed two checkpoints that first differ at entry 1:
        length 2 has "S1: Keep Ashford in the North district"
        length 2 has "S1: Move Ashford out of the North district"

    All accepted checkpoints are on one history.

    """
  with_tool(() => {
    result = run_command("--loss 0 --entries 2")
    expect result.exit_code == 0 and result.stdout.ends_with(expected)
  })
}

test "the default run compares reader 1 with reader 2" with scenarios {
  key_lines = """
    Proof of conflicting histories, from comparing reader 1 with reader 2
    All accepted checkpoints are on one history.
    """
  with_tool(() => {
    result = run_command("")
    expect has_lines(result, key_lines)
    expect result == saved_report("default")
  })
}

test "a reader that refuses the altered register still brings it to the comparison" with scenarios {
  arguments = "--witnesses 3 --dishonest 1 --entries 2"
  key_lines = """
    Reader 2 accepted 0 checkpoints
    Proof of conflicting histories, from comparing reader 1 with reader 2
    """
  with_tool(() => {
    result = run_command(arguments)
    expect has_lines(result, key_lines)
    expect result == saved_report("refused_but_compared")
  })
}

test "a split is exposed even if every witness is required" with scenarios {
  key_lines = """
    Readers require endorsements from 7 of 7 witnesses, which is safe if no more than 2 of them lie.
    Proof of conflicting histories, from comparing reader 1 with reader 2
    """
  with_tool(() => {
    result = run_command("--threshold 7")
    expect has_lines(result, key_lines)
    expect result == saved_report("every_witness_required")
  })
}

test "a reader that refuses one version and then accepts the other holds proof" with scenarios {
  arguments = "--witnesses 1 --dishonest 0 --readers 1 --publisher rewrite --entries 1"
    + " --lagging 1 --lag 1 --loss 60 --seed 4171"
  key_lines = """
    Reader 1 accepted 1 checkpoint
        1. S1: Keep Ashford in the North district
    Proof of conflicting histories, held by reader 1
        length 1 has "S1: Move Ashford out of the North district"
        length 1 has "S1: Keep Ashford in the North district"
    """
  with_tool(() => {
    result = run_command(arguments)
    expect has_lines(result, key_lines)
    expect result == saved_report("refused_then_accepted")
  })
}

test "dropping the last entry isn't a conflict" with scenarios {
  arguments = "--witnesses 4 --dishonest 1 --publisher remove --entries 2 --target 2 --loss 0"
  key_lines = """
    Publisher: publishes entry 2, and then removes it
    Nobody holds proof of conflicting histories.
    """
  with_tool(() => {
    result = run_command(arguments)
    expect has_lines(result, key_lines)
    expect result == saved_report("last_entry_dropped")
  })
}

test "a lagging witness that hears the rewrite first holds proof" with scenarios {
  arguments = "--witnesses 2 --dishonest 0 --readers 1 --entries 3 --publisher rewrite"
    + " --lagging 1 --lag 4 --loss 30 --seed 3274 --trace"
  key_lines = """
      round 4: witness 1 endorses altered length 3
      round 4: witness 1 refuses length 1: it holds a longer one
      round 4: witness 1 refuses length 2: entry 2 differs
      round 7: reader 1 accepts altered length 3
    Proof of conflicting histories, held by witness 1
    """
  with_tool(() => {
    result = run_command(arguments)
    expect has_lines(result, key_lines)
    expect result == saved_report("rewrite_heard_first")
  })
}
