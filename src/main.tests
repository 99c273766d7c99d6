// These tests run the real main on a simulated machine.
import server/scenarios { CommandResult, run_command }

fn with_tool(scene: fn()) { scenarios.run(main, autostart: false, scene) }

const small = "--witnesses 3 --dishonest 1 --lagging 0 --loss 0 --readers 1 --entries 2"

fn refused(reason: Str) -> CommandResult {
  CommandResult { exit_code: 2, stderr: "witnesses: {reason}\n" }
}

test "it prints each reader's checkpoints" with scenarios {
  expected = """
    Readers require endorsements from 3 of 3 witnesses, which is safe if no more than 1 of them lie.
    Publisher: honest
    Dishonest witnesses: 3
    Lagging witnesses: none
    Messages: 25 sent, 0 lost

    Reader 1 accepted 2 checkpoints
      length 1, endorsed by 1, 2, 3
        1. S1: Keep Ashford in the North district
      length 2, endorsed by 1, 2, 3
        2. S2: Keep Birch Vale in the South district

    Nobody holds proof of conflicting histories.

    All accepted checkpoints are on one history.

    """
  with_tool(() => {
    expect run_command("{small} --publisher honest") == CommandResult { stdout: expected }
  })
}

test "a proof names the first entry that differs" with scenarios {
  expected = """
    Proof of conflicting histories, held by witness 2
      The publisher signed two checkpoints that first differ at entry 1:
        length 2 has "S1: Keep Ashford in the North district"
        length 1 has "S2: Keep Birch Vale in the South district"

    """
  with_tool(() => {
    expect run_command("{small} --publisher remove --target 1").stdout.contains(expected)
  })
}

test "a split is exposed, and fails within the stated number" with scenarios {
  expected = """
    Reader 2 accepted 0 checkpoints

    Proof of conflicting histories, from comparing reader 1 with witness 1
      The publisher signed two checkpoints that first differ at entry 1:
        length 2 has "S1: Keep Ashford in the North district"
        length 2 has "S1: Move Ashford out of the North district"

    All accepted checkpoints are on one history.

    """
  with_tool(() => {
    result = run_command("--loss 0 --entries 2")
    expect result.exit_code == 0 and result.stdout.ends_with(expected)
  })
}

test "beyond the stated number, it names the entry and the witnesses" with scenarios {
  expected = """
    READERS 1 AND 2 ACCEPTED CONFLICTING HISTORIES
      The publisher signed two checkpoints that first differ at entry 3:
        length 6 has "S3: Keep Cold Harbour in the Central district"
        length 6 has "S3: Move Cold Harbour out of the Central district"
      More witnesses are dishonest than was stated. These endorsed both: 5, 6, 7

    """
  with_tool(() => {
    result = run_command("--corrupt 3")
    expect result.exit_code == 1 and result.stdout.ends_with(expected)
  })
}

test "the trace shows refusals and losses, and doesn't change the run" with scenarios {
  with_tool(() => {
    traced = run_command("--trace").stdout
    expect traced.contains("reader 2 refuses altered length 6: it has 4 real endorsers\n")
    expect traced.contains("Messages: ") and traced.contains(" {traced.count(" is lost")} lost\n")

    untraced = traced.lines().filter(line => not line.starts_with("  round "))
    expect untraced == run_command("").stdout.lines()
  })
}

test "unsafe thresholds are refused" with scenarios {
  with_tool(() => {
    expect run_command("--threshold 4") == refused(
      "--threshold is too low: it must be at least 5 when 2 of 7 witnesses may be dishonest"
    )
    expect run_command("--dishonest 7")
      == refused("no threshold is safe when 7 of 7 witnesses may be dishonest")
  })
}

test "options that make no sense are refused" with scenarios {
  with_tool(() => {
    expect run_command("--threshold 8")
      == refused("--threshold is above --witnesses, so nothing could be accepted")
    expect run_command("--corrupt 8") == refused("--corrupt is above --witnesses")
    expect run_command("--lagging 8") == refused("--lagging is above --witnesses")
    expect run_command("--target 7") == refused("--target is above --entries")
    for arguments in ["--witnesses 0", "--readers 0", "--entries 0", "--loss 101", "--lag -1"] {
      result = run_command(arguments)
      expect result.exit_code == 2 and result.stdout == ""
    }
  })
}
