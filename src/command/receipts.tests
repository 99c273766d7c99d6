// Receipts: their statuses, the proof of a broken one, and the exit code.
import server/scenarios { run_command, write_file }
import /src/main { has_lines, refused, saved_report, with_tool }

test "the closing entry can't be the target, and doesn't move the default" with scenarios {
  with_tool(() => {
    expect run_command("--receipts --target 7") == refused("--target is above --entries")
    expect run_command("--receipts") == run_command("--receipts --target 3")
  })
}

test "a submission can't pass for the closing entry or another reference" with scenarios {
  arguments = "--submissions submissions.txt --receipts --witnesses 1 --dishonest 0"
    + " --publisher honest --loss 80 --seed 105"
  file = "Register closed\nS9: Move the line east\nKeep Elm Park whole\nKeep Elm Park whole\n"
  key_lines = """
        1. S1: Register closed
        2. S2: S9: Move the line east
      Receipts confirmed: S1 to S2
      Receipts broken: none
      Receipts waiting: S3 to S4
    """
  with_tool(() => {
    write_file("submissions.txt", file)
    result = run_command(arguments)
    expect has_lines(result, key_lines)
    expect result == saved_report("lookalike_submissions")
  })
}

test "an omitted submission breaks its receipt, though another says the same" with scenarios {
  arguments = "--submissions submissions.txt --receipts --witnesses 4 --dishonest 1"
    + " --publisher omit --loss 0"
  file =
    "Leave Ashford in the North\nKeep Elm Park whole\nMove the line east\nKeep Elm Park whole\n"
  key_lines = """
        3. S4: Keep Elm Park whole
      Receipts broken: S2
      The publisher signed a receipt for "S2: Keep Elm Park whole"
      and a checkpoint whose entry 2 is "S3: Move the line east"
    """
  with_tool(() => {
    write_file("submissions.txt", file)
    result = run_command(arguments)
    expect has_lines(result, key_lines)
    expect result == saved_report("omitted_twin", exit_code: 4)
  })
}

test "the closing entry breaks the receipt for an omitted last submission" with scenarios {
  arguments = "--receipts --witnesses 4 --dishonest 1 --publisher omit --entries 3 --target 3"
    + " --readers 1 --loss 0"
  key_lines = """
      Receipts broken: S3
      The publisher signed a receipt for "S3: Keep Cold Harbour in the Central district"
      and a checkpoint whose entry 3 is "Register closed"
    """
  with_tool(() => {
    result = run_command(arguments)
    expect has_lines(result, key_lines)
    expect result == saved_report("omitted_last", exit_code: 4)
  })
}

test "omitting the only submission leaves just the closing entry" with scenarios {
  expected = """
      length 1, endorsed by 1
        1. Register closed
      Receipts confirmed: none
      Receipts broken: S1
      Receipts waiting: none

    """
  with_tool(() => {
    result = run_command("--receipts --publisher omit --entries 1 --witnesses 1 --dishonest 0")
    expect result.exit_code == 4 and result.stdout.contains(expected)
  })
}

test "with receipts, dropping the last submission leaves a proof" with scenarios {
  arguments = "--receipts --witnesses 4 --dishonest 1 --publisher remove --entries 2"
    + " --target 2 --readers 1 --loss 0"
  key_lines = """
    Proof of a broken receipt
      The publisher signed a receipt for "S2: Keep Birch Vale in the South district"
      and a checkpoint whose entry 2 is "Register closed"
    """
  with_tool(() => {
    result = run_command(arguments)
    expect has_lines(result, key_lines)
    expect result == saved_report("last_submission_dropped")
  })
}

test "a broken receipt in any reader's listing exits with 4" with scenarios {
  // Reader 1 hears too little to accept the entry that was rewritten.
  arguments = "--receipts --witnesses 1 --dishonest 0 --corrupt 1 --publisher rewrite --entries 2"
    + " --loss 75 --seed 7"
  with_tool(() => {
    result = run_command(arguments)
    expect result.exit_code == 4
    expect result.stdout.lines().filter(line => line.starts_with("  Receipts ")) == [
      "  Receipts confirmed: none",
      "  Receipts broken: none",
      "  Receipts waiting: S1 to S2",
      "  Receipts confirmed: S2",
      "  Receipts broken: S1",
      "  Receipts waiting: none",
    ]
  })
}

test "a proof of a broken receipt that no reader accepted leaves the exit code alone"
    with scenarios {
  arguments = "--receipts"
  key_lines = """
      Receipts broken: none
      Receipts broken: none
    Proof of a broken receipt
    """
  with_tool(() => {
    result = run_command(arguments)
    expect has_lines(result, key_lines)
    expect result == saved_report("default_with_receipts")
  })
}

test "a split between readers exits with 1, even with a broken receipt" with scenarios {
  arguments =
    "--submissions submissions.txt --receipts --witnesses 4 --dishonest 1" + " --corrupt 2 --loss 0"
  file = "Keep Elm Park whole\nKeep Elm Park whole\nMove the line east\n"
  key_lines = """
      Receipts broken: S2
    READERS 1 AND 2 ACCEPTED CONFLICTING HISTORIES
    """
  with_tool(() => {
    write_file("submissions.txt", file)
    result = run_command(arguments)
    expect has_lines(result, key_lines)
    expect result == saved_report("split_with_broken_receipt", exit_code: 1)
  })
}

test "a rewrite that leaves no conflict still breaks a receipt" with scenarios {
  arguments = "--submissions letters.txt --receipts --publisher rewrite --loss 50 --seed 215"
  key_lines = """
        2. S2: Keep Elm Park whole (amended)
      Receipts broken: S2
    Nobody holds proof of conflicting histories.
    Proof of a broken receipt
    """
  with_tool(() => {
    write_file(
      "letters.txt",
      "Leave Ashford in the North\nKeep Elm Park whole\nMove the line east\n",
    )
    result = run_command(arguments)
    expect has_lines(result, key_lines)
    expect result == saved_report("rewrite_without_conflict", exit_code: 4)
  })
}

test "an omission goes unproved and exits with 0 if every message is lost" with scenarios {
  arguments = "--submissions letters.txt --receipts --publisher omit --loss 100"
  key_lines = """
      Receipts waiting: S1 to S3
    Nobody holds proof of a broken receipt.
    """
  with_tool(() => {
    write_file(
      "letters.txt",
      "Leave Ashford in the North\nKeep Elm Park whole\nMove the line east\n",
    )
    result = run_command(arguments)
    expect has_lines(result, key_lines)
    expect result == saved_report("omitted_and_all_lost")
  })
}
