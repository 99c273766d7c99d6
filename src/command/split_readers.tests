// Readers who accept conflicting histories, since more witnesses are dishonest than was stated.
import server/scenarios { run_command }
import /src/main { has_lines, saved_report, with_tool }

test "beyond the stated number, it names the entry and the witnesses" with scenarios {
  expected = """
    READERS 1 AND 2 ACCEPTED CONFLICTING HISTORIES
      The publisher signed two checkpoints that first differ at entry 3:
        length 6 has "S3: Keep Cold Harbour in the Central district"
        length 6 has "S3: Move Cold Harbour out of the Central district"
      More witnesses are dishonest than was stated. At least these endorsed both histories: 5, 6, 7

    """
  with_tool(() => {
    result = run_command("--corrupt 3")
    expect result.exit_code == 1 and result.stdout.ends_with(expected)
  })
}

test "one more dishonest witness than was stated can be played, and a split exits with 1"
    with scenarios {
  arguments = "--witnesses 4 --dishonest 1 --corrupt 2 --entries 2 --loss 0"
  key_lines = """
    Dishonest witnesses: 3, 4
    READERS 1 AND 2 ACCEPTED CONFLICTING HISTORIES
    """
  with_tool(() => {
    result = run_command(arguments)
    expect has_lines(result, key_lines)
    expect result == saved_report("one_more_liar", exit_code: 1)
  })
}

test "a witness who endorsed both histories is named, though it missed the last checkpoint"
    with scenarios {
  key_lines = """
    Reader 1 accepted 4 checkpoints
      length 5, endorsed by 3, 4, 5, 6, 7
    Reader 2 accepted 4 checkpoints
      length 5, endorsed by 2, 4, 5, 6, 7
      length 6, endorsed by 1, 2, 5, 6, 7
      More witnesses are dishonest than was stated. At least these endorsed both histories: 4, 5, 6, 7
    """
  with_tool(() => {
    result = run_command("--corrupt 4")
    expect has_lines(result, key_lines)
    expect result == saved_report("liar_missed_the_last", exit_code: 1)
  })
}

test "the readers who are split needn't be those in the comparison" with scenarios {
  arguments = "--witnesses 4 --dishonest 1 --corrupt 2 --readers 4 --entries 2 --publisher split"
    + " --loss 60"
  key_lines = """
    Proof of conflicting histories, from comparing reader 2 with reader 3
    READERS 3 AND 4 ACCEPTED CONFLICTING HISTORIES
    """
  with_tool(() => {
    result = run_command(arguments)
    expect has_lines(result, key_lines)
    expect result == saved_report("later_readers_split", exit_code: 1)
  })
}
