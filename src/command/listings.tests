// What a report says of the policy, the publisher and each reader, and its trace.
import server/scenarios { run_command }
import /src/main { has_lines, saved_report, small, with_tool }

test "it prints each reader's checkpoints" with scenarios {
  key_lines = """
    Reader 1 accepted 2 checkpoints
      length 1, endorsed by 1, 2, 3
        1. S1: Keep Ashford in the North district
      length 2, endorsed by 1, 2, 3
        2. S2: Keep Birch Vale in the South district
    """
  with_tool(() => {
    result = run_command("{small} --publisher honest")
    expect has_lines(result, key_lines)
    expect result == saved_report("honest")
  })
}

test "a threshold that silence could block is allowed, with a warning" with scenarios {
  arguments = "--threshold 6 --publisher honest --entries 2 --loss 0"
  key_lines = """
    Warning: 2 silent witnesses would block every checkpoint.
    Reader 1 accepted 2 checkpoints
    """
  with_tool(() => {
    result = run_command(arguments)
    expect has_lines(result, key_lines)
    expect result == saved_report("silence_could_block")
  })
}

test "the heading doesn't tell of a split that has nobody to deceive" with scenarios {
  with_tool(() => {
    printed = run_command("--witnesses 2 --dishonest 0 --readers 1 --trace").stdout
    expect not printed.contains("altered")
    expect printed.lines()[1] == "Publisher: honest, since a split would have nobody to deceive"
  })
}

test "the trace shows refusals and losses, and doesn't change the run" with scenarios {
  with_tool(() => {
    traced = run_command("--trace").stdout
    expect traced.contains("reader 2 refuses altered length 6: it has 4 real endorsers\n")
    expect traced.contains("Messages: ") and traced.contains(" {traced.count(" is lost")} lost\n")

    untraced = traced.lines().filter(line => not line.starts_with("  round "))
    expect untraced == run_command("").stdout.lines()
  })
}

test "a split with nobody to deceive publishes the true register" with scenarios {
  arguments = "--witnesses 2 --dishonest 0 --readers 1 --entries 2 --publisher split --loss 0"
  key_lines = """
    Publisher: honest, since a split would have nobody to deceive
        1. S1: Keep Ashford in the North district
    Nobody holds proof of conflicting histories.
    """
  with_tool(() => {
    result = run_command(arguments)
    expect has_lines(result, key_lines)
    expect result == saved_report("nobody_to_deceive")
  })
}
