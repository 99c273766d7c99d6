// Examples of --excerpt. excerpt_model.tests tries it on generated runs.
import server/scenarios { run_command, write_file }
import /src/main { has_lines, saved_report, with_tool }

test "--excerpt takes any whole number from 1 up, and nothing else" with scenarios {
  with_tool(() => {
    expect run_command("--excerpt {Int.max_value()}") == run_command("")
    for value in ["0", "-1", "1.5", "1e3", "ten", ""] {
      result = run_command("--excerpt {value}")
      expect result.exit_code == 2 and result.stdout == "" and result.stderr.contains("--excerpt")
    }
  })
}

test "--excerpt shortens only the submissions that are longer" with scenarios {
  arguments = "--submissions letters.txt --witnesses 1 --dishonest 0 --loss 0 --readers 1"
    + " --publisher honest --excerpt 12"
  file = """
    No change
    Keep Elm Park whole
    Keep Ashford
    Keep Ashford!
    Please move the line east

    """
  key_lines = """
        1. S1: No change
        2. S2: Keep Elm Par...
        3. S3: Keep Ashford
        4. S4: Keep Ashford...
        5. S5: Please move ...
    """
  with_tool(() => {
    write_file("letters.txt", file)
    result = run_command(arguments)
    expect has_lines(result, key_lines)
    expect result == saved_report("excerpt_lengths")
  })
}

test "an excerpt counts code points, and leaves the closing entry whole" with scenarios {
  arguments = "--submissions letters.txt --receipts --witnesses 1 --dishonest 0 --loss 0"
    + " --readers 1 --publisher honest --excerpt 9"
  file = """
    Cadwch Dŷ Croes yn gyfan
    Thanks! 🙏🙏🙏
    Re: ward 5: leave it
    Dŷ Croes!
    S9: Keep it as it is
    Register closed

    """
  key_lines = """
        1. S1: Cadwch Dŷ...
        2. S2: Thanks! 🙏...
        4. S4: Dŷ Croes!
        6. S6: Register ...
        7. Register closed
    """
  with_tool(() => {
    write_file("letters.txt", file)
    result = run_command(arguments)
    expect has_lines(result, key_lines)
    expect result == saved_report("excerpt_code_points")
  })
}

test "made-up submissions are shortened too, and a proof has the full stops inside its quotes"
    with scenarios {
  arguments = "--excerpt 9"
  key_lines = """
        1. S1: Keep Ashf...
        length 6 has "S3: Keep Cold..."
        length 6 has "S3: Move Cold..."
    """
  with_tool(() => {
    result = run_command(arguments)
    expect has_lines(result, key_lines)
    expect result == saved_report("excerpt_made_up")
  })
}

test "a broken receipt is shortened, and the trace isn't" with scenarios {
  arguments = "--submissions letters.txt --receipts --witnesses 1 --dishonest 0 --loss 0"
    + " --readers 1 --publisher omit --target 3 --excerpt 4 --trace"
  file = """
    Keep Ashford whole
    No
    Move the line east

    """
  key_lines = """
      round 1: witness 1 endorses length 1
      The publisher signed a receipt for "S3: Move..."
    """
  with_tool(() => {
    write_file("letters.txt", file)
    result = run_command(arguments)
    expect has_lines(result, key_lines)
    expect result == saved_report("excerpt_broken_receipt", exit_code: 4)
  })
}

test "every holder's proof is shortened" with scenarios {
  arguments = "--submissions letters.txt --receipts --witnesses 3 --dishonest 0 --loss 0"
    + " --lagging 0 --readers 1 --publisher remove --target 2 --excerpt 15"
  file = """
    Keep Ashford in one ward with its school
    Keep Elm Park whole, as the parish is
    Move the line east of the river
    No change

    """
  key_lines = """
    Proof of conflicting histories, held by witness 1
        length 3 has "S2: Keep Elm Park w..."
    Proof of conflicting histories, held by reader 1
        length 3 has "S2: Keep Elm Park w..."
    """
  with_tool(() => {
    write_file("letters.txt", file)
    result = run_command(arguments)
    expect has_lines(result, key_lines)
    expect result == saved_report("excerpt_every_holder")
  })
}

test "a split between readers is shortened, and still exits with 1" with scenarios {
  arguments = "--corrupt 3 --entries 3 --excerpt 1"
  key_lines = """
    READERS 1 AND 2 ACCEPTED CONFLICTING HISTORIES
        length 3 has "S2: K..."
        length 3 has "S2: M..."
    """
  with_tool(() => {
    result = run_command(arguments)
    expect has_lines(result, key_lines)
    expect result == saved_report("excerpt_split", exit_code: 1)
  })
}

test "a proof quotes both entries whole if their excerpts would be the same" with scenarios {
  arguments = "--submissions letters --receipts --witnesses 1 --dishonest 0 --corrupt 1 --loss 0"
    + " --excerpt 8"
  expected = """
    Reader 2 accepted 2 checkpoints
      length 1, endorsed by 1
        1. S1: Keep Elm...
      length 2, endorsed by 1
        2. Register closed
      Receipts confirmed: none
      Receipts broken: S1
      Receipts waiting: none

    Proof of conflicting histories, from comparing reader 1 with reader 2
      The publisher signed two checkpoints that first differ at entry 1:
        length 2 has "S1: Keep Elm Park whole"
        length 2 has "S1: Keep Elm Park whole (amended)"

    READERS 1 AND 2 ACCEPTED CONFLICTING HISTORIES
      The publisher signed two checkpoints that first differ at entry 1:
        length 2 has "S1: Keep Elm Park whole"
        length 2 has "S1: Keep Elm Park whole (amended)"
      More witnesses are dishonest than was stated. At least these endorsed both histories: 1

    Proof of a broken receipt
      The publisher signed a receipt for "S1: Keep Elm Park whole"
      and a checkpoint whose entry 1 is "S1: Keep Elm Park whole (amended)"

    """
  with_tool(() => {
    write_file("letters", "Keep Elm Park whole\n")
    result = run_command(arguments)
    expect result.exit_code == 1 and result.stdout.ends_with(expected)
  })
}

test "a proof quotes both whole if only the full stops would differ" with scenarios {
  arguments = "--submissions letters.txt --target 1 --excerpt 19 --loss 0"
  key_lines = """
        length 2 has "S1: Keep Elm Park whole"
        length 2 has "S1: Keep Elm Park whole (amended)"
    """
  with_tool(() => {
    write_file("letters.txt", "Keep Elm Park whole\nMove the line east, as far as the river\n")
    result = run_command(arguments)
    expect has_lines(result, key_lines)
    expect result == saved_report("excerpt_adds_stops")
  })
}

test "every kind of proof quotes both whole if one excerpt only adds a space" with scenarios {
  arguments = "--submissions letters.txt --receipts --witnesses 4 --dishonest 1 --corrupt 2"
    + " --loss 0 --target 1 --excerpt 20"
  key_lines = """
        1. S1: Keep Elm Park whole ...
    Proof of conflicting histories, from comparing reader 1 with reader 2
        length 3 has "S1: Keep Elm Park whole (amended)"
    READERS 1 AND 2 ACCEPTED CONFLICTING HISTORIES
        length 3 has "S1: Keep Elm Park whole (amended)"
    Proof of a broken receipt
      and a checkpoint whose entry 1 is "S1: Keep Elm Park whole (amended)"
    """
  with_tool(() => {
    write_file("letters.txt", "Keep Elm Park whole\nMove the line east, as far as the river\n")
    result = run_command(arguments)
    expect has_lines(result, key_lines)
    expect result == saved_report("excerpt_adds_a_space", exit_code: 1)
  })
}
