// Reading submissions from a file.
import server/scenarios { run_command, write_file }
import /src/main { has_lines, refused, saved_report, with_tool }

test "a file replaces the made-up submissions" with scenarios {
  arguments = "--submissions submissions.txt --witnesses 4 --dishonest 1 --publisher honest"
    + " --readers 1 --loss 0"
  file =
    "\u{feff}Keep Elm Park whole\r\n\r\n \tCadwch Dŷ Croes yn \"gyfan\"  \r\nKeep Elm Park whole"
  key_lines = """
        1. S1: Keep Elm Park whole
        2. S2: Cadwch Dŷ Croes yn "gyfan"
        3. S3: Keep Elm Park whole
    """
  with_tool(() => {
    write_file("submissions.txt", file)
    result = run_command(arguments)
    expect has_lines(result, key_lines)
    expect result == saved_report("from_a_file")
  })
}

test "a file's submissions are targeted as made-up ones are, and altered by an amendment"
    with scenarios {
  with_tool(() => {
    write_file("letters", "a\n\nb\nc\n")
    printed = run_command("--submissions letters --publisher {each("rewrite", "split")}").stdout
    expect printed.contains("has \"S2: b\"\n") and printed.contains("has \"S2: b (amended)\"\n")
    expect run_command("--submissions letters --target 3").exit_code == 0
    expect run_command("--submissions letters --target 4")
      == refused("--target is above the number of submissions")
  })
}

test "a line of no-break spaces or byte order marks gets no reference and no receipt"
    with scenarios {
  arguments = "--submissions joined.txt --receipts --witnesses 1 --dishonest 0 --readers 1"
    + " --loss 0 --publisher honest"
  file = "\u{feff}Keep Ashford whole\r\n\u{feff}\r\nMove the line east\r\n\u{a0}\r\n"
    + " \u{a0}\t\u{feff}\u{a0} \r\n\u{a0}Leave ward\u{a0}5 alone\u{a0}\r\n"
  key_lines = """
        1. S1: Keep Ashford whole
        2. S2: Move the line east
        3. S3: \u{a0}Leave ward\u{a0}5 alone\u{a0}
      Receipts confirmed: S1 to S3
    """
  with_tool(() => {
    write_file("joined.txt", file)
    result = run_command(arguments)
    expect has_lines(result, key_lines)
    expect result == saved_report("blank_lines_skipped")

    write_file("blank.txt", "\u{a0}\n\u{feff}\n")
    expect run_command("--submissions blank.txt")
      == refused("--submissions: the file has no submissions")
  })
}

test "--entries is refused with a file, even if it's the default or the file's own count"
    with scenarios {
  with_tool(() => {
    write_file("letters", "a\n")
    expect run_command("--submissions letters --entries {each(1, 6)}")
      == refused("--entries can't be given with --submissions")
  })
}

test "a file that can't be used is refused" with scenarios {
  with_tool(() => {
    write_file("blank", "\u{feff} \r\n")
    expect run_command("--submissions blank")
      == refused("--submissions: the file has no submissions")

    write_file("escape", "Keep Elm Park whole\n\nMove the line\u{1b}[2J east\n")
    expect run_command("--submissions escape {each("", "--receipts")}")
      == refused("--submissions: line 3 has a control character")

    write_file("latin1", ['c', 'a', 'f', 0xe9])
    for name in ["latin1", "missing", "."] {
      result = run_command("--submissions {name}")
      expect result.exit_code == 2 and result.stdout == ""
      expect result.stderr.starts_with("witnesses: --submissions: \"{name}\": ")
    }
  })
}

test "a line that looks blank is skipped despite a stray carriage return" with scenarios {
  arguments = "--submissions letters.txt --witnesses 1 --dishonest 0 --readers 1 --loss 0"
    + " --publisher honest"
  key_lines = """
        1. S1: Keep Ashford whole
        2. S2: \u{200b}
        3. S3: Move the line east
    """
  with_tool(() => {
    write_file(
      "letters.txt",
      "Keep Ashford whole\r\r\n\u{a0}\r\r\n\r\u{feff}\n\u{200b}\nMove the line east\n",
    )
    result = run_command(arguments)
    expect has_lines(result, key_lines)
    expect result == saved_report("stray_carriage_returns")
  })
}
