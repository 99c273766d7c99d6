// Command lines that are refused. Refusals of a file are in files.tests.
import server/scenarios { CommandResult, run_command, write_file }
import /src/main { refused, with_tool }

test "unsafe thresholds are refused" with scenarios {
  with_tool(() => {
    expect run_command("--threshold 4") == refused(
      "--threshold is too low: it must be at least 5 when 2 of 7 witnesses may be dishonest"
    )
    expect run_command("--dishonest 7")
      == refused("no threshold is safe when 7 of 7 witnesses may be dishonest")
  })
}

test "options that make no sense are refused" with scenarios {
  with_tool(() => {
    expect run_command("--threshold 8")
      == refused("--threshold is above --witnesses, so nothing could be accepted")
    expect run_command("--corrupt 8") == refused("--corrupt is above --witnesses")
    expect run_command("--lagging 8") == refused("--lagging is above --witnesses")
    expect run_command("--target 7") == refused("--target is above --entries")
    for arguments in ["--witnesses 0", "--readers 0", "--entries 0", "--loss 101", "--lag -1"] {
      result = run_command(arguments)
      expect result.exit_code == 2 and result.stdout == ""
    }
  })
}

test "omit is refused without receipts" with scenarios {
  with_tool(() => {
    expect run_command("--publisher omit") == refused("--publisher omit needs --receipts")
  })
}

fn given_twice(option: Str) -> CommandResult { refused("{option} was given twice (see --help)") }

test "a second file of submissions is refused, and doesn't replace the first" with scenarios {
  arguments = "--submissions post.txt --submissions email.txt --receipts --publisher honest"
  with_tool(() => {
    write_file("post.txt", "Keep Ashford whole\nMove the line east\n")
    write_file("email.txt", "Leave Dunmore alone\n")
    expect run_command(arguments) == given_twice("--submissions")
  })
}

test "every option that takes a value is refused if it's given twice" with scenarios {
  joint = each(" ", "=")
  with_tool(() => {
    expect run_command("--dishonest 3 --seed 2 --dishonest 1") == given_twice("--dishonest")

    help = run_command("--help").stdout
    var tried = 0
    for line in help.lines() {
      [option, "N" | "PATH" | "NAME", ..] = line.words().list() else continue
      value = if option == "--publisher" { "honest" } else { "5" }
      expect run_command("{option} {value} {option}{joint}{value}") == given_twice(option)
      tried += 1
    }

    expect tried == help.count("\n  --") - 2  // That's all but --receipts and --trace.
  })
}
