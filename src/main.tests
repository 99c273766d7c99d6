// These tests run the real main on a simulated machine.
import server/scenarios { CommandResult, run_command, write_file }
import ./helpers { Draw, Small }

pub fn with_tool(scene: fn()) { scenarios.run(main, autostart: false, scene) }

pub const small = "--witnesses 3 --dishonest 1 --lagging 0 --loss 0 --readers 1 --entries 2"

pub fn refused(reason: Str) -> CommandResult {
  CommandResult { exit_code: 2, stderr: "witnesses: {reason}\n" }
}

const reports = embed "command/reports/"

// A run that prints exactly what's in command/reports/NAME.txt.
pub fn saved_report(name: Str, exit_code: Int = 0) -> CommandResult {
  (_, contents) = reports.first_where(it => it.0 == "{name}.txt") else panic("no such report")
  CommandResult { exit_code, stdout: contents.utf8() else panic("the report isn't UTF-8") }
}

// The run printed each of these whole lines, in this order, perhaps with others between them.
pub fn has_lines(result: CommandResult, key_lines: Str) -> Bool {
  wanted = key_lines.lines()
  var found = 0
  for line in result.stdout.lines() {
    if wanted.get(found) == line { found += 1 }
  }

  found == wanted.size
}

test "--excerpt shortens only the submissions that are longer" with scenarios {
  arguments = "--submissions letters.txt --witnesses 1 --dishonest 0 --loss 0 --readers 1"
    + " --publisher honest --excerpt 12"
  file = """
    No change
    Keep Elm Park whole
    Keep Ashford
    Keep Ashford!
    Please move the line east

    """
  expected = """
    Readers require endorsements from 1 of 1 witnesses, which is safe if no more than 0 of them lie.
    Publisher: honest
    Dishonest witnesses: none
    Lagging witnesses: none
    Messages: 29 sent, 0 lost

    Reader 1 accepted 5 checkpoints
      length 1, endorsed by 1
        1. S1: No change
      length 2, endorsed by 1
        2. S2: Keep Elm Par...
      length 3, endorsed by 1
        3. S3: Keep Ashford
      length 4, endorsed by 1
        4. S4: Keep Ashford...
      length 5, endorsed by 1
        5. S5: Please move ...

    Nobody holds proof of conflicting histories.

    All accepted checkpoints are on one history.

    """
  with_tool(() => {
    write_file("letters.txt", file)
    expect run_command(arguments) == CommandResult { stdout: expected }
  })
}

test "an excerpt counts code points, and leaves the closing entry whole" with scenarios {
  arguments = "--submissions letters.txt --receipts --witnesses 1 --dishonest 0 --loss 0"
    + " --readers 1 --publisher honest --excerpt 9"
  file = """
    Cadwch Dŷ Croes yn gyfan
    Thanks! 🙏🙏🙏
    Re: ward 5: leave it
    Dŷ Croes!
    S9: Keep it as it is
    Register closed

    """
  expected = """
    Readers require endorsements from 1 of 1 witnesses, which is safe if no more than 0 of them lie.
    Publisher: honest
    Dishonest witnesses: none
    Lagging witnesses: none
    Messages: 37 sent, 0 lost

    Reader 1 accepted 7 checkpoints
      length 1, endorsed by 1
        1. S1: Cadwch Dŷ...
      length 2, endorsed by 1
        2. S2: Thanks! 🙏...
      length 3, endorsed by 1
        3. S3: Re: ward ...
      length 4, endorsed by 1
        4. S4: Dŷ Croes!
      length 5, endorsed by 1
        5. S5: S9: Keep ...
      length 6, endorsed by 1
        6. S6: Register ...
      length 7, endorsed by 1
        7. Register closed
      Receipts confirmed: S1 to S6
      Receipts broken: none
      Receipts waiting: none

    Nobody holds proof of conflicting histories.

    All accepted checkpoints are on one history.

    Nobody holds proof of a broken receipt.

    """
  with_tool(() => {
    write_file("letters.txt", file)
    expect run_command(arguments) == CommandResult { stdout: expected }
  })
}

test "--excerpt takes any whole number from 1 up, and nothing else" with scenarios {
  with_tool(() => {
    expect run_command("--excerpt {Int.max_value()}") == run_command("")
    for value in ["0", "-1", "1.5", "1e3", "ten", ""] {
      result = run_command("--excerpt {value}")
      expect result.exit_code == 2 and result.stdout == "" and result.stderr.contains("--excerpt")
    }
  })
}

test "made-up submissions are shortened too, and a proof has the full stops inside its quotes"
    with scenarios {
  arguments = "--excerpt 9"
  expected = """
    Readers require endorsements from 5 of 7 witnesses, which is safe if no more than 2 of them lie.
    Publisher: shows different nodes two versions of entry 3
    Dishonest witnesses: 6, 7
    Lagging witnesses: 1, 2
    Messages: 134 sent, 11 lost

    Reader 1 accepted 4 checkpoints
      length 1, endorsed by 1, 2, 4, 5, 6
        1. S1: Keep Ashf...
      length 3, endorsed by 3, 4, 5, 6, 7
        2. S2: Keep Birc...
        3. S3: Keep Cold...
      length 5, endorsed by 3, 4, 5, 6, 7
        4. S4: Keep Dunm...
        5. S5: Keep Elm ...
      length 6, endorsed by 3, 4, 5, 6, 7
        6. S6: Keep Ashf...

    Reader 2 accepted 1 checkpoint
      length 1, endorsed by 1, 2, 4, 5, 6
        1. S1: Keep Ashf...

    Proof of conflicting histories, from comparing reader 1 with reader 2
      The publisher signed two checkpoints that first differ at entry 3:
        length 6 has "S3: Keep Cold..."
        length 6 has "S3: Move Cold..."

    All accepted checkpoints are on one history.

    """
  with_tool(() => {
    expect run_command(arguments) == CommandResult { stdout: expected }
  })
}

test "a broken receipt is shortened, and the trace isn't" with scenarios {
  arguments = "--submissions letters.txt --receipts --witnesses 1 --dishonest 0 --loss 0"
    + " --readers 1 --publisher omit --target 3 --excerpt 4 --trace"
  file = """
    Keep Ashford whole
    No
    Move the line east

    """
  expected = """
    Readers require endorsements from 1 of 1 witnesses, which is safe if no more than 0 of them lie.
    Publisher: gives a receipt for S3, and never publishes it
    Dishonest witnesses: none
    Lagging witnesses: none
      round 1: witness 1 endorses length 1
      round 1: reader 1 accepts length 1
      round 2: reader 1 already holds length 1
      round 2: witness 1 endorses length 2
      round 2: reader 1 accepts length 2
      round 3: reader 1 already holds length 2
      round 3: witness 1 endorses length 3
      round 4: reader 1 accepts length 3
      round 4: reader 1 already holds length 3
      round 5: reader 1 already holds length 3
      round 6: reader 1 already holds length 3
      round 7: reader 1 already holds length 3
      round 8: reader 1 already holds length 3
      round 9: reader 1 already holds length 3
      round 10: reader 1 already holds length 3
      round 11: reader 1 already holds length 3
      round 12: reader 1 already holds length 3
      round 13: reader 1 already holds length 3
    Messages: 21 sent, 0 lost

    Reader 1 accepted 3 checkpoints
      length 1, endorsed by 1
        1. S1: Keep...
      length 2, endorsed by 1
        2. S2: No
      length 3, endorsed by 1
        3. Register closed
      Receipts confirmed: S1 to S2
      Receipts broken: S3
      Receipts waiting: none

    Nobody holds proof of conflicting histories.

    All accepted checkpoints are on one history.

    Proof of a broken receipt
      The publisher signed a receipt for "S3: Move..."
      and a checkpoint whose entry 3 is "Register closed"

    """
  with_tool(() => {
    write_file("letters.txt", file)
    expect run_command(arguments) == CommandResult { exit_code: 4, stdout: expected }
  })
}

test "every holder's proof is shortened" with scenarios {
  arguments = "--submissions letters.txt --receipts --witnesses 3 --dishonest 0 --loss 0"
    + " --lagging 0 --readers 1 --publisher remove --target 2 --excerpt 15"
  file = """
    Keep Ashford in one ward with its school
    Keep Elm Park whole, as the parish is
    Move the line east of the river
    No change

    """
  expected = """
    Readers require endorsements from 2 of 3 witnesses, which is safe if no more than 0 of them lie.
    Publisher: publishes entry 2, and then removes it
    Dishonest witnesses: none
    Lagging witnesses: none
    Messages: 71 sent, 0 lost

    Reader 1 accepted 3 checkpoints
      length 1, endorsed by 2, 3
        1. S1: Keep Ashford in...
      length 2, endorsed by 2, 3
        2. S2: Keep Elm Park w...
      length 3, endorsed by 1, 2
        3. S3: Move the line e...
      Receipts confirmed: S1 to S3
      Receipts broken: none
      Receipts waiting: S4

    Proof of conflicting histories, held by witness 1
      The publisher signed two checkpoints that first differ at entry 2:
        length 3 has "S2: Keep Elm Park w..."
        length 3 has "S3: Move the line e..."

    Proof of conflicting histories, held by witness 2
      The publisher signed two checkpoints that first differ at entry 2:
        length 3 has "S2: Keep Elm Park w..."
        length 3 has "S3: Move the line e..."

    Proof of conflicting histories, held by witness 3
      The publisher signed two checkpoints that first differ at entry 2:
        length 3 has "S2: Keep Elm Park w..."
        length 3 has "S3: Move the line e..."

    Proof of conflicting histories, held by reader 1
      The publisher signed two checkpoints that first differ at entry 2:
        length 3 has "S2: Keep Elm Park w..."
        length 3 has "S3: Move the line e..."

    All accepted checkpoints are on one history.

    Proof of a broken receipt
      The publisher signed a receipt for "S2: Keep Elm Park w..."
      and a checkpoint whose entry 2 is "S3: Move the line e..."

    """
  with_tool(() => {
    write_file("letters.txt", file)
    expect run_command(arguments) == CommandResult { stdout: expected }
  })
}

test "a split between readers is shortened, and still exits with 1" with scenarios {
  arguments = "--corrupt 3 --entries 3 --excerpt 1"
  expected = """
    Readers require endorsements from 5 of 7 witnesses, which is safe if no more than 2 of them lie.
    Publisher: shows different nodes two versions of entry 2
    Dishonest witnesses: 5 to 7
    Lagging witnesses: 1, 2
    Messages: 90 sent, 8 lost

    Reader 1 accepted 2 checkpoints
      length 1, endorsed by 1, 2, 4, 5, 6
        1. S1: K...
      length 3, endorsed by 3, 4, 5, 6, 7
        2. S2: K...
        3. S3: K...

    Reader 2 accepted 2 checkpoints
      length 1, endorsed by 1, 2, 4, 5, 6
        1. S1: K...
      length 3, endorsed by 1, 2, 5, 6, 7
        2. S2: M...
        3. S3: K...

    Proof of conflicting histories, from comparing reader 1 with reader 2
      The publisher signed two checkpoints that first differ at entry 2:
        length 3 has "S2: K..."
        length 3 has "S2: M..."

    READERS 1 AND 2 ACCEPTED CONFLICTING HISTORIES
      The publisher signed two checkpoints that first differ at entry 2:
        length 3 has "S2: K..."
        length 3 has "S2: M..."
      More witnesses are dishonest than was stated. At least these endorsed both histories: 5, 6, 7

    """
  with_tool(() => {
    expect run_command(arguments) == CommandResult { exit_code: 1, stdout: expected }
  })
}

test "a proof quotes both entries whole if their excerpts would be the same" with scenarios {
  arguments = "--submissions letters --receipts --witnesses 1 --dishonest 0 --corrupt 1 --loss 0"
    + " --excerpt 8"
  expected = """
    Reader 2 accepted 2 checkpoints
      length 1, endorsed by 1
        1. S1: Keep Elm...
      length 2, endorsed by 1
        2. Register closed
      Receipts confirmed: none
      Receipts broken: S1
      Receipts waiting: none

    Proof of conflicting histories, from comparing reader 1 with reader 2
      The publisher signed two checkpoints that first differ at entry 1:
        length 2 has "S1: Keep Elm Park whole"
        length 2 has "S1: Keep Elm Park whole (amended)"

    READERS 1 AND 2 ACCEPTED CONFLICTING HISTORIES
      The publisher signed two checkpoints that first differ at entry 1:
        length 2 has "S1: Keep Elm Park whole"
        length 2 has "S1: Keep Elm Park whole (amended)"
      More witnesses are dishonest than was stated. At least these endorsed both histories: 1

    Proof of a broken receipt
      The publisher signed a receipt for "S1: Keep Elm Park whole"
      and a checkpoint whose entry 1 is "S1: Keep Elm Park whole (amended)"

    """
  with_tool(() => {
    write_file("letters", "Keep Elm Park whole\n")
    result = run_command(arguments)
    expect result.exit_code == 1 and result.stdout.ends_with(expected)
  })
}

test "a proof quotes both whole if only the full stops would differ" with scenarios {
  arguments = "--submissions letters.txt --target 1 --excerpt 19 --loss 0"
  expected = """
    Readers require endorsements from 5 of 7 witnesses, which is safe if no more than 2 of them lie.
    Publisher: shows different nodes two versions of entry 1
    Dishonest witnesses: 6, 7
    Lagging witnesses: 1, 2
    Messages: 65 sent, 0 lost

    Reader 1 accepted 2 checkpoints
      length 1, endorsed by 3, 4, 5, 6, 7
        1. S1: Keep Elm Park whole
      length 2, endorsed by 3, 4, 5, 6, 7
        2. S2: Move the line east,...

    Reader 2 accepted 0 checkpoints

    Proof of conflicting histories, from comparing reader 1 with reader 2
      The publisher signed two checkpoints that first differ at entry 1:
        length 2 has "S1: Keep Elm Park whole"
        length 2 has "S1: Keep Elm Park whole (amended)"

    All accepted checkpoints are on one history.

    """
  with_tool(() => {
    write_file("letters.txt", "Keep Elm Park whole\nMove the line east, as far as the river\n")
    expect run_command(arguments) == CommandResult { stdout: expected }
  })
}

test "every kind of proof quotes both whole if one excerpt only adds a space" with scenarios {
  arguments = "--submissions letters.txt --receipts --witnesses 4 --dishonest 1 --corrupt 2"
    + " --loss 0 --target 1 --excerpt 20"
  expected = """
    Readers require endorsements from 3 of 4 witnesses, which is safe if no more than 1 of them lie.
    Publisher: shows different nodes two versions of entry 1
    Dishonest witnesses: 3, 4
    Lagging witnesses: 1
    Messages: 72 sent, 0 lost

    Reader 1 accepted 3 checkpoints
      length 1, endorsed by 2, 3, 4
        1. S1: Keep Elm Park whole
      length 2, endorsed by 2, 3, 4
        2. S2: Move the line east, ...
      length 3, endorsed by 2, 3, 4
        3. Register closed
      Receipts confirmed: S1 to S2
      Receipts broken: none
      Receipts waiting: none

    Reader 2 accepted 2 checkpoints
      length 2, endorsed by 1, 3, 4
        1. S1: Keep Elm Park whole ...
        2. S2: Move the line east, ...
      length 3, endorsed by 1, 3, 4
        3. Register closed
      Receipts confirmed: S2
      Receipts broken: S1
      Receipts waiting: none

    Proof of conflicting histories, from comparing reader 1 with reader 2
      The publisher signed two checkpoints that first differ at entry 1:
        length 3 has "S1: Keep Elm Park whole"
        length 3 has "S1: Keep Elm Park whole (amended)"

    READERS 1 AND 2 ACCEPTED CONFLICTING HISTORIES
      The publisher signed two checkpoints that first differ at entry 1:
        length 3 has "S1: Keep Elm Park whole"
        length 3 has "S1: Keep Elm Park whole (amended)"
      More witnesses are dishonest than was stated. At least these endorsed both histories: 3, 4

    Proof of a broken receipt
      The publisher signed a receipt for "S1: Keep Elm Park whole"
      and a checkpoint whose entry 1 is "S1: Keep Elm Park whole (amended)"

    """
  with_tool(() => {
    write_file("letters.txt", "Keep Elm Park whole\nMove the line east, as far as the river\n")
    expect run_command(arguments) == CommandResult { exit_code: 1, stdout: expected }
  })
}

// A line of a report, with any submission in it shortened as the ticket words it.
fn shortened(line: Str, length: Int, stops: Str) -> Text {
  if not line.starts_with(" ") or line.starts_with("  round ") or line.starts_with("  Receipts ") {
    return line
  }

  (before, some(rest)) = line.cut_text(": ") else return line
  if not before.has('S') { return line }
  closing_mark = if before.has('"') { "\"" } else { "" }
  characters = rest.trim_suffix(closing_mark).char_list()
  if characters.size <= length { return line }
  "{before}: {characters[..length].map(character => "{character}").join("")}{stops}{closing_mark}"
}

// What a line quotes, shortened but with no full stops added.
fn quotation(line: Str, length: Int) -> Text? {
  quoted = try line.cut('"').1
  shortened(line, length, stops: "")[line.size - quoted.size..].trim_suffix("\"")
}

// What a report becomes with --excerpt. A proof's two quotations are on neighboring lines.
fn with_excerpts(whole: Str, length: Int) -> Text {
  lines = whole.lines()
  var short = lines.map(line => shortened(line, length, stops: "..."))
  for at in 1..lines.size {
    is_quoting = lines[at].contains(" has \"") or lines[at].starts_with("  and a checkpoint ")
    if is_quoting
        and quotation(lines[at - 1], length) is some(a)
        and quotation(lines[at], length) is some(b)
        and (a.starts_with(b) or b.starts_with(a)) {
      short[at - 1] = lines[at - 1]
      short[at] = lines[at]
    }
  }

  short.join("\n") + "\n"
}

type Piece = Int where 0 <= it <= 7

const pieces: List<Text> = ["a", "ŷ", "€", "🙏", " b", "S2: ", "\"", "..."]

test "--excerpt changes nothing but how entries are printed" (
  draw: Draw,
  letter: List<Piece>,
  is_real: Bool,
  extra_corrupt: Small,
  extra_length: Small,
) with scenarios {
  scenario = draw.scenario()
  count = scenario.submissions.count()
  witnesses = scenario.policy.witnesses
  arguments = "--witnesses {witnesses} --dishonest {draw.dishonest} --lagging {scenario.lagging}"
    + " --corrupt {min(scenario.corrupt + extra_corrupt, witnesses)} --lag {scenario.lag}"
    + " --loss {scenario.loss} --publisher {draw.conduct.name} --target {scenario.target}"
    + " --seed {draw.seed} --trace"
    + (if scenario.has_receipts { " --receipts" } else { "" })
    + (if is_real { " --submissions letters" } else { " --entries {count}" })
  file = List.filled_by(count, index => {
    "x{letter.last_items(index).map(piece => pieces[piece]).join("")}\n"
  })

  with_tool(() => {
    write_file("letters", file.join(""))
    whole = run_command(arguments)
    expect whole.stderr == ""
    expect run_command("{arguments} --excerpt {1 + extra_length}")
      == CommandResult { ..whole, stdout: with_excerpts(whole.stdout, 1 + extra_length) }
  })
}
