// These tests run the real main on a simulated machine.
import server/scenarios { CommandResult, run_command, write_file }
import ./helpers { Draw, Small }

pub fn with_tool(scene: fn()) { scenarios.run(main, autostart: false, scene) }

pub const small = "--witnesses 3 --dishonest 1 --lagging 0 --loss 0 --readers 1 --entries 2"

pub fn refused(reason: Str) -> CommandResult {
  CommandResult { exit_code: 2, stderr: "witnesses: {reason}\n" }
}

const reports = embed "command/reports/"

// A run that prints exactly what's in command/reports/NAME.txt.
pub fn saved_report(name: Str, exit_code: Int = 0) -> CommandResult {
  (_, contents) = reports.first_where(it => it.0 == "{name}.txt") else panic("no such report")
  CommandResult { exit_code, stdout: contents.utf8() else panic("the report isn't UTF-8") }
}

// The run printed each of these whole lines, in this order, perhaps with others between them.
pub fn has_lines(result: CommandResult, key_lines: Str) -> Bool {
  wanted = key_lines.lines()
  var found = 0
  for line in result.stdout.lines() {
    if wanted.get(found) == line { found += 1 }
  }

  found == wanted.size
}

// A line of a report, with any submission in it shortened as the ticket words it.
fn shortened(line: Str, length: Int, stops: Str) -> Text {
  if not line.starts_with(" ") or line.starts_with("  round ") or line.starts_with("  Receipts ") {
    return line
  }

  (before, some(rest)) = line.cut_text(": ") else return line
  if not before.has('S') { return line }
  closing_mark = if before.has('"') { "\"" } else { "" }
  characters = rest.trim_suffix(closing_mark).char_list()
  if characters.size <= length { return line }
  "{before}: {characters[..length].map(character => "{character}").join("")}{stops}{closing_mark}"
}

// What a line quotes, shortened but with no full stops added.
fn quotation(line: Str, length: Int) -> Text? {
  quoted = try line.cut('"').1
  shortened(line, length, stops: "")[line.size - quoted.size..].trim_suffix("\"")
}

// What a report becomes with --excerpt. A proof's two quotations are on neighboring lines.
fn with_excerpts(whole: Str, length: Int) -> Text {
  lines = whole.lines()
  var short = lines.map(line => shortened(line, length, stops: "..."))
  for at in 1..lines.size {
    is_quoting = lines[at].contains(" has \"") or lines[at].starts_with("  and a checkpoint ")
    if is_quoting
        and quotation(lines[at - 1], length) is some(a)
        and quotation(lines[at], length) is some(b)
        and (a.starts_with(b) or b.starts_with(a)) {
      short[at - 1] = lines[at - 1]
      short[at] = lines[at]
    }
  }

  short.join("\n") + "\n"
}

type Piece = Int where 0 <= it <= 7

const pieces: List<Text> = ["a", "ŷ", "€", "🙏", " b", "S2: ", "\"", "..."]

test "--excerpt changes nothing but how entries are printed" (
  draw: Draw,
  letter: List<Piece>,
  is_real: Bool,
  extra_corrupt: Small,
  extra_length: Small,
) with scenarios {
  scenario = draw.scenario()
  count = scenario.submissions.count()
  witnesses = scenario.policy.witnesses
  arguments = "--witnesses {witnesses} --dishonest {draw.dishonest} --lagging {scenario.lagging}"
    + " --corrupt {min(scenario.corrupt + extra_corrupt, witnesses)} --lag {scenario.lag}"
    + " --loss {scenario.loss} --publisher {draw.conduct.name} --target {scenario.target}"
    + " --seed {draw.seed} --trace"
    + (if scenario.has_receipts { " --receipts" } else { "" })
    + (if is_real { " --submissions letters" } else { " --entries {count}" })
  file = List.filled_by(count, index => {
    "x{letter.last_items(index).map(piece => pieces[piece]).join("")}\n"
  })

  with_tool(() => {
    write_file("letters", file.join(""))
    whole = run_command(arguments)
    expect whole.stderr == ""
    expect run_command("{arguments} --excerpt {1 + extra_length}")
      == CommandResult { ..whole, stdout: with_excerpts(whole.stdout, 1 + extra_length) }
  })
}
