// A model of --excerpt, which shortens a printed report and shares no code with src/entry.stet.
import server/scenarios { CommandResult, run_command, write_file }
import /src/helpers { Draw, Small }
import /src/main { with_tool }

// A line of a report, with any longer submission cut to `length` characters and then `stops`.
fn shortened(line: Str, length: Int, stops: Str) -> Text {
  if not line.starts_with(" ") or line.starts_with("  round ") or line.starts_with("  Receipts ") {
    return line
  }

  (before, some(rest)) = line.cut_text(": ") else return line
  if not before.has('S') { return line }
  closing_mark = if before.has('"') { "\"" } else { "" }
  characters = rest.trim_suffix(closing_mark).char_list()
  if characters.size <= length { return line }
  "{before}: {characters[..length].map(character => "{character}").join("")}{stops}{closing_mark}"
}

// What a line quotes, shortened but with no full stops added.
fn quotation(line: Str, length: Int) -> Text? {
  quoted = try line.cut('"').1
  shortened(line, length, stops: "")[line.size - quoted.size..].trim_suffix("\"")
}

// What a report becomes with --excerpt. A proof's two quotations are on neighboring lines.
fn with_excerpts(whole: Str, length: Int) -> Text {
  lines = whole.lines()
  var short = lines.map(line => shortened(line, length, stops: "..."))
  for at in 1..lines.size {
    is_quoting = lines[at].contains(" has \"") or lines[at].starts_with("  and a checkpoint ")
    if is_quoting
        and quotation(lines[at - 1], length) is some(a)
        and quotation(lines[at], length) is some(b)
        and (a.starts_with(b) or b.starts_with(a)) {
      short[at - 1] = lines[at - 1]
      short[at] = lines[at]
    }
  }

  short.join("\n") + "\n"
}

type Piece = Int where 0 <= it <= 7

const pieces: List<Text> = ["a", "ŷ", "€", "🙏", " b", "S2: ", "\"", "..."]

test "--excerpt changes nothing but how entries are printed" (
  draw: Draw,
  letter: List<Piece>,
  is_real: Bool,
  extra_length: Small,
) with scenarios {
  scenario = draw.scenario_with_extra_liars()
  count = scenario.submissions.count()
  witnesses = scenario.policy.witnesses
  arguments = "--witnesses {witnesses} --dishonest {draw.dishonest} --lagging {scenario.lagging}"
    + " --corrupt {scenario.corrupt} --lag {scenario.lag}"
    + " --loss {scenario.loss} --publisher {draw.conduct.name} --target {scenario.target}"
    + " --seed {draw.seed} --trace"
    + (if scenario.has_receipts { " --receipts" } else { "" })
    + (if is_real { " --submissions letters" } else { " --entries {count}" })
  file = List.filled_by(count, index => {
    "x{letter.last_items(index).map(piece => pieces[piece]).join("")}\n"
  })

  with_tool(() => {
    write_file("letters", file.join(""))
    whole = run_command(arguments)
    expect whole.stderr == ""
    expect run_command("{arguments} --excerpt {1 + extra_length}")
      == CommandResult { ..whole, stdout: with_excerpts(whole.stdout, 1 + extra_length) }
  })
}
