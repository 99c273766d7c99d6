// What the options mean, and their defaults.
import server/scenarios { CommandResult, run_command, write_file }
import /src/entry { ExcerptLength }
import /src/main { with_tool }
import /src/policy { Policy }
import /src/report
import /src/scenario { Scenario }
import /src/simulation

// The whole of what the command should print for a scenario.
fn report_of(scenario: Scenario, excerpt_length: ExcerptLength? = none) -> Text {
  outcome = simulation.run(scenario)
  report.describe_scenario(scenario)
    + outcome.events.map(event => report.describe_event(event)).join("")
    + report.describe_outcome(outcome, excerpt_length)
}

// The line of --help for each option, by the option's name.
fn read_help() -> Map<Text, Text> {
  var lines = Map<Text, Text>()
  for line in run_command("--help").stdout.lines() {
    if line.starts_with("  --") { lines[line.trim().cut(' ').0] = line }
  }

  lines
}

test "every option reaches the simulation or the report" with scenarios {
  // No two numbers are the same, and none is its option's default.
  common = "--witnesses 13 --dishonest 1 --threshold 10 --corrupt 3 --lagging 6 --lag 2"
    + " --loss 15 --readers 4 --publisher rewrite --target 5 --seed -9 --trace"
  made_up_arguments = "{common} --entries 8"
  made_up = Scenario {
    policy: Policy(13, 1, 10),
    corrupt: 3,
    lagging: 6,
    lag: 2,
    loss: 15,
    readers: 4,
    submissions: :made_up(8),
    conduct: :rewrite,
    target: 5,
    seed: -9,
    is_traced: true,
  }

  // A file can't be given with --entries, so it takes a second run.
  real_arguments = "{common} --submissions letters --receipts --excerpt 7"
  letters = List.filled_by(9, index => "Ward {index} should stay whole")
  real = Scenario { ..made_up, submissions: :real(letters), has_receipts: true }

  with_tool(() => {
    write_file("letters", letters.join("\n"))
    expect run_command(made_up_arguments) == CommandResult { stdout: report_of(made_up) }
    expect run_command(real_arguments)
      == CommandResult { stdout: report_of(real, excerpt_length: 7) }

    used = "{made_up_arguments} {real_arguments}"
    expect read_help().keys().filter(option => not used.words().has(option)).is_empty()
  })
}

// What a line of --help gives as "(X by default)" or "(default: X)".
fn default_in(line: Str) -> Str? {
  if line.cut_text("(default: ").1 is some(rest) { return rest.cut(')').0 }
  before = try line.strip_suffix(" by default)")
  before.cut_last('(').1
}

test "the defaults are those that --help gives" with scenarios {
  with_tool(() => {
    defaults = read_help().filter_map((option, line) => "{option} {try default_in(line)}")
    expect defaults == [
      "--witnesses 7",
      "--dishonest 2",
      "--threshold the lowest that's safe",
      "--corrupt the stated number",
      "--lagging a third",
      "--lag 3",
      "--loss 10",
      "--readers 2",
      "--entries 6",
      "--publisher split",
      "--target the middle one",
      "--seed 1",
    ]

    fixed = defaults.filter(it => it.words().count() == 2).join(" ")
    expect run_command("--trace") == run_command("--trace {fixed}")

    // Those that it gives in words follow from the other options.
    given = "--witnesses 11 --dishonest 4 --entries 7"
    expect run_command(given)
      == run_command("{given} --threshold 8 --corrupt 4 --lagging 3 --target 4")
  })
}

test "a safe threshold is the one that readers require" with scenarios {
  with_tool(() => {
    for threshold in 5..=7 {
      result = run_command("--threshold {threshold} --publisher honest --lagging 0 --loss 0")
      expect result.exit_code == 0
      expect result.stdout.starts_with("Readers require endorsements from {threshold} of 7 ")

      // The publisher announces a checkpoint as soon as it has enough endorsements.
      accepted = result.stdout.lines().filter(line => line.starts_with("  length "))
      expect accepted.size == 2 * 6 and accepted.all(line => line.count(", ") == threshold)
    }
  })
}

test "a higher threshold holds off an attack that beats the default" with scenarios {
  with_tool(() => {
    expect run_command("--corrupt 4").exit_code == 1
    expect run_command("--corrupt 4 --threshold 6").exit_code == 0
    expect run_command("--corrupt 5 --threshold 6").exit_code == 1
  })
}

test "repeating --receipts or --trace is harmless" with scenarios {
  with_tool(() => {
    expect run_command("--receipts --trace --receipts --trace") == run_command("--receipts --trace")
  })
}
