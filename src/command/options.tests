// What the options mean, and their defaults.
import server/scenarios { CommandResult, run_command }
import /src/main { with_tool }
import /src/policy { Policy }
import /src/report
import /src/scenario { Scenario }
import /src/simulation

// The whole of what the command should print for a scenario.
fn report_of(scenario: Scenario) -> Text {
  outcome = simulation.run(scenario)
  report.describe_scenario(scenario)
    + outcome.events.map(event => report.describe_event(event)).join("")
    + report.describe_outcome(outcome)
}

test "every option reaches the simulation" with scenarios {
  // No two numbers are the same, and none is its option's default.
  arguments = "--witnesses 13 --dishonest 1 --threshold 10 --corrupt 3 --lagging 6 --lag 2"
    + " --loss 15 --readers 4 --entries 8 --publisher rewrite --target 5 --seed -9 --trace"
  scenario = Scenario {
    policy: Policy(13, 1, 10),
    corrupt: 3,
    lagging: 6,
    lag: 2,
    loss: 15,
    readers: 4,
    submissions: :made_up(8),
    conduct: :rewrite,
    target: 5,
    seed: -9,
    is_traced: true,
  }

  with_tool(() => {
    expect run_command(arguments) == CommandResult { stdout: report_of(scenario) }
  })
}

test "the defaults are those that --help gives" with scenarios {
  fixed = "--witnesses 7 --dishonest 2 --lag 3 --loss 10 --readers 2 --entries 6 --publisher split"
  given = "--witnesses 11 --dishonest 4 --entries 7"
  with_tool(() => {
    expect run_command("--trace") == run_command("--trace {fixed} --seed 1")
    expect run_command(given)
      == run_command("{given} --threshold 8 --corrupt 4 --lagging 3 --target 4")
  })
}

test "a safe threshold is the one that readers require" with scenarios {
  with_tool(() => {
    for threshold in 5..=7 {
      result = run_command("--threshold {threshold} --publisher honest --lagging 0 --loss 0")
      expect result.exit_code == 0
      expect result.stdout.starts_with("Readers require endorsements from {threshold} of 7 ")

      // The publisher announces a checkpoint as soon as it has enough endorsements.
      accepted = result.stdout.lines().filter(line => line.starts_with("  length "))
      expect accepted.size == 2 * 6 and accepted.all(line => line.count(", ") == threshold)
    }
  })
}

test "a higher threshold holds off an attack that beats the default" with scenarios {
  with_tool(() => {
    expect run_command("--corrupt 4").exit_code == 1
    expect run_command("--corrupt 4 --threshold 6").exit_code == 0
    expect run_command("--corrupt 5 --threshold 6").exit_code == 1
  })
}

test "repeating --receipts or --trace is harmless" with scenarios {
  with_tool(() => {
    expect run_command("--receipts --trace --receipts --trace") == run_command("--receipts --trace")
  })
}
