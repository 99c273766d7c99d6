// Reads the options, runs the simulation and prints what came of it.
import cli
import io
import system
import ./entry { ExcerptLength }
import ./network { Percent }
import ./policy { Policy, Refusal }
import ./report
import ./scenario { Conduct, Count, Scenario }
import ./simulation { Outcome }
import ./submissions { Submissions }

const default_entries = 6

// Simulates witnesses who endorse a growing register, and prints what its readers accept.
data Options {
  witnesses: Count = 7,  // how many witnesses there are
  dishonest: Size = 2,  // the stated number of dishonest witnesses
  threshold: Size?,  // endorsements that a reader requires (default: the lowest that's safe)
  corrupt: Size?,  // how many really are dishonest (default: the stated number)
  lagging: Size?,  // how many witnesses hear late (default: a third)
  lag: Size = 3,  // the most rounds that they're late by
  loss: Percent = 10,  // the percentage of messages that are lost
  readers: Count = 2,  // how many readers there are
  entries: Count?,  // how many submissions are made up, to publish one in each round (default: 6)
  submissions: cli.File?,  // publish these real submissions instead, one from each line
  receipts: Bool,  // give a receipt for each submission, and show whether it got in
  publisher: Conduct = :split,  // what the publisher does
  target: Count?,  // the entry that it tampers with (default: the middle one)
  seed: Int = 1,  // the same seed repeats a run
  trace: Bool,  // also print each decision and each lost message
  excerpt: ExcerptLength?,  // print only the first N characters of each longer submission
}

Options is cli.Cli { publisher as "--publisher" }

type Invalid { reason: Text }

fn explain(refusal: Refusal, options: Options) -> Text {
  group = "{options.dishonest} of {options.witnesses} witnesses may be dishonest"
  match refusal {
    :too_few_witnesses => "no threshold is safe when {group}"
    :too_low(lowest) => "--threshold is too low: it must be at least {lowest} when {group}"
    :too_high => "--threshold is above --witnesses, so nothing could be accepted"
  }
}

fn choose_submissions(options: Options) -> Submissions {
  file = options.submissions else return :made_up(options.entries else default_entries)
  if options.entries is not none {
    fail Invalid { reason: "--entries can't be given with --submissions" }
  }

  text = io.read_text(file.path()) catch e { fail Invalid { reason: "--submissions: {e}" } }
  Submissions.parse(text) catch unusable {
    problem = match unusable {
      :no_submissions => "the file has no submissions"
      :control_character(line_number) => "line {line_number} has a control character"
    }

    fail Invalid { reason: "--submissions: {problem}" }
  }
}

fn to_scenario(options: Options, submissions: Submissions) -> Scenario {
  // Options are refused only if they're unsafe, name more than there is, or need receipts.
  claim succeeds
    == (options.dishonest < options.witnesses
      and (if options.threshold is some(wanted) {
        options.witnesses + options.dishonest < 2 * wanted and wanted <= options.witnesses
      })
      and (options.corrupt else 0) <= options.witnesses
      and (options.lagging else 0) <= options.witnesses
      and (options.target else 1) <= submissions.count()
      and (options.receipts or options.publisher is not :omit))

  // Readers require what was asked for, or else the lowest threshold that's safe.
  claim if succeeds {
    result.policy.witnesses == options.witnesses
      and result.policy.tolerated == options.dishonest
      and result.policy.threshold
        == (options.threshold else ((options.witnesses + options.dishonest) / 2 + 1))
      and result.corrupt == (options.corrupt else options.dishonest)
  }

  Options { witnesses, lag, loss, readers, seed, .. } = options
  policy = Policy(witnesses, options.dishonest, options.threshold) catch refusal {
    fail Invalid { reason: explain(refusal, options) }
  }

  corrupt = options.corrupt else options.dishonest
  lagging = options.lagging else (witnesses / 3)
  target = options.target else submissions.count().ceil_div(2)
  if corrupt > witnesses { fail Invalid { reason: "--corrupt is above --witnesses" } }
  if lagging > witnesses { fail Invalid { reason: "--lagging is above --witnesses" } }
  if target > submissions.count() {
    limit = if submissions is :made_up(_) { "--entries" } else { "the number of submissions" }
    fail Invalid { reason: "--target is above {limit}" }
  }

  conduct = options.publisher
  if conduct is :omit and not options.receipts {
    fail Invalid { reason: "--publisher omit needs --receipts" }
  }

  is_traced = options.trace
  Scenario {
    policy,
    corrupt,
    lagging,
    lag,
    loss,
    readers,
    submissions,
    has_receipts: options.receipts,
    conduct,
    target,
    seed,
    is_traced,
  }
}

// This goes only by what readers accepted, and not by the proofs.
fn exit_code(outcome: Outcome) -> u8 {
  if outcome.split is not none { return 1 }
  findings = outcome.receipts else return 0
  if findings.statuses.any(statuses => statuses.has(:broken)) { 4 } else { 0 }
}

fn main() -> u8 {
  options = cli.read<Options>("witnesses", reject_repeats: true) catch e { return cli.report(e) }
  scenario = to_scenario(options, choose_submissions(options)) catch e {
    return io.report(2, "witnesses: {system.unquoted_line(e.reason)}")
  }

  outcome = simulation.run(scenario)
  io.with_stdout(add => {
    add(report.describe_scenario(scenario))
    for event in outcome.events { add(report.describe_event(event)) }
    add(report.describe_outcome(outcome, options.excerpt))
  }) catch e {
    return io.report(3, "witnesses: the output is incomplete: {e}")
  }

  exit_code(outcome)
}
