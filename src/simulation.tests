import ./helpers {
  Draw, calm, entries_sent, listing, publish, reached_by, register_sent, spelled, spelled_entries,
  spelling_of,
}
import ./policy { Policy }
import ./reader { Certificate }
import ./receipts { Status }
import ./report
import ./scenario { Conduct }
import ./signatures { Endorsement }
import ./submissions { Submissions }

fn Outcome.lengths_accepted(self, reader: Size) -> List<Size> {
  @nodes.readers[reader].accepted.map(acceptance => acceptance.checkpoint.length)
}

test "when nothing goes wrong, every reader accepts every checkpoint" (seed: Int) {
  outcome = run(Scenario { ..calm(), seed })
  for reader in 0..2 {
    expect outcome.lengths_accepted(reader) == [1, 2, 3, 4, 5, 6]
  }
}

test "lagging witnesses that aren't needed hold nothing up" (seed: Int) {
  outcome = run(Scenario { ..calm(), lagging: 2, lag: 1000, seed })
  for reader in 0..2 {
    expect outcome.lengths_accepted(reader) == [1, 2, 3, 4, 5, 6]
  }
}

test "the whole register is accepted however late the witnesses are" (seed: Int, lag: u16) {
  outcome = run(Scenario { ..calm(), lagging: 7, lag, seed })
  for reader in 0..2 { expect outcome.lengths_accepted(reader).last() == 6 }
}

// For each witness, the most rounds that a request took to reach it. With no loss, each length is
// sent in the round of that number, and only the last is ever sent again.
fn worst_delays(scenario: Scenario) -> List<Int> {
  var delays = List.filled(scenario.policy.witnesses, 0)
  for event in run(Scenario { ..scenario, is_traced: true }).events {
    if event.happening is :answered(witness, _) and event.length < scenario.submissions.count() {
      delays[witness] = max(delays[witness], event.round - event.length)
    }
  }

  delays
}

test "the first witnesses lag by as much as was asked, and the others don't lag" {
  long = Scenario { ..calm(), submissions: :made_up(100) }
  expect worst_delays(Scenario { ..long, lagging: 3, lag: 4 }) == [4, 4, 4, 0, 0, 0, 0]
  expect worst_delays(Scenario { ..long, lagging: 1, lag: 2 }) == [2, 0, 0, 0, 0, 0, 0]
  expect worst_delays(Scenario { ..long, lagging: 0, lag: 4 }) == [0, 0, 0, 0, 0, 0, 0]
}

fn trace_of(scenario: Scenario) -> List<Event> {
  run(Scenario { ..scenario, is_traced: true }).events
}

test "a seed repeats a run, and another seed gives another run" {
  lossy = Scenario { ..calm(), loss: 20 }
  traces = List.filled_by(10, seed => trace_of(Scenario { ..lossy, seed }))
  for seed, events in traces {
    expect trace_of(Scenario { ..lossy, seed }) == events
    expect traces.count(other => other == events) == 1
  }
}

test "requests, replies and announcements are all lost at the given rate" {
  outcome = run(Scenario { ..calm(), submissions: :made_up(200), loss: 20, is_traced: true })
  expect 17 * outcome.sent <= 100 * outcome.lost <= 23 * outcome.sent

  happenings = outcome.events.map(event => event.happening)
  requests = happenings.count(happening => happening is :lost_on_the_way(:witness(_)))
  replies = happenings.count(happening => happening is :reply_lost(_))
  announcements = happenings.count(happening => happening is :lost_on_the_way(:reader(_)))
  expect requests > 0 and replies > 0 and announcements > 0
  expect requests + replies + announcements == outcome.lost
}

test "the trace names the node whose message was lost" {
  var simulation = Simulation(Scenario { ..calm(), loss: 100, is_traced: true })
  checkpoint = spelled("ab")
  simulation.send(:request(3, checkpoint))
  simulation.send(:reply(Endorsement { witness: 4, serial: 0 }, checkpoint))
  simulation.send(:announcement(1, Certificate { checkpoint, endorsements: [] }))
  expect simulation.events.map(event => event.happening)
    == [:lost_on_the_way(:witness(3)), :reply_lost(4), :lost_on_the_way(:reader(1))]
}

test "the publisher keeps asking for ten rounds after its last entry" {
  events = trace_of(Scenario { ..calm(), loss: 100 })
  expect events.size == 7 * 16
  for at, event in events {
    round = at / 7 + 1
    expect event == Event {
      round,
      length: min(round, 6),
      is_altered: false,
      happening: :lost_on_the_way(:witness(at % 7)),
    }
  }
}

test "the trace has what each node really signed and accepted" (draw: Draw) {
  scenario = Scenario { ..draw.scenario(), is_traced: true }
  outcome = run(scenario)
  var signed = List<(Int, Size, Bool)>(), accepted = List.filled(3, List<Size>())
  for event in outcome.events {
    match event.happening {
      :answered(witness, :endorsed(_)) => signed.push((witness, event.length, event.is_altered))
      :judged(reader, :accepted) => accepted[reader].push(event.length)
      else => {}
    }
  }

  register = register_sent(scenario, is_altered: false)
  expect signed == outcome.nodes.signatures.records.map(record => {
    entries = record.checkpoint.entries()
    (record.witness, record.checkpoint.length, entries != register[..entries.size])
  })

  for reader in 0..3 { expect accepted[reader] == outcome.lengths_accepted(reader) }
}

test "resending makes up for lost messages" {
  for seed in 0..100 {
    outcome = run(Scenario { ..calm(), loss: 25, seed })
    expect outcome.lost > 0
    for reader in 0..2 { expect outcome.lengths_accepted(reader).last() == 6 }
  }
}

test "the whole register is accepted with lag and loss together, if the lag is short" {
  for seed in 0..100 {
    outcome = run(Scenario { ..calm(), lagging: 7, lag: 5, loss: 10, seed })
    for reader in 0..2 { expect outcome.lengths_accepted(reader).last() == 6 }
  }
}

test "nothing is accepted if every message is lost" {
  outcome = run(Scenario { ..calm(), loss: 100 })
  expect outcome.lost == outcome.sent and outcome.lengths_accepted(each(0, 1)).is_empty()
}

test "late and lost messages never make an honest publisher look dishonest" (seed: Int) {
  outcome = run(Scenario { ..calm(), lagging: 4, lag: 5, loss: 20, seed })
  expect outcome.proofs.is_empty() and outcome.comparison is none
}

test "every honest node catches a changed entry, and readers keep the original" (seed: Int) {
  outcome = run(Scenario { ..calm(), conduct: each(Conduct.rewrite, Conduct.remove), seed })
  expect outcome.proofs.size == 5 + 2
  for _, conflict in outcome.proofs { expect conflict.index == 2 }
  for reader in 0..2 { expect outcome.lengths_accepted(reader).has(3) }
  for reader in 0..2 {
    expect outcome.lengths_accepted(reader).all(length => length <= 4)
  }
}

test "a node reports the first conflict that it's shown, though longer ones follow" (seed: Int) {
  outcome = run(Scenario { ..calm(), conduct: :rewrite, submissions: :made_up(9), seed })
  expect outcome.proofs.size == 5 + 2
  for _, conflict in outcome.proofs { expect conflict.second.length == 5 }
}

// What readers and honest witnesses keep as evidence, with each checkpoint as a list of its
// entries.
type Model {
  held: Map<Node, List<Text>> = Map(),
  proofs: List<(Node, List<Text>, List<Text>)> = [],
}

fn begins_with(long: [Text], short: [Text]) -> Bool { long.first_items(short.size) == short }

fn Model.see(edit self, node: Node, shown: [Text]) {
  edit held = @held.get_or_insert(node, shown)
  if begins_with(shown, held) {
    held = shown
  } else if not begins_with(held, shown) and @proofs.all(kept => kept.0 != node) {
    @proofs.push((node, held, shown))
  }
}

fn Model.expect_same(self, nodes: Nodes, proofs: Map<Node, Conflict>) {
  for index, reader in nodes.readers {
    expect reader.remembered.entries() == (@held.get(:reader(index)) else [])
  }

  expect @proofs
    == proofs.map((node, it) => (node, copy it.first.entries(), copy it.second.entries()))
}

test "the proofs are each node's first in the trace, in that order" (draw: Draw) {
  scenario = Scenario { ..draw.scenario(), is_traced: true }
  outcome = run(scenario)
  var model = Model {}
  for event in outcome.events {
    if reached_by(event, scenario) is some(node) { model.see(node, entries_sent(event, scenario)) }
  }

  model.expect_same(outcome.nodes, outcome.proofs)
}

fn Simulation.show_to(edit self, reader: Size, spelling: Str, is_endorsed: Bool) {
  checkpoint = spelled(spelling)
  var endorsements = List<Endorsement>()
  if is_endorsed and @nodes.offer(0, checkpoint) is :endorsed(it) { endorsements.push(it) }
  @deliver(:announcement(reader, Certificate { checkpoint, endorsements }))
}

// Its only witness is dishonest, so any history can be well endorsed.
fn with_one_liar() -> Simulation {
  Simulation(Scenario { ..calm(), policy: Policy(1, 0, 1), corrupt: 1, conduct: :split })
}

type ShortHistory = List<Bool> where it.size <= 3
data Showing { history: ShortHistory, is_endorsed: Bool, to_second_reader: Bool }

test "readers remember and accept by separate rules, whatever they're shown" (
  steps: List<Showing>,
) {
  var simulation = with_one_liar(), model = Model {}, accepted = List.filled(2, List<Text>())
  for step in steps {
    reader = if step.to_second_reader { 1 } else { 0 }
    spelling = spelling_of(step.history)
    simulation.show_to(reader, spelling, step.is_endorsed)

    shown = spelled_entries(spelling)
    model.see(:reader(reader), shown)
    model.expect_same(simulation.nodes, simulation.proofs)

    if step.is_endorsed and begins_with(shown, accepted[reader]) { accepted[reader] = shown }
    expect simulation.nodes.readers[reader].latest().entries() == accepted[reader]
  }
}

test "a reader that has a proof keeps it, and goes on remembering its first history" {
  var simulation = with_one_liar()
  simulation.show_to(0, "ax", is_endorsed: false)
  simulation.show_to(0, "abc", is_endorsed: true)
  simulation.show_to(0, "axyz", is_endorsed: false)
  simulation.show_to(0, "q", is_endorsed: false)

  reader = simulation.nodes.readers[0]
  expect reader.latest().is_same_as(spelled("abc"))
    and reader.remembered.is_same_as(spelled("axyz"))
  conflict = simulation.proofs[:reader(0)]
  expect conflict.first.is_same_as(spelled("ax")) and conflict.second.is_same_as(spelled("abc"))
}

test "dropping the last entry leaves no proof, but no reader goes back" (seed: Int) {
  outcome = run(Scenario { ..calm(), conduct: :remove, target: 6, seed })
  expect outcome.proofs.is_empty()
  for reader in 0..2 { expect outcome.lengths_accepted(reader).last() == 6 }
}

test "a split succeeds exactly when the dishonest can fill the overlap of two thresholds" {
  for witnesses in 1..=8 {
    for threshold in witnesses / 2 + 1..=witnesses {
      for corrupt in 0..=witnesses {
        policy = Policy(witnesses, 0, threshold)
        outcome = run(Scenario { ..calm(), policy, corrupt, conduct: :split })
        expect (outcome.split is not none) == (corrupt >= 2 * threshold - witnesses)
      }
    }
  }
}

test "in any run, accepted checkpoints agree and proofs name the target" (draw: Draw) {
  scenario = draw.scenario()
  outcome = run(scenario)

  var texts = List<Text>()
  for reader in outcome.nodes.readers {
    for acceptance in reader.accepted {
      texts.push(acceptance.checkpoint.entries().join("|") + "|")
    }
  }

  expect texts.all(a => texts.all(b => a.starts_with(b) or b.starts_with(a)))

  var conflicts = outcome.proofs.values()
  if outcome.comparison is some(comparison) { conflicts.push(comparison.conflict) }
  expect conflicts.all(
    conflict => draw.conduct is not :honest | :omit and conflict.index == scenario.target - 1
  )
}

// The trace without its checkpoints, whose entries may differ.
fn outline_of(scenario: Scenario) -> List<Text> {
  trace_of(scenario).map(event => report.describe_event(event))
}

test "with receipts, the network runs as for a register that's one entry longer" (draw: Draw) {
  scenario = Scenario { ..draw.scenario(), has_receipts: true }
  longer = Submissions.made_up(scenario.submissions.count() + 1)

  // An omission makes it one shorter again, and is otherwise honest.
  plain = if scenario.conduct is :omit {
    Scenario { ..scenario, has_receipts: false, conduct: :honest }
  } else {
    Scenario { ..scenario, submissions: longer, has_receipts: false }
  }

  expect outline_of(scenario) == outline_of(plain)
}

test "a reader's receipts go by what it accepted, and not by what it remembers" {
  outcome = run(Scenario { ..calm(), has_receipts: true, conduct: :split })
  findings = outcome.receipts else panic("there are no receipts")
  expect outcome.nodes.readers[1].remembered.length == 7
  expect findings.statuses == [
    List.filled(6, :confirmed),
    List.filled(2, Status.confirmed) + List.filled(4, Status.waiting),
  ]
}

fn with_receipts() -> Simulation {
  Simulation(Scenario {
    ..calm(),
    submissions: :real(["a", "b", "c"]),
    has_receipts: true,
    conduct: :split,
  })
}

test "a checkpoint that a node refuses and doesn't keep still proves a broken receipt" {
  // The first two conflict but break nothing, so the node's one proof of a conflict is used up.
  var simulation = with_receipts()
  is_for_reader = each(true, false)
  registers: List<List<Text>> = [["S1: a"], ["S2: b", "S1: a"], ["S3: c", "S1: a"], ["S1: x"]]
  for entries in registers {
    checkpoint = listing(entries)
    simulation.deliver(
      if is_for_reader {
        :announcement(0, Certificate { checkpoint, endorsements: [] })
      } else {
        :request(0, checkpoint)
      }
    )
  }

  expect simulation.breach?.receipt == "S2: b" and simulation.breach?.index == 0
}

test "what reaches only a dishonest witness proves no broken receipt" {
  var simulation = with_receipts()
  simulation.deliver(:request(6, listing(["S1: x"])))
  expect simulation.breach is none
}

test "an honest publisher breaks no receipt, whatever the submissions say" (
  draw: Draw,
  texts: List<Text>,
) {
  submissions = Submissions.real(
    texts.first_items(8) + ["S99: a", "Register closed", ": S1", "S1: a", "a", "a"]
  )
  scenario = Scenario {
    ..draw.scenario(),
    submissions,
    target: 1,
    has_receipts: true,
    conduct: :honest,
  }

  findings = run(scenario).receipts else panic("there are no receipts")
  expect findings.breach is none and findings.statuses.all(statuses => not statuses.has(:broken))
}
