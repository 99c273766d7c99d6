// Carries messages between the publisher and the other nodes, round by round.
part proofs/honesty

import ./audit { Disagreement, Split, compare_nodes, find_split, held_by }
import ./checkpoint { Checkpoint, Conflict, agree, extends }
import ./message { Message }
import ./network { Network }
import ./nodes { Node, Nodes, Reaction }
import ./publisher { Publisher, are_for }
import ./receipt_audit {
  ReceiptFindings, accuses_justly, is_kept_fairly, judge_receipts, keep_first_breach, lists_truly,
}
import ./receipts { Breach, Receipts }
import ./scenario { Scenario }
import ./trace { Event, Happening }

const ticks_per_round = 10  // Enough for a request and its reply, unless the witness lags.

// The publisher keeps trying for this many rounds after its last entry.
const closing_rounds = 10

spec fn is_addressed_to(message: Message, node: Node) -> Bool {
  match message {
    :request(index, _) => node == :witness(index)
    :reply(_, _) => false
    :announcement(index, _) => node == :reader(index)
  }
}

pub data Outcome {
  nodes: Nodes,
  proofs: Map<Node, Conflict>,      // The first conflict that each node was shown.
  comparison: Disagreement<Node>?,  // Of the evidence that the nodes hold at the end.
  split: Split?,
  receipts: ReceiptFindings? = none,
  events: List<Event>,  // Empty unless the run is traced.
  sent: Int,
  lost: Int,
}

type Simulation {
  scenario: Scenario,
  nodes: Nodes,
  publisher: Publisher,
  network: Network<Message>,
  proofs: Map<Node, Conflict> = Map(),
  breach: Breach? = none,
  events: List<Event> = [],
}
  claim @nodes.policy == @scenario.policy and @nodes.dishonest_count() == @scenario.corrupt
  claim @publisher.scenario == @scenario
  claim if @scenario.conduct is :honest { @is_untainted() }

  // No evidence is thrown away. Until a node has a proof, it holds all that has ever reached it.
  claim every sighting in @nodes.sightings {
    @proofs.has(sighting.node)
      or (held_by(@nodes, sighting.node) is some(held) and extends(held, sighting.checkpoint))
  }

  claim if @publisher.receipts is some(receipts) { is_kept_fairly(@breach, receipts, @nodes) }

fn Simulation.new(scenario: Scenario) -> Simulation {
  claim result.scenario == scenario

  Simulation {
    scenario,
    nodes: Nodes(scenario.policy, scenario.corrupt, scenario.readers),
    publisher: Publisher(scenario),
    network: Network.new<Message>(scenario.seed, scenario.loss),
  }
}

pub fn run(scenario: Scenario) -> Outcome {
  // Within the stated number of dishonest witnesses, all that readers accept is one history.
  claim if scenario.corrupt <= scenario.policy.tolerated { result.split is none }
  claim if result.split is none {
    every first in result.nodes.readers {
      every second in result.nodes.readers { first.agrees_with(second) }
    }
  }

  // The scenario's own policy was in force, and the findings are about the nodes as they ended.
  claim result.nodes.policy == scenario.policy
    and result.nodes.dishonest_count() == scenario.corrupt
  claim result.comparison == compare_nodes(result.nodes)
    and result.split == find_split(result.nodes)

  // If two checkpoints that conflict ever reach readers or honest witnesses, there's a proof. A
  // node that they both reach holds one itself.
  claim every a in result.nodes.sightings {
    every b in result.nodes.sightings {
      if not agree(a.checkpoint, b.checkpoint) {
        result.proofs.has(a.node)
          or result.proofs.has(b.node)
          or (a.node != b.node and result.comparison is not none)
      }
    }
  }

  // An honest publisher is never accused, however many witnesses are dishonest, and readers accept
  // only the submissions that were really made.
  claim if scenario.conduct is :honest {
    result.proofs.is_empty()
      and result.comparison is none
      and result.split is none
      and every reader in result.nodes.readers {
        every acceptance in reader.accepted { scenario.is_true(acceptance.checkpoint) }
      }
  }

  // Each reader is told the truth about each receipt, and so is the public about broken ones.
  claim (result.receipts is not none) == scenario.has_receipts
  claim if result.receipts is some(findings) {
    lists_truly(findings.statuses, result.nodes.readers, scenario.submissions)
      and accuses_justly(findings.breach, result.nodes, scenario.submissions)
  }

  // An honest publisher is never said to have broken a receipt.
  claim if scenario.conduct is :honest and result.receipts is some(findings) {
    findings.breach is none and every statuses in findings.statuses { not statuses.has(:broken) }
  }

  var simulation = Simulation(scenario)
  rounds = simulation.publisher.length() + closing_rounds
  for round in 1..=rounds { simulation.play_round(round) }
  simulation.deliver_the_rest()

  comparison = compare_nodes(simulation.nodes)
  split = find_split(simulation.nodes)
  receipts = judge_receipts(simulation.publisher, simulation.nodes, simulation.breach)
  proof the_end_accuses_nobody(scenario, simulation.nodes, comparison, split)
  proof the_findings_accuse_nobody(simulation, receipts)
  Outcome {
    nodes: simulation.nodes,
    proofs: simulation.proofs,
    comparison,
    split,
    receipts,
    events: simulation.events,
    sent: simulation.network.sent,
    lost: simulation.network.lost,
  }
}

fn Simulation.play_round(edit self, round: Int) {
  claim @scenario == old @scenario

  for message in @publisher.start_round() { @send(message) }
  while @network.receive_by(round * ticks_per_round) is some(message) { @deliver(message) }
}

fn Simulation.deliver_the_rest(edit self) {
  claim @scenario == old @scenario

  while @network.receive() is some(message) { @deliver(message) }
}

fn Simulation.send(edit self, message: Message) {
  proved require if @scenario.conduct is :honest { @scenario.is_true(message.checkpoint()) }

  is_late = message is :request(witness, _) and witness < @scenario.lagging
  if @network.send(message, if is_late { @scenario.lag * ticks_per_round } else { 0 }) { return }

  match message {
    :request(to, checkpoint) => @record(checkpoint, :lost_on_the_way(:witness(to)))
    :reply(endorsement, checkpoint) => @record(checkpoint, :reply_lost(endorsement.witness))
    :announcement(to, certificate) => @record(certificate.checkpoint, :lost_on_the_way(:reader(to)))
  }
}

fn Simulation.deliver(edit self, message: Message) {
  proved require if @scenario.conduct is :honest { @scenario.is_true(message.checkpoint()) }

  // A node keeps the first conflict that it's shown, and no other proof comes or goes.
  claim every node: Node {
    if is_addressed_to(message, node)
        and not (old @proofs).has(node)
        and held_by(old @nodes, node) is some(held)
        and not agree(held, message.checkpoint()) {
      @proofs.get(node) is some(conflict)
        and conflict.first == held
        and conflict.second == message.checkpoint()
    } else {
      @proofs.get(node) == (old @proofs).get(node)
    }
  }

  match message {
    :request(witness, checkpoint) => {
      answer = @nodes.offer(witness, checkpoint)
      if answer is :refused(:conflicting(conflict)) {
        keep_first_proof(edit @proofs, :witness(witness), conflict)
      }

      if @nodes.witnesses[witness] is :honest(_) {
        keep_first_breach(edit @breach, @publisher.receipts, checkpoint)
      }

      @record(checkpoint, :answered(witness, answer))
      if answer is :endorsed(endorsement) { @send(:reply(endorsement, checkpoint)) }
    }
    :reply(endorsement, checkpoint) => {
      for announcement in @publisher.receive(endorsement, checkpoint) { @send(announcement) }
    }
    :announcement(reader, certificate) => {
      Reaction { verdict, conflict } = @nodes.show(reader, certificate)
      if conflict is some(found) { keep_first_proof(edit @proofs, :reader(reader), found) }
      keep_first_breach(edit @breach, @publisher.receipts, certificate.checkpoint)
      @record(certificate.checkpoint, :judged(reader, verdict))
    }
  }
}

fn keep_first_proof(edit proofs: Map<Node, Conflict>, node: Node, conflict: Conflict) {
  if not proofs.has(node) { proofs[node] = conflict }
}

fn Simulation.record(edit self, checkpoint: Checkpoint, happening: Happening) {
  if not @scenario.is_traced { return }

  @events.push(Event {
    round: @network.now / ticks_per_round + 1,
    length: checkpoint.length,
    is_altered: @publisher.is_altered(checkpoint),
    happening,
  })
}
