// Carries messages between the publisher and the other nodes, round by round.
import ./audit { Split, find_disagreement, find_split }
import ./checkpoint { Checkpoint, Conflict, Objection, agree }
import ./message { Message }
import ./network { Network }
import ./nodes { Answer, Nodes }
import ./publisher { Publisher }
import ./reader { Verdict }
import ./scenario { Scenario }

const ticks_per_round = 10  // Enough for a request and its reply, unless the witness lags.

// The publisher keeps trying for this many rounds after its last entry.
const closing_rounds = 10

pub type Node = witness(Size) | reader(Size)

// The latest checkpoint of a reader or an honest witness.
spec fn held_by(nodes: Nodes, node: Node) -> Checkpoint? {
  match node {
    :reader(index) => if index < nodes.readers.size { nodes.readers[index].latest() } else { none }
    :witness(index) => if nodes.witnesses.get(index) is some(:honest(it)) {
      it.latest
    } else {
      none
    }
  }
}

spec fn is_addressed_to(message: Message, node: Node) -> Bool {
  match message {
    :request(index, _) => node == :witness(index)
    :reply(_, _) => false
    :announcement(index, _) => node == :reader(index)
  }
}

// A conflict between what two nodes hold at the end.
pub data Comparison { first: Node, second: Node, conflict: Conflict }

pub type Happening =
  | lost_on_the_way(to: Node)
  | reply_lost(witness: Int)
  | answered(witness: Size, answer: Answer)
  | judged(reader: Size, verdict: Verdict)

// What became of a message about a checkpoint of this length.
pub data Event { round: Int, length: Size, is_altered: Bool, happening: Happening }

pub data Outcome {
  nodes: Nodes,
  proofs: Map<Node, Conflict>,  // The first conflict that each node was shown.
  comparison: Comparison?,
  split: Split?,
  events: List<Event>,  // Empty unless the run is traced.
  sent: Int,
  lost: Int,
}

type Simulation {
  scenario: Scenario,
  nodes: Nodes,
  publisher: Publisher,
  network: Network<Message>,
  proofs: Map<Node, Conflict> = Map(),
  events: List<Event> = [],
}
  claim @nodes.policy == @scenario.policy and @nodes.dishonest_count() == @scenario.corrupt

pub fn run(scenario: Scenario) -> Outcome {
  // Within the stated number of dishonest witnesses, all that readers accept is one history.
  claim if scenario.corrupt <= scenario.policy.tolerated { result.split is none }
  claim if result.split is none {
    every first in result.nodes.readers {
      every second in result.nodes.readers { first.agrees_with(second) }
    }
  }

  var simulation = Simulation {
    scenario,
    nodes: Nodes(scenario.policy, scenario.corrupt, scenario.readers),
    publisher: Publisher(scenario),
    network: Network.new<Message>(scenario.seed, scenario.loss),
  }

  for round in 1..=scenario.entries + closing_rounds {
    invariant simulation.scenario == scenario

    for message in simulation.publisher.start_round() { simulation.send(message) }
    while simulation.network.receive_by(round * ticks_per_round) is some(message) {
      simulation.deliver(message)
    }
  }

  while simulation.network.receive() is some(message) { simulation.deliver(message) }

  Outcome {
    nodes: simulation.nodes,
    proofs: simulation.proofs,
    comparison: compare_nodes(simulation.nodes),
    split: find_split(simulation.nodes),
    events: simulation.events,
    sent: simulation.network.sent,
    lost: simulation.network.lost,
  }
}

// Dishonest witnesses take no part, since they'd keep back whatever told against the publisher.
fn compare_nodes(nodes: Nodes) -> Comparison? {
  // The nodes that are named hold the two checkpoints.
  claim if result is some(Comparison { first, second, conflict }) {
    held_by(nodes, first) == conflict.first and held_by(nodes, second) == conflict.second
  }

  // No conflict is missed.
  claim if result is none {
    every first: Node {
      every second: Node {
        if held_by(nodes, first) is some(a) and held_by(nodes, second) is some(b) { agree(a, b) }
      }
    }
  }

  var holders = List<Node>(), held = List<Checkpoint>()
  for index, reader in nodes.readers {
    invariant holders.size == held.size
    invariant every at, holder in holders { held_by(nodes, holder) == held[at] }
    invariant every earlier in 0..index { held.has(nodes.readers[earlier].latest()) }

    holders.push(:reader(index))
    held.push(reader.latest())
  }

  for index, member in nodes.witnesses {
    invariant holders.size == held.size
    invariant every at, holder in holders { held_by(nodes, holder) == held[at] }
    invariant every reader in nodes.readers { held.has(reader.latest()) }
    invariant every earlier in 0..index {
      if nodes.witnesses[earlier] is :honest(it) { held.has(it.latest) }
    }

    :honest(witness) = member else continue
    holders.push(:witness(index))
    held.push(witness.latest)
  }

  prove every node: Node {
    if held_by(nodes, node) is some(latest) { held.has(latest) }
  }

  found = try find_disagreement(held)
  Comparison {
    first: holders[found.first],
    second: holders[found.second],
    conflict: found.conflict,
  }
}

fn Simulation.send(edit self, message: Message) {
  is_late = message is :request(witness, _) and witness < @scenario.lagging
  if @network.send(message, if is_late { @scenario.lag * ticks_per_round } else { 0 }) { return }

  match message {
    :request(to, checkpoint) => @record(checkpoint, :lost_on_the_way(:witness(to)))
    :reply(endorsement, checkpoint) => @record(checkpoint, :reply_lost(endorsement.witness))
    :announcement(to, certificate) => @record(certificate.checkpoint, :lost_on_the_way(:reader(to)))
  }
}

fn Simulation.deliver(edit self, message: Message) {
  // A node keeps the first conflict that it's shown, and no other proof comes or goes.
  claim every node: Node {
    if is_addressed_to(message, node)
        and not (old @proofs).has(node)
        and held_by(old @nodes, node) is some(held)
        and not agree(held, message.checkpoint()) {
      @proofs.get(node) is some(conflict)
        and conflict.first == held
        and conflict.second == message.checkpoint()
    } else {
      @proofs.get(node) == (old @proofs).get(node)
    }
  }

  match message {
    :request(witness, checkpoint) => {
      answer = @nodes.offer(witness, checkpoint)
      @record(checkpoint, :answered(witness, answer))
      match answer {
        :endorsed(endorsement) => @send(:reply(endorsement, checkpoint))
        :refused(objection) => @keep_proof(:witness(witness), objection)
      }
    }
    :reply(endorsement, checkpoint) => {
      for announcement in @publisher.receive(endorsement, checkpoint) { @send(announcement) }
    }
    :announcement(reader, certificate) => {
      verdict = @nodes.show(reader, certificate)
      @record(certificate.checkpoint, :judged(reader, verdict))
      if verdict is :refused(objection) { @keep_proof(:reader(reader), objection) }
    }
  }
}

fn Simulation.keep_proof(edit self, node: Node, objection: Objection) {
  if objection is :conflicting(conflict) and not @proofs.has(node) { @proofs[node] = conflict }
}

fn Simulation.record(edit self, checkpoint: Checkpoint, happening: Happening) {
  if not @scenario.is_traced { return }

  @events.push(Event {
    round: @network.now / ticks_per_round + 1,
    length: checkpoint.length,
    is_altered: @publisher.is_altered(checkpoint),
    happening,
  })
}
