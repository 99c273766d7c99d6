// Carries messages between the publisher and the other nodes, round by round.
import ./checkpoint { Conflict, Objection }
import ./message { Message }
import ./network { Network }
import ./nodes { Nodes }
import ./publisher { Publisher }
import ./scenario { Scenario }

const ticks_per_round = 10  // Enough for a request and its reply, unless the witness lags.

// The publisher keeps trying for this many rounds after its last entry.
const closing_rounds = 10

pub type Node = witness(Size) | reader(Size)

pub data Outcome {
  nodes: Nodes,
  proofs: Map<Node, Conflict>,  // The first conflict that each node was shown.
  sent: Int,
  lost: Int,
}

type Simulation {
  scenario: Scenario,
  nodes: Nodes,
  publisher: Publisher,
  network: Network<Message>,
  proofs: Map<Node, Conflict> = Map(),
}

pub fn run(scenario: Scenario) -> Outcome {
  var simulation = Simulation {
    scenario,
    nodes: Nodes(scenario.policy, scenario.corrupt, scenario.readers),
    publisher: Publisher(scenario),
    network: Network.new<Message>(scenario.seed, scenario.loss),
  }

  for round in 1..=scenario.entries + closing_rounds {
    for message in simulation.publisher.start_round() { simulation.send(message) }
    while simulation.network.receive_by(round * ticks_per_round) is some(message) {
      simulation.deliver(message)
    }
  }

  while simulation.network.receive() is some(message) { simulation.deliver(message) }

  Outcome {
    nodes: take simulation.nodes,
    proofs: take simulation.proofs,
    sent: simulation.network.sent,
    lost: simulation.network.lost,
  }
}

fn Simulation.send(edit self, message: Message) {
  is_late = message is :request(witness, _) and witness < @scenario.lagging
  _ = @network.send(message, if is_late { @scenario.lag * ticks_per_round } else { 0 })
}

fn Simulation.deliver(edit self, message: Message) {
  match message {
    :request(witness, checkpoint) => {
      match @nodes.offer(witness, checkpoint) {
        :endorsed(endorsement) => @send(:reply(endorsement, checkpoint))
        :refused(objection) => @keep_proof(:witness(witness), objection)
      }
    }
    :reply(endorsement, checkpoint) => {
      for announcement in @publisher.receive(endorsement, checkpoint) { @send(announcement) }
    }
    :announcement(reader, certificate) => {
      if @nodes.show(reader, certificate) is :refused(objection) {
        @keep_proof(:reader(reader), objection)
      }
    }
  }
}

fn Simulation.keep_proof(edit self, node: Node, objection: Objection) {
  if objection is :conflicting(conflict) and not @proofs.has(node) { @proofs[node] = conflict }
}
