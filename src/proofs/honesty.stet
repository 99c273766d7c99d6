// Why an honest publisher is never accused. All that it sends is part of the true register, so all
// that the nodes hold and send back is too, and no two parts of one register conflict.
part of simulation

spec fn holds_only_the_truth(nodes: Nodes) -> Bool {
  (every member in nodes.witnesses {
    if member is :honest(witness) { is_true(witness.latest) }
  })
    and every reader in nodes.readers {
      every acceptance in reader.accepted { is_true(acceptance.checkpoint) }
    }
}

spec fn Simulation.is_untainted(self) -> Bool {
  holds_only_the_truth(@nodes)
    and (every message in @network.messages() { is_true(message.checkpoint()) })
    and @proofs.is_empty()
}

proof fn true_nodes_agree(nodes: Nodes, first: Node, second: Node) {
  require holds_only_the_truth(nodes)
  claim if held_by(nodes, first) is some(a) and held_by(nodes, second) is some(b) { agree(a, b) }

  if held_by(nodes, first) is some(a) and held_by(nodes, second) is some(b) {
    prove is_true(a)
    prove is_true(b)
    true_checkpoints_agree(a, b)
  }
}

proof fn the_end_accuses_nobody(nodes: Nodes, comparison: Comparison?, split: Split?) {
  require comparison == compare_nodes(nodes), split == find_split(nodes)
  claim if holds_only_the_truth(nodes) { comparison is none and split is none }

  if not holds_only_the_truth(nodes) { return }
  if comparison is some(found) { true_nodes_agree(nodes, found.first, found.second) }
  if split is some(Split { readers, .. }) {
    true_nodes_agree(nodes, :reader(readers.first), :reader(readers.second))
  }
}
