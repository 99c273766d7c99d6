// Why an honest publisher is never accused. All that it sends is part of the true register, so all
// that the nodes hold and send back is too, and no two parts of one register conflict.
part of simulation

spec fn holds_only_the_truth(nodes: Nodes, scenario: Scenario) -> Bool {
  (every member in nodes.witnesses {
    if member is :honest(witness) { scenario.is_true(witness.latest) }
  })
    and every reader in nodes.readers {
      scenario.is_true(reader.remembered)
        and every acceptance in reader.accepted { scenario.is_true(acceptance.checkpoint) }
    }
}

spec fn Simulation.is_untainted(self) -> Bool {
  holds_only_the_truth(@nodes, @scenario)
    and (every message in @network.messages() { @scenario.is_true(message.checkpoint()) })
    and @proofs.is_empty()
    and if @breach is some(breach) { @scenario.is_true(breach.checkpoint) }
}

proof fn the_end_accuses_nobody(
  scenario: Scenario,
  nodes: Nodes,
  comparison: Disagreement<Node>?,
  split: Split?,
) {
  require comparison == compare_nodes(nodes), split == find_split(nodes)
  claim if holds_only_the_truth(nodes, scenario) { comparison is none and split is none }
}

// Each true entry has the reference of its place, so those before a receipt's place are all lower.
proof fn the_truth_breaks_no_receipt(
  scenario: Scenario,
  receipts: Receipts,
  checkpoint: Checkpoint,
) {
  require are_for(receipts, scenario.submissions)
  claim if scenario.is_true(checkpoint) { receipts.are_unbroken_by(checkpoint) }
}

// An honest publisher sends only true checkpoints, and those break nothing.
proof fn the_findings_accuse_nobody(simulation: Simulation, found: ReceiptFindings?) {
  require found == judge_receipts(simulation.publisher, simulation.nodes, simulation.breach)

  spec scenario = simulation.scenario
  claim if scenario.conduct is :honest and found is some(findings) {
    findings.breach is none and every statuses in findings.statuses { not statuses.has(:broken) }
  }

  if simulation.publisher.receipts is some(receipts) {
    prove every checkpoint: Checkpoint {
      if scenario.is_true(checkpoint) { receipts.are_unbroken_by(checkpoint) }
    } by {
      the_truth_breaks_no_receipt(scenario, receipts, checkpoint)
    }
  }
}
