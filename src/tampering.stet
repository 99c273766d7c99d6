// What a dishonest publisher changes, when it does so, and whom it shows the change to.
import ./nodes { Node }
import ./register { Register }
import ./scenario { Scenario }

// An entry is on show for this many rounds before it's rewritten or removed.
const rounds_before_tampering = 2

pub type Version =
  | initial  // What the publisher sends from the start, which needn't be the true register.
  | altered  // What it sends once it has tampered.

// The initial register and the altered one. They're the same for a publisher that never changes
// what it has published.
pub fn make_versions(scenario: Scenario, truth: Register) -> (Register, Register) {
  match scenario.conduct {
    :honest => (truth, truth)
    :rewrite | :split => (truth, with_target_falsified(scenario, truth))
    :remove => (truth, without_target(scenario, truth))
    :omit => {
      shorter = without_target(scenario, truth)
      (shorter, shorter)
    }
  }
}

fn with_target_falsified(scenario: Scenario, truth: Register) -> Register {
  index = scenario.target - 1
  var entries = copy truth.entries()
  entries[index] = scenario.submissions.falsified(index)
  truth.revised(entries)
}

fn without_target(scenario: Scenario, truth: Register) -> Register {
  var entries = copy truth.entries()
  _ = entries.remove(scenario.target - 1)
  truth.revised(entries)
}

pub fn has_tampered_by(round: Size, scenario: Scenario) -> Bool {
  match scenario.conduct {
    :honest | :omit => false
    :rewrite | :remove => round >= scenario.target + rounds_before_tampering
    :split => round >= scenario.target
  }
}

// Whether a publisher that has tampered sends this version to this node.
//
// A split is the strongest attack. It deceives every second reader. Dishonest witnesses get both
// versions, the initial one goes to just enough honest ones to meet the threshold, and all of the
// rest are deceived.
pub fn is_meant_for(version: Version, node: Node, scenario: Scenario) -> Bool {
  if scenario.conduct is not :split { return version is :altered }

  policy = scenario.policy
  is_deceived = match node {
    :reader(index) => index % 2 == 1
    :witness(index) if index >= policy.witnesses - scenario.corrupt => return true
    :witness(index) => index < policy.witnesses - policy.threshold
  }

  is_deceived == (version is :altered)
}

// Whether the altered version is meant for any node at all.
pub fn has_audience(scenario: Scenario) -> Bool {
  for reader in 0..scenario.readers {
    if is_meant_for(:altered, :reader(reader), scenario) { return true }
  }

  for witness in 0..scenario.policy.witnesses {
    if is_meant_for(:altered, :witness(witness), scenario) { return true }
  }

  false
}
