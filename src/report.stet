// Puts a run into words. Witnesses, readers and entries are numbered from 1 here.
import ./reader { Reader }
import ./scenario { Scenario }
import ./simulation { Outcome }

pub fn describe_scenario(scenario: Scenario) -> Text {
  policy = scenario.policy
  var text = "Readers require endorsements from {policy.threshold} of {policy.witnesses} witnesses,"
  text.add(" which is safe if no more than {policy.tolerated} of them lie.\n")
  text.add("Dishonest witnesses: {span(policy.witnesses - scenario.corrupt, policy.witnesses)}\n")
  text.add("Lagging witnesses: {span(0, scenario.lagging)}\n")
  text
}

pub fn describe_outcome(outcome: Outcome) -> Text {
  var text = "Messages: {outcome.sent} sent, {outcome.lost} lost\n"
  for index, reader in outcome.nodes.readers { text.add("\n{describe_reader(index, reader)}") }
  text
}

// Lists each checkpoint with the entries that it adds to the one before.
fn describe_reader(index: Int, reader: Reader) -> Text {
  count = reader.accepted.size.with_noun("checkpoint", "checkpoints")
  var text = "Reader {index + 1} accepted {count}\n", listed = 0
  for acceptance in reader.accepted {
    entries = acceptance.checkpoint.entries()
    text.add("  length {entries.size}, endorsed by {members(acceptance.endorsed_by)}\n")
    for at in listed..entries.size { text.add("    {at + 1}. {entries[at]}\n") }
    listed = entries.size
  }

  text
}

// The witnesses from index `from` up to, but not including, `to`.
fn span(from: Int, to: Int) -> Text {
  match to - from {
    0 => "none"
    1 => "{to}"
    2 => "{from + 1}, {to}"
    else => "{from + 1} to {to}"
  }
}

fn members(group: [Bool]) -> Text {
  var numbers = List<Text>()
  for index, is_member in group {
    if is_member { numbers.push("{index + 1}") }
  }

  numbers.join(", ")
}
