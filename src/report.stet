// Puts a run into words. Witnesses, readers and entries are numbered from 1 here.
import ./audit { Disagreement, Split }
import ./checkpoint { Conflict, Objection }
import ./entry { ExcerptLength, excerpt, excerpt_pair }
import ./nodes { Node }
import ./reader { Reader }
import ./receipts { Breach, Status }
import ./scenario { Scenario }
import ./simulation { Outcome }
import ./tampering { has_audience }
import ./trace { Event }

pub fn describe_scenario(scenario: Scenario) -> Text {
  policy = scenario.policy
  var text = "Readers require endorsements from {policy.threshold} of {policy.witnesses} witnesses,"
  text.add(" which is safe if no more than {policy.tolerated} of them lie.\n")
  blockers = policy.fewest_to_block()
  if blockers <= policy.tolerated {
    noun = if blockers == 1 { "witness" } else { "witnesses" }
    text.add("Warning: {blockers} silent {noun} would block every checkpoint.\n")
  }

  text.add("Publisher: {describe_conduct(scenario)}\n")
  text.add("Dishonest witnesses: {span(policy.witnesses - scenario.corrupt, policy.witnesses)}\n")
  text.add("Lagging witnesses: {span(0, scenario.lagging)}\n")
  text
}

fn describe_conduct(scenario: Scenario) -> Text {
  match scenario.conduct {
    :honest => "honest"
    :rewrite => "publishes entry {scenario.target}, and then rewrites it"
    :remove => "publishes entry {scenario.target}, and then removes it"
    :split if not has_audience(scenario) => "honest, since a split would have nobody to deceive"
    :split => "shows different nodes two versions of entry {scenario.target}"
    :omit => "gives a receipt for S{scenario.target}, and never publishes it"
  }
}

pub fn describe_event(event: Event) -> Text {
  subject = if event.is_altered { "altered length {event.length}" } else { "length {event.length}" }
  what = match event.happening {
    :lost_on_the_way(node) => "{subject} is lost on its way to {name(node)}"
    :reply_lost(witness) => "witness {witness + 1}'s endorsement of {subject} is lost"
    :answered(witness, answer) => "witness {witness + 1} " + match answer {
      :endorsed(_) => "endorses {subject}"
      :refused(objection) => "refuses {subject}: {describe_objection(objection)}"
    }
    :judged(reader, verdict) => "reader {reader + 1} " + match verdict {
      :accepted => "accepts {subject}"
      :already_held => "already holds {subject}"
      :too_few(count) =>
        "refuses {subject}: it has {count.with_noun("real endorser", "real endorsers")}"
      :refused(objection) => "refuses {subject}: {describe_objection(objection)}"
    }
  }

  "  round {event.round}: {what}\n"
}

fn describe_objection(objection: Objection) -> Text {
  match objection {
    :older => "it holds a longer one"
    :conflicting(conflict) => "entry {conflict.index + 1} differs"
  }
}

pub fn describe_outcome(outcome: Outcome, excerpt_length: ExcerptLength? = none) -> Text {
  var text = "Messages: {outcome.sent} sent, {outcome.lost} lost\n"
  for index, reader in outcome.nodes.readers {
    text.add("\n{describe_reader(index, reader, excerpt_length)}")
    if outcome.receipts is some(findings) { text.add(describe_receipts(findings.statuses[index])) }
  }

  text.add(describe_proofs(outcome, excerpt_length))
  text.add("\n{describe_result(outcome.split, excerpt_length)}")
  if outcome.receipts is some(findings) {
    text.add("\n{describe_breach(findings.breach, excerpt_length)}")
  }

  text
}

fn describe_breach(found: Breach?, excerpt_length: ExcerptLength?) -> Text {
  breach = found else return "Nobody holds proof of a broken receipt.\n"
  (receipt, entry) =
    excerpt_pair(breach.receipt, breach.checkpoint.entries()[breach.index], excerpt_length)
  "Proof of a broken receipt\n"
    + "  The publisher signed a receipt for \"{receipt}\"\n"
    + "  and a checkpoint whose entry {breach.index + 1} is \"{entry}\"\n"
}

fn describe_proofs(outcome: Outcome, excerpt_length: ExcerptLength?) -> Text {
  var text = ""
  for node, conflict in outcome.proofs {
    text.add("\nProof of conflicting histories, held by {name(node)}\n")
    text.add(describe_conflict(conflict, excerpt_length))
  }

  if outcome.comparison is some(Disagreement { first, second, conflict }) {
    text.add("\nProof of conflicting histories, from comparing {name(first)} with {name(second)}\n")
    text.add(describe_conflict(conflict, excerpt_length))
  }

  if text.is_empty() { "\nNobody holds proof of conflicting histories.\n" } else { text }
}

fn describe_result(split: Split?, excerpt_length: ExcerptLength?) -> Text {
  Split { readers, blamed } = split else return "All accepted checkpoints are on one history.\n"
  "READERS {readers.first + 1} AND {readers.second + 1} ACCEPTED CONFLICTING HISTORIES\n"
    + describe_conflict(readers.conflict, excerpt_length)
    + "  More witnesses are dishonest than was stated."
    + " At least these endorsed both histories: {members(blamed)}\n"
}

fn describe_conflict(conflict: Conflict, excerpt_length: ExcerptLength?) -> Text {
  Conflict { first, second, index } = conflict
  quoted = excerpt_pair(first.entries()[index], second.entries()[index], excerpt_length)
  "  The publisher signed two checkpoints that first differ at entry {index + 1}:\n"
    + "    length {first.length} has \"{quoted.0}\"\n"
    + "    length {second.length} has \"{quoted.1}\"\n"
}

fn name(node: Node) -> Text {
  match node {
    :witness(index) => "witness {index + 1}"
    :reader(index) => "reader {index + 1}"
  }
}

// Lists each checkpoint with the entries that it adds to the one before.
fn describe_reader(index: Int, reader: Reader, excerpt_length: ExcerptLength?) -> Text {
  count = reader.accepted.size.with_noun("checkpoint", "checkpoints")
  var text = "Reader {index + 1} accepted {count}\n", listed = 0
  for acceptance in reader.accepted {
    entries = acceptance.checkpoint.entries()
    text.add("  length {entries.size}, endorsed by {members(acceptance.endorsed_by)}\n")
    for at in listed..entries.size {
      text.add("    {at + 1}. {excerpt(entries[at], excerpt_length)}\n")
    }

    listed = entries.size
  }

  text
}

fn describe_receipts(statuses: [Status]) -> Text {
  Status.all.map(status => "  Receipts {status.name}: {references(statuses, status)}\n").join("")
}

// The receipts with this status. Two or more in a row are written as a range.
fn references(statuses: [Status], wanted: Status) -> Text {
  var ranges = List<Text>(), last = 0
  for row in statuses.chunks_by(status => status) {
    first = last + 1
    last += row.size
    if row[0] != wanted { continue }
    ranges.push(if first == last { "S{first}" } else { "S{first} to S{last}" })
  }

  if ranges.is_empty() { "none" } else { ranges.join(", ") }
}

// The witnesses from index `from` up to, but not including, `to`.
fn span(from: Int, to: Int) -> Text {
  match to - from {
    0 => "none"
    1 => "{to}"
    2 => "{from + 1}, {to}"
    else => "{from + 1} to {to}"
  }
}

fn members(group: [Bool]) -> Text {
  var numbers = List<Text>()
  for index, is_member in group {
    if is_member { numbers.push("{index + 1}") }
  }

  numbers.join(", ")
}
