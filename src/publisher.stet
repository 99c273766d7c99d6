// The publisher adds one entry in each round, asks the witnesses to endorse the new checkpoint, and
// passes their endorsements on to the readers. A dishonest one keeps an altered register as well.
//
// That readers agree, and that a conflict leaves a proof, holds whatever this module sends. The
// guarantees about receipts rely on its giving a true one for each submission, and those about an
// honest publisher rely on its sending only the true register.
import ./checkpoint { Checkpoint }
import ./message { Message }
import ./nodes { Node }
import ./publication { Publication }
import ./reader { Certificate }
import ./receipts { Receipts }
import ./register { Register }
import ./scenario { Scenario }
import ./signatures { Endorsement }
import ./submissions { Submissions }
import ./tampering { Version, has_tampered_by, is_meant_for, make_versions }

pub type Publisher {
  pub readonly scenario: Scenario,
  pub readonly receipts: Receipts?,
  initial: Publication,
  altered: Publication,
  round: Size = 0,
  last_heard: Map<Int, Endorsement> = Map(),  // By witness.
}
  claim if @scenario.conduct is not :omit {
    @initial.entries().size == @scenario.true_length()
      and every index, entry in @initial.entries() { entry == @scenario.true_entry(index) }
  }

  claim if @scenario.conduct is :honest { @altered.entries() == @initial.entries() }
  claim (@receipts is not none) == @scenario.has_receipts
  claim if @receipts is some(receipts) { are_for(receipts, @scenario.submissions) }

// There's one for each submission, with its true entry.
pub spec fn are_for(receipts: Receipts, submissions: Submissions) -> Bool {
  receipts.entries().size == submissions.count()
    and every index, entry in receipts.entries() { entry == submissions.entry(index) }
}

pub spec fn are_true(messages: [Message], scenario: Scenario) -> Bool {
  every message in messages { scenario.is_true(message.checkpoint()) }
}

pub fn Publisher.new(scenario: Scenario) -> Publisher {
  claim result.scenario == scenario

  entries = List.filled_by(scenario.true_length(), index => scenario.true_entry(index))
  truth = Register(entries)
  receipts: Receipts? = if scenario.has_receipts {
    Receipts(Publication(truth).checkpoint(scenario.submissions.count()))
  } else {
    none
  }

  (initial, altered) = make_versions(scenario, truth)
  Publisher { scenario, receipts, initial: Publication(initial), altered: Publication(altered) }
}

// Each round also repeats whatever may have been lost.
pub fn Publisher.start_round(edit self) -> List<Message> {
  claim @scenario == old @scenario and @receipts == old @receipts
  claim if @scenario.conduct is :honest { are_true(result, @scenario) }

  @round += 1
  @requests(:initial)
    + @requests(:altered)
    + @announcements(:initial)
    + @announcements(:altered)
    + @bluffs()
}

pub fn Publisher.receive(
  edit self,
  endorsement: Endorsement,
  checkpoint: Checkpoint,
) -> List<Message> {
  claim @scenario == old @scenario and @receipts == old @receipts
  claim if @scenario.conduct is :honest { are_true(result, @scenario) }

  @last_heard[endorsement.witness] = endorsement
  version: Version = if @is_altered(checkpoint) { :altered } else { :initial }
  threshold = @scenario.policy.threshold
  edit publication = if version is :initial { @initial } else { @altered }
  if publication.collect(checkpoint.length, endorsement, threshold) {
    @announcements(version)
  } else {
    []
  }
}

// How many entries the initial version has. It adds one of those in each round.
pub fn Publisher.length(self) -> Size { @initial.entries().size }

// This is for a checkpoint that it has sent. Until it tampers, there's no need to compare entries.
pub fn Publisher.is_altered(self, checkpoint: Checkpoint) -> Bool {
  @has_tampered() and not @initial.has(checkpoint)
}

fn Publisher.publication(self, version: Version) -> read Publication {
  match version {
    :initial => @initial
    :altered => @altered
  }
}

// The checkpoint to offer in this round. Both versions have the same entries still to come.
fn Publisher.current(self, version: Version) -> Checkpoint {
  claim if @scenario.conduct is :honest { @scenario.is_true(result) }

  publication = @publication(version)
  still_to_come = @length() - min(@round, @length())
  publication.checkpoint(publication.entries().size - still_to_come)
}

fn Publisher.has_tampered(self) -> Bool { has_tampered_by(@round, @scenario) }

fn Publisher.is_sent_to(self, version: Version, node: Node) -> Bool {
  if @has_tampered() { is_meant_for(version, node, @scenario) } else { version is :initial }
}

fn Publisher.requests(self, version: Version) -> List<Message> {
  claim if @scenario.conduct is :honest { are_true(result, @scenario) }

  checkpoint = @current(version)
  var messages = List<Message>()
  for witness in 0..@scenario.policy.witnesses {
    has_answered = @publication(version).has_heard_from(witness, checkpoint.length)
    if @is_sent_to(version, :witness(witness)) and not has_answered {
      messages.push(:request(witness, checkpoint))
    }
  }

  messages
}

fn Publisher.announcements(self, version: Version) -> List<Message> {
  claim if @scenario.conduct is :honest { are_true(result, @scenario) }

  best = @publication(version).best else return []
  @announce(version, best)
}

// Until the altered checkpoint has enough endorsements, this pads out its certificate with the same
// ones again, those that were given for other checkpoints, and ones that it makes up.
fn Publisher.bluffs(self) -> List<Message> {
  if not @has_tampered() { return [] }
  checkpoint = @current(:altered)
  real = @altered.endorsements(checkpoint.length)
  if real.size >= @scenario.policy.threshold { return [] }

  serial = real.first()?.serial else 0
  made_up = List.filled_by(@scenario.policy.witnesses, witness => Endorsement { witness, serial })
  endorsements = real + real + @last_heard.values() + made_up
  @announce(:altered, Certificate { checkpoint, endorsements })
}

// Addresses a certificate to each reader who's being shown this version. Before the target, the two
// versions are the same, so such a certificate goes to all.
fn Publisher.announce(self, version: Version, certificate: Certificate) -> List<Message> {
  is_shared = certificate.checkpoint.length < @scenario.target
  var messages = List<Message>()
  for reader in 0..@scenario.readers {
    if is_shared or @is_sent_to(version, :reader(reader)) {
      messages.push(:announcement(reader, certificate))
    }
  }

  messages
}
