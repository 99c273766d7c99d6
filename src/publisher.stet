// The publisher adds one entry in each round, asks the witnesses to endorse the new checkpoint, and
// passes their endorsements on to the readers. A dishonest one keeps an altered register as well.
// No guarantee to a reader depends on this module.
import ./checkpoint { Checkpoint }
import ./message { Message }
import ./publication { Publication }
import ./reader { Certificate }
import ./receipts { Receipts }
import ./register { Register }
import ./scenario { Scenario }
import ./signatures { Endorsement }
import ./submissions { Submissions }

// An entry is on show for this many rounds before it's rewritten or removed.
const rounds_before_tampering = 2

type Version = original | altered

pub type Publisher {
  pub readonly scenario: Scenario,
  pub readonly receipts: Receipts?,
  original: Publication,
  altered: Publication,
  round: Size = 0,
  last_heard: Map<Int, Endorsement> = Map(),  // By witness.
}
  claim if @scenario.conduct is not :omit {
    @original.entries().size == @scenario.true_length()
      and every index, entry in @original.entries() { entry == @scenario.true_entry(index) }
  }

  claim if @scenario.conduct is :honest { @altered.entries() == @original.entries() }
  claim (@receipts is not none) == @scenario.has_receipts
  claim if @receipts is some(receipts) { are_for(receipts, @scenario.submissions) }

// There's one for each submission, with its true entry.
pub spec fn are_for(receipts: Receipts, submissions: Submissions) -> Bool {
  receipts.entries().size == submissions.count()
    and every index, entry in receipts.entries() { entry == submissions.entry(index) }
}

pub spec fn are_true(messages: [Message], scenario: Scenario) -> Bool {
  every message in messages { scenario.is_true(message.checkpoint()) }
}

pub fn Publisher.new(scenario: Scenario) -> Publisher {
  claim result.scenario == scenario

  submissions = scenario.submissions
  entries = List.filled_by(scenario.true_length(), index => scenario.true_entry(index))
  truth = Register(entries)
  receipts: Receipts? = if scenario.has_receipts {
    Receipts(Publication(truth).checkpoint(submissions.count()))
  } else {
    none
  }

  var altered = copy truth.entries()
  index = scenario.target - 1
  match scenario.conduct {
    :honest => {}
    :rewrite | :split => altered[index] = submissions.falsified(index)
    :remove | :omit => { _ = altered.remove(index) }
  }

  revised = Publication(truth.revised(altered))

  // To omit is to publish the shorter register from the start, so it's the only version.
  original = if scenario.conduct is :omit { revised } else { Publication(truth) }
  Publisher { scenario, receipts, original, altered: revised }
}

// Each round also repeats whatever may have been lost.
pub fn Publisher.start_round(edit self) -> List<Message> {
  claim @scenario == old @scenario and @receipts == old @receipts
  claim if @scenario.conduct is :honest { are_true(result, @scenario) }

  @round += 1
  @requests(:original)
    + @requests(:altered)
    + @announcements(:original)
    + @announcements(:altered)
    + @bluffs()
}

pub fn Publisher.receive(
  edit self,
  endorsement: Endorsement,
  checkpoint: Checkpoint,
) -> List<Message> {
  claim @scenario == old @scenario and @receipts == old @receipts
  claim if @scenario.conduct is :honest { are_true(result, @scenario) }

  @last_heard[endorsement.witness] = endorsement
  version: Version = if @is_altered(checkpoint) { :altered } else { :original }
  threshold = @scenario.policy.threshold
  edit publication = if version is :original { @original } else { @altered }
  if publication.collect(checkpoint.length, endorsement, threshold) {
    @announcements(version)
  } else {
    []
  }
}

// How many entries it will have published in the end.
pub fn Publisher.length(self) -> Size { @original.entries().size }

// This is for a checkpoint that it has sent. Until it tampers, there's no need to compare entries.
pub fn Publisher.is_altered(self, checkpoint: Checkpoint) -> Bool {
  @has_tampered() and not @original.has(checkpoint)
}

fn Publisher.publication(self, version: Version) -> read Publication {
  match version {
    :original => @original
    :altered => @altered
  }
}

fn Publisher.current(self, version: Version) -> Checkpoint {
  claim if @scenario.conduct is :honest { @scenario.is_true(result) }

  removed = if version is :altered and @scenario.conduct is :remove { 1 } else { 0 }
  @publication(version).checkpoint(min(@round, @length()) - removed)
}

fn Publisher.has_tampered(self) -> Bool {
  match @scenario.conduct {
    :honest | :omit => false
    :rewrite | :remove => @round >= @scenario.target + rounds_before_tampering
    :split => @round >= @scenario.target
  }
}

// A split's altered version is only for every second reader, the dishonest witnesses, and the
// honest ones that the threshold can spare.
pub fn split_has_audience(scenario: Scenario) -> Bool {
  policy = scenario.policy
  scenario.readers > 1 or scenario.corrupt > 0 or policy.threshold < policy.witnesses
}

// In a split, every second reader is deceived.
fn Publisher.version_for_reader(self, reader: Size) -> Version {
  is_spared = @scenario.conduct is :split and reader % 2 == 0
  if @has_tampered() and not is_spared { :altered } else { :original }
}

// A split is the strongest attack. Dishonest witnesses get both versions, the original goes to just
// enough honest ones to meet the threshold, and all of the rest are deceived.
fn Publisher.is_sent_to_witness(self, version: Version, witness: Size) -> Bool {
  if not @has_tampered() { return version is :original }
  if @scenario.conduct is not :split { return version is :altered }

  policy = @scenario.policy
  if witness >= policy.witnesses - @scenario.corrupt { return true }
  is_deceived = witness < policy.witnesses - policy.threshold
  is_deceived == (version is :altered)
}

fn Publisher.requests(self, version: Version) -> List<Message> {
  claim if @scenario.conduct is :honest { are_true(result, @scenario) }

  checkpoint = @current(version)
  var messages = List<Message>()
  for witness in 0..@scenario.policy.witnesses {
    has_answered = @publication(version).has_heard_from(witness, checkpoint.length)
    if @is_sent_to_witness(version, witness) and not has_answered {
      messages.push(:request(witness, checkpoint))
    }
  }

  messages
}

fn Publisher.announcements(self, version: Version) -> List<Message> {
  claim if @scenario.conduct is :honest { are_true(result, @scenario) }

  best = @publication(version).best else return []
  @announce(version, best)
}

// Until the altered checkpoint has enough endorsements, this pads out its certificate with the same
// ones again, those that were given for other checkpoints, and ones that it makes up.
fn Publisher.bluffs(self) -> List<Message> {
  if not @has_tampered() { return [] }
  checkpoint = @current(:altered)
  real = @altered.endorsements(checkpoint.length)
  if real.size >= @scenario.policy.threshold { return [] }

  serial = real.first()?.serial else 0
  made_up = List.filled_by(@scenario.policy.witnesses, witness => Endorsement { witness, serial })
  endorsements = real + real + @last_heard.values() + made_up
  @announce(:altered, Certificate { checkpoint, endorsements })
}

// Addresses a certificate to each reader who's being shown this version. Before the target, the two
// versions are the same, so such a certificate goes to all.
fn Publisher.announce(self, version: Version, certificate: Certificate) -> List<Message> {
  is_shared = certificate.checkpoint.length < @scenario.target
  var messages = List<Message>()
  for reader in 0..@scenario.readers {
    if is_shared or @version_for_reader(reader) == version {
      messages.push(:announcement(reader, certificate))
    }
  }

  messages
}
