import ./checkpoint { Checkpoint }
import ./nodes { Node, Nodes }
import ./policy { Policy }
import ./reader { Certificate, Verdict }
import ./register { Register }
import ./scenario { Conduct, Scenario }
import ./signatures { Endorsement }
import ./trace { Event }

// A spelling is a short way to write a history, with an entry for each character.
pub fn spelled_entries(spelling: Str) -> List<Text> {
  spelling.char_list().map(character => "{character}")
}

pub fn spelled(spelling: Str) -> Checkpoint { listing(spelled_entries(spelling)) }

pub fn listing(entries: List<Text>) -> Checkpoint {
  Checkpoint.sign(Frozen.of(Register(entries)), entries.size)
}

// Generated histories have only two kinds of entry, so that they often share a beginning.
pub fn spelling_of(bits: [Bool]) -> Text {
  bits.map(bit => if bit { "a" } else { "b" }).join("")
}

// Offers a checkpoint to these witnesses, and shows a reader the endorsements that they give.
pub fn publish(edit nodes: Nodes, spelling: Str, witnesses: [Size], reader: Size) -> Verdict {
  checkpoint = spelled(spelling)
  var endorsements = List<Endorsement>()
  for witness in witnesses {
    if nodes.offer(witness, checkpoint) is :endorsed(endorsement) { endorsements.push(endorsement) }
  }

  nodes.show(reader, Certificate { checkpoint, endorsements }).verdict
}

// Five of seven witnesses are required, and nothing goes wrong.
pub fn calm() -> Scenario {
  Scenario {
    policy: Policy(7, 2, 5),
    corrupt: 2,
    lagging: 0,
    lag: 0,
    loss: 0,
    readers: 2,
    submissions: :made_up(6),
    conduct: :honest,
    target: 3,
    seed: 1,
  }
}

pub type Small = Int where 0 <= it <= 8

type SmallCount = Int where 1 <= it <= 9

// Any small scenario.
pub data Draw {
  honest: SmallCount,  // The witnesses, less the stated number of dishonest ones.
  dishonest: Small,
  extra_corrupt: Small,  // Only `scenario_with_extra_liars` uses this.
  lagging: Small,
  lag: Small,
  loss: Small,
  before_target: Small,
  after_target: Small,
  has_receipts: Bool,
  conduct: Conduct,
  seed: Int,
}

// Exactly the stated number of witnesses are dishonest.
pub fn Draw.scenario(self) -> Scenario {
  witnesses = @honest + @dishonest
  target = @before_target + 1
  Scenario {
    policy: Policy(witnesses, @dishonest, none),
    corrupt: @dishonest,
    lagging: @lagging % (witnesses + 1),
    lag: @lag,
    loss: @loss * 10,
    readers: 3,
    submissions: :made_up(target + @after_target),
    has_receipts: @has_receipts or @conduct is :omit,
    conduct: @conduct,
    target,
    seed: @seed,
  }
}

// Any number of the other witnesses may be dishonest too, so readers may be split.
pub fn Draw.scenario_with_extra_liars(self) -> Scenario {
  Scenario { ..@scenario(), corrupt: @dishonest + min(@extra_corrupt, @honest) }
}

// A model of the register that the publisher sends: the altered one, or the one that it starts
// with.
pub fn register_sent(scenario: Scenario, is_altered: Bool) -> List<Text> {
  submissions = scenario.submissions
  var entries = List.filled_by(submissions.count(), index => submissions.entry(index))
  if scenario.has_receipts { entries.push("Register closed") }

  at = scenario.target - 1
  if scenario.conduct is :omit or (is_altered and scenario.conduct is :remove) {
    _ = entries.remove(at)
  } else if is_altered {
    entries[at] = submissions.falsified(at)
  }

  entries
}

// The entries of an event's checkpoint, going by the trace and the scenario alone.
pub fn entries_sent(event: Event, scenario: Scenario) -> List<Text> {
  register_sent(scenario, event.is_altered)[..event.length]
}

// The reader or honest witness that an event's checkpoint reached.
pub fn reached_by(event: Event, scenario: Scenario) -> Node? {
  honest = scenario.policy.witnesses - scenario.corrupt
  match event.happening {
    :judged(reader, _) => :reader(reader)
    :answered(witness, _) if witness < honest => :witness(witness)
    else => none
  }
}
