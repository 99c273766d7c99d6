import ./audit { find_split }
import ./checkpoint { find_conflict }
import ./helpers { Draw, Small, calm, entries_sent, publish, reached_by, spelled }
import ./nodes { Nodes }
import ./policy { Policy }
import ./scenario { Conduct }
import ./signatures { Endorsement }
import ./trace { Happening }

fn conflict_of(first: Str, second: Str) -> Conflict {
  find_conflict(spelled(first), spelled(second)) else panic("they don't conflict")
}

fn heading_lines(scenario: Scenario) -> List<Text> {
  describe_scenario(scenario).lines().map(line => "{line}")
}

test "the heading gives the policy, and who misbehaves" {
  expected = """
    Readers require endorsements from 8 of 9 witnesses, which is safe if no more than 1 of them lie.
    Publisher: honest
    Dishonest witnesses: 7 to 9
    Lagging witnesses: 1 to 4

    """
  scenario = Scenario { ..calm(), policy: Policy(9, 1, 8), corrupt: 3, lagging: 4 }
  expect describe_scenario(scenario) == expected
  expect heading_lines(Scenario { ..calm(), corrupt: 2, lagging: 1 })[2..]
    == ["Dishonest witnesses: 6, 7", "Lagging witnesses: 1"]
}

fn second_line(witnesses: Size, dishonest: Size, threshold: Size) -> Text {
  heading_lines(Scenario { ..calm(), policy: Policy(witnesses, dishonest, threshold) })[1]
}

test second_line {
  7, 2, 5          => "Publisher: honest"
  7, 2, 6          => "Warning: 2 silent witnesses would block every checkpoint."
  7, 2, 7          => "Warning: 1 silent witness would block every checkpoint."
  7, 0, 7          => "Publisher: honest"
  4000, 1500, 3000 => "Warning: 1001 silent witnesses would block every checkpoint."
}

// Whether a reader accepts nothing when this many witnesses don't answer.
fn is_blocked(policy: Policy, silent: Size) -> Bool {
  var nodes = Nodes(policy, corrupt: 0, readers: 1)
  answering = List.filled_by(policy.witnesses - silent, index => Size(index))
  publish(edit nodes, "a", answering, reader: 0) is not :accepted
}

test "the heading warns exactly when the stated number could block by keeping silent" {
  for witnesses in 1..=8 {
    for dishonest in 0..witnesses {
      for threshold in (witnesses + dishonest) / 2 + 1..=witnesses {
        policy = Policy(witnesses, dishonest, threshold)
        var fewest = 0
        while not is_blocked(policy, fewest) { fewest += 1 }

        for corrupt in 0..=witnesses {
          lines = heading_lines(Scenario { ..calm(), policy, corrupt })
          if fewest <= dishonest {
            expect lines.size == 5 and lines[1].starts_with("Warning: {fewest} silent ")
          } else {
            expect lines.size == 4 and not lines.any(line => line.contains("Warning"))
          }
        }
      }
    }
  }
}

fn conduct_line(conduct: Conduct) -> Text {
  heading_lines(Scenario { ..calm(), conduct, target: 4 })[1]
}

test conduct_line {
  :rewrite => "Publisher: publishes entry 4, and then rewrites it"
  :remove  => "Publisher: publishes entry 4, and then removes it"
  :split   => "Publisher: shows different nodes two versions of entry 4"
}

// Whether anything happens that wouldn't with an honest publisher.
fn differs_from_honest(scenario: Scenario) -> Bool {
  played = Scenario { ..scenario, is_traced: true }
  simulation.run(played).events != simulation.run(Scenario { ..played, conduct: :honest }).events
}

test "the heading calls the publisher honest exactly when it acts as an honest one does" {
  conduct = each(Conduct.all)
  has_receipts = each(false, true) or conduct is :omit
  base = Scenario { ..calm(), has_receipts, conduct, readers: each(1, 2), target: each(1, 6) }
  for witnesses in 1..=4 {
    for threshold in witnesses / 2 + 1..=witnesses {
      for corrupt in 0..=witnesses {
        scenario = Scenario { ..base, policy: Policy(witnesses, 0, threshold), corrupt }
        expect heading_lines(scenario)[1].starts_with("Publisher: honest")
          == not differs_from_honest(scenario)
      }
    }
  }
}

fn traced(happening: Happening) -> Text {
  describe_event(Event { round: 9, length: 7, is_altered: false, happening })
}

test "the trace says what was lost, and where" {
  expect traced(:lost_on_the_way(:witness(3)))
    == "  round 9: length 7 is lost on its way to witness 4\n"
  expect traced(:lost_on_the_way(:reader(2)))
    == "  round 9: length 7 is lost on its way to reader 3\n"
  expect describe_event(Event { round: 2, length: 5, is_altered: true, happening: :reply_lost(3) })
    == "  round 2: witness 4's endorsement of altered length 5 is lost\n"
}

test "the trace gives each witness's answer" {
  expect traced(:answered(3, :endorsed(Endorsement { witness: 3, serial: 0 })))
    == "  round 9: witness 4 endorses length 7\n"
  expect traced(:answered(3, :refused(:older)))
    == "  round 9: witness 4 refuses length 7: it holds a longer one\n"
  expect traced(:answered(3, :refused(:conflicting(conflict_of("abcdef", "abcdxyz")))))
    == "  round 9: witness 4 refuses length 7: entry 5 differs\n"
}

test "the trace gives each reader's verdict" {
  expect traced(:judged(2, :accepted)) == "  round 9: reader 3 accepts length 7\n"
  expect traced(:judged(2, :already_held)) == "  round 9: reader 3 already holds length 7\n"
  expect traced(:judged(2, :too_few(1)))
    == "  round 9: reader 3 refuses length 7: it has 1 real endorser\n"
  expect traced(:judged(2, :refused(:older)))
    == "  round 9: reader 3 refuses length 7: it holds a longer one\n"
  expect traced(:judged(2, :refused(:conflicting(conflict_of("ab", "xbcdefg")))))
    == "  round 9: reader 3 refuses length 7: entry 1 differs\n"
}

test "a report gives each checkpoint's own endorsers and entries, and each proof's holder" {
  var nodes = Nodes(Policy(4, 1, 3), corrupt: 2, readers: 4)
  expect publish(edit nodes, "a", [0, 1, 3], reader: 1) is :accepted
  expect publish(edit nodes, "abcd", [0, 2, 3], reader: 1) is :accepted
  expect publish(edit nodes, "abx", [1, 2, 3], reader: 3) is :accepted
  outcome = Outcome {
    nodes,
    proofs: Map.of_pairs([
      (Node.reader(3), conflict_of("abx", "abcd")),
      (Node.witness(1), conflict_of("abx", "ay")),
    ]),
    comparison: Disagreement {
      first: :reader(1),
      second: :witness(2),
      conflict: conflict_of("abcd", "z"),
    },
    split: find_split(nodes),
    events: [],
    sent: 40,
    lost: 5,
  }

  expected = """
    Messages: 40 sent, 5 lost

    Reader 1 accepted 0 checkpoints

    Reader 2 accepted 2 checkpoints
      length 1, endorsed by 1, 2, 4
        1. a
      length 4, endorsed by 1, 3, 4
        2. b
        3. c
        4. d

    Reader 3 accepted 0 checkpoints

    Reader 4 accepted 1 checkpoint
      length 3, endorsed by 2, 3, 4
        1. a
        2. b
        3. x

    Proof of conflicting histories, held by reader 4
      The publisher signed two checkpoints that first differ at entry 3:
        length 3 has "x"
        length 4 has "c"

    Proof of conflicting histories, held by witness 2
      The publisher signed two checkpoints that first differ at entry 2:
        length 3 has "b"
        length 2 has "y"

    Proof of conflicting histories, from comparing reader 2 with witness 3
      The publisher signed two checkpoints that first differ at entry 1:
        length 4 has "a"
        length 1 has "z"

    READERS 2 AND 4 ACCEPTED CONFLICTING HISTORIES
      The publisher signed two checkpoints that first differ at entry 3:
        length 4 has "c"
        length 3 has "x"
      More witnesses are dishonest than was stated. At least these endorsed both histories: 3, 4

    """
  expect describe_outcome(outcome) == expected
}

// The references of the receipts that are marked with an x.
fn marked(marks: Str) -> Text {
  statuses = marks.bytes.map(mark => if mark == 'x' { Status.broken } else { Status.waiting })
  references(statuses, :broken)
}

test marked {
  "..."         => "none"
  "x"           => "S1"
  ".xx"         => "S2 to S3"
  "x.xx."       => "S1, S3 to S4"
  "xxx.x...xxx" => "S1 to S3, S5, S9 to S11"
}

// The rest of this file reads a printed report back, as someone who relies on it would.

fn numbers_in(line: Str) -> List<Int> {
  line.words().filter_map(word => word.trim_chars(ascii_set(",:.")).to_int())
}

data Listed { entries: List<Text>, endorsers: List<Int> }

// The checkpoints in one reader's paragraph, each with all of its entries.
fn read_checkpoints(lines: [Str]) -> List<Listed> {
  var lengths = List<Int>(), endorsers = List<List<Int>>(), register = List<Text>()
  for line in lines {
    if line.starts_with("  length ") {
      expect register.size == (lengths.last() else 0)
      numbers = numbers_in(line)
      lengths.push(numbers[0])
      endorsers.push(numbers[1..])
    } else {
      entry = line.strip_prefix("    {register.size + 1}. ") else panic("an entry is out of place")
      register.push(entry)
    }
  }

  expect register.size == (lengths.last() else 0)
  List.filled_by(lengths.size, at => {
    Listed { entries: register[..lengths[at]], endorsers: endorsers[at] }
  })
}

// `number` counts from 1.
fn has_signed(nodes: Nodes, number: Int, entries: [Text]) -> Bool {
  nodes.signatures.records.any(record => {
    record.witness == number - 1 and record.checkpoint.entries() == entries
  })
}

// A paragraph that sets out this conflict, judged from its two checkpoints and not from its index.
fn expect_conflict(paragraph: Str, conflict: Conflict) {
  lines = paragraph.lines()
  [entry] = numbers_in(lines[1]) else panic("no entry is named")
  first = conflict.first.entries()
  second = conflict.second.entries()
  expect first[..entry - 1] == second[..entry - 1] and first[entry - 1] != second[entry - 1]
  expect lines[2] == "    length {first.size} has \"{first[entry - 1]}\""
  expect lines[3] == "    length {second.size} has \"{second[entry - 1]}\""
}

fn read_node(words: Str) -> Node {
  index = numbers_in(words)[0] - 1
  if words.starts_with("reader ") { return :reader(index) }

  expect words.starts_with("witness ")
  :witness(index)
}

// Whether this entry breaks the receipt with this number, in a checkpoint that doesn't confirm it.
fn tells_against(entry: Str, number: Int, scenario: Scenario) -> Bool {
  var is_against = entry == "Register closed"
  for later in number..=scenario.submissions.count() {
    if entry.starts_with("S{later}: ") { is_against = true }
  }

  is_against
}

fn status_of(number: Int, entries: [Text], scenario: Scenario) -> Status {
  if entries.has(scenario.submissions.entry(number - 1)) { return :confirmed }
  if entries.any(entry => tells_against(entry, number, scenario)) { :broken } else { :waiting }
}

// Turns "S1, S3 to S5" into 1, 3, 4 and 5.
fn read_references(words: Str) -> List<Int> {
  var numbers = List<Int>()
  if words == "none" { return numbers }
  for range in words.replace("S", "").split(',') {
    ends = numbers_in(range)
    for number in ends[0]..=ends[ends.size - 1] { numbers.push(number) }
  }

  numbers
}

// The three lines that end a listing, judged from the entries above them.
fn expect_true_receipts(lines: [Str], entries: [Text], scenario: Scenario) {
  numbers = List.filled_by(scenario.submissions.count(), index => index + 1)
  for at, status in [Status.confirmed, Status.broken, Status.waiting] {
    words = lines[at].strip_prefix("  Receipts {status.name}: ") else panic("a line is missing")
    expect read_references(words)
      == numbers.filter(number => status_of(number, entries, scenario) == status)
  }
}

// Returns each reader's checkpoints, as they're listed.
fn expect_true_readers(paragraphs: [Str], nodes: Nodes, scenario: Scenario) -> List<List<Listed>> {
  expect paragraphs.size == nodes.readers.size
  var listings = List<List<Listed>>()
  for index, reader in nodes.readers {
    lines = paragraphs[index].lines()
    expect numbers_in(lines[0]) == [index + 1, reader.accepted.size]
    end = if scenario.has_receipts { lines.size - 3 } else { lines.size }
    checkpoints = read_checkpoints(lines[1..end])
    if scenario.has_receipts {
      expect_true_receipts(lines[end..], checkpoints.last()?.entries else [], scenario)
    }

    expect checkpoints.size == reader.accepted.size
    for at, listed in checkpoints {
      acceptance = reader.accepted[at]
      expect listed.entries == acceptance.checkpoint.entries()
      expect Set.of(listed.endorsers).size == acceptance.endorsed_by.count(is_in => is_in)
      for number in listed.endorsers {
        expect acceptance.endorsed_by[number - 1] and has_signed(nodes, number, listed.entries)
      }
    }

    listings.push(checkpoints)
  }

  listings
}

fn expect_true_proofs(paragraphs: [Str], outcome: Outcome) {
  var holders = List<Node>(), comparisons = 0
  for paragraph in paragraphs {
    source = paragraph.lines()[0].trim_prefix("Proof of conflicting histories, ")
    if source.strip_prefix("held by ") is some(words) {
      holders.push(read_node(words))
      expect_conflict(paragraph, outcome.proofs[read_node(words)])
    } else {
      comparison = outcome.comparison else panic("the comparison found nothing")
      pair = source.trim_prefix("from comparing ").split_text(" with ").list()
      expect pair.map(words => read_node(words)) == [comparison.first, comparison.second]
      expect_conflict(paragraph, comparison.conflict)
      comparisons += 1
    }
  }

  expect holders == outcome.proofs.keys()
  expect comparisons == if outcome.comparison is none { 0 } else { 1 }
}

// The witnesses that two listings show endorsing checkpoints that conflict.
fn endorsers_of_both(first: [Listed], second: [Listed]) -> List<Int> {
  var numbers = Set<Int>()
  for a in first {
    for b in second {
      if a.entries.first_items(b.entries.size) != b.entries.first_items(a.entries.size) {
        numbers.extend(a.endorsers.filter(number => b.endorsers.has(number)))
      }
    }
  }

  numbers.keys().sorted()
}

fn expect_true_result(paragraph: Str, listings: [List<Listed>], nodes: Nodes) {
  if paragraph == "All accepted checkpoints are on one history.\n" {
    latest = nodes.readers.map(reader => reader.latest())
    expect latest.all(a => latest.all(b => find_conflict(a, b) is none))
    return
  }

  lines = paragraph.lines()
  [a, b] = numbers_in(lines[0]) else panic("two readers aren't named")
  first = nodes.readers[a - 1].latest()
  second = nodes.readers[b - 1].latest()
  expect_conflict(paragraph, find_conflict(first, second) else panic("those readers agree"))

  blamed = numbers_in(lines[4])
  expect blamed.size > nodes.policy.tolerated
  expect blamed == endorsers_of_both(listings[a - 1], listings[b - 1])
  expect blamed.all(number => nodes.witnesses[number - 1] is :dishonest)
}

fn last_part(report: Str) -> Text { report.split_text("\n\n").last() else panic("it's empty") }

fn without_last_part(report: Str) -> Text { report[..report.size - last_part(report).size - 1] }

fn expect_true_report(outcome: Outcome, scenario: Scenario) {
  var text = describe_outcome(outcome)
  if scenario.has_receipts { text = without_last_part(text) }

  paragraphs = text.split_text("\n\n").list()
  expect numbers_in(paragraphs[0]) == [outcome.sent, outcome.lost]
  readers = paragraphs.filter(it => it.starts_with("Reader "))
  listings = expect_true_readers(readers, outcome.nodes, scenario)
  expect_true_proofs(paragraphs.filter(it => it.starts_with("Proof ")), outcome)
  expect text.contains("Nobody holds proof") == not text.contains("Proof of")
  expect_true_result(paragraphs[paragraphs.size - 1], listings, outcome.nodes)
}

test "all that a report says is true of its run" (draw: Draw) {
  scenario = draw.scenario_with_extra_liars()
  expect_true_report(simulation.run(scenario), scenario)
}

// Heavy loss leaves some readers behind, so the split isn't always between the first two.
test "a report of a split is true, whichever readers it's between" {
  scenario = Scenario { ..calm(), conduct: :split, corrupt: 7, readers: 6, loss: 60 }
  var pairs = Set<(Size, Size)>()
  for seed in 0..40 {
    outcome = simulation.run(Scenario { ..scenario, seed })
    expect_true_report(outcome, scenario)
    if outcome.split is some(split) { pairs.add((split.readers.first, split.readers.second)) }
  }

  expect pairs.size > 1
}

// Goes by the trace alone. An altered checkpoint conflicts with any true one that has the target.
fn has_both_versions(events: [Event], target: Size) -> Bool {
  events.any(event => event.is_altered)
    and events.any(event => not event.is_altered and event.length >= target)
}

test "a report has a proof exactly when both versions got through" (
  draw: Draw,
  extra_threshold: Small,
  extra_readers: Small,
) {
  drawn = draw.scenario_with_extra_liars()
  witnesses = drawn.policy.witnesses
  threshold = min(drawn.policy.threshold + extra_threshold, witnesses)
  scenario = Scenario {
    ..drawn,
    policy: Policy(witnesses, drawn.policy.tolerated, threshold),
    readers: 1 + extra_readers,
    is_traced: true,
  }

  outcome = simulation.run(scenario)
  text = describe_proofs(outcome, excerpt_length: none)
  arrivals = outcome.events.filter(event => reached_by(event, scenario) is not none)
  expect text.contains("first differ at entry {scenario.target}:")
    == has_both_versions(arrivals, scenario.target)

  by_node = arrivals.group_by(event => reached_by(event, scenario) else panic("it reached nobody"))
  for node, events in by_node {
    expect text.contains("held by {name(node)}\n") == has_both_versions(events, scenario.target)
  }
}

fn expected_last_part(events: [Event], scenario: Scenario) -> Text {
  for event in events {
    if reached_by(event, scenario) is none { continue }
    entries = entries_sent(event, scenario)
    for number in 1..=scenario.submissions.count() {
      if status_of(number, entries, scenario) is not :broken { continue }
      at = entries.find_where(entry => tells_against(entry, number, scenario))
        else panic("none does")
      return "Proof of a broken receipt\n"
        + "  The publisher signed a receipt for \"{scenario.submissions.entry(number - 1)}\"\n"
        + "  and a checkpoint whose entry {at + 1} is \"{entries[at]}\"\n"
    }
  }

  "Nobody holds proof of a broken receipt.\n"
}

test "a report proves a broken receipt exactly when one got through" (
  draw: Draw,
  extra_readers: Small,
) {
  scenario = Scenario {
    ..draw.scenario_with_extra_liars(),
    readers: 1 + extra_readers,
    has_receipts: true,
    is_traced: true,
  }

  outcome = simulation.run(scenario)
  expect last_part(describe_outcome(outcome)) == expected_last_part(outcome.events, scenario)
}
